// All that the server saves: the uploads, finished or not, each of which is a node in one tree of
// bytes. A method that fails may leave edits behind, which the store then discards.
part archive_terms

import server/saved_state
import server/store
import /share/beginning { Beginning, Length }
import /share/refusal { Refusal }
import ./search { Search }
import ./tree { Tree }

const max_uploads = 1_000_000

pub data Upload {
  file: Beginning,    // What the caller says that the whole file is, which isn't trusted.
  held: Beginning,    // What the server has of it, by the server's own checksum.
  label: Text,        // A note for people. It plays no part in recognizing a file.
  active_at: Moment,  // When it began or last grew.
}

pub fn Upload.is_finished(self) -> Bool { @held == @file }

data UploadIndexes { file: store.Index<Beginning>, held: store.Index<Beginning> }

UploadIndexes is store.Indexes<Text, Upload> {
  fn add_keys(edit self, _id: Text, upload: Upload) {
    @file.add(upload.file)
    @held.add(upload.held)
  }
}

pub type Archive {
  uploads: store.Table<Text, Upload, store.InMemory, UploadIndexes> =
    store.Table(max_rows: max_uploads),
  pub readonly tree: Tree = Tree(),
}

pub Archive is store.Tables

pub fn Archive.new() -> Archive { Archive {} }

pub const database = saved_state.Database<Archive>.new()

pub Archive is saved_state.Stored {
  // This runs after every change, and nothing is saved if a rule is broken.
  fn rules(before: Archive, after: Archive, edit tx: saved_state.Tx) {
    only_unfinished = after.uploads.all_old_rows(before.uploads, upload => not upload.is_finished())
    kept = tx.keeps_rule("a finished upload is never changed or removed", only_unfinished)
    proved require kept

    // The claims below are about a sound, tidy archive. A new one is, and no change can spoil that.
    proved require if before.is_sound() { after.is_sound() }
    proved require if before.is_sound() and before.is_tidy() { after.is_tidy() }
  }
}

// ## Reading

pub fn Archive.upload_count(self) -> Size { @uploads.size() }

pub fn Archive.upload(self, id: Str) -> Upload { @uploads.get(id) else fail Refusal.missing }

// Returns the first uploads whose ids come after `after`. Ids are in the order that uploads began.
pub fn Archive.list(self, after: Str, limit: Size) -> List<(Text, Upload)> {
  @uploads.all().after(after).limit(limit).to_list()
}

// ## Uploading

// How far a connection has got with its upload.
pub data Progress { id: Text, file: Beginning, held: Beginning }

pub fn Progress.is_finished(self) -> Bool { @held == @file }

// Begins an upload after a search's match, or returns none if the tree no longer holds all of that.
//
// It always gets a new id, so only one connection ever adds to an upload. If it carries on from
// earlier tries at the same file, it takes their place, and their connections are refused.
pub fn Archive.begin(
  edit self,
  id: Str,
  file: Beginning,
  label: Str,
  search: Search,
  now: Moment,
) -> Progress? {
  spec was_sound = (old self).is_sound()

  claim if succeeds and result is some(begun) { @records(begun) and begun.file == file }
  claim if succeeds and result is none { identical(self, old self) }
  claim if was_sound and succeeds { @is_sound() }
  claim if was_sound and succeeds and (old self).is_tidy() { @is_tidy() }

  // **Rules 2 and 4.** The bytes that it resumes after have the length and the checksum of those
  // that were verified.
  claim if was_sound and succeeds and result is some(begun) {
    begun.held == search.best and begun.held.describes(@bytes_of(begun.id))
  }

  // **Rule 4.** True answers are never refused, and need a new search only if their match is gone.
  claim every whole: List<u8> {
    if was_sound and file.describes(whole) and search.is_true_of(whole) {
      succeeds and (result is not none or not (old @tree).offers(whole, search.best.length))
    }
  }

  // **Rule 1.** It changes no other upload, except to replace tries at the same file.
  claim if was_sound and succeeds and result is some(begun) {
    every other: Text {
      other == id
        or @is_unchanged(old self, other)
        or @has_replaced(old self, other, file, @bytes_of(begun.id))
    }
  }

  held = @tree.branch_at(try search.locate(@tree))
  @remove_overtaken_tries(file, held)
  @record(id, Upload { file, held, label, active_at: now })
}

// Removes each unfinished upload of `file` that has no byte but those of `held`. Matching bytes
// alone aren't enough, since another recording may have stopped during the same opening silence.
fn Archive.remove_overtaken_tries(edit self, file: Beginning, held: Beginning) {
  // All other changes wait for this, so more tries mustn't mean more trips through the tree.
  claim if @tree.is_sound() { tree.pieces_looked_up() <= held.length }

  claim identical(@tree, old @tree)
  claim if (old self).is_tidy_but_for(held) { @is_tidy_but_for(held) }
  claim if @tree.is_sound() {
    every id: Text {
      @uploads.row(id) == (old @uploads).row(id)
        or @has_replaced(old self, id, file, @tree.content(held))
    }
  }

  tries = @uploads.all_with_key(it => it.file, file)
  var ends = List<Beginning>()
  for row in (copy tries) { ends.push(row.value().held) }

  overtaken = @tree.on_the_way_to(held, ends)
  for id in tries.keys() {
    upload = @uploads.get(id) else panic("the index lists each upload once")
    if not upload.is_finished() and overtaken.has(upload.held) { @uploads.remove(id) }
  }
}

pub fn Archive.append(edit self, progress: Progress, bytes: [u8], now: Moment) -> Progress {
  spec appended = (old self).is_sound() and succeeds

  claim if succeeds { @records(result) and result.file == progress.file }
  claim if appended { @is_sound() }
  claim if appended and (old self).is_tidy() { @is_tidy() }

  // **Rule 5.** The checksum that decides whether it's finished is that of the stored bytes.
  claim if appended { result.held.describes(@bytes_of(result.id)) }

  // **Rule 1.** This upload gains exactly these bytes. No other changes, except that finishing
  // a file replaces tries at it.
  claim if appended {
    @bytes_of(result.id) == (old self).bytes_of(progress.id) + bytes
  }

  claim if appended {
    every other: Text {
      other == progress.id
        or @is_unchanged(old self, other)
        or @has_replaced(old self, other, result.held, @bytes_of(result.id))
    }
  }

  // The file's next bytes are accepted, and its last ones finish it.
  claim every whole: List<u8> {
    if (old self).is_sound()
        and (old self).records(progress)
        and progress.file.describes(whole)
        and ((old self).bytes_of(progress.id) + bytes).is_prefix_of(whole) {
      succeeds and result.is_finished() == (progress.held.length + bytes.size == whole.size)
    }
  }

  upload = @uploads.get(progress.id) else fail Refusal.gone
  if upload.file != progress.file or upload.held != progress.held { fail Refusal.gone }
  if upload.is_finished() { panic("nothing is read for a finished upload") }

  held = @tree.extend(upload.held, bytes)
  @uploads.remove(progress.id)

  // The node that this upload ended at now has a child, or else is `held`.
  prove if (old self).is_sound() and (old self).is_tidy() { @is_tidy_but_for(held) }

  if held == upload.file { @remove_overtaken_tries(upload.file, held) }
  @record(progress.id, Upload { ..upload, held, active_at: now })
}

// Adds an upload, unless it's a second copy of a finished one. Then it returns the first.
fn Archive.record(edit self, id: Str, upload: Upload) -> Progress {
  (file, held) = (upload.file, upload.held)
  if held.length >= file.length {
    if not upload.is_finished() { fail Refusal.mismatch }
    if @find_finished(held) is some(first) { return Progress { id: first, file, held } }
  }

  @uploads.insert(id, upload)
  Progress { id, file, held }
}

fn Archive.find_finished(self, file: Beginning) -> Text? {
  claim if result is some(id) { @records(Progress { id, file, held: file }) }

  for row in @uploads.all_with_key(it => it.held, file) {
    if row.value().is_finished() { return row.key() }
  }

  none
}

// ## Removing

pub data Removal { freed_bytes: Size, is_complete: Bool }

// Removes an unfinished upload, and frees its pieces from the last one back to the first that's
// shared. If that's more than `max_pieces`, the upload is only shortened, and needs another call.
// So a crash between two calls leaves no bytes that belong to nothing.
pub fn Archive.remove(edit self, id: Str, max_pieces: Size) -> Removal {
  claim succeeds == ((old @uploads).row(id) is some(upload) and upload.held != upload.file)
  claim if succeeds { result.is_complete == (@uploads.row(id) is none) }
  claim if (old self).is_sound() { @is_sound() }

  // **Rule 3.** Every other upload keeps all of its bytes.
  claim if (old self).is_sound() {
    every other: Text { other == id or @is_unchanged(old self, other) }
  }

  // **Rule 3.** No bytes are left that belong to nothing, and it says how many it freed.
  claim if (old self).is_sound() and (old self).is_tidy() { @is_tidy() }
  claim if (old self).is_sound() and succeeds {
    result.freed_bytes == (old @tree).bytes_on_disk() - @tree.bytes_on_disk()
      and (result.is_complete or result.freed_bytes >= max_pieces)
  }

  upload = @upload(id)
  if upload.is_finished() { fail Refusal.finished }
  @uploads.remove(id)

  var held = upload.held
  for _ in 0..max_pieces {
    invariant if (old self).is_tidy() { @is_tidy_but_for(held) }

    invariant if (old self).is_sound() {
      @is_sound() and @tree.has_node(held) and (old @tree).keeps_all_of(@tree)
    }

    if not @is_unused(held) { break }
    held = @tree.remove_leaf(held)
  }

  is_complete = not @is_unused(held)
  if not is_complete { @uploads.insert(id, Upload { ..upload, held }) }
  Removal { freed_bytes: upload.held.length - held.length, is_complete }
}

fn Archive.is_unused(self, node: Beginning) -> Bool {
  claim result == (@tree.has_leaf(node) and not @ends_at(node))

  @tree.is_leaf(node) and @uploads.count_by(it => it.held, node) == 0
}
