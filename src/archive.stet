// All that the server saves: the uploads, finished or not, each of which has its own header, and a
// body that's a node in one tree of bytes. A method that fails may leave edits behind, which the
// store then discards.
part archive_terms

import sha256 { Sha256 }
import server/saved_state
import server/store
import /share/beginning { Beginning, Length }
import /share/refusal { Refusal }
import ./search { Search }
import ./tree { Tree }

const max_uploads = 1_000_000

pub data Upload {
  file: Beginning,  // What the caller says that the whole file is, which isn't trusted.
  header: Beginning = beginning.empty(),  // The length and the checksum of its row in `headers`.
  body: Beginning,  // What the server has of the rest, by the server's own checksum.
  label: Text,  // A note for people. It plays no part in recognizing a file.
  active_at: Moment,  // When it began or last grew.
}

// Archives from before there were headers saved this field as `held`, and they still have to open.
pub Upload is store.Row { body as "held" }

pub fn Upload.held_length(self) -> Size { @header.length + @body.length }

pub fn Upload.announced_body_length(self) -> Length { @file.length - @header.length }

// A file's last byte is only saved if the whole has its checksum.
pub fn Upload.is_finished(self) -> Bool { @held_length() == @file.length }

data UploadIndexes {
  file: store.Index<Beginning>,
  body: store.Index<Beginning>,
  header_size: store.Index<Text>,  // It adds up the headers' sizes, under the one key "all".
}

UploadIndexes is store.Indexes<Text, Upload> {
  fn add_keys(edit self, _id: Text, upload: Upload) {
    @file.add(upload.file)
    @body.add(upload.body)
    if upload.header.length > 0 { @header_size.add_amount("all", upload.header.length) }
  }
}

pub type Archive {
  uploads: store.Table<Text, Upload, store.InMemory, UploadIndexes> =
    store.Table(max_rows: max_uploads),
  headers: store.Table<Text, List<u8>, store.OnDisk> = store.Table(),  // An empty one has no row.
  pub readonly tree: Tree = Tree(),
}

pub Archive is store.Tables

pub fn Archive.new() -> Archive { Archive {} }

pub const database = saved_state.Database<Archive>.new()

pub Archive is saved_state.Stored {
  // This runs after every change, and nothing is saved if a rule is broken.
  fn rules(before: Archive, after: Archive, edit tx: saved_state.Tx) {
    only_unfinished = after.uploads.all_old_rows(before.uploads, upload => not upload.is_finished())
    kept = tx.keeps_rule("a finished upload is never changed or removed", only_unfinished)
    proved require kept

    // The claims below are about a sound, tidy archive. A new one is, and no change can spoil that.
    proved require if before.is_sound() { after.is_sound() }
    proved require if before.is_sound() and before.is_tidy() { after.is_tidy() }
  }
}

// ## Reading

pub fn Archive.upload_count(self) -> Size { @uploads.size() }

pub fn Archive.stored_bytes(self) -> Size {
  @uploads.sum_by(it => it.header_size, "all") + @tree.stored_bytes()
}

pub fn Archive.upload(self, id: Str) -> Upload { @uploads.get(id) else fail Refusal.missing }

pub fn Archive.header(self, id: Str) -> List<u8> {
  claim result == @header_of(id)

  @headers.get(id) else []
}

// Returns the first uploads whose ids come after `after`. Ids are in the order that uploads began.
pub fn Archive.list(self, after: Str, limit: Size) -> List<(Text, Upload)> {
  @uploads.all().after(after).limit(limit).to_list()
}

// ## Uploading

// How far a connection has got with its upload.
pub data Progress {
  id: Text,
  file: Beginning,
  header: Beginning,
  body: Beginning,
  // This has had the header and then the body. It's unused if there's no header, since the tree
  // already has the body's checksum.
  hash: Sha256,
}

// The header and the body together.
pub fn Progress.held(self) -> Beginning {
  if @header.length == 0 { return @body }
  Beginning { length: @header.length + @body.length, checksum: @hash.digest() }
}

pub fn Progress.is_finished(self) -> Bool { @held() == @file }

// Begins an upload after a search's match, or returns none if the tree no longer holds all of that.
// If there's a header, `hash` has had it and then the match.
//
// If it turns out to be identical to a finished upload, it goes by that one's id, and nothing is
// added. Otherwise it's recorded under `id`, which has to be new, so that only one connection ever
// adds to an upload. Either way it takes the place of the tries that it carries on from, and their
// connections are refused.
pub fn Archive.begin(
  edit self,
  id: Str,
  file: Beginning,
  label: Str,
  header: [u8],
  search: Search,
  hash: Sha256,
  now: Moment,
) -> Progress? {
  spec was_sound = (old self).is_sound()

  claim if succeeds and result is some(begun) { @records(begun) and begun.file == file }
  claim if succeeds and result is none { identical(self, old self) }
  claim if was_sound and succeeds { @is_sound() }
  claim if was_sound and succeeds and (old self).is_tidy() { @is_tidy() }

  // **Rules 2, 4 and 5.** It resumes after its own header, and after bytes that have the length
  // and the checksum of those that were verified.
  claim if was_sound and succeeds and result is some(begun) {
    @header_of(begun.id) == header
      and begun.body == search.best
      and begun.body.describes(@body_of(begun.id))
  }

  // **Rule 5.** The checksum that decides whether it's finished is that of the stored bytes.
  claim if was_sound
      and succeeds
      and result is some(begun)
      and is_hash_of(hash, header, @body_of(begun.id)) {
    @is_tracked_by(begun) and (@has_true_checksums() or not (old self).has_true_checksums())
  }

  // **Rule 4.** True answers are never refused, and need a new search only if their match is gone.
  claim every body: List<u8> {
    if was_sound
        and file.describes(header + body)
        and search.is_true_of(body)
        and is_hash_of(hash, header, body[..search.best.length]) {
      succeeds and (result is not none or not (old @tree).offers(body, search.best.length))
    }
  }

  // **Rule 1.** It changes no other upload, except to replace tries at the same file.
  claim if was_sound and succeeds and result is some(begun) {
    every other: Text {
      other == id or @is_unchanged(old self, other) or @has_replaced(old self, other, begun)
    }
  }

  body = @tree.branch_at(try search.locate(@tree))
  begun = Progress { id, file, header: Beginning.of(header), body, hash }
  @remove_overtaken_tries(begun)
  if @identical_copy(begun, header) is some(kept) { return Progress { ..begun, id: kept } }

  @record(begun, label, now)
  if not header.is_empty() { @headers.insert(id, header) }
  begun
}

// Removes each unfinished upload of the same file that has the same header, and no other byte but
// those of this body. Matching bytes alone aren't enough, since another recording may have stopped
// during the same opening silence.
fn Archive.remove_overtaken_tries(edit self, by: Progress) {
  // All other changes wait for this, so more tries mustn't mean more trips through the tree.
  claim if @tree.is_sound() { tree.pieces_looked_up() <= by.body.length }

  claim identical(@tree, old @tree)
  claim if (old self).is_tidy_but_for(by.body) { @is_tidy_but_for(by.body) }
  claim if @tree.is_sound() {
    every id: Text {
      @has_same_rows(old self, id) or @has_replaced(old self, id, by)
    }
  }

  tries = @uploads.all_with_key(it => it.file, by.file)
  var ends = List<Beginning>()
  for row in (copy tries) { ends.push(row.value().body) }

  overtaken = @tree.on_the_way_to(by.body, ends)
  for id in tries.keys() {
    upload = @uploads.get(id) else panic("the index lists each upload once")
    if not upload.is_finished() and upload.header == by.header and overtaken.has(upload.body) {
      @uploads.remove(id)
      @remove_header(id, upload)
    }
  }
}

pub fn Archive.append(edit self, progress: Progress, bytes: [u8], now: Moment) -> Progress {
  spec appended = (old self).is_sound() and succeeds

  claim if succeeds { @records(result) and result.file == progress.file }
  claim if appended { @is_sound() }
  claim if appended and (old self).is_tidy() { @is_tidy() }

  // **Rule 5.** The checksum that decides whether it's finished is that of the stored bytes.
  claim if appended and (old self).is_tracked_by(progress) {
    @is_tracked_by(result) and (@has_true_checksums() or not (old self).has_true_checksums())
  }

  // **Rules 1 and 5.** This upload keeps its header, and gains exactly these bytes. No other
  // changes, except that finishing a file replaces tries at it.
  claim if appended {
    @header_of(result.id) == (old self).header_of(progress.id)
      and @body_of(result.id) == (old self).body_of(progress.id) + bytes
  }

  claim if appended {
    every other: Text {
      other == progress.id
        or @is_unchanged(old self, other)
        or (result.is_finished() and @has_replaced(old self, other, result))
    }
  }

  // The file's next bytes are accepted, and its last ones finish it.
  claim every whole: List<u8> {
    if (old self).is_sound()
        and (old self).records(progress)
        and (old self).is_tracked_by(progress)
        and progress.file.describes(whole)
        and ((old self).bytes_of(progress.id) + bytes).is_prefix_of(whole) {
      succeeds and result.is_finished() == (progress.held().length + bytes.size == whole.size)
    }
  }

  upload = @uploads.get(progress.id) else fail Refusal.gone
  if not progress.is_at(upload) { fail Refusal.gone }
  if upload.is_finished() { panic("nothing is read for a finished upload") }

  var grown = Progress { ..progress, body: @tree.extend(upload.body, bytes) }
  if grown.header.length > 0 { grown.hash.add(bytes) }
  @uploads.remove(grown.id)

  // The node that this upload ended at now has a child, or else is the new end.
  prove if (old self).is_sound() and (old self).is_tidy() { @is_tidy_but_for(grown.body) }

  if grown.is_finished() {
    @remove_overtaken_tries(grown)
    if @identical_copy(grown, @header(grown.id)) is some(kept) {
      @remove_header(grown.id, upload)
      return Progress { ..grown, id: kept }
    }
  }

  @record(grown, upload.label, now)
  grown
}

fn Progress.is_at(self, upload: Upload) -> Bool {
  upload.file == @file and upload.header == @header and upload.body == @body
}

fn Archive.record(edit self, progress: Progress, label: Str, now: Moment) {
  Progress { id, file, header, body, .. } = progress
  if progress.held().length >= file.length and not progress.is_finished() { fail Refusal.mismatch }
  @uploads.insert(id, Upload { file, header, body, label, active_at: now })
}

// ## Finished files

// A file's copies are its finished uploads, of which there's at most one for each header length.
// copies.stet says what sending such a file again does.
pub data Copies {
  first: Text,           // The one that finished first.
  divided_alike: Text?,  // The one whose header has the length that was asked about.
}

// Returns none if nobody has finished this file.
pub fn Archive.copies(self, file: Beginning, header_length: Length) -> Copies? {
  claim if result is some(copies) { @has_finished(copies.first, file) }

  var finished = List<(Text, Upload)>()
  for row in @uploads.all_with_key(it => it.file, file) {
    if row.value().is_finished() { finished.push((row.key(), row.value())) }
  }

  (first, _) = try finished.min_by(((_, upload)) => upload.active_at)
  alike = finished.first_where(((_, upload)) => upload.header.length == header_length)
  Copies { first, divided_alike: alike?.0 }
}

// If an upload is finished, returns any copy that already has the same header and body.
fn Archive.identical_copy(self, progress: Progress, header: [u8]) -> Text? {
  claim if result is some(id) {
    progress.is_finished() and @records(Progress { ..progress, id }) and @header_of(id) == header
  }

  if not progress.is_finished() { return none }
  id = try (try @copies(progress.file, progress.header.length)).divided_alike
  if progress.is_at(try @uploads.get(id)) and @header(id) == header { id } else { none }
}

// Unwraps what was looked up for a finished upload, which no other caller can have removed.
pub fn never_removed<T>(take found: T?) -> T { found else panic("a finished upload stays") }

// ## Clearing

// Returns the unfinished uploads that announced a shorter body than the upload `than` has, and have
// stored a beginning of it. Some of them may be other recordings.
pub fn Archive.shorter_tries(self, than: Str) -> List<Text> {
  body = @upload(than).body
  var ids = List<Text>()
  for node in [beginning.empty()] + @tree.path(body) {
    for row in @uploads.all_with_key(it => it.body, node) {
      if row.value().is_shorter_try_than(body) { ids.push(row.key()) }
    }
  }

  ids
}

fn Upload.is_shorter_try_than(self, body: Beginning) -> Bool {
  not @is_finished() and @announced_body_length() < body.length
}

// Clears the upload `id`, if it's one of the finished upload `by`'s shorter tries. It may have
// grown, finished or gone since it was found.
pub fn Archive.clear_try(edit self, id: Str, by: Str) {
  claim if (old self).is_sound() { @is_sound() }
  claim if (old self).is_sound() and (old self).is_tidy() { @is_tidy() }
  claim if (old self).is_sound() and (old self).has_true_checksums() { @has_true_checksums() }

  // **Rule 11.** No byte of any body is freed, and every other upload keeps its header.
  claim identical(@tree, old @tree)
  claim every other: Text { other == id or @has_same_rows(old self, other) }

  // **Rule 11.** This upload stays as it was, or else is a shorter try that has gone with
  // its header.
  claim if (old self).is_sound() {
    @has_same_rows(old self, id) or @has_cleared(old self, id, by)
  }

  upload = @uploads.get(id) else return
  finished = never_removed(@uploads.get(by))
  if not finished.is_finished() { panic("only a finished upload clears tries") }
  if not upload.is_shorter_try_than(finished.body) { return }
  if not @tree.on_the_way_to(finished.body, [upload.body]).has(upload.body) { return }

  @uploads.remove(id)
  @remove_header(id, upload)
}

// ## Removing

pub data Removal { freed_bytes: Size, is_complete: Bool }

// Removes an unfinished upload. It frees its pieces from the last one back to the first that's
// shared, and then its header. If that's more than `max_pieces`, the upload is only shortened, and
// needs another call. So a crash between two calls leaves no bytes that belong to nothing.
pub fn Archive.remove(edit self, id: Str, max_pieces: Size) -> Removal {
  claim succeeds
    == ((old @uploads).row(id) is some(upload)
      and upload.header.length + upload.body.length != upload.file.length)
  claim if succeeds { result.is_complete == (@uploads.row(id) is none) }
  claim if (old self).is_sound() { @is_sound() }
  claim if (old self).is_sound() and (old self).has_true_checksums() { @has_true_checksums() }

  // **Rules 3 and 5.** Every other upload keeps all of its bytes.
  claim if (old self).is_sound() {
    every other: Text { other == id or @is_unchanged(old self, other) }
  }

  // **Rule 3.** No bytes are left that belong to nothing, and it says how many it freed.
  claim if (old self).is_sound() and (old self).is_tidy() { @is_tidy() }
  claim if (old self).is_sound() and succeeds {
    result.freed_bytes == (old self).bytes_on_disk() - @bytes_on_disk()
      and (result.is_complete or result.freed_bytes >= max_pieces)
  }

  upload = @upload(id)
  if upload.is_finished() { fail Refusal.finished }
  @uploads.remove(id)

  var body = upload.body
  for _ in 0..max_pieces {
    invariant if (old self).is_tidy() { @is_tidy_but_for(body) }

    invariant if (old self).is_sound() {
      @tree.is_sound()
        and @tree.branches_at_differences()
        and @has_every_body()
        and @tree.has_node(body)
        and (old @tree).keeps_all_of(@tree)
    }

    if not @is_unused(body) { break }
    body = @tree.remove_leaf(body)
  }

  if @is_unused(body) {
    @uploads.insert(id, Upload { ..upload, body })
    return Removal { freed_bytes: upload.body.length - body.length, is_complete: false }
  }

  @remove_header(id, upload)
  Removal { freed_bytes: upload.held_length() - body.length, is_complete: true }
}

fn Archive.remove_header(edit self, id: Str, upload: Upload) {
  if upload.header.length > 0 { @headers.remove(id) }
}

fn Archive.is_unused(self, node: Beginning) -> Bool {
  claim result == (@tree.has_leaf(node) and not @ends_at(node))

  @tree.is_leaf(node) and @uploads.count_by(it => it.body, node) == 0
}
