// Compares the archive with a plain list of uploads, each of which has its own copy of its bytes.
import tasks
import ./samples { RunSize, Runs, distinct_bytes, longest_shared, recording, search_for }

data PlainUpload { id: Text, header: List<u8>, body: List<u8>, held: List<u8> }

fn PlainUpload.is_finished(self) -> Bool { @held == @body }

// No header ends as a recording begins, so two files are the same only if both of their parts are.
table Header | text: Str {
  empty      | ""
  short      | "BB"
  long       | "AAAA"
  rewritten  | "AAAB"
}

// A number picks one of the bodies or one of the uploads.
type Step =
  | begin(header: Header, body: u8, then: RunSize)
  | append(upload: u8, size: RunSize)
  | remove(upload: u8)

type Steps = List<Step> where it.size <= 16

const now = Moment.epoch()

fn hash_of(header: [u8], body: [u8]) -> Sha256 {
  var hash = Sha256.new()
  if not header.is_empty() { hash.add(header + body) }
  hash
}

fn Archive.begin_file(edit self, id: Str, body: [u8], header: [u8] = []) -> Progress {
  search = search_for(body, @tree)
  hash = hash_of(header, body[..search.best.length])
  @begin(id, Beginning.of(header + body), "", header, search, hash, now)
    else panic("nothing is removed")
}

fn stored_bytes(plain: [PlainUpload]) -> Int {
  plain.sum(upload => upload.header.size) + distinct_bytes(plain.map(upload => upload.held))
}

fn begin_in_both(
  edit archive: Archive,
  edit plain: List<PlainUpload>,
  id: Str,
  header: [u8],
  body: [u8],
) {
  held = body[..longest_shared(body, plain.map(upload => upload.held))]
  progress = archive.begin_file(id, body, header)
  expect progress.held() == Beginning.of(header + held)

  earlier = plain.find_where(upload => upload.header == header and upload.body == body)
  if earlier is some(index) and plain[index].is_finished() {
    expect progress.id == plain[index].id
  } else {
    plain.retain(upload => upload.header != header or upload.body != body)
    plain.push(PlainUpload { id, header, body, held })
  }
}

fn append_in_both(edit archive: Archive, edit upload: PlainUpload, size: RunSize) {
  bytes = copy upload.body[upload.held.size..].first_items(size.bytes)
  if bytes.is_empty() { return }
  progress = Progress {
    id: upload.id,
    file: Beginning.of(upload.header + upload.body),
    header: Beginning.of(upload.header),
    body: Beginning.of(upload.held),
    hash: hash_of(upload.header, upload.held),
  }

  upload.held.extend(bytes)
  expect archive.append(progress, bytes, now).is_finished() == upload.is_finished()
}

fn remove_in_both(edit archive: Archive, edit plain: List<PlainUpload>, index: Size) {
  if plain[index].is_finished() {
    expect archive.remove(plain[index].id, 1) fails :finished
    return
  }

  stored_before = archive.stored_bytes()
  id = plain.remove(index).id
  var freed_bytes = 0
  loop {
    removal = archive.remove(id, 1)
    freed_bytes += removal.freed_bytes
    if removal.is_complete { break }
  }

  expect freed_bytes == stored_before - stored_bytes(plain)
}

test "the archive agrees with a plain list" (recordings: [Runs; 4], steps: Steps) {
  bodies = recordings.map(runs => recording(runs))
  var archive = Archive {}, plain = List<PlainUpload>()
  for turn, step in steps {
    match step {
      :begin(header, pick, size) => {
        body = bodies[pick % bodies.size]
        begin_in_both(edit archive, edit plain, turn.zero_pad(2), header.text, body)
        append_in_both(edit archive, edit plain[plain.size - 1], size)
      }
      :append(_, _) | :remove(_) if plain.is_empty() => {}
      :append(pick, size) => append_in_both(edit archive, edit plain[pick % plain.size], size)
      :remove(pick) => remove_in_both(edit archive, edit plain, pick % plain.size)
    }

    expect archive.uploads.all().keys() == plain.map(upload => upload.id)
    for upload in plain {
      expect archive.header(upload.id) == upload.header
      expect archive.tree.read(archive.upload(upload.id).body) == upload.held
    }

    expect archive.headers.size() == plain.count(upload => not upload.header.is_empty())
    expect archive.stored_bytes() == stored_bytes(plain)
  }
}

test "an upload that's partly removed takes no more bytes from its old connection" {
  var archive = Archive {}
  header = each(Header.all).text
  var progress = archive.begin_file("a", "RIFF....market", header)
  for bytes in ["RIFF", "...."] { progress = archive.append(progress, bytes, now) }

  expect archive.remove("a", 1) == Removal { freed_bytes: 4, is_complete: false }
  expect archive.append(progress, "market", now) fails :gone
  expect archive.upload("a").body == Beginning.of("RIFF") and archive.header("a") == header
}

test "many spoiled tries don't make a long upload slow to resume" {
  file = ".".repeat(501)
  var archive = Archive {}
  for number in 0..500 {
    spoiled = archive.begin("{number}", Beginning.of(file), "", [], Search(0), Sha256.new(), now)
      else panic("the empty beginning is always held")
    _ = archive.append(spoiled, number.zero_pad(3), now)
  }

  var progress = archive.begin_file("true", file)
  for _ in 0..500 { progress = archive.append(progress, ".", now) }

  // A test's processor time is a count of its steps, so it's the same on every machine.
  resumed = tasks.isolated(limits: tasks.Limits { cpu: :total(50ms) }, () => {
    var draft = copy archive
    draft.begin_file("again", file)
  })

  expect resumed.held() == progress.held()
}

// ## Clearing

fn Archive.add_part(edit self, id: Str, header: [u8], body: [u8], length: Size) -> Progress {
  begun = @begin_file(id, body, header)
  @append(begun, body[begun.body.length..length], now)
}

test "of the uploads that a finished body begins with, only unfinished, shorter ones are cleared" {
  var archive = Archive {}
  _ = archive.begin_file("empty", "0123", "EE")
  _ = archive.add_part("finished", "AA", "012", 3)
  _ = archive.add_part("shorter", "BBBBBBBB", "0123456789a", 4)
  _ = archive.add_part("spoiled", "CC", "0123X56789", 5)
  _ = archive.add_part("same length", "", "0123456789ab", 6)
  _ = archive.add_part("longer", "", "0123456789abc", 7)
  _ = archive.add_part("whole", "DD", "0123456789ab", 12)
  expect archive.shorter_tries(than: "whole") == ["empty", "shorter"]

  stored_before = archive.stored_bytes()
  for id in archive.uploads.all().keys() + ["missing"] { archive.clear_try(id, by: "whole") }
  expect archive.uploads.all().keys() == ["finished", "longer", "same length", "spoiled", "whole"]
  expect archive.headers.all().keys() == ["finished", "spoiled", "whole"]
  expect stored_before - archive.stored_bytes() == 2 + 8
}
