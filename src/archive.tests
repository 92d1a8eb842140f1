// Compares the archive with a plain list of uploads, each of which has its own copy of its bytes.
import tasks
import ./samples { RunSize, Runs, distinct_bytes, longest_shared, recording, search_for }

data PlainUpload { id: Text, file: List<u8>, held: List<u8> }

// A number picks one of the files or one of the uploads.
type Step = begin(file: u8, then: RunSize) | append(upload: u8, size: RunSize) | remove(upload: u8)
type Steps = List<Step> where it.size <= 16

const now = Moment.epoch()

fn Archive.begin_file(edit self, id: Str, file: [u8]) -> Progress {
  @begin(id, Beginning.of(file), "", search_for(file, @tree), now) else panic("nothing is removed")
}

fn begin_in_both(edit archive: Archive, edit plain: List<PlainUpload>, id: Str, file: [u8]) {
  held = file[..longest_shared(file, plain.map(upload => upload.held))]
  progress = archive.begin_file(id, file)
  expect progress.held == Beginning.of(held)

  if plain.first_where(upload => upload.file == file and upload.held == file) is some(finished) {
    expect progress.id == finished.id
  } else {
    plain.retain(upload => upload.file != file)
    plain.push(PlainUpload { id, file, held })
  }
}

fn append_in_both(edit archive: Archive, edit upload: PlainUpload, size: RunSize) {
  bytes = copy upload.file[upload.held.size..].first_items(size.bytes)
  if bytes.is_empty() { return }
  _ = archive.append(
    Progress { id: upload.id, file: Beginning.of(upload.file), held: Beginning.of(upload.held) },
    bytes,
    now,
  )
  upload.held.extend(bytes)
}

fn remove_in_both(edit archive: Archive, edit plain: List<PlainUpload>, index: Size) {
  if plain[index].held == plain[index].file {
    expect archive.remove(plain[index].id, 1) fails :finished
    return
  }

  stored_before = archive.tree.stored_bytes()
  id = plain.remove(index).id
  var freed_bytes = 0
  loop {
    removal = archive.remove(id, 1)
    freed_bytes += removal.freed_bytes
    if removal.is_complete { break }
  }

  expect freed_bytes == stored_before - distinct_bytes(plain.map(upload => upload.held))
}

test "the archive agrees with a plain list" (recordings: [Runs; 4], steps: Steps) {
  files = recordings.map(runs => recording(runs))
  var archive = Archive {}, plain = List<PlainUpload>()
  for turn, step in steps {
    match step {
      :begin(pick, size) => {
        begin_in_both(edit archive, edit plain, turn.zero_pad(2), files[pick % files.size])
        append_in_both(edit archive, edit plain[plain.size - 1], size)
      }
      :append(_, _) | :remove(_) if plain.is_empty() => {}
      :append(pick, size) => append_in_both(edit archive, edit plain[pick % plain.size], size)
      :remove(pick) => remove_in_both(edit archive, edit plain, pick % plain.size)
    }

    expect archive.uploads.all().keys() == plain.map(upload => upload.id)
    for upload in plain {
      expect archive.tree.read(archive.upload(upload.id).held) == upload.held
    }

    expect archive.tree.stored_bytes() == distinct_bytes(plain.map(upload => upload.held))
  }
}

test "an upload that's partly removed takes no more bytes from its old connection" {
  var archive = Archive {}
  var progress = archive.begin_file("a", "RIFF....market")
  for bytes in ["RIFF", "...."] { progress = archive.append(progress, bytes, now) }

  expect archive.remove("a", 1) == Removal { freed_bytes: 4, is_complete: false }
  expect archive.append(progress, "market", now) fails :gone
  expect archive.upload("a").held == Beginning.of("RIFF")
}

test "many spoiled tries don't make a long upload slow to resume" {
  file = ".".repeat(501)
  var archive = Archive {}
  for number in 0..500 {
    spoiled = archive.begin("{number}", Beginning.of(file), "", Search(0), now)
      else panic("the empty beginning is always held")
    _ = archive.append(spoiled, number.zero_pad(3), now)
  }

  var progress = archive.begin_file("true", file)
  for _ in 0..500 { progress = archive.append(progress, ".", now) }

  // A test's processor time is a count of its steps, so it's the same on every machine.
  resumed = tasks.isolated(limits: tasks.Limits { cpu: :total(50ms) }, () => {
    var draft = copy archive
    draft.begin_file("again", file)
  })

  expect resumed.held == progress.held
}
