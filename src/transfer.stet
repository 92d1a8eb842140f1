// Moves a recording's bytes from a connection to the archive, a piece at a time.
import tasks
import server/listener { Connection }
import server/rules
import server/saved_state { Database }
import /share/beginning { Beginning, Length }
import ./archive { Archive, Progress, database }
import ./clearing
import ./copies
import ./questions
import ./removals
import ./room
import ./search { Search }
import ./stored
import ./tree

// A link can die without closing its connection. The bytes that came have to be saved before the
// caller is back, since its next try takes this one's place.
const max_unsaved_pause = 2s

// A large `read_exact` would wait its turn for memory behind callers who have stalled in theirs.
pub fn read_header(edit connection: Connection, length: Length) -> List<u8> {
  claim if succeeds {
    result.size == length and connection.consumed == old connection.consumed + result
  }

  var header = List<u8>()
  while header.size < length { header.extend(connection.read_some(length - header.size)) }
  header
}

pub fn upload(edit connection: Connection, file: Beginning, label: Str, header: [u8]) {
  require header.size <= file.length

  // **Rule 4.** However large the file or the archive is, there are at most six questions, and six
  // more for each time that the match was gone by the end of them.
  claim before questions.ask(_, _) {
    questions.ask.calls.size < 6 + 6 * begin.calls.size and was_always_cut_short()
  }

  // **Rules 2 and 4.** The upload begins where the latest search says, which is tried once.
  claim before begin(announced, _, given, search) {
    announced == file
      and given == header
      and questions.find_match.calls.size == begin.calls.size + 1
      and last questions.find_match(_, length) returned found
      and length == file.length - header.size
      and identical(found, search)
  }

  claim before take_rest(_, progress) { progress.file == file and begin returned some(progress) }

  // **Rule 5.** The only other way to DONE is that of a saved, finished upload of this file.
  claim before copies.confirm(_, id, announced, given) {
    announced == file
      and given == header
      and any Archive.copies(_, wanted) returned some(found) {
        wanted == file and found.first == id
      }
  }

  if copies.check(edit connection, file, header) is :confirmed { return }

  loop {
    invariant questions.ask.calls.size <= 6 * begin.calls.size and was_always_cut_short()
    invariant questions.find_match.calls.size == begin.calls.size

    search = questions.find_match(edit connection, file.length - header.size)
    if begin(file, label, header, search) is some(begun) {
      return take_rest(edit connection, begun)
    }

    // Each further step of a long removal would cut the next match short too.
    removals.wait_for_running()
  }
}

spec fn was_always_cut_short() -> Bool {
  every begin returned begun { begun is none }
}

// Returns none if a removal has cut the match short.
fn begin(file: Beginning, label: Str, header: [u8], search: Search) -> Progress? {
  claim before stored.hash_match(start, found) { start == header and found == search }
  claim before Archive.begin(file: announced, header: start, search: found, hash: given) {
    announced == file
      and start == header
      and found == search
      and stored.hash_match returned some(given)
  }

  claim if succeeds and result is none {
    stored.hash_match returned none or Archive.begin returned none
  }

  claim if succeeds and result is some(begun) { begun.file == file }
  claim if succeeds and result is some(begun) { was_begun(begun) }

  hash = try stored.hash_match(header, search)
  room.wait_if_full(() => database.change(rules.no_caller(), (archive, tx) => {
    id = copies.choose_id(archive, edit tx, file, header.size, search)
    archive.begin(id, file, label, header, search, hash, tx.now)
  }))
}

// A change that began this upload has been synced to the disk.
spec fn was_begun(progress: Progress) -> Bool {
  Database<Archive>.change<Progress?> returned some(progress)
    and any Archive.begin(saved) returned begun { begun == progress and saved.records(progress) }
}

// A change that recorded this progress has been synced to the disk.
spec fn was_saved(progress: Progress) -> Bool {
  Database<Archive>.change<Progress> returned progress
    and any Archive.append(saved) returned grown { grown == progress and saved.records(progress) }
}

fn take_rest(edit connection: Connection, begun: Progress) {
  // **Rule 5.** SEND has the saved upload's id and length, and DONE an id that has all of the file.
  claim before Connection.send(_, line) {
    if Connection.send never called {
      line == "SEND {begun.id} {begun.held().length}\n"
    } else {
      (begun.held() == begun.file and line == "DONE {begun.id}\n") or any save returned done {
        done.file == begun.file and done.held() == begun.file and line == "DONE {done.id}\n"
      }
    }
  }

  claim if succeeds { Connection.send.calls.size == 2 }

  // DONE waits for that upload's earlier tries to be cleared.
  claim before Connection.send(_, line) {
    Connection.send never called
      or any clearing.clear_earlier_tries(id) returned _ { line == "DONE {id}\n" }
  }

  connection.send("SEND {begun.id} {begun.held().length}\n")
  var progress = begun
  while not progress.is_finished() {
    invariant progress.file == begun.file and (progress == begun or save returned progress)

    size = min(progress.file.length - progress.held().length, tree.max_piece_size)
    progress = receive(edit connection, progress, size)
  }

  clearing.clear_earlier_tries(progress.id)
  connection.send("DONE {progress.id}\n")
}

// Reads and saves the next `size` bytes, or those that came before the connection paused or ended.
fn receive(edit connection: Connection, progress: Progress, size: Size) -> Progress {
  claim if succeeds { result.file == progress.file and save returned result }
  claim before save(_, _) { not save returned _ }
  claim connection.consumed == old connection.consumed or save called
  claim every save(to, bytes) returned _ {
    to == progress and connection.consumed == old connection.consumed + bytes
  }

  var bytes = List<u8>()
  while bytes.size < size {
    invariant connection.consumed == old connection.consumed + bytes

    more = {
      if not bytes.is_empty() and has_paused(edit connection) { break }
      connection.read_some(size - bytes.size)
    } catch reason {
      // A shutdown ends the read by canceling this task, which would cancel the save too.
      if not bytes.is_empty() {
        _ = room.wait_if_full(() => tasks.uncanceled(10s, () => save(progress, bytes)))
      }

      fail reason
    }

    bytes.extend(more)
  }

  room.wait_if_full(() => save(progress, bytes))
}

fn has_paused(edit connection: Connection) -> Bool {
  connection.wait_for_input_or(tasks.Notify.new(), max_unsaved_pause, () => false) is :timed_out
}

fn save(progress: Progress, bytes: [u8]) -> Progress {
  claim before Archive.append(_, to, added) { to == progress and added == bytes }
  claim if succeeds { result.file == progress.file and was_saved(result) }

  database.change(rules.no_caller(), (archive, tx) => archive.append(progress, bytes, tx.now))
}
