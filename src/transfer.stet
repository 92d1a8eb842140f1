// Moves a recording's bytes from a connection to the archive, a piece at a time.
import tasks
import server/listener { Connection }
import server/rules
import server/saved_state { Database }
import /share/beginning { Beginning, Length }
import ./archive { Archive, Progress, database }
import ./questions
import ./search { Search }
import ./tree

// A link can die without closing its connection. The bytes that came have to be saved before the
// caller is back, since its next try takes this one's place.
const max_unsaved_pause = 2s

pub fn upload(edit connection: Connection, file: Beginning, label: Str) {
  // **Rule 4.** However large the file or the archive is, there are at most six questions.
  claim questions.ask.calls.size <= 6

  // **Rules 2 and 4.** The upload begins where the questions' search says.
  claim before begin(announced, _, search, witness) {
    announced == file and any questions.find_match(_, length) returned found {
      length == file.length and identical(found, (search, witness))
    }
  }

  claim before take_rest(_, progress) { progress.file == file and begin returned progress }

  (search, witness) = questions.find_match(edit connection, file.length)
  take_rest(edit connection, begin(file, label, search, witness))
}

fn begin(file: Beginning, label: Str, search: Search, witness: Frozen<Archive>) -> Progress {
  claim before Archive.begin(search: given, witness: earlier) {
    given == search and identical(earlier, witness.tree)
  }

  claim if succeeds { result.file == file and was_saved(result) }

  database.change(rules.no_caller(), (archive, tx) => {
    archive.begin(tx.new_id(), file, label, search, witness.tree, tx.now)
  })
}

// A change that recorded this progress has been synced to the disk.
spec fn was_saved(progress: Progress) -> Bool {
  Database<Archive>.change<Progress> returned progress
    and ((any Archive.begin(saved) returned begun { begun == progress and saved.records(progress) })
      or any Archive.append(saved) returned grown { grown == progress and saved.records(progress) })
}

fn take_rest(edit connection: Connection, begun: Progress) {
  // **Rule 5.** SEND has the saved upload's id and length, and DONE an id that has all of the file.
  claim before Connection.send(_, line) {
    if Connection.send never called {
      line == "SEND {begun.id} {begun.held.length}\n"
    } else {
      (begun.held == begun.file and line == "DONE {begun.id}\n") or any save returned done {
        done.file == begun.file and done.held == begun.file and line == "DONE {done.id}\n"
      }
    }
  }

  claim if succeeds { Connection.send.calls.size == 2 }

  connection.send("SEND {begun.id} {begun.held.length}\n")
  var progress = begun
  while not progress.is_finished() {
    invariant progress.file == begun.file and (progress == begun or save returned progress)

    size = min(progress.file.length - progress.held.length, tree.max_piece_size)
    progress = receive(edit connection, progress, size)
  }

  connection.send("DONE {progress.id}\n")
}

// Reads and saves the next `size` bytes, or those that came before the connection paused or ended.
fn receive(edit connection: Connection, progress: Progress, size: Size) -> Progress {
  claim if succeeds { result.file == progress.file and save returned result }
  claim save.calls.size <= 1
  claim connection.consumed == old connection.consumed or save called
  claim every save(to, bytes) returned _ {
    to == progress and connection.consumed == old connection.consumed + bytes
  }

  var bytes = List<u8>()
  while bytes.size < size {
    invariant connection.consumed == old connection.consumed + bytes

    more = {
      if not bytes.is_empty() and has_paused(edit connection) { break }
      connection.read_some(size - bytes.size)
    } catch reason {
      // A shutdown ends the read by canceling this task, which would cancel the save too.
      if not bytes.is_empty() { _ = tasks.uncanceled(10s, () => save(progress, bytes)) }
      fail reason
    }

    bytes.extend(more)
  }

  save(progress, bytes)
}

fn has_paused(edit connection: Connection) -> Bool {
  connection.wait_for_input_or(tasks.Notify.new(), max_unsaved_pause, () => false) is :timed_out
}

fn save(progress: Progress, bytes: [u8]) -> Progress {
  claim before Archive.append(_, to, added) { to == progress and added == bytes }
  claim if succeeds { result.file == progress.file and was_saved(result) }

  database.change(rules.no_caller(), (archive, tx) => archive.append(progress, bytes, tx.now))
}
