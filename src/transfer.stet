// Moves a recording's bytes between a connection and the archive, a piece at a time.
import tasks
import server/listener { Connection }
import server/rules
import server/store
import /share/beginning { Beginning, Length }
import ./archive { Archive, Progress, database }
import ./questions
import ./search { Search }
import ./tree

pub fn upload(edit connection: Connection, file: Beginning, label: Str) {
  // **Rule 4.** However large the file or the archive is, there are at most six questions.
  claim questions.ask.calls.size <= 6

  (search, witness) = questions.find_match(edit connection, file.length)
  var progress = database.change(rules.no_caller(), (archive, tx) => {
    archive.begin(tx.new_id(), file, label, search, witness.tree, tx.now)
  })

  connection.send("SEND {progress.id} {progress.held.length}\n")
  while not progress.is_finished() {
    size = min(file.length - progress.held.length, tree.max_piece_size)
    progress = receive(edit connection, progress, size)
  }

  connection.send("DONE {progress.id}\n")
}

// Reads and saves the next `size` bytes. If the connection ends first, it saves those that came.
fn receive(edit connection: Connection, progress: Progress, size: Size) -> Progress {
  var bytes = List<u8>()
  while bytes.size < size {
    more = connection.read_some(size - bytes.size) catch reason {
      // A shutdown ends the read by canceling this task, which would cancel the save too.
      if not bytes.is_empty() { _ = tasks.uncanceled(10s, () => save(progress, bytes)) }
      fail reason
    }

    bytes.extend(more)
  }

  save(progress, bytes)
}

fn save(progress: Progress, bytes: [u8]) -> Progress {
  database.change(rules.no_caller(), (archive, tx) => archive.append(progress, bytes, tx.now))
}

// Sends what the server holds of an upload, even an unfinished one. Each piece is read from the
// latest state, so that a slow caller doesn't keep an old one alive.
pub fn download(edit connection: Connection, id: Str) {
  path = store.read_state(database.state(), archive => archive.tree.path(archive.upload(id).held))
  connection.send("OK {(path.last() else beginning.empty()).words()}\n")

  var sent: Length = 0
  for node in path {
    connection.send(read_or_abort(node, sent))
    sent = node.length
  }
}

// A refusal in the middle of a download would be taken for the recording's bytes. So this ends the
// connection if the bytes can't be read, or have been removed meanwhile.
fn read_or_abort(node: Beginning, from: Length) -> List<u8> {
  bytes = store.read_state(database.state(), archive => {
    if archive.tree.has(node) { some(archive.tree.read(node, from)) } else { none }
  }) catch failure {
    Log.line("the store failed: {failure}")
    none
  }

  bytes else fail listener.EndReason.aborted
}
