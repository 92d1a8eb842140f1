// Moves a recording's bytes between a connection and the archive, a piece at a time.
import tasks
import server/listener { Connection }
import server/rules
import server/store
import /share/beginning { Beginning, Length }
import /share/refusal { Refusal }
import ./archive { Archive, Progress, database }
import ./protocol
import ./search { Search }
import ./tree

// A search keeps an old archive in memory, so a caller can't trickle an answer in for ever.
const max_answer_time = 2m

pub fn upload(edit connection: Connection, file: Beginning, label: Str) {
  // **Rule 4.** However large the file or the archive is, there are at most six questions.
  claim ask.calls.size <= 6

  var progress = begin(edit connection, file, label)
  connection.send("SEND {progress.id} {progress.held.length}\n")
  while not progress.is_finished() {
    size = min(file.length - progress.held.length, tree.max_piece_size)
    progress = receive(edit connection, progress, size)
  }

  connection.send("DONE {progress.id}\n")
}

// Questions the caller, and begins its upload after the longest match.
fn begin(edit connection: Connection, file: Beginning, label: Str) -> Progress {
  claim ask.calls.size <= 6

  var search = Search(file.length), witness = Frozen.of(Archive())
  while not search.is_over() {
    invariant ask.calls.size + search.open_digits <= 6

    answers = ask(edit connection, search.question())
    latest = database.state()
    found = longest_match(latest, copy search.answers + answers)
    if search.is_matched_by(found) { witness = latest }
    search.narrow(answers, found)
  }

  database.change(rules.no_caller(), (archive, tx) => {
    archive.begin(tx.new_id(), file, label, search, witness.tree, tx.now)
  })
}

fn ask(edit connection: Connection, lengths: [Length]) -> List<Beginning> {
  claim if succeeds { result.map(answer => answer.length) == lengths }

  connection.send(protocol.question(lengths))
  line = tasks.limit_waits(max_answer_time, () => connection.read_line(protocol.max_line_size))
  protocol.parse_answers(line, lengths) else fail Refusal.bad
}

fn longest_match(latest: Frozen<Archive>, answers: [Beginning]) -> tree.Match {
  claim if succeeds {
    result.beginning.length == 0 or answers.has(result.beginning)
  }

  claim if succeeds and latest.tree.is_sound() { latest.tree.holds_match(result) }

  store.read_state(latest, archive => archive.tree.longest_match(answers))
}

// Reads and saves the next `size` bytes. If the connection ends first, it saves those that came.
fn receive(edit connection: Connection, progress: Progress, size: Size) -> Progress {
  var bytes = List<u8>()
  while bytes.size < size {
    more = connection.read_some(size - bytes.size) catch reason {
      // A shutdown ends the read by canceling this task, which would cancel the save too.
      if not bytes.is_empty() { _ = tasks.uncanceled(10s, () => save(progress, bytes)) }
      fail reason
    }

    bytes.extend(more)
  }

  save(progress, bytes)
}

fn save(progress: Progress, bytes: [u8]) -> Progress {
  database.change(rules.no_caller(), (archive, tx) => archive.append(progress, bytes, tx.now))
}

// Sends what the server holds of an upload, even an unfinished one. Each piece is read from the
// latest state, so that a slow caller doesn't keep an old one alive.
pub fn download(edit connection: Connection, id: Str) {
  path = store.read_state(database.state(), archive => archive.tree.path(archive.upload(id).held))
  connection.send("OK {(path.last() else beginning.empty()).words()}\n")

  var sent: Length = 0
  for node in path {
    connection.send(read_or_abort(node, sent))
    sent = node.length
  }
}

// A refusal in the middle of a download would be taken for the recording's bytes. So this ends the
// connection if the bytes can't be read, or have been removed meanwhile.
fn read_or_abort(node: Beginning, from: Length) -> List<u8> {
  bytes = store.read_state(database.state(), archive => {
    if archive.tree.has(node) { some(archive.tree.read(node, from)) } else { none }
  }) catch failure {
    Log.line("the store failed: {failure}")
    none
  }

  bytes else fail listener.EndReason.aborted
}
