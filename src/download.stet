// Sends a recording's bytes from the archive to a connection, a piece at a time.
import server/listener { Connection }
import server/store
import /share/beginning { Beginning, Length }
import ./archive { Archive, database, is_latest }

// Sends what the server holds of an upload, even an unfinished one.
pub fn send(edit connection: Connection, id: Str) {
  // **Rule 5.** The path that's sent is that of this upload's stored bytes.
  claim before send_path(_, path) {
    any find_path(latest, wanted) returned _ {
      wanted == id and (not latest.is_sound() or beginning.lead_through(path, latest.bytes_of(id)))
    }
  }

  claim before find_path(searched, _) { is_latest(searched) }
  claim if succeeds { send_path returned _ and send_path.calls.size == 1 }

  send_path(edit connection, find_path(database.state(), id))
}

fn find_path(latest: Frozen<Archive>, id: Str) -> List<Beginning> {
  claim if succeeds and latest.is_sound() { beginning.lead_through(result, latest.bytes_of(id)) }

  store.read_state(latest, archive => archive.tree.path(archive.upload(id).body))
}

// Each piece is read from the latest state, so that a slow caller doesn't keep an old one alive.
fn send_path(edit connection: Connection, path: [Beginning]) {
  // **Rule 5.** It sends the recording's length and checksum, and then just its bytes, in order.
  claim before Connection.send(_, message) {
    every recording: List<u8> {
      if beginning.lead_through(path, recording) and was_always_readable(recording) {
        is_message(message, Connection.send.calls.size, path, recording)
      }
    }
  }

  claim if succeeds { Connection.send.calls.size == 1 + path.size }

  connection.send("OK {(path.last() else beginning.empty()).words()}\n")
  for index, node in path {
    invariant Connection.send.calls.size == 1 + index

    sent = if index == 0 { 0 } else { path[index - 1].length }
    connection.send(read_or_abort(database.state(), node, sent))
  }
}

// Message 0 is the heading, and each later one has the bytes up to the path's next node.
spec fn is_message(message: [u8], number: Int, path: [Beginning], recording: [u8]) -> Bool {
  if number == 0 {
    return any whole: Beginning {
      whole.describes(recording) and message == "OK {whole.words()}\n"
    }
  }

  start = path.get(number - 2)?.length else 0
  path.get(number - 1) is some(end)
    and start <= end.length <= recording.size
    and message == recording[start..end.length]
}

spec fn was_always_readable(recording: [u8]) -> Bool {
  every read_or_abort(latest, _, _) returned _ {
    latest.tree.is_sound() and latest.tree.has_no_collision_with(recording)
  }
}

// A refusal in the middle of a download would be taken for the recording's bytes. So this ends the
// connection if the bytes can't be read, or have been removed meanwhile.
fn read_or_abort(latest: Frozen<Archive>, node: Beginning, from: Length) -> List<u8> {
  claim if succeeds and latest.tree.is_sound() {
    from <= node.length
      and node.describes(latest.tree.content(node))
      and result == latest.tree.content(node)[from..]
  }

  if not latest.tree.has(node) { fail listener.EndReason.aborted }
  store.read_state(latest, archive => archive.tree.read(node, from)) catch failure {
    Log.line("the store failed: {failure}")
    fail listener.EndReason.aborted
  }
}
