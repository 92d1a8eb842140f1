// Sends a recording's bytes from the archive to a connection, a piece at a time.
import server/listener { Connection }
import /share/beginning { Beginning, Length }
import ./archive { Archive, database, is_latest }
import ./stored { Outline, was_always_readable }

// Sends what the server holds of an upload, even an unfinished one.
pub fn send(edit connection: Connection, id: Str) {
  // **Rule 5.** What's sent is this upload's header, and the path of its stored body.
  claim before send_bytes(_, whole, header, path) {
    any stored.outline(latest, wanted) returned found {
      wanted == id
        and header == found.header
        and path == found.path
        and (not latest.is_sound() or found.is_of(latest, id))
        and measure(found) returned whole
    }
  }

  claim before stored.outline(searched, _) { is_latest(searched) }
  claim if succeeds { send_bytes returned _ and send_bytes.calls.size == 1 }

  outline = stored.outline(database.state(), id)
  send_bytes(edit connection, measure(outline), outline.header, outline.path)
}

// Returns the length and the checksum of the header and the body together. An unfinished upload
// has no record of that, since a removal can shorten it without reading what's left.
fn measure(outline: Outline) -> Beginning {
  claim every archive: Archive {
    every id: Text {
      if succeeds
          and archive.is_sound()
          and outline.is_of(archive, id)
          and (outline.header.is_empty() or archive.has_true_checksums())
          and was_always_readable(archive.body_of(id)) {
        result.describes(archive.bytes_of(id))
      }
    }
  }

  upload = outline.upload
  if upload.header.length == 0 { return upload.body }
  if upload.is_finished() { return upload.file }

  hash = stored.hash_range(stored.start_hash(outline.header), outline.path, 0, upload.body.length)
    else fail listener.EndReason.aborted
  Beginning { length: upload.held_length(), checksum: hash.digest() }
}

fn send_bytes(edit connection: Connection, whole: Beginning, header: [u8], path: [Beginning]) {
  // **Rule 5.** It sends the recording's length and checksum, and then just its bytes, in order.
  claim before Connection.send(_, message) {
    every body: List<u8> {
      if beginning.lead_through(path, body) and was_always_readable(body) {
        is_message(message, Connection.send.calls.size, whole, header, path, body)
      }
    }
  }

  claim if succeeds { Connection.send.calls.size == 2 + path.size }

  connection.send("OK {whole.words()}\n")
  connection.send(header)
  for index, node in path {
    invariant Connection.send.calls.size == 2 + index

    sent = if index == 0 { 0 } else { path[index - 1].length }
    connection.send(read_or_abort(node, sent))
  }
}

// After the reply's line and the header, each message has the body's bytes up to the path's next
// node.
spec fn is_message(
  message: [u8],
  number: Int,
  whole: Beginning,
  header: [u8],
  path: [Beginning],
  body: [u8],
) -> Bool {
  if number == 0 { return message == "OK {whole.words()}\n" }
  if number == 1 { return message == header }

  start = path.get(number - 3)?.length else 0
  path.get(number - 2) is some(end)
    and start <= end.length <= body.size
    and message == body[start..end.length]
}

// A refusal in the middle of a download would be taken for the recording's bytes. So this ends the
// connection if the bytes can't be read, or have been removed meanwhile.
fn read_or_abort(node: Beginning, from: Length) -> List<u8> {
  bytes = stored.read(database.state(), node, from) catch failure {
    Log.line("the store failed: {failure}")
    fail listener.EndReason.aborted
  }

  bytes else fail listener.EndReason.aborted
}
