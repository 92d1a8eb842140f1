// Recognizes a file that's already finished, but was divided at another byte. A search wouldn't
// find its body, which begins at a different place in the tree or in that copy's header.
import server/listener { Connection }
import /share/beginning { Beginning, Length }
import /share/refusal { Refusal }
import ./archive { database }
import ./clearing
import ./questions
import ./stored { Outline, was_always_readable }

// Tells the caller that the finished upload `id` is its file, once its header and its body have
// been verified. Anyone can announce a checksum that they've seen in LIST.
pub fn confirm(edit connection: Connection, id: Str, file: Beginning, header: [u8]) {
  require header.size <= file.length
  claim questions.ask.calls.size <= 1

  // **Rule 2.** That upload has the caller's header, and then bytes whose checksum the caller gave.
  claim before say_done(_, told, length) {
    told == id and length == file.length and any divides_into(finished, start, body) returned true {
      stored.outline(_, id) returned finished
        and start == header
        and body.length == file.length - header.size
        and (body.length == 0 or questions.was_answered(body))
    }
  }

  claim if succeeds { say_done called }

  body = ask_for_body(edit connection, file.length - header.size)
  if not divides_into(stored.outline(database.state(), id), header, body) { fail Refusal.mismatch }

  // A copy that was sent at the same time may be divided just as this is.
  same_division = database.state().copy_divided_at(file, header.size)
  if same_division is some(other) { clearing.clear_earlier_tries(other) }
  say_done(edit connection, id, file.length)
}

fn say_done(edit connection: Connection, id: Str, length: Length) {
  claim before Connection.send(_, lines) { lines == "SEND {id} {length}\nDONE {id}\n" }

  connection.send("SEND {id} {length}\nDONE {id}\n")
}

fn ask_for_body(edit connection: Connection, length: Length) -> Beginning {
  if length == 0 { beginning.empty() } else { questions.ask(edit connection, [length])[0] }
}

// Whether a finished upload's bytes are this header and then this body.
fn divides_into(finished: Outline, header: [u8], body: Beginning) -> Bool {
  claim every stored_body: List<u8> {
    if succeeds
        and beginning.lead_through(finished.path, stored_body)
        and was_always_readable(stored_body)
        and header.size + body.length == finished.header.size + stored_body.size {
      result == is_divided(finished.header + stored_body, header, body)
    }
  }

  // The caller's header may reach into the stored body.
  needed = header.size - finished.header.size
  node = ([beginning.empty()] + finished.path).first_where(node => node.length >= needed)
    else panic("the header is no longer than the file")
  first_bytes = stored.read(database.state(), node, 0) else panic("a finished upload stays")
  start = finished.header + first_bytes
  if not start.starts_with(header) { return false }

  hash = stored.hash_path(start[header.size..], finished.path, from: node.length)
    else panic("a finished upload stays")
  hash.digest() == body.checksum
}

spec fn is_divided(file: [u8], header: [u8], body: Beginning) -> Bool {
  header.is_prefix_of(file) and body.describes(file[header.size..])
}
