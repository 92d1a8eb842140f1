// What sending a finished file again does. Its finished uploads are called its copies.
//
// An honest caller gets SEND at the file's length and then DONE, with the first copy's id. Nothing
// is added, so it needs no room. But anyone can announce a checksum that they've seen in LIST, so
// the caller has to show that it has the bytes, in one of two ways:
// - If it divides the file as the first copy does, the usual search finds all of its body.
//   `Archive.begin` then sees that it's identical to that copy, and replaces the tries at the file.
// - Otherwise a search wouldn't find its body, which begins at another place in the tree or in that
//   copy's header. So `confirm` asks for the body's checksum, and compares it with the copy.
//
// Either way the copy is read back, and if there's one that's divided as the caller's file is, its
// shorter tries are cleared.
//
// An upload that's under way when a copy finishes is only merged with it if they're divided alike,
// by `Archive.begin` or `Archive.append`. That's how a file comes to have more than one copy.
import server/listener { Connection }
import server/saved_state
import server/store
import /share/beginning { Beginning, Length }
import /share/refusal { Refusal }
import ./archive { Archive, database, never_removed }
import ./clearing
import ./questions
import ./search { Search }
import ./stored { Outline, was_always_readable }

pub type Outcome = confirmed | needs_search

// Every upload comes here before its search. If the file is finished and its first copy is divided
// differently, this answers the caller by itself.
pub fn check(edit connection: Connection, file: Beginning, header: [u8]) -> Outcome {
  require header.size <= file.length
  claim questions.ask.calls.size <= 1
  claim if succeeds and result is :needs_search { questions.ask.calls.size == 0 }

  copies = database.state().copies(file, header.size) else return :needs_search
  if copies.divided_alike != copies.first {
    confirm(edit connection, copies.first, file, header)
    return :confirmed
  }

  // The search only reads the body back. `Archive.begin` reads the header, but a change that comes
  // upon damage ends its connection with no reply.
  _ = store.read_state(database.state(), archive => archive.header(copies.first))
  :needs_search
}

// Returns the id for `Archive.begin`, in the change that follows the search.
//
// Making a new id is itself saved, which a full disk would refuse. So none is made if the whole
// body has matched, and there's a copy that's divided alike. The upload then either is that copy,
// or is refused for its checksum.
pub fn choose_id(
  archive: Archive,
  edit tx: saved_state.Tx,
  file: Beginning,
  header_length: Length,
  search: Search,
) -> Text {
  is_all_held = header_length + search.best.length == file.length
  if is_all_held and archive.copies(file, header_length)?.divided_alike is some(id) {
    tx.allow_when_full()
    return id
  }

  tx.new_id()
}

// Tells the caller that the finished upload `id` is its file, once its header and its body have
// been verified.
fn confirm(edit connection: Connection, id: Str, file: Beginning, header: [u8]) {
  require header.size <= file.length
  claim questions.ask.calls.size <= 1

  // **Rule 2.** That upload has the caller's header, and then bytes whose checksum the caller gave.
  claim before say_done(_, told, length) {
    told == id and length == file.length and any divides_into(finished, start, body) returned true {
      stored.outline(_, id) returned finished
        and start == header
        and body.length == file.length - header.size
        and (body.length == 0 or questions.was_answered(body))
    }
  }

  claim if succeeds { say_done called }

  body = ask_for_body(edit connection, file.length - header.size)
  if not divides_into(stored.outline(database.state(), id), header, body) { fail Refusal.mismatch }

  // This looks afresh, since a copy that's divided alike may have finished during the question.
  divided_alike = database.state().copies(file, header.size)?.divided_alike
  if divided_alike is some(other) { clearing.clear_earlier_tries(other) }
  say_done(edit connection, id, file.length)
}

fn say_done(edit connection: Connection, id: Str, length: Length) {
  claim before Connection.send(_, lines) { lines == "SEND {id} {length}\nDONE {id}\n" }

  connection.send("SEND {id} {length}\nDONE {id}\n")
}

fn ask_for_body(edit connection: Connection, length: Length) -> Beginning {
  if length == 0 { beginning.empty() } else { questions.ask(edit connection, [length])[0] }
}

// Whether a finished upload's bytes are this header and then this body.
fn divides_into(finished: Outline, header: [u8], body: Beginning) -> Bool {
  claim every stored_body: List<u8> {
    if succeeds
        and beginning.lead_through(finished.path, stored_body)
        and was_always_readable(stored_body)
        and header.size + body.length == finished.header.size + stored_body.size {
      result == is_divided(finished.header + stored_body, header, body)
    }
  }

  // The caller's header may reach into the stored body.
  needed = header.size - finished.header.size
  node = ([beginning.empty()] + finished.path).first_where(node => node.length >= needed)
    else panic("the header is no longer than the file")
  first_bytes = never_removed(stored.read(database.state(), node, 0))
  start = finished.header + first_bytes
  if not start.starts_with(header) { return false }

  begun = stored.start_hash(start[header.size..])
  hash = stored.hash_range(begun, finished.path, node.length, beginning.end_of(finished.path))
  never_removed(hash).digest() == body.checksum
}

spec fn is_divided(file: [u8], header: [u8], body: Beginning) -> Bool {
  header.is_prefix_of(file) and body.describes(file[header.size..])
}
