// Clears the tries that a finished recording left when it was shorter.
//
// Matching bytes alone aren't enough, since another recording may have stopped during the same
// opening silence. But a try also announced a checksum, which says what the rest of it would be.
import tasks
import server/listener
import server/rules
import /share/beginning { Beginning, Length }
import /share/refusal { Refusal }
import ./archive { database }
import ./stored

// Each try takes a change of its own, and other callers are served while it's checked.
pub fn clear_earlier_tries(finished: Str) {
  body = database.state().upload(finished).body
  ids = database.state().shorter_tries(body)
  if ids.is_empty() { return }

  path = database.state().tree.path(body)
  for id in ids {
    if not tasks.yield_now() { fail listener.EndReason.aborted }
    if is_earlier_version(id, path) { clear(id, finished) }
  }
}

// Whether the file that a try announced is its header, and then a beginning of the path's bytes.
fn is_earlier_version(id: Str, path: [Beginning]) -> Bool {
  shorter = stored.outline(database.state(), id) catch Refusal.missing { return false }
  length = shorter.upload.announced_body_length()
  stored.hash_beginning(shorter.header, path, length).digest() == shorter.upload.file.checksum
}

fn clear(id: Str, finished: Str) {
  database.change(rules.no_caller(), (archive, tx) => {
    tx.allow_when_full()
    archive.clear_try(id, by: finished)
  })
}
