// Clears the tries that a finished recording left when it was shorter.
//
// Matching bytes alone aren't enough, since another recording may have stopped during the same
// opening silence. But a try also announced a checksum, which says what the rest of it would be.
import tasks
import server/listener
import server/rules
import /share/beginning { Beginning }
import /share/refusal { Refusal }
import ./archive { Archive, database }
import ./stored { was_always_traceable }

// Each try takes a change of its own, and other callers are served while it's checked.
pub fn clear_earlier_tries(finished: Str) {
  // **Rule 1.** Nothing is cleared but a try that's an earlier version of this very upload.
  claim before Archive.clear_try(_, id, by) {
    by == finished and any is_earlier_version(checked, path) returned true {
      checked == id
        and any find_tries(_, wanted) returned found { wanted == finished and found.1 == path }
    }
  }

  (ids, path) = find_tries(database.state(), finished)
  for id in ids {
    if not tasks.yield_now() { fail listener.EndReason.aborted }
    if is_earlier_version(id, path) { clear(id, finished) }
  }
}

// Returns a finished upload's shorter tries, and the path through its body.
fn find_tries(latest: Frozen<Archive>, finished: Str) -> (List<Text>, List<Beginning>) {
  claim if succeeds and latest.is_sound() {
    beginning.lead_through(result.1, latest.body_of(finished))
  }

  body = latest.upload(finished).body
  (latest.shorter_tries(body), latest.tree.path(body))
}

// Whether the file that a try announced is its header, and then a beginning of the path's bytes.
fn is_earlier_version(id: Str, path: [Beginning]) -> Bool {
  claim every body: List<u8> {
    if succeeds and beginning.lead_through(path, body) and was_always_traceable(body) {
      every stored.outline(latest, wanted) returned shorter {
        wanted == id
          and (not latest.is_sound()
            or (shorter.is_of(latest, id)
              and result == shorter.upload.file.is_beginning_of(shorter.header + body)))
      }
    }
  }

  claim if succeeds and result { stored.outline returned _ }

  shorter = stored.outline(database.state(), id) catch Refusal.missing { return false }
  length = shorter.upload.announced_body_length()
  stored.hash_beginning(shorter.header, path, length).digest() == shorter.upload.file.checksum
}

fn clear(id: Str, finished: Str) {
  database.change(rules.no_caller(), (archive, tx) => {
    tx.allow_when_full()
    archive.clear_try(id, by: finished)
  })
}
