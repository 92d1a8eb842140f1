// Clears the tries that a finished recording left when it was shorter.
//
// Matching bytes alone aren't enough, since another recording may have stopped during the same
// opening silence. But a try also announced a checksum, which says what the rest of it would be.
import sha256 { Sha256 }
import tasks
import server/listener
import server/rules
import /share/beginning { Beginning, Checksum, Length }
import /share/refusal { Refusal }
import /share/wav
import ./archive { Archive, database, never_removed }
import ./room
import ./stored { Outline }
import ./tree { Tree }

// Each try takes a change of its own, and other callers are served while it's checked.
pub fn clear_earlier_tries(finished: Str) {
  // **Rule 1.** Nothing is cleared but a try that's an earlier version of this very upload.
  claim before Archive.clear_try(_, id, by) {
    by == finished and any is_earlier_version(checked, later) returned true {
      checked == id and stored.outline(_, finished) returned later
    }
  }

  ids = database.state().shorter_tries(than: finished)
  if ids.is_empty() { return }

  later = stored.outline(database.state(), finished)
  for id in ids {
    if not tasks.yield_now() { fail listener.EndReason.aborted }
    if is_earlier_version(id, later) { room.wait_if_full(() => clear(id, finished)) }
  }
}

// Whether extending the file that a try announced would give the finished upload's body.
fn is_earlier_version(id: Str, later: Outline) -> Bool {
  claim every body: List<u8> {
    if succeeds and beginning.lead_through(later.path, body) and was_always_traceable(body) {
      every stored.outline(latest, wanted) returned shorter {
        wanted == id
          and (not latest.is_sound()
            or (shorter.is_of(latest, id)
              and result
                == (shorter.upload.file.is_beginning_of(shorter.header + body)
                  or is_wav_before(shorter.upload.file, shorter.header, later.header, body))))
      }
    }
  }

  claim if succeeds and result { stored.outline returned _ }

  shorter = stored.outline(database.state(), id) catch Refusal.missing { return false }
  checksum = shorter.upload.file.checksum
  length = shorter.upload.announced_body_length()
  if find_added_sound(shorter.header, length, later) is some(added) {
    return checksums_of_both_forms(shorter.header, later.path, length, added).has(checksum)
  }

  hash_under_header(shorter.header, later.path, length).digest() == checksum
}

// `file` has this header, as much of the later WAV's sound as that says, a zero if that's odd, and
// then whatever follows the later sound and its pad byte.
spec fn is_wav_before(file: Beginning, header: [u8], later_header: [u8], body: [u8]) -> Bool {
  size = wav.sound_length(header) else return false
  later_size = wav.sound_length(later_header) else return false
  ending = body[min(later_size + later_size % 2, body.size)..]
  size <= min(later_size, body.size) and file.describes(header + body[..size] + pad(size) + ending)
}

spec fn pad(size: Int) -> [u8] {
  if size % 2 == 1 { [0] } else { [] }
}

// The part of a later WAV's body from where an earlier one's sound ended, through its own pad byte.
data AddedSound { from: Length, to: Length }

// Returns none unless both are WAVs, and the try announced just the length that would be left.
fn find_added_sound(header: [u8], length: Length, later: Outline) -> AddedSound? {
  end = beginning.end_of(later.path)
  from = try wav.sound_length(header)
  later_sound = min(try wav.sound_length(later.header), end)
  to = min(later_sound.round_up(2), end)
  if from > later_sound or from.round_up(2) + end - to != length or length > end { return none }
  AddedSound { from, to }
}

// Returns the checksum of a header and the path's first `length` bytes, and that of the header and
// the path without the added sound. Both begin with the earlier sound, which is only read once.
fn checksums_of_both_forms(
  header: [u8],
  path: [Beginning],
  length: Length,
  added: AddedSound,
) -> [Checksum; 2] {
  claim every body: List<u8> {
    if succeeds
        and beginning.lead_through(path, body)
        and was_always_traceable(body)
        and header.size <= beginning.max_length
        and added.from <= length <= body.size
        and added.to <= body.size {
      result[0] == sha256.sha256_of(header + body[..length])
        and result[1]
          == sha256.sha256_of(header + body[..added.from] + pad(added.from) + body[added.to..])
    }
  }

  sound = hash_under_header(header, path, added.from)
  var padded = copy sound
  if added.from % 2 == 1 { padded.add([0]) }
  as_beginning = never_removed(stored.hash_range(sound, path, added.from, length))
  with_ending = never_removed(stored.hash_range(padded, path, added.to, beginning.end_of(path)))
  [as_beginning.digest(), with_ending.digest()]
}

// Returns the hash of a try's header and the first `length` bytes of the finished
// upload's path.
fn hash_under_header(header: [u8], path: [Beginning], length: Length) -> Sha256 {
  require length <= beginning.end_of(path)
  claim every body: List<u8> {
    if succeeds and beginning.lead_through(path, body) and was_always_traceable(body) {
      length <= body.size and result.has_input(header + body[..length])
    }
  }

  if not header.is_empty() {
    return never_removed(stored.hash_range(stored.start_hash(header), path, 0, length))
  }

  // The tree already has the hash of each node, so with no header only the last piece is read.
  last = path.partition_point(node => node.length < length)
  start = if last == 0 { beginning.empty() } else { path[last - 1] }
  var hash = database.state().tree.hash_at(start)
  rest = never_removed(stored.read(database.state(), path[last], start.length))
  hash.add(rest[..length - start.length])
  hash
}

spec fn was_always_traceable(body: [u8]) -> Bool {
  stored.was_always_readable(body)
    and every Tree.hash_at(latest, _) returned _ { stored.is_intact(latest, body) }
}

fn clear(id: Str, finished: Str) {
  database.change(rules.no_caller(), (archive, tx) => {
    tx.allow_when_full()
    archive.clear_try(id, by: finished)
  })
}
