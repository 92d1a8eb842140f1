// Clears the tries that a finished recording left when it was shorter.
//
// Matching bytes alone aren't enough, since another recording may have stopped during the same
// opening silence. But a try also announced a checksum, which says what the rest of it would be.
import sha256 { Sha256 }
import tasks
import server/listener
import server/rules
import /share/beginning { Beginning, Checksum, Length }
import /share/refusal { Refusal }
import /share/wav
import ./archive { Archive, database }
import ./room
import ./stored { Outline, was_always_traceable }

// Each try takes a change of its own, and other callers are served while it's checked.
pub fn clear_earlier_tries(finished: Str) {
  // **Rule 1.** Nothing is cleared but a try that's an earlier version of this very upload.
  claim before Archive.clear_try(_, id, by) {
    by == finished and any is_earlier_version(checked, later) returned true {
      checked == id and stored.outline(_, finished) returned later
    }
  }

  ids = find_tries(database.state(), finished)
  if ids.is_empty() { return }

  later = stored.outline(database.state(), finished)
  for id in ids {
    if not tasks.yield_now() { fail listener.EndReason.aborted }
    if is_earlier_version(id, later) { room.wait_if_full(() => clear(id, finished)) }
  }
}

fn find_tries(latest: Frozen<Archive>, finished: Str) -> List<Text> {
  latest.shorter_tries(latest.upload(finished).body)
}

// Whether extending the file that a try announced would give the finished upload's body.
fn is_earlier_version(id: Str, later: Outline) -> Bool {
  claim every body: List<u8> {
    if succeeds and beginning.lead_through(later.path, body) and was_always_traceable(body) {
      every stored.outline(latest, wanted) returned shorter {
        wanted == id
          and (not latest.is_sound()
            or (shorter.is_of(latest, id)
              and result
                == (shorter.upload.file.is_beginning_of(shorter.header + body)
                  or is_wav_before(shorter.upload.file, shorter.header, later.header, body))))
      }
    }
  }

  claim if succeeds and result { stored.outline returned _ }

  shorter = stored.outline(database.state(), id) catch Refusal.missing { return false }
  checksum = shorter.upload.file.checksum
  length = shorter.upload.announced_body_length()
  if find_added_sound(shorter.header, length, later) is some(added) {
    return checksums_of_both_forms(shorter.header, later.path, length, added).has(checksum)
  }

  stored.hash_beginning(shorter.header, later.path, length).digest() == checksum
}

// `file` has this header, as much of the later WAV's sound as that says, a zero if that's odd, and
// then whatever follows the later sound and its pad byte.
spec fn is_wav_before(file: Beginning, header: [u8], later_header: [u8], body: [u8]) -> Bool {
  size = wav.sound_length(header) else return false
  later_size = wav.sound_length(later_header) else return false
  ending = body[min(later_size + later_size % 2, body.size)..]
  size <= min(later_size, body.size) and file.describes(header + body[..size] + pad(size) + ending)
}

spec fn pad(size: Int) -> [u8] {
  if size % 2 == 1 { [0] } else { [] }
}

// The part of a later WAV's body from where an earlier one's sound ended, through its own pad byte.
data AddedSound { from: Length, to: Length }

// Returns none unless both are WAVs, and the try announced just the length that would be left.
fn find_added_sound(header: [u8], length: Length, later: Outline) -> AddedSound? {
  end = later.path.last()?.length else 0
  from = try wav.sound_length(header)
  later_sound = min(try wav.sound_length(later.header), end)
  to = min(later_sound.round_up(2), end)
  if from > later_sound or from.round_up(2) + end - to != length or length > end { return none }
  AddedSound { from, to }
}

// Returns the checksum of a header and the path's first `length` bytes, and that of the header and
// the path without the added sound. Both begin with the earlier sound, which is only read once.
fn checksums_of_both_forms(
  header: [u8],
  path: [Beginning],
  length: Length,
  added: AddedSound,
) -> [Checksum; 2] {
  claim every body: List<u8> {
    if succeeds
        and beginning.lead_through(path, body)
        and was_always_traceable(body)
        and header.size <= beginning.max_length
        and added.from <= length <= body.size
        and added.to <= body.size {
      result[0] == sha256.sha256_of(header + body[..length])
        and result[1]
          == sha256.sha256_of(header + body[..added.from] + pad(added.from) + body[added.to..])
    }
  }

  sound = stored.hash_beginning(header, path, added.from)
  var padded = copy sound
  if added.from % 2 == 1 { padded.add([0]) }
  as_beginning = continue_hash(sound, path, added.from, length)
  with_ending = continue_hash(padded, path, added.to, path.last()?.length else 0)
  [as_beginning.digest(), with_ending.digest()]
}

fn continue_hash(start: Sha256, path: [Beginning], from: Length, to: Length) -> Sha256 {
  stored.hash_range(start, path, from, to) else panic("a finished upload stays")
}

fn clear(id: Str, finished: Str) {
  database.change(rules.no_caller(), (archive, tx) => {
    tx.allow_when_full()
    archive.clear_try(id, by: finished)
  })
}
