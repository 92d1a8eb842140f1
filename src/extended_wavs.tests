// Which tries a finished WAV clears, whatever its recorder writes after the sound.
import server/scenarios
import ./callers { ask, expect_holds, leave_short_try, upload, with_server }
import ./samples { Runs, recording, wav_header }

with scenarios

type Chunk = market | marked | long
type Chunks = List<Chunk> where it.size <= 2

// What follows a sound whose length is odd.
type Pad = zero | spoiled | missing

data Wav { sound: List<u8>, pad: Pad, chunks: Chunks, notes_size: Size? = none }

fn Chunk.bytes(self) -> List<u8> {
  contents = if self is :long { "notes ".repeat(50_000) } else { "INFO{@name}" }
  concat(["LIST", u32(contents.size).le_bytes(), contents])
}

fn Wav.body(self) -> List<u8> {
  var body = copy @sound
  if body.size % 2 == 1 and @pad is not :missing {
    body.push(if @pad is :zero { 0 } else { 9 })
  }

  body + @chunks.flat_map(chunk => chunk.bytes())
}

fn Wav.header(self) -> List<u8> { wav_header(@sound.size, @notes_size) }

// A try has the first few runs of the finished sound, and then perhaps some of its own.
data Try { shared_runs: u8, own_runs: Runs?, pad: Pad?, chunks: Chunks?, stops: Stop }
type Tries = List<Try> where it.size <= 4
type Stop = at_once | halfway | after_the_sound | before_the_last_byte

// Whether extending the one recording could have made the other. This compares their bytes.
fn Wav.is_earlier_version_of(self, finished: Wav) -> Bool {
  (body, later) = (@body(), finished.body())
  ending = later[min(finished.sound.size.round_up(2), later.size)..]
  has_grown_inside = finished.sound.starts_with(@sound)
    and body[@sound.size..] == List.filled(@sound.size % 2, u8(0)) + ending
  body.size < later.size and (later.starts_with(body) or has_grown_inside)
}

test "a finished WAV clears the tries at its earlier versions, and no others" (
  runs: Runs,
  pad: Pad,
  chunks: Chunks,
  tries: Tries,
) {
  with_server(() => {
    finished = Wav { sound: concat([recording(runs), "song"]), pad, chunks }
    var kept = List<(Text, List<u8>)>()
    for number, attempt in tries {
      shared = recording(copy runs.first_items(attempt.shared_runs % 4))
      wav = Wav {
        sound: shared + recording(attempt.own_runs else []),
        pad: attempt.pad else :zero,
        chunks: attempt.chunks else chunks,
        notes_size: number,  // so that no two are tries at the same file
      }

      body = wav.body()
      if body.is_empty() { continue }
      length = match attempt.stops {
        :at_once => 0
        :halfway => wav.sound.size / 2
        :after_the_sound => min(wav.sound.size, body.size - 1)
        :before_the_last_byte => body.size - 1
      }

      held = body[..length]
      id = leave_short_try(body, length, header: wav.header())
      if not (wav.is_earlier_version_of(finished) and finished.body().starts_with(held)) {
        kept.push((id, wav.header() + held))
      }
    }

    body = finished.body()
    invitation = upload(body, header: finished.header(), may_be_held: true)
    kept.push((invitation.id, finished.header() + body))
    expect ask("LIST").lines()[1..].map(line => copy line.cut(' ').0) == kept.map(((id, _)) => id)
    for (id, bytes) in kept { expect_holds(id, bytes) }
  })
}
