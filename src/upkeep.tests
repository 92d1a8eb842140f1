// What the store does with its files, as time passes and as uploads are removed.
import server/scenarios { count_writes_containing, send_sigterm, start, wait }
import ./callers { upload, with_server }
import ./samples { noise }

with scenarios

const old_words = "ñawpa willakuy"

// Uploads a recording, and has the store settle it in its files.
fn upload_old_recording() {
  _ = upload(concat(["RIFF", old_words, noise(1, 100_000)]))
  send_sigterm()
  start([])
  wait(2m)
}

test "a week of small uploads doesn't rewrite the earlier recordings" {
  with_server(() => {
    upload_old_recording()
    writes = count_writes_containing(old_words)
    expect writes > 0

    for hour in 0..7 * 24 {
      _ = upload("note {hour}.")
      wait(1h, jumps: 2)
    }

    expect count_writes_containing(old_words) == writes
  })
}
