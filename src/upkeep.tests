// What the store does with its files, as time passes and as uploads are removed.
import server/scenarios { count_writes_containing, day, move_clock, wait }
import ./callers { ask, upload, upload_part, with_server }
import ./machine { restart }
import ./samples { noise }

with scenarios

const old_words = "ñawpa willakuy"

fn upload_old_recording() {
  _ = upload(concat(["RIFF", old_words, noise(1, 100_000)]))
  restart()
}

test "a week of small uploads doesn't rewrite the earlier recordings" {
  with_server(() => {
    upload_old_recording()
    writes = count_writes_containing(old_words)
    expect writes > 0

    for hour in 0..7 * 24 {
      _ = upload("note {hour}.")
      wait(1h, jumps: 2)
    }

    expect count_writes_containing(old_words) == writes
  })
}

type Use = adds | branches_off | removes
type Time = passes | jumps
type Hours = u16 where it <= 40 * 24
type Diary = List<(Use, Time, Hours)> where it.size <= 6

test "whatever the archive is used for, time rewrites a recording at most once in 30 days" (
  diary: Diary,
) {
  with_server(() => {
    upload_old_recording()
    var elapsed = 0s, rewrites = 0
    for number, (use, time, hours) in diary {
      match use {
        :adds => _ = upload("note {number}.")
        :branches_off => _ = upload("RIFF{number}.")
        :removes => expect ask("REMOVE {upload_part("try {number}.", 5).id}") == "OK 5"
      }

      // Splitting a piece rewrites it, so this counts only what's written once that has settled.
      wait(90s)
      writes = count_writes_containing(old_words)
      if time is :passes { wait(1h * hours, jumps: 4) } else { move_clock(1h * hours) }
      wait(90s)
      elapsed += 1h * hours
      rewrites += count_writes_containing(old_words) - writes
    }

    expect day * 30 * rewrites <= elapsed
  })
}

test "a small removal causes no rewrite while there's room" {
  with_server(() => {
    upload_old_recording()
    writes = count_writes_containing(old_words)
    expect ask("REMOVE {upload_part("qunqasqa", 5).id}") == "OK 5"
    wait(10m)
    expect count_writes_containing(old_words) == writes
  })
}
