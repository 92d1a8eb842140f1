// How long a change waits for room, while the work that gives it back is played by hand.

// Returns how long it took for a change to be made or refused, if room comes after that long.
fn try_change(room_after: Duration, removal_number: Int? = none) -> (Bool, Int) {
  began = Clock.monotonic()
  is_made = wait_if_full(() => {
    if Clock.monotonic() - began < room_after { fail error.new(507, "full") }
    true
  }, removal_number) catch _ {
    false
  }

  (is_made, (Clock.monotonic() - began).seconds())
}

fn begin_rewrite() {
  Room.note_removal()
  Room.note_refusal()
  expect Room.take_turn()
}

test "a change waits up to five minutes for a rewrite to make room" {
  begin_rewrite()
  expect try_change(299s) == (true, 299)
  expect try_change(302s) == (false, 300)
}

test "a change is refused once the rewrite is over, whether or not that worked" {
  has_worked = each(true, false)
  begin_rewrite()
  (outcome, _) = tasks.all(
    () => try_change(1m),
    () => {
      _ = tasks.sleep(20s)
      Room.end_turn(has_worked)
    },
  )

  expect outcome == (false, 20) and try_change(1m) == (false, 0)

  // Only a rewrite that failed is tried again.
  Room.note_refusal()
  expect Room.take_turn() == not has_worked
}

test "a change waits for a removal that's still running, unless it's part of that" {
  running = Removals.begin()
  expect try_change(1m) == (true, 60)
  expect try_change(1m, running.number) == (false, 0)
}

test "a caller who only had to wait isn't the cause of another rewrite" {
  begin_rewrite()
  expect try_change(1s) == (true, 1)
  Room.end_turn(true)
  Room.note_removal()
  expect not Room.take_turn()
}

test "no other failure is tried again, since its change may have been saved" {
  begin_rewrite()
  var tries = 0
  expect wait_if_full(() => {
    tries += 1
    fail error.new(500, "down")
  }) fails error.Error { status: 500, .. }

  expect tries == 1
}

test "a change waits for a rewrite that's been requested, though nothing was removed" {
  Room.request_rewrite()
  expect try_change(1m) == (true, 60)
  expect Room.take_turn()
}
