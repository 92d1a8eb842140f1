// When the store rewrites its files to give back the room of removed bytes, and how callers wait
// for that.
//
// It does that by itself after a large removal, but passes over a small one even if the disk is
// full. So this asks for a rewrite once something has been removed and a caller has found no room.
import error
import tasks
import server/listener
import server/saved_state
import ./archive { database }
import ./removals { Removals }

// A deadline would have the clock rewrite recordings that nobody has touched.
pub const store_options = saved_state.Options { erase_within: forever }

const max_wait = 5m

// The store doesn't say when it has room again, which comes and goes all through a rewrite.
const pause_between_tries = 500ms

// After a rewrite, the store refuses changes until it has set its reserve aside again.
const settling_time = 5s

type Rewrite = none_running | running | failed

// The flags are about the time since the last rewrite began.
pub type Pressure {
  has_removed: Bool = false,
  has_run_out: Bool = false,
  rewrite: Rewrite = :none_running,
}

pub shared port Room = Pressure {
  note_removal,
  note_running_out,
  ask_for_room,
  take_turn,
  end_turn,
}

default Room = Pressure {}

fn Pressure.note_removal(edit self) { @has_removed = true }

fn Pressure.note_running_out(edit self) { @has_run_out = true }

// Returns whether a rewrite is running, or is now due. One that failed isn't worth waiting for,
// though the next refusal has it tried again.
fn Pressure.ask_for_room(edit self) -> Bool {
  if @has_removed { @has_run_out = true }
  @has_removed or @rewrite is :running
}

fn Pressure.take_turn(edit self) -> Bool {
  is_due = (@has_removed or @rewrite is :failed) and @has_run_out
  if is_due { self = Pressure { rewrite: :running } }
  is_due
}

fn Pressure.end_turn(edit self, has_worked: Bool) {
  @rewrite = if has_worked { :none_running } else { :failed }
}

pub fn reclaim_when_needed() { _ = tasks.all(ask_for_first_rewrite, take_turns) }

// A minute after it starts, the store would give back the room of earlier removals without saying
// so. This gets in first, so that callers know to wait. If there were none, it's soon over.
fn ask_for_first_rewrite() {
  if database.state().upload_count() == 0 or tasks.sleep(30s) is not :woke { return }
  Room.note_removal()
  Room.note_running_out()
}

fn take_turns() {
  while tasks.sleep(5s) is :woke {
    if not Room.take_turn() { continue }
    has_worked = rewrite()
    _ = tasks.sleep(settling_time)
    Room.end_turn(has_worked)
  }
}

fn rewrite() -> Bool {
  database.erase_removed_data() catch failure {
    if not tasks.is_canceled() {
      Log.line("couldn't give back the room of removed bytes: {failure}")
    }

    return false
  }

  true
}

pub fn is_lack_of_room(failure: error.Error) -> Bool { failure.status == 507 }

// Makes a change, and tries again if it finds no room while some is being given back. That begins
// with a removal's first step. A removal passes its own number, so that it doesn't wait for itself.
pub fn wait_if_full<T: Owned, E>(
  change: fn() -> T fails E | error.Error,
  removal_number: Int = Int.max_value(),
) -> T {
  began = Clock.monotonic()
  loop {
    return change() catch error.Error(failure) {
      is_room_coming = is_lack_of_room(failure)
        and (Room.ask_for_room() or Removals.has_any_before(removal_number))
      if not is_room_coming or Clock.monotonic() - began >= max_wait { fail failure }
      if tasks.sleep(pause_between_tries) is not :woke { fail listener.EndReason.aborted }
      continue
    }
  }
}
