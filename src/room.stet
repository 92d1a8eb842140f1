// When the store rewrites its files to give back the room of removed bytes, and how callers wait
// for that.
//
// It does that by itself after a large removal, but passes over a small one even if the disk is
// full. So this asks for a rewrite once something has been removed and a caller has found no room.
import error
import tasks
import server/listener
import server/saved_state
import ./archive { database }
import ./removals { Removals }

// A deadline would have the clock rewrite recordings that nobody has touched.
pub const store_options = saved_state.Options { erase_within: forever }

const max_wait = 5m

// The store doesn't say when it has room again, which comes and goes all through a rewrite.
const pause_between_tries = 500ms

// After a rewrite, the store refuses changes until it has set its reserve aside again.
const settling_time = 5s

type Rewrite = none_running | running | failed

// The flags are about the time since the last rewrite began.
pub type Pressure {
  has_removed: Bool = false,
  has_refused: Bool = false,  // A caller has been told ERR full.
  is_rewrite_requested: Bool = false,
  rewrite: Rewrite = :none_running,
}

pub shared port Room = Pressure {
  note_removal,
  note_refusal,
  request_rewrite,
  request_rewrite_if_removed,
  is_being_given_back,
  take_turn,
  end_turn,
}

default Room = Pressure {}

fn Pressure.note_removal(edit self) { @has_removed = true }

fn Pressure.note_refusal(edit self) { @has_refused = true }

fn Pressure.request_rewrite(edit self) { @is_rewrite_requested = true }

// Unlike a refusal, this isn't remembered for a later removal, since its caller may yet get room.
fn Pressure.request_rewrite_if_removed(edit self) {
  if @has_removed { @request_rewrite() }
}

// A rewrite that failed isn't worth waiting for, though the next refusal has it tried again.
fn Pressure.is_being_given_back(self) -> Bool { @is_rewrite_requested or @rewrite is :running }

// Returns whether a rewrite is due. If so, it counts as running until `end_turn`.
fn Pressure.take_turn(edit self) -> Bool {
  is_due = @is_rewrite_requested or (@has_refused and (@has_removed or @rewrite is :failed))
  if is_due { self = Pressure { rewrite: :running } }
  is_due
}

fn Pressure.end_turn(edit self, has_worked: Bool) {
  @rewrite = if has_worked { :none_running } else { :failed }
}

pub fn reclaim_when_needed() { _ = tasks.all(request_first_rewrite, take_turns) }

// A minute after it starts, the store would give back the room of earlier removals without saying
// so. This gets in first, so that callers know to wait. If there were none, it's soon over.
fn request_first_rewrite() {
  if database.state().upload_count() == 0 or tasks.sleep(30s) is not :woke { return }
  Room.request_rewrite()
}

fn take_turns() {
  while tasks.sleep(5s) is :woke {
    if not Room.take_turn() { continue }
    has_worked = rewrite()
    _ = tasks.sleep(settling_time)
    Room.end_turn(has_worked)
  }
}

fn rewrite() -> Bool {
  database.erase_removed_data() catch failure {
    if not tasks.is_canceled() {
      Log.line("couldn't give back the room of removed bytes: {failure}")
    }

    return false
  }

  true
}

pub fn is_lack_of_room(failure: error.Error) -> Bool { failure.status == 507 }

// Makes a change, and tries again if it finds no room while some is being given back. That begins
// with a removal's first step. A removal passes its own number, and so waits only for those that
// began before it.
pub fn wait_if_full<T: Owned, E>(
  change: fn() -> T fails E | error.Error,
  removal_number: Int? = none,
) -> T {
  began = Clock.monotonic()
  loop {
    return change() catch error.Error(failure) {
      if not is_lack_of_room(failure) { fail failure }
      Room.request_rewrite_if_removed()
      is_room_coming = Room.is_being_given_back()
        or Removals.has_any_before(removal_number else Removals.next_number())
      if not is_room_coming or Clock.monotonic() - began >= max_wait { fail failure }
      if tasks.sleep(pause_between_tries) is not :woke { fail listener.EndReason.aborted }
      continue
    }
  }
}
