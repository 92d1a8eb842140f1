// When the store rewrites its files to give back the room of removed bytes.
//
// It does that by itself after a large removal, but passes over a small one even if the disk is
// full. So this asks for a rewrite once something has been removed and a caller has found no room.
import tasks
import server/saved_state
import ./archive { database }

// A deadline would have the clock rewrite recordings that nobody has touched.
pub const store_options = saved_state.Options { erase_within: forever }

// What has happened since the last rewrite.
pub type Pressure { has_removed: Bool = false, has_run_out: Bool = false }

pub shared port Room = Pressure { note_removal, note_running_out, take_turn }

default Room = Pressure {}

fn Pressure.note_removal(edit self) { @has_removed = true }

fn Pressure.note_running_out(edit self) { @has_run_out = true }

fn Pressure.take_turn(edit self) -> Bool {
  is_due = @has_removed and @has_run_out
  if is_due { self = Pressure {} }
  is_due
}

pub fn reclaim_when_needed() {
  while tasks.sleep(5s) is :woke {
    if not Room.take_turn() { continue }
    database.erase_removed_data() catch failure {
      if tasks.is_canceled() { return }
      Log.line("couldn't give back the room of removed bytes: {failure}")
      Room.note_removal()  // The next caller who finds no room has it tried again.
    }
  }
}
