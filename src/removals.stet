// Runs each REMOVE in steps, and keeps track of those that are still taking them.
import tasks
import server/config
import server/rules
import server/saved_state
import ./archive { Archive, Removal, database }
import ./room { Room }
import ./tree

const max_pieces_per_step = 128

// Returns the number of bytes that were freed. A long upload takes many changes, so that other
// callers' bytes can be saved in between.
pub fn remove(id: Str) -> Size {
  // **Rule 3.** It removes this upload alone, and doesn't return until the last step is saved.
  claim before Archive.remove(_, removed, _) { removed == id }
  claim if succeeds {
    any saved_state.Database<Archive>.change<Removal> returned removal { removal.is_complete }
  }

  running = Removals.begin()
  var freed_bytes: Size = 0
  failure = failure_of(
    () => loop {
      removal = room.wait_if_full(() => take_step(id), running.number)
      freed_bytes += removal.freed_bytes
      if removal.is_complete { break }
    }
  )

  // Even if a step has failed, those before it have left room to give back.
  if freed_bytes > 0 { Room.note_removal() }
  if failure is some(e) { fail e }
  freed_bytes
}

fn failure_of<E>(work: fn() fails E) -> E? {
  work() catch e { return e }
  none
}

fn take_step(id: Str) -> Removal {
  max_pieces = pieces_per_step()
  database.change(rules.no_caller(), (archive, tx) => {
    tx.allow_when_full()
    archive.remove(id, max_pieces)
  })
}

// The store reads each piece that it removes, so a server that's short of memory takes small steps.
fn pieces_per_step() -> Size {
  has_room = config.has_memory_for_growth(max_pieces_per_step * tree.max_piece_size)
  if has_room { max_pieces_per_step } else { 1 }
}

// ## Those that are running

// Each removal has a number, in the order that they began.
pub type Running { begun_count: Int = 0, numbers: Set<Int> = Set() }

pub shared port Removals = Running { begin, end, next_number, has_any_before }

default Removals = Running {}

const has_ended = tasks.Notify.new()

// A removal counts as running until this is dropped, however its connection ends.
pub unique type Ticket { pub readonly number: Int } cleanup Removals.end(number)

fn Running.begin(edit self) -> Ticket {
  number = @begun_count
  @begun_count += 1
  @numbers.add(number)
  Ticket { number }
}

fn Running.end(edit self, number: Int) {
  @numbers.swap_remove(number)
  has_ended.wake_all()
}

fn Running.next_number(self) -> Int { @begun_count }

fn Running.has_any_before(self, limit: Int) -> Bool { @numbers.any(number => number < limit) }

// Waits for those that are running now, but not for any that begin meanwhile.
pub fn wait_for_running() {
  limit = Removals.next_number()
  _ = has_ended.wait_until(test: () => not Removals.has_any_before(limit))
}
