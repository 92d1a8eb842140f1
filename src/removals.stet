// The REMOVE commands that are still taking their steps.
import tasks

// Each removal has a number, in the order that they began.
pub type Running { begun_count: Int = 0, numbers: Set<Int> = Set() }

pub shared port Removals = Running { begin, end, next_number, has_any_before }

default Removals = Running {}

const has_ended = tasks.Notify.new()

// A removal counts as running until this is dropped, however its connection ends.
pub unique type Ticket { pub readonly number: Int } cleanup Removals.end(number)

fn Running.begin(edit self) -> Ticket {
  number = @begun_count
  @begun_count += 1
  @numbers.add(number)
  Ticket { number }
}

fn Running.end(edit self, number: Int) {
  @numbers.swap_remove(number)
  has_ended.wake_all()
}

fn Running.next_number(self) -> Int { @begun_count }

fn Running.has_any_before(self, limit: Int) -> Bool { @numbers.any(number => number < limit) }

// Waits for those that are running now, but not for any that begin meanwhile.
pub fn wait_for_running() {
  limit = Removals.next_number()
  _ = has_ended.wait_until(test: () => not Removals.has_any_before(limit))
}
