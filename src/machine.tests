// What tests do to the simulated machine that the server runs on.
import server/scenarios { main_host, send_sigterm, start, wait }
import ./callers { announce }

// This has the store settle all that it holds, which moves it from its log to its tables.
pub fn restart() {
  send_sigterm()
  start([])
  wait(2m)
}

pub fn set_free_bytes(count: Int) {
  main_host().edit_disk(disk => { disk.free_bytes = count })
}

// Leaves no room on the disk, and has a caller find that out.
pub fn run_out_of_room() {
  set_free_bytes(0)
  expect announce("too late", "", header: "CC") == "ERR full"
}
