// Runs the real client on simulated machines of its own, in a scene of `callers.with_server`.
import server/scenarios { CommandResult, host }
import ./callers { token }

pub fn run_client(machine: Str, arguments: Str) -> CommandResult {
  host(machine).run_command("SERVER=server:8090 TOKEN={token} {arguments}", program: "client")
}

// Sends a file, checks the report and that the file comes back, and returns its id.
pub fn expect_sent(name: Str, file: [u8], already_held: Size) -> Text {
  host("cafe").write_file(name, file)
  report = run_client("cafe", "send {name}").stdout
  id = report[..32]
  expect report
    == "{id} finished: {already_held} bytes already held, {file.size - already_held} sent\n"
  expect run_client("home", "get {id} {name}").exit_code == 0
  expect host("home").edit_disk(disk => disk.files.get(name) == file)
  id
}
