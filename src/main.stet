// server --listen HOST:PORT [--data DIR]
//
// Takes uploads, and resumes them by their content. README.md describes the protocol.
import cli
import net
import system
import tasks
import server/config
import server/listener
import server/saved_state
import server/saved_state_disk
import ./archive { database }
import ./room
import ./talk

// **Rule 6.** Every change is one that waits for the room that's being given back.
claim before saved_state.Database.change(_, _, _) inside room.wait_if_full { true }

// Takes uploads from callers who have one of the TOKENS, which are name:token pairs.
data Options is cli.Cli {
  listen: net.Address,  // where callers connect
  data: cli.File?,      // the folder that holds the uploads (data by default)
}

fn listen(address: net.Address, tokens: config.Tokens) {
  has_listened = listener.serve(
    address.host,
    address.port,
    talk.options,
    port => Console.line("listening on {address.line_with_port(port)}"),
    connection => talk.handle_connection(edit connection, tokens),
    talk.send_goodbye,
    background: room.reclaim_when_needed,
  )
  if not has_listened { tasks.quit(1) }
}

fn main() {
  system.private_file_modes()  // so that this machine's other users can't read the recordings
  options = cli.read<Options>("server")
  tokens = config.tokens_from_env("TOKENS")
  folder: Path = options.data?.path() else "data"
  with saved_state.Store = saved_state_disk.open_in(database, folder, room.store_options) {
    database.upkeep().run(() => listen(options.listen, tokens))
  }
}
