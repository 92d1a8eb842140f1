// Handles one connection: it checks the caller's token, and then runs each command.
import error
import net
import server/auth_throttle
import server/config
import server/listener { Connection }
import server/saved_state
import /share/refusal { Refusal }
import ./archive { database }
import ./download
import ./protocol { Command }
import ./removals
import ./room { Room }
import ./transfer
import ./tree

const page_size = 500

pub const options: listener.Options = listener.Options {
  shutdown_timeout: 4s,
  files_per_connection: 0,
  memory_per_connection: 8 * tree.max_piece_size,
}

// A refusal closes the connection, so that whatever was sent behind the refused request, such as a
// recording's bytes, is never run as commands.
pub fn handle_connection(edit connection: Connection, tokens: config.Tokens) {
  // Nothing reads or changes the archive until the caller has given one of the tokens.
  claim before run_command(_, _) {
    any auth_throttle.verify_token_text(_, _, allowed) returned :valid(_) {
      identical(allowed, tokens)
    }
  }

  claim never uses saved_state.Store except [run_command]

  converse(edit connection, tokens) catch Refusal(refusal) {
    if refusal is :full { Room.note_refusal() }
    connection.send("ERR {refusal.name}\n")
  }
}

fn converse(edit connection: Connection, tokens: config.Tokens) {
  check_token(edit connection, tokens)
  loop {
    command = protocol.parse_command(read_request(edit connection)) else fail Refusal.bad
    run_command(edit connection, command) catch error.Error(failure) {
      fail explain(failure, command)
    }
  }
}

// Returns what a caller is told when the store fails, and logs the cause unless it's damage that
// an upload came upon.
fn explain(failure: error.Error, command: Command) -> Refusal {
  if failure.cause is :damaged and command is :upload(..) { return :damaged }
  Log.line("the store failed: {failure}")
  if room.is_lack_of_room(failure) { :full } else { :down }
}

fn read_request(edit connection: Connection) -> List<u8> {
  connection.mark_idle()  // A shutdown doesn't wait for a connection that is between requests.
  connection.read_line(protocol.max_line_size)
}

fn check_token(edit connection: Connection, tokens: config.Tokens) {
  line = read_request(edit connection)
  token = protocol.parse_token(line) else fail Refusal.denied
  match auth_throttle.verify_token_text(connection.socket, token, tokens) {
    :valid(_) => connection.send("OK\n")
    :invalid => fail Refusal.denied
    :try_later => fail Refusal.busy
  }
}

fn run_command(edit connection: Connection, command: Command) {
  match command {
    :upload(header_length, file, label) => {
      header = transfer.read_header(edit connection, header_length)
      transfer.upload(edit connection, file, label, header)
    }
    :get(id) => download.send(edit connection, id)
    :remove(id) => connection.send("OK {removals.remove(id)}\n")
    :usage => {
      archive = database.state()
      connection.send("OK {archive.upload_count()} {archive.stored_bytes()}\n")
    }
    :list(after) => connection.send(protocol.listing(database.state().list(after, page_size)))
  }
}

pub fn send_goodbye(socket: net.Conn, reason: listener.EndReason) {
  match reason {
    :full => _ = Net.write(socket, "ERR busy\n")
    :too_long => _ = Net.write(socket, "ERR bad\n")
    :draining | :idle | :stopped(_) | :closed | :aborted => {}
  }
}
