// These tests run the real server on a simulated network, disk and clock.
import server/scenarios { checkpoint, send_sigterm, write_bytes }

with scenarios

const token = "a-token-for-the-tests"

fn with_server(scene: fn()) {
  scenarios.run(main, settings: ["--listen", "127.0.0.1:8090", "TOKENS=killa:{token}"], scene)
}

// Sends bytes on the named connection, which stays open, and returns the reply.
fn send(caller: Str, bytes: [u8]) -> Text { write_bytes(caller, bytes, 10s).bytes().utf8_lossy() }

fn say(caller: Str, line: Str) -> Text { send(caller, "{line}\n").trim_suffix("\n") }

fn sign_in(caller: Str) { expect say(caller, "AUTH {token}") == "OK" }

test "a new server lists no uploads" {
  with_server(() => {
    sign_in("a")
    expect say("a", "LIST") == "OK 0"
  })
}

test "nothing is answered without the right token" {
  with_server(() => {
    first_line = each("LIST", "AUTH wrong", "AUTH ", "")
    reply = write_bytes("stranger", "{first_line}\nLIST\n", 10s)
    expect reply.bytes() == "ERR denied\n"
    expect reply.is_closed()
  })
}

test "a line that isn't a command closes the connection" {
  with_server(() => {
    sign_in("a")
    line: Text = each("HELLO", "", "LIST a b", "x".repeat(9_000))
    reply = write_bytes("a", "{line}\nLIST\n", 10s)
    expect reply.bytes() == "ERR bad\n"
    expect reply.is_closed()
  })
}

test "a shutdown doesn't wait for an idle caller" {
  with_server(() => {
    sign_in("a")
    since = checkpoint()
    send_sigterm()
    expect since.exit_codes() == [0]
    expect checkpoint().at - since.at < 1000
  })
}
