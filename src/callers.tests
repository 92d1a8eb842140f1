// Runs the real server on a simulated network, disk and clock, and speaks its protocol.
import codec
import sha256
import server/scenarios { close, wait, write_bytes }
import /share/beginning { Beginning }
import ./client/main as client
import ./main

pub const token = "a-token-for-the-tests"
pub const second_token = "another-token-for-the-tests"

pub fn with_server(scene: fn()) {
  settings: [Str] = ["--listen", "0.0.0.0:8090", "TOKENS=killa:{token},inti:{second_token}"]
  scenarios.run(main.main, settings: settings, other_programs: _ => client.main(), scene)
}

// Sends bytes on the named connection, which stays open, and returns the reply.
pub fn send(caller: Str, bytes: [u8]) -> Text {
  write_bytes(caller, bytes, 10s).bytes().utf8_lossy()
}

// Leaves no pause between the last bytes and the end of the connection.
pub fn send_and_hang_up(caller: Str, bytes: [u8]) -> Text {
  reply = write_bytes(caller, bytes, 500ms).bytes().utf8_lossy()
  close(caller)
  wait(1s)
  reply
}

pub fn say(caller: Str, line: Str) -> Text { send(caller, "{line}\n").trim_suffix("\n") }

pub fn sign_in(caller: Str) { expect say(caller, "AUTH {token}") == "OK" }

// The server's invitation to send a file from `offset` on.
pub data Invitation { id: Text, offset: Size }

// In all that follows, a caller has a header and then a body. With no header, it's undivided.
//
// `announced` is the file whose length and checksum it gives, if that isn't the one that it has.
pub fn announce(
  caller: Str,
  body: [u8],
  header: [u8] = [],
  label: Str = "",
  announced: [u8]? = none,
) -> Text {
  sign_in(caller)
  command: Text = if header.is_empty() { "UPLOAD" } else { "HEADED {header.size}" }
  file = Beginning.of(announced else header + body)
  send(caller, concat(["{command} {file.words()} {label}\n", header])).trim_suffix("\n")
}

fn number(word: Str) -> Size { word.to_int() else panic("it isn't a number") }

// Answers a question about `body`, and returns what the server says next.
pub fn answer(caller: Str, question: Str, body: [u8]) -> Text {
  var line = "SUMS", hash = sha256.Sha256.new()
  for word in question.words().list()[1..] {
    hash.add(body[hash.size()..number(word)])
    line.add(" {codec.hex(hash.digest())}")
  }

  say(caller, line)
}

// Returns the first reply that isn't a question.
pub fn answer_all(caller: Str, first: Str, body: [u8]) -> Text {
  var reply: Text = first
  while reply.starts_with("ASK ") { reply = answer(caller, reply, body) }
  reply
}

pub fn Invitation.parse(reply: Str) -> Invitation {
  ["SEND", id, offset, ..] = reply.words().list() else panic("the upload was refused")
  Invitation { id, offset: number(offset) }
}

// Announces a file and answers the questions. Returns the first reply that isn't one.
pub fn offer(
  caller: Str,
  body: [u8],
  header: [u8] = [],
  label: Str = "",
  announced: [u8]? = none,
) -> Text {
  answer_all(caller, announce(caller, body, header, label, announced), body)
}

pub fn begin(caller: Str, body: [u8], header: [u8] = [], label: Str = "") -> Invitation {
  Invitation.parse(offer(caller, body, header, label))
}

// Uploads a whole file. Unless `may_be_held`, the server has to ask for some of its body.
pub fn upload(
  body: [u8],
  header: [u8] = [],
  label: Str = "",
  may_be_held: Bool = false,
) -> Invitation {
  reply = offer("uploader", body, header, label)
  invitation = Invitation.parse(reply)
  rest = body[invitation.offset - header.size..]
  if rest.is_empty() {
    expect may_be_held and reply.ends_with("\nDONE {invitation.id}")
    expect send_and_hang_up("uploader", "") == ""
  } else {
    expect send("uploader", rest) == "DONE {invitation.id}\n"
    close("uploader")
  }

  invitation
}

// Uploads a file, and hangs up once the server has `length` bytes of its body.
pub fn upload_part(body: [u8], length: Size, header: [u8] = [], label: Str = "") -> Invitation {
  invitation = begin("uploader", body, header, label)
  expect send_and_hang_up("uploader", body[invitation.offset - header.size..length]) == ""
  invitation
}

// Returns the id of a try that has just `length` bytes of its body, however many the server holds.
// Its answers are false past the first `matched` bytes, so it has to resume there.
pub fn leave_short_try(body: [u8], length: Size, header: [u8], matched: Size = 0) -> Text {
  other = body[..matched] + List.filled(body.size - matched, u8('?'))
  Invitation { id, offset } =
    Invitation.parse(offer("early", other, header, announced: header + body))
  expect offset == header.size + matched
  expect send_and_hang_up("early", body[matched..length]) == ""
  id
}

// Finishes "BB0123456789ab" undivided, and then with the header "BB". Returns the first one's id.
pub fn finish_two_copies() -> Text {
  first = begin("first", "BB0123456789ab").id
  second = begin("second", "0123456789ab", header: "BB").id
  expect send("first", "BB0123456789ab") == "DONE {first}\n"
  expect send("second", "0123456789ab") == "DONE {second}\n"
  first
}

// Runs one command on a new connection.
pub fn ask(line: Str) -> Text {
  sign_in("asker")
  reply = say("asker", line)
  close("asker")
  reply
}

pub fn expect_holds(id: Str, bytes: [u8]) {
  sign_in("asker")
  expect write_bytes("asker", "GET {id}\n", 10s).bytes()
    == concat(["OK {Beginning.of(bytes).words()}\n", bytes])
  close("asker")
}

// Each upload's status and the number of its bytes that are held.
pub fn statuses() -> List<Text> {
  ask("LIST").lines()[1..].map(line => line.words().list()[1..3].join(" "))
}
