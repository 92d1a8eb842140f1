// Runs the real server on a simulated network, disk and clock, and speaks its protocol.
import codec
import sha256
import server/scenarios { close, wait, write_bytes }
import /share/beginning { Beginning }
import ./main

pub const token = "a-token-for-the-tests"
pub const second_token = "another-token-for-the-tests"

pub fn with_server(scene: fn()) {
  settings: [Str] = ["--listen", "127.0.0.1:8090", "TOKENS=killa:{token},inti:{second_token}"]
  scenarios.run(main.main, settings: settings, scene)
}

// Sends bytes on the named connection, which stays open, and returns the reply.
pub fn send(caller: Str, bytes: [u8]) -> Text {
  write_bytes(caller, bytes, 10s).bytes().utf8_lossy()
}

// Leaves no pause between the last bytes and the end of the connection.
pub fn send_and_hang_up(caller: Str, bytes: [u8]) -> Text {
  reply = write_bytes(caller, bytes, 500ms).bytes().utf8_lossy()
  close(caller)
  wait(1s)
  reply
}

pub fn say(caller: Str, line: Str) -> Text { send(caller, "{line}\n").trim_suffix("\n") }

pub fn sign_in(caller: Str) { expect say(caller, "AUTH {token}") == "OK" }

// The server's invitation to send a file from `offset` on.
pub data Invitation { id: Text, offset: Size }

pub fn announce(caller: Str, file: [u8], label: Str = "") -> Text {
  sign_in(caller)
  say(caller, "UPLOAD {Beginning.of(file).words()} {label}")
}

// Sends the header behind the announcement, whether or not it's the file's own.
pub fn announce_headed(caller: Str, file: [u8], header: [u8]) -> Text {
  sign_in(caller)
  line = "HEADED {header.size} {Beginning.of(file).words()}\n"
  send(caller, concat([line, header])).trim_suffix("\n")
}

fn number(word: Str) -> Size { word.to_int() else panic("it isn't a number") }

// Answers a question about `file`, and returns what the server says next.
pub fn answer(caller: Str, question: Str, file: [u8]) -> Text {
  var line = "SUMS", hash = sha256.Sha256.new()
  for word in question.words().list()[1..] {
    hash.add(file[hash.size()..number(word)])
    line.add(" {codec.hex(hash.digest())}")
  }

  say(caller, line)
}

// Returns the first reply that isn't a question.
pub fn answer_all(caller: Str, first: Str, file: [u8]) -> Text {
  var reply: Text = first
  while reply.starts_with("ASK ") { reply = answer(caller, reply, file) }
  reply
}

pub fn Invitation.parse(reply: Str) -> Invitation {
  ["SEND", id, offset, ..] = reply.words().list() else panic("the upload was refused")
  Invitation { id, offset: number(offset) }
}

pub fn begin(caller: Str, file: [u8], label: Str = "") -> Invitation {
  Invitation.parse(answer_all(caller, announce(caller, file, label), file))
}

// Uploads a file that the server doesn't have all of.
pub fn upload(file: [u8], label: Str = "") -> Invitation {
  invitation = begin("uploader", file, label)
  expect send("uploader", file[invitation.offset..]) == "DONE {invitation.id}\n"
  close("uploader")
  invitation
}

// Uploads a file, and hangs up once the server has `length` bytes of it.
pub fn upload_part(file: [u8], length: Size, label: Str = "") -> Invitation {
  invitation = begin("uploader", file, label)
  expect send_and_hang_up("uploader", file[invitation.offset..length]) == ""
  invitation
}

pub fn begin_headed(caller: Str, header: [u8], body: [u8]) -> Invitation {
  Invitation.parse(answer_all(caller, announce_headed(caller, header + body, header), body))
}

// Sends a header, and its body up to `length` bytes. That either finishes the file or hangs up.
pub fn upload_headed(header: [u8], body: [u8], length: Size) -> Invitation {
  invitation = begin_headed("uploader", header, body)
  rest = body[invitation.offset - header.size..length]
  is_last = length == body.size and not rest.is_empty()
  expect send_and_hang_up("uploader", rest) == if is_last { "DONE {invitation.id}\n" } else { "" }
  invitation
}

// Runs one command on a new connection.
pub fn ask(line: Str) -> Text {
  sign_in("asker")
  reply = say("asker", line)
  close("asker")
  reply
}

pub fn expect_holds(id: Str, bytes: [u8]) {
  sign_in("asker")
  expect write_bytes("asker", "GET {id}\n", 10s).bytes()
    == concat(["OK {Beginning.of(bytes).words()}\n", bytes])
  close("asker")
}

// Each upload's status and the number of its bytes that are held.
pub fn statuses() -> List<Text> {
  ask("LIST").lines()[1..].map(line => line.words().list()[1..3].join(" "))
}
