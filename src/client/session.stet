// The caller's side of the protocol.
import codec
import net
import settings
import sha256 { Sha256 }
import tasks
import server/listener
import /share/beginning { Beginning, Length }
import /share/refusal { Refusal }
import ./new_file
import ./recording { Recording }

const max_line_size = 8 << 10
const patience = 10m  // Removing the largest upload takes a while, and the server is silent then.

// It's also silent while it hashes what it holds. This allows for a slow disk, in bytes a second.
const slowest_hashing = 10_000_000

pub type UnexpectedReply {}

pub UnexpectedReply is Shown {
  fn text(self) -> LogLine { "the server's reply makes no sense" }
}

pub type DamagedDownload {}

pub DamagedDownload is Shown {
  fn text(self) -> LogLine {
    "the bytes that came have the wrong checksum, so nothing was saved"
  }
}

// The socket is kept because dropping it would close the connection.
pub type Session { socket: net.Conn, connection: listener.Connection }

pub fn Session.open(server: settings.Peer, token: settings.Secret) -> Session {
  socket = net.connect(server.host, server.port)
  connection = listener.wrap_outgoing(socket.id(), patience)
  var session = Session { socket, connection }
  if session.request("AUTH {token.expose()}") is not ["OK"] { fail UnexpectedReply {} }
  session
}

// Returns the words of the reply's first line.
fn Session.request(edit self, line: Str) -> List<Text> {
  @connection.send("{line}\n")
  @read_reply()
}

// Waits longer than `request` does, by the time that it may take to hash `size` stored bytes.
fn Session.request_patiently(edit self, line: Str, size: Length) -> List<Text> {
  @connection.send("{line}\n")
  @read_reply_patiently(size)
}

fn Session.read_reply_patiently(edit self, size: Length) -> List<Text> {
  _ = @has_reply_within(1s * (size / slowest_hashing))
  @read_reply()
}

fn Session.has_reply_within(edit self, time: Duration) -> Bool {
  @connection.wait_for_input_or(tasks.Notify.new(), time, () => false) is :input
}

fn Session.read_reply(edit self) -> List<Text> {
  line = @read_line()
  words = line.words().map(word => copy word)
  if words is ["ERR", name] { fail Refusal.from_name(name) else fail UnexpectedReply {} }
  words
}

fn Session.read_line(edit self) -> Text { @connection.read_line(max_line_size).utf8_lossy() }

fn parse_size(word: Str) -> Size {
  number = word.parse_digits(10) else fail UnexpectedReply {}
  Size.of(number) else fail UnexpectedReply {}
}

// ## Uploading

// The header is always sent, so only bytes of the body count as already held.
pub data Receipt { id: Text, already_held: Length }

pub fn Session.upload(edit self, recording: Recording, label: Str) -> Receipt {
  header = recording.header
  command = if header.is_empty() { "UPLOAD" } else { "HEADED {header.size}" }
  @connection.send(concat(["{command} {recording.whole.words()} {label}\n", header]))

  var reply = @read_reply()
  while reply is ["ASK", ..] {
    answers = reply[1..].map(
      word => recording.body_beginning(parse_between(word, 0, recording.body_length()))
    )
    line = "SUMS {answers.map(answer => codec.hex(answer.checksum)).join(" ")}"
    reply = @request_patiently(line, recording.body_length())
  }

  ["SEND", _, offset] = reply else fail UnexpectedReply {}
  resumed_at = parse_between(offset, header.size, recording.whole.length)
  @send_rest(recording, resumed_at)

  // The server checks the recording's earlier tries against it first.
  ["DONE", id] = @read_reply_patiently(recording.body_length()) else fail UnexpectedReply {}
  Receipt { id, already_held: resumed_at - header.size }
}

fn parse_between(word: Str, low: Length, high: Length) -> Length {
  number = parse_size(word)
  if not (low <= number <= high) { fail UnexpectedReply {} }
  number
}

// Stops early if the server says anything, since that can only be a refusal.
fn Session.send_rest(edit self, recording: Recording, from: Length) {
  var sent = from
  while sent < recording.whole.length and not @has_reply_within(0s) {
    block = recording.read_block(sent)
    @connection.send(block)
    sent += block.size
  }
}

// ## The other commands

// The file appears only once all of its bytes have come and have the right checksum.
pub fn Session.download(edit self, id: Str, path: Path) {
  ["OK", length, checksum] = @request_patiently("GET {id}", beginning.max_length)
    else fail UnexpectedReply {}
  expected = beginning.parse(length, checksum) else fail UnexpectedReply {}
  new_file.save_with(path, file => {
    var hash = Sha256.new()
    while hash.size() < expected.length {
      bytes = @connection.read_some(expected.length - hash.size())
      hash.add(bytes)
      file.add(bytes)
    }

    if hash.digest() != expected.checksum { fail DamagedDownload {} }
  })
}

// Returns a line for each of the next uploads after that id, and none once there are no more.
pub fn Session.list(edit self, after: Str) -> List<Text> {
  ["OK", count] = @request("LIST {after}") else fail UnexpectedReply {}
  var lines = List<Text>()
  for _ in 0..parse_size(count) { lines.push(@read_line()) }
  lines
}

// Returns the number of bytes that were freed.
pub fn Session.remove(edit self, id: Str) -> Size {
  ["OK", freed] = @request("REMOVE {id}") else fail UnexpectedReply {}
  parse_size(freed)
}

pub data Usage { uploads: Size, bytes: Size }

pub fn Session.usage(edit self) -> Usage {
  ["OK", uploads, bytes] = @request("USAGE") else fail UnexpectedReply {}
  Usage { uploads: parse_size(uploads), bytes: parse_size(bytes) }
}
