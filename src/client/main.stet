// client send FILE | get ID FILE | list | remove ID | usage
import cli
import io
import settings
import sockets
import tasks
import server/listener
import /share/refusal { Refusal }
import ./recording { Recording }
import ./session { Session }

type Id = Text
  where it.size == 32 and it.bytes.all(c => c.to_digit(16) is not none), "has to be 32 hex digits"

// Calls the upload server at SERVER, which is HOST:PORT, with the token in TOKEN.
type Command =
  | send(file: cli.File)         // upload a file, or whatever the server lacks of it
  | get(id: Id, file: cli.File)  // save what the server holds of an upload as a new file
  | list                         // list the uploads, the oldest first
  | remove(id: Id)               // remove an unfinished upload
  | usage                        // show how much the server holds

Command is cli.Cli

fn connect() -> Session {
  server = settings.peer("SERVER") else fail settings.invalid("SERVER", "is required")
  token = settings.secret("TOKEN") else fail settings.invalid("TOKEN", "is required")
  Session.open(server, token)
}

// The file's name, without any character that the server would refuse.
fn label_for(path: Str) -> Text {
  (whole, name) = path.cut_last('/')
  var label = ""
  for c in (name else whole).chars {
    label.push_char(if c.is_unsafe_to_print() { '?' } else { c })
  }

  label
}

expect label_for("cards/2/Ñawpa\n1.wav") == "Ñawpa?1.wav"
expect label_for("market.wav") == "market.wav"

fn send(path: Path, label: Str) {
  // Reading a large file takes longer than the server would wait, so that comes before connecting.
  recording = Recording.open(path)
  var session = connect()
  receipt = session.upload(recording, label)
  sent = recording.whole.length - receipt.already_held
  Console.print("{receipt.id} finished: {receipt.already_held} bytes already held, {sent} sent")
}

fn get(id: Str, path: Path) {
  // Part of an upload mustn't replace the whole recording that it came from.
  if io.exists(path) { fail io.error(path, :exists) }
  var session = connect()

  // A signal cancels the download, which then removes what it has written.
  (_, received) = sockets.until_signal([:int, :term, :hup], 5s, () => {
    session.download(id, path) catch e {
      if not tasks.is_canceled() { fail e }
    }
  })

  if received is some(signal) { Signals.exit_with_signal(signal) }
}

fn list() {
  var session = connect(), after = ""
  loop {
    lines = session.list(after)
    for line in lines { Console.print(line) }
    after = (lines.last() else return).cut(' ').0
  }
}

fn run(command: Command) {
  match command {
    :send(file) => send(file.path(), label_for(file.text()))
    :get(id, file) => get(id, file.path())
    :list => list()
    :remove(id) => {
      var session = connect()
      Console.print("removed: {session.remove(id)} bytes freed")
    }
    :usage => {
      var session = connect()
      usage = session.usage()
      Console.print("{usage.uploads.with_noun("upload", "uploads")} in {usage.bytes} bytes")
    }
  }
}

fn main() -> u8 {
  run(cli.read<Command>("client")) catch e {
    match e {
      Refusal(refusal) => io.print_error("client: {refusal.meaning}")
      listener.EndReason(_) => io.print_error("client: the connection was lost, so run this again")
      else => fail e
    }

    return 1
  }

  0
}
