// Reads the lines that callers send, and writes the server's.
import ./archive { Upload }

pub type Command = list(after: Text)

pub fn parse_token(line: [u8]) -> Str? { (try line.utf8()).strip_prefix("AUTH ") }

pub fn parse_command(line: [u8]) -> Command? {
  match (try line.utf8()).words().list() {
    ["LIST"] => :list("")
    ["LIST", after] => :list(after)
    else => none
  }
}

pub fn listing(uploads: [(Text, Upload)]) -> Text {
  var text = "OK {uploads.size}\n"
  for (id, upload) in uploads {
    status = if upload.is_finished() { "finished" } else { "unfinished" }
    line =
      "{id} {status} {upload.held.length} {upload.file.words()} {upload.active_at} {upload.label}"
    text.add("{line.trim_end()}\n")
  }

  text
}
