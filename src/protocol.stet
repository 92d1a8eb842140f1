// Reads the lines that callers send, and writes the server's.
import /share/beginning { Beginning, Length }
import ./archive { Upload }

pub const max_line_size = 8 << 10
const max_label_size = 1_024

pub type Command =
  | upload(header_length: Length, file: Beginning, label: Text)
  | get(id: Text)
  | remove(id: Text)
  | list(after: Text)
  | usage

pub fn parse_token(line: [u8]) -> Str? { (try line.utf8()).strip_prefix("AUTH ") }

pub fn parse_command(line: [u8]) -> Command? {
  words = (try line.utf8()).words().list()
  match words {
    ["UPLOAD", length, checksum, ..] => {
      :upload(0, try beginning.parse(length, checksum), try parse_label(words[3..]))
    }
    ["HEADED", header, length, checksum, ..] => {
      file = try beginning.parse(length, checksum)
      :upload(try parse_header_length(header, file), file, try parse_label(words[4..]))
    }
    ["GET", id] => :get(id)
    ["REMOVE", id] => :remove(id)
    ["LIST"] => :list("")
    ["LIST", after] => :list(after)
    ["USAGE"] => :usage
    else => none
  }
}

fn parse_header_length(word: Str, file: Beginning) -> Length? {
  length = try beginning.parse_length(word)
  if length <= min(beginning.max_header_length, file.length) { length } else { none }
}

// A label is shown on other people's terminals, so it can't have control characters.
fn parse_label(words: [Str]) -> Text? {
  label = words.join(" ")
  if label.size > max_label_size or label.chars.any(c => c.is_unsafe_to_print()) { return none }
  label
}

pub fn question(lengths: [Length]) -> Text { "ASK {lengths.map(length => "{length}").join(" ")}\n" }

// Pairs each length that was asked about with the caller's checksum for it.
pub fn parse_answers(line: [u8], lengths: [Length]) -> List<Beginning>? {
  claim if result is some(answers) { answers.map(answer => answer.length) == lengths }

  words = (try line.utf8()).words().list()
  if words.size != 1 + lengths.size or words[0] != "SUMS" { return none }

  var answers = List<Beginning>()
  for index, length in lengths {
    answers.push(Beginning { length, checksum: try beginning.parse_checksum(words[1 + index]) })
  }

  answers
}

pub fn listing(uploads: [(Text, Upload)]) -> Text {
  var text = "OK {uploads.size}\n"
  for (id, upload) in uploads {
    status = if upload.is_finished() { "finished" } else { "unfinished" }
    line =
      "{id} {status} {upload.held_length()} {upload.file.words()} {upload.active_at} {upload.label}"
    text.add("{line.trim_end()}\n")
  }

  text
}
