// Recordings for generated tests, and answers about them.
import random
import /share/beginning { Beginning }
import ./search { Search }
import ./tree { Tree }

// These are on both sides of each size at which a search or the tree does something else.
pub table RunSize | bytes: Size {
  one             | 1
  few             | 5
  under_64        | 63
  exactly_64      | 64
  under_4096      | 4095
  exactly_4096    | 4096
  under_a_piece   | 262_143
  exactly_a_piece | 262_144
}

pub type Sound = silence | speech | wind

// With so few kinds of run, generated recordings often share a beginning.
pub type Runs = List<(Sound, RunSize)> where it.size <= 3

pub fn recording(runs: Runs) -> List<u8> {
  var bytes = List<u8>()
  for (sound, size) in runs { bytes.grow_by(size.bytes, u8(Int(sound))) }
  bytes
}

// Bytes that share next to no beginning with those of another seed.
pub fn noise(seed: u64, size: Size) -> List<u8> {
  var rng = random.new(seed)
  List.filled_by(size, _ => u8(rng.below(256)))
}

// A WAV's header is 44 bytes, and then those of any notes.
pub fn wav_header(sound_size: Size, notes_size: Size? = none) -> List<u8> {
  var chunks = concat(["WAVEfmt ", u32(16).le_bytes(), List.filled(16, u8(1))])
  if notes_size is some(size) {
    chunks += concat(["bext", u32(size).le_bytes(), List.filled(size + size % 2, u8('n'))])
  }

  chunks += concat(["data", u32(sound_size).le_bytes()])
  concat(["RIFF", u32(chunks.size + sound_size).le_bytes(), chunks])
}

pub fn wav(sound: [u8], notes_size: Size? = none) -> List<u8> {
  wav_header(sound.size, notes_size) + sound
}

// A file that has just the first `length` bytes of `file`, and then one that differs.
pub fn branch_of(file: [u8], length: Size) -> List<u8> { file[..length] + [~file[length]] }

// Runs a whole search for a caller who has `file`.
pub fn search_for(file: [u8], stored: Tree) -> Search {
  var search = Search(file.size)
  while not search.is_over() {
    answers = search.question().map(length => Beginning.of(file[..length]))
    search.narrow(answers, stored.longest_match(search.answers + answers).beginning)
  }

  search
}

// ## Plain answers, which use none of the server's code

// The length of the longest beginning that `file` shares with any of `others`.
pub fn longest_shared(file: [u8], others: [List<u8>]) -> Size {
  var longest: Size = 0
  for other in others {
    if not other.starts_with(file[..longest]) { continue }
    while longest < min(file.size, other.size) and file[longest] == other[longest] { longest += 1 }
  }

  longest
}

// How many bytes it takes to hold these files, if no beginning is held twice.
pub fn distinct_bytes(files: [List<u8>]) -> Int {
  var total = 0
  for index, file in files { total += file.size - longest_shared(file, files[..index]) }
  total
}
