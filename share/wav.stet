// Finds where a WAV file's sound begins, and how long its header says that it is.

const first_chunk_at = 12
const chunk_heading_size = 8  // A chunk begins with its name and its size.

// Returns the length of the header, or none unless `start` begins a WAV and has all of its header.
pub fn header_length(start: [u8]) -> Size? {
  claim if result is some(length) {
    first_chunk_at + chunk_heading_size <= length <= start.size
      and start[length - chunk_heading_size..].starts_with("data")
  }

  is_wav = ["RIFF", "RF64", "BW64"].any(name => start.starts_with(name))
    and start.slice(8, first_chunk_at) == "WAVE"
  if not is_wav { return none }

  var at: Size = first_chunk_at
  loop {
    size = Int(try start.le32(at + 4))

    // A recorder leaves this chunk's size wrong when its battery dies.
    if start[at..].starts_with("data") { return at + chunk_heading_size }
    at += chunk_heading_size + size + size % 2
  }
}

// Returns the size of the `data` chunk, or none unless this is exactly a WAV's header.
pub fn sound_length(header: [u8]) -> Size? {
  if header_length(header) != header.size { return none }
  Int(try header.le32(header.size - 4))
}
