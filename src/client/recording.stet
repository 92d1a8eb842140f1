// A file that's being uploaded, and the checksums of its beginnings.
import file_details
import io
import sha256 { Sha256 }
import /share/beginning { Beginning, Length }

const block_size = 256 << 10

pub type FileError = too_large | shrank | false_length(name: Text)

pub FileError is Shown {
  fn text(self) -> LogLine {
    match self {
      :too_large => "the file has to be under 64 GiB"
      :shrank => "the file became shorter while it was being sent"
      :false_length(name) => "{name}: it has more bytes than its length says, so copy it first"
    }
  }
}

pub type Recording {
  file: io.File,
  // Bytes that are added after it's opened are left for another upload.
  pub readonly length: Length,
  hashes: List<Sha256>,  // The hash at the start of each block, so that an answer reads one block.
}

// Reads through the whole file once.
pub fn Recording.open(path: Path) -> Recording {
  file = file_details.open_regular_file(path)
  length = true_length(file)
  var hash = Sha256.new()
  var recording = Recording { file, length, hashes: [hash] }
  for block in 0..length / block_size {
    hash.add(recording.read_block(block * block_size))
    recording.hashes.push(hash)
  }

  recording
}

// Some files, such as those in /proc, have bytes past the length that they report. So does one
// that's still growing, but then its length has grown too.
fn true_length(file: io.File) -> Length {
  length = Length.of(file.size()) else fail FileError.too_large
  has_more = file.read_exact(length, 1) is not none
  if has_more and file.size() <= length { fail FileError.false_length(file.name) }
  length
}

pub fn Recording.beginning(self, length: Length) -> Beginning {
  require length <= @length

  block = length / block_size
  rest = @read(block * block_size, length % block_size)
  Beginning { length, checksum: @hashes[block].digest_with(rest) }
}

// Returns a block's worth of bytes from `offset` on, or all that are left.
pub fn Recording.read_block(self, offset: Length) -> List<u8> {
  @read(offset, min(block_size, @length - offset))
}

fn Recording.read(self, offset: Length, size: Size) -> List<u8> {
  @file.read_exact(offset, size) else fail FileError.shrank
}
