// A file that's being uploaded, divided into a header and a body, and the checksums of the body's
// beginnings.
import file_details
import io
import sha256 { Sha256 }
import /share/beginning { Beginning, Length }
import /share/wav

const block_size = 256 << 10

pub type FileError = too_large | changed | shrank | false_length(name: Text)

pub FileError is Shown {
  fn text(self) -> LogLine {
    match self {
      :too_large => "the file has to be under 64 GiB"
      :changed => "the file changed while it was being read, so nothing was sent"
      :shrank => "the file changed and became shorter while it was being sent"
      :false_length(name) => "{name}: it has more bytes than its length says, so copy it first"
    }
  }
}

pub type Recording {
  file: io.File,
  // Bytes that are added after the first read are left for another upload.
  pub readonly whole: Beginning,
  // It's read just once, since a recorder may rewrite it meanwhile. Only a WAV has one.
  pub readonly header: List<u8>,
  // The body's hash at the start of each block, so that an answer reads one block.
  hashes: List<Sha256>,
}

// Reads through the whole file once. The server judges all that follows by this read's checksum.
pub fn Recording.open(path: Path) -> Recording {
  file = file_details.open_regular_file(path)
  (whole, header, hashes) = file.fail_if_changed(() => read_through(file)) catch io.Error(e) {
    if e.reason is :changed { fail FileError.changed }
    fail e
  }

  Recording { file, whole, header, hashes }
}

fn read_through(file: io.File) -> (Beginning, List<u8>, List<Sha256>) {
  length = true_length(file)
  start = read(file, 0, min(length, beginning.max_header_length))
  header = start[..wav.header_length(start) else 0]

  var hash = Sha256.new(), hashes = List.filled(1, hash), headed_hash = Sha256.new()
  headed_hash.add(header)
  for offset in header.size..length by block_size {
    block = read(file, offset, min(block_size, length - offset))
    hash.add(block)
    hashes.push(hash)
    if not header.is_empty() { headed_hash.add(block) }
  }

  checksum = if header.is_empty() { hash.digest() } else { headed_hash.digest() }
  (Beginning { length, checksum }, header, hashes)
}

// Some files, such as those in /proc, have bytes past the length that they report. So does one
// that's still growing, but then its length has grown too.
fn true_length(file: io.File) -> Length {
  length = Length.of(file.size()) else fail FileError.too_large
  has_more = file.read_exact(length, 1) is not none
  if has_more and file.size() <= length { fail FileError.false_length(file.name) }
  length
}

pub fn Recording.body_length(self) -> Length { @whole.length - @header.size }

pub fn Recording.body_beginning(self, length: Length) -> Beginning {
  require length <= @body_length()

  block = length / block_size
  rest = read(@file, @header.size + block * block_size, length % block_size)
  Beginning { length, checksum: @hashes[block].digest_with(rest) }
}

// Returns a block's worth of the file's bytes from `offset` on, or all that are left.
pub fn Recording.read_block(self, offset: Length) -> List<u8> {
  read(@file, offset, min(block_size, @whole.length - offset))
}

fn read(file: io.File, offset: Length, size: Size) -> List<u8> {
  file.read_exact(offset, size) else fail FileError.shrank
}
