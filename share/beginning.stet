// How the server and its callers speak of content without sending it.
import codec
import sha256

// The size of the largest recording, which is a byte under 64 GiB.
pub const max_length = (1 << 36) - 1

pub const max_header_length = 256 << 10

pub type Length = Int where 0 <= it <= max_length
pub type Checksum = [u8; 32]

// The first `length` bytes of a recording, known by their SHA-256. They may be all of it.
pub data Beginning { length: Length, checksum: Checksum }

pub Beginning is Ordered

pub spec fn Beginning.describes(self, bytes: [u8]) -> Bool {
  @length == bytes.size and @checksum == sha256.sha256_of(bytes)
}

pub spec fn Beginning.is_beginning_of(self, bytes: [u8]) -> Bool {
  @length <= bytes.size and @describes(bytes[..@length])
}

pub spec fn are_true(answers: [Beginning], file: [u8]) -> Bool {
  every answer in answers { answer.is_beginning_of(file) }
}

// These are beginnings of `bytes`, and the last is all of them.
pub spec fn lead_through(path: [Beginning], bytes: [u8]) -> Bool {
  are_true(path, bytes) and (path.last()?.length else 0) == bytes.size
}

// The length of the bytes that a path leads through.
pub fn end_of(path: [Beginning]) -> Length {
  claim every bytes: List<u8> {
    if lead_through(path, bytes) { result == bytes.size }
  }

  path.last()?.length else 0
}

pub fn Beginning.of(bytes: [u8]) -> Beginning {
  claim result.describes(bytes)

  Beginning { length: bytes.size, checksum: sha256.sha256(bytes) }
}

// The beginning that every recording has. As a constant, it would be just 32 numbers to a proof.
pub fn empty() -> Beginning { Beginning.of([]) }

pub fn Beginning.is_empty(self) -> Bool {
  claim result == @describes([])

  @length == 0 and self == empty()
}

// The length and the checksum, as the protocol writes them.
pub fn Beginning.words(self) -> Text { "{@length} {codec.hex(@checksum)}" }

pub fn parse_length(word: Str) -> Length? { Length.of(try word.parse_digits(10)) }

pub fn parse_checksum(word: Str) -> Checksum? {
  bytes = try codec.from_hex(word)
  var checksum: Checksum = [0; 32]
  if bytes.size != checksum.size { return none }
  for index, byte in bytes { checksum[index] = byte }
  checksum
}

pub fn parse(length: Str, checksum: Str) -> Beginning? {
  Beginning { length: try parse_length(length), checksum: try parse_checksum(checksum) }
}

expect Beginning.of("") == empty()
expect not Beginning { length: 0, checksum: [0; 32] }.is_empty()

expect Beginning.of("abc").words()
  == "3 ba7816bf8f01cfea414140de5dae2223b00361a396177a9cb410ff61f20015ad"

test "a beginning reads back from its words" (original: Beginning) {
  words = original.words()
  expect words.cut(' ') is (length, some(checksum)) and parse(length, checksum) == original
}
