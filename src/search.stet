// Chooses which beginnings to ask a caller about.
//
// The length of the longest match is found one digit at a time, in base 64, from the highest digit
// down. A question asks for the checksum at every value that the next digit could have, so the
// number of questions doesn't depend on how many recordings the server holds.
import /share/beginning { Length }

const base = 64

// What each digit of a length is worth.
pub const strides: [Length; 6] = [1 << 30, 1 << 24, 1 << 18, 1 << 12, 1 << 6, 1]

// The question for one digit, once the higher digits are known to add up to `matched`. It's empty
// if the file is too short for this digit to be anything but 0.
pub fn lengths_to_ask(matched: Length, stride: Length, file_length: Length) -> List<Length> {
  var lengths = List<Length>()
  for digit in 1..base {
    length = matched + digit * stride
    if length <= file_length { lengths.push(length) }
  }

  lengths
}

// The lengths at which a search can first land among the bytes from `start` to `end`. A search
// moves from one multiple of a stride to the next, so these are each stride's first multiple there.
pub fn landmarks(start: Length, end: Length) -> List<Length> {
  var lengths = List<Length>()
  for stride in reverse strides {
    length = (start / stride + 1) * stride
    if length <= end { lengths.push_unique(length) }
  }

  lengths
}
