// Chooses which beginnings to ask a caller about.
//
// The length of the longest match is found one digit at a time, in base 64, from the highest digit
// down. A question asks for the checksum at every value that the next digit could have, so the
// number of questions doesn't depend on how many recordings the server holds.
import /share/beginning { Beginning, Length }

const base = 64

// What each digit of a length is worth.
const strides: [Length; 6] = [1 << 30, 1 << 24, 1 << 18, 1 << 12, 1 << 6, 1]

// Questions a caller about a file, and returns the answers up to the longest that matched.
// `ask` gets the file's beginnings of some lengths, and `longest_match` looks for answers in the
// tree.
pub fn narrow<E>(
  file_length: Length,
  ask: fn([Length]) -> List<Beginning> fails E,
  longest_match: fn([Beginning]) -> Length fails E,
) -> List<Beginning> fails E {
  // The earlier answers are kept, since one of them may be the landmark of the match's piece.
  var answers = List<Beginning>(), matched: Length = 0
  for stride in strides {
    lengths = lengths_to_ask(matched, stride, file_length)
    if lengths.is_empty() { continue }
    answers.append(ask(lengths))
    matched = longest_match(answers)
    answers.retain(answer => answer.length <= matched)
  }

  answers
}

// The question for one digit, once the higher digits are known to add up to `matched`. It's empty
// if the file is too short for this digit to be anything but 0.
fn lengths_to_ask(matched: Length, stride: Length, file_length: Length) -> List<Length> {
  var lengths = List<Length>()
  for digit in 1..base {
    length = matched + digit * stride
    if length <= file_length { lengths.push(length) }
  }

  lengths
}

// The lengths at which a search can first land among the bytes from `start` to `end`. A search
// moves from one multiple of a stride to the next, so these are each stride's first multiple there.
pub fn landmarks(start: Length, end: Length) -> List<Length> {
  var lengths = List<Length>()
  for stride in reverse strides {
    length = (start / stride + 1) * stride
    if length <= end { lengths.push_unique(length) }
  }

  lengths
}
