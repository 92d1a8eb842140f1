// Chooses which beginnings to ask a caller about.
//
// The length of the longest match is found one digit at a time, in base 64, from the highest digit
// down. A question asks for the checksum at every value that the next digit could have, so the
// number of questions doesn't depend on how many recordings the server holds.
import /share/beginning { Beginning, Length }

const base = 64
pub const max_count = 6

pub type Count = Int where 0 <= it <= max_count

// What a digit is worth, if this many digits follow it.
pub table stride(following: Count) -> Int {
  0    => 1
  1    => 1 << 6
  2    => 1 << 12
  3    => 1 << 18
  4    => 1 << 24
  5    => 1 << 30
  else => 1 << 36
}

// How many of the last `count` digits can be anything but 0, in a number that's at most `limit`.
pub fn open_count(count: Count, limit: Length) -> Count {
  claim result == count or (result < count and limit < stride(result))

  var open = count
  while open > 0 and stride(open - 1) > limit { open -= 1 }
  open
}

pub spec fn is_asked(length: Int, matched: Length, following: Count) -> Bool {
  opaque
  any digit in 1..base { length == matched + digit * stride(following) }
}

// The question for one digit, once the higher digits are known to add up to `matched`.
pub fn lengths_to_ask(matched: Length, following: Count, body_length: Length) -> List<Length> {
  claim every length: Length {
    result.has(length) == (is_asked(length, matched, following) and length <= body_length)
  }

  var lengths = List<Length>()
  for digit in 1..base {
    length = matched + digit * stride(following)
    if length <= body_length { lengths.push(length) }
  }

  lengths
}

// The first multiple of a digit's stride that's past `start`.
pub fn next_multiple(start: Length, following: Count) -> Int {
  claim start < result <= start + stride(following) and result % stride(following) == 0

  (start / stride(following) + 1) * stride(following)
}

pub spec fn is_landmark(length: Int, start: Length) -> Bool {
  opaque

  claim if result { start < length }

  any following in 0..max_count { length == next_multiple(start, following) }
}

// The lengths at which a search can first land among the bytes from `start` to `end`. A search
// moves from one multiple of a stride to the next, so these are each stride's first multiple there.
pub fn landmarks(start: Length, end: Length) -> List<Length> {
  claim every length: Length {
    result.has(length) == (is_landmark(length, start) and length <= end)
  }

  var lengths = List<Length>()
  for following in 0..max_count {
    length = next_multiple(start, following)
    if length <= end { lengths.push_unique(length) }
  }

  lengths
}

// Wherever the piece starts that has byte number `end`, one of its landmarks has been asked about.
pub spec fn lead_to(answers: [Beginning], end: Length) -> Bool {
  opaque
  every start: Length {
    if start < end {
      any answer in answers { answer.length <= end and is_landmark(answer.length, start) }
    }
  }
}

// `found` is as long as any answer of up to `held` bytes that the others lead to.
pub spec fn misses_none(answers: [Beginning], held: Length, found: Length) -> Bool {
  opaque
  every answer in answers {
    if answer.length <= held and lead_to(answers, answer.length) { answer.length <= found }
  }
}

pub proof fn asked_lengths_are_multiples(length: Int, matched: Length, following: Count) {
  require following < max_count, matched % stride(following) == 0
  claim is_asked(length, matched, following)
    == (length % stride(following) == 0 and matched < length < matched + stride(following + 1))

  digit = (length - matched) / stride(following)
  prove if length % stride(following) == 0 and matched < length < matched + stride(following + 1) {
    1 <= digit < base and length == matched + digit * stride(following)
  }
}

expect lengths_to_ask(4096, 1, 4300) == [4160, 4224, 4288]
expect lengths_to_ask(0, 2, 4095).is_empty()
expect lengths_to_ask(0, 0, 1000).size == 63

expect landmarks(0, 300_000) == [1, 64, 4096, 262_144]
expect landmarks(63, 64) == [64]
expect landmarks(70, 100) == [71]
