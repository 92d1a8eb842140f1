expect lengths_to_ask(4096, 64, 4300) == [4160, 4224, 4288]
expect lengths_to_ask(0, 4096, 4095).is_empty()
expect lengths_to_ask(0, 1, 1000).size == 63

expect landmarks(0, 300_000) == [1, 64, 4096, 262_144]
expect landmarks(63, 64) == [64]
expect landmarks(70, 100) == [71]

// Runs a search in which just the first `longest` bytes match, and returns the lengths that did.
fn matching_lengths(longest: Length, file_length: Length) -> List<Length> {
  answers = narrow(
    file_length,
    lengths => lengths.map(length => Beginning { length, checksum: [0; 32] }),
    given => given.last_where(answer => answer.length <= longest)?.length else 0,
  )
  answers.map(answer => answer.length)
}

test "a search ends exactly at the longest match" (a: Length, b: Length) {
  expect (matching_lengths(min(a, b), max(a, b)).last() else 0) == min(a, b)
}

test "a search passes a landmark of whatever piece it ends in" (lengths: [Length; 3]) {
  [start, longest, end] = lengths.sorted() else panic("there are three")
  if start == longest { return }
  passed = matching_lengths(longest, beginning.max_length)
  expect landmarks(start, end).any(length => passed.has(length))
}
