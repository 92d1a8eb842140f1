import /share/beginning { empty }
import ./samples { Runs, distinct_bytes, recording }

type Recordings = List<Runs> where it.size <= 5

test "the tree branches at the first byte that differs" {
  var tree = Tree()
  market = tree.extend(empty, "RIFF....market")
  harvest = tree.extend(empty, "RIFF....harvest")

  expect tree.path(market) == [Beginning.of("RIFF...."), Beginning.of("RIFF....market")]
  expect tree.path(harvest) == [Beginning.of("RIFF...."), Beginning.of("RIFF....harvest")]
  expect tree.read(market) == "RIFF....market"
  expect tree.read(harvest, from: 6) == "..harvest"
  expect tree.stored_bytes() == 8 + 6 + 7
}

test "bytes that are already held aren't stored again" {
  var tree = Tree()
  whole = tree.extend(empty, "allillanchu")
  half = tree.extend(empty, "allil")

  expect tree.extend(half, "lanchu") == whole
  expect tree.extend(whole, "") == whole
  expect tree.stored_bytes() == 11
}

test "each recording reads back, however it arrived, and no beginning is stored twice" (
  recordings: Recordings,
  first_part: u16,
) {
  files = recordings.map(runs => recording(runs))
  var tree = Tree()
  for file in files {
    part = tree.extend(empty, file.first_items(first_part))
    expect tree.extend(part, file[part.length..]) == Beginning.of(file)
  }

  for file in files { expect tree.read(Beginning.of(file)) == file }
  expect tree.stored_bytes() == distinct_bytes(files)
  expect tree.bytes.all().values().sum(bytes => bytes.size) == tree.stored_bytes()
}

// The answers that a search is left with, for a caller who has `file`.
fn Tree.question(self, file: [u8]) -> List<Beginning> {
  search.narrow(
    file.size,
    lengths => lengths.map(length => Beginning.of(file[..length])),
    answers => @longest_match(answers).length,
  )
}

test "a search finds the longest stored match, even if the tree is split before it's used" (
  recordings: Recordings,
  wanted: Runs,
  split_at: u16,
) {
  files = recordings.map(runs => recording(runs))
  var tree = Tree()
  for file in files { _ = tree.extend(empty, file) }

  file = recording(wanted)
  longest = file[..samples.longest_shared(file, files)]
  answers = tree.question(file)
  expect tree.longest_match(answers) == Beginning.of(longest)

  _ = tree.extend(empty, longest.first_items(split_at))
  expect tree.branch_at_match(answers) == Beginning.of(longest)
  expect tree.read(Beginning.of(longest)) == longest
  expect tree.stored_bytes() == distinct_bytes(files)
}

test "a search picks the right one of many recordings that begin with silence" {
  var tree = Tree()
  for pause in 0..200 { _ = tree.extend(empty, "RIFF{".".repeat(pause)}rimay") }
  for pause in 0..200 {
    answers = tree.question("RIFF{".".repeat(pause)}rimanakuy")
    expect tree.longest_match(answers).length == 4 + pause + 4
  }
}

test "a false answer doesn't count, even if it's the checksum of other stored bytes" {
  var tree = Tree()
  whole = tree.extend(empty, "market")
  false_answer = Beginning { length: each(2..6), checksum: whole.checksum }

  expect tree.branch_at_match([false_answer]) == empty
  expect tree.branch_at_match([Beginning.of("m"), false_answer]) == Beginning.of("m")
}
