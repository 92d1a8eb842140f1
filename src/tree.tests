import /share/beginning { empty }
import ./samples { Runs, distinct_bytes, recording, search_for }

type Recordings = List<Runs> where it.size <= 5

test "the tree branches at the first byte that differs" {
  var tree = Tree()
  market = tree.extend(empty(), "RIFF....market")
  harvest = tree.extend(empty(), "RIFF....harvest")

  expect tree.path(market) == [Beginning.of("RIFF...."), Beginning.of("RIFF....market")]
  expect tree.path(harvest) == [Beginning.of("RIFF...."), Beginning.of("RIFF....harvest")]
  expect tree.read(market) == "RIFF....market"
  expect tree.read(harvest, from: 6) == "..harvest"
  expect tree.stored_bytes() == 8 + 6 + 7
}

test "bytes that are already held aren't stored again" {
  var tree = Tree()
  whole = tree.extend(empty(), "allillanchu")
  half = tree.extend(empty(), "allil")

  expect tree.extend(half, "lanchu") == whole
  expect tree.extend(whole, "") == whole
  expect tree.stored_bytes() == 11
}

test "each recording reads back, however it arrived, and no beginning is stored twice" (
  recordings: Recordings,
  first_part: u16,
) {
  files = recordings.map(runs => recording(runs))
  var tree = Tree()
  for file in files {
    part = tree.extend(empty(), file.first_items(first_part))
    expect tree.extend(part, file[part.length..]) == Beginning.of(file)
  }

  for file in files { expect tree.read(Beginning.of(file)) == file }
  expect tree.stored_bytes() == distinct_bytes(files)
  expect tree.bytes.all().values().sum(bytes => bytes.size) == tree.stored_bytes()
}

test "a false answer doesn't count, even if it's the checksum of other stored bytes" {
  var tree = Tree()
  whole = tree.extend(empty(), "market")
  false_answer = Beginning { length: each(2..6), checksum: whole.checksum }

  expect tree.branch_at(tree.longest_match([false_answer])) == empty()
  expect tree.branch_at(tree.longest_match([Beginning.of("m"), false_answer])) == Beginning.of("m")
}

test "after a removal, a match is known to be cut short, and a new search finds what's left" {
  var tree = Tree()
  ends = ["RIFF", "RIFF....", "RIFF....market"].map(bytes => tree.extend(empty(), bytes))
  search = search_for("RIFF....marriage", tree)

  var left = empty()
  for end in reverse ends.last_items(each(1..=3)) { left = tree.remove_leaf(end) }
  expect search.locate(tree) is none
  expect search_for("RIFF....marriage", tree).locate(tree)?.beginning == left
}
