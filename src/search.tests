import /share/beginning { empty }
import ./samples { Runs, distinct_bytes, longest_shared, recording, search_for }

type Recordings = List<Runs> where it.size <= 5

// Runs a search in which just the first `longest` bytes match, and returns the lengths that did.
fn matching_lengths(longest: Length, body_length: Length) -> List<Length> {
  var search = Search(body_length)
  while not search.is_over() {
    answers = search.question().map(length => Beginning { length, checksum: [0; 32] })
    held = (search.answers + answers).last_where(answer => answer.length <= longest) else empty()
    search.narrow(answers, held)
  }

  search.answers.map(answer => answer.length)
}

test "a search ends exactly at the longest match" (a: Length, b: Length) {
  expect (matching_lengths(min(a, b), max(a, b)).last() else 0) == min(a, b)
}

test "a search passes a landmark of whatever piece it ends in" (lengths: [Length; 3]) {
  [start, longest, end] = lengths.sorted() else panic("there are three")
  if start == longest { return }
  passed = matching_lengths(longest, beginning.max_length)
  expect digits.landmarks(start, end).any(length => passed.has(length))
}

fn tree_of(files: [List<u8>]) -> Tree {
  var stored = Tree()
  for file in files { _ = stored.extend(empty(), file) }
  stored
}

test "a search finds the longest stored match, even if the tree is split before it's used" (
  recordings: Recordings,
  wanted: Runs,
  split_at: u16,
) {
  files = recordings.map(runs => recording(runs))
  var stored = tree_of(files)
  file = recording(wanted)
  longest = file[..longest_shared(file, files)]
  search = search_for(file, stored)
  expect search.best == Beginning.of(longest)

  _ = stored.extend(empty(), longest.first_items(split_at))
  expect search.locate(stored) is some(found) and stored.branch_at(found) == Beginning.of(longest)
  expect stored.read(Beginning.of(longest)) == longest
  expect stored.stored_bytes() == distinct_bytes(files)
}

test "a match is found in another tree just if that holds all of it" (
  recordings: Recordings,
  wanted: Runs,
) {
  files = recordings.map(runs => recording(runs))
  file = recording(wanted)
  found = search_for(file, tree_of([file])).locate(tree_of(files))
  is_held = longest_shared(file, files) == file.size
  expect found?.beginning == if is_held { Beginning.of(file) } else { none }
}

test "a search picks the right one of many recordings that begin with silence" {
  stored = tree_of(List.filled_by(200, pause => concat(["RIFF", ".".repeat(pause), "rimay"])))
  for pause in 0..200 {
    search = search_for("RIFF{".".repeat(pause)}rimanakuy", stored)
    expect search.best.length == 4 + pause + 4
  }
}
