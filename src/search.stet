// A search for the longest stored beginning of a caller's file.
//
// Other callers change the tree between its questions. If they remove the match, the caller's
// answers say nothing about the exact byte where the removal stopped. So whoever runs a search
// keeps a *witness*, which is the latest tree that held the match, and that can answer for the
// caller.
import /share/beginning { Beginning, Length }
import ./digits
import ./tree { Match, Tree }

pub type Search {
  file_length: Length,
  open_digits: digits.Count,  // How many digits of the match's length are still unknown.
  pub readonly answers: List<Beginning>,  // Those up to the match, whose landmark is among them.
  pub readonly best: Match,  // The longest answer that any tree has held.
  // Whether it was found in the latest tree, which is then the witness.
  pub readonly is_held: Bool,
}
  claim @best.beginning.length == 0 or @answers.has(@best.beginning)

pub spec fn Search.has_witness(self, witness: Tree) -> Bool {
  witness.is_sound() and witness.holds_match(@best)
}

// The stored bytes that were found to have the checksum in the caller's best answer.
pub spec fn Search.verified_bytes(self, witness: Tree) -> [u8] {
  claim if @has_witness(witness) { tree.describes(@best.beginning, result) }

  witness.content(@best.node).first_items(@best.beginning.length)
}

pub fn Search.new(file_length: Length) -> Search {
  open_digits = digits.open_count(digits.max_count, file_length)
  Search { file_length, open_digits, answers: [], best: Match.empty(), is_held: false }
}

pub fn Search.is_over(self) -> Bool { @open_digits == 0 }

// The lengths of the beginnings whose checksums it needs next.
pub fn Search.question(self) -> List<Length> {
  require not @is_over()
  claim every length in result { length <= @file_length }

  digits.lengths_to_ask(@best.beginning.length, @open_digits - 1, @file_length)
}

// Returns the search once the answers to its question have been looked for in the latest tree.
pub fn Search.narrowed(self, answers: [Beginning], latest: Tree) -> Search {
  require not @is_over()
  claim every answer in result.answers { @answers.has(answer) or answers.has(answer) }
  claim if result.is_held and latest.is_sound() { result.has_witness(latest) }
  claim result.is_held or result.best == @best

  all_answers = copy @answers + answers
  @with_match(all_answers, latest.longest_match(all_answers))
}

fn Search.with_match(self, all_answers: [Beginning], found: Match) -> Search {
  is_held = found.beginning.length > 0 and found.beginning.length >= @best.beginning.length
  best = if is_held { found } else { @best }
  Search {
    file_length: @file_length,
    open_digits: digits.open_count(@open_digits - 1, @file_length - best.beginning.length),
    answers: all_answers.filter(answer => answer.length <= best.beginning.length),
    best,
    is_held,
  }
}

// Returns as much of the match as the latest tree holds.
pub fn Search.remaining_match(self, witness: Tree, latest: Tree) -> Match {
  spec verified = @verified_bytes(witness)
  claim if latest.is_sound() { latest.holds_match(result) }
  claim if latest.is_sound() and @has_witness(witness) {
    tree.is_beginning_of(result.beginning, verified)
  }

  found = latest.longest_match(@answers)
  if found.beginning == @best.beginning { return found }

  var again = Search(@best.beginning.length)
  while not again.is_over() {
    invariant again.file_length == @best.beginning.length
    invariant if latest.is_sound() { again.has_witness(latest) }
    invariant if @has_witness(witness) {
      every answer in again.answers { tree.is_beginning_of(answer, verified) }
    }

    again = again.narrowed(witness.beginnings_of(@best.node, again.question()), latest)
  }

  again.best
}
