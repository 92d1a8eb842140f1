// A search for the longest stored beginning of a caller's file.
//
// Other callers change the tree between its questions. If they remove the match, the caller's
// answers say nothing about the exact byte where the removal stopped. So whoever runs a search
// keeps a *witness*, which is the latest tree that held the match, and that can answer for the
// caller.
import /share/beginning { Beginning, Length }
import ./digits
import ./tree { Match, Tree }

pub type Search {
  file_length: Length,
  // How many digits of the match's length are still unknown.
  pub readonly open_digits: digits.Count,
  pub readonly answers: List<Beginning>,  // Those up to the match, whose landmark is among them.
  pub readonly best: Match,               // The longest answer that any tree has held.
}
  claim @best.beginning.length == 0 or @answers.has(@best.beginning)

pub spec fn Search.has_witness(self, witness: Tree) -> Bool {
  witness.is_sound() and witness.holds_match(@best)
}

// The stored bytes that were found to have the checksum in the caller's best answer.
pub spec fn Search.verified_bytes(self, witness: Tree) -> [u8] {
  claim if @has_witness(witness) { @best.beginning.describes(result) }

  witness.content(@best.node).first_items(@best.beginning.length)
}

pub fn Search.new(file_length: Length) -> Search {
  open_digits = digits.open_count(digits.max_count, file_length)
  Search { file_length, open_digits, answers: [], best: Match.empty() }
}

pub fn Search.is_over(self) -> Bool { @open_digits == 0 }

// The lengths of the beginnings whose checksums it needs next.
pub fn Search.question(self) -> List<Length> {
  require not @is_over()
  claim every length in result { length <= @file_length }

  digits.lengths_to_ask(@best.beginning.length, @open_digits - 1, @file_length)
}

// Whether `found` is at least as good as the match so far. Its tree is then the new witness.
pub fn Search.is_matched_by(self, found: Match) -> Bool {
  found.beginning.length > 0 and found.beginning.length >= @best.beginning.length
}

// Takes the answers to its question. `found` is the longest of all the answers so far that the
// latest tree holds.
pub fn Search.narrow(edit self, answers: [Beginning], found: Match) {
  require not @is_over()
  proved require found.beginning.length == 0 or (@answers + answers).has(found.beginning)
  claim @open_digits < old @open_digits and @file_length == old @file_length
  claim every answer in @answers { (old @answers).has(answer) or answers.has(answer) }
  claim @best == if (old self).is_matched_by(found) { found } else { old @best }

  if @is_matched_by(found) { @best = found }
  matched = @best.beginning.length
  @answers = (@answers + answers).filter(answer => answer.length <= matched)
  @open_digits = digits.open_count(@open_digits - 1, @file_length - matched)
}

// Returns as much of the match as the latest tree holds.
pub fn Search.remaining_match(self, witness: Tree, latest: Tree) -> Match {
  spec verified = @verified_bytes(witness)
  claim if latest.is_sound() { latest.holds_match(result) }
  claim if latest.is_sound() and @has_witness(witness) {
    result.beginning.is_beginning_of(verified)
  }

  found = latest.longest_match(@answers)
  if found.beginning == @best.beginning { return found }

  var again = Search(@best.beginning.length)
  while not again.is_over() {
    invariant again.file_length == @best.beginning.length
    invariant if latest.is_sound() { again.has_witness(latest) }
    invariant if @has_witness(witness) {
      every answer in again.answers { answer.is_beginning_of(verified) }
    }

    answers = witness.beginnings_of(@best.node, again.question())
    again.narrow(answers, latest.longest_match(copy again.answers + answers))
  }

  again.best
}
