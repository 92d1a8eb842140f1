// A search for the longest stored beginning of a caller's file.
//
// Other callers change the tree between its questions. If they remove the match, the caller's
// answers say nothing about the exact byte where the removal stopped. So whoever runs a search
// keeps a *witness*, which is the latest tree that held the match, and that can answer for the
// caller.
part search_proofs

import /share/beginning { Beginning, Length }
import ./digits
import ./tree { Match, Tree }

pub type Search {
  pub readonly file_length: Length,
  // How many digits of the match's length are still unknown.
  pub readonly open_digits: digits.Count,
  pub readonly answers: List<Beginning>,  // Those up to the match. One is a landmark of its piece.
  pub readonly best: Match,               // The longest answer that any tree has held.
}
  claim @best.beginning.length == 0 or @answers.has(@best.beginning)
  claim every answer in @answers { answer.length <= @best.beginning.length }
  claim @best.beginning.length <= @file_length
  claim @best.beginning.length % digits.stride(@open_digits) == 0
  claim digits.lead_to(@answers, @best.beginning.length)

pub spec fn Search.has_witness(self, witness: Tree) -> Bool {
  witness.is_sound() and witness.holds_match(@best)
}

// The stored bytes that were found to have the checksum in the caller's best answer.
pub spec fn Search.verified_bytes(self, witness: Tree) -> [u8] {
  claim if @has_witness(witness) { @best.beginning.describes(result) }

  witness.content(@best.node).first_items(@best.beginning.length)
}

// The digits that are known so far don't rule out a match of `length` bytes or more.
pub spec fn Search.can_reach(self, length: Length) -> Bool {
  length <= @file_length and length < @best.beginning.length + digits.stride(@open_digits)
}

// It has verified at least the first `length` bytes of `file`, and no bytes that aren't the file's.
pub spec fn Search.has_found(self, witness: Tree, file: [u8], length: Length) -> Bool {
  @has_witness(witness)
    and @verified_bytes(witness).is_prefix_of(file)
    and length <= @best.beginning.length
}

pub spec fn Search.asks_for(self, length: Length) -> Bool {
  @open_digits > 0
    and length <= @file_length
    and digits.is_asked(length, @best.beginning.length, @open_digits - 1)
}

pub spec fn Search.is_answered_by(self, answers: [Beginning]) -> Bool {
  (every answer in answers { @asks_for(answer.length) }) and every length: Length {
    if @asks_for(length) {
      any answer in answers { answer.length == length }
    }
  }
}

pub fn Search.new(file_length: Length) -> Search {
  claim result.file_length == file_length
    and result.answers.is_empty()
    and result.best == Match.empty()
  claim result.can_reach(file_length)

  open_digits = digits.open_count(digits.max_count, file_length)
  Search { file_length, open_digits, answers: [], best: Match.empty() }
}

pub fn Search.is_over(self) -> Bool { @open_digits == 0 }

// The lengths of the beginnings whose checksums it needs next.
pub fn Search.question(self) -> List<Length> {
  require not @is_over()
  claim every length: Length { result.has(length) == @asks_for(length) }

  digits.lengths_to_ask(@best.beginning.length, @open_digits - 1, @file_length)
}

// Whether `found` is at least as good as the match so far. Its tree is then the new witness.
pub fn Search.is_matched_by(self, found: Match) -> Bool {
  found.beginning.length > 0 and found.beginning.length >= @best.beginning.length
}

// Takes the answers to its question. `found` is the longest of all the answers so far that the
// latest tree holds.
pub fn Search.narrow(edit self, answers: [Beginning], found: Match) {
  require not @is_over()
  proved require @is_answered_by(answers)
  proved require found.beginning.length == 0 or (@answers + answers).has(found.beginning)
  claim @open_digits < old @open_digits and @file_length == old @file_length
  claim every answer in @answers { (old @answers).has(answer) or answers.has(answer) }
  claim @best == if (old self).is_matched_by(found) { found } else { old @best }
  claim every held: Length {
    if (old self).can_reach(held)
        and digits.misses_none(old @answers + answers, held, found.beginning.length) {
      @can_reach(held)
    }
  } by {
    no_digit_is_too_low(old self, answers, held, found.beginning.length)
  }

  best = if @is_matched_by(found) { found } else { @best }
  matched = best.beginning.length
  kept = (@answers + answers).filter(answer => answer.length <= matched)
  open_digits = digits.open_count(@open_digits - 1, @file_length - matched)
  proof {
    the_next_digit_is_whole(self, matched)
    answers_lead_to(self, answers, kept, matched)
  }

  self = Search { file_length: @file_length, open_digits, answers: kept, best }
}

// Returns as much of the match as the latest tree holds.
pub fn Search.remaining_match(self, witness: Tree, latest: Tree) -> Match {
  spec verified = @verified_bytes(witness)
  claim if latest.is_sound() { latest.holds_match(result) }
  claim if latest.is_sound() and @has_witness(witness) {
    result.beginning.is_beginning_of(verified)
  }

  claim every file: List<u8> {
    every held: Length {
      if @has_found(witness, file, held) and latest.offers(file, held) {
        result.beginning.length >= held
      }
    }
  }

  found = latest.longest_match(@answers)
  if found.beginning == @best.beginning { return found }
  if latest.cut_short(@best, witness) is some(cut) { return cut }

  // Someone has also branched off in the piece where the removal stopped, or sent it again. Only
  // this needs the witness's bytes. If the store has given them up, it refuses the change.
  var again = Search(@best.beginning.length)
  while not again.is_over() {
    invariant again.file_length == @best.beginning.length
    invariant if latest.is_sound() { again.has_witness(latest) }
    invariant if @has_witness(witness) {
      every answer in again.answers { answer.is_beginning_of(verified) }
    }

    invariant every file: List<u8> {
      every held: Length {
        if @has_found(witness, file, held) and latest.offers(file, held) { again.can_reach(held) }
      }
    }

    answers = witness.beginnings_of(@best.node, again.question())
    prove if @has_witness(witness) { beginning.are_true(again.answers + answers, verified) }
    prove every file: List<u8> {
      if @has_witness(witness) and verified.is_prefix_of(file) {
        beginning.are_true(again.answers + answers, file)
      }
    }

    again.narrow(answers, latest.longest_match(copy again.answers + answers))
  }

  again.best
}
