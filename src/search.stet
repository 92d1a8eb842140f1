// A search for the longest stored beginning of a caller's body.
//
// Other callers change the tree between its questions, so it keeps only the caller's answers. If
// they remove the match, those say nothing about the exact byte where the removal stopped, and it
// takes a new search to find that.
part search_proofs

import /share/beginning { Beginning, Length }
import ./digits
import ./tree { Match, Tree }

pub type Search {
  pub readonly body_length: Length,
  // How many digits of the match's length are still unknown.
  pub readonly open_digits: digits.Count,
  pub readonly answers: List<Beginning>,  // Those up to the match. One is a landmark of its piece.
  pub readonly best: Beginning,           // The longest answer that any tree has held.
}
  claim @best.length == 0 or @answers.has(@best)
  claim every answer in @answers { answer.length <= @best.length }
  claim @best.length <= @body_length
  claim @best.length % digits.stride(@open_digits) == 0
  claim digits.lead_to(@answers, @best.length)

pub spec fn Search.is_true_of(self, body: [u8]) -> Bool {
  beginning.are_true(@answers, body) and @best.is_beginning_of(body)
}

// The digits that are known so far don't rule out a match of `length` bytes or more.
pub spec fn Search.can_reach(self, length: Length) -> Bool {
  length <= @body_length and length < @best.length + digits.stride(@open_digits)
}

pub spec fn Search.asks_for(self, length: Length) -> Bool {
  @open_digits > 0
    and length <= @body_length
    and digits.is_asked(length, @best.length, @open_digits - 1)
}

pub spec fn Search.is_answered_by(self, answers: [Beginning]) -> Bool {
  (every answer in answers { @asks_for(answer.length) }) and every length: Length {
    if @asks_for(length) {
      any answer in answers { answer.length == length }
    }
  }
}

pub fn Search.new(body_length: Length) -> Search {
  claim result.body_length == body_length
    and result.answers.is_empty()
    and result.best == beginning.empty()
  claim result.can_reach(body_length)

  open_digits = digits.open_count(digits.max_count, body_length)
  Search { body_length, open_digits, answers: [], best: beginning.empty() }
}

pub fn Search.is_over(self) -> Bool { @open_digits == 0 }

// The lengths of the beginnings whose checksums it needs next.
pub fn Search.question(self) -> List<Length> {
  require not @is_over()
  claim every length: Length { result.has(length) == @asks_for(length) }

  digits.lengths_to_ask(@best.length, @open_digits - 1, @body_length)
}

// Takes the answers to its question. `found` is the longest of all the answers so far that the
// latest tree holds.
pub fn Search.narrow(edit self, answers: [Beginning], found: Beginning) {
  require not @is_over()
  proved require @is_answered_by(answers)
  proved require found.length == 0 or (@answers + answers).has(found)
  claim @open_digits < old @open_digits and @body_length == old @body_length
  claim every answer in @answers { (old @answers).has(answer) or answers.has(answer) }
  claim @best == if found.length > old @best.length { found } else { old @best }
  claim every held: Length {
    if (old self).can_reach(held)
        and digits.misses_none(old @answers + answers, held, found.length) {
      @can_reach(held)
    }
  } by {
    no_digit_is_too_low(old self, answers, held, found.length)
  }

  best = if found.length > @best.length { found } else { @best }
  matched = best.length
  kept = (@answers + answers).filter(answer => answer.length <= matched)
  open_digits = digits.open_count(@open_digits - 1, @body_length - matched)
  proof {
    the_next_digit_is_whole(self, matched)
    answers_lead_to(self, answers, kept, matched)
  }

  self = Search { body_length: @body_length, open_digits, answers: kept, best }
}

// Returns where the match is in the latest tree, or none if it has been cut short.
pub fn Search.locate(self, latest: Tree) -> Match? {
  claim if result is some(found) { found.beginning == @best }
  claim if latest.is_sound() and result is some(found) { latest.holds_match(found) }

  // Nothing else that others do, such as splitting its pieces, makes a match hard to find.
  claim every body: List<u8> {
    if @is_true_of(body) and latest.offers(body, @best.length) { result is not none }
  }

  found = latest.longest_match(@answers)
  if found.beginning == @best { found } else { none }
}
