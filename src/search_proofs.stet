// Why a search's digits add up to the longest match.
part of search

// A length is asked for just if it differs from the match so far in the next digit alone.
proof fn the_next_digit_is_whole(search: Search, length: Length) {
  require search.open_digits > 0

  spec matched = search.best.length
  spec stride = digits.stride(search.open_digits - 1)
  claim matched % stride == 0
  claim search.asks_for(length)
    == (length % stride == 0 and matched < length and search.can_reach(length))

  digits.asked_lengths_are_multiples(length, matched, search.open_digits - 1)
}

proof fn answers_lead_to(search: Search, answers: [Beginning], kept: [Beginning], end: Length) {
  require search.open_digits > 0, search.is_answered_by(answers)
  require end == search.best.length or search.asks_for(end)
  require every answer in search.answers + answers {
    if answer.length <= end { kept.has(answer) }
  }

  claim digits.lead_to(kept, end)

  the_next_digit_is_whole(search, end)
  prove every start: Length {
    if start < end {
      any answer in kept {
        answer.length <= end and digits.is_landmark(answer.length, start)
      }
    }
  } by {
    if start < search.best.length {
      unfold digits.lead_to(search.answers, search.best.length)
      prove every answer in search.answers { kept.has(answer) }
    } else {
      next = digits.next_multiple(start, search.open_digits - 1)
      prove next <= end by { cases search.open_digits }
      the_next_digit_is_whole(search, next)
      prove search.asks_for(next) and digits.is_landmark(next, start)
      prove any answer in answers { answer.length == next and kept.has(answer) }
    }
  }
}

// The question covers the next digit of `held`, so a tree that holds that much finds that digit.
proof fn no_digit_is_too_low(search: Search, answers: [Beginning], held: Length, found: Length) {
  require search.open_digits > 0, search.is_answered_by(answers), search.can_reach(held)
  require digits.misses_none(search.answers + answers, held, found)

  spec stride = digits.stride(search.open_digits - 1)
  claim held < max(search.best.length, found) + stride

  rounded = held - held % stride

  if rounded > search.best.length {
    the_next_digit_is_whole(search, rounded)
    answers_lead_to(search, answers, search.answers + answers, rounded)
  }
}
