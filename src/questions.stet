// Runs a search over a connection, while other callers change the archive.
import tasks
import server/listener { Connection }
import server/store
import /share/beginning { Beginning, Length }
import /share/refusal { Refusal }
import ./archive { Archive, database, is_latest }
import ./protocol
import ./search { Search }
import ./tree

// A caller can't keep its connection for ever by trickling an answer in.
const max_answer_time = 2m

// Questions the caller, and returns the finished search.
//
// No version of the archive may be kept while the caller thinks. It would hold on to all that the
// store had in memory then, and the store soon gives up its bytes on disk.
pub fn find_match(edit connection: Connection, body_length: Length) -> Search {
  claim ask.calls.size <= 6
  claim before longest_match(searched, _) { is_latest(searched) }

  // **Rule 2.** The verified bytes were stored, and have a checksum that the caller gave.
  claim if succeeds and result.best.length > 0 {
    was_answered(result.best) and was_found(result.best)
  }

  // **Rule 4.** True answers find at least as much of a body as was held at every question.
  claim every body: List<u8> {
    if succeeds and were_answers_true(body) { result.is_true_of(body) }
  }

  claim every body: List<u8> {
    every held: Length {
      if succeeds and held <= body_length and was_always_offered(body, held) {
        held <= result.best.length
      }
    }
  }

  var search = Search(body_length)
  while not search.is_over() {
    invariant ask.calls.size + search.open_digits <= 6
    invariant every body: List<u8> {
      if were_answers_true(body) { search.is_true_of(body) }
    }

    invariant every body: List<u8> {
      every held: Length {
        if held <= body_length and was_always_offered(body, held) { search.can_reach(held) }
      }
    }

    answers = ask(edit connection, search.question())
    found = longest_match(database.state(), copy search.answers + answers)
    search.narrow(answers, found.beginning)
  }

  search
}

pub spec fn was_answered(answer: Beginning) -> Bool {
  any ask returned answers { answers.has(answer) }
}

pub spec fn was_found(answer: Beginning) -> Bool {
  any longest_match returned found { found.beginning == answer }
}

pub spec fn were_answers_true(body: [u8]) -> Bool {
  every ask returned answers { beginning.are_true(answers, body) }
}

// At every question, the answers were true of `body` and the server held this much of it.
pub spec fn was_always_offered(body: [u8], held: Length) -> Bool {
  were_answers_true(body)
    and every longest_match(latest, _) returned _ { latest.tree.offers(body, held) }
}

pub fn ask(edit connection: Connection, lengths: [Length]) -> List<Beginning> {
  claim if succeeds { result.map(answer => answer.length) == lengths }

  connection.send(protocol.question(lengths))
  line = tasks.limit_waits(max_answer_time, () => connection.read_line(protocol.max_line_size))
  protocol.parse_answers(line, lengths) else fail Refusal.bad
}

fn longest_match(latest: Frozen<Archive>, answers: [Beginning]) -> tree.Match {
  claim if succeeds {
    result.beginning.length == 0 or answers.has(result.beginning)
  }

  claim if succeeds and latest.tree.is_sound() { latest.tree.holds_match(result) }
  claim if succeeds { latest.tree.has_none_longer(answers, result) }

  store.read_state(latest, archive => archive.tree.longest_match(answers))
}
