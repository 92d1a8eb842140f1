// Runs a search over a connection, while other callers change the archive.
import tasks
import server/listener { Connection }
import server/store
import /share/beginning { Beginning, Length }
import /share/refusal { Refusal }
import ./archive { Archive, database, is_latest }
import ./protocol
import ./search { Search }
import ./tree

// A search keeps an old archive in memory, so a caller can't trickle an answer in for ever.
const max_answer_time = 2m

// Questions the caller, and returns the finished search and its witness.
pub fn find_match(edit connection: Connection, file_length: Length) -> (Search, Frozen<Archive>) {
  claim ask.calls.size <= 6
  claim before longest_match(searched, _) { is_latest(searched) }

  // **Rule 2.** The verified bytes were stored, and have a checksum that the caller gave.
  claim if succeeds and result.0.best.beginning.length > 0 { was_answered(result.0.best.beginning) }
  claim if succeeds and was_always_sound() { result.0.has_witness(result.1.tree) }

  // **Rule 4.** True answers find at least as much of a file as was held at every question.
  claim every file: List<u8> {
    every held: Length {
      if succeeds and held <= file_length and was_always_offered(file, held) {
        result.0.has_found(result.1.tree, file, held)
      }
    }
  }

  var search = Search(file_length), witness = Frozen.of(Archive())
  while not search.is_over() {
    invariant ask.calls.size + search.open_digits <= 6
    invariant every answer in search.answers { was_answered(answer) }
    invariant if was_always_sound() { search.has_witness(witness.tree) }
    invariant every file: List<u8> {
      every held: Length {
        if held <= file_length and was_always_offered(file, held) {
          beginning.are_true(search.answers, file)
            and search.can_reach(held)
            and search.has_found(witness.tree, file, 0)
        }
      }
    }

    answers = ask(edit connection, search.question())
    latest = database.state()
    found = longest_match(latest, copy search.answers + answers)
    if search.is_matched_by(found) { witness = latest }
    search.narrow(answers, found)
  }

  (search, witness)
}

pub spec fn was_answered(answer: Beginning) -> Bool {
  any ask returned answers { answers.has(answer) }
}

pub spec fn was_always_sound() -> Bool {
  every longest_match(latest, _) returned _ { latest.tree.is_sound() }
}

// At every question, the answers were true of `file` and the server held this much of it.
pub spec fn was_always_offered(file: [u8], held: Length) -> Bool {
  (every ask returned answers { beginning.are_true(answers, file) })
    and every longest_match(latest, _) returned _ { latest.tree.offers(file, held) }
}

fn ask(edit connection: Connection, lengths: [Length]) -> List<Beginning> {
  claim if succeeds { result.map(answer => answer.length) == lengths }

  connection.send(protocol.question(lengths))
  line = tasks.limit_waits(max_answer_time, () => connection.read_line(protocol.max_line_size))
  protocol.parse_answers(line, lengths) else fail Refusal.bad
}

fn longest_match(latest: Frozen<Archive>, answers: [Beginning]) -> tree.Match {
  claim if succeeds {
    result.beginning.length == 0 or answers.has(result.beginning)
  }

  claim if succeeds and latest.tree.is_sound() { latest.tree.holds_match(result) }
  claim if succeeds { latest.tree.has_none_longer(answers, result) }

  store.read_state(latest, archive => archive.tree.longest_match(answers))
}
