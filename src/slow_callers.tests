// Callers who answer truly but slowly, while others remove and upload enough to make the store
// merge its files.
import server/scenarios { set_disk_fault, wait, write_bytes }
import ./callers {
  Invitation, announce, answer, ask, begin, expect_holds, send, send_and_hang_up, sign_in, upload,
  upload_part, with_server,
}
import ./samples { branch_of, noise }

with scenarios

data Outcome { offset: Size, questions: Size }

// Uploads a file, and takes 25 seconds over each answer. Before each, it calls `meanwhile` with the
// question's number.
fn upload_slowly(file: [u8], meanwhile: fn(Size)) -> Outcome {
  var reply = announce("slow", file), questions: Size = 0
  while reply.starts_with("ASK ") {
    questions += 1
    meanwhile(questions)
    wait(25s)
    reply = answer("slow", reply, file)
  }

  expect reply.cut(' ').0 == "SEND"
  Invitation { id, offset } = Invitation.parse(reply)
  expect send("slow", file[offset..]) == "DONE {id}\n"
  expect_holds(id, file)
  Outcome { offset, questions }
}

test "a slow caller whose match is removed resumes at the last byte that's still held" {
  with_server(() => {
    has_branch = each(true, false)
    song = noise(1, 2_000_000)
    _ = upload(song[..160_000])
    abandoned = upload_part(song, 1_800_000).id
    outcome = upload_slowly(song, question => if question == 2 {
      expect ask("REMOVE {abandoned}") == "OK 1640000"
      if has_branch { _ = upload(branch_of(song, 160_100)) }
      _ = upload(noise(2, 300_000))
    })

    expect outcome.offset == if has_branch { 160_100 } else { 160_000 }
    expect outcome.questions <= 12
  })
}

test "removing and adding unrelated files costs a slow caller no more questions" {
  with_server(() => {
    song = noise(1, 2_000_000)
    _ = upload(song[..1_600_000])
    _ = upload_part(song, 1_800_000)
    outcome = upload_slowly(song, question => {
      unrelated = upload_part(noise(u64(10 + question), 300_000), 200_000).id
      expect ask("REMOVE {unrelated}").starts_with("OK ")
      _ = upload(noise(u64(20 + question), 300_000))
    })

    expect outcome.offset == 1_800_000 and outcome.questions <= 6
  })
}

test "one removal costs one more search, however many steps it takes and however slow the disk" {
  with_server(() => {
    song = noise(1, 1_000)
    _ = upload(song[..100])

    // Each pause ends a piece, and a step removes 128 of those.
    Invitation { id, offset } = begin("abandoner", song)
    for at in offset..offset + each(1, 500) { _ = write_bytes("abandoner", [song[at]], 3s) }

    sign_in("remover")
    var reply = announce("a", song), questions = 0
    while reply.starts_with("ASK ") {
      questions += 1
      if questions == 2 {
        set_disk_fault(:slow(1s))
        expect write_bytes("remover", "REMOVE {id}\n", 100ms).bytes().is_empty()
      }

      reply = answer("a", reply, song)
    }

    expect Invitation.parse(reply).offset == 100
    expect questions <= 2 + 2
  })
}

// ## Whatever others do

table Place    | offset: Size {
  start        | 0
  early        | 70
  first_piece  | 160_000
  piece_end    | 262_144
  second_piece | 262_244
  late         | 1_300_000
}

type Event = remove_longest | remove_shortest | branch_off(Place) | abandon(Place) | add_unrelated
type Question = u8 where 1 <= it <= 10
type Before = List<Event> where it.size <= 2
type During = List<(Question, Event)> where it.size <= 6

// How much of the song the others' uploads have.
data Others {
  finished: Size = 0,
  abandoned: List<(Size, Text)> = [],  // Each one's length and id, the shortest first.
  event_count: u64 = 0,
}

fn Others.held(self) -> Size { max(@finished, @abandoned.last()?.0 else 0) }

fn Others.act(edit self, event: Event, song: [u8]) {
  @event_count += 1
  ending = noise(100 + @event_count, 8)
  match event {
    :remove_longest | :remove_shortest if @abandoned.is_empty() => {}
    :remove_longest | :remove_shortest => {
      (_, id) = @abandoned.remove(if event is :remove_shortest { 0 } else { @abandoned.size - 1 })
      expect ask("REMOVE {id}").starts_with("OK ")
    }
    :branch_off(place) => {
      _ = upload(branch_of(song, place.offset) + ending)
      @finished = max(@finished, place.offset)
    }
    :abandon(place) => {
      Invitation { id, offset } = begin("other", concat([song, ending]))
      end = max(offset, place.offset)
      expect send_and_hang_up("other", song[offset..end]) == ""
      @abandoned.push((end, id))
    }
    :add_unrelated => _ = upload(branch_of(song, 0) + noise(@event_count, 300_000))
  }
}

test "a true answer in time is never refused, and only a cut match costs more questions" (
  before: Before,
  during: During,
) {
  with_server(() => {
    song = noise(0, 1_400_000)
    var others = Others {}
    for event in before + [Event.abandon(:late)] { others.act(event, song) }

    var always_held = others.held(), cuts = 0
    outcome = upload_slowly(
      song,
      question => for (turn, event) in during {
        if turn != question { continue }
        held_before = others.held()
        others.act(event, song)
        if others.held() < held_before { cuts += 1 }
        always_held = min(always_held, others.held())
      },
    )

    expect always_held <= outcome.offset <= others.held()
    expect outcome.questions <= 6 * (1 + cuts)
  })
}
