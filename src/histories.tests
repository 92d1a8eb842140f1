// Compares the real server with a plain list of uploads. Its callers give false checksums, spoil
// headers and bodies, and hang up or fall silent, and others act in the middle of their questions.
import codec
import sha256
import server/scenarios { power_loss, start }
import ./callers {
  Invitation, announce, ask, begin, expect_holds, say, send, send_and_hang_up, upload, with_server,
}
import ./machine { run_out_of_room }
import ./samples { distinct_bytes, longest_shared }

with scenarios

// There are few of these, so that callers often meet at the same byte.
table Place  | offset: Size {
  first      | 0
  early      | 70
  under_4096 | 4095
  at_4096    | 4096
  middle     | 4500
  late       | 8300
  last       | 8999
  nowhere    | 10_000
}

type File = market | extended | shortened | harvest

// What a file has before its sound, and what its caller sends as the header.
table Division | start: Str | header: Str {
  usual        | "AAAA"     | "AAAA"
  rewritten    | "BB"       | "BB"
  spoiled      | "AAAA"     | "AAAX"
  too_soon     | "AAAA"     | "AA"
  undivided    | "AAAA"     | ""
  bare         | ""         | ""
}

// A caller answers truly, or about a file with one other byte, or with every third checksum wrong.
type Answers = truthful | of_another(Place) | garbled

// When a link dies, nothing tells the server that the caller has gone.
type Ending = hangs_up | falls_silent

data Try {
  file: File,
  division: Division,
  answers: Answers,
  spoils: Place?,
  stops: Place,
  ending: Ending,
}

type Event = upload(Try) | remove(pick: u8)
type Events = List<Event> where it.size <= 2

// A file takes up to three answers, unless its match is cut short, and then its bytes.
type Message = u8 where it <= 3

data Step { attempt: Try, meanwhile: Events, before_message: Message }
type Steps = List<Step> where it.size <= 8

// Of the body, the server has `held`.
data PlainUpload { id: Text, file: Text, header: Text, held: Text }

// A finished upload comes after those that finished before it.
data Plain { has_headers: Bool, uploads: List<PlainUpload> = [], caller_count: Int = 0 }

fn PlainUpload.bytes(self) -> Text { "{@header}{@held}" }

fn PlainUpload.is_finished(self) -> Bool { @bytes() == @file }

fn PlainUpload.body(self) -> Str { @file[@header.size..] }

fn spoiled(text: Str, place: Place?) -> Text {
  at = place?.offset else text.size
  if at < text.size { "{text[..at]}?{text[at + 1..]}" } else { text }
}

fn File.contents(self) -> Text {
  market = "allillanchu ".repeat(750)
  match self {
    :market => market
    :extended => "{market}paqarin"
    :shortened => market[..4096]
    :harvest => "{market[..4400]}harvest"
  }
}

// ## The plain list

fn Plain.held(self) -> List<List<u8>> { @uploads.map(upload => copy upload.held.bytes) }

fn Plain.stored_bytes(self) -> Int {
  @uploads.sum(upload => upload.header.size) + distinct_bytes(@held())
}

// Returns the id that the upload is listed under.
fn Plain.add(edit self, added: PlainUpload) -> Text {
  @uploads.retain(upload => {
    upload.file != added.file
      or upload.header != added.header
      or upload.is_finished()
      or not added.held.starts_with(upload.held)
  })

  twin = @uploads.first_where(
    upload => upload.file == added.file
      and upload.header == added.header
      and upload.held == added.held
  )
  id = copy (twin?.id else added.id)
  if twin is none { @uploads.push(added) }
  if added.is_finished() { @clear_earlier_tries(added.held) }
  id
}

// By rule 1, a try stays if the body that it announced isn't a beginning of this one. A spoiled
// header makes it look like such a try.
fn Plain.clear_earlier_tries(edit self, body: Str) {
  @uploads.retain(upload => {
    upload.is_finished()
      or upload.body().size >= body.size
      or not body.starts_with(upload.held)
      or not body.starts_with(upload.body())
      or not upload.file.starts_with(upload.header)
  })
}

fn Plain.expect_same_as_server(self) {
  listed = ask("LIST").lines()[1..].map(line => line.words().list()[..3].join(" "))
  expect listed
    == @uploads
      .map(upload => {
        status = if upload.is_finished() { "finished" } else { "unfinished" }
        "{upload.id} {status} {upload.bytes().size}"
      })
      .sorted()

  expect ask("USAGE") == "OK {@uploads.size} {@stored_bytes()}"
  for upload in @uploads { expect_holds(upload.id, upload.bytes()) }
}

// ## What callers do, to both the server and the list

fn Plain.remove(edit self, pick: u8) {
  if @uploads.is_empty() { return }
  index = @uploads.size - 1 - pick % @uploads.size
  reply = ask("REMOVE {@uploads[index].id}")
  if @uploads[index].is_finished() {
    expect reply == "ERR finished"
  } else {
    stored_before = @stored_bytes()
    @uploads.remove(index)
    expect reply == "OK {stored_before - @stored_bytes()}"
  }
}

// Returns the longest beginning of `file` that was held all through the events, and how many of
// them cut the match short.
fn Plain.interrupt(edit self, events: [Event], file: Str) -> (Size, Int) {
  var always_held = longest_shared(file, @held()), cuts = 0
  for event in events {
    held_before = longest_shared(file, @held())
    match event {
      :upload(attempt) => @upload(Step { attempt, meanwhile: [], before_message: 0 })
      :remove(pick) => @remove(pick)
    }

    held = longest_shared(file, @held())
    if held < held_before { cuts += 1 }
    always_held = min(always_held, held)
  }

  (always_held, cuts)
}

// Answers the questions, and returns the upload if it has begun and needs more bytes.
fn Plain.begin(edit self, caller: Str, step: Step) -> PlainUpload? {
  division = if @has_headers { step.attempt.division } else { Division.bare }
  header = division.header
  file = "{division.start}{step.attempt.file.contents()}"
  body = file[header.size..]
  claimed: Text = if step.attempt.answers is :of_another(place) {
    spoiled(body, place)
  } else {
    body
  }

  is_garbled = step.attempt.answers is :garbled
  has_the_file = "{header}{claimed}" == file
  first_copy = copy @uploads.first_where(upload => upload.file == file and upload.is_finished())

  var reply = announce(caller, body, header: header, announced: file)
  var questions = 0, cuts = 0
  var always_held = longest_shared(claimed, @held()), longest_true_answer = 0
  while reply.starts_with("ASK ") {
    if questions == step.before_message {
      (always_held, cuts) = @interrupt(step.meanwhile, claimed)
    }

    var line = "SUMS"
    for index, word in reply.words().list()[1..] {
      length = word.to_int() else panic("a question lists numbers")
      is_false = is_garbled and index % 3 == 1
      if not is_false { longest_true_answer = max(longest_true_answer, length) }
      line.add(" {codec.hex(sha256.sha256(claimed[..if is_false { length - 1 } else { length }]))}")
    }

    reply = say(caller, line)
    questions += 1
  }

  expect is_garbled or questions <= 3 * (1 + cuts)
  if first_copy is some(first) and first.header.size != header.size {
    is_known = has_the_file and longest_true_answer == body.size
    expect reply
      == if is_known { "SEND {first.id} {file.size}\nDONE {first.id}" } else { "ERR mismatch" }
    if is_known
        and @uploads.any(
          upload => upload.header == header and upload.held == body and upload.file == file
        ) {
      @clear_earlier_tries(body)
    }

    return none
  }

  if reply == "ERR mismatch" {
    expect not has_the_file and longest_shared(claimed, @held()) == body.size
    return none
  }

  Invitation { id, offset } = Invitation.parse(reply)
  matched = offset - header.size
  expect 0 <= matched <= min(longest_true_answer, longest_shared(claimed, @held()))
  expect is_garbled or matched >= always_held

  begun = PlainUpload { id, file, header, held: claimed[..matched] }
  expect @add(begun) == id
  expect reply.ends_with("\nDONE {id}") == begun.is_finished()
  if begun.is_finished() { none } else { begun }
}

fn Plain.send_bytes(edit self, caller: Str, begun: PlainUpload, attempt: Try) {
  offset = begun.held.size
  end = attempt.stops.offset.clamp(offset, begun.body().size)
  bytes = copy spoiled(begun.body(), attempt.spoils)[offset..end]
  held = "{begun.held}{bytes}"
  is_silent = attempt.ending is :falls_silent
  reply = if is_silent { send(caller, bytes) } else { send_and_hang_up(caller, bytes) }

  index = @uploads.find_where(upload => upload.id == begun.id) else {
    is_told = end == begun.body().size or (is_silent and not bytes.is_empty())
    expect reply == if is_told { "ERR gone\n" } else { "" }
    return
  }

  if end < begun.body().size {
    expect reply == ""
    @uploads[index].held = held
  } else if "{begun.header}{held}" == begun.file {
    @uploads.remove(index)
    id = @add(PlainUpload { ..begun, held })
    expect reply == "DONE {id}\n"
  } else {
    expect reply == "ERR mismatch\n"
  }
}

fn Plain.upload(edit self, step: Step) {
  @caller_count += 1
  caller = "caller {@caller_count}"
  begun = @begin(caller, step) else return
  if step.before_message == 3 { _ = @interrupt(step.meanwhile, begun.body()) }
  @send_bytes(caller, begun, step.attempt)
}

// None of these has anything to store, so the list's answers hold whether or not there's room.
fn Plain.resend_finished_files(edit self) {
  for file in File.all {
    for division in Division.all {
      contents = "{division.start}{file.contents()}"
      if not @uploads.any(upload => upload.file == contents and upload.is_finished()) { continue }
      attempt = Try {
        file,
        division,
        answers: :truthful,
        spoils: none,
        stops: :nowhere,
        ending: :hangs_up,
      }

      @upload(Step { attempt, meanwhile: [], before_message: 0 })
    }
  }
}

test "the server agrees with a plain list, whatever its callers do" (steps: Steps) {
  with_server(() => {
    var plain = Plain { has_headers: each(false, true) }
    for step in steps {
      plain.upload(step)
      plain.expect_same_as_server()
    }

    power_loss()
    start([])
    plain.expect_same_as_server()

    run_out_of_room()
    plain.resend_finished_files()
    plain.expect_same_as_server()
  })
}
