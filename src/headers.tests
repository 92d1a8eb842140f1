// Uploads that are divided into a header and a body, through the real server.
import tasks
import server/scenarios { power_loss, start, wait }
import /share/beginning { Beginning }
import ./callers {
  Invitation, announce, answer, answer_all, ask, begin, expect_holds, offer, say, send,
  send_and_hang_up, sign_in, statuses, upload, upload_part, with_server,
}
import ./protocol
import ./samples { noise }

with scenarios

test "bodies are shared whatever their headers, and a removal frees its own header" {
  with_server(() => {
    first = upload_part("0123456789", 6, header: "AAAA")
    expect first.offset == 4
    expect ask("LIST")
      .starts_with("OK 1\n{first.id} unfinished 10 {Beginning.of("AAAA0123456789").words()} ")
    expect_holds(first.id, "AAAA012345")

    second = upload("0123xy", header: "BB")
    expect second.offset == 6
    expect ask("USAGE") == "OK 2 14"
    expect ask("REMOVE {first.id}") == "OK 6"
    expect ask("USAGE") == "OK 1 8"
    expect_holds(second.id, "BB0123xy")
    expect begin("a", "0123z").offset == 4
  })
}

test "a spoiled header finishes nothing, and replaces no true try" {
  with_server(() => {
    first = upload_part("0123456789", 6, header: "AAAA").id
    reply = offer("spoiled", "0123456789", header: "AAAX", announced: "AAAA0123456789")
    spoiled = Invitation.parse(reply)
    expect spoiled.offset == 10
    expect_holds(first, "AAAA012345")
    expect send("spoiled", "6789") == "ERR mismatch\n"

    expect upload("0123456789", header: "AAAA").offset == 10
    expect ask("GET {first}") == "ERR missing"
    expect statuses() == ["unfinished 10", "finished 14"]
    expect_holds(spoiled.id, "AAAX012345")
    expect ask("USAGE") == "OK 2 18"

    expect offer("c", "0123456789", header: "CX", announced: "CC0123456789") == "ERR mismatch"
    expect ask("USAGE") == "OK 2 18"
  })
}

test "a try that was divided differently isn't replaced" {
  with_server(() => {
    _ = upload_part("AA0123456789", 0, header: "AA")
    _ = upload_part("AAAA0123456789", 0)
    _ = upload("0123456789", header: "AAAA")
    expect statuses() == ["unfinished 2", "unfinished 0", "finished 14"]
  })
}

test "a header that's too long is refused, and one that's cut off adds nothing" {
  with_server(() => {
    checksum = "ab".repeat(32)
    for lengths in ["15 14", "262145 300000", "-1 14", "14"] {
      expect ask("HEADED {lengths} {checksum}") == "ERR bad"
    }

    sign_in("a")
    expect say("a", "HEADED 4 14 {checksum}") == ""
    expect ask("USAGE") == "OK 0 0"
    expect send_and_hang_up("a", "AA") == ""
    expect ask("USAGE") == "OK 0 0"
  })
}

test "a header can be empty, the whole file or the longest allowed, and survives a power cut" {
  with_server(() => {
    header = noise(1, each(0, 1, 262_144))
    body = noise(2, each(0, 300_000))
    Invitation { id, offset } = begin("a", body, header: header)
    expect offset == header.size
    if not body.is_empty() { expect send("a", body) == "DONE {id}\n" }
    power_loss()
    start([])

    expect_holds(id, header + body)
    expect begin("b", body, header: header) == Invitation { id, offset: header.size + body.size }
    expect ask("USAGE") == "OK 1 {header.size + body.size}"
  })
}

// The other tests say UPLOAD if they have no header, so this shows that it's the same command.
test "HEADED with a header of no bytes is UPLOAD" (file: Beginning) {
  rest = "{file.words()} {each("", "market day.wav")}"
  expect protocol.parse_command("HEADED 0 {rest}") is some(command)
    and protocol.parse_command("UPLOAD {rest}") == command
}

test "HEADED with a header of no bytes takes a whole file" {
  with_server(() => {
    sign_in("a")
    question = say("a", "HEADED 0 {Beginning.of("market").words()}")
    Invitation { id, offset } = Invitation.parse(answer_all("a", question, "market"))
    expect offset == 0 and send("a", "market") == "DONE {id}\n"
    expect_holds(id, "market")
  })
}

test "a divided upload keeps its label" {
  with_server(() => {
    _ = announce("a", "", header: "AA", label: "market day.wav")
    expect ask("LIST").ends_with("Z market day.wav")
  })
}

test "a removal during the questions leaves the longest body that's still held" {
  with_server(() => {
    sound = noise(1, 2_100_000)
    _ = upload(sound[..1_600_000], header: "1".repeat(44))
    abandoned = upload_part(sound[..2_000_000], 1_800_000, header: "A".repeat(44)).id

    header = "B".repeat(44)
    var reply = announce("b", sound, header: header), questions = 0
    while reply.starts_with("ASK ") {
      questions += 1
      if questions == 2 { expect ask("REMOVE {abandoned}") == "OK 200044" }
      reply = answer("b", reply, sound)
    }

    Invitation { id, offset } = Invitation.parse(reply)
    expect offset == 1_600_044 and questions <= 12
    expect send("b", sound[1_600_000..]) == "DONE {id}\n"
    expect_holds(id, concat([header, sound]))
  })
}

// ## Files that are already finished

test "a finished file is recognized wherever it's divided" {
  with_server(() => {
    file = noise(1, 600_000)
    stored_at = each(0, 44, 262_144)
    id = upload(file[stored_at..], header: file[..stored_at]).id

    for at in [0, 1, 44, 45, 262_143, 262_144] {
      expect offer("{at}", file[at..], header: file[..at]) == "SEND {id} 600000\nDONE {id}"
    }

    expect ask("USAGE") == "OK 1 600000"
  })
}

test "a finished file is recognized if it's all header, in either copy" {
  with_server(() => {
    (stored_at, at) = each((0, 4), (4, 0), (2, 4), (4, 2))
    id = upload("RIFF"[stored_at..], header: "RIFF"[..stored_at], may_be_held: stored_at == 4).id
    expect begin("a", "RIFF"[at..], header: "RIFF"[..at]) == Invitation { id, offset: 4 }
    expect ask("USAGE") == "OK 1 4"
  })
}

test "a finished file's checksum isn't enough, without its header and its body" {
  with_server(() => {
    _ = upload("0123456789", header: "AAAA")
    (header, body) = each(
      ("AX", "AA0123456789"),
      ("AAAA0X", "23456789"),
      ("AA", "AA012345678X"),
      ("", "XAAA0123456789"),
    )
    expect offer("a", body, header: header, announced: "AAAA0123456789") == "ERR mismatch"
    expect ask("USAGE") == "OK 1 14"
  })
}

test "of two copies that were sent at once, later callers get the one that finished first" {
  with_server(() => {
    file = "AAAA0123456789"
    var copies = [2, 4].map(at => (at, begin("at {at}", file[at..], header: file[..at]).id))
    if each(false, true) { copies.reverse() }
    for (at, id) in copies { expect send("at {at}", file[at..]) == "DONE {id}\n" }

    first = Invitation { id: copies[0].1, offset: 14 }
    for at in [0, 2, 4] {
      expect begin("{at}", file[at..], header: file[..at]) == first
    }

    for (_, id) in copies { expect_holds(id, file) }
  })
}

// ## Races and faults

test "callers whose match is removed as it's checked each resume after what's left, or all of it" {
  with_server(() => {
    sound = noise(1, 60)
    _ = upload(sound[..10], header: "kept")

    // Each pause ends a piece, and the match is checked a piece at a time.
    abandoned = begin("abandoner", sound, header: "AAAA").id
    for at in 10..50 by 5 { _ = send("abandoner", sound[at..at + 5]) }

    headers: List<Text> = ["BB", "CCC"]
    questions = headers.map(header => announce(header, sound, header: header))
    sign_in("remover")
    (replies, _) = simulate(
      only: [],
      () => tasks.all(
        () => tasks.map_index(2, index => answer_all(headers[index], questions[index], sound)),
        () => say("remover", "REMOVE {abandoned}"),
      ),
    )

    for index, header in headers {
      Invitation { id, offset } = Invitation.parse(replies[index])
      expect offset - header.size is 10 | 50
      expect send(header, sound[offset - header.size..]) == "DONE {id}\n"
      expect_holds(id, concat([header, sound]))
    }

    expect ask("USAGE") == "OK 3 69"
  })
}

test "whatever fails, a rewritten recording can be resumed, and the first keeps its header" {
  with_server(() => {
    first = upload("0123", header: "AAAA").id
    question = announce("a", "0123xy", header: "BB")
    reply = simulate(() => {
      invitation = answer("a", question, "0123xy")
      if invitation.starts_with("SEND ") { send("a", "xy") } else { invitation }
    })

    // If the connection was reset, a slow disk may still be saving the bytes.
    wait(10s)
    Invitation { id, offset } = upload("0123xy", header: "BB", may_be_held: true)
    expect offset == 8 or (offset == 6 and not reply.starts_with("DONE "))

    power_loss()
    start([])
    expect_holds(first, "AAAA0123")
    expect_holds(id, "BB0123xy")
    expect ask("USAGE") == "OK 2 12"
  })
}
