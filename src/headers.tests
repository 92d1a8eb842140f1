// Uploads that are divided into a header and a body, through the real server.
import tasks
import server/scenarios { main_host, power_loss, start, wait }
import /share/beginning { Beginning }
import ./callers {
  Invitation, announce_headed, answer, answer_all, ask, begin, begin_headed, expect_holds, say,
  send, send_and_hang_up, sign_in, statuses, upload_headed, with_server,
}
import ./samples { noise }

with scenarios

test "bodies are shared whatever their headers, and a removal frees its own header" {
  with_server(() => {
    first = upload_headed("AAAA", "0123456789", 6)
    expect first.offset == 4
    expect ask("LIST")
      .starts_with("OK 1\n{first.id} unfinished 10 {Beginning.of("AAAA0123456789").words()} ")
    expect_holds(first.id, "AAAA012345")

    second = upload_headed("BB", "0123xy", 6)
    expect second.offset == 6
    expect ask("USAGE") == "OK 2 14"
    expect ask("REMOVE {first.id}") == "OK 6"
    expect ask("USAGE") == "OK 1 8"
    expect_holds(second.id, "BB0123xy")
    expect begin("a", "0123z").offset == 4
  })
}

test "a spoiled header finishes nothing, and replaces no true try" {
  with_server(() => {
    first = upload_headed("AAAA", "0123456789", 6).id
    question = announce_headed("spoiled", "AAAA0123456789", "AAAX")
    spoiled = Invitation.parse(answer_all("spoiled", question, "0123456789"))
    expect spoiled.offset == 10
    expect_holds(first, "AAAA012345")
    expect send("spoiled", "6789") == "ERR mismatch\n"

    expect upload_headed("AAAA", "0123456789", 10).offset == 10
    expect ask("GET {first}") == "ERR missing"
    expect statuses() == ["unfinished 10", "finished 14"]
    expect_holds(spoiled.id, "AAAX012345")
    expect ask("USAGE") == "OK 2 18"

    expect answer_all("c", announce_headed("c", "CC0123456789", "CX"), "0123456789")
      == "ERR mismatch"
    expect ask("USAGE") == "OK 2 18"
  })
}

test "a try that was divided differently isn't replaced" {
  with_server(() => {
    _ = upload_headed("AA", "AA0123456789", 0)
    _ = upload_headed("", "AAAA0123456789", 0)
    _ = upload_headed("AAAA", "0123456789", 10)
    expect statuses() == ["unfinished 2", "unfinished 0", "finished 14"]
  })
}

test "a header that's too long is refused, and one that's cut off adds nothing" {
  with_server(() => {
    checksum = "ab".repeat(32)
    for lengths in ["15 14", "262145 300000", "-1 14", "14"] {
      expect ask("HEADED {lengths} {checksum}") == "ERR bad"
    }

    sign_in("a")
    expect say("a", "HEADED 4 14 {checksum}") == ""
    expect ask("USAGE") == "OK 0 0"
    expect send_and_hang_up("a", "AA") == ""
    expect ask("USAGE") == "OK 0 0"
  })
}

test "a header can be empty, the whole file or the longest allowed, and survives a power cut" {
  with_server(() => {
    header = noise(1, each(0, 1, 262_144))
    body = noise(2, each(0, 300_000))
    Invitation { id, offset } = begin_headed("a", header, body)
    expect offset == header.size
    if not body.is_empty() { expect send("a", body) == "DONE {id}\n" }
    power_loss()
    start([])

    expect_holds(id, header + body)
    expect begin_headed("b", header, body) == Invitation { id, offset: header.size + body.size }
    expect ask("USAGE") == "OK 1 {header.size + body.size}"
  })
}

test "a divided upload keeps its label" {
  with_server(() => {
    sign_in("a")
    _ = send("a", "HEADED 2 2 {Beginning.of("AA").words().cut(' ').1 else ""} market day.wav\nAA")
    expect ask("LIST").ends_with("Z market day.wav")
  })
}

test "a removal during the questions leaves the longest body that's still held" {
  with_server(() => {
    sound = noise(1, 2_100_000)
    _ = upload_headed("1".repeat(44), sound[..1_600_000], 1_600_000)
    abandoned = upload_headed("A".repeat(44), sound[..2_000_000], 1_800_000).id

    header = "B".repeat(44)
    var reply = announce_headed("b", concat([header, sound]), header), questions = 0
    while reply.starts_with("ASK ") {
      questions += 1
      if questions == 2 { expect ask("REMOVE {abandoned}") == "OK 200044" }
      reply = answer("b", reply, sound)
    }

    Invitation { id, offset } = Invitation.parse(reply)
    expect offset == 1_600_044 and questions <= 12
    expect send("b", sound[1_600_000..]) == "DONE {id}\n"
    expect_holds(id, concat([header, sound]))
  })
}

// ## Files that are already finished

test "a finished file is recognized wherever it's divided" {
  with_server(() => {
    file = noise(1, 600_000)
    stored_at = each(0, 44, 262_144)
    id = upload_headed(file[..stored_at], file[stored_at..], file.size - stored_at).id

    for at in [0, 1, 44, 45, 262_143, 262_144] {
      question = announce_headed("{at}", file, file[..at])
      expect answer_all("{at}", question, file[at..]) == "SEND {id} 600000\nDONE {id}"
    }

    expect ask("USAGE") == "OK 1 600000"
  })
}

test "a finished file is recognized if it's all header, in either copy" {
  with_server(() => {
    (stored_at, at) = each((0, 4), (4, 0), (2, 4), (4, 2))
    id = upload_headed("RIFF"[..stored_at], "RIFF"[stored_at..], 4 - stored_at).id
    expect begin_headed("a", "RIFF"[..at], "RIFF"[at..]) == Invitation { id, offset: 4 }
    expect ask("USAGE") == "OK 1 4"
  })
}

test "a finished file's checksum isn't enough, without its header and its body" {
  with_server(() => {
    _ = upload_headed("AAAA", "0123456789", 10)
    (header, body) = each(
      ("AX", "AA0123456789"),
      ("AAAA0X", "23456789"),
      ("AA", "AA012345678X"),
      ("", "XAAA0123456789"),
    )
    expect answer_all("a", announce_headed("a", "AAAA0123456789", header), body) == "ERR mismatch"
    expect ask("USAGE") == "OK 1 14"
  })
}

test "of two copies that were sent at once, later callers get the one that finished first" {
  with_server(() => {
    file = "AAAA0123456789"
    var copies = [2, 4].map(at => (at, begin_headed("at {at}", file[..at], file[at..]).id))
    if each(false, true) { copies.reverse() }
    for (at, id) in copies { expect send("at {at}", file[at..]) == "DONE {id}\n" }

    first = Invitation { id: copies[0].1, offset: 14 }
    for at in [0, 2, 4] { expect begin_headed("{at}", file[..at], file[at..]) == first }
    for (_, id) in copies { expect_holds(id, file) }
  })
}

// ## Races and faults

test "callers whose match is removed as it's checked each resume after what's left, or all of it" {
  with_server(() => {
    sound = noise(1, 60)
    _ = upload_headed("kept", sound[..10], 10)

    // Each pause ends a piece, and the match is checked a piece at a time.
    abandoned = begin_headed("abandoner", "AAAA", sound).id
    for at in 10..50 by 5 { _ = send("abandoner", sound[at..at + 5]) }

    headers: List<Text> = ["BB", "CCC"]
    questions = headers.map(header => announce_headed(header, concat([header, sound]), header))
    sign_in("remover")
    (replies, _) = simulate(
      only: [],
      () => tasks.all(
        () => tasks.map_index(2, index => answer_all(headers[index], questions[index], sound)),
        () => say("remover", "REMOVE {abandoned}"),
      ),
    )

    for index, header in headers {
      Invitation { id, offset } = Invitation.parse(replies[index])
      expect offset - header.size is 10 | 50
      expect send(header, sound[offset - header.size..]) == "DONE {id}\n"
      expect_holds(id, concat([header, sound]))
    }

    expect ask("USAGE") == "OK 3 69"
  })
}

test "whatever fails, a rewritten recording can be resumed, and the first keeps its header" {
  with_server(() => {
    first = upload_headed("AAAA", "0123", 4).id
    question = announce_headed("a", "BB0123xy", "BB")
    reply = simulate(() => {
      invitation = answer("a", question, "0123xy")
      if invitation.starts_with("SEND ") { send("a", "xy") } else { invitation }
    })

    // If the connection was reset, a slow disk may still be saving the bytes.
    wait(10s)
    Invitation { id, offset } = upload_headed("BB", "0123xy", 6)
    expect offset == 8 or (offset == 6 and not reply.starts_with("DONE "))

    power_loss()
    start([])
    expect_holds(first, "AAAA0123")
    expect_holds(id, "BB0123xy")
    expect ask("USAGE") == "OK 2 12"
  })
}

test "an upload and its header can be removed when the disk is full" {
  with_server(() => {
    id = upload_headed(noise(1, 262_144), noise(2, 600_000), 500_000).id
    main_host().edit_disk(disk => { disk.free_bytes = 0 })
    expect announce_headed("a", "AAAA", "AAAA") == "ERR full"
    expect ask("REMOVE {id}") == "OK 762144"
    expect ask("USAGE") == "OK 0 0"
  })
}
