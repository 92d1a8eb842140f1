// The tries that an extended recording leaves, through the real server.
import tasks
import server/scenarios { main_host, power_loss, start, wait }
import ./callers {
  Invitation, announce_headed, answer_all, ask, begin, begin_headed, expect_holds, say, send,
  sign_in, send_and_hang_up, statuses, upload, upload_headed, upload_part, with_server,
}
import ./samples { noise }

with scenarios

test "an extended file clears its shorter try, which stays gone" {
  with_server(() => {
    shorter = upload_part("0123456789", 6).id
    Invitation { id, offset } = upload("0123456789ab")
    expect offset == 6
    power_loss()
    start([])

    expect ask("USAGE") == "OK 1 12"
    expect ask("GET {shorter}") == "ERR missing" and ask("REMOVE {shorter}") == "ERR missing"
    expect_holds(id, "0123456789ab")
  })
}

test "a try is cleared wherever in a piece its body would have ended, and whatever its header" {
  with_server(() => {
    sound = noise(1, 600_000)
    header: Str = each("", "AAAA")
    for length in [1, 262_143, 262_144, 262_145, 524_288, 599_999] {
      _ = upload_headed(header, sound[..length], 0)
    }

    id = upload_headed("BB", sound, 600_000).id
    expect ask("USAGE") == "OK 1 600002"
    expect_holds(id, concat(["BB", sound]))
  })
}

test "a finished upload, a spoiled try and a longer one aren't cleared" {
  with_server(() => {
    _ = upload_headed("AA", "012", 3)
    expect begin_headed("spoiled", "BB", "0123456789").offset == 5
    expect send_and_hang_up("spoiled", "34X") == ""
    expect upload_headed("CC", "0123456789abcdef", 8).offset == 7
    expect upload_headed("DD", "0123456789ab", 12).offset == 10

    expect statuses() == ["finished 5", "unfinished 8", "unfinished 10", "finished 14"]
    expect ask("USAGE") == "OK 4 21"
  })
}

test "a try with a body of the same length and another header isn't cleared" {
  with_server(() => {
    _ = upload_headed("AA", "0123456789", 6)
    _ = upload_headed("BBBB", "0123456789", 10)
    expect statuses() == ["unfinished 8", "finished 14"]
  })
}

test "a connection that's still sending a cleared try is refused" {
  with_server(() => {
    _ = begin_headed("first", "AAAA", "0123456789")
    expect send("first", "012345") == ""
    expect upload_headed("BB", "0123456789ab", 12).offset == 8
    expect send("first", "6789") == "ERR gone\n"
    expect ask("USAGE") == "OK 1 14"
  })
}

test "a shorter recording that has only sent the same silence, or nothing, carries on" {
  with_server(() => {
    (header, sent) = (each("", "AAAA"), each(0, 3))
    id = begin_headed("song", header, "....song").id
    expect send("song", "....song"[..sent]) == ""
    _ = upload_headed(header, "....harvest", 11)

    expect send("song", "....song"[sent..]) == "DONE {id}\n"
    expect_holds(id, "{header}....song")
  })
}

test "an upload that breaks off or has the wrong checksum clears nothing" {
  with_server(() => {
    shorter = upload_headed("AAAA", "0123456789", 6).id
    _ = upload_headed("BB", "0123456789ab", 11)
    expect begin_headed("body", "BB", "0123456789ab").offset == 13
    expect send("body", "X") == "ERR mismatch\n"
    expect answer_all("header", announce_headed("header", "CC0123456789a", "CX"), "0123456789a")
      == "ERR mismatch"
    expect_holds(shorter, "AAAA012345")
  })
}

// Leaves a try at "0123456789" whose answers made it resume early, although all of that is held.
fn leave_try(header: Str) {
  question = announce_headed("late", "{header}0123456789", header)
  expect Invitation.parse(answer_all("late", question, "012345????")).offset == header.size + 6
  expect send_and_hang_up("late", "") == ""
}

test "sending a finished file again clears its tries, unless it's divided differently" {
  with_server(() => {
    id = upload_headed("BB", "0123456789ab", 12).id
    leave_try("AAAA")
    power_loss()
    start([])
    expect begin("undivided", "BB0123456789ab") == Invitation { id, offset: 14 }
    expect ask("USAGE") == "OK 2 18"

    expect begin_headed("as before", "BB", "0123456789ab") == Invitation { id, offset: 14 }
    expect ask("USAGE") == "OK 1 14"
  })
}

// Returns the id of the first, which is undivided.
fn finish_two_copies() -> Text {
  first = begin("first", "BB0123456789ab").id
  second = begin_headed("second", "BB", "0123456789ab").id
  expect send("first", "BB0123456789ab") == "DONE {first}\n"
  expect send("second", "0123456789ab") == "DONE {second}\n"
  first
}

test "a file's tries are cleared by sending the later of two copies that were divided differently" {
  with_server(() => {
    first = finish_two_copies()
    leave_try("AAAA")

    question = announce_headed("liar", "BB0123456789ab", "BB")
    expect answer_all("liar", question, "0123456789aX") == "ERR mismatch"
    expect ask("USAGE") == "OK 3 32"

    expect begin_headed("again", "BB", "0123456789ab") == Invitation { id: first, offset: 14 }
    expect ask("USAGE") == "OK 2 28"
  })
}

// ## Races and faults

test "a try that's being sent as it's cleared either finishes and stays, or is gone" {
  with_server(() => {
    shorter = begin_headed("shorter", "AAAA", "0123456789").id
    expect send("shorter", "012345") == ""
    longer = begin_headed("longer", "BB", "0123456789ab").id
    lag = each(0ms, 1ms, 100ms)
    (shorter_reply, longer_reply) = simulate(
      only: [],
      () => tasks.all(
        () => {
          _ = tasks.sleep(lag)
          send("shorter", "6789")
        },
        () => send("longer", "6789ab"),
      ),
    )

    expect longer_reply == "DONE {longer}\n"
    expect_holds(longer, "BB0123456789ab")
    if shorter_reply == "DONE {shorter}\n" {
      expect_holds(shorter, "AAAA0123456789")
      expect ask("USAGE") == "OK 2 18"
    } else {
      expect shorter_reply == "ERR gone\n" and ask("USAGE") == "OK 1 14"
    }
  })
}

test "two callers can clear a try while a third removes it" {
  with_server(() => {
    shorter = upload_headed("AAAA", "0123456789", 6).id
    headers: List<Text> = ["BB", "CCC"]
    ids = headers.map(header => begin_headed(header, header, "0123456789ab").id)
    sign_in("remover")
    (replies, _) = simulate(
      only: [],
      () => tasks.all(
        () => tasks.map(headers, header => send(header, "6789ab")),
        () => say("remover", "REMOVE {shorter}"),
      ),
    )

    for index, header in headers {
      expect replies[index] == "DONE {ids[index]}\n"
      expect_holds(ids[index], "{header}0123456789ab")
    }

    expect ask("USAGE") == "OK 2 17"
  })
}

test "whatever fails, a try is gone after DONE, and never before the longer file is finished" {
  with_server(() => {
    shorter = upload_headed("AAAA", "0123456789", 6).id
    longer = begin_headed("a", "BB", "0123456789ab").id
    reply = simulate(() => send("a", "6789ab"))

    // If the connection was reset, a slow disk may still be saving the bytes.
    wait(10s)
    power_loss()
    start([])
    if ask("GET {shorter}") == "ERR missing" {
      expect_holds(longer, "BB0123456789ab")
    } else {
      expect not reply.starts_with("DONE ")
      expect_holds(shorter, "AAAA012345")
    }

    id = upload_headed("BB", "0123456789ab", 12).id
    expect_holds(id, "BB0123456789ab")
    expect ask("USAGE") == "OK 1 14"
  })
}

test "a try can be cleared when the disk is full" {
  with_server(() => {
    id = finish_two_copies()
    leave_try("AAAA")
    main_host().edit_disk(disk => { disk.free_bytes = 0 })
    expect announce_headed("new", "CC", "CC") == "ERR full"

    question = announce_headed("again", "BB0123456789ab", "BB")
    expect answer_all("again", question, "0123456789ab") == "SEND {id} 14\nDONE {id}"
    expect ask("USAGE") == "OK 2 28"
  })
}
