// The tries that an extended recording leaves, through the real server.
import tasks
import server/scenarios { power_loss, start, wait }
import ./callers {
  Invitation, ask, begin, expect_holds, finish_two_copies, leave_short_try, offer, say, send,
  send_and_hang_up, sign_in, statuses, upload, upload_part, with_server,
}
import ./samples { noise }

with scenarios

test "an extended file clears its shorter try, which stays gone" {
  with_server(() => {
    shorter = upload_part("0123456789", 6).id
    Invitation { id, offset } = upload("0123456789ab")
    expect offset == 6
    power_loss()
    start([])

    expect ask("USAGE") == "OK 1 12"
    expect ask("GET {shorter}") == "ERR missing" and ask("REMOVE {shorter}") == "ERR missing"
    expect_holds(id, "0123456789ab")
  })
}

test "a try is cleared wherever in a piece its body would have ended, and whatever its header" {
  with_server(() => {
    sound = noise(1, 600_000)
    header: Str = each("", "AAAA")
    for length in [1, 262_143, 262_144, 262_145, 524_288, 599_999] {
      _ = upload_part(sound[..length], 0, header: header)
    }

    id = upload(sound, header: "BB").id
    expect ask("USAGE") == "OK 1 600002"
    expect_holds(id, concat(["BB", sound]))
  })
}

test "a finished upload, a spoiled try and a longer one aren't cleared" {
  with_server(() => {
    _ = upload("012", header: "AA")
    expect begin("spoiled", "0123456789", header: "BB").offset == 5
    expect send_and_hang_up("spoiled", "34X") == ""
    expect upload_part("0123456789abcdef", 8, header: "CC").offset == 7
    expect upload("0123456789ab", header: "DD").offset == 10

    expect statuses() == ["finished 5", "unfinished 8", "unfinished 10", "finished 14"]
    expect ask("USAGE") == "OK 4 21"
  })
}

test "a try with a body of the same length and another header isn't cleared" {
  with_server(() => {
    _ = upload_part("0123456789", 6, header: "AA")
    _ = upload("0123456789", header: "BBBB")
    expect statuses() == ["unfinished 8", "finished 14"]
  })
}

test "a connection that's still sending a cleared try is refused" {
  with_server(() => {
    _ = begin("first", "0123456789", header: "AAAA")
    expect send("first", "012345") == ""
    expect upload("0123456789ab", header: "BB").offset == 8
    expect send("first", "6789") == "ERR gone\n"
    expect ask("USAGE") == "OK 1 14"
  })
}

test "a shorter recording that has only sent the same silence, or nothing, carries on" {
  with_server(() => {
    (header, sent) = (each("", "AAAA"), each(0, 3))
    id = begin("song", "....song", header: header).id
    expect send("song", "....song"[..sent]) == ""
    _ = upload("....harvest", header: header)

    expect send("song", "....song"[sent..]) == "DONE {id}\n"
    expect_holds(id, "{header}....song")
  })
}

test "an upload that breaks off or has the wrong checksum clears nothing" {
  with_server(() => {
    shorter = upload_part("0123456789", 6, header: "AAAA").id
    _ = upload_part("0123456789ab", 11, header: "BB")
    expect begin("body", "0123456789ab", header: "BB").offset == 13
    expect send("body", "X") == "ERR mismatch\n"
    expect offer("header", "0123456789a", header: "CX", announced: "CC0123456789a")
      == "ERR mismatch"
    expect_holds(shorter, "AAAA012345")
  })
}

test "sending a finished file again clears its tries, unless it's divided differently" {
  with_server(() => {
    id = upload("0123456789ab", header: "BB").id
    _ = leave_short_try("0123456789", 6, header: "AAAA", matched: 6)
    power_loss()
    start([])
    expect begin("undivided", "BB0123456789ab") == Invitation { id, offset: 14 }
    expect ask("USAGE") == "OK 2 18"

    expect begin("as before", "0123456789ab", header: "BB") == Invitation { id, offset: 14 }
    expect ask("USAGE") == "OK 1 14"
  })
}

test "a file's tries are cleared by sending the later of two copies that were divided differently" {
  with_server(() => {
    first = finish_two_copies()
    _ = leave_short_try("0123456789", 6, header: "AAAA", matched: 6)

    expect offer("liar", "0123456789aX", header: "BB", announced: "BB0123456789ab")
      == "ERR mismatch"
    expect ask("USAGE") == "OK 3 32"

    expect begin("again", "0123456789ab", header: "BB") == Invitation { id: first, offset: 14 }
    expect ask("USAGE") == "OK 2 28"
  })
}

// ## Races and faults

test "a try that's being sent as it's cleared either finishes and stays, or is gone" {
  with_server(() => {
    shorter = begin("shorter", "0123456789", header: "AAAA").id
    expect send("shorter", "012345") == ""
    longer = begin("longer", "0123456789ab", header: "BB").id
    lag = each(0ms, 1ms, 100ms)
    (shorter_reply, longer_reply) = simulate(
      only: [],
      () => tasks.all(
        () => {
          _ = tasks.sleep(lag)
          send("shorter", "6789")
        },
        () => send("longer", "6789ab"),
      ),
    )

    expect longer_reply == "DONE {longer}\n"
    expect_holds(longer, "BB0123456789ab")
    if shorter_reply == "DONE {shorter}\n" {
      expect_holds(shorter, "AAAA0123456789")
      expect ask("USAGE") == "OK 2 18"
    } else {
      expect shorter_reply == "ERR gone\n" and ask("USAGE") == "OK 1 14"
    }
  })
}

test "two callers can clear a try while a third removes it" {
  with_server(() => {
    shorter = upload_part("0123456789", 6, header: "AAAA").id
    headers: List<Text> = ["BB", "CCC"]
    ids = headers.map(header => begin(header, "0123456789ab", header: header).id)
    sign_in("remover")
    (replies, _) = simulate(
      only: [],
      () => tasks.all(
        () => tasks.map(headers, header => send(header, "6789ab")),
        () => say("remover", "REMOVE {shorter}"),
      ),
    )

    for index, header in headers {
      expect replies[index] == "DONE {ids[index]}\n"
      expect_holds(ids[index], "{header}0123456789ab")
    }

    expect ask("USAGE") == "OK 2 17"
  })
}

test "whatever fails, a try is gone after DONE, and never before the longer file is finished" {
  with_server(() => {
    shorter = upload_part("0123456789", 6, header: "AAAA").id
    longer = begin("a", "0123456789ab", header: "BB").id
    reply = simulate(() => send("a", "6789ab"))

    // If the connection was reset, a slow disk may still be saving the bytes.
    wait(10s)
    power_loss()
    start([])
    if ask("GET {shorter}") == "ERR missing" {
      expect_holds(longer, "BB0123456789ab")
    } else {
      expect not reply.starts_with("DONE ")
      expect_holds(shorter, "AAAA012345")
    }

    id = upload("0123456789ab", header: "BB", may_be_held: true).id
    expect_holds(id, "BB0123456789ab")
    expect ask("USAGE") == "OK 1 14"
  })
}
