// These tests run the real server on a simulated network, disk and clock.
import net
import server/scenarios { checkpoint, close, power_loss, send_sigterm, start, wait, write_bytes }
import /share/beginning { Beginning }
import ./callers {
  Invitation, announce, answer, answer_all, ask, begin, expect_holds, offer, say, second_token,
  send, send_and_hang_up, sign_in, statuses, token, upload, upload_part, with_server,
}

with scenarios

// ## Connections

test "a new server lists no uploads" {
  with_server(() => {
    sign_in("a")
    expect say("a", "LIST") == "OK 0"
  })
}

test "nothing is answered without the right token" {
  with_server(() => {
    id: Text = if each(false, true) { upload("RIFF....market").id } else { "0".repeat(32) }
    announcement = "UPLOAD {Beginning.of("RIFF....market").words()}"
    first_line: Text = each(
      "LIST",
      "AUTH wrong",
      "AUTH ",
      "",
      "AUTH {token[..10]}",
      "USAGE",
      "GET {id}",
      announcement,
    )
    reply = write_bytes("stranger", "{first_line}\nLIST\n", 10s)
    expect reply.bytes() == "ERR denied\n"
    expect reply.is_closed()
  })
}

test "a line that isn't a command closes the connection" {
  with_server(() => {
    sign_in("a")
    line: Text = each("HELLO", "", "LIST a b", "x".repeat(9_000))
    reply = write_bytes("a", "{line}\nLIST\n", 10s)
    expect reply.bytes() == "ERR bad\n"
    expect reply.is_closed()
  })
}

test "commands can come in one write, and end in CR LF" {
  with_server(() => {
    expect send("a", "AUTH {token}\r\nUSAGE\r\nLIST\r\n") == "OK\nOK 0 0\nOK 0\n"
  })
}

test "a caller with another token can fetch and remove my try" {
  with_server(() => {
    id = upload_part("0123456789", 6).id
    expect say("other", "AUTH {second_token}") == "OK"
    expect say("other", "GET {id}") == "OK {Beginning.of("012345").words()}\n012345"
    expect say("other", "REMOVE {id}") == "OK 6"
    expect ask("USAGE") == "OK 0 0"
  })
}

test "a shutdown doesn't wait for an idle caller" {
  with_server(() => {
    sign_in("a")
    since = checkpoint()
    send_sigterm()
    expect since.exit_codes() == [0]
    expect checkpoint().at - since.at < 1000
  })
}

// ## Uploading

test "a finished upload is listed and read back, even after a power cut" {
  with_server(() => {
    file = "allillanchu ".repeat(50_000)
    id = upload(file, label: "Ñawpa   willakuy.wav").id
    power_loss()
    start([])

    expect_holds(id, file)
    listing = ask("LIST")
    expect listing.starts_with("OK 1\n{id} finished 600000 {Beginning.of(file).words()} 2027-")
    expect listing.ends_with("Z Ñawpa willakuy.wav")
    expect ask("LIST {id}") == "OK 0"
  })
}

test "uploads are listed in order, 500 at a time" {
  with_server(() => {
    ids = List.filled_by(501, number => upload(number.zero_pad(3)).id)
    page = ask("LIST")
    expect page.lines()[0] == "OK 500"
    expect page.lines()[1..].map(line => copy line.cut(' ').0) == ids[..500]
    expect ask("LIST {ids[499]}").lines() is ["OK 1", last] and last.starts_with("{ids[500]} ")
    expect ask("LIST {ids[500]}") == "OK 0"
    expect ask("USAGE") == "OK 501 558"
  })
}

test "an empty file is finished at once" {
  with_server(() => {
    expect ask("UPLOAD {beginning.empty().words()}").words().list() is ["SEND", _, "0", "DONE", _]
    expect statuses() == ["finished 0"]
  })
}

test "every byte that arrived is kept when a caller hangs up or falls silent" {
  with_server(() => {
    expect_holds(upload_part("RIFF....market", 10).id, "RIFF....ma")

    id = begin("silent", "fLaC....harvest").id
    expect send("silent", "fLaC..") == ""
    wait(2m)
    expect_holds(id, "fLaC..")
    expect statuses() == ["unfinished 10", "unfinished 6"]
  })
}

test "an upload carries on after each pause" {
  with_server(() => {
    id = begin("a", "RIFF....market").id
    expect ["RIFF", "....", "market"].map(bytes => send("a", bytes)) == ["", "", "DONE {id}\n"]
    expect_holds(id, "RIFF....market")
  })
}

test "a shutdown in the middle of an upload keeps every byte that arrived" {
  with_server(() => {
    file = "allillanchu ".repeat(50_000)
    _ = begin("a", file)
    expect write_bytes("a", file[..300_000], 100ms).bytes().is_empty()
    since = checkpoint()
    send_sigterm()
    expect since.exit_codes() == [0]

    start([])
    expect upload(file).offset == 300_000
  })
}

test "bytes that aren't the announced file don't finish it" {
  with_server(() => {
    _ = begin("a", "RIFF....market")
    expect send("a", "RIFF....marked") == "ERR mismatch\n"
    expect statuses() == ["unfinished 0"]
  })
}

test "a malformed upload and an unknown id are refused" {
  with_server(() => {
    checksum = "ab".repeat(32)
    expect ask("UPLOAD {1 << 36} {checksum}") == "ERR bad"
    expect ask("UPLOAD -1 {checksum}") == "ERR bad"
    expect ask("UPLOAD 1 {checksum}ab") == "ERR bad"
    expect ask("UPLOAD 1 {checksum} \u{1b}[2J") == "ERR bad"
    expect ask("UPLOAD 1 {checksum} {"x".repeat(1_025)}") == "ERR bad"
    expect ask("GET nothing") == "ERR missing"
  })
}

// ## Resuming

test "a renamed file resumes at the byte where it stopped" {
  with_server(() => {
    file = "allillanchu ".repeat(50_000)
    _ = upload_part(file, 300_001, label: "ZOOM0001.WAV")
    resumed = upload(file, label: "market.wav")

    expect resumed.offset == 300_001
    expect statuses() == ["finished 600000"]
    expect_holds(resumed.id, file)
  })
}

test "a file keeps the label that it was finished with" {
  with_server(() => {
    _ = upload_part("0123456789", 6, label: "ZOOM0001.WAV")
    Invitation { id, offset } = upload("0123456789", label: "market.wav")
    expect offset == 6
    expect begin("again", "0123456789", label: "copy.wav") == Invitation { id, offset: 10 }
    expect ask("LIST").lines() is ["OK 1", line] and line.ends_with("Z market.wav")
  })
}

test "an extended file sends only its new end, and the shorter one stays" {
  with_server(() => {
    short = upload("RIFF....market")
    long = upload("RIFF....market day")

    expect long.offset == 14
    expect_holds(short.id, "RIFF....market")
    expect_holds(long.id, "RIFF....market day")
  })
}

test "a file whose bytes are all held sends nothing, and is listed once" {
  with_server(() => {
    id = upload("RIFF....market").id
    expect offer("a", "RIFF....market") == "SEND {id} 14\nDONE {id}"
    expect begin("b", "RIFF....mark").offset == 12
    expect statuses() == ["finished 14", "finished 12"]
  })
}

test "a recording that stopped in the silence isn't taken for another with the same silence" {
  with_server(() => {
    market = upload_part("RIFF....market", 6, label: "same name.wav")
    harvest = upload("RIFF....harvest", label: "same name.wav")
    expect harvest.offset == 6
    expect_holds(market.id, "RIFF..")

    resumed = upload("RIFF....market")
    expect resumed.offset == 8
    expect statuses() == ["finished 15", "finished 14"]
    expect_holds(harvest.id, "RIFF....harvest")
    expect_holds(resumed.id, "RIFF....market")
  })
}

test "announcing another file's checksum does nothing to that file's upload" {
  with_server(() => {
    market = upload_part("RIFF....market", 10)
    _ = upload("RIFF....harves")
    reply = offer("liar", "RIFF....harv??", announced: "RIFF....market")
    expect Invitation.parse(reply).offset == 12
    expect send("liar", "??") == "ERR mismatch\n"
    expect offer("other", "RIFF....harves", announced: "RIFF....market") == "ERR mismatch"
    expect_holds(market.id, "RIFF....ma")
  })
}

test "a caller who comes back isn't disturbed by the connection that it left open" {
  with_server(() => {
    _ = begin("stale", "RIFF....market")
    id = begin("new", "RIFF....market").id
    expect send("stale", "RIFF....market") == "ERR gone\n"
    expect send("new", "RIFF....market") == "DONE {id}\n"
    expect statuses() == ["finished 14"]
  })
}

test "a caller whose link keeps dying without a word gets further each time" {
  with_server(() => {
    file = "allillanchu ".repeat(50_000)
    for arrived in [0, 200_000] {
      caller = "from {arrived}"
      expect begin(caller, file).offset == arrived
      expect send(caller, file[arrived..arrived + 200_000]) == ""
    }

    expect upload(file).offset == 400_000
  })
}

test "a true try is replaced, even if a spoiled one got further" {
  with_server(() => {
    file = "allillanchu ".repeat(50)
    spoiled = begin("spoiled", file).id
    expect send("spoiled", "{file[..10]}?{file[11..300]}") == ""
    close("spoiled")
    wait(1s)
    expect upload_part(file, 200).offset == 10
    expect upload_part("{file}extended", 400).offset == 200

    Invitation { id, offset } = begin("whole", file)
    expect offset == 400
    expect statuses() == ["unfinished 300", "unfinished 400", "unfinished 400"]
    expect send("whole", file[offset..]) == "DONE {id}\n"
    expect statuses() == ["unfinished 300", "unfinished 400", "finished 600"]
    expect_holds(spoiled, "{file[..10]}?{file[11..300]}")
  })
}

test "a try whose last bytes are saved during the next one's questions is replaced at the end" {
  with_server(() => {
    file = "allillanchu ".repeat(50)
    _ = begin("first", file)
    question = answer("second", announce("second", file), file)
    expect send_and_hang_up("first", file[..300]) == ""

    Invitation { id, offset } = Invitation.parse(answer_all("second", question, file))
    expect statuses() == ["unfinished 300", "unfinished 63"]
    expect send("second", file[offset..]) == "DONE {id}\n"
    expect statuses() == ["finished 600"]
  })
}

test "an answer needs one checksum for each length" {
  with_server(() => {
    expect announce("a", "ab") == "ASK 1 2"
    sum = "ab".repeat(32)
    line: Text = each("SUMS {sum}", "SUMS {sum} {sum} {sum}", "SUMS {sum} x", "LIST {sum} {sum}")
    expect say("a", line) == "ERR bad"
    expect statuses().is_empty()
  })
}

test "an answer that trickles in for over two minutes ends the connection" {
  with_server(() => {
    expect announce("a", "ab") == "ASK 1 2"
    closed = ["S", "U", "M"].map(letter => write_bytes("a", letter, 50s).is_closed())
    expect closed == [false, false, true]
  })
}

// ## Removing

test "removing an upload frees only the bytes that no other uses" {
  with_server(() => {
    silence = upload_part("RIFF....song", 6).id
    market = upload_part("RIFF....market", 11).id
    harvest = upload_part("RIFF....harvest", 12).id
    expect ask("USAGE") == "OK 3 15"

    expect ask("REMOVE {market}") == "OK 3"
    expect_holds(harvest, "RIFF....harv")
    expect ask("REMOVE {harvest}") == "OK 6"
    expect_holds(silence, "RIFF..")
    expect ask("REMOVE {silence}") == "OK 6"
    expect ask("REMOVE {silence}") == "ERR missing"
    expect ask("USAGE") == "OK 0 0"
  })
}

test "a finished upload can't be removed" {
  with_server(() => {
    id = upload("RIFF....market").id
    expect ask("REMOVE {id}") == "ERR finished"
    expect_holds(id, "RIFF....market")
  })
}

test "only the bytes that are removed during the questions have to be sent again" {
  with_server(() => {
    file = "RIFF{".".repeat(200)}market"
    _ = upload("RIFFharvest")
    abandoned = upload_part(file, 200).id
    question = answer("a", announce("a", file), file)
    expect question.starts_with("ASK 193 ")

    expect ask("REMOVE {abandoned}") == "OK 196"
    Invitation { id, offset } = Invitation.parse(answer_all("a", question, file))
    expect offset == 4
    expect send("a", file[4..]) == "DONE {id}\n"
    expect_holds(id, file)
  })
}

test "a removal before any one of the answers leaves the longest match that's still held" {
  with_server(() => {
    file = "allillanchu ".repeat(70_000)
    _ = upload("{file[..400_000]}harvest")
    abandoned = upload_part(file, 800_000).id
    var question = announce("a", file)
    for _ in 0..each(0..4) { question = answer("a", question, file) }

    expect ask("REMOVE {abandoned}") == "OK 400000"
    Invitation { id, offset } = Invitation.parse(answer_all("a", question, file))
    expect offset == 400_000
    expect send("a", file[offset..]) == "DONE {id}\n"
    expect_holds(id, file)
  })
}

test "an upload that's removed while it's being sent stays removed" {
  with_server(() => {
    id = begin("a", "RIFF....market").id
    expect ask("REMOVE {id}") == "OK 0"
    expect send("a", "RIFF....market") == "ERR gone\n"
    expect ask("USAGE") == "OK 0 0"
  })
}

test "a download whose bytes are removed is cut off, with nothing else in their place" {
  with_server(() => {
    file = "allillanchu ".repeat(100_000)
    id = upload_part(file, 1_100_000).id

    // The scene's own connections read all that comes, and this caller has to stop reading.
    socket = net.connect("127.0.0.1", 8090)
    var slow = listener.wrap_outgoing(socket.id(), 10s)
    slow.send("AUTH {token}\nGET {id}\n")
    expect slow.read_line(100) == "OK" and slow.read_line(100).starts_with("OK 1100000 ")
    expect ask("REMOVE {id}") == "OK 1100000"

    var received = List<u8>()
    loop {
      received.extend(slow.read_some(file.size) catch :aborted { break })
    }

    expect received.size < 1_100_000 and file.bytes.starts_with(received)
  })
}

// ## Races and faults

test "callers who branch from the same bytes while those are removed each get their own file back" {
  with_server(() => {
    files: List<Text> = ["RIFF....market", "RIFF....harvest", "RIFF..song"]
    abandoned = upload_part("RIFF....marriage", 11).id
    (ids, removal) = simulate(
      only: [],
      () => tasks.all(
        () => tasks.map(files, file => {
          Invitation { id, offset } = begin(file, file)
          expect send(file, file[offset..]) == "DONE {id}\n"
          id
        }),
        () => ask("REMOVE {abandoned}"),
      ),
    )

    expect removal.starts_with("OK ")
    for index, file in files { expect_holds(ids[index], file) }
    expect ask("USAGE") == "OK 3 25"
  })
}

test "two callers who send the same file at once leave one copy" {
  with_server(() => {
    file = "RIFF....market"
    replies = simulate(only: [], () => tasks.map(["a", "b"], caller => {
      offset = begin(caller, file).offset
      send(caller, file[offset..])
    }))

    expect replies.any(reply => reply.starts_with("DONE "))
    expect statuses() == ["finished 14"]
    expect ask("USAGE") == "OK 1 14"
  })
}

// These run many times, with a crash, a power cut or a failing disk at each write in turn.
test "whatever fails during an upload, it can be resumed, and its neighbor is unchanged" {
  with_server(() => {
    market = upload("RIFF....market").id
    file = "RIFF....harvest"
    question = announce("a", file)
    reply = simulate(() => {
      invitation = answer("a", question, file)
      if invitation.starts_with("SEND ") { send("a", "harvest") } else { invitation }
    })

    // If the connection was reset, a slow disk may still be saving the bytes.
    wait(10s)
    Invitation { id, offset } = begin("again", file)
    expect offset == 15 or (offset == 8 and not reply.starts_with("DONE "))
    if offset < file.size { expect send("again", file[offset..]) == "DONE {id}\n" }

    power_loss()
    start([])
    expect_holds(market, "RIFF....market")
    expect_holds(id, file)
    expect ask("USAGE") == "OK 2 21"
  })
}

test "whatever fails during a removal, no shared byte is lost and no other is left behind" {
  with_server(() => {
    market = upload("RIFF....market").id
    harvest = upload_part("RIFF....harvest", 12).id
    sign_in("a")
    reply = simulate(() => say("a", "REMOVE {harvest}"))

    // If the connection was reset, a slow disk may still be saving the removal.
    wait(10s)
    expect_holds(market, "RIFF....market")
    if ask("GET {harvest}") == "ERR missing" {
      expect ask("USAGE") == "OK 1 14"
    } else {
      expect reply != "OK 4" and ask("USAGE") == "OK 2 18"
      expect_holds(harvest, "RIFF....harv")
    }
  })
}
