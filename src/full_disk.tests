// What callers are told when the server's disk has no room.
import tasks
import server/scenarios {
  checkpoint, count_files_containing, host, send_sigterm, set_disk_fault, start, wait, write_bytes,
}
import /share/beginning
import ./callers {
  Invitation, announce, ask, begin, expect_holds, finish_two_copies, leave_short_try, offer, send,
  statuses, upload, upload_part, with_server,
}
import ./clients { expect_sent, run_client }
import ./machine { restart, run_out_of_room, set_free_bytes }
import ./samples { noise, wav }

with scenarios

// ## Adding and removing

test "an upload that can't be saved isn't called done" {
  with_server(() => {
    _ = begin("a", "RIFF....market")
    set_disk_fault(:full)
    expect send("a", "RIFF....market") == "ERR full\n"
    expect statuses() == ["unfinished 0"]
  })
}

test "an upload can be removed when the disk is full" {
  with_server(() => {
    id = upload_part("allillanchu ".repeat(50_000), 500_000).id
    set_free_bytes(0)
    expect ask("UPLOAD {beginning.empty().words()}") == "ERR full"
    expect ask("REMOVE {id}") == "OK 500000"
  })
}

test "an upload and its header can be removed when the disk is full" {
  with_server(() => {
    id = upload_part(noise(2, 600_000), 500_000, header: noise(1, 262_144)).id
    run_out_of_room()
    expect ask("REMOVE {id}") == "OK 762144"
    expect ask("USAGE") == "OK 0 0"
  })
}

// ## Finished files

test "a finished file is confirmed when the disk is full, even if nothing at all can be written" {
  with_server(() => {
    header: Str = each("", "BB")
    id = upload("0123456789ab", header: header).id
    if each(true, false) { set_free_bytes(0) } else { set_disk_fault(:full) }
    expect announce("new", "", header: "CC") == "ERR full"

    file = "{header}0123456789ab"
    expect offer("again", "0123456789ab", header: header) == "SEND {id} {file.size}\nDONE {id}"
    expect ask("USAGE") == "OK 1 {file.size}"
    expect announce("newer", "", header: "CC") == "ERR full"
  })
}

test "a full disk lets a finished file's tries go, and takes no new one" {
  with_server(() => {
    id = upload("0123456789ab", header: "BB").id
    for file in ["BB0123456789ab", "BB0123456789"] {
      reply = offer(file, "012345??????", header: "BB", announced: file)
      expect Invitation.parse(reply).offset == 8
    }

    set_free_bytes(0)
    expect offer("liar", "0123????????", header: "BB", announced: "BB0123456789ab") == "ERR full"
    expect ask("USAGE") == "OK 3 18"

    expect offer("again", "0123456789ab", header: "BB") == "SEND {id} 14\nDONE {id}"
    expect ask("USAGE") == "OK 1 14"
  })
}

test "a try can be cleared when the disk is full" {
  with_server(() => {
    id = finish_two_copies()
    _ = leave_short_try("0123456789", 6, header: "AAAA", matched: 6)
    run_out_of_room()

    expect offer("again", "0123456789ab", header: "BB") == "SEND {id} 14\nDONE {id}"
    expect ask("USAGE") == "OK 2 28"
  })
}

test "a server with no room still says that it has a finished file" {
  set_time_limit(120s)
  with_server(() => {
    sound = noise(1, 21_000_000)
    files: List<(Text, List<u8>, Size)> = [
      ("a.wav", wav(sound), sound.size),
      ("notes", noise(2, 1_000_000), 1_000_000),
    ]
    ids = files.map(((name, file, _)) => expect_sent(name, file, 0))

    set_free_bytes(0)
    host("cafe").write_file("new", "allillanchu")
    expect run_client("cafe", "send new").stderr == "client: the server has no room\n"
    for index, (name, file, held) in files {
      expect run_client("cafe", "send {name}").stdout
        == "{ids[index]} finished: {held} bytes already held, {file.size - held} sent\n"
    }

    expect run_client("home", "usage").stdout == "2 uploads in 22000044 bytes\n"
    expect run_client("cafe", "send new").stderr == "client: the server has no room\n"
  })
}

// ## Giving room back

// Leaves little room on the disk, and sends a file that doesn't fit.
fn overfill_disk() {
  set_free_bytes(300_000)
  file = noise(3, 2_000_000)
  offset = begin("filler", file).offset
  expect send("filler", file[offset..]) == "ERR full\n"
}

test "even a small removal's room is given back, whether the disk fills before or after it" {
  set_time_limit(120s)
  with_server(() => {
    recording = noise(1, 3_000_000)
    finished = upload(recording).id
    restart()
    abandoned = upload_part(concat(["qunqasqa", noise(2, 300_000)]), 300_000).id
    expect count_files_containing("qunqasqa") > 0

    is_full_first = each(true, false)
    if is_full_first { overfill_disk() }
    expect ask("REMOVE {abandoned}") == "OK 300000"
    if not is_full_first { overfill_disk() }
    wait(1m)

    expect count_files_containing("qunqasqa") == 0
    expect_holds(finished, recording)
  })
}

// ## While room is being given back

// Waits for the reply longer than the server may wait for room.
fn send_patiently(caller: Str, bytes: [u8]) -> Text {
  write_bytes(caller, bytes, 6m).bytes().utf8_lossy().trim_suffix("\n")
}

// Returns the first reply that isn't a question.
fn offer_patiently(caller: Str, file: [u8]) -> Text {
  reply = offer(caller, file)
  if reply.is_empty() { send_patiently(caller, "") } else { reply }
}

// Carries on from that reply, and returns the last one.
fn finish_patiently(caller: Str, file: [u8], reply: Str) -> Text {
  if not reply.starts_with("SEND ") { return reply }
  send_patiently(caller, file[Invitation.parse(reply).offset..])
}

fn upload_patiently(caller: Str, file: [u8]) -> Text {
  finish_patiently(caller, file, offer_patiently(caller, file))
}

fn expect_done(reply: Str, file: [u8]) {
  expect reply.cut(' ').0 == "DONE"
  expect_holds(reply[5..], file)
}

// Returns the try's id.
fn store_recording_and_try() -> Text {
  _ = upload(noise(1, 3_000_000))
  upload_part(noise(2, 1_000_001), 1_000_000).id
}

// Sends a new file every two seconds.
fn expect_uploads_done(count: Size, size: Size) {
  for number in 0..count {
    file = noise(u64(10 + number), size)
    expect_done(upload_patiently("caller {number}", file), file)
    wait(2s)
  }
}

test "small uploads are all taken while a removed try's room is given back" {
  with_server(() => {
    abandoned = store_recording_and_try()
    run_out_of_room()
    set_free_bytes(300_000)
    set_disk_fault(:slow(300ms))
    expect ask("REMOVE {abandoned}") == "OK 1000000"
    expect_uploads_done(count: 8, size: 100_000)
  })
}

test "small uploads are all taken while room is given back after a restart" {
  set_time_limit(120s)
  with_server(() => {
    _ = upload(noise(3, 20_000_000))  // A smaller store is rewritten before the server listens.
    abandoned = store_recording_and_try()
    expect ask("REMOVE {abandoned}") == "OK 1000000"
    start([])
    set_free_bytes(3_000_000)
    set_disk_fault(:slow(300ms))
    expect_uploads_done(count: 30, size: 1_000)
  })
}

test "a file that's larger than the disk is refused when the work is over, and then at once" {
  set_time_limit(120s)
  with_server(() => {
    abandoned = store_recording_and_try()
    run_out_of_room()
    expect ask("REMOVE {abandoned}") == "OK 1000000"
    since = checkpoint()
    expect upload_patiently("large", noise(3, 30_000_000)) == "ERR full"
    expect checkpoint().at - since.at < 60_000

    wait(1m)
    set_free_bytes(0)
    over = checkpoint()
    expect upload_patiently("small", noise(4, 1_000_000)) == "ERR full"
    expect checkpoint().at - over.at < 1_000
  })
}

test "a shutdown doesn't wait for room" {
  with_server(() => {
    abandoned = store_recording_and_try()
    file = noise(3, 100_000)
    expect offer_patiently("a", file).starts_with("SEND ")
    expect ask("REMOVE {abandoned}") == "OK 1000000"
    set_disk_fault(:full)
    expect write_bytes("a", file[..each(50_000, 100_000)], 100ms).bytes().is_empty()

    since = checkpoint()
    send_sigterm()
    expect since.exit_codes() == [0] and checkpoint().at - since.at < 4_000
  })
}

// A caller may have got as far as SEND before the disk filled. It goes on so long after the
// removal.
data Caller { is_invited: Bool, lag: Tenths }
type Callers = List<Caller> where it.size <= 3
type Tenths = u8 where it <= 120
type FreeKilobytes = u16 where it <= 4_000

test "whenever they come, callers get the room that a removal makes" (
  callers: Callers,
  free: FreeKilobytes,
  is_slow: Bool,
) {
  with_server(() => {
    abandoned = store_recording_and_try()
    files = List.filled_by(callers.size, index => noise(u64(10 + index), 100_000))
    var invitations = Map<Int, Text>()
    for index, caller in callers {
      if caller.is_invited {
        invitations[index] = offer_patiently("caller {index}", files[index])
      }
    }

    run_out_of_room()
    set_free_bytes(1_000 * Int(free))
    if is_slow { set_disk_fault(:slow(300ms), optional: true) }
    expect ask("REMOVE {abandoned}") == "OK 1000000"
    replies = tasks.map_index(callers.size, index => {
      _ = tasks.sleep(100ms * callers[index].lag)
      (name, file) = ("caller {index}", files[index])
      finish_patiently(name, file, copy invitations.get(index) else offer_patiently(name, file))
    })

    for index, reply in replies { expect_done(reply, files[index]) }
  })
}
