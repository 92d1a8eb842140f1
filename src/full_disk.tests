// What callers are told when the server's disk has no room.
import server/scenarios { main_host, set_disk_fault }
import ./callers { Invitation, announce_headed, answer_all, ask, upload_headed, with_server }

with scenarios

fn set_free_bytes(count: Int) {
  main_host().edit_disk(disk => { disk.free_bytes = count })
}

test "a finished file is confirmed when the disk is full, even if nothing at all can be written" {
  with_server(() => {
    header: Str = each("", "BB")
    id = upload_headed(header, "0123456789ab", 12).id
    if each(true, false) { set_free_bytes(0) } else { set_disk_fault(:full) }
    expect announce_headed("new", "CC", "CC") == "ERR full"

    file = "{header}0123456789ab"
    expect answer_all("again", announce_headed("again", file, header), "0123456789ab")
      == "SEND {id} {file.size}\nDONE {id}"
    expect ask("USAGE") == "OK 1 {file.size}"
    expect announce_headed("newer", "CC", "CC") == "ERR full"
  })
}

test "a full disk lets a finished file's tries go, and takes no new one" {
  with_server(() => {
    id = upload_headed("BB", "0123456789ab", 12).id
    for file in ["BB0123456789ab", "BB0123456789"] {
      question = announce_headed(file, file, "BB")
      expect Invitation.parse(answer_all(file, question, "012345??????")).offset == 8
    }

    set_free_bytes(0)
    expect answer_all("liar", announce_headed("liar", "BB0123456789ab", "BB"), "0123????????")
      == "ERR full"
    expect ask("USAGE") == "OK 3 18"

    question = announce_headed("again", "BB0123456789ab", "BB")
    expect answer_all("again", question, "0123456789ab") == "SEND {id} 14\nDONE {id}"
    expect ask("USAGE") == "OK 1 14"
  })
}
