// Uploads to a server whose disk has damaged what it holds.
import server/scenarios { main_host, send_sigterm, start, wait }
import ./callers {
  Invitation, announce, announce_headed, answer_all, ask, upload_headed, with_server,
}
import ./samples { noise }

with scenarios

// Flips a bit in the store's copy of these bytes, while the server is stopped.
fn damage(bytes: [u8]) {
  // A restart has the store move all that it holds from its log to its tables.
  send_sigterm()
  start([])
  wait(2m)
  send_sigterm()
  main_host().edit_disk(disk => {
    (name, at) = disk.files
        .filter_map((name, file) => (copy name, try file.find_bytes(bytes)))
        .first()
      else panic("the bytes are stored")
    edit file = disk.files.get(name) else panic("it was just found")
    file[at] ^= 1
  })

  start([])
}

// Answers truly, and returns the first reply that isn't a question.
fn offer(file: [u8], header_length: Size) -> Text {
  caller = "{file.size} divided at {header_length}"
  question = if header_length == 0 {
    announce(caller, file)
  } else {
    announce_headed(caller, file, file[..header_length])
  }

  answer_all(caller, question, file[header_length..])
}

test "a damaged recording is refused when it's sent again, or extended" {
  with_server(() => {
    header_length = each(0, 44)
    file = noise(1, 900_000)
    _ = upload_headed(file[..header_length], file[header_length..], file.size - header_length)
    damage(file[450_000..450_016])

    expect offer(file, header_length) == "ERR damaged"
    expect offer(concat([file, "more"]), header_length) == "ERR damaged"
    expect ask("USAGE") == "OK 1 900000"
  })
}
