// Uploads to a server whose disk has damaged what it holds.
import sim
import server/scenarios { main_host, send_sigterm, start, wait }
import ./callers {
  Invitation, announce, announce_headed, answer_all, ask, expect_holds, send, upload_headed,
  with_server,
}
import ./samples { branch_of, longest_shared, noise }

with scenarios

// Flips a bit in the store's copy of these bytes, while the server is stopped.
fn damage(bytes: [u8]) {
  sim.allow_panics(2)  // The store ends each read of a damaged row with one.

  // A restart has the store move all that it holds from its log to its tables.
  send_sigterm()
  start([])
  wait(2m)
  send_sigterm()
  main_host().edit_disk(disk => {
    (name, at) = disk.files
        .filter_map((name, file) => (copy name, try file.find_bytes(bytes)))
        .first()
      else panic("the bytes are stored")
    edit file = disk.files.get(name) else panic("it was just found")
    file[at] ^= 1
  })

  start([])
}

fn caller_for(file: [u8]) -> Text { "caller with {file.size} bytes" }

// Answers truly, and returns the first reply that isn't a question.
fn offer(file: [u8], header_length: Size) -> Text {
  caller = caller_for(file)
  question = if header_length == 0 {
    announce(caller, file)
  } else {
    announce_headed(caller, file, file[..header_length])
  }

  answer_all(caller, question, file[header_length..])
}

test "a damaged recording is refused when it's sent again, or extended" {
  with_server(() => {
    header_length = each(0, 44)
    file = noise(1, 900_000)
    _ = upload_headed(file[..header_length], file[header_length..], file.size - header_length)
    damage(file[450_000..450_016])

    expect offer(file, header_length) == "ERR damaged"
    expect offer(concat([file, "more"]), header_length) == "ERR damaged"
    expect ask("USAGE") == "OK 1 900000"
  })
}

test "a finished copy whose header is damaged isn't confirmed, however the caller divides it" {
  with_server(() => {
    // The neighbors keep this header apart from the rows that the store needs in order to start.
    headers = [noise(1, 50_000), noise(2, 50_000), noise(3, 50_000)]
    for header in headers { _ = upload_headed(header, "market", 6) }
    damage(headers[1][25_000..25_016])
    expect offer(concat([headers[1], "market"]), each(0, 4, 50_000)) == "ERR damaged"
  })
}

test "only an upload is told of damage, and a damaged try can't be removed" {
  with_server(() => {
    headers = [noise(1, 50_000), noise(2, 50_000), noise(3, 50_000)]
    ids = headers.map(header => upload_headed(header, "market", 3).id)
    damage(headers[1][25_000..25_016])

    expect ask("GET {ids[1]}") == "ERR down"
    expect ask("REMOVE {ids[1]}") == ""
    expect ask("USAGE") == "OK 3 150003"
  })
}

// There's one of these in each piece of the sound.
table Place | offset: Size {
  first     | 100
  second    | 300_000
  third     | 600_000
  last      | 899_900
}

table Division | length: Size {
  undivided    | 0
  short        | 4
  usual        | 44
}

// A caller has the same file, or the same sound behind a new header, and that sound may be longer,
// shorter or another from some place on.
type Offer = same(Division) | rewritten(Division, Change)
type Change = kept | extended | cut(Place) | branched(Place)

fn Change.of(self, sound: [u8]) -> List<u8> {
  match self {
    :kept => sound
    :extended => concat([sound, "more"])
    :cut(place) => sound[..place.offset + 1]
    :branched(place) => branch_of(sound, place.offset + 1)
  }
}

test "whatever is damaged, an upload is refused if it would count on that, or else comes back" (
  stored: Division,
  is_finished: Bool,
  place: Place,
  offered: Offer,
) {
  with_server(() => {
    (header, sound) = (noise(1, stored.length), noise(2, 900_000))
    held = if is_finished { sound.size } else { sound.size - 1 }
    _ = upload_headed(header, sound, held)
    damage(sound[place.offset..place.offset + 16])

    (file, header_length) = match offered {
      :same(division) => (header + sound, division.length)
      :rewritten(division, change) =>
        (noise(3, division.length) + change.of(sound), division.length)
    }

    body = file[header_length..]
    is_copy = is_finished and file == header + sound
    usage = ask("USAGE")
    reply = offer(file, header_length)
    if is_copy or longest_shared(body, [copy sound[..held]]) > place.offset {
      expect reply == "ERR damaged" and ask("USAGE") == usage
    } else {
      Invitation { id, offset } = Invitation.parse(reply)
      expect "{reply}{send(caller_for(file), file[offset..])}".trim().ends_with("DONE {id}")
      expect_holds(id, file)
    }
  })
}
