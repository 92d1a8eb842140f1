// Uploads to a server whose disk has damaged what it holds.
import sim
import server/scenarios { main_host, send_sigterm, start }
import ./callers { Invitation, ask, expect_holds, offer, send, upload, upload_part, with_server }
import ./machine { restart }
import ./samples { branch_of, longest_shared, noise }

with scenarios

// Flips a bit in the store's copy of these bytes, while the server is stopped.
fn damage(bytes: [u8]) {
  sim.allow_panics(2)  // The store ends each read of a damaged row with one.

  restart()
  send_sigterm()
  main_host().edit_disk(disk => {
    (name, at) = disk.files
        .filter_map((name, file) => (copy name, try file.find_bytes(bytes)))
        .first()
      else panic("the bytes are stored")
    edit file = disk.files.get(name) else panic("it was just found")
    file[at] ^= 1
  })

  start([])
}

test "a damaged recording is refused when it's sent again, or extended" {
  with_server(() => {
    file = noise(1, 900_000)
    header = file[..each(0, 44)]
    body = file[header.size..]
    _ = upload(body, header: header)
    damage(file[450_000..450_016])

    expect offer("again", body, header: header) == "ERR damaged"
    expect offer("extended", concat([body, "more"]), header: header) == "ERR damaged"
    expect ask("USAGE") == "OK 1 900000"
  })
}

test "a finished copy whose header is damaged isn't confirmed, however the caller divides it" {
  with_server(() => {
    // The neighbors keep this header apart from the rows that the store needs in order to start.
    headers = [noise(1, 50_000), noise(2, 50_000), noise(3, 50_000)]
    for header in headers { _ = upload("market", header: header, may_be_held: true) }
    damage(headers[1][25_000..25_016])
    (file, at) = (concat([headers[1], "market"]), each(0, 4, 50_000))
    expect offer("a", file[at..], header: file[..at]) == "ERR damaged"
  })
}

test "only an upload is told of damage, and a damaged try can't be removed" {
  with_server(() => {
    headers = [noise(1, 50_000), noise(2, 50_000), noise(3, 50_000)]
    ids = headers.map(header => upload_part("market", 3, header: header).id)
    damage(headers[1][25_000..25_016])

    expect ask("GET {ids[1]}") == "ERR down"
    expect ask("REMOVE {ids[1]}") == ""
    expect ask("USAGE") == "OK 3 150003"
  })
}

// There's one of these in each piece of the sound.
table Place | offset: Size {
  first     | 100
  second    | 300_000
  third     | 600_000
  last      | 899_900
}

table Division | length: Size {
  undivided    | 0
  short        | 4
  usual        | 44
}

// A caller has the same file, or the same sound behind a new header, and that sound may be longer,
// shorter or another from some place on.
type Offer = same(Division) | rewritten(Division, Change)
type Change = kept | extended | cut(Place) | branched(Place)

fn Change.of(self, sound: [u8]) -> List<u8> {
  match self {
    :kept => sound
    :extended => concat([sound, "more"])
    :cut(place) => sound[..place.offset + 1]
    :branched(place) => branch_of(sound, place.offset + 1)
  }
}

test "whatever is damaged, an upload is refused if it would count on that, or else comes back" (
  stored: Division,
  is_finished: Bool,
  place: Place,
  offered: Offer,
) {
  with_server(() => {
    (header, sound) = (noise(1, stored.length), noise(2, 900_000))
    held = if is_finished { sound.size } else { sound.size - 1 }
    _ = if is_finished {
      upload(sound, header: header)
    } else {
      upload_part(sound, held, header: header)
    }

    damage(sound[place.offset..place.offset + 16])

    (file, header_length) = match offered {
      :same(division) => (header + sound, division.length)
      :rewritten(division, change) =>
        (noise(3, division.length) + change.of(sound), division.length)
    }

    body = file[header_length..]
    is_copy = is_finished and file == header + sound
    usage = ask("USAGE")
    reply = offer("a", body, header: file[..header_length])
    if is_copy or longest_shared(body, [copy sound[..held]]) > place.offset {
      expect reply == "ERR damaged" and ask("USAGE") == usage
    } else {
      Invitation { id, offset } = Invitation.parse(reply)
      expect "{reply}{send("a", file[offset..])}".trim().ends_with("DONE {id}")
      expect_holds(id, file)
    }
  })
}
