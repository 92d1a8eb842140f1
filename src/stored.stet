// Reads and hashes stored bytes a piece at a time, while other callers change the archive.
//
// Each piece is read from the latest state, so that a slow reader doesn't keep an old one alive.
import sha256 { Sha256 }
import tasks
import server/listener
import server/store
import /share/beginning { Beginning, Length }
import ./archive { Archive, Upload, database, is_latest }
import ./search { Search }
import ./tree

// An upload, and what it takes to read it. The path leads through its body.
pub data Outline { upload: Upload, header: List<u8>, path: List<Beginning> }

pub spec fn Outline.is_of(self, archive: Archive, id: Str) -> Bool {
  archive.has_row(id, @upload)
    and @header == archive.header_of(id)
    and beginning.lead_through(@path, archive.body_of(id))
}

pub fn outline(latest: Frozen<Archive>, id: Str) -> Outline {
  claim if succeeds and latest.is_sound() { result.is_of(latest, id) }

  store.read_state(latest, archive => {
    upload = archive.upload(id)
    Outline { upload, header: archive.header(id), path: archive.tree.path(upload.body) }
  })
}

// Returns a node's bytes without the first `from` of them, or none if it has been removed.
pub fn read(latest: Frozen<Archive>, node: Beginning, from: Length) -> List<u8>? {
  claim if succeeds and latest.tree.is_sound() and result is some(bytes) {
    from <= node.length
      and node.describes(latest.tree.content(node))
      and bytes == latest.tree.content(node)[from..]
  }

  if not latest.tree.has(node) { return none }
  store.read_state(latest, archive => archive.tree.read(node, from))
}

pub spec fn was_always_readable(body: [u8]) -> Bool {
  every read(latest, _, _) returned _ {
    latest.tree.is_sound() and latest.tree.has_no_collision_with(body)
  }
}

// Returns the hash of `start` and then a path's bytes from `from` on, or none if some of those are
// removed meanwhile.
pub fn hash_path(start: [u8], path: [Beginning], from: Length = 0) -> Sha256? {
  spec end = path.last()?.length else 0
  claim every body: List<u8> {
    if succeeds
        and result is some(hash)
        and from <= end <= body.size
        and beginning.lead_through(path, body[..end])
        and was_always_readable(body) {
      hash.has_input(start + body[from..end])
    }
  }

  var hash = Sha256.new()
  hash.add(start)
  hash_range(hash, path, from, path.last()?.length else 0)
}

// The same, for a hash that has begun, and only the path's bytes before `to`.
pub fn hash_range(start: Sha256, path: [Beginning], from: Length, to: Length) -> Sha256? {
  spec end = path.last()?.length else 0
  claim every body: List<u8> {
    if succeeds
        and result is some(hash)
        and from <= to <= end <= body.size
        and beginning.lead_through(path, body[..end])
        and was_always_readable(body) {
      has_added(hash, start, body[from..to])
    }
  }

  var hash = start, hashed = from
  for index, node in path {
    invariant from <= hashed and every passed in path[..index] { min(passed.length, to) <= hashed }
    invariant every body: List<u8> {
      if from <= to <= end <= body.size
          and beginning.lead_through(path, body[..end])
          and was_always_readable(body) {
        hashed <= to and has_added(hash, start, body[from..hashed])
      }
    }

    if min(node.length, to) <= hashed { continue }

    // **Rule 10.** Other callers have their turn between any two pieces.
    if not tasks.yield_now() { fail listener.EndReason.aborted }
    bytes = try read(database.state(), node, hashed)
    hash.add(bytes.first_items(to - hashed))
    hashed = min(node.length, to)
  }

  hash
}

// Whatever the hash `start` has had, `hash` has had that and then these bytes.
pub spec fn has_added(hash: Sha256, start: Sha256, bytes: [u8]) -> Bool {
  every earlier: [u8] {
    if start.has_input(earlier) { hash.has_input(earlier + bytes) }
  }
}

// Returns the hash of a header and then the first `length` bytes of a finished upload's path.
pub fn hash_beginning(header: [u8], path: [Beginning], length: Length) -> Sha256 {
  claim every body: List<u8> {
    if succeeds and beginning.lead_through(path, body) and was_always_traceable(body) {
      length <= body.size and result.has_input(header + body[..length])
    }
  }

  last = path.partition_point(node => node.length < length)
  start = if last == 0 { beginning.empty() } else { path[last - 1] }

  // The tree already has the hash of a node alone, so only a header means reading it all.
  var hash = if header.is_empty() {
    hash_at(database.state(), start)
  } else {
    hash_path(header, path_to(database.state(), start)) else panic("a finished upload stays")
  }

  rest = read(database.state(), path[last], start.length) else panic("a finished upload stays")
  hash.add(rest[..length - start.length])
  hash
}

pub spec fn was_always_traceable(body: [u8]) -> Bool {
  was_always_readable(body)
    and (every hash_at(latest, _) returned _ { is_intact(latest, body) })
    and every path_to(latest, _) returned _ { is_intact(latest, body) }
}

spec fn is_intact(latest: Archive, body: [u8]) -> Bool {
  latest.tree.is_sound() and latest.tree.has_no_collision_with(body)
}

fn hash_at(latest: Frozen<Archive>, node: Beginning) -> Sha256 { latest.tree.hash_at(node) }

fn path_to(latest: Frozen<Archive>, node: Beginning) -> List<Beginning> { latest.tree.path(node) }

// Returns the hash of a header and then a search's match, or none if that has been cut short.
//
// With no header, the tree already has that checksum. But only reading the match shows whether the
// disk has damaged it.
pub fn hash_match(header: [u8], search: Search) -> Sha256? {
  // **Rule 5.** It's the hash of those very bytes.
  claim every body: List<u8> {
    if succeeds
        and result is some(hash)
        and search.best.is_beginning_of(body)
        and was_always_readable(body)
        and was_always_searchable(body) {
      hash.has_input(header + body[..search.best.length])
    }
  }

  // **Rule 4.** It gives up only if the latest archive no longer holds the match.
  claim before find_match(searched, wanted) { is_latest(searched) and wanted == search }
  claim if succeeds and result is none { find_match returned none }

  // A node that's removed may have been stored again in other pieces, so this looks once more.
  loop {
    (path, rest) = try find_match(database.state(), search)
    var hash = hash_path(header, path) else continue
    hash.add(rest)
    return hash
  }
}

spec fn was_always_searchable(body: [u8]) -> Bool {
  every find_match(latest, _) returned _ {
    latest.tree.is_sound() and latest.tree.has_no_collision_with(body)
  }
}

// Returns the path through a match's whole pieces, and the rest of its bytes. The piece that has
// those may go on past the match, and so may be removed while all of the match stays.
fn find_match(latest: Frozen<Archive>, search: Search) -> (List<Beginning>, List<u8>)? {
  claim every body: List<u8> {
    if succeeds
        and result is some((path, rest))
        and latest.tree.is_sound()
        and latest.tree.has_no_collision_with(body)
        and search.best.is_beginning_of(body) {
      tree.is_way_through(path, rest, body[..search.best.length])
    }
  }

  claim every body: List<u8> {
    if succeeds and search.is_true_of(body) and latest.tree.offers(body, search.best.length) {
      result is not none
    }
  }

  store.read_state(latest, archive => {
    found = search.locate(archive.tree) else return none
    archive.tree.way_to(found)
  })
}
