// Reads and hashes stored bytes a piece at a time, while other callers change the archive.
//
// Each piece is read from the latest state, so that a slow reader doesn't keep an old one alive.
import sha256 { Sha256 }
import tasks
import server/listener
import server/store
import /share/beginning { Beginning, Length }
import ./archive { Archive, Upload, database, is_latest }
import ./search { Search }
import ./tree { Tree }

// An upload, and what it takes to read it. The path leads through its body.
pub data Outline { upload: Upload, header: List<u8>, path: List<Beginning> }

pub spec fn Outline.is_of(self, archive: Archive, id: Str) -> Bool {
  archive.has_row(id, @upload)
    and @header == archive.header_of(id)
    and beginning.lead_through(@path, archive.body_of(id))
}

pub fn outline(latest: Frozen<Archive>, id: Str) -> Outline {
  claim if succeeds and latest.is_sound() { result.is_of(latest, id) }

  store.read_state(latest, archive => {
    upload = archive.upload(id)
    Outline { upload, header: archive.header(id), path: archive.tree.path(upload.body) }
  })
}

// Returns a node's bytes without the first `from` of them, or none if it has been removed.
pub fn read(latest: Frozen<Archive>, node: Beginning, from: Length) -> List<u8>? {
  claim if succeeds and latest.tree.is_sound() and result is some(bytes) {
    from <= node.length
      and node.describes(latest.tree.content(node))
      and bytes == latest.tree.content(node)[from..]
  }

  if not latest.tree.has(node) { return none }
  store.read_state(latest, archive => archive.tree.read(node, from))
}

// The tree is in order, and has nothing that could be mistaken for a beginning of `body`.
pub spec fn is_intact(stored: Tree, body: [u8]) -> Bool {
  stored.is_sound() and stored.has_no_collision_with(body)
}

pub spec fn was_always_readable(body: [u8]) -> Bool {
  every read(latest, _, _) returned _ { is_intact(latest.tree, body) }
}

// Begins a hash with bytes that are already in memory, such as a header.
pub fn start_hash(bytes: [u8]) -> Sha256 {
  claim result.has_input(bytes)

  var hash = Sha256.new()
  hash.add(bytes)
  hash
}

// Adds a path's bytes between `from` and `to` to a hash. Returns none if some of those are removed
// meanwhile.
pub fn hash_range(start: Sha256, path: [Beginning], from: Length, to: Length) -> Sha256? {
  spec end = beginning.end_of(path)
  claim every body: List<u8> {
    if succeeds
        and result is some(hash)
        and from <= to <= end <= body.size
        and beginning.lead_through(path, body[..end])
        and was_always_readable(body) {
      has_added(hash, start, body[from..to])
    }
  }

  var hash = start, hashed = from
  for index, node in path {
    invariant from <= hashed and every passed in path[..index] { min(passed.length, to) <= hashed }
    invariant every body: List<u8> {
      if from <= to <= end <= body.size
          and beginning.lead_through(path, body[..end])
          and was_always_readable(body) {
        hashed <= to and has_added(hash, start, body[from..hashed])
      }
    }

    if to <= hashed { break }
    if node.length <= hashed { continue }

    // **Rule 10.** Other callers have their turn between any two pieces.
    if not tasks.yield_now() { fail listener.EndReason.aborted }
    bytes = try read(database.state(), node, hashed)
    hash.add(bytes.first_items(to - hashed))
    hashed = min(node.length, to)
  }

  hash
}

// Whatever the hash `start` has had, `hash` has had that and then these bytes.
pub spec fn has_added(hash: Sha256, start: Sha256, bytes: [u8]) -> Bool {
  every earlier: [u8] {
    if start.has_input(earlier) { hash.has_input(earlier + bytes) }
  }
}

// Returns the hash of a header and then a search's match, or none if that has been cut short.
//
// With no header, the tree already has that checksum. But only reading the match shows whether the
// disk has damaged it.
pub fn hash_match(header: [u8], search: Search) -> Sha256? {
  // **Rule 5.** It's the hash of those very bytes.
  claim every body: List<u8> {
    if succeeds
        and result is some(hash)
        and search.best.is_beginning_of(body)
        and was_always_readable(body)
        and was_always_searchable(body) {
      hash.has_input(header + body[..search.best.length])
    }
  }

  // **Rule 4.** It gives up only if the latest archive no longer holds the match.
  claim before way_to_match(searched, wanted) { is_latest(searched) and wanted == search }
  claim if succeeds and result is none { way_to_match returned none }

  // A node that's removed may have been stored again in other pieces, so this looks once more.
  loop {
    (path, rest) = try way_to_match(database.state(), search)
    var hash = hash_range(start_hash(header), path, 0, beginning.end_of(path)) else continue
    hash.add(rest)
    return hash
  }
}

spec fn was_always_searchable(body: [u8]) -> Bool {
  every way_to_match(latest, _) returned _ { is_intact(latest.tree, body) }
}

// Returns the path through a match's whole pieces, and the rest of its bytes. The piece that has
// those may go on past the match, and so may be removed while all of the match stays.
fn way_to_match(latest: Frozen<Archive>, search: Search) -> (List<Beginning>, List<u8>)? {
  claim every body: List<u8> {
    if succeeds
        and result is some((path, rest))
        and is_intact(latest.tree, body)
        and search.best.is_beginning_of(body) {
      tree.is_way_through(path, rest, body[..search.best.length])
    }
  }

  claim every body: List<u8> {
    if succeeds and search.is_true_of(body) and latest.tree.offers(body, search.best.length) {
      result is not none
    }
  }

  store.read_state(latest, archive => {
    found = search.locate(archive.tree) else return none
    archive.tree.way_to(found)
  })
}
