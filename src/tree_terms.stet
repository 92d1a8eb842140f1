// The terms that claims about the tree are written in.
part of tree

// ## Content

pub spec fn Tree.has_node(self, node: Beginning) -> Bool {
  node.describes([]) or @pieces.row(node) is not none
}

// All the stored bytes on the way from the root to a node.
pub spec fn Tree.content(self, node: Beginning) -> [u8] {
  decreases node.length

  piece = @pieces.row(node) else return []
  if piece.parent.length >= node.length { return [] }
  @content(piece.parent) + (@bytes.row(node) else [])
}

// Every node leads back to the root, and has the length and the checksum of its content.
pub spec fn Tree.is_sound(self) -> Bool {
  every node: Beginning {
    if @pieces.row(node) is some(piece) {
      @has_node(piece.parent)
        and piece.parent.length < node.length
        and node.describes(@content(node))
        and is_hash_state_of(piece.hash_state, @content(node))
        and piece.has_landmarks_of(@content(node))
    } else {
      @bytes.row(node) is none
    }
  }
}

spec fn Piece.has_landmarks_of(self, content: [u8]) -> Bool {
  opaque
  every mark: Beginning {
    @landmarks.has(mark)
      == (digits.is_landmark(mark.length, @parent.length) and mark.is_beginning_of(content))
  }
}

spec fn Tree.first_byte(self, node: Beginning) -> u8? { (@bytes.row(node) else []).first() }

// No two children of a node begin with the same byte.
pub spec fn Tree.branches_at_differences(self) -> Bool {
  every a: Beginning {
    every b: Beginning {
      if @parent_of(a) is some(parent) and @parent_of(b) == parent and a != b {
        @first_byte(a) != @first_byte(b)
      }
    }
  }
}

// The way to `node` begins with these bytes, and the last of them is in that node's own piece.
pub spec fn Tree.stores_end_of(self, node: Beginning, bytes: [u8]) -> Bool {
  @parent_of(node) is some(parent)
    and parent.length < bytes.size
    and bytes.is_prefix_of(@content(node))
}

// Every node of `before` is still there, with the same content.
pub spec fn Tree.keeps_all_of(self, before: Tree) -> Bool {
  every node: Beginning {
    if before.has_node(node) { @has_node(node) and @content(node) == before.content(node) }
  }
}

// What every edit that adds a node has to keep.
pub spec fn Tree.has_grown_from(self, before: Tree) -> Bool {
  @is_sound()
    and @keeps_all_of(before)
    and (@branches_at_differences() or not before.branches_at_differences())
}

// ## Leaves, and the room that bytes take

pub spec fn Tree.parent_of(self, node: Beginning) -> Beginning? { @pieces.row(node)?.parent }

spec fn Tree.has_no_child(self, node: Beginning) -> Bool {
  every other: Beginning { @parent_of(other) != node }
}

pub spec fn Tree.has_leaf(self, node: Beginning) -> Bool {
  @pieces.row(node) is not none and @has_no_child(node)
}

// `node` has all the bytes of `start`, and keeps it from being a leaf of its own.
pub spec fn Tree.leads_to(self, start: Beginning, node: Beginning) -> Bool {
  (not @is_sound() or @content(start).is_prefix_of(@content(node)))
    and (start == node or not @has_leaf(start))
}

pub spec fn Tree.has_no_new_leaf(self, before: Tree) -> Bool {
  every node: Beginning {
    if @has_leaf(node) { before.has_leaf(node) }
  }
}

// The only leaf that may be new is `end`, and `start` is no leaf unless it's that one.
pub spec fn Tree.moves_leaf(self, before: Tree, start: Beginning, end: Beginning) -> Bool {
  every node: Beginning {
    if @has_leaf(node) and node != end { before.has_leaf(node) and node != start }
  }
}

pub spec fn Tree.has_bytes_for(self, node: Beginning) -> Bool { @bytes.row(node) is not none }

// How many bytes of recordings are in the table on disk.
pub spec fn Tree.bytes_on_disk(self) -> Int { @bytes.sum(size_of) }

fn size_of(bytes: List<u8>) -> Int { bytes.size }

// ## Matching

pub spec fn Tree.holds_match(self, found: Match) -> Bool {
  @has_node(found.node) and found.beginning.is_beginning_of(@content(found.node))
}

// These bytes are those that a path leads through, and then `rest`.
pub spec fn is_way_through(path: [Beginning], rest: [u8], bytes: [u8]) -> Bool {
  rest.size <= bytes.size
    and beginning.lead_through(path, bytes[..bytes.size - rest.size])
    and rest == bytes[bytes.size - rest.size..]
}

spec fn Tree.has_landmark(self, node: Beginning, mark: Beginning) -> Bool {
  @pieces.row(node) is some(piece) and piece.landmarks.has(mark)
}

pub spec fn Tree.holds(self, bytes: [u8]) -> Bool {
  any node: Beginning { bytes.is_prefix_of(@content(node)) }
}

// No stored beginning has the SHA-256 of a different beginning of `file`.
pub spec fn Tree.has_no_collision_with(self, file: [u8]) -> Bool {
  opaque
  every node: Beginning {
    every start: Beginning {
      if start.is_beginning_of(@content(node)) and start.is_beginning_of(file) {
        @content(node)[..start.length] == file[..start.length]
      }
    }
  }
}

// The tree is in order, and has the first `length` bytes of `file`.
pub spec fn Tree.offers(self, file: [u8], length: Length) -> Bool {
  opaque
  @is_sound()
    and @branches_at_differences()
    and @has_no_collision_with(file)
    and length <= file.size
    and @holds(file[..length])
}

// If the answers are true, the tree holds no answer of a search that's longer than `found`.
pub spec fn Tree.has_none_longer(self, answers: [Beginning], found: Match) -> Bool {
  every file: List<u8> {
    every held: Length {
      if @offers(file, held) and beginning.are_true(answers, file) {
        digits.misses_none(answers, held, found.beginning.length)
      }
    }
  }
}

// ## Work

pub spec fn pieces_looked_up() -> Int { Tree.piece.calls.size }
