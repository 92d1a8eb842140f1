// The terms that claims about the tree are written in.
part of tree

// ## Content

pub spec fn Tree.has_node(self, node: Beginning) -> Bool {
  node.describes([]) or @pieces.row(node) is not none
}

// All the stored bytes on the way from the root to a node.
pub spec fn Tree.content(self, node: Beginning) -> [u8] {
  decreases node.length

  piece = @pieces.row(node) else return []
  if piece.parent.length >= node.length { return [] }
  @content(piece.parent) + (@bytes.row(node) else [])
}

// Every node leads back to the root, and has the length and the checksum of its content.
pub spec fn Tree.is_sound(self) -> Bool {
  every node: Beginning {
    if @pieces.row(node) is some(piece) {
      @has_node(piece.parent)
        and piece.parent.length < node.length
        and node.describes(@content(node))
        and is_hash_state_of(piece.hash_state, @content(node))
    } else {
      @bytes.row(node) is none
    }
  }
}

// Every node of `before` is still there, with the same content.
pub spec fn Tree.keeps_all_of(self, before: Tree) -> Bool {
  every node: Beginning {
    if before.has_node(node) { @has_node(node) and @content(node) == before.content(node) }
  }
}

// ## Leaves, and the room that bytes take

pub spec fn Tree.parent_of(self, node: Beginning) -> Beginning? { @pieces.row(node)?.parent }

spec fn Tree.has_no_child(self, node: Beginning) -> Bool {
  every other: Beginning { @parent_of(other) != node }
}

pub spec fn Tree.has_leaf(self, node: Beginning) -> Bool {
  @pieces.row(node) is not none and @has_no_child(node)
}

pub spec fn Tree.has_no_new_leaf(self, before: Tree) -> Bool {
  every node: Beginning {
    if @has_leaf(node) { before.has_leaf(node) }
  }
}

// The only leaf that may be new is `end`, and `start` is no leaf unless it's that one.
pub spec fn Tree.moves_leaf(self, before: Tree, start: Beginning, end: Beginning) -> Bool {
  every node: Beginning {
    if @has_leaf(node) and node != end { before.has_leaf(node) and node != start }
  }
}

pub spec fn Tree.has_bytes_for(self, node: Beginning) -> Bool { @bytes.row(node) is not none }

// How many bytes of recordings are in the table on disk.
pub spec fn Tree.bytes_on_disk(self) -> Int { @bytes.sum(size_of) }

fn size_of(bytes: List<u8>) -> Int { bytes.size }

// ## Matching

pub spec fn Tree.holds_match(self, found: Match) -> Bool {
  @has_node(found.node) and found.beginning.is_beginning_of(@content(found.node))
}
