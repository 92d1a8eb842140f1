// The lemmas behind the tree's claims.
part of tree

spec fn is_hash_state_of(state: [u8], input: [u8]) -> Bool {
  any hash: Sha256 { hash.has_input(input) and hash.is_saved_in(state) }
}

spec fn differ_only_at(a: Tree, b: Tree, edited: Beginning) -> Bool {
  every node: Beginning {
    if node != edited {
      a.pieces.row(node) == b.pieces.row(node) and a.bytes.row(node) == b.bytes.row(node)
    }
  }
}

// An edit to one node reaches only the nodes below it, and only if its own content changes.
spec fn is_out_of_reach(before: Tree, after: Tree, edited: Beginning, node: Beginning) -> Bool {
  node.length < edited.length
    or (node != edited and before.has_no_child(edited))
    or after.content(edited) == before.content(edited)
}

proof fn content_is_kept(before: Tree, after: Tree, edited: Beginning, node: Beginning) {
  require differ_only_at(before, after, edited)
  claim if is_out_of_reach(before, after, edited, node) {
    after.content(node) == before.content(node)
  }

  decreases node.length

  if before.pieces.row(node) is some(piece) and piece.parent.length < node.length {
    content_is_kept(before, after, edited, piece.parent)
  }
}

proof fn one_edit_keeps_content(before: Tree, after: Tree, edited: Beginning) {
  require differ_only_at(before, after, edited)
  claim every node: Beginning {
    if is_out_of_reach(before, after, edited, node) { after.content(node) == before.content(node) }
  } by {
    content_is_kept(before, after, edited, node)
  }
}

// Recordings that begin alike share the bytes of that beginning.
pub proof fn no_beginning_is_stored_twice(tree: Tree, bytes: [u8], a: Beginning, b: Beginning) {
  require tree.is_sound(), tree.branches_at_differences()
  require tree.stores_end_of(a, bytes), tree.stores_end_of(b, bytes)
  claim a == b
  decreases bytes.size

  if tree.parent_of(a) is some(above_a) and tree.parent_of(b) is some(above_b) {
    prove tree.content(above_a) == bytes[..above_a.length]
    prove tree.content(above_b) == bytes[..above_b.length]
    if above_a.length < above_b.length {
      no_beginning_is_stored_twice(tree, bytes[..above_b.length], a, above_b)
    }

    if above_b.length < above_a.length {
      no_beginning_is_stored_twice(tree, bytes[..above_a.length], above_a, b)
    }

    prove above_a == above_b
    prove tree.first_byte(a) == bytes[above_a.length]
      and tree.first_byte(b) == bytes[above_b.length]
  }
}

proof fn first_byte_is_a_landmark(
  tree: Tree,
  child: Beginning,
  node: Beginning,
  byte: u8,
  next: Beginning,
) {
  require tree.is_sound(), tree.parent_of(child) == node, tree.first_byte(child) == byte
  require next.describes(tree.content(node) + [byte])
  claim tree.has_landmark(child, next)

  prove next.length == digits.next_multiple(node.length, 0)
  prove digits.is_landmark(next.length, node.length)
  prove tree.content(child)[..next.length] == tree.content(node) + [byte]
}
