// The lemmas behind the tree's claims.
part of tree

spec fn is_hash_state_of(state: [u8], input: [u8]) -> Bool {
  any hash: Sha256 { hash.has_input(input) and hash.is_saved_in(state) }
}

spec fn differ_only_at(a: Tree, b: Tree, edited: Beginning) -> Bool {
  every node: Beginning {
    if node != edited {
      a.pieces.row(node) == b.pieces.row(node) and a.bytes.row(node) == b.bytes.row(node)
    }
  }
}

// An edit to one node reaches only the nodes below it, and only if its own content changes.
spec fn is_out_of_reach(before: Tree, after: Tree, edited: Beginning, node: Beginning) -> Bool {
  node.length < edited.length
    or (node != edited and before.has_no_child(edited))
    or after.content(edited) == before.content(edited)
}

proof fn content_is_kept(before: Tree, after: Tree, edited: Beginning, node: Beginning) {
  require differ_only_at(before, after, edited)
  claim if is_out_of_reach(before, after, edited, node) {
    after.content(node) == before.content(node)
  }

  decreases node.length

  if before.pieces.row(node) is some(piece) and piece.parent.length < node.length {
    content_is_kept(before, after, edited, piece.parent)
  }
}

proof fn one_edit_keeps_content(before: Tree, after: Tree, edited: Beginning) {
  require differ_only_at(before, after, edited)
  claim every node: Beginning {
    if is_out_of_reach(before, after, edited, node) { after.content(node) == before.content(node) }
  } by {
    content_is_kept(before, after, edited, node)
  }
}
