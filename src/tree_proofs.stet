// The lemmas behind the tree's claims.
part of tree

spec fn is_hash_state_of(state: [u8], input: [u8]) -> Bool {
  any hash: Sha256 { hash.has_input(input) and hash.is_saved_in(state) }
}

proof fn restored_hash_has_input(hash: Sha256, state: [u8], input: [u8]) {
  require hash.is_saved_in(state)
  claim if is_hash_state_of(state, input) { hash.has_input(input) }

  prove every saved: Sha256 {
    if saved.has_input(input) and saved.is_saved_in(state) { hash.has_input(input) }
  } by {
    hash.restore_inverts_save(saved, state, input)
  }
}

proof fn hash_follows_input(hash: Sha256, before: Sha256, input: [u8], added: [u8]) {
  require hash.is_after_add(before, added)
  claim if before.has_input(input) and input.size + added.size <= beginning.max_length {
    hash.has_input(input + added) and hash.digest_spec() == sha256.sha256_of(input + added)
  }

  if before.has_input(input) and input.size + added.size <= beginning.max_length {
    hash.add_appends_input(before, input, added)
    hash.digest_matches_spec(input + added)
  }
}

spec fn differ_only_at(a: Tree, b: Tree, edited: Beginning) -> Bool {
  every node: Beginning {
    if node != edited {
      a.pieces.row(node) == b.pieces.row(node) and a.bytes.row(node) == b.bytes.row(node)
    }
  }
}

// An edit to one node reaches only the nodes below it, and only if its own content changes.
spec fn is_out_of_reach(before: Tree, after: Tree, edited: Beginning, node: Beginning) -> Bool {
  node.length < edited.length
    or (node != edited and before.has_no_child(edited))
    or after.content(edited) == before.content(edited)
}

proof fn content_is_kept(before: Tree, after: Tree, edited: Beginning, node: Beginning) {
  require differ_only_at(before, after, edited)
  claim if is_out_of_reach(before, after, edited, node) {
    after.content(node) == before.content(node)
  }

  decreases node.length

  if before.pieces.row(node) is some(piece) and piece.parent.length < node.length {
    content_is_kept(before, after, edited, piece.parent)
  }
}

proof fn one_edit_keeps_content(before: Tree, after: Tree, edited: Beginning) {
  require differ_only_at(before, after, edited)
  claim every node: Beginning {
    if is_out_of_reach(before, after, edited, node) { after.content(node) == before.content(node) }
  } by {
    content_is_kept(before, after, edited, node)
  }
}
