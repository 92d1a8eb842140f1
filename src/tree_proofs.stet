// The lemmas behind the tree's claims.
part of tree

spec fn is_hash_state_of(state: [u8], input: [u8]) -> Bool {
  any hash: Sha256 { hash.has_input(input) and hash.is_saved_in(state) }
}

spec fn differ_only_at(a: Tree, b: Tree, edited: Beginning) -> Bool {
  every node: Beginning {
    if node != edited {
      a.pieces.row(node) == b.pieces.row(node) and a.bytes.row(node) == b.bytes.row(node)
    }
  }
}

// An edit to one node reaches only the nodes below it, and only if its own content changes.
spec fn is_out_of_reach(before: Tree, after: Tree, edited: Beginning, node: Beginning) -> Bool {
  node.length < edited.length
    or (node != edited and before.has_no_child(edited))
    or after.content(edited) == before.content(edited)
}

proof fn content_is_kept(before: Tree, after: Tree, edited: Beginning, node: Beginning) {
  require differ_only_at(before, after, edited)
  claim if is_out_of_reach(before, after, edited, node) {
    after.content(node) == before.content(node)
  }

  decreases node.length

  if before.pieces.row(node) is some(piece) and piece.parent.length < node.length {
    content_is_kept(before, after, edited, piece.parent)
  }
}

proof fn one_edit_keeps_content(before: Tree, after: Tree, edited: Beginning) {
  require differ_only_at(before, after, edited)
  claim every node: Beginning {
    if is_out_of_reach(before, after, edited, node) { after.content(node) == before.content(node) }
  } by {
    content_is_kept(before, after, edited, node)
  }
}

// Recordings that begin alike share the bytes of that beginning.
pub proof fn no_beginning_is_stored_twice(tree: Tree, bytes: [u8], a: Beginning, b: Beginning) {
  require tree.is_sound(), tree.branches_at_differences()
  require tree.stores_end_of(a, bytes), tree.stores_end_of(b, bytes)
  claim a == b
  decreases bytes.size

  if tree.parent_of(a) is some(above_a) and tree.parent_of(b) is some(above_b) {
    if above_a.length < above_b.length {
      no_beginning_is_stored_twice(tree, bytes[..above_b.length], a, above_b)
    }

    if above_b.length < above_a.length {
      no_beginning_is_stored_twice(tree, bytes[..above_a.length], above_a, b)
    }

    // So they have the same parent, and their pieces begin with the same byte.
    prove above_a == above_b and tree.first_byte(a) == tree.first_byte(b)
  }
}

// ## The longest match

spec fn is_deepest_landmark(tree: Tree, answers: [Beginning], landing: Match?) -> Bool {
  (if landing is some(mark) {
    answers.has(mark.beginning) and tree.has_landmark(mark.node, mark.beginning)
  })
    and every answer in answers {
      every node: Beginning {
        if tree.has_landmark(node, answer) {
          landing is some(mark) and answer.length <= mark.beginning.length
        }
      }
    }
}

spec fn is_longest_in_piece(
  tree: Tree,
  node: Beginning,
  answers: [Beginning],
  found: Match,
) -> Bool {
  every answer in answers {
    if tree.parent_of(node) is some(parent)
        and parent.length < answer.length
        and answer.is_beginning_of(tree.content(node)) {
      answer.length <= found.beginning.length
    }
  }
}

proof fn some_piece_has_the_end(tree: Tree, node: Beginning, bytes: [u8]) {
  require tree.is_sound(), bytes.size > 0, bytes.is_prefix_of(tree.content(node))
  claim any last: Beginning { tree.stores_end_of(last, bytes) }
  decreases node.length

  if tree.parent_of(node) is some(parent) and parent.length >= bytes.size {
    some_piece_has_the_end(tree, parent, bytes)
  }
}

proof fn landmarks_are_exact(tree: Tree, node: Beginning, mark: Beginning) {
  require tree.is_sound()
  claim tree.has_landmark(node, mark)
    == (tree.parent_of(node) is some(parent)
      and digits.is_landmark(mark.length, parent.length)
      and mark.is_beginning_of(tree.content(node)))
}

// The answers include a landmark of the piece that `wanted` ends in. So the deepest landmark is
// either in that piece or past `wanted`.
proof fn the_landing_is_deep_enough(
  tree: Tree,
  answers: [Beginning],
  landing: Match?,
  file: [u8],
  wanted: Length,
  last: Beginning,
) {
  require tree.is_sound(), tree.branches_at_differences(), tree.has_no_collision_with(file)
  require beginning.are_true(answers, file), is_deepest_landmark(tree, answers, landing)
  require wanted <= file.size,
    digits.lead_to(answers, wanted),
    tree.stores_end_of(last, file[..wanted])
  claim landing is some(mark) and (mark.node == last or mark.beginning.length > wanted)

  if tree.parent_of(last) is some(parent) {
    prove any answer in answers {
      answer.length <= wanted and digits.is_landmark(answer.length, parent.length)
    }

    if answers.first_where(
      answer => answer.length <= wanted and digits.is_landmark(answer.length, parent.length)
    ) is some(passed) {
      prove tree.content(last)[..passed.length] == file[..passed.length]
      landmarks_are_exact(tree, last, passed)
    }
  }

  if landing is some(mark) and mark.beginning.length <= wanted {
    landmarks_are_exact(tree, mark.node, mark.beginning)
    no_beginning_is_stored_twice(tree, file[..mark.beginning.length], mark.node, last)
  }
}

proof fn no_answer_is_missed(
  tree: Tree,
  answers: [Beginning],
  landing: Match?,
  found: Match,
  file: [u8],
  held: Length,
  answer: Beginning,
) {
  require tree.offers(file, held),
    beginning.are_true(answers, file),
    is_deepest_landmark(tree, answers, landing)
  require if landing is some(mark) { is_longest_in_piece(tree, mark.node, answers, found) }
  require answers.has(answer), 0 < answer.length <= held, digits.lead_to(answers, answer.length)
  claim answer.length <= found.beginning.length

  wanted = file[..answer.length]
  prove every node: Beginning {
    if file[..held].is_prefix_of(tree.content(node)) {
      any last: Beginning { tree.stores_end_of(last, wanted) }
    }
  } by {
    some_piece_has_the_end(tree, node, wanted)
  }

  prove every last: Beginning {
    if tree.stores_end_of(last, wanted) { answer.length <= found.beginning.length }
  } by {
    the_landing_is_deep_enough(tree, answers, landing, file, answer.length, last)
  }
}

proof fn the_match_is_longest(tree: Tree, answers: [Beginning], landing: Match?, found: Match) {
  require is_deepest_landmark(tree, answers, landing)
  require if tree.is_sound() and landing is some(mark) {
    is_longest_in_piece(tree, mark.node, answers, found)
  }

  claim tree.has_none_longer(answers, found)

  prove every file: List<u8> {
    every held: Length {
      if tree.offers(file, held) and beginning.are_true(answers, file) {
        digits.misses_none(answers, held, found.beginning.length)
      }
    }
  } by {
    prove every answer in answers {
      if answer.length <= held and digits.lead_to(answers, answer.length) {
        answer.length <= found.beginning.length
      }
    } by {
      no_answer_is_missed(tree, answers, landing, found, file, held, answer)
    }
  }
}
