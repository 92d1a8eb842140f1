// The stored bytes, as a tree that branches where recordings first differ.
//
// A node is a beginning that the server holds, and the root is the empty one. Every other node has
// a piece, which is the run of bytes that leads to it from its parent. Since a node is named by its
// content, it keeps its name when the pieces above it are split.
part tree_proofs, tree_terms

import sha256 { Sha256 }
import server/store
import /share/beginning { Beginning, Length }
import ./digits

pub const max_piece_size = 256 << 10

data Piece {
  parent: Beginning,
  landmarks: List<Beginning>,  // The beginnings that end in this piece and that it's found by.
  hash_state: [u8; 106],       // SHA-256 as of its end, so that no earlier byte is hashed again.
}

data PieceIndexes {
  parent: store.Index<Beginning>,
  landmark: store.Index<Beginning>,
  size: store.Index<Text>,  // It adds up the pieces' sizes, under the one key "all".
}

PieceIndexes is store.Indexes<Beginning, Piece> {
  fn add_keys(edit self, node: Beginning, piece: Piece) {
    claim every key: Beginning {
      @parent.has(key) == ((old @parent).has(key) or key == piece.parent)
    }

    claim every key: Beginning {
      @landmark.has(key) == ((old @landmark).has(key) or piece.landmarks.has(key))
    }

    @parent.add(piece.parent)
    for landmark in piece.landmarks { @landmark.add_unique(landmark) }
    @size.add_amount("all", node.length - piece.parent.length)
  }
}

// Both tables have a row for each node but the root.
pub type Tree {
  pieces: store.Table<Beginning, Piece, store.InMemory, PieceIndexes> = store.Table(),
  bytes: store.Table<Beginning, List<u8>, store.OnDisk> = store.Table(),
}

pub Tree is store.Tables

pub fn Tree.new() -> Tree { Tree {} }

// ## Reading

pub fn Tree.stored_bytes(self) -> Size { @pieces.sum_by(it => it.size, "all") }

pub fn Tree.has(self, node: Beginning) -> Bool { node.is_empty() or @pieces.has(node) }

fn Tree.piece(self, node: Beginning) -> Piece {
  @pieces.get(node) else panic("the node is in the tree")
}

fn Tree.piece_bytes(self, node: Beginning) -> List<u8> {
  @bytes.get(node) else panic("the node is in the tree")
}

pub fn Tree.hash_at(self, node: Beginning) -> Sha256 {
  claim @has_node(node)
  claim if @is_sound() { result.has_input(@content(node)) }

  if node.is_empty() { return Sha256.new() }
  Sha256.restore_state(@piece(node).hash_state) else panic("the state came from save_state")
}

// Returns the nodes on the way from the root to `node`, without the root.
pub fn Tree.path(self, node: Beginning) -> List<Beginning> {
  claim if @is_sound() and @has_node(node) { beginning.lead_through(result, @content(node)) }

  var nodes = List<Beginning>(), at = node
  while at.length > 0 {
    invariant (nodes.first() else at) == node
    invariant if @is_sound() {
      @content(at).is_prefix_of(@content(node)) and beginning.are_true(nodes, @content(node))
    }

    nodes.push(at)
    at = @piece(at).parent
  }

  nodes.reversed()
}

// Returns those of `starts` that are `node` or are on the way to it.
pub fn Tree.on_the_way_to(self, node: Beginning, starts: [Beginning]) -> Set<Beginning> {
  claim every start: Beginning {
    if result.has(start) { @leads_to(start, node) }
  }

  claim if @is_sound() { pieces_looked_up() <= node.length }

  wanted = Set.of(starts)
  shortest = starts.map(start => start.length).min() else node.length
  var passed = Set<Beginning>(), at = node
  loop {
    invariant @leads_to(at, node)
    invariant every start: Beginning {
      if passed.has(start) { @leads_to(start, node) }
    }

    invariant if @is_sound() { pieces_looked_up() <= node.length - at.length }

    if wanted.has(at) { passed.add(at) }
    if at.length <= shortest { return passed }
    at = @piece(at).parent
  }
}

// Returns a node's bytes, without the first `from` of them.
pub fn Tree.read(self, node: Beginning, from: Length = 0) -> List<u8> {
  require from <= node.length
  claim if @is_sound() and @has_node(node) { result == @content(node)[from..] }

  var bytes = List<u8>(), at = node
  while at.length > from {
    invariant if @is_sound() and @has_node(node) {
      @has_node(at) and @content(at)[min(from, at.length)..] + bytes == @content(node)[from..]
    }

    bytes = @piece_bytes(at).last_items(at.length - from) + bytes
    at = @piece(at).parent
  }

  bytes
}

// Returns some beginnings of a node that's followed by `bytes`. The lengths are in order, and each
// ends among those bytes.
fn Tree.beginnings_after(self, node: Beginning, bytes: [u8], lengths: [Length]) -> List<Beginning> {
  spec whole = @content(node) + bytes
  claim result.size == lengths.size
    and every index, found in result { found.length == lengths[index] }
  claim if @is_sound() {
    every found in result { found.is_beginning_of(whole) }
  }

  var beginnings = List<Beginning>(), hash = @hash_at(node), hashed: Size = 0
  for length in lengths {
    invariant if @is_sound() { hash.has_input(@content(node) + bytes[..hashed]) }

    more = bytes[hashed..length - node.length]
    hash.add(more)
    hashed += more.size
    beginnings.push(Beginning { length, checksum: hash.digest() })
  }

  beginnings
}

// ## Matching

// A beginning that the tree holds, and the node whose piece it ends in.
pub data Match { beginning: Beginning, node: Beginning }

pub fn Match.empty() -> Match {
  Match { beginning: beginning.empty(), node: beginning.empty() }
}

// Returns the longest of a search's answers that the tree holds, or else the empty beginning.
//
// The answers come shortest first, and any of them may be false. The index only suggests where to
// look: an answer counts once the stored bytes have its checksum.
pub fn Tree.longest_match(self, answers: [Beginning]) -> Match {
  claim result.beginning.length == 0 or answers.has(result.beginning)
  claim if @is_sound() { @holds_match(result) }
  claim @has_none_longer(answers, result)

  landing = @deepest_landmark(answers)
  found = if landing is some(mark) { @longest_in_piece(mark.node, answers) } else { Match.empty() }
  proof the_match_is_longest(self, answers, landing, found)
  found
}

fn Tree.deepest_landmark(self, answers: [Beginning]) -> Match? {
  claim is_deepest_landmark(self, answers, result)

  var deepest: Match? = none
  for done, answer in answers {
    invariant is_deepest_landmark(self, answers[..done], deepest)

    (node, _) = @pieces.find(it => it.landmark, answer) else continue
    if deepest is some(mark) and mark.beginning.length >= answer.length { continue }
    deepest = Match { beginning: answer, node }
  }

  deepest
}

fn Tree.longest_in_piece(self, node: Beginning, answers: [Beginning]) -> Match {
  claim result.beginning.length == 0 or answers.has(result.beginning)
  claim if @is_sound() {
    @holds_match(result) and is_longest_in_piece(self, node, answers, result)
  }

  parent = @piece(node).parent
  lengths =
    answers.map(answer => answer.length).filter(length => parent.length < length <= node.length)
  stored = @beginnings_after(parent, @piece_bytes(node), lengths)
  prove every answer in answers {
    if @is_sound() and parent.length < answer.length and answer.is_beginning_of(@content(node)) {
      stored.has(answer)
    }
  }

  longest =
    stored.filter(held => answers.has(held)).max_by(held => held.length) else return Match.empty()
  Match { beginning: longest, node }
}

// Returns the path to the start of the piece that a match ends in, and the match's bytes from
// there.
pub fn Tree.way_to(self, found: Match) -> (List<Beginning>, List<u8>) {
  claim every file: List<u8> {
    if @is_sound()
        and @holds_match(found)
        and @has_no_collision_with(file)
        and found.beginning.is_beginning_of(file) {
      is_way_through(result.0, result.1, file[..found.beginning.length])
    }
  }

  if found.node.length == 0 { return ([], []) }
  parent = @piece(found.node).parent
  (@path(parent), @piece_bytes(found.node)[..found.beginning.length - parent.length])
}

// Makes a match's beginning a node, which can then be extended.
pub fn Tree.branch_at(edit self, found: Match) -> Beginning {
  claim if (old self).is_sound() and (old self).holds_match(found) {
    @has_grown_from(old self) and @has_node(result) and result == found.beginning
  }

  claim if (old self).is_sound() { @has_no_new_leaf(old self) }

  if found.beginning == found.node { return found.node }
  @split(found.node, found.beginning.length - @piece(found.node).parent.length)
}

// ## Adding

// Returns the node for `from` followed by `bytes`, and stores whichever of them are new.
pub fn Tree.extend(edit self, from: Beginning, bytes: [u8]) -> Beginning {
  claim if (old self).is_sound() { @has_grown_from(old self) }
  claim if (old self).is_sound() and (old self).has_node(from) {
    @has_node(result) and @content(result) == (old self).content(from) + bytes
  }

  claim if (old self).is_sound() { @moves_leaf(old self, from, result) }

  var node = from
  while node.length - from.length < bytes.size {
    invariant if (old self).is_sound() { @has_grown_from(old self) }

    // The node stands for `from` and the bytes that have been taken so far.
    invariant if (old self).is_sound() and (old self).has_node(from) {
      0 <= node.length - from.length <= bytes.size
        and @has_node(node)
        and @content(node) == (old self).content(from) + bytes[..node.length - from.length]
    }

    node = @descend(node, bytes[node.length - from.length..])
  }

  node
}

// Goes down by one piece, which takes at least one of the bytes.
fn Tree.descend(edit self, node: Beginning, bytes: [u8]) -> Beginning {
  claim if (old self).is_sound() { @has_grown_from(old self) }
  claim if (old self).is_sound() {
    0 <= result.length - node.length <= bytes.size
      and @has_node(result)
      and @content(result) == (old self).content(node) + bytes[..result.length - node.length]
  }

  claim if (old self).is_sound() { @moves_leaf(old self, node, result) }

  child =
    @find_child(node, bytes[0]) else return @add_piece(node, bytes.first_items(max_piece_size))
  @split(child, common_size(@piece_bytes(child), bytes))
}

// Returns the child whose piece begins with this byte.
fn Tree.find_child(self, node: Beginning, byte: u8) -> Beginning? {
  claim if result is some(child) { @parent_of(child) == node }
  claim if @is_sound() and result is none {
    every child: Beginning {
      if @parent_of(child) == node { @first_byte(child) != byte }
    }
  }

  next = @beginnings_after(node, [byte], [Length(node.length + 1)])[0]
  prove if @is_sound() { next.describes(@content(node) + [byte]) }
  prove every child: Beginning {
    if @is_sound() and @parent_of(child) == node and @first_byte(child) == byte {
      @has_landmark(child, next)
    }
  }

  (child, piece) = try @pieces.find(it => it.landmark, next)
  if piece.parent != node { panic("no two beginnings have the same SHA-256") }
  child
}

fn common_size(a: [u8], b: [u8]) -> Size {
  claim result <= a.size and result <= b.size and a[..result] == b[..result]
  claim result == a.size or result == b.size or a[result] != b[result]

  var size: Size = 0
  while size < a.size and size < b.size and a[size] == b[size] { size += 1 }
  size
}

// Returns the node that is `size` bytes into a node's piece, and adds it if it's inside the piece.
fn Tree.split(edit self, node: Beginning, size: Size) -> Beginning {
  claim if (old self).is_sound() { @has_grown_from(old self) }
  claim if (old self).is_sound() and (old @pieces).row(node) is some(piece) {
    @has_node(result)
      and result.length == piece.parent.length + size
      and result.length <= node.length
      and @content(result) == (old self).content(node)[..result.length]
  }

  claim if (old self).is_sound() { @has_no_new_leaf(old self) }

  bytes = @piece_bytes(node)
  if size == bytes.size { return node }

  middle = @add_piece(@piece(node).parent, bytes[..size])
  spec unsplit = self
  (_, rest) = @new_piece(middle, bytes[size..])
  @pieces.put(node, rest)
  @bytes.put(node, bytes[size..])
  proof one_edit_keeps_content(unsplit, self, node)
  prove @parent_of(node) == middle and @parent_of(middle) == (old self).parent_of(node)
  prove every other: Beginning {
    if other != node and other != middle { @parent_of(other) == (old self).parent_of(other) }
  }

  middle
}

fn Tree.add_piece(edit self, parent: Beginning, bytes: [u8]) -> Beginning {
  require not bytes.is_empty()
  claim if (old self).is_sound() { @is_sound() and @keeps_all_of(old self) }
  claim @moves_leaf(old self, parent, result)
  claim differ_only_at(old self, self, result) and (old self).parent_of(result) is none
  claim @parent_of(result) == parent and @first_byte(result) == bytes[0]
  claim @has_node(result) and result.length == parent.length + bytes.size
  claim if (old self).is_sound() { @content(result) == (old self).content(parent) + bytes }

  (node, piece) = @new_piece(parent, bytes)
  @pieces.insert(node, piece)
  @bytes.insert(node, bytes)
  proof one_edit_keeps_content(old self, self, node)
  node
}

fn Tree.new_piece(self, parent: Beginning, bytes: [u8]) -> (Beginning, Piece) {
  claim @has_node(parent)
    and result.1.parent == parent
    and result.0.length == parent.length + bytes.size
  claim if @is_sound() {
    result.0.describes(@content(parent) + bytes)
      and is_hash_state_of(result.1.hash_state, @content(parent) + bytes)
      and result.1.has_landmarks_of(@content(parent) + bytes)
  }

  length = Length(parent.length + bytes.size)
  landmarks = @beginnings_after(parent, bytes, digits.landmarks(parent.length, length))
  var hash = @hash_at(parent)
  hash.add(bytes)
  node = Beginning { length, checksum: hash.digest() }
  (node, Piece { parent, landmarks, hash_state: hash.save_state() })
}

// ## Removing

pub fn Tree.is_leaf(self, node: Beginning) -> Bool {
  claim result == @has_leaf(node)

  @pieces.has(node) and @pieces.count_by(it => it.parent, node) == 0
}

// Returns the leaf's parent.
pub fn Tree.remove_leaf(edit self, leaf: Beginning) -> Beginning {
  proved require @has_leaf(leaf)
  claim @moves_leaf(old self, leaf, result)
  claim if (old self).is_sound() and (old self).branches_at_differences() {
    @branches_at_differences()
  }

  claim if (old self).is_sound() {
    every node: Beginning {
      @has_node(node) == ((old self).has_node(node) and node != leaf)
    }
  }

  claim if (old self).is_sound() {
    (old self).bytes_on_disk() - @bytes_on_disk() == leaf.length - result.length
      and result.length < leaf.length
  }

  claim if (old self).is_sound() {
    @is_sound() and (old self).keeps_all_of(self) and @has_node(result)
  }

  parent = @piece(leaf).parent
  @pieces.remove(leaf)
  @bytes.remove(leaf)
  proof one_edit_keeps_content(old self, self, leaf)
  parent
}
