// The stored bytes, as a tree that branches where recordings first differ.
//
// A node is a beginning that the server holds, and the root is the empty one. Every other node has
// a piece, which is the run of bytes that leads to it from its parent. Since a node is named by its
// content, it keeps its name when the pieces above it are split.
import sha256 { Sha256 }
import server/store
import /share/beginning { Beginning, Length }
import ./search

pub const max_piece_size = 256 << 10

data Piece {
  parent: Beginning,
  landmarks: List<Beginning>,  // The beginnings that end in this piece and that it's found by.
  hash_state: [u8; 106],       // SHA-256 as of its end, so that no earlier byte is hashed again.
}

data PieceIndexes {
  parent: store.Index<Beginning>,
  landmark: store.Index<Beginning>,
  size: store.Index<Text>,  // It adds up the pieces' sizes, under the one key "all".
}

PieceIndexes is store.Indexes<Beginning, Piece> {
  fn add_keys(edit self, node: Beginning, piece: Piece) {
    @parent.add(piece.parent)
    for landmark in piece.landmarks { @landmark.add_unique(landmark) }
    @size.add_amount("all", node.length - piece.parent.length)
  }
}

// Both tables have a row for each node but the root.
pub type Tree {
  pieces: store.Table<Beginning, Piece, store.InMemory, PieceIndexes> = store.Table(),
  bytes: store.Table<Beginning, List<u8>, store.OnDisk> = store.Table(),
}

pub Tree is store.Tables

pub fn Tree.new() -> Tree { Tree {} }

// ## Reading

pub fn Tree.stored_bytes(self) -> Size { @pieces.sum_by(it => it.size, "all") }

pub fn Tree.has(self, node: Beginning) -> Bool { node == beginning.empty or @pieces.has(node) }

fn Tree.piece(self, node: Beginning) -> Piece {
  @pieces.get(node) else panic("the node is in the tree")
}

fn Tree.piece_bytes(self, node: Beginning) -> List<u8> {
  @bytes.get(node) else panic("the node is in the tree")
}

fn Tree.hash_at(self, node: Beginning) -> Sha256 {
  if node == beginning.empty { return Sha256.new() }
  Sha256.restore_state(@piece(node).hash_state) else panic("the state came from save_state")
}

// Returns the nodes on the way to `node` that are longer than `from`, the shortest first.
pub fn Tree.path(self, node: Beginning, from: Length = 0) -> List<Beginning> {
  var nodes = List<Beginning>(), at = node
  while at.length > from {
    nodes.push(at)
    at = @piece(at).parent
  }

  nodes.reversed()
}

// Whether `start` is `node` or is on the way to it.
pub fn Tree.begins_with(self, node: Beginning, start: Beginning) -> Bool {
  var at = node
  while at.length > start.length { at = @piece(at).parent }
  at == start
}

// Returns a node's bytes, without the first `from` of them.
pub fn Tree.read(self, node: Beginning, from: Length = 0) -> List<u8> {
  var bytes = List<u8>()
  for step in @path(node, from) {
    bytes.extend(@piece_bytes(step).last_items(step.length - from))
  }

  bytes
}

// Returns the beginnings of these lengths, which are in order, and end among `bytes`. `start_hash`
// has had the `start` bytes that come before those.
fn beginnings_at(
  lengths: [Length],
  start_hash: Sha256,
  start: Length,
  bytes: [u8],
) -> List<Beginning> {
  var beginnings = List<Beginning>(), hash = start_hash, hashed = start
  for length in lengths {
    hash.add(bytes[hashed - start..length - start])
    hashed = length
    beginnings.push(Beginning { length, checksum: hash.digest() })
  }

  beginnings
}

// ## Matching

// A beginning that the tree holds, and the node whose piece it ends in.
data Match { beginning: Beginning, node: Beginning }

// `answers` are a caller's checksums for a search, the shortest first. Any of them may be false.
// The index only suggests where to look: an answer counts once the stored bytes have its checksum.
fn Tree.find_match(self, answers: [Beginning]) -> Match? {
  (node, piece) = try answers.filter_map(answer => @pieces.find(it => it.landmark, answer)).last()
  start = piece.parent.length
  lengths = answers.map(answer => answer.length).filter(length => start < length <= node.length)
  stored = beginnings_at(lengths, @hash_at(piece.parent), start, @piece_bytes(node))
  Match { beginning: try stored.last_where(held => answers.has(held)), node }
}

// Returns the longest of a search's answers that the tree holds, or else the empty beginning.
pub fn Tree.longest_match(self, answers: [Beginning]) -> Beginning {
  @find_match(answers)?.beginning else beginning.empty
}

// Like `longest_match`, but it also makes that beginning a node, which can then be extended.
pub fn Tree.branch_at_match(edit self, answers: [Beginning]) -> Beginning {
  found = @find_match(answers) else return beginning.empty
  @split(found.node, found.beginning.length - @piece(found.node).parent.length)
}

// ## Adding

// Returns the node for `from` followed by `bytes`, and stores whichever of them are new.
pub fn Tree.extend(edit self, from: Beginning, bytes: [u8]) -> Beginning {
  var node = from
  while node.length - from.length < bytes.size {
    node = @descend(node, bytes[node.length - from.length..])
  }

  node
}

// Goes down by one piece, which takes at least one of the bytes.
fn Tree.descend(edit self, node: Beginning, bytes: [u8]) -> Beginning {
  // A piece's first byte is always one of its landmarks.
  next = Beginning { length: node.length + 1, checksum: @hash_at(node).digest_with(bytes[..1]) }
  (child, _) = @pieces.find(it => it.landmark, next)
    else return @add_piece(node, bytes.first_items(max_piece_size))

  @split(child, common_size(@piece_bytes(child), bytes))
}

fn common_size(a: [u8], b: [u8]) -> Size {
  var size: Size = 0
  while size < a.size and size < b.size and a[size] == b[size] { size += 1 }
  size
}

// Returns the node that is `size` bytes into a node's piece, and adds it if it's inside the piece.
fn Tree.split(edit self, node: Beginning, size: Size) -> Beginning {
  bytes = @piece_bytes(node)
  if size == bytes.size { return node }

  middle = @add_piece(@piece(node).parent, bytes[..size])
  (_, rest) = @new_piece(middle, bytes[size..])
  @pieces.put(node, rest)
  @bytes.put(node, bytes[size..])
  middle
}

fn Tree.add_piece(edit self, parent: Beginning, bytes: [u8]) -> Beginning {
  (node, piece) = @new_piece(parent, bytes)
  @pieces.insert(node, piece)
  @bytes.insert(node, bytes)
  node
}

fn Tree.new_piece(self, parent: Beginning, bytes: [u8]) -> (Beginning, Piece) {
  length = Length(parent.length + bytes.size)
  var hash = @hash_at(parent)
  landmarks = beginnings_at(search.landmarks(parent.length, length), hash, parent.length, bytes)
  hash.add(bytes)
  node = Beginning { length, checksum: hash.digest() }
  (node, Piece { parent, landmarks, hash_state: hash.save_state() })
}

// ## Removing

pub fn Tree.is_leaf(self, node: Beginning) -> Bool {
  node != beginning.empty and @pieces.count_by(it => it.parent, node) == 0
}

// Returns the leaf's parent.
pub fn Tree.remove_leaf(edit self, leaf: Beginning) -> Beginning {
  require @is_leaf(leaf)

  parent = @piece(leaf).parent
  @pieces.remove(leaf)
  @bytes.remove(leaf)
  parent
}
