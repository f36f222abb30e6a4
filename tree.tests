import random

fn extent(chunk: Size, offset: Size, size: Size) -> Extent { Extent { chunk, offset, size } }

// This has /games, which keeps one copy, and /games/doom.
fn sample() -> Tree {
  var tree = Tree.new()
  tree.add(1, Node { parent: root, name: "games", body: :folder(Folder { copies: :one }) })
  doom = File.new(:stored([extent(0, 10, 5), extent(0, 15, 5), extent(3, 0, 7)]))
  tree.add(2, Node { parent: 1, name: "doom", body: :file(doom) })
  tree
}

test "paths are followed a name at a time" {
  tree = sample()
  expect tree.find("/") == root and tree.find("games//doom/") == 2 and tree.copies(2) == :one
  expect tree.spot("/games/quake") == Spot { parent: 1, name: "quake", occupant: none }
  expect tree.find("/saves") fails :not_found
  expect tree.spot("/games/doom/x") fails :not_a_folder
  expect tree.spot(each("", "/", "/games/..", "./a", "x".repeat(256))) fails :bad_path
}

test "a slice of a file crosses its extents, which are merged where they touch" {
  tree = sample()
  space = tree.file(2).space()
  expect space.slice(0, 17) == [extent(0, 10, 10), extent(3, 0, 7)]
  expect space.slice(8, 3) == [extent(0, 18, 2), extent(3, 0, 1)]
  expect space.slice(10, 1) == [extent(3, 0, 1)] and space.slice(17, 0) == []
}

test "removing a folder frees all that's below it" {
  var tree = sample()
  expect tree.remove(1) == [extent(0, 10, 10), extent(3, 0, 7)]
  expect tree.nodes.size == 1 and tree.name_bytes == 0 and tree.extent_count == 0
  expect tree.remove(root) fails Inconsistent {}
}

test "overwriting splits the extents at its ends, and gives back what lay between" {
  var tree = sample()
  expect tree.overwrite(2, 8, [extent(5, 0, 3)]) == [extent(0, 18, 2), extent(3, 0, 1)]
  expect tree.file(2).extents() == [extent(0, 10, 8), extent(5, 0, 3), extent(3, 1, 6)]
  expect tree.overwrite(2, 16, [extent(6, 0, 4)]) == [extent(3, 6, 1)]
  expect tree.file(2).size() == 20 and tree.extent_count == 4
  expect tree.overwrite(2, 21, []) fails Inconsistent {}
  expect tree.overwrite(1, 0, []) fails Inconsistent {}
  _ = tree.replace(2, :lost(20))
  expect tree.overwrite(2, 0, []) fails Inconsistent {}
}

// An extent for each byte.
fn one_by_one(extents: [Extent]) -> List<Extent> {
  extents.flat_map(run => List.filled_by(run.size, n => extent(run.chunk, run.offset + n, 1)))
}

// These are few and small, so that they often touch.
fn random_extents(edit rng: random.Rng) -> List<Extent> {
  List.filled_by(rng.below(4), _ => extent(rng.below(2), rng.below(5), rng.between(1, 4)))
}

test "an overwritten file is the one that a plain list of its bytes would make" (seed: u32) {
  var rng = random.new(seed), tree = sample(), plain = List<Extent>()
  _ = tree.replace(2, :stored([]))
  for _ in 0..30 {
    (offset, extents) = (rng.below(plain.size + 1), random_extents(edit rng))
    var replaced = List<Extent>()
    for number, byte in one_by_one(extents) {
      if offset + number == plain.size {
        plain.push(byte)
      } else {
        replaced.push(replace(edit plain[offset + number], byte))
      }
    }

    expect one_by_one(tree.overwrite(2, offset, extents)) == replaced
    expect tree.file(2) == File.new(:stored(plain))
    expect tree.extent_count == tree.file(2).extents().size
  }
}
