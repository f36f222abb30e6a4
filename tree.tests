fn extent(chunk: Size, offset: Size, size: Size) -> Extent { Extent { chunk, offset, size } }

// This has /games, which keeps one copy, and /games/doom.
fn sample() -> Tree {
  var tree = Tree.new()
  tree.add(1, Node { parent: root, name: "games", body: :folder(Folder { copies: :one }) })
  doom = File.new(:stored([extent(0, 10, 5), extent(0, 15, 5), extent(3, 0, 7)]))
  tree.add(2, Node { parent: 1, name: "doom", body: :file(doom) })
  tree
}

test "paths are followed a name at a time" {
  tree = sample()
  expect tree.find("/") == root and tree.find("games//doom/") == 2 and tree.copies(2) == :one
  expect tree.spot("/games/quake") == Spot { parent: 1, name: "quake", occupant: none }
  expect tree.find("/saves") fails :not_found
  expect tree.spot("/games/doom/x") fails :not_a_folder
  expect tree.spot(each("", "/", "/games/..", "./a", "x".repeat(256))) fails :bad_path
}

test "a slice of a file crosses its extents, which are merged where they touch" {
  tree = sample()
  expect tree.file(2).slice(0, 17) == [extent(0, 10, 10), extent(3, 0, 7)]
  expect tree.file(2).slice(8, 3) == [extent(0, 18, 2), extent(3, 0, 1)]
  expect tree.file(2).slice(10, 1) == [extent(3, 0, 1)] and tree.file(2).slice(17, 0) == []
}

test "removing a folder frees all that's below it" {
  var tree = sample()
  expect tree.remove(1) == [extent(0, 10, 10), extent(3, 0, 7)]
  expect tree.nodes.size == 1 and tree.name_bytes == 0 and tree.extent_count == 0
  expect tree.remove(root) fails Inconsistent {}
}
