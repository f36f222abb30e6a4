import codec

import ./layout { Pair, Place }

// This has the largest numbers that there are, since those take the most bytes.
const big: Size = (1 << 56) - 9

fn sample() -> Catalog {
  (a, b) = (DriveId(0xffff_fffe), DriveId(0xffff_ffff))
  pair = Pair { first: Place { drive: a, slot: 70_000 }, second: Place { drive: b, slot: 70_000 } }
  var catalog = Catalog.new(1 << 32)
  catalog.apply([
    :joined(a, 1 << 17),
    :joined_as(b, 1 << 17, u64.max_value()),
    :claimed(big, :files, :two(pair)),
    :made_folder(big, tree.root, "saves", :two),
    :made_file(big + 1, big, "w".repeat(255), :stored([extent(1 << 31, 1 << 30)])),
    :made_file(big + 2, big, "lost", :lost(big)),
  ])

  catalog
}

fn extent(offset: Size, size: Size) -> Extent { Extent { chunk: big, offset, size } }

test "a snapshot rebuilds the catalog" {
  original = sample()
  var rebuilt = Catalog.new(1 << 32)
  rebuilt.apply(bytes.try_decode<List<Change>>(bytes.encode(original.snapshot())) else [])
  expect rebuilt.snapshot() == original.snapshot() and rebuilt.weight() == original.weight()
}

test "a snapshot keeps a drive away, which weighs no more than writing it off" {
  var original = sample(), rebuilt = Catalog.new(1 << 32)
  (drive, weight) = (DriveId(0xffff_ffff), original.weight())
  original.apply([:went_away(drive)])
  rebuilt.apply(bytes.try_decode<List<Change>>(bytes.encode(original.snapshot())) else [])
  expect rebuilt.layout.is_away(drive) and rebuilt.layout.holes(:two).total == 0
  expect rebuilt.weight() == weight
  expect bytes.encode(Change.went_away(drive)).size <= bytes.encode(Change.written_off(drive)).size
}

test "no change takes more bytes than it weighs" {
  for change in sample().snapshot() {
    limit = match change {
      :joined_as(drive, _, _) => member_weight - bytes.encode(Change.written_off(drive)).size
      :claimed(_, _, _) => chunk_weight
      :made_folder(_, _, name, _) | :made_file(_, _, name, :lost(_)) => entry_weight + name.size
      :made_file(_, _, name, _) => entry_weight + name.size + extent_weight
      :chose(_, _) => entry_weight
      else => 0
    }

    expect bytes.encode(change).size <= limit
  }
}

test "the largest drive that there can be takes no more bytes than a member weighs" {
  drive = DriveId(0xffff_ffff)
  joined = Change.joined_as(drive, layout.slots_in(Size.largest(), 4096), u64.max_value())
  expect bytes.encode(joined).size + bytes.encode(Change.written_off(drive)).size <= member_weight
}

test "a chunk that one change empties is still there for the next" {
  var catalog = sample()
  catalog.apply([:removed(big + 1), :replaced(big + 2, :stored([extent(0, 1)]))])
  expect catalog.layout.chunks.size == 1
  catalog.apply([:removed(big)])
  expect catalog.layout.chunks.is_empty()
}

test "a file can't have other copies than its folder chose" {
  var catalog = sample()
  catalog.apply([:made_folder(1, tree.root, "games", :one)])
  expect catalog.apply([:made_file(2, 1, "doom", :stored([extent(0, 1)]))]) fails Inconsistent {}
}

test "overwriting frees the old bytes, and can't put the new ones where those are" {
  var catalog = sample()
  free = catalog.layout.holes(:two).total
  catalog.apply([:overwritten(big + 1, 100, [extent(0, 10)])])
  expect catalog.layout.holes(:two).total == free and catalog.layout.chunk(big).used == 1 << 30
  expect catalog.apply([:overwritten(big + 1, 100, [extent(0, 10)])]) fails Inconsistent {}
}

test "a batch that was saved before files could be overwritten is read as it was" {
  (a, b) = (DriveId(1), DriveId(2))
  pair = Pair { first: Place { drive: a, slot: 3 }, second: Place { drive: b, slot: 4 } }
  batch: List<Change> = [
    :joined(a, 9),
    :written_off(a),
    :left(a),
    :claimed(5, :files, :two(pair)),
    :moved(5, a, pair.second),
    :trimmed_journal(1),
    :made_folder(6, tree.root, "saves", :two),
    :made_file(7, 6, "world", :stored([extent(0, 8)])),
    :replaced(7, :lost(8)),
    :extended(7, [extent(8, 2)]),
    :renamed(7, tree.root, "old"),
    :chose(6, :one),
    :removed(6),
    :went_away(b),
  ]

  hex = "6ec24d190109c1af5b01c13afe01c396bc05c0777ec10d3682257fc09082e437d9f9040282e437d9"
    + "f90301c3411e050182e437d9f90402c1267701c49d390600457361766573c00d36c4298b07064577"
    + "6f726c64c1b393a1037dbd02c7fcfa1ef7ffffffffffff0008c21da007c10f9108c2ed7d07a1037d"
    + "bd02c7fcfa1ef7ffffffffffff0802c3027d0700436f6c64c2801106c0c8a3c12cc006c115ac02"
  expect bytes.try_decode<List<Change>>(codec.from_hex(hex) else panic("it's hex")) == batch
}
