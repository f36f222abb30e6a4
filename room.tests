import ./drives { DriveId }

type Slots = List<u8> where it.size <= 5

fn catalog_of(slots: [u8], chunk_size: layout.ChunkSize = 4096) -> Catalog {
  var catalog = Catalog.new(chunk_size)
  for number, count in slots { catalog.apply([:joined(DriveId(u32(number)), count)]) }
  catalog
}

test "exactly the room that's reported can be found" (slots: Slots, files: List<(Copies, u16)>) {
  var catalog = catalog_of(slots)
  catalog.apply([:made_folder(1, tree.root, "one", :one), :made_folder(2, tree.root, "two", :two)])
  for number, (copies, size) in files {
    room = available(catalog, copies)
    expect find(catalog, copies, room + 1) is none
    expect room == 0 or find(catalog, copies, room)?.space.size == room
    grant = find(catalog, copies, size) else continue
    catalog.apply(
      grant.claims
        + [:made_file(number + 3, copies.count, "{number}", :stored(grant.space.extents))]
    )
    expect catalog.weight() <= catalog.layout.journal.size * journal.capacity(4096) / 2
  }
}

test "two copies can't use the part of a big drive that the others don't match" {
  catalog = catalog_of([100, 2, 3])

  // The journal takes one of the five pairs.
  expect available(catalog, :two) == 4 * 4096
}

test "a small file goes in a hole, and claims nothing" {
  var catalog = catalog_of([9, 9])
  first = find(catalog, :two, 100) else panic("the drives are empty")
  catalog.apply(first.claims + [:made_file(1, tree.root, "a", :stored(first.space.extents))])
  expect first.new_chunks.size == 1 and find(catalog, :two, 3996)?.claims == []
}

// One chunk is full, but for so many holes of 10 bytes. The journal fits in one more.
fn catalog_with_holes(slots: [u8], copies: Copies, count: Size) -> Catalog {
  var catalog = catalog_of(slots, 16_384)
  grant = find(catalog, copies, 16_384) else panic("the drives are empty")
  [whole] = grant.space.extents else panic("it's one chunk")
  kept = List.filled_by(count, n => Extent { ..whole, offset: 20 * n, size: 10 })
    + [Extent { ..whole, offset: 20 * count, size: 16_384 - 20 * count }]
  catalog.apply(
    grant.claims + [:chose(tree.root, copies), :made_file(1, tree.root, "a", :stored(kept))]
  )

  catalog
}

test "a grant in over four holes is traded for a new chunk, unless that leaves the journal none" {
  (slots, copies, count) = (each(2, 3, 4, 9), each(Copies.all), each(4, 5, 9))
  catalog = catalog_with_holes([u8(slots), u8(slots)], copies, count)
  scattered = find(catalog, copies, 10 * count) else panic("the holes are enough")
  grant = gather(catalog, copies, scattered)
  expect scattered.space.extents.size == count and grant.space.size == 10 * count
  if count > 4 and slots >= 4 {
    expect grant.space.extents.size == 1 and grant.new_chunks.values()[0].copies() == copies
  } else {
    expect grant == scattered
  }
}
