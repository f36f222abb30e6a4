type Slots = List<u8> where it.size <= 5

fn catalog_of(slots: [u8]) -> Catalog {
  var catalog = Catalog.new(4096)
  for number, count in slots { catalog.apply([:joined(DriveId(u32(number)), count)]) }
  catalog
}

test "exactly the room that's reported can be found" (slots: Slots, files: List<(Copies, u16)>) {
  var catalog = catalog_of(slots)
  catalog.apply([:made_folder(1, tree.root, "one", :one), :made_folder(2, tree.root, "two", :two)])
  for number, (copies, size) in files {
    room = available(catalog, copies)
    expect find(catalog, copies, room + 1) is none
    expect room == 0 or find(catalog, copies, room)?.space.size == room
    grant = find(catalog, copies, size) else continue
    catalog.apply(
      grant.claims + [:made_file(number + 3, copies.count, "{number}", grant.space.contents())]
    )
    expect catalog.weight() <= catalog.layout.journal.size * journal.capacity(4096) / 2
  }
}

test "two copies can't use the part of a big drive that the others don't match" {
  catalog = catalog_of([100, 2, 3])

  // The journal takes one of the five pairs.
  expect available(catalog, :two) == 4 * 4096
}

test "a small file goes in a hole, and claims nothing" {
  var catalog = catalog_of([9, 9])
  first = find(catalog, :two, 100) else panic("the drives are empty")
  catalog.apply(first.claims + [:made_file(1, tree.root, "a", first.space.contents())])
  expect first.new_chunks.size == 1 and find(catalog, :two, 3996)?.claims == []
}
