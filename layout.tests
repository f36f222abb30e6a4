fn layout_of(slots: [Size]) -> Layout {
  var layout = Layout.new(4096)
  for number, count in slots { layout.join(DriveId(u32(number)), count) }
  layout
}

fn place(drive: u32, slot: Size) -> Place { Place { drive: DriveId(drive), slot } }

fn pair(first: Place, second: Place) -> Places { :two(Pair { first, second }) }

test "new chunks go to the emptiest drives, each in a slot of its own" {
  layout = layout_of([1, 4, 2])
  expect layout.choose_places([:two, :one, :two])
    == [pair(place(1, 0), place(2, 0)), :one(place(1, 1)), pair(place(1, 2), place(0, 0))]
  expect layout.choose_places([:two, :two, :two, :two]) is none
}

test "a slot can't be claimed twice, and nor can a byte" {
  var layout = layout_of([2, 2])
  layout.claim_chunk(0, :files, :one(place(0, 1)))
  expect layout.claim_chunk(1, :files, :one(place(0, 1))) fails Inconsistent {}
  layout.occupy(Extent { chunk: 0, offset: 0, size: 10 }, :one)
  expect layout.occupy(Extent { chunk: 0, offset: 9, size: 2 }, :one) fails Inconsistent {}
  expect layout.occupy(Extent { chunk: 0, offset: 10, size: 2 }, :two) fails Inconsistent {}
}

test "a copy can't move to the drive that has the other" {
  var layout = layout_of([2, 2, 2])
  layout.claim_chunk(0, :files, pair(place(0, 0), place(1, 0)))
  expect layout.move_copy(0, DriveId(0), place(1, 1)) fails Inconsistent {}
  layout.move_copy(0, DriveId(0), place(2, 1))
  expect layout.free() == [2, 1, 1]
}

test "a chunk gives up its slots along with its last byte" {
  var layout = layout_of([2, 2])
  extent = Extent { chunk: 0, offset: 5, size: 10 }
  layout.claim_chunk(0, :files, pair(place(0, 0), place(1, 0)))
  layout.occupy(extent, :two)
  expect layout.holes(:two).total == 4086
  layout.vacate(extent)
  layout.release_empty()
  expect layout.free() == [2, 2] and layout.holes(:two).total == 0
}

test "a drive that's away offers no slot, and nor do its chunks' holes, until it joins again" {
  var layout = layout_of([9, 3, 3])
  layout.claim_chunk(0, :files, pair(place(0, 0), place(1, 0)))
  layout.claim_chunk(1, :files, pair(place(1, 1), place(2, 0)))
  layout.mark_away(DriveId(0))
  expect layout.holes(:two).total == 4096
  expect layout.choose_places([:two]) == [pair(place(2, 1), place(1, 2))]
  expect layout.claim_chunk(2, :files, :one(place(0, 1))) fails Inconsistent {}
  layout.mark_away(DriveId(1))
  layout.join(DriveId(0), 9)
  expect layout.free() == [8, 0, 2] and layout.holes(:two).total == 0
  layout.join(DriveId(1), 3)
  expect layout.free() == [8, 1, 2] and layout.holes(:two).total == 8192
}

test "a repair can pack into the holes of a drive that was away" {
  var layout = layout_of([2, 2])
  layout.claim_chunk(0, :files, pair(place(0, 0), place(1, 0)))
  layout.mark_away(DriveId(0))
  layout.write_off(DriveId(0))
  expect layout.holes(:two).total == 4096 and not layout.is_away(DriveId(0))
  expect layout.mark_away(DriveId(0)) fails Inconsistent {}
}

test "a drive can't be away with a copy of the journal" {
  var layout = layout_of([2, 2])
  layout.claim_chunk(0, :journal, pair(place(0, 0), place(1, 0)))
  expect layout.mark_away(DriveId(each(0, 1))) fails Inconsistent {}
}
