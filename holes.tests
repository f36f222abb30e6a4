fn holes_of(extents: [(Size, Size, Size)]) -> Holes {
  var holes = Holes.new()
  for (chunk, offset, size) in extents { holes.add(Extent { chunk, offset, size }) }
  holes
}

test "neighbors merge, but not across chunks" {
  expect holes_of([(0, 0, 2), (0, 5, 3), (0, 2, 3), (1, 8, 1)]).count() == 2
}

test "the tightest hole is chosen, or else the largest few" {
  holes = holes_of([(0, 0, 9), (1, 0, 4), (2, 0, 2)])
  expect holes.choose(3) == [Extent { chunk: 1, offset: 0, size: 3 }]
  expect holes.choose(10)?.map(extent => (extent.chunk, extent.size)) == [(0, 9), (2, 1)]
  expect holes.choose(16) is none and holes.choose(7, Set.of([0])) is none
}

test "no hole is chosen twice when they run out" {
  expect holes_of([(0, 0, 9), (1, 0, 2)]).choose(14) is none
}

type Step = allocate(u8) | free(u8) | withhold(Bool, Bool)

test "holes agree with a flag for each byte" (steps: List<Step>) {
  var holes = holes_of([(0, 0, 32), (1, 0, 32)]), is_used = [[false; 32]; 2], held = List<Extent>()
  var is_withheld = [false; 2]
  for step in steps {
    match step {
      :allocate(number) => {
        size = Int(number) % 24
        chosen = holes.choose(size)
        expect (chosen is none) == (size > holes.total)
        extents = chosen else continue
        expect extents.sum(extent => extent.size) == size
        for extent in extents {
          expect not is_withheld[extent.chunk]
          expect not is_used[extent.chunk][extent.offset..extent.end()].has(true)
          expect holes.fill(extent) and not holes.fill(extent)
          is_used[extent.chunk][extent.offset..extent.end()].fill(true)
          held.push(extent)
        }
      }
      :free(pick) => if not held.is_empty() {
        extent = held.remove(Int(pick) % held.size)
        holes.add(extent)
        is_used[extent.chunk][extent.offset..extent.end()].fill(false)
      }
      :withhold(first, second) => {
        count = holes.count()
        is_withheld = [first, second]
        for chunk, flag in is_withheld { holes.set_withheld(chunk, flag) }
        expect holes.count() == count
      }
    }

    offered = [0, 1].filter(chunk => not is_withheld[chunk])
    expect holes.total == offered.sum(chunk => is_used[chunk].count(flag => not flag))
    for chunk, flags in is_used {
      parts = holes.used_parts(chunk, 32)
      for at, flag in flags {
        expect flag == parts.any(part => part.offset <= at < part.end())
      }
    }
  }
}
