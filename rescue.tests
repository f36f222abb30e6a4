import random

import ./layout { Place }
import ./room
import ./tree

const missing = DriveId(0)

// The journal has a chunk on each of these pairs of drives, and needs at least `needed`. Each drive
// has so many free slots, and one that's taken by a file.
fn catalog_of(free: [Size], journal: [(u32, u32)], needed: Size) -> Catalog {
  var catalog = Catalog.new(4096), next: List<Size> = List.filled(free.size, 1)
  for number, count in free {
    drive = DriveId(u32(number))
    slots = 1 + count + journal.count(((a, b)) => a == number or b == number)
    file_place = Place { drive, slot: 0 }
    catalog.apply([:joined(drive, slots), :claimed(100 + number, :files, :one(file_place))])
  }

  for id, (a, b) in journal {
    first = Place { drive: DriveId(a), slot: next[a] }
    second = Place { drive: DriveId(b), slot: next[b] }
    catalog.apply([:claimed(id, :journal, :two(Pair { first, second }))])
    for drive in [a, b] { next[drive] += 1 }
  }

  while room.journal_needed(catalog) < needed {
    id = catalog.tree.next_id
    catalog.apply([:made_folder(id, tree.root, "{id}".pad_end(255), :two)])
  }

  catalog
}

fn move(chunk: Size, from: u32, to: u32) -> Move {
  Move { chunk, from: DriveId(from), to: DriveId(to) }
}

test "a lost copy goes to the emptiest drive that doesn't have the other" {
  expect plan(catalog_of([9, 9, 2, 3], [(0, 1)], 1), [missing])?.moves == [move(0, 0, 3)]
  expect plan(catalog_of([9, 9, 0, 0], [(0, 1)], 1), [missing]) is none
}

test "a journal that has lost nothing stays where it is, however uneven that leaves the drives" {
  expect plan(catalog_of([9, 0, 0, 99], [(1, 2)], 1), [missing]) == Rescue { trimmed: 0, moves: [] }
}

test "if only the other copy's drive has room, another chunk makes way" {
  rescue = plan(catalog_of([9, 1, 0, 0], [(0, 1), (2, 3)], 2), [missing])
  expect rescue == Rescue { trimmed: 0, moves: [move(1, 2, 1), move(0, 0, 2)] }
}

test "spare chunks are given up only as far as it takes" {
  rescue = plan(catalog_of([9, 0, 2], [(0, 1), (0, 1), (0, 1)], 1), [missing])
  expect rescue?.trimmed == 1 and rescue?.moves.size == 2
}

// Tries every way to put so many pairs in these slots.
fn can_place(slots: [Int], pairs: Int) -> Bool {
  if pairs == 0 { return true }
  for a in 0..slots.size {
    for b in 0..a {
      if slots[a] == 0 or slots[b] == 0 { continue }
      var left = copy slots
      for drive in [a, b] { left[drive] -= 1 }
      if can_place(left, pairs - 1) { return true }
    }
  }

  false
}

test "there's a plan just if some arrangement fits, and it moves only the journal" (seed: u32) {
  var rng = random.new(seed)
  free = List.filled_by(rng.between(3, 5), _ => Size(rng.below(3)))
  gone = [missing, DriveId(1)][..rng.between(1, 2)]
  journal = List.filled_by(rng.between(1, 4), _ => {
    kept = rng.between(gone.size, free.size - 1)
    (u32(kept), u32((kept + rng.between(1, free.size - 1)) % free.size))
  })

  var catalog = catalog_of(free, journal, rng.between(1, journal.size))

  // With five drives, even an empty catalog needs two chunks.
  needed = min(room.journal_needed(catalog), journal.size)
  slots = catalog.layout.members.values()[gone.size..].map(member => member.slots - 1)
  found = plan(catalog, gone)
  expect (found is not none) == can_place(slots, needed)
  rescue = found else return
  expect rescue.trimmed == 0 or not can_place(slots, journal.size - rescue.trimmed + 1)
  catalog.apply([:trimmed_journal(rescue.trimmed)])
  for step in rescue.moves {
    expect catalog.layout.journal.has(step.chunk) and not gone.has(step.to)
    var slot: Size = 0
    catalog.apply([:moved(step.chunk, step.from, catalog.layout.next_vacant(step.to, edit slot))])
  }

  for drive in gone { expect catalog.apply([:went_away(drive)]) succeeds }
}
