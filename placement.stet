// The arithmetic of placing chunks. A drive is divided into slots that hold one chunk each, and
// `free` has each drive's number of empty slots. A pair is a chunk with two copies, and a single is
// a chunk with one.

// How many more pairs fit. Each takes two slots, and at least one of those isn't on the emptiest
// drive.
pub spec fn exact_pair_room(free: [Size]) -> Int {
  min(free.sum() / 2, free.sum() - (free.max() else 0))
}

pub fn pair_room(free: [Size]) -> Int {
  claim result == exact_pair_room(free)

  total: Int = free.sum()
  min(total / 2, total - (free.max() else 0))
}

// Whether so many pairs and singles fit together.
pub fn can_hold(free: [Size], pairs: Size, singles: Size) -> Bool {
  claim result == (pairs <= exact_pair_room(free) and 2 * pairs + singles <= free.sum())

  pairs <= pair_room(free) and 2 * pairs + singles <= free.sum()
}

// The drive with the most free slots, leaving out `except`. It's none if they're all full.
pub fn emptiest(free: [Size], except: Size? = none) -> Size? {
  claim if result is some(best) {
    best < free.size
      and except != best
      and free[best] > 0
      and every drive in 0..free.size { except == drive or free[drive] <= free[best] }
  } else {
    every drive in 0..free.size { except == drive or free[drive] == 0 }
  }

  var best: Size? = none, most = 0
  for drive, slots in free {
    invariant if best is some(b) {
      b < drive and except != b and free[b] == most > 0
    } else {
      most == 0
    }

    if slots > most and except != drive { (best, most) = (drive, slots) }
  }

  best
}

// Takes a slot on the emptiest drive.
pub fn take_single(edit free: [Size]) -> Size? {
  claim (result is none) == ((old free).sum() == 0)
  claim if result is some(drive) {
    free == (old free).with_item_at(drive, (old free)[drive] - 1)
      and every slots in old free { slots <= (old free)[drive] }
  }

  drive = try emptiest(free)
  free[drive] -= 1
  drive
}

// Takes a slot on each of the two emptiest drives. That uses up the room for just one pair, so
// repeating it fits as many as `pair_room` said.
pub fn take_pair(edit free: [Size]) -> (Size, Size)? {
  spec before = old free

  claim (result is none) == (exact_pair_room(before) == 0)
  claim if result is some((a, b)) {
    a != b
      and free == before.with_item_at(a, before[a] - 1).with_item_at(b, before[b] - 1)
      and exact_pair_room(free) == exact_pair_room(before) - 1
      and every other in 0..before.size {
        other == a or other == b or before[other] <= min(before[a], before[b])
      }
  }

  first = try emptiest(free)
  second = try emptiest(free, except: first)
  free[first] -= 1
  free[second] -= 1
  (first, second)
}

// The drive that's so much emptier than the rest that some of its slots can't be paired, if there
// is one. Moving a copy to it makes room for one more pair, and no other move makes any.
pub fn underused(free: [Size]) -> Size? {
  drive = try emptiest(free)
  if 2 * free[drive] >= free.sum() + 2 { drive } else { none }
}
