// Laws about several calls. This file is only here for its proofs.

import ./placement { can_hold, exact_pair_room, take_pair, take_single, underused }

// Whatever `can_hold` accepts does fit, if each chunk goes to the emptiest drives.
pub fn place_on_emptiest(edit free: [Size], pairs: Size, singles: Size) -> Bool {
  claim if can_hold(old free, pairs, singles) { result }

  spec fits = can_hold(free, pairs, singles)
  for done in 0..pairs {
    invariant if fits { pairs - done <= exact_pair_room(free) }
    invariant if fits { 2 * (pairs - done) + singles <= free.sum() }

    if take_pair(edit free) is none { return false }
  }

  for done in 0..singles {
    invariant if fits { singles - done <= free.sum() }

    if take_single(edit free) is none { return false }
  }

  true
}

// Whatever fits in any way at all, with each pair on two drives, is accepted by `can_hold`.
pub fn place_anywhere(edit free: [Size], pairs: [(Size, Size)], singles: [Size]) -> Bool {
  claim if result { can_hold(old free, pairs.size, singles.size) }

  for done, (a, b) in pairs {
    invariant exact_pair_room(free) + done <= exact_pair_room(old free)
    invariant free.sum() + 2 * done == (old free).sum()

    if a == b or max(a, b) >= free.size or free[a] == 0 or free[b] == 0 { return false }
    free[a] -= 1
    free[b] -= 1
  }

  for done, drive in singles {
    invariant free.sum() + 2 * pairs.size + done == (old free).sum()

    if drive >= free.size or free[drive] == 0 { return false }
    free[drive] -= 1
  }

  true
}

// A move to the underused drive makes room for exactly one more pair. Any other makes none.
pub fn move_a_copy(edit free: [Size], from: Size, to: Size) {
  require from < free.size, to < free.size, from != to, free[to] > 0

  claim if underused(old free) == to {
    exact_pair_room(free) == exact_pair_room(old free) + 1
  } else {
    exact_pair_room(free) <= exact_pair_room(old free)
  }

  free[from] += 1
  free[to] -= 1
}
