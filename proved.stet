// Laws about several calls. This file is only here for its proofs.

import ./drives { DriveId }
import ./holes { ChunkId }
import ./layout { Inconsistent, Layout, is_moved }
import ./planner { Move, free_after, gain, is_allowed, is_sound, keeps_a_copy, others_can_hold }
import ./placement { can_hold, exact_pair_room, take_pair, take_single, underused }

// Whatever `can_hold` accepts does fit, if each chunk goes to the emptiest drives.
pub fn place_on_emptiest(edit free: [Size], pairs: Size, singles: Size) -> Bool {
  claim if can_hold(old free, pairs, singles) { result }

  spec fits = can_hold(free, pairs, singles)
  for done in 0..pairs {
    invariant if fits { pairs - done <= exact_pair_room(free) }
    invariant if fits { 2 * (pairs - done) + singles <= free.sum() }

    if take_pair(edit free) is none { return false }
  }

  for done in 0..singles {
    invariant if fits { singles - done <= free.sum() }

    if take_single(edit free) is none { return false }
  }

  true
}

// Whatever fits in any way at all, with each pair on two drives, is accepted by `can_hold`.
pub fn place_anywhere(edit free: [Size], pairs: [(Size, Size)], singles: [Size]) -> Bool {
  claim if result { can_hold(old free, pairs.size, singles.size) }

  for done, (a, b) in pairs {
    invariant exact_pair_room(free) + done <= exact_pair_room(old free)
    invariant free.sum() + 2 * done == (old free).sum()

    if a == b or max(a, b) >= free.size or free[a] == 0 or free[b] == 0 { return false }
    free[a] -= 1
    free[b] -= 1
  }

  for done, drive in singles {
    invariant free.sum() + 2 * pairs.size + done == (old free).sum()

    if drive >= free.size or free[drive] == 0 { return false }
    free[drive] -= 1
  }

  true
}

// A move to the underused drive makes room for exactly one more pair. Any other makes none.
pub fn move_a_copy(edit free: [Size], from: Size, to: Size) {
  require from < free.size, to < free.size, from != to, free[to] > 0

  claim if underused(old free) == to {
    exact_pair_room(free) == exact_pair_room(old free) + 1
  } else {
    exact_pair_room(free) <= exact_pair_room(old free)
  }

  free[from] += 1
  free[to] -= 1
}

// A drive can leave whenever the others can hold the chunks. The layout takes each move of the plan
// and then lets the drive go, and no chunk is lost. Without a plan, nothing changes.
pub fn retire_by_plan(edit layout: Layout, drive: DriveId) -> Bool fails Inconsistent {
  require layout.members.has(drive)

  claim succeeds and (result or not others_can_hold(old layout, [drive]))
  claim succeeds
    and if result {
      not layout.members.has(drive) and keeps_chunks(old layout, layout)
    } else {
      identical(layout, old layout)
    }

  moves = planner.plan(layout, [drive]) else return false
  follow_plan(edit layout, [drive], moves)
  layout.leave(drive)
  true
}

// A sound plan finds a free slot for each move, and none is refused. It leaves the drives empty.
pub fn follow_plan(edit layout: Layout, leaving: [DriveId], moves: [Move]) fails Inconsistent {
  proved require is_sound(layout, leaving, moves)
  claim never panics
  claim never fails
  claim keeps_chunks(old layout, layout)
  claim every drive: DriveId { layout.members.has(drive) == (old layout).members.has(drive) }
  claim every _, chunk in layout.chunks {
    every drive in leaving { not chunk.places.is_on(drive) }
  }

  spec start = layout
  for done, move in moves {
    invariant keeps_chunks(start, layout)
    invariant every drive: DriveId { layout.members.has(drive) == start.members.has(drive) }
    invariant every drive: DriveId {
      layout.free_on(drive) == free_after(start, moves[..done], drive)
    }

    invariant every later in done..moves.size {
      layout.chunks.get(moves[later].chunk) == start.chunks.get(moves[later].chunk)
    }

    invariant every id: ChunkId {
      every drive in leaving {
        if layout.chunks.get(id) is some(chunk) and chunk.places.is_on(drive) {
          any later in done..moves.size { moves[later].chunk == id and moves[later].from == drive }
        }
      }
    }

    prove is_allowed(start, leaving, move)
    prove every drive: DriveId {
      free_after(start, moves[..done + 1], drive)
        == free_after(start, moves[..done], drive) + gain(move, drive)
    }

    prove free_after(start, moves[..done + 1], move.to) >= 0
    prove every later in done + 1..moves.size { moves[later].chunk != move.chunk } by {
      counted_twice(moves, done, later)
    }

    make_move(edit layout, move)
  }
}

// These are the calls that `Store.make_moves` makes, by way of the catalog, for a chunk of files.
fn make_move(edit layout: Layout, move: Move) fails Inconsistent {
  proved require is_allowed(layout, [], move) and layout.free_on(move.to) > 0
  claim never panics
  claim succeeds and is_moved(old layout, layout, move.chunk, move.from, move.to)

  var first_slot: Size = 0
  layout.move_copy(move.chunk, move.from, layout.next_vacant(move.to, edit first_slot))
}

// The same chunks are there, each with as many copies and bytes.
spec fn keeps_chunks(before: Layout, after: Layout) -> Bool {
  every id: ChunkId {
    after.chunks.has(id) == before.chunks.has(id)
      and if before.chunks.has(id) {
        after.chunks[id].places.copies() == before.chunks[id].places.copies()
          and after.chunks[id].used == before.chunks[id].used
      }
  }
}

proof fn counted_twice(moves: [Move], earlier: Int, later: Int) {
  require 0 <= earlier < later < moves.size
  claim if moves[earlier].chunk == moves[later].chunk {
    moves.count(move => move.chunk == moves[later].chunk) >= 2
  }
}
