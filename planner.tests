import random

import ./holes { Extent }
import ./layout { Place }

// A chunk's drives are the bits of a number.
type World { slots: List<Size>, chunks: List<u8> }

fn World.free(self, chunks: [u8]) -> List<Int> {
  List.filled_by(@slots.size, drive => @slots[drive] - chunks.count(on => (on >> drive) & 1 == 1))
}

// Chunk n has n + 1 bytes in use.
fn World.layout(self) -> Layout {
  var layout = Layout.new(4096), next_slots = List.filled(@slots.size, 0)
  for drive, slots in @slots { layout.join(DriveId(u32(drive)), slots) }
  for id, on in @chunks {
    var list = List<Place>()
    for drive in 0..@slots.size {
      if (on >> drive) & 1 == 0 { continue }
      list.push(Place { drive: DriveId(u32(drive)), slot: next_slots[drive] })
      next_slots[drive] += 1
    }

    places: Places = if list is [first, second] {
      :two(Pair { first, second })
    } else {
      :one(list[0])
    }

    layout.claim_chunk(id, :files, places)
    layout.occupy(Extent { chunk: id, offset: 0, size: id + 1 }, places.copies())
  }

  layout
}

fn moves_of(world: World, leaving: [u32]) -> List<(Int, Int, Int)>? {
  moves = try plan(world.layout(), leaving.map(drive => DriveId(drive)))
  moves.map(move => (Int(move.chunk), Int(u32(move.from)), Int(u32(move.to))))
}

test "a new drive gets the smallest chunks, and only while that adds room" {
  expect moves_of(World { slots: [4, 4, 4], chunks: [3, 3, 3, 3] }, []) == [(0, 0, 2), (1, 1, 2)]
  expect moves_of(World { slots: [4, 4, 4], chunks: [3, 3] }, []) == []
}

test "when only the twin's drive has room, another chunk makes way" {
  expect moves_of(World { slots: [1, 2, 1], chunks: [0b011, 0b100] }, [0]) == [(1, 2, 1), (0, 0, 2)]
}

test "room on the twin's drive alone isn't enough" {
  expect moves_of(World { slots: [2, 99, 1], chunks: [0b011, 0b011] }, [0]) is none
}

// The most pairs that fit, found by trying every way.
fn most_pairs(free: [Int]) -> Int {
  fullest = free.find_where(slots => slots > 0) else return 0
  var rest = copy free
  rest[fullest] -= 1
  var most = most_pairs(rest)
  for other in fullest + 1..free.size {
    if rest[other] == 0 { continue }
    rest[other] -= 1
    most = max(most, 1 + most_pairs(rest))
    rest[other] += 1
  }

  most
}

// Tries every arrangement on the drives in `staying`. For each count of free slots that they can be
// left with, it returns the fewest copies that have to move.
fn fewest_moves(world: World, staying: u8) -> Map<List<Int>, Int> {
  start = List.filled_by(world.slots.size, n => if (staying >> n) & 1 == 1 {
    Int(world.slots[n])
  } else {
    0
  })

  var reached = Map.of_pairs([(start, 0)])
  for before in world.chunks {
    var next = Map<List<Int>, Int>()
    for number in 1..1 << world.slots.size {
      after = u8(number)
      if after.count_ones() != before.count_ones() { continue }
      for free, moves in reached {
        left = List.filled_by(free.size, drive => free[drive] - ((number >> drive) & 1))
        if left.any(slots => slots < 0) { continue }
        total = moves + Int((after & ~before).count_ones())
        edit fewest = next.get_or_insert(left, total)
        fewest = min(fewest, total)
      }
    }

    reached = next
  }

  reached
}

fn random_world(edit rng: random.Rng) -> World {
  count = rng.between(3, 5)
  var world = World { slots: List.filled_by(count, _ => Size(rng.between(1, 5))), chunks: [] }
  for _ in 0..rng.below(10) {
    on = u8((1 << rng.below(count)) | (1 << rng.below(count)))
    if world.free(world.chunks + [on]).all(slots => slots >= 0) { world.chunks.push(on) }
  }

  world
}

test "a plan exists if any arrangement does, leaves the most room, and has the fewest moves" (
  seed: u32,
) {
  var rng = random.new(seed)
  for _ in 0..5 {
    world = random_world(edit rng)
    leaving: List<u32> = if rng.chance(0.8) { [0] } else { [] }
    outcomes = fewest_moves(world, if leaving.is_empty() { 0xff } else { 0xfe })
    planned = moves_of(world, leaving)
    expect (planned is none) == outcomes.is_empty()
    moves = planned else continue
    var chunks = copy world.chunks
    for (chunk, from, to) in moves {
      expect (chunks[chunk] >> from) & 1 == 1 and (chunks[chunk] >> to) & 1 == 0
      expect world.free(chunks)[to] > 0
      chunks[chunk] ^= u8((1 << from) | (1 << to))
    }

    free = world.free(chunks)
    expect leaving.all(drive => free[drive] == world.slots[drive])
    best = outcomes.map((left, count) => (-most_pairs(left), count)).min()
    expect best == (-most_pairs(free[leaving.size..]), moves.size)
  }
}

test "there's no plan if both copies of a chunk are leaving" {
  expect moves_of(World { slots: [1, 1, 9, 9], chunks: [0b011] }, [0, 1]) is none
}
