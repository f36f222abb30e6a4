import random

import drivepool { DriveId, Pool, Traffic }
import drivepool/drives { Drives }
import drivepool/rack { Bays, Rack }

import ./helpers { Scratch, chunk, members_of, pool_of }
import ./plain { observe, parent_of, seen_without, used_pool }

with Drives, Bays = Rack.new()

test "a save is at risk until a repair, but a game or an empty file isn't" {
  var pool = pool_of([9, 5, 5])
  for path in ["/saves/world", "/saves/map", "/games/doom"] { pool.write(path, "x") }
  pool.write("/saves/empty", "")
  expect pool.files_at_risk() == []
  Bays.unplug(DriveId(0))
  expect pool.files_at_risk() == ["/saves/map", "/saves/world"]
  _ = pool.repair()
  expect pool.files_at_risk() == []
}

test "the files at risk are just the saves that losing one more drive could take" (seed: u32) {
  var rng = random.new(seed), pool = used_pool(edit rng)
  members = members_of(pool)
  for _ in 0..rng.below(3) { Bays.unplug(members[rng.below(members.size)]) }
  (before, missing) = (observe(pool), pool.missing_drives())
  var taken = Set<Text>()
  for drive in members.filter(member => not missing.has(member)) {
    Bays.unplug(drive)
    for path, item in observe(pool) {
      if item != before[path] and before[parent_of(path)] == :folder(:two) { taken.add(path) }
    }

    Bays.plug_in(drive)
  }

  expect pool.files_at_risk() == taken.keys().sorted()
}

// Drives that were filled with small files, of which some are gone. A repair usually has to pack.
fn sparse_pool(edit rng: random.Rng) -> Pool {
  var pool = pool_of(List.filled_by(rng.between(4, 6), _ => Size(rng.between(1, 5))))
  var paths = List<Text>()
  while pool.room(:two) > rng.below(2 * chunk) {
    path = "{if rng.chance(0.1) { "/games" } else { "/saves" }}/{paths.size}"
    pool.write(path, rng.bytes(min(rng.below(chunk / 2), pool.room(:two)))) catch :no_room { break }
    paths.push(path)
  }

  share = rng.float() / 2.0 + 0.2
  for path in paths.filter(_ => rng.chance(share)) { pool.remove(path) }
  pool
}

test "wherever a repair is cut short, a save that wasn't at risk still isn't" (seed: u32) {
  set_time_limit(120s)
  var rng = random.new(seed), pool = sparse_pool(edit rng), present = Bays.all()
  for _ in 0..rng.between(1, 2) { _ = present.remove(rng.below(present.size)) }
  pool = Pool.open(present) catch :too_many_missing { return }
  if rng.chance(0.7) {
    _ = pool.carry_on() catch :no_room { Traffic {} }
  }

  (before, at_risk) = (observe(pool), pool.files_at_risk())
  safe = before.keys().filter(path => {
    parent_of(path) == "/saves" and before[path] != :file(none) and not at_risk.has(path)
  })

  // Without `carry_on`, one of the drives may have the only copy of the directories from the start.
  expendable = present.filter(dead => {
    _ = seen_without(present, dead) catch :too_many_missing { return false }
    true
  })

  expect expendable == present or pool.away_drives().is_empty()

  // The repair's writes are held back, and then reach the drives one at a time.
  var held = Scratch.new()
  with Drives = edit held {
    _ = pool.repair() catch :no_room { return }
    expect observe(pool) == before and pool.files_at_risk() == []
  }

  for (drive, at, bytes) in held.writes {
    expect Drives.write(drive, at, bytes)
    with Drives = Scratch.new() {
      expect Pool.open(present).files_at_risk().all(path => at_risk.has(path))
    }

    dead = rng.choice(expendable) else continue
    seen = seen_without(present, dead)
    expect safe.all(path => seen[path] == before[path])
  }
}
