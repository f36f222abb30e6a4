import random

import drivepool { DriveId, Pool }
import drivepool/drives { Drives }
import drivepool/rack { Bays, Rack }

import ./helpers { members_of, pool_of }
import ./plain { observe, parent_of, used_pool }

with Drives, Bays = Rack.new()

test "a save is at risk until a repair, but a game or an empty file isn't" {
  var pool = pool_of([9, 5, 5])
  for path in ["/saves/world", "/saves/map", "/games/doom"] { pool.write(path, "x") }
  pool.write("/saves/empty", "")
  expect pool.files_at_risk() == []
  Bays.unplug(DriveId(0))
  expect pool.files_at_risk() == ["/saves/map", "/saves/world"]
  _ = pool.repair()
  expect pool.files_at_risk() == []
}

test "the files at risk are just the saves that losing one more drive could take" (seed: u32) {
  var rng = random.new(seed), pool = used_pool(edit rng)
  members = members_of(pool)
  for _ in 0..rng.below(3) { Bays.unplug(members[rng.below(members.size)]) }
  (before, missing) = (observe(pool), pool.missing_drives())
  var taken = Set<Text>()
  for drive in members.filter(member => not missing.has(member)) {
    Bays.unplug(drive)
    for path, item in observe(pool) {
      if item != before[path] and before[parent_of(path)] == :folder(:two) { taken.add(path) }
    }

    Bays.plug_in(drive)
  }

  expect pool.files_at_risk() == taken.keys().sorted()
}
