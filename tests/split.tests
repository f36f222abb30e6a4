// A pool's drives are parted, each group is used by itself, and they meet again.

import drivepool { DriveId, Pool }
import drivepool/drives { Drives }
import drivepool/rack { Bays, Rack }

import ./helpers { drive_of, pool_of }

with Drives, Bays = Rack.new()

// A pool of two went on with drives 1 and 2, and saved a new world. This is drive 0 by itself.
fn left_behind() -> Pool {
  var pool = pool_of([5, 5])
  pool.write("/saves/world", "old")
  Bays.unplug(DriveId(0))
  _ = pool.add_drive(drive_of(5))
  _ = pool.repair()
  pool.write("/saves/world", "new")
  Bays.plug_in(DriveId(0))
  Pool.open([DriveId(0)])
}

fn world_on(drives: [DriveId]) -> List<u8> { Pool.open(drives).read("/saves/world") }

test "a drive that was left behind can't take a drive of the pool that went on" {
  var alone = left_behind()
  expect alone.add_drive(DriveId(2)) fails :drive_in_use
  expect world_on([DriveId(2)]) == copy "new".bytes
}

test "groups that have each been repaired are two pools, and neither hides the other" {
  var alone = left_behind()
  _ = alone.add_drive(drive_of(5))
  _ = alone.repair()
  for _ in 0..each(0, 3) { _ = Pool.open([DriveId(0), DriveId(3)]) }
  expect Pool.open(Bays.all()) fails :mixed_pools
  expect world_on([DriveId(1), DriveId(2)]) == copy "new".bytes
  expect world_on([DriveId(0), DriveId(3)]) == copy "old".bytes
}

test "a drive that the other group has erased and filled isn't read as if it were unchanged" {
  _ = left_behind()
  for _ in 0..9 { _ = Pool.open([DriveId(1), DriveId(2)]) }
  drivepool.erase(DriveId(2))
  var alone = Pool.open([DriveId(0)])
  _ = alone.add_drive(DriveId(2))
  _ = alone.repair()
  alone.write("/saves/other", "xyz")
  expect world_on(Bays.all()) fails :mixed_pools
  expect world_on([DriveId(1)]) == copy "new".bytes
}
