// A drive drops out of a call, is used by itself, and meets the others again.

import drivepool { DriveId, Pool, Traffic }
import drivepool/drives { Drives }
import drivepool/rack { Bays, Rack }

import ./helpers { chunk, drive_of }

with Drives, Bays = Rack.new()

fn pool_with_junk(count: Size) -> Pool {
  var pool = Pool.format(List.filled_by(count, _ => drive_of(9)), chunk)
  pool.write("/world", "a castle")
  pool.write("/junk", "x")
  pool
}

fn world_on(drives: [DriveId]) -> Text { Pool.open(drives).read("/world").utf8_lossy() }

test "a removal on a drive that dropped out of a save doesn't undo the save" {
  var pool = pool_with_junk(2), is_saved = true
  dropped = DriveId(each(0, 1))
  Bays.unplug_after(each(0..12), dropped)
  pool.write("/world", "a palace") catch :drive_missing { is_saved = false }
  Bays.restore_power()
  var alone = Pool.open([dropped])
  alone.remove("/junk")
  world = world_on(Bays.all())
  expect world == "a palace" or (world == "a castle" and not is_saved)
}

test "a removal on a drive that dropped out of a repair doesn't keep the pool from opening" {
  var pool = pool_with_junk(3)
  Bays.unplug(DriveId(0))
  Bays.unplug_after(each(0..40), DriveId(1))
  _ = pool.repair() catch :drive_missing | :too_many_missing { Traffic {} }
  Bays.restore_power()
  var opened = some(Pool.open([DriveId(1)])) catch :too_many_missing { none }
  if edit opened is some(alone) { alone.remove("/junk") }
  expect world_on(Bays.all()) == "a castle"
}
