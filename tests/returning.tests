// Drives that drop out and come back, together with a second fault.

import drivepool { DriveId, Pool }
import drivepool/drives { Drives }
import drivepool/rack { Bays, Rack }

import ./helpers { pool_of }

with Drives, Bays = Rack.new()

// The directories are on drives 0 and 1.
fn pool_with_saves(slots: [Size]) -> Pool {
  var pool = pool_of(slots)
  for name in ["world", "a", "b"] { pool.write("/saves/{name}", name) }
  pool
}

fn has_world(pool: Pool) -> Bool { pool.read("/saves/world") == copy "world".bytes }

test "if both drives with the directories drop out, the pool opens once they're back" {
  _ = pool_with_saves([9, 9, 3])
  Bays.unplug(DriveId(0))
  var pool = Pool.open(Bays.all())
  Bays.unplug_after(each(0..16), DriveId(1))
  pool.remove("/saves/a") catch :too_many_missing {}
  Bays.restore_power()
  expect has_world(Pool.open(Bays.all()))
}

fn cut_power_while_opening(writes: Size) {
  Bays.cut_power_after(writes)
  _ = some(Pool.open(Bays.all())) catch :too_many_missing { none }
  Bays.restore_power()
}

test "a power cut can't take the last label of a drive that dropped out while writing the other" {
  var pool = pool_with_saves([9, 3])
  pool.write("/games/doom", "doom")
  Bays.unplug_after(each(0..16), DriveId(0))
  _ = Pool.open(Bays.all())
  Bays.restore_power()
  cut_power_while_opening(each(0..8))
  pool = Pool.open(Bays.all())
  expect pool.missing_drives() == [] and pool.read("/games/doom") == copy "doom".bytes
}

test "a power cut can't spoil the last drive of two while it's brought up to date" {
  _ = pool_with_saves([9, 9])
  Bays.unplug(DriveId(0))
  for name in ["a", "b"][..each(1, 2)] {
    var pool = Pool.open(Bays.all())
    pool.remove("/saves/{name}")
  }

  Bays.restore_power()
  cut_power_while_opening(each(0..20))
  expect has_world(Pool.open([DriveId(each(0, 1))]))
}
