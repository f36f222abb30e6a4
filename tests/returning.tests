// Drives that drop out and come back, together with a second fault.

import random

import drivepool { DriveId, Pool, Traffic }
import drivepool/drives { Drives }
import drivepool/rack { Bays, Rack }

import ./helpers { chunk, drive_of, is_plugged_in, members_of, names, pool_of, pool_with_saves }

with Drives, Bays = Rack.new()

const saves = [("world", "world"), ("a", "a"), ("b", "b")]

fn has_world(pool: Pool) -> Bool { pool.read("/saves/world") == copy "world".bytes }

test "if both drives with the directories drop out, the pool opens once they're back" {
  _ = pool_with_saves([9, 9, 3], saves)
  Bays.unplug(DriveId(0))
  var pool = Pool.open(Bays.all())
  Bays.unplug_after(each(0..16), DriveId(1))
  pool.remove("/saves/a") catch :too_many_missing {}
  Bays.restore_power()
  expect has_world(Pool.open(Bays.all()))
}

fn cut_power_while_opening(writes: Size) {
  Bays.cut_power_after(writes)
  _ = some(Pool.open(Bays.all())) catch :too_many_missing { none }
  Bays.restore_power()
}

test "after two power cuts while opening, any drive can be lost" {
  _ = pool_with_saves([9, 9, 3], saves)
  for _ in 0..2 { cut_power_while_opening(each(0..18)) }
  Bays.unplug(DriveId(each(0, 1, 2)))
  expect has_world(Pool.open(Bays.all()))
}

test "a power cut can't take the last label of a drive that dropped out while writing the other" {
  var pool = pool_with_saves([9, 3], saves)
  pool.write("/games/doom", "doom")
  Bays.unplug_after(each(0..16), DriveId(0))
  _ = Pool.open(Bays.all())
  Bays.restore_power()
  cut_power_while_opening(each(0..8))
  pool = Pool.open(Bays.all())
  expect pool.missing_drives() == [] and pool.read("/games/doom") == copy "doom".bytes
}

test "a power cut can't spoil the last drive of two while it's brought up to date" {
  _ = pool_with_saves([9, 9], saves)
  Bays.unplug(DriveId(0))
  for name in ["a", "b"][..each(1, 2)] {
    var pool = Pool.open(Bays.all())
    pool.remove("/saves/{name}")
  }

  Bays.restore_power()
  cut_power_while_opening(each(0..20))
  expect has_world(Pool.open([DriveId(each(0, 1))]))
}

// Returns whether the file is sure to be gone. The power is cut after so many writes.
fn remove_without(unplugged: [DriveId], path: Str, writes: Size) -> Bool {
  for drive in unplugged { Bays.unplug(drive) }
  Bays.cut_power_after(writes)
  is_removed = {
    var pool = Pool.open(Bays.all())
    pool.remove(path)
    true
  } catch :too_many_missing | :no_pool {
    false
  }

  Bays.restore_power()
  is_removed
}

test "a change that a power cut left on an unplugged drive doesn't outrank a later one" {
  _ = pool_with_saves([9, 3, 9], saves)
  _ = remove_without([DriveId(0)], "/saves/a", each(0..14))
  is_removed = remove_without([DriveId(each(1, 2))], "/saves/b", each(0..20))
  pool = Pool.open(Bays.all())
  expect has_world(pool) and not (is_removed and names(pool, "/saves").has("b"))
}

test "a torn label doesn't let a drive that was unplugged bring back its old files" {
  _ = pool_with_saves([9, 9, 3], saves)
  expect remove_without([DriveId(0)], "/saves/a", 99)
  _ = remove_without([DriveId(0)], "/saves/b", each(0..14))
  pool = Pool.open([DriveId(0), DriveId(2)]) catch :too_many_missing { Pool.open(Bays.all()) }
  expect not names(pool, "/saves").has("a")
}

test "a repair that a power cut left on an unplugged drive doesn't outrank a later change" {
  var pool = pool_with_saves(if each(true, false) { [9, 3, 9, 3] } else { [3, 9, 3, 9] }, saves)
  Bays.unplug(DriveId(0))
  Bays.cut_power_after(each(0..16))
  _ = pool.repair() catch :too_many_missing { Traffic {} }
  Bays.restore_power()
  unplugged = [DriveId(each(2, 3)), DriveId(0)][..each(1, 2)]
  is_removed = remove_without(unplugged, "/saves/b", 99)
  pool = Pool.open(Bays.all())
  expect has_world(pool) and not (is_removed and names(pool, "/saves").has("b"))
}

test "a drive whose join was abandoned isn't erased while the join could still take effect" {
  var pool = pool_with_saves([9, 9, 3], saves)
  (newcomer, left_out) = (drive_of(9), DriveId(each(0, 1, 2)))
  Bays.cut_power_after(each(0..8))
  _ = pool.add_drive(newcomer) catch :too_many_missing | :no_such_drive { Traffic {} }
  Bays.restore_power()
  pool = Pool.open(Bays.all().filter(drive => drive != left_out))
  Bays.cut_power_after(each(0..12))
  _ = pool.add_drive(newcomer) catch :too_many_missing | :no_such_drive | :drive_in_use {
    Traffic {}
  }

  Bays.restore_power()
  expect Pool.open(Bays.all()).missing_drives() == []
}

test "a drive that dropped out as it retired, and was then used by itself, doesn't undo that" {
  // The files are empty, so only the directories have to move.
  var pool = pool_of([9, 9, 5])
  for name in ["a", "b"] { pool.write("/saves/{name}", "") }
  Bays.unplug_after(each(0..16), DriveId(0))
  _ = pool.retire(DriveId(0))
  Bays.restore_power()
  pool.write("/saves/world", "new")
  for name in ["a", "b"] {
    _ = remove_without([DriveId(1), DriveId(2)], "/saves/{name}", 99)
  }

  expect Pool.open(Bays.all()).read("/saves/world") == copy "new".bytes
}

test "a drive that dropped out as it joined can still be the one that a repair needs" {
  var pool = pool_with_saves([9, 9], saves)
  Bays.unplug(DriveId(0))
  spare = drive_of(9)
  Bays.unplug_after(each(0..10), spare)
  _ = pool.add_drive(spare) catch :no_such_drive { Traffic {} }
  Bays.plug_in(spare)
  Bays.cut_power_after(Size.largest())
  pool = Pool.open(Bays.all())
  if pool.usage().size == 2 { _ = pool.add_drive(spare) }
  _ = pool.repair()
  expect has_world(Pool.open([spare]))
}

test "a drive whose leaving reached one copy of the directories isn't left a blank member" {
  var pool = pool_with_saves([9, 9, 3], saves)
  Bays.cut_power_after(1)
  expect pool.retire(DriveId(2)) fails :too_many_missing
  Bays.restore_power()
  pool = Pool.open([DriveId(0), DriveId(2)])
  Bays.cut_power_after(each(0..16))
  _ = pool.add_drive(DriveId(2)) catch :too_many_missing | :no_such_drive { Traffic {} }
  Bays.restore_power()
  pool = Pool.open([DriveId(1), DriveId(2)]) catch :too_many_missing { Pool.open(Bays.all()) }
  expect not pool.missing_drives().has(DriveId(2))
}

test "a drive that was unplugged as its retirement ended can join the same Pool again" {
  var pool = Pool.format([drive_of(9), drive_of(9), drive_of(9)], chunk)
  pool.write("/world", "a castle")
  Bays.unplug_after(each(3, 4), DriveId(2))
  _ = pool.retire(DriveId(2))
  Bays.restore_power()
  _ = pool.add_drive(DriveId(2))
  expect pool.missing_drives() == [] and pool.room(:two) == 196_600
  pool = Pool.open(Bays.all())
  expect pool.usage().size == 3 and pool.read("/world") == copy "a castle".bytes
}

test "however a drive was unplugged as it left or joined, the same Pool takes it" (seed: u32) {
  set_time_limit(120s)
  var rng = random.new(seed), pool = pool_with_saves([9, 9, 9, 9], saves)
  for _ in 0..20 {
    drive = DriveId(u32(rng.below(4)))
    if rng.chance(0.7) { Bays.unplug_after(rng.below(12), drive) }
    if members_of(pool).has(drive) {
      _ = pool.retire(drive) catch :drive_missing { Traffic {} }
    } else {
      traffic = some(pool.add_drive(drive)) catch :no_such_drive | :drive_missing { none }
      expect not is_plugged_in(drive) or (traffic is not none and pool.missing_drives() == [])
    }

    // This calls off a fault that hasn't struck.
    Bays.cut_power_after(Size.largest())
    if pool.usage().size - pool.missing_drives().size < 3 { _ = pool.add_drive(drive_of(9)) }
    _ = pool.repair()
    Bays.restore_power()
  }

  reopened = Pool.open(Bays.all())
  expect reopened.missing_drives() == [] and has_world(reopened)
}
