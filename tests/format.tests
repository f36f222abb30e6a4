// Faults while a pool is being made.

import drivepool { DriveId, Pool }
import drivepool/drives { Drives }
import drivepool/rack { Bays, Rack }

import ./helpers { chunk, drive_of }

with Drives, Bays = Rack.new()

test "a format that a power cut stopped can be made again" {
  members = [drive_of(5), drive_of(5), drive_of(3)]
  Bays.cut_power_after(3)
  expect Pool.format(members, chunk) fails :too_many_missing | :no_such_drive
  Bays.restore_power()
  expect Pool.open(members) fails :no_pool
  expect Pool.format(members, chunk).missing_drives() == []
}

// The pool on these drives, if there is one. It has to be whole.
fn pool_on(members: [DriveId]) -> Pool? {
  pool = Pool.open(members) catch :no_pool { return none }
  expect pool.usage().map(usage => usage.drive) == members and pool.missing_drives() == []
  pool
}

// Returns whether there's a pool afterward. The fault strikes one drive, or with none, all of them.
fn format_with_fault(members: [DriveId], writes: Size, victim: DriveId?) -> Bool {
  if victim is some(drive) {
    Bays.unplug_after(writes, drive)
  } else {
    Bays.cut_power_after(writes)
  }

  made = some(Pool.format(members, chunk)) catch :too_many_missing | :no_such_drive { none }
  Bays.restore_power()
  is_there = pool_on(members) is not none
  expect is_there or made is none
  is_there
}

test "whatever interrupts a format, even twice, there's a whole pool or the drives are free" {
  shapes: List<List<Size>> = [[5, 5], [5, 3, 5], [3, 5, 5]]
  members = shapes[each(0..3)].map(slots => drive_of(slots))
  for _ in 0..2 {
    victim = if each(false, true) { members[each(0..members.size)] } else { none }
    if format_with_fault(members, each(0..22), victim) { break }
  }

  var pool = pool_on(members) else Pool.format(members, chunk)
  pool.write("/world", "world")
  Bays.unplug(members[0])
  expect Pool.open(members).read("/world") == copy "world".bytes
}

test "a drive from an unfinished format can join a pool, or sit beside it" {
  var pool = Pool.format([drive_of(5), drive_of(5)], chunk)
  others = [drive_of(5), drive_of(5)]
  if format_with_fault(others, each(0..16), none) { return }
  _ = pool.add_drive(others[each(0, 1)])
  expect Pool.open(Bays.all()).usage().size == 3
}
