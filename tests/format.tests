// Faults while a pool is being made.

import drivepool { Pool }
import drivepool/drives { Drives }
import drivepool/rack { Bays, Rack }

import ./helpers { chunk, drive_of }

with Drives, Bays = Rack.new()

test "a format that a power cut stopped can be made again" {
  members = [drive_of(5), drive_of(5), drive_of(3)]
  Bays.cut_power_after(3)
  expect Pool.format(members, chunk) fails :too_many_missing | :no_such_drive
  Bays.restore_power()
  expect Pool.open(members) fails :no_pool
  expect Pool.format(members, chunk).missing_drives() == []
}
