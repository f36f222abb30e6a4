// A member is wiped, and perhaps given to another pool, while a Pool is open.

import drivepool { DriveId, Pool }
import drivepool/drives { Drives }
import drivepool/rack { Bays, Rack }

import ./helpers { chunk, drive_of, image, names, noise }

with Drives, Bays = Rack.new()

test "an erased member is missing, and the same Pool reads on" {
  (a, b) = (drive_of(9), drive_of(9))
  var pool = Pool.format([a, b], chunk)
  pool.write("/save", noise(1, 900))
  drivepool.erase(a)
  expect pool.read("/save") == noise(1, 900) and names(pool, "/") == ["save"]
  expect pool.missing_drives() == [a]
  expect pool.write("/new", "x") fails :drive_missing
}

test "a member that has gone to another pool is missing, and is left alone" {
  (a, b, c) = (drive_of(9), drive_of(9), drive_of(9))
  var pool = Pool.format([a, b], chunk)
  pool.write("/save", noise(1, 900))
  drivepool.erase(a)
  var other = Pool.format([a, c], chunk)
  other.write("/theirs", noise(2, 900))
  before = image(a)
  expect pool.read("/save") == noise(1, 900) and pool.missing_drives() == [a]
  expect pool.add_drive(a) fails :drive_in_use
  pool.remove("/save")
  expect image(a) == before and other.read("/theirs") == noise(2, 900)
}
