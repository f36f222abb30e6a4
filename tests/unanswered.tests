// Drives that leave a read unanswered, though they're plugged in and answer again afterward.

import drivepool { DriveId, Pool }
import drivepool/drives { Drives }
import drivepool/rack { Bays, Rack }

import ./helpers { chunk, drive_of, pool_of }

with Drives, Bays = Rack.new()

test "a drive whose labels can't be read isn't taken for blank" {
  _ = pool_of([5, 5])
  Drives.read.answer_next(false)
  Drives.read.answer_next(false)
  expect Pool.format([DriveId(0), drive_of(5)], chunk) fails :no_such_drive
}
