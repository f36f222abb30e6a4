import ./layout { Pair, Place, label_area }
import ./rack { Bays, Rack }

with Drives, Bays = Rack.new()

fn any_head() -> Head {
  first = Place { drive: DriveId(0), slot: 0 }
  start = Pair { first, second: Place { drive: DriveId(1), slot: 0 } }
  Head { pool: 7, chunk_size: 4096, epoch: 0, generation: 1, stamp: 0, start }
}

test "a newcomer is written to without a check only until it has a label" {
  drive = Bays.add(2 * label_area)
  var health = Health.new()
  health.admit(drive)
  expect health.write(drive, label_area, "x")
  health.announce(any_head(), [Identity { drive }])
  expect health.write(drive, label_area, "y") and label.erase(drive)
  expect not health.write(drive, label_area, "z") and health.has_failed(drive)
}

test "a member that opening read no label of isn't written to" {
  drive = Bays.add(2 * label_area)
  var health = Health.new()
  if each(false, true) { Bays.unplug(drive) }
  health.get_to_know(drive)
  Bays.plug_in(drive)
  expect health.is_missing(drive) and not health.write(drive, label_area, "x")
  expect Bays.bytes_written() == 0
}
