import ./layout { Place }
import ./rack { Bays, Rack }

with Drives, Bays = Rack.new()

fn head(generation: Size, stamp: u64 = 0, write_offs: Size = 0) -> Head {
  first = Place { drive: DriveId(0), slot: 0 }
  start = Pair { first, second: Place { drive: DriveId(1), slot: 0 } }
  Head { pool: 7, chunk_size: 4096, write_offs, generation, stamp, start }
}

fn label(round: Round, head: Head) -> Label { Label { drive: DriveId(0), round, head } }

test "a power cut leaves every drive with the old head or the new one" {
  members = [Bays.add(label_area), Bays.add(label_area)]
  var health = Health.new()
  announce(head(1), members, edit health)
  Bays.cut_power_after(each(0..5))
  announce(head(2), members, edit health)
  Bays.restore_power()
  for drive in members {
    expect candidates(read_all(drive)).first() is some(best) and best.generation is 1 | 2
  }
}

test "a proposed head is tried, but nothing older than a confirmed one" {
  labels = [label(:confirmed, head(1)), label(:proposed, head(3)), label(:confirmed, head(2))]
  expect candidates(labels) == [head(3), head(2)]
  expect candidates([label(:confirmed, head(2)), label(:proposed, head(2, stamp: 5))]) == [head(2)]
}

test "a drive that was written off can't outrank the pool that went on without it" {
  repaired = head(2, write_offs: 1)
  expect candidates([label(:confirmed, repaired), label(:confirmed, head(9))]) == [repaired]
}

test "an erased drive has no labels" {
  drive = Bays.add(label_area)
  var health = Health.new()
  announce(head(1), [drive], edit health)
  expect read_all(drive).size == 2 and erase(drive) and read_all(drive).is_empty()
}
