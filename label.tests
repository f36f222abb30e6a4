import codec
import xxh

import ./health { Health }
import ./layout { Place }
import ./rack { Bays, Rack }

with Drives, Bays = Rack.new()

fn head(generation: Size, stamp: u64 = 0, epoch: Size = 0) -> Head {
  first = Place { drive: DriveId(0), slot: 0 }
  start = Pair { first, second: Place { drive: DriveId(1), slot: 0 } }
  Head { pool: 7, chunk_size: 4096, epoch, generation, stamp, start }
}

fn label(round: Round, head: Head) -> Label { Label { drive: DriveId(0), round, head } }

test "a power cut leaves every drive with the old head or the new one" {
  members = [Bays.add(label_area), Bays.add(label_area)]
  identities = members.map(drive => Identity { drive })
  var health = Health.new()
  for drive in members { health.admit(drive) }
  health.announce(head(1), identities)
  Bays.cut_power_after(each(0..5))
  health.announce(head(2), identities)
  Bays.restore_power()
  for drive in members {
    expect candidates(read_all(drive) else []).first() is some(best) and best.generation is 1 | 2
  }
}

test "a proposed head is tried, but nothing older than a confirmed one" {
  labels = [label(:confirmed, head(1)), label(:proposed, head(3)), label(:confirmed, head(2))]
  expect candidates(labels) == [head(3), head(2)]
  expect candidates([label(:confirmed, head(2)), label(:proposed, head(2, stamp: 5))]) == [head(2)]
}

test "a drive that was written off can't outrank the pool that went on without it" {
  repaired = head(2, epoch: 1)
  expect candidates([label(:confirmed, repaired), label(:confirmed, head(9))]) == [repaired]
}

test "an erased drive has no labels" {
  drive = Bays.add(label_area)
  var health = Health.new()
  health.admit(drive)
  health.announce(head(1), [Identity { drive }])
  expect read_all(drive)?.size == 2 and erase(drive) and read_all(drive) == []
}

fn after_epochs(start: Head, ids: [u64]) -> Head {
  var last = copy start
  for id in ids { last = last.in_next_epoch(id) }
  last
}

type Ids = List<Bool> where it.size <= 4

test "a head accounts for just those whose epochs it has been through" (ours: Ids, theirs: Ids) {
  // An id is never drawn twice, so each stands for all the choices up to it.
  heads = [ours, theirs].map(
    choices => after_epochs(
      head(1),
      List.filled_by(choices.size, n => xxh.xxh64("{choices[..n + 1]}", 0)),
    )
  )

  expect heads[0].accounts_for([label(:confirmed, heads[1])])
    == (ours.first_items(theirs.size) == theirs)
}

test "a resumed epoch outranks what it was, and a later one of that doesn't account for it" (
  id: u32,
) {
  heard = head(1).in_next_epoch(id)
  (resumed, busy) = (heard.resumed(), Head { ..copy heard, generation: 99 })
  labels = [label(:confirmed, resumed), label(:confirmed, busy)]
  expect candidates(labels) == [resumed] and resumed.accounts_for(labels)
  expect resumed.in_next_epoch(5).accounts_for(labels)
  expect not busy.in_next_epoch(5).accounts_for(labels)
}

test "a label has room however many epochs there have been" {
  old_head = after_epochs(head(1), [u64.max_value()])
  newest = after_epochs(old_head, List.filled(1000, u64.max_value() - 1))
  expect seal.wrap(bytes.encode(label(:confirmed, newest)), label_key).size <= label_size
  expect newest.accounts_for([label(:confirmed, old_head)])
}

test "a label that was saved without a lineage is read, and accounted for" {
  hex = "83aa7930add9f9863604c60d64270532f4615ee80203011900"
    + "1082257fc09082e437d9f9000182e437d9f9000007c0ae5700"
  saved = label(:confirmed, head(2, stamp: 3, epoch: 1))
  expect bytes.try_decode<Label>(codec.from_hex(hex) else panic("it's hex")) == saved
  expect saved.head.accounts_for([saved]) and saved.head.in_next_epoch(9).accounts_for([saved])
}
