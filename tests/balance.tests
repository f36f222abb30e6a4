import random

import drivepool { DriveId, Pool, Traffic }
import drivepool/drives { Drives }
import drivepool/rack { Bays, Rack }

import ./helpers { chunk, claimed, drive_of, empty_pool, noise, pool_of, smallest_chunk }

with Drives, Bays = Rack.new()

test "a drive that joins a full pool is given just enough to pair all the space" {
  var pool = pool_of([10, 10])
  pool.write("/saves/world", noise(1, 9 * chunk))
  expect pool.room(:two) == 0
  expect pool.add_drive(drive_of(10)) == Traffic { chunks: 5, bytes: 5 * chunk }
  expect claimed(pool) == [7, 8, 5] and pool.room(:two) == 5 * chunk
  Bays.unplug(DriveId(each(0, 1, 2)))
  expect Pool.open(Bays.all()).read("/saves/world") == noise(1, 9 * chunk)
}

test "nothing moves if that would gain nothing" {
  var pool = pool_of([10, 10])
  pool.write("/saves/world", noise(1, 4 * chunk))
  expect pool.add_drive(drive_of(10)) == Traffic {}
}

test "only the bytes in use are copied" {
  var pool = pool_of([2, 2])
  for name in ["a", "b", "c"] { pool.write("/saves/{name}", noise(1, 100)) }
  pool.remove("/saves/b")
  expect pool.add_drive(drive_of(2)) == Traffic { chunks: 1, bytes: 200 }
}

test "a retired drive isn't needed, and can join another pool" {
  var pool = pool_of([9, 8, 8, 7])
  pool.write("/saves/world", noise(1, 5 * chunk))
  pool.write("/games/doom", noise(2, 6 * chunk))
  held = claimed(pool)[0]
  expect pool.retire(DriveId(0)).chunks == held
  expect pool.retire(DriveId(0)) fails :no_such_drive
  _ = Pool.format([DriveId(0), drive_of(1)], chunk)
  others = [DriveId(1), DriveId(2), DriveId(3)]
  expect Pool.open(others).read("/games/doom") == noise(2, 6 * chunk)
  Bays.unplug(others[each(0..3)])
  expect Pool.open(others).read("/saves/world") == noise(1, 5 * chunk)
}

test "a drive can't retire if second copies would have nowhere to go, however much is free" {
  var pool = pool_of([100, 9, 3])
  pool.write("/saves/world", noise(1, 3 * chunk))
  written = Bays.bytes_written()
  expect pool.retire(DriveId(1)) fails :no_room
  expect Bays.bytes_written() == written
  _ = pool.retire(DriveId(2))
  expect pool.retire(DriveId(1)) fails :no_room
}

test "another pool's drive has to be erased before it joins" {
  var pool = pool_of([3, 3])
  _ = pool_of([3, 3])
  expect pool.add_drive(DriveId(each(0, 2))) fails :drive_in_use
  drivepool.erase(DriveId(2))
  expect pool.add_drive(DriveId(2)) == Traffic {}
}

test "the journal grows to list many drives, and moves off those that retire" {
  var pool = pool_of([9, 9], smallest_chunk)
  for _ in 0..80 { _ = pool.add_drive(drive_of(1, smallest_chunk)) }
  _ = pool.retire(DriveId(0))
  _ = pool.retire(DriveId(1))
  expect Pool.open(Bays.all()).usage().size == 80
}

// Fills so many chunks with four files each, and removes all but the first of each four.
fn leave_sparse(edit pool: Pool, folder: Str, chunks: Size) {
  for number in 0..4 * chunks { pool.write("{folder}/{number}", noise(number, chunk / 4)) }
  for number in 0..4 * chunks {
    if number % 4 != 0 { pool.remove("{folder}/{number}") }
  }
}

fn is_intact(pool: Pool, folder: Str, chunks: Size) -> Bool {
  List.filled_by(chunks, n => 4 * n).all(n => pool.read("{folder}/{n}") == noise(n, chunk / 4))
}

test "compacting turns holes in games into room for saves" {
  var pool = pool_of([5, 5])
  leave_sparse(edit pool, "/games", 8)
  expect pool.room(:two) == 0
  expect pool.compact().bytes <= 6 * chunk / 4 + chunk
  pool = Pool.open(Bays.all())
  expect pool.room(:two) == 3 * chunk and is_intact(pool, "/games", 8)
  expect pool.compact() == Traffic {}
}

test "a drive can retire if the contents fit once packed, and no more is packed than that takes" {
  var pool = pool_of([6, 6, 6])
  leave_sparse(edit pool, "/saves", 8)
  _ = pool.retire(DriveId(0))
  expect claimed(pool) == [6, 6]
  Bays.unplug(DriveId(each(1, 2)))
  expect is_intact(Pool.open(Bays.all()), "/saves", 8)
}

test "compacting shrinks the journal once its files are removed" {
  var pool = pool_of([30, 30], smallest_chunk)
  room = pool.room(:two)
  for number in 0..100 { pool.write("/games/{number}", "") }
  for number in 0..100 { pool.remove("/games/{number}") }
  before = pool.usage()
  expect pool.compact() == Traffic {}
  expect pool.usage()[0].claimed == smallest_chunk < before[0].claimed and pool.room(:two) == room
  expect Pool.open(Bays.all()).list("/games") == []
}

test "a journal of many chunks moves to a new drive with one snapshot" {
  var pool = pool_of([60, 60], smallest_chunk)
  for number in 0..500 { pool.write("/games/{number}", "") }
  written = Bays.bytes_written()
  expect pool.add_drive(drive_of(500, smallest_chunk)).chunks > 20

  // One snapshot is for joining. Each has two copies, of less than 30 bytes for a file.
  expect Bays.bytes_written() - written < 2 * 2 * 500 * 30 + 20_000
}

// Opening writes one snapshot of the directories.
fn snapshot_size(edit pool: Pool) -> Int {
  written = Bays.bytes_written()
  pool = Pool.open(Bays.all())
  Bays.bytes_written() - written
}

test "a journal moves with few snapshots even if other chunks have to make way for it" {
  var pool = pool_of([600, 100, 100], smallest_chunk)
  for number in 0..1000 { pool.write("/games/{number}", "") }
  pool.write("/games/big", List.filled(400 * smallest_chunk, u8(0)))
  pool.write("/games/rest", List.filled(pool.room(:one), u8(0)))
  pool.remove("/games/big")
  (snapshot, written) = (snapshot_size(edit pool), Bays.bytes_written())
  traffic = pool.retire(DriveId(1))

  // The journal is trimmed, fills the slots that are free, and then those that were made free.
  expect Bays.bytes_written() - written - traffic.bytes < 3 * snapshot + 200 * traffic.chunks
}

// Many files, on drives that were full until a large one was removed.
fn crowded_pool(edit rng: random.Rng) -> Pool {
  slots = List.filled_by(rng.between(3, 4), _ => Size([60, 90, 300][rng.below(3)]))
  var pool = pool_of(slots, smallest_chunk)
  for number in 0..600 { pool.write("/games/{number}", "") }
  fill(edit pool, "/games/big", rng.between(1, pool.room(:one)))
  fill(edit pool, "/saves/world", rng.below(pool.room(:two) + 1))
  fill(edit pool, "/games/rest", pool.room(:one))
  pool.remove("/games/big")
  pool
}

// With no room at all, even an empty file may be refused.
fn fill(edit pool: Pool, path: Str, size: Size) {
  if size > 0 { pool.write(path, List.filled(size, u8(0))) }
}

test "however drives come and go, the directories are only written a few times" (seed: u32) {
  set_time_limit(120s)
  var rng = random.new(seed), pool = crowded_pool(edit rng)
  for _ in 0..3 {
    drives = pool.usage().map(usage => usage.drive)
    drive = drives[rng.below(drives.size)]
    (snapshot, written) = (snapshot_size(edit pool), Bays.bytes_written())
    traffic = match rng.below(4) {
      0 => pool.add_drive(drive_of(rng.between(1, 300), smallest_chunk))
      1 => {
        Bays.unplug(drive)
        pool.repair() catch :no_room { return }
      }
      else => pool.retire(drive) catch :no_room { continue }
    }

    // Each move also adds a short record to the journal.
    expect Bays.bytes_written() - written - traffic.bytes < 6 * snapshot + 200 * traffic.chunks
  }
}

test "a drive joins only if it holds a chunk, is plugged in and isn't a member" {
  var pool = empty_pool([9, 9, 9])
  (tiny, smallest, written) = (Bays.add(24_575), Bays.add(24_576), Bays.bytes_written())
  expect pool.add_drive(tiny) fails :drive_too_small
  Bays.unplug(smallest)
  expect pool.add_drive(smallest) fails :no_such_drive
  expect drivepool.erase(smallest) fails :no_such_drive
  expect Bays.bytes_written() == written and pool.room(:two) == 196_608

  Bays.plug_in(smallest)
  expect pool.add_drive(smallest) == Traffic {} and pool.room(:two) == 212_992
  Bays.unplug(DriveId(0))
  after_joining = Bays.bytes_written()
  expect pool.add_drive(DriveId(0)) fails :drive_in_use
  expect Bays.bytes_written() == after_joining
}
