import drivepool { DriveId, Entry, Pool, Traffic }
import drivepool/drives { Drives }
import drivepool/rack { Bays, Rack }

import ./helpers { chunk, drive_of, empty_pool, is_plugged_in, names, noise, pool_of }

with Drives, Bays = Rack.new()

test "after a repair, the pool can lose another drive" {
  var pool = pool_of([9, 9, 9])
  pool.write("/saves/world", noise(1, 6 * chunk))
  expect pool.repair() == Traffic {}
  Bays.unplug(DriveId(each(0, 1, 2)))
  _ = pool.repair()
  pool.write("/saves/new", "x")
  Bays.unplug(pool.usage()[each(0, 1)].drive)
  expect Pool.open(Bays.all()).read("/saves/world") == noise(1, 6 * chunk)
}

test "a one-copy file that's lost stays listed until it's written again" {
  var pool = pool_of([9, 3, 3])
  pool.write("/games/doom", "doom")
  Bays.unplug(DriveId(0))
  expect pool.lost_files() == ["/games/doom"]
  _ = pool.repair()
  Bays.plug_in(DriveId(0))
  pool = Pool.open(Bays.all())
  expect pool.lost_files() == ["/games/doom"] and pool.entry("/games/doom").size == 4
  expect pool.read("/games/doom") fails :lost
  expect pool.append("/games/doom", "x") fails :lost
  expect pool.write_part("/games/doom", each(0, 4, 5), each("", "x")) fails :lost
  pool.write("/games/doom", "again")
  expect pool.lost_files() == []
  _ = pool.add_drive(DriveId(0))
  expect Pool.open(Bays.all()).read("/games/doom") == copy "again".bytes
}

test "a drive that's plugged back in before a repair brings its files back" {
  var pool = pool_of([9, 3, 3])
  pool.write("/games/doom", "doom")
  pool.write("/saves/old", "old")
  Bays.unplug(DriveId(0))
  pool.remove("/saves/old")
  Bays.plug_in(DriveId(0))
  pool = Pool.open(Bays.all())
  expect pool.missing_drives() == [] and pool.lost_files() == [] and names(pool, "/saves") == []
  expect pool.read("/games/doom") == copy "doom".bytes
}

test "a pool of two needs a new drive first, which may be smaller if the files can be packed" {
  var pool = pool_of([5, 5])
  for number in 0..8 { pool.write("/saves/{number}", noise(number, chunk / 2)) }
  for number in 0..8 by 2 { pool.remove("/saves/{number}") }
  Bays.unplug(DriveId(0))
  written = Bays.bytes_written()
  expect pool.repair() fails :no_room
  expect pool.retire(DriveId(1)) fails :drive_missing
  expect Bays.bytes_written() == written
  expect pool.add_drive(drive_of(3)) == Traffic {}
  _ = pool.repair()
  Bays.unplug(DriveId(1))
  pool = Pool.open(Bays.all())
  for number in 1..8 by 2 {
    expect pool.read("/saves/{number}") == noise(number, chunk / 2)
  }
}

test "with both copies of the directories gone, nothing is changed or given up on" {
  var pool = pool_of([9, 9, 3])
  pool.write("/saves/world", "world")
  for number in 0..2 { Bays.unplug(DriveId(u32(number))) }
  expect pool.repair() fails :too_many_missing
  expect pool.remove("/saves/world") fails :too_many_missing
  expect Pool.open(Bays.all()) fails :too_many_missing
  Bays.restore_power()
  expect Pool.open(Bays.all()).read("/saves/world") == copy "world".bytes
}

test "a drive that was used by itself doesn't undo the repair that left it behind" {
  var pool = pool_of([5, 5])
  pool.write("/saves/world", "old")
  for number in 0..20 { pool.write("/games/{number}", "") }
  Bays.unplug(DriveId(0))
  _ = pool.add_drive(drive_of(5))
  _ = pool.repair()
  pool.write("/saves/world", "new")
  Bays.plug_in(DriveId(0))
  for number in 0..20 {
    var alone = Pool.open([DriveId(0)])
    alone.remove("/games/{number}")
  }

  expect Pool.open(Bays.all()).read("/saves/world") == copy "new".bytes
}

// /diary is on the first two drives. /world is on the third, and on the fourth, which is away. The
// three have room for only one of the two chunks.
fn pool_that_has_to_pack() -> Pool {
  var pool = Pool.format([2, 2, 1, 1].map(slots => drive_of(slots)), chunk)
  pool.write("/diary", "my diary")
  pool.write("/junk", List.filled(16_376, u8(0)))
  pool.write("/world", "a castle and a moat")
  pool.remove("/junk")
  Bays.unplug(DriveId(3))
  _ = pool.carry_on()
  expect pool.files_at_risk() == ["/world"]
  pool
}

test "a repair that has to pack, and is cut short, doesn't lose a save that wasn't at risk" {
  var pool = pool_that_has_to_pack()
  (writes, dead) = (each(0..40), DriveId(each(0, 1, 2)))
  if each(false, true) { Bays.cut_power_after(writes) } else { Bays.unplug_after(writes, dead) }
  traffic = some(pool.repair()) catch :drive_missing | :too_many_missing { none }
  has_struck = not is_plugged_in(dead)
  expect (has_struck or traffic is not none) and (writes < 39 or not has_struck)
  Bays.restore_power()
  pool = Pool.open(Bays.all()[..3].filter(drive => drive != dead))
  expect pool.read("/diary") == copy "my diary".bytes
  world = some(pool.read("/world").utf8_lossy()) catch :drive_missing { none }
  expect world == "a castle and a moat" or (world is none and has_struck)
}

test "what's left of a one-copy file can be read until a repair, and it can be renamed after one" {
  var pool = empty_pool([9, 9, 9])
  game = noise(1, 49_152)
  pool.make_folder("/games", :one)
  pool.write("/games/a", game)
  Bays.unplug(DriveId(0))
  expect pool.read_part("/games/a", 0, 16_384) == game[..16_384]
  expect pool.read_part("/games/a", 32_768, 16_384) == game[32_768..]
  expect pool.read_part("/games/a", 16_383, 2) fails :drive_missing
  _ = pool.repair()
  expect pool.read_part("/games/a", 0, 16_384) fails :lost
  pool.rename("/games/a", "/a")
  pool = Pool.open(Bays.all())
  expect pool.entry("/a") == Entry { name: "a", kind: :file, copies: :two, size: 49_152 }
  expect pool.read("/a") fails :lost
  expect pool.lost_files() == ["/a"]
}
