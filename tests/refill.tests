// A member that was wiped is put back by `add_drive`.

import random

import drivepool { DriveId, Pool, Traffic }
import drivepool/drives { Drives }
import drivepool/rack { Bays, Rack }

import ./helpers {
  Wipe, chunk, drive_of, has_two_copies, image, members_of, noise, pool_with_file, wipe,
}
import ./plain { observe, survives, survives_any_loss, used_pool }

with Drives, Bays = Rack.new()

const a = DriveId(0)
const b = DriveId(1)
const c = DriveId(2)

// A save that's small for a pool of two drives, or that fills a pool of three.
fn save_for(drives: Size) -> List<u8> {
  noise(1, if drives == 2 { 900 } else { 12 * chunk })
}

test "a wiped member of a pool of two is refilled" {
  save = save_for(2)
  var pool = pool_with_file(2, "/save", save)
  wipe(a, each(Wipe.all))
  if each(false, true) { pool = Pool.open([a, b]) }
  expect pool.read("/save") == save and pool.list("/").size == 1 and pool.missing_drives() == [a]
  expect pool.write("/new", "x") fails :drive_missing

  // The other chunk is the directories'.
  expect pool.add_drive(a) == Traffic { chunks: 2, bytes: 900 }
  expect pool.missing_drives() == [] and members_of(pool) == [a, b]
  pool.write("/new", "x")
  expect has_two_copies("/save", save) and Pool.open([a]).read("/new") == copy "x".bytes
  expect pool.add_drive(a) fails :drive_in_use
}

test "a full pool that can't be repaired can be refilled, but only when it's asked" {
  save = save_for(3)
  expect pool_with_file(3, "/save", save).room(:two) == 0
  drivepool.erase(a)
  blank = image(a)
  var pool = Pool.open([a, b, c])
  expect pool.repair() fails :no_room
  expect image(a) == blank
  _ = pool.add_drive(a)
  expect has_two_copies("/save", save)
}

test "the one-copy files of a wiped drive are lost, though their bytes may be left" {
  var pool = Pool.format([drive_of(20), drive_of(9)], chunk)
  pool.make_folder("/games", :one)
  pool.write("/games/a", noise(2, chunk))
  pool.write("/save", noise(1, 900))
  drivepool.erase(a)
  expect pool.add_drive(a).bytes == 900
  if each(false, true) { pool = Pool.open([a, b]) }
  expect pool.lost_files() == ["/games/a"] and pool.entry("/games/a").size == chunk
  expect pool.read("/games/a") fails :lost
  expect pool.read("/save") == noise(1, 900)
}

test "a refill needs every other member" {
  var pool = Pool.format([drive_of(9), drive_of(9), drive_of(9)], chunk)
  drivepool.erase(a)
  Bays.unplug(c)
  if each(false, true) { pool = Pool.open([a, b, c]) }
  written = Bays.bytes_written()
  expect pool.add_drive(a) fails :drive_missing
  expect Bays.bytes_written() == written
  Bays.plug_in(c)
  pool = Pool.open([a, b, c])
  _ = pool.add_drive(a)
  expect pool.missing_drives() == []
}

test "with one member wiped and one unplugged, the pool needs a new drive and a repair" {
  var pool = pool_with_file(3, "/world", "a castle")
  drivepool.erase(b)
  Bays.unplug(c)
  written = Bays.bytes_written()
  expect pool.add_drive(b) fails :drive_missing
  expect pool.repair() fails :no_room
  expect pool.carry_on() fails :no_room
  expect Bays.bytes_written() == written

  d = drive_of(9)
  _ = pool.add_drive(d)
  _ = pool.repair()
  _ = pool.add_drive(b)
  expect members_of(pool) == [a, d, b] and not pool.usage().any(usage => usage.is_missing)
  expect Pool.open(each([a, d], [a, b], [d, b])).read("/world") == copy "a castle".bytes
}

test "a refill that a power cut stopped at any write can be finished" {
  drives = each(2, 3)
  save = save_for(drives)
  var pool = pool_with_file(drives, "/save", save)
  wipe(a, each(Wipe.all))
  if each(false, true) { pool = Pool.open(Bays.all()) }
  writes = each(0..=40)
  Bays.cut_power_after(writes)
  traffic = some(pool.add_drive(a)) catch :drive_missing | :too_many_missing { none }
  expect writes < 40 or traffic is not none
  Bays.restore_power()
  pool = Pool.open(Bays.all())
  expect pool.read("/save") == save
  if traffic is none and pool.missing_drives() == [a] { _ = pool.add_drive(a) }
  expect pool.missing_drives() == [] and has_two_copies("/save", save)
}

test "a refill counts as a repair when parted drives meet" {
  _ = Pool.format([drive_of(9), drive_of(9)], chunk)
  var theirs = Pool.open([a])
  _ = theirs.add_drive(drive_of(9))
  _ = theirs.repair()
  theirs.write("/theirs", "theirs")
  drivepool.erase(a)
  var ours = Pool.open([a, b])
  _ = ours.add_drive(a)
  ours.write("/ours", "ours")
  expect Pool.open([a, b, c]) fails :mixed_pools
  expect Pool.open([a, b]).read("/ours") == copy "ours".bytes
  expect Pool.open([c]).read("/theirs") == copy "theirs".bytes
}

test "a refill outranks a group that wasn't repaired, however much that changed" {
  var pool = Pool.format([drive_of(9), drive_of(9)], chunk)
  for number in 0..9 { pool.write("/{number}", "") }
  var theirs = Pool.open([a])
  _ = theirs.add_drive(drive_of(9))
  for number in 0..9 {
    theirs = Pool.open([a, c])
    theirs.remove("/{number}")
  }

  drivepool.erase(a)
  pool = Pool.open([a, b])
  _ = pool.add_drive(a)
  pool.write("/ours", "ours")
  expect Pool.open([a, b, c]).read("/ours") == copy "ours".bytes
}

test "a drive that dropped out of its refill is taken again by the same Pool" {
  drives = each(2, 3)
  save = save_for(drives)
  var pool = pool_with_file(drives, "/save", save)
  wipe(a, :overwrite)
  Bays.unplug_after(each(0..40), a)
  traffic = some(pool.add_drive(a)) catch :drive_missing { none }
  Bays.restore_power()
  expect pool.read("/save") == save and (pool.missing_drives() == [a]) == (traffic is none)
  if traffic is none { _ = pool.add_drive(a) }
  expect pool.missing_drives() == [] and has_two_copies("/save", save)
}

test "a half-refilled drive that left and joined again is in use like any other" {
  var pool = Pool.format([drive_of(9), drive_of(9), drive_of(9)], chunk)
  drivepool.erase(a)
  Bays.unplug_after(each(0..20), a)
  _ = pool.add_drive(a) catch :drive_missing { Traffic {} }
  Bays.restore_power()
  _ = pool.repair()
  if not members_of(pool).has(a) { _ = pool.add_drive(a) }
  expect pool.add_drive(a) fails :drive_in_use
}

test "a member that a repair began to give up on is in use until it's wiped" {
  var pool = Pool.format([drive_of(9), drive_of(9), drive_of(9)], chunk)
  pool.write("/save", noise(1, 3 * chunk))
  Bays.unplug(a)
  Bays.cut_power_after(each(0..40))
  _ = pool.repair() catch :drive_missing | :too_many_missing { Traffic {} }
  Bays.restore_power()
  pool = Pool.open([a, b, c])
  if not members_of(pool).has(a) { return }
  expect pool.add_drive(a) fails :drive_in_use
  wipe(a, :overwrite)
  _ = pool.add_drive(a)
  pool.write("/save", noise(2, 3 * chunk))
  expect has_two_copies("/save", noise(2, 3 * chunk))
    and Pool.open([a, b, c]).missing_drives() == []
}

// Takes all the room for files, and then all that the directories have left.
fn fill_up(edit pool: Pool, prefix: Str) {
  for copies in [drivepool.Copies.two, :one] {
    pool.make_folder("{prefix}{copies}", copies) catch :no_room { return }
    pool.write("{prefix}{copies}/rest", noise(0, pool.room(copies))) catch :no_room { return }
  }

  for number in 0..1000 {
    pool.write("{prefix}{number}", "") catch :no_room { return }
  }
}

test "any member of any pool can be put back, however often that's cut short" (seed: u32) {
  set_time_limit(120s)
  var rng = random.new(seed), pool = used_pool(edit rng)
  members = members_of(pool)
  for round in 0..4 {
    if rng.chance(0.5) { fill_up(edit pool, "/{round}-") }
    (victim, whole) = (members[rng.below(members.size)], observe(pool))
    wipe(victim, Wipe.all[rng.below(3)], rng.below(1000))
    (model, lost) = (observe(pool), pool.lost_files())
    expect survives(whole, model)
    while not pool.missing_drives().is_empty() {
      expect pool.missing_drives() == [victim]
      (fault, writes) = (rng.below(5), rng.below(50))
      if fault < 2 { Bays.cut_power_after(writes) }
      if fault > 2 { Bays.unplug_after(writes, members[rng.below(members.size)]) }
      traffic = some(pool.add_drive(victim)) catch :drive_missing | :too_many_missing { none }
      Bays.restore_power()
      if traffic is not none { break }
      expect fault != 2
      expect observe(pool).all((path, item) => item == model[path] or item is :file(none))
      pool = Pool.open(members)
      expect observe(pool) == model and pool.lost_files() == lost
    }

    expect pool.missing_drives() == [] and members_of(pool) == members
    expect observe(pool) == model and pool.lost_files() == lost and survives_any_loss(pool, model)
    for path in lost { expect pool.read(path) fails :lost }
  }
}

test "hundreds of refills make the labels long, and spoiling their ends is still noticed" {
  save = save_for(2)
  var pool = pool_with_file(2, "/save", save)
  for round in 0..300 {
    drivepool.erase([a, b][round % 2])
    _ = pool.add_drive([a, b][round % 2])
  }

  for at in [2000, 4096 + 2000] { expect Drives.write(a, at, [~image(a)[at]]) }
  expect pool.missing_drives() == [a]
  _ = pool.add_drive(a)
  expect has_two_copies("/save", save)
}
