// A member is wiped, and perhaps given to another pool, while a Pool is open.

import random

import drivepool { DriveId, Pool }
import drivepool/drives { Drives }
import drivepool/rack { Bays, Rack }

import ./helpers {
  Wipe, chunk, drive_of, give_away, image, members_of, names, noise, pool_of, spoil_label, wipe,
}
import ./plain { expected, failure_of, observe, random_step, survives, used_pool }

with Drives, Bays = Rack.new()

test "an erased member is missing, and the same Pool reads on" {
  (a, b) = (drive_of(9), drive_of(9))
  var pool = Pool.format([a, b], chunk)
  pool.write("/save", noise(1, 900))
  drivepool.erase(a)
  expect pool.read("/save") == noise(1, 900) and names(pool, "/") == ["save"]
  expect pool.missing_drives() == [a]
  expect pool.write("/new", "x") fails :drive_missing
}

test "a member that has gone to another pool is missing, and is left alone" {
  (a, b, c) = (drive_of(9), drive_of(9), drive_of(9))
  var pool = Pool.format([a, b], chunk)
  pool.write("/save", noise(1, 900))
  drivepool.erase(a)
  var other = Pool.format([a, c], chunk)
  other.write("/theirs", noise(2, 900))
  before = image(a)
  expect pool.read("/save") == noise(1, 900) and pool.missing_drives() == [a]
  expect pool.add_drive(a) fails :drive_in_use
  pool.remove("/save")
  expect image(a) == before and other.read("/theirs") == noise(2, 900)
}

test "however a member is wiped, it's as good as unplugged, and isn't written to" (seed: u32) {
  var rng = random.new(seed), pool = used_pool(edit rng)
  (members, whole) = (members_of(pool), observe(pool))
  victim = members[rng.below(members.size)]
  if rng.chance(0.5) { pool = Pool.open(members) }
  Bays.unplug(victim)
  var model = observe(pool)
  lost = pool.lost_files()
  Bays.plug_in(victim)

  wipe(victim, Wipe.all[rng.below(3)], seed)
  if rng.chance(0.5) { give_away(victim) }
  before = image(victim)
  expect pool.missing_drives() == [victim] and pool.lost_files() == lost and pool.room(:one) == 0
  expect observe(pool) == model and survives(whole, model)
  for _ in 0..20 {
    step = random_step(edit rng, pool)
    after = expected(model, step) else continue
    failure = failure_of(edit pool, step)
    expect failure == (if step is :remove_all(_) | :add_drive(_) { none } else { :drive_missing })
    if failure is none { model = after }
    expect observe(pool) == model
  }

  _ = pool.repair() catch :no_room { drivepool.Traffic {} }
  expect observe(pool) == model and image(victim) == before
}

test "a Pool that hasn't written anything yet notices a wiped member, even one that had one label" {
  var first = pool_of([9, 9, 3])
  first.write("/saves/world", "world")
  victim = DriveId(each(0, 1))
  if each(false, true) { expect Drives.write(victim, each(0, 4096), [u8(0); 4096]) }
  var pool = Pool.open([DriveId(0), DriveId(1)])
  wipe(victim, each(Wipe.all))
  if each(false, true) { give_away(victim) }
  before = image(victim)
  expect pool.missing_drives() == [victim, DriveId(2)]
  expect pool.read("/saves/world") == copy "world".bytes
  pool.remove("/saves/world")
  expect image(victim) == before
}

test "a member with one label left isn't wiped, and still shows that it was opened again" {
  var pool = pool_of([9, 3])
  pool.write("/games/doom", "doom")
  spoil_label(DriveId(0), each(0, 1), each(0..20))
  expect pool.missing_drives() == [] and pool.read("/games/doom") == copy "doom".bytes
  expect pool.add_drive(DriveId(0)) fails :drive_in_use
  pool.write("/saves/world", "world")
  _ = Pool.open(Bays.all())
  wipe(DriveId(1), each(Wipe.all))
  expect pool.read("/saves/world") fails :superseded
}

test "a wiped member that joined a drive which was left behind is still missing" {
  (a, b, c) = (drive_of(9), drive_of(9), drive_of(9))
  var pool = Pool.format([a, b], chunk)
  pool.write("/world", "a castle")
  Bays.unplug(a)
  _ = pool.add_drive(c)
  _ = pool.repair()
  pool.make_folder("/games", :one)
  pool.write("/games/a", noise(1, 49_152))
  wipe(c, :overwrite)
  Bays.plug_in(a)
  var left_behind = Pool.open([a])
  _ = left_behind.add_drive(c)

  before = image(c)
  pool = Pool.open([a, b, c][each(0, 1)..])
  expect pool.missing_drives() == [c] and pool.read("/world") == copy "a castle".bytes
  expect pool.read("/games/a") fails :drive_missing
  expect pool.add_drive(c) fails :drive_in_use
  expect image(c) == before
  drivepool.erase(c)
  _ = pool.add_drive(c)
  expect Pool.open([c]).read("/world") == copy "a castle".bytes
}
