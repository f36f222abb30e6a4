import random

import drivepool { DriveId, Pool }
import drivepool/drives { Drives }
import drivepool/rack { Bays, Rack }

import ./helpers { drive_of, is_plugged_in, members_of, names, pool_with_saves }
import ./plain { Model, expected, failure_of, observe, random_step, used_pool }

with Drives, Bays = Rack.new()

type Call =
  | room
  | usage
  | missing_drives
  | away_drives
  | lost_files
  | files_at_risk
  | entry
  | list
  | read
  | read_part
  | make_folder
  | write
  | append
  | write_part
  | remove
  | remove_all
  | rename
  | set_copies
  | add_drive
  | retire
  | carry_on
  | repair
  | compact

fn make(edit pool: Pool, call: Call, path: Str = "/saves/world") {
  match call {
    :room => _ = pool.room(:two)
    :usage => _ = pool.usage()
    :missing_drives => _ = pool.missing_drives()
    :away_drives => _ = pool.away_drives()
    :lost_files => _ = pool.lost_files()
    :files_at_risk => _ = pool.files_at_risk()
    :entry => _ = pool.entry(path)
    :list => _ = pool.list(path)
    :read => _ = pool.read(path)
    :read_part => _ = pool.read_part(path, 0, 0)
    :make_folder => pool.make_folder(path, :one)
    :write => pool.write(path, "x")
    :append => pool.append(path, "x")
    :write_part => pool.write_part(path, 4, "x")
    :remove => pool.remove(path)
    :remove_all => pool.remove_all(path)
    :rename => pool.rename(path, "/saves/renamed")
    :set_copies => pool.set_copies(path, :one)
    :add_drive => _ = pool.add_drive(drive_of(4))
    :retire => _ = pool.retire(DriveId(0))
    :carry_on => _ = pool.carry_on()
    :repair => _ = pool.repair()
    :compact => _ = pool.compact()
  }
}

const saves = [("world", "old")]

test "every call of a pool that's been opened again fails, whatever it asks for" {
  var older = pool_with_saves([4, 4, 4], saves)
  var newer = Pool.open(Bays.all())
  if each(false, true) {
    newer.write("/saves/world", "new")
    newer.make_folder("/maps", :two)
  }

  written = Bays.bytes_written()
  path = each("/saves/world", "/saves/other", "/saves", "/maps/new")
  expect make(edit older, each(Call.all), path) fails :superseded
  expect Bays.bytes_written() == written
}

test "with a drive missing, opening again supersedes a pool only once something is changed" {
  var older = pool_with_saves([4, 4, 4], saves)
  Bays.unplug(DriveId(each(0, 1, 2)))
  var newer = Pool.open(Bays.all())
  expect older.read("/saves/world") == copy "old".bytes
  newer.remove("/saves/world")
  written = Bays.bytes_written()
  expect make(edit older, each(Call.all)) fails :superseded
  expect Bays.bytes_written() == written
}

test "a pool that a power cut stopped is superseded when its drives are opened again" {
  var older = pool_with_saves([4, 4], saves)
  Bays.cut_power_after(0)
  expect older.remove("/games") fails :too_many_missing
  Bays.restore_power()
  _ = Pool.open(Bays.all())
  expect make(edit older, each(Call.all)) fails :superseded
}

test "a drive that comes back with a torn label doesn't supersede its own pool" {
  var pool = pool_with_saves([4, 4], saves)
  Bays.unplug_after(each(0..8), DriveId(each(0, 1)))
  _ = pool.add_drive(drive_of(1)) catch :drive_missing { drivepool.Traffic {} }
  Bays.restore_power()
  expect pool.read("/saves/world") == copy "old".bytes
}

test "a drive that was unplugged just after it was given its labels doesn't supersede its pool" {
  var pool = pool_with_saves([4, 4], saves)

  // The tenth write is the last label, and goes to the other drive.
  Bays.unplug_after(9, DriveId(1))
  _ = pool.add_drive(drive_of(1))
  Bays.restore_power()
  expect pool.read("/saves/world") == copy "old".bytes
}

test "a drive that has retired can be used elsewhere without superseding the pool" {
  var pool = pool_with_saves([4, 4, 4], saves)
  _ = pool.retire(DriveId(0))
  _ = Pool.format([DriveId(0), drive_of(1)], 4096)
  expect pool.read("/saves/world") == copy "old".bytes
}

test "opening again while a drive is away supersedes a pool at once, since both could store" {
  var older = pool_with_saves([4, 4, 4], saves)
  Bays.unplug(DriveId(each(0, 1, 2)))
  _ = older.carry_on()
  _ = Pool.open(Bays.all())
  expect make(edit older, each(Call.all)) fails :superseded
}

test "a drive that was used by itself while it was away doesn't supersede its pool" {
  var pool = pool_with_saves([4, 4, 4], saves)
  Bays.unplug(DriveId(0))
  _ = pool.carry_on()
  Bays.plug_in(DriveId(0))
  var alone = Pool.open([DriveId(0)])
  alone.remove("/saves/world")
  expect pool.read("/saves/world") == copy "old".bytes
}

fn server() -> Pool {
  var pool = Pool.format([500, 500, 120].map(size => Bays.add(size * 1_000_000_000)))
  pool.write("/world", "a castle")
  pool.write("/junk", "x")
  pool
}

// Opens the pool without some drives, which are unplugged meanwhile or just not offered.
fn viewer_without(left_out: [DriveId], is_unplugged: Bool) -> Pool {
  written = Bays.bytes_written()
  if is_unplugged {
    for drive in left_out { Bays.unplug(drive) }
  }

  viewer = Pool.open(Bays.all().filter(drive => is_unplugged or not left_out.has(drive)))
  Bays.restore_power()
  expect Bays.bytes_written() == written
  viewer
}

test "a pool that's opened with a drive missing is superseded once the older one saves" {
  var older = server(), viewer = viewer_without([DriveId(each(0, 1, 2))], each(false, true))
  expect viewer.read("/world") == copy "a castle".bytes
  older.write("/world", "a palace")
  older.write("/diary", "my diary")
  written = Bays.bytes_written()
  for call in Call.all { expect make(edit viewer, call, "/junk") fails :superseded }
  expect Bays.bytes_written() == written
  pool = Pool.open(Bays.all())
  expect ["/world", "/diary", "/junk"].map(path => pool.read(path).utf8_lossy())
    == ["a palace", "my diary", "x"]
}

test "a pool that's opened with a drive missing supersedes the older one by saving first" {
  var older = server(), viewer = viewer_without([DriveId(each(0, 1, 2))], each(false, true))
  viewer.remove("/junk")
  expect older.write("/world", "a palace") fails :superseded
  pool = Pool.open(Bays.all())
  expect names(pool, "/") == ["world"] and pool.read("/world") == copy "a castle".bytes
}

// Whichever drives answer, a Pool that's out of date reads no file but as it knew it.
fn check_reads(pool: Pool, known: Model) {
  seen = observe(pool) catch :superseded { return }
  expect seen.all((path, item) => item == known[path] or item is :file(none))
}

test "whichever of several Pools saves first, the others can't misread or undo it" (seed: u32) {
  set_time_limit(120s)
  var rng = random.new(seed), pools: List<Pool> = [used_pool(edit rng)]
  (members, known) = (members_of(pools[0]), observe(pools[0]))
  for _ in 0..rng.between(1, 3) {
    pools.push(viewer_without([members[rng.below(members.size)]], rng.chance(0.5)))
  }

  var saver = pools.remove(if rng.chance(0.7) { 0 } else { rng.below(pools.size) })
  var model = copy known, has_dropped_out = false
  for _ in 0..rng.between(1, 12) {
    step = random_step(edit rng, saver)
    after = expected(model, step) else continue
    if rng.chance(0.05) and saver.missing_drives().is_empty() {
      Bays.unplug_after(rng.below(6), members[rng.below(members.size)])
    }

    if failure_of(edit saver, step) is none { model = after }
    if not members.all(is_plugged_in) { has_dropped_out = true }
    Bays.restore_power()
  }

  if model == known { return }
  written = Bays.bytes_written()
  for edit other in pools {
    for drive in members.filter(_ => rng.chance(0.4)) { Bays.unplug(drive) }
    check_reads(other, known)

    // With just the drive that missed the change, nothing shows it.
    if not has_dropped_out and members.count(is_plugged_in) > 1 {
      expect other.remove_all("/saves") fails :superseded | :too_many_missing | :not_found
    }

    Bays.restore_power()
    for call in Call.all { expect make(edit other, call) fails :superseded }
  }

  expect Bays.bytes_written() == written and observe(Pool.open(Bays.all())) == model
}

test "a viewer that can't tell whether it's superseded reads no file and changes nothing" {
  // The directories are on the first two drives, and the save is on the others.
  var older = pool_with_saves([4, 4, 4, 4], saves)
  older.write("/saves/junk", "x")
  var viewer = viewer_without([DriveId(each(0, 2))], each(false, true))
  has_saved = each(false, true)
  if has_saved {
    for name in ["world", "diary"] { older.write("/saves/{name}", "new") }
  }

  for number in 0..2 { Bays.unplug(DriveId(u32(number))) }
  written = Bays.bytes_written()
  expect viewer.read("/saves/world") fails :drive_missing
  expect viewer.missing_drives().has(DriveId(1))
  expect viewer.add_drive(drive_of(4)) fails :too_many_missing
  expect Bays.bytes_written() == written

  // Either copy of the directories shows it, even one that the viewer was opened without.
  Bays.plug_in(DriveId(each(0, 1)))
  if has_saved {
    expect viewer.read("/saves/world") fails :superseded
  } else {
    expect viewer.read("/saves/world") == copy "old".bytes
  }
}

test "of two viewers that share no drive, the one that saves supersedes the other" {
  _ = pool_with_saves([4, 4], saves)
  is_unplugged = each(false, true)
  var first = viewer_without([DriveId(0)], is_unplugged)
  var second = viewer_without([DriveId(1)], is_unplugged)
  second.remove("/saves/world")
  expect make(edit first, each(Call.all)) fails :superseded
}

test "what a power cut left on the missing drive doesn't supersede a viewer" {
  var older = pool_with_saves([4, 4, 4], saves)
  Bays.cut_power_after(each(0..20))
  {
    older.write("/saves/other", "x")
    _ = Pool.open(Bays.all())
  } catch :drive_missing | :too_many_missing {}

  Bays.restore_power()
  var viewer = viewer_without([DriveId(each(0, 1, 2))], each(false, true))
  expect viewer.read("/saves/world") == copy "old".bytes
  viewer.remove("/saves/world")
}
