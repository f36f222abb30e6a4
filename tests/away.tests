// The pool carries on while drives are away.

import drivepool { DriveId, Pool, Traffic }
import drivepool/drives { Drives }
import drivepool/rack { Bays, Rack }

import ./helpers { chunk, claimed, drive_of, has_two_copies, image, names, noise, pool_with_file }

with Drives, Bays = Rack.new()

const a = DriveId(0)
const b = DriveId(1)
const c = DriveId(2)
const d = DriveId(3)

fn old_save() -> List<u8> { noise(1, 900) }

fn game() -> List<u8> { noise(2, chunk) }

// /games/a is on A, which is away, and /save is on A and C.
fn pool_without_a_game() -> Pool {
  var pool = Pool.format([drive_of(20), drive_of(9), drive_of(9)], chunk)
  pool.make_folder("/games", :one)
  pool.write("/games/a", game())
  pool.write("/save", old_save())
  Bays.unplug(a)
  _ = pool.carry_on()
  pool
}

// The same, once /games/b is written and /save has grown to `longer_save`.
fn pool_that_went_on() -> Pool {
  var pool = pool_without_a_game()
  pool.write("/games/b", noise(3, 100))
  pool.append("/save", noise(4, 100))
  pool
}

fn longer_save() -> List<u8> { old_save() + noise(4, 100) }

test "after carrying on, saves get two copies on the drives that are left" {
  var pool = pool_with_file(3, "/save", old_save())
  Bays.unplug(a)
  expect pool.files_at_risk() == ["/save"] and pool.away_drives() == []
  expect pool.write("/new", "x") fails :drive_missing
  expect pool.carry_on() == Traffic { chunks: 1, bytes: 0 }
  expect pool.away_drives() == [a] and pool.missing_drives() == [a]
  expect pool.files_at_risk() == ["/save"]
  expect pool.room(:two) == 114_688 and pool.room(:one) == 245_760
  written = Bays.bytes_written()
  expect pool.write("/new", noise(0, 114_689)) fails :no_room
  expect pool.carry_on() == Traffic {} and Bays.bytes_written() == written
  if each(false, true) {
    pool.write("/new", noise(0, 114_688))
    pool.remove("/new")
  }

  pool.write("/save", noise(5, 900))
  expect pool.files_at_risk() == []
  expect Pool.open([each(b, c)]).read("/save") == noise(5, 900)
}

test "with no drive missing, carrying on does nothing" {
  var pool = pool_with_file(3, "/save", old_save())
  written = Bays.bytes_written()
  expect pool.carry_on() == Traffic {} and Bays.bytes_written() == written
}

test "a file that needs an away drive can't be read or converted, but can be changed" {
  var pool = pool_without_a_game()
  expect pool.lost_files() == ["/games/a"]
  expect pool.read("/games/a") fails :drive_missing

  // This comes before /games/a in its folder, and could be converted.
  pool.write("/games/b", noise(3, each(100, 9 * chunk)))
  pool.rename("/games/a", "/games/c")
  pool.append("/games/c", "more")
  written = Bays.bytes_written()
  expect pool.set_copies("/games", :two) fails :drive_missing
  expect pool.rename("/games/c", "/c") fails :drive_missing
  expect Bays.bytes_written() == written and pool.entry("/games").copies == :one
  expect pool.lost_files() == ["/games/c"] and pool.entry("/games/c").size == chunk + 4
  expect pool.read_part("/games/c", chunk, 4) == copy "more".bytes
  if each(false, true) { pool.write("/games/c", "anew") } else { pool.remove("/games/c") }
  expect pool.lost_files() == []
}

test "part of a file that needs an away drive can be changed, and the rest comes back with it" {
  var pool = pool_without_a_game()
  pool.write_part("/games/a", 100, "mod")
  pool.write_part("/save", 100, "new")
  expect pool.read_part("/games/a", 100, 3) == copy "mod".bytes
  expect pool.lost_files() == ["/games/a"] and pool.files_at_risk() == ["/save"]
  Bays.plug_in(a)
  expect Pool.open(Bays.all()).read("/games/a") == concat([game()[..100], "mod", game()[103..]])
  expect has_two_copies("/save", concat([old_save()[..100], "new", old_save()[103..]]))
}

test "a file no longer needs an away drive once all of its bytes there are replaced" {
  var pool = pool_without_a_game()
  pool.write_part("/games/a", 0, noise(3, chunk))
  pool.write_part("/save", 0, noise(4, 900))
  expect pool.lost_files() == [] and pool.files_at_risk() == []
  expect pool.read("/games/a") == noise(3, chunk)
}

test "a pool of two needs a new drive before it can carry on" {
  var pool = pool_with_file(2, "/save", old_save())
  Bays.unplug(a)
  written = Bays.bytes_written()
  expect pool.carry_on() fails :no_room
  expect Bays.bytes_written() == written
  _ = pool.add_drive(drive_of(9))
  _ = pool.carry_on()
  pool.write("/new", "x")
}

test "a drive joins without moving anything while another is away, and is used at once" {
  var pool = pool_that_went_on()
  before = claimed(pool)
  expect pool.add_drive(drive_of(99)) == Traffic {} and claimed(pool) == before + [0]
  pool.write("/games/d", noise(6, 2 * chunk))
  expect claimed(pool) == before + [2] and pool.away_drives() == [a]
}

test "an away drive stops retiring and compacting, until it's repaired or refilled" {
  var pool = pool_that_went_on()
  if each(false, true) { pool = Pool.open(Bays.all()) }
  expect pool.retire(each(a, b)) fails :drive_missing
  expect pool.compact() fails :drive_missing
  if each(false, true) {
    _ = pool.repair()
  } else {
    Bays.plug_in(a)
    expect pool.add_drive(a) fails :drive_in_use
    drivepool.erase(a)
    if each(false, true) { pool = Pool.open(Bays.all()) }
    expect pool.away_drives() == [a]
    _ = pool.add_drive(a)
  }

  if each(false, true) { pool = Pool.open(Bays.all()) }
  expect pool.away_drives() == [] and pool.missing_drives() == [] and pool.files_at_risk() == []
  expect pool.read("/games/a") fails :lost
  expect has_two_copies("/save", longer_save())
}

test "a repair that was left unfinished has to be finished" {
  var pool = pool_that_went_on()
  Bays.cut_power_after(each(0..30))
  _ = pool.repair() catch :drive_missing | :too_many_missing { Traffic {} }
  Bays.restore_power()
  pool = Pool.open([b, c])
  if pool.missing_drives() == pool.away_drives() { return }
  written = Bays.bytes_written()
  expect pool.carry_on() fails :drive_missing
  expect pool.write("/new", "x") fails :drive_missing
  expect Bays.bytes_written() == written
  _ = pool.repair()
  pool.write("/new", "x")
}

test "with both copies of the directories gone, the pool can't carry on" {
  var pool = pool_with_file(4, "/save", old_save())
  for drive in [a, b] { Bays.unplug(drive) }
  expect pool.carry_on() fails :too_many_missing
}

test "a drive comes back with its files when the pool is opened with it, and not before" {
  _ = pool_that_went_on()
  var pool = Pool.open(Bays.all())
  expect pool.away_drives() == [a]
  pool.rename("/games/a", "/games/c")
  Bays.plug_in(a)
  before = image(a)
  pool.make_folder("/maps", :two)
  expect pool.away_drives() == [a] and image(a) == before
  expect pool.read("/games/c") fails :drive_missing

  written = Bays.bytes_written()
  pool = Pool.open(Bays.all())
  expect Bays.bytes_written() - written < 16_384
  expect pool.away_drives() == [] and pool.missing_drives() == []
  expect pool.lost_files() == [] and pool.files_at_risk() == []
  expect pool.read("/games/b") == noise(3, 100) and pool.read("/games/c") == game()
  expect has_two_copies("/save", longer_save())
}

test "a drive comes back to a pool that's full, and brings its room" {
  var pool = pool_without_a_game()
  pool.write("/games/rest", noise(3, pool.room(:one)))
  expect pool.room(:one) == 0 and pool.room(:two) == 0
  Bays.plug_in(a)
  pool = Pool.open(Bays.all())
  expect pool.read("/games/a") == game()
  expect pool.room(:one) == 18 * chunk and pool.room(:two) == chunk - 900
}

test "a drive that comes back makes up for one that died meanwhile" {
  _ = pool_that_went_on()
  Bays.unplug(c)
  alone = Pool.open([b])
  expect names(alone, "/games") == ["a", "b"] and alone.entry("/save").size == 1000
  expect alone.read("/save") fails :drive_missing

  Bays.plug_in(a)
  var pool = Pool.open([a, b])
  expect pool.read("/save") == longer_save() and pool.read("/games/a") == game()
  expect pool.missing_drives() == [c] and pool.away_drives() == []
  expect Pool.open([b]).away_drives() == []
  expect pool.write("/new", "x") fails :drive_missing
  _ = pool.carry_on()
  pool.write("/new", "x")
}

test "drives go away, and come back, one at a time" {
  var pool = pool_with_file(4, "/save", old_save())
  Bays.unplug(a)
  _ = pool.carry_on()
  Bays.unplug(d)
  expect pool.write("/new", "x") fails :drive_missing
  expect pool.room(:one) == 0
  _ = pool.carry_on()
  expect pool.away_drives() == [a, d]
  pool.write("/new", "x")

  Bays.plug_in(a)
  pool = Pool.open(Bays.all())
  expect pool.away_drives() == [d]
  pool.write("/newer", "y")
  Bays.plug_in(d)
  expect Pool.open(Bays.all()).missing_drives() == []
  expect has_two_copies("/save", old_save()) and has_two_copies("/new", "x")
  expect has_two_copies("/newer", "y")
}

test "storing goes on once a second missing drive is back" {
  var pool = pool_that_went_on()
  Bays.unplug(c)
  expect pool.write("/new", "x") fails :drive_missing
  is_behind = each(false, true)
  if is_behind { pool.remove("/games/b") }
  Bays.plug_in(c)
  if is_behind { pool = Pool.open(Bays.all()) }
  pool.write("/new", "x")
  expect Pool.open([each(b, c)]).read("/new") == copy "x".bytes
}

test "groups that each carried on are two pools, and one that only removed a file gives way" {
  _ = pool_with_file(4, "/save", old_save())
  var ours = Pool.open([a, c])
  _ = ours.carry_on()
  ours.write("/ours", "ours")
  var theirs = Pool.open([b, d])
  if each(false, true) {
    _ = theirs.carry_on()
    theirs.write("/theirs", "theirs")
    expect Pool.open(Bays.all()) fails :mixed_pools
    expect Pool.open([b, d]).read("/theirs") == copy "theirs".bytes
    expect Pool.open([a, c]).read("/ours") == copy "ours".bytes
  } else {
    theirs.remove("/save")
    expect Pool.open(Bays.all()).missing_drives() == []
    expect has_two_copies("/save", old_save()) and has_two_copies("/ours", "ours")
  }
}

test "a power cut in carrying on, in saving or in coming back leaves the old save or the new" {
  var pool = pool_with_file(3, "/save", old_save()), is_saved = false
  (new_save, writes) = (noise(5, 900), each(0..=60))
  Bays.unplug(a)
  Bays.cut_power_after(writes)
  {
    _ = pool.carry_on()
    pool.write("/save", new_save)
    is_saved = true
    if Drives.size(b) is not none { Bays.plug_in(a) }
    _ = Pool.open(Bays.all())
  } catch :drive_missing | :too_many_missing {}

  expect writes < 60 or Drives.size(a) is not none
  Bays.restore_power()
  is_back = each(false, true)
  pool = Pool.open(Bays.all().filter(drive => is_back or drive != a))
  save = pool.read("/save")
  expect save == new_save or (save == old_save() and not is_saved)
  if not is_back {
    _ = pool.carry_on()
    pool.write("/new", "x")
    expect Pool.open(Bays.all()).missing_drives() == [] and has_two_copies("/new", "x")
  }

  expect has_two_copies("/save", save)
}

test "what's stored as a second drive drops out isn't undone by the two that missed it" {
  var pool = pool_that_went_on()
  (dropped, call) = (each(b, c), each(0..5))
  Bays.unplug_after(each(0..6), dropped)
  {
    match call {
      0 => pool.write("/new", "x")
      1 => pool.make_folder("/new", :one)
      2 => pool.rename("/save", "/new")
      3 => pool.write_part("/save", 999, "xy")
      else => pool.append("/save", "x")
    }
  } catch :drive_missing {
    return
  }

  stored = pool.list("/")
  Bays.restore_power()
  var theirs = Pool.open([a, dropped])
  has_carried_on = each(false, true)
  if has_carried_on { _ = theirs.carry_on() }
  pool = Pool.open(Bays.all()) catch :mixed_pools {
    expect has_carried_on
    Pool.open([if dropped == b { c } else { b }])
  }

  expect pool.list("/") == stored
}

test "if a second drive drops out of `carry_on` and is used with the first, all three still open" {
  var pool = pool_with_file(3, "/save", old_save())
  pool.write("/note", "")
  Bays.unplug(a)
  Bays.unplug_after(each(0..30), b)
  _ = pool.carry_on() catch :drive_missing | :too_many_missing { Traffic {} }
  Bays.restore_power()
  pool = Pool.open([a, b])
  pool.remove("/note")
  expect Pool.open(Bays.all()).missing_drives() == [] and has_two_copies("/save", old_save())
}

// Opens these drives and removes a file, which gives them later labels.
fn remove_a_note(offered: [DriveId]) {
  var pool = Pool.open(offered) catch :too_many_missing { return }
  pool.remove("/notes/{names(pool, "/notes")[0]}")
}

test "a drive that heard of the `carry_on` that left it out can't undo what's stored later" {
  var pool = pool_with_file(3, "/save", old_save())
  pool.make_folder("/notes", :two)
  for number in 0..9 { pool.write("/notes/{number}", "") }

  // B drops out partway, and passes what it knows to A. C has the rest, and the later label.
  Bays.unplug(a)
  Bays.unplug_after(each(0..30), b)
  _ = pool.carry_on() catch :drive_missing | :too_many_missing { Traffic {} }
  Bays.restore_power()
  remove_a_note([a, b])
  for _ in 0..2 { remove_a_note([c]) }
  pool = Pool.open([b, c])
  _ = pool.carry_on()
  pool.write("/ours", "ours")

  if each(false, true) {
    var theirs = Pool.open([a]) catch :too_many_missing { return }
    _ = theirs.add_drive(drive_of(9))
    _ = theirs.carry_on()
    expect Pool.open(Bays.all()) fails :mixed_pools
    expect Pool.open([b, c]).read("/ours") == copy "ours".bytes
  } else {
    for _ in 0..6 { remove_a_note([a]) }
    expect Pool.open(Bays.all()).missing_drives() == [] and has_two_copies("/ours", "ours")
  }
}

test "groups that each carried on are still two pools after hundreds of restarts" {
  _ = pool_with_file(4, "/save", old_save())
  for (group, restarts) in [([a, c], 1), ([b, d], 300)] {
    for _ in 0..restarts {
      var pool = Pool.open(group)
      _ = pool.carry_on()
      pool.write("/save", "x")
    }
  }

  expect Pool.open(Bays.all()) fails :mixed_pools
}

test "a fault in the first save after a restart leaves the old save or the new" {
  _ = pool_that_went_on()
  var pool = Pool.open(Bays.all()), is_saved = true
  (writes, victim) = (each(0..=12), each(none, some(b), some(c)))
  if victim is some(drive) {
    Bays.unplug_after(writes, drive)
  } else {
    Bays.cut_power_after(writes)
  }

  pool.write("/save", "new") catch :drive_missing | :too_many_missing { is_saved = false }
  expect writes < 12 or is_saved
  Bays.restore_power()
  save = Pool.open(Bays.all()).read("/save")
  expect save == copy "new".bytes or (save == longer_save() and not is_saved)
  expect has_two_copies("/save", save)
}
