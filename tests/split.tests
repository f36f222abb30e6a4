// A pool's drives are parted, each group is used by itself, and they meet again.

import random

import drivepool { DriveId, Pool }
import drivepool/drives { Drives }
import drivepool/rack { Bays, Rack }

import ./helpers { Save, drive_of, is_plugged_in, noise, pool_of, text_on }

with Drives, Bays = Rack.new()

// A pool of two went on with drives 1 and 2, and saved a new world. This is drive 0 by itself.
fn left_behind() -> Pool {
  var pool = pool_of([5, 5])
  pool.write("/saves/world", "old")
  Bays.unplug(DriveId(0))
  _ = pool.add_drive(drive_of(5))
  _ = pool.repair()
  pool.write("/saves/world", "new")
  Bays.plug_in(DriveId(0))
  Pool.open([DriveId(0)])
}

test "a drive that was left behind can't take a drive of the pool that went on" {
  var alone = left_behind()
  expect alone.add_drive(DriveId(2)) fails :drive_in_use
  expect text_on([DriveId(2)], "/saves/world") == "new"
}

test "groups that have each been repaired are two pools, and neither hides the other" {
  var alone = left_behind()
  _ = alone.add_drive(drive_of(5))
  _ = alone.repair()
  for _ in 0..each(0, 3) { _ = Pool.open([DriveId(0), DriveId(3)]) }
  expect Pool.open(Bays.all()) fails :mixed_pools
  expect text_on([DriveId(1), DriveId(2)], "/saves/world") == "new"
  expect text_on([DriveId(0), DriveId(3)], "/saves/world") == "old"
}

test "a drive that the other group has erased and filled isn't read as if it were unchanged" {
  _ = left_behind()
  for _ in 0..9 { _ = Pool.open([DriveId(1), DriveId(2)]) }
  drivepool.erase(DriveId(2))
  var alone = Pool.open([DriveId(0)])
  _ = alone.add_drive(DriveId(2))
  _ = alone.repair()
  alone.write("/saves/other", "xyz")
  expect text_on(Bays.all(), "/saves/world") fails :mixed_pools
  expect text_on([DriveId(1)], "/saves/world") == "new"
}

// `saves` are those that the group has written since the drives were parted.
data Group { drives: List<DriveId>, saves: Map<Text, List<u8>> = Map(), is_repaired: Bool = false }

fn Group.is_shown_by(self, pool: Pool) -> Bool {
  @saves.all((path, bytes) => pool.read(path) == bytes)
}

// Opens the group's drives and makes one call, which may ask for a drive of the other group.
fn Group.take_turn(edit self, edit other: Group, edit rng: random.Rng, may_carry_on: Bool) {
  var pool = Pool.open(@drives) catch :too_many_missing | :no_pool {
    expect @saves.is_empty()
    return
  }

  expect @is_shown_by(pool)
  can_store = pool.missing_drives() == pool.away_drives()
  match rng.below(4) {
    0 => {
      drive = rng.choice(other.drives) else return
      _ = pool.add_drive(drive) catch :drive_in_use { return }
      other.drives.retain(kept => kept != drive)
      @drives.push(drive)
    }
    1 => {
      @drives.push(drive_of(9))
      _ = pool.add_drive(@drives[@drives.size - 1])
    }
    _ if can_store => {
      (path, bytes) = ("/saves/{rng.below(1 << 30)}", noise(rng.below(1000), 100))
      pool.write(path, bytes)
      @saves[path] = bytes
    }
    _ if may_carry_on and rng.chance(0.7) => {
      _ = pool.carry_on() catch :no_room | :too_many_missing { return }
      @is_repaired = true
    }
    else => {
      _ = pool.repair() catch :no_room | :too_many_missing { return }
      @is_repaired = true
    }
  }
}

test "whatever two groups do apart, no save of either is hidden or spoiled" (seed: u32) {
  may_carry_on = each(false, true)
  var rng = random.new(seed)
  var first = pool_of(List.filled_by(rng.between(2, 4), _ => Size(rng.between(7, 9))))
  first.write("/saves/world", "old")
  (drives, cut) = (Bays.all(), rng.between(1, Bays.all().size - 1))
  var ours = Group { drives: drives[..cut] }, theirs = Group { drives: drives[cut..] }
  for _ in 0..rng.below(30) {
    if rng.chance(0.5) {
      ours.take_turn(edit theirs, edit rng, may_carry_on)
    } else {
      theirs.take_turn(edit ours, edit rng, may_carry_on)
    }
  }

  for group in [ours, theirs] {
    expect group.saves.is_empty() or group.is_shown_by(Pool.open(group.drives))
  }

  together = Pool.open(Bays.all()) catch :mixed_pools {
    expect ours.is_repaired and theirs.is_repaired
    return
  }

  expect ours.is_shown_by(together) and theirs.is_shown_by(together)
}

// Opens the offered drives, perhaps carries on, and tries to store a file.
fn meet(offered: [DriveId], edit stored: List<(Text, Save)>, edit rng: random.Rng) {
  var pool = Pool.open(offered)
  if offered.all(is_plugged_in) {
    // Nothing here repairs the pool, so no file is ever given up on.
    for (path, save) in stored { expect save.check(path, pool, offered) != :lost }
  }

  if rng.chance(0.3) { _ = pool.carry_on() }
  path = "{["/games", "/saves"][rng.below(2)]}/{rng.below(1 << 30)}"
  bytes = noise(rng.below(1000), 3000)
  pool.write(path, bytes)
  stored.push((path, Save { bytes, witnesses: offered.filter(is_plugged_in) }))
}

fn regroup(seed: u32) {
  var rng = random.new(seed), stored = List<(Text, Save)>()
  _ = pool_of(List.filled_by(rng.between(3, 5), _ => Size(rng.between(7, 9))))
  for _ in 0..40 {
    Bays.restore_power()
    offered = Bays.all().filter(_ => rng.chance(0.7))
    match rng.below(5) {
      0 => Bays.cut_power_after(rng.below(40))
      1 if rng.choice(offered) is some(victim) => Bays.unplug_after(rng.below(20), victim)
      else => {}
    }

    meet(offered, edit stored, edit rng) catch :too_many_missing | :no_pool | :mixed_pools
      | :drive_missing | :no_room {}
  }
}

test "however the drives are regrouped, what one of them saw stored is never undone" (seed: u32) {
  set_time_limit(120s)
  regroup(seed)
}

// One drive drops out of a `carry_on` with each of the other two, and then stores with the first.
test "a drive that carried on from a half-finished `carry_on` doesn't undo what was stored" {
  regroup(2_609_191_622)
}
