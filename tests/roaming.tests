// Any of a pool's drives may be opened together for any call, with faults, and be wiped in between.
// The Pools of earlier meetings stay open, and go on making calls.

import random

import drivepool { DriveId, Pool }
import drivepool/drives { Drives }
import drivepool/rack { Bays, Rack }

import ./helpers { Save, drive_of, is_plugged_in, members_of, noise, pool_of, smallest_chunk, wipe }

with Drives, Bays = Rack.new()

// No path is written twice.
type Roaming { rng: random.Rng, saves: Map<Text, Save> = Map() }

// `offered` is given if the Pool was just opened. An older one may be out of date, but never wrong.
fn Roaming.check(self, pool: Pool, offered: [DriveId]?) {
  // A Pool that's superseded fails here, which ends the meeting.
  _ = pool.lost_files()
  for path, save in @saves {
    if offered is some(drives) {
      _ = save.check(path, pool, drives)
    } else {
      bytes = pool.read(path) catch _ { continue }
      expect bytes == save.bytes
    }
  }
}

fn Roaming.forget(edit self, drive: DriveId) {
  for _, edit save in @saves { save.witnesses.retain(other => other != drive) }
}

fn Roaming.write(edit self, edit pool: Pool) {
  // The long names spread the journal over several chunks.
  path = "{["/games", "/saves"][@rng.below(2)]}/{"{@saves.size}".pad_end(@rng.below(100))}"
  bytes = noise(@saves.size, @rng.between(1, 3000))
  @saves[path] = Save { bytes }
  pool.write(path, bytes)
  missing = pool.missing_drives()
  @saves[path].witnesses = members_of(pool).filter(drive => not missing.has(drive))
}

fn Roaming.make_call(edit self, edit pool: Pool) {
  (members, all) = (members_of(pool), Bays.all())
  can_store = pool.missing_drives() == pool.away_drives()
  match @rng.below(10) {
    0..=1 => _ = pool.add_drive(all[@rng.below(all.size)])
    2..=3 => {
      entry = @rng.choice(pool.list("/saves")) else return
      @saves["/saves/{entry.name}"].witnesses.clear()
      pool.remove("/saves/{entry.name}")
    }
    4 if can_store => {
      drive = members[@rng.below(members.size)]
      @forget(drive)
      _ = pool.retire(drive)
    }
    _ if can_store => @write(edit pool)
    4..=5 => _ = pool.repair()
    6 => _ = pool.carry_on()
    else => {}
  }
}

fn Roaming.meet(edit self, edit pools: List<Pool>) {
  share = [0.3, 0.7, 1.0][@rng.below(3)]
  offered = Bays.all().filter(_ => @rng.chance(share))
  match @rng.below(5) {
    0 => Bays.cut_power_after(@rng.below(60))
    1..=2 if @rng.choice(offered) is some(victim) => Bays.unplug_after(@rng.below(60), victim)
    else => {}
  }

  if @rng.chance(0.5) {
    for drive in Bays.all().filter(other => not offered.has(other)) { Bays.unplug(drive) }
  }

  is_new = @rng.chance(0.6)
  if is_new { pools.insert(0, Pool.open(offered)) }
  pools.truncate(4)
  edit pool = pools[if is_new { 0 } else { @rng.below(pools.size) }]
  if offered.all(is_plugged_in) {
    @check(pool, if is_new { offered } else { none })
  }

  for _ in 0..@rng.below(5) {
    @make_call(edit pool) catch :drive_in_use | :no_room {}
  }
}

// The drive may then join another that doesn't know of it.
fn Roaming.wipe_one(edit self) {
  var drives = Bays.all()
  @rng.shuffle(edit drives)
  wipe(drives[0], :overwrite, @rng.below(1000))
  @forget(drives[0])
  for host in drives[1..].filter(_ => @rng.chance(0.8)) {
    var alone = Pool.open([host]) catch :too_many_missing | :no_pool { continue }
    if members_of(alone).has(drives[0]) { continue }
    _ = alone.add_drive(drives[0]) catch :too_many_missing | :drive_in_use { continue }
  }
}

fn roam(seed: u32) {
  var roaming = Roaming { rng: random.new(seed) }
  slots = List.filled_by(roaming.rng.between(2, 4), _ => Size(roaming.rng.between(8, 14)))
  var pools: List<Pool> = [pool_of(slots, smallest_chunk)]
  for _ in 0..4 { roaming.write(edit pools[0]) }
  for _ in 0..2 { _ = drive_of(14, smallest_chunk) }
  may_wipe = roaming.rng.chance(0.5)
  for _ in 0..60 {
    roaming.meet(edit pools) catch :superseded | :too_many_missing | :no_pool | :mixed_pools
      | :drive_missing | :no_such_drive {}
    Bays.restore_power()
    if may_wipe and roaming.rng.chance(0.1) { roaming.wipe_one() }
  }
}

test "wherever drives have been, no file is read wrongly, and no save is undone" (seed: u32) {
  set_time_limit(120s)
  roam(seed)
}
