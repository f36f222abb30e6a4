// A drive drops out of a call, is used by itself, and meets the others again.

import random

import drivepool { DriveId, Pool, Traffic }
import drivepool/drives { Drives }
import drivepool/rack { Bays, Rack }

import ./helpers { drive_of, is_plugged_in, members_of, pool_with_file, smallest_chunk, text_on }
import ./plain { Model, expected, failure_of, observe, random_pool, random_step, survives }

with Drives, Bays = Rack.new()

test "a removal on a drive that dropped out of a save doesn't undo the save" {
  var pool = pool_with_file(2, "/world", "a castle"), is_saved = true
  pool.write("/junk", "x")
  dropped = DriveId(each(0, 1))
  Bays.unplug_after(each(0..12), dropped)
  pool.write("/world", "a palace") catch :drive_missing { is_saved = false }
  Bays.restore_power()
  var alone = Pool.open([dropped])
  alone.remove("/junk")
  world = text_on(Bays.all(), "/world")
  expect world == "a palace" or (world == "a castle" and not is_saved)
}

test "a removal on a drive that dropped out of a repair doesn't keep the pool from opening" {
  var pool = pool_with_file(3, "/world", "a castle")
  pool.write("/junk", "x")
  Bays.unplug(DriveId(0))
  Bays.unplug_after(each(0..40), DriveId(1))
  _ = pool.repair() catch :drive_missing | :too_many_missing { Traffic {} }
  Bays.restore_power()
  var opened = some(Pool.open([DriveId(1)])) catch :too_many_missing { none }
  if edit opened is some(alone) { alone.remove("/junk") }
  expect text_on(Bays.all(), "/world") == "a castle"
}

test "a save counts as a repair only against a drive that missed one of its writes" {
  var pool = pool_with_file(2, "/world", "a castle")
  (a, b, writes) = (DriveId(0), DriveId(1), each(2, 3))
  Bays.unplug_after(writes, a)
  pool.write("/world", "a palace")
  Bays.plug_in(a)
  var alone = Pool.open([a])
  c = drive_of(9)
  _ = alone.add_drive(c)
  _ = alone.repair()

  // The save's third write is the last that goes to A.
  if writes == 3 {
    together = Pool.open([a, b, c])
    expect members_of(together) == [a, c] and together.read("/world") == copy "a palace".bytes
  } else {
    expect Pool.open([a, b, c]) fails :mixed_pools
    expect text_on([b], "/world") == "a palace"
  }
}

const notes: List<Text> = ["/note 1", "/note 2", "/note 3"]

// A pool with a past, and some notes that are there to be removed.
fn pool_with_notes(edit rng: random.Rng) -> Pool {
  var pool = random_pool(edit rng)
  for note in notes { pool.write(note, "") }
  for _ in 0..rng.below(20) { _ = failure_of(edit pool, random_step(edit rng, pool)) }
  pool
}

fn without_notes(take model: Model) -> Model {
  model.retain((path, _) => not notes.has(path))
  model
}

// Each removal is made by a new Pool, which gives the drives a later label. They may lack a part
// of the directories, even one that opening doesn't need.
fn remove_notes(drives: [DriveId], count: Size) {
  for note in notes[..count] {
    var apart = Pool.open(drives) catch :too_many_missing | :no_pool { return }
    apart.remove(note) catch :too_many_missing { return }
  }
}

// Returns whether the drive could go on without the others, by a repair or by carrying on.
fn goes_on_alone(drive: DriveId, by_repair: Bool) -> Bool {
  var apart = Pool.open([drive]) catch :too_many_missing | :no_pool { return false }
  _ = apart.add_drive(drive_of(99, smallest_chunk)) catch :too_many_missing { return false }
  _ = if by_repair { apart.repair() } else { apart.carry_on() }
  true
}

test "whichever call a drive drops out of, using it alone doesn't undo what was saved" (seed: u32) {
  set_time_limit(120s)
  var rng = random.new(seed), pool = pool_with_notes(edit rng)
  (members, before, step) = (members_of(pool), observe(pool), random_step(edit rng, pool))
  after = expected(before, step) else return
  dropped = members[rng.below(members.size)]
  Bays.unplug_after(each(0..12), dropped)
  is_saved = failure_of(edit pool, step) is none and step is not :remove_all(_)
  Bays.restore_power()

  // A drive that's still missing now has missed one of the call's writes.
  is_parted =
    is_saved and pool.missing_drives().has(dropped) and step is not (:add_drive(_) | :compact)
  remove_notes([dropped], rng.between(1, 3))
  if is_parted and rng.chance(0.3) and goes_on_alone(dropped, rng.chance(0.5)) {
    expect Pool.open(Bays.all()) fails :mixed_pools
    return
  }

  together = Pool.open(Bays.all())
  seen = without_notes(observe(together))
  expect seen == without_notes(after) or (seen == without_notes(before) and not is_saved)
  expect together.missing_drives() == []
}

type Recovery = repair | carry_on | refill

test "whichever recovery a drive drops out of, they all open after it's used alone" (seed: u32) {
  set_time_limit(120s)
  var rng = random.new(seed), pool = pool_with_notes(edit rng), members = members_of(pool)
  rng.shuffle(edit members)
  (gone, dropped, before) = (members[0], members[1], without_notes(observe(pool)))
  recovery = Recovery.all[rng.below(3)]
  if recovery == :refill { drivepool.erase(gone) } else { Bays.unplug(gone) }
  if rng.chance(0.3) { pool = Pool.open(Bays.all()) }
  Bays.unplug_after(each(0..12) * 3 + rng.below(3), dropped)
  {
    _ = match recovery {
      :repair => pool.repair()
      :carry_on => pool.carry_on()
      :refill => pool.add_drive(gone)
    }
  } catch :no_room | :drive_missing | :too_many_missing {}

  if is_plugged_in(dropped) { return }
  Bays.restore_power()
  remove_notes(if rng.chance(0.7) { [dropped][..] } else { members[..2] }, rng.between(1, 3))
  expect survives(before, without_notes(observe(Pool.open(Bays.all()))))
}
