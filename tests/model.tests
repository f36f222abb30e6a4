// Runs a pool beside a plain map of paths, while drives die and the power fails.

import random

import drivepool { Copies, Pool }
import drivepool/drives { Drives }
import drivepool/rack { Bays, Rack }

import ./helpers { drive_of, open_without, smallest_chunk }
import ./plain {
  expected, failure_of, may_lack_room, may_refuse, observe, parent_of, random_pool, random_step,
  survives, survives_any_loss,
}

with Drives, Bays = Rack.new()

test "a pool agrees with a plain map, and could lose any drive after each step" (seed: u32) {
  set_time_limit(120s)
  var rng = random.new(seed), pool = random_pool(edit rng), model = observe(pool)
  for _ in 0..60 {
    step = random_step(edit rng, pool)
    (after, written) = (expected(model, step), Bays.bytes_written())
    rooms = Copies.all.map(copies => pool.room(copies))
    failure = failure_of(edit pool, step)
    if failure is some(problem) {
      expect Bays.bytes_written() == written and (problem == :no_room) == (after is not none)
      expect problem != :no_room or may_lack_room(pool, step)
    }

    if step is :write(path, bytes) and after is not none and not bytes.is_empty() {
      expect (failure is none) == (bytes.size <= rooms[Int(pool.entry(parent_of(path)).copies)])
    }

    if failure is none { model = after else panic("a mistake was accepted") }
    expect observe(pool) == model and survives_any_loss(pool, model)
  }
}

test "a power cut leaves all of a step or none, and any drive could still be lost" (seed: u32) {
  set_time_limit(120s)
  var rng = random.new(seed), pool = random_pool(edit rng), model = observe(pool)
  for _ in 0..60 {
    step = random_step(edit rng, pool)
    after = expected(model, step) else continue
    members = pool.usage().map(usage => usage.drive)
    Bays.cut_power_after(rng.below([4, 12, 60][rng.below(3)]))
    failure = failure_of(edit pool, step)
    Bays.restore_power()
    expect failure != :no_room or may_lack_room(pool, step)
    allowed = match failure {
      none => [after, after]
      some(:no_room) => [model, model]
      else => [model, after]
    }

    // Here the drive is lost before the pool has had a chance to tidy up.
    for lost in members {
      seen = observe(open_without(Bays.all(), lost))
      expect allowed.any(state => survives(state, seen))
    }

    // Opening without a drive that has retired finds none missing, and so writes a new snapshot.
    if failure is not (none | some(:no_room)) or step is :retire(_) { pool = Pool.open(Bays.all()) }
    expect pool.missing_drives().is_empty()
    model = observe(pool)
    expect allowed.has(model) and survives_any_loss(pool, model)
  }
}

test "a drive can die at any moment, and the pool be repaired" (seed: u32) {
  set_time_limit(120s)
  var rng = random.new(seed), pool = random_pool(edit rng), model = observe(pool)
  for _ in 0..60 {
    step = random_step(edit rng, pool)
    after = expected(model, step) else continue
    drives = pool.usage().map(usage => usage.drive)
    if rng.chance(0.3) {
      Bays.unplug_after(rng.below(12), drives[rng.below(drives.size)])
    }

    failure = failure_of(edit pool, step)
    expect failure != :no_room or may_lack_room(pool, step)
    if failure is none { model = after }
    expect survives(model, observe(pool))
    missing = pool.missing_drives()
    if not missing.is_empty() {
      expect survives(model, observe(Pool.open(Bays.all())))
      loop {
        Bays.restore_power()
        if rng.chance(0.5) { Bays.cut_power_after(rng.below(40)) }
        written = Bays.bytes_written()
        _ = pool.repair() catch problem {
          expect problem != :no_room
            or (Bays.bytes_written() == written and may_refuse(pool, missing))
          Bays.restore_power()
          pool = Pool.open(Bays.all().filter(drive => not missing.has(drive)))
          expect survives(model, observe(pool))
          if problem == :no_room {
            _ = pool.add_drive(drive_of(rng.between(1, 14), smallest_chunk))
          }

          continue
        }

        break
      }
    }

    Bays.restore_power()
    seen = observe(pool)
    expect survives(model, seen)
      and pool.lost_files().size == seen.count((_, item) => item is :file(none))
    model = seen
    expect survives_any_loss(pool, model)
  }
}

test "a drive can come and go during any step, and the same Pool still reads every save" (
  seed: u32,
) {
  set_time_limit(120s)
  var rng = random.new(seed), pool = random_pool(edit rng), model = observe(pool)
  for _ in 0..60 {
    step = random_step(edit rng, pool)
    after = expected(model, step) else continue
    drives = pool.usage().map(usage => usage.drive)
    Bays.unplug_after(rng.below(20), drives[rng.below(drives.size)])
    failure = failure_of(edit pool, step)
    Bays.restore_power()
    expect failure is none | some(:no_room | :drive_missing)
    if failure is none { model = after }
    expect survives(model, observe(pool))
    if not pool.missing_drives().is_empty() { pool = Pool.open(Bays.all()) }
    expect observe(pool) == model and survives_any_loss(pool, model)
  }
}
