// Drives that leave a read unanswered, though they're plugged in and answer again afterward.

import random

import drivepool { DriveId, Pool }
import drivepool/drives { Drives }
import drivepool/rack { Bays, Rack }

import ./helpers { chunk, drive_of, give_away, image, members_of, pool_of, smallest_chunk, wipe }
import ./plain {
  expected, failure_of, observe, random_pool, random_step, survives_any_loss, used_pool,
}

with Drives, Bays = Rack.new()

test "a drive whose labels can't be read isn't taken for blank" {
  _ = pool_of([5, 5])
  Drives.read.answer_next(false)
  expect Pool.format([DriveId(0), drive_of(5)], chunk) fails :no_such_drive
}

// Answers so many reads, and then misses the next few. Those may be of `only` one drive.
type Drowsy { answers: Size, misses: Size, only: DriveId? = none }

Drowsy is Drives {
  forward size, write

  fn read(edit self, drive: DriveId, at: Size, edit into: [u8]) -> Bool {
    if @only is some(drowsy) and drive != drowsy { return Drives.read(drive, at, edit into) }
    if @answers > 0 {
      @answers -= 1
    } else if @misses > 0 {
      @misses -= 1
      return false
    }

    Drives.read(drive, at, edit into)
  }
}

test "whichever reads are missed, another pool's drive isn't written to" {
  _ = pool_of([5, 5])
  var pool = pool_of([5, 5])
  (blank, written) = (drive_of(5), Bays.bytes_written())
  with Drives = Drowsy { answers: each(0..8), misses: each(1..=4) } {
    if each(false, true) {
      expect pool.add_drive(DriveId(0)) fails :drive_in_use | :no_such_drive
    } else {
      expect Pool.format([blank, DriveId(0)], chunk) fails :drive_in_use | :no_such_drive
    }
  }

  expect Bays.bytes_written() == written
}

test "whichever reads are missed, only a blank member is refilled, and all of it or none" {
  var pool = pool_of([9, 5, 5], smallest_chunk)
  for name in ["/games/a", "/saves/b", "/saves/c"] { pool.write(name.pad_end(250), name) }
  (victim, is_wiped) = (DriveId(each(0, 1)), each(false, true))
  if is_wiped { wipe(victim, :overwrite) }
  model = observe(pool)
  with Drives = Drowsy { answers: each(0..150), misses: each(1, 2, 5) } {
    failure = failure_of(edit pool, :add_drive(victim))
    expect is_wiped or failure == :drive_in_use
  }

  pool = Pool.open(Bays.all())
  if is_wiped and pool.missing_drives() == [victim] { _ = pool.add_drive(victim) }
  expect observe(pool) == model and survives_any_loss(pool, model)
}

test "reads that are missed while opening or in a call lose nothing" (seed: u32) {
  set_time_limit(120s)
  var rng = random.new(seed), pool = random_pool(edit rng), model = observe(pool)
  for _ in 0..30 {
    step = random_step(edit rng, pool)
    after = expected(model, step) else continue
    var failure: drivepool.Problem? = none
    with Drives = Drowsy { answers: rng.below(60), misses: rng.between(1, 4) } {
      failure = {
        pool = Pool.open(Bays.all())
        failure_of(edit pool, step)
      } catch problem {
        problem
      }
    }

    allowed = match failure {
      none => [after, after]
      some(:too_many_missing) => [model, after]
      some(:no_room | :drive_missing | :no_such_drive | :no_pool) => [model, model]
      some(other) => panic("the step failed with {other}")
    }

    pool = Pool.open(Bays.all())
    model = observe(pool)
    expect allowed.has(model) and survives_any_loss(pool, model)
  }
}

test "whichever reads are missed, a member that's gone to another pool isn't used" (seed: u32) {
  set_time_limit(120s)
  var rng = random.new(seed)
  for _ in 0..10 {
    var pool = used_pool(edit rng)
    (members, model) = (members_of(pool), observe(pool))
    step = random_step(edit rng, pool)
    victim = if step is :retire(drive) { drive } else { members[rng.below(members.size)] }
    drivepool.erase(victim)
    give_away(victim)
    before = image(victim)
    with Drives = Drowsy { answers: rng.below(60), misses: rng.below(60), only: victim } {
      expect observe(pool).all((path, item) => item == model[path] or item is :file(none))
    }

    with Drives = Drowsy { answers: rng.below(3), misses: rng.below(200), only: victim } {
      expect failure_of(edit pool, step) != :superseded
    }

    expect image(victim) == before
  }
}

test "whichever reads are missed while carrying on or coming back, nothing is lost" {
  var pool = pool_of([9, 5, 5, 5], smallest_chunk)
  for name in ["/games/a", "/saves/b", "/saves/c"] { pool.write(name.pad_end(250), name) }
  model = observe(pool)
  Bays.unplug(DriveId(0))
  with Drives = Drowsy { answers: each(0..300), misses: each(1, 2, 5) } {
    {
      _ = pool.carry_on()
      Bays.plug_in(DriveId(0))

      // Five misses in a row can hide every drive's labels.
      _ = some(Pool.open(Bays.all())) catch :no_pool { none }
    } catch :drive_missing | :too_many_missing {}
  }

  Bays.plug_in(DriveId(0))
  pool = Pool.open(Bays.all())
  expect pool.missing_drives() == [] and observe(pool) == model and survives_any_loss(pool, model)
}

test "whichever reads are missed, a viewer that's out of date reads and writes nothing" {
  var server = pool_of([5, 5, 5, 5])
  for name in ["world", "junk"] { server.write("/saves/{name}", "old") }
  var viewer = Pool.open(Bays.all()[..3])
  for name in ["world", "diary"] { server.write("/saves/{name}", name) }
  written = Bays.bytes_written()
  with Drives = Drowsy { answers: each(0..12), misses: each(0..30) } {
    if each(false, true) {
      expect viewer.read("/saves/world") fails :superseded | :drive_missing
    } else {
      expect viewer.remove("/saves/junk") fails :superseded | :too_many_missing
    }
  }

  expect Bays.bytes_written() == written
}
