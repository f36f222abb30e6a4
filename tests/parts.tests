// Changing part of a file.

import random

import drivepool { DriveId, Pool }
import drivepool/drives { Drives }
import drivepool/rack { Bays, Rack }

import ./helpers { Scratch, chunk, drive_of, empty_pool, members_of, noise, pool_with_file }
import ./plain { Step, expected, failure_of, observe, random_part, survives_any_loss, used_pool }

with Drives, Bays = Rack.new()

fn world(pool: Pool) -> Text { pool.read("/world").utf8_lossy() }

test "bytes are put in the middle of a file" {
  var pool = pool_with_file(3, "/world", "a castle and a moat")
  pool.write_part("/world", 2, "palace")
  expect world(pool) == "a palace and a moat" and pool.entry("/world").size == 19
  expect world(Pool.open(Bays.all())) == "a palace and a moat"
}

test "bytes may run past a file's end, but can't start beyond it" {
  var pool = pool_with_file(3, "/world", "a castle and a moat")
  pool.write_part("/world", 15, "garden")
  expect world(pool) == "a castle and a garden" and pool.entry("/world").size == 21
  pool.write_part("/world", 21, "!")
  expect world(pool) == "a castle and a garden!"
  pool.write_part("/world", each(0, 7, 22), "")
  written = Bays.bytes_written()
  expect pool.write_part("/world", each(23, Size.largest()), each("x", "")) fails :past_end
  expect Bays.bytes_written() == written and world(pool) == "a castle and a garden!"
  expect world(Pool.open(Bays.all())) == "a castle and a garden!"
}

test "a mistake in the path is reported before one in the offset, and no file is made" {
  var pool = pool_with_file(3, "/world", "")
  pool.make_folder("/games", :one)
  expect pool.write_part("/nothing", each(0, 5), "x") fails :not_found
  expect pool.entry("/nothing") fails :not_found
  expect pool.write_part("/games", 5, "x") fails :not_a_file
  expect pool.write_part(each("/games/../world", "/"), 5, "x") fails :bad_path
  expect pool.write_part("/world/x", 5, "x") fails :not_a_folder
  expect pool.write_part("/world", 5, "x") fails :past_end
  pool.write_part("/world", 0, "x")
  expect world(pool) == "x"
}

test "the bytes that are replaced no longer take up room" {
  start = noise(-1, 40_000)
  var pool = pool_with_file(3, "/world", start)
  expect pool.room(:two) == 156_608
  written = Bays.bytes_written()
  pool.write_part("/world", 16_000, noise(0, 1000))
  expect Bays.bytes_written() - written < 8000
  expect pool.read_part("/world", 15_990, 1020)
    == concat([start[15_990..16_000], noise(0, 1000), start[17_000..17_010]])
  for number in 1..=5000 { pool.write_part("/world", 16_000, noise(number, 1000)) }
  expect pool.read("/world") == concat([start[..16_000], noise(5000, 1000), start[17_000..]])
  expect pool.room(:two) == 156_608
}

test "overlapping changes to a one-copy file survive converting, packing and moving it" {
  var pool = empty_pool([9, 9, 9])
  (first, second, third) = (noise(1, 40_000), noise(2, 10_000), noise(3, 100))
  pool.make_folder("/games", :one)
  pool.write("/games/a", first)
  written = Bays.bytes_written()
  pool.write_part("/games/a", 5000, second)
  expect Bays.bytes_written() - written < 16_384
  pool.write_part("/games/a", 14_950, third)
  whole = concat([first[..5000], second[..9950], third, first.last_items(24_950)])
  expect pool.read("/games/a") == whole
  pool.set_copies("/games", :two)
  expect pool.read("/games/a") == whole
  _ = pool.compact()
  expect pool.read("/games/a") == whole
  _ = pool.retire(DriveId(2))
  expect pool.read("/games/a") == whole
}

test "changing a large file writes little more than the bytes given" {
  set_time_limit(120s)
  var pool = Pool.format([Bays.add(120_000_000_000), Bays.add(250_000_000_000)])
  var whole = noise(-1, 100_000_000)
  pool.write("/world", whole)
  written = Bays.bytes_written()
  for n in 0..2000 {
    piece = noise(n, 4096)
    pool.write_part("/world", n * 50_000, piece)
    whole[n * 50_000..n * 50_000 + 4096].copy_from(piece)
  }

  expect Bays.bytes_written() - written < 20_000_000
  expect pool.entry("/world").size == 100_000_000
  expect Pool.open(Bays.all()).read("/world") == whole
}

test "changes all over a tightly packed file don't make the directories grow without end" {
  var pool = Pool.format([drive_of(200), drive_of(200)], chunk), rng = random.new(1)
  var whole = rng.bytes(16 * chunk - 1000)
  pool.write("/world", whole)
  room = pool.room(:two)
  for _ in 0..10_000 {
    (offset, piece) = (rng.below(whole.size - 1000), rng.bytes(1000))
    pool.write_part("/world", offset, piece)
    whole[offset..offset + 1000].copy_from(piece)
  }

  // The directories take about 100 bytes for each piece of the file, and for each hole.
  expect room - pool.room(:two) < whole.size and (room - pool.room(:two)) % chunk == 0
  expect Pool.open(Bays.all()).read("/world") == whole
}

test "the new bytes need room beside the old" {
  var pool = pool_with_file(3, "/world", noise(1, 12 * chunk - 10))
  written = Bays.bytes_written()
  expect pool.write_part("/world", 0, "eleven long") fails :no_room
  expect pool.write_part("/world", 12 * chunk, "eleven long") fails :past_end
  expect Bays.bytes_written() == written
  pool.write_part("/world", 0, "a ten long")
  expect pool.read_part("/world", 0, 10) == copy "a ten long".bytes and pool.room(:two) == 10
}

test "nothing is changed while a drive is missing, and a bad offset is reported first" {
  var pool = pool_with_file(3, "/world", "a castle")
  Bays.unplug(DriveId(each(0, 1, 2)))
  written = Bays.bytes_written()
  expect pool.write_part("/world", 2, each("palace", "")) fails :drive_missing
  expect pool.write_part("/world", 9, "x") fails :past_end
  expect Bays.bytes_written() == written and world(pool) == "a castle"
}

test "a power cut at any write leaves all the new bytes or none" {
  start = noise(1, 40_000)
  var pool = pool_with_file(3, "/world", start)
  Bays.cut_power_after(each(0..10))
  failure = failure_of(edit pool, :write_part("/world", 15_000, noise(2, 30_000)))
  Bays.restore_power()
  if each(false, true) { Bays.unplug(DriveId(each(0, 1, 2))) }
  seen = Pool.open(Bays.all()).read("/world")
  expect seen == concat([start[..15_000], noise(2, 30_000)])
    or (seen == start and failure is not none)
}

// How a step would fail. The drives are left as they were.
fn failure_on_trial(step: Step) -> drivepool.Problem? {
  with Drives = Scratch.new() {
    var pool = Pool.open(Bays.all())
    failure_of(edit pool, step)
  }
}

test "`write_part` fails just as an append would, with a drive missing, away or neither" (
  seed: u32,
) {
  set_time_limit(120s)
  var rng = random.new(seed), pool = used_pool(edit rng)
  if rng.chance(0.5) {
    Bays.unplug(rng.choice(members_of(pool)) else panic("a pool has drives"))
    if rng.chance(0.8) {
      _ = pool.carry_on() catch :no_room { drivepool.Traffic {} }
    }
  }

  for _ in 0..40 {
    (path, offset) = random_part(edit rng, pool)
    entry = pool.entry(path) catch :not_found | :not_a_folder { continue }
    if offset > entry.size { continue }
    room = pool.room(entry.copies)
    bytes =
      noise(rng.below(1000), [0, rng.below(50), rng.below(3000), room, room + 1][rng.below(5)])
    as_append = failure_on_trial(:append(path, bytes))
    expect failure_of(edit pool, :write_part(path, offset, bytes)) == as_append
  }
}

test "files in so many pieces that the directories grow can still be packed and moved" (seed: u32) {
  set_time_limit(120s)
  var rng = random.new(seed), pool = used_pool(edit rng), model = observe(pool)
  for _ in 0..3 {
    for _ in 0..150 {
      (path, offset) = random_part(edit rng, pool)
      step = Step.write_part(path, offset, noise(rng.below(1000), rng.below(40)))
      after = expected(model, step) else continue
      failure = failure_of(edit pool, step)
      expect failure is none or (failure == :no_room and pool.room(pool.entry(path).copies) < 40)
      if failure is none { model = after }
    }

    leaving = rng.choice(members_of(pool)) else panic("a pool has drives")
    expect failure_of(edit pool, :retire(leaving)) is none | some(:no_room)
    _ = pool.compact()
    expect observe(pool) == model and survives_any_loss(pool, model)
    pool = Pool.open(Bays.all())
  }
}
