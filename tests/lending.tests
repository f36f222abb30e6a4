// Runs a pool beside a plain map of paths, while drives are lent and returned.

import random

import drivepool { DriveId, Pool, Problem }
import drivepool/drives { Drives }
import drivepool/rack { Bays, Rack }

import ./helpers { Scratch, image, members_of }
import ./plain {
  Model, Step, expected, failure_of, observe, parent_of, random_step, seen_without, survives,
  used_pool,
}

with Drives, Bays = Rack.new()

type Lending {
  rng: random.Rng,
  // What the pool holds with all its drives.
  files: Model,
  // Each drive that's lent, and its bytes as it left. It stays plugged in, and just isn't offered.
  lent: Map<DriveId, List<u8>> = Map(),
}

fn Lending.at_home(self) -> List<DriveId> { Bays.all().filter(drive => not @lent.has(drive)) }

fn Lending.check(self, pool: Pool) {
  away = members_of(pool).filter(drive => @lent.has(drive))
  expect pool.away_drives() == away and pool.missing_drives() == away
  expect @lent.all((drive, bytes) => image(drive) == bytes)

  (seen, lost, at_risk) = (observe(pool), pool.lost_files(), pool.files_at_risk())
  expect seen.size == @files.size and (lost.is_empty() or not away.is_empty())
  expect @files.all((path, item) => seen[path] == if lost.has(path) { :file(none) } else { item })
  for dead in members_of(pool) {
    expect survives(@files, seen_without(Bays.all(), dead))
    left = seen_without(@at_home(), dead)
    expect left.size == seen.size and seen.all((path, item) => {
      left[path] == item
        or (left[path] == :file(none)
          and (at_risk.has(path) or seen[parent_of(path)] == :folder(:one)))
    })
  }
}

// Runs a call, in which the power may fail. Then it's restored, and this returns true.
fn Lending.is_cut_short(edit self, call: fn()) -> Bool {
  if @rng.chance(0.3) { Bays.cut_power_after(@rng.below([4, 20, 60][@rng.below(3)])) }
  call()
  is_cut = Drives.size(DriveId(0)) is none
  Bays.restore_power()
  is_cut
}

// Lends one more drive or two, or takes them back if the pool can't carry on without them.
fn Lending.lend(edit self, edit pool: Pool) {
  members = members_of(pool)
  leaving = List.filled_by(@rng.between(1, 2), _ => members[@rng.below(members.size)])
  offered = @at_home().filter(drive => not leaving.has(drive))
  images = leaving.map(image)
  loop {
    pool = Pool.open(offered) catch :too_many_missing | :no_pool {
      expect leaving.size == 2
      pool = Pool.open(@at_home())
      return
    }

    written = Bays.bytes_written()
    var failure: Problem? = none
    is_cut = @is_cut_short(() => {
      traffic = pool.carry_on() catch problem {
        failure = problem
        return
      }

      expect traffic.bytes == 0
    })

    if is_cut { continue }
    if failure is none { break }

    // Two drives may have both copies of a part of the directories that opening didn't need.
    expect failure == :no_room or (failure == :too_many_missing and leaving.size == 2)
    expect Bays.bytes_written() == written
    pool = Pool.open(@at_home())
    return
  }

  for number, drive in leaving { _ = @lent.get_or_insert(drive, images[number]) }
}

fn Lending.take_back(edit self, edit pool: Pool) {
  drive = @rng.choice(@lent.keys()) else return
  _ = @lent.swap_remove(drive)
  offered = @at_home()
  is_cut = @is_cut_short(() => {
    pool = Pool.open(offered) catch :too_many_missing { return }
  })

  if is_cut {
    for dead in offered { expect survives(@files, seen_without(Bays.all(), dead)) }
    pool = Pool.open(offered)
  }
}

// The failure that the away drives call for, apart from any lack of room.
fn Lending.refusal(self, pool: Pool, step: Step) -> Problem? {
  is_refused = match step {
    :retire(_) | :compact => not @lent.is_empty()
    :set_copies(folder, copies) =>
      @files[folder] != :folder(copies) and pool.lost_files().any(path => parent_of(path) == folder)
    :rename(from, to) =>
      pool.lost_files().has(from) and @files[parent_of(from)] != @files[parent_of(to)]
    else => false
  }

  if is_refused { :drive_missing } else { none }
}

fn Lending.take_step(edit self, edit pool: Pool) {
  step = random_step(edit @rng, pool)
  after = expected(@files, step) else return
  (refusal, written) = (@refusal(pool, step), Bays.bytes_written())
  must_fit = if step is :write(path, bytes) and not bytes.is_empty() {
    some(bytes.size <= pool.room(pool.entry(parent_of(path)).copies))
  } else {
    none
  }

  var failure: Problem? = none
  if @is_cut_short(() => { failure = failure_of(edit pool, step) }) {
    pool = Pool.open(@at_home())
    whole = with Drives = Scratch.new() { observe(Pool.open(Bays.all())) }
    expect whole == after or (whole == @files and failure is not none)
    @files = whole
  } else if failure is none {
    expect refusal is none and must_fit != false
    if step is :write(path, _) { expect not pool.files_at_risk().has(path) }
    @files = after
  } else {
    expect failure == (refusal else :no_room) and must_fit != true
    expect Bays.bytes_written() == written
  }
}

test "lending drives loses nothing, and any other could die after each step" (seed: u32) {
  set_time_limit(120s)
  var rng = random.new(seed), pool = used_pool(edit rng)
  var lending = Lending { rng, files: observe(pool) }
  for _ in 0..40 {
    match lending.rng.below(10) {
      0..=1 => lending.lend(edit pool)
      2 => lending.take_back(edit pool)
      else => lending.take_step(edit pool)
    }

    lending.check(pool)
  }
}
