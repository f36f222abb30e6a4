// Histories that mix every kind of fault. Drives are unplugged for a while, die, are wiped, or turn
// up after a repair gave up on them, and the power fails in any call, opening included. In some,
// the pool carries on without the missing drives.

import random

import drivepool { DriveId, Pool, Problem }
import drivepool/drives { Drives }
import drivepool/rack { Bays, Rack }

import ./helpers {
  Scratch, Wipe, drive_of, is_blank, is_plugged_in, members_of, noise, pool_of, smallest_chunk,
  wipe,
}
import ./plain {
  Model, Step, expected, failure_of, may_lack_room, may_refuse, observe, random_step, survives,
}

with Drives, Bays = Rack.new()

data State { files: Model, members: List<DriveId> }

type History {
  rng: random.Rng,
  // What the pool may hold now. There's more than one after a call that was cut short.
  possible: List<State>,
  past: List<State> = [],
  // The drives that missed some write, and haven't been brought up to date since.
  behind: Set<DriveId> = Set(),
  dead: Set<DriveId> = Set(),
  // These may stay missing though they're plugged in. They were wiped, or a repair began to give up
  // on them.
  unusable: Set<DriveId> = Set(),
  may_carry_on: Bool,
  // These are sure to be away, so the pool has to open without them and one more.
  away: Set<DriveId> = Set(),
}

fn plugged_in() -> List<DriveId> { Bays.all().filter(is_plugged_in) }

// The states that the pool could be showing. With two drives missing any file may be unreadable,
// but none may be wrong.
fn matching(states: [State], pool: Pool) -> List<State> {
  (seen, members) = (observe(pool), members_of(pool))
  states.filter(
    state => state.members == members and match pool.missing_drives().size {
      0 => seen == state.files
      1 => survives(state.files, seen)
      else => seen.size == state.files.size and seen.all((path, item) => {
        state.files.get(path) == item
          or (item is :file(none) and state.files.get(path) is some(:file(_)))
      })
    }
  )
}

fn after_step(state: State, step: Step) -> State? {
  members = match step {
    :add_drive(drive) => state.members + [drive]
    :retire(drive) => state.members.filter(other => other != drive)
    else => state.members
  }

  State { files: try expected(state.files, step), members }
}

fn History.new(seed: u32, may_carry_on: Bool) -> History {
  var rng = random.new(seed)
  var pool =
    pool_of(List.filled_by(rng.between(2, 4), _ => Size(rng.between(8, 14))), smallest_chunk)

  // The long names spread the journal over several chunks, and so over different pairs of drives.
  for number in 0..rng.between(6, 16) {
    path = "{["/games", "/saves"][number % 2]}/{"{number}".pad_end(rng.below(255))}"
    pool.write(path, noise(number, rng.below(1500))) catch :no_room {}
  }

  History {
    rng,
    may_carry_on,
    possible: [State { files: observe(pool), members: members_of(pool) }],
  }
}

fn History.members(self) -> List<DriveId> {
  Set.of(@possible.flat_map(state => state.members)).keys()
}

fn History.is_sound(self, drive: DriveId) -> Bool {
  not @behind.has(drive) and not @dead.has(drive)
}

// Whether one of the drives is sure to have heard of the last change that was saved.
fn History.is_informed(self, drives: [DriveId]) -> Bool {
  drives.any(drive => @is_sound(drive) and @possible.all(state => state.members.has(drive)))
}

fn History.living(self) -> List<DriveId> { Bays.all().filter(drive => not @dead.has(drive)) }

fn History.any_member(edit self) -> DriveId {
  members = @members()
  members[@rng.below(members.size)]
}

fn History.any_file(edit self, files: Model) -> Text? {
  paths = files.filter_map((path, item) => if item is :file(_) { path } else { none })
  @rng.choice(paths)
}

// Opens the pool on trial without each drive in turn.
fn History.check_each_loss(self) {
  Bays.restore_power()
  for lost in @members() {
    if @possible.any(state => not state.members.has(lost)) { continue }
    offered = @living().filter(drive => drive != lost)
    with Drives = Scratch.new() {
      pool = Pool.open(offered) catch :too_many_missing | :no_pool {
        expect @members()
          .any(drive => drive != lost and not @is_sound(drive) and not @away.has(drive))
        continue
      }

      // Drives that all missed a change can't know of it, but they still mustn't give wrong bytes.
      allowed = if @is_informed(offered) { @possible } else { @past + @possible }
      expect not matching(allowed, pool).is_empty()
    }
  }
}

// Runs a call, perhaps with a fault, and notes which drives it left behind.
fn History.with_fault(
  edit self,
  victim: DriveId,
  missing: [DriveId],
  call: fn() -> Problem?,
) -> Problem? {
  var absent = Bays.all().filter(drive => missing.has(drive) or not is_plugged_in(drive))
  (fault, writes) = (@rng.below(10), @rng.below([8, 16, 40][@rng.below(3)]))
  if fault < 3 { Bays.cut_power_after(writes) }
  if fault >= 8 { Bays.unplug_after(writes, victim) }
  written = Bays.bytes_written()
  failure = call()
  if fault >= 8 and not is_plugged_in(victim) { absent.push(victim) }
  if Bays.bytes_written() > written { @behind.extend(absent) }

  // This calls off a fault that hasn't struck.
  Bays.cut_power_after(Size.largest())
  failure
}

fn History.note_saved(edit self, pool: Pool) {
  missing = pool.missing_drives()
  @behind.retain(drive => missing.has(drive))
  @unusable.retain(drive => missing.has(drive))
  @away = Set.of(pool.away_drives())
}

fn History.advance(edit self, take states: List<State>) {
  for state in replace(edit @possible, states) { @past.push_unique(state) }
}

// Returns false if the pool has to be opened again.
fn History.take_step(edit self, edit pool: Pool) -> Bool {
  before = matching(@possible, pool)
  expect not before.is_empty()
  missing = pool.missing_drives()

  if @may_carry_on and missing != pool.away_drives() and @rng.chance(0.6) {
    return @carry_on(edit pool)
  }

  // Giving up on two drives at once may lose saves, so that isn't done.
  if missing.size == 1 and @rng.chance(0.3) { return @repair(edit pool) }
  if missing is [drive] and is_blank(drive) and @rng.chance(0.7) {
    return @refill(edit pool, drive)
  }

  step = @choose_step(pool, before[0].files)
  after = before.filter_map(state => after_step(state, step))
  if after.size < before.size { return true }
  written = Bays.bytes_written()
  victim = if step is :add_drive(drive) and @rng.chance(0.3) { drive } else { @any_member() }
  failure = @with_fault(victim, missing, () => failure_of(edit pool, step))

  expect failure != :no_room or (Bays.bytes_written() == written and may_lack_room(pool, step))
  if Bays.bytes_written() == written and failure is not some(:too_many_missing) { return true }
  match failure {
    none => {
      @advance(after)
      @note_saved(pool)
    }
    // Of these calls, only a join has done anything by the time that it misses a drive.
    some(:drive_missing) if step is not :add_drive(_) => {}
    else => @possible.append(after)
  }

  failure is none | some(:drive_missing)
}

fn History.choose_step(edit self, pool: Pool, files: Model) -> Step {
  can_store = pool.missing_drives() == pool.away_drives()
  if can_store and @rng.chance(0.8) { return random_step(edit @rng, pool) }
  if @rng.chance(0.7) and @any_file(files) is some(path) { return :remove_all(path) }
  members = members_of(pool)
  former = plugged_in().filter(drive => not members.has(drive))
  :add_drive(@rng.choice(former) else drive_of(@rng.between(8, 14), smallest_chunk))
}

fn History.carry_on(edit self, edit pool: Pool) -> Bool {
  missing = pool.missing_drives()
  failure = @with_fault(@any_member(), missing, () => {
    _ = pool.carry_on() catch problem { return problem }
    none
  })

  if failure is none {
    expect pool.away_drives() == missing
    @advance(matching(@possible, pool))
    @note_saved(pool)
  }

  failure is none | some(:no_room)
}

fn History.repair(edit self, edit pool: Pool) -> Bool {
  (files, members, missing) = (observe(pool), members_of(pool), pool.missing_drives())
  repaired = State { files, members: members.filter(drive => not missing.has(drive)) }
  @unusable.extend(missing)
  @away.clear()
  failure = @with_fault(@any_member(), missing, () => {
    _ = pool.repair() catch problem { return problem }
    none
  })

  match failure {
    none => {
      @advance([repaired])
      @note_saved(pool)
    }
    some(:no_room) => expect may_refuse(pool, missing)
    else => @possible.extend([State { files, members }, repaired])
  }

  failure is none | some(:no_room)
}

fn History.refill(edit self, edit pool: Pool, drive: DriveId) -> Bool {
  refilled = State { files: observe(pool), members: members_of(pool) }
  @away.clear()
  failure = @with_fault(@any_member(), [drive], () => failure_of(edit pool, :add_drive(drive)))
  if failure is none {
    expect pool.missing_drives().all(member => not is_plugged_in(member))
    @advance([refilled])
    @note_saved(pool)
  } else {
    expect failure is some(:drive_missing | :too_many_missing)
    @possible.push(refilled)
  }

  failure is none | some(:drive_missing)
}

// Someone opens a drive that's away or was left behind, by itself, and removes its files. That
// gives it newer labels than the pool's own drives have.
fn History.use_a_former_member(edit self) {
  former = @living().filter(drive => not @members().has(drive) or @away.has(drive))
  drive = @rng.choice(former) else return
  for _ in 0..@rng.below(6) {
    var alone = Pool.open([drive]) catch :too_many_missing | :no_pool { return }
    before = matching(@past, alone)
    expect not before.is_empty()
    path = @any_file(before[0].files) else return
    alone.remove(path) catch :too_many_missing { return }
    for state in before.filter_map(old_state => after_step(old_state, :remove_all(path))) {
      @past.push_unique(state)
    }
  }
}

// Starts the rack with some of its drives, opens the pool, and uses it for a while.
fn History.run_session(edit self) {
  Bays.restore_power()
  doomed = @any_member()
  if @members().all(drive => drive == doomed or @is_sound(drive)) {
    if @rng.chance(0.1) {
      @dead.add(doomed)
    } else if @rng.chance(0.1) and not is_blank(doomed) {
      wipe(doomed, Wipe.all[@rng.below(3)], @rng.below(1000))
      @behind.add(doomed)
      @unusable.add(doomed)
    }
  }

  for drive in @dead { Bays.unplug(drive) }
  if @rng.chance(0.5) { Bays.unplug(@any_member()) }
  for drive in @away {
    if @rng.chance(0.6) { Bays.unplug(drive) }
  }

  up = plugged_in()
  is_all_back = @members().all(drive => up.has(drive) or @dead.has(drive))
  down = @members().count(drive => {
    not @away.has(drive) and (not up.has(drive) or not @is_sound(drive))
  })

  // To change the pool on drives that all missed a change would make two pools of it.
  if not is_all_back and not @is_informed(up) { return }
  @away.retain(drive => not up.has(drive))
  var opened: Pool? = none
  failure = @with_fault(@any_member(), [], () => {
    opened = Pool.open(Bays.all()) catch problem { return problem }
    none
  })

  var pool = take opened else {
    expect failure == :too_many_missing and (plugged_in() != up or (down > 1 and not is_all_back))
    return
  }

  if plugged_in().is_empty() { return }
  expect pool.missing_drives().all(drive => not is_plugged_in(drive) or @unusable.has(drive))
  if pool.missing_drives() == pool.away_drives() {
    @advance(matching(@possible, pool))
    @note_saved(pool)
  }

  expect not @possible.is_empty()
  for _ in 0..@rng.below(4) {
    if plugged_in().is_empty() or not @take_step(edit pool) { break }
  }
}

fn run_history(seed: u32, may_carry_on: Bool = false) {
  var history = History.new(seed, may_carry_on)
  for _ in 0..30 {
    history.run_session()
    history.check_each_loss()
    if history.rng.chance(0.1) { history.use_a_former_member() }
  }
}

test "no mix of faults loses a change that was saved, or the pool while one drive is down" (
  seed: u32,
) {
  set_time_limit(120s)
  run_history(seed)
}

// A Rack always keeps the first half of a write that fails, but the port lets a drive keep any
// part. These keep none of it, all of it, its start or its end.
type Ragged { rng: random.Rng }

Ragged is Drives {
  forward size, read

  fn write(edit self, drive: DriveId, at: Size, bytes: [u8]) -> Bool {
    var left = List.filled(bytes.size, u8(0))
    if not Drives.read(drive, at, edit left) { return false }
    if Drives.write(drive, at, bytes) { return true }
    cut = @rng.below(bytes.size + 1)
    (start, end) = [(0, 0), (0, bytes.size), (0, cut), (cut, bytes.size)][@rng.below(4)]
    left[start..end].copy_from(bytes[start..end])
    Bays.plug_in(drive)
    _ = Drives.write(drive, at, left)
    Bays.unplug(drive)
    false
  }
}

test "no mix of faults loses a save, whatever part of a failed write is kept" (seed: u32) {
  set_time_limit(120s)
  with Drives = Ragged { rng: random.new(Int(seed) + 1) } { run_history(seed) }
}

test "no mix of faults loses a save when the pool carries on without missing drives" (seed: u32) {
  set_time_limit(120s)
  with Drives = Ragged { rng: random.new(Int(seed) + 1) } { run_history(seed, may_carry_on: true) }
}
