// A plain map of paths that says what a pool should hold, and random steps to take in both.

import random

import drivepool { Copies, DriveId, Pool }
import drivepool/drives { Drives }

import ./helpers {
  Scratch, can_lose_any, drive_of, members_of, noise, open_without, pool_of, smallest_chunk,
}

// A file that can't be read is none.
pub type Item = folder(Copies) | file(List<u8>?)
pub type Model = Map<Text, Item>

pub type Step =
  | write(Text, List<u8>)
  | append(Text, List<u8>)
  | write_part(Text, Size, List<u8>)
  | make_folder(Text, Copies)
  | set_copies(Text, Copies)
  | rename(Text, Text)
  | remove_all(Text)
  | add_drive(DriveId)
  | retire(DriveId)
  | compact

pub fn parent_of(path: Str) -> Str { path.cut_last('/').0 }

fn is_within(path: Str, top: Str) -> Bool { path == top or path.starts_with("{top}/") }

// What the step should lead to, or none if it's a mistake. The top folder's path is "".
pub fn expected(before: Model, step: Step) -> Model? {
  var model = copy before
  match step {
    :write(path, bytes) | :append(path, bytes) => {
      if model.get(parent_of(path)) is not some(:folder(_)) { return none }
      match model.get(path) {
        some(:folder(_)) => return none
        some(:file(start)) if step is :append(_, _) => model[path] = :file((try start) + bytes)
        else => model[path] = :file(bytes)
      }
    }
    :write_part(path, offset, bytes) => {
      some(:file(some(was))) = before.get(path) else return none
      if offset > was.size { return none }
      model[path] = :file(concat([was[..offset], bytes, was[min(offset + bytes.size, was.size)..]]))
    }
    :make_folder(path, copies) => {
      if model.get(parent_of(path)) is not some(:folder(_)) or model.has(path) { return none }
      model[path] = :folder(copies)
    }
    :set_copies(path, copies) => {
      if model.get(path) is not some(:folder(_)) { return none }
      model[path] = :folder(copies)
    }
    :rename(from, to) => {
      if model.get(parent_of(to)) is not some(:folder(_)) { return none }
      if not model.has(from) or model.has(to) or is_within(to, from) { return none }
      model.clear()
      for path, item in before {
        model[if is_within(path, from) { "{to}{path[from.size..]}" } else { path }] = item
      }
    }
    :remove_all(top) => {
      if not model.has(top) { return none }
      model.retain((path, _) => not is_within(path, top))
    }
    :add_drive(_) | :retire(_) | :compact => {}
  }

  model
}

fn run(edit pool: Pool, step: Step) {
  match step {
    :write(path, bytes) => pool.write(path, bytes)
    :append(path, bytes) => pool.append(path, bytes)
    :write_part(path, offset, bytes) => pool.write_part(path, offset, bytes)
    :make_folder(path, copies) => pool.make_folder(path, copies)
    :set_copies(path, copies) => pool.set_copies(path, copies)
    :rename(from, to) => pool.rename(from, to)
    :remove_all(path) => pool.remove_all(path)
    :add_drive(drive) => _ = pool.add_drive(drive)
    :retire(drive) => _ = pool.retire(drive)
    :compact => _ = pool.compact()
  }
}

pub fn failure_of(edit pool: Pool, step: Step) -> drivepool.Problem? {
  run(edit pool, step) catch problem { return problem }
  none
}

pub fn observe(pool: Pool) -> Model {
  var seen = Model(), paths: List<Text> = [""]
  while paths.pop() is some(path) {
    entry = pool.entry(path)
    if entry.kind == :folder {
      seen[path] = :folder(entry.copies)
      for child in pool.list(path) { paths.push("{path}/{child.name}") }
    } else {
      seen[path] = :file(some(pool.read(path)) catch :lost | :drive_missing { none })
    }
  }

  seen
}

// Whether nothing differs, except that files in one-copy folders may be unreadable.
pub fn survives(model: Model, seen: Model) -> Bool {
  seen.size == model.size and model.all((path, item) => {
    seen.get(path) == item
      or (item is :file(_)
        and seen.get(path) is some(:file(none))
        and model.get(parent_of(path)) is some(:folder(:one)))
  })
}

pub fn survives_any_loss(pool: Pool, model: Model) -> Bool {
  can_lose_any(members_of(pool), left => survives(model, observe(left)))
}

// What these drives hold without one of them. They're left as they were.
pub fn seen_without(drives: [DriveId], lost: DriveId) -> Model {
  with Drives = Scratch.new() { observe(open_without(drives, lost)) }
}

// How many pairs fit in so many free slots, found by placing them one at a time.
pub fn count_pairs(free: [Int]) -> Int {
  var left = copy free, count = 0
  loop {
    left.sort_by(slots => -slots)
    if left.size < 2 or left[1] == 0 { return count }
    left[0] -= 1
    left[1] -= 1
    count += 1
  }
}

pub fn fits(slots: [Int], pairs: Int, singles: Int) -> Bool {
  pairs <= count_pairs(slots) and 2 * pairs + singles <= slots.sum()
}

// How many chunks the readable files with so many copies would fill, if they were packed tight.
pub fn chunks_needed(model: Model, copies: Copies) -> Int {
  var total = 0
  for path, item in model {
    if item is :file(some(bytes)) and model[parent_of(path)] == :folder(copies) {
      total += bytes.size
    }
  }

  total.ceil_div(smallest_chunk)
}

pub fn slots_without(pool: Pool, leaving: [DriveId]) -> List<Int> {
  pool.usage()
    .filter(usage => not leaving.has(usage.drive))
    .map(usage => usage.capacity / smallest_chunk)
}

// Whether `:no_room` could be the right answer when these drives are to leave. A caller can't see
// how large the directories are, so they're taken to have all the slots that the files don't need.
pub fn may_refuse(pool: Pool, leaving: [DriveId]) -> Bool {
  model = observe(pool)
  (pairs, singles) = (chunks_needed(model, :two), chunks_needed(model, :one))
  spare = pool.usage().sum(usage => usage.claimed / smallest_chunk) - 2 * pairs - singles
  not fits(slots_without(pool, leaving), pairs + spare / 2, singles)
}

// Whether a step that failed with `:no_room` may have been right to.
pub fn may_lack_room(pool: Pool, step: Step) -> Bool {
  match step {
    :retire(drive) => may_refuse(pool, [drive])
    :remove_all(_) | :compact => false
    else => true
  }
}

fn random_path(edit rng: random.Rng) -> Text {
  folder = ["", "/games", "/games", "/saves", "/saves", "/games/a", "/saves/a"][rng.below(7)]
  "{folder}/{["a", "b", "c", "d", "e", "games", "saves"][rng.below(7)]}"
}

// A path and an offset for `write_part`. It's usually a file, and often at or just past an end.
pub fn random_part(edit rng: random.Rng, pool: Pool) -> (Text, Size) {
  folder = ["", "/games", "/saves"][rng.below(3)]
  entries = pool.list(folder) catch :not_found | :not_a_folder { [] }
  entry = rng.choice(entries) else return (random_path(edit rng), 0)
  offset = match rng.below(10) {
    0 => 0
    1 => entry.size
    2 => entry.size + 1
    else => rng.below(entry.size + 1)
  }

  ("{folder}/{entry.name}", offset)
}

pub fn random_step(edit rng: random.Rng, pool: Pool) -> Step {
  path = random_path(edit rng)
  copies = Copies.all[rng.below(2)]
  bytes = noise(rng.below(1000), rng.below([50, 3000, 3000, 20_000][rng.below(4)]))
  members = pool.usage()
  match rng.below(24) {
    0..=7 => :write(path, bytes)
    8..=9 => :append(path, bytes)
    10 => :make_folder(path, copies)
    11 => :set_copies(parent_of(path), copies)
    12 => :rename(path, random_path(edit rng))
    13..=14 => :remove_all(path)
    15 => :add_drive(drive_of(rng.between(1, 14), smallest_chunk))
    16..=18 => :retire(members[rng.below(members.size)].drive)
    19 => :compact
    else => {
      (file, offset) = random_part(edit rng, pool)
      :write_part(file, offset, bytes)
    }
  }
}

pub fn random_pool(edit rng: random.Rng) -> Pool {
  pool_of(List.filled_by(rng.between(2, 5), _ => Size(rng.between(2, 14))), smallest_chunk)
}

// A whole pool with a past, which often leaves it full.
pub fn used_pool(edit rng: random.Rng) -> Pool {
  var pool = random_pool(edit rng)
  for _ in 0..rng.below(60) { _ = failure_of(edit pool, random_step(edit rng, pool)) }
  pool
}
