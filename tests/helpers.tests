import random

import drivepool { ChunkSize, DriveId, Pool, Problem }
import drivepool/drives { Drives }
import drivepool/rack { Bays }

// With chunks of this size, a small pool's journal stays in one. With the smallest, it soon grows.
pub const chunk = 16_384
pub const smallest_chunk = 4096

// Plugs in a drive with room for so many chunks.
pub fn drive_of(slots: Size, chunk_size: ChunkSize = chunk) -> DriveId {
  Bays.add(8192 + slots * chunk_size)
}

// A newly formatted pool. Its directories take one slot on each of the two largest drives.
pub fn empty_pool(slots: [Size], chunk_size: ChunkSize = chunk) -> Pool {
  Pool.format(slots.map(count => drive_of(count, chunk_size)), chunk_size)
}

// A new pool with the folders /games, for one copy, and /saves, for two.
pub fn pool_of(slots: [Size], chunk_size: ChunkSize = chunk) -> Pool {
  var pool = empty_pool(slots, chunk_size)
  pool.make_folder("/games", :one)
  pool.make_folder("/saves", :two)
  pool
}

// A new pool of so many drives of nine chunks, with one file and no folders.
pub fn pool_with_file(drives: Size, path: Str, contents: [u8]) -> Pool {
  var pool = empty_pool(List.filled(drives, Size(9)))
  pool.write(path, contents)
  pool
}

// The pool that `pool_of` makes, with a file in /saves for each name and text.
pub fn pool_with_saves(slots: [Size], saves: [(Str, Str)]) -> Pool {
  var pool = pool_of(slots)
  for (name, text) in saves { pool.write("/saves/{name}", text) }
  pool
}

pub fn noise(seed: Int, size: Size) -> List<u8> {
  var rng = random.new(seed)
  rng.bytes(size)
}

// How many chunks each drive holds.
pub fn claimed(pool: Pool) -> List<Int> { pool.usage().map(drive => drive.claimed / chunk) }

pub fn names(pool: Pool, path: Str) -> List<Text> { pool.list(path).map(entry => entry.name) }

pub fn is_plugged_in(drive: DriveId) -> Bool { Drives.size(drive) is not none }

// Every byte of a drive.
pub fn image(drive: DriveId) -> List<u8> {
  var bytes = List.filled(Drives.size(drive) else panic("it's plugged in"), u8(0))
  expect Drives.read(drive, 0, edit bytes)
  bytes
}

// The ways to make a drive blank. Spoiling changes just one byte of each label.
pub type Wipe = erase | overwrite | spoil

pub fn wipe(drive: DriveId, how: Wipe, seed: Int = 0) {
  match how {
    :erase => drivepool.erase(drive)
    :overwrite => expect Drives.write(drive, 0, noise(seed, image(drive).size))
    :spoil => for label in 0..2 { spoil_label(drive, label, seed + label) }
  }
}

pub fn is_blank(drive: DriveId) -> Bool {
  _ = Pool.open([drive]) catch problem {
    return problem == :no_pool and Drives.size(drive) is not none
  }

  false
}

pub fn spoil_label(drive: DriveId, label: Size, seed: Int) {
  var rng = random.new(seed)
  at = label * 4096 + rng.below(48)
  expect Drives.write(drive, at, [~image(drive)[at]])
}

// Makes a blank drive part of an unrelated pool, which fills it.
pub fn give_away(drive: DriveId) {
  var other = Pool.format([drive, drive_of(20, smallest_chunk)], smallest_chunk)
  other.write("/theirs", noise(-1, other.room(:two)))
}

pub fn members_of(pool: Pool) -> List<DriveId> { pool.usage().map(usage => usage.drive) }

pub fn open_without(drives: [DriveId], lost: DriveId) -> Pool {
  Pool.open(drives.filter(drive => drive != lost))
}

// Opens the pool on these drives, and reads a file.
pub fn text_on(drives: [DriveId], path: Str) -> Text { Pool.open(drives).read(path).utf8_lossy() }

// Opens all the rack's drives but one of these, for each in turn, and tests what's left.
pub fn can_lose_any(drives: [DriveId], is_intact: fn(Pool) -> Bool fails Problem) -> Bool {
  drives.all(lost => is_intact(open_without(Bays.all(), lost)))
}

pub fn has_two_copies(path: Str, bytes: [u8]) -> Bool {
  can_lose_any(Bays.all(), left => left.read(path) == bytes)
}

// The witnesses are the drives that saw the save return, and haven't been blank since.
pub data Save { bytes: List<u8>, witnesses: List<DriveId> = [] }

// Checks a pool that was just opened on the `offered` drives. Only drives that all missed the save
// may be without it, and none may read it wrongly. Returns why it couldn't be read, if so.
pub fn Save.check(self, path: Str, pool: Pool, offered: [DriveId]) -> Problem? {
  bytes = pool.read(path) catch problem {
    match problem {
      :not_found => expect not @witnesses.any(drive => offered.has(drive))
      else => expect problem is :drive_missing | :lost and pool.lost_files().has(path)
    }

    return problem
  }

  expect bytes == @bytes
  none
}

// Keeps writes to itself, so that a pool can be opened on trial and leave the drives as they were.
pub type Scratch { pub readonly writes: List<(DriveId, Size, List<u8>)> = [] }

pub fn Scratch.new() -> Scratch { Scratch {} }

pub Scratch is Drives {
  forward size

  fn read(self, drive: DriveId, at: Size, edit into: [u8]) -> Bool {
    if not Drives.read(drive, at, edit into) { return false }
    for (written, start, bytes) in @writes {
      (from, to) = (max(at, start), min(at + into.size, start + bytes.size))
      if written == drive and from < to {
        into[from - at..to - at].copy_from(bytes[from - start..to - start])
      }
    }

    true
  }

  fn write(edit self, drive: DriveId, at: Size, bytes: [u8]) -> Bool {
    @writes.push((drive, at, copy bytes))
    Drives.size(drive) is not none
  }
}
