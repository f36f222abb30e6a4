// Remembers which drives have let the pool down, and how it left the others.

import ./drives { DriveId, Drives }
import ./member { Badge }

// The bytes of one of a drive's labels, and where they lie.
pub data Mark { at: Size, record: List<u8> }

// It's none if the drive doesn't answer. Every call asks this many times, so it doesn't allocate.
pub fn Mark.is_on(self, drive: DriveId) -> Bool? {
  var found = [u8(0); 256]
  for offset in 0..@record.size by found.size {
    piece = @record[offset..].first_items(found.size)
    if not Drives.read(drive, @at + offset, edit found[..piece.size]) { return none }
    if found[..piece.size] != piece { return false }
  }

  true
}

// A drive that has missed one write is out of date, so it's left alone even if it answers again.
pub type Health {
  failed: Set<DriveId> = Set(),
  // How many times a drive has been given up on.
  pub readonly failures: Size = 0,
  // Each drive's intact labels, as they were found or last written.
  pub marks: Map<DriveId, List<Mark>> = Map(),
  // The badge that goes in each drive's labels.
  pub badges: Map<DriveId, Badge> = Map(),
}

pub fn Health.new() -> Health { Health {} }

// Whether the drive still has a label as this pool left it. If not, it's been wiped, and may be
// someone else's by now. It's none if the drive doesn't answer.
pub fn Health.is_ours(self, drive: DriveId) -> Bool? {
  marks = @marks.get(drive) else return false
  var answer = some(false)
  for mark in marks {
    match mark.is_on(drive) {
      some(true) => return true
      some(false) => {}
      none => answer = none
    }
  }

  answer
}

pub fn Health.has_mark(self, drive: DriveId, at: Size) -> Bool {
  @marks.get(drive) is some(marks) and marks.any(mark => mark.at == at)
}

// Missing a few reads isn't enough, or a repair would give up on a good drive.
pub fn Health.is_missing(self, drive: DriveId) -> Bool {
  @has_failed(drive) or Drives.size(drive) is none or @is_ours(drive) == false
}

pub fn Health.has_failed(self, drive: DriveId) -> Bool { @failed.has(drive) }

pub fn Health.give_up_on(edit self, drive: DriveId) {
  if @failed.add(drive) { @failures += 1 }
}

// This is for a drive that's to join or be refilled, and has just been found to be free.
pub fn Health.forgive(edit self, drive: DriveId, badge: Badge) {
  @badges[drive] = badge
  _ = @failed.swap_remove(drive)
  _ = @marks.swap_remove(drive)
}

pub fn Health.read(self, drive: DriveId, at: Size, edit into: [u8]) -> Bool {
  not @has_failed(drive) and @is_ours(drive) == true and Drives.read(drive, at, edit into)
}

// A drive has to show that it's still ours, unless it has yet to be given its first label.
pub fn Health.write(edit self, drive: DriveId, at: Size, bytes: [u8]) -> Bool {
  is_usable = not @has_failed(drive) and (@is_ours(drive) == true or not @marks.has(drive))
  if is_usable and Drives.write(drive, at, bytes) { return true }
  @give_up_on(drive)
  false
}
