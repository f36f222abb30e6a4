// Remembers which drives have let the pool down, and how it left the others.

import ./drives { DriveId, Drives }

// A drive that has missed one write is out of date, so it's left alone even if it answers again.
pub type Health {
  failed: Set<DriveId> = Set(),
  // How many times a drive has been given up on.
  pub readonly failures: Size = 0,
  // The mark of each drive's labels, as they were found or last written.
  pub marks: Map<DriveId, u64> = Map(),
}

pub fn Health.new() -> Health { Health {} }

pub fn Health.is_missing(self, drive: DriveId) -> Bool {
  @failed.has(drive) or Drives.size(drive) is none
}

pub fn Health.give_up_on(edit self, drive: DriveId) {
  if @failed.add(drive) { @failures += 1 }
}

// This is for a drive that joins the pool anew.
pub fn Health.forgive(edit self, drive: DriveId) { _ = @failed.swap_remove(drive) }

pub fn Health.read(self, drive: DriveId, at: Size, edit into: [u8]) -> Bool {
  not @failed.has(drive) and Drives.read(drive, at, edit into)
}

pub fn Health.write(edit self, drive: DriveId, at: Size, bytes: [u8]) -> Bool {
  if not @failed.has(drive) and Drives.write(drive, at, bytes) { return true }
  @give_up_on(drive)
  false
}
