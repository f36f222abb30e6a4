// What a pool needs from its drives. The module rack simulates them.

pub module

// A drive's serial number. It stays with the drive, and no other drive ever has it.
pub type DriveId = distinct u32

pub port Drives {
  // The drive's size in bytes, or none if it isn't there.
  size(drive: DriveId) -> Size?

  // Fills `into`, or returns false if the drive doesn't answer.
  read(drive: DriveId, at: Size, edit into: [u8]) -> Bool

  // Returns true once the bytes are stored for good. After false, any part of them may have been
  // stored. Either way, the bytes around them are as they were.
  write(drive: DriveId, at: Size, bytes: [u8]) -> Bool
}
