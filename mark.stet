// Bytes that were seen or written at some position on a drive, such as a label or a frame's header.
// Looking there again shows whether anyone has written over them.

import ./drives { DriveId, Drives }

pub data Mark { at: Size, bytes: List<u8> }

// It's none if the drive doesn't answer. Every call asks this many times, so it doesn't allocate.
pub fn Mark.is_on(self, drive: DriveId) -> Bool? {
  var found = [u8(0); 256]
  for offset in 0..@bytes.size by found.size {
    piece = @bytes[offset..].first_items(found.size)
    if not Drives.read(drive, @at + offset, edit found[..piece.size]) { return none }
    if found[..piece.size] != piece { return false }
  }

  true
}
