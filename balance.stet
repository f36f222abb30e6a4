// A pool's calls for adding and taking away drives.
//
// These move one chunk at a time, and the pool is whole after each. If one is cut short, the moves
// that it had made stay made.

part of drivepool

// What a call moved. The bytes are those of files, counted once for each copy that was written.
pub data Traffic { chunks: Size = 0, bytes: Size = 0 }

// Adds a blank drive, or one that used to be in this pool. Chunks move to it for as long as each
// makes more room for two copies. While a drive is missing, nothing moves.
pub fn Pool.add_drive(edit self, drive: DriveId) -> Traffic fails Problem
    uses Random, drives.Drives {
  @store.join(drive)
  if not @missing_drives().is_empty() { return Traffic {} }
  @move_chunks([])
}

// Moves everything off a drive, and leaves it blank. If the others can't hold it all, this fails
// with `:no_room` before it writes anything.
pub fn Pool.retire(edit self, drive: DriveId) -> Traffic fails Problem uses Random, drives.Drives {
  if not @store.catalog.layout.members.has(drive) { fail :no_such_drive }
  @store.check_all_present()
  traffic = @move_chunks([drive])
  @store.commit([:left(drive)])

  // The drive has left, so it's no harm to the pool if it dies just now.
  _ = label.erase(drive)
  traffic
}

// Makes a drive of some other pool blank, so that it can be used. That pool loses the drive.
pub fn erase(drive: DriveId) fails Problem uses drives.Drives {
  if not label.erase(drive) { fail :no_such_drive }
}

fn Pool.move_chunks(edit self, leaving: [DriveId]) -> Traffic fails Problem {
  moves = planner.plan(@store.catalog.layout, leaving) else fail :no_room
  Traffic { chunks: moves.size, bytes: @store.make_moves(moves) }
}
