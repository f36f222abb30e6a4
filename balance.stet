// A pool's calls for adding and taking away drives.
//
// These move one chunk at a time, and the pool is whole after each. If one is cut short, the moves
// that it had made stay made.

part of drivepool

// How many chunks a call moved or packed. The bytes are those of files, counted once for each copy
// that was written.
pub data Traffic { chunks: Size = 0, bytes: Size = 0 }

// Adds a blank drive, or one that used to be in this pool. Chunks move to it for as long as each
// makes more room for two copies. While a drive is missing, nothing moves.
//
// A member that's been wiped is refilled, which needs no room but all the other members. The files
// in `lost_files` then stay lost, as after a repair.
pub fn Pool.add_drive(edit self, drive: DriveId) -> Traffic fails Problem
    uses Random, drives.Drives {
  claim if fails :drive_in_use { drives.Drives.write never called }

  @store.check_not_superseded()
  if @store.catalog.layout.members.has(drive) {
    (chunks, bytes) = @store.refill(drive)
    return Traffic { chunks, bytes }
  }

  @store.join(drive)
  if not @store.missing().is_empty() { return Traffic {} }
  @rearrange(Savings {}, [])
}

// Moves everything off a drive, and leaves it blank. If the others can't hold it all, this fails
// with `:no_room` before it writes anything.
pub fn Pool.retire(edit self, drive: DriveId) -> Traffic fails Problem uses Random, drives.Drives {
  claim if fails :no_room { drives.Drives.write never called }

  @store.check_not_superseded()
  if not @store.catalog.layout.members.has(drive) { fail :no_such_drive }
  @store.check_all_present()
  savings = packing.savings_to_leave(@store.catalog, [drive]) else fail :no_room
  traffic = @rearrange(savings, [drive])
  @store.release(drive)
  traffic
}

// Marks the missing drives as away, so that the pool stores again without giving up on them. The
// directories get two copies on the other drives, and no file is copied. If there's no space for
// that, this fails with `:no_room` before it writes anything.
//
// If it's cut short, open the pool and call it again.
pub fn Pool.carry_on(edit self) -> Traffic fails Problem uses Random, drives.Drives {
  claim if fails :no_room { drives.Drives.write never called }

  missing = @missing_drives()
  if missing == @store.away() { return Traffic {} }
  if missing.any(drive => @store.catalog.layout.is_written_off(drive)) { fail :drive_missing }
  @store.check_journal()
  plan = rescue.plan(@store.catalog, missing) else fail :no_room
  @store.go_on_without(missing, plan)
  Traffic { chunks: plan.moves.size }
}

// Gives up for good on the missing drives, and makes a new second copy of all that they shared.
// The files in `lost_files` stay lost even if a drive turns up later, so try plugging it back in
// and opening the pool again first.
//
// If the others can't hold it all, this fails with `:no_room` before it writes anything. Then add a
// drive or remove some files.
pub fn Pool.repair(edit self) -> Traffic fails Problem uses Random, drives.Drives {
  claim if fails :no_room { drives.Drives.write never called }

  missing = @missing_drives()
  if missing.is_empty() { return Traffic {} }
  @store.check_journal()

  // The lost files' other chunks count as room.
  var afterward = copy @store.catalog
  afterward.apply(afterward.write_off(missing)) catch _ { panic("the drives are members") }
  savings = packing.savings_to_leave(afterward, missing) else fail :no_room

  @store.write_off(missing)
  traffic = @rearrange(savings, missing)
  @store.commit(missing.map(drive => :left(drive)))
  traffic
}

// The sorted paths of the files that need a missing drive, or that a repair gave up on. Those keep
// their names and sizes until they're removed or written again.
pub fn Pool.lost_files(self) -> List<Text> fails Problem uses drives.Drives {
  missing = @missing_drives()
  @store.catalog.tree.paths_where(file => @store.catalog.is_lost(file, missing))
}

// The sorted paths of the two-copy files that can be read, but have some bytes on only one drive
// that's present.
pub fn Pool.files_at_risk(self) -> List<Text> fails Problem uses drives.Drives {
  missing = @missing_drives()
  @store.catalog.tree.paths_where(file => @store.catalog.is_at_risk(file, missing))
}

// Wins back all the room that removing files has left scattered, by packing chunks that are partly
// empty and then moving them as `add_drive` does.
pub fn Pool.compact(edit self) -> Traffic fails Problem uses Random, drives.Drives {
  @store.check_not_superseded()
  @store.check_all_present()
  @rearrange(packing.most_savings(@store.catalog), [])
}

// Makes a drive of some other pool blank, so that it can be used. That pool loses the drive.
pub fn erase(drive: DriveId) fails Problem uses drives.Drives {
  if not label.erase(drive) { fail :no_such_drive }
}

// Packs chunks as the savings say, and then moves them off the drives that are leaving, and to
// wherever they leave the most room.
fn Pool.rearrange(edit self, savings: Savings, leaving: [DriveId]) -> Traffic fails Problem {
  if savings.journal > 0 { @store.commit([:trimmed_journal(savings.journal)]) }
  packed_bytes = @pack(:one, savings.singles, leaving) + @pack(:two, savings.pairs, leaving)
  moves = planner.plan(@store.catalog.layout, leaving) else panic("the savings make it all fit")
  Traffic {
    chunks: savings.singles + savings.pairs + moves.size,
    bytes: packed_bytes + @store.make_moves(moves),
  }
}

// Returns how many bytes it wrote.
fn Pool.pack(edit self, copies: Copies, count: Size, leaving: [DriveId]) -> Size fails Problem {
  if count == 0 { return 0 }
  @store.check_no_new_loss()
  plan = packing.plan(@store.catalog, copies, count, leaving)
  @store.copy_to(plan.grant, plan.sources)
  @store.commit(plan.batch)
  plan.grant.space.size * copies.count
}
