// The catalog together with the drives that it's kept on. Every change goes through `commit`.
//
// Data is only ever written to space that the saved catalog doesn't use, and a commit then points
// at it. So a power cut leaves all of a commit or none of it.

part store/joining, store/parting, store/transfers, store/watching

import ./catalog { Catalog, Change }
import ./drives { DriveId, Drives }
import ./health { Health }
import ./holes { ChunkId, Extent }
import ./journal { Growth }
import ./label { Head, random_id }
import ./layout { ChunkSize, Layout, Place }
import ./member { Badge, Identity }
import ./opening { read_pool }
import ./planner { Move }
import ./problem { Problem }
import ./rescue { Rescue }
import ./room { Grant }
import ./saver { Saver }
import ./space { Space }

pub type Store {
  pub readonly catalog: Catalog,
  health: Health,
  saver: Saver,
  // A drive whose refill was cut short, and the stamp of the labels that it may have been given.
  half_refilled: (DriveId, u64)? = none,
}

pub fn Store.format(members: [DriveId], chunk_size: ChunkSize) -> Store fails Problem {
  var catalog = Catalog.new(chunk_size)
  for drive in members {
    (slots, _) = inspect_newcomer(drive, chunk_size)
    catalog.apply([Change.new_member(Identity { drive }, slots)]) catch layout.Inconsistent(_) {
      fail :drive_in_use
    }
  }

  grant = room.find(catalog, :two, 0) else fail :no_room
  catalog.apply(grant.claims) catch _ { panic("the slots were found to be free") }
  var health = Health.new()
  saver = Saver.format(catalog, edit health)
  Store { catalog, health, saver }
}

pub fn Store.open(offered: [DriveId]) -> Store fails Problem {
  (catalog, health, opening) = read_pool(offered)
  var store = Store { catalog, health, saver: Saver.opened(opening) }

  // A power cut or a drive's absence may have left something with one copy, and this snapshot mends
  // it. It also stops any older Store, before this one can write files.
  returns = store.returns()
  if store.can_store() or not returns.is_empty() { store.commit(returns) }
  store
}

// The changes that take back the away drives that opening found.
fn Store.returns(self) -> List<Change> {
  @away().filter(drive => not @health.has_failed(drive)).map(drive => @catalog.return_of(drive))
}

pub fn Store.members(self) -> List<DriveId> { @catalog.layout.members.keys() }

pub fn Store.missing(self) -> List<DriveId> { @health.missing(@catalog.layout) }

// Each of these counts as failed, so it's missing even if it's plugged in.
pub fn Store.away(self) -> List<DriveId> {
  @catalog.layout.members.filter_map((drive, member) => {
    if member.standing == :away { drive } else { none }
  })
}

pub fn Store.check_all_present(self) fails Problem {
  if @catalog.layout.members.any((drive, _) => @health.is_missing(drive)) { fail :drive_missing }
}

// Whether every missing drive is away.
pub fn Store.can_store(self) -> Bool { @health.count_missing_not_away(@catalog.layout) == 0 }

// Fails if a drive is missing that a repair hasn't given up on, and that isn't `expected` to be.
pub fn Store.check_no_new_loss(self, expected: [DriveId] = []) fails Problem {
  if @missing()
      .any(drive => not @catalog.layout.is_written_off(drive) and not expected.has(drive)) {
    fail :drive_missing
  }
}

// Applies a batch and saves it. Losing one drive doesn't make it fail. If it fails once the batch
// is applied, that may or may not have been saved, and no other ever is.
pub fn Store.commit(edit self, batch: [Change]) fails Problem {
  @check_journal()
  @check_up_to_date(:saving)
  @catalog.apply(batch) catch _ { panic("the pool made a change that doesn't fit its catalog") }
  @saver.save(batch, @catalog, edit @health)
}

// Fails if any of the journal's chunks has lost both copies. Nothing is saved after that.
pub fn Store.check_journal(edit self) fails Problem {
  saver.check_journal(@catalog.layout, edit @health)
}
