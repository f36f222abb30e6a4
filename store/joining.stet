// Takes in a drive, as a new member or as a wiped one that's to be refilled.

part of store

// Adds a drive that isn't a member.
pub fn Store.join(edit self, drive: DriveId) fails Problem {
  // A former member keeps its badge, since its leaving may turn out not to have been saved.
  (slots, worn) = inspect_newcomer(drive, @catalog.layout.chunk_size, @saver.head)
  identity = Identity { drive, badge: worn else random_id() }
  batch = room.find_for_drive(@catalog, identity, slots, @can_store()) else fail :no_room
  @check_up_to_date(:saving)
  if @can_store() { @resume() }

  // The drive is labeled before it's a member, so that opening never takes a member for a blank
  // drive. Only a head that the other drives agree on may be passed to it.
  @saver.finish_opening(edit @health)
  @check_journal()
  @health.admit(drive)
  @health.announce(@saver.head, [identity])
  if @health.is_missing(drive) { fail :no_such_drive }
  @commit(batch)
}

// How many slots a drive would bring, and its badge if it has one. It has to be blank, or a former
// member of the pool with this head that hasn't since become part of another.
fn inspect_newcomer(drive: DriveId, chunk_size: ChunkSize, head: Head? = none) -> (Size, Badge?)
    fails Problem {
  slots = layout.slots_in(Drives.size(drive) else fail :no_such_drive, chunk_size)
  if slots == 0 { fail :drive_too_small }
  labels = label.in_force(label.read_all(drive) else fail :no_such_drive)
  is_free = if head is some(ours) { ours.accounts_for(labels) } else { labels.is_empty() }
  if not is_free { fail :drive_in_use }
  (slots, labels.first()?.badge)
}

// Puts a blank member's copies back where they were, and gives up on the files that had no other.
// Returns how many chunks it copied, and how many bytes of files.
//
// The drive is labeled last. Until then it's blank, so opening takes nothing from it.
pub fn Store.refill(edit self, drive: DriveId) -> (Size, Size) fails Problem {
  if not @is_refillable(drive) { fail :drive_in_use }
  @health.note_failure(drive)
  if @missing() != [drive] or not label.erase(drive) { fail :drive_missing }

  // This snapshot has a new stamp, so no frame that's left on the drive can pass for one of its
  // own.
  identity = Identity { drive, badge: random_id() }
  @commit(@catalog.refill_of(identity))
  @outrank_missing()
  if @missing() != [drive] { fail :drive_missing }

  @health.admit(drive)
  @copy_back(identity) catch problem {
    @health.note_failure(drive)
    @half_refilled = (drive, @saver.head.stamp)
    fail problem
  }
}

fn Store.is_refillable(self, drive: DriveId) -> Bool {
  labels = label.read_all(drive) else return false
  if labels.any(found => found.head.pool == @saver.head.pool) {
    return labels.all(found => @half_refilled == (drive, found.head.stamp))
  }

  label.in_force(labels).is_empty()
}

// Gives a drive its chunks of files, then its frames, and then its labels.
fn Store.copy_back(edit self, identity: Identity) -> (Size, Size) fails Problem {
  drive = identity.drive
  var chunks = 0, copied = 0
  for id in @catalog.layout.chunks.keys() {
    places = @catalog.layout.chunk(id).places.list()
    to = places.first_where(place => place.drive == drive) else continue
    chunks += 1
    if not @catalog.layout.is_journal(id) { copied += @copy_chunk(id, to) }
  }

  others = Set.of(@members().filter(other => other != drive))
  patches = journal.patches(@saver.head, others, [drive]) else fail :drive_missing
  for patch in patches { _ = @health.write(drive, patch.at, patch.record) }
  @health.announce(@saver.head, [identity])
  @check_all_present()
  (chunks, copied)
}
