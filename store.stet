// The catalog together with the drives that it's kept on. Every change goes through `commit`.
//
// Data is only ever written to space that the saved catalog doesn't use, and a commit then points
// at it. So a power cut leaves all of a commit or none of it.

part store/watching

import ./catalog { Catalog, Change }
import ./drives { DriveId, Drives }
import ./health { Health }
import ./holes { ChunkId, Extent }
import ./journal { Growth }
import ./label { Head, random_id }
import ./opening { read_pool }
import ./layout { ChunkSize, Layout, Place }
import ./member { Badge, Identity }
import ./planner { Move }
import ./problem { Problem }
import ./rescue { Rescue }
import ./room { Grant }
import ./saver { Saver }
import ./space { Space }

// How many bytes are held in memory as they go from one drive to another.
const copy_step = 1 << 18

pub type Store {
  pub readonly catalog: Catalog,
  health: Health,
  saver: Saver,
  // A drive whose refill was cut short, and the stamp of the labels that it may have been given.
  half_refilled: (DriveId, u64)? = none,
}

pub fn Store.format(members: [DriveId], chunk_size: ChunkSize) -> Store fails Problem {
  var catalog = Catalog.new(chunk_size)
  for drive in members {
    (slots, _) = inspect_newcomer(drive, chunk_size)
    catalog.apply([Change.new_member(Identity { drive }, slots)]) catch layout.Inconsistent(_) {
      fail :drive_in_use
    }
  }

  grant = room.find(catalog, :two, 0) else fail :no_room
  catalog.apply(grant.claims) catch _ { panic("the slots were found to be free") }
  var health = Health.new()
  saver = Saver.format(catalog, edit health)
  Store { catalog, health, saver }
}

// How many slots a drive would bring, and its badge if it has one. It has to be blank, or a former
// member of the pool with this head that hasn't since become part of another.
fn inspect_newcomer(drive: DriveId, chunk_size: ChunkSize, head: Head? = none) -> (Size, Badge?)
    fails Problem {
  slots = layout.slots_in(Drives.size(drive) else fail :no_such_drive, chunk_size)
  if slots == 0 { fail :drive_too_small }
  labels = label.in_force(label.read_all(drive) else fail :no_such_drive)
  is_free = if head is some(ours) { ours.accounts_for(labels) } else { labels.is_empty() }
  if not is_free { fail :drive_in_use }
  (slots, labels.first()?.badge)
}

pub fn Store.open(offered: [DriveId]) -> Store fails Problem {
  (catalog, health, opening) = read_pool(offered)
  var store = Store { catalog, health, saver: Saver.opened(opening) }

  // A power cut or a drive's absence may have left something with one copy, and this snapshot mends
  // it. It also stops any older Store, before this one can write files.
  returns = store.returns()
  if store.can_store() or not returns.is_empty() { store.commit(returns) }
  store
}

// The changes that take back the away drives that opening found.
fn Store.returns(self) -> List<Change> {
  @away().filter(drive => not @health.has_failed(drive)).map(drive => @catalog.return_of(drive))
}

pub fn Store.members(self) -> List<DriveId> { @catalog.layout.members.keys() }

pub fn Store.missing(self) -> List<DriveId> { @health.missing(@catalog.layout) }

// Each of these counts as failed, so it's missing even if it's plugged in.
pub fn Store.away(self) -> List<DriveId> {
  @catalog.layout.members.filter_map((drive, member) => {
    if member.standing == :away { drive } else { none }
  })
}

pub fn Store.check_all_present(self) fails Problem {
  if @catalog.layout.members.any((drive, _) => @health.is_missing(drive)) { fail :drive_missing }
}

// Whether every missing drive is away.
pub fn Store.can_store(self) -> Bool { @health.count_missing_not_away(@catalog.layout) == 0 }

// Fails if a drive is missing that a repair hasn't given up on, and that isn't `expected` to be.
pub fn Store.check_no_new_loss(self, expected: [DriveId] = []) fails Problem {
  if @missing()
      .any(drive => not @catalog.layout.is_written_off(drive) and not expected.has(drive)) {
    fail :drive_missing
  }
}

// Fills `into` from the extents, using whichever copy answers.
pub fn Store.read(self, extents: [Extent], edit into: [u8]) fails Problem {
  @check_up_to_date(:reading)
  var at = 0
  for extent in extents {
    is_read = @catalog.layout.chunk(extent.chunk).places.list().any(place => {
      start = place.start(@catalog.layout.chunk_size) + extent.offset
      @health.read(place.drive, start, edit into[at..at + extent.size])
    })

    if not is_read { fail :drive_missing }
    at += extent.size
  }
}

// Writes to every copy of a grant's space, from `offset` on. Only a drive that's written off may be
// left out, so the files on any other are still right if it comes back.
pub fn Store.write(edit self, grant: Grant, offset: Size, contents: [u8]) fails Problem {
  var at = 0
  for extent in grant.space.slice(offset, contents.size) {
    places = grant.new_chunks.get(extent.chunk) else @catalog.layout.chunk(extent.chunk).places
    for place in places.list() {
      if @catalog.layout.is_written_off(place.drive) { continue }
      @write_at(place, extent.offset, contents[at..at + extent.size])
    }

    at += extent.size
  }
}

fn Store.write_at(edit self, place: Place, offset: Size, contents: [u8]) fails Problem {
  start = place.start(@catalog.layout.chunk_size) + offset
  if not @health.write(place.drive, start, contents) { fail :drive_missing }
}

// Fills a grant's space with the bytes of the extents.
pub fn Store.copy_to(edit self, grant: Grant, extents: [Extent]) fails Problem {
  source = Space.new(extents)
  var buffer = copy_buffer(source.size)
  in_pieces(0, source.size, edit buffer, (offset, edit piece) => {
    @read(source.slice(offset, piece.size), edit piece)
    @write(grant, offset, piece)
  })
}

// Copies just the bytes of a chunk that are in use, and returns how many those are.
fn Store.copy_chunk(edit self, id: ChunkId, to: Place) -> Size fails Problem {
  (chunk, chunk_size) = (@catalog.layout.chunk(id), @catalog.layout.chunk_size)
  var buffer = copy_buffer(chunk.used)
  for part in @catalog.layout.holes(chunk.places.copies()).used_parts(id, chunk_size) {
    in_pieces(part.offset, part.end(), edit buffer, (offset, edit piece) => {
      @read([Extent { chunk: id, offset, size: piece.size }], edit piece)
      @write_at(to, offset, piece)
    })
  }

  chunk.used
}

fn copy_buffer(total: Size) -> List<u8> { List.filled(min(total, copy_step), u8(0)) }

// Cuts the bytes from `start` to `end` into steps. `copy_piece` is given each one's offset, and as
// much of the buffer as it needs.
fn in_pieces(
  start: Size,
  end: Size,
  edit buffer: [u8],
  copy_piece: fn(Size, edit [u8]) fails Problem,
) fails Problem {
  for offset in start..end by copy_step {
    copy_piece(offset, edit buffer[..min(copy_step, end - offset)])
  }
}

// Adds a drive that isn't a member.
pub fn Store.join(edit self, drive: DriveId) fails Problem {
  // A former member keeps its badge, since its leaving may turn out not to have been saved.
  (slots, worn) = inspect_newcomer(drive, @catalog.layout.chunk_size, @saver.head)
  identity = Identity { drive, badge: worn else random_id() }
  batch = room.find_for_drive(@catalog, identity, slots, @can_store()) else fail :no_room
  @check_up_to_date(:saving)
  if @can_store() { @resume() }

  // The drive is labeled before it's a member, so that opening never takes a member for a blank
  // drive. Only a head that the other drives agree on may be passed to it.
  @saver.finish_opening(edit @health)
  @check_journal()
  @health.admit(drive)
  @health.announce(@saver.head, [identity])
  if @health.is_missing(drive) { fail :no_such_drive }
  @commit(batch)
}

// Puts a blank member's copies back where they were, and gives up on the files that had no other.
// Returns how many chunks it copied, and how many bytes of files.
//
// The drive is labeled last. Until then it's blank, so opening takes nothing from it.
pub fn Store.refill(edit self, drive: DriveId) -> (Size, Size) fails Problem {
  if not @is_refillable(drive) { fail :drive_in_use }
  @health.note_failure(drive)
  if @missing() != [drive] or not label.erase(drive) { fail :drive_missing }

  // This snapshot has a new stamp, so no frame that's left on the drive can pass for one of its
  // own.
  identity = Identity { drive, badge: random_id() }
  @commit(@catalog.refill_of(identity))
  @outrank_missing()
  if @missing() != [drive] { fail :drive_missing }

  @health.admit(drive)
  @copy_back(identity) catch problem {
    @health.note_failure(drive)
    @half_refilled = (drive, @saver.head.stamp)
    fail problem
  }
}

fn Store.is_refillable(self, drive: DriveId) -> Bool {
  labels = label.read_all(drive) else return false
  if labels.any(found => found.head.pool == @saver.head.pool) {
    return labels.all(found => @half_refilled == (drive, found.head.stamp))
  }

  label.in_force(labels).is_empty()
}

// Gives a drive its chunks of files, then its frames, and then its labels.
fn Store.copy_back(edit self, identity: Identity) -> (Size, Size) fails Problem {
  drive = identity.drive
  var chunks = 0, copied = 0
  for id in @catalog.layout.chunks.keys() {
    places = @catalog.layout.chunk(id).places.list()
    to = places.first_where(place => place.drive == drive) else continue
    chunks += 1
    if not @catalog.layout.is_journal(id) { copied += @copy_chunk(id, to) }
  }

  others = Set.of(@members().filter(other => other != drive))
  patches = journal.patches(@saver.head, others, [drive]) else fail :drive_missing
  for patch in patches { _ = @health.write(drive, patch.at, patch.record) }
  @health.announce(@saver.head, [identity])
  @check_all_present()
  (chunks, copied)
}

// Lets an emptied drive go, and leaves it blank.
pub fn Store.release(edit self, drive: DriveId) fails Problem {
  // Any drive that dropped out on the way may have a whole journal, in which this one has chunks.
  is_ours = @health.is_ours(drive) == true
  if not is_ours or @members().any(other => @health.has_failed(other)) { @outrank_missing() }
  @commit_irreversibly([:left(drive)])

  // The drive has left, so it's no harm to the pool if it dies just now.
  if is_ours { _ = label.erase(drive) }
}

// Gives up for good on the `missing` drives, and on the files that need them.
pub fn Store.write_off(edit self, missing: [DriveId]) fails Problem {
  for drive in missing { @health.note_failure(drive) }
  @commit(@catalog.write_off(missing))
  @outrank_missing()
}

// Moves the journal off the `missing` drives as planned, and marks them as away.
pub fn Store.go_on_without(edit self, missing: [DriveId], plan: Rescue) fails Problem {
  // A drive is never away, and nor has the journal moved, before the others outrank it.
  claim before Store.make_moves(_, _, _) { Store.outrank_missing returned _ }
  claim before Layout.mark_away(_, _) { Store.outrank_missing returned _ }

  for drive in missing { @health.note_failure(drive) }

  // This comes before the moves, since a slot that's free here may hold a file as far as the
  // missing drives know.
  @agree_on_head()
  @outrank_missing()
  if plan.trimmed > 0 { @commit([:trimmed_journal(plan.trimmed)]) }
  _ = @make_moves(plan.moves, missing)

  // This comes last, so that a call which is cut short leaves the pool unable to store.
  @commit(missing.map(drive => :went_away(drive)))
}

// Makes the head outrank whatever the missing drives may come to say, if they're used by
// themselves. This is apart from any snapshot, so that one which is abandoned halfway never has
// that rank.
fn Store.outrank_missing(edit self) fails Problem {
  @saver.raise(@saver.head.in_next_epoch(random_id()), @catalog.layout, edit @health)
}

// Has the drives that are present agree on a head of this Store's own, since only such a head may
// be raised. It changes nothing, but writes a snapshot if there's none yet or a drive has failed.
fn Store.agree_on_head(edit self) fails Problem { @commit([]) }

// This comes before any free space is used. If an earlier Store began the epoch, a drive that's
// away may have heard of it from part of the pool. It could then pass for this Store's successor,
// and undo what's stored from now on.
pub fn Store.resume(edit self) fails Problem {
  if @saver.has_raised or @away().is_empty() { return }
  @agree_on_head()
  @saver.raise(@saver.head.resumed(), @catalog.layout, edit @health)
  if not @can_store() { fail :drive_missing }
}

// Makes the moves in order, and returns how many bytes of files it copied. It stops if a drive is
// missing, other than those that are written off or `going_away`.
pub fn Store.make_moves(edit self, moves: [Move], going_away: [DriveId] = []) -> Size
    fails Problem {
  var copied = 0
  var batch = List<Change>(), sources = Set<DriveId>(), next_slots = Map<DriveId, Size>()
  for number, move in moves {
    @check_no_new_loss(going_away)
    to = @catalog.layout.next_vacant(move.to, edit next_slots.get_or_insert(move.to, 0))
    batch.push(:moved(move.chunk, move.from, to))
    if not @catalog.layout.is_journal(move.chunk) { copied += @copy_chunk(move.chunk, to) }

    // The journal moves by writing a snapshot, so a run of its moves shares one. The run ends if
    // the next move may need a slot that it frees.
    sources.add(move.from)
    is_in_run = @catalog.layout.is_journal(move.chunk)
      and moves.get(number + 1) is some(next)
      and @catalog.layout.is_journal(next.chunk)
      and not sources.has(next.to)
    if is_in_run { continue }
    @commit(replace(edit batch, []))
    sources.clear()
    next_slots.clear()
  }

  copied
}

// Applies a batch and saves it. Losing one drive doesn't make it fail. After a failure, the batch
// may or may not have been saved, and no other ever is.
pub fn Store.commit(edit self, batch: [Change]) fails Problem {
  @check_journal()
  @check_up_to_date(:saving)
  @catalog.apply(batch) catch _ { panic("the pool made a change that doesn't fit its catalog") }
  @saver.save(batch, @catalog, edit @health)
}

// Commits a batch so that a drive which drops out just then can't undo it by being used without the
// others. That's needed if the batch stores something, or lets a drive be erased.
pub fn Store.commit_irreversibly(edit self, batch: [Change]) fails Problem {
  failures = @health.failures
  @commit(batch)
  if @health.failures > failures { @outrank_missing() }
}

// Fails if any of the journal's chunks has lost both copies. Nothing is saved after that.
pub fn Store.check_journal(edit self) fails Problem {
  saver.check_journal(@catalog.layout, edit @health)
}
