// The pool's drives, where each chunk lies on them, and which bytes of the chunks are in use.

import ./drives { DriveId }
import ./holes { ChunkId, Extent, Holes }
import ./member { Badge, Identity, Member, Standing }
import ./placement

// Each drive begins with its labels, and its slots come after them.
pub const label_area = 8192

// A chunk has to hold a directory entry with the longest name, and the length of a frame in the
// journal has 32 bits.
pub type ChunkSize = Int where 4096 <= it <= 1 << 32

pub table Copies | count: Size {
  one            | 1
  two            | 2
}

pub data Place { drive: DriveId, slot: Size }

// No value of this type can have both copies on one drive.
pub data Pair { first: Place, second: Place } where first.drive != second.drive

pub type Places = one(Place) | two(Pair)

pub fn Places.list(self) -> List<Place> {
  match self {
    :one(place) => [place]
    :two(pair) => [pair.first, pair.second]
  }
}

// Tries each place in turn, and doesn't allocate as `list` does.
pub fn Places.any(self, passes: fn(Place) -> Bool) -> Bool {
  match self {
    :one(place) => passes(place)
    :two(pair) => passes(pair.first) or passes(pair.second)
  }
}

pub spec fn Places.first(self) -> Place {
  match self {
    :one(place) => place
    :two(pair) => pair.first
  }
}

pub spec fn Places.last(self) -> Place {
  match self {
    :one(place) => place
    :two(pair) => pair.second
  }
}

spec fn Places.has(self, place: Place) -> Bool { place == @first() or place == @last() }

pub fn Places.copies(self) -> Copies {
  if self is :one(_) { :one } else { :two }
}

pub fn Places.is_on(self, drive: DriveId) -> Bool {
  match self {
    :one(place) => place.drive == drive
    :two(pair) => pair.first.drive == drive or pair.second.drive == drive
  }
}

// The places after the copy on `from` has moved, and the one that it left. It's none if there's no
// such copy, or if `to` is on a drive that has one already.
fn Places.moved(self, from: DriveId, to: Place) -> (Places, Place)? {
  if not @is_on(from) or @is_on(to.drive) { return none }
  match self {
    :one(place) => (:one(to), place)
    :two(pair) if pair.first.drive == from => (:two(Pair { ..pair, first: to }), pair.first)
    :two(pair) => (:two(Pair { ..pair, second: to }), pair.second)
  }
}

// A chunk holds either the journal, or files with one number of copies.
pub type Role = journal | files

pub data Chunk { role: Role, places: Places, used: Size = 0 }

// A change doesn't fit the state that it's applied to.
pub data Inconsistent {}

pub type Layout {
  pub readonly chunk_size: ChunkSize,
  pub readonly members: Map<DriveId, Member> = Map(),
  pub readonly chunks: Map<ChunkId, Chunk> = Map(),
  // The journal's chunks, in the order that it runs through them.
  pub readonly journal: List<ChunkId> = [],
  pub readonly next_chunk: ChunkId = 0,
  holes_by_copies: [Holes; 2] = [Holes.new(), Holes.new()],
  emptied: Set<ChunkId> = Set(),
}
  // Each drive's count of free slots is what its chunks leave.
  claim every drive, member in @members {
    member.free == member.slots - @chunks.values().count(chunk => chunk.places.is_on(drive))
  }
  // Every copy is in a slot of a member, which isn't on offer to another chunk.
  claim every _, chunk in @chunks {
    is_taken(@members, chunk.places.first()) and is_taken(@members, chunk.places.last())
  }
  // No two chunks share a slot.
  claim every id, chunk in @chunks {
    every other_id, other in @chunks {
      id == other_id
        or not (other.places.has(chunk.places.first()) or other.places.has(chunk.places.last()))
    }
  }

spec fn is_taken(members: Map<DriveId, Member>, place: Place) -> Bool {
  members.get(place.drive) is some(member)
    and place.slot < member.slots
    and not member.is_vacant(place.slot)
}

pub fn Layout.new(chunk_size: ChunkSize) -> Layout { Layout { chunk_size } }

pub fn slots_in(drive_size: Size, chunk_size: ChunkSize) -> Size {
  max(drive_size - label_area, 0) / chunk_size
}

// Where a place's first byte is on its drive.
pub fn Place.start(self, chunk_size: ChunkSize) -> Size { label_area + @slot * chunk_size }

pub fn Layout.chunk(self, id: ChunkId) -> read Chunk {
  @chunks.get(id) else panic("only claimed chunks are referred to")
}

pub fn Layout.is_journal(self, id: ChunkId) -> Bool { @chunk(id).role == :journal }

pub fn Layout.holes(self, copies: Copies) -> read Holes { @holes_by_copies[Int(copies)] }

pub fn Layout.identities(self) -> List<Identity> {
  @members.map((drive, member) => Identity { drive, badge: member.badge })
}

// How many empty slots each member has on offer.
pub fn Layout.free(self) -> List<Size> {
  @members.map((_, member) => if member.standing == :away { 0 } else { member.free })
}

pub spec fn Layout.free_on(self, drive: DriveId) -> Int { @members.get(drive)?.free else 0 }

pub fn Layout.is_vacant(self, place: Place) -> Bool {
  @members.get(place.drive) is some(member) and member.is_vacant(place.slot)
}

// The same chunks lie in the same places, and each drive has as many free slots.
spec fn keeps_places(before: Layout, after: Layout) -> Bool {
  identical(after.chunks, before.chunks)
    and every drive: DriveId { after.free_on(drive) == before.free_on(drive) }
}

// A member may join again, when it's back from being away, or is written off and is to be refilled.
// Its chunks keep their places.
pub fn Layout.join(edit self, drive: DriveId, slots: Size) fails Inconsistent {
  // An away drive can always come back, however full the pool is.
  claim if (old self).is_away(drive) and (old @members)[drive].slots == slots {
    succeeds and not @is_away(drive) and keeps_places(old self, self)
  }

  if @members.get(drive) is some(member) {
    if member.standing == :active or member.slots != slots { fail Inconsistent {} }
    @set_standing(drive, :active)
  } else {
    @members[drive] = Member.new(slots)
  }
}

pub fn Layout.set_badge(edit self, drive: DriveId, badge: Badge) fails Inconsistent {
  edit member = @members.get(drive) else fail Inconsistent {}
  member.badge = badge
}

pub fn Layout.write_off(edit self, drive: DriveId) fails Inconsistent {
  @set_standing(drive, :written_off)
}

// The journal has to have been moved off the drive.
pub fn Layout.mark_away(edit self, drive: DriveId) fails Inconsistent {
  claim if succeeds { @is_away(drive) and keeps_places(old self, self) }

  if @is_written_off(drive) or @journal.any(id => @chunk(id).places.is_on(drive)) {
    fail Inconsistent {}
  }

  @set_standing(drive, :away)
}

// A chunk's holes are withheld for as long as either of its drives is away.
fn Layout.set_standing(edit self, drive: DriveId, standing: Standing) fails Inconsistent {
  edit member = @members.get(drive) else fail Inconsistent {}
  member.standing = standing
  for id, chunk in @chunks {
    if not chunk.places.is_on(drive) { continue }
    is_withheld = @has_away(chunk.places)
    @holes_by_copies[Int(chunk.places.copies())].set_withheld(id, is_withheld)
  }
}

pub fn Layout.is_written_off(self, drive: DriveId) -> Bool {
  @members.get(drive)?.standing == :written_off
}

pub fn Layout.is_away(self, drive: DriveId) -> Bool { @members.get(drive)?.standing == :away }

fn Layout.has_away(self, places: Places) -> Bool {
  places.list().any(place => @is_away(place.drive))
}

pub fn Layout.leave(edit self, drive: DriveId) fails Inconsistent {
  // A drive leaves exactly if no chunk is on it.
  claim succeeds
    == ((old @members).has(drive) and every _, chunk in @chunks { not chunk.places.is_on(drive) })
  claim if succeeds { not @members.has(drive) }

  member = @members.get(drive) else fail Inconsistent {}
  if member.free != member.slots { fail Inconsistent {} }
  @members.retain((other, _) => other != drive)
}

// Chooses places for new chunks on the emptiest drives, without claiming them. It's none if they
// don't all fit.
pub fn Layout.choose_places(self, wanted: [Copies]) -> List<Places>? {
  drives = @members.keys()
  var free = @free(), next_slots: List<Size> = List.filled(drives.size, 0), chosen = List<Places>()
  for copies in wanted {
    match copies {
      :one => {
        only = try placement.take_single(edit free)
        chosen.push(:one(@next_vacant(drives[only], edit next_slots[only])))
      }
      :two => {
        (a, b) = try placement.take_pair(edit free)
        first = @next_vacant(drives[a], edit next_slots[a])
        chosen.push(:two(Pair { first, second: @next_vacant(drives[b], edit next_slots[b]) }))
      }
    }
  }

  chosen
}

// The first empty slot from `next` on, which is then moved past it.
pub fn Layout.next_vacant(self, drive: DriveId, edit next: Size) -> Place {
  claim result.drive == drive and @is_vacant(result)

  slot = @members.get(drive)?.first_vacant(next) else panic("the drive has a free slot")
  next = slot + 1
  Place { drive, slot }
}

pub fn Layout.claim_chunk(edit self, id: ChunkId, role: Role, places: Places) fails Inconsistent {
  // No chunk is ever claimed on a drive that's away.
  claim if succeeds {
    every drive: DriveId { not (places.is_on(drive) and (old self).is_away(drive)) }
  }

  if @chunks.has(id) or (role == :journal and places is :one(_)) { fail Inconsistent {} }
  if @has_away(places) { fail Inconsistent {} }
  match places {
    :one(place) if @is_vacant(place) => take_slot(edit @members, place)
    :two(pair) if @is_vacant(pair.first) and @is_vacant(pair.second) => {
      take_slot(edit @members, pair.first)
      take_slot(edit @members, pair.second)
    }
    else => fail Inconsistent {}
  }

  @chunks[id] = Chunk { role, places }
  @next_chunk = max(@next_chunk, id + 1)
  match role {
    :journal => @journal.push(id)
    :files => {
      @holes_by_copies[Int(places.copies())].add(Extent { chunk: id, offset: 0, size: @chunk_size })
    }
  }
}

// One copy of the chunk has changed drives, and the other chunks are as they were.
pub spec fn is_moved(
  before: Layout,
  after: Layout,
  id: ChunkId,
  from: DriveId,
  to: DriveId,
) -> Bool {
  before.chunks.get(id) is some(was)
    and after.chunks.get(id) is some(now)
    and now.used == was.used
    and now.places.copies() == was.places.copies()
    and (every other: ChunkId {
      other == id or after.chunks.get(other) == before.chunks.get(other)
    })
    and (every drive: DriveId {
      now.places.is_on(drive) == (drive == to or (drive != from and was.places.is_on(drive)))
    })
    and (every drive: DriveId { after.members.has(drive) == before.members.has(drive) })
    and every drive: DriveId {
      after.free_on(drive) == before.free_on(drive) + Int(drive == from) - Int(drive == to)
    }
}

pub fn Layout.move_copy(edit self, id: ChunkId, from: DriveId, to: Place) fails Inconsistent {
  claim succeeds
    == ((old self).is_vacant(to)
      and (old @chunks).get(id) is some(was)
      and was.places.is_on(from)
      and not was.places.is_on(to.drive))
  claim if succeeds { is_moved(old self, self, id, from, to.drive) }

  if not @is_vacant(to) { fail Inconsistent {} }
  edit chunk = @chunks.get(id) else fail Inconsistent {}
  (places, left) = chunk.places.moved(from, to) else fail Inconsistent {}
  chunk.places = places
  take_slot(edit @members, to)
  free_slot(edit @members, left)
}

// Gives up the journal's last chunks.
pub fn Layout.trim_journal(edit self, count: Size) fails Inconsistent {
  if count >= @journal.size { fail Inconsistent {} }
  for id in @journal.split_off(@journal.size - count) { @release(id) }
}

// Gives bytes to a file. No byte can be given twice, or to a file that wants other copies.
pub fn Layout.occupy(edit self, extent: Extent, copies: Copies) fails Inconsistent {
  edit chunk = @chunks.get(extent.chunk) else fail Inconsistent {}
  if not @holes_by_copies[Int(copies)].fill(extent) { fail Inconsistent {} }
  chunk.used += extent.size
}

// Takes a file's bytes back.
pub fn Layout.vacate(edit self, extent: Extent) {
  edit chunk = @chunks.get(extent.chunk) else panic("a file's chunks are claimed")
  @holes_by_copies[Int(chunk.places.copies())].add(extent)
  chunk.used -= extent.size
  if chunk.used == 0 { @emptied.add(extent.chunk) }
}

// Has the chunks that were left empty give up their slots. This waits for the end of a batch of
// changes, since a later one of them may use the same chunk.
pub fn Layout.release_empty(edit self) {
  for id in replace(edit @emptied, Set()) {
    chunk = @chunk(id)
    if chunk.used > 0 { continue }
    whole = Extent { chunk: id, offset: 0, size: @chunk_size }
    edit holes = @holes_by_copies[Int(chunk.places.copies())]
    _ = holes.fill(whole)
    holes.set_withheld(id, false)
    @release(id)
  }
}

fn Layout.release(edit self, id: ChunkId) {
  chunk = @chunks.swap_remove(id) else panic("only a claimed chunk is released")
  match chunk.places {
    :one(place) => free_slot(edit @members, place)
    :two(pair) => {
      free_slot(edit @members, pair.first)
      free_slot(edit @members, pair.second)
    }
  }
}

// Whether the members are the same, except that one has `change` more free slots.
spec fn differ_by(
  before: Map<DriveId, Member>,
  after: Map<DriveId, Member>,
  changed: DriveId,
  change: Int,
) -> Bool {
  every drive: DriveId {
    after.has(drive) == before.has(drive)
      and if before.has(drive) {
        after[drive].slots == before[drive].slots
          and after[drive].free == before[drive].free + if drive == changed { change } else { 0 }
      }
  }
}

fn take_slot(edit members: Map<DriveId, Member>, place: Place) {
  proved require members.get(place.drive) is some(member) and member.is_vacant(place.slot)
  claim differ_by(old members, members, place.drive, -1)
  claim every other: Place {
    is_taken(members, other) == (other == place or is_taken(old members, other))
  }

  edit member = members.get(place.drive) else panic("chunks are only on members")
  member.occupy(place.slot)
}

fn free_slot(edit members: Map<DriveId, Member>, place: Place) {
  proved require is_taken(members, place)
  claim differ_by(old members, members, place.drive, 1)
  claim every other: Place {
    is_taken(members, other) == (other != place and is_taken(old members, other))
  }

  edit member = members.get(place.drive) else panic("chunks are only on members")
  member.vacate(place.slot)
}
