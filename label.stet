// The labels at the start of every drive, which say where the journal begins.
//
// A drive has two. A new head is first proposed on all the drives, and then confirmed on all of
// them. So one label of each drive survives a torn write, and a head that callers have relied on
// outranks any that a power cut left on a drive that was then missing.

import bytes { Bytes }

import ./drives { DriveId, Drives }
import ./layout { ChunkSize, Pair, label_area }
import ./mark { Mark }
import ./member { Badge, Identity }
import ./seal

const label_size = label_area / 2
const label_key: u64 = 0x6472_6976_6570_6f6c

// This many epochs take up most of a label.
const max_lineage = 256

// Numbers in a lineage that are closer than this are of one epoch, and weren't drawn apart.
const resumption_span = 1 << 32

pub data Head {
  pool: u64,
  chunk_size: ChunkSize,
  // This rises by one whenever the pool goes on without a drive, which may turn up with any
  // generation. That's in a repair, a refill or a `carry_on`, and after a save or a retirement that
  // a drive dropped out of.
  epoch: Size,
  // This rises by one with each snapshot, and by two when a head is renewed.
  generation: Size,
  // A random number that tells this snapshot's frames from all earlier ones.
  stamp: u64,
  start: Pair,
  // A random number for each of the latest epochs, with the newest last. Each has risen by one
  // for every time that it was resumed.
  lineage: List<u64> = [],
}

// The field keeps the name that it was first saved under.
Head is Bytes { epoch as "write_offs" }

// Which page of each chunk the head's frames are in.
pub fn Head.side(self) -> Size { @generation % 2 }

// A head for the same frames that outranks any snapshot that was begun after this one.
pub fn Head.renewed(self) -> Head { Head { ..copy self, generation: @generation + 2 } }

// A head for the same frames, in the next epoch, which `id` tells from any other.
pub fn Head.in_next_epoch(self, id: u64) -> Head {
  Head { ..@renewed(), epoch: @epoch + 1, lineage: @lineage.last_items(max_lineage - 1) + [id] }
}

// A head for the same frames, with its epoch resumed. That outranks this one as a new epoch
// would, but pushes nothing out of the lineage, however often it's done.
pub fn Head.resumed(self) -> Head {
  require not @lineage.is_empty()

  var head = @renewed()
  head.lineage[@lineage.size - 1] +%= 1
  head
}

// Whether the labels are all of this head's pool, and of epochs that it has been through. Drives
// can only store files without the rest of their pool after beginning or resuming an epoch, so
// these have no files that it doesn't know of.
pub fn Head.accounts_for(self, labels: [Label]) -> Bool {
  labels.all(label => {
    label.head.pool == @pool
      and (overruled_by(label, labels) is not none or @descends_from(label.head))
  })
}

// An epoch that's too old to be in the lineage is taken to be the same one.
fn Head.descends_from(self, other: Head) -> Bool {
  since = @epoch - other.epoch
  if since < 0 { return false }
  ours = @lineage.get(@lineage.size - 1 - since) else return true
  theirs = other.lineage.last() else return true
  ours -% theirs < resumption_span
}

// A head's epoch, and how far that has been resumed. It counts for more than any generation.
type Seniority = (Size, u64)

fn Head.seniority(self) -> Seniority { (@epoch, @lineage.last() else 0) }

pub fn Head.outranks(self, other: Head) -> Bool {
  (@seniority(), @generation) > (other.seniority(), other.generation)
}

pub type Round = proposed | confirmed

// Each round has its own place on a drive, which begins here.
pub fn Round.start(self) -> Size { Int(self) * label_size }

pub data Label { drive: DriveId, round: Round, head: Head, badge: Badge = 0 }

Label is Bytes

pub fn Label.identity(self) -> Identity { Identity { drive: @drive, badge: @badge } }

// The label as it lies on its drive, in this round's place.
pub fn Label.mark_in(self, place: Round) -> Mark {
  Mark { at: place.start(), bytes: seal.wrap(bytes.encode(self), label_key) }
}

// A drive's intact labels, with the one that's written over first at the front. A blank drive has
// an empty list, and one that doesn't answer has none.
pub fn read_all(drive: DriveId) -> List<Label>? {
  (try read_places(drive)).filter_map(label => label)
}

// Leaves out what an interrupted format left. A pool exists once its first snapshot, which is
// generation 1, has been confirmed on a drive.
pub fn in_force(labels: [Label]) -> List<Label> {
  made = labels.filter(label => label.round == :confirmed or label.head.generation > 1)
  labels.filter(label => made.any(other => other.head.pool == label.head.pool))
}

// The heads to try, best first. One that was only proposed may have been abandoned since, in favor
// of the one just before it. Anything older than that, or than a confirmed head, is out of date.
pub fn candidates(labels: [Label]) -> List<Head> {
  claim result.is_empty() == labels.is_empty()
  claim every head in result {
    every label in labels {
      label.round == :proposed or not head.is_older_than(label.head)
    }
  }

  ranked = labels.sorted_by(label => rank(label, labels))
  var heads = List<Head>()
  for label in reverse ranked {
    if heads.first() is some(best) and not best.may_give_way_to(label.head) { break }
    heads.push_unique(label.head)
    if label.round == :confirmed { break }
  }

  heads
}

fn rank(label: Label, labels: [Label]) -> (Seniority, Size, Int) {
  settled = overruled_by(label, labels) else label
  (min(label.head.seniority(), settled.head.seniority()), label.head.generation, Int(label.round))
}

// The confirmed label on a proposed one's drive. A new epoch doesn't count until that's in it too,
// since the other drives may have gone on without hearing of it.
fn overruled_by(label: Label, labels: [Label]) -> read Label? {
  if label.round == :confirmed { return none }
  labels.first_where(other => other.drive == label.drive and other.round == :confirmed)
}

spec fn Head.is_older_than(self, other: Head) -> Bool {
  @epoch < other.epoch
    or (@epoch == other.epoch
      and (@lineage.last() else 0, @generation) < (other.lineage.last() else 0, other.generation))
}

fn Head.may_give_way_to(self, older: Head) -> Bool {
  older.epoch == @epoch and older.generation >= @generation - 1
}

// The drives that can say where a head's frames end. Any other may have missed some.
pub fn witnesses(labels: [Label], head: Head) -> Set<DriveId> {
  Set.of(labels.filter(label => label.head.stamp == head.stamp).map(label => label.drive))
}

// The marks of a drive's intact labels, if it answers.
pub fn read_marks(drive: DriveId) -> List<Mark>? {
  raw = try read_area(drive)
  [0, label_size].filter_map(at => {
    payload = try seal.open(raw[at..at + label_size], label_key)
    Mark { at, bytes: seal.wrap(payload, label_key) }
  })
}

// The labels that a drive has been given since it had these marks.
pub fn written_since(drive: DriveId, marks: [Mark]) -> List<Label> {
  // A new head is always proposed first, so it's usually enough to look at that label.
  if marks.any(mark => mark.at == 0 and mark.is_on(drive) != false) { return [] }
  (read_marks(drive) else [])
    .filter(mark => not marks.has(mark))
    .filter_map(mark => decode(mark.bytes, drive))
}

// Makes a drive blank, and returns whether it answered.
pub fn erase(drive: DriveId) -> Bool {
  Round.all.all(round => Drives.write(drive, round.start(), [u8(0); label_size]))
}

// What's in each round's place, if the drive answers.
pub fn read_places(drive: DriveId) -> List<Label?>? {
  (try read_area(drive)).chunks(label_size).map(record => decode(record, drive))
}

fn read_area(drive: DriveId) -> List<u8>? {
  var raw = List.filled(label_area, u8(0))
  if Drives.read(drive, 0, edit raw) { raw } else { none }
}

fn decode(record: [u8], drive: DriveId) -> Label? {
  label = try bytes.try_decode<Label>(try seal.open(record, label_key))
  if label.drive == drive { label } else { none }
}

// A new id for a pool, a snapshot, an epoch or a badge.
pub fn random_id() -> u64 { Random.bytes(8).load_le64(0) }
