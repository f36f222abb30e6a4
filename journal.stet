// Keeps the catalog on the drives, as a snapshot followed by the batches of changes since.
//
// Each of the journal's chunks has two copies, and is cut into two pages. One snapshot and its
// batches run through the first page of each chunk. When those are full, the next snapshot goes in
// the second pages, and the labels switch to it. So nothing that's in force is ever written over.

import bytes { Bytes }

import ./drives { DriveId, Drives }
import ./health { Health }
import ./label { Head }
import ./layout { ChunkSize, Pair, Place }
import ./mark { Mark }
import ./seal

// A batch is one frame, or several if it crosses pages. Then all but the last say where it goes on.
data Frame { payload: [u8], next: Pair? }

Frame is Bytes

// The most that a sealed frame adds to its payload.
const frame_overhead = 72

// Where the next frame goes.
pub type Tail { head: Head, page: Size = 0, offset: Size = 0 }

pub fn Tail.new(head: Head) -> Tail { Tail { head } }

// How many bytes of a snapshot fit in one chunk. A page always keeps room for a frame that leads to
// the next one.
pub fn capacity(chunk_size: ChunkSize) -> Size { chunk_size / 2 - 2 * frame_overhead }

// Writes a batch to each copy whose drive answers. If it doesn't fit, this returns false and writes
// nothing.
pub fn Tail.append(edit self, batch: [u8], chunks: [Pair], edit health: Health) -> Bool {
  chunk_size = @head.chunk_size
  if batch.size > @room() + (chunks.size - @page - 1) * capacity(chunk_size) { return false }
  if capacity(chunk_size) < @offset and @page + 1 == chunks.size { return false }

  var rest = batch
  loop {
    is_last = @offset + rest.size <= capacity(chunk_size)
    payload = rest.first_items(@room())
    frame = Frame { payload, next: if is_last { none } else { chunks[@page + 1] } }
    record = @seal(frame)
    for place in [chunks[@page].first, chunks[@page].second] {
      _ = health.write(place.drive, @start_in(place), record)
    }

    @pass(record.size, is_last)
    if is_last { return true }
    rest = rest[payload.size..]
  }
}

// Where a journal ended when it was read. The Store that wrote it may still be adding to it.
pub type End { tail: Tail, chunk: Pair, leftovers: List<Leftover> }

// What a drive had where a frame's header would be.
type Leftover = (DriveId, Mark)

// Whether a frame has been added since. It's unknown if no drive answers that would have been given
// it.
pub type Growth = unchanged | grown | unknown

pub fn End.growth(self, health: Health) -> Growth {
  // Leftover bytes may pass for the header of a huge frame, so they're only read on if they differ.
  unchanged = @leftovers.filter_map(((drive, mark)) => {
    if health.is_ours(drive) == true { mark.is_on(drive) } else { none }
  })

  if unchanged.has(true) and not unchanged.has(false) { return :unchanged }
  labels = [@chunk.first, @chunk.second].flat_map(place => label.read_all(place.drive) else [])
  match @tail.read_frame(@chunk, label.witnesses(labels, @tail.head)) {
    :found(_) => :grown
    :absent(_) => :unchanged
    :unreachable => :unknown
  }
}

pub data Contents { batches: List<List<u8>>, end: End }

// Reads the snapshot and each whole batch after it, from the drives in `present`. It's none if the
// snapshot isn't all there, or if both copies of a page are missing.
pub fn read_all(head: Head, present: Set<DriveId>) -> Contents? {
  var batches = List<List<u8>>(), batch = List<u8>()
  end = try each_frame(head, present, (_, _, frame) => {
    batch.extend(frame.payload)
    if frame.next is none { batches.push(replace(edit batch, [])) }
  })

  if batches.is_empty() { none } else { Contents { batches, end } }
}

// A frame that a drive may have missed, and where on the drive it belongs.
pub data Patch { drive: DriveId, at: Size, record: List<u8> }

// The copies of the frames that belong on the drives in `behind`. It's none if they can't all be
// read from those in `present`.
pub fn patches(head: Head, present: Set<DriveId>, behind: [DriveId]) -> List<Patch>? {
  var found = List<Patch>()
  if behind.is_empty() { return found }
  _ = try each_frame(head, present, (tail, chunk, frame) => {
    for place in [chunk.first, chunk.second] {
      if not behind.has(place.drive) { continue }
      found.push(Patch { drive: place.drive, at: tail.start_in(place), record: tail.seal(frame) })
    }
  })

  found
}

// Visits each frame with its position and its chunk. Returns the journal's end, if it got there.
fn each_frame(head: Head, present: Set<DriveId>, visit: fn(Tail, Pair, Frame)) -> End? {
  var tail = Tail.new(head), chunk = head.start
  loop {
    match tail.read_frame(chunk, present) {
      :unreachable => return none
      :absent(leftovers) => return End { tail, chunk, leftovers }
      :found(payload) => {
        frame = bytes.try_decode<Frame>(payload) else return none
        visit(tail, chunk, frame)
        tail.pass(seal.header_size + payload.size, frame.next is none)
        if frame.next is some(next) { chunk = next }
      }
    }
  }
}

type Reading = found(List<u8>) | absent(List<Leftover>) | unreachable

// Takes the frame from either copy, since a drive may have missed it.
fn Tail.read_frame(self, chunk: Pair, present: Set<DriveId>) -> Reading {
  var leftovers = List<Leftover>()
  for place in [chunk.first, chunk.second] {
    at = @start_in(place)
    var header = [u8(0); seal.header_size]
    if not present.has(place.drive) or not Drives.read(place.drive, at, edit header) { continue }
    size = seal.record_size(header)
    if size <= @head.chunk_size / 2 - @offset {
      var record = List.filled(size, u8(0))
      if not Drives.read(place.drive, at, edit record) { continue }
      if seal.open(record, @key()) is some(payload) { return :found(payload) }
    }

    leftovers.push((place.drive, Mark { at, bytes: copy header[..] }))
  }

  if leftovers.is_empty() { :unreachable } else { :absent(leftovers) }
}

// How much of a batch still fits in this page.
fn Tail.room(self) -> Size { max(capacity(@head.chunk_size) - @offset, 0) }

// Where the frame begins on the drive that has this copy of its chunk.
fn Tail.start_in(self, place: Place) -> Size {
  place.start(@head.chunk_size) + @head.side() * (@head.chunk_size / 2) + @offset
}

fn Tail.seal(self, frame: Frame) -> List<u8> { seal.wrap(bytes.encode(frame), @key()) }

// A frame is only valid for its own snapshot, and at its own position.
fn Tail.key(self) -> u64 { @head.stamp +% u64(@page * @head.chunk_size + @offset) }

fn Tail.pass(edit self, record_size: Size, is_last: Bool) {
  if is_last { @offset += record_size } else { (@page, @offset) = (@page + 1, 0) }
}
