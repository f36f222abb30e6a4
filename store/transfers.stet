// Reads, writes and copies files' bytes, and moves chunks from drive to drive.

part of store

// How many bytes are held in memory as they go from one drive to another.
const copy_step = 1 << 18

// Fills `into` from the extents, using whichever copy answers.
pub fn Store.read(self, extents: [Extent], edit into: [u8]) fails Problem {
  @check_up_to_date(:reading)
  var at = 0
  for extent in extents {
    is_read = @catalog.layout.chunk(extent.chunk).places.any(place => {
      start = place.start(@catalog.layout.chunk_size) + extent.offset
      @health.read(place.drive, start, edit into[at..at + extent.size])
    })

    if not is_read { fail :drive_missing }
    at += extent.size
  }
}

// Writes to every copy of a grant's space, from `offset` on. Only a drive that's written off may be
// left out, so the files on any other are still right if it comes back.
pub fn Store.write(edit self, grant: Grant, offset: Size, contents: [u8]) fails Problem {
  var at = 0
  for extent in grant.space.slice(offset, contents.size) {
    places = grant.new_chunks.get(extent.chunk) else @catalog.layout.chunk(extent.chunk).places
    for place in places.list() {
      if @catalog.layout.is_written_off(place.drive) { continue }
      @write_at(place, extent.offset, contents[at..at + extent.size])
    }

    at += extent.size
  }
}

fn Store.write_at(edit self, place: Place, offset: Size, contents: [u8]) fails Problem {
  start = place.start(@catalog.layout.chunk_size) + offset
  if not @health.write(place.drive, start, contents) { fail :drive_missing }
}

// Fills a grant's space with the bytes of the extents.
pub fn Store.copy_to(edit self, grant: Grant, extents: [Extent]) fails Problem {
  source = Space.new(extents)
  var buffer = copy_buffer(source.size)
  in_pieces(0, source.size, edit buffer, (offset, edit piece) => {
    @read(source.slice(offset, piece.size), edit piece)
    @write(grant, offset, piece)
  })
}

// Copies just the bytes of a chunk that are in use, and returns how many those are.
fn Store.copy_chunk(edit self, id: ChunkId, to: Place) -> Size fails Problem {
  (chunk, chunk_size) = (@catalog.layout.chunk(id), @catalog.layout.chunk_size)
  var buffer = copy_buffer(chunk.used)
  for part in @catalog.layout.holes(chunk.places.copies()).used_parts(id, chunk_size) {
    in_pieces(part.offset, part.end(), edit buffer, (offset, edit piece) => {
      @read([Extent { chunk: id, offset, size: piece.size }], edit piece)
      @write_at(to, offset, piece)
    })
  }

  chunk.used
}

fn copy_buffer(total: Size) -> List<u8> { List.filled(min(total, copy_step), u8(0)) }

// Cuts the bytes from `start` to `end` into steps. `copy_piece` is given each one's offset, and as
// much of the buffer as it needs.
fn in_pieces(
  start: Size,
  end: Size,
  edit buffer: [u8],
  copy_piece: fn(Size, edit [u8]) fails Problem,
) fails Problem {
  for offset in start..end by copy_step {
    copy_piece(offset, edit buffer[..min(copy_step, end - offset)])
  }
}

// Makes the moves in order, and returns how many bytes of files it copied. It stops if a drive is
// missing, other than those that are written off or `going_away`.
pub fn Store.make_moves(edit self, moves: [Move], going_away: [DriveId] = []) -> Size
    fails Problem {
  var copied = 0
  var batch = List<Change>(), sources = Set<DriveId>(), next_slots = Map<DriveId, Size>()
  for number, move in moves {
    @check_no_new_loss(going_away)
    to = @catalog.layout.next_vacant(move.to, edit next_slots.get_or_insert(move.to, 0))
    batch.push(:moved(move.chunk, move.from, to))
    if not @catalog.layout.is_journal(move.chunk) { copied += @copy_chunk(move.chunk, to) }

    // The journal moves by writing a snapshot, so a run of its moves shares one. The run ends if
    // the next move may need a slot that it frees.
    sources.add(move.from)
    is_in_run = @catalog.layout.is_journal(move.chunk)
      and moves.get(number + 1) is some(next)
      and @catalog.layout.is_journal(next.chunk)
      and not sources.has(next.to)
    if is_in_run { continue }
    @commit(replace(edit batch, []))
    sources.clear()
    next_slots.clear()
  }

  copied
}
