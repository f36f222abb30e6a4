// The unused bytes inside chunks that have been claimed.

import sorted { SortedMap, SortedSet }

pub type ChunkId = Size

// A run of bytes in one chunk. Files point at chunks and not at drives, so a chunk can move without
// any change to its files.
pub data Extent { chunk: ChunkId, offset: Size, size: Size }

pub fn Extent.end(self) -> Int { @offset + @size }

// Holes never touch each other, since neighbors are merged.
pub type Holes {
  // From a hole's chunk and offset to its size.
  by_place: SortedMap<(ChunkId, Size), Size> = SortedMap.new(),
  // The holes that are on offer, as their size, chunk and offset, and their total size.
  by_size: SortedSet<(Size, ChunkId, Size)> = SortedSet.new(),
  pub readonly total: Size = 0,
  // The chunks whose holes aren't on offer.
  withheld: Set<ChunkId> = Set(),
}

pub fn Holes.new() -> Holes { Holes {} }

pub fn Holes.count(self) -> Size { @by_place.size }

// Takes a chunk's holes off offer, along with any that it comes to have, or puts them back.
pub fn Holes.set_withheld(edit self, chunk: ChunkId, is_withheld: Bool) {
  if @withheld.has(chunk) == is_withheld { return }
  holes = @in_chunk(chunk)
  for hole in holes { @unlist(hole) }
  if is_withheld { @withheld.add(chunk) } else { _ = @withheld.swap_remove(chunk) }
  for hole in holes { @list(hole) }
}

// Frees bytes that were in use.
pub fn Holes.add(edit self, freed: Extent) {
  var hole = freed
  if @last_from(freed.chunk, freed.offset) is some(before) and before.end() == freed.offset {
    @unlist(before)
    hole = Extent { ..before, size: before.size + freed.size }
  }

  if @by_place.get((freed.chunk, Size(freed.end()))) is some(size) {
    hole.size += size
    @unlist(Extent { chunk: freed.chunk, offset: freed.end(), size })
  }

  @list(hole)
}

// Puts bytes to use. Returns false, and changes nothing, unless all of them were free.
pub fn Holes.fill(edit self, wanted: Extent) -> Bool {
  hole = @last_from(wanted.chunk, wanted.offset) else return false
  if wanted.size == 0 or wanted.size > hole.end() - wanted.offset { return false }
  @unlist(hole)
  @list(Extent { ..hole, size: wanted.offset - hole.offset })
  @list(Extent { ..hole, offset: wanted.end(), size: hole.end() - wanted.end() })
  true
}

// Finds `size` bytes outside the chunks in `avoided`, without filling them. It uses as few holes as
// possible, and the last is the tightest that will do.
pub fn Holes.choose(self, size: Size, avoided: Set<ChunkId> = Set()) -> List<Extent>? {
  var chosen = List<Extent>(), left = size
  if size == 0 { return chosen }
  for (hole_size, chunk, offset) in @by_size.iter().descending() {
    if avoided.has(chunk) { continue }
    if hole_size >= left {
      // This hole would do, so the tightest is no larger, and isn't one of those already chosen.
      (_, tight_chunk, tight_offset) = @by_size.iter()
          .at_least((left, 0, 0))
          .first_where(hole => not avoided.has(hole.1))
        else panic("a hole was just seen to fit")
      chosen.push(Extent { chunk: tight_chunk, offset: tight_offset, size: left })
      return chosen
    }

    chosen.push(Extent { chunk, offset, size: hole_size })
    left -= hole_size
  }

  none
}

// The parts of a chunk that aren't holes, in order.
pub fn Holes.used_parts(self, chunk: ChunkId, chunk_size: Size) -> List<Extent> {
  var parts = List<Extent>(), at = 0
  for hole in @in_chunk(chunk) {
    if hole.offset > at {
      parts.push(Extent { chunk, offset: at, size: hole.offset - at })
    }

    at = hole.end()
  }

  if at < chunk_size {
    parts.push(Extent { chunk, offset: at, size: chunk_size - at })
  }

  parts
}

// A chunk's holes, in order.
fn Holes.in_chunk(self, chunk: ChunkId) -> List<Extent> {
  @by_place.iter()
    .at_least((chunk, 0))
    .at_most((chunk, Size.largest()))
    .map(((_, offset), size) => Extent { chunk, offset, size })
}

// The chunk's last hole that starts at or before `offset`.
fn Holes.last_from(self, chunk: ChunkId, offset: Size) -> Extent? {
  entry = try @by_place.iter().at_most((chunk, offset)).descending().first()
  if entry.key.0 == chunk { Extent { chunk, offset: entry.key.1, size: entry.value } } else { none }
}

fn Holes.list(edit self, hole: Extent) {
  if hole.size == 0 { return }
  _ = @by_place.put((hole.chunk, hole.offset), hole.size)
  if @withheld.has(hole.chunk) { return }
  _ = @by_size.add((hole.size, hole.chunk, hole.offset))
  @total += hole.size
}

fn Holes.unlist(edit self, hole: Extent) {
  _ = @by_place.remove((hole.chunk, hole.offset))
  if @withheld.has(hole.chunk) { return }
  _ = @by_size.remove((hole.size, hole.chunk, hole.offset))
  @total -= hole.size
}
