// Extents laid end to end, so that they can be addressed as one run of bytes.

import ./holes { Extent }

pub type Space {
  // Neighbors that touch are merged.
  pub readonly extents: List<Extent> = [],
  // Where each extent ends in the space.
  ends: List<Size> = [],
  pub readonly size: Size = 0,
}

pub fn Space.new(extents: [Extent]) -> Space {
  var space = Space {}
  space.extend(extents)
  space
}

// The extents that hold `size` bytes from `offset` on.
pub fn Space.slice(self, offset: Size, size: Size) -> List<Extent> {
  require offset + size <= @size

  var parts = List<Extent>(), at = offset, index = @ends.partition_point(end => end <= offset)
  while at < offset + size {
    extent = @extents[index]
    rest = @ends[index] - at
    part_size = min(rest, offset + size - at)
    parts.push(Extent { ..extent, offset: extent.end() - rest, size: part_size })
    at += part_size
    index += 1
  }

  parts
}

pub fn Space.extend(edit self, extents: [Extent]) {
  for extent in extents {
    @size += extent.size
    if edit @extents.last() is some(last)
        and last.chunk == extent.chunk
        and last.end() == extent.offset {
      last.size += extent.size
      @ends[@ends.size - 1] = @size
    } else {
      @extents.push(extent)
      @ends.push(@size)
    }
  }
}

// Puts the extents in place of the bytes from `offset` on, and returns those that held them.
pub fn Space.overwrite(edit self, offset: Size, extents: [Extent]) -> List<Extent> {
  require offset <= @size

  end = min(offset + extents.sum(extent => extent.size), @size)
  freed = @slice(offset, end - offset)

  // The extents that have the byte before and the byte after are made again, so that the new ones
  // can merge with them.
  first = @ends.partition_point(at => at < offset)
  past = min(@ends.partition_point(at => at <= end) + 1, @ends.size)
  (from, to) = (@start_of(first), @start_of(past))
  var middle = Space { size: from }
  middle.extend(@slice(from, offset - from))
  middle.extend(extents)
  middle.extend(@slice(end, to - end))

  @size = max(@size, middle.size)
  @extents.replace_range(first, past, take middle.extents)
  @ends.replace_range(first, past, take middle.ends)
  freed
}

// Where an extent begins in the space. One past the last begins at the space's end.
fn Space.start_of(self, index: Size) -> Size {
  if index == 0 { 0 } else { @ends[index - 1] }
}
