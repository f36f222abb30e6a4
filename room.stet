// Decides whether new data fits, and where it goes. The journal grows with the catalog, so room for
// that is counted too.

import ./catalog { Catalog, Change, chunk_weight, entry_weight, extent_weight, member_weight }
import ./holes { ChunkId, Extent }
import ./journal
import ./layout { Copies, Places }
import ./member { Identity }
import ./placement
import ./space { Space }
import ./tree

// How many holes a change to part of a file may be spread over, if a new chunk could be had.
const max_scatter = 4

// Space that has been found but isn't claimed until its changes are committed.
pub data Grant {
  claims: List<Change> = [],
  new_chunks: Map<ChunkId, Places> = Map(),
  space: Space = Space.new([]),
}

// The largest file that `find` has space for. No file is larger than the largest Size.
pub fn available(catalog: Catalog, copies: Copies) -> Size {
  if not fits(catalog, copies, 0) { return 0 }
  chunk_size = catalog.layout.chunk_size
  var most = 0, too_many = min(catalog.layout.free().sum(), Size.largest().ceil_div(chunk_size)) + 1
  while most + 1 < too_many {
    middle = (most + too_many) / 2
    if fits(catalog, copies, middle) { most = middle } else { too_many = middle }
  }

  min(catalog.layout.holes(copies).total + most * chunk_size, Size.largest())
}

// Finds `size` bytes, to be shared among so many files, and room in the journal for one new entry.
// It takes as few new chunks as it can.
pub fn find(catalog: Catalog, copies: Copies, size: Size, files: Size = 1) -> Grant? {
  lacking = max(size - catalog.layout.holes(copies).total, 0)
  find_with(catalog, copies, size, files, lacking.ceil_div(catalog.layout.chunk_size))
}

// Trades a grant that's scattered over many holes for one with another new chunk. Overwriting frees
// smaller pieces than it takes, so using only those would break a file up without end.
pub fn gather(catalog: Catalog, copies: Copies, take grant: Grant) -> Grant {
  count = grant.new_chunks.size
  if grant.space.extents.size - count <= max_scatter { return grant }

  // The last pair of slots is left for the journal to grow into.
  if not fits(catalog, :two, count + 2) { return grant }
  find_with(catalog, copies, grant.space.size, 1, count + 1) else panic("more than that fits")
}

// Fills `count` new chunks first, and then holes.
fn find_with(catalog: Catalog, copies: Copies, size: Size, files: Size, count: Size) -> Grant? {
  chunk_size = catalog.layout.chunk_size
  holes = catalog.layout.holes(copies)
  growth = journal_growth(catalog, count, files)
  var grant = Grant {}, extents = List<Extent>(), left = size
  if growth + count > 0 {
    wanted = List.filled(growth, Copies.two) + List.filled(count, copies)
    for number, places in try catalog.layout.choose_places(wanted) {
      id = catalog.layout.next_chunk + number
      grant.claims.push(:claimed(id, if number < growth { :journal } else { :files }, places))
      if number < growth { continue }
      grant.new_chunks[id] = places
      extents.push(Extent { chunk: id, offset: 0, size: min(left, chunk_size) })
      left -= min(left, chunk_size)
    }
  }

  extents.append(holes.choose(left) else panic("the new chunks make up what the holes lack"))
  grant.space = Space.new(extents)
  grant
}

// The changes that add a drive, if the journal can take them. It grows if `may_grow` and there's
// space. Otherwise the half that's kept for batches will do, so even a full pool can take a drive.
pub fn find_for_drive(
  catalog: Catalog,
  newcomer: Identity,
  slots: Size,
  may_grow: Bool,
) -> List<Change>? {
  joined: List<Change> = [Change.new_member(newcomer, slots)]
  if may_grow and find(catalog, :two, 0) is some(grant) { return grant.claims + joined }
  capacity = catalog.layout.journal.size * journal.capacity(catalog.layout.chunk_size)
  if catalog.weight() + member_weight <= capacity { joined } else { none }
}

fn fits(catalog: Catalog, copies: Copies, new_chunks: Size) -> Bool {
  growth = journal_growth(catalog, new_chunks, 1)
  match copies {
    :one => placement.can_hold(catalog.layout.free(), growth, new_chunks)
    :two => placement.can_hold(catalog.layout.free(), growth + new_chunks, 0)
  }
}

fn journal_growth(catalog: Catalog, new_chunks: Size, files: Size) -> Size {
  max(journal_needed(catalog, new_chunks, files) - catalog.layout.journal.size, 0)
}

// How many chunks the journal needs if an entry is added, and so many chunks and files are filled.
// A snapshot is kept to half of them. The rest is for batches, so that snapshots are rare.
pub fn journal_needed(catalog: Catalog, new_chunks: Size = 0, files: Size = 1) -> Size {
  added = entry_weight
    + tree.max_name_size
    + files * extent_weight
    + new_chunks * (chunk_weight + extent_weight)
  weight = catalog.weight() - catalog.layout.journal.size * chunk_weight + added
  weight.ceil_div(journal.capacity(catalog.layout.chunk_size) / 2 - chunk_weight)
}
