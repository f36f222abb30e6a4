// Frees whole chunks, by moving the bytes of the sparsest ones into the holes of the others.

import ./catalog { Catalog, Change }
import ./drives { DriveId }
import ./holes { ChunkId, Extent }
import ./layout { Copies }
import ./placement
import ./planner
import ./room { Grant }
import ./tree { File }

// How many chunks to give up, of the journal's and of the files' with one copy and with two.
pub data Savings { journal: Size = 0, singles: Size = 0, pairs: Size = 0 }

// Copying `sources` to the grant's space, and committing the batch, frees the chunks.
pub data Packing { sources: List<Extent>, grant: Grant, batch: List<Change> }

pub fn most_savings(catalog: Catalog) -> Savings {
  Savings {
    journal: max(catalog.layout.journal.size - room.journal_needed(catalog), 0),
    singles: catalog.layout.holes(:one).total / catalog.layout.chunk_size,
    pairs: catalog.layout.holes(:two).total / catalog.layout.chunk_size,
  }
}

// The least that has to be saved for the other drives to hold everything. It's none if they can't,
// however tightly it's packed.
pub fn savings_to_leave(catalog: Catalog, leaving: [DriveId]) -> Savings? {
  // If it asks for nothing, then the planner is sure to find a plan.
  claim (result == Savings {}) == planner.others_can_hold(catalog.layout, leaving)

  slots: List<Size> =
    catalog.layout.members.map((drive, member) => if leaving.has(drive) { 0 } else { member.slots })
  pairs = catalog.layout.chunks.count((_, chunk) => chunk.places is :two(_))
  least_savings(slots, pairs, catalog.layout.chunks.size - pairs, most_savings(catalog))
}

// `pairs` includes the journal's chunks, which are given up first since that copies nothing.
fn least_savings(slots: [Size], pairs: Size, singles: Size, most: Savings) -> Savings? {
  require most.journal + most.pairs <= pairs, most.singles <= singles

  claim (result is not none)
    == placement.can_hold(slots, pairs - most.journal - most.pairs, singles - most.singles)
  claim if result is some(saved) {
    saved.journal <= most.journal
      and saved.pairs <= most.pairs
      and saved.singles <= most.singles
      and placement.can_hold(slots, pairs - saved.journal - saved.pairs, singles - saved.singles)
  }

  claim if placement.can_hold(slots, pairs, singles) { result == Savings {} }

  if not placement.can_hold(slots, pairs - most.journal - most.pairs, singles - most.singles) {
    return none
  }

  // A pair is only packed if the journal and the singles can't make up the shortfall.
  short = 2 * pairs + singles - slots.sum()
  unpaired = pairs - placement.pair_room(slots)
  journal = min(max(max(unpaired, short.ceil_div(2)), 0), most.journal)
  packed = max(max(unpaired, (short - most.singles).ceil_div(2)) - journal, 0)
  Savings { journal, pairs: packed, singles: max(short - 2 * (journal + packed), 0) }
}

// Plans to free `count` chunks of files with so many copies. `most_savings` has to allow that many.
pub fn plan(catalog: Catalog, copies: Copies, count: Size, leaving: [DriveId]) -> Packing {
  victims = cheapest_chunks(catalog, copies, count, leaving)
  size = victims.keys().sum(id => catalog.layout.chunk(id).used)
  extents = catalog.layout.holes(copies).choose(size, victims)
    else panic("the other chunks' holes are as large as what's moved")
  space = File.new(:stored(extents))

  var sources = List<Extent>(), batch = List<Change>(), offset = 0
  for id, node in catalog.tree.nodes {
    :file(file) = node.body else continue
    if not file.extents.any(extent => victims.has(extent.chunk)) { continue }
    var packed = List<Extent>()
    for extent in file.extents {
      if victims.has(extent.chunk) {
        sources.push(extent)
        packed.append(space.slice(offset, extent.size))
        offset += extent.size
      } else {
        packed.push(extent)
      }
    }

    batch.push(:replaced(id, :stored(packed)))
  }

  Packing { sources, grant: Grant { space }, batch }
}

fn cheapest_chunks(
  catalog: Catalog,
  copies: Copies,
  count: Size,
  leaving: [DriveId],
) -> Set<ChunkId> {
  var costs = List<(Int, ChunkId)>()
  for id, chunk in catalog.layout.chunks {
    if chunk.role == :journal or chunk.places.copies() != copies { continue }

    // A copy on a drive that's leaving would have been written again anyway.
    staying = chunk.places.list().count(place => not leaving.has(place.drive))
    costs.push((chunk.used * staying, id))
  }

  costs.sort()
  Set.of(costs[..count].map(((_, id)) => id))
}
