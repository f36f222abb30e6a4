// Frees whole chunks, by moving the bytes of the sparsest ones into the holes of the others.

import ./catalog { Catalog, Change }
import ./drives { DriveId }
import ./holes { ChunkId, Extent }
import ./layout { Copies, Layout }
import ./placement
import ./planner
import ./room { Grant }
import ./space { Space }

// How many chunks to give up, of the journal's and of the files' with one copy and with two.
pub data Savings { journal: Size = 0, singles: Size = 0, pairs: Size = 0 }

// Copying `sources` to the grant's space, and committing the batch, frees the chunks.
pub data Packing { sources: List<Extent>, grant: Grant, batch: List<Change> }

pub fn most_savings(catalog: Catalog) -> Savings {
  Savings {
    journal: max(catalog.layout.journal.size - room.journal_needed(catalog), 0),
    singles: catalog.layout.holes(:one).total / catalog.layout.chunk_size,
    pairs: catalog.layout.holes(:two).total / catalog.layout.chunk_size,
  }
}

// The least that has to be saved for the other drives to hold everything. It's none if they can't,
// however tightly it's packed.
pub fn savings_to_leave(catalog: Catalog, leaving: [DriveId]) -> Savings? {
  // If it asks for nothing, then the planner is sure to find a plan.
  claim (result == Savings {}) == planner.others_can_hold(catalog.layout, leaving)

  slots: List<Size> =
    catalog.layout.members.map((drive, member) => if leaving.has(drive) { 0 } else { member.slots })
  pairs = catalog.layout.chunks.count((_, chunk) => chunk.places is :two(_))
  least_savings(slots, pairs, catalog.layout.chunks.size - pairs, most_savings(catalog))
}

// `pairs` includes the journal's chunks, which are given up first since that copies nothing.
fn least_savings(slots: [Size], pairs: Size, singles: Size, most: Savings) -> Savings? {
  require most.journal + most.pairs <= pairs, most.singles <= singles

  claim (result is not none)
    == placement.can_hold(slots, pairs - most.journal - most.pairs, singles - most.singles)
  claim if result is some(saved) {
    saved.journal <= most.journal
      and saved.pairs <= most.pairs
      and saved.singles <= most.singles
      and placement.can_hold(slots, pairs - saved.journal - saved.pairs, singles - saved.singles)
  }

  claim if placement.can_hold(slots, pairs, singles) { result == Savings {} }

  if not placement.can_hold(slots, pairs - most.journal - most.pairs, singles - most.singles) {
    return none
  }

  // A pair is only packed if the journal and the singles can't make up the shortfall.
  short = 2 * pairs + singles - slots.sum()
  unpaired = pairs - placement.pair_room(slots)
  journal = min(max(max(unpaired, short.ceil_div(2)), 0), most.journal)
  packed = max(max(unpaired, (short - most.singles).ceil_div(2)) - journal, 0)
  Savings { journal, pairs: packed, singles: max(short - 2 * (journal + packed), 0) }
}

// Plans to free `count` chunks of files with so many copies. `most_savings` has to allow that many.
//
// A chunk is degraded if it has a copy on a drive that's written off, and is otherwise sound. A
// sound chunk's bytes only go to sound ones, or they'd have one copy until the repair was finished.
pub fn plan(catalog: Catalog, copies: Copies, count: Size, leaving: [DriveId]) -> Packing {
  layout = catalog.layout
  degraded = Set.of(layout.chunks.filter_map((id, chunk) => {
    if chunk.places.list().any(place => layout.is_written_off(place.drive)) { id } else { none }
  }))

  victims = cheapest_chunks(layout, copies, count, leaving, degraded)
  sound_size = used_in(layout, victims.difference(degraded))
  var holes = copy layout.holes(copies)
  for_sound = holes.choose(sound_size, victims.union(degraded))
    else panic("the other sound chunks' holes are as large as what's moved to them")
  for extent in for_sound { _ = holes.fill(extent) }
  for_degraded = holes.choose(used_in(layout, victims) - sound_size, victims)
    else panic("the other chunks' holes are as large as what's moved")
  space = Space.new(for_sound + for_degraded)

  var from_sound = Share { next: 0 }, from_degraded = Share { next: sound_size }
  var batch = List<Change>()
  for id, node in catalog.tree.nodes {
    :file(file) = node.body else continue
    if not file.extents().any(extent => victims.has(extent.chunk)) { continue }
    var packed = List<Extent>()
    for extent in file.extents() {
      if victims.has(extent.chunk) {
        edit share = if degraded.has(extent.chunk) { from_degraded } else { from_sound }
        share.sources.push(extent)
        packed.append(space.slice(share.next, extent.size))
        share.next += extent.size
      } else {
        packed.push(extent)
      }
    }

    batch.push(:replaced(id, :stored(packed)))
  }

  Packing { sources: from_sound.sources + from_degraded.sources, grant: Grant { space }, batch }
}

// The bytes that are bound for one stretch of a packing's space, and where in it the next go.
data Share { sources: List<Extent> = [], next: Size }

fn used_in(layout: Layout, chunks: Set<ChunkId>) -> Size {
  chunks.keys().sum(id => layout.chunk(id).used)
}

// It takes no more sound chunks than the sound ones' holes add up to. There are always enough
// degraded ones for the rest, since each of those has less than a chunk of holes.
fn cheapest_chunks(
  layout: Layout,
  copies: Copies,
  count: Size,
  leaving: [DriveId],
  degraded: Set<ChunkId>,
) -> Set<ChunkId> {
  var costs = List<(Int, ChunkId)>(), sound_costs = List<(Int, ChunkId)>(), sound_holes = 0
  for id, chunk in layout.chunks {
    if chunk.role == :journal or chunk.places.copies() != copies { continue }

    // A copy on a drive that's leaving would have been written again anyway.
    cost = chunk.used * chunk.places.list().count(place => not leaving.has(place.drive))
    if degraded.has(id) {
      costs.push((cost, id))
    } else {
      sound_costs.push((cost, id))
      sound_holes += layout.chunk_size - chunk.used
    }
  }

  sound_costs.sort()
  costs.extend(sound_costs.first_items(sound_holes / layout.chunk_size))
  costs.sort()
  Set.of(costs[..count].map(((_, id)) => id))
}
