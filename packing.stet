// Frees whole chunks, by moving the bytes of the sparsest ones into the holes of the others.

import ./catalog { Catalog, Change }
import ./drives { DriveId }
import ./holes { ChunkId, Extent, Holes }
import ./layout { ChunkSize, Copies, Layout }
import ./placement
import ./planner
import ./room { Grant }
import ./space { Space }
import ./tree { Tree }

// How many chunks to give up, of the journal's and of the files' with one copy and with two.
pub data Savings { journal: Size = 0, singles: Size = 0, pairs: Size = 0 }

// Copying `sources` to the grant's space, and committing the batch, frees the chunks.
pub data Packing { sources: List<Extent>, grant: Grant, batch: List<Change> }

pub fn most_savings(catalog: Catalog) -> Savings {
  Savings {
    journal: max(catalog.layout.journal.size - room.journal_needed(catalog), 0),
    singles: catalog.layout.holes(:one).total / catalog.layout.chunk_size,
    pairs: catalog.layout.holes(:two).total / catalog.layout.chunk_size,
  }
}

// The least that has to be saved for the other drives to hold everything. It's none if they can't,
// however tightly it's packed.
pub fn savings_to_leave(catalog: Catalog, leaving: [DriveId]) -> Savings? {
  // If it asks for nothing, then the planner is sure to find a plan.
  claim (result == Savings {}) == planner.others_can_hold(catalog.layout, leaving)

  slots: List<Size> =
    catalog.layout.members.map((drive, member) => if leaving.has(drive) { 0 } else { member.slots })
  pairs = catalog.layout.chunks.count((_, chunk) => chunk.places is :two(_))
  least_savings(slots, pairs, catalog.layout.chunks.size - pairs, most_savings(catalog))
}

// `pairs` includes the journal's chunks, which are given up first since that copies nothing.
fn least_savings(slots: [Size], pairs: Size, singles: Size, most: Savings) -> Savings? {
  require most.journal + most.pairs <= pairs, most.singles <= singles

  claim (result is not none)
    == placement.can_hold(slots, pairs - most.journal - most.pairs, singles - most.singles)
  claim if result is some(saved) {
    saved.journal <= most.journal
      and saved.pairs <= most.pairs
      and saved.singles <= most.singles
      and placement.can_hold(slots, pairs - saved.journal - saved.pairs, singles - saved.singles)
  }

  claim if placement.can_hold(slots, pairs, singles) { result == Savings {} }

  if not placement.can_hold(slots, pairs - most.journal - most.pairs, singles - most.singles) {
    return none
  }

  // A pair is only packed if the journal and the singles can't make up the shortfall.
  short = 2 * pairs + singles - slots.sum()
  unpaired = pairs - placement.pair_room(slots)
  journal = min(max(max(unpaired, short.ceil_div(2)), 0), most.journal)
  packed = max(max(unpaired, (short - most.singles).ceil_div(2)) - journal, 0)
  Savings { journal, pairs: packed, singles: max(short - 2 * (journal + packed), 0) }
}

// A chunk is degraded if it has a copy on a drive that's written off. Bytes never go to a chunk in
// a worse condition than their own, or they'd have one copy until the repair was finished.
type Condition = sound | degraded

fn Condition.is_worse_than(self, other: Condition) -> Bool { Int(self) > Int(other) }

// A chunk that may be emptied, at a cost of writing so many bytes, or else take others' bytes.
data Candidate { id: ChunkId, condition: Condition, used: Size, cost: Int }

// Plans to free `count` chunks of files with so many copies. `most_savings` has to allow that many.
pub fn plan(catalog: Catalog, copies: Copies, count: Size, leaving: [DriveId]) -> Packing {
  layout = catalog.layout
  candidates = cheapest_first(layout, copies, leaving)
  victims = choose_victims(candidates, count, layout.chunk_size)
  var transfers =
    find_spaces(layout.holes(copies), candidates, victims).map(space => Transfer { space })
  batch = repoint_files(catalog.tree, victims, edit transfers)
  Packing {
    sources: transfers.flat_map(transfer => transfer.sources),
    grant: Grant { space: Space.new(transfers.flat_map(transfer => transfer.space.extents)) },
    batch,
  }
}

fn cheapest_first(layout: Layout, copies: Copies, leaving: [DriveId]) -> List<Candidate> {
  var candidates = List<Candidate>()
  for id, chunk in layout.chunks {
    if chunk.role == :journal or chunk.places.copies() != copies { continue }
    places = chunk.places.list()
    is_degraded = places.any(place => layout.is_written_off(place.drive))
    candidates.push(Candidate {
      id,
      condition: if is_degraded { :degraded } else { :sound },
      used: chunk.used,
      // A copy on a drive that's leaving would have been written again anyway.
      cost: chunk.used * places.count(place => not leaving.has(place.drive)),
    })
  }

  candidates.sort_by(candidate => (candidate.cost, candidate.id))
  candidates
}

// The first `count` candidates, but no more sound ones than the sound ones' holes add up to. There
// are always enough degraded ones for the rest, since each of those has less than a chunk of holes.
fn choose_victims(candidates: [Candidate], count: Size, chunk_size: ChunkSize) -> List<Candidate> {
  var sound_holes =
    candidates.sum(chunk => if chunk.condition == :sound { chunk_size - chunk.used } else { 0 })
  var victims = List<Candidate>()
  for candidate in candidates {
    if candidate.condition == :sound {
      if sound_holes < chunk_size { continue }
      sound_holes -= chunk_size
    }

    victims.push(candidate)
  }

  copy victims[..count]
}

// Finds space in the other chunks' holes for the victims' bytes. There's one for each Condition.
fn find_spaces(take holes: Holes, candidates: [Candidate], victims: [Candidate]) -> List<Space> {
  var spaces = List<Space>()
  for condition in Condition.all {
    if spaces.last() is some(taken) {
      for extent in taken.extents { _ = holes.fill(extent) }
    }

    worse = candidates.filter(chunk => chunk.condition.is_worse_than(condition))
    size = victims.sum(chunk => if chunk.condition == condition { chunk.used } else { 0 })
    extents = holes.choose(size, Set.of((victims + worse).map(chunk => chunk.id)))
      else panic("the other chunks' holes are as large as what's moved to them")
    spaces.push(Space.new(extents))
  }

  spaces
}

// The changes that point the files away from the victims. Each extent that has to move is added to
// the transfer for its chunk's Condition.
fn repoint_files(tree: Tree, victims: [Candidate], edit transfers: [Transfer]) -> List<Change> {
  conditions = Map.of(victims, victim => (victim.id, victim.condition))
  var batch = List<Change>()
  for id, node in tree.nodes {
    :file(file) = node.body else continue
    if not file.extents().any(extent => conditions.has(extent.chunk)) { continue }
    var packed = List<Extent>()
    for extent in file.extents() {
      match conditions.get(extent.chunk) {
        some(condition) => packed.append(transfers[Int(condition)].add(extent))
        none => packed.push(extent)
      }
    }

    batch.push(:replaced(id, :stored(packed)))
  }

  batch
}

// Extents whose bytes are to fill a space, in order.
type Transfer { space: Space, sources: List<Extent> = [], filled: Size = 0 }

// Returns where the source's bytes will be.
fn Transfer.add(edit self, source: Extent) -> List<Extent> {
  target = @space.slice(@filled, source.size)
  @sources.push(source)
  @filled += source.size
  target
}
