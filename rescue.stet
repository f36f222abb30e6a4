// Plans how the journal gets off the missing drives, while every file's chunks stay where they are.

import ./catalog { Catalog }
import ./drives { DriveId }
import ./layout { Layout, Pair }
import ./packing
import ./placement
import ./planner { Move }

// The journal gives up its last `trimmed` chunks, and then the moves are made.
pub data Rescue { trimmed: Size, moves: List<Move> }

// It's none if the other drives can't hold the journal beside their files, even without its spare
// chunks. Each of its chunks has to have a copy left.
pub fn plan(catalog: Catalog, missing: [DriveId]) -> Rescue? {
  layout = catalog.layout
  var alone = journal_alone(layout)
  slots: List<Size> =
    alone.members.map((drive, member) => if missing.has(drive) { 0 } else { member.slots })
  trimmed = max(layout.journal.size - placement.pair_room(slots), 0)
  if trimmed > packing.most_savings(catalog).journal { return none }
  alone.trim_journal(trimmed) catch _ { panic("the journal always needs a chunk") }
  var moves = planner.plan(alone, missing) else panic("what's kept of the journal fits")

  // The moves after the last that leaves a missing drive would only rebalance.
  while moves.last() is some(move) and not missing.has(move.from) { _ = moves.pop() }
  Rescue { trimmed, moves }
}

// The layout as it would be if the files' chunks, and their slots, didn't exist.
fn journal_alone(layout: Layout) -> Layout {
  var alone = Layout.new(layout.chunk_size), next_slots = Map<DriveId, Size>()
  for drive, member in layout.members {
    slots = member.free + layout.journal.count(id => layout.chunk(id).places.is_on(drive))
    alone.join(drive, slots) catch _ { panic("each member is listed once") }
  }

  for id in layout.journal {
    places = layout.chunk(id).places.list().map(place => {
      alone.next_vacant(place.drive, edit next_slots.get_or_insert(place.drive, 0))
    })

    alone.claim_chunk(id, :journal, :two(Pair { first: places[0], second: places[1] })) catch _ {
      panic("the slots were found to be free")
    }
  }

  alone
}
