// Plans the fewest moves that empty the drives that are leaving, and that leave the most room for
// two copies.

import ./drives { DriveId }
import ./holes { ChunkId }
import ./layout { Layout, Pair, Places }
import ./placement

// The moves have to be made in order, since one may need the slot that an earlier one freed. No
// chunk is moved twice.
pub data Move { chunk: ChunkId, from: DriveId, to: DriveId }

data Item { chunk: ChunkId, places: Places, cost: Size }

type Planner {
  layout: read Layout,
  leaving: [DriveId],
  // Each member's free slots after the moves. A drive that's leaving counts as full.
  free: List<Size>,
  // The chunks that still have a copy on a drive that's leaving, with the next to move last.
  pending: List<Item>,
  // The chunks that needn't move, with the cheapest last.
  settled: List<Item>,
  moves: List<Move> = [],
}

// What could give up its slot by going to the one drive with room to spare, with the cheapest last.
type Spare {
  target: DriveId,
  // Positions in the plan. Sending a chunk that's moving anyway somewhere else costs nothing.
  moves: List<Size>,
}

// Returns none if the other drives can't hold the chunks in any arrangement, or if both copies of
// one are leaving.
pub fn plan(layout: Layout, leaving: [DriveId]) -> List<Move>? {
  var planner = try Planner.new(layout, leaving)
  while planner.pending.last() is some(item) and planner.emptiest_without(item.places) is some(to) {
    planner.evacuate(to)
  }

  // If a chunk is left over, only the drive with its other copy can have room.
  emptiest = placement.emptiest(planner.free) else {
    return if planner.pending.is_empty() { planner.moves } else { none }
  }

  target = layout.members.key_at(emptiest)
  var spare = planner.list_spare(target)
  while planner.pending.last() is some(item) {
    if planner.free[emptiest] == 0 { return none }
    to = if item.places.is_on(target) { try planner.make_way(edit spare) } else { target }
    planner.evacuate(to)
  }

  while placement.underused(planner.free) == emptiest
    and planner.make_way(edit spare) is not none {}
  planner.moves
}

fn Planner.new(layout: Layout, leaving: [DriveId]) -> Planner? {
  var items = layout.chunks.map((id, chunk) => Item {
    chunk: id,
    places: chunk.places,
    // Moving the journal takes a new snapshot, so it's the last choice.
    cost: if chunk.role == :journal { layout.chunk_size + 1 } else { chunk.used },
  })

  if items.any(item => copies_leaving(item.places, leaving) > 1) { return none }

  // In a repair, this has the directories made safe first.
  items.sort_by_int(item => -item.cost)
  var pending = items.filter(item => copies_leaving(item.places, leaving) > 0)
  pending.reverse()
  Planner {
    layout,
    leaving,
    free: layout.members.map((drive, member) => if leaving.has(drive) { 0 } else { member.free }),
    pending,
    settled: items.filter(item => copies_leaving(item.places, leaving) == 0),
  }
}

fn copies_leaving(places: Places, leaving: [DriveId]) -> Size {
  match places {
    :one(place) => Int(leaving.has(place.drive))
    :two(pair) => Int(leaving.has(pair.first.drive)) + Int(leaving.has(pair.second.drive))
  }
}

fn position(layout: Layout, drive: DriveId) -> Size {
  layout.members.position(drive) else panic("chunks are only on members")
}

// The emptiest drive that has room for a pending chunk, and doesn't have its other copy.
fn Planner.emptiest_without(self, places: Places) -> DriveId? {
  twin: Size? = match places {
    :one(_) => none
    :two(pair) if @leaving.has(pair.first.drive) => position(@layout, pair.second.drive)
    :two(pair) => position(@layout, pair.first.drive)
  }

  @layout.members.key_at(try placement.emptiest(@free, except: twin))
}

// Moves the next pending chunk off the drive that's leaving.
fn Planner.evacuate(edit self, to: DriveId) {
  item = @pending.pop() else panic("a chunk is pending")
  from = match item.places {
    :one(place) => place.drive
    :two(pair) => if @leaving.has(pair.first.drive) { pair.first.drive } else { pair.second.drive }
  }

  @free[position(@layout, to)] -= 1
  @moves.push(Move { chunk: item.chunk, from, to })
}

fn Planner.list_spare(edit self, target: DriveId) -> Spare {
  @settled.retain(item => not item.places.is_on(target))
  var moves = List<Size>()
  for number, move in @moves {
    if move.to != target and not @layout.chunk(move.chunk).places.is_on(target) {
      moves.push(number)
    }
  }

  Spare { target, moves }
}

// Sends the cheapest chunk that can go there to the spare drive, and returns the drive that has a
// slot free as a result.
fn Planner.make_way(edit self, edit spare: Spare) -> DriveId? {
  if spare.moves.pop() is some(number) { return @reroute(number, spare.target) }
  if @settled.is_empty() { return none }
  @shift(spare.target)
}

fn Planner.reroute(edit self, number: Size, to: DriveId) -> DriveId {
  freed = replace(edit @moves[number].to, to)
  @free[position(@layout, freed)] += 1
  @free[position(@layout, to)] -= 1
  freed
}

// Moves the cheapest settled chunk. Of two copies, it takes the one on the fuller drive.
fn Planner.shift(edit self, to: DriveId) -> DriveId {
  item = @settled.pop() else panic("a chunk is settled")
  from = match item.places {
    :one(place) => place.drive
    :two(Pair { first, second }) => {
      is_fuller = @free[position(@layout, second.drive)] < @free[position(@layout, first.drive)]
      if is_fuller { second.drive } else { first.drive }
    }
  }

  @free[position(@layout, from)] += 1
  @free[position(@layout, to)] -= 1
  @moves.push(Move { chunk: item.chunk, from, to })
  from
}
