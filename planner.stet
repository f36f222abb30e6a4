// Plans the fewest moves that empty the drives that are leaving, and that leave the most room for
// two copies.

part proofs/planner

import ./drives { DriveId }
import ./holes { ChunkId }
import ./layout { Layout, Pair, Places }
import ./placement

// The moves have to be made in order, since one may need the slot that an earlier one freed. No
// chunk is moved twice.
pub data Move { chunk: ChunkId, from: DriveId, to: DriveId }

// A drive's free slots once the moves are made.
pub spec fn free_after(layout: Layout, moves: [Move], drive: DriveId) -> Int {
  layout.free_on(drive) + moves.sum(move => gain(move, drive))
}

pub spec fn gain(move: Move, drive: DriveId) -> Int {
  Int(move.from == drive) - Int(move.to == drive)
}

// It takes a copy that exists to a drive that stays, and that doesn't have the other copy.
pub spec fn is_allowed(layout: Layout, leaving: [DriveId], move: Move) -> Bool {
  layout.chunks.get(move.chunk) is some(chunk)
    and chunk.places.is_on(move.from)
    and not chunk.places.is_on(move.to)
    and layout.members.has(move.to)
    and not leaving.has(move.to)
}

// No drive is ever given more than it has room for, at any point on the way.
pub spec fn never_overfills(layout: Layout, moves: [Move]) -> Bool {
  every done in 0..=moves.size {
    every drive: DriveId { free_after(layout, moves[..done], drive) >= 0 }
  }
}

pub spec fn is_sound(layout: Layout, leaving: [DriveId], moves: [Move]) -> Bool {
  (every move in moves { is_allowed(layout, leaving, move) })
    and never_overfills(layout, moves)
    and (every id: ChunkId { moves.count(move => move.chunk == id) <= 1 })
    and every id, chunk in layout.chunks {
      every drive in leaving {
        if chunk.places.is_on(drive) {
          any move in moves { move.chunk == id and move.from == drive }
        }
      }
    }
}

// Each member's number of slots, or 0 if it's leaving.
pub spec fn slots_left(layout: Layout, leaving: [DriveId]) -> [Size] {
  layout.members.entry_list()
    .map(entry => if leaving.has(entry.key) { 0 } else { entry.value.slots })
}

pub spec fn pair_count(layout: Layout) -> Int {
  layout.chunks.values().count(chunk => chunk.places is :two(_))
}

// Whether the drives that stay pass `can_hold` for the chunks as they are.
pub spec fn others_can_hold(layout: Layout, leaving: [DriveId]) -> Bool {
  pair_count(layout) <= placement.exact_pair_room(slots_left(layout, leaving))
    and layout.chunks.size + pair_count(layout) <= slots_left(layout, leaving).sum()
}

// Whether no chunk has both its copies on drives that are leaving.
pub spec fn keeps_a_copy(layout: Layout, leaving: [DriveId]) -> Bool {
  every _, chunk in layout.chunks { copies_leaving(chunk.places, leaving) <= 1 }
}

data Item { chunk: ChunkId, places: Places, cost: Size }

type Planner {
  layout: read Layout,
  leaving: [DriveId],
  // Each member's free slots after the moves. A drive that's leaving counts as full.
  free: List<Size>,
  // The chunks that still have a copy on a drive that's leaving, with the next to move last.
  pending: List<Item>,
  // The chunks that needn't move, with the cheapest last.
  settled: List<Item>,
  moves: List<Move> = [],
}
  claim keeps_a_copy(@layout, @leaving)
  claim counts_agree(@layout, @leaving, @moves, @free)
  claim every move in @moves { is_allowed(@layout, @leaving, move) }
  claim never_overfills(@layout, @moves)
  claim every item in @pending {
    is_item_of(@layout, item) and copies_leaving(item.places, @leaving) == 1
  }
  claim every item in @settled {
    is_item_of(@layout, item) and copies_leaving(item.places, @leaving) == 0
  }
  // A chunk is in at most one of the lists, and one that has to move is never dropped.
  claim every id: ChunkId {
    @moves.count(move => move.chunk == id)
        + @pending.count(item => item.chunk == id)
        + @settled.count(item => item.chunk == id)
      <= 1
  }
  claim every id, chunk in @layout.chunks {
    if copies_leaving(chunk.places, @leaving) > 0 {
      @moves.count(move => move.chunk == id and @leaving.has(move.from))
          + @pending.count(item => item.chunk == id)
        >= 1
    }
  }
  claim @free.sum() - @pending.size == surplus(@layout, @leaving)

// What could give up its slot by going to the one drive with room to spare, with the cheapest last.
type Spare {
  target: DriveId,
  // Positions in the plan. Sending a chunk that's moving anyway somewhere else costs nothing.
  moves: List<Size>,
}

// Returns none if the other drives can't hold the chunks in any arrangement, or if both copies of
// one are leaving.
pub fn plan(layout: Layout, leaving: [DriveId]) -> List<Move>? {
  claim if result is some(moves) { is_sound(layout, leaving, moves) }
  claim if keeps_a_copy(layout, leaving) and others_can_hold(layout, leaving) { result is not none }

  var planner = try Planner.new(layout, leaving)
  while planner.pending.last() is some(item) and planner.emptiest_without(item.places) is some(to) {
    invariant identical(planner.layout, layout) and planner.leaving == leaving
    invariant planner.is_evacuating()

    planner.evacuate(to)
  }

  // If a chunk is left over, only the drive with its other copy can have room.
  emptiest = placement.emptiest(planner.free) else return planner.finish()
  target = layout.members.key_at(emptiest)
  prove not leaving.has(target) and planner.accounts_for_slack(emptiest)
  prove planner.pending.is_empty() or planner.free.sum() == planner.free[emptiest]
  var spare = planner.list_spare(target)
  while planner.pending.last() is some(item) {
    invariant identical(planner.layout, layout) and planner.leaving == leaving
    invariant planner.has_spare(spare) and spare.target == target
    invariant planner.pending.is_empty()
      or planner.free.sum() - planner.free[emptiest] <= planner.blocked(target)
    invariant planner.pending.is_empty()
      or planner.spare_left(spare, emptiest) == slack(layout, leaving, emptiest)

    if not item.places.is_on(target) {
      if planner.free[emptiest] == 0 { return none }
      planner.evacuate(target)
    } else if planner.emptiest_without(item.places) is some(to) {
      planner.evacuate(to)
    } else {
      // Way is made for all of the journal's chunks at once, so that they move with one snapshot,
      // and later for all the others.
      is_journal = planner.is_journal(item)
      count = planner.pending.count(other => {
        other.places.is_on(target) and planner.is_journal(other) == is_journal
      })

      spec waiting = planner.pending
      for done in 0..count {
        invariant identical(planner.layout, layout) and planner.leaving == leaving
        invariant planner.has_spare(spare) and spare.target == target and planner.pending == waiting
        invariant planner.free.sum() - planner.free[emptiest] == done
        invariant planner.spare_left(spare, emptiest) == slack(layout, leaving, emptiest)

        if planner.free[emptiest] == 0 { return none }
        _ = try planner.make_way(edit spare)
      }
    }
  }

  while placement.underused(planner.free) == emptiest and planner.make_way(edit spare) is not none {
    invariant identical(planner.layout, layout) and planner.leaving == leaving
    invariant planner.has_spare(spare) and spare.target == target and planner.pending.is_empty()
  }

  planner.finish()
}

// The plan, unless some chunk has found no room.
fn Planner.finish(self) -> List<Move>? {
  claim (result is not none) == @pending.is_empty()
  claim if result is some(moves) { is_sound(@layout, @leaving, moves) }

  if not @pending.is_empty() { return none }
  prove every id, chunk in @layout.chunks {
    copies_leaving(chunk.places, @leaving) == 0
      or any move in @moves { move.chunk == id and @leaving.has(move.from) }
  }

  @moves
}

fn Planner.new(layout: Layout, leaving: [DriveId]) -> Planner? {
  claim (result is not none) == keeps_a_copy(layout, leaving)
  claim if result is some(planner) {
    identical(planner.layout, layout) and planner.leaving == leaving and planner.is_evacuating()
  }

  var items = layout.chunks.map((id, chunk) => Item {
    chunk: id,
    places: chunk.places,
    // Moving the journal takes a new snapshot, so it's the last choice.
    cost: if chunk.role == :journal { layout.chunk_size + 1 } else { chunk.used },
  })

  if items.any(item => copies_leaving(item.places, leaving) > 1) { return none }
  free: List<Size> =
    layout.members.map((drive, member) => if leaving.has(drive) { 0 } else { member.free })
  proof items_add_up(layout, leaving, items, free)
  prove every id: ChunkId {
    items.count(item => item.chunk == id) == Int(layout.chunks.has(id))
  } by {
    is_listed_once(layout.chunks, id)
  }

  (pending, settled) = split(items, leaving)
  Planner { layout, leaving, free, pending, settled }
}

// Sorts the items into the pending and the settled.
fn split(items: [Item], leaving: [DriveId]) -> (List<Item>, List<Item>) {
  claim result.0.size == items.count(item => is_pending(item, leaving))
  claim every item in result.0 { items.has(item) and is_pending(item, leaving) }
  claim every item in result.1 { items.has(item) and not is_pending(item, leaving) }
  claim every item in items { not is_pending(item, leaving) or result.0.has(item) }
  claim every id: ChunkId {
    result.0.count(item => item.chunk == id) + result.1.count(item => item.chunk == id)
      == items.count(item => item.chunk == id)
  }

  claim every drive: DriveId {
    result.1.count(item => not item.places.is_on(drive))
        - result.0.count(item => item.places.is_on(drive))
      == spare_among(items, leaving, drive)
  }

  var pending = items.filter(item => copies_leaving(item.places, leaving) > 0)
  var settled = items.filter(item => copies_leaving(item.places, leaving) == 0)

  // In a repair, this has the directories made safe first.
  pending.sort_by_int(item => -item.cost)
  pending.reverse()
  settled.sort_by_int(item => -item.cost)
  (pending, settled)
}

fn copies_leaving(places: Places, leaving: [DriveId]) -> Size {
  match places {
    :one(place) => Int(leaving.has(place.drive))
    :two(pair) => Int(leaving.has(pair.first.drive)) + Int(leaving.has(pair.second.drive))
  }
}

fn Planner.is_journal(self, item: Item) -> Bool { @layout.chunk(item.chunk).role == :journal }

fn position(layout: Layout, drive: DriveId) -> Size {
  layout.members.position(drive) else panic("chunks are only on members")
}

// The emptiest drive that has room for a pending chunk, and doesn't have its other copy.
fn Planner.emptiest_without(self, places: Places) -> DriveId? {
  proved require copies_leaving(places, @leaving) == 1
  claim if result is some(drive) {
    @has_room(drive) and not places.is_on(drive)
  } else {
    every at, slots in @free { slots == 0 or places.is_on(@layout.members.key_at(at)) }
  }

  twin: Size? = match places {
    :one(_) => none
    :two(pair) if @leaving.has(pair.first.drive) => position(@layout, pair.second.drive)
    :two(pair) => position(@layout, pair.first.drive)
  }

  @layout.members.key_at(try placement.emptiest(@free, except: twin))
}

// Moves the next pending chunk off the drive that's leaving.
fn Planner.evacuate(edit self, to: DriveId) {
  proved require @has_room(to) and @pending.last() is some(next) and not next.places.is_on(to)
  spec at = (old @layout).members.position(to) else 0
  claim @pending == (old @pending)[..old @pending.size - 1]
  claim @free == (old @free).with_item_at(at, (old @free)[at] - 1)
  claim @moves.last() is some(move)
    and @moves == old @moves + [move]
    and move.to == to
    and @leaving.has(move.from)
    and move.chunk == (old @pending)[@pending.size].chunk

  item = @pending.pop() else panic("a chunk is pending")
  from = match item.places {
    :one(place) => place.drive
    :two(pair) => if @leaving.has(pair.first.drive) { pair.first.drive } else { pair.second.drive }
  }

  proof adding_is_safe(@layout, @moves, Move { chunk: item.chunk, from, to })
  @free[position(@layout, to)] -= 1
  @moves.push(Move { chunk: item.chunk, from, to })
}

fn Planner.list_spare(edit self, target: DriveId) -> Spare {
  proved require @has_room(target) and every move in @moves { @leaving.has(move.from) }
  claim @has_spare(result) and result.target == target
  claim @settled.size == (old @settled).count(item => not item.places.is_on(target))
  claim result.moves.size == @moves.count(move => could_go_to(@layout, move, target))

  @settled.retain(item => not item.places.is_on(target))
  var moves = List<Size>()
  for number, move in @moves {
    invariant moves.size == @moves[..number].count(other => could_go_to(@layout, other, target))
    invariant every listed in moves {
      listed < number and could_go_to(@layout, @moves[listed], target)
    }

    invariant is_rising(moves)

    if move.to != target and not @layout.chunk(move.chunk).places.is_on(target) {
      moves.push(number)
    }
  }

  Spare { target, moves }
}

// Sends the cheapest chunk that can go there to the spare drive, and returns the drive that has a
// slot free as a result.
fn Planner.make_way(edit self, edit spare: Spare) -> DriveId? {
  proved require @has_spare(spare) and @has_room(spare.target)
  claim @has_spare(spare) and spare.target == old spare.target
  claim if result is some(freed) {
    has_moved_to(@layout, old @free, @free, freed, spare.target)
      and @has_room(freed)
      and spare.moves.size + @settled.size == old spare.moves.size + old @settled.size - 1
  } else {
    old spare.moves.size + old @settled.size == 0
  }

  if spare.moves.pop() is some(number) { return @reroute(number, spare.target) }
  if @settled.is_empty() { return none }
  @shift(spare.target)
}

fn Planner.reroute(edit self, number: Size, to: DriveId) -> DriveId {
  proved require @has_room(to) and number < @moves.size and could_go_to(@layout, @moves[number], to)
  proved require every move in @moves { move.from != to }
  claim has_moved_to(@layout, old @free, @free, result, to) and @has_room(result)
  claim @moves == (old @moves).with_item_at(number, Move { ..(old @moves)[number], to })

  proof rerouting_is_safe(@layout, @moves, number, to)
  freed = replace(edit @moves[number].to, to)
  @free[position(@layout, freed)] += 1
  @free[position(@layout, to)] -= 1
  freed
}

// Moves the cheapest settled chunk. Of two copies, it takes the one on the fuller drive.
fn Planner.shift(edit self, to: DriveId) -> DriveId {
  proved require @has_room(to) and @settled.last() is some(next) and not next.places.is_on(to)
  claim has_moved_to(@layout, old @free, @free, result, to) and @has_room(result)
  claim @settled == (old @settled)[..old @settled.size - 1]
  claim @moves.last() is some(move) and @moves == old @moves + [move] and move.from == result

  item = @settled.pop() else panic("a chunk is settled")
  from = match item.places {
    :one(place) => place.drive
    :two(Pair { first, second }) => {
      is_fuller = @free[position(@layout, second.drive)] < @free[position(@layout, first.drive)]
      if is_fuller { second.drive } else { first.drive }
    }
  }

  proof adding_is_safe(@layout, @moves, Move { chunk: item.chunk, from, to })
  @free[position(@layout, from)] += 1
  @free[position(@layout, to)] -= 1
  @moves.push(Move { chunk: item.chunk, from, to })
  from
}
