// Plans the fewest moves that empty the drives that are leaving, and that leave the most room for
// two copies.

import ./drives { DriveId }
import ./holes { ChunkId }
import ./layout { Layout }
import ./placement

// The moves have to be made in order, since one may need the slot that an earlier one freed. No
// chunk is moved twice.
pub data Move { chunk: ChunkId, from: DriveId, to: DriveId }

// Drives are numbered here by their position in `drives`.
type Planner {
  drives: List<DriveId>,
  is_leaving: List<Bool>,
  // A drive that's leaving counts as full.
  free: List<Size>,
  items: List<Item>,
  moves: List<Move> = [],
  // The items that could go to the one drive with room to spare, with the cheapest last. They're
  // listed when they're first needed.
  spare: List<Size>? = none,
}

type Item {
  chunk: ChunkId,
  homes: List<Size>,
  cost: Size,
  // If it's been moved: the move's position in the plan, and which of the homes it led to.
  moved: (Size, Size)? = none,
}

// Returns none if the other drives can't hold the chunks in any arrangement. Every chunk needs a
// copy that isn't leaving, unless it has just one.
pub fn plan(layout: Layout, leaving: [DriveId]) -> List<Move>? {
  var planner = Planner.new(layout, leaving)
  for item in 0..planner.items.size {
    home = planner.items[item].homes.find_where(drive => planner.is_leaving[drive]) else continue
    if not planner.evacuate(item, home) { return none }
  }

  while placement.underused(planner.free) is some(drive) and planner.shift_one_to(drive) {}
  planner.moves
}

fn Planner.new(layout: Layout, leaving: [DriveId]) -> Planner {
  drives = layout.members.keys()
  numbers = Map.of_pairs(List.filled_by(drives.size, number => (drives[number], number)))
  var items = layout.chunks.map((id, chunk) => Item {
    chunk: id,
    homes: chunk.places.list().map(place => numbers.get(place.drive) else panic("it's a member")),
    // Moving the journal takes a new snapshot, so it's the last choice.
    cost: if chunk.role == :journal { layout.chunk_size + 1 } else { chunk.used },
  })

  // In a repair, this has the directories made safe first.
  items.sort_by_int(item => -item.cost)
  Planner {
    drives,
    is_leaving: drives.map(drive => leaving.has(drive)),
    free: layout.members.map((drive, member) => if leaving.has(drive) { 0 } else { member.free }),
    items,
  }
}

// Moves a copy to the emptiest drive that doesn't have the other one.
fn Planner.evacuate(edit self, item: Size, home: Size) -> Bool {
  twin = @items[item].homes.get(1 - home)
  if placement.emptiest(@free, except: twin) is none {
    // Only the twin's drive can have room, so some other chunk has to go there and give up its
    // slot.
    only_room = placement.emptiest(@free) else return false
    if not @shift_one_to(only_room) { return false }
  }

  @move(item, home, placement.emptiest(@free, except: twin) else panic("a slot was just freed"))
  true
}

// Moves the cheapest chunk that can go to `target`, if any can. It's the same drive in every call.
fn Planner.shift_one_to(edit self, target: Size) -> Bool {
  var spare = @spare.take() else @list_spare(target)
  cheapest = spare.pop()
  @spare = spare
  item = cheapest else return false
  home = if @items[item].moved is some((_, moved_home)) {
    moved_home
  } else {
    @items[item].homes.find_min_by(drive => @free[drive]) else panic("a chunk has a home")
  }

  @move(item, home, target)
  true
}

fn Planner.list_spare(self, target: Size) -> List<Size> {
  var spare = List<Size>()
  for number, item in @items {
    if not item.homes.any(drive => drive == target or @is_leaving[drive]) { spare.push(number) }
  }

  // Sending a chunk that's moving anyway somewhere else costs nothing.
  spare.sort_by_int(number => if @items[number].moved is none { -@items[number].cost } else { 1 })
  spare
}

fn Planner.move(edit self, number: Size, home: Size, to: Size) {
  edit item = @items[number]
  from = replace(edit item.homes[home], to)
  if not @is_leaving[from] { @free[from] += 1 }
  @free[to] -= 1
  if item.moved is some((position, _)) {
    @moves[position].to = @drives[to]
  } else {
    item.moved = (@moves.size, home)
    @moves.push(Move { chunk: item.chunk, from: @drives[from], to: @drives[to] })
  }
}
