// The terms and lemmas of the planner's proof.

part of planner

spec fn counts_agree(layout: Layout, leaving: [DriveId], moves: [Move], free: [Size]) -> Bool {
  free.size == layout.members.size and every at in 0..free.size {
    drive = layout.members.key_at(at)
    free[at] == if leaving.has(drive) { 0 } else { free_after(layout, moves, drive) }
  }
}

spec fn is_item_of(layout: Layout, item: Item) -> Bool {
  layout.chunks.get(item.chunk) is some(chunk) and chunk.places == item.places
}

spec fn is_rising(numbers: [Size]) -> Bool {
  every later in 0..numbers.size {
    every earlier in 0..later { numbers[earlier] < numbers[later] }
  }
}

spec fn could_go_to(layout: Layout, move: Move, target: DriveId) -> Bool {
  move.to != target
    and layout.chunks.get(move.chunk) is some(chunk)
    and not chunk.places.is_on(target)
}

spec fn has_moved_to(
  layout: Layout,
  before: [Size],
  after: [Size],
  from: DriveId,
  to: DriveId,
) -> Bool {
  layout.members.position(from) is some(source)
    and layout.members.position(to) is some(target)
    and source != target
    and before.size == layout.members.size
    and after.size == before.size
    and after.sum() == before.sum()
    and after[source] == before[source] + 1
    and after[target] == before[target] - 1
}

spec fn Planner.has_room(self, drive: DriveId) -> Bool {
  @layout.members.position(drive) is some(at) and @free[at] > 0 and not @leaving.has(drive)
}

spec fn Planner.has_spare(self, spare: Spare) -> Bool {
  @layout.members.has(spare.target)
    and not @leaving.has(spare.target)
    and (every move in @moves { move.from != spare.target })
    and (every item in @settled { not item.places.is_on(spare.target) })
    and is_rising(spare.moves)
    and every number in spare.moves {
      number < @moves.size and could_go_to(@layout, @moves[number], spare.target)
    }
}

// How many slots of the drives that stay would be left over.
spec fn surplus(layout: Layout, leaving: [DriveId]) -> Int {
  slots_left(layout, leaving).sum() - layout.chunks.size - pair_count(layout)
}

// Every pair needs a slot that isn't on the member at `at`. This is how many more there are.
spec fn slack(layout: Layout, leaving: [DriveId], at: Int) -> Int {
  slots_left(layout, leaving).sum()
    - (slots_left(layout, leaving).get(at) else 0)
    - pair_count(layout)
}

// True until the spare drive is chosen, which could still be any that stays.
spec fn Planner.is_evacuating(self) -> Bool {
  (every move in @moves { @leaving.has(move.from) }) and every at in 0..@free.size {
    @leaving.has(@layout.members.key_at(at)) or @accounts_for_slack(at)
  }
}

// The slack is the other drives' free slots, plus what could make way by going to this one, less
// the pending chunks that can't go to it.
spec fn Planner.accounts_for_slack(self, at: Size) -> Bool {
  at < @layout.members.size and {
    drive = @layout.members.key_at(at)
    slack(@layout, @leaving, at)
      == @free.sum()
        - @free[at]
        + @moves.count(move => could_go_to(@layout, move, drive))
        + @settled.count(item => not item.places.is_on(drive))
        - @pending.count(item => item.places.is_on(drive))
  }
}

// How many pending chunks can't go to the drive, since it has their other copy.
spec fn Planner.blocked(self, drive: DriveId) -> Int {
  @pending.count(item => item.places.is_on(drive))
}

// How many more slots are free off the spare drive, which is at `at`, or could be freed, than will
// be needed there.
spec fn Planner.spare_left(self, spare: Spare, at: Size) -> Int {
  @free.sum() - (@free.get(at) else 0) + spare.moves.size + @settled.size - @blocked(spare.target)
}

proof fn adding_is_safe(layout: Layout, moves: [Move], move: Move) {
  require never_overfills(layout, moves), free_after(layout, moves, move.to) > 0
  claim never_overfills(layout, moves + [move])
  claim every drive: DriveId {
    free_after(layout, moves + [move], drive)
      == free_after(layout, moves, drive) + gain(move, drive)
  }
}

// A drive that no move leaves is at its fullest at the end, so if it has room then, it had all
// along.
proof fn rerouting_is_safe(layout: Layout, moves: [Move], number: Size, to: DriveId) {
  require never_overfills(layout, moves), free_after(layout, moves, to) > 0, number < moves.size
  require every move in moves { move.from != to }

  spec rerouted = moves.with_item_at(number, Move { ..moves[number], to })
  claim never_overfills(layout, rerouted)
  claim every drive: DriveId {
    free_after(layout, rerouted, drive)
      == free_after(layout, moves, drive) + Int(drive == moves[number].to) - Int(drive == to)
  }
}

spec fn copies_staying(places: Places, leaving: [DriveId]) -> Int {
  (if places is :two(_) { 2 } else { 1 }) - copies_leaving(places, leaving)
}

spec fn stays_on(places: Places, leaving: [DriveId], drive: DriveId) -> Int {
  Int(places.is_on(drive) and not leaving.has(drive))
}

proof fn is_listed_once<K: Key + Copy, V: Copy>(map: Map<K, V>, key: K) {
  claim map.entry_list().count(entry => entry.key == key) == Int(map.has(key))
}

proof fn copies_add_up(layout: Layout, leaving: [DriveId], places: Places) {
  require layout.members.has(places.first().drive), layout.members.has(places.last().drive)
  claim layout.members.entry_list().sum(entry => stays_on(places, leaving, entry.key))
    == copies_staying(places, leaving)
}

// Counting the copies drive by drive gives the same as counting them chunk by chunk.
proof fn slots_add_up(layout: Layout, leaving: [DriveId]) {
  spec members = layout.members.entry_list()
  spec chunks = layout.chunks.values()
  claim slots_left(layout, leaving).sum()
    == members.sum(entry => if leaving.has(entry.key) { 0 } else { entry.value.free })
      + chunks.sum(chunk => copies_staying(chunk.places, leaving))

  prove every chunk in chunks {
    copies_staying(chunk.places, leaving)
      == members.sum(entry => stays_on(chunk.places, leaving, entry.key))
  } by {
    copies_add_up(layout, leaving, chunk.places)
  }

  sum_by_rows_or_columns(
    members,
    chunks,
    (entry, chunk) => stays_on(chunk.places, leaving, entry.key),
    entry => if leaving.has(entry.key) { 0 } else { entry.value.slots - entry.value.free },
    chunk => copies_staying(chunk.places, leaving),
  )
}

spec fn is_pending(item: Item, leaving: [DriveId]) -> Bool {
  copies_leaving(item.places, leaving) > 0
}

// The settled items that could go to a drive, less the pending ones that can't.
spec fn spare_among(items: [Item], leaving: [DriveId], drive: DriveId) -> Int {
  items.count(item => not is_pending(item, leaving) and not item.places.is_on(drive))
    - items.count(item => is_pending(item, leaving) and item.places.is_on(drive))
}

// Restates the surplus and the slack in terms of the free slots, before anything has moved.
proof fn items_add_up(layout: Layout, leaving: [DriveId], items: [Item], free: [Size]) {
  require items.map(item => item.places) == layout.chunks.values().map(chunk => chunk.places)
  require every item in items { copies_leaving(item.places, leaving) <= 1 }
  require free == layout.members.entry_list()
    .map(entry => if leaving.has(entry.key) { 0 } else { entry.value.free })
  claim surplus(layout, leaving) == free.sum() - items.count(item => is_pending(item, leaving))
  claim every at in 0..free.size {
    drive = layout.members.key_at(at)
    leaving.has(drive)
      or slack(layout, leaving, at) == free.sum() - free[at] + spare_among(items, leaving, drive)
  }

  slots_add_up(layout, leaving)
  spec staying = items.sum(item => copies_staying(item.places, leaving))
  prove slots_left(layout, leaving).sum() == free.sum() + staying
  prove pair_count(layout) == items.count(item => item.places is :two(_))
  prove staying == items.size + pair_count(layout) - items.count(item => is_pending(item, leaving))
  prove every at in 0..free.size {
    drive = layout.members.key_at(at)
    leaving.has(drive)
      or slots_left(layout, leaving)[at] == free[at] + items.count(item => item.places.is_on(drive))
  }

  prove every drive: DriveId {
    leaving.has(drive)
      or staying - items.count(item => item.places.is_on(drive)) - pair_count(layout)
        == spare_among(items, leaving, drive)
  }
}
