import ./rack { Bays, Rack }

with Drives, Bays = Rack.new()

fn new_store(count: Size) -> Store {
  Store.format(List.filled_by(count, _ => Bays.add(1 << 20)), 4096)
}

// The long name makes the journal grow, and turn over, after a few of these.
fn add_folder(edit store: Store) {
  grant = room.find(store.catalog, :two, 0) else panic("there's plenty of room")
  id = store.catalog.tree.next_id
  store.commit(grant.claims + [:made_folder(id, 0, "{id}".pad_end(200), :one)])
}

fn folders(store: Store) -> Int { store.catalog.tree.nodes.size - 1 }

test "every commit is there after reopening without any one drive" {
  var store = new_store(3)
  for _ in 0..40 { add_folder(edit store) }
  expect store.catalog.layout.journal.size > 3
  lost = DriveId(each(0, 1, 2))
  Bays.unplug(lost)
  reopened = Store.open(Bays.all())
  expect folders(reopened) == 40 and reopened.missing() == [lost]
}

test "a drive that dies during a commit doesn't stop it" {
  var store = new_store(3)
  Bays.unplug_after(each(0..40), DriveId(each(0, 1, 2)))
  for _ in 0..30 { add_folder(edit store) }
  expect folders(Store.open(Bays.all())) == 30
}

test "two power cuts and a lost drive lose no commit that returned" {
  var store = new_store(3), returned = 0
  Bays.cut_power_after(each(0..50))
  loop {
    add_folder(edit store) catch _ { break }
    returned += 1
  }

  Bays.restore_power()
  expect store.agree_on_head() fails :too_many_missing
  Bays.cut_power_after(each(0..16))
  _ = Store.open(Bays.all()) catch _ { store }
  Bays.restore_power()
  Bays.unplug(DriveId(each(0, 1, 2)))
  expect folders(Store.open(Bays.all())) - returned is 0 | 1
}

test "a drive that comes back is brought up to date" {
  var store = new_store(2)
  Bays.unplug(DriveId(0))
  store.commit([:made_folder(1, 0, "while unplugged", :one)])
  Bays.plug_in(DriveId(0))
  expect Store.open(Bays.all()).missing() == []
  Bays.unplug(DriveId(1))
  expect folders(Store.open(Bays.all())) == 1
}

test "unsuitable drives are refused" {
  (a, b, tiny) = (Bays.add(1 << 20), Bays.add(1 << 20), Bays.add(12_287))
  expect Store.open([a, b]) fails :no_pool
  expect Store.format([a], 4096) fails :no_room
  expect Store.format([a, a], 4096) fails :drive_in_use
  expect Store.format([a, b, tiny], 4096) fails :drive_too_small
  expect Store.format([a, DriveId(99)], 4096) fails :no_such_drive
  _ = Store.format([a, b], 4096)
  expect Store.format([a, b], 4096) fails :drive_in_use
  _ = new_store(2)
  expect Store.open(Bays.all()) fails :mixed_pools
}

test "a drive that was unplugged can't pass off its old frames as the end of the journal" {
  var store = new_store(3)
  for _ in 0..each(2, 5, 9, 14) { add_folder(edit store) }
  (unplugged, lost) = each((0, 1), (0, 2), (1, 0), (1, 2), (2, 0), (2, 1))
  Bays.unplug(DriveId(u32(unplugged)))
  for number in 0..each(3, 8, 12, 20) {
    store.commit([:renamed(1, 0, "new {number}".pad_end(200))])
  }

  Bays.plug_in(DriveId(u32(unplugged)))
  Bays.unplug(DriveId(u32(lost)))
  reopened = Store.open(Bays.all()) catch :too_many_missing { return }
  expect reopened.catalog.tree.node(1).name == store.catalog.tree.node(1).name
}

test "a power cut while a drive is brought up to date doesn't let its old frames end the journal" {
  var store = new_store(3)
  for _ in 0..each(5, 9) { add_folder(edit store) }
  (unplugged, lost) = each((0, 1), (0, 2), (1, 0), (1, 2), (2, 0), (2, 1))
  Bays.unplug(DriveId(u32(unplugged)))
  for number in 0..each(3, 8) { store.commit([:renamed(1, 0, "new {number}".pad_end(200))]) }
  Bays.plug_in(DriveId(u32(unplugged)))
  Bays.cut_power_after(each(0..16))
  _ = some(Store.open(Bays.all())) catch :too_many_missing { none }
  Bays.restore_power()
  Bays.unplug(DriveId(u32(lost)))
  reopened = Store.open(Bays.all()) catch :too_many_missing { return }
  expect reopened.catalog.tree.node(1).name == store.catalog.tree.node(1).name
}

// Returns whether the commit returned. The power is cut after so many writes.
fn rename_without(unplugged: DriveId, name: Str, writes: Size) -> Bool {
  Bays.unplug(unplugged)
  Bays.cut_power_after(writes)
  is_saved = {
    var store = Store.open(Bays.all())
    store.commit([:renamed(1, 0, name)])
    true
  } catch :too_many_missing {
    false
  }

  Bays.restore_power()
  is_saved
}

test "two drives are unplugged in turn as the power keeps failing, but the store opens with both" {
  // Each of the journal's chunks has a copy on the first drive, and the others share the rest.
  var store = Store.format([4, 1, 1, 1].map(size => Bays.add(size << 20)), 4096)
  for _ in 0..20 { add_folder(edit store) }
  _ = rename_without(DriveId(0), "first", each(8..18))
  _ = rename_without(DriveId(each(0, 3)), "second", each(0..24))
  is_saved = each(false, true) and rename_without(DriveId(3), "third", 99)
  reopened = Store.open(Bays.all())
  expect folders(reopened) == 20 and (not is_saved or reopened.catalog.tree.node(1).name == "third")
}
