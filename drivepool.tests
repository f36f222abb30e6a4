// Checks rules 3, 6 and 7 of NOTES.md on whole pools, by comparing where the chunks lie before and
// after each call.

import random

import ./drives { Drives }
import ./journal
import ./layout { Chunk, Layout }
import ./rack { Bays, Rack }
import ./tests/plain {
  chunks_needed, count_pairs, failure_of, fits, observe, random_part, random_pool, random_step,
  slots_without, used_pool,
}

with Drives, Bays = Rack.new()

type Free = Map<DriveId, Int>

fn drives_of(chunk: Chunk) -> List<DriveId> { chunk.places.list().map(place => place.drive) }

// Counts each drive's free slots afresh.
fn free_of(layout: Layout) -> Free {
  var free = Map.of_pairs(layout.members.map((drive, member) => (drive, Int(member.slots))))
  for _, chunk in layout.chunks {
    for drive in drives_of(chunk) { free[drive] -= 1 }
  }

  free
}

fn pairs_after_move(free: Free, from: DriveId, to: DriveId) -> Int {
  count_pairs(free.map((drive, slots) => slots + Int(drive == from) - Int(drive == to)))
}

fn count_chunks(layout: Layout, copies: Copies) -> Int {
  layout.chunks.count((_, chunk) => chunk.role == :files and chunk.places.copies() == copies)
}

// No drive that was passed over for a new chunk had more free slots than one that was chosen.
fn check_new_chunks(before: Layout, after: Layout) {
  var free = free_of(before)
  free.retain((drive, _) => not before.is_away(drive))
  for id in before.next_chunk..after.next_chunk {
    chosen = drives_of(after.chunk(id))
    expect chosen.all(
      drive => free.all((other, slots) => chosen.has(other) or slots <= free[drive])
    )
    for drive in chosen { free[drive] -= 1 }
  }
}

// Each move between drives that stay was needed, and no further one would gain room for two copies.
// Returns how many chunks moved.
fn check_moves(before: Layout, after: Layout) -> Size {
  free = free_of(after)
  room = count_pairs(free.values())
  var moved = 0
  for id, chunk in after.chunks {
    (was, now) = (drives_of(before.chunks.get(id) else chunk), drives_of(chunk))
    for from in now {
      expect free.all(
        (to, slots) => now.has(to) or slots == 0 or pairs_after_move(free, from, to) <= room
      )
    }

    if was == now { continue }
    moved += 1
    [from] = was.filter(drive => not now.has(drive)) else panic("both copies moved")
    to = now.first_where(drive => not was.has(drive)) else panic("a copy vanished")
    expect not free.has(from) or free[from] == 0 or pairs_after_move(free, to, from) < room
  }

  moved
}

// The drives leave exactly if the others can hold the files when they're packed tight, and no more
// is packed than that takes. `leave` retires them, or repairs the pool without them.
fn check_leaving(
  edit pool: Pool,
  leaving: [DriveId],
  leave: fn(edit Pool) -> Traffic fails Problem,
) {
  var start = copy pool.store.catalog
  start.apply(start.write_off(pool.missing_drives()))
  (model, slots, written) = (observe(pool), slots_without(pool, leaving), Bays.bytes_written())
  directories = min(start.layout.journal.size, room.journal_needed(start))
  can_leave = fits(slots, chunks_needed(model, :two) + directories, chunks_needed(model, :one))
  traffic = leave(edit pool) catch :no_room {
    expect not can_leave and Bays.bytes_written() == written
    return
  }

  after = pool.store.catalog.layout
  expect can_leave and observe(pool) == model and not leaving.any(drive => after.members.has(drive))
  (pairs, singles) = (count_chunks(after, :two) + after.journal.size, count_chunks(after, :one))
  packed =
    Copies.all.map(copies => count_chunks(start.layout, copies) - count_chunks(after, copies))
  expect packed[0] == 0 or not fits(slots, pairs, singles + 1)
  expect packed[1] == 0 or not fits(slots, pairs + 1, singles)
  expect traffic.chunks == packed.sum() + check_moves(start.layout, after)
}

test "drives leave just when the rest can hold everything, and no chunk moves for nothing" (
  seed: u32,
) {
  set_time_limit(120s)
  var rng = random.new(seed), pool = random_pool(edit rng)
  for _ in 0..120 {
    before = copy pool.store.catalog.layout
    match random_step(edit rng, pool) {
      :retire(drive) if rng.chance(0.6) =>
        check_leaving(edit pool, [drive], (edit it) => it.retire(drive))
      :retire(drive) => {
        Bays.unplug(drive)
        check_leaving(edit pool, [drive], (edit it) => it.repair())
        Bays.plug_in(drive)
      }
      :add_drive(drive) => {
        traffic = pool.add_drive(drive)
        expect traffic.chunks >= check_moves(before, pool.store.catalog.layout)
      }
      :compact => {
        _ = pool.compact()
        _ = check_moves(before, pool.store.catalog.layout)
        expect Copies.all.all(copies => {
          count_chunks(pool.store.catalog.layout, copies) == chunks_needed(observe(pool), copies)
        })
      }
      step => {
        _ = failure_of(edit pool, step)
        after = pool.store.catalog.layout
        check_new_chunks(before, after)
        expect after.chunks.all(
          (id, chunk) => chunk.places == (before.chunks.get(id) else chunk).places
        )
      }
    }
  }
}

test "with a drive away, new chunks go to the emptiest of the others, and no file moves" (
  seed: u32,
) {
  var rng = random.new(seed), pool = random_pool(edit rng)
  for _ in 0..rng.below(30) { _ = failure_of(edit pool, random_step(edit rng, pool)) }
  var before = copy pool.store.catalog.layout
  Bays.unplug(before.members.key_at(rng.below(before.members.size)))
  _ = pool.carry_on() catch :no_room { return }
  for _ in 0..40 {
    after = copy pool.store.catalog.layout
    expect after.chunks.all((id, chunk) => {
      chunk.role == :journal or chunk.places == (before.chunks.get(id) else chunk).places
    })

    before = after
    _ = failure_of(edit pool, random_step(edit rng, pool))
    check_new_chunks(before, pool.store.catalog.layout)
  }
}

// Whether a position on a drive is in its labels, or in a chunk of the journal.
fn is_in_directories(layout: Layout, drive: DriveId, at: Size) -> Bool {
  layout.journal.any(id => layout.chunk(id).places.list().any(place => {
    place.drive == drive and 0 <= at - place.start(layout.chunk_size) < layout.chunk_size
  })) or at < 8192
}

test "`write_part` writes just the bytes given, once a copy, and the directories keep up" (
  seed: u32,
) {
  set_time_limit(120s)
  var rng = random.new(seed), pool = used_pool(edit rng)
  for _ in 0..100 {
    (path, offset) = random_part(edit rng, pool)
    bytes = rng.bytes(rng.below([30, 30, 30, 9000][rng.below(4)]))
    earlier = Drives.write.calls.size
    if failure_of(edit pool, :write_part(path, offset, bytes)) is not none { continue }
    layout = pool.store.catalog.layout
    written = Drives.write.calls[earlier..].sum(call => {
      if is_in_directories(layout, call.args.drive, call.args.at) {
        0
      } else {
        call.args.bytes.size
      }
    })

    expect written == bytes.size * pool.entry(path).copies.count
    expect pool.store.catalog.weight()
      <= layout.journal.size * journal.capacity(layout.chunk_size) / 2
  }
}
