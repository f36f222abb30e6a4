import ./rack { Bays, Rack }

with Drives, Bays = Rack.new()

// Three chunks, on each two of three drives.
fn three_chunks() -> List<Pair> {
  for _ in 0..3 { _ = Bays.add(1 << 20) }
  List.filled_by(3, n => Pair {
    first: Place { drive: DriveId(u32(n)), slot: 0 },
    second: Place { drive: DriveId(u32((n + 1) % 3)), slot: 1 },
  })
}

fn head(start: Pair, generation: Size = 1) -> Head {
  Head { pool: 1, chunk_size: 4096, epoch: 0, generation, stamp: u64(generation) << 40, start }
}

fn all_drives() -> Set<DriveId> { Set.of(Bays.all()) }

fn health_of_blank_drives() -> Health {
  var health = Health.new()
  for drive in Bays.all() { health.admit(drive) }
  health
}

type Sizes = List<u16> where it.size >= 1

test "the batches that fit are read back, without any one drive" (sizes: Sizes, lost: u8) {
  chunks = three_chunks()
  var tail = Tail.new(head(chunks[0]))
  var health = health_of_blank_drives()
  var written = List<List<u8>>()
  for number, size in sizes {
    batch = List.filled(Int(size) % 2500, u8.wrap(number))
    if tail.append(batch, chunks, edit health) { written.push(batch) }
  }

  Bays.unplug(DriveId(u32(lost % 3)))
  expect read_all(head(chunks[0]), all_drives())?.batches == written
}

test "a snapshot can fill every page, and leaves the one before it alone" {
  chunks = three_chunks()
  var health = health_of_blank_drives()
  for generation in 1..=2 {
    var tail = Tail.new(head(chunks[0], generation))
    expect not tail.append(List.filled(3 * capacity(4096) + 1, u8(9)), chunks, edit health)
    expect tail.append(List.filled(3 * capacity(4096), u8(generation)), chunks, edit health)
    expect not tail.append([], chunks, edit health)
  }

  expect read_all(head(chunks[0], 1), all_drives())?.batches
    == [List.filled(3 * capacity(4096), u8(1))]
  expect read_all(head(chunks[0], 3), all_drives()) is none
}

test "a power cut leaves all of a batch or none of it" {
  chunks = three_chunks()
  var tail = Tail.new(head(chunks[0])), health = health_of_blank_drives()
  expect tail.append("snapshot", chunks, edit health)
  writes = each(0..7)
  Bays.cut_power_after(writes)
  _ = tail.append(List.filled(4000, u8(7)), chunks, edit health)
  Bays.restore_power()
  expect read_all(head(chunks[0]), all_drives())?.batches.map(batch => batch.size)
    == if writes < 5 { [8] } else { [8, 4000] }
}

test "a page with both copies missing isn't mistaken for the end" {
  chunks = three_chunks()
  var tail = Tail.new(head(chunks[0])), health = health_of_blank_drives()
  expect tail.append("snapshot", chunks, edit health)
  expect tail.append(List.filled(3000, u8(7)), chunks, edit health)
  expect read_all(head(chunks[0]), Set.of([DriveId(0)])) is none
}

test "a frame's overhead is within its allowance" {
  far = Place { drive: DriveId(0xffff_ffff), slot: 1 << 55 }
  next = Pair { first: far, second: Place { ..far, drive: DriveId(0xffff_fffe) } }

  // The longest payload takes 4 more bytes to state its size than this one.
  expect seal.wrap(bytes.encode(Frame { payload: [], next }), 0).size + 4 <= frame_overhead
}
