import drivepool { Copies, DriveId, Entry, Pool }
import drivepool/drives { Drives }
import drivepool/rack { Bays, Rack }

import ./helpers { chunk, claimed, empty_pool, names, noise, pool_of, smallest_chunk }

with Drives, Bays = Rack.new()

test "files are written, replaced, listed and removed" {
  var pool = pool_of([9, 5, 5])
  pool.write("/saves/world", "first")
  pool.write("/saves/empty", "")
  pool.write("/saves/world", noise(1, 40_000))
  pool = Pool.open(Bays.all())
  expect pool.read("/saves/world") == noise(1, 40_000) and pool.read("/saves/empty") == []
  expect pool.read_part("/saves/world", 16_300, 200) == noise(1, 40_000)[16_300..16_500]
  expect pool.read_part("/saves/world", 39_999, 1 << 50).size == 1
  expect pool.read_part("/saves/world", 1 << 50, 5) == []
  expect pool.entry("/saves/world")
    == Entry { name: "world", kind: :file, copies: :two, size: 40_000 }
  expect names(pool, "/saves") == ["empty", "world"]
  pool.remove("/saves/empty")
  pool.remove_all("/saves")
  expect names(pool, "/") == ["games"] and claimed(pool).sum() == 2
}

test "mistakes are refused" {
  var pool = pool_of([4, 4])
  pool.write("/games/doom", "x")
  expect pool.write("/games", "x") fails :not_a_file
  expect pool.write("/nowhere/doom", "x") fails :not_found
  expect pool.write("/games/../doom", "x") fails :bad_path
  expect pool.read("/games") fails :not_a_file
  expect pool.list("/games/doom") fails :not_a_folder
  expect pool.make_folder("/games/doom", :one) fails :exists
  expect pool.remove("/games") fails :not_empty
  expect pool.remove("/games/quake") fails :not_found
  expect pool.remove_all("/") fails :bad_path
}

test "space is claimed from the emptiest drives" {
  var pool = pool_of([9, 3, 6])
  expect claimed(pool) == [1, 0, 1]
  pool.write("/games/doom", noise(1, 2 * chunk))
  expect claimed(pool) == [3, 0, 1]
  pool.write("/saves/world", noise(2, 1))
  expect claimed(pool) == [4, 0, 2]
}

type Slots = Int where 1 <= it <= 40
type Shape = List<Slots> where 2 <= it.size <= 5

test "a file the size of the room fits, and one byte more doesn't" (
  shape: Shape,
  copies: Copies,
  used: u16,
) {
  var pool = pool_of(shape.map(slots => Size(slots)), smallest_chunk)
  pool.write("/games/old", noise(1, used)) catch :no_room {}
  pool.write("/saves/old", noise(2, used)) catch :no_room {}
  path = (if copies == :one { "/games/" } else { "/saves/" }) + "n".repeat(255)
  room = pool.room(copies)
  expect pool.write(path, noise(3, room + 1)) fails :no_room
  if room == 0 { return }
  pool.write(path, noise(3, room))
  expect Pool.open(Bays.all()).read(path) == noise(3, room)
}

test "the room of a huge pool is the largest size there is" {
  pool = Pool.format([Bays.add(40 << 50), Bays.add(40 << 50)], 4 << 30)
  expect pool.room(:one) == 72_057_594_037_927_936
  expect (39 << 50) < pool.room(:two) < (40 << 50)
}

test "however large the drives are, the room is what fits, up to the largest size" {
  set_time_limit(120s)
  chunk_size = each(1 << 32, (1 << 32) - 1)
  most = Size.largest() / chunk_size - 1

  // These lie on both sides of the limit for each choice, and the last has more bytes than an Int.
  (count, slots) = each(
    (2, most / 2 + 2),
    (2, most / 2 + 3),
    (2, most / 2 + 4),
    (4, most / 2),
    (4, most / 2 + 2),
    (130, most),
  )
  var pool = pool_of(List.filled(count, Size(slots)), chunk_size)
  (copies, used) = (each(Copies.all), each(0, 900))
  pool.write(if copies == :one { "/games/a" } else { "/saves/a" }, noise(1, used))

  // The directories need one chunk to list a file of 32 PiB, and two for one of 64 PiB.
  directories = if (count, copies) == (2, Copies.two) { 1 } else { 2 }
  fits = i128((count * slots - 2 * directories) / copies.count) * chunk_size - used
  expect pool.room(copies) == min(fits, 1 << 56)
  expect pool.usage().all(usage => usage.capacity == slots * chunk_size)
}

test "a full pool can still remove, and gets its room back" {
  var pool = pool_of([3, 3]), count = 0
  loop {
    pool.write("/saves/{count}", noise(count, 100)) catch :no_room { break }
    count += 1
  }

  expect count > 10
  for number in 0..count { pool.remove("/saves/{number}") }
  expect pool.room(:two) >= chunk
}

test "without any one drive, saves and folders can be read, and nothing new is taken" {
  var pool = pool_of([9, 5, 5])
  pool.write("/saves/world", noise(1, 5 * chunk))
  pool.write("/games/doom", noise(2, 7 * chunk))
  lost = DriveId(each(0, 1, 2))
  Bays.unplug(lost)
  if each(false, true) { pool = Pool.open(Bays.all()) }
  expect pool.missing_drives() == [lost] and names(pool, "/games") == ["doom"]
  expect pool.read("/saves/world") == noise(1, 5 * chunk)
  expect pool.read("/games/doom") fails :drive_missing
  expect pool.write("/saves/new", "x") fails :drive_missing
  expect pool.room(:one) == 0
}

test "a file can be built up in pieces" {
  var pool = pool_of([9, 9])
  whole = noise(1, 3 * chunk)
  for piece in whole.chunks(5000) {
    pool.append("/saves/log", piece)
    pool.append("/saves/other", "x")
  }

  expect pool.append("/saves", "x") fails :not_a_file
  expect Pool.open(Bays.all()).read("/saves/log") == whole
}

test "a moved file takes on its folder's choice, and a moved folder keeps its own" {
  var pool = pool_of([9, 9])
  pool.write("/games/mod", noise(1, 2 * chunk))
  pool.rename("/games/mod", "/saves/mod")
  pool.rename("/games", "/saves/games")
  expect claimed(pool).sum() == 2 + 4 and pool.entry("/saves/games").copies == :one
  expect pool.rename("/saves", "/saves/games/saves") fails :bad_path
  expect pool.rename("/saves/mod", "/saves/games") fails :exists
  Bays.unplug(DriveId(each(0, 1)))
  expect Pool.open(Bays.all()).read("/saves/mod") == noise(1, 2 * chunk)
}

test "changing a folder's choice converts its files, and not those of its subfolders" {
  var pool = pool_of([30, 30])
  pool.make_folder("/games/maps", :one)
  pool.write("/games/maps/e1m1", "map")
  for number in 0..4 {
    pool.write("/games/{number}", noise(number, 3 * chunk * number))
  }

  pool.set_copies("/games", :two)
  expect pool.entry("/games/3").copies == :two and pool.entry("/games/maps/e1m1").copies == :one
  Bays.unplug(DriveId(each(0, 1)))
  for number in 0..4 {
    expect pool.read("/games/{number}") == noise(number, 3 * chunk * number)
  }
}

test "a conversion that doesn't fit changes nothing" {
  var pool = pool_of([9, 2])
  pool.write("/games/doom", noise(1, 2 * chunk))
  written = Bays.bytes_written()
  expect pool.set_copies("/games", :two) fails :no_room
  expect pool.rename("/games/doom", "/saves/doom") fails :no_room
  expect pool.entry("/games/doom").copies == :one and Bays.bytes_written() == written
}

test "the top folder's choice is kept in a snapshot" {
  var pool = pool_of([4, 4])
  pool.set_copies("/", :one)
  pool.write("/readme", "hello")
  for _ in 0..2 { pool = Pool.open(Bays.all()) }
  expect pool.entry("/readme").copies == :one
}

test "names are sorted and measured by their bytes" {
  var pool = empty_pool([9, 9, 9])
  for name in ["b", "é", "a9", "_", "B", "a10"] { pool.write("/{name}", "") }
  expect names(pool, "/") == ["B", "_", "a10", "a9", "b", "é"]
  pool.write("/{"é".repeat(127)}x", "")
  expect pool.write("/{"é".repeat(128)}", "") fails :bad_path
}

test "going from two copies to one needs room for the new copy beside the old two" {
  var pool = empty_pool([9, 9, 9])
  save = noise(1, each(131_072, 131_073))
  pool.make_folder("/saves", :two)
  pool.write("/saves/a", save)
  if save.size == 131_072 {
    pool.set_copies("/saves", :one)
    expect pool.read("/saves/a") == save and pool.room(:one) == 278_528
  } else {
    written = Bays.bytes_written()
    expect pool.set_copies("/saves", :one) fails :no_room
    expect Bays.bytes_written() == written
  }
}
