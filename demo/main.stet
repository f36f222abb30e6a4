// A year in the life of a game server's heap of drives.

import drivepool { Pool, Traffic }
import drivepool/drives { Drives }
import drivepool/rack { Bays, Rack }

const megabyte = 1 << 20

fn show(pool: Pool, title: Str) {
  Console.print(title)
  for usage in pool.usage() {
    (claimed, capacity) = (usage.claimed / megabyte, usage.capacity / megabyte)
    bar = "#".repeat(claimed) + ".".repeat(capacity - claimed)
    Console.print("  drive {u32(usage.drive)}  {if usage.is_missing { "missing" } else { bar }}")
  }

  (games, saves) = (pool.room(:one) / megabyte, pool.room(:two) / megabyte)
  Console.print("  room for {games} MB of games, or {saves} MB of saves\n")
}

fn moved(traffic: Traffic) -> Text { "{traffic.bytes / megabyte} MB moved" }

fn play() {
  // A drive's labels take a little of it, so each holds one chunk fewer than it has megabytes.
  members = [25, 13, 9].map(size => Bays.add(size * megabyte))
  var pool = Pool.format(members, chunk_size: megabyte)
  pool.make_folder("/games", :one)
  pool.make_folder("/saves", :two)
  pool.write("/saves/world.dat", List.filled(13 * megabyte, u8(7)))
  pool.write("/saves/motd.txt", "Mind the creepers.")
  for name in ["doom", "quake", "myst"] {
    pool.write("/games/{name}", List.filled(3 * megabyte, u8(1)))
  }

  show(pool, "Three odd drives. Each mark is a chunk of 1 MB.")

  _ = pool.retire(members[1]) catch problem {
    Console.print("Bo wants drive 1 back, but {problem}.\n")
    Traffic {}
  }

  big_drive = Bays.add(41 * megabyte)
  traffic = pool.add_drive(big_drive)
  show(pool, "Cy brings a big drive: {moved(traffic)}.")
  second_try = pool.retire(members[1])
  show(pool, "Now Bo can have drive 1: {moved(second_try)}.")

  Bays.unplug(big_drive)
  pool = Pool.open(Bays.all())
  show(pool, "The big drive dies. The saves still say: {pool.read("/saves/motd.txt").utf8_lossy()}")

  _ = pool.add_drive(Bays.add(17 * megabyte))
  repair = pool.repair()
  show(pool, "Di finds a spare, and the pool is repaired: {moved(repair)}.")
  Console.print("To reinstall: {pool.lost_files().join(", ")}")
}

fn main() {
  with Drives, Bays = Rack.new() { play() }
}
