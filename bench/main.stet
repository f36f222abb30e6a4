// Times a pool of real size: terabytes of drives, a million saves, and games of many gigabytes.
// The games are all zeros, which the simulated drives keep in no memory.

import random

import drivepool { Pool }
import drivepool/drives { Drives }
import drivepool/rack { Bays, Rack }

const gigabyte = 1_000_000_000
const save_count = 1_000_000
const game_pieces = 12_000
const region_size = 100_000_000

fn timed<E>(what: Str, work: fn() -> Text fails E) fails E {
  start = Clock.monotonic()
  outcome = work()
  Console.print(
    "{what.pad_end(34)} {"{(Clock.monotonic() - start).ms()}".pad_start(6)} ms  {outcome}"
  )
}

fn save_path(number: Int) -> Text { "/saves/{number % 1000}/region-{number}.dat" }

fn describe(traffic: drivepool.Traffic) -> Text {
  "{traffic.chunks} chunks, {(traffic.bytes / 1_000_000).with_commas()} MB"
}

fn replace_saves(edit pool: Pool, edit rng: random.Rng, filler: [u8]) -> Text {
  for _ in 0..save_count {
    pool.write(save_path(rng.below(save_count)), filler[..rng.below(1000)])
  }

  ""
}

fn run() {
  members = [120, 250, 250, 300].map(size => Bays.add(size * gigabyte))
  var pool = Pool.format(members), rng = random.new(1)
  filler = rng.bytes(1000)
  pool.make_folder("/saves", :two)
  pool.make_folder("/games", :one)
  for number in 0..1000 { pool.make_folder("/saves/{number}", :two) }

  timed("write a million saves", () => {
    for number in 0..save_count { pool.write(save_path(number), filler[..rng.below(1000)]) }
    ""
  })

  timed("replace a million at random", () => replace_saves(edit pool, edit rng, filler))

  timed("read a million", () => {
    var total = 0
    for number in 0..save_count { total += pool.read(save_path(number)).size }
    "{total / 1_000_000} MB"
  })

  piece = List.filled(25_000_000, u8(0))
  timed("append 300 GB of games", () => {
    for number in 0..game_pieces { pool.append("/games/{number % 30}", piece) }
    ""
  })

  timed(
    "report the room",
    () => "{pool.room(:one) / gigabyte} GB or {pool.room(:two) / gigabyte} GB",
  )
  timed("open", () => {
    pool = Pool.open(members)
    ""
  })

  Bays.unplug(members[3])
  timed("carry on without a drive", () => describe(pool.carry_on()))
  timed("list the files at risk", () => "{pool.files_at_risk().size.with_commas()} files")
  timed("replace a million while it's away", () => replace_saves(edit pool, edit rng, filler))
  Bays.plug_in(members[3])
  timed("open with it back", () => {
    pool = Pool.open(members)
    ""
  })

  largest = Bays.add(8000 * gigabyte)
  timed("add 8 TB", () => describe(pool.add_drive(largest)))
  timed("remove a third and compact", () => {
    for number in 0..30 by 3 { pool.remove("/games/{number}") }
    describe(pool.compact())
  })

  drivepool.erase(largest)
  timed("refill the 8 TB", () => describe(pool.add_drive(largest)))
  timed("retire a drive", () => describe(pool.retire(members[3])))
  Bays.unplug(members[1])
  timed("repair", () => describe(pool.repair()))

  pool.write("/saves/region", List.filled(region_size, u8(0)))
  timed("change 4 KiB a million times", () => {
    (patch, written) = (rng.bytes(4096), Bays.bytes_written())
    for _ in 0..1_000_000 {
      pool.write_part("/saves/region", rng.below(region_size - patch.size), patch)
    }

    "{((Bays.bytes_written() - written) / 1_000_000).with_commas()} MB"
  })

  timed("open with the region in pieces", () => {
    pool = Pool.open(Bays.all())
    ""
  })
}

fn main() {
  with Drives, Bays = Rack.new() { run() }
}
