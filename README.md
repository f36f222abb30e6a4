# drivepool

A file system, as a Stet package, that pools simulated drives of any sizes into one tree. Each folder
keeps one copy of its files or two. Space is claimed in large chunks from the emptiest drives, and
chunks move when a drive joins or retires. The directories are on the drives too, in two copies.

## Use it
Add it with `stet add PATH friends/drivepool`, and put the line `may use Random` below its entry in
your package.stet. It uses random numbers to tell pools and their snapshots apart.

```stet
import friends/drivepool { Pool }
import friends/drivepool/drives { Drives }
import friends/drivepool/rack { Bays, Rack }

const gigabyte = 1_000_000_000

fn main() {
  with Drives, Bays = Rack.new() {
    members = [120, 500, 2000].map(size => Bays.add(size * gigabyte))
    var pool = Pool.format(members)
    pool.make_folder("/games", :one)
    pool.make_folder("/saves", :two)
    pool.write("/saves/world.dat", "a castle")
    Console.print("{pool.room(:two) / gigabyte} GB for saves")  // 619 GB for saves

    _ = pool.add_drive(Bays.add(1000 * gigabyte))
    _ = pool.retire(members[0])

    Bays.unplug(members[2])
    pool = Pool.open(Bays.all())
    Console.print(pool.read("/saves/world.dat").utf8_lossy())  // a castle
    _ = pool.repair()
  }
}
```

demo/main.stet draws the drives as they come and go: `stet build demo/main.stet -o tmp/demo && tmp/demo`.

| Call | What it does |
|-|-|
| `Pool.format(drives, chunk_size)` | Makes a pool of two or more blank drives. Chunks are 64 MiB by default, and can be from 4 KiB to 4 GiB. |
| `Pool.open(drives)` | Finds the pool on these drives, even with one missing. |
| `write`, `append`, `read`, `read_part` | Store and fetch a file's bytes. |
| `make_folder`, `list`, `entry`, `rename`, `remove`, `remove_all` | Work on the tree. |
| `set_copies(folder, copies)` | Changes a folder's choice, and converts the files directly in it. |
| `room(copies)`, `usage()` | The largest file that fits now with that choice, and how full each drive is. |
| `add_drive(drive)` | Moves chunks to it for as long as each move makes more room for two copies. |
| `retire(drive)` | Empties a drive, or fails with `:no_room` and changes nothing. |
| `compact()` | Packs partly empty chunks, to win back room after files are removed. |
| `missing_drives()`, `lost_files()` | Say which drives are gone, and which files went with them. |
| `repair()` | Gives up on the missing drives, and makes new second copies. |
| `drivepool.erase(drive)` | Makes another pool's drive blank. |

A call that fails does so with a `Problem` (problem.stet). A change is saved when its call returns.
While a drive is missing you can read, remove, add a drive and repair, but not store anything. If
the drive is only unplugged, plug it in and open the pool again, and nothing is lost.

A pool reaches its drives through the port `Drives`. `Rack` provides it, along with `Bays`, which
adds and unplugs drives and cuts the power. A drive is taken to answer rightly or not at all: files
have no checksums, so a drive that returns wrong bytes isn't noticed.

## What's proved
These are about counts of free slots. Keeping the counts, and acting on the answers, is only tested.
- The two drives that are picked for a new two-copy chunk differ, and are the two emptiest. A
  one-copy chunk gets the emptiest.
- The test of whether drives can hold so many chunks is exact. What it accepts fits if each chunk goes
  to the emptiest drives, and what it refuses fits in no arrangement that keeps copies apart.
- A retirement passes that test exactly when the chunks would fit with all the packing that's on
  offer. It asks for no packing if they fit as they are.
- Moving a copy to the drive that rebalancing picks makes room for one more two-copy chunk, and no
  other single move makes any.

## What's checked on every change
Two copies of a chunk are never on one drive. No slot or byte is given out twice. Bytes given to a file
have as many copies as its folder chose. A drive leaves only when it's empty.

## What's only tested
- Files and folders agree with a plain map, and after each step, the pool opens without any one drive
  and reads every folder and two-copy file.
- A drive can die, or the power fail, in the middle of any write, and a change is whole or absent.
- A file the size of `room` fits, and one byte more doesn't.
- In small pools, compared with every possible arrangement, a plan is found whenever there is one,
  leaves the most room for two copies, and has the fewest moves that do.

## How it works, and how fast
Files point at chunks (tree.stet), and chunks at slots on drives (layout.stet), so moving a chunk
changes one record, and copies only the bytes in use. New data never overwrites what's in force. It
takes effect when a batch of changes (catalog.stet) reaches the journal (journal.stet), which each
drive's labels lead to (label.stet). The whole catalog is also kept in memory.

bench/main.stet uses a million small files and 300 GB of large ones. On one core, a small file took
about 3 µs to write, 9 µs to replace and 2 µs to read, and opening the pool took 7 s.
