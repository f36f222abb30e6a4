# drivepool

A file system, as a Stet package, that pools simulated drives of any sizes into one tree. Each folder
keeps one copy of its files or two. Space is claimed in large chunks from the emptiest drives, and
chunks move when a drive joins or retires. The directories are on the drives too, in two copies.

## Use it
Add it with `stet add PATH friends/drivepool`, and put the line `may use Random` below its entry in
your package.stet. It uses random numbers to tell pools and their snapshots apart.

```stet
import friends/drivepool { Pool }
import friends/drivepool/drives { Drives }
import friends/drivepool/rack { Bays, Rack }

const gigabyte = 1_000_000_000

fn main() {
  with Drives, Bays = Rack.new() {
    members = [120, 500, 2000].map(size => Bays.add(size * gigabyte))
    var pool = Pool.format(members)
    pool.make_folder("/games", :one)
    pool.make_folder("/saves", :two)
    pool.write("/saves/world.dat", "a castle")
    Console.print("{pool.room(:two) / gigabyte} GB for saves")  // 619 GB for saves

    _ = pool.add_drive(Bays.add(1000 * gigabyte))
    _ = pool.retire(members[0])

    Bays.unplug(members[2])
    pool = Pool.open(Bays.all())
    Console.print(pool.read("/saves/world.dat").utf8_lossy())  // a castle
    _ = pool.repair()
  }
}
```

demo/main.stet draws the drives as they come and go: `stet build demo/main.stet -o tmp/demo && tmp/demo`.

| Call | What it does |
|-|-|
| `Pool.format(drives, chunk_size)` | Makes a pool of two or more blank drives. Chunks are 64 MiB by default, and can be from 4 KiB to 4 GiB. |
| `Pool.open(drives)` | Finds the pool on these drives, even with one missing, and takes back any that were away. Drives that were parted, with a repair, a refill or a `carry_on` on both sides, are two pools. |
| `write`, `append`, `read`, `read_part` | Store and fetch a file's bytes. |
| `write_part(path, offset, bytes)` | Puts the bytes in place of a file's own from `offset` on, and writes only those. They may run past its end, but can't start beyond it (`:past_end`). It needs the room that an `append` would, and then frees the old bytes. |
| `make_folder`, `list`, `entry`, `rename`, `remove`, `remove_all` | Work on the tree. |
| `set_copies(folder, copies)` | Changes a folder's choice, and converts the files directly in it. |
| `room(copies)`, `usage()` | The largest file that one `write` can store now with that choice, up to 64 PiB, and how full each drive is. |
| `add_drive(drive)` | Moves chunks to it for as long as each move makes more room for two copies. A member that was wiped is refilled instead. |
| `retire(drive)` | Empties a drive, or fails with `:no_room` and changes nothing. |
| `compact()` | Packs partly empty chunks, to win back room after files are removed. |
| `missing_drives()`, `lost_files()` | Say which drives are gone, and which files went with them. |
| `carry_on()` | Marks the missing drives as away, so that the pool stores again without giving up on them. |
| `away_drives()`, `files_at_risk()` | Say which drives are away, and which two-copy files have bytes on only one drive that's present. |
| `repair()` | Gives up on the missing drives, and makes new second copies. |
| `drivepool.erase(drive)` | Makes another pool's drive blank. |

A call that fails does so with a `Problem` (problem.stet). A change is saved when its call returns.
While a drive is missing you can read, remove, add a drive and repair, but not store anything until
you carry on. If the drive is only unplugged, plug it in and open the pool again, and its files are back.

If two Pools have the same drives open, then once either has saved a change, every call of the other fails with
`:superseded`. Opening counts as a change, unless a drive is missing that isn't away, and none comes back.

A member that's been wiped, or given to another pool, is missing from the next call on. Neither `open`
nor `repair` writes to it. If it's blank, `add_drive` refills it, which needs every other member but no
free room. Its one-copy files are lost, as after a repair. If that's cut short, open the pool again,
and call `add_drive` once more if the drive is still missing. Opening counts a wiped member as missing even if it
has since joined a drive that the pool left behind. It then has to be erased before it's refilled.

A pool reaches its drives through the port `Drives`. `Rack` provides it, along with `Bays`, which
adds and unplugs drives and cuts the power. A drive is taken to answer rightly or not at all: files
have no checksums, so a drive that returns wrong bytes isn't noticed, even if the other copy is good.

## Lend a drive

```stet
members = [2000, 500, 500].map(size => Bays.add(size * gigabyte))
var pool = Pool.format(members)
pool.make_folder("/games", :one)
pool.write("/games/doom", "a maze")
pool.write("/world.dat", "a castle")

Bays.unplug(members[0])
_ = pool.carry_on()
Console.print(pool.lost_files().join(" "))     // /games/doom
Console.print(pool.files_at_risk().join(" "))  // /world.dat
pool.write("/world.dat", "a castle and a moat")  // It has two copies again.

Bays.plug_in(members[0])
pool = Pool.open(members)
Console.print(pool.read("/games/doom").utf8_lossy())  // a maze
Console.print(pool.read("/world.dat").utf8_lossy())   // a castle and a moat
```

`carry_on` gives the directories two copies on the drives that are present, and copies no file. If they
don't fit, it fails with `:no_room`, so add a drive or remove some files. If it's cut short, open the
pool and call it again. If another drive goes missing, storing stops until you carry on again or repair,
or that drive is back.

New bytes go only to the drives that are present, and `room` counts only those. A file that needs an
away drive can't be read or converted, but can be appended to, changed in part, replaced, renamed or removed.
`retire` and `compact` are refused, and a new drive joins without moving anything. A drive stays away, even
across restarts, until the pool is opened with it. That copies no file and needs no room.

**Choose `repair` instead** if the drive isn't coming back, or if you can't risk the files in
`files_at_risk` until it does. They rest on one drive, so if that dies, they can't be read until the away
drive returns. A repair gives them second copies now, but gives up for good on all that's in `lost_files`.
If that list is empty, a repair loses no file, unless another drive dies before it ends. **It gives up on an
away drive from its start,** so then the files at risk may be lost, even if that drive comes back. It never
puts a file at risk that wasn't. You can carry on first and repair later, and writing a file anew takes it
out of risk without a repair.

## Limits
- **Drives that all missed a change open as they last were.** If a second drive goes before one that
  was missing has caught up, opening may fail with `:too_many_missing`, or silently give the older state.
- **When parted groups meet, and they weren't both repaired, one wins.** That's the repaired one, if
  there is one. The other's removals and added drives are undone. A refill or a `carry_on` counts as a
  repair, so whoever borrows a drive mustn't carry on with it, or opening with it fails with `:mixed_pools`.
  A save or a retirement that a drive drops out of, and that still returns, counts as one too. Groups that
  parted over 256 repairs ago are taken for one pool, which hides the other's saves.
- **After two drives have dropped out, open all the drives before you change anything.** If the first was
  changed by itself, and then together with one that dropped out of a repair, or of what counts as one, opening
  them all may fail with `:too_many_missing`. Those two still open together, but without the others' files.
- **Opening a whole pool just to look supersedes the Pool that's using it.**
- **A Pool learns that it's superseded from the drives that answer.** If all that saw the change are unplugged,
  it answers as the pool was before. Pools that share no drive may not notice each other, and are parted groups.
- **A Pool that's opened with a drive missing has to see the directories' latest page,** until it has saved
  something itself. While neither copy answers, it can't tell whether it's superseded. It still lists what it knew,
  but reading a file fails with `:drive_missing`, and a change with `:too_many_missing`.
- **`files_at_risk` doesn't count the directories.** If a missing drive had a copy of them, every file rests on
  the other copy until `carry_on` or a repair has made a new one.
- **`room` holds for one `write`.** Many appends or many files may run out well before it.
- **`write_part` leaves a file in more pieces,** and the directories list each one. Many changes of 100 bytes or
  less can use up all the room, even of a pool that's mostly empty. So can rewriting files with `write`, if they
  nearly fill their chunks. `compact` doesn't join the pieces, so the room only comes back once the files are
  removed. A call, and the next `open`, also take longer the more pieces a file has.
- **Small chunks make a large pool slow.** With chunks of 4 KiB, each write is slower than the last, and 500,000
  files took minutes. With 16 KiB, so did repairing 8 GB after losing two drives at once.
- **One drive can take every large one-copy file,** since each may span all the drives.
- **A drive that answers only its size isn't missing** until a write to it fails or the pool is opened again.
  Till then `files_at_risk` and `repair` overlook it.
- **A drive that reads but no longer writes is missing** once a write to it has been tried, as opening does.
  Its one-copy files can't be read then, and it can't retire.
- **A blank member can't stand in for a dead one.** With one of each, add another drive and repair.
- **A retired or erased drive is blank only in its labels,** so whoever has it can still read the files' bytes.
  If it's unplugged or loses power as it retires, `retire` may succeed, and `format` refuse it until it's erased.
- **A refused retirement may succeed after `compact`.** A retirement or a repair counts the
  directories at the size that they need before any packing. `compact` needs every drive, so it can't
  help a repair.
- **Earlier versions of this package can't open a pool that this one has written to.** A wiped member that one
  of them added to a drive which was left behind can't be told from the member, so erase it.

## What's proved
The proofs cover the pool's record of where its chunks are, the sums and plans that it decides by, and the
order of some steps, in calls that return. A slot is the space for one chunk on a drive. **The rest is only
tested:** that the calls give those sums the right numbers and follow the plans, that the right bytes reach
the drives, and that they survive faults.
- **Slots.** Each drive's count of free slots is exactly what its chunks leave. No two chunks share a slot,
  and none lies past a drive's last slot. A drive leaves the record only if no chunk is on it.
- **Fitting chunks.** The test of whether drives can hold so many chunks is exact. What it accepts fits if each
  chunk goes to the emptiest drives, and what it refuses fits in no arrangement that keeps copies apart. The
  number of bytes that `room` reports is only tested.
- **Choosing drives.** A new two-copy chunk gets the two emptiest drives, and a one-copy chunk the emptiest.
  Moving a copy to the drive that rebalancing picks makes room for one more two-copy chunk, and no other
  single move makes any.
- **Plans for moving chunks.** Each move takes a copy to a drive that's staying, doesn't have the other copy,
  and has a free slot by then. No chunk moves twice. If the moves are made in order, every chunk keeps its
  copies, and the drives that are leaving end up empty. That they're the fewest is only tested.
- **Retiring and repairing.** If the other drives can hold the chunks as they are, and no chunk has both copies
  leaving, a plan is found with no packing. If they can't, the pool works out a number of chunks to free by
  packing that's enough, and refuses only if freeing all that it can wouldn't be. How many it can free, and
  the packing itself, are only tested.
- **Refusals write nothing to any drive,** when `retire`, `repair`, `carry_on` or `write_part` fails with
  `:no_room`, `write_part` with `:not_found` or `:past_end`, or `add_drive` with `:drive_in_use`. That they're
  refused at the right times is only tested.
- **Away drives.** Marking a drive as away, or as back, changes no chunk's place and no drive's count of free
  slots. The record takes an away drive back however full the pool is, and lets no new chunk be claimed on one.
  `carry_on` moves and marks nothing before the step that makes the present drives win when the others return.
  That this step works, and that nothing is written to an away drive, are only tested.
- **Opening.** The list of versions of the directories to try has none older than one that a drive's label
  confirms. That the labels are read rightly, and that the version chosen has every saved change, are only tested.
- **Changing part of a file.** `write_part` never calls the code that reads files' bytes, and passes on only
  the bytes given to be written, at most once. That the file then reads rightly, and that no other changes,
  are only tested.
- **Two Pools on the same drives.** No call that could change a Pool succeeds without having checked whether
  it's superseded. That the check notices, and comes first, is only tested.

## What's checked on every change
Two copies of a chunk are never on one drive. No byte is given out twice. Bytes given to a file have
as many copies as its folder chose.

## What's only tested
- Files and folders agree with a plain map, and after each step, the pool opens without any one drive
  and reads every folder and two-copy file.
- A drive can die, or the power fail, in the middle of any write, and a change is whole or absent.
  So is a format. The failed write may leave none of its bytes, all of them, its start or its end.
- `write_part` succeeds or fails as an `append` would, with a drive missing, away or neither. Outside the
  directories, it writes exactly the bytes given, once for each copy, and those it replaces count as room again.
- A drive that's unplugged at any write as it retires or joins can be added to the same Pool, once it's no member.
- A drive that misses a few reads loses nothing, and isn't taken for blank.
- A member that's erased, overwritten or has both labels spoiled is as good as unplugged. If it's gone
  to another pool, no file is read from it and nothing is written to it, even when it misses reads.
- Any member of a pool, however full, can be wiped and refilled, with a fault at any write. No file is
  read wrongly on the way, and afterward any one drive can be lost.
- If two groups of drives are used apart, then when they meet, either opening fails with
  `:mixed_pools` and each keeps the files that it wrote, or the pool has all of those files.
- A drive may drop out of any call, and have files removed on it alone. The drives then open together, with
  all that the call stored if it returned.
- While drives are lent and returned, with power cuts, files agree with a plain map, `room` is exact, and no
  byte of an away drive changes. Any one other drive can die, which takes no folder, and no two-copy file
  that wasn't at risk. With the away drives back, it takes none at all.
- Drives are regrouped and wiped at random, with faults, and each group may write, remove, add and retire drives,
  carry on and repair. No file is read wrongly, and a pool that opens with a drive that saw a file stored still has it.
- `carry_on` is refused for room just when no arrangement of the directories fits beside the files.
- A pool that was saved before drives could be away opens, and can carry on.
- Wherever a repair is stopped, a two-copy file that wasn't at risk still isn't, and survives the loss of any
  drive that the directories could spare before.
- A join, a retirement or a repair writes the directories just a few times, however large they are.
- Histories mix drives that go away and come back, die, are wiped and refilled, or turn up after a
  repair, with power cuts in any call, opening and `carry_on` included. No file is read wrongly. Apart
  from what a parted group did, no saved change is undone, as long as one drive that's present has it.
  The pool opens whenever at most one drive is down or behind, besides those that are away.
- One `write` the size of `room` fits, and one byte more doesn't. Huge pools report at most 64 PiB.
- On whole pools, a retirement or a repair is refused just when the files wouldn't fit packed tight
  beside the directories as they are before packing, and packs no more than it has to. New chunks go
  to the emptiest drives. Undoing a move between drives that stay would lose room, and no further move
  would gain any.
- In small pools, compared with every possible arrangement, a plan leaves the most room for two
  copies, and has the fewest moves that do.
- Of several Pools on the same drives, the first to save supersedes the rest, whose every call then fails and
  writes nothing. Whichever drives answer them, they read no other file's bytes. A drive that comes and goes
  doesn't supersede a Pool.

## How it works, and how fast
Files point at chunks (tree.stet), and chunks at slots on drives (layout.stet), so moving a chunk
changes one record, and copies only the bytes in use. New data never overwrites what's in force. It
takes effect when a batch of changes (catalog.stet) reaches the journal (journal.stet), which each
drive's labels lead to (label.stet). Opening first makes the labels agree (opening.stet). The whole
catalog is also kept in memory.

bench/main.stet uses a million small files and 300 GB of large ones. On one core, a small file took
about 3 µs to write, 9 µs to replace and 2 µs to read, and opening the pool took 7 s. On a faster
machine, where opening took 3 s, `carry_on` took 0.4 s, and opening with the drive back took 4 s.
There, changing 4 KiB of a 100 MB file took 17 µs, and after a million such changes the next opening took
16 s, since it replays them. In a 1 GB file, the 400,000th change took about 100 µs, and opening then took 24 s.
A Pool that's opened with a drive missing takes up to about 1 µs more for each read, to watch for another's changes.
