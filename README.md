# drivepool

drivepool is a Stet package that turns a heap of simulated drives, of any sizes, into one file system. Each
folder keeps either one copy of its files, which suits games that you can reinstall, or two, which suits saves.
If any one drive dies, you can still list every folder and read every two-copy file. Drives can be added, lent
and retired while the pool is in use.

The pool's bookkeeping and its plans for moving data are proved. That the right bytes reach the drives, and
survive faults, is only tested. The details are under [What's proved](#whats-proved).

## Use it
Make a program and add the package to it, where PATH is this folder:

```sh
stet new heap tool empty
cd heap
stet add PATH friends/drivepool
echo '  may use Random' >> package.stet
```

The last line lets the package draw random numbers, which it uses to tell pools and their versions apart. Put
this in src/main.stet, and then run `stet run`. It prints what the comments say.

```stet
import friends/drivepool { Pool }
import friends/drivepool/drives { Drives }
import friends/drivepool/rack { Bays, Rack }

const gigabyte = 1_000_000_000

fn main() {
  with Drives, Bays = Rack.new() {
    members = [120, 500, 2000].map(size => Bays.add(size * gigabyte))
    var pool = Pool.format(members)
    pool.make_folder("/games", :one)
    pool.make_folder("/saves", :two)
    pool.write("/saves/world.dat", "a castle")
    Console.print("{pool.room(:two) / gigabyte} GB for saves")  // 619 GB for saves

    _ = pool.add_drive(Bays.add(1000 * gigabyte))
    _ = pool.retire(members[0])

    Bays.unplug(members[2])
    pool = Pool.open(Bays.all())
    Console.print(pool.read("/saves/world.dat").utf8_lossy())  // a castle
    _ = pool.repair()
  }
}
```

A pool reaches its drives through the port `Drives`. `Rack` provides that port, along with `Bays`, which lets you
add and unplug drives and cut the power. To see drives drawn as they come and go, run `stet run demo/main.stet`
in this folder.

This page uses four words for a pool's parts:
- A **member** is a drive that belongs to the pool.
- A **chunk** is the unit in which the pool claims space, always from the emptiest drives. Chunks move when a
  drive joins or retires.
- The **directories** are the pool's record of its folders, files and members. They have chunks of their own,
  with two copies.
- A **label** says which pool a drive belongs to, and where the latest directories begin. Each member has two
  labels, in its first 8 KiB. A drive with none is blank.

| Call | What it does |
|-|-|
| `Pool.format(drives, chunk_size)` | It makes a pool of two or more blank drives. Chunks are 64 MiB by default, and can be from 4 KiB to 4 GiB. |
| `Pool.open(drives)` | It finds the pool on these drives, even if one of its members is gone. |
| `write`, `append`, `read`, `read_part` | These store and fetch a file's bytes. |
| `write_part(path, offset, bytes)` | It puts the bytes in place of a file's own from `offset` on, and writes only those. They may run past its end, but can't start beyond it (`:past_end`). It needs the room that an `append` would, and then frees the old bytes. |
| `make_folder`, `list`, `entry`, `rename`, `remove`, `remove_all` | These work on the tree of folders. |
| `set_copies(folder, copies)` | It changes a folder's choice, and converts the files directly in it. Subfolders keep their own choices. |
| `room(copies)` | It gives the size of the largest file that one `write` can store now with that choice, up to 64 PiB. |
| `usage()` | It says how full each drive is. |
| `add_drive(drive)` | It adds a member, and moves chunks to it for as long as each move makes more room for two copies. |
| `retire(drive)` | It empties a member and lets it go, or fails with `:no_room` and changes nothing. |
| `compact()` | It packs partly empty chunks, which can raise the room after files are removed. |
| `drivepool.erase(drive)` | It makes another pool's drive blank. |

A change is saved when its call returns. A call that fails does so with a `Problem`, and problem.stet lists those.

## When a drive is gone
| The drive is | What that means | What to call |
|-|-|-|
| **missing** | The pool can't use this member. It's unplugged, dead or wiped, or wasn't passed to `open`, or has missed a write. | If it can come back, plug it in and call `Pool.open` with it. Otherwise call `carry_on()` to wait for it, or `repair()` to give it up. |
| **away** | It's missing, and `carry_on` has marked it as one to wait for. It keeps its files, and nothing is written to it. | Call `Pool.open` with it once it's back, or `repair()` to give it up. |
| **wiped** | It's a member whose labels have been erased, spoiled or replaced by another pool's. It's missing from the next call on. | Call `add_drive`, which refills it. If it isn't blank, call `drivepool.erase` first. |
| **given up** | A repair has dropped it for good, and makes new second copies on the other drives. The files that needed it keep their names and sizes, but reading them fails with `:lost`. | Write those files again, or remove them. If the drive turns up, `add_drive` takes it as an empty one. |

While a drive is missing and isn't away, you can read, remove files and add a drive, but you can't store
anything. `missing_drives()` and `away_drives()` list the drives. `lost_files()` lists the files that can't be
read, and `files_at_risk()` lists the two-copy files that have some bytes on only one drive that's present.

**A refill** needs every other member, but no free room. The drive's one-copy files are lost, as after a repair.
If a refill is cut short, open the pool again, and call `add_drive` once more if the drive is still missing.
Neither `open` nor `repair` writes to a wiped drive.

**Carrying on** gives the directories two copies on the drives that are present, and copies no file. If they
don't fit, it fails with `:no_room`, so add a drive or remove some files. If it's cut short, open the pool and
call it again. If another drive goes missing, storing stops until you carry on again or repair, or that drive
is back.

While a drive is away, new bytes go only to the drives that are present, and `room` counts only those. A file
that needs the drive can't be read or converted, but can be appended to, changed in part, replaced, removed, or
renamed without converting. `retire` and `compact` are refused, and a new drive joins without moving anything.
The drive stays away, even across restarts, until the pool is opened with it. That copies no file and needs no room.

**A repair** is the better choice if the drive isn't coming back, or if you can't risk the files in
`files_at_risk` until it does. They rest on one drive, so if that dies, they can't be read until the away
drive returns. A repair gives them second copies now, but gives up for good on all that's in `lost_files`.
If that list is empty, a repair loses no file, unless another drive dies before it ends. **It gives up on an
away drive from its start,** so then the files at risk may be lost, even if that drive comes back. It never
puts a file at risk that wasn't. You can carry on first and repair later, and writing a file anew takes it
out of risk without a repair.

## Lend a drive
This program lends out its largest drive, goes on saving, and takes the drive back. Run it as you did the first.

```stet
import friends/drivepool { Pool }
import friends/drivepool/drives { Drives }
import friends/drivepool/rack { Bays, Rack }

const gigabyte = 1_000_000_000

fn main() {
  with Drives, Bays = Rack.new() {
    members = [2000, 500, 500].map(size => Bays.add(size * gigabyte))
    var pool = Pool.format(members)
    pool.make_folder("/games", :one)
    pool.write("/games/doom", "a maze")
    pool.write("/world.dat", "a castle")

    Bays.unplug(members[0])
    _ = pool.carry_on()
    Console.print(pool.lost_files().join(" "))     // /games/doom
    Console.print(pool.files_at_risk().join(" "))  // /world.dat
    pool.write("/world.dat", "a castle and a moat")

    Bays.plug_in(members[0])
    pool = Pool.open(members)
    Console.print(pool.read("/games/doom").utf8_lossy())  // a maze
    Console.print(pool.read("/world.dat").utf8_lossy())   // a castle and a moat
  }
}
```

## Using the drives from two places
**Two Pools may have the same drives open.** Once either has saved a change, the other is superseded, and its
every call fails with `:superseded`. Opening counts as a change, unless a drive is missing that isn't away, and
none comes back.

**A pool's drives may also be opened in separate groups,** as when a friend opens the drive that they borrowed.
These are called parted groups. A group can remove files and add drives, but it has to repair, refill or carry
on before it can store anything. When the groups are opened together again, each of those three counts as a
repair. So does a save or a retirement that still returns after a drive has dropped out of it, which means that
the drive missed one of its writes. If both groups were repaired, they are two pools, and opening them together
fails with `:mixed_pools`.

## Limits
You can meet these in ordinary use:
- **One drive can take every large one-copy file with it.** Each file may span all the drives, and a repair
  gives up on the whole of it.
- **`room` holds for one `write`.** Many appends or many files may run out well before it. In one small pool,
  appends of 20 bytes got a sixth of the room.
- **Opening a whole pool just to look supersedes the Pool that's using it.**
- **`write_part` leaves a file in more pieces,** and the directories list each one. Many changes of 100 bytes or
  less can use up all the room, even of a pool that's mostly empty. So can rewriting files with `write`, if they
  nearly fill their chunks. `compact` doesn't join the pieces, so the room only comes back once the files are
  removed. A call, and the next `open`, also take longer the more pieces a file has.
- **A refused retirement may succeed after `compact`.** A retirement or a repair counts the
  directories at the size that they need before any packing. `compact` needs every drive, so it can't
  help a repair.
- **A retired or erased drive is blank only in its labels,** so whoever has it can still read the files' bytes.
  If it's unplugged or loses power as it retires, `retire` may succeed, and `format` refuse it until it's erased.
- **Small chunks make a large pool slow.** With chunks of 4 KiB, each write is slower than the last, and 500,000
  files took minutes. With 16 KiB, so did repairing 8 GB after losing two drives at once.
- **`files_at_risk` doesn't count the directories.** If a missing drive had a copy of them, every file rests on
  the other copy until `carry_on` or a repair has made a new one.
- **When parted groups meet, and they weren't both repaired, one wins.** That's the repaired one, if there is
  one, and the other's removals and added drives are undone. Whoever borrows a drive mustn't carry on with it,
  or both groups will count as repaired. Groups that parted over 256 repairs ago are taken for one pool, which
  hides the other's saves.
- **Earlier versions of this package can't open a pool that this one has written to.** They also lack one
  safeguard. If a wiped member is added to a parted group, its own pool still counts it as missing. But if an
  earlier version added it, it can't be told from the member that it was, so erase it.

These take a faulty drive, or several faults together:
- **Files have no checksums.** A drive is taken to answer rightly or not at all, so one that returns wrong bytes
  isn't noticed, even if the other copy is good.
- **A drive that reads but no longer writes is missing** once a write to it has been tried, as opening does.
  Its one-copy files can't be read then, and it can't retire.
- **A drive that answers only its size isn't missing** until a write to it fails or the pool is opened again.
  Till then `files_at_risk` and `repair` overlook it.
- **A blank member can't stand in for a dead one.** With one of each, add another drive and repair.
- **Drives that all missed a change open as they last were,** so a file that was removed is there again. If a
  second drive goes before one that was missing has caught up, opening may fail with `:too_many_missing`, or
  silently give the older state.
- **A Pool learns that it's superseded from the drives that answer.** If all that saw the change are unplugged,
  it answers as the pool was before. Pools that share no drive may not notice each other, and are parted groups.
- **A Pool that's opened with a drive missing has to see the end of the directories,** where another Pool would
  add its changes, until it has saved something itself. While neither copy of that answers, it can't tell whether
  it's superseded. It still lists what it knew, but reading a file fails with `:drive_missing`, and a change with
  `:too_many_missing`.
- **After two drives have dropped out, open all the drives before you change anything.** If the first was
  changed by itself, and then together with one that dropped out of a repair, or of what counts as one, opening
  them all may fail with `:too_many_missing`. Those two still open together, but without the others' files.
- **`carry_on` can panic if two drives come back during the call,** and they have both copies of some of the
  directories. It has written nothing by then.

## What's proved
The proofs cover the pool's record of where its chunks are, the sums and plans that it decides by, and the
order of some steps, in calls that return. A slot is the space for one chunk on a drive. **The rest is only
tested:** that the calls give those sums the right numbers and follow the plans, that the right bytes reach
the drives, and that they survive faults.
- **Slots.** Each drive's count of free slots is exactly what its chunks leave. No two chunks share a slot,
  and none lies past a drive's last slot. A drive leaves the record only if no chunk is on it.
- **Fitting chunks.** The test of whether drives can hold so many chunks is exact. What it accepts fits if each
  chunk goes to the emptiest drives, and what it refuses fits in no arrangement that keeps copies apart. The
  number of bytes that `room` reports is only tested.
- **Choosing drives.** A new two-copy chunk gets the two emptiest drives, and a one-copy chunk the emptiest.
  Moving a copy to the drive that rebalancing picks makes room for one more two-copy chunk, and no other
  single move makes any.
- **Plans for moving chunks.** Each move takes a copy to a drive that's staying, doesn't have the other copy,
  and has a free slot by then. No chunk moves twice. If the moves are made in order, every chunk keeps its
  copies, and the drives that are leaving end up empty. That they're the fewest is only tested.
- **Retiring and repairing.** If the other drives can hold the chunks as they are, and no chunk has both copies
  leaving, a plan is found with no packing. If they can't, the pool works out a number of chunks to free by
  packing that's enough, and refuses only if freeing all that it can wouldn't be. How many it can free, and
  the packing itself, are only tested.
- **Refusals write nothing to any drive,** when `retire`, `repair`, `carry_on` or `write_part` fails with
  `:no_room`, `write_part` with `:not_found` or `:past_end`, or `add_drive` with `:drive_in_use`. That they're
  refused at the right times is only tested.
- **Away drives.** Marking a drive as away, or as back, changes no chunk's place and no drive's count of free
  slots. The record takes an away drive back however full the pool is, and lets no new chunk be claimed on one.
  `carry_on` moves and marks nothing before the step that makes the present drives win when the others return.
  That this step works, and that nothing is written to an away drive, are only tested.
- **Opening.** The list of versions of the directories to try has none older than one that a drive's label
  confirms. That the labels are read rightly, and that the version chosen has every saved change, are only tested.
- **Changing part of a file.** `write_part` never calls the code that reads files' bytes, and passes on only
  the bytes given to be written, at most once. That the file then reads rightly, and that no other changes,
  are only tested.
- **Two Pools on the same drives.** No call that could change a Pool succeeds without having checked whether
  it's superseded. That the check notices, and comes first, is only tested.

## What's checked on every change
The pool checks three rules as it runs. Two copies of a chunk are never on one drive. No byte is given out
twice. Bytes given to a file have as many copies as its folder chose.

## What's only tested
- Files and folders agree with a plain map, and after each step, the pool opens without any one drive
  and reads every folder and two-copy file.
- A drive can die, or the power fail, in the middle of any write, and a change is whole or absent.
  So is a format. The failed write may leave none of its bytes, all of them, its start or its end.
- `write_part` succeeds or fails as an `append` would, with a drive missing, away or neither. Outside the
  directories, it writes exactly the bytes given, once for each copy, and those it replaces count as room again.
- A drive that's unplugged at any write as it retires or joins can be added to the same Pool, once it's no member.
- A drive that misses a few reads loses nothing, and isn't taken for blank.
- A member that's erased, overwritten or has both labels spoiled is as good as unplugged. If it's gone
  to another pool, no file is read from it and nothing is written to it, even when it misses reads.
- Any member of a pool, however full, can be wiped and refilled, with a fault at any write. No file is
  read wrongly on the way, and afterward any one drive can be lost.
- If two groups of drives are used apart, then when they meet, either opening fails with
  `:mixed_pools` and each keeps the files that it wrote, or the pool has all of those files.
- A drive may drop out of any call, and have files removed on it alone. The drives then open together, with
  all that the call stored if it returned.
- While drives are lent and returned, with power cuts, files agree with a plain map, `room` is exact, and no
  byte of an away drive changes. Any one other drive can die, which takes no folder, and no two-copy file
  that wasn't at risk. With the away drives back, it takes none at all.
- Drives are regrouped and wiped at random, with faults, and each group may write, remove, add and retire drives,
  carry on and repair. No file is read wrongly, and a pool that opens with a drive that saw a file stored still has it.
- `carry_on` is refused for room just when no arrangement of the directories fits beside the files.
- A pool that was saved before drives could be away opens, and can carry on.
- Wherever a repair is stopped, a two-copy file that wasn't at risk still isn't, and survives the loss of any
  drive that the directories could spare before.
- A join, a retirement or a repair writes the directories just a few times, however large they are.
- Histories mix drives that go away and come back, die, are wiped and refilled, or turn up after a
  repair, with power cuts in any call, opening and `carry_on` included. No file is read wrongly. Apart
  from what a parted group did, no saved change is undone, as long as one drive that's present has it.
  The pool opens whenever at most one drive is down or behind, besides those that are away.
- One `write` the size of `room` fits, and one byte more doesn't. Huge pools report at most 64 PiB.
- On whole pools, a retirement or a repair is refused just when the files wouldn't fit packed tight
  beside the directories as they are before packing, and packs no more than it has to. New chunks go
  to the emptiest drives. Undoing a move between drives that stay would lose room, and no further move
  would gain any.
- In small pools, compared with every possible arrangement, a plan leaves the most room for two
  copies, and has the fewest moves that do.
- Of several Pools on the same drives, the first to save supersedes the rest, whose every call then fails and
  writes nothing. Whichever drives answer them, they read no other file's bytes. A drive that comes and goes
  doesn't supersede a Pool.

## How it works, and how fast
Files point at chunks (tree.stet), and chunks at slots on drives (layout.stet), so moving a chunk
changes one record, and copies only the bytes in use. New data never overwrites what's in force. It
takes effect when a batch of changes to the directories is committed (store.stet).

The code keeps the directories whole in memory, as the catalog (catalog.stet). On the drives they are the journal
(journal.stet), which is a snapshot of the catalog followed by the batches since. saver.stet writes both, and has
the labels (label.stet) lead to the latest snapshot. Opening first makes the labels agree (opening.stet), and
health.stet decides which drives may be used.

bench/main.stet uses a million small files and 300 GB of large ones. On one core, a small file took
about 3 µs to write, 9 µs to replace and 2 µs to read, and opening the pool took 7 s. On a faster
machine, where opening took 3 s, `carry_on` took 0.4 s, and opening with the drive back took 4 s.
There, changing 4 KiB of a 100 MB file took 17 µs, and after a million such changes the next opening took
16 s, since it replays them. In a 1 GB file, the 400,000th change took about 100 µs, and opening then took 24 s.
In another run, opening took 72 s after 800,000 changes.
A Pool that's opened with a drive missing takes up to about 1 µs more for each read, to watch for another's changes.
