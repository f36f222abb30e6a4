# Reviews

## 2027-01-08, at 4535d34
I read all the code, and tried it through callers that aren't committed: two Pools on the same drives,
spoiled labels, a million files at three chunk sizes, 20 TB drives with 4 KiB chunks, 400,000
replacements, long runs of `write_part`, and the gaps below. The random fault histories found nothing in
five more minutes, three of them with 4,099-byte chunks and up to 12 small drives.

### Bugs, worst first
**1. A Pool that's opened with a drive missing reads another file's bytes, and undoes saves for good.**
```stet
members = [500, 500, 120].map(size => Bays.add(size * 1_000_000_000))
var server = Pool.format(members)
server.write("/world", "a castle")
server.write("/junk", "x")
Bays.unplug(members[2])
var viewer = Pool.open(members)
Bays.plug_in(members[2])
server.write("/world", "a palace")
server.write("/diary", "my diary")
Console.print(viewer.read("/world").utf8_lossy())              // my diary
viewer.remove("/junk")
Console.print(Pool.open(members).read("/world").utf8_lossy())  // my diary
```
- Right: /world reads "a palace", and /diary is kept, or else one of the Pools fails, as with `:superseded`.
  Both saves returned, and no drive missed a write. See NOTES.md's rule 4.
- Seen: every call succeeds. In the reopened pool /world holds the diary, /diary is `:not_found`, and
  `lost_files` is empty. `viewer.repair()` or `viewer.carry_on()` in place of `remove` does the same. The
  wrong read needs no unplugging, if the viewer is `Pool.open(members[..2])`.

**2. Small changes to one file use up all the room of a pool that's four-fifths empty.** On three drives of
8 KiB and 9 chunks of 16 KiB, write 40,000 bytes to /world, which leaves a `room(:two)` of 156,608. For each n
from 0 to 1,999, call `write_part("/world", n * 20, "abcd")`.
- Right: the calls succeed, since the file never grows. README.md says that the pieces level off "while the
  pool has free chunks", and warns only of a full pool.
- Seen: n = 808 fails with `:no_room`. `room` is 0 for both choices, even after `compact`, and an empty file
  is refused. With 100 bytes at random offsets, it took 2,197 and 4,918 calls in two trials, and /world then
  couldn't be written anew. Changes of 300 or 1,000 bytes did level off. Removing the file and compacting
  brings the room back.

**3. With small chunks, each write is slower than the last.** Format drives of 500, 500 and 120 GB with chunks
of 4,096 bytes, and write files /f1, /f2, … of 4,096 zeros each.
- Right: seconds. README.md allows that size and gives no warning, and with the default chunks a million of
  these files take 1 to 4 s.
- Seen: 125,000 files took 2 s and 250,000 took 9 s. 500,000 took 40 to 175 s, varying by run, and 750,000
  weren't done after 500 s. With 16 KiB chunks and files, a million took 72 s on a busy machine.

**4. Until a new pool is first reopened, a member with one intact label can be taken for blank.** Format two
drives of 500 GB, and write /world. Write 64 zeros at byte 4,096 of the first, which spoils only its second
label. Unplug the other drive, and open the pool.
- Right: it opens and reads /world. NOTES.md says that with one label left, a member is "trusted as before".
- Seen: `:no_pool`, and `Pool.format` then takes that drive, with the last copy of /world, without `erase`. If
  the pool was opened once before the damage, /world is read and `format` fails with `:drive_in_use`.

### Known gaps that could hurt a user, for the owner to decide
README.md or NOTES.md names each of these, and I saw each. The owner has already called the first two faults.
- **A save is undone silently.** One of two drives drops out of a `write` that returns. It's opened alone, and
  another file is removed. Opened together, the drives give the old contents.
- **The whole pool won't open.** The drive with the directories' last copy drops out of a `repair`, and files
  are removed on it alone. Opening all three drives then fails with `:too_many_missing`.
- **One drive can take every game.** Ten one-copy files of 300 MB on four equal drives were all lost with one
  drive, since each spans them all. A user might expect to lose about a quarter.
- **One changed byte on a drive is read as the file's,** though the other copy is good.
- **A wiped member is trusted again** if it's added to a drive that a repair left behind. Opened with its own
  pool, it gave "????????" for a two-copy file, with no drive reported missing.
- **A drive that answers only its size isn't missing** until a write to it fails or the pool is opened again.
  Till then `files_at_risk` is empty, and `repair` succeeds and does nothing, though files have one copy.
- **A borrower's `carry_on` keeps a lent drive from coming back.** Opening with it fails with `:mixed_pools`.
- **After 256 more repairs or `carry_on`s, two parted pools are taken for one,** and the other's saves are
  hidden with no `:mixed_pools`.
- **A drive that missed a removal, opened alone, has the file again.**
- **Opening is slow after many `write_part`s:** 72 s after 800,000 changes of 4 KiB to a 1 GB file.
- **Small appends get little of the room.** Appending 20 bytes to two files in turn stored 32,760 bytes
  where `room` was 196,608.

## 2027-01-08, at c6b82bd
A second look at the same code, through callers that aren't committed. I tried a fault at the writes of a
repair and of a retirement, repairing two drives at once, long runs of plain `write`, and the gaps below.

These found nothing: converting, renaming and moving a folder of a million files, a tree 200,000 folders deep,
and retiring 198 of 200 drives. Six million random steps, with long and odd names, brim-full pools, lending,
wiping and power cuts, gave no wrong byte, wrong `room` or panic. Six times, a repair that was cut short put a
safe file at risk, as in bug 5.

### Bugs, worst first, numbered on from those above
**5. A repair that has to pack can lose a file whose two drives never failed.**
```stet
members = [2, 2, 1, 1].map(chunks => Bays.add(8192 + chunks * 16_384))
var pool = Pool.format(members, 16_384)
pool.write("/diary", "my diary")                 // It goes to drives 0 and 1.
pool.write("/junk", List.filled(16_376, u8(0)))
pool.write("/world", "a castle and a moat")      // It goes to drives 2 and 3.
pool.remove("/junk")
Bays.unplug(members[3])
_ = pool.carry_on()                // Only /world is at risk, and `lost_files` is empty.
Bays.unplug_after(15, members[2])  // Drive 2 dies during the repair.
_ = pool.repair() catch _ {}
Bays.plug_in(members[3])
pool = Pool.open(members)          // `lost_files` is /diary and /world.
```
- Right: /diary reads "my diary". It wasn't at risk, and only one drive died. See SPEC.md's "Losing any one
  drive", and NOTES.md's rules 2 and 10.
- Seen: reading it fails with `:drive_missing`, and with `:lost` once the repair is finished. Drive 2 needn't die
  during the call: if a power cut stops the repair at that stage, losing the drive afterward takes /diary too.

**6. A repair loses a file though `lost_files` was empty, and a good copy is plugged in.** Do as in bug 5, with
0 in place of 15.
- Right: /world is read from drive 3, which hasn't been written to. README.md says of `lost_files`, "If that list
  is empty, a repair loses no file", and advises a repair to protect the files at risk. With no repair, the same
  death loses nothing once drive 3 is back. NOTES.md does say that a drive stops being away when its repair
  begins, so if the owner wants this, it's README.md's promise that's wrong.
- Seen: /world fails with `:drive_missing`, and with `:lost` after another repair. `add_drive` refuses drive 3 with
  `:drive_in_use`, and opening it alone fails with `:too_many_missing`. With README.md's drives of 2,000, 500 and
  500 GB and the first away, the third's death at any of the repair's first ten writes also leaves the save
  unreadable, though there the first drive can still be opened alone.

**7. Rewriting files at the same sizes can use up all the room, with no `write_part`.** On three drives of 8 KiB
and 9 chunks of 16 KiB, write 63 + i zeros to "/p{i}", for each i from 0 to 199. That's 32,500 bytes, and leaves a
`room(:two)` of 98,572. Then keep writing one of them anew, picked by `rng.below(200)` from `random.new(1)`.
- Right: the writes succeed, since no file is added and none grows. README.md warns only of many appends, many
  files and `write_part`.
- Seen: the 2,776th fails with `:no_room`. `room` is 0 for both choices, even after `compact`, and an empty file is
  refused. It takes files that nearly fill their chunks. With each one byte smaller, no write failed in 100,000,
  but the room fell to 33,236. None failed in hundreds of trials with sizes that I hadn't picked.

**8. Repairing two drives at once takes minutes with small chunks.** Format four drives of 500 GB with chunks of
16 KiB, and write 800 files of 10,000,000 zeros. Unplug the first and the third, which loses no file, and repair.
- Right: about 2 s. With only the first unplugged, it copies half as much in 0.9 s.
- Seen: 164 s. For 1, 2 and 4 GB of files it took 2, 8 and 33 s. With 1 GB it was as slow if one of the two was
  away. With the default chunks, the 8 GB take 0.2 s.

### More gaps that could hurt a user, for the owner to decide
I saw each of these. README.md or NOTES.md allows all but the last.
- **A blank member can't stand in for a dead one.** Of three drives, one is wiped and one dies. The two good ones
  could hold everything, but `add_drive` fails with `:drive_missing`, and `repair` and `carry_on` with `:no_room`.
- **A drive that reads but no longer writes takes its games with it.** Once `retire` has tried to write to it, its
  one-copy files fail with `:drive_missing`, even after opening all the drives again, and it can't retire.
- **Looking stops the server.** If a second program only opens the drives and lists a folder, the first one's next
  `write` fails with `:superseded`.
- **A superseded Pool can answer again.** A newer Pool carried on without one drive and replaced a save. With only
  that drive plugged in, the older Pool stopped failing and read the old save.
- **Choosing one copy to win room needs room.** With 140,000 bytes in a two-copy folder of bug 7's drives, and a
  `room(:two)` of 56,608, `set_copies(folder, :one)` fails with `:no_room`.
- **Giving a folder two copies leaves its subfolders' files with one.**
- **A retired drive is blank only in its labels.** The friend who takes it home can read the saves' bytes from it.
  If the power fails as it's erased, `retire` still succeeds, and `format` refuses the drive with `:drive_in_use`.
