# Reviews

## 2027-01-08, at 4535d34
I read all the code, and tried it through callers that aren't committed: two Pools on the same drives,
spoiled labels, a million files at three chunk sizes, 20 TB drives with 4 KiB chunks, 400,000
replacements, long runs of `write_part`, and the gaps below. The random fault histories found nothing in
five more minutes, three of them with 4,099-byte chunks and up to 12 small drives.

### Bugs, worst first
**1. A Pool that's opened with a drive missing reads another file's bytes, and undoes saves for good.**
```stet
members = [500, 500, 120].map(size => Bays.add(size * 1_000_000_000))
var server = Pool.format(members)
server.write("/world", "a castle")
server.write("/junk", "x")
Bays.unplug(members[2])
var viewer = Pool.open(members)
Bays.plug_in(members[2])
server.write("/world", "a palace")
server.write("/diary", "my diary")
Console.print(viewer.read("/world").utf8_lossy())              // my diary
viewer.remove("/junk")
Console.print(Pool.open(members).read("/world").utf8_lossy())  // my diary
```
- Right: /world reads "a palace", and /diary is kept, or else one of the Pools fails, as with `:superseded`.
  Both saves returned, and no drive missed a write. See NOTES.md's rule 4.
- Seen: every call succeeds. In the reopened pool /world holds the diary, /diary is `:not_found`, and
  `lost_files` is empty. `viewer.repair()` or `viewer.carry_on()` in place of `remove` does the same. The
  wrong read needs no unplugging, if the viewer is `Pool.open(members[..2])`.

**2. Small changes to one file use up all the room of a pool that's four-fifths empty.** On three drives of
8 KiB and 9 chunks of 16 KiB, write 40,000 bytes to /world, which leaves a `room(:two)` of 156,608. For each n
from 0 to 1,999, call `write_part("/world", n * 20, "abcd")`.
- Right: the calls succeed, since the file never grows. README.md says that the pieces level off "while the
  pool has free chunks", and warns only of a full pool.
- Seen: n = 808 fails with `:no_room`. `room` is 0 for both choices, even after `compact`, and an empty file
  is refused. With 100 bytes at random offsets, it took 2,197 and 4,918 calls in two trials, and /world then
  couldn't be written anew. Changes of 300 or 1,000 bytes did level off. Removing the file and compacting
  brings the room back.

**3. With small chunks, each write is slower than the last.** Format drives of 500, 500 and 120 GB with chunks
of 4,096 bytes, and write files /f1, /f2, … of 4,096 zeros each.
- Right: seconds. README.md allows that size and gives no warning, and with the default chunks a million of
  these files take 1 to 4 s.
- Seen: 125,000 files took 2 s and 250,000 took 9 s. 500,000 took 40 to 175 s, varying by run, and 750,000
  weren't done after 500 s. With 16 KiB chunks and files, a million took 72 s on a busy machine.

**4. Until a new pool is first reopened, a member with one intact label can be taken for blank.** Format two
drives of 500 GB, and write /world. Write 64 zeros at byte 4,096 of the first, which spoils only its second
label. Unplug the other drive, and open the pool.
- Right: it opens and reads /world. NOTES.md says that with one label left, a member is "trusted as before".
- Seen: `:no_pool`, and `Pool.format` then takes that drive, with the last copy of /world, without `erase`. If
  the pool was opened once before the damage, /world is read and `format` fails with `:drive_in_use`.

### Known gaps that could hurt a user, for the owner to decide
README.md or NOTES.md names each of these, and I saw each. The owner has already called the first two faults.
- **A save is undone silently.** One of two drives drops out of a `write` that returns. It's opened alone, and
  another file is removed. Opened together, the drives give the old contents.
- **The whole pool won't open.** The drive with the directories' last copy drops out of a `repair`, and files
  are removed on it alone. Opening all three drives then fails with `:too_many_missing`.
- **One drive can take every game.** Ten one-copy files of 300 MB on four equal drives were all lost with one
  drive, since each spans them all. A user might expect to lose about a quarter.
- **One changed byte on a drive is read as the file's,** though the other copy is good.
- **A wiped member is trusted again** if it's added to a drive that a repair left behind. Opened with its own
  pool, it gave "????????" for a two-copy file, with no drive reported missing.
- **A drive that answers only its size isn't missing** until a write to it fails or the pool is opened again.
  Till then `files_at_risk` is empty, and `repair` succeeds and does nothing, though files have one copy.
- **A borrower's `carry_on` keeps a lent drive from coming back.** Opening with it fails with `:mixed_pools`.
- **After 256 more repairs or `carry_on`s, two parted pools are taken for one,** and the other's saves are
  hidden with no `:mixed_pools`.
- **A drive that missed a removal, opened alone, has the file again.**
- **Opening is slow after many `write_part`s:** 72 s after 800,000 changes of 4 KiB to a 1 GB file.
- **Small appends get little of the room.** Appending 20 bytes to two files in turn stored 32,760 bytes
  where `room` was 196,608.
