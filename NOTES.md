# Notes

## Rules that must always hold
1. The two copies of my data are never on the same drive.
2. Whichever one drive dies or is wiped, and whenever, I can still list every folder and read every two-copy
   file. While drives are away, that leaves out the files that were at risk or unreadable already, until those
   drives are back. I can always refill a wiped drive of a pool that's otherwise whole. Once a drive is
   refilled, or is back from being away, any one drive can be lost again.
3. A drive retires only if the others can hold everything under rules 1 and 2. If they can't, nothing changes.
4. I read back exactly what I last saved, or the call fails. I'm never given another file's bytes, or a wiped
   drive's, wherever a refill is cut short. A power cut never leaves half a change. `write_part` changes just
   the bytes that I gave, in just that file. A drive that's back from being away has each of its files that
   I haven't replaced or removed, as last saved.
5. The room that the pool reports is real: one `write` of that size fits, and one byte more doesn't.
   Where more than 64 PiB would fit, it's 64 PiB.
6. Space comes from the emptiest drives, and no chunk is moved for nothing.
7. Changing a few bytes of a large file never copies the rest of it.
8. The pool never writes to a drive that now belongs to an unrelated pool.
9. A save that returned is never silently undone when the pool is opened with a drive that saw it, even if
   another was away or dropped out of it.
10. Once either of two Pools has saved a change, every call of the other fails and writes nothing.
11. A repair never puts a file at risk that wasn't, wherever it's cut short.

## Other rules
Files and folders:
- A name has at most 255 bytes, and isn't "." or "..". Slashes at a path's ends, or doubled, mean nothing.
- The top folder starts with two copies, and can't be removed or renamed.
- `rename` never replaces anything. `write` and `append` make the file if there's none, but not its folder.
- `write_part` reports `:past_end` before a missing drive or a lack of room. Given no bytes, it fails
  wherever an empty `append` would.

Room:
- Replacing or converting files needs room for the new copies beside the old, even from two copies to one.
  Removing needs none.
- `write_part` claims a new chunk rather than spread its bytes over more than four gaps, if that leaves a chunk
  for the directories. The gaps count as room for the file's choice, and `compact` frees them for the other.
- Directories need two-copy room. When they can't grow, the room is 0 for both choices, and even an
  empty file is refused. It's also 0 while a drive is missing that isn't away.
- What's left of a drive after its last whole chunk isn't used.

Missing and away drives:
- `read_part` gives any part of a file that's on the drives that are present. Converting a file that needs an
  away drive fails with `:drive_missing` even if there's no room either.
- A drive's label is read before each use of it. If that isn't answered, the drive isn't read, or
  counts as having missed the write.
- A drive that missed a change counts as down until the pool has been opened with it, and has written to it.
- `carry_on` moves only the directories' chunks that were on the missing drives. If that's the only way
  to fit, it also gives up their spare chunks, or moves others of theirs to make way.
- `carry_on` does nothing if every missing drive is away already. It fails with `:drive_missing` if a repair
  was left unfinished, and with `:too_many_missing` if both copies of the directories are missing.
- Spare space in a chunk that has a copy on an away drive isn't used.
- A drive's coming back is saved by the `open` that finds it, so any drive that's missing then has missed a change.

Wiped drives:
- A member is wiped once neither of its labels is intact, and is trusted while one is. But until a new pool is
  first reopened, one with only its first label counts as blank without the others, even for `format`.
- A refill puts each copy back where it was, and moves nothing else. Its traffic counts the directories'
  chunks, but not their bytes. A member that doesn't answer isn't known to be blank, so it's `:drive_in_use`.
- A drive stops being away as soon as its refill has begun. It's blank until its labels, which are written last.
  If it drops out just then, the same Pool can refill it again, and opening the pool with it finds it refilled.

Calls that are cut short:
- If `add_drive`, `retire`, `compact` or `repair` is cut short, its finished moves stay. A drive that
  joined stays joined, and `compact` finishes its rebalancing. The others can be called again.
- If `format` is cut short, either `open` finds the whole pool, or it fails with `:no_pool` and the
  drives count as blank.
- A call that fails with `:too_many_missing` partway may have been saved. Open the pool again to see.

Parted groups, and two Pools:
- `add_drive` takes a former member without `erase`, unless it's been through a repair that this pool hasn't,
  or anything that README.md counts as one.
- When parted groups meet and neither was repaired, the one with the later label wins.
- A drive that's unplugged after its last write of a save hasn't dropped out of it. So it may be repaired or
  carried on with apart, and then wins with no `:mixed_pools`.
- While drives are away, a Pool's first call that stores something or adds a drive writes new labels first. If
  a drive drops out just then, it fails with `:drive_missing`, but counts as a repair against a group with that
  drive. However often that's done, it uses up none of the 256 repairs that a pool remembers.
- A Pool watches every member that isn't away or given up on for another Pool's changes, even one that it
  wasn't opened with. If one was unplugged then, and turns up with a later change, that supersedes the Pool
  even if it was made before.
