# Notes

## Open questions
- **May a pool take new data while a drive is missing?** The spec only promises reading. The pool
  refuses until it's repaired, since the new file's directory entry might have just one copy.
- **How full should a new drive get?** The spec wants little traffic, so chunks move only while each
  move adds room for two copies. A join that gains nothing by moving moves nothing.
- **Does a folder's choice reach its subfolders?** No. Each folder chooses for the files directly in it.

## Rules that must always hold
1. The two copies of my data are never on the same drive.
2. Whichever drive dies, and whenever it does, I can still list every folder and read every two-copy file.
3. A drive retires only if the others can hold everything under rules 1 and 2. If they can't, nothing changes.
4. I read back exactly what I wrote, or I'm told that it's lost. A power cut never leaves half a change.
5. The room that the pool reports is real: a file of that size fits, and one byte more doesn't.
6. Space comes from the emptiest drives, and no chunk is moved for nothing.
