// A pool's calls for files and folders. A path is names joined by "/", as in "/saves/world.dat".

part of drivepool

pub type Kind = file | folder

pub data Entry {
  name: Text,
  kind: Kind,
  // For a folder, this is its choice for the files directly in it.
  copies: Copies,
  // A folder's is 0.
  size: Size,
}

pub fn Pool.make_folder(edit self, path: Str, copies: Copies) fails Problem
    uses Random, drives.Drives {
  spot = @current_tree().spot(path)
  if spot.occupant is not none { fail :exists }
  grant = @reserve(:two, 0)
  id = @store.catalog.tree.next_id
  @store.commit_irreversibly(grant.claims + [:made_folder(id, spot.parent, spot.name, copies)])
}

// Makes or replaces a file. The old contents are kept until the new ones are safe, so there has to
// be room for both.
pub fn Pool.write(edit self, path: Str, contents: [u8]) fails Problem uses Random, drives.Drives {
  spot = @current_tree().spot(path)
  if spot.occupant is some(id) { _ = @store.catalog.tree.file(id) }
  grant = @put(spot, contents)
  @store.commit_irreversibly(
    grant.claims + [
      match spot.occupant {
        some(id) => :replaced(id, :stored(grant.space.extents))
        none => :made_file(
          @store.catalog.tree.next_id,
          spot.parent,
          spot.name,
          :stored(grant.space.extents),
        )
      },
    ]
  )
}

// Adds to the end of a file, making it if there's none. This is how to store more than fits in
// memory.
pub fn Pool.append(edit self, path: Str, contents: [u8]) fails Problem uses Random, drives.Drives {
  spot = @current_tree().spot(path)
  id = spot.occupant else return @write(path, contents)
  if @store.catalog.tree.file(id) is :lost(_) { fail :lost }
  grant = @put(spot, contents)
  @store.commit_irreversibly(grant.claims + [:extended(id, grant.space.extents)])
}

// Puts bytes in place of those that a file has from `offset` on. Any that run past its end make it
// longer. The old bytes are kept until the new ones are safe, so it needs the room that an `append`
// would.
pub fn Pool.write_part(edit self, path: Str, offset: Size, contents: [u8]) fails Problem
    uses Random, drives.Drives {
  // The rest of the file is never copied, since no file's bytes are even read.
  claim health.Health.read never called
  claim Store.write.calls.size <= 1
  claim before Store.write(_, _, _, written) { written == contents }
  claim if fails :not_found | :past_end | :no_room { drives.Drives.write never called }

  id = @current_tree().spot(path).occupant else fail :not_found
  space = @store.catalog.tree.file(id).space()
  if offset > space.size { fail :past_end }
  copies = @store.catalog.tree.copies(id)
  reserved = @reserve(copies, contents.size)
  grant = room.gather(@store.catalog, copies, reserved)
  @store.write(grant, 0, contents)
  @store.commit_irreversibly(grant.claims + [:overwritten(id, offset, grant.space.extents)])
}

pub fn Pool.read(self, path: Str) -> List<u8> fails Problem uses drives.Drives {
  @read_part(path, 0, Size.largest())
}

// Reads `size` bytes from `offset` on, or fewer if the file ends first.
pub fn Pool.read_part(self, path: Str, offset: Size, size: Size) -> List<u8> fails Problem
    uses drives.Drives {
  space = @store.catalog.tree.file(@current_tree().find(path)).space()
  start = min(offset, space.size)
  var contents = List.filled(min(size, space.size - start), u8(0))
  @store.read(space.slice(start, contents.size), edit contents)
  contents
}

pub fn Pool.entry(self, path: Str) -> Entry fails Problem uses drives.Drives {
  @entry_of(@current_tree().find(path))
}

// What's in a folder, sorted by the bytes of the names.
pub fn Pool.list(self, path: Str) -> List<Entry> fails Problem uses drives.Drives {
  folder = @store.catalog.tree.folder(@current_tree().find(path))
  var entries = folder.children.map((_, id) => @entry_of(id))
  entries.sort_by(entry => entry.name[..])
  entries
}

// Removes a file or an empty folder. Removing never needs room, and works while a drive is missing.
pub fn Pool.remove(edit self, path: Str) fails Problem uses Random, drives.Drives {
  body = @store.catalog.tree.node(@current_tree().find(path)).body
  if body is :folder(folder) and not folder.children.is_empty() { fail :not_empty }
  @remove_all(path)
}

// Removes a file, or a folder and all that's in it.
pub fn Pool.remove_all(edit self, path: Str) fails Problem uses Random, drives.Drives {
  id = @current_tree().spot(path).occupant else fail :not_found
  @store.commit([:removed(id)])
}

// Moves a file or a folder to a path that's free. A file takes on its new folder's choice, and is
// copied if that differs. A folder keeps its own.
pub fn Pool.rename(edit self, from: Str, to: Str) fails Problem uses Random, drives.Drives {
  id = @current_tree().spot(from).occupant else fail :not_found
  target = @store.catalog.tree.spot(to)
  if target.occupant is not none { fail :exists }
  if @store.catalog.tree.is_within(target.parent, id) { fail :bad_path }
  @commit_and_convert(
    :renamed(id, target.parent, target.name),
    [id],
    @store.catalog.tree.copies(target.parent),
  )
}

// Changes a folder's choice, and copies the files directly in it to match. Their old copies are
// kept until all the new ones are safe, so there has to be room for both.
pub fn Pool.set_copies(edit self, path: Str, copies: Copies) fails Problem
    uses Random, drives.Drives {
  id = @current_tree().find(path)
  children = @store.catalog.tree.folder(id).children.values()
  @commit_and_convert(:chose(id, copies), children, copies)
}

// Commits a change after which the files among `ids` are to have so many copies.
fn Pool.commit_and_convert(edit self, change: Change, ids: [NodeId], copies: Copies) fails Problem {
  var sources = List<Extent>(), sizes = List<(NodeId, Size)>()
  for id in ids {
    :file(file) = @store.catalog.tree.node(id).body else continue
    if @store.catalog.tree.copies(id) == copies or file.extents().is_empty() { continue }
    sources.extend(file.extents())
    sizes.push((id, file.size()))
  }

  if not @store.catalog.can_read(sources, @store.away()) { fail :drive_missing }
  grant = @reserve(copies, sizes.sum(((_, size)) => size), max(sizes.size, 1))
  @store.copy_to(grant, sources)
  var batch = grant.claims + [change], offset = 0
  for (id, size) in sizes {
    batch.push(:replaced(id, :stored(grant.space.slice(offset, size))))
    offset += size
  }

  @store.commit_irreversibly(batch)
}

// Each call looks up its first path in this, so that no answer comes from an out-of-date catalog.
fn Pool.current_tree(self) -> read Tree fails Problem {
  @store.check_not_superseded()
  @store.catalog.tree
}

fn Pool.entry_of(self, id: NodeId) -> Entry {
  node = @store.catalog.tree.node(id)
  copies = @store.catalog.tree.copies(id)
  match node.body {
    :file(file) => Entry { name: node.name, kind: :file, copies, size: file.size() }
    :folder(_) => Entry { name: node.name, kind: :folder, copies, size: 0 }
  }
}

// Writes bytes to new space, with the copies that the spot's folder has chosen.
fn Pool.put(edit self, spot: Spot, contents: [u8]) -> Grant fails Problem {
  grant = @reserve(@store.catalog.tree.copies(spot.parent), contents.size)
  @store.write(grant, 0, contents)
  grant
}

fn Pool.reserve(edit self, copies: Copies, size: Size, files: Size = 1) -> Grant fails Problem {
  if not @store.can_store() { fail :drive_missing }
  grant = room.find(@store.catalog, copies, size, files) else fail :no_room
  @store.resume()
  grant
}
