// All that a pool knows apart from its files' bytes. It only changes by batches of `Change`, which
// are also what's saved, so replaying them gives the same catalog.

import bytes { Bytes }

import ./drives { DriveId }
import ./holes { ChunkId, Extent }
import ./layout { ChunkSize, Copies, Inconsistent, Layout, Place, Places, Role }
import ./member { Badge, Identity }
import ./tree { Contents, File, Folder, Node, NodeId, Tree }

pub type Change =
  // A drive with so many slots is back from being away, and keeps its badge. Snapshots from before
  // there were badges also list each member this way.
  | joined(DriveId, Size)
  | written_off(DriveId)
  | left(DriveId)
  | claimed(ChunkId, Role, Places)
  | moved(ChunkId, DriveId, Place)             // The copy that was on that drive.
  | trimmed_journal(Size)                      // By so many chunks.
  | made_folder(NodeId, NodeId, Text, Copies)  // With its parent and name.
  | made_file(NodeId, NodeId, Text, Contents)
  | replaced(NodeId, Contents)
  | extended(NodeId, List<Extent>)
  | renamed(NodeId, NodeId, Text)  // With its new parent and name.
  | chose(NodeId, Copies)
  | removed(NodeId)
  | went_away(DriveId)                       // Until it joins again, or is written off.
  | overwritten(NodeId, Size, List<Extent>)  // From that offset on.
  // A new drive joins, or a member that's written off is to be refilled. A snapshot lists each
  // member as a new drive.
  | joined_as(DriveId, Size, Badge)

pub Change is Bytes

pub fn Change.new_member(identity: Identity, slots: Size) -> Change {
  :joined_as(identity.drive, slots, identity.badge)
}

// The most bytes that each thing takes in a snapshot. An entry's name is extra.
const base_weight = 16
pub const member_weight = 32
pub const chunk_weight = 64
pub const entry_weight = 48
pub const extent_weight = 24

pub type Catalog { pub readonly layout: Layout, pub readonly tree: Tree }

pub fn Catalog.new(chunk_size: ChunkSize) -> Catalog {
  Catalog { layout: Layout.new(chunk_size), tree: Tree.new() }
}

// After a failure, the catalog is of no use.
pub fn Catalog.apply(edit self, batch: [Change]) fails Inconsistent {
  for change in batch {
    match change {
      :joined(drive, slots) => @layout.join(drive, slots)
      :joined_as(drive, slots, badge) => {
        @layout.join(drive, slots)
        @layout.set_badge(drive, badge)
      }
      :written_off(drive) => @layout.write_off(drive)
      :went_away(drive) => @layout.mark_away(drive)
      :left(drive) => @layout.leave(drive)
      :claimed(id, role, places) => @layout.claim_chunk(id, role, places)
      :moved(id, from, to) => @layout.move_copy(id, from, to)
      :trimmed_journal(count) => @layout.trim_journal(count)
      :made_folder(id, parent, name, copies) => {
        @tree.add(id, Node { parent, name, body: :folder(Folder { copies }) })
      }
      :made_file(id, parent, name, contents) => {
        @tree.add(id, Node { parent, name, body: :file(File.new(contents)) })
        if contents is :stored(extents) { @occupy(id, extents) }
      }
      :replaced(id, contents) => {
        for extent in @tree.replace(id, contents) { @layout.vacate(extent) }
        if contents is :stored(extents) { @occupy(id, extents) }
      }
      :extended(id, extents) => {
        @tree.extend(id, extents)
        @occupy(id, extents)
      }
      :overwritten(id, offset, extents) => {
        // In this order, the new bytes can't lie where the old ones do.
        replaced = @tree.overwrite(id, offset, extents)
        @occupy(id, extents)
        for extent in replaced { @layout.vacate(extent) }
      }
      :renamed(id, parent, name) => @tree.rename(id, parent, name)
      :chose(id, copies) => @tree.choose(id, copies)
      :removed(id) => for extent in @tree.remove(id) { @layout.vacate(extent) }
    }
  }

  @layout.release_empty()
}

// The extents have to be in chunks with as many copies as the file's folder has chosen.
fn Catalog.occupy(edit self, file: NodeId, extents: [Extent]) fails Inconsistent {
  copies = @tree.copies(file)
  for extent in extents { @layout.occupy(extent, copies) }
}

// Whether some of a file has no copy apart from those on the `missing` drives.
pub fn Catalog.is_lost(self, file: File, missing: [DriveId]) -> Bool {
  file is :lost(_) or not @can_read(file.extents(), missing)
}

pub fn Catalog.can_read(self, extents: [Extent], missing: [DriveId]) -> Bool {
  extents.all(extent => {
    @layout.chunk(extent.chunk).places.list().any(place => not missing.has(place.drive))
  })
}

// Whether a file can be read without the `missing` drives, but some of it has lost a copy to them.
pub fn Catalog.is_at_risk(self, file: File, missing: [DriveId]) -> Bool {
  not @is_lost(file, missing) and file.extents().any(extent => {
    missing.any(drive => @layout.chunk(extent.chunk).places.is_on(drive))
  })
}

// The batch that gives up on the `missing` drives, and on the files that can't be read without
// them.
pub fn Catalog.write_off(self, missing: [DriveId]) -> List<Change> {
  var batch: List<Change> = missing.map(drive => :written_off(drive))
  for id, node in @tree.nodes {
    if node.body is :file(file) and @is_lost(file, missing) {
      batch.push(:replaced(id, :lost(file.size())))
    }
  }

  batch
}

// The change that takes back a drive that's away. Its chunks are as they were.
pub fn Catalog.return_of(self, drive: DriveId) -> Change {
  :joined(drive, @layout.members[drive].slots)
}

// The batch that gives up on the files which needed a wiped member, and takes the drive again with
// a new badge. Its other chunks keep their places.
pub fn Catalog.refill_of(self, identity: Identity) -> List<Change> {
  Identity { drive, badge } = identity
  @write_off([drive]) + [:joined_as(drive, @layout.members[drive].slots, badge)]
}

// One batch that turns a new catalog into this one.
pub fn Catalog.snapshot(self) -> List<Change> {
  var batch = List<Change>()
  for drive, member in @layout.members {
    batch.push(:joined_as(drive, member.slots, member.badge))
    if member.standing == :written_off { batch.push(:written_off(drive)) }
  }

  for id in @layout.journal { batch.push(:claimed(id, :journal, @layout.chunk(id).places)) }
  for id, chunk in @layout.chunks {
    if chunk.role == :files { batch.push(:claimed(id, :files, chunk.places)) }
  }

  // These come after the chunks, since none can be claimed on a drive that's away.
  for drive, member in @layout.members {
    if member.standing == :away { batch.push(:went_away(drive)) }
  }

  batch.push(:chose(tree.root, @tree.copies(tree.root)))
  for id in @tree.subtree(tree.root)[1..] {
    node = @tree.node(id)
    batch.push(match node.body {
      :folder(folder) => :made_folder(id, node.parent, node.name, folder.copies)
      :file(file) => :made_file(id, node.parent, node.name, file.contents())
    })
  }

  batch
}

// A limit on the snapshot's size in bytes. A hole weighs as much as an extent, so filling holes
// adds nothing to it, and nor does removing a file.
pub fn Catalog.weight(self) -> Size {
  pieces = @tree.extent_count + @layout.holes(:one).count() + @layout.holes(:two).count()
  base_weight
    + @layout.members.size * member_weight
    + @layout.chunks.size * chunk_weight
    + @tree.nodes.size * entry_weight
    + @tree.name_bytes
    + pieces * extent_weight
}
