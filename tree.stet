// The folders and files, and the extents that each file is made of.

import ./holes { Extent }
import ./layout { Copies, Inconsistent }
import ./problem { Problem }
import ./space { Space }

pub type NodeId = Size

pub const root: NodeId = 0

// With this limit, the room that's reported can be right whatever a new file is called.
pub const max_name_size = 255

// A file that was lost with its drive keeps its name and size, so that the loss can be seen.
pub type File = stored(Space) | lost(Size)

// A file as it's saved.
pub type Contents = stored(List<Extent>) | lost(Size)

pub data Folder { copies: Copies, children: Map<Text, NodeId> = Map() }

pub type Body = file(File) | folder(Folder)

pub data Node { parent: NodeId, name: Text, body: Body }

pub type Tree {
  pub readonly nodes: Map<NodeId, Node>,
  pub readonly next_id: NodeId = 1,
  // These two are totals over all the nodes.
  pub readonly name_bytes: Size = 0,
  pub readonly extent_count: Size = 0,
}

pub fn File.new(contents: Contents) -> File {
  match contents {
    :stored(extents) => :stored(Space.new(extents))
    :lost(size) => :lost(size)
  }
}

pub fn File.contents(self) -> Contents {
  match self {
    :stored(space) => :stored(space.extents)
    :lost(size) => :lost(size)
  }
}

pub fn File.size(self) -> Size {
  match self {
    :stored(space) => space.size
    :lost(size) => size
  }
}

// A lost file has no extents.
pub fn File.extents(self) -> [Extent] {
  match self {
    :stored(space) => space.extents
    :lost(_) => []
  }
}

pub fn File.space(self) -> read Space fails Problem {
  :stored(space) = self else fail :lost
  space
}

pub fn Tree.new() -> Tree {
  top = Node { parent: root, name: "", body: :folder(Folder { copies: :two }) }
  Tree { nodes: Map.of_pairs([(root, top)]) }
}

// The names in a path. Slashes at its ends, or doubled, mean nothing.
pub fn split_path(path: Str) -> List<Str> fails Problem {
  names = path.split('/').filter(name => not name.is_empty())
  if names.any(name => name is "." | ".." or name.size > max_name_size) { fail :bad_path }
  names
}

pub fn Tree.node(self, id: NodeId) -> read Node {
  @nodes.get(id) else panic("only ids of the tree are looked up")
}

pub fn Tree.folder(self, id: NodeId) -> read Folder fails Problem {
  :folder(folder) = @node(id).body else fail :not_a_folder
  folder
}

pub fn Tree.file(self, id: NodeId) -> read File fails Problem {
  :file(file) = @node(id).body else fail :not_a_file
  file
}

pub fn Tree.find(self, path: Str) -> NodeId fails Problem { @walk(split_path(path)) }

// Where a path leads: a name in a folder, and whatever has that name now.
pub data Spot { parent: NodeId, name: Text, occupant: NodeId? }

// The top folder has no spot, so it can't be made, replaced or moved.
pub fn Tree.spot(self, path: Str) -> Spot fails Problem {
  names = split_path(path)
  name = names.last() else fail :bad_path
  parent = @walk(names[..names.size - 1])
  Spot { parent, name, occupant: @folder(parent).children.get(name) }
}

fn Tree.walk(self, names: [Str]) -> NodeId fails Problem {
  var id = root
  for name in names { id = @folder(id).children.get(name) else fail :not_found }
  id
}

// The copies that a folder has chosen, or that a file's folder has.
pub fn Tree.copies(self, id: NodeId) -> Copies {
  node = @node(id)
  if node.body is :folder(folder) { return folder.copies }
  :folder(parent) = @node(node.parent).body else panic("a parent is a folder")
  parent.copies
}

pub fn Tree.path(self, id: NodeId) -> Text {
  var names = List<Str>(), at = id
  while at != root {
    names.push(@node(at).name)
    at = @node(at).parent
  }

  names.reverse()
  "/" + names.join("/")
}

// The sorted paths of the files that pass a test.
pub fn Tree.paths_where(self, is_wanted: fn(File) -> Bool) -> List<Text> {
  var paths = @nodes.filter_map((id, node) => {
    if node.body is :file(file) and is_wanted(file) { @path(id) } else { none }
  })

  paths.sort()
  paths
}

// Whether a node is `top`, or is somewhere below it.
pub fn Tree.is_within(self, id: NodeId, top: NodeId) -> Bool {
  var at = id
  while at != top and at != root { at = @node(at).parent }
  at == top
}

// A node and all that's below it, with each folder before its children.
pub fn Tree.subtree(self, top: NodeId) -> List<NodeId> {
  var ids: List<NodeId> = [top], visited = 0
  while visited < ids.size {
    if @node(ids[visited]).body is :folder(folder) {
      for _, child in folder.children { ids.push(child) }
    }

    visited += 1
  }

  ids
}

pub fn Tree.add(edit self, id: NodeId, take node: Node) fails Inconsistent {
  if @nodes.has(id) { fail Inconsistent {} }
  @link(id, node.parent, node.name)
  if node.body is :file(file) { @extent_count += file.extents().size }
  @nodes[id] = node
  @next_id = max(@next_id, id + 1)
}

// Removes a node and all that's below it, and returns the extents that their files had.
pub fn Tree.remove(edit self, top: NodeId) -> List<Extent> fails Inconsistent {
  if top == root or not @nodes.has(top) { fail Inconsistent {} }
  var freed = List<Extent>()
  ids = @subtree(top)
  for id in reverse ids {
    node = @nodes.swap_remove(id) else panic("the subtree is in the tree")
    @unlink(node.parent, node.name)
    if node.body is :file(file) { freed.extend(file.extents()) }
  }

  @extent_count -= freed.size
  freed
}

// Gives a file new contents, and returns the extents that it had.
pub fn Tree.replace(edit self, id: NodeId, contents: Contents) -> List<Extent> fails Inconsistent {
  edit node = @nodes.get(id) else fail Inconsistent {}
  :file(file) = edit node.body else fail Inconsistent {}
  before = replace(edit file, File.new(contents))
  @extent_count += file.extents().size - before.extents().size
  before.extents()
}

pub fn Tree.extend(edit self, id: NodeId, extents: [Extent]) fails Inconsistent {
  edit node = @nodes.get(id) else fail Inconsistent {}
  :file(:stored(space)) = edit node.body else fail Inconsistent {}
  count_before = space.extents.size
  space.extend(extents)
  @extent_count += space.extents.size - count_before
}

// Gives a file new bytes from `offset` on, and returns the extents of those that they replace.
pub fn Tree.overwrite(edit self, id: NodeId, offset: Size, extents: [Extent]) -> List<Extent>
    fails Inconsistent {
  edit node = @nodes.get(id) else fail Inconsistent {}
  :file(:stored(space)) = edit node.body else fail Inconsistent {}
  if offset > space.size { fail Inconsistent {} }
  count_before = space.extents.size
  freed = space.overwrite(offset, extents)
  @extent_count += space.extents.size - count_before
  freed
}

pub fn Tree.rename(edit self, id: NodeId, parent: NodeId, name: Str) fails Inconsistent {
  if not @nodes.has(parent) or @is_within(parent, id) { fail Inconsistent {} }
  edit node = @nodes.get(id) else fail Inconsistent {}
  old_parent = replace(edit node.parent, parent)
  old_name = replace(edit node.name, name)
  @unlink(old_parent, old_name)
  @link(id, parent, name)
}

pub fn Tree.choose(edit self, id: NodeId, copies: Copies) fails Inconsistent {
  edit node = @nodes.get(id) else fail Inconsistent {}
  :folder(folder) = edit node.body else fail Inconsistent {}
  folder.copies = copies
}

fn Tree.link(edit self, id: NodeId, parent: NodeId, name: Str) fails Inconsistent {
  edit node = @nodes.get(parent) else fail Inconsistent {}
  :folder(folder) = edit node.body else fail Inconsistent {}
  if folder.children.has(name) { fail Inconsistent {} }
  folder.children[name] = id
  @name_bytes += name.size
}

fn Tree.unlink(edit self, parent: NodeId, name: Str) {
  edit node = @nodes.get(parent) else panic("a parent is in the tree")
  :folder(folder) = edit node.body else panic("a parent is a folder")
  _ = folder.children.swap_remove(name)
  @name_bytes -= name.size
}
