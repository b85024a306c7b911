// Copy-on-write B+ trees. An update writes new pages and returns a new root, and leaves the old
// tree whole, so that queries can go on reading it.
import ./pages { Child, Key, Leaf, Link, Page, Reader, Writer }

// The most keys in a leaf, and the most children in a branch.
pub type PageEntries = Int where it >= 3, "has to be at least 3"

pub data Tree { root: Link? = none }

// Sets a key's row, or removes the key if that's none.
pub data Change { key: Key, row: List<Int>? }

pub type Builder {
  writer: Writer,
  page_entries: PageEntries,
  pub readonly replaced_bytes: Size = 0,  // The size of the pages that updates have superseded.
}

pub fn Builder.new(take writer: Writer, page_entries: PageEntries) -> Builder {
  Builder { writer, page_entries }
}

// Makes the new pages durable, and returns where they end.
pub fn Builder.finish(edit self) -> Size { @writer.finish() }

// Returns the tree with the changes made. Each page that they touch is rewritten once.
pub fn Builder.update(edit self, reader: Reader, tree: Tree, changes: [Change]) -> Tree {
  require every at in 1..changes.size { changes[at - 1].key < changes[at].key }

  if changes.is_empty() { return tree }
  @plant(match tree.root {
    some(root) => @rewrite(reader, root, changes)
    none => @add_leaves(merge(Leaf {}, changes))
  })
}

// How many pages' worth of keys a copy holds in memory. More would fill the pages a little better.
const copy_batch_pages = 64

// Copies a tree from another file, packing its keys into full pages.
pub fn Builder.copy_tree(edit self, reader: Reader, tree: Tree) -> Tree {
  var leaves = List<Child>(), batch = Leaf {}
  tree.each_leaf(reader, leaf => {
    batch.keys.extend(leaf.keys)
    batch.cells.extend(leaf.cells)
    if batch.keys.size / copy_batch_pages >= @page_entries {
      leaves.append(@add_leaves(replace(edit batch, Leaf {})))
    }
  })

  leaves.append(@add_leaves(batch))
  @plant(leaves)
}

// Returns the pages that take this one's place. Those that shrink aren't joined to their
// neighbors, which is left to compaction.
fn Builder.rewrite(edit self, reader: Reader, link: Link, changes: [Change]) -> List<Child> {
  @replaced_bytes += link.size
  match reader.read(link) {
    :leaf(leaf) => @add_leaves(merge(leaf, changes))
    :branch(children) => {
      var updated = List<Child>(), rest = changes
      for at, child in children {
        own = match children.get(at + 1) {
          some(next) => rest.partition_point(change => change.key < next.first)
          none => rest.size
        }

        if own == 0 {
          updated.push(child)
          continue
        }

        updated.append(@rewrite(reader, child.link, rest[..own]))
        rest = rest[own..]
      }

      @add_branches(updated)
    }
  }
}

fn merge(leaf: Leaf, changes: [Change]) -> Leaf {
  var merged = Leaf {}, at = 0
  for change in changes {
    while at < leaf.keys.size and leaf.keys[at] <= change.key {
      if leaf.keys[at] != change.key { merged.push(leaf.keys[at], leaf.row(at)) }
      at += 1
    }

    if change.row is some(row) { merged.push(change.key, row) }
  }

  for kept in at..leaf.keys.size { merged.push(leaf.keys[kept], leaf.row(kept)) }
  merged
}

// Shares `size` entries evenly among as few pages as will hold them.
fn Builder.page_ranges(self, size: Size) -> List<(Int, Int)> {
  count = size.ceil_div(@page_entries)
  List.filled_by(count, page => (size * page / count, size * (page + 1) / count))
}

fn Builder.add_leaves(edit self, all: Leaf) -> List<Child> {
  @page_ranges(all.keys.size).map(((from, to)) => {
    var leaf = Leaf {}
    for at in from..to { leaf.push(all.keys[at], all.row(at)) }
    Child { first: all.keys[from], link: @writer.add(:leaf(leaf)) }
  })
}

// An only child needs no branch above it, so a tree gets shallower as it empties.
fn Builder.add_branches(edit self, take children: List<Child>) -> List<Child> {
  if children.size <= 1 { return children }
  @page_ranges(children.size).map(((from, to)) => {
    Child { first: children[from].first, link: @writer.add(:branch(copy children[from..to])) }
  })
}

// Adds branches above the pages until there's one root.
fn Builder.plant(edit self, take pages: List<Child>) -> Tree {
  while pages.size > 1 { pages = @add_branches(pages) }
  Tree { root: pages.first()?.link }
}

// Visits the leaves in order.
pub fn Tree.each_leaf<E>(self, reader: Reader, visit: fn(Leaf) fails E) {
  var waiting = List<Link>()
  if @root is some(root) { waiting.push(root) }
  while waiting.pop() is some(link) {
    match reader.read(link) {
      :leaf(leaf) => visit(leaf)
      :branch(children) => for child in reverse children { waiting.push(child.link) }
    }
  }
}

// Returns the key's row.
pub fn Tree.get(self, edit reader: Reader, key: Key) -> List<Int>? {
  var link = try @root
  loop {
    page = reader.read_cached(link)
    match page.value {
      :leaf(leaf) => {
        at = leaf.keys.partition_point(other => other < key)
        return if leaf.keys.get(at) == key { copy leaf.row(at) } else { none }
      }
      :branch(children) => {
        link = (try children.get(children.partition_point(child => child.first <= key) - 1)).link
      }
    }
  }
}
