// A volume as its users see it: a list of variants, each with its contents. The claims of the
// package's calls are stated in these terms.

import ./block { EntryKey }
import ./disk { are_moved }
import ./items { Item, all_moved, files_are_apart, files_of, items_rise }
import ./label { Label }
import ./variant { DirectoryId, Target }

pub spec type Content = file([u8]) | directory(DirectoryId)

// One variant of the name that's in its key.
pub spec data Node { key: EntryKey, label: Label, content: Content }

pub spec fn content_of(target: Target, area: [u8]) -> Content {
  match target {
    :file(extent) => :file(extent.bytes_in(area))
    :directory(id) => :directory(id)
  }
}

pub spec fn node_of(item: Item, area: [u8]) -> Node {
  Node { key: item.key, label: item.variant.label, content: content_of(item.variant.target, area) }
}

pub spec fn nodes_of(items: [Item], area: [u8]) -> [Node] { items.map(item => node_of(item, area)) }

pub proof fn moving_keeps_nodes(
  items: [Item],
  distances: Map<u32, u32>,
  before: [u8],
  after: [u8],
) {
  spec now = all_moved(items, distances)

  require items_rise(items), files_are_apart(items, before)
  require are_moved(files_of(items), distances, before, after)

  claim items_rise(now),
    files_are_apart(now, after),
    nodes_of(now, after) == nodes_of(items, before)

  prove every item in items {
    if item.variant.target is :file(extent) { files_of(items).has(extent) }
  }

  prove every i in 0..items.size { node_of(now[i], after) == node_of(items[i], before) }
}
