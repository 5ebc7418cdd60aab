// How a catalog's items give the model's nodes, and lemmas about both.

part of model

pub spec fn content_of(target: Target, area: [u8]) -> Content {
  match target {
    :file(extent) => :file(extent.bytes_in(area))
    :directory(id) => :directory(id)
  }
}

pub spec fn node_of(item: Item, area: [u8]) -> Node {
  Node { key: item.key, label: item.variant.label, content: content_of(item.variant.target, area) }
}

pub spec fn nodes_of(items: [Item], area: [u8]) -> [Node] { items.map(item => node_of(item, area)) }

pub proof fn moving_keeps_nodes(
  items: [Item],
  distances: Map<u32, u32>,
  before: [u8],
  after: [u8],
) {
  spec now = all_moved(items, distances)

  require items_rise(items), files_are_apart(items, before)
  require are_moved(files_of(items), distances, before, after)

  claim size_of_files(now) == size_of_files(items)

  claim items_rise(now),
    files_are_apart(now, after),
    nodes_of(now, after) == nodes_of(items, before)

  prove every item in items {
    if item.variant.target is :file(extent) { files_of(items).has(extent) }
  }

  prove every i in 0..items.size { node_of(now[i], after) == node_of(items[i], before) }
}

pub proof fn contents_take_the_files_size(items: [Item], area: [u8]) {
  require every item in items {
    if item.variant.target is :file(extent) { extent.is_in(area) }
  }

  claim size_of_contents(nodes_of(items, area)) == size_of_files(items)

  if items.size > 0 { contents_take_the_files_size(items[..items.size - 1], area) }
}

// Without ties, only one choice is the best.
pub proof fn best_is_unique(nodes: [Node], context: Context, key: EntryKey, choice: Node?) {
  require has_no_ties(nodes), is_best_node(nodes, context, key, choice)
  claim best_node(nodes, context, key) == choice
}

pub proof fn best_item_is_best_node(
  all: [Item],
  area: [u8],
  context: Context,
  key: EntryKey,
  choice: Variant?,
) {
  spec node = choice.map(variant => node_of(Item { key, variant }, area))

  require items_rise(all), items.is_best(all, key, context, choice)

  claim best_node(nodes_of(all, area), context, key) == node

  best_is_unique(nodes_of(all, area), context, key, node)
}

// A lookup never goes back, so a path is refused for the same reason as any start of it.
pub proof fn refusal_is_final(nodes: [Node], context: Context, steps: [[u8]], count: Int) {
  require 0 <= count <= steps.size
  claim if follow(nodes, context, steps[..count]) is :refused(reason) {
    follow(nodes, context, steps) == :refused(reason)
  }

  if count < steps.size {
    refusal_is_final(nodes, context, steps[..steps.size - 1], count)
  }
}

pub proof fn bad_start_has_no_place(nodes: [Node], steps: [[u8]], count: Int) {
  require 0 < count <= steps.size
  claim if place_at(nodes, steps[..count]) is none { place_at(nodes, steps) is none }

  if count < steps.size {
    bad_start_has_no_place(nodes, steps[..steps.size - 1], count)
  }
}

// Whether the files of all the other variants have the same bytes in both areas.
pub spec fn keeps_files(
  all: [Item],
  key: EntryKey,
  label: Label,
  before: [u8],
  after: [u8],
) -> Bool {
  every item in all {
    if not item.is_at(key, label) and item.variant.target is :file(extent) {
      extent.is_in(after) and extent.bytes_in(after) == extent.bytes_in(before)
    }
  }
}

pub proof fn update_is_a_change(
  was: [Item],
  now: [Item],
  before: [u8],
  after: [u8],
  key: EntryKey,
  label: Label,
  target: Target?,
) {
  require files_are_apart(was, before), items.is_update(was, now, key, label, target)
  require keeps_files(was, key, label, before, after)
  require if target is some(:file(extent)) {
    extent.is_in(after) and every item in was {
      if not item.is_at(key, label) and item.variant.target is :file(other) {
        other.is_apart_from(extent)
      }
    }
  }

  claim files_are_apart(now, after)
  claim is_change(
    nodes_of(was, before),
    nodes_of(now, after),
    key,
    label,
    target.map(it => content_of(it, after)),
  )

  prove every item in was {
    item.is_at(key, label) or node_of(item, after) == node_of(item, before)
  }
}

// Dropping any variants but a context's own doesn't change what it gets.
pub proof fn losers_can_be_dropped(nodes: [Node], kept: [Node], context: Context, key: EntryKey) {
  require has_no_ties(nodes), every node in kept { nodes.has(node) }
  require if best_node(nodes, context, key) is some(best) { kept.has(best) }
  claim best_node(kept, context, key) == best_node(nodes, context, key)

  best_is_unique(kept, context, key, best_node(nodes, context, key))
}

// No item leads to the root, and no two lead to one directory.
pub spec fn has_one_parent_each(all: [Item]) -> Bool {
  every item in all {
    if item.variant.target is :directory(id) {
      id != root
        and every other in all { other.variant.target != item.variant.target or other == item }
    }
  }
}

pub proof fn tree_of_items(all: [Item], area: [u8], last: DirectoryId) {
  require items_rise(all)
  claim is_tree(nodes_of(all, area), last)
    == (has_one_parent_each(all) and ids_are_at_most(all, last))
}

pub spec fn ids_are_at_most(all: [Item], last: DirectoryId) -> Bool {
  every item in all {
    item.key.directory <= last and if item.variant.target is :directory(id) { id <= last }
  }
}

pub proof fn same_for_steps(first: [Node], second: [Node], context: Context, steps: [[u8]]) {
  spec route = Route { steps }

  require reads_the_same(first, second, context)

  claim follow(first, context, route.steps) == follow(second, context, route.steps)
}

// Removing a file or an empty directory doesn't cut off the path to any variant, even to itself.
pub proof fn removal_keeps_places(before: [Node], after: [Node], removed: Place, steps: [[u8]]) {
  require has_no_ties(before), is_change(before, after, removed.key, removed.label, none)
  require every node in before {
    content_at(before, removed) != :directory(node.key.directory)
  }

  require place_at(before, steps) is some(place) and content_at(before, place) is not none
  claim place_at(after, steps) == place_at(before, steps)

  if steps.size > 1 {
    spec earlier = steps[..steps.size - 1]
    removal_keeps_places(before, after, removed, earlier)
    prove if place_at(before, earlier) is some(parent) {
      content_at(after, parent) == content_at(before, parent)
    }
  }
}
