// A volume as its users see it: a list of variants, each with its contents. The claims of the
// package's calls are stated in these terms.

part proofs/model

import ./block { EntryKey }
import ./context { Context }
import ./error { Reason }
import ./path { Place, is_allowed_name, label_in }
import ./ranking { accepts, beats }
import ./disk { are_moved }
import ./items { Item, all_moved, files_are_apart, files_of, items_rise, size_of_files }
import ./label { Label }
import ./variant { DirectoryId, Target, Variant, root }

pub spec type Content = file([u8]) | directory(DirectoryId)

// One variant of the name that's in its key.
pub spec data Node { key: EntryKey, label: Label, content: Content }

pub spec fn Node.is_at(self, key: EntryKey, label: Label) -> Bool {
  @key == key and @label == label
}

pub spec fn size_of_contents(nodes: [Node]) -> Int {
  nodes.sum(node => if node.content is :file(bytes) { bytes.size } else { 0 })
}

// No name has two variants with the same label.
pub spec fn has_no_ties(nodes: [Node]) -> Bool {
  every a in nodes {
    every b in nodes { a == b or not b.is_at(a.key, a.label) }
  }
}

pub spec fn are_distinct(nodes: [Node]) -> Bool {
  every j in 0..nodes.size {
    every i in 0..j { nodes[i] != nodes[j] }
  }
}

pub spec fn has_allowed_names(nodes: [Node]) -> Bool {
  every node in nodes { is_utf8(node.key.name) and is_allowed_name(node.key.name) }
}

// No variant leads to the root, and no two lead to one directory. Ids above `last` are unused.
pub spec fn is_tree(nodes: [Node], last: DirectoryId) -> Bool {
  every node in nodes {
    node.key.directory <= last
      and if node.content is :directory(id) {
        root < id <= last and every other in nodes {
          other.content != node.content or other.is_at(node.key, node.label)
        }
      }
  }
}

pub spec fn differ_only_at(before: [Node], after: [Node], key: EntryKey, label: Label) -> Bool {
  (every node in before { node.is_at(key, label) or after.has(node) })
    and every node in after { node.is_at(key, label) or before.has(node) }
}

// Whether one variant now has this content, or is gone if that's none, and nothing else changed.
pub spec fn is_change(
  before: [Node],
  after: [Node],
  key: EntryKey,
  label: Label,
  content: Content?,
) -> Bool {
  differ_only_at(before, after, key, label)
    and (every node in after {
      if node.is_at(key, label) { node.content == content }
    })
    and (content is none or any node in after { node.is_at(key, label) })
}

// The choice suits the context and no variant of the name beats it, or else no variant suits it.
pub spec fn is_best_node(nodes: [Node], context: Context, key: EntryKey, choice: Node?) -> Bool {
  best = choice
    else return every node in nodes { node.key != key or not accepts(context, node.label) }
  nodes.has(best) and best.key == key and accepts(context, best.label) and every node in nodes {
    node.key != key or not beats(context, node.label, best.label)
  }
}

pub spec fn best_node(nodes: [Node], context: Context, key: EntryKey) -> Node? {
  opaque

  claim is_best_node(nodes, context, key, result)

  last = nodes.last() else return none
  leader = best_node(nodes[..nodes.size - 1], context, key)
  if last.key != key or not accepts(context, last.label) { return leader }
  if leader is some(node) and not beats(context, last.label, node.label) { leader } else { last }
}

// Whether no directory has more variants of this name than surely fit in one block.
pub spec fn fits_in_a_block(nodes: [Node], name: [u8]) -> Bool {
  every node in nodes {
    node.key.name != name or nodes.count(other => other.key == node.key) <= 191
  }
}

// Where a reader's path leads.
pub spec type Outcome = found(Label, Content) | refused(Reason)

pub spec fn opened_in(
  nodes: [Node],
  context: Context,
  directory: DirectoryId,
  name: [u8],
) -> Outcome {
  if name.size > 255 or not is_allowed_name(name) { return :refused(:bad_name) }
  best = best_node(nodes, context, EntryKey { directory, name }) else return :refused(:missing)
  :found(best.label, best.content)
}

pub spec fn step_from(nodes: [Node], context: Context, current: Outcome, name: [u8]) -> Outcome {
  match current {
    :found(_, :directory(directory)) => opened_in(nodes, context, directory, name)
    :found(_, :file(_)) =>
      :refused(if is_allowed_name(name) { :not_a_directory } else { :bad_name })
    :refused(_) => current
  }
}

// Starts at the root, and takes the best variant at each step.
pub spec fn follow(nodes: [Node], context: Context, steps: [[u8]]) -> Outcome {
  name = steps.last() else return :found(Label.neutral(), :directory(root))
  step_from(nodes, context, follow(nodes, context, steps[..steps.size - 1]), name)
}

pub spec fn content_at(nodes: [Node], place: Place) -> Content? {
  opaque

  claim if result is some(content) {
    nodes.has(Node { key: place.key, label: place.label, content })
  } else {
    every node in nodes { not node.is_at(place.key, place.label) }
  }

  nodes.first_where(node => node.is_at(place.key, place.label))?.content
}

// Where a writer's path leads. Each step but the last has to name a directory by its very label.
pub spec fn place_at(nodes: [Node], steps: [[u8]]) -> Place? {
  step = try steps.last()
  if step.size > Size.max_items() or not is_utf8(step) { return none }
  name = step.cut(';').0
  if name.size > 255 or not is_allowed_name(name) { return none }
  label = try label_in(step)
  if steps.size == 1 {
    return Place { key: EntryKey { directory: root, name }, label }
  }

  parent = try place_at(nodes, steps[..steps.size - 1])
  :directory(directory) = try content_at(nodes, parent) else return none
  Place { key: EntryKey { directory, name }, label }
}

pub spec data Route { steps: [[u8]] }

// Whether every path has the same outcome for this context in both volumes.
pub spec fn reads_the_same(first: [Node], second: [Node], context: Context) -> Bool {
  every route: Route {
    follow(first, context, route.steps) == follow(second, context, route.steps)
  }
}

// Whether two outcomes are equal, or are files that differ only in their labels.
pub spec fn Outcome.has_contents_of(self, other: Outcome) -> Bool {
  if self is :found(_, :file(bytes)) and other is :found(_, :file(other_bytes)) {
    bytes == other_bytes
  } else {
    self == other
  }
}

pub spec fn reads_the_same_contents(first: [Node], second: [Node], context: Context) -> Bool {
  every route: Route {
    follow(first, context, route.steps).has_contents_of(follow(second, context, route.steps))
  }
}

// Whether some path takes this context to the directory.
pub spec fn leads_into(nodes: [Node], context: Context, directory: DirectoryId) -> Bool {
  any route: Route {
    follow(nodes, context, route.steps) is :found(_, :directory(id)) and id == directory
  }
}

// Whether some context of the fleet opens this variant.
pub spec fn is_opened(nodes: [Node], fleet: [Context], node: Node) -> Bool {
  any context in fleet {
    leads_into(nodes, context, node.key.directory)
      and opened_in(nodes, context, node.key.directory, node.key.name)
        == :found(node.label, node.content)
  }
}

pub spec fn Node.is_copy_of(self, original: Node) -> Bool {
  @content is :file(_)
    and @label.region != 0
    and original == Node { ..self, label: Label { ..@label, region: 0 } }
}

// The fleet opens each variant that's kept, or else a copy of it that was left out.
pub spec fn keeps_nothing_else(
  nodes: [Node],
  kept: [Node],
  fleet: [Context],
  leave_out_copies: Bool,
) -> Bool {
  every node in kept {
    is_opened(nodes, fleet, node)
      or (leave_out_copies and any other in nodes {
        other.is_copy_of(node) and is_opened(nodes, fleet, other) and not kept.has(other)
      })
  }
}
