// Laws that compare calls of the package, or that follow from its ranking. This file is only here
// for its proofs. Its sections are the ranking, opening and listing, screens, regions, changing and
// trimming, and the lemmas that they use are in src/proofs/laws.stet.

part proofs/laws

import /variantfs { Context, Label, Pixels, Volume }
import ./block { EntryKey }
import ./catalog { Catalog }
import ./earlier_ranking
import ./model { Content, Node, Outcome, best_node, content_at, follow, has_no_ties, place_at }
import ./path { steps_of }
import ./ranking { accepts, beats, suits }
import ./variant { DirectoryId, root }

// ## The ranking
// A law about `best_node` covers `open`, `read` and `list`, which are proved to take it at each
// step.

// No script or larger picture costs a caller their first language.
pub proof fn first_language_is_never_passed_over(nodes: [Node], context: Context, offered: Node) {
  require nodes.has(offered),
    offered.label.language != 0,
    suits(offered.label, context.preferences[0])

  claim best_node(nodes, context, offered.key) is some(chosen)
    and chosen.label.language == offered.label.language
}

// No variant is hidden by the others: a caller whose first preference is its label gets it.
pub proof fn first_preference_wins(nodes: [Node], context: Context, offered: Node) {
  require nodes.has(offered), offered.label == context.preferences[0]

  claim best_node(nodes, context, offered.key) is some(chosen) and chosen.label == offered.label
}

pub proof fn neutral_variant_serves_everyone(nodes: [Node], context: Context, offered: Node) {
  require nodes.has(offered), offered.label == Label.neutral()

  claim best_node(nodes, context, offered.key) is not none
}

// ## Opening and listing

// Nobody is shown a language or a script that they didn't ask for, or a picture that's too large.
pub proof fn nothing_unwanted_opens(volume: Volume, context: Context, path: Str) {
  claim if volume.open(context, path) returns opened {
    label = opened.label
    (label.language == 0 or any wish in context.preferences { wish.language == label.language })
      and (label.script == 0 or any wish in context.preferences { wish.script == label.script })
      and any wish in context.preferences {
        label.width <= wish.width and label.height <= wish.height
      }
  }
}

// `child` is the path of `name` in the directory at `parent`.
pub proof fn a_listing_shows_exactly_what_opens(
  volume: Volume,
  context: Context,
  parent: Str,
  name: Text,
  child: Str,
) {
  require steps_of(child) == steps_of(parent) + [name.bytes]

  claim if volume.list(context, parent) returns lines
      and volume.open(context, child) returns opened {
    any line in lines {
      line.name == name
        and line.label == opened.label
        and line.kind == opened.kind
        and line.size == opened.contents.size
    }
  }

  claim if volume.list(context, parent) returns lines and volume.open(context, child) fails {
    every line in lines { line.name != name }
  }

  // Nothing opens in what can't be listed.
  claim if volume.list(context, parent) fails { volume.outcome(context, child) is :refused(_) }

  prove steps_of(child)[..steps_of(parent).size] == steps_of(parent)
}

// A directory's id depends on when it was added, and no call shows it. So two volumes have the same
// variants if they differ only by a numbering, which gives the second one's id for each of the
// first one's. An id that it leaves out is the same in both.
type Numbering = Map<DirectoryId, DirectoryId>

spec fn new_id(id: DirectoryId, ids: Numbering) -> DirectoryId { ids.get(id) else id }

spec fn new_content(content: Content, ids: Numbering) -> Content {
  if content is :directory(id) { :directory(new_id(id, ids)) } else { content }
}

spec fn new_key(key: EntryKey, ids: Numbering) -> EntryKey {
  EntryKey { directory: new_id(key.directory, ids), name: key.name }
}

spec fn new_node(node: Node, ids: Numbering) -> Node {
  Node { key: new_key(node.key, ids), label: node.label, content: new_content(node.content, ids) }
}

spec fn new_outcome(outcome: Outcome, ids: Numbering) -> Outcome {
  :found(label, content) = outcome else return outcome
  :found(label, new_content(content, ids))
}

spec fn have_same_variants(first: [Node], second: [Node], ids: Numbering) -> Bool {
  new_id(root, ids) == root
    and (every a: DirectoryId {
      every b: DirectoryId { a == b or new_id(a, ids) != new_id(b, ids) }
    })
    and (every node in first { second.has(new_node(node, ids)) })
    and every node in second {
      any original in first { new_node(original, ids) == node }
    }
}

// The volumes may have been built in any order, and be laid out in any way.
pub proof fn same_variants_open_the_same(
  first: Volume,
  second: Volume,
  ids: Numbering,
  context: Context,
  path: Str,
) {
  require have_same_variants(first.nodes(), second.nodes(), ids)

  claim new_outcome(first.outcome(context, path), ids) == second.outcome(context, path)

  order_is_ignored(first.nodes(), second.nodes(), ids, context, steps_of(path))
}

// ## Screens

// Once a caller has stated their screen, nothing that they open or list is wider or taller than it.
pub proof fn nothing_is_too_large_for_the_screen(
  volume: Volume,
  context: Context,
  width: Pixels,
  height: Pixels,
  path: Str,
) {
  claim if volume.open(context.on_screen(width, height), path) returns opened {
    opened.label.width <= width and opened.label.height <= height
  }

  claim if volume.list(context.on_screen(width, height), path) returns lines {
    every line in lines { line.label.width <= width and line.label.height <= height }
  }
}

// Stating a region afterward doesn't undo that.
pub proof fn a_region_keeps_to_the_screen(
  volume: Volume,
  context: Context,
  width: Pixels,
  height: Pixels,
  region: Str,
  path: Str,
) {
  claim if context.on_screen(width, height).in_region(region) returns terminal
      and volume.open(terminal, path) returns opened {
    opened.label.width <= width and opened.label.height <= height
  }

  claim if context.on_screen(width, height).in_region(region) returns terminal
      and volume.list(terminal, path) returns lines {
    every line in lines { line.label.width <= width and line.label.height <= height }
  }

  if context.on_screen(width, height).in_region(region) returns terminal {
    prove every wish in terminal.preferences { wish.width <= width and wish.height <= height }
    only_what_fits_is_listed(volume, terminal, path)
  }
}

// ## Regions

spec fn is_for_own_region(context: Context, label: Label) -> Bool {
  label.region == 0 or any wish in context.preferences { wish.region == label.region }
}

// Nobody opens or lists a variant for a region that they didn't ask for, or passes through one.
pub proof fn no_other_region_is_reached(volume: Volume, context: Context, path: Str, depth: Int) {
  require 0 <= depth <= steps_of(path).size

  claim if volume.open(context, path) returns opened { is_for_own_region(context, opened.label) }
  claim if volume.list(context, path) returns lines {
    every line in lines { is_for_own_region(context, line.label) }
  }

  claim if follow(volume.nodes(), context, steps_of(path)[..depth]) is :found(label, _) {
    is_for_own_region(context, label)
  }
}

spec fn leaves_out_regions(context: Context, plain: Context) -> Bool {
  plain.preferences == context.preferences.map(wish => Label { ..wish, region: 0 })
}

// Where a name has no regions, a caller gets what they got before there were any.
pub proof fn regions_only_matter_to_names_that_have_them(
  nodes: [Node],
  context: Context,
  plain: Context,
  key: EntryKey,
) {
  spec variants = nodes.filter(node => node.key == key)

  require leaves_out_regions(context, plain), every node in variants { node.label.region == 0 }

  claim if best_node(nodes, context, key) is some(chosen) {
    earlier_ranking.accepts(plain, chosen.label)
      and every node in variants { not earlier_ranking.beats(plain, node.label, chosen.label) }
  } else {
    every node in variants { not earlier_ranking.accepts(plain, node.label) }
  }

  prove every node in variants { comes_as_before(context, plain, node.label) } by {
    regions_move_nothing_else(context, plain, node.label)
  }
}

// Stating a region hides none of a directory's names from a caller.
pub proof fn a_region_takes_nothing_away(
  nodes: [Node],
  context: Context,
  region: Str,
  key: EntryKey,
) {
  claim if context.in_region(region) returns terminal
      and best_node(nodes, context, key) is not none {
    best_node(nodes, terminal, key) is not none
  }
}

// ## Changing
// A claim can't make a call that edits a volume, so these three laws are ordinary functions that
// make the calls themselves. Nothing runs them.

// A removal can be undone straight away, however little room is free. Compacting is the one step of
// an add that goes through the whole volume, and an undo only needs it after a mount.
pub fn removed_file_can_be_put_back(
  take volume: Volume,
  path: Str,
  contents: [u8],
  is_remounted: Bool,
) {
  proved require place_at(volume.nodes(), steps_of(path)) is some(place)
    and content_at(volume.nodes(), place) is some(:file(bytes))
    and contents.size <= bytes.size
  claim succeeds
  claim if not is_remounted { Catalog.compact never called }

  volume.remove(path)
  if is_remounted {
    proof variantfs.mounting_gives_back_what_was_saved(volume)
    volume = Volume.mount(volume.to_image()) catch _ { return }
  }

  volume.add_file(path, contents)
}

// The same goes for a directory, unless the highest id has been used.
pub fn removed_directory_can_be_put_back(take volume: Volume, path: Str, is_remounted: Bool) {
  claim if fails problem { problem.reason == :out_of_ids }
  claim if not is_remounted
      and place_at(volume.nodes(), steps_of(path)) is some(place)
      and content_at(volume.nodes(), place) is some(:directory(_)) {
    Catalog.compact never called
  }

  volume.remove(path) catch _ { return }
  if is_remounted {
    proof variantfs.mounting_gives_back_what_was_saved(volume)
    volume = Volume.mount(volume.to_image()) catch _ { return }
  }

  volume.add_directory(path)
}

// This takes a plain number, so it covers a panic in the caller's own code too.
pub fn too_small_a_size_is_refused(edit volume: Volume, size: Int) {
  spec needed = (old volume).capacity() - (old volume).free_bytes()
  proved require size < volume.capacity() - volume.free_bytes()
  claim never panics
  claim fails problem and problem.needed == needed
  claim identical(volume, old volume)

  volume.resize(size)
}

// ## Trimming

// Leaving out copies can change a file's label, and nothing else. A path that was refused is
// refused for the same reason.
pub proof fn trimming_keeps_what_is_read(
  volume: Volume,
  fleet: [Context],
  leave_out_copies: Bool,
  context: Context,
  path: Str,
) {
  require fleet.has(context)

  claim if volume.trimmed(fleet, leave_out_copies) returns trimmed {
    (before, after) = (volume.outcome(context, path), trimmed.outcome(context, path))
    before.has_contents_of(after) and (leave_out_copies or after == before)
  }

  claim if volume.trimmed(fleet, leave_out_copies) returns trimmed
      and volume.read(context, path) returns before
      and trimmed.read(context, path) returns after {
    after == before
  }
}

// What's at an exact path of a trimmed volume is at that path in the original, with those contents.
pub proof fn trimming_moves_nothing(
  volume: Volume,
  fleet: [Context],
  leave_out_copies: Bool,
  path: Str,
) {
  claim if volume.trimmed(fleet, leave_out_copies) returns trimmed
      and place_at(trimmed.nodes(), steps_of(path)) is some(place)
      and content_at(trimmed.nodes(), place) is some(content) {
    place_at(volume.nodes(), steps_of(path)) == place
      and content_at(volume.nodes(), place) == content
  }

  variantfs.no_volume_has_a_tie(volume)
  if volume.trimmed(fleet, leave_out_copies) returns trimmed {
    part_has_same_places(volume.nodes(), trimmed.nodes(), steps_of(path))
  }
}

pub proof fn leaving_out_copies_never_keeps_more(volume: Volume, fleet: [Context]) {
  claim if volume.trimmed(fleet) returns plain
      and volume.trimmed(fleet, leave_out_copies: true) returns trimmed {
    trimmed.nodes().size <= plain.nodes().size
      and model.size_of_contents(trimmed.nodes()) <= model.size_of_contents(plain.nodes())
  }

  if volume.trimmed(fleet) returns plain
      and volume.trimmed(fleet, leave_out_copies: true) returns trimmed {
    prove every node in volume.nodes() {
      if model.is_opened(volume.nodes(), fleet, node) { plain.nodes().has(node) }
    } by {
      opened_variant_is_kept(volume.nodes(), plain.nodes(), fleet, node)
    }

    variantfs.no_variant_comes_twice(trimmed)
    originals_take_no_more(trimmed.nodes(), plain.nodes())
  }
}
