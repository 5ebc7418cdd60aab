// Laws that compare calls of the package, or that follow from its ranking. This file is only here
// for its proofs.

import /variantfs { Context, Label, Volume }
import ./block { EntryKey }
import ./model { Node, best_node, has_no_ties }
import ./path { steps_of }
import ./ranking { suits }

// The volumes may have been built in any order, and be laid out in any way.
pub proof fn same_variants_open_the_same(
  first: Volume,
  second: Volume,
  context: Context,
  path: Str,
) {
  require every node in first.nodes() { second.nodes().has(node) }
  require every node in second.nodes() { first.nodes().has(node) }

  claim first.outcome(context, path) == second.outcome(context, path)

  order_is_ignored(first.nodes(), second.nodes(), context, steps_of(path))
}

proof fn order_is_ignored(first: [Node], second: [Node], context: Context, steps: [[u8]]) {
  require has_no_ties(first)
  require every node in first { second.has(node) }, every node in second { first.has(node) }
  claim model.follow(first, context, steps) == model.follow(second, context, steps)

  if steps.last() is some(name) {
    spec earlier = steps[..steps.size - 1]
    order_is_ignored(first, second, context, earlier)
    if model.follow(first, context, earlier) is :found(_, :directory(directory))
        and name.size <= 255 {
      model.losers_can_be_dropped(first, second, context, EntryKey { directory, name })
    }
  }
}

// `child` is the path of `name` in the directory at `parent`.
pub proof fn a_listing_shows_exactly_what_opens(
  volume: Volume,
  context: Context,
  parent: Str,
  name: Text,
  child: Str,
) {
  require steps_of(child) == steps_of(parent) + [name.bytes]

  claim if volume.list(context, parent) returns lines
      and volume.open(context, child) returns opened {
    any line in lines {
      line.name == name
        and line.label == opened.label
        and line.kind == opened.kind
        and line.size == opened.contents.size
    }
  }

  claim if volume.list(context, parent) returns lines and volume.open(context, child) fails {
    every line in lines { line.name != name }
  }

  // Nothing opens in what can't be listed.
  claim if volume.list(context, parent) fails { volume.outcome(context, child) is :refused(_) }

  prove steps_of(child)[..steps_of(parent).size] == steps_of(parent)
}

pub proof fn trimming_keeps_what_is_read(
  volume: Volume,
  fleet: [Context],
  context: Context,
  path: Str,
) {
  require fleet.has(context)

  claim if volume.trimmed(fleet) returns trimmed {
    trimmed.outcome(context, path) == volume.outcome(context, path)
  }

  claim if volume.trimmed(fleet) returns trimmed
      and volume.read(context, path) returns before
      and trimmed.read(context, path) returns after {
    after == before
  }
}

// Nobody is shown a language or a script that they didn't ask for, or a picture that's too large.
pub proof fn nothing_unwanted_opens(volume: Volume, context: Context, path: Str) {
  claim if volume.open(context, path) returns opened {
    label = opened.label
    (label.language == 0 or any wish in context.preferences { wish.language == label.language })
      and (label.script == 0 or any wish in context.preferences { wish.script == label.script })
      and any wish in context.preferences {
        label.width <= wish.width and label.height <= wish.height
      }
  }
}

// The rest are about `best_node`, which `open`, `read` and `list` are proved to take at each step.

// No script or larger picture costs a caller their first language.
pub proof fn first_language_is_never_passed_over(nodes: [Node], context: Context, offered: Node) {
  require nodes.has(offered),
    offered.label.language != 0,
    suits(offered.label, context.preferences[0])

  claim best_node(nodes, context, offered.key) is some(chosen)
    and chosen.label.language == offered.label.language
}

// No variant is hidden by the others: a caller whose first preference is its label gets it.
pub proof fn first_preference_wins(nodes: [Node], context: Context, offered: Node) {
  require nodes.has(offered), offered.label == context.preferences[0]

  claim best_node(nodes, context, offered.key) is some(chosen) and chosen.label == offered.label
}

pub proof fn neutral_variant_serves_everyone(nodes: [Node], context: Context, offered: Node) {
  require nodes.has(offered), offered.label == Label.neutral()

  claim best_node(nodes, context, offered.key) is not none
}
