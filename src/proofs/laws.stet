// The lemmas behind the laws in src/proved.stet, in the order of those.

part of proved

proof fn order_is_ignored(
  first: [Node],
  second: [Node],
  ids: Numbering,
  context: Context,
  steps: [[u8]],
) {
  require has_no_ties(second), have_same_variants(first, second, ids)
  claim new_outcome(follow(first, context, steps), ids) == follow(second, context, steps)

  if steps.last() is some(name) {
    spec earlier = steps[..steps.size - 1]
    order_is_ignored(first, second, ids, context, earlier)
    if follow(first, context, earlier) is :found(_, :directory(directory)) and name.size <= 255 {
      spec key = EntryKey { directory, name }
      spec best = best_node(first, context, key).map(node => new_node(node, ids))
      model.best_is_unique(second, context, new_key(key, ids), best)
    }
  }
}

proof fn only_what_fits_is_listed(volume: Volume, context: Context, path: Str) {
  claim if volume.list(context, path) returns lines {
    every line in lines { accepts(context, line.label) }
  }
}

spec fn comes_as_before(context: Context, plain: Context, label: Label) -> Bool {
  accepts(context, label) == earlier_ranking.accepts(plain, label)
    and ranking.first_run(context, label) == earlier_ranking.first_suited(plain, label)
    and ranking.turn(context, label) == earlier_ranking.turn(plain, label)
}

// A variant with no region fits all of a run or none of it, so it first fits where a run starts.
proof fn regions_move_nothing_else(context: Context, plain: Context, label: Label) {
  require leaves_out_regions(context, plain), label.region == 0
  claim comes_as_before(context, plain, label)
}

proof fn part_has_same_places(nodes: [Node], kept: [Node], steps: [[u8]]) {
  require has_no_ties(nodes), every node in kept { nodes.has(node) }
  claim if place_at(kept, steps) is some(place) {
    place_at(nodes, steps) == place
      and (content_at(kept, place) is none or content_at(nodes, place) == content_at(kept, place))
  }

  if steps.size > 1 { part_has_same_places(nodes, kept, steps[..steps.size - 1]) }
}

proof fn opened_variant_is_kept(nodes: [Node], kept: [Node], fleet: [Context], node: Node) {
  require model.is_opened(nodes, fleet, node),
    every context in fleet { model.reads_the_same(nodes, kept, context) }
  claim kept.has(node)

  prove every context in fleet {
    every route: model.Route {
      if follow(nodes, context, route.steps) is :found(_, :directory(id))
          and id == node.key.directory {
        model.opened_in(kept, context, id, node.key.name)
          == model.opened_in(nodes, context, id, node.key.name)
      }
    }
  } by {
    spec longer = route.steps + [node.key.name]
    model.same_for_steps(nodes, kept, context, longer)
  }
}

// Each variant that's kept can be paired with a different one of `plain` that's just as large.
proof fn originals_take_no_more(kept: [Node], plain: [Node]) {
  require model.are_distinct(kept),
    every node in kept {
      plain.has(node) or any other in plain { other.is_copy_of(node) and not kept.has(other) }
    }

  claim kept.size <= plain.size, model.size_of_contents(kept) <= model.size_of_contents(plain)
  decreases kept.size

  if kept.last() is some(last)
      and plain.find_where(
        other => other == last or (other.is_copy_of(last) and not kept.has(other))
      ) is some(at) {
    spec rest = plain[..at] + plain[at + 1..]
    originals_take_no_more(kept[..kept.size - 1], rest)
  }
}
