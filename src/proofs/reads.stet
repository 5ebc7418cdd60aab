// Why a trimmed volume reads the same: a finished walk has kept each reader's best variant at every
// step of a path, or else lets them get a file that's equal.

part of trim

spec fn is_closed(all: [Item], terms: Terms, kept: [Named], visited: [Visit]) -> Bool {
  items_rise(all)
    and keys_rise(kept)
    and are_parts_of(all, kept)
    and (every item in items_of_names(kept) { all.has(item) })
    and every visit in visited { serves(all, terms, visit, kept, visited) }
}

spec fn keeps_reads(all: [Item], terms: Terms, kept: [Named], context: Context) -> Bool {
  (before, after) = (nodes_of(all, terms.area), nodes_of(items_of_names(kept), terms.area))
  reads_the_same_contents(before, after, context)
    and (terms.leave_out_copies or reads_the_same(before, after, context))
}

spec fn agree(terms: Terms, before: model.Outcome, after: model.Outcome) -> Bool {
  before.has_contents_of(after) and (terms.leave_out_copies or before == after)
}

proof fn walk_keeps_reads(
  all: [Item],
  terms: Terms,
  kept: [Named],
  visited: [Visit],
  context: Context,
) {
  require is_closed(all, terms, kept, visited), reaches(visited, root, context)
  claim keeps_reads(all, terms, kept, context)

  prove every route: model.Route {
    agree(
      terms,
      follow(nodes_of(all, terms.area), context, route.steps),
      follow(nodes_of(items_of_names(kept), terms.area), context, route.steps),
    )
  } by {
    walk_keeps_route(all, terms, kept, visited, context, route.steps)
  }
}

proof fn walk_keeps_route(
  all: [Item],
  terms: Terms,
  kept: [Named],
  visited: [Visit],
  context: Context,
  steps: [[u8]],
) {
  spec outcome = follow(nodes_of(all, terms.area), context, steps)

  require is_closed(all, terms, kept, visited), reaches(visited, root, context)

  claim agree(terms, outcome, follow(nodes_of(items_of_names(kept), terms.area), context, steps))
  claim if outcome is :found(_, :directory(id)) { reaches(visited, id, context) }

  if steps.last() is some(name) {
    spec earlier = steps[..steps.size - 1]
    walk_keeps_route(all, terms, kept, visited, context, earlier)
    if follow(nodes_of(all, terms.area), context, earlier) is :found(_, :directory(directory))
        and name.size <= 255 {
      walk_keeps_best(all, terms, kept, visited, context, EntryKey { directory, name })
    }
  }
}

proof fn walk_keeps_best(
  all: [Item],
  terms: Terms,
  kept: [Named],
  visited: [Visit],
  context: Context,
  key: EntryKey,
) {
  spec area = terms.area
  spec best = model.best_node(nodes_of(all, area), context, key)
  spec now = model.best_node(nodes_of(items_of_names(kept), area), context, key)

  require is_closed(all, terms, kept, visited), reaches(visited, key.directory, context)

  claim now == best
    or (terms.leave_out_copies
      and best?.content is some(:file(_))
      and now?.content == best?.content)
  claim if best is some(node) and node.content is :directory(id) { reaches(visited, id, context) }

  if best is some(node)
      and all.first_where(item => model.node_of(item, area) == node) is some(item) {
    prove is_served(all, terms, item, context, kept, visited)
    if kept.first_where(named => named.key == key) is some(named) {
      prove items.has_variants(items_of_names(kept), key, named.variants)
      if named.variants.has(item.variant) {
        model.losers_can_be_dropped(
          nodes_of(all, area),
          nodes_of(items_of_names(kept), area),
          context,
          key,
        )
      } else {
        spec other = named.variants.first_where(
          one => is_best_of(named.variants, context, one)
            and copies.hold_the_same(one, item.variant, area)
        )
        catalog.items_of_names_rise(kept)
        model.best_item_is_best_node(items_of_names(kept), area, context, key, other)
      }
    }
  } else {
    model.losers_can_be_dropped(
      nodes_of(all, area),
      nodes_of(items_of_names(kept), area),
      context,
      key,
    )
  }
}
