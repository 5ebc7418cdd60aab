// Why a trimmed volume reads the same: a finished walk has kept each reader's best variant at every
// step of a path, or else lets them get a file that's equal.

part of trim

spec fn keeps_reads(all: [Item], terms: Terms, kept: [Named], context: Context) -> Bool {
  (before, after) = (nodes_of(all, terms.area), nodes_of(items_of_names(kept), terms.area))
  reads_the_same_contents(before, after, context)
    and (terms.leave_out_copies or reads_the_same(before, after, context))
}

spec fn agree(terms: Terms, before: model.Outcome, after: model.Outcome) -> Bool {
  before.has_contents_of(after) and (terms.leave_out_copies or before == after)
}

proof fn walk_keeps_reads(walk: Walk, context: Context) {
  require walk.is_finished(), reaches(walk.visited, root, context)
  claim keeps_reads(walk.all, walk.terms, walk.kept, context)

  prove every route: model.Route {
    agree(
      walk.terms,
      follow(walk.nodes(), context, route.steps),
      follow(walk.kept_nodes(), context, route.steps),
    )
  } by {
    walk_keeps_route(walk, context, route.steps)
  }
}

proof fn walk_keeps_route(walk: Walk, context: Context, steps: [[u8]]) {
  spec outcome = follow(walk.nodes(), context, steps)

  require walk.is_finished(), reaches(walk.visited, root, context)

  claim agree(walk.terms, outcome, follow(walk.kept_nodes(), context, steps))
  claim if outcome is :found(_, :directory(id)) { reaches(walk.visited, id, context) }

  if steps.last() is some(name) {
    spec earlier = steps[..steps.size - 1]
    walk_keeps_route(walk, context, earlier)
    if follow(walk.nodes(), context, earlier) is :found(_, :directory(directory))
        and name.size <= 255 {
      walk_keeps_best(walk, context, EntryKey { directory, name })
    }
  }
}

proof fn walk_keeps_best(walk: Walk, context: Context, key: EntryKey) {
  spec area = walk.terms.area
  spec best = model.best_node(walk.nodes(), context, key)
  spec now = model.best_node(walk.kept_nodes(), context, key)

  require walk.is_finished(), reaches(walk.visited, key.directory, context)

  claim now == best
    or (walk.terms.leave_out_copies
      and best?.content is some(:file(_))
      and now?.content == best?.content)
  claim if best is some(node) and node.content is :directory(id) {
    reaches(walk.visited, id, context)
  }

  if best is some(node)
      and walk.all.first_where(item => model.node_of(item, area) == node) is some(item) {
    prove walk.serves(item, context)
    if walk.kept.first_where(named => named.key == key) is some(named) {
      prove items.has_variants(items_of_names(walk.kept), key, named.variants)
      if named.variants.has(item.variant) {
        model.losers_can_be_dropped(walk.nodes(), walk.kept_nodes(), context, key)
      } else {
        spec other = named.variants.first_where(
          one => is_best_of(named.variants, context, one)
            and copies.hold_the_same(one, item.variant, area)
        )
        catalog.items_of_names_rise(walk.kept)
        model.best_item_is_best_node(items_of_names(walk.kept), area, context, key, other)
      }
    }
  } else {
    model.losers_can_be_dropped(walk.nodes(), walk.kept_nodes(), context, key)
  }
}
