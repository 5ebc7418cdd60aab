// Why a trimmed volume reads the same: each directory is visited once, with every context that gets
// it, and keeps each one's best variant of each name, or else lets it get a file that's equal.

part of trim

// What decides whether one file may stand in for another: the source's contents, and the request.
spec data Terms { area: [u8], leave_out_copies: Bool }

// Whether a name's kept variants will do for a reader whose best was `wanted`.
spec fn gives(kept: [Variant], terms: Terms, reader: Context, wanted: Variant) -> Bool {
  kept.has(wanted) or (terms.leave_out_copies and gets_equal_file(kept, reader, wanted, terms.area))
}

spec fn reaches(visits: [Visit], directory: DirectoryId, context: Context) -> Bool {
  any visit in visits { visit.directory == directory and visit.readers.has(context) }
}

spec fn is_grouped(
  variants: [Variant],
  reader: Context,
  groups: Map<Int, List<read Context>>,
) -> Bool {
  every position, one in variants {
    if is_best_of(variants, reader, one) {
      groups.get(position) is some(group) and group.has(reader)
    }
  }
}

proof fn only_one_is_best(variants: [Variant], reader: Context, choice: Int?) {
  require labels_rise(variants)
  require if choice is some(position) {
    0 <= position < variants.size and is_best_of(variants, reader, variants[position])
  } else {
    is_best_of(variants, reader, none)
  }

  claim every position, one in variants {
    if is_best_of(variants, reader, one) { choice == position }
  }
}

spec fn directories_of(variants: [Variant]) -> [DirectoryId] {
  variants.flat_map(one => if one.target is :directory(id) { [id] } else { [] })
}

// Whether `kept` will do for each reader of a name, and `children` visits its directories.
spec fn are_choices(
  variants: [Variant],
  terms: Terms,
  readers: [read Context],
  kept: [Variant],
  children: [Visit],
) -> Bool {
  labels_rise(kept)
    and (every one in kept { variants.has(one) })
    and children.map(child => child.directory) == directories_of(kept)
    and every reader in readers {
      every one in variants {
        if is_best_of(variants, reader, one) {
          gives(kept, terms, reader, one)
            and if one.target is :directory(id) { reaches(children, id, reader) }
        }
      }
    }
}

spec fn are_parts_of(all: [Item], names: [Named]) -> Bool {
  every named in names {
    named.key.name.size <= block.max_name_size
      and labels_rise(named.variants)
      and every one in named.variants { all.has(Item { key: named.key, variant: one }) }
  }
}

spec fn are_distinct(pending: [Progress]) -> Bool {
  every j in 0..pending.size {
    every i in 0..j { pending[i].visit.directory != pending[j].visit.directory }
  }
}

// If this is a reader's best variant, what's kept will do, and the reader goes on to its directory.
spec fn is_served(
  all: [Item],
  terms: Terms,
  item: Item,
  reader: Context,
  kept: [Named],
  visits: [Visit],
) -> Bool {
  if is_best(all, item.key, reader, item.variant) {
    (any named in kept {
      named.key == item.key and gives(named.variants, terms, reader, item.variant)
    }) and if item.variant.target is :directory(id) { reaches(visits, id, reader) }
  } else {
    true
  }
}

spec fn serves(all: [Item], terms: Terms, visit: Visit, kept: [Named], visits: [Visit]) -> Bool {
  every reader in visit.readers {
    every item in all {
      item.key.directory != visit.directory or is_served(all, terms, item, reader, kept, visits)
    }
  }
}

proof fn children_are_distinct(all: [Item], key: EntryKey, variants: [Variant]) {
  spec ids = directories_of(variants)

  require has_one_parent_each(all), labels_rise(variants)
  require every one in variants { all.has(Item { key, variant: one }) }

  claim every id in ids {
    any one in variants { one.target == :directory(id) }
  }

  claim every j in 0..ids.size {
    every i in 0..j { ids[i] != ids[j] }
  }

  if variants.last() is some(last) {
    spec earlier = variants[..variants.size - 1]
    children_are_distinct(all, key, earlier)
  }
}

spec fn is_visited(visited: [Visit], directory: DirectoryId) -> Bool {
  any visit in visited { visit.directory == directory }
}

spec fn rise_in_each_directory(names: [Named]) -> Bool {
  every j in 0..names.size {
    every i in 0..j {
      names[i].key.directory != names[j].key.directory or names[i].key < names[j].key
    }
  }
}

spec fn are_started(all: [Item], visits: [Visit], children: [Progress]) -> Bool {
  children.size == visits.size and every i, child in children {
    child.visit == visits[i]
      and child.done == 0
      and catalog.are_names_in(all, child.visit.directory, child.names)
  }
}

spec fn Progress.advanced(self) -> Progress {
  if @done < @names.size <= Size.max_items() { Progress { ..self, done: @done + 1 } } else { self }
}

// Whether the visit has yet to come to this key.
spec fn Progress.awaits(self, key: EntryKey) -> Bool {
  key.directory == @visit.directory and @done < @names.size and @names[@done].key <= key
}

spec fn is_awaited(pending: [Progress], key: EntryKey, reader: Context) -> Bool {
  any one in pending { one.awaits(key) and one.visit.readers.has(reader) }
}

// Each directory is entered once, since its only parent is a name that's finished once.
spec fn takes_each_name_once(
  all: [Item],
  visited: [Visit],
  finished: [EntryKey],
  pending: [Progress],
) -> Bool {
  opaque

  are_distinct(pending)
    and (every key in finished { is_visited(visited, key.directory) })
    and (every one in pending {
      visited.has(one.visit)
        and catalog.are_names_in(all, one.visit.directory, one.names)
        and every key in finished { not one.awaits(key) }
    })
    and every visit in visited {
      visit.directory == root or any item in all {
        item.variant.target == :directory(visit.directory) and finished.has(item.key)
      }
    }
}

spec fn will_serve(
  all: [Item],
  terms: Terms,
  kept: [Named],
  visited: [Visit],
  pending: [Progress],
) -> Bool {
  opaque

  every visit in visited {
    every reader in visit.readers {
      every item in all {
        item.key.directory != visit.directory
          or is_awaited(pending, item.key, reader)
          or is_served(all, terms, item, reader, kept, visited)
      }
    }
  }
}

// The state of `selected_names`. `visited` has every visit that has started, and `finished` has the
// keys of the names that have been dealt with.
spec fn is_walk(
  all: [Item],
  terms: Terms,
  kept: [Named],
  visited: [Visit],
  finished: [EntryKey],
  pending: [Progress],
) -> Bool {
  opaque

  rise_in_each_directory(kept)
    and are_parts_of(all, kept)
    and (every named in kept { finished.has(named.key) })
    and takes_each_name_once(all, visited, finished, pending)
    and will_serve(all, terms, kept, visited, pending)
}

proof fn visit_ends(
  all: [Item],
  terms: Terms,
  kept: [Named],
  visited: [Visit],
  finished: [EntryKey],
  pending: [Progress],
  current: Progress,
) {
  require is_walk(all, terms, kept, visited, finished, pending + [current])
  require current.done >= current.names.size
  claim is_walk(all, terms, kept, visited, finished, pending)
}

// One turn of that loop: the visit on top of the stack, and what its next name gave.
spec data Step {
  below: [Progress],
  current: Progress,
  variants: List<Variant>,
  visits: [Visit],
  children: [Progress],
}

spec fn Step.key(self) -> EntryKey {
  @current.names.get(@current.done)?.key else EntryKey { directory: root, name: [] }
}

spec fn Step.added_to(self, kept: [Named]) -> [Named] {
  if 0 < @variants.size <= Size.max_items() {
    kept + [Named { key: @key(), variants: @variants }]
  } else {
    kept
  }
}

spec fn is_restacked(
  below: [Progress],
  current: Progress,
  children: [Progress],
  after: [Progress],
) -> Bool {
  after == below + [current] + children or after == below + children + [current]
}

spec fn Step.leads_to(self, all: [Item], terms: Terms, after: [Progress]) -> Bool {
  @current.names.get(@current.done) is some(named)
    and @variants.size <= Size.max_items()
    and @current.names.size <= Size.max_items()
    and are_choices(named.variants, terms, @current.visit.readers, @variants, @visits)
    and are_started(all, @visits, @children)
    and is_restacked(@below, @current.advanced(), @children, after)
}

proof fn no_name_is_taken_again(
  all: [Item],
  terms: Terms,
  visited: [Visit],
  finished: [EntryKey],
  step: Step,
  after: [Progress],
) {
  spec key = step.key()
  spec now = finished + [key]

  require has_one_parent_each(all), step.leads_to(all, terms, after)
  require takes_each_name_once(all, visited, finished, step.below + [step.current])

  claim takes_each_name_once(all, visited + step.visits, now, after)

  prove step.current.awaits(key), not finished.has(key)
  children_are_distinct(all, key, step.variants)

  prove every child in step.visits {
    any item in all {
      item.variant.target == :directory(child.directory) and item.key == key
    }
  }

  // A child's only parent is this name, which hadn't been finished.
  prove every child in step.visits { not is_visited(visited, child.directory) }

  prove every one in step.below {
    one.visit.directory != key.directory and visited.has(one.visit)
  }

  prove are_distinct(step.children), are_distinct(step.below)
  prove are_distinct(after)
  prove every other in now { is_visited(visited, other.directory) }
}

proof fn name_is_served(
  all: [Item],
  terms: Terms,
  kept: [Named],
  visited: [Visit],
  step: Step,
  after: [Progress],
) {
  spec current = step.current
  spec now = step.added_to(kept)
  spec entered = visited + step.visits

  require step.leads_to(all, terms, after),
    catalog.are_names_in(all, current.visit.directory, current.names)
  require will_serve(all, terms, kept, visited, step.below + [current])

  claim will_serve(all, terms, now, entered, after)

  prove every reader in current.visit.readers {
    every item in all {
      item.key != step.key() or is_served(all, terms, item, reader, now, entered)
    }
  } by {
    prove is_best_of(current.names[current.done].variants, reader, item.variant)
  }

  prove every item in all {
    if current.awaits(item.key) {
      item.key == step.key() or current.advanced().awaits(item.key)
    }
  }

  prove after.has(current.advanced()), every one in step.below { after.has(one) }
  prove every child in step.children {
    after.has(child) and every item in all {
      item.key.directory != child.visit.directory or child.awaits(item.key)
    }
  }
}

proof fn walk_goes_on(
  all: [Item],
  terms: Terms,
  kept: [Named],
  visited: [Visit],
  finished: [EntryKey],
  step: Step,
  after: [Progress],
) {
  require has_one_parent_each(all), step.leads_to(all, terms, after)
  require is_walk(all, terms, kept, visited, finished, step.below + [step.current])

  claim is_walk(
    all,
    terms,
    step.added_to(kept),
    visited + step.visits,
    finished + [step.key()],
    after,
  )
  claim catalog.are_names_in(all, step.current.visit.directory, step.current.names)

  no_name_is_taken_again(all, terms, visited, finished, step, after)
  name_is_served(all, terms, kept, visited, step, after)
}

proof fn more_still_serves(
  all: [Item],
  terms: Terms,
  visit: Visit,
  kept: [Named],
  visits: [Visit],
  more_kept: [Named],
  more_visits: [Visit],
) {
  require serves(all, terms, visit, kept, visits)
  require every named in kept { more_kept.has(named) },
    every other in visits { more_visits.has(other) }
  claim serves(all, terms, visit, more_kept, more_visits)
}

proof fn sorting_ends_the_walk(
  all: [Item],
  terms: Terms,
  unsorted: [Named],
  kept: [Named],
  visited: [Visit],
  finished: [EntryKey],
) {
  require is_walk(all, terms, unsorted, visited, finished, []), is_permutation(kept, unsorted)
  require kept.sorted((a, b) => Int(a.key.directory) < Int(b.key.directory))
  require keeps_ties(kept, unsorted, (a, b) => Int(a.key.directory) < Int(b.key.directory))
  claim keys_rise(kept),
    are_parts_of(all, kept),
    every item in items_of_names(kept) { all.has(item) }
  claim every visit in visited { serves(all, terms, visit, kept, visited) } by {
    more_still_serves(all, terms, visit, unsorted, visited, kept, visited)
  }
}

spec fn is_closed(all: [Item], terms: Terms, kept: [Named], visited: [Visit]) -> Bool {
  items_rise(all)
    and keys_rise(kept)
    and are_parts_of(all, kept)
    and (every item in items_of_names(kept) { all.has(item) })
    and every visit in visited { serves(all, terms, visit, kept, visited) }
}

spec fn keeps_reads(all: [Item], terms: Terms, kept: [Named], context: Context) -> Bool {
  (before, after) = (nodes_of(all, terms.area), nodes_of(items_of_names(kept), terms.area))
  reads_the_same_contents(before, after, context)
    and (terms.leave_out_copies or reads_the_same(before, after, context))
}

spec fn agree(terms: Terms, before: model.Outcome, after: model.Outcome) -> Bool {
  before.has_contents_of(after) and (terms.leave_out_copies or before == after)
}

proof fn walk_keeps_reads(
  all: [Item],
  terms: Terms,
  kept: [Named],
  visited: [Visit],
  context: Context,
) {
  require is_closed(all, terms, kept, visited), reaches(visited, root, context)
  claim keeps_reads(all, terms, kept, context)

  prove every route: model.Route {
    agree(
      terms,
      follow(nodes_of(all, terms.area), context, route.steps),
      follow(nodes_of(items_of_names(kept), terms.area), context, route.steps),
    )
  } by {
    walk_keeps_route(all, terms, kept, visited, context, route.steps)
  }
}

proof fn walk_keeps_route(
  all: [Item],
  terms: Terms,
  kept: [Named],
  visited: [Visit],
  context: Context,
  steps: [[u8]],
) {
  spec outcome = follow(nodes_of(all, terms.area), context, steps)

  require is_closed(all, terms, kept, visited), reaches(visited, root, context)

  claim agree(terms, outcome, follow(nodes_of(items_of_names(kept), terms.area), context, steps))
  claim if outcome is :found(_, :directory(id)) { reaches(visited, id, context) }

  if steps.last() is some(name) {
    spec earlier = steps[..steps.size - 1]
    walk_keeps_route(all, terms, kept, visited, context, earlier)
    if follow(nodes_of(all, terms.area), context, earlier) is :found(_, :directory(directory))
        and name.size <= 255 {
      walk_keeps_best(all, terms, kept, visited, context, EntryKey { directory, name })
    }
  }
}

proof fn walk_keeps_best(
  all: [Item],
  terms: Terms,
  kept: [Named],
  visited: [Visit],
  context: Context,
  key: EntryKey,
) {
  spec area = terms.area
  spec best = model.best_node(nodes_of(all, area), context, key)
  spec now = model.best_node(nodes_of(items_of_names(kept), area), context, key)

  require is_closed(all, terms, kept, visited), reaches(visited, key.directory, context)

  claim now == best
    or (terms.leave_out_copies
      and best?.content is some(:file(_))
      and now?.content == best?.content)
  claim if best is some(node) and node.content is :directory(id) { reaches(visited, id, context) }

  if best is some(node)
      and all.first_where(item => model.node_of(item, area) == node) is some(item) {
    prove is_served(all, terms, item, context, kept, visited)
    if kept.first_where(named => named.key == key) is some(named) {
      prove items.has_variants(items_of_names(kept), key, named.variants)
      if named.variants.has(item.variant) {
        model.losers_can_be_dropped(
          nodes_of(all, area),
          nodes_of(items_of_names(kept), area),
          context,
          key,
        )
      } else {
        spec other = named.variants.first_where(
          one => is_best_of(named.variants, context, one)
            and copies.hold_the_same(one, item.variant, area)
        )
        catalog.items_of_names_rise(kept)
        model.best_item_is_best_node(items_of_names(kept), area, context, key, other)
      }
    }
  } else {
    model.losers_can_be_dropped(
      nodes_of(all, area),
      nodes_of(items_of_names(kept), area),
      context,
      key,
    )
  }
}

// What's kept is part of the source, so its files have no more bytes.
proof fn selection_is_smaller(source: Catalog, kept: [Named]) {
  spec selected = items_of_names(kept)

  require source.is_sound(), keys_rise(kept), are_parts_of(source.items(), kept)

  claim items_rise(selected), every item in selected { source.items().has(item) }
  claim size_of_files(selected) <= source.disk.live_size()
  claim every named in kept { files_are_in(named.variants, source.disk.file_area()) }

  catalog.items_of_names_rise(kept)
  items.part_weighs_less(selected, source.items(), item => items.size_of(item.variant.target))
}
