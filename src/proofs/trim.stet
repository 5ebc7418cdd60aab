// Why a trimmed volume reads the same: each directory is visited once, with every context that gets
// it, and keeps each one's best variant of each name, or else lets it get a file that's equal.

part of trim

// What decides whether one file may stand in for another: the source's contents, and the request.
spec data Terms { area: [u8], leave_out_copies: Bool }

// Whether a name's kept variants will do for a reader whose best was `wanted`.
spec fn gives(kept: [Variant], terms: Terms, reader: Context, wanted: Variant) -> Bool {
  kept.has(wanted) or (terms.leave_out_copies and gets_equal_file(kept, reader, wanted, terms.area))
}

spec fn reaches(visits: [Visit], directory: DirectoryId, context: Context) -> Bool {
  any visit in visits { visit.directory == directory and visit.readers.has(context) }
}

spec fn is_grouped(
  variants: [Variant],
  reader: Context,
  groups: Map<Int, List<read Context>>,
) -> Bool {
  every position, one in variants {
    if is_best_of(variants, reader, one) {
      groups.get(position) is some(group) and group.has(reader)
    }
  }
}

proof fn only_one_is_best(variants: [Variant], reader: Context, choice: Int?) {
  require labels_rise(variants)
  require if choice is some(position) {
    0 <= position < variants.size and is_best_of(variants, reader, variants[position])
  } else {
    is_best_of(variants, reader, none)
  }

  claim every position, one in variants {
    if is_best_of(variants, reader, one) { choice == position }
  }
}

spec fn directories_of(variants: [Variant]) -> [DirectoryId] {
  variants.flat_map(one => if one.target is :directory(id) { [id] } else { [] })
}

// Whether `kept` will do for each reader of a name, and `children` visits its directories.
spec fn are_choices(
  variants: [Variant],
  terms: Terms,
  readers: [read Context],
  kept: [Variant],
  children: [Visit],
) -> Bool {
  labels_rise(kept)
    and (every one in kept { variants.has(one) })
    and children.map(child => child.directory) == directories_of(kept)
    and every reader in readers {
      every one in variants {
        if is_best_of(variants, reader, one) {
          gives(kept, terms, reader, one)
            and if one.target is :directory(id) { reaches(children, id, reader) }
        }
      }
    }
}

spec fn are_parts_of(all: [Item], names: [Named]) -> Bool {
  every named in names {
    named.key.name.size <= block.max_name_size
      and labels_rise(named.variants)
      and every one in named.variants { all.has(Item { key: named.key, variant: one }) }
  }
}

spec fn are_distinct(visits: [Visit]) -> Bool {
  every j in 0..visits.size {
    every i in 0..j { visits[i].directory != visits[j].directory }
  }
}

// If this is a reader's best variant, what's kept will do, and the reader goes on to its directory.
spec fn is_served(
  all: [Item],
  terms: Terms,
  item: Item,
  reader: Context,
  kept: [Named],
  visits: [Visit],
) -> Bool {
  if is_best(all, item.key, reader, item.variant) {
    (any named in kept {
      named.key == item.key and gives(named.variants, terms, reader, item.variant)
    }) and if item.variant.target is :directory(id) { reaches(visits, id, reader) }
  } else {
    true
  }
}

spec fn serves(all: [Item], terms: Terms, visit: Visit, kept: [Named], visits: [Visit]) -> Bool {
  every reader in visit.readers {
    every item in all {
      item.key.directory != visit.directory or is_served(all, terms, item, reader, kept, visits)
    }
  }
}

// The state of `select_in` once it has gone through these names.
spec fn has_selected(
  all: [Item],
  terms: Terms,
  visit: Visit,
  done: [Named],
  kept: [Named],
  children: [Visit],
) -> Bool {
  opaque

  keys_rise(kept)
    and are_parts_of(all, kept)
    and (every named in kept {
      any source in done { source.key == named.key }
    })
    and are_distinct(children)
    and (every child in children {
      any item in all {
        item.variant.target == :directory(child.directory)
          and any source in done { source.key == item.key }
      }
    })
    and every reader in visit.readers {
      every item in all {
        if any source in done { source.key == item.key } {
          is_served(all, terms, item, reader, kept, children)
        }
      }
    }
}

proof fn children_are_distinct(all: [Item], key: EntryKey, variants: [Variant]) {
  spec ids = directories_of(variants)

  require has_one_parent_each(all), labels_rise(variants)
  require every one in variants { all.has(Item { key, variant: one }) }

  claim every id in ids {
    any one in variants { one.target == :directory(id) }
  }

  claim every j in 0..ids.size {
    every i in 0..j { ids[i] != ids[j] }
  }

  if variants.last() is some(last) {
    spec earlier = variants[..variants.size - 1]
    children_are_distinct(all, key, earlier)
  }
}

proof fn selection_goes_on(
  all: [Item],
  terms: Terms,
  visit: Visit,
  names: [Named],
  at: Int,
  kept: [Named],
  children: [Visit],
  variants: List<Variant>,
  more: [Visit],
) {
  spec key = names[at].key
  spec now = if variants.size == 0 { kept } else { kept + [Named { key, variants }] }

  require has_one_parent_each(all),
    catalog.are_names_in(all, visit.directory, names),
    0 <= at < names.size
  require variants.size <= Size.max_items()
  require has_selected(all, terms, visit, names[..at], kept, children)
  require are_choices(names[at].variants, terms, visit.readers, variants, more)

  claim has_selected(all, terms, visit, names[..at + 1], now, children + more)

  children_are_distinct(all, key, variants)
  prove every i in 0..more.size { more[i].directory == directories_of(variants)[i] }

  prove every reader in visit.readers {
    every item in all {
      item.key != key or is_served(all, terms, item, reader, now, children + more)
    }
  } by {
    prove is_best_of(names[at].variants, reader, item.variant)
  }
}

spec fn is_selection(
  all: [Item],
  terms: Terms,
  visit: Visit,
  kept: [Named],
  children: [Visit],
) -> Bool {
  keys_rise(kept)
    and are_parts_of(all, kept)
    and (every named in kept { named.key.directory == visit.directory })
    and are_distinct(children)
    and (every child in children { has_parent_in(all, [visit], child) })
    and serves(all, terms, visit, kept, children)
}

spec fn has_parent_in(all: [Item], visited: [Visit], child: Visit) -> Bool {
  any item in all {
    item.variant.target == :directory(child.directory) and is_visited(visited, item.key.directory)
  }
}

spec fn is_visited(visited: [Visit], directory: DirectoryId) -> Bool {
  any visit in visited { visit.directory == directory }
}

spec fn rise_in_each_directory(names: [Named]) -> Bool {
  every j in 0..names.size {
    every i in 0..j {
      names[i].key.directory != names[j].key.directory or names[i].key < names[j].key
    }
  }
}

// The state of `selected_names`.
spec fn is_walk(
  all: [Item],
  terms: Terms,
  kept: [Named],
  visited: [Visit],
  pending: [Visit],
) -> Bool {
  opaque

  rise_in_each_directory(kept)
    and are_parts_of(all, kept)
    and (every named in kept { is_visited(visited, named.key.directory) })
    and are_distinct(pending)
    and (every visit in pending { not is_visited(visited, visit.directory) })
    and (every visit in visited + pending {
      visit.directory == root or has_parent_in(all, visited, visit)
    })
    and every visit in visited { serves(all, terms, visit, kept, visited + pending) }
}

proof fn walk_goes_on(
  all: [Item],
  terms: Terms,
  kept: [Named],
  visited: [Visit],
  pending: [Visit],
  visit: Visit,
  names: [Named],
  children: [Visit],
) {
  spec before = visited + (pending + [visit])
  spec after = (visited + [visit]) + (pending + children)

  require has_one_parent_each(all), is_walk(all, terms, kept, visited, pending + [visit])
  require is_selection(all, terms, visit, names, children)

  claim is_walk(all, terms, kept + names, visited + [visit], pending + children)

  // A child's only parent is this directory, which hadn't been visited.
  prove every child in children {
    every other in before { other.directory != child.directory }
  }

  prove every other in visited { serves(all, terms, other, kept + names, after) }
}

proof fn more_still_serves(
  all: [Item],
  terms: Terms,
  visit: Visit,
  kept: [Named],
  visits: [Visit],
  more_kept: [Named],
  more_visits: [Visit],
) {
  require serves(all, terms, visit, kept, visits)
  require every named in kept { more_kept.has(named) },
    every other in visits { more_visits.has(other) }
  claim serves(all, terms, visit, more_kept, more_visits)
}

proof fn sorting_ends_the_walk(
  all: [Item],
  terms: Terms,
  unsorted: [Named],
  kept: [Named],
  visited: [Visit],
) {
  require is_walk(all, terms, unsorted, visited, []), is_permutation(kept, unsorted)
  require kept.sorted((a, b) => Int(a.key.directory) < Int(b.key.directory))
  require keeps_ties(kept, unsorted, (a, b) => Int(a.key.directory) < Int(b.key.directory))
  claim keys_rise(kept),
    are_parts_of(all, kept),
    every item in items_of_names(kept) { all.has(item) }
  claim every visit in visited { serves(all, terms, visit, kept, visited) } by {
    more_still_serves(all, terms, visit, unsorted, visited, kept, visited)
  }
}

spec fn is_closed(all: [Item], terms: Terms, kept: [Named], visited: [Visit]) -> Bool {
  items_rise(all)
    and keys_rise(kept)
    and are_parts_of(all, kept)
    and (every item in items_of_names(kept) { all.has(item) })
    and every visit in visited { serves(all, terms, visit, kept, visited) }
}

spec fn keeps_reads(all: [Item], terms: Terms, kept: [Named], context: Context) -> Bool {
  (before, after) = (nodes_of(all, terms.area), nodes_of(items_of_names(kept), terms.area))
  reads_the_same_contents(before, after, context)
    and (terms.leave_out_copies or reads_the_same(before, after, context))
}

spec fn agree(terms: Terms, before: model.Outcome, after: model.Outcome) -> Bool {
  before.has_contents_of(after) and (terms.leave_out_copies or before == after)
}

proof fn walk_keeps_reads(
  all: [Item],
  terms: Terms,
  kept: [Named],
  visited: [Visit],
  context: Context,
) {
  require is_closed(all, terms, kept, visited), reaches(visited, root, context)
  claim keeps_reads(all, terms, kept, context)

  prove every route: model.Route {
    agree(
      terms,
      follow(nodes_of(all, terms.area), context, route.steps),
      follow(nodes_of(items_of_names(kept), terms.area), context, route.steps),
    )
  } by {
    walk_keeps_route(all, terms, kept, visited, context, route.steps)
  }
}

proof fn walk_keeps_route(
  all: [Item],
  terms: Terms,
  kept: [Named],
  visited: [Visit],
  context: Context,
  steps: [[u8]],
) {
  spec outcome = follow(nodes_of(all, terms.area), context, steps)

  require is_closed(all, terms, kept, visited), reaches(visited, root, context)

  claim agree(terms, outcome, follow(nodes_of(items_of_names(kept), terms.area), context, steps))
  claim if outcome is :found(_, :directory(id)) { reaches(visited, id, context) }

  if steps.last() is some(name) {
    spec earlier = steps[..steps.size - 1]
    walk_keeps_route(all, terms, kept, visited, context, earlier)
    if follow(nodes_of(all, terms.area), context, earlier) is :found(_, :directory(directory))
        and name.size <= 255 {
      walk_keeps_best(all, terms, kept, visited, context, EntryKey { directory, name })
    }
  }
}

proof fn walk_keeps_best(
  all: [Item],
  terms: Terms,
  kept: [Named],
  visited: [Visit],
  context: Context,
  key: EntryKey,
) {
  spec area = terms.area
  spec best = model.best_node(nodes_of(all, area), context, key)
  spec now = model.best_node(nodes_of(items_of_names(kept), area), context, key)

  require is_closed(all, terms, kept, visited), reaches(visited, key.directory, context)

  claim now == best
    or (terms.leave_out_copies
      and best?.content is some(:file(_))
      and now?.content == best?.content)
  claim if best is some(node) and node.content is :directory(id) { reaches(visited, id, context) }

  if best is some(node)
      and all.first_where(item => model.node_of(item, area) == node) is some(item) {
    prove is_served(all, terms, item, context, kept, visited)
    if kept.first_where(named => named.key == key) is some(named) {
      prove items.has_variants(items_of_names(kept), key, named.variants)
      if named.variants.has(item.variant) {
        model.losers_can_be_dropped(
          nodes_of(all, area),
          nodes_of(items_of_names(kept), area),
          context,
          key,
        )
      } else {
        spec other = named.variants.first_where(
          one => is_best_of(named.variants, context, one)
            and copies.hold_the_same(one, item.variant, area)
        )
        catalog.items_of_names_rise(kept)
        model.best_item_is_best_node(items_of_names(kept), area, context, key, other)
      }
    }
  } else {
    model.losers_can_be_dropped(
      nodes_of(all, area),
      nodes_of(items_of_names(kept), area),
      context,
      key,
    )
  }
}

spec fn has_same_labels(original: Named, named: Named) -> Bool {
  named.key == original.key
    and named.variants.size == original.variants.size
    and every i, one in named.variants { one.label == original.variants[i].label }
}

spec fn have_same_labels(originals: [Named], names: [Named]) -> Bool {
  names.size == originals.size and every i, named in names { has_same_labels(originals[i], named) }
}

spec fn is_filling(before: Disk, after: Disk) -> Bool {
  after.has_blocks_of(before) and after.live_size() == after.contents_size
}

spec fn is_copy(originals: [Item], source: [u8], copies: [Item], area: [u8]) -> Bool {
  opaque

  claim if result { area.size == size_of_files(originals) }

  nodes_of(copies, area) == nodes_of(originals, source)
    and files_are_apart(copies, area)
    and size_of_files(copies) == area.size
    and size_of_files(originals) == area.size
}

proof fn one_more_is_copied(
  originals: [Item],
  copies: [Item],
  original: Item,
  added: Item,
  source: [u8],
  before: [u8],
  after: [u8],
) {
  require is_copy(originals, source, copies, before)
  require model.node_of(added, after) == model.node_of(original, source)
  require if added.variant.target is :file(extent) {
    extent.is_in(after)
      and after.size == before.size + extent.size
      and extent.size == items.size_of(original.variant.target)
      and disk.keeps_others(before, after, extent)
      and every other: disk.Extent {
        if other.is_in(before) { other.is_apart_from(extent) }
      }
  } else {
    after == before
  }

  claim is_copy(originals + [original], source, copies + [added], after)
}

spec fn files_are_in(all: [Item], area: [u8]) -> Bool {
  every item in all {
    if item.variant.target is :file(extent) { extent.is_in(area) }
  }
}

proof fn start_is_smaller(all: [Item], start: [Item], rest: [Item]) {
  require all == start + rest
  claim 0 <= size_of_files(start) <= size_of_files(all)
}

// What's kept is part of the source, so its files have no more bytes.
proof fn selection_is_smaller(source: Catalog, kept: [Named]) {
  spec selected = items_of_names(kept)

  require source.is_sound(), keys_rise(kept), are_parts_of(source.items(), kept)

  claim items_rise(selected), every item in selected { source.items().has(item) }
  claim size_of_files(selected) <= source.disk.live_size(),
    files_are_in(selected, source.disk.file_area())

  catalog.items_of_names_rise(kept)
  items.part_weighs_less(selected, source.items(), item => items.size_of(item.variant.target))
}
