// Why the walk serves every reader: it visits each directory once, with every context that gets it,
// and takes each of its names once.

part of trim

spec fn are_parts_of(all: [Item], names: [Named]) -> Bool {
  every named in names {
    named.key.name.size <= block.max_name_size
      and labels_rise(named.variants)
      and every one in named.variants { all.has(Item { key: named.key, variant: one }) }
  }
}

spec fn are_distinct(pending: [Progress]) -> Bool {
  every j in 0..pending.size {
    every i in 0..j { pending[i].visit.directory != pending[j].visit.directory }
  }
}

// If this is a reader's best variant, what's kept will do, and the reader goes on to its directory.
spec fn is_served(
  all: [Item],
  terms: Terms,
  item: Item,
  reader: Context,
  kept: [Named],
  visits: [Visit],
) -> Bool {
  if is_best(all, item.key, reader, item.variant) {
    (any named in kept {
      named.key == item.key and gives(named.variants, terms, reader, item.variant)
    }) and if item.variant.target is :directory(id) { reaches(visits, id, reader) }
  } else {
    true
  }
}

spec fn serves(all: [Item], terms: Terms, visit: Visit, kept: [Named], visits: [Visit]) -> Bool {
  every reader in visit.readers {
    every item in all {
      item.key.directory != visit.directory or is_served(all, terms, item, reader, kept, visits)
    }
  }
}

spec fn is_visited(visited: [Visit], directory: DirectoryId) -> Bool {
  any visit in visited { visit.directory == directory }
}

spec fn rise_in_each_directory(names: [Named]) -> Bool {
  every j in 0..names.size {
    every i in 0..j {
      names[i].key.directory != names[j].key.directory or names[i].key < names[j].key
    }
  }
}

spec fn are_started(all: [Item], visits: [Visit], children: [Progress]) -> Bool {
  children.size == visits.size and every i, child in children {
    child.visit == visits[i]
      and child.done == 0
      and catalog.are_names_in(all, child.visit.directory, child.names)
  }
}

spec fn Progress.advanced(self) -> Progress {
  if @done < @names.size <= Size.max_items() { Progress { ..self, done: @done + 1 } } else { self }
}

// Whether the visit has yet to come to this key.
spec fn Progress.awaits(self, key: EntryKey) -> Bool {
  key.directory == @visit.directory and @done < @names.size and @names[@done].key <= key
}

spec fn is_awaited(pending: [Progress], key: EntryKey, reader: Context) -> Bool {
  any one in pending { one.awaits(key) and one.visit.readers.has(reader) }
}

// Each directory is entered once, since its only parent is a name that's finished once.
spec fn takes_each_name_once(
  all: [Item],
  visited: [Visit],
  finished: [EntryKey],
  pending: [Progress],
) -> Bool {
  opaque

  are_distinct(pending)
    and (every key in finished { is_visited(visited, key.directory) })
    and (every one in pending {
      visited.has(one.visit)
        and catalog.are_names_in(all, one.visit.directory, one.names)
        and every key in finished { not one.awaits(key) }
    })
    and every visit in visited {
      visit.directory == root or any item in all {
        item.variant.target == :directory(visit.directory) and finished.has(item.key)
      }
    }
}

spec fn will_serve(
  all: [Item],
  terms: Terms,
  kept: [Named],
  visited: [Visit],
  pending: [Progress],
) -> Bool {
  opaque

  every visit in visited {
    every reader in visit.readers {
      every item in all {
        item.key.directory != visit.directory
          or is_awaited(pending, item.key, reader)
          or is_served(all, terms, item, reader, kept, visited)
      }
    }
  }
}

// The state of `selected_names`. `visited` has every visit that has started, and `finished` has the
// keys of the names that have been dealt with.
spec fn is_walk(
  all: [Item],
  terms: Terms,
  kept: [Named],
  visited: [Visit],
  finished: [EntryKey],
  pending: [Progress],
) -> Bool {
  opaque

  rise_in_each_directory(kept)
    and are_parts_of(all, kept)
    and (every named in kept { finished.has(named.key) })
    and takes_each_name_once(all, visited, finished, pending)
    and will_serve(all, terms, kept, visited, pending)
}

proof fn visit_ends(
  all: [Item],
  terms: Terms,
  kept: [Named],
  visited: [Visit],
  finished: [EntryKey],
  pending: [Progress],
  current: Progress,
) {
  require is_walk(all, terms, kept, visited, finished, pending + [current])
  require current.done >= current.names.size
  claim is_walk(all, terms, kept, visited, finished, pending)
}

// One turn of that loop: the visit on top of the stack, and what its next name gave.
spec data Step {
  below: [Progress],
  current: Progress,
  variants: List<Variant>,
  visits: [Visit],
  children: [Progress],
}

spec fn Step.key(self) -> EntryKey {
  @current.names.get(@current.done)?.key else EntryKey { directory: root, name: [] }
}

spec fn Step.added_to(self, kept: [Named]) -> [Named] {
  if 0 < @variants.size <= Size.max_items() {
    kept + [Named { key: @key(), variants: @variants }]
  } else {
    kept
  }
}

spec fn is_restacked(
  below: [Progress],
  current: Progress,
  children: [Progress],
  after: [Progress],
) -> Bool {
  after == below + [current] + children or after == below + children + [current]
}

spec fn Step.leads_to(self, all: [Item], terms: Terms, after: [Progress]) -> Bool {
  @current.names.get(@current.done) is some(named)
    and @variants.size <= Size.max_items()
    and @current.names.size <= Size.max_items()
    and are_choices(named.variants, terms, @current.visit.readers, @variants, @visits)
    and are_started(all, @visits, @children)
    and is_restacked(@below, @current.advanced(), @children, after)
}

proof fn no_name_is_taken_again(
  all: [Item],
  terms: Terms,
  visited: [Visit],
  finished: [EntryKey],
  step: Step,
  after: [Progress],
) {
  spec key = step.key()
  spec now = finished + [key]

  require has_one_parent_each(all), step.leads_to(all, terms, after)
  require takes_each_name_once(all, visited, finished, step.below + [step.current])

  claim takes_each_name_once(all, visited + step.visits, now, after)

  prove step.current.awaits(key), not finished.has(key)
  children_are_distinct(all, key, step.variants)

  prove every child in step.visits {
    any item in all {
      item.variant.target == :directory(child.directory) and item.key == key
    }
  }

  // A child's only parent is this name, which hadn't been finished.
  prove every child in step.visits { not is_visited(visited, child.directory) }

  prove every one in step.below {
    one.visit.directory != key.directory and visited.has(one.visit)
  }

  prove are_distinct(step.children), are_distinct(step.below)
  prove are_distinct(after)
  prove every other in now { is_visited(visited, other.directory) }
}

proof fn name_is_served(
  all: [Item],
  terms: Terms,
  kept: [Named],
  visited: [Visit],
  step: Step,
  after: [Progress],
) {
  spec current = step.current
  spec now = step.added_to(kept)
  spec entered = visited + step.visits

  require step.leads_to(all, terms, after),
    catalog.are_names_in(all, current.visit.directory, current.names)
  require will_serve(all, terms, kept, visited, step.below + [current])

  claim will_serve(all, terms, now, entered, after)

  prove every reader in current.visit.readers {
    every item in all {
      item.key != step.key() or is_served(all, terms, item, reader, now, entered)
    }
  } by {
    prove is_best_of(current.names[current.done].variants, reader, item.variant)
  }

  prove every item in all {
    if current.awaits(item.key) {
      item.key == step.key() or current.advanced().awaits(item.key)
    }
  }

  prove after.has(current.advanced()), every one in step.below { after.has(one) }
  prove every child in step.children {
    after.has(child) and every item in all {
      item.key.directory != child.visit.directory or child.awaits(item.key)
    }
  }
}

proof fn walk_goes_on(
  all: [Item],
  terms: Terms,
  kept: [Named],
  visited: [Visit],
  finished: [EntryKey],
  step: Step,
  after: [Progress],
) {
  require has_one_parent_each(all), step.leads_to(all, terms, after)
  require is_walk(all, terms, kept, visited, finished, step.below + [step.current])

  claim is_walk(
    all,
    terms,
    step.added_to(kept),
    visited + step.visits,
    finished + [step.key()],
    after,
  )
  claim catalog.are_names_in(all, step.current.visit.directory, step.current.names)

  no_name_is_taken_again(all, terms, visited, finished, step, after)
  name_is_served(all, terms, kept, visited, step, after)
}

proof fn more_still_serves(
  all: [Item],
  terms: Terms,
  visit: Visit,
  kept: [Named],
  visits: [Visit],
  more_kept: [Named],
  more_visits: [Visit],
) {
  require serves(all, terms, visit, kept, visits)
  require every named in kept { more_kept.has(named) },
    every other in visits { more_visits.has(other) }
  claim serves(all, terms, visit, more_kept, more_visits)
}

proof fn sorting_ends_the_walk(
  all: [Item],
  terms: Terms,
  unsorted: [Named],
  kept: [Named],
  visited: [Visit],
  finished: [EntryKey],
) {
  require is_walk(all, terms, unsorted, visited, finished, []), is_permutation(kept, unsorted)
  require kept.sorted((a, b) => Int(a.key.directory) < Int(b.key.directory))
  require keeps_ties(kept, unsorted, (a, b) => Int(a.key.directory) < Int(b.key.directory))
  claim keys_rise(kept),
    are_parts_of(all, kept),
    every item in items_of_names(kept) { all.has(item) }
  claim every visit in visited { serves(all, terms, visit, kept, visited) } by {
    more_still_serves(all, terms, visit, unsorted, visited, kept, visited)
  }
}
