// Why the walk serves every reader: it visits each directory once, with every context that gets it,
// and takes each of its names once.

part of trim

spec fn are_parts_of(all: [Item], names: [Named]) -> Bool {
  every named in names {
    named.key.name.size <= block.max_name_size
      and labels_rise(named.variants)
      and every one in named.variants { all.has(Item { key: named.key, variant: one }) }
  }
}

spec fn are_distinct(pending: [Progress]) -> Bool {
  every j in 0..pending.size {
    every i in 0..j { pending[i].visit.directory != pending[j].visit.directory }
  }
}

spec fn is_visited(visited: [Visit], directory: DirectoryId) -> Bool {
  any visit in visited { visit.directory == directory }
}

spec fn rise_in_each_directory(names: [Named]) -> Bool {
  every j in 0..names.size {
    every i in 0..j {
      names[i].key.directory != names[j].key.directory or names[i].key < names[j].key
    }
  }
}

spec fn are_started(all: [Item], visits: [Visit], children: [Progress]) -> Bool {
  children.size == visits.size and every i, child in children {
    child.visit == visits[i]
      and child.done == 0
      and catalog.are_names_in(all, child.visit.directory, child.names)
  }
}

spec fn Progress.advanced(self) -> Progress {
  if @done < @names.size <= Size.max_items() { Progress { ..self, done: @done + 1 } } else { self }
}

// Whether the visit has yet to come to this key.
spec fn Progress.awaits(self, key: EntryKey) -> Bool {
  key.directory == @visit.directory and @done < @names.size and @names[@done].key <= key
}

spec fn is_awaited(pending: [Progress], key: EntryKey, reader: Context) -> Bool {
  any one in pending { one.awaits(key) and one.visit.readers.has(reader) }
}

// The state of `selected_names`, as its proofs see it.
spec data Walk {
  all: [Item],
  terms: Terms,
  fleet: [Context],
  kept: [Named],
  pending: [Progress],
  // Every visit that has started, and the keys of the names that have been dealt with.
  visited: [Visit],
  finished: [EntryKey],
}

spec fn Walk.nodes(self) -> [Node] { nodes_of(@all, @terms.area) }
spec fn Walk.kept_nodes(self) -> [Node] { nodes_of(items_of_names(@kept), @terms.area) }

// Each directory is entered once, since its only parent is a name that's finished once.
spec fn Walk.takes_each_name_once(self) -> Bool {
  opaque

  are_distinct(@pending)
    and (every key in @finished { is_visited(@visited, key.directory) })
    and (every one in @pending {
      @visited.has(one.visit)
        and catalog.are_names_in(@all, one.visit.directory, one.names)
        and every key in @finished { not one.awaits(key) }
    })
    and every visit in @visited {
      visit.directory == root or any item in @all {
        item.variant.target == :directory(visit.directory) and @finished.has(item.key)
      }
    }
}

spec fn Walk.will_serve(self) -> Bool {
  opaque

  every visit in @visited {
    every reader in visit.readers {
      every item in @all {
        item.key.directory != visit.directory
          or is_awaited(@pending, item.key, reader)
          or @serves(item, reader)
      }
    }
  }
}

// If this is a reader's best variant, what's kept will do, and the reader goes on to its directory.
spec fn Walk.serves(self, item: Item, reader: Context) -> Bool {
  if is_best(@all, item.key, reader, item.variant) {
    (any named in @kept {
      named.key == item.key and gives(named.variants, @terms, reader, item.variant)
    }) and if item.variant.target is :directory(id) { reaches(@visited, id, reader) }
  } else {
    true
  }
}

// What holds before each turn of the loop.
spec fn Walk.is_sound(self) -> Bool {
  opaque

  items_rise(@all)
    and has_one_parent_each(@all)
    and has_allowed_names(@nodes())
    and (every context in @fleet { reaches(@visited, root, context) })
    and rise_in_each_directory(@kept)
    and are_parts_of(@all, @kept)
    and (every named in @kept { @finished.has(named.key) })
    and @takes_each_name_once()
    and @will_serve()
    and @stays_with_fleet()
}

spec fn Walk.is_for(self, all: [Item], terms: Terms, fleet: [Context]) -> Bool {
  @all == all and @terms == terms and @fleet == fleet and @is_sound()
}

proof fn walk_starts(walk: Walk, start: Visit) {
  require items_rise(walk.all), has_one_parent_each(walk.all)
  require has_allowed_names(walk.nodes())
  require walk.kept.size == 0, walk.finished.size == 0, walk.visited == [start]
  require start.directory == root, are_started(walk.all, [start], walk.pending)
  require every context in walk.fleet { start.readers.has(context) }
  require every reader in start.readers { walk.fleet.has(reader) }
  claim walk.is_sound()
}

proof fn visit_ends(walk: Walk, pending: [Progress], current: Progress) {
  require walk.is_sound(), walk.pending == pending + [current], current.done >= current.names.size
  claim Walk { ..walk, pending }.is_sound()
}

// One turn of the loop: the visit on top of the stack, and what its next name gave.
spec data Step {
  below: [Progress],
  current: Progress,
  variants: List<Variant>,
  visits: [Visit],
  children: [Progress],
}

spec fn Step.key(self) -> EntryKey {
  @current.names.get(@current.done)?.key else EntryKey { directory: root, name: [] }
}

spec fn Step.added_to(self, kept: [Named]) -> [Named] {
  if 0 < @variants.size <= Size.max_items() {
    kept + [Named { key: @key(), variants: @variants }]
  } else {
    kept
  }
}

spec fn is_restacked(
  below: [Progress],
  current: Progress,
  children: [Progress],
  after: [Progress],
) -> Bool {
  after == below + [current] + children or after == below + children + [current]
}

// Whether this is the walk's next step, and leaves this stack.
spec fn Walk.takes(self, step: Step, pending: [Progress]) -> Bool {
  current = step.current
  readers = current.visit.readers
  @pending == step.below + [current]
    and current.names.get(current.done) is some(named)
    and step.variants.size <= Size.max_items()
    and current.names.size <= Size.max_items()
    and are_choices(named.variants, @terms, readers, step.variants, step.visits)
    and are_for_readers(named.variants, @terms, readers, step.variants)
    and are_led_by(named.variants, readers, step.visits)
    and are_started(@all, step.visits, step.children)
    and is_restacked(step.below, current.advanced(), step.children, pending)
}

spec fn Walk.after(self, step: Step, pending: [Progress]) -> Walk {
  Walk {
    ..self,
    kept: step.added_to(@kept),
    pending,
    visited: @visited + step.visits,
    finished: @finished + [step.key()],
  }
}

proof fn walk_goes_on(walk: Walk, step: Step, pending: [Progress]) {
  require walk.is_sound(), walk.takes(step, pending)
  claim walk.after(step, pending).is_sound()

  no_name_is_taken_again(walk, step, pending)
  name_is_served(walk, step, pending)
  walk_stays_with_fleet(walk, step, pending)
}

proof fn no_name_is_taken_again(walk: Walk, step: Step, pending: [Progress]) {
  spec key = step.key()
  spec now = walk.after(step, pending)

  require has_one_parent_each(walk.all), walk.takes_each_name_once(), walk.takes(step, pending)

  claim now.takes_each_name_once()

  prove step.current.awaits(key), not walk.finished.has(key)
  children_are_distinct(walk.all, key, step.variants)

  prove every child in step.visits {
    any item in walk.all {
      item.variant.target == :directory(child.directory) and item.key == key
    }
  }

  // A child's only parent is this name, which hadn't been finished.
  prove every child in step.visits { not is_visited(walk.visited, child.directory) }

  prove every one in step.below {
    one.visit.directory != key.directory and walk.visited.has(one.visit)
  }

  prove are_distinct(step.children), are_distinct(step.below)
  prove are_distinct(pending)
  prove every other in now.finished { is_visited(walk.visited, other.directory) }
}

proof fn name_is_served(walk: Walk, step: Step, pending: [Progress]) {
  spec current = step.current
  spec now = walk.after(step, pending)

  require walk.will_serve(), walk.takes(step, pending)
  require catalog.are_names_in(walk.all, current.visit.directory, current.names)

  claim now.will_serve()

  prove every reader in current.visit.readers {
    every item in walk.all { item.key != step.key() or now.serves(item, reader) }
  } by {
    prove is_best_of(current.names[current.done].variants, reader, item.variant)
  }

  prove every item in walk.all {
    if current.awaits(item.key) {
      item.key == step.key() or current.advanced().awaits(item.key)
    }
  }

  prove pending.has(current.advanced()), every one in step.below { pending.has(one) }
  prove every child in step.children {
    pending.has(child) and every item in walk.all {
      item.key.directory != child.visit.directory or child.awaits(item.key)
    }
  }
}

spec fn is_sorted_by_directory(sorted: [Named], names: [Named]) -> Bool {
  is_permutation(sorted, names)
    and sorted.sorted((a, b) => Int(a.key.directory) < Int(b.key.directory))
    and keeps_ties(sorted, names, (a, b) => Int(a.key.directory) < Int(b.key.directory))
}

proof fn walk_ends(walk: Walk, kept: [Named]) {
  spec sorted = Walk { ..walk, kept }

  require walk.is_sound(), walk.pending.size == 0, is_sorted_by_directory(kept, walk.kept)

  claim keys_rise(kept), are_parts_of(walk.all, kept)
  claim every context in walk.fleet { keeps_reads(walk.all, walk.terms, kept, context) } by {
    walk_keeps_reads(sorted, context)
  }

  claim keeps_nothing_else(
    walk.nodes(),
    sorted.kept_nodes(),
    walk.fleet,
    walk.terms.leave_out_copies,
  )

  sorting_finishes_the_walk(walk, kept)
  walk_keeps_nothing_else(walk, kept)
}

// What's kept is in order, and serves every reader of every directory that was visited.
spec fn Walk.is_finished(self) -> Bool {
  items_rise(@all)
    and keys_rise(@kept)
    and are_parts_of(@all, @kept)
    and (every item in items_of_names(@kept) { @all.has(item) })
    and every visit in @visited { @has_served(visit) }
}

spec fn Walk.has_served(self, visit: Visit) -> Bool {
  every reader in visit.readers {
    every item in @all {
      item.key.directory != visit.directory or @serves(item, reader)
    }
  }
}

proof fn sorting_finishes_the_walk(walk: Walk, kept: [Named]) {
  require walk.is_sound(), walk.pending.size == 0, is_sorted_by_directory(kept, walk.kept)
  claim Walk { ..walk, kept }.is_finished()

  prove every visit in walk.visited { Walk { ..walk, kept }.has_served(visit) }
}
