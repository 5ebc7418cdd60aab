// Why a trimmed volume has nothing that its fleet doesn't need: only the contexts that get a
// directory visit it, and whatever it keeps is the best of one of them, or the original of that.

part of trim

spec fn Walk.stays_with_fleet(self) -> Bool {
  opaque

  (every named in @kept {
    every one in named.variants {
      any item in @all {
        item.key == named.key
          and stands_for(one, item.variant, named.variants, @terms)
          and model.is_opened(@nodes(), @fleet, model.node_of(item, @terms.area))
      }
    }
  })
    and every one in @pending {
      every reader in one.visit.readers {
        @fleet.has(reader) and leads_into(@nodes(), reader, one.visit.directory)
      }
    }
}

// A reader opens their best item, and goes on into it if it's a directory.
proof fn best_is_opened(all: [Item], area: [u8], item: Item, reader: Context) {
  spec nodes = nodes_of(all, area)
  spec node = model.node_of(item, area)

  require items_rise(all), has_allowed_names(nodes), is_best(all, item.key, reader, item.variant)
  require leads_into(nodes, reader, item.key.directory)

  claim model.opened_in(nodes, reader, item.key.directory, item.key.name)
    == :found(node.label, node.content)
  claim if item.variant.target is :directory(id) { leads_into(nodes, reader, id) }

  model.best_item_is_best_node(all, area, reader, item.key, item.variant)
  prove every route: model.Route {
    if follow(nodes, reader, route.steps) is :found(_, :directory(parent))
        and parent == item.key.directory
        and item.variant.target is :directory(id) {
      leads_into(nodes, reader, id)
    }
  } by {
    spec longer = model.Route { steps: route.steps + [item.key.name] }
    prove follow(nodes, reader, longer.steps) == :found(node.label, node.content)
  }
}

proof fn walk_stays_with_fleet(walk: Walk, step: Step, pending: [Progress]) {
  spec (all, fleet, nodes) = (walk.all, walk.fleet, walk.nodes())
  spec visit = step.current.visit
  spec named = step.current.names[step.current.done]

  require items_rise(all), has_allowed_names(nodes), walk.takes(step, pending)
  require catalog.are_names_in(all, visit.directory, step.current.names), walk.stays_with_fleet()

  claim walk.after(step, pending).stays_with_fleet()

  prove every reader in visit.readers {
    every item in all {
      if item.key.directory == visit.directory and is_best(all, item.key, reader, item.variant) {
        model.is_opened(nodes, fleet, model.node_of(item, walk.terms.area))
          and if item.variant.target is :directory(id) { leads_into(nodes, reader, id) }
      }
    }
  } by {
    best_is_opened(all, walk.terms.area, item, reader)
  }

  prove every wanted in named.variants {
    every reader in visit.readers {
      if is_best_of(named.variants, reader, wanted) {
        all.has(Item { key: named.key, variant: wanted })
          and is_best(all, named.key, reader, wanted)
      }
    }
  }

  prove every child in step.visits {
    every reader in child.readers {
      fleet.has(reader) and leads_into(nodes, reader, child.directory)
    }
  }
}

proof fn walk_keeps_nothing_else(walk: Walk, kept: [Named]) {
  spec (all, terms) = (walk.all, walk.terms)

  require items_rise(all), walk.stays_with_fleet(), is_permutation(kept, walk.kept)
  require keys_rise(kept), are_parts_of(all, kept)

  claim keeps_nothing_else(
    walk.nodes(),
    nodes_of(items_of_names(kept), terms.area),
    walk.fleet,
    terms.leave_out_copies,
  )

  prove every named in kept {
    every one in named.variants {
      every item in all {
        if item.key == named.key
            and item.variant != one
            and stands_for(one, item.variant, named.variants, terms) {
          model.node_of(item, terms.area)
              .is_copy_of(model.node_of(Item { key: named.key, variant: one }, terms.area))
            and not nodes_of(items_of_names(kept), terms.area).has(model.node_of(item, terms.area))
        }
      }
    }
  } by {
    copy_is_left_out(all, terms.area, kept, named, item)
  }
}

proof fn copy_is_left_out(all: [Item], area: [u8], kept: [Named], named: Named, item: Item) {
  require items_rise(all), keys_rise(kept), are_parts_of(all, kept), kept.has(named), all.has(item)
  require item.key == named.key, not named.variants.has(item.variant)
  claim not nodes_of(items_of_names(kept), area).has(model.node_of(item, area))

  prove every other in items_of_names(kept) { all.has(other) and other != item }
}

// What's kept is part of the source, so its files have no more bytes.
proof fn selection_is_smaller(source: Catalog, kept: [Named]) {
  spec selected = items_of_names(kept)

  require source.is_sound(), keys_rise(kept), are_parts_of(source.items(), kept)

  claim items_rise(selected), every item in selected { source.items().has(item) }
  claim size_of_files(selected) <= source.disk.live_size()
  claim every named in kept { files_are_in(named.variants, source.disk.file_area()) }

  catalog.items_of_names_rise(kept)
  items.part_weighs_less(selected, source.items(), item => items.size_of(item.variant.target))
}
