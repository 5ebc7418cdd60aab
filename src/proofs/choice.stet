// Why the variants that are chosen for one name will do for each of its readers, and why each of
// them is needed.

part of trim

// What decides whether one file may stand in for another: the source's contents, and the request.
spec data Terms { area: [u8], leave_out_copies: Bool }

// Whether a name's kept variants will do for a reader whose best was `wanted`.
spec fn gives(kept: [Variant], terms: Terms, reader: Context, wanted: Variant) -> Bool {
  kept.has(wanted) or (terms.leave_out_copies and gets_equal_file(kept, reader, wanted, terms.area))
}

spec fn reaches(visits: [Visit], directory: DirectoryId, context: Context) -> Bool {
  any visit in visits { visit.directory == directory and visit.readers.has(context) }
}

spec fn is_grouped(
  variants: [Variant],
  reader: Context,
  groups: Map<Int, List<read Context>>,
) -> Bool {
  every position, one in variants {
    if is_best_of(variants, reader, one) {
      groups.get(position) is some(group) and group.has(reader)
    }
  }
}

proof fn only_one_is_best(variants: [Variant], reader: Context, choice: Int?) {
  require labels_rise(variants)
  require if choice is some(position) {
    0 <= position < variants.size and is_best_of(variants, reader, variants[position])
  } else {
    is_best_of(variants, reader, none)
  }

  claim every position, one in variants {
    if is_best_of(variants, reader, one) { choice == position }
  }
}

spec fn directories_of(variants: [Variant]) -> [DirectoryId] {
  variants.flat_map(one => if one.target is :directory(id) { [id] } else { [] })
}

// Whether `kept` will do for each reader of a name, and `children` visits its directories.
spec fn are_choices(
  variants: [Variant],
  terms: Terms,
  readers: [read Context],
  kept: [Variant],
  children: [Visit],
) -> Bool {
  labels_rise(kept)
    and (every one in kept { variants.has(one) })
    and children.map(child => child.directory) == directories_of(kept)
    and every reader in readers {
      every one in variants {
        if is_best_of(variants, reader, one) {
          gives(kept, terms, reader, one)
            and if one.target is :directory(id) { reaches(children, id, reader) }
        }
      }
    }
}

proof fn children_are_distinct(all: [Item], key: EntryKey, variants: [Variant]) {
  spec ids = directories_of(variants)

  require has_one_parent_each(all), labels_rise(variants)
  require every one in variants { all.has(Item { key, variant: one }) }

  claim every id in ids {
    any one in variants { one.target == :directory(id) }
  }

  claim every j in 0..ids.size {
    every i in 0..j { ids[i] != ids[j] }
  }

  if variants.last() is some(last) {
    spec earlier = variants[..variants.size - 1]
    children_are_distinct(all, key, earlier)
  }
}

// Each group has readers, who all get its variant.
spec fn are_choosers(variants: [Variant], readers: [read Context], groups: Groups) -> Bool {
  every position, group in groups {
    group.size > 0
      and variants.get(position) is some(one)
      and every reader in group { readers.has(reader) and is_best_of(variants, reader, one) }
  }
}

// Whether a variant is the wanted one, or is kept in its place.
spec fn stands_for(one: Variant, wanted: Variant, kept: [Variant], terms: Terms) -> Bool {
  one == wanted
    or (terms.leave_out_copies
      and not kept.has(wanted)
      and copies.is_copy_of(wanted, one, terms.area))
}

spec fn are_led_by(variants: [Variant], readers: [read Context], children: [Visit]) -> Bool {
  every child in children {
    every reader in child.readers {
      readers.has(reader) and any one in variants {
        one.target == :directory(child.directory) and is_best_of(variants, reader, one)
      }
    }
  }
}

spec fn are_for_readers(
  variants: [Variant],
  terms: Terms,
  readers: [read Context],
  kept: [Variant],
) -> Bool {
  opaque

  every one in kept {
    any wanted in variants {
      stands_for(one, wanted, kept, terms)
        and any reader in readers { is_best_of(variants, reader, wanted) }
    }
  }
}

proof fn positions_are_for_readers(
  variants: [Variant],
  terms: Terms,
  readers: [read Context],
  groups: Groups,
  positions: [Int],
) {
  spec kept = variants_at(variants, positions)

  require labels_rise(variants), are_choosers(variants, readers, groups)
  require every position in positions { 0 <= position < variants.size }
  require every position in positions {
    groups.has(position)
      or (terms.leave_out_copies and any regional, _ in groups {
        not positions.has(regional)
          and copies.is_copy_of(variants[regional], variants[position], terms.area)
      })
  }

  claim are_for_readers(variants, terms, readers, kept)

  prove every position, group in groups {
    readers.has(group[0]) and is_best_of(variants, group[0], variants[position])
  }

  prove every position, _ in groups { positions.has(position) or not kept.has(variants[position]) }
}
