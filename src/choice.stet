// Chooses which of one name's variants a trim keeps.

part of trim

// Returns the variants of a name that some reader gets, and the visits to the directories among
// them.
fn select_variants(
  named: Named,
  readers: [read Context],
  disk: Disk,
  leave_out_copies: Bool,
) -> (List<Variant>, List<Visit>) {
  from readers
  spec terms = Terms { area: disk.file_area(), leave_out_copies }
  proved require labels_rise(named.variants), files_are_in(named.variants, terms.area)
  claim are_choices(named.variants, terms, readers, result.0, result.1)
  claim are_for_readers(named.variants, terms, readers, result.0),
    are_led_by(named.variants, readers, result.1)

  groups = group_by_choice(readers, named)
  positions = if leave_out_copies {
    positions_without_copies(named.variants, groups, disk)
  } else {
    groups.keys().sorted()
  }

  proof positions_are_for_readers(named.variants, terms, readers, groups, positions)

  // No position comes twice, so the kept variants' labels rise.
  prove every j in 0..positions.size {
    every i in 0..j { positions[i] < positions[j] }
  }

  var variants = List<Variant>(), children = List<Visit>()
  for i, position in positions {
    invariant variants.size == i, every j in 0..i { variants[j] == named.variants[positions[j]] }
    invariant every j in 0..i {
      if variants[j].target is :directory(id) {
        every reader in groups[positions[j]] { reaches(children, id, reader) }
      }
    }

    chosen = named.variants[position]
    variants.push(chosen)
    if chosen.target is :directory(directory) {
      children.push(Visit { directory, readers: groups[position] })
    }
  }

  prove variants == variants_at(named.variants, positions)
  prove every reader in readers {
    every one in named.variants {
      if is_best_of(named.variants, reader, one) {
        gives(variants, terms, reader, one)
          and if one.target is :directory(id) { reaches(children, id, reader) }
      }
    }
  }

  (variants, children)
}

// Returns the readers of each variant that has any, by its position.
fn group_by_choice(readers: [read Context], named: Named) -> Groups {
  from readers
  proved require labels_rise(named.variants)
  claim every position, _ in result { 0 <= position < named.variants.size }
  claim every reader in readers { is_grouped(named.variants, reader, result) }
  claim are_choosers(named.variants, readers, result)

  var groups = Map<Int, List<read Context>>()
  for i, reader in readers {
    invariant every position, _ in groups { 0 <= position < named.variants.size }
    invariant every earlier in readers[..i] { is_grouped(named.variants, earlier, groups) }
    invariant are_choosers(named.variants, readers, groups)

    choice = named.choice(reader)
    proof only_one_is_best(named.variants, reader, choice)
    if choice is some(position) { groups.get_or_insert(position, []).push(reader) }
  }

  groups
}
