// Makes a new volume from the part of another that a fleet of contexts can read.

part choice, proofs/choice, proofs/walk, proofs/reads, proofs/needs

import ./block { EntryKey }
import ./catalog { Catalog, Named, items_of_names, keys_rise, part_fits }
import ./context { Context }
import ./copies { Groups, gets_equal_file, positions_without_copies, variants_at }
import ./disk { Disk, block_size }
import ./items { Item, is_best, is_best_of, items_rise, size_of_files, tagged }
import ./model {
  follow, has_allowed_names, has_one_parent_each, keeps_nothing_else, leads_into, nodes_of,
  reads_the_same, reads_the_same_contents,
}
import ./ranking
import ./transfer { transfer_files }
import ./variant { DirectoryId, Variant, files_are_in, labels_rise, root }

// A directory, and the contexts that get it. Only they have a say in what it keeps.
data Visit { directory: DirectoryId, readers: List<read Context> }

// A visit that has been through the first `done` of its directory's names.
data Progress { visit: Visit, names: List<Named>, done: Size = 0 }

pub fn trimmed(source: Catalog, fleet: [Context], leave_out_copies: Bool) -> Catalog {
  proved require source.is_sound(),
    has_one_parent_each(source.items()),
    has_allowed_names(source.nodes())
  claim result.disk.free_bytes() == 0, result.disk.capacity() <= source.disk.used_bytes()
  claim result.is_sound(), every node in result.nodes() { source.nodes().has(node) }
  claim every context in fleet {
    reads_the_same_contents(source.nodes(), result.nodes(), context)
  }

  claim leave_out_copies
    or every context in fleet { reads_the_same(source.nodes(), result.nodes(), context) }
  claim keeps_nothing_else(source.nodes(), result.nodes(), fleet, leave_out_copies)

  var kept = selected_names(source, fleet, leave_out_copies)
  spec selected = kept

  // Part of a volume never takes more room than all of it.
  proof selection_is_smaller(source, selected)
  var disk = Disk.new(source.disk.used_bytes())
  transfer_files(edit kept, source.disk, edit disk)
  spec received = items_of_names(kept)
  prove nodes_of(received, disk.file_area())
    == nodes_of(items_of_names(selected), source.disk.file_area())
  proof part_fits(source, items_of_names(selected), received, disk.gap_size() / block_size)
  var catalog = Catalog.of_names(disk, kept)
  catalog.disk.resize(catalog.disk.used_bytes())
  catalog
}

// Returns the names that the fleet can open, in order of key, with just the variants that it gets.
//
// This takes one name at a time, and finishes its directories before it starts on another name's.
// Those of one name share out the readers, so the stack holds each at most once for each level.
fn selected_names(source: Catalog, fleet: [Context], leave_out_copies: Bool) -> List<Named> {
  from source, fleet
  spec all = source.items()
  spec area = source.disk.file_area()
  spec terms = Terms { area, leave_out_copies }
  proved require source.is_sound(), has_one_parent_each(all), has_allowed_names(source.nodes())
  claim keys_rise(result), are_parts_of(all, result)
  claim every context in fleet { keeps_reads(all, terms, result, context) }
  claim keeps_nothing_else(
    source.nodes(),
    nodes_of(items_of_names(result), area),
    fleet,
    leave_out_copies,
  )

  var everyone = List<read Context>()
  for context in fleet { everyone.push(context) }
  start = Visit { directory: root, readers: everyone }
  spec var visited: [Visit] = [start]
  spec var finished: [EntryKey] = []
  var kept = List<Named>(), pending = started(source, [start])
  proof walk_starts_with_fleet(all, terms, fleet, pending)
  while pending.pop() is some(current) {
    invariant is_walk(all, terms, kept, visited, finished, pending)
    invariant is_for_fleet(all, terms, fleet, kept, pending)
    invariant every context in fleet { reaches(visited, root, context) }

    named = current.names.get(current.done) else {
      proof visit_ends(all, terms, kept, visited, finished, pending, current)
      continue
    }

    (variants, visits) =
      select_variants(named, current.visit.readers, source.disk, leave_out_copies)
    spec entered = visits
    children = started(source, visits)
    spec step = Step { below: pending, current, variants, visits: entered, children }
    spec earlier = kept
    if not variants.is_empty() { kept.push(Named { key: named.key, variants }) }
    go_on(edit pending, current, children)
    proof walk_goes_on(all, terms, earlier, visited, finished, step, pending)
    proof walk_stays_with_fleet(all, terms, fleet, earlier, step, pending)
    spec visited = visited + step.visits
    spec finished = finished + [step.key()]
  }

  spec unsorted = kept
  kept.sort_by_int(named => Int(named.key.directory))
  proof sorting_ends_the_walk(all, terms, unsorted, kept, visited, finished)
  proof walk_keeps_nothing_else(all, terms, fleet, unsorted, kept)
  prove every context in fleet { keeps_reads(all, terms, kept, context) } by {
    walk_keeps_reads(all, terms, kept, visited, context)
  }

  kept
}

fn started(source: Catalog, take visits: List<Visit>) -> List<Progress> {
  from source, visits
  proved require source.is_valid()
  claim are_started(source.items(), visits, result)

  var all = List<Progress>()
  for visit in take visits {
    all.push(Progress { names: source.names(visit.directory), visit })
  }

  all
}

// Puts a visit back on the stack after one of its names, along with that name's directories.
fn go_on(edit pending: List<Progress>, take current: Progress, take children: List<Progress>) {
  from current, children
  proved require current.done < current.names.size
  claim is_restacked(old pending, current.advanced(), children, pending)

  current.done += 1
  if children.is_empty() or current.names[current.done..].any(has_directory) {
    pending.push(current)
    pending.append(children)
  } else {
    // Only files are left, so it finishes first, and doesn't hold its readers down a deep path.
    pending.append(children)
    pending.push(current)
  }
}

fn has_directory(named: Named) -> Bool { named.variants.any(one => one.target is :directory(_)) }
