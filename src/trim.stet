// Makes a new volume from the part of another that a fleet of contexts can read.

part choice, proofs/choice, proofs/walk, proofs/reads, proofs/needs

import ./block { EntryKey }
import ./catalog { Catalog, Named, items_of_names, keys_rise, part_fits }
import ./context { Context }
import ./copies { Groups, gets_equal_file, positions_without_copies, variants_at }
import ./disk { Disk, block_size }
import ./items { Item, is_best, is_best_of, items_rise, size_of_files, tagged }
import ./model {
  Node, follow, has_allowed_names, has_one_parent_each, keeps_nothing_else, leads_into, nodes_of,
  reads_the_same, reads_the_same_contents,
}
import ./ranking
import ./transfer { transfer_files }
import ./variant { DirectoryId, Variant, files_are_in, labels_rise, root }

// A directory, and the contexts that get it. Only they have a say in what it keeps.
data Visit { directory: DirectoryId, readers: List<read Context> }

// A visit that has been through the first `done` of its directory's names.
data Progress { visit: Visit, names: List<Named>, done: Size = 0 }

pub fn trimmed(source: Catalog, fleet: [Context], leave_out_copies: Bool) -> Catalog {
  proved require source.is_sound(),
    has_one_parent_each(source.items()),
    has_allowed_names(source.nodes())
  claim result.disk.free_bytes() == 0, result.disk.capacity() <= source.disk.used_bytes()
  claim result.is_sound(), every node in result.nodes() { source.nodes().has(node) }
  claim every context in fleet {
    reads_the_same_contents(source.nodes(), result.nodes(), context)
  }

  claim leave_out_copies
    or every context in fleet { reads_the_same(source.nodes(), result.nodes(), context) }
  claim keeps_nothing_else(source.nodes(), result.nodes(), fleet, leave_out_copies)

  var kept = selected_names(source, fleet, leave_out_copies)
  spec selected = kept

  // Part of a volume never takes more room than all of it.
  proof selection_is_smaller(source, selected)
  var disk = Disk.new(source.disk.used_bytes())
  transfer_files(edit kept, source.disk, edit disk)
  spec received = items_of_names(kept)
  prove nodes_of(received, disk.file_area())
    == nodes_of(items_of_names(selected), source.disk.file_area())
  proof part_fits(source, items_of_names(selected), received, disk.gap_size() / block_size)
  var catalog = Catalog.of_names(disk, kept)
  catalog.disk.resize(catalog.disk.used_bytes())
  catalog
}

// Returns the names that the fleet can open, in order of key, with just the variants that it gets.
//
// This takes one name at a time, and finishes its directories before it starts on another name's.
// Those of one name share out the readers, so the stack holds each at most once for each level.
fn selected_names(source: Catalog, fleet: [Context], leave_out_copies: Bool) -> List<Named> {
  from source, fleet
  spec all = source.items()
  spec area = source.disk.file_area()
  spec terms = Terms { area, leave_out_copies }
  proved require source.is_sound(), has_one_parent_each(all), has_allowed_names(source.nodes())
  claim keys_rise(result), are_parts_of(all, result)
  claim every context in fleet { keeps_reads(all, terms, result, context) }
  claim keeps_nothing_else(
    source.nodes(),
    nodes_of(items_of_names(result), area),
    fleet,
    leave_out_copies,
  )

  var everyone = List<read Context>()
  for context in fleet { everyone.push(context) }
  start = Visit { directory: root, readers: everyone }
  spec first = start
  var kept = List<Named>(), pending = with_their_names(source, [start])
  spec var walk = Walk { all, terms, fleet, kept, pending, visited: [first], finished: [] }
  proof walk_starts(walk, first)
  while pending.pop() is some(current) {
    invariant walk.is_for(all, terms, fleet), walk.kept == kept, walk.pending == pending

    named = current.names.get(current.done) else {
      proof visit_ends(walk, pending, current)
      spec walk = Walk { ..walk, pending }
      continue
    }

    (variants, visits) =
      select_variants(named, current.visit.readers, source.disk, leave_out_copies)
    spec entered = visits
    children = with_their_names(source, visits)
    spec step = Step { below: pending, current, variants, visits: entered, children }
    if not variants.is_empty() { kept.push(Named { key: named.key, variants }) }
    advance_and_stack(edit pending, current, children)
    proof walk_goes_on(walk, step, pending)
    spec walk = walk.after(step, pending)
  }

  // Each directory is visited once and its names are taken in order. The sort is stable, so sorting
  // by directory alone puts them in order of key.
  kept.sort_by_int(named => Int(named.key.directory))
  proof walk_ends(walk, kept)
  kept
}

// Reads the names in each visit's directory, none of which is done yet.
fn with_their_names(source: Catalog, take visits: List<Visit>) -> List<Progress> {
  from source, visits
  proved require source.is_valid()
  claim are_started(source.items(), visits, result)

  var all = List<Progress>()
  for visit in take visits {
    all.push(Progress { names: source.names(visit.directory), visit })
  }

  all
}

// Moves a visit past one name, and puts it back on the stack along with that name's directories.
fn advance_and_stack(
  edit pending: List<Progress>,
  take current: Progress,
  take children: List<Progress>,
) {
  from current, children
  proved require current.done < current.names.size
  claim is_restacked(old pending, current.advanced(), children, pending)

  current.done += 1
  if children.is_empty() or current.names[current.done..].any(has_directory) {
    pending.push(current)
    pending.append(children)
  } else {
    // Only files are left, so it finishes first, and doesn't hold its readers down a deep path.
    pending.append(children)
    pending.push(current)
  }
}

fn has_directory(named: Named) -> Bool { named.variants.any(one => one.target is :directory(_)) }
