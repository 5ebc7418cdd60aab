// Copies the part of a volume that a fleet of contexts can read.

import ./catalog { Catalog, Named }
import ./context { Context }
import ./disk { Disk }
import ./variant { DirectoryId, root }

// A directory, and the contexts that get it. Only they have a say in what it keeps.
data Visit { directory: DirectoryId, readers: List<read Context> }

pub fn trimmed(source: Catalog, fleet: [Context]) -> Catalog {
  var kept = selected_names(source, fleet)

  // Part of a volume never takes more room than all of it.
  var disk = Disk.new(source.disk.used_bytes())
  for edit named in kept {
    for edit stored in named.variants {
      if edit stored.target is :file(extent) { extent = disk.store(source.disk.contents(extent)) }
    }
  }

  var catalog = Catalog.of_names(disk, kept)
  catalog.disk.resize(catalog.disk.used_bytes())
  catalog
}

// Returns the names that the fleet can open, in order of key, with just the variants that it gets.
fn selected_names(source: Catalog, fleet: [Context]) -> List<Named> {
  from source

  var everyone = List<read Context>()
  for context in fleet { everyone.push(context) }
  var kept = List<Named>(), pending: List<Visit> = [Visit { directory: root, readers: everyone }]
  while pending.pop() is some(visit) {
    for named in source.names(visit.directory) {
      readers_by_choice = group_by_choice(visit.readers, named)
      if readers_by_choice.is_empty() { continue }
      variants = readers_by_choice.keys().sorted().map(position => named.variants[position])
      kept.push(Named { key: named.key, variants })
      for position, readers in readers_by_choice {
        if named.variants[position].target is :directory(directory) {
          pending.push(Visit { directory, readers })
        }
      }
    }
  }

  kept.sort_by_int(named => Int(named.key.directory))
  kept
}

fn group_by_choice(readers: [read Context], named: Named) -> Map<Int, List<read Context>> {
  from readers

  var groups = Map<Int, List<read Context>>()
  for reader in readers {
    if named.choice(reader) is some(position) { groups.get_or_insert(position, []).push(reader) }
  }

  groups
}
