// Lemmas for the calls that go through many blocks: listing, building, mounting and compacting.

part of catalog

// The state of `Catalog.names` once it has read these entries.
spec fn have_gathered(done: [Entry], directory: DirectoryId, names: [Named]) -> Bool {
  opaque

  items_of_names(names) == items_of(done).filter(item => item.key.directory == directory)
    and keys_rise(names)
    and every named in names {
      named.key.directory == directory
        and named.variants.size > 0
        and any entry in done { entry.key == named.key }
    }
}

proof fn no_names_yet(done: [Entry], directory: DirectoryId) {
  require every entry in done { entry.key < EntryKey { directory, name: [] } }
  claim have_gathered(done, directory, [])

  others_add_nothing([], done, directory, [])
}

proof fn others_add_nothing(done: [Entry], more: [Entry], directory: DirectoryId, names: [Named]) {
  require have_gathered(done, directory, names),
    every entry in more { entry.key.directory != directory }
  claim have_gathered(done + more, directory, names)

  filter_none(items_of(more), item => item.key.directory == directory)
}

proof fn a_name_has_its_items(names: [Named], at: Int) {
  spec named = names[at]

  require 0 <= at < names.size, keys_rise(names)

  claim items_of_names(names).filter(item => item.key == named.key)
    == tagged(named.key, named.variants)

  prove names == names[..at] + [named] + names[at + 1..]
  filter_none(items_of_names(names[..at]), item => item.key == named.key)
  filter_none(items_of_names(names[at + 1..]), item => item.key == named.key)
  filter_all(tagged(named.key, named.variants), item => item.key == named.key)
}

proof fn gathered_names_are_all(catalog: Catalog, directory: DirectoryId, names: [Named]) {
  require catalog.is_valid(), have_gathered(catalog.all_entries(), directory, names)
  claim are_names_in(catalog.items(), directory, names)

  prove every at, named in names {
    labels_rise(named.variants) and items.has_variants(catalog.items(), named.key, named.variants)
  } by {
    a_name_has_its_items(names, at)
    prove items_rise(items_of_names(names))
    items.variants_are_the_items(items_of_names(names), named.key, named.variants)
  }

  prove every item in catalog.items() {
    item.key.directory != directory or items_of_names(names).has(item)
  }
}

pub proof fn names_have_the_items(all: [Item], directory: DirectoryId, names: [Named]) {
  require are_names_in(all, directory, names)
  claim every item in all {
    item.key.directory != directory or items_of_names(names).has(item)
  }
}

pub proof fn items_of_names_rise(names: [Named]) {
  require keys_rise(names), every named in names { labels_rise(named.variants) }
  claim items_rise(items_of_names(names))

  if names.last() is some(last) {
    spec earlier = names[..names.size - 1]
    items_of_names_rise(earlier)
    prove items_of_names(names) == items_of_names(earlier) + tagged(last.key, last.variants)
    prove every item in items_of_names(earlier) { item.key < last.key }
  }
}

proof fn index_can_be_reordered(before: [Fence], after: [Fence], blocks: [[u8]]) {
  require is_index(before, blocks), is_permutation(before, after)
  claim is_index(after, blocks)

  unfold is_index(before, blocks)
  permutation_all_pairs(before, after, (a, b) => a.number != b.number)
}

// Whether the items rise, and `last` is the key and label of the last one.
spec fn rises_to(all: [Item], last: (EntryKey, Label)?) -> Bool {
  (key, label) = last else return all.size == 0
  items_rise(all) and all.size > 0 and all[all.size - 1].is_at(key, label)
}

proof fn rises_further(all: [Item], last: (EntryKey, Label)?, next: Item) {
  require rises_to(all, last), if last is some(before) { before < (next.key, next.variant.label) }
  claim rises_to(all + [next], (next.key, next.variant.label))
}

spec fn are_relocated(before: [Entry], after: [Entry], distances: Map<u32, u32>) -> Bool {
  before.size == after.size and every i, entry in after {
    entry.key == before[i].key
      and entry.records.size == before[i].records.size
      and variants_in(entry.records)
        == variants_in(before[i].records).map(one => items.moved(one, distances))
  }
}

proof fn relocations_join(
  a: [Entry],
  new_a: [Entry],
  b: [Entry],
  new_b: [Entry],
  distances: Map<u32, u32>,
) {
  require are_relocated(a, new_a, distances), are_relocated(b, new_b, distances)
  claim are_relocated(a + b, new_a + new_b, distances)
}

proof fn relocating_keeps_order(before: [Entry], after: [Entry], distances: Map<u32, u32>) {
  require are_sorted(before), are_relocated(before, after, distances)
  claim are_sorted(after), items_of(after) == items.all_moved(items_of(before), distances)

  if before.last() is some(last) {
    spec count = before.size - 1
    relocating_keeps_order(before[..count], after[..count], distances)
    prove before == before[..count] + [last] and after == after[..count] + [after[count]]
    prove tagged(last.key, variants_in(after[count].records))
      == items.all_moved(tagged(last.key, variants_in(last.records)), distances)
  }
}
