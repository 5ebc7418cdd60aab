// Lemmas for the calls that go through many blocks: listing, building, mounting and compacting.

part of catalog

// The state of `Catalog.names` once it has read these entries.
spec fn have_gathered(done: [Entry], directory: DirectoryId, names: [Named]) -> Bool {
  opaque

  items_of_names(names) == items_of(done).filter(item => item.key.directory == directory)
    and keys_rise(names)
    and every named in names {
      named.key.directory == directory
        and named.variants.size > 0
        and any entry in done { entry.key == named.key }
    }
}

proof fn no_names_yet(done: [Entry], directory: DirectoryId) {
  require every entry in done { entry.key < EntryKey { directory, name: [] } }
  claim have_gathered(done, directory, [])

  others_add_nothing([], done, directory, [])
}

proof fn others_add_nothing(done: [Entry], more: [Entry], directory: DirectoryId, names: [Named]) {
  require have_gathered(done, directory, names),
    every entry in more { entry.key.directory != directory }
  claim have_gathered(done + more, directory, names)

  filter_none(items_of(more), item => item.key.directory == directory)
}

proof fn directory_starts_in_span(catalog: Catalog, directory: DirectoryId, start: Int, end: Int) {
  spec key = EntryKey { directory, name: [] }
  spec (pages, fences) = (catalog.pages(), catalog.fences)

  require catalog.is_valid(), is_span(fences, key, start, end), surrounds(pages, key, start, end)

  claim (any item in catalog.items() { item.key.directory == directory })
    == ((end < fences.size and fences[end].directory == directory)
      or any entry in entries_of_all(pages[start..end]) { entry.key.directory == directory })

  all_entries_are_whole(catalog)
  entries_in_three(pages, start, end)
  if end < fences.size {
    fence_bounds_keys(fences, catalog.disk.blocks(), end)
    fence_is_first_key(fences, catalog.disk.blocks(), end)
    prove catalog.all_entries().has(entries_of(pages[end])[0])
  }

  prove every entry in catalog.all_entries() {
    catalog.items().has(Item { key: entry.key, variant: variants_in(entry.records)[0] })
  }

  prove every item in catalog.items() {
    any entry in catalog.all_entries() { entry.key == item.key }
  }
}

proof fn a_name_has_its_items(names: [Named], at: Int) {
  spec named = names[at]

  require 0 <= at < names.size, keys_rise(names)

  claim items_of_names(names).filter(item => item.key == named.key)
    == tagged(named.key, named.variants)

  prove names == names[..at] + [named] + names[at + 1..]
  filter_none(items_of_names(names[..at]), item => item.key == named.key)
  filter_none(items_of_names(names[at + 1..]), item => item.key == named.key)
  filter_all(tagged(named.key, named.variants), item => item.key == named.key)
}

proof fn gathered_names_are_all(catalog: Catalog, directory: DirectoryId, names: [Named]) {
  require catalog.is_valid(), have_gathered(catalog.all_entries(), directory, names)
  claim are_names_in(catalog.items(), directory, names)

  all_entries_are_whole(catalog)
  prove every at, named in names {
    labels_rise(named.variants) and items.has_variants(catalog.items(), named.key, named.variants)
  } by {
    a_name_has_its_items(names, at)
    prove items_rise(items_of_names(names))
    items.variants_are_the_items(items_of_names(names), named.key, named.variants)
  }

  prove every item in catalog.items() {
    item.key.directory != directory or items_of_names(names).has(item)
  }
}

pub proof fn names_have_the_items(all: [Item], directory: DirectoryId, names: [Named]) {
  require are_names_in(all, directory, names)
  claim every item in all {
    item.key.directory != directory or items_of_names(names).has(item)
  }
}

pub proof fn items_of_names_rise(names: [Named]) {
  require keys_rise(names), every named in names { labels_rise(named.variants) }
  claim items_rise(items_of_names(names))

  if names.last() is some(last) {
    spec earlier = names[..names.size - 1]
    items_of_names_rise(earlier)
    prove items_of_names(names) == items_of_names(earlier) + tagged(last.key, last.variants)
  }
}

proof fn index_can_be_reordered(before: [Fence], after: [Fence], blocks: [[u8]]) {
  require is_index(before, blocks), is_permutation(before, after)
  claim is_index(after, blocks)
}

// Whether the items rise, and `last` is the key and label of the last one.
spec fn rises_to(all: [Item], last: (EntryKey, Label)?) -> Bool {
  (key, label) = last else return all.size == 0
  items_rise(all) and all.size > 0 and all[all.size - 1].is_at(key, label)
}

proof fn rises_further(all: [Item], last: (EntryKey, Label)?, next: Item) {
  require rises_to(all, last), if last is some(before) { before < (next.key, next.variant.label) }
  claim rises_to(all + [next], (next.key, next.variant.label))
}

spec fn can_relocate(variants: [Variant], distances: Map<u32, u32>) -> Bool {
  every one in variants {
    if one.target is :file(extent) { distances.has(extent.distance) }
  }
}

proof fn page_can_be_relocated(pages: [[u8]], position: Int, distances: Map<u32, u32>) {
  spec all = items_of(entries_of_all(pages))

  require 0 <= position < pages.size, every file in files_of(all) { distances.has(file.distance) }

  claim every entry in entries_of(pages[position]) {
    can_relocate(variants_in(entry.records), distances)
  } by {
    prove entries_of_all(pages).has(entry)
    prove every one in variants_in(entry.records) { all.has(Item { key: entry.key, variant: one }) }
    prove every item in all {
      if item.variant.target is :file(extent) { files_of(all).has(extent) }
    }
  }
}

spec fn are_relocated(before: [Entry], after: [Entry], distances: Map<u32, u32>) -> Bool {
  before.size == after.size and every i, entry in after {
    entry.key == before[i].key
      and entry.records.size == before[i].records.size
      and variants_in(entry.records)
        == variants_in(before[i].records).map(one => items.moved(one, distances))
  }
}

proof fn relocations_join(
  a: [Entry],
  new_a: [Entry],
  b: [Entry],
  new_b: [Entry],
  distances: Map<u32, u32>,
) {
  require are_relocated(a, new_a, distances), are_relocated(b, new_b, distances)
  claim are_relocated(a + b, new_a + new_b, distances)
}

proof fn relocating_keeps_order(before: [Entry], after: [Entry], distances: Map<u32, u32>) {
  require are_sorted(before), are_relocated(before, after, distances)
  claim are_sorted(after), items_of(after) == items.all_moved(items_of(before), distances)

  if before.last() is some(last) {
    spec count = before.size - 1
    relocating_keeps_order(before[..count], after[..count], distances)
  }
}

proof fn relocating_keeps_room(
  before: [[u8]],
  after: [[u8]],
  distances: Map<u32, u32>,
  position: Int,
  key: EntryKey,
) {
  require before.size == after.size
  require every i in 0..after.size {
    are_relocated(entries_of(before[i]), entries_of(after[i]), distances)
  }

  claim has_room_at(after, position, key) == has_room_at(before, position, key)
  claim if 0 <= position < after.size {
    block.ends_before(entries_of(after[position]), key)
      == block.ends_before(entries_of(before[position]), key)
  }

  // Relocating changes no key, and no entry's size.
  if 0 <= position < after.size {
    block.same_sizes_leave_same_room(entries_of(before[position]), entries_of(after[position]), key)
  }
}

spec data Layout { entries: [Entry] }

// Whether these items take at most this many blocks, however their names are cut into entries.
pub spec fn fit_in(all: [Item], count: Int) -> Bool {
  opaque

  every layout: Layout {
    if are_sorted(layout.entries)
        and block.are_whole(layout.entries)
        and items_of(layout.entries) == all {
      block.blocks_needed(layout.entries) <= count
    }
  }
}

// `copies` are some of a catalog's items, with any targets. They fit in as many blocks as it has.
pub proof fn part_fits(catalog: Catalog, kept: [Item], copies: [Item], count: Int) {
  require catalog.is_valid(), items_rise(kept), every item in kept { catalog.items().has(item) }
  require copies.size == kept.size, every i, item in copies { item.key == kept[i].key }
  require catalog.disk.block_count <= count
  claim fit_in(copies, count)

  all_entries_are_whole(catalog)

  block.blocks_are_enough(catalog.pages())
  prove every layout: Layout {
    if are_sorted(layout.entries)
        and block.are_whole(layout.entries)
        and items_of(layout.entries) == copies {
      block.blocks_needed(layout.entries) <= count
    }
  } by {
    part_has_fewer_records(layout.entries, catalog.all_entries(), kept)
    block.fewer_records_need_fewer_blocks(layout.entries, catalog.all_entries())
  }
}

proof fn part_has_fewer_records(small: [Entry], large: [Entry], kept: [Item]) {
  spec copies = items_of(small)

  require block.are_whole(small), block.are_whole(large), items_rise(items_of(large))
  require items_rise(kept), every item in kept { items_of(large).has(item) }
  require copies.size == kept.size, every i, item in copies { item.key == kept[i].key }

  claim every entry in small {
    records_for(small, entry.key).size <= records_for(large, entry.key).size
  } by {
    items.records_hold_items(small, entry.key)
    items.records_hold_items(large, entry.key)
    items.part_weighs_less(kept, items_of(large), item => if item.key == entry.key { 1 } else { 0 })
    prove copies.count(item => item.key == entry.key) == kept.count(item => item.key == entry.key)
  }
}

// There are as many fences as blocks, and no two have one number, so every block has a fence.
proof fn every_block_is_a_page(fences: [Fence], blocks: [[u8]]) {
  require is_index(fences, blocks)
  claim every bytes in blocks { pages_of(fences, blocks).has(bytes) }
  claim every page in pages_of(fences, blocks) { blocks.has(page) }

  pigeonhole_in_range(fences, fence => fence.number, 0, blocks.size)
}

spec fn first_item(page: [u8]) -> Item? { items_of(entries_of(page)).first() }

spec fn is_earlier_page(page: [u8], later: [u8]) -> Bool {
  first_item(page) is some(item) and first_item(later) is some(other) and item.is_before(other)
}

proof fn page_is_earlier(catalog: Catalog, i: Int, j: Int) {
  spec pages = catalog.pages()

  require catalog.is_valid(), 0 <= i < j < pages.size

  claim is_earlier_page(pages[i], pages[j])

  page_starts_at(catalog, i)
  page_starts_at(catalog, j)
}

proof fn page_starts_at(catalog: Catalog, position: Int) {
  spec pages = catalog.pages()
  spec earlier = items_of(entries_of_all(pages[..position]))

  require catalog.is_valid(), 0 <= position < pages.size

  claim earlier.size < catalog.items().size
  claim first_item(pages[position]) == catalog.items()[earlier.size]

  spec own = entries_of(pages[position])
  fence_is_first_key(catalog.fences, catalog.disk.blocks(), position)
  prove own == [own[0]] + own[1..]
  prove items_of(own).size > 0
  entries_in_three(pages, position, position + 1)
}

// Blocks only make a catalog in one order.
proof fn same_blocks_make_same_pages(first: Catalog, second: Catalog) {
  spec (pages, others) = (first.pages(), second.pages())

  require first.is_valid(), second.is_valid(), first.disk.blocks() == second.disk.blocks()

  claim pages == others

  every_block_is_a_page(first.fences, first.disk.blocks())
  every_block_is_a_page(second.fences, second.disk.blocks())
  prove every j in 0..pages.size {
    every i in 0..j {
      is_earlier_page(pages[i], pages[j]) and is_earlier_page(others[i], others[j])
    }
  } by {
    page_is_earlier(first, i, j)
  }

  same_members_sorted(pages, others, (a, b) => is_earlier_page(a, b))
}

pub proof fn same_bytes_make_same_catalog(first: Catalog, second: Catalog) {
  require first.is_sound(), second.is_sound(), first.disk.has_bytes_of(second.disk)
  claim first.nodes() == second.nodes(), first.disk.free_bytes() == second.disk.free_bytes()
  claim every key: EntryKey { first.growth_for(key) == second.growth_for(key) }

  disk.same_bytes_read_the_same(first.disk, second.disk)
  same_blocks_make_same_pages(first, second)
  prove every i in 0..first.fences.size { first.fences[i].key() == second.fences[i].key() }

  fences_follow_entries(first.fences, first.disk.blocks())
}
