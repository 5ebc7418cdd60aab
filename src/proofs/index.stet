// Lemmas about the fences, and about the blocks that they put in order.

part of catalog

spec fn pages_of(fences: [Fence], blocks: [[u8]]) -> [[u8]] {
  opaque

  claim result.size == fences.size

  fences.map(fence => blocks.get(fence.number) else [])
}

spec fn is_index(fences: [Fence], blocks: [[u8]]) -> Bool {
  opaque

  claim if result { fences.size == blocks.size }

  fences.size == blocks.size
    and (every bytes in blocks { is_block(bytes) })
    and (every fence in fences {
      fence.number < blocks.size and fence.key() == entries_of(blocks[fence.number]).first()?.key
    })
    and every j in 0..fences.size {
      every i in 0..j { fences[i].number != fences[j].number }
    }
}

spec fn fences_rise(fences: [Fence]) -> Bool {
  every j in 0..fences.size {
    every i in 0..j { fences[i].key() <= fences[j].key() }
  }
}

spec fn is_span(fences: [Fence], key: EntryKey, start: Int, end: Int) -> Bool {
  if fences.size == 0 { return start == 0 and end == 0 }
  0 <= start < end <= fences.size
    and (start == 0 or fences[start - 1].key() != key)
    and (every i in start..end - 1 { fences[i].key() == key })
    and (end == 1 or fences[end - 1].key() <= key)
    and (end == fences.size or key < fences[end].key())
}

// Whether the pages before this range have only smaller keys, and those after it only larger ones.
spec fn surrounds(pages: [[u8]], key: EntryKey, start: Int, end: Int) -> Bool {
  0 <= start <= end <= pages.size
    and (every entry in entries_of_all(pages[..start]) { entry.key < key })
    and every entry in entries_of_all(pages[end..]) { key < entry.key }
}

proof fn entries_in_three(pages: [[u8]], start: Int, end: Int) {
  require 0 <= start <= end <= pages.size
  claim entries_of_all(pages)
    == entries_of_all(pages[..start])
      + entries_of_all(pages[start..end])
      + entries_of_all(pages[end..])
}

spec fn all_precede(first: [Entry], second: [Entry]) -> Bool {
  every earlier in first {
    every later in second { earlier.precedes(later) }
  }
}

proof fn sorted_parts(first: [Entry], second: [Entry]) {
  claim are_sorted(first + second)
    == (are_sorted(first) and are_sorted(second) and all_precede(first, second))
}

proof fn page_is_sorted(pages: [[u8]], position: Int) {
  spec earlier = entries_of_all(pages[..position])
  spec own = entries_of(pages[position])
  spec later = entries_of_all(pages[position + 1..])

  require 0 <= position < pages.size, are_sorted(entries_of_all(pages))

  claim are_sorted(own), all_precede(earlier, own), all_precede(own, later)
}

proof fn fence_is_first_key(fences: [Fence], blocks: [[u8]], position: Int) {
  spec page = pages_of(fences, blocks)[position]

  require is_index(fences, blocks), 0 <= position < fences.size

  claim is_block(page), fences[position].key() == entries_of(page)[0].key
}

proof fn fences_follow_entries(fences: [Fence], blocks: [[u8]]) {
  spec pages = pages_of(fences, blocks)

  require is_index(fences, blocks), are_sorted(entries_of_all(pages))

  claim fences_rise(fences)

  prove every j in 0..fences.size {
    every i in 0..j { fences[i].key() <= fences[j].key() }
  } by {
    fence_bounds_keys(fences, blocks, j)
  }
}

proof fn fence_bounds_keys(fences: [Fence], blocks: [[u8]], position: Int) {
  spec pages = pages_of(fences, blocks)

  require is_index(fences, blocks), are_sorted(entries_of_all(pages)), 0 <= position < fences.size

  claim every entry in entries_of_all(pages[..position]) {
    entry.key < fences[position].key() or (entry.key == fences[position].key() and entry.is_full())
  }

  claim every entry in entries_of_all(pages[position..]) { fences[position].key() <= entry.key }

  fence_is_first_key(fences, blocks, position)
  page_is_sorted(pages, position)
}

proof fn span_surrounds_key(fences: [Fence], blocks: [[u8]], key: EntryKey, start: Int, end: Int) {
  spec pages = pages_of(fences, blocks)

  require is_index(fences, blocks),
    are_sorted(entries_of_all(pages)),
    is_span(fences, key, start, end)

  claim surrounds(pages, key, start, end)

  if end < fences.size { fence_bounds_keys(fences, blocks, end) }

  // If the key were in the block before, it would be full there, and so be that block's first key.
  if start > 0 {
    spec previous = entries_of(pages[start - 1])
    fence_bounds_keys(fences, blocks, start)
    fence_bounds_keys(fences, blocks, start - 1)
    fence_is_first_key(fences, blocks, start - 1)
    block.entries_are_whole(pages[start - 1])
    prove entries_of_all(pages[..start]) == entries_of_all(pages[..start - 1]) + previous
    prove fences[start].key() <= key
    prove every entry in previous { entry.key < key }
    prove fences[start - 1].key() < key
  }
}

proof fn records_are_in_span(pages: [[u8]], key: EntryKey, start: Int, end: Int) {
  require surrounds(pages, key, start, end)
  claim records_for(entries_of_all(pages), key)
    == records_for(entries_of_all(pages[start..end]), key)

  block.others_have_no_records(entries_of_all(pages[..start]), key)
  block.others_have_no_records(entries_of_all(pages[end..]), key)
}

proof fn all_entries_are_whole(catalog: Catalog) {
  require catalog.is_indexed()
  claim every entry in catalog.all_entries() { entry.is_whole() }

  prove every i, page in catalog.pages() {
    every entry in entries_of(page) { entry.is_whole() }
  } by {
    fence_is_first_key(catalog.fences, catalog.disk.blocks(), i)
    block.entries_are_whole(page)
  }
}

proof fn records_are_the_items(catalog: Catalog, key: EntryKey) {
  spec records = records_for(catalog.all_entries(), key)

  require catalog.is_valid()

  claim records.size % record_size == 0, labels_rise(variants_in(records))
  claim items.has_variants(catalog.items(), key, variants_in(records))
  claim every entry in catalog.all_entries() { entry.is_whole() }

  all_entries_are_whole(catalog)
  items.records_hold_items(catalog.all_entries(), key)
}

// All the entries, with `pieces` in place of those from `first` to `past` in a range of pages.
spec fn spliced(
  pages: [[u8]],
  start: Int,
  end: Int,
  first: Int,
  past: Int,
  pieces: [Entry],
) -> [Entry] {
  require 0 <= start <= end <= pages.size

  inner = entries_of_all(pages[start..end])
  if not 0 <= first <= past <= inner.size { return [] }
  (entries_of_all(pages[..start]) + inner[..first])
    + pieces
    + (inner[past..] + entries_of_all(pages[end..]))
}

proof fn splicing_updates(
  pages: [[u8]],
  key: EntryKey,
  label: Label,
  target: Target?,
  start: Int,
  end: Int,
  first: Int,
  past: Int,
  pieces: [Entry],
) {
  spec was = entries_of_all(pages)
  spec inner = entries_of_all(pages[start..end])
  spec now = spliced(pages, start, end, first, past, pieces)
  spec variants = variants_in(records_for(pieces, key))

  require surrounds(pages, key, start, end), are_sorted(was), items_rise(items_of(was))
  require every entry in was { entry.is_whole() }
  require 0 <= first <= inner.size, 0 <= past <= inner.size
  require first == 0 or inner[first - 1].key < key, first == inner.size or key <= inner[first].key
  require past == 0 or inner[past - 1].key <= key, past == inner.size or key < inner[past].key
  require are_sorted(pieces), every entry in pieces { entry.key == key and entry.is_whole() }
  require labels_rise(variants)
  require variant.is_update(variants_in(records_for(was, key)), variants, label, target)

  claim every i, entry in inner {
    (entry.key < key) == (i < first) and (key < entry.key) == (i >= past)
  }

  claim first <= past, are_sorted(now), items_rise(items_of(now))
  claim items.is_update(items_of(was), items_of(now), key, label, target)

  entries_in_three(pages, start, end)
  sorted_parts(entries_of_all(pages[..start]) + inner, entries_of_all(pages[end..]))
  sorted_parts(entries_of_all(pages[..start]), inner)
  prove every i, entry in inner {
    (entry.key < key) == (i < first) and (key < entry.key) == (i >= past)
  }

  spec left = entries_of_all(pages[..start]) + inner[..first]
  spec right = inner[past..] + entries_of_all(pages[end..])
  pieces_are_replaced(left, inner[first..past], pieces, right, key, label, target)
}

proof fn pieces_are_replaced(
  left: [Entry],
  old_pieces: [Entry],
  pieces: [Entry],
  right: [Entry],
  key: EntryKey,
  label: Label,
  target: Target?,
) {
  spec was = left + old_pieces + right
  spec now = left + pieces + right
  spec before = variants_in(records_for(was, key))
  spec after = variants_in(records_for(pieces, key))

  require every entry in left { entry.key < key }, every entry in right { key < entry.key }
  require every entry in old_pieces { entry.key == key and entry.is_whole() }
  require every entry in pieces { entry.key == key and entry.is_whole() }
  require are_sorted(was), are_sorted(pieces), items_rise(items_of(was))
  require labels_rise(after), variant.is_update(before, after, label, target)

  claim are_sorted(now), items_rise(items_of(now))
  claim items.is_update(items_of(was), items_of(now), key, label, target)

  items.pieces_hold_items(old_pieces, key)
  prove items_of(was) == items_of(left) + tagged(key, before) + items_of(right)
  prove items_of(now) == items_of(left) + tagged(key, after) + items_of(right)
  items.one_name_is_updated(items_of(left), items_of(right), key, before, after, label, target)
}

// Each block of a span but the last holds just one full entry.
proof fn span_starts_full(fences: [Fence], blocks: [[u8]], key: EntryKey, start: Int, last: Int) {
  spec pages = pages_of(fences, blocks)
  spec full = entries_of_all(pages[start..last])

  require is_index(fences, blocks),
    are_sorted(entries_of_all(pages)),
    0 <= start <= last < fences.size
  require every i in start..last { fences[i].key() == key },
    start == last or fences[last].key() <= key

  claim full.size == last - start, every entry in full { entry.key == key and entry.is_whole() }
  claim start == last or fences[last].key() == key

  if start < last {
    span_starts_full(fences, blocks, key, start, last - 1)
    fence_bounds_keys(fences, blocks, last)
    block.entries_are_whole(pages[last - 1])
  }
}

proof fn several_blocks_are_crowded(catalog: Catalog, key: EntryKey) {
  spec pages = catalog.pages()
  spec start = span_in(catalog.fences, key).0
  spec end = span_in(catalog.fences, key).1

  require catalog.is_sorted()

  claim end - start <= 1 or catalog.items().count(item => item.key == key) > block.least_variants

  if end - start > 1 {
    spec (first, second) = (entries_of(pages[start]), entries_of(pages[start + 1]))
    span_starts_full(catalog.fences, catalog.disk.blocks(), key, start, end - 1)
    fence_is_first_key(catalog.fences, catalog.disk.blocks(), start)
    fence_is_first_key(catalog.fences, catalog.disk.blocks(), start + 1)
    prove first[0].key == key and second[0].key == key
    entries_in_three(pages, start, start + 2)
    prove entries_of_all(pages[start..start + 2]) == first + second
    sorted_parts(
      entries_of_all(pages[..start]) + (first + second),
      entries_of_all(pages[start + 2..]),
    )
    sorted_parts(entries_of_all(pages[..start]), first + second)
    sorted_parts(first, second)
    block.entries_are_whole(pages[start])
    block.entries_are_whole(pages[start + 1])
    prove first[0].records.size >= block.least_variants * record_size
    prove first == [first[0]] + first[1..] and second == [second[0]] + second[1..]
    prove records_for(first, key).size >= block.least_variants * record_size
    prove records_for(second, key).size >= record_size
    prove records_for(catalog.all_entries(), key).size > block.least_variants * record_size
    all_entries_are_whole(catalog)
    items.records_hold_items(catalog.all_entries(), key)
  }
}

proof fn span_is_laid_out(
  catalog: Catalog,
  key: EntryKey,
  start: Int,
  end: Int,
  first: Int,
  past: Int,
) {
  spec pages = catalog.pages()
  spec inner = entries_of_all(pages[start..end])
  spec full = entries_of_all(pages[start..end - 1])

  require catalog.is_sorted(), is_span(catalog.fences, key, start, end), start < end
  require 0 <= first <= past <= inner.size
  require every i, entry in inner { (entry.key == key) == (first <= i < past) }

  claim inner == full + entries_of(pages[end - 1]), full.size == end - 1 - start
  claim block.is_laid_out(full, pages[end - 1], first, past, key)

  span_starts_full(catalog.fences, catalog.disk.blocks(), key, start, end - 1)
}

proof fn splice_needs_room(
  catalog: Catalog,
  key: EntryKey,
  start: Int,
  end: Int,
  first: Int,
  past: Int,
  pieces: [Entry],
) {
  spec pages = catalog.pages()
  spec inner = entries_of_all(pages[start..end])
  spec growth = records_for(pieces, key).size - records_for(catalog.all_entries(), key).size

  require catalog.is_sorted(),
    is_span(catalog.fences, key, start, end),
    surrounds(pages, key, start, end)
  require 0 <= first <= past <= inner.size
  require every i, entry in inner { (entry.key == key) == (first <= i < past) }
  require block.are_pieces(pieces, key), -record_size <= growth <= record_size

  claim block.blocks_needed(inner[..first] + pieces + inner[past..]) - (end - start)
    <= if growth > 0 and not has_room_at(pages, end - 1, key) { 1 } else { 0 }

  records_are_in_span(pages, key, start, end)
  if start < end {
    span_is_laid_out(catalog, key, start, end, first, past)
    block.splice_fits(
      entries_of_all(pages[start..end - 1]),
      pages[end - 1],
      first,
      past,
      pieces,
      key,
    )
  }
}

// The same, when the block after the span is packed along with it.
proof fn spill_needs_no_room(
  catalog: Catalog,
  key: EntryKey,
  start: Int,
  end: Int,
  first: Int,
  past: Int,
  pieces: [Entry],
) {
  spec pages = catalog.pages()
  spec wide = entries_of_all(pages[start..end + 1])
  spec growth = records_for(pieces, key).size - records_for(catalog.all_entries(), key).size

  require catalog.is_sorted(), is_span(catalog.fences, key, start, end)
  require surrounds(pages, key, start, end), spills_at(pages, end, key)
  require 0 <= first <= past <= wide.size
  require every i, entry in wide {
    (entry.key < key) == (i < first) and (key < entry.key) == (i >= past)
  }

  require block.are_pieces(pieces, key), -record_size <= growth <= record_size

  claim block.blocks_needed(wide[..first] + pieces + wide[past..]) <= end + 1 - start

  spec (inner, next) = (entries_of_all(pages[start..end]), entries_of(pages[end]))
  records_are_in_span(pages, key, start, end)
  span_is_laid_out(catalog, key, start, end, first, past)
  block.spill_fits(entries_of_all(pages[start..end - 1]), pages[end - 1], next, first, pieces, key)
}

// An add finds any block that has room for its variant, and that the order of keys lets it go in.
proof fn room_is_found(catalog: Catalog, key: EntryKey, position: Int) {
  spec pages = catalog.pages()

  require catalog.is_sorted(), has_room_at(pages, position, key)
  require every entry in entries_of_all(pages[..position]) {
    entry.precedes(Entry { key, records: [] })
  }

  require every entry in entries_of_all(pages[position + 1..]) { key < entry.key }

  claim catalog.growth_for(key) == 0

  // The key's span ends with that block, or just before it, and then the variant can spill.
  spec end = span_in(catalog.fences, key).1
  if end - 1 > position {
    prove entries_of_all(pages[position + 1..]).has(entries_of(pages[end - 1])[0])
  } else if end < position {
    prove entries_of_all(pages[..position]).has(entries_of(pages[end])[0])
  }
}

// `now` is `was` with one variant fewer, in as many blocks.
proof fn removal_leaves_room(
  was: Catalog,
  now: Catalog,
  key: EntryKey,
  start: Int,
  end: Int,
  first: Int,
  past: Int,
  pieces: [Entry],
) {
  spec (before, after) = (was.pages(), now.pages())
  spec inner = entries_of_all(before[start..end])
  spec growth = records_for(pieces, key).size - records_for(was.all_entries(), key).size

  require was.is_sorted(), now.is_sorted(), after.size == before.size
  require is_span(was.fences, key, start, end), surrounds(before, key, start, end)
  require 0 <= first <= past <= inner.size
  require every i, entry in inner { (entry.key == key) == (first <= i < past) }
  require block.are_pieces(pieces, key), -record_size <= growth < 0
  require after[..start] == before[..start], after[end..] == before[end..]
  require entries_of_all(after[start..end]) == inner[..first] + pieces + inner[past..]

  claim now.growth_for(key) == 0

  records_are_in_span(before, key, start, end)
  span_is_laid_out(was, key, start, end, first, past)
  prove every i in 0..after.size { is_block(after[i]) } by {
    fence_is_first_key(now.fences, now.disk.blocks(), i)
  }

  spec full = entries_of_all(before[start..end - 1])
  block.last_block_has_room(full, before[end - 1], first, past, pieces, key, after[start..end])
  room_is_found(now, key, end - 1)
}

spec fn renumbered(fence: Fence, from: Size, to: Size) -> Fence {
  if fence.number == from { Fence { ..fence, number: to } } else { fence }
}

proof fn removal_keeps_index(
  old_fences: [Fence],
  old_blocks: [[u8]],
  position: Int,
  fences: [Fence],
  blocks: [[u8]],
) {
  spec freed = old_fences[position].number

  require is_index(old_fences, old_blocks), fences_rise(old_fences), 0 <= position < old_fences.size
  require blocks.size == old_blocks.size - 1, blocks.size < 1 << 32, fences.size == blocks.size
  require every i, bytes in blocks {
    bytes == old_blocks[if i == freed { blocks.size } else { i }]
  }

  require every i, fence in fences {
    fence == renumbered(old_fences[if i < position { i } else { i + 1 }], blocks.size, freed)
  }

  claim is_index(fences, blocks), fences_rise(fences)
  claim pages_of(fences, blocks) == pages_of(old_fences, old_blocks).without(position)
}
