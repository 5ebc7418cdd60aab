// The entries of every directory, in one series of blocks that's sorted by directory and then name.
// Small directories share a block, and a large one takes many.
//
// The first key of each block is kept in memory, like the inner nodes of a B-tree, so finding a
// name reads only the block that holds it.

part proofs/index, proofs/scans

import ./block {
  Block, Entry, EntryKey, View, are_sorted, entries_of, entries_of_all, is_block, records_for,
}
import ./context { Context, choose }
import ./disk { Disk, Extent, block_size }
import ./items { Item, files_are_apart, files_of, items_of, items_rise, size_of_files, tagged }
import ./label { Label }
import ./model { Node, nodes_of }
import ./variant { DirectoryId, Target, Variant, labels_rise, record_size, variants_in }

// A block's first key, and its number on the disk.
type Fence { directory: DirectoryId, name: List<u8>, number: Size }

fn Fence.new(view: View, number: Size) -> Fence {
  claim result.number == number, result.key() == entries_of(view.bytes)[0].key

  first = view.entry_at(0).key
  Fence { directory: first.directory, name: first.name, number }
}

fn Fence.key(self) -> EntryKey { EntryKey { directory: @directory, name: @name } }

// A block's position is where its fence is in the list, which is in order of key.
pub type Catalog { pub disk: Disk, fences: List<Fence> = [] }

// What the blocks hold, in order of position.
spec fn Catalog.pages(self) -> [[u8]] { pages_of(@fences, @disk.blocks()) }

pub spec fn Catalog.all_entries(self) -> [Entry] { entries_of_all(@pages()) }

// Every variant of every name. Callers' claims are about this, and not about blocks.
pub spec fn Catalog.items(self) -> [Item] { items_of(@all_entries()) }

// Each block is well formed, and has one fence with its first key.
spec fn Catalog.is_indexed(self) -> Bool { is_index(@fences, @disk.blocks()) }

spec fn Catalog.is_sorted(self) -> Bool { @is_indexed() and are_sorted(@all_entries()) }

pub spec fn Catalog.is_valid(self) -> Bool { @is_sorted() and items_rise(@items()) }

// Whether it's valid, each file has its own part of the disk, and all the rest counts as free.
pub spec fn Catalog.is_sound(self) -> Bool {
  @is_valid()
    and files_are_apart(@items(), @disk.file_area())
    and @disk.live_size() == size_of_files(@items())
}

pub spec fn Catalog.nodes(self) -> [Node] { nodes_of(@items(), @disk.file_area()) }

pub fn Catalog.new(capacity: disk.Capacity) -> Catalog {
  claim result.is_sound(), result.items().size == 0

  Catalog { disk: Disk.new(capacity) }
}

// A name and all of its variants.
pub data Named { key: EntryKey, variants: List<Variant> }

// Returns the position of the variant that a context gets.
pub fn Named.choice(self, context: Context) -> Int? {
  claim if result is some(position) {
    0 <= position < @variants.size and items.is_best_of(@variants, context, @variants[position])
  } else {
    items.is_best_of(@variants, context, none)
  }

  choose(context, @variants.size, i => @variants[i].label)
}

pub spec fn items_of_names(names: [Named]) -> [Item] {
  names.flat_map(named => tagged(named.key, named.variants))
}

pub spec fn keys_rise(names: [Named]) -> Bool {
  every j in 0..names.size {
    every i in 0..j { names[i].key < names[j].key }
  }
}

// Writes names that are in order of key to a disk that has their contents and no blocks yet.
pub fn Catalog.of_names(take disk: Disk, names: [Named]) -> Catalog {
  proved require disk.block_count == 0, keys_rise(names)
  proved require every named in names {
    labels_rise(named.variants) and named.key.name.size <= block.max_name_size
  }

  proved require fit_in(items_of_names(names), disk.gap_size() / block_size)
  claim result.is_valid(), result.items() == items_of_names(names)
  claim result.disk.has_files_of(disk)

  records = names.map(named => variant.encode(named.variants))
  var entries = List<Entry>()
  for i, named in names {
    invariant are_sorted(entries), items_of(entries) == items_of_names(names[..i])
    invariant every entry in entries {
      entry.is_whole() and i > 0 and entry.key <= names[i - 1].key
    }

    pieces = block.cut_to_fit(named.key, records[i])
    proof items.pieces_hold_items(pieces, named.key)
    entries.append(pieces)
  }

  var catalog = Catalog { disk }
  catalog.replace_blocks(0, 0, block.pack(entries))
  proof items_of_names_rise(names)
  catalog
}

// Indexes the blocks of a disk from outside, or returns none if they don't make a catalog.
pub fn Catalog.of_disk(take disk: Disk) -> Catalog? {
  claim if result is some(catalog) { catalog.is_valid() and identical(catalog.disk, disk) }

  var fences = List<Fence>(), first_labels = List<Label>()
  for number in 0..disk.block_count {
    view = try View.checked(disk.block(number))
    fences.push(Fence.new(view, number))
    first_labels.push(variant.label_at(view.entry_at(0).records, 0))
  }

  spec by_number = fences
  fences.sort_by(fence => (fence.key(), first_labels[fence.number]))
  proof index_can_be_reordered(by_number, fences, disk.blocks())
  catalog = Catalog { disk, fences }
  if are_in_order(catalog.entries()) { catalog } else { none }
}

// Whether keys and then labels only rise, and a key repeats only after an entry that's full.
fn are_in_order(entries: [Entry]) -> Bool {
  proved require every entry in entries { entry.is_whole() }
  claim if result { are_sorted(entries) and items_rise(items_of(entries)) }

  var previous: (EntryKey, Label)? = none
  for i, entry in entries {
    invariant are_sorted(entries[..i]), rises_to(items_of(entries[..i]), previous)
    invariant i == 0 or previous?.0 == entries[i - 1].key

    if i > 0 and entries[i - 1].key == entry.key and not entries[i - 1].is_full() { return false }
    spec own = tagged(entry.key, variants_in(entry.records))
    for position in 0..variant.count(entry.records) {
      invariant rises_to(items_of(entries[..i]) + own[..position], previous)

      current = (entry.key, variant.label_at(entry.records, position))
      if previous is some(before) and before >= current { return false }
      proof rises_further(items_of(entries[..i]) + own[..position], previous, own[position])
      previous = current
    }
  }

  true
}

pub fn Catalog.entries(self) -> List<Entry> {
  proved require @is_indexed()
  claim result == @all_entries()
  claim every entry in result { entry.is_whole() }

  @entries_in(0, @fences.size)
}

fn Catalog.entries_in(self, start: Int, end: Int) -> List<Entry> {
  proved require @is_indexed(), 0 <= start <= end <= @fences.size
  claim result == entries_of_all(@pages()[start..end])
  claim every entry in result { entry.is_whole() }

  var entries = List<Entry>()
  for position in start..end {
    invariant entries == entries_of_all(@pages()[start..position])

    proof block.entries_are_whole(@pages()[position])
    entries.append(@block_at(position).entries())
  }

  entries
}

fn Catalog.block_at(self, position: Int) -> View {
  proved require @is_indexed(), 0 <= position < @fences.size
  claim result.bytes == @pages()[position]

  View.trusted(@disk.block(@fences[position].number))
}

// Returns the range of positions of the blocks that hold a key, or that it would be added to.
fn span_in(fences: [Fence], key: EntryKey) -> (Int, Int) {
  claim is_span(fences, key, result.0, result.1)

  if fences.is_empty() { return (0, 0) }
  end = 1 + fences[1..].partition_point(fence => fence.key() <= key)
  var start = end - 1
  while start > 0 and fences[start - 1].key() == key { start -= 1 }
  (start, end)
}

fn Catalog.span(self, key: EntryKey) -> (Int, Int) {
  proved require @is_sorted()
  claim result == span_in(@fences, key)
  claim is_span(@fences, key, result.0, result.1), surrounds(@pages(), key, result.0, result.1)

  (start, end) = span_in(@fences, key)
  proof span_surrounds_key(@fences, @disk.blocks(), key, start, end)
  (start, end)
}

// Gives `inspect` a name's records, which are empty if there's no such name, and the number of
// blocks that were read to get them.
inline fn Catalog.look_up<R: Owned>(self, key: EntryKey, inspect: fn([u8], Int) -> R) -> R {
  (start, end) = @span(key)
  if end - start == 1 { return inspect(@find_in_one(start, key), 1) }
  inspect(@find_in_several(start, end, key), end - start)
}

fn Catalog.find_in_one(self, position: Int, key: EntryKey) -> [u8] {
  from self
  proved require @is_sorted(), surrounds(@pages(), key, position, position + 1)
  claim result == records_for(@all_entries(), key)

  proof records_are_in_span(@pages(), key, position, position + 1)
  proof page_is_sorted(@pages(), position)
  @block_at(position).find(key)
}

fn Catalog.find_in_several(self, start: Int, end: Int, key: EntryKey) -> List<u8> {
  proved require @is_sorted(), surrounds(@pages(), key, start, end)
  claim result == records_for(@all_entries(), key)

  var records = List<u8>()
  for position in start..end {
    invariant records == records_for(entries_of_all(@pages()[start..position]), key)

    proof page_is_sorted(@pages(), position)
    records.extend(@block_at(position).find(key))
  }

  proof records_are_in_span(@pages(), key, start, end)
  records
}

pub fn Catalog.get(self, key: EntryKey, label: Label) -> Target? {
  proved require @is_valid()
  claim (result is none) == every item in @items() { not item.is_at(key, label) }
  claim if result is some(target) {
    @items().has(Item { key, variant: Variant { label, target } })
  }

  proof records_are_the_items(self, key)
  @look_up(key, (records, _) => variant.get(records, label))
}

// Returns the variant of a name that a context gets, and the number of blocks that were read.
pub fn Catalog.best(self, key: EntryKey, context: Context) -> (Variant?, Int) {
  proved require @is_valid()
  claim items.is_best(@items(), key, context, result.0)
  claim result.0 is none
    or result.1 == 1
    or @items().count(item => item.key == key) > block.least_variants

  proof records_are_the_items(self, key)
  proof several_blocks_are_crowded(self, key)
  @look_up(key, (records, reads) => (best_of(records, context), reads))
}

fn best_of(records: [u8], context: Context) -> Variant? {
  claim items.is_best_of(variants_in(records), context, result)

  position = try choose(context, variant.count(records), i => variant.label_at(records, i))
  variant.variant_at(records, position)
}

// Whether these are the names that have items in a directory, in order, each with all its variants.
pub spec fn are_names_in(all: [Item], directory: DirectoryId, names: [Named]) -> Bool {
  keys_rise(names)
    and (every named in names {
      named.key.directory == directory
        and named.key.name.size <= block.max_name_size
        and named.variants.size > 0
        and labels_rise(named.variants)
        and items.has_variants(all, named.key, named.variants)
    })
    and every item in all {
      item.key.directory != directory or any named in names { named.key == item.key }
    }
}

// Returns the names in a directory, in order.
pub fn Catalog.names(self, directory: DirectoryId) -> List<Named> {
  proved require @is_valid()
  claim are_names_in(@items(), directory, result)

  (start, _) = @span(EntryKey { directory, name: [] })
  var names = List<Named>()
  spec var done = entries_of_all(@pages()[..start])
  proof no_names_yet(done, directory)
  for position in start..@fences.size {
    invariant done == entries_of_all(@pages()[..position]), have_gathered(done, directory, names)

    proof {
      fence_bounds_keys(@fences, @disk.blocks(), position)
      page_is_sorted(@pages(), position)
    }

    if @fences[position].directory > directory {
      spec rest = entries_of_all(@pages()[position..])
      proof others_add_nothing(done, rest, directory, names)
      spec done = done + rest
      prove have_gathered(done, directory, names)
      prove done == @all_entries() by { entries_in_three(@pages(), position, position) }
      break
    }

    entries = @block_at(position).entries()
    proof block.entries_are_whole(@pages()[position])
    for i, entry in entries {
      invariant done == entries_of_all(@pages()[..position]) + entries[..i]
      invariant have_gathered(done, directory, names)

      if entry.key.directory == directory {
        gather(edit names, entry, proof_only(done))
      } else {
        proof others_add_nothing(done, [entry], directory, names)
      }

      spec done = done + [entry]
    }
  }

  prove done == @all_entries(), have_gathered(done, directory, names)
  proof gathered_names_are_all(self, directory, names)
  names
}

// Adds an entry's variants to the last name if it continues that, and otherwise adds its name.
fn gather(edit names: List<Named>, entry: Entry, done: ProofOnly<List<Entry>>) {
  from entry

  proved require have_gathered(done, entry.key.directory, names), entry.is_whole()
  proved require every earlier in done { earlier.key <= entry.key }
  claim have_gathered(done + [entry], entry.key.directory, names)

  variants = variant.decode(entry.records)
  if edit names.last() is some(last) and last.key == entry.key {
    last.variants.append(variants)
  } else {
    names.push(Named { key: entry.key, variants })
  }

  spec own = tagged(entry.key, variants_in(entry.records))
  prove items_of_names(names) == items_of_names(old names) + own
  proof filter_all(own, item => item.key.directory == entry.key.directory)
}

// A block if the key's last block has no room for another variant, and otherwise nothing.
pub spec fn Catalog.growth_for(self, key: EntryKey) -> Int {
  end = span_in(@fences, key).1
  if 0 < end <= @fences.size and block.has_room(entries_of(@pages()[end - 1]), key) {
    0
  } else {
    block_size
  }
}

// How much of the disk's gap `set` needs in order to give this key another variant.
pub fn Catalog.bytes_to_add(self, key: EntryKey) -> Size {
  proved require @is_sorted()
  claim result == @growth_for(key)

  (start, end) = @span(key)
  if start < end and @block_at(end - 1).has_room_for(key) { 0 } else { block_size }
}

// Adds or replaces a variant, or removes it if there's no target.
pub fn Catalog.set(edit self, key: EntryKey, label: Label, target: Target?) {
  spec was = old self
  spec is_new = target is not none and items.has_target(was.items(), key, label, none)
  proved require @is_valid(), key.name.size <= block.max_name_size
  proved require if is_new { @growth_for(key) <= @disk.gap_size() }
  claim is_new or @disk.block_count <= was.disk.block_count
  claim @is_valid(), @disk.has_files_of(was.disk)
  claim items.is_update(was.items(), @items(), key, label, target)

  proof records_are_the_items(self, key)
  records = @look_up(key, (old_records, _) => variant.set(old_records, label, target))
  (start, end) = @span(key)
  entries = @entries_in(start, end)
  first = entries.partition_point(entry => entry.key < key)
  past = entries.partition_point(entry => entry.key <= key)
  pieces = block.cut_to_fit(key, records)
  proof splicing_updates(was.pages(), key, label, target, start, end, first, past, pieces)
  proof splice_needs_room(self, key, start, end, first, past, pieces)
  spec updated = spliced(was.pages(), start, end, first, past, pieces)
  blocks = block.pack(entries[..first] + pieces + entries[past..])
  @replace_blocks(start, end, blocks)
  prove @all_entries() == updated

  // Merging at both ends keeps the blocks more than half full on average.
  @merge_with_previous(start + blocks.size)
  @merge_with_previous(start)
}

fn Catalog.replace_blocks(edit self, start: Int, end: Int, blocks: [Block]) {
  spec was = old self
  proved require @is_indexed(), 0 <= start <= end <= @fences.size
  proved require start + blocks.size >= end or are_sorted(@all_entries())
  proved require every bytes in blocks { is_block(bytes) }
  proved require (blocks.size - (end - start)) * block_size <= @disk.gap_size()
  claim @is_indexed(), @disk.has_files_of(was.disk)
  claim @pages() == was.pages()[..start] + blocks + was.pages()[end..]

  kept_end = min(end, start + blocks.size)
  proof if kept_end < end { fences_follow_entries(@fences, @disk.blocks()) }
  for position in reverse kept_end..end {
    invariant @pages() == was.pages()[..position] + was.pages()[end..]

    @remove_block(position)
  }

  for i, bytes in blocks {
    invariant @pages()
      == was.pages()[..start]
        + blocks[..i]
        + was.pages()[min(start + i, kept_end)..kept_end]
        + was.pages()[end..]

    if start + i < end { @rewrite_block(start + i, bytes) } else { @insert_block(start + i, bytes) }
  }
}

fn Catalog.rewrite_block(edit self, position: Int, bytes: [u8]) {
  spec was = old self
  proved require @is_indexed(), 0 <= position < @fences.size, is_block(bytes)
  claim @is_indexed(), @disk.has_files_of(was.disk)
  claim @pages() == was.pages().with_item_at(position, bytes)
  claim if entries_of(bytes)[0].key == was.fences[position].key() { @fences == was.fences }

  number = @fences[position].number
  @fences[position] = Fence.new(View.trusted(bytes), number)
  @disk.write_block(number, bytes)
}

fn Catalog.insert_block(edit self, position: Int, bytes: [u8]) {
  spec was = old self
  proved require @is_indexed(), 0 <= position <= @fences.size, is_block(bytes)
  proved require block_size <= @disk.gap_size()
  claim @is_indexed(), @disk.has_files_of(was.disk)
  claim @pages() == was.pages()[..position] + [bytes] + was.pages()[position..]

  number = @disk.add_block()
  @fences.insert(position, Fence.new(View.trusted(bytes), number))
  @disk.write_block(number, bytes)
}

fn Catalog.merge_with_previous(edit self, position: Int) {
  spec was = old self
  proved require @is_sorted()
  claim @disk.block_count <= was.disk.block_count
  claim @is_indexed(), @all_entries() == was.all_entries(), @disk.has_files_of(was.disk)

  if not 0 < position < @fences.size { return }
  merged = block.merged(@block_at(position - 1), @block_at(position)) else return
  @replace_blocks(position - 1, position + 1, [merged])
}

fn Catalog.remove_block(edit self, position: Int) {
  spec was = old self
  proved require @is_indexed(), fences_rise(@fences), 0 <= position < @fences.size
  claim @is_indexed(), fences_rise(@fences), @disk.has_files_of(was.disk)
  claim @pages() == was.pages().without(position)

  freed = @fences.remove(position).number
  @disk.swap_remove_block(freed)
  moved = @disk.block_count
  if moved != freed {
    (start, end) = span_in(@fences, View.trusted(@disk.block(freed)).entry_at(0).key)
    for at in start..end {
      if @fences[at].number == moved { @fences[at].number = freed }
    }
  }

  proof removal_keeps_index(was.fences, was.disk.blocks(), position, @fences, @disk.blocks())
}

pub fn Catalog.files(self) -> List<Extent> {
  proved require @is_valid()
  claim result == files_of(@items())

  var files = List<Extent>()
  entries = @entries()
  for entry in entries {
    spec earlier = files
    variants = variant.decode(entry.records)
    for j, stored in variants {
      invariant files == earlier + files_of(tagged(entry.key, variants[..j]))

      if stored.target is :file(extent) { files.push(extent) }
    }
  }

  files
}

// Closes the holes that freed files have left, and updates the records of the files that move.
pub fn Catalog.compact(edit self) {
  spec was = old self
  proved require @is_sound()
  claim never panics
  claim @is_sound(), @nodes() == was.nodes(), @disk.capacity() == was.disk.capacity()
  claim @disk.gap_size() == was.disk.free_bytes(), @disk.free_bytes() == was.disk.free_bytes()
  claim every key: EntryKey { @growth_for(key) == was.growth_for(key) }

  proof items.files_are_listed(@items(), @disk.file_area())
  distances = @disk.compact(@files())
  spec compacted = @disk
  for position in 0..@fences.size {
    invariant @is_indexed(), @fences == was.fences, @disk.has_files_of(compacted)
    invariant every i in 0..position {
      are_relocated(entries_of(was.pages()[i]), entries_of(@pages()[i]), distances)
    }

    invariant @pages()[position..] == was.pages()[position..]
    invariant are_relocated(
      entries_of_all(was.pages()[..position]),
      entries_of_all(@pages()[..position]),
      distances,
    )

    spec done = @pages()[..position]
    proof page_can_be_relocated(was.pages(), position, distances)
    bytes = relocated_block(@block_at(position), distances)
    proof relocations_join(
      entries_of_all(was.pages()[..position]),
      entries_of_all(done),
      entries_of(was.pages()[position]),
      entries_of(bytes),
      distances,
    )
    proof fence_is_first_key(@fences, @disk.blocks(), position)
    @rewrite_block(position, bytes)
    prove @pages()[..position + 1] == done + [bytes]
  }

  prove every key: EntryKey { @growth_for(key) == was.growth_for(key) } by {
    spec end = span_in(@fences, key).1
    if 0 < end <= @fences.size {
      block.same_sizes_leave_same_room(
        entries_of(was.pages()[end - 1]),
        entries_of(@pages()[end - 1]),
        key,
      )
    }
  }

  proof relocating_keeps_order(was.all_entries(), @all_entries(), distances)
  proof model.moving_keeps_nodes(was.items(), distances, was.disk.file_area(), @disk.file_area())
}

fn relocated_block(view: View, distances: Map<u32, u32>) -> Block {
  proved require every entry in entries_of(view.bytes) {
    can_relocate(variants_in(entry.records), distances)
  }

  claim never panics
  claim is_block(result), are_relocated(entries_of(view.bytes), entries_of(result), distances)

  entries = view.entries()
  proof block.entries_are_whole(view.bytes)
  records = entries.map(entry => relocated(entry.records, distances))
  view.with_entries(List.filled_by(entries.size, i => Entry {
    key: entries[i].key,
    records: records[i],
  }))
}

fn relocated(records: [u8], distances: Map<u32, u32>) -> List<u8> {
  proved require can_relocate(variants_in(records), distances), records.size <= block_size
  claim never panics
  claim result.size == records.size / record_size * record_size
  claim variants_in(result) == variants_in(records).map(one => items.moved(one, distances))

  variant.encode(variant.decode(records).map(stored => {
    :file(extent) = stored.target else return stored
    distance = distances.get(extent.distance) else panic("every file was compacted")
    Variant { ..stored, target: :file(Extent { ..extent, distance }) }
  }))
}
