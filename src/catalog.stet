// The entries of every directory, in one series of blocks that's sorted by directory and then name.
// Small directories share a block, and a large one takes many.
//
// The first key of each block is kept in memory, like the inner nodes of a B-tree, so finding a
// name reads only the block that holds it.

part updates, compaction, proofs/index, proofs/scans

import ./block {
  Block, Entry, EntryKey, View, are_sorted, entries_of, entries_of_all, is_block, records_for,
}
import ./context { Context, choose }
import ./disk { Disk, Extent, block_size }
import ./items { Item, files_are_apart, files_of, items_of, items_rise, size_of_files, tagged }
import ./label { Label }
import ./model { Node, nodes_of }
import ./variant { DirectoryId, Target, Variant, labels_rise, record_size, variants_in }

// A block's first key, and its number on the disk.
type Fence { directory: DirectoryId, name: List<u8>, number: Size }

fn Fence.new(view: View, number: Size) -> Fence {
  claim result.number == number, result.key() == entries_of(view.bytes)[0].key

  first = view.entry_at(0).key
  Fence { directory: first.directory, name: first.name, number }
}

fn Fence.key(self) -> EntryKey { EntryKey { directory: @directory, name: @name } }

// A block's position is where its fence is in the list, which is in order of key.
pub type Catalog { pub disk: Disk, fences: List<Fence> = [] }

// What the blocks hold, in order of position.
spec fn Catalog.pages(self) -> [[u8]] { pages_of(@fences, @disk.blocks()) }

pub spec fn Catalog.all_entries(self) -> [Entry] { entries_of_all(@pages()) }

// Every variant of every name. Callers' claims are about this, and not about blocks.
pub spec fn Catalog.items(self) -> [Item] { items_of(@all_entries()) }

// Each block is well formed, and has one fence with its first key.
spec fn Catalog.is_indexed(self) -> Bool { is_index(@fences, @disk.blocks()) }

spec fn Catalog.is_sorted(self) -> Bool { @is_indexed() and are_sorted(@all_entries()) }

pub spec fn Catalog.is_valid(self) -> Bool { @is_sorted() and items_rise(@items()) }

// Whether it's valid, each file has its own part of the disk, and all the rest counts as free.
pub spec fn Catalog.is_sound(self) -> Bool {
  @is_valid()
    and files_are_apart(@items(), @disk.file_area())
    and @disk.live_size() == size_of_files(@items())
}

pub spec fn Catalog.nodes(self) -> [Node] { nodes_of(@items(), @disk.file_area()) }

pub fn Catalog.new(capacity: disk.Capacity) -> Catalog {
  claim result.is_sound(), result.items().size == 0
  claim result.disk.capacity() == capacity, result.disk.block_count == 0

  Catalog { disk: Disk.new(capacity) }
}

// A name and all of its variants.
pub data Named { key: EntryKey, variants: List<Variant> }

// Returns the position of the variant that a context gets.
pub fn Named.choice(self, context: Context) -> Int? {
  claim if result is some(position) {
    0 <= position < @variants.size and items.is_best_of(@variants, context, @variants[position])
  } else {
    items.is_best_of(@variants, context, none)
  }

  choose(context, @variants.size, i => @variants[i].label)
}

pub spec fn items_of_names(names: [Named]) -> [Item] {
  names.flat_map(named => tagged(named.key, named.variants))
}

pub spec fn keys_rise(names: [Named]) -> Bool {
  every j in 0..names.size {
    every i in 0..j { names[i].key < names[j].key }
  }
}

// Writes names that are in order of key to a disk that has their contents and no blocks yet.
pub fn Catalog.of_names(take disk: Disk, names: [Named]) -> Catalog {
  proved require disk.block_count == 0, keys_rise(names)
  proved require every named in names {
    labels_rise(named.variants) and named.key.name.size <= block.max_name_size
  }

  proved require fit_in(items_of_names(names), disk.gap_size() / block_size)
  claim result.is_valid(), result.items() == items_of_names(names)
  claim result.disk.has_files_of(disk)

  records = names.map(named => variant.encode(named.variants))
  var entries = List<Entry>()
  for i, named in names {
    invariant are_sorted(entries), items_of(entries) == items_of_names(names[..i])
    invariant every entry in entries {
      entry.is_whole() and i > 0 and entry.key <= names[i - 1].key
    }

    pieces = block.cut_to_fit(named.key, records[i])
    proof items.pieces_hold_items(pieces, named.key)
    entries.append(pieces)
  }

  var catalog = Catalog { disk }
  catalog.replace_blocks(0, 0, block.pack(entries))
  proof items_of_names_rise(names)
  catalog
}

// Indexes the blocks of a disk from outside, or returns none if they don't make a catalog.
pub fn Catalog.of_disk(take disk: Disk) -> Catalog? {
  claim if result is some(catalog) { catalog.is_valid() and identical(catalog.disk, disk) }

  var fences = List<Fence>(), first_labels = List<Label>()
  for number in 0..disk.block_count {
    view = try View.checked(disk.block(number))
    fences.push(Fence.new(view, number))
    first_labels.push(variant.label_at(view.entry_at(0).records, 0))
  }

  spec by_number = fences
  fences.sort_by(fence => (fence.key(), first_labels[fence.number]))
  proof index_can_be_reordered(by_number, fences, disk.blocks())
  catalog = Catalog { disk, fences }
  if are_in_order(catalog.entries()) { catalog } else { none }
}

// Whether keys and then labels only rise, and a key repeats only after an entry that's full.
fn are_in_order(entries: [Entry]) -> Bool {
  proved require every entry in entries { entry.is_whole() }
  claim if result { are_sorted(entries) and items_rise(items_of(entries)) }

  var previous: (EntryKey, Label)? = none
  for i, entry in entries {
    invariant are_sorted(entries[..i]), rises_to(items_of(entries[..i]), previous)
    invariant i == 0 or previous?.0 == entries[i - 1].key

    if i > 0 and entries[i - 1].key == entry.key and not entries[i - 1].is_full() { return false }
    spec own = tagged(entry.key, variants_in(entry.records))
    for position in 0..variant.count(entry.records) {
      invariant rises_to(items_of(entries[..i]) + own[..position], previous)

      current = (entry.key, variant.label_at(entry.records, position))
      if previous is some(before) and before >= current { return false }
      proof rises_further(items_of(entries[..i]) + own[..position], previous, own[position])
      previous = current
    }
  }

  true
}

pub fn Catalog.entries(self) -> List<Entry> {
  proved require @is_indexed()
  claim result == @all_entries()
  claim every entry in result { entry.is_whole() }

  @entries_in(0, @fences.size)
}

fn Catalog.entries_in(self, start: Int, end: Int) -> List<Entry> {
  proved require @is_indexed(), 0 <= start <= end <= @fences.size
  claim result == entries_of_all(@pages()[start..end])
  claim every entry in result { entry.is_whole() }

  var entries = List<Entry>()
  for position in start..end {
    invariant entries == entries_of_all(@pages()[start..position])

    proof block.entries_are_whole(@pages()[position])
    entries.append(@block_at(position).entries())
  }

  entries
}

fn Catalog.block_at(self, position: Int) -> View {
  proved require @is_indexed(), 0 <= position < @fences.size
  claim result.bytes == @pages()[position]

  View.trusted(@disk.block(@fences[position].number))
}

// Returns the range of positions of the blocks that hold a key, or that it would be added to.
fn span_in(fences: [Fence], key: EntryKey) -> (Int, Int) {
  claim is_span(fences, key, result.0, result.1)

  if fences.is_empty() { return (0, 0) }
  end = 1 + fences[1..].partition_point(fence => fence.key() <= key)
  var start = end - 1
  while start > 0 and fences[start - 1].key() == key { start -= 1 }
  (start, end)
}

fn Catalog.span(self, key: EntryKey) -> (Int, Int) {
  proved require @is_sorted()
  claim result == span_in(@fences, key)
  claim is_span(@fences, key, result.0, result.1), surrounds(@pages(), key, result.0, result.1)

  (start, end) = span_in(@fences, key)
  proof span_surrounds_key(@fences, @disk.blocks(), key, start, end)
  (start, end)
}

// Gives `inspect` a name's records, which are empty if there's no such name, and the number of
// blocks that were read to get them.
inline fn Catalog.look_up<R: Owned>(self, key: EntryKey, inspect: fn([u8], Int) -> R) -> R {
  (start, end) = @span(key)
  if end - start == 1 { return inspect(@find_in_one(start, key), 1) }
  inspect(@find_in_several(start, end, key), end - start)
}

fn Catalog.find_in_one(self, position: Int, key: EntryKey) -> [u8] {
  from self
  proved require @is_sorted(), surrounds(@pages(), key, position, position + 1)
  claim result == records_for(@all_entries(), key)

  proof records_are_in_span(@pages(), key, position, position + 1)
  proof page_is_sorted(@pages(), position)
  @block_at(position).find(key)
}

fn Catalog.find_in_several(self, start: Int, end: Int, key: EntryKey) -> List<u8> {
  proved require @is_sorted(), surrounds(@pages(), key, start, end)
  claim result == records_for(@all_entries(), key)

  var records = List<u8>()
  for position in start..end {
    invariant records == records_for(entries_of_all(@pages()[start..position]), key)

    proof page_is_sorted(@pages(), position)
    records.extend(@block_at(position).find(key))
  }

  proof records_are_in_span(@pages(), key, start, end)
  records
}

pub fn Catalog.get(self, key: EntryKey, label: Label) -> Target? {
  proved require @is_valid()
  claim (result is none) == every item in @items() { not item.is_at(key, label) }
  claim if result is some(target) {
    @items().has(Item { key, variant: Variant { label, target } })
  }

  proof records_are_the_items(self, key)
  @look_up(key, (records, _) => variant.get(records, label))
}

// Returns the variant of a name that a context gets, and the number of blocks that were read.
pub fn Catalog.best(self, key: EntryKey, context: Context) -> (Variant?, Int) {
  proved require @is_valid()
  claim items.is_best(@items(), key, context, result.0)
  claim result.0 is none
    or result.1 == 1
    or @items().count(item => item.key == key) > block.least_variants

  proof records_are_the_items(self, key)
  proof several_blocks_are_crowded(self, key)
  @look_up(key, (records, reads) => (best_of(records, context), reads))
}

fn best_of(records: [u8], context: Context) -> Variant? {
  claim items.is_best_of(variants_in(records), context, result)

  position = try choose(context, variant.count(records), i => variant.label_at(records, i))
  variant.variant_at(records, position)
}

// Whether a directory has anything in it. This reads one block, however large the directory is.
pub fn Catalog.has_names_in(self, directory: DirectoryId) -> Bool {
  proved require @is_valid()
  claim result == any item in @items() { item.key.directory == directory }

  // Its first name is in the block where the empty name would go, or else starts the next one.
  (start, end) = @span(EntryKey { directory, name: [] })
  proof directory_starts_in_span(self, directory, start, end)
  (end < @fences.size and @fences[end].directory == directory)
    or @entries_in(start, end).any(entry => entry.key.directory == directory)
}

// Whether these are the names that have items in a directory, in order, each with all its variants.
pub spec fn are_names_in(all: [Item], directory: DirectoryId, names: [Named]) -> Bool {
  keys_rise(names)
    and (every named in names {
      named.key.directory == directory
        and named.key.name.size <= block.max_name_size
        and named.variants.size > 0
        and labels_rise(named.variants)
        and items.has_variants(all, named.key, named.variants)
    })
    and every item in all {
      item.key.directory != directory or any named in names { named.key == item.key }
    }
}

// Returns the names in a directory, in order.
pub fn Catalog.names(self, directory: DirectoryId) -> List<Named> {
  proved require @is_valid()
  claim are_names_in(@items(), directory, result)

  (start, _) = @span(EntryKey { directory, name: [] })
  var names = List<Named>()
  spec var done = entries_of_all(@pages()[..start])
  proof no_names_yet(done, directory)
  for position in start..@fences.size {
    invariant done == entries_of_all(@pages()[..position]), have_gathered(done, directory, names)

    proof {
      fence_bounds_keys(@fences, @disk.blocks(), position)
      page_is_sorted(@pages(), position)
    }

    if @fences[position].directory > directory {
      spec rest = entries_of_all(@pages()[position..])
      proof others_add_nothing(done, rest, directory, names)
      spec done = done + rest
      prove have_gathered(done, directory, names)
      prove done == @all_entries() by { entries_in_three(@pages(), position, position) }
      break
    }

    entries = @block_at(position).entries()
    proof block.entries_are_whole(@pages()[position])
    for i, entry in entries {
      invariant done == entries_of_all(@pages()[..position]) + entries[..i]
      invariant have_gathered(done, directory, names)

      if entry.key.directory == directory {
        gather(edit names, entry, proof_only(done))
      } else {
        proof others_add_nothing(done, [entry], directory, names)
      }

      spec done = done + [entry]
    }
  }

  prove done == @all_entries(), have_gathered(done, directory, names)
  proof gathered_names_are_all(self, directory, names)
  names
}

// Adds an entry's variants to the last name if it continues that, and otherwise adds its name.
fn gather(edit names: List<Named>, entry: Entry, done: ProofOnly<List<Entry>>) {
  from entry

  proved require have_gathered(done, entry.key.directory, names), entry.is_whole()
  proved require every earlier in done { earlier.key <= entry.key }
  claim have_gathered(done + [entry], entry.key.directory, names)

  variants = variant.decode(entry.records)
  if edit names.last() is some(last) and last.key == entry.key {
    last.variants.append(variants)
  } else {
    names.push(Named { key: entry.key, variants })
  }

  spec own = tagged(entry.key, variants_in(entry.records))
  prove items_of_names(names) == items_of_names(old names) + own
  proof filter_all(own, item => item.key.directory == entry.key.directory)
}

pub fn Catalog.files(self) -> List<Extent> {
  proved require @is_valid()
  claim result == files_of(@items())

  var files = List<Extent>()
  entries = @entries()
  for entry in entries {
    spec earlier = files
    variants = variant.decode(entry.records)
    for j, stored in variants {
      invariant files == earlier + files_of(tagged(entry.key, variants[..j]))

      if stored.target is :file(extent) { files.push(extent) }
    }
  }

  files
}
