// The entries of every directory, in one series of blocks that's sorted by directory and then name.
// Small directories share a block, and a large one takes many.
//
// The first key of each block is kept in memory, like the inner nodes of a B-tree, so finding a
// name reads only the block that holds it.

import ./block { Block, Entry, EntryKey, View }
import ./context { Context, choose }
import ./disk { Disk, Extent, block_size }
import ./label { Label }
import ./variant { DirectoryId, Target, Variant }

// A block's first key, and its number on the disk.
type Fence { directory: DirectoryId, name: List<u8>, number: Size }

fn Fence.new(view: View, number: Size) -> Fence {
  first = view.entry_at(0).key
  Fence { directory: first.directory, name: first.name, number }
}

fn Fence.key(self) -> EntryKey { EntryKey { directory: @directory, name: @name } }

// A block's position is where its fence is in the list, which is in order of key.
pub type Catalog { pub disk: Disk, fences: List<Fence> = [] }

pub fn Catalog.new(capacity: disk.Capacity) -> Catalog { Catalog { disk: Disk.new(capacity) } }

// A name and all of its variants.
pub data Named { key: EntryKey, variants: List<Variant> }

// Returns the position of the variant that a context gets.
pub fn Named.choice(self, context: Context) -> Int? {
  choose(context, @variants.size, i => @variants[i].label)
}

// Writes names that are in order of key to a disk that has their contents and no blocks yet.
pub fn Catalog.of_names(take disk: Disk, names: [Named]) -> Catalog {
  records = names.map(named => variant.encode(named.variants))
  var entries = List<Entry>()
  for i, named in names { entries.append(block.cut_to_fit(named.key, records[i])) }
  var catalog = Catalog { disk }
  catalog.replace_blocks(0, 0, block.pack(entries))
  catalog
}

// Indexes the blocks of a disk from outside, or returns none if they don't make a catalog.
pub fn Catalog.of_disk(take disk: Disk) -> Catalog? {
  var fences = List<Fence>(), first_labels = List<Label>()
  for number in 0..disk.block_count {
    view = try View.checked(disk.block(number))
    fences.push(Fence.new(view, number))
    first_labels.push(variant.label_at(view.entry_at(0).records, 0))
  }

  fences.sort_by(fence => (fence.key(), first_labels[fence.number]))
  catalog = Catalog { disk, fences }
  if are_in_order(catalog.entries()) { catalog } else { none }
}

// Whether keys and then labels only rise, and a key repeats only after an entry that's full.
fn are_in_order(entries: [Entry]) -> Bool {
  var previous: (EntryKey, Label)? = none
  for i, entry in entries {
    if i > 0 and entries[i - 1].key == entry.key and not entries[i - 1].is_full() { return false }
    for position in 0..variant.count(entry.records) {
      current = (entry.key, variant.label_at(entry.records, position))
      if previous is some(before) and before >= current { return false }
      previous = current
    }
  }

  true
}

pub fn Catalog.entries(self) -> List<Entry> { @entries_in(0, @fences.size) }

fn Catalog.entries_in(self, start: Int, end: Int) -> List<Entry> {
  var entries = List<Entry>()
  for position in start..end { entries.append(@block_at(position).entries()) }
  entries
}

fn Catalog.block_at(self, position: Int) -> View {
  View.trusted(@disk.block(@fences[position].number))
}

// Returns the range of positions of the blocks that hold a key, or that it would be added to.
fn Catalog.span(self, key: EntryKey) -> (Int, Int) {
  if @fences.is_empty() { return (0, 0) }
  end = 1 + @fences[1..].partition_point(fence => fence.key() <= key)
  var start = end - 1
  while start > 0 and @fences[start - 1].key() == key { start -= 1 }
  (start, end)
}

// Gives `inspect` a name's records, which are empty if there's no such name, and the number of
// blocks that were read to get them.
pub fn Catalog.look_up<R: Owned>(self, key: EntryKey, inspect: fn([u8], Int) -> R) -> R {
  (start, end) = @span(key)
  if end - start == 1 { return inspect(@block_at(start).find(key), 1) }
  var records = List<u8>()
  for position in start..end { records.extend(@block_at(position).find(key)) }
  inspect(records, end - start)
}

pub fn Catalog.get(self, key: EntryKey, label: Label) -> Target? {
  @look_up(key, (records, _) => variant.get(records, label))
}

// Returns the names in a directory, in order.
pub fn Catalog.names(self, directory: DirectoryId) -> List<Named> {
  (start, _) = @span(EntryKey { directory, name: [] })
  var names = List<Named>()
  for position in start..@fences.size {
    if @fences[position].directory > directory { break }
    for entry in @block_at(position).entries() {
      if entry.key.directory != directory { continue }
      variants = variant.decode(entry.records)
      if edit names.last() is some(last) and last.key == entry.key {
        last.variants.append(variants)
      } else {
        names.push(Named { key: entry.key, variants })
      }
    }
  }

  names
}

// How much of the disk's gap `set` needs in order to give this key another variant.
pub fn Catalog.bytes_to_add(self, key: EntryKey) -> Size {
  (start, end) = @span(key)
  if start < end and @block_at(end - 1).has_room_for(key) { 0 } else { block_size }
}

// Adds or replaces a variant, or removes it if there's no target.
pub fn Catalog.set(edit self, key: EntryKey, label: Label, target: Target?) {
  records = @look_up(key, (old_records, _) => variant.set(old_records, label, target))
  (start, end) = @span(key)
  entries = @entries_in(start, end)
  before = entries[..entries.partition_point(entry => entry.key < key)]
  after = entries[entries.partition_point(entry => entry.key <= key)..]
  blocks = block.pack(before + block.cut_to_fit(key, records) + after)
  @replace_blocks(start, end, blocks)

  // Merging at both ends keeps the blocks more than half full on average.
  @merge_with_previous(start + blocks.size)
  @merge_with_previous(start)
}

fn Catalog.replace_blocks(edit self, start: Int, end: Int, blocks: [Block]) {
  for position in reverse start + blocks.size..end { @remove_block(position) }
  for i, bytes in blocks {
    position = start + i
    if position < end {
      @fences[position] = Fence.new(View.trusted(bytes), @fences[position].number)
    } else {
      @fences.insert(position, Fence.new(View.trusted(bytes), @disk.add_block()))
    }

    @disk.write_block(@fences[position].number, bytes)
  }
}

fn Catalog.merge_with_previous(edit self, position: Int) {
  if not 0 < position < @fences.size { return }
  merged = block.merged(@block_at(position - 1), @block_at(position)) else return
  @replace_blocks(position - 1, position + 1, [merged])
}

fn Catalog.remove_block(edit self, position: Int) {
  freed = @fences.remove(position).number
  @disk.swap_remove_block(freed)
  moved = @disk.block_count
  if moved == freed { return }
  (start, end) = @span(View.trusted(@disk.block(freed)).entry_at(0).key)
  for edit fence in @fences[start..end] {
    if fence.number == moved { fence.number = freed }
  }
}

pub fn Catalog.files(self) -> List<Extent> {
  var files = List<Extent>()
  for entry in @entries() {
    for stored in variant.decode(entry.records) {
      if stored.target is :file(extent) { files.push(extent) }
    }
  }

  files
}

// Closes the holes that freed files have left, and updates the records of the files that move.
pub fn Catalog.compact(edit self) {
  distances = @disk.compact(@files())
  for position in 0..@fences.size {
    entries = @block_at(position).entries()
    records = entries.map(entry => relocated(entry.records, distances))
    blocks = block.pack(List.filled_by(entries.size, i => Entry {
      key: entries[i].key,
      records: records[i],
    }))

    @replace_blocks(position, position + 1, blocks)
  }
}

fn relocated(records: [u8], distances: Map<u32, u32>) -> List<u8> {
  var variants = variant.decode(records)
  for edit stored in variants {
    if edit stored.target is :file(extent) {
      extent.distance = distances.get(extent.distance) else panic("every file was compacted")
    }
  }

  variant.encode(variants)
}
