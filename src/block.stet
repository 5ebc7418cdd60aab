// The format of a directory block. Numbers are big-endian.
//
//   2 bytes        the number of entries, n
//   2 × (n + 1)    where each entry starts, and where the last one ends
//   the rest       the entries in order of key, and then zeros
//
// An entry is its directory's id (4 bytes), the size of its name (1 byte), the name, and then the
// records of its variants. A name with too many for one block is cut into several entries with the
// same key. Each but the last is full, which leaves no room for another entry in its block.

must only panic explicitly

part proofs/block, proofs/room

import ./disk { block_size, is_zeroed }
import ./variant { DirectoryId, record_size }

pub const max_name_size = 255

const offset_size = 2
const name_start = 5

// What's left for entries and their offsets, after the count and the last offset.
const room = block_size - 2 * offset_size

// A block holds this many variants of the longest name.
pub const least_variants = 191

pub type Block = [u8; block_size]

pub data EntryKey { directory: DirectoryId, name: [u8] }

pub EntryKey is Ordered

pub data Entry { key: EntryKey, records: [u8] }

// How much of a block's room the entry takes.
fn Entry.cost(self) -> Int { offset_size + name_start + @key.name.size + @records.size }

pub fn Entry.is_full(self) -> Bool { @cost() + record_size > room }

// Whether the entry could be in a block.
pub spec fn Entry.is_whole(self) -> Bool {
  @key.name.size <= max_name_size
    and @records.size > 0
    and @records.size % record_size == 0
    and @cost() <= room
}

// Keys only rise, except that one may repeat after an entry that's full.
pub spec fn Entry.precedes(self, later: Entry) -> Bool {
  @key < later.key or (@key == later.key and @is_full())
}

pub spec fn are_sorted(entries: [Entry]) -> Bool {
  every j in 0..entries.size {
    every i in 0..j { entries[i].precedes(entries[j]) }
  }
}

pub spec fn records_for(entries: [Entry], key: EntryKey) -> [u8] {
  entries.flat_map(entry => if entry.key == key { entry.records } else { [] })
}

// A block that's well formed. Its methods rely on that, so that a lookup needn't check it again.
pub type View { pub readonly bytes: [u8] }
  claim is_block(@bytes)

// Returns none unless these bytes from outside are a block.
pub fn View.checked(bytes: [u8]) -> View? {
  claim never panics
  claim (result is not none) == is_block(bytes)
  claim if result is some(view) { view.bytes == bytes }

  if bytes.size != block_size { return none }
  count = entry_count(bytes)
  first_start = offset_size * (count + 2)
  if count == 0 or first_start > block_size or offset(bytes, 0) != first_start { return none }
  for position in 0..count {
    (start, end) = (offset(bytes, position), offset(bytes, position + 1))
    if not start + name_start <= end <= block_size { return none }
    records_size = end - start - name_start - bytes[start + 4]
    if records_size <= 0 or records_size % record_size != 0 { return none }
  }

  if not is_zeroed(bytes[offset(bytes, count)..]) { return none }
  View { bytes }
}

// This is only for bytes that `pack` or `merged` made, or that `checked` has accepted.
pub fn View.trusted(bytes: [u8]) -> View {
  proved require is_block(bytes)

  View { bytes }
}

inline fn entry_count(bytes: [u8]) -> Size { bytes.load_be16(0) }

inline fn offset(bytes: [u8], position: Int) -> Int {
  bytes.load_be16(offset_size * (position + 1))
}

fn View.entry_count(self) -> Size {
  claim result == entries_of(@bytes).size

  entry_count(@bytes)
}

fn View.used_room(self) -> Int {
  claim result == total_cost(entries_of(@bytes)), 0 <= result <= room

  proof offsets_add_up(@bytes, @entry_count())
  offset(@bytes, @entry_count()) - 2 * offset_size
}

pub fn View.entry_at(self, position: Int) -> Entry {
  proved require 0 <= position < entries_of(@bytes).size
  claim result == entries_of(@bytes)[position]

  entry = @bytes[offset(@bytes, position)..offset(@bytes, position + 1)]
  name_end = name_start + Int(entry[4])
  Entry {
    key: EntryKey { directory: entry.load_be32(0), name: entry[name_start..name_end] },
    records: entry[name_end..],
  }
}

pub fn View.entries(self) -> List<Entry> {
  claim result == entries_of(@bytes)

  List.filled_by(@entry_count(), position => @entry_at(position))
}

// Returns the records that the block has for a key, which are empty if it has none.
pub fn View.find(self, key: EntryKey) -> [u8] {
  from self
  spec entries = entries_of(@bytes)
  claim if are_sorted(entries) { result == records_for(entries, key) }

  var low = 0, high: Int = @entry_count()
  while high - low > 1 {
    invariant 0 <= low < high <= entries.size

    // The key can't be at `high` or after it.
    invariant high == entries.size or key < entries[high].key

    middle = (low + high) / 2
    if key < @entry_at(middle).key { high = middle } else { low = middle }
  }

  entry = @entry_at(low)
  proof if are_sorted(entries) { only_one_can_match(@bytes, key, low) }
  if entry.key == key { entry.records } else { [] }
}

// Whether one more variant of this key would fit in the block.
pub fn View.has_room_for(self, key: EntryKey) -> Bool {
  claim if are_sorted(entries_of(@bytes)) { result == has_room(entries_of(@bytes), key) }

  proof entries_are_whole(@bytes)
  name_cost = if @find(key).is_empty() { Entry { key, records: [] }.cost() } else { 0 }
  @used_room() + name_cost + record_size <= room
}

// Whether one more variant of this key would start a new entry after all of the block's.
pub fn View.ends_before(self, key: EntryKey) -> Bool {
  claim result == ends_before(entries_of(@bytes), key)

  last = @entry_at(@entry_count() - 1)
  last.key < key or (last.key == key and last.is_full())
}

// Returns one block with the entries of two neighbors, if they fit.
pub fn merged(first: View, second: View) -> Block? {
  claim if result is some(block) {
    is_block(block) and entries_of(block) == entries_of(first.bytes) + entries_of(second.bytes)
  }

  if first.used_room() + second.used_room() > room { return none }
  proof entries_are_whole(first.bytes)

  to_block(first.entries() + second.entries())
}

// Returns a block like this one, whose entries have new records of the same sizes.
pub fn View.with_entries(self, entries: [Entry]) -> Block {
  spec before = entries_of(@bytes)
  proved require entries.size == before.size
  proved require every i, entry in entries {
    entry.key == before[i].key and entry.records.size == before[i].records.size
  }

  claim is_block(result), entries_of(result) == entries

  proof offsets_add_up(@bytes, before.size)

  to_block(entries)
}

// Cuts a name's records into entries that each fit in a block.
pub fn cut_to_fit(key: EntryKey, records: [u8]) -> List<Entry> {
  require key.name.size <= max_name_size
  proved require records.size % record_size == 0
  claim every entry in result { entry.key == key and entry.is_whole() }
  claim are_sorted(result), records_for(result, key) == records

  records_per_block = (room - offset_size - name_start - key.name.size) / record_size
  var entries = List<Entry>(), rest = records
  while not rest.is_empty() {
    invariant rest.size % record_size == 0, records_for(entries, key) + rest == records
    invariant every entry in entries { entry.key == key and entry.is_whole() }
    invariant are_sorted(entries), rest.is_empty() or every entry in entries { entry.is_full() }

    size = min(rest.size, records_per_block * record_size)
    entries.push(Entry { key, records: rest[..size] })
    rest = rest[size..]
  }

  entries
}

// Packs entries into as few blocks as their order allows.
pub fn pack(sorted: [Entry]) -> List<Block> {
  proved require every entry in sorted { entry.is_whole() }
  claim every block in result { is_block(block) }
  claim entries_of_all(result) == sorted, result.size == blocks_needed(sorted)

  bounds = block_bounds(sorted)
  var blocks = List<Block>()
  for i in 0..bounds.size - 1 { blocks.push(to_block(sorted[bounds[i]..bounds[i + 1]])) }

  blocks
}

// Returns where each block's entries start, and where the last one's end.
fn block_bounds(sorted: [Entry]) -> List<Int> {
  proved require every entry in sorted { entry.is_whole() }
  claim result.size == blocks_needed(sorted) + 1,
    result[0] == 0,
    result[result.size - 1] == sorted.size
  claim every i in 1..result.size { fills_a_block(sorted, result[i - 1], result[i]) }

  var bounds = List<Int>(), left = 0
  for position, entry in sorted {
    invariant if position == 0 {
      bounds.is_empty() and left == 0
    } else {
      bounds.size > 0
        and bounds[0] == 0
        and fills_a_block(sorted, bounds[bounds.size - 1], position)
        and left == room - total_cost(sorted[bounds[bounds.size - 1]..position])
    }

    invariant every i in 1..bounds.size { fills_a_block(sorted, bounds[i - 1], bounds[i]) }
    invariant 0 <= left < room, bounds.size * room - left == filled(sorted[..position])

    if entry.cost() > left {
      bounds.push(position)
      left = room
    }

    left -= entry.cost()
  }

  // The last two share their entries evenly. Otherwise a block that overflowed would stay full, and
  // every later name that was added to it would take a new block.
  if bounds.size >= 2 {
    start = bounds[bounds.size - 2]
    bounds[bounds.size - 1] = start + most_even_cut(sorted[start..])
  }

  bounds.push(sorted.size)
  bounds
}

// Returns where to cut the entries in two so that the larger part is as small as it can be.
fn most_even_cut(sorted: [Entry]) -> Int {
  proved require any cut in 0..sorted.size { fills_two_blocks(sorted, cut) }
  claim fills_two_blocks(sorted, result)

  proof costs_add_up(sorted)
  var before = 0, after = sorted.sum(entry => entry.cost()), cut = 0
  for position, entry in sorted {
    invariant cut == position, cut < sorted.size
    invariant before == total_cost(sorted[..cut]), after == total_cost(sorted[cut..])
    invariant cut == 0 or before < total_cost(sorted[cut - 1..])

    if before + entry.cost() >= after { break }
    before += entry.cost()
    after -= entry.cost()
    cut += 1
  }

  cut
}

fn to_block(sorted: [Entry]) -> Block {
  proved require sorted.size > 0, total_cost(sorted) <= room
  proved require every entry in sorted { entry.is_whole() }
  claim is_block(result), entries_of(result) == sorted

  var block = [u8(0); block_size], at = offset_size * (sorted.size + 2)
  block.store_be16(0, u16(sorted.size))
  block.store_be16(offset_size, u16(at))
  for position, entry in sorted {
    invariant at == offset_size * (sorted.size + 2 - position) + total_cost(sorted[..position])

    spec earlier = block
    spec start = at
    prove total_cost(sorted[..position + 1]) == total_cost(sorted[..position]) + entry.cost()
    name_end = at + name_start + entry.key.name.size
    block.store_be32(at, entry.key.directory)
    block[at + 4] = u8(entry.key.name.size)
    block[at + name_start..name_end].copy_from(entry.key.name)
    at = name_end + entry.records.size
    block[name_end..at].copy_from(entry.records)
    block.store_be16(offset_size * (position + 2), u16(at))
    proof one_more_is_written(earlier, block, sorted, position, start, at)
  }

  proof all_are_written(block, sorted, at)
  block
}
