// The format of a directory block. Numbers are big-endian.
//
//   2 bytes        the number of entries, n
//   2 × (n + 1)    where each entry starts, and where the last one ends
//   the rest       the entries in order of key, and then zeros
//
// An entry is its directory's id (4 bytes), the size of its name (1 byte), the name, and then the
// records of its variants. A name with too many for one block is cut into several entries with the
// same key. Each but the last is full, which leaves no room for another entry in its block.

import ./disk { block_size }
import ./variant { DirectoryId, record_size }

pub const max_name_size = 255

const offset_size = 2
const name_start = 5

// What's left for entries and their offsets, after the count and the last offset.
const room = block_size - 2 * offset_size

pub type Block = [u8; block_size]

pub data EntryKey { directory: DirectoryId, name: [u8] }

pub EntryKey is Ordered

pub data Entry { key: EntryKey, records: [u8] }

// How much of a block's room the entry takes.
fn Entry.cost(self) -> Int { offset_size + name_start + @key.name.size + @records.size }

pub fn Entry.is_full(self) -> Bool { @cost() + record_size > room }

pub fn entry_count(block: [u8]) -> Size { block.load_be16(0) }

fn offset(block: [u8], position: Int) -> Int { block.load_be16(offset_size * (position + 1)) }

pub fn entry_at(block: [u8], position: Int) -> Entry {
  bytes = block[offset(block, position)..offset(block, position + 1)]
  name_end = name_start + Int(bytes[4])
  Entry {
    key: EntryKey { directory: bytes.load_be32(0), name: bytes[name_start..name_end] },
    records: bytes[name_end..],
  }
}

pub fn entries(block: [u8]) -> List<Entry> {
  List.filled_by(entry_count(block), position => entry_at(block, position))
}

// Returns the records that the block has for a key, which are empty if it has none.
pub fn find(block: [u8], key: EntryKey) -> [u8] {
  from block

  var low = 0, high: Int = entry_count(block)
  while high - low > 1 {
    middle = (low + high) / 2
    if key < entry_at(block, middle).key { high = middle } else { low = middle }
  }

  entry = entry_at(block, low)
  if entry.key == key { entry.records } else { block[..0] }
}

// Cuts a name's records into entries that each fit in a block.
pub fn cut_to_fit(key: EntryKey, records: [u8]) -> List<Entry> {
  records_per_block = (room - offset_size - name_start - key.name.size) / record_size
  records.chunks(records_per_block * record_size).map(piece => Entry { key, records: piece })
}

// Packs entries into as few blocks as their order allows.
pub fn pack(sorted: [Entry]) -> List<Block> {
  var bounds = List<Int>(), left = 0
  for position, entry in sorted {
    if entry.cost() > left {
      bounds.push(position)
      left = room
    }

    left -= entry.cost()
  }

  // The last two share their entries evenly. Otherwise a block that overflowed would stay full, and
  // every later name that was added to it would take a new block.
  if bounds.size >= 2 {
    start = bounds[bounds.size - 2]
    bounds[bounds.size - 1] = start + most_even_cut(sorted[start..])
  }

  bounds.push(sorted.size)
  List.filled_by(bounds.size - 1, i => to_block(sorted[bounds[i]..bounds[i + 1]]))
}

// Returns where to cut the entries in two so that the larger part is as small as it can be.
fn most_even_cut(sorted: [Entry]) -> Int {
  var before = 0, after = sorted.sum(entry => entry.cost()), cut = 0
  for entry in sorted {
    if before + entry.cost() >= after { break }
    before += entry.cost()
    after -= entry.cost()
    cut += 1
  }

  cut
}

fn to_block(sorted: [Entry]) -> Block {
  var block = [u8(0); block_size], at = offset_size * (sorted.size + 2)
  block.store_be16(0, u16(sorted.size))
  block.store_be16(offset_size, u16(at))
  for position, entry in sorted {
    name_end = at + name_start + entry.key.name.size
    block.store_be32(at, entry.key.directory)
    block[at + 4] = u8(entry.key.name.size)
    block[at + name_start..name_end].copy_from(entry.key.name)
    at = name_end + entry.records.size
    block[name_end..at].copy_from(entry.records)
    block.store_be16(offset_size * (position + 2), u16(at))
  }

  block
}

fn used_room(block: [u8]) -> Int { offset(block, entry_count(block)) - 2 * offset_size }

// Whether one more variant of this key would fit in the block.
pub fn has_room_for(block: [u8], key: EntryKey) -> Bool {
  name_cost = if find(block, key).is_empty() { Entry { key, records: [] }.cost() } else { 0 }
  used_room(block) + name_cost + record_size <= room
}

// Returns one block with the entries of two neighbors, if they fit.
pub fn merged(first: [u8], second: [u8]) -> Block? {
  if used_room(first) + used_room(second) > room { return none }
  to_block(entries(first) + entries(second))
}

// Whether a block from outside can be given to the other functions here.
pub fn is_well_formed(block: [u8]) -> Bool {
  require block.size == block_size
  claim never panics

  count = entry_count(block)
  first_start = offset_size * (count + 2)
  if count == 0 or first_start > block_size or offset(block, 0) != first_start { return false }
  for position in 0..count {
    (start, end) = (offset(block, position), offset(block, position + 1))
    if not start + name_start <= end <= block_size { return false }
    records_size = end - start - name_start - block[start + 4]
    if records_size <= 0 or records_size % record_size != 0 { return false }
  }

  true
}
