// The format of a directory block. Numbers are big-endian.
//
//   2 bytes        the number of entries, n
//   2 × (n + 1)    where each entry starts, and where the last one ends
//   the rest       the entries in order of key, and then zeros
//
// An entry is its directory's id (4 bytes), the size of its name (1 byte), the name, and then the
// records of its variants. A name with too many for one block is cut into several entries with the
// same key. Each but the last is full, which leaves no room for another entry in its block.

import ./disk { block_size }
import ./variant { DirectoryId, record_size }

pub const max_name_size = 255

const offset_size = 2
const name_start = 5

// What's left for entries and their offsets, after the count and the last offset.
const room = block_size - 2 * offset_size

pub type Block = [u8; block_size]

pub data EntryKey { directory: DirectoryId, name: [u8] }

pub EntryKey is Ordered

pub data Entry { key: EntryKey, records: [u8] }

// How much of a block's room the entry takes.
fn Entry.cost(self) -> Int { offset_size + name_start + @key.name.size + @records.size }

pub fn Entry.is_full(self) -> Bool { @cost() + record_size > room }

// A block that's well formed. Its methods rely on that, so that a lookup needn't check it again.
pub type View { bytes: [u8] }

// Returns none unless these bytes from outside are a block.
pub fn View.checked(bytes: [u8]) -> View? {
  claim never panics

  if bytes.size != block_size { return none }
  view = View { bytes }
  count = view.entry_count()
  first_start = offset_size * (count + 2)
  if count == 0 or first_start > block_size or view.offset(0) != first_start { return none }
  for position in 0..count {
    (start, end) = (view.offset(position), view.offset(position + 1))
    if not start + name_start <= end <= block_size { return none }
    records_size = end - start - name_start - bytes[start + 4]
    if records_size <= 0 or records_size % record_size != 0 { return none }
  }

  view
}

// This is only for bytes that `pack` or `merged` made, or that `checked` has accepted.
pub fn View.trusted(bytes: [u8]) -> View { View { bytes } }

fn View.entry_count(self) -> Size { @bytes.load_be16(0) }
fn View.offset(self, position: Int) -> Int { @bytes.load_be16(offset_size * (position + 1)) }
fn View.used_room(self) -> Int { @offset(@entry_count()) - 2 * offset_size }

pub fn View.entry_at(self, position: Int) -> Entry {
  entry = @bytes[@offset(position)..@offset(position + 1)]
  name_end = name_start + Int(entry[4])
  Entry {
    key: EntryKey { directory: entry.load_be32(0), name: entry[name_start..name_end] },
    records: entry[name_end..],
  }
}

pub fn View.entries(self) -> List<Entry> {
  List.filled_by(@entry_count(), position => @entry_at(position))
}

// Returns the records that the block has for a key, which are empty if it has none.
pub fn View.find(self, key: EntryKey) -> [u8] {
  from self

  var low = 0, high: Int = @entry_count()
  while high - low > 1 {
    middle = (low + high) / 2
    if key < @entry_at(middle).key { high = middle } else { low = middle }
  }

  entry = @entry_at(low)
  if entry.key == key { entry.records } else { [] }
}

// Whether one more variant of this key would fit in the block.
pub fn View.has_room_for(self, key: EntryKey) -> Bool {
  name_cost = if @find(key).is_empty() { Entry { key, records: [] }.cost() } else { 0 }
  @used_room() + name_cost + record_size <= room
}

// Returns one block with the entries of two neighbors, if they fit.
pub fn merged(first: View, second: View) -> Block? {
  if first.used_room() + second.used_room() > room { return none }
  to_block(first.entries() + second.entries())
}

// Cuts a name's records into entries that each fit in a block.
pub fn cut_to_fit(key: EntryKey, records: [u8]) -> List<Entry> {
  records_per_block = (room - offset_size - name_start - key.name.size) / record_size
  records.chunks(records_per_block * record_size).map(piece => Entry { key, records: piece })
}

// Packs entries into as few blocks as their order allows.
pub fn pack(sorted: [Entry]) -> List<Block> {
  var bounds = List<Int>(), left = 0
  for position, entry in sorted {
    if entry.cost() > left {
      bounds.push(position)
      left = room
    }

    left -= entry.cost()
  }

  // The last two share their entries evenly. Otherwise a block that overflowed would stay full, and
  // every later name that was added to it would take a new block.
  if bounds.size >= 2 {
    start = bounds[bounds.size - 2]
    bounds[bounds.size - 1] = start + most_even_cut(sorted[start..])
  }

  bounds.push(sorted.size)
  List.filled_by(bounds.size - 1, i => to_block(sorted[bounds[i]..bounds[i + 1]]))
}

// Returns where to cut the entries in two so that the larger part is as small as it can be.
fn most_even_cut(sorted: [Entry]) -> Int {
  var before = 0, after = sorted.sum(entry => entry.cost()), cut = 0
  for entry in sorted {
    if before + entry.cost() >= after { break }
    before += entry.cost()
    after -= entry.cost()
    cut += 1
  }

  cut
}

fn to_block(sorted: [Entry]) -> Block {
  var block = [u8(0); block_size], at = offset_size * (sorted.size + 2)
  block.store_be16(0, u16(sorted.size))
  block.store_be16(offset_size, u16(at))
  for position, entry in sorted {
    name_end = at + name_start + entry.key.name.size
    block.store_be32(at, entry.key.directory)
    block[at + 4] = u8(entry.key.name.size)
    block[at + name_start..name_end].copy_from(entry.key.name)
    at = name_end + entry.records.size
    block[name_end..at].copy_from(entry.records)
    block.store_be16(offset_size * (position + 2), u16(at))
  }

  block
}
