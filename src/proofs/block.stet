// What a block's bytes mean, and the lemmas about that.

part of block

spec fn number_at(bytes: [u8], at: Int) -> Int {
  if 0 <= at <= bytes.size - 2 { Int(bytes[at]) * 256 + bytes[at + 1] } else { 0 }
}

spec fn start_of(bytes: [u8], position: Int) -> Int {
  number_at(bytes, offset_size * (position + 1))
}

spec fn has_entry_at(bytes: [u8], position: Int) -> Bool {
  (start, end) = (start_of(bytes, position), start_of(bytes, position + 1))
  if not start + name_start <= end <= bytes.size { return false }
  records_size = end - start - name_start - bytes[start + 4]
  records_size > 0 and records_size % record_size == 0
}

pub spec fn is_block(bytes: [u8]) -> Bool {
  opaque

  claim if result { bytes.size == block_size and number_at(bytes, 0) > 0 }

  count = number_at(bytes, 0)
  bytes.size == block_size
    and count > 0
    and start_of(bytes, 0) == offset_size * (count + 2) <= block_size
    and (every position in 0..count { has_entry_at(bytes, position) })
    and every at in start_of(bytes, count)..block_size { bytes[at] == 0 }
}

spec fn entry_in(bytes: [u8], position: Int) -> Entry {
  if bytes.size != block_size or not has_entry_at(bytes, position) {
    return Entry { key: EntryKey { directory: 0, name: [] }, records: [] }
  }

  start = start_of(bytes, position)
  name_end = start + name_start + bytes[start + 4]
  Entry {
    key: EntryKey { directory: bytes.load_be32(start), name: bytes[start + name_start..name_end] },
    records: bytes[name_end..start_of(bytes, position + 1)],
  }
}

pub spec fn entries_of(bytes: [u8]) -> [Entry] {
  opaque

  claim result.size == number_at(bytes, 0)

  range_list(0, number_at(bytes, 0)).map(position => entry_in(bytes, position))
}

pub spec fn entries_of_all(blocks: [[u8]]) -> [Entry] {
  blocks.flat_map(bytes => entries_of(bytes))
}

spec fn total_cost(entries: [Entry]) -> Int { entries.sum(entry => entry.cost()) }

spec fn fills_a_block(entries: [Entry], start: Int, end: Int) -> Bool {
  0 <= start < end <= entries.size and total_cost(entries[start..end]) <= room
}

spec fn fills_two_blocks(entries: [Entry], cut: Int) -> Bool {
  0 < cut < entries.size
    and total_cost(entries[..cut]) <= room
    and total_cost(entries[cut..]) <= room
}

proof fn costs_add_up(entries: [Entry]) {
  claim total_cost(entries) >= (offset_size + name_start) * entries.size
  claim every i in 0..=entries.size {
    total_cost(entries[..i]) + total_cost(entries[i..]) == total_cost(entries)
      and total_cost(entries[..i]) >= (offset_size + name_start) * i
      and total_cost(entries[i..]) >= (offset_size + name_start) * (entries.size - i)
  }
}

proof fn offsets_add_up(bytes: [u8], count: Int) {
  spec entries = entries_of(bytes)

  require is_block(bytes), 0 <= count <= entries.size

  claim start_of(bytes, count)
    == offset_size * (entries.size + 2 - count) + total_cost(entries[..count])
  claim start_of(bytes, count) <= block_size

  if count > 0 { offsets_add_up(bytes, count - 1) }
}

// A block has only whole entries, and one that's full has no neighbors there.
pub proof fn entries_are_whole(bytes: [u8]) {
  spec entries = entries_of(bytes)

  require is_block(bytes)

  claim every entry in entries {
    entry.is_whole() and (entries.size == 1 or not entry.is_full())
  }

  offsets_add_up(bytes, entries.size)

  prove every i in 0..entries.size {
    entries[i].cost() + record_size * (entries.size - 1) <= room
  } by {
    each_takes_room(entries[..i])
    each_takes_room(entries[i + 1..])
  }
}

proof fn each_takes_room(entries: [Entry]) {
  require every entry in entries { entry.cost() > record_size }
  claim total_cost(entries) >= record_size * entries.size
}

pub proof fn others_have_no_records(entries: [Entry], key: EntryKey) {
  require every entry in entries { entry.key != key }
  claim records_for(entries, key).size == 0
}

proof fn only_one_can_match(bytes: [u8], key: EntryKey, at: Int) {
  spec entries = entries_of(bytes)

  require is_block(bytes), are_sorted(entries), 0 <= at < entries.size
  require at == 0 or not key < entries[at].key
  require at + 1 == entries.size or key < entries[at + 1].key

  claim records_for(entries, key) == if entries[at].key == key { entries[at].records } else { [] }

  others_have_no_records(entries[..at], key)
  others_have_no_records(entries[at + 1..], key)
}

// The state of `to_block` once it has written this many entries, which end at `end`.
spec fn has_written(bytes: [u8], entries: [Entry], done: Int, end: Int) -> Bool {
  first = offset_size * (entries.size + 2)
  bytes.size == block_size
    and 0 <= done <= entries.size
    and number_at(bytes, 0) == entries.size
    and start_of(bytes, 0) == first
    and start_of(bytes, done) == end
    and first <= end <= block_size
    and (every at in end..block_size { bytes[at] == 0 })
    and every i in 0..done {
      first <= start_of(bytes, i)
        and start_of(bytes, i + 1) <= end
        and is_spelled_at(bytes, entries[i], start_of(bytes, i), start_of(bytes, i + 1))
    }
}

spec fn is_spelled_at(bytes: [u8], entry: Entry, start: Int, end: Int) -> Bool {
  name_end = start + name_start + entry.key.name.size
  bytes.size == block_size
    and 0 <= start
    and end == name_end + entry.records.size <= bytes.size
    and bytes.load_be32(start) == entry.key.directory
    and bytes[start + 4] == entry.key.name.size
    and bytes[start + name_start..name_end] == entry.key.name
    and bytes[name_end..end] == entry.records
}

proof fn one_more_is_written(
  before: [u8],
  after: [u8],
  entries: [Entry],
  done: Int,
  start: Int,
  end: Int,
) {
  spec first = offset_size * (entries.size + 2)

  require has_written(before, entries, done, start), done < entries.size
  require is_spelled_at(after, entries[done], start, end), start_of(after, done + 1) == end
  require after[..offset_size * (done + 2)] == before[..offset_size * (done + 2)]
  require after[first..start] == before[first..start], after[end..] == before[end..]

  claim has_written(after, entries, done + 1, end)
}

proof fn all_are_written(bytes: [u8], entries: [Entry], end: Int) {
  require has_written(bytes, entries, entries.size, end), entries.size > 0
  require every entry in entries { entry.is_whole() }
  claim is_block(bytes), entries_of(bytes) == entries
}
