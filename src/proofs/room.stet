// How many blocks some entries need. A change is refused before it starts if the disk has no room,
// so the code has to know that ahead of packing them.

part of block

// The room that's used up, or skipped, by putting each entry in the last block if it fits there.
spec fn filled(entries: [Entry]) -> Int {
  claim result >= 0

  last = entries.last() else return 0
  used = filled(entries[..entries.size - 1])
  if used % room + last.cost() <= room {
    used + last.cost()
  } else {
    used - used % room + room + last.cost()
  }
}

pub spec fn blocks_needed(entries: [Entry]) -> Int {
  opaque

  claim result >= 0, entries.size > 0 or result == 0

  (filled(entries) + room - 1) / room
}

pub spec fn are_whole(entries: [Entry]) -> Bool {
  every entry in entries { entry.is_whole() }
}

// Whether one more variant of this key would fit beside these entries.
pub spec fn has_room(entries: [Entry], key: EntryKey) -> Bool {
  name_cost = if any entry in entries { entry.key == key } {
    0
  } else {
    offset_size + name_start + key.name.size
  }

  total_cost(entries) + name_cost + record_size <= room
}

// Whether one more variant of this key would start a new entry after these.
pub spec fn ends_before(entries: [Entry], key: EntryKey) -> Bool {
  entries.last() is some(last) and last.precedes(Entry { key, records: [] })
}

pub proof fn same_sizes_leave_same_room(before: [Entry], after: [Entry], key: EntryKey) {
  require before.size == after.size
  require every i, entry in after {
    entry.key == before[i].key and entry.records.size == before[i].records.size
  }

  claim has_room(after, key) == has_room(before, key)
  claim ends_before(after, key) == ends_before(before, key)
}

proof fn fills_at_most(first: [Entry], second: [Entry], count: Int) {
  require filled(first) <= count * room, total_cost(second) <= room
  claim filled(first + second) <= count * room + total_cost(second)

  if second.last() is some(last) {
    spec earlier = second[..second.size - 1]
    fills_at_most(first, earlier, count)
  }
}

proof fn one_more_block(first: [Entry], second: [Entry]) {
  require total_cost(second) <= room
  claim blocks_needed(first + second) <= blocks_needed(first) + 1

  fills_at_most(first, second, blocks_needed(first))
}

proof fn a_block_each(entries: [Entry]) {
  require are_whole(entries)
  claim blocks_needed(entries) <= entries.size

  if entries.last() is some(last) { a_block_each(entries[..entries.size - 1]) }
}

pub proof fn blocks_are_enough(blocks: [[u8]]) {
  require every bytes in blocks { is_block(bytes) }
  claim blocks_needed(entries_of_all(blocks)) <= blocks.size

  if blocks.last() is some(last) {
    spec earlier = blocks[..blocks.size - 1]
    blocks_are_enough(earlier)
    offsets_add_up(last, entries_of(last).size)
    one_more_block(entries_of_all(earlier), entries_of(last))
  }
}

// How a key's records are shared between the first entry and the rest.
proof fn first_entry_aside(entries: [Entry], key: EntryKey) {
  spec first = entries[0]
  spec rest = entries[1..]

  require entries.size > 0, are_sorted(entries)

  claim are_sorted(rest)
  claim records_for(entries, key).size
    == records_for(rest, key).size + if first.key == key { first.records.size } else { 0 }
  claim if key < first.key or (key == first.key and not first.is_full()) {
    records_for(rest, key).size == 0
  }
}

pub spec fn has_fewer_records(small: [Entry], large: [Entry]) -> Bool {
  every entry in small {
    records_for(small, entry.key).size <= records_for(large, entry.key).size
  }
}

// So part of a volume never takes more blocks than all of it.
pub proof fn fewer_records_need_fewer_blocks(small: [Entry], large: [Entry]) {
  require are_sorted(small), are_whole(small), are_sorted(large), are_whole(large)
  require has_fewer_records(small, large)
  claim blocks_needed(small) <= blocks_needed(large)

  fewer_records_fill_less([], small, [], large)
}

proof fn fewer_records_fill_less(
  small_done: [Entry],
  small: [Entry],
  large_done: [Entry],
  large: [Entry],
) {
  require are_sorted(small), are_whole(small), are_sorted(large), are_whole(large)
  require has_fewer_records(small, large), filled(small_done) <= filled(large_done)
  claim filled(small_done + small) <= filled(large_done + large)
  decreases large.size

  if small.size > 0 { first_entry_aside(small, small[0].key) }
  if large.first() is some(next) {
    if small.size > 0 { first_entry_aside(large, small[0].key) }
    if small.first() is some(own) and own.key == next.key {
      prove own.records.size <= next.records.size
      prove has_fewer_records(small[1..], large[1..]) by {
        prove every entry in small[1..] {
          records_for(small[1..], entry.key).size <= records_for(large[1..], entry.key).size
        } by {
          first_entry_aside(large, entry.key)
        }
      }

      fewer_records_fill_less(small_done + [own], small[1..], large_done + [next], large[1..])
    } else {
      fewer_records_fill_less(small_done, small, large_done + [next], large[1..])
    }
  }
}

// The entries of one name.
pub spec fn are_pieces(entries: [Entry], key: EntryKey) -> Bool {
  are_sorted(entries) and every entry in entries { entry.key == key and entry.is_whole() }
}

spec fn last_cost(pieces: [Entry]) -> Int {
  if pieces.last() is some(last) { last.cost() } else { 0 }
}

// Adding or removing a record only changes a name's last piece, or adds or removes one.
proof fn only_last_piece_changes(old_pieces: [Entry], pieces: [Entry], key: EntryKey) {
  spec growth = records_for(pieces, key).size - records_for(old_pieces, key).size

  require are_pieces(old_pieces, key),
    are_pieces(pieces, key),
    -record_size <= growth <= record_size

  claim if pieces.size == old_pieces.size {
    last_cost(pieces) == last_cost(old_pieces) + growth
  } else if pieces.size > old_pieces.size {
    pieces.size == old_pieces.size + 1
      and growth == record_size
      and last_cost(pieces) == offset_size + name_start + key.name.size + record_size
      and (old_pieces.size == 0 or last_cost(old_pieces) + record_size > room)
  } else {
    growth < 0
  }

  decreases pieces.size

  if pieces.size > 0 { first_entry_aside(pieces, key) }
  if old_pieces.size > 0 { first_entry_aside(old_pieces, key) }
  if pieces.size > 1 and old_pieces.size > 1 {
    only_last_piece_changes(old_pieces[1..], pieces[1..], key)
  }
}

// A name's new pieces take the place of its old ones, the last of which was in one block with
// `before` and `after`.
proof fn new_pieces_fit(
  before: [Entry],
  old_pieces: [Entry],
  pieces: [Entry],
  after: [Entry],
  key: EntryKey,
) {
  spec growth = records_for(pieces, key).size - records_for(old_pieces, key).size
  spec used = total_cost(before) + last_cost(old_pieces) + total_cost(after)
  spec name_cost = if old_pieces.size == 0 { offset_size + name_start + key.name.size } else { 0 }
  spec needed = blocks_needed(before + pieces + after)

  require are_pieces(old_pieces, key),
    are_pieces(pieces, key),
    -record_size <= growth <= record_size
  require are_whole(before),
    are_whole(after),
    used <= room,
    old_pieces.size <= 1 or before.size == 0

  claim needed <= max(old_pieces.size, 1) + 1
  claim if growth <= 0 or used + name_cost + record_size <= room {
    needed <= max(old_pieces.size, 1)
  }

  only_last_piece_changes(old_pieces, pieces, key)
  if pieces.last() is some(last) {
    spec earlier = pieces[..pieces.size - 1]
    if before.size == 0 {
      a_block_each(earlier)
      a_block_each(pieces)
      if last.cost() + total_cost(after) <= room { one_more_block(earlier, [last] + after) }
    } else {
      if total_cost(before + pieces + after) <= room {
        one_more_block([], before + pieces + after)
      } else if total_cost(before + pieces) <= room {
        one_more_block([], before + pieces)
      } else {
        one_more_block([], before)
        one_more_block(before, pieces + after)
      }
    }
  } else {
    one_more_block([], before + pieces + after)
  }
}

// Whether a name's blocks hold `full`, one to a block, and then `page`, and its own entries are
// those from `first` to `past`.
pub spec fn is_laid_out(full: [Entry], page: [u8], first: Int, past: Int, key: EntryKey) -> Bool {
  inner = full + entries_of(page)
  is_block(page)
    and are_sorted(inner)
    and are_pieces(full, key)
    and (full.size == 0 or entries_of(page)[0].key == key)
    and 0 <= first <= past <= inner.size
    and every i, entry in inner { (entry.key == key) == (first <= i < past) }
}

// Only the name's last piece shares a block with other names.
proof fn last_piece_is_in_page(full: [Entry], page: [u8], first: Int, past: Int, key: EntryKey) {
  spec own = entries_of(page)
  spec inner = full + own

  require is_laid_out(full, page, first, past, key)

  claim are_whole(inner), are_pieces(inner[first..past], key)
  claim records_for(inner, key).size == records_for(inner[first..past], key).size
  claim if full.size > 0 { first == 0 and past == full.size + 1 } else { past <= first + 1 }
  claim total_cost(own)
    == total_cost(inner[..first]) + last_cost(inner[first..past]) + total_cost(inner[past..])
  claim total_cost(own) <= room

  entries_are_whole(page)
  offsets_add_up(page, own.size)
  spec (before, old_pieces, after) = (inner[..first], inner[first..past], inner[past..])
  others_have_no_records(before, key)
  others_have_no_records(after, key)
  if full.size == 0 { prove past <= first + 1 }
}

// How many blocks a name's new pieces take, along with the other names of its blocks.
pub proof fn splice_fits(
  full: [Entry],
  page: [u8],
  first: Int,
  past: Int,
  pieces: [Entry],
  key: EntryKey,
) {
  spec own = entries_of(page)
  spec inner = full + own
  spec growth = records_for(pieces, key).size - records_for(inner, key).size
  spec needed = blocks_needed(inner[..first] + pieces + inner[past..])

  require is_laid_out(full, page, first, past, key)
  require are_pieces(pieces, key), -record_size <= growth <= record_size

  claim needed <= full.size + 2
  claim if growth <= 0 or has_room(own, key) { needed <= full.size + 1 }

  last_piece_is_in_page(full, page, first, past, key)
  new_pieces_fit(inner[..first], inner[first..past], pieces, inner[past..], key)
}

// The same, if a new entry would come after all of those, and fits in the block that's next.
pub proof fn spill_fits(
  full: [Entry],
  page: [u8],
  next: [Entry],
  first: Int,
  pieces: [Entry],
  key: EntryKey,
) {
  spec inner = full + entries_of(page)
  spec growth = records_for(pieces, key).size - records_for(inner, key).size

  require is_laid_out(full, page, first, inner.size, key), ends_before(entries_of(page), key)
  require are_pieces(pieces, key), -record_size <= growth <= record_size
  require has_room(next, key), every entry in next { entry.key != key }

  claim blocks_needed(inner[..first] + pieces + next) <= full.size + 2

  if growth <= 0 {
    splice_fits(full, page, first, inner.size, pieces, key)
  } else {
    spec old_pieces = inner[first..inner.size]
    last_piece_is_in_page(full, page, first, inner.size, key)
    only_last_piece_changes(old_pieces, pieces, key)
    spec (earlier, last) = (pieces[..old_pieces.size], pieces[old_pieces.size])
    if old_pieces.size == 0 {
      one_more_block([], entries_of(page))
    } else {
      entries_are_whole(page)
      a_block_each(earlier)
    }

    one_more_block(inner[..first] + earlier, [last] + next)
  }
}

proof fn full_entries_are_alone(blocks: [[u8]], count: Int) {
  spec entries = entries_of_all(blocks)

  require every bytes in blocks { is_block(bytes) }
  require 0 <= count <= blocks.size, count <= entries.size
  require every i in 0..count { entries[i].is_full() }

  claim entries_of_all(blocks[..count]) == entries[..count]

  if count > 0 {
    full_entries_are_alone(blocks, count - 1)
    spec own = entries_of(blocks[count - 1])
    entries_are_whole(blocks[count - 1])
    prove own[0] == entries[count - 1]
  }
}

// If a name that loses a variant keeps as many blocks, the last of them has room for that variant.
pub proof fn last_block_has_room(
  full: [Entry],
  page: [u8],
  first: Int,
  past: Int,
  pieces: [Entry],
  key: EntryKey,
  blocks: [[u8]],
) {
  spec inner = full + entries_of(page)
  spec growth = records_for(pieces, key).size - records_for(inner, key).size

  require is_laid_out(full, page, first, past, key)
  require are_pieces(pieces, key), -record_size <= growth < 0
  require blocks.size == full.size + 1, every bytes in blocks { is_block(bytes) }
  require entries_of_all(blocks) == inner[..first] + pieces + inner[past..]

  claim has_room(entries_of(blocks[full.size]), key)
  claim every entry in entries_of_all(blocks[..full.size]) { entry.key == key and entry.is_full() }

  spec (before, old_pieces, after) = (inner[..first], inner[first..past], inner[past..])
  last_piece_is_in_page(full, page, first, past, key)
  only_last_piece_changes(pieces, old_pieces, key)
  full_entries_are_alone(blocks, full.size)
  spec rest = pieces[full.size..]
  prove entries_of(blocks[full.size]) == before + rest + after
  if pieces.size == old_pieces.size {
    prove last_cost(pieces) + record_size <= last_cost(old_pieces)
    prove total_cost(rest) == last_cost(pieces)
  }
}
