// Changes one variant in a catalog, and splits and merges its blocks.

part of catalog

// The least of the gap that `set` needs in order to give this key another variant. It's what
// `bytes_to_add` answers when no block can be spared.
pub spec fn Catalog.growth_for(self, key: EntryKey) -> Int {
  end = span_in(@fences, key).1
  if has_room_at(@pages(), end - 1, key) or spills_at(@pages(), end, key) { 0 } else { block_size }
}

spec fn has_room_at(pages: [[u8]], position: Int, key: EntryKey) -> Bool {
  pages.get(position) is some(page) and block.has_room(entries_of(page), key)
}

spec fn spills_at(pages: [[u8]], position: Int, key: EntryKey) -> Bool {
  0 < position < pages.size
    and block.ends_before(entries_of(pages[position - 1]), key)
    and not has_room_at(pages, position - 1, key)
    and has_room_at(pages, position, key)
}

// Returns the bytes of directory blocks that another variant of this name takes, if `spare` bytes
// are there for them. It takes none if it fits in the name's last block, or spills into the next.
// Otherwise a block is split, which takes a new one. The answer is more than `spare` only if
// there's no way to add the variant.
pub fn Catalog.bytes_to_add(self, key: EntryKey, spare: Int) -> Size {
  spec fits = has_room_at(@pages(), span_in(@fences, key).1 - 1, key)
  proved require @is_sorted()
  claim result == if spare < block_size or fits { @growth_for(key) } else { block_size }

  (start, end) = @span(key)
  if start < end and @block_at(end - 1).has_room_for(key) { return 0 }
  if @spills(key, spare) { 0 } else { block_size }
}

// Whether another variant of this name goes at the start of the next block, because its own is full
// and there aren't the spare bytes to split that. It has to sort after all of its own block, and
// fit in the next. That's where the room is once a block's first entry has been removed.
fn Catalog.spills(self, key: EntryKey, spare: Int) -> Bool {
  proved require @is_sorted()
  claim result == (spare < block_size and spills_at(@pages(), span_in(@fences, key).1, key))

  if spare >= block_size { return false }
  (_, end) = @span(key)
  if not 0 < end < @fences.size { return false }
  proof page_is_sorted(@pages(), end)
  last = @block_at(end - 1)
  last.ends_before(key) and not last.has_room_for(key) and @block_at(end).has_room_for(key)
}

// Adds or replaces a variant, or removes it if there's no target. A file's contents are stored
// first, so all of the gap is spare.
pub fn Catalog.set(edit self, key: EntryKey, label: Label, target: Target?) {
  spec was = old self
  spec is_new = target is not none and items.has_target(was.items(), key, label, none)
  proved require @is_valid(), key.name.size <= block.max_name_size
  proved require if is_new { @growth_for(key) <= @disk.gap_size() }
  claim is_new or @disk.block_count <= was.disk.block_count
  claim @is_valid(), @disk.has_files_of(was.disk)
  claim items.is_update(was.items(), @items(), key, label, target)

  // A removal frees a block, or else leaves room for the variant in those that there are.
  claim if target is none and not items.has_target(was.items(), key, label, none) {
    @disk.block_count < was.disk.block_count or @growth_for(key) == 0
  }

  proof records_are_the_items(self, key)
  records = @look_up(key, (old_records, _) => variant.set(old_records, label, target))
  (start, span_end) = @span(key)

  // To spill, the next block is packed along with the name's own.
  is_spilling = target is not none and @spills(key, spare: @disk.gap_size())
  end = if is_spilling { span_end + 1 } else { span_end }
  entries = @entries_in(start, end)
  first = entries.partition_point(entry => entry.key < key)
  past = entries.partition_point(entry => entry.key <= key)
  pieces = block.cut_to_fit(key, records)
  proof splicing_updates(was.pages(), key, label, target, start, end, first, past, pieces)
  proof if is_spilling {
    spill_needs_no_room(self, key, start, span_end, first, past, pieces)
  } else {
    splice_needs_room(self, key, start, end, first, past, pieces)
  }

  spec updated = spliced(was.pages(), start, end, first, past, pieces)
  spec new_pieces = pieces
  blocks = block.pack(entries[..first] + pieces + entries[past..])
  @replace_blocks(start, end, blocks)
  prove @all_entries() == updated
  spec has_shrunk = target is none and records.size < records_for(was.all_entries(), key).size
  proof if has_shrunk and blocks.size == end - start {
    removal_leaves_room(was, self, key, start, end, first, past, new_pieces)
  }

  // Merging at both ends keeps the blocks more than half full on average.
  @merge_with_previous(start + blocks.size)
  @merge_with_previous(start)
}

fn Catalog.replace_blocks(edit self, start: Int, end: Int, blocks: [Block]) {
  spec was = old self
  proved require @is_indexed(), 0 <= start <= end <= @fences.size
  proved require start + blocks.size >= end or are_sorted(@all_entries())
  proved require every bytes in blocks { is_block(bytes) }
  proved require (blocks.size - (end - start)) * block_size <= @disk.gap_size()
  claim @is_indexed(), @disk.has_files_of(was.disk)
  claim @pages() == was.pages()[..start] + blocks + was.pages()[end..]

  kept_end = min(end, start + blocks.size)
  proof if kept_end < end { fences_follow_entries(@fences, @disk.blocks()) }
  for position in reverse kept_end..end {
    invariant @pages() == was.pages()[..position] + was.pages()[end..]

    @remove_block(position)
  }

  for i, bytes in blocks {
    invariant @pages()
      == was.pages()[..start]
        + blocks[..i]
        + was.pages()[min(start + i, kept_end)..kept_end]
        + was.pages()[end..]

    if start + i < end { @rewrite_block(start + i, bytes) } else { @insert_block(start + i, bytes) }
  }
}

fn Catalog.rewrite_block(edit self, position: Int, bytes: [u8]) {
  spec was = old self
  proved require @is_indexed(), 0 <= position < @fences.size, is_block(bytes)
  claim @is_indexed(), @disk.has_files_of(was.disk)
  claim @pages() == was.pages().with_item_at(position, bytes)
  claim if entries_of(bytes)[0].key == was.fences[position].key() { @fences == was.fences }

  number = @fences[position].number
  @fences[position] = Fence.new(View.trusted(bytes), number)
  @disk.write_block(number, bytes)
}

fn Catalog.insert_block(edit self, position: Int, bytes: [u8]) {
  spec was = old self
  proved require @is_indexed(), 0 <= position <= @fences.size, is_block(bytes)
  proved require block_size <= @disk.gap_size()
  claim @is_indexed(), @disk.has_files_of(was.disk)
  claim @pages() == was.pages()[..position] + [bytes] + was.pages()[position..]

  number = @disk.add_block()
  @fences.insert(position, Fence.new(View.trusted(bytes), number))
  @disk.write_block(number, bytes)
}

fn Catalog.merge_with_previous(edit self, position: Int) {
  spec was = old self
  proved require @is_sorted()
  claim @disk.block_count < was.disk.block_count or identical(self, was)
  claim @is_indexed(), @all_entries() == was.all_entries(), @disk.has_files_of(was.disk)

  if not 0 < position < @fences.size { return }
  merged = block.merged(@block_at(position - 1), @block_at(position)) else return
  @replace_blocks(position - 1, position + 1, [merged])
}

fn Catalog.remove_block(edit self, position: Int) {
  spec was = old self
  proved require @is_indexed(), fences_rise(@fences), 0 <= position < @fences.size
  claim @is_indexed(), fences_rise(@fences), @disk.has_files_of(was.disk)
  claim @pages() == was.pages().without(position)

  freed = @fences.remove(position).number
  @disk.swap_remove_block(freed)
  moved = @disk.block_count
  if moved != freed {
    (start, end) = span_in(@fences, View.trusted(@disk.block(freed)).entry_at(0).key)
    for at in start..end {
      if @fences[at].number == moved { @fences[at].number = freed }
    }
  }

  proof removal_keeps_index(was.fences, was.disk.blocks(), position, @fences, @disk.blocks())
}
