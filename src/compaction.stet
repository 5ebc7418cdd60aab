// Compacts a catalog's disk.

part of catalog

// Closes the holes that freed files have left, and updates the records of the files that move.
pub fn Catalog.compact(edit self) {
  spec was = old self
  proved require @is_sound()
  claim never panics
  claim @is_sound(), @nodes() == was.nodes(), @disk.capacity() == was.disk.capacity()
  claim @disk.gap_size() == was.disk.free_bytes(), @disk.free_bytes() == was.disk.free_bytes()
  claim every key: EntryKey { @growth_for(key) == was.growth_for(key) }

  proof items.files_are_listed(@items(), @disk.file_area())
  distances = @disk.compact(@files())
  spec compacted = @disk
  for position in 0..@fences.size {
    invariant @is_indexed(), @fences == was.fences, @disk.has_files_of(compacted)
    invariant every i in 0..position {
      are_relocated(entries_of(was.pages()[i]), entries_of(@pages()[i]), distances)
    }

    invariant @pages()[position..] == was.pages()[position..]
    invariant are_relocated(
      entries_of_all(was.pages()[..position]),
      entries_of_all(@pages()[..position]),
      distances,
    )

    spec done = @pages()[..position]
    proof page_can_be_relocated(was.pages(), position, distances)
    bytes = relocated_block(@block_at(position), distances)
    proof relocations_join(
      entries_of_all(was.pages()[..position]),
      entries_of_all(done),
      entries_of(was.pages()[position]),
      entries_of(bytes),
      distances,
    )
    proof fence_is_first_key(@fences, @disk.blocks(), position)
    @rewrite_block(position, bytes)
    prove @pages()[..position + 1] == done + [bytes]
  }

  prove every key: EntryKey { @growth_for(key) == was.growth_for(key) } by {
    spec end = span_in(@fences, key).1
    relocating_keeps_room(was.pages(), @pages(), distances, end - 1, key)
    relocating_keeps_room(was.pages(), @pages(), distances, end, key)
  }

  proof relocating_keeps_order(was.all_entries(), @all_entries(), distances)
  proof model.moving_keeps_nodes(was.items(), distances, was.disk.file_area(), @disk.file_area())
}

fn relocated_block(view: View, distances: Map<u32, u32>) -> Block {
  proved require every entry in entries_of(view.bytes) {
    can_relocate(variants_in(entry.records), distances)
  }

  claim never panics
  claim is_block(result), are_relocated(entries_of(view.bytes), entries_of(result), distances)

  entries = view.entries()
  proof block.entries_are_whole(view.bytes)
  records = entries.map(entry => relocated(entry.records, distances))
  view.with_entries(List.filled_by(entries.size, i => Entry {
    key: entries[i].key,
    records: records[i],
  }))
}

fn relocated(records: [u8], distances: Map<u32, u32>) -> List<u8> {
  proved require can_relocate(variants_in(records), distances), records.size <= block_size
  claim never panics
  claim result.size == records.size / record_size * record_size
  claim variants_in(result) == variants_in(records).map(one => items.moved(one, distances))

  variant.encode(variant.decode(records).map(stored => {
    :file(extent) = stored.target else return stored
    distance = distances.get(extent.distance) else panic("every file was compacted")
    Variant { ..stored, target: :file(Extent { ..extent, distance }) }
  }))
}
