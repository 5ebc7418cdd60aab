// Why each file has the same contents on the new disk.

part of transfer

spec fn has_same_labels(was: Named, named: Named) -> Bool {
  named.key == was.key
    and named.variants.size == was.variants.size
    and every i, one in named.variants { one.label == was.variants[i].label }
}

pub spec fn have_same_labels(were: [Named], names: [Named]) -> Bool {
  names.size == were.size and every i, named in names { has_same_labels(were[i], named) }
}

// Whether only files were stored, with no holes between them.
pub spec fn is_filling(before: Disk, after: Disk) -> Bool {
  after.has_blocks_of(before) and after.live_size() == after.contents_size
}

// Whether the received items are the sent ones with the same contents, which fill the new area.
pub spec fn is_transfer(sent: [Item], source: [u8], received: [Item], area: [u8]) -> Bool {
  opaque

  claim if result { area.size == size_of_files(sent) }

  nodes_of(received, area) == nodes_of(sent, source)
    and files_are_apart(received, area)
    and size_of_files(received) == area.size
    and size_of_files(sent) == area.size
}

proof fn one_more_is_transferred(
  sent: [Item],
  received: [Item],
  old_one: Item,
  new_one: Item,
  source: [u8],
  before: [u8],
  after: [u8],
) {
  require is_transfer(sent, source, received, before)
  require model.node_of(new_one, after) == model.node_of(old_one, source)
  require if new_one.variant.target is :file(extent) {
    extent.is_in(after)
      and after.size == before.size + extent.size
      and extent.size == items.size_of(old_one.variant.target)
      and disk.keeps_others(before, after, extent)
      and every other: disk.Extent {
        if other.is_in(before) { other.is_apart_from(extent) }
      }
  } else {
    after == before
  }

  claim is_transfer(sent + [old_one], source, received + [new_one], after)
}

proof fn start_is_smaller(all: [Item], start: [Item], rest: [Item]) {
  require all == start + rest
  claim 0 <= size_of_files(start) <= size_of_files(all)
}
