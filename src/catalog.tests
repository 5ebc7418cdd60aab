import random

fn screen(width: Int) -> Label { Label.parse("*@{width}x1") }

fn Catalog.reads_for(self, key: EntryKey) -> Int { @look_up(key, (_, reads) => reads) }

// The names are long so that blocks split and merge often.
test "a catalog agrees with a Map as it fills and empties" (seed: u64) {
  var rng = random.new(seed), catalog = Catalog.new(1 << 18)
  var model = Map<(DirectoryId, Text, Label), Target>()
  for step in 0..200 {
    number = rng.below(40)
    name = "{number}".pad_end(6 * number + 21, '.')
    key = EntryKey { directory: u32(rng.below(3)), name }
    label = screen(1 + rng.below(3))
    gap_size = catalog.disk.gap_size() - catalog.bytes_to_add(key, spare: catalog.disk.gap_size())
    catalog.set(key, label, :directory(u32(step)))
    expect catalog.disk.gap_size() >= gap_size
    model[(key.directory, name, label)] = :directory(u32(step))
  }

  var listed = List<(DirectoryId, Text, Label)>()
  for directory in 0..3 {
    for named in catalog.names(u32(directory)) {
      name = named.key.name.utf8_lossy()
      for found in named.variants { listed.push((u32(directory), name, found.label)) }
    }
  }

  expect listed == model.keys().sorted()
  rng.shuffle(edit listed)
  for (directory, name, label) in listed {
    key = EntryKey { directory, name }
    expect catalog.reads_for(key) == 1
    expect catalog.get(key, label) == model.get((directory, name, label))
    catalog.set(key, label, none)
    expect catalog.get(key, label) is none
  }

  expect catalog.disk.block_count == 0
}

test "a name takes more reads only while it overflows a block, and its neighbors never do" {
  var catalog = Catalog.new(1 << 16)
  crowded = EntryKey { directory: 0, name: "m" }
  neighbors = ["a", "z"].map(name => EntryKey { directory: 0, name })
  for key in neighbors { catalog.set(key, screen(1), :directory(1)) }
  for count in 1..=420 {
    catalog.set(crowded, screen(count), :directory(u32(count)))
    expect catalog.reads_for(crowded) == count.ceil_div(204)
    expect neighbors.all(key => catalog.reads_for(key) == 1)
  }

  expect catalog.names(0).map(named => named.variants.size) == [1, 420, 1]
  for count in 1..420 {
    expect catalog.get(crowded, screen(count)) == :directory(u32(count))
    catalog.set(crowded, screen(count), none)
    expect catalog.reads_for(crowded) == (420 - count).ceil_div(204)
  }

  expect catalog.disk.block_count == 1
}
