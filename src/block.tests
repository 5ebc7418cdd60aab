const filler = [u8(9); 1000 * record_size]

fn entry(directory: Int, name: Str, variants: Int) -> Entry {
  Entry {
    key: EntryKey { directory: u32(directory), name },
    records: filler[..variants * record_size],
  }
}

test "the format, worked by hand" {
  block = pack([entry(3, "ab", 1)])[0]
  expect block[..14] == [0, 1, 0, 6, 0, 33, 0, 0, 0, 3, 2, 'a', 'b', 9]
  expect block[32] == 9 and block[33..].all(byte => byte == 0)
}

test "a key is found only in its own directory, by its whole name" {
  block = pack([entry(0, "b", 1), entry(0, "bb", 2), entry(1, "b", 3)])[0]
  for (directory, name, variants) in [
    (0, "a", 0),
    (0, "b", 1),
    (0, "ba", 0),
    (0, "bb", 2),
    (1, "b", 3),
    (2, "b", 0),
  ] {
    wanted = entry(directory, name, variants)
    expect (try View.checked(block)).find(wanted.key) == wanted.records
  }
}

type VariantCount = Int where 1 <= it <= 204

test "packing keeps every entry, in order" (counts: List<VariantCount>) {
  sorted = List.filled_by(counts.size, i => entry(i, "name", counts[i]))
  blocks = pack(sorted)
  var unpacked = List<Entry>()
  for block in blocks { unpacked.append((try View.checked(block)).entries()) }
  expect unpacked == sorted
}

test "a block that overflows is split in half" {
  sorted = List.filled_by(147, i => entry(i, "a", 1))
  expect pack(sorted[..146]).size == 1
  expect pack(sorted).map(block => View.trusted(block).entry_count()) == [73, 74]
}

test "a block holds 191 variants of the longest name" {
  name = "n".repeat(max_name_size)
  whole = entry(0, name, 400)
  pieces = cut_to_fit(whole.key, whole.records)
  expect pieces.map(piece => piece.records.size / record_size) == [191, 191, 18]
  expect pack(pieces).size == 3
}

expect View.checked([0, 0, 'S', 0, 0x95, 0]) is none
