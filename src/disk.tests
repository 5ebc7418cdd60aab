test "blocks and files share the gap" {
  var disk = Disk.new(header_size + block_size + 5)
  expect disk.add_block() == 0
  disk.write_block(0, [u8(7); block_size])
  extent = disk.store("hello")
  expect disk.free_bytes() == 0
  expect disk.contents(extent) == "hello" and disk.block(0).all(byte => byte == 7)
}

test "the last block takes a removed one's place" {
  var disk = Disk.new(header_size + 3 * block_size)
  for number in 0..3 {
    expect disk.add_block() == number
    disk.write_block(number, [u8(number + 1); block_size])
  }

  disk.swap_remove_block(0)
  expect disk.block(0)[0] == 3 and disk.block(1)[0] == 2
  expect disk.gap_size() == block_size and disk.bytes.last_items(block_size).all(byte => byte == 0)
}

test "compacting returns holes to the gap, and leaves no stale bytes" {
  var disk = Disk.new(header_size + 11)
  files = ["one", "", "two", "three"].map(text => disk.store(text))
  disk.free(files[2])
  expect disk.gap_size() == 0 and disk.free_bytes() == 3

  distances = disk.compact([files[3], files[0], files[1]])
  expect disk.gap_size() == 3 and disk.free_bytes() == 3
  expect disk.bytes[header_size..] == "\0\0\0threeone"
  expect distances.get(files[3].distance) == 8
}

test "a file can be stored in a hole or over another, and leaves zeros after it" {
  var disk = Disk.new(header_size + 9)
  files = ["aaa", "bbb", "ccc"].map(text => disk.store(text))
  (contents, is_freed) = (each("", "X", "XXX"), each(false, true))
  if is_freed { disk.free(files[1]) }
  extent = disk.store(contents, if is_freed { :hole(files[1]) } else { :over(files[1]) })
  expect disk.contents(extent) == contents and (extent.distance == 0) == contents.is_empty()
  expect disk.bytes[header_size..] == "ccc{contents.pad_end(3, '\0')}aaa"
  expect disk.gap_size() == 0 and disk.free_bytes() == 3 - contents.size
}
