// A call on one path mustn't go through the whole directory or volume. One that did would take
// minutes here, and run into the time limit.

import variantfs { Context, Error, Volume }

test "every call on one path stays quick in a large directory, even when it's refused" {
  var volume = Volume.new(1 << 23)
  for directory in ["large", "small"] { volume.add_directory(directory) }
  for number in 0..100_000 { volume.add_file("large/{number}", "x") }

  anyone = Context.new([])
  too_much = List.filled(volume.capacity(), u8(1))
  for _ in 0..10_000 {
    expect volume.open(anyone, "large").kind == :directory
    expect volume.read(anyone, "large/7") == "x"
    expect volume.read(anyone, "large") fails Error { reason: :is_a_directory, .. }
    expect volume.read(anyone, "large/new") fails Error { reason: :missing, .. }
    expect volume.list(anyone, "small").is_empty() and volume.list_variants("small").is_empty()
    expect volume.add_directory("large") fails Error { reason: :tie, .. }
    expect volume.add_file("large/new", too_much) fails Error { reason: :full, .. }
    expect volume.replace_file("large/7", too_much) fails Error { reason: :full, .. }
    expect volume.replace_file("large", "") fails Error { reason: :is_a_directory, .. }
    expect volume.remove("large") fails Error { reason: :not_empty, .. }
    volume.add_directory("large/new")
    volume.add_file("large/new/file", "x")
    volume.replace_file("large/new/file", "xx")
    volume.remove("large/new/file")
    volume.remove("large/new")
  }
}

test "a large directory can be emptied by a caller who tries to remove it after each file" {
  var volume = Volume.new(1 << 23)
  volume.add_directory("old")
  for number in 0..100_000 { volume.add_file("old/{number}", "") }
  for number in 0..100_000 {
    expect volume.remove("old") fails Error { reason: :not_empty, .. }
    volume.remove("old/{number}")
  }

  expect volume.remove("old") succeeds
}
