// Where each change puts a file's bytes. The first file that's added is at the end of an image.

import variantfs { Error, TooSmall, Volume }
import ./samples { full_volume }

// Mounting checks that all the free space is zeros.
fn expect_layout(volume: Volume, ending: Str, free_bytes: Int) {
  image = volume.to_image()
  expect image.ends_with(ending) and volume.free_bytes() == free_bytes
  expect Volume.mount(image) succeeds
}

test "files are stored from the end of the volume" { expect_layout(full_volume(), "cccbbbaaa", 0) }

test "a file goes back where it lay, however it's spelled, even after a refused resize" {
  var volume = full_volume()
  volume.remove("b")
  expect volume.resize(100) fails TooSmall { .. }
  volume.add_file("/b;*", "XXX")
  expect_layout(volume, "cccXXXaaa", 0)
}

test "a removal is forgotten after a resize, even to the same size" {
  var volume = full_volume()
  volume.remove("b")
  volume.resize(8201)
  volume.add_file("b", "XXX")
  expect_layout(volume, "XXXcccaaa", 0)
}

test "another variant of a removed file's name doesn't go where it lay" {
  var volume = full_volume()
  volume.remove("b")
  volume.add_file("b;fr", "XXX")
  expect_layout(volume, "XXXcccaaa", 0)
}

test "only the last removal is remembered, and only until the next add" {
  var volume = full_volume()
  for name in ["a", "b"] { volume.remove(name) }
  (order, ending) = each((["b", "a"], "YYYcccXXX"), (["a", "b"], "XXXYYYccc"))
  for name in order {
    volume.add_file(name, if name == "b" { "XXX" } else { "YYY" })
  }

  expect_layout(volume, ending, 0)
}

test "a file that's added back empty leaves a hole, and can grow again" {
  var volume = full_volume()
  volume.remove("b")
  volume.add_file("b", "")
  expect_layout(volume, "ccc\0\0\0aaa", 3)
  volume.replace_file("b", "XXX")
  expect_layout(volume, "XXXcccaaa", 0)
}

test "a file that's emptied leaves the same hole" {
  var volume = full_volume()
  volume.replace_file("b", "")
  expect_layout(volume, "ccc\0\0\0aaa", 3)
}

test "a removed file can come back as a directory, and then as a file that fits" {
  var volume = full_volume()
  volume.remove("b")
  volume.add_directory("b")
  expect_layout(volume, "ccc\0\0\0aaa", 3)
  volume.remove("b")
  expect volume.add_file("b", "XXXX") fails Error { reason: :full, .. }
  volume.add_file("b", "XXX")
  expect_layout(volume, "XXXcccaaa", 0)
}
