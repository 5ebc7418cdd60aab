import variantfs { Context, Error, TooSmall, Volume }
import ./samples { full_volume, terminal_volume }

test "a trimmed volume takes new files once it's resized" {
  french = Context.parse("fr")
  var volume = terminal_volume().trimmed([french])
  expect volume.add_file("tip;fr", "Pourboire ?") fails Error { reason: :full, .. }
  volume.resize(volume.capacity() + 11)
  volume.add_file("tip;fr", "Pourboire ?")
  expect volume.read(french, "tip") == "Pourboire ?" and volume.read(french, "pin") == "pin;fr"
}

test "a volume shrinks by exactly its free bytes, holes included" {
  var volume = terminal_volume()
  volume.remove("pin")
  needed = volume.capacity() - volume.free_bytes()
  expect volume.resize(needed - 1) fails TooSmall { .. }
  volume.resize(needed)
  expect volume.free_bytes() == 0 and volume.read(Context.parse("fr"), "pin") == "pin;fr"
}

test "a size that's too small is refused, even if no volume could have it" {
  var volume = Volume.new(1 << 20)
  volume.add_file("pin", "1234")
  image = volume.to_image()
  size = try each("8195", "4096", "4095", "0", "-1", "{Int.min_value()}").to_int()
  expect volume.resize(size) fails TooSmall { needed: 8196 }
  expect volume.capacity() == 1 << 20 and volume.to_image() == image
  expect volume.resize(8196) succeeds
}

test "an empty volume needs its header" {
  var volume = Volume.new(1 << 20)
  expect volume.resize(try "4095".to_int()) fails TooSmall { needed: 4096 }
}

test "a refused resize prints the size that's needed" {
  var volume = full_volume()
  expect volume.resize(8200) fails problem and "{problem}" == "the volume needs at least 8201 bytes"
}
