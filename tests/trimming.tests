import variantfs { Context, Error, TooSmall, Volume }
import ./samples { fleet_of, full_volume, terminal_volume, variants }

test "a trimmed volume has only what its fleet gets" {
  fleet = fleet_of(["fr@320x240", "ja"])
  trimmed = terminal_volume().trimmed(fleet)
  expect variants(trimmed, "/") == ["help;fr", "logo;*@320x240", "pin;*", "pin;fr"]
  expect variants(trimmed, "help;fr") == ["card;*@320x240"]
  expect trimmed.read(fleet[0], "help/card") == "help;fr/card;*@320x240"
  expect trimmed.free_bytes() == 0
}

test "a context keeps nothing in a directory that it doesn't get" {
  trimmed = terminal_volume().trimmed(fleet_of(["de, fr", "en"]))
  expect variants(trimmed, "help;en") == ["card;*", "refunds;*"]
}

test "an empty fleet keeps nothing" { expect terminal_volume().trimmed([]).capacity() == 4096 }

// The checksums are from the release that went through a whole directory before any inside it.
test "a trim's image doesn't depend on the order in which it visits directories" {
  var volume = Volume.new(1 << 18)
  for parent in ["", "/b;fr", "/d;fr-CH", "/b;fr/a;*", "/a;*", "/b;fr/a;*/d;fr"] {
    for name in ["d", "c", "b", "a", "e"] {
      for label in ["fr-CH", "*", "fr"] {
        path = "{parent}/{name};{label}"
        if name is "c" | "e" {
          volume.add_file(path, parent + name)
        } else {
          volume.add_directory(path)
        }
      }
    }
  }

  fleet = fleet_of(["fr", "fr-CH", "de"])
  checksums = [false, true].map(is_asked => volume.trimmed(fleet, is_asked).to_image().load_be32(8))
  expect checksums == [1_507_076_851, 1_856_942_854]
}

test "a crowded name is trimmed across its blocks" {
  var volume = Volume.new(1 << 15)
  for width in 1..=420 { volume.add_file("logo;*@{width}x64", "{width}") }
  fleet = List.filled_by(210, i => Context.parse("en@{2 * i + 1}x64"))
  trimmed = volume.trimmed(fleet)
  expect variants(trimmed, "/").size == 210
  for i, context in fleet { expect trimmed.read(context, "logo") == "{2 * i + 1}" }
}

test "a trimmed volume takes new files once it's resized" {
  french = Context.parse("fr")
  var volume = terminal_volume().trimmed([french])
  expect volume.add_file("tip;fr", "Pourboire ?") fails Error { reason: :full, .. }
  volume.resize(volume.capacity() + 11)
  volume.add_file("tip;fr", "Pourboire ?")
  expect volume.read(french, "tip") == "Pourboire ?" and volume.read(french, "pin") == "pin;fr"
}

test "a volume shrinks by exactly its free bytes, holes included" {
  var volume = terminal_volume()
  volume.remove("pin")
  needed = volume.capacity() - volume.free_bytes()
  expect volume.resize(needed - 1) fails TooSmall { .. }
  volume.resize(needed)
  expect volume.free_bytes() == 0 and volume.read(Context.parse("fr"), "pin") == "pin;fr"
}

test "a size that's too small is refused, even if no volume could have it" {
  var volume = Volume.new(1 << 20)
  volume.add_file("pin", "1234")
  image = volume.to_image()
  size = try each("8195", "4096", "4095", "0", "-1", "{Int.min_value()}").to_int()
  expect volume.resize(size) fails TooSmall { needed: 8196 }
  expect volume.capacity() == 1 << 20 and volume.to_image() == image
  expect volume.resize(8196) succeeds
}

test "an empty volume needs its header" {
  var volume = Volume.new(1 << 20)
  expect volume.resize(try "4095".to_int()) fails TooSmall { needed: 4096 }
}

test "a refused resize prints the size that's needed" {
  var volume = full_volume()
  expect volume.resize(8200) fails problem and "{problem}" == "the volume needs at least 8201 bytes"
}
