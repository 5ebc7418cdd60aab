import variantfs { Context, Volume }
import ./samples { fleet_of, terminal_volume, variants }

test "a trimmed volume has only what its fleet gets" {
  fleet = fleet_of(["fr@320x240", "ja"])
  trimmed = terminal_volume().trimmed(fleet)
  expect variants(trimmed, "/") == ["help;fr", "logo;*@320x240", "pin;*", "pin;fr"]
  expect variants(trimmed, "help;fr") == ["card;*@320x240"]
  expect trimmed.read(fleet[0], "help/card") == "help;fr/card;*@320x240"
  expect trimmed.free_bytes() == 0
}

test "a context keeps nothing in a directory that it doesn't get" {
  trimmed = terminal_volume().trimmed(fleet_of(["de, fr", "en"]))
  expect variants(trimmed, "help;en") == ["card;*", "refunds;*"]
}

test "an empty fleet keeps nothing" { expect terminal_volume().trimmed([]).capacity() == 4096 }

// The checksums are from the release that went through a whole directory before any inside it.
test "a trim's image doesn't depend on the order in which it visits directories" {
  var volume = Volume.new(1 << 18)
  for parent in ["", "/b;fr", "/d;fr-CH", "/b;fr/a;*", "/a;*", "/b;fr/a;*/d;fr"] {
    for name in ["d", "c", "b", "a", "e"] {
      for label in ["fr-CH", "*", "fr"] {
        path = "{parent}/{name};{label}"
        if name is "c" | "e" {
          volume.add_file(path, parent + name)
        } else {
          volume.add_directory(path)
        }
      }
    }
  }

  fleet = fleet_of(["fr", "fr-CH", "de"])
  checksums = [false, true].map(is_asked => volume.trimmed(fleet, is_asked).to_image().load_be32(8))
  expect checksums == [1_507_076_851, 1_856_942_854]
}

test "a crowded name is trimmed across its blocks" {
  var volume = Volume.new(1 << 15)
  for width in 1..=420 { volume.add_file("logo;*@{width}x64", "{width}") }
  fleet = List.filled_by(210, i => Context.parse("en@{2 * i + 1}x64"))
  trimmed = volume.trimmed(fleet)
  expect variants(trimmed, "/").size == 210
  for i, context in fleet { expect trimmed.read(context, "logo") == "{2 * i + 1}" }
}
