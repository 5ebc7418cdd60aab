import variantfs { Context, Volume }
import ./samples { fleet_of, variants, volume_of }

fn pins() -> Volume {
  volume_of(holding: [("Code ?", ["pin;fr", "pin;fr-BE", "pin;fr-CH"]), ("NIP ?", ["pin;fr-CA"])])
}

test "copies come down to their original, but only when that's asked for" {
  volume = pins()
  fleet = fleet_of(["fr-BE", "fr-CA", "fr-CH"])
  plain = volume.trimmed(fleet)
  expect variants(plain, "/") == ["pin;fr-BE", "pin;fr-CA", "pin;fr-CH"]

  trimmed = volume.trimmed(fleet, leave_out_copies: true)
  expect variants(trimmed, "/") == ["pin;fr", "pin;fr-CA"]
  expect trimmed.capacity() == plain.capacity() - 6
  expect "{trimmed.open(fleet[0], "pin").label}" == "fr"
  expect trimmed.list(fleet[0], "/").map(listed => "{listed.name};{listed.label}") == ["pin;fr"]
  expect trimmed.read(fleet[0], "pin") == "Code ?" and trimmed.read(fleet[1], "pin") == "NIP ?"
  expect volume.to_image() == pins().to_image()
}

test "a volume that's left with only originals saves in the format from before regions" {
  trimmed = pins().trimmed(fleet_of(["fr-BE", "fr-CH"]), leave_out_copies: true)
  expect variants(trimmed, "/") == ["pin;fr"] and trimmed.free_bytes() == 0
  expect trimmed.to_image()
    == volume_of(holding: [("Code ?", ["pin;fr"])]).trimmed(fleet_of(["fr"])).to_image()
}

test "an original isn't kept unless one of its copies would have been" {
  expect variants(pins().trimmed(fleet_of(["fr-CA"]), leave_out_copies: true), "/") == ["pin;fr-CA"]
  empty = pins().trimmed([], leave_out_copies: true)
  expect variants(empty, "/") == [] and empty.capacity() == 4096
}

test "a copy needs an original with the same contents and all the rest of its label" {
  volume = volume_of(holding: [
    ("Merci", ["tip;fr-BE", "tip;fr-CH"]),
    ("Au revoir", ["bye;fr", "bye;fr-BE@128x64"]),
    ("OK", ["ok;fr"]),
    ("Ok", ["ok;fr-BE"]),
  ])

  trimmed = volume.trimmed(fleet_of(["fr-BE@128x64", "fr-CH@128x64"]), leave_out_copies: true)
  expect variants(trimmed, "/")
    == ["bye;fr", "bye;fr-BE@128x64", "ok;fr", "ok;fr-BE", "tip;fr-BE", "tip;fr-CH"]
}

test "a copy may have a script, a screen, no language or no contents" {
  volume = volume_of(holding: [
    ("Cards", ["logo;*@320x240", "logo;*-CH@320x240"]),
    ("PIN", ["pin;zh-Hant", "pin;zh-Hant-TW"]),
    ("", ["note;zh", "note;zh-TW"]),
  ])

  terminal = Context.parse("zh-Hant-TW").on_screen(320, 240).in_region("CH")
  expect variants(volume.trimmed([terminal], leave_out_copies: true), "/")
    == ["logo;*@320x240", "note;zh", "pin;zh-Hant"]
}

test "a directory is never a copy or an original, though the files in it may be" {
  cards = ["help;fr/card;fr", "help;fr/card;fr-CA", "help;fr-CA/card;fr", "help;fr-CA/card;fr-CA"]
  volume = volume_of(["help;fr/", "help;fr-CA/", "menu;fr/"], holding: [
    ("Carte", cards),
    ("", ["menu;fr-CA"]),
  ])
  trimmed = volume.trimmed(fleet_of(["fr-CA"]), leave_out_copies: true)
  expect variants(trimmed, "/") == ["help;fr-CA", "menu;fr-CA"]
  expect variants(trimmed, "help;fr-CA") == ["card;fr"]
}

test "2,000 names in 20 regions come down to 2,000 files, each a single read away" {
  set_time_limit(120s)
  regions = List.filled_by(20, i => "es-{(i + 1).zero_pad(3)}")
  texts = List.filled_by(2000, name => name.zero_pad(200))
  var volume = Volume.new(10 << 20)
  for name, text in texts {
    volume.add_file("{name};es", text)
    for region in regions { volume.add_file("{name};{region}", text) }
  }

  fleet = fleet_of(regions.map(region => region[..]))
  mounted = Volume.mount(volume.trimmed(fleet, leave_out_copies: true).to_image())
  expect variants(mounted, "/").sorted() == List.filled_by(2000, name => "{name};es").sorted()
  for context in fleet {
    for name, text in texts {
      file = mounted.open(context, "{name}")
      expect file.contents == text and file.directory_reads == 1
    }
  }
}

// Returns the variants that are kept, after checking that each context reads the same `pin`.
fn kept_for(volume: Volume, contexts: [Str]) -> List<Text> {
  fleet = fleet_of(contexts)
  trimmed = volume.trimmed(fleet, leave_out_copies: true)
  for context in fleet {
    (before, after) = (volume.open(context, "pin"), trimmed.open(context, "pin"))
    expect after.kind == before.kind and after.contents == before.contents
  }

  variants(trimmed, "/")
}

test "a copy stays if its reader would get their next region instead" {
  expect kept_for(pins(), ["fr-BE, fr-CA", "fr-CA"]) == ["pin;fr-BE", "pin;fr-CA"]
  expect kept_for(pins(), ["fr-BE, fr-CA", "fr-CA", "fr-CH"])
    == ["pin;fr", "pin;fr-BE", "pin;fr-CA"]

  // Here that region isn't kept, or comes after the original.
  expect kept_for(pins(), ["fr-BE, fr-CA"]) == ["pin;fr"]
  expect kept_for(pins(), ["fr-BE, fr, fr-CA", "fr-CA"]) == ["pin;fr", "pin;fr-CA"]
}

test "a copy stays if its reader would get a variant for another screen instead" {
  larger =
    volume_of(holding: [("Code ?", ["pin;fr", "pin;fr-BE"]), ("Votre code ?", ["pin;fr@320x240"])])
  expect kept_for(larger, ["fr-BE@320x240", "fr@320x240"]) == ["pin;fr@320x240", "pin;fr-BE"]

  smaller = volume_of(holding: [
    ("Code ?", ["pin;fr-BE"]),
    ("Votre code ?", ["pin;fr@9x9", "pin;fr-BE@9x9"]),
  ])
  expect kept_for(smaller, ["fr-BE@9x9", "fr-BE"]) == ["pin;fr-BE", "pin;fr-BE@9x9"]
}

test "an empty copy stays if its reader would get a directory instead" {
  volume = volume_of(["pin;fr-CA/"], holding: [("", ["pin;fr", "pin;fr-BE"])])
  expect kept_for(volume, ["fr-BE, fr-CA", "fr-CA"]) == ["pin;fr-BE", "pin;fr-CA"]
}

test "a copy stays if its reader would get another copy's original, or a copy that stayed" {
  volume = volume_of(holding: [
    ("Code ?", ["pin;fr", "pin;fr-BE"]),
    ("Votre code ?", ["pin;fr@9x9", "pin;fr-CH@9x9"]),
  ])

  expect kept_for(volume, ["fr-BE@9x9", "fr-CH@9x9"]) == ["pin;fr@9x9", "pin;fr-BE"]
  expect kept_for(volume, ["fr-BE@9x9", "fr-CH@9x9, fr-BE@9x9"]) == ["pin;fr", "pin;fr-CH@9x9"]
  expect kept_for(volume, ["fr-BE@9x9", "fr-CH@9x9, fr-BE@9x9", "fr@9x9"])
    == ["pin;fr@9x9", "pin;fr-BE", "pin;fr-CH@9x9"]
}

test "a copy doesn't stay because of an original that isn't kept after all" {
  volume = volume_of(holding: [
    ("Code ?", ["pin;fr", "pin;fr-BE"]),
    ("Votre code ?", ["pin;fr@9x9", "pin;fr-CH@9x9"]),
    ("NIP ?", ["pin;fr-CA"]),
  ])

  expect kept_for(volume, ["fr-BE@9x9", "fr-CH@9x9, fr-CA@9x9", "fr-CA"])
    == ["pin;fr", "pin;fr-CA", "pin;fr-CH@9x9"]
}

test "if either of two copies could go, but not both, the one with the lower label does" {
  volume = volume_of(holding: [
    ("Code ?", ["pin;fr", "pin;fr-BE", "pin;fr-CH"]),
    ("Votre code ?", ["pin;fr@320x240"]),
  ])

  fleet = fleet_of(["fr-BE, fr-CH", "fr-CH, fr-BE", "fr"]).map(card => card.on_screen(320, 240))
  trimmed = volume.trimmed(each(fleet, fleet.reversed()), leave_out_copies: true)
  expect variants(trimmed, "/") == ["pin;fr", "pin;fr@320x240", "pin;fr-CH"]
  for context in fleet[..2] {
    file = trimmed.open(context, "pin")
    expect "{file.label}" == "fr-CH" and file.contents == "Code ?"
  }

  expect trimmed.read(fleet[2], "pin") == "Votre code ?"
}

test "a copy is left out if its reader would get another file with the same contents" {
  volume = volume_of(holding: [("Code ?", ["pin;fr", "pin;fr-BE", "pin;fr@9x9"])])
  expect kept_for(volume, ["fr-BE@9x9", "fr@9x9"]) == ["pin;fr", "pin;fr@9x9"]
}

test "a context has no say over the copies in a directory that it doesn't get" {
  volume = volume_of(["a;fr/", "a;en/"], holding: [
    ("Code ?", ["a;fr/pin;fr", "a;fr/pin;fr-BE"]),
    ("NIP ?", ["a;fr/pin;fr-CA"]),
  ])

  fleet = fleet_of(["fr-BE", "fr-CA", "en, fr-BE, fr-CA"])
  expect variants(volume.trimmed(fleet, leave_out_copies: true), "a;fr") == ["pin;fr", "pin;fr-CA"]
}

test "a copy finds its original in another of a crowded name's blocks" {
  regions = List.filled_by(450, number => "es-{number.zero_pad(3)}")
  var volume = volume_of(holding: [("PIN", ["pin;es"]), ("NIP", ["pin;es-MX"])])
  for region in regions { volume.add_file("pin;{region}", "PIN") }
  expect kept_for(volume, regions.map(region => region[..]) + ["es-MX", "es-449, es-MX"])
    == ["pin;es", "pin;es-449", "pin;es-MX"]
}
