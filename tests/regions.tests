import variantfs { BadLabel, Context, Error, Label, Volume }
import ./samples { fleet_of, names, variants, volume_of }

fn opened(volume: Volume, preferences: Str, path: Str) -> Text {
  "{volume.open(Context.parse(preferences), path).label}"
}

test "a bad region is refused wherever a label is given" {
  text = each(
    "pt_BR",
    "pt-",
    "pt-B",
    "en-USA",
    "es-41",
    "es-4A",
    "de-1996",
    "sr-RS-Latn",
    "en-US-GB",
    "sr-Latn-",
    "pt--BR",
    "sr-Latn-Cyrl",
    "sr-Latn-RS-RS",
    "-BR",
  )
  expect Label.parse(text) fails BadLabel { .. }
  expect Context.parse(text) fails BadLabel { .. }
  var volume = volume_of([])
  expect volume.add_file("pin;{text}", "") fails Error { reason: :bad_label, .. }
}

test "a variant with a region only fits that region, and one with none fits any" {
  var volume = volume_of(["pin", "pin;pt", "pin;pt-BR", "pin;pt-PT"])
  expect opened(volume, "pt-BR", "pin") == "pt-BR"
  expect opened(volume, "pt-AO", "pin") == "pt" and opened(volume, "pt", "pin") == "pt"
  expect opened(volume, "en-BR", "pin") == "*"

  volume.remove("pin")
  volume.remove("pin;pt")
  for preferences in ["pt-AO", "pt"] {
    expect opened(volume, preferences, "pin") fails Error { reason: :missing, .. }
    expect names(volume, preferences, "/") == []
  }

  expect opened(volume, "pt-AO, pt-PT, en", "pin") == "pt-PT"
}

test "neighbors that differ only in region are one run, in which the first region wins" {
  volume = volume_of(["pin;en", "pin;es", "pin;es-419", "pin;es-ES"])
  for preferences in ["es-MX, es-419, es", "es-MX, es-419"] {
    expect opened(volume, preferences, "pin") == "es-419"
  }

  for preferences in ["es-MX", "es-MX, es, es-419", "es-MX, en, es-419"] {
    expect opened(volume, preferences, "pin") == "es"
  }
}

test "stating a screen can make two runs one" {
  volume = volume_of(["pin;en", "pin;es", "pin;es-419", "pin;es-ES"])
  context = Context.parse("es-MX@480x800, es-419@320x240")
  expect volume.read(context, "pin") == "pin;es"
  expect "{context.on_screen(128, 64).preferences}" == "[es-MX@128x64, es-419@128x64]"
  expect volume.read(context.on_screen(128, 64), "pin") == "pin;es-419"
}

test "a script counts before a region, and a region before a screen" {
  volume = volume_of(["pin;zh-Hant", "pin;zh-TW", "pin;zh@320x240"])
  expect opened(volume, "zh-Hant-TW@320x240", "pin") == "zh-Hant"
  expect opened(volume, "zh-TW@320x240", "pin") == "zh-TW"
  expect opened(volume, "zh-HK@320x240", "pin") == "zh@320x240"
}

test "stating a region puts a copy with it before each preference that lacks it" {
  swiss = Context.parse("pt-BR, fr-CH, en@128x64").in_region("ch")
  expect "{swiss.preferences}" == "[pt-CH, pt-BR, fr-CH, en-CH@128x64, en@128x64]"
  mexican = Context.parse("es").in_region("419").in_region("MX")
  expect "{mexican.preferences}" == "[es-MX, es-419, es-MX, es]"
  repeated = Context.parse("sr-Latn, sr-Latn").in_region("000").in_region("000")
  expect repeated.preferences.map(label => "{label}")
    == ["sr-Latn-000", "sr-Latn-000", "sr-Latn", "sr-Latn-000", "sr-Latn-000", "sr-Latn"]
  expect "{Context.new([]).in_region("CH").preferences}" == "[*-CH, *]"
}

test "only a region can be stated as one" {
  text = each("CHE", "fr-CH", "CH@1x1", "", "-CH", " CH", "CH,FR", "Latn", "*", "41", "+41", "é")
  expect Context.parse("fr").in_region(text) fails BadLabel { text: refused } and refused == text
}

fn listing(volume: Volume, context: Context) -> List<Text> {
  volume.list(context, "/").map(listed => {
    expect volume.open(context, listed.name).label == listed.label
    "{listed.name};{listed.label}"
  })
}

test "a terminal's region comes before the card's, in the card's languages" {
  volume = volume_of([
    "logo", "logo;*-BR", "logo;*-CH", "pin;en-CH", "pin;pt", "pin;pt-BR",
    "terms;en", "terms;en-CH", "terms;fr-CH",
  ])

  card = Context.parse("pt-BR, en")
  expect listing(volume, card) == ["logo;*-BR", "pin;pt-BR", "terms;en"]
  expect listing(volume, card.in_region("CH")) == ["logo;*-CH", "pin;pt-BR", "terms;en-CH"]
}

test "a directory can have a region, and a lookup doesn't go back from it" {
  volume = volume_of(["tax;fr/", "tax;fr/name", "tax;fr/rate", "tax;fr-CA/", "tax;fr-CA/name"])
  expect volume.read(Context.parse("fr-CA"), "tax/name") == "tax;fr-CA/name"
  expect volume.read(Context.parse("fr-BE"), "tax/name") == "tax;fr/name"
  expect opened(volume, "fr-CA, fr", "tax/rate") fails Error { reason: :missing, .. }
  expect variants(Volume.mount(volume.to_image()), "tax;fr-ca") == ["name;*"]
}

const taxes: List<Text> = [
  "tax;fr-Latn", "tax;fr-CH", "tax;fr-CA", "tax;fr-001", "tax;fr@128x64", "tax;fr",
]

fn tax_volume() -> Volume { volume_of(taxes.map(path => path[..])) }

test "variants are listed by language, script, region and screen, and only equal ones tie" {
  var volume = tax_volume()
  expect variants(volume, "/") == taxes.reversed()
  expect volume.add_file("tax;FR-ca", "") fails Error { reason: :tie, .. }
}

test "trimming keeps the fleet's regions, and one can be removed and put back" {
  var volume = tax_volume().trimmed(fleet_of(["fr-CA", "fr-BE"]))
  expect variants(volume, "/") == ["tax;fr", "tax;fr-CA"]
  volume.remove("tax;fr-CA")
  expect volume.add_file("tax;fr-CA", "tax;fr-CA") succeeds
}

// tests/images.tests has the bytes of a volume that never held a region.
test "a volume that no longer holds a region saves as if it never had" {
  belgian = Context.parse("fr-BE")
  trimmed = tax_volume().trimmed([belgian])
  expect variants(trimmed, "/") == ["tax;fr"]
  expect trimmed.to_image() == volume_of(["tax;fr"]).trimmed([belgian]).to_image()

  var volume = volume_of(["tax;fr", "tax;fr-CA", "help;*-CH/"])
  volume.remove("tax;fr-CA")
  volume.remove("help;*-CH")
  expect volume.to_image() == volume_of(["tax;fr"]).to_image()
}

test "191 regions of the longest name take one directory read" {
  name = "n".repeat(255)
  labels = List.filled_by(191, number => "es-{number.zero_pad(3)}")
  var volume = Volume.new(1 << 15)
  for label in labels { volume.add_file("{name};{label}", label) }
  for label in labels {
    file = volume.open(Context.parse(label), name)
    expect file.contents == label and file.directory_reads == 1
  }

  expect opened(volume, "es", name) fails Error { reason: :missing, .. }
}

test "every region reads back as written after saving and mounting, in order" {
  letters = "ABCDEFGHIJKLMNOPQRSTUVWXYZ".char_list()
  regions = List.filled_by(1000, number => number.zero_pad(3))
    + letters.flat_map(first => letters.map(second => "{first}{second}"))
  expect regions.size == 1676

  var volume = Volume.new(1 << 17)
  for region in regions.reversed() { volume.add_file("a;fil-Latn-{region}@65535x65535", region) }
  mounted = Volume.mount(volume.to_image())
  expect variants(mounted, "/") == regions.map(region => "a;fil-Latn-{region}@65535x65535")
  for region in regions {
    expect mounted.read(Context.parse("fil-Latn-{region}@65535x65535"), "a") == region
  }
}
