import variantfs { BadLabel, Context, Error, Label, Listed, Volume }
import ./samples { names, terminal_volume, variants, volume_of }

test "each step of a path takes the caller's best variant" {
  volume = terminal_volume()
  expect volume.read(Context.parse("de, fr"), "pin") == "pin;fr"
  expect volume.read(Context.parse("ja"), "/pin") == "pin"
  expect volume.read(Context.parse("fr@480x800"), "help/card") == "help;fr/card;*@320x240"
  expect volume.read(Context.parse("de, en"), "help/card") == "help;en/card;de"
}

test "a caller's twelfth preference counts too" {
  first_eleven = "da, de, el, es, fi, hu, it, ja, ko, nl, pl"
  context = Context.parse("{first_eleven}, fr")
  expect context.preferences.size == 12
  expect "{volume_of(["pin", "pin;fr"]).open(context, "pin").label}" == "fr"
  expect Context.parse("{first_eleven}, f1") fails BadLabel { text: "f1" }
}

test "a lookup doesn't go back to try a worse directory" {
  volume = terminal_volume()
  expect volume.read(Context.parse("fr, en"), "help/refunds") fails Error { reason: :missing, .. }
  expect names(volume, "fr, en", "help") == ["card"]
}

test "a listing has the names that the caller can open, and the variant of each" {
  volume = terminal_volume()
  expect names(volume, "ja", "/") == ["pin"]
  expect names(volume, "en@128x64", "") == ["help", "logo", "pin"]
  french = Label.parse("fr")
  expect volume.list(Context.new([french]), "/") == [
    Listed { name: "help", label: french, kind: :directory, size: 0 },
    Listed { name: "pin", label: french, kind: :file, size: 6 },
  ]
  expect variants(volume, "help;en") == ["card;*", "card;de", "refunds;*"]
}

test "list_variants describes every variant at an exact path, whoever could open it" {
  volume = volume_of(["a;de/", "a;de/terms;en", "a;de/terms;de/", "a;de/b;*@9x9", "a;fr"])
  expect volume.list_variants("a;de") == [
    Listed { name: "b", label: Label.parse("*@9x9"), kind: :file, size: 12 },
    Listed { name: "terms", label: Label.parse("de"), kind: :directory, size: 0 },
    Listed { name: "terms", label: Label.parse("en"), kind: :file, size: 13 },
  ]
  expect volume.list_variants("a") fails Error { reason: :missing, .. }
  expect volume.list_variants("a;fr") fails Error { reason: :not_a_directory, .. }
  expect volume.list_variants("a;german") fails Error { reason: :bad_label, .. }
  expect volume.list_variants("a;de/") fails Error { reason: :bad_name, .. }
}

test "a terminal gets no picture that's larger than the screen that it stated" {
  terminal = each(
    Context.parse("fr").on_screen(480, 800).on_screen(128, 64),
    Context.parse("fr").on_screen(128, 64).on_screen(480, 800),
    Context.parse("fr@480x800").on_screen(128, 64),
  )

  var volume = volume_of(["logo;*@128x64", "logo;*@480x800"])
  expect "{volume.open(terminal, "logo").label}" == "*@128x64"
  volume.remove("logo;*@128x64")
  expect volume.open(terminal, "logo") fails Error { reason: :missing, .. }
  expect volume.list(terminal, "/").is_empty()
}

test "one name can be a file for some callers and a directory for others" {
  volume = volume_of(["terms;en", "terms;de/", "terms;de/1"])
  (english, german) = (Context.parse("en"), Context.parse("de"))
  expect volume.read(german, "terms/1") == "terms;de/1"
  expect volume.read(german, "terms") fails Error { reason: :is_a_directory, .. }
  expect volume.read(english, "terms/1") fails Error { reason: :not_a_directory, .. }
  expect volume.list(english, "terms") fails Error { reason: :not_a_directory, .. }
}

test "an empty volume has only its root" {
  volume = Volume.new(4096)
  expect volume.open(Context.new([]), "/").kind == :directory
  expect volume.open(Context.new([]), "pin") fails Error { reason: :missing, .. }
  expect names(volume, "en", "/") == []
}

test "a reader's path has only plain names" {
  path = each("pin;fr", "help/../pin", "./pin", "help/", "help//card", "//")
  volume = terminal_volume()
  expect volume.open(Context.parse("en"), path) fails Error { reason: :bad_name, .. }
}

test "each step takes one directory read, even in a directory of many blocks" {
  var volume = Volume.new(1 << 17)
  volume.add_directory("prompts")
  for label in ["en", "fr"] {
    for number in 0..500 {
      volume.add_file("prompts/{number};{label}", "{label} {number}")
    }
  }

  french = Context.parse("fr, en")
  expect volume.list(french, "prompts").size == 500
  for number in 0..500 {
    opened = volume.open(french, "prompts/{number}")
    expect opened.directory_reads == 2 and opened.contents == "fr {number}"
  }
}

test "the best variant is found in any of the blocks that a crowded name takes" {
  var volume = Volume.new(1 << 15)
  for width in 1..=420 { volume.add_file("logo;*@{width}x64", "{width}") }
  for width in [1, 204, 205, 408, 409, 420] {
    opened = volume.open(Context.parse("en@{width}x64"), "logo")
    expect opened.directory_reads == 3 and opened.contents == "{width}"
  }
}
