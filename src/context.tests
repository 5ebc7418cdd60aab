fn chosen(preferences: Str, variants: Str) -> Text {
  labels = variants.words().list().map(text => Label.parse(text))
  position = choose(Context.parse(preferences), labels.size, i => labels[i]) else return "nothing"
  "{labels[position]}"
}

test "languages are tried in the caller's order, and any of them beats no language" {
  expect chosen("fr, en", "* en fr") == "fr"
  expect chosen("fr@320x240, en", "* *@320x240 en") == "en"
  expect chosen("fr@320x240, en@320x240", "en@320x240 fr") == "fr"
  expect chosen("fr", "* en") == "*"
  expect chosen("fr", "en de") == "nothing"
}

test "a preference only counts for the variants that fit it" {
  expect chosen("fr@1x1, en, fr@9x9", "en fr@5x5") == "en"
  expect chosen("sr-Latn, en, sr-Cyrl", "en sr-Cyrl") == "en"
}

test "a caller can put the variants with no language ahead of a language" {
  expect chosen("*@4x1, sr-Cyrl@3x2, uz", "* sr-Cyrl") == "*"
  expect chosen("en, *, fr", "* fr") == "*"
  expect chosen("en, *, fr", "* en fr") == "en"
  expect chosen("ru-Cyrl, *", "* *-Cyrl") == "*-Cyrl"
}

test "a screen in a later preference doesn't outrank a variant that fits an earlier one" {
  expect chosen("fr, *@320x240", "* *@320x240") == "*"
  expect chosen("fr@320x240", "* *@320x240") == "*@320x240"
}

test "a script has to be asked for, along with its language" {
  expect chosen("sr-Latn", "sr sr-Cyrl sr-Latn") == "sr-Latn"
  expect chosen("sr-Latn", "sr sr-Cyrl") == "sr"
  expect chosen("sr", "sr-Cyrl sr-Latn") == "nothing"
  expect chosen("sr-Latn, ru-Cyrl", "sr-Cyrl") == "nothing"
  expect chosen("ru-Cyrl@320x240", "*@320x240 *-Cyrl") == "*-Cyrl"
}

test "the largest picture that fits the screen wins, and then the widest" {
  expect chosen("*@320x240", "* *@128x64 *@320x240 *@480x800") == "*@320x240"
  expect chosen("*@320x239", "*@128x64 *@320x240") == "*@128x64"
  expect chosen("*@480x800", "*@400x50 *@320x480") == "*@320x480"
  expect chosen("*@480x800", "*@240x320 *@320x240") == "*@320x240"
  expect chosen("fr", "fr@128x64") == "nothing"
}

test "within a run, a script counts before the order of regions" {
  expect chosen("zh-Hant-HK, zh-Hant-TW", "zh-HK zh-Hant-TW") == "zh-Hant-TW"
  expect chosen("zh-Hant-HK, zh-TW", "zh-HK zh-Hant-TW") == "zh-HK"
  expect chosen("zh-HK, zh-Hant-TW", "zh zh-Hant-TW") == "zh"
}

test "a region that's repeated comes at its first place, and no region may come between" {
  expect chosen("es-MX, es-419, es-MX", "es-419 es-MX") == "es-MX"
  expect chosen("es-AR, es, es-MX, es", "es es-MX") == "es"
  expect chosen("es-AR, es-MX, en, es", "es es-MX") == "es-MX"
  expect chosen("en, es-AR, es-MX", "es es-MX") == "es-MX"
}

test "a region doesn't put a variant with no language ahead of a language, or of an earlier run" {
  expect chosen("fr-CH, en", "*-CH en") == "en"
  expect chosen("*-CH, en", "*-CH en") == "*-CH"
  expect chosen("fr, *-CH", "* *-CH") == "*"
  expect chosen("fr-FR, fr-CH", "* *-CH") == "*-CH"
}

test "on_screen caps each side of every preference, and keeps those that become equal" {
  context = Context.parse("fr, fr@480x800, sr-Latn@480x200, *@128x64").on_screen(320, 240)
  expect "{context.preferences}" == "[fr@320x240, fr@320x240, sr-Latn@320x200, *@128x64]"
}

data Wish { language: Choice, has_script: Bool, width: u16, is_spaced: Bool }

// There are few, so that preferences repeat.
type Choice = Int where 0 <= it < 5

fn Wish.spelled(self) -> Text {
  var text: Text = ["*", "de", "en", "fil", "sr"][@language]
  if @has_script { text.add("-Latn") }
  if @width > 0 { text.add("@{@width}x64") }
  text
}

test "a parsed context has every preference of its text, in order" (first: Wish, rest: List<Wish>) {
  wishes = [first] + rest
  text = wishes.map(wish => wish.spelled().pad_start(if wish.is_spaced { 20 } else { 0 })).join(",")
  expect Context.parse(text).preferences.map(it => "{it}") == wishes.map(wish => wish.spelled())
}

test "a long list is read to its end, and a bad label is refused anywhere in it" {
  texts = List.filled_by(each(9, 300, 70_000), i => "en@{1 + i % 500}x{1 + i / 500}")
  expect Context.parse(texts.join(", ")).preferences.map(it => "{it}") == texts
  for position in [0, texts.size / 2, texts.size] {
    damaged = texts[..position] + ["f1"] + texts[position..]
    expect Context.parse(damaged.join(", ")) fails BadLabel { text: "f1" }
  }
}

expect Context.new([]).preferences == [Label.neutral()]
expect Context.parse("fr,,en") fails BadLabel { text: "" }
