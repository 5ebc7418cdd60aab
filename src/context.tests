fn chosen(preferences: Str, variants: Str) -> Text {
  labels = variants.words().list().map(text => Label.parse(text))
  position = choose(Context.parse(preferences), labels.size, i => labels[i]) else return "nothing"
  "{labels[position]}"
}

test "languages are tried in the caller's order, and any of them beats no language" {
  expect chosen("fr, en", "* en fr") == "fr"
  expect chosen("fr@320x240, en", "* *@320x240 en") == "en"
  expect chosen("fr@320x240, en@320x240", "en@320x240 fr") == "fr"
  expect chosen("fr", "* en") == "*"
  expect chosen("fr", "en de") == "nothing"
}

test "a preference only counts for the variants that fit it" {
  expect chosen("fr@1x1, en, fr@9x9", "en fr@5x5") == "en"
  expect chosen("sr-Latn, en, sr-Cyrl", "en sr-Cyrl") == "en"
}

test "a caller can put the variants with no language ahead of a language" {
  expect chosen("*@4x1, sr-Cyrl@3x2, uz", "* sr-Cyrl") == "*"
  expect chosen("en, *, fr", "* fr") == "*"
  expect chosen("en, *, fr", "* en fr") == "en"
  expect chosen("ru-Cyrl, *", "* *-Cyrl") == "*-Cyrl"
}

test "a screen in a later preference doesn't outrank a variant that fits an earlier one" {
  expect chosen("fr, *@320x240", "* *@320x240") == "*"
  expect chosen("fr@320x240", "* *@320x240") == "*@320x240"
}

test "a script has to be asked for, along with its language" {
  expect chosen("sr-Latn", "sr sr-Cyrl sr-Latn") == "sr-Latn"
  expect chosen("sr-Latn", "sr sr-Cyrl") == "sr"
  expect chosen("sr", "sr-Cyrl sr-Latn") == "nothing"
  expect chosen("sr-Latn, ru-Cyrl", "sr-Cyrl") == "nothing"
  expect chosen("ru-Cyrl@320x240", "*@320x240 *-Cyrl") == "*-Cyrl"
}

test "the largest picture that fits the screen wins, and then the widest" {
  expect chosen("*@320x240", "* *@128x64 *@320x240 *@480x800") == "*@320x240"
  expect chosen("*@320x239", "*@128x64 *@320x240") == "*@128x64"
  expect chosen("*@480x800", "*@400x50 *@320x480") == "*@320x480"
  expect chosen("*@480x800", "*@240x320 *@320x240") == "*@320x240"
  expect chosen("fr", "fr@128x64") == "nothing"
}

test "on_screen caps each side of every preference, and keeps those that become equal" {
  context = Context.parse("fr, fr@480x800, sr-Latn@480x200, *@128x64").on_screen(320, 240)
  expect "{context.preferences}" == "[fr@320x240, fr@320x240, sr-Latn@320x200, *@128x64]"
}

expect Context.new([]).preferences == [Label.neutral()]
expect Context.parse("fr,,en") fails BadLabel { text: "" }
