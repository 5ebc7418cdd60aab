test "a label prints as it was written" {
  text = each("*", "fr", "fil", "sr-Latn", "*-Cyrl", "*@128x64", "zh-Hant@65535x1")
  expect "{Label.parse(text)}" == text
}

test "spellings of one label are equal" {
  expect Label.parse("SR-lATN@0320X240") == Label.parse("sr-Latn@320x240")
  expect Label.parse("*") == Label.neutral()
}

test "scripts sort alphabetically" {
  labels = ["*", "*-Aaaa", "*-Aaaz", "*-Aaba", "*-Azzz", "*-Baaa", "*-Zzzz", "aa"].map(
    text => Label.parse(text)
  )
  expect labels.is_sorted()
}

test "a bad language or script is refused" {
  text = each("", "f", "fren", "f1", "é", " fr", "fr-", "-Latn", "sr-Lat", "sr-Lat-RS", "**")
  expect Label.parse(text) fails BadLabel { .. }
}

test "a region prints in capitals, with its leading zeros" {
  labels =
    ["PT-br", "es-419", "en-001", "ZH-hant-tw@320x240", "*-ch"].map(text => Label.parse(text))
  expect "{labels}" == "[pt-BR, es-419, en-001, zh-Hant-TW@320x240, *-CH]"
}

test "each place in a region of digits takes the ASCII digits, and no other character" {
  (before, after) = each(("es-", "19"), ("es-4", "9"), ("es-Latn-41", ""))
  for number in 0..0x2200 {
    character = try Char.of(u32(number))
    text = "{before}{character}{after}"
    if character is '0'..='9' {
      expect "{Label.parse(text)}" == text
    } else {
      expect Label.parse(text) fails BadLabel { .. }
    }
  }
}

test "each place in a language, a script or a region takes the ASCII letters, and nothing else" {
  (before, after) = each(
    ("", "r"),
    ("f", ""),
    ("", "il"),
    ("f", "l"),
    ("fi", ""),
    ("sr-", "atn"),
    ("sr-L", "tn"),
    ("sr-La", "n"),
    ("sr-Lat", ""),
    ("pt-", "R"),
    ("sr-Latn-R", ""),
  )

  // These go past the Kelvin sign, whose lower case in Unicode is k.
  for number in 0..0x2200 {
    character = try Char.of(u32(number))
    text = "{before}{character}{after}"
    if character is 'a'..='z' | 'A'..='Z' {
      expect "{Label.parse(text)}".lower_ascii() == text.lower_ascii()
    } else {
      expect Label.parse(text) fails BadLabel { .. }
    }
  }
}

test "a bad screen size is refused" {
  size = each("", "320", "320x", "x240", "0x240", "320x0", "65536x1", "+1x1", "1x1x1", "1x1@1x1")
  expect Label.parse("fr@{size}") fails BadLabel { .. }
}

type Letter = u8 where 'a' <= it <= 'z'

type Digit = u8 where '0' <= it <= '9'
type RegionParts = letters([Letter; 2]) | digits([Digit; 3])

data Parts {
  language: ([Letter; 2], Letter?)?,
  script: [Letter; 4]?,
  region: RegionParts?,
  screen: (Pixels, Pixels)?,
}

fn word(letters: [Letter]) -> Text { letters.map(letter => u8(letter)).utf8_lossy() }

fn Parts.spelled(self) -> Text {
  var text: Text = if @language is some((start, _)) { word(start) } else { "*" }
  if @language is some((_, some(third))) { text.add(word([third])) }
  if @script is some(letters) {
    text.add("-{word(letters[..1]).upper_ascii()}{word(letters[1..])}")
  }

  if @region is some(:letters(letters)) { text.add("-{word(letters).upper_ascii()}") }
  if @region is some(:digits(digits)) { text.add("-{digits.map(digit => u8(digit)).utf8_lossy()}") }
  if @screen is some((width, height)) { text.add("@{width}x{height}") }
  text
}

// If two spellings gave one label, a variant would be refused that doesn't tie.
test "every label prints as it was written, and has just the parts that it names" (parts: Parts) {
  text = parts.spelled()
  label = Label.parse(text)
  expect "{label}" == text and Label.parse(text.upper_ascii()) == label
  expect (label.language == 0) == (parts.language is none)
  expect (label.script == 0) == (parts.script is none)
  expect (label.region == 0) == (parts.region is none)
  expect label.width == (parts.screen?.0 else 0) and label.height == (parts.screen?.1 else 0)
}

expect "{BadLabel { text: "pt_BR" }}".starts_with("\"pt_BR\" isn't a label")
