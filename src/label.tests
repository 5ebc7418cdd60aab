test "a label prints as it was written" {
  text = each("*", "fr", "fil", "sr-Latn", "*-Cyrl", "*@128x64", "zh-Hant@65535x1")
  expect "{Label.parse(text)}" == text
}

test "spellings of one label are equal" {
  expect Label.parse("SR-lATN@0320X240") == Label.parse("sr-Latn@320x240")
  expect Label.parse("*") == Label.neutral()
}

test "a bad language or script is refused" {
  text = each("", "f", "fren", "f1", "é", " fr", "fr-", "-Latn", "pt-BR", "sr-Latn-RS", "**")
  expect Label.parse(text) fails BadLabel { .. }
}

test "a bad screen size is refused" {
  size = each("", "320", "320x", "x240", "0x240", "320x0", "65536x1", "+1x1", "1x1x1", "1x1@1x1")
  expect Label.parse("fr@{size}") fails BadLabel { .. }
}
