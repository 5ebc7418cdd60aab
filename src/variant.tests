fn directory(label: Str, id: DirectoryId) -> Variant {
  Variant { label: Label.parse(label), target: :directory(id) }
}

test "the records, worked by hand" {
  file = Variant {
    label: Label.parse("sr-Latn@320x240"),
    target: :file(Extent { distance: 258, size: 9 }),
  }

  var records = concat(["sr\0flatn"])
  records.extend([1, 64, 0, 240, 0, 0, 1, 2, 0, 0, 0, 9])
  records.extend("fild")
  records.extend([0, 0, 0, 0, 0, 0, 0, 0, 0, 0, 0, 7, 0, 0, 0, 0])
  expect encode([file, directory("fil", 7)]) == records
  expect decode(records) == [file, directory("fil", 7)]
}

test "the records of labels with regions, worked by hand" {
  file = Variant {
    label: Label.parse("sr-Latn-RS@320x240"),
    target: :file(Extent { distance: 258, size: 9 }),
  }

  // Latn is 01100 00001 10100 01110, and RS is 1,001 + 17 × 26 + 18, or 0x5b5.
  var records = concat(["sr\0F", [0x60, 0x68, 0xe5, 0xb5]])
  records.extend([1, 64, 0, 240, 0, 0, 1, 2, 0, 0, 0, 9])
  records.extend("filD")
  records.extend([0, 0, 0, 1, 0, 0, 0, 0, 0, 0, 0, 7, 0, 0, 0, 0])
  expect encode([file, directory("fil-000", 7)]) == records
  expect decode(records) == [file, directory("fil-000", 7)]
}

test "records are kept in order of label, with no label twice" {
  var records = List<u8>()
  for id, label in ["fr@1x1", "*", "fr", "de", "FR", "en"] {
    records = set(records, Label.parse(label), :directory(u32(id)))
  }

  records = set(records, Label.parse("en"), none)
  expect decode(records).map(variant => "{variant.label}") == ["*", "de", "fr", "fr@1x1"]
  expect get(records, Label.parse("fr")) == :directory(4)
  expect get(records, Label.parse(each("en", "zu"))) is none
}
