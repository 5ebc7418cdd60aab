fn directory(label: Str, id: DirectoryId) -> Variant {
  Variant { label: Label.parse(label), target: :directory(id) }
}

test "the records, worked by hand" {
  file = Variant {
    label: Label.parse("sr-Latn@320x240"),
    target: :file(Extent { distance: 258, size: 9 }),
  }

  var records = concat(["sr\0flatn"])
  records.extend([1, 64, 0, 240, 0, 0, 1, 2, 0, 0, 0, 9])
  records.extend("fild")
  records.extend([0, 0, 0, 0, 0, 0, 0, 0, 0, 0, 0, 7, 0, 0, 0, 0])
  expect encode([file, directory("fil", 7)]) == records
  expect decode(records) == [file, directory("fil", 7)]
}

test "records are kept in order of label, with no label twice" {
  var records = List<u8>()
  for id, label in ["fr@1x1", "*", "fr", "de", "FR", "en"] {
    records = set(records, Label.parse(label), :directory(u32(id)))
  }

  records = set(records, Label.parse("en"), none)
  expect decode(records).map(variant => "{variant.label}") == ["*", "de", "fr", "fr@1x1"]
  expect get(records, Label.parse("fr")) == :directory(4)
  expect get(records, Label.parse(each("en", "zu"))) is none
}
