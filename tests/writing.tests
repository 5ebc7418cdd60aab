import variantfs { Context, Error, Volume }
import ./samples { terminal_volume, variants }

test "a variant that would tie is refused, however it's spelled" {
  var volume = terminal_volume()
  path = each("pin", "pin;*", "/pin;FR", "pin;sr-latn", "logo;*@0128x64", "help;en", "help;fr/card")
  expect volume.add_file(path, "again") fails Error { reason: :tie, .. }
  expect volume.add_directory(path) fails Error { reason: :tie, .. }
  expect variants(volume, "/") == variants(terminal_volume(), "/")
}

test "a writer's path has to name each variant exactly" {
  var volume = terminal_volume()
  expect volume.add_file("help/tips", "") fails Error { reason: :missing, .. }
  expect volume.add_file("pin;fr/tips", "") fails Error { reason: :not_a_directory, .. }
  expect volume.add_file("pin;french", "") fails Error { reason: :bad_label, .. }
  for path in ["", "/", ";fr", "..", "help;en/"] {
    expect volume.add_file(path, "") fails Error { reason: :bad_name, .. }
  }
}

test "a name has at most 255 bytes" {
  var volume = terminal_volume()
  volume.add_file("語".repeat(85), "longest")
  expect volume.read(Context.new([]), "語".repeat(85)) == "longest"
  expect volume.add_file("n".repeat(256), "") fails Error { reason: :bad_name, .. }
}

test "a volume can be filled to its last byte" {
  var volume = Volume.new(2 * 4096 + 5)
  expect volume.add_file("a", "123456") fails Error { reason: :full, .. }
  volume.add_file("a", "12345")
  volume.add_file("b", "")
  expect volume.free_bytes() == 0
  expect volume.add_file("c", "1") fails Error { reason: :full, .. }
}

expect "{Error { reason: :full, path: "pin;fr" }}" == "pin;fr: the volume is full"
