import random
import variantfs { BadLabel, Context, Error, Label, Volume }
import ./samples { full_volume, terminal_volume, variants }

test "a variant that would tie is refused, however it's spelled" {
  var volume = terminal_volume()
  path = each("pin", "pin;*", "/pin;FR", "pin;sr-latn", "logo;*@0128x64", "help;en", "help;fr/card")
  expect volume.add_file(path, "again") fails Error { reason: :tie, .. }
  expect volume.add_directory(path) fails Error { reason: :tie, .. }
  expect variants(volume, "/") == variants(terminal_volume(), "/")
}

test "a writer's path has to name each variant exactly" {
  var volume = terminal_volume()
  expect volume.add_file("help/tips", "") fails Error { reason: :missing, .. }
  expect volume.add_file("pin;fr/tips", "") fails Error { reason: :not_a_directory, .. }
  expect volume.add_file("pin;french", "") fails Error { reason: :bad_label, .. }
  for path in ["", "/", ";fr", "..", "help;en/"] {
    expect volume.add_file(path, "") fails Error { reason: :bad_name, .. }
  }
}

test "a language or a script with an underscore is refused wherever a label is given" {
  text = each("fr_", "sr-Lat_")
  expect Label.parse(text) fails BadLabel { .. }
  expect Context.parse(text) fails BadLabel { .. }
  var volume = terminal_volume()
  expect volume.add_file("pin;{text}", "") fails Error { reason: :bad_label, .. }
}

test "a name has at most 255 bytes" {
  var volume = terminal_volume()
  volume.add_file("語".repeat(85), "longest")
  expect volume.read(Context.new([]), "語".repeat(85)) == "longest"
  expect volume.add_file("n".repeat(256), "") fails Error { reason: :bad_name, .. }
}

test "a volume can be filled to its last byte" {
  var volume = Volume.new(2 * 4096 + 5)
  expect volume.add_file("a", "123456") fails Error { reason: :full, .. }
  volume.add_file("a", "12345")
  volume.add_file("b", "")
  expect volume.free_bytes() == 0
  expect volume.add_file("c", "1") fails Error { reason: :full, .. }
}

expect "{Error { reason: :full, path: "pin;fr" }}" == "pin;fr: the volume is full"

test "removing a variant uncovers the next best one, and frees its label" {
  var volume = terminal_volume()
  french = Context.parse("fr")
  volume.remove("pin;fr")
  expect volume.read(french, "pin") == "pin"
  expect volume.remove("pin;fr") fails Error { reason: :missing, .. }
  volume.add_file("pin;fr", "Code ?")
  expect volume.read(french, "pin") == "Code ?"
}

test "only an empty directory can be removed" {
  var volume = terminal_volume()
  volume.remove("help;fr/card")
  expect volume.remove("help;fr") fails Error { reason: :not_empty, .. }
  volume.remove("help;fr/card;*@320x240")
  expect volume.remove("help;fr") succeeds
  expect volume.remove("/") fails Error { reason: :bad_name, .. }
}

test "a file that's replaced can use its own bytes and every hole" {
  var volume = full_volume()
  volume.remove("a")
  anyone = Context.new([])
  expect volume.replace_file("c", "1234567") fails Error { reason: :full, .. }
  expect volume.read(anyone, "c") == "ccc"
  volume.replace_file("c", "123456")
  expect volume.read(anyone, "b") == "bbb" and volume.read(anyone, "c") == "123456"
}

test "a file that doesn't grow stays where it is, so a full volume isn't compacted" {
  var volume = full_volume()
  volume.replace_file("a", "123")
  volume.replace_file("b", "45")
  expect volume.to_image().ends_with("ccc45\0123") and volume.free_bytes() == 1
}

test "only a file that exists can be replaced" {
  var volume = terminal_volume()
  expect volume.replace_file("pin;de", "") fails Error { reason: :missing, .. }
  expect volume.replace_file("help;en", "") fails Error { reason: :is_a_directory, .. }
}

// The names are long, so that directory blocks and contents compete for the last bytes.
test "files survive as a full volume splits, merges and compacts" (seed: u64) {
  var rng = random.new(seed), volume = Volume.new(8 * 4096), files = Map<Text, Text>()
  for step in 0..300 {
    name = "{rng.below(90)}".pad_end(200, '.')
    contents = "{step} ".repeat(rng.below(150))
    {
      if not files.has(name) {
        volume.add_file(name, contents)
        files[name] = contents
      } else if rng.below(2) == 0 {
        volume.replace_file(name, contents)
        files[name] = contents
      } else {
        expect volume.remove(name) succeeds
        _ = files.swap_remove(name)
      }
    } catch error {
      expect error.reason == :full and volume.free_bytes() < contents.size + 4096
    }
  }

  anyone = Context.new([])
  for checked in [volume, Volume.mount(volume.to_image()), volume.trimmed([anyone])] {
    expect checked.list(anyone, "/").map(listed => listed.name) == files.keys().sorted()
    for name, contents in files { expect checked.read(anyone, name) == contents }
  }
}

// The claims take the number of directory blocks as they find it.
test "directory blocks stay half full on average as names come and go" (seed: u64) {
  var rng = random.new(seed), volume = Volume.new(1 << 18)
  var names = List.filled_by(300, number => "{number}".pad_end(3 + rng.below(253), '.'))
  var entries_size = 0
  for is_adding in [true, false] {
    rng.shuffle(edit names)
    for name in names {
      if is_adding { volume.add_file(name, "") } else { volume.remove(name) }

      // An offset, a directory's id, the name's size, the name and one record.
      size = 2 + 4 + 1 + name.size + 20
      entries_size += if is_adding { size } else { -size }
      blocks = (volume.capacity() - volume.free_bytes()) / 4096 - 1
      expect blocks / 2 * 4092 <= entries_size
    }
  }
}
