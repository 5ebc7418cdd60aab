// A removal can be undone straight away, however little room is free.

import random
import variantfs { Context, Error, Volume }

fn prompt_path(number: Int) -> Text { "prompts/p{number.zero_pad(3)};fr" }

// A trimmed volume with 300 French files, or empty directories if there are no contents.
fn trimmed_prompts(contents: Str?) -> Volume {
  var volume = Volume.new(1 << 20)
  volume.add_directory("prompts")
  for number in 0..300 { add(edit volume, prompt_path(number), contents) }
  volume.trimmed([Context.parse("fr")])
}

fn add(edit volume: Volume, path: Str, contents: Str?) {
  if contents is some(text) { volume.add_file(path, text) } else { volume.add_directory(path) }
}

fn expect_all_prompts(volume: Volume) {
  french = Context.parse("fr")
  listing = volume.list(french, "prompts")
  expect listing.size == 300
  for listed in listing {
    expect volume.open(french, "prompts/{listed.name}").directory_reads == 2
  }
}

test "any file of a trimmed volume can be removed and put back" {
  trimmed = trimmed_prompts("Code ?")
  (contents, is_remounted) = (each("Code ?", "Code"), each(false, true))
  for number in 0..300 {
    var volume = copy trimmed
    volume.remove(prompt_path(number))
    if is_remounted { volume = Volume.mount(volume.to_image()) }
    expect volume.add_file(prompt_path(number), contents) succeeds
    expect volume.capacity() == trimmed.capacity()
    expect volume.read(Context.parse("fr"), "prompts/p{number.zero_pad(3)}") == contents
    expect_all_prompts(volume)
  }
}

test "any empty directory of a trimmed volume can be removed and put back" {
  trimmed = trimmed_prompts(none)
  for number in 0..300 {
    var volume = copy trimmed
    volume.remove(prompt_path(number))
    expect volume.add_directory(prompt_path(number)) succeeds
    expect volume.capacity() == trimmed.capacity()
    expect_all_prompts(volume)
  }
}

test "a variant of a name that overflows its block can be removed and put back" {
  var master = Volume.new(1 << 20)
  for width in 1..=205 { master.add_file("logo;*@{width}x64", "x") }
  for number in 0..100 { master.add_file("z{number.zero_pad(3)}", "x") }
  var volume = master.trimmed(List.filled_by(205, i => Context.parse("en@{i + 1}x64")))
  volume.remove("logo;*@7x64")
  expect volume.add_file("logo;*@7x64", "x") succeeds
  expect "{volume.open(Context.parse("en@7x64"), "logo").label}" == "*@7x64"
}

test "an add that's refused doesn't keep a removal from being undone" {
  var volume = trimmed_prompts("Code ?")
  volume.remove("prompts/p130;fr")
  image = volume.to_image()
  expect volume.add_file("prompts/p130;fr", "x".repeat(5000)) fails Error { reason: :full, .. }
  expect volume.to_image() == image
  expect volume.add_file("prompts/p130;fr", "Code ?") succeeds
}

test "a file that's put back smaller leaves no trace, and the rest of its room can be used" {
  french = Context.parse("fr")
  var master = Volume.new(1 << 20)
  for name in ["a", "b", "c"] { master.add_file(name, name.upper_ascii().repeat(200)) }
  var volume = master.trimmed([french])
  expect volume.capacity() == 8792

  volume.remove("b")
  expect volume.add_file("b", "D".repeat(201)) fails Error { reason: :full, .. }
  volume.add_file("b", "D".repeat(50))
  expect volume.free_bytes() == 150 and not volume.to_image().contains("BB")
  volume.add_file("d", "E".repeat(150))
  expect volume.free_bytes() == 0

  mounted = Volume.mount(volume.to_image())
  for (name, letter, size) in [("a", "A", 200), ("b", "D", 50), ("c", "C", 200), ("d", "E", 150)] {
    expect mounted.read(french, name) == letter.repeat(size)
  }
}

// A directory has no contents.
data Stored { path: Text, contents: Text? }

// Returns a trimmed volume, whose blocks are as full as they can be, and each name's last variant.
// Its names are of any size, and some have about as many variants as fill one block or two.
fn packed_volume(edit rng: random.Rng) -> (Volume, List<Stored>) {
  var volume = Volume.new(1 << 20), last_variants = List<Stored>()
  for directory in ["a", "b"] { volume.add_directory(directory) }
  for number in 0..1 + rng.below(60) {
    name = "{number}".pad_end(2 + rng.below(254), '.')
    path = "{["", "a", "b"][rng.below(3)]}/{name}"
    crowd = (1 + rng.below(2)) * ((4085 - name.size) / 20) - 1 + rng.below(4)
    count = if rng.below(20) == 0 { crowd } else { 1 + rng.below(2) }
    for width in 1..count { volume.add_file("{path};*@{width}x1", "") }
    contents: Text? = if rng.below(4) == 0 { none } else { "x".repeat(rng.below(9)) }
    last = Stored { path: "{path};*@{count}x1", contents }
    add(edit volume, last.path, last.contents)
    last_variants.push(last)
  }

  fleet = List.filled_by(410, i => Context.parse("*@{i + 1}x1"))
  (volume.trimmed(fleet), last_variants)
}

test "every removal can be undone with no byte to spare, as a volume empties" (seed: u64) {
  set_time_limit(120s)
  var rng = random.new(seed)
  var (volume, variants) = packed_volume(edit rng)
  rng.shuffle(edit variants)
  for stored in variants {
    volume.resize(volume.capacity() - volume.free_bytes())
    before = ["", "a", "b"].map(directory => volume.list_variants(directory))
    volume.remove(stored.path)
    if rng.below(4) == 0 { volume = Volume.mount(volume.to_image()) }
    expect add(edit volume, stored.path, stored.contents) succeeds
    expect ["", "a", "b"].map(directory => volume.list_variants(directory)) == before
    if rng.below(3) == 0 { volume.remove(stored.path) }
  }
}

// No file's contents are part of another's, or of its own earlier ones.
fn marked(number: Int, version: Int, size: Size) -> Text {
  "<{number}.{version}>".pad_end(size, '-')
}

// Moving the other files is what takes time. The holes here soon add up to more than a block, while
// the gap has less than two, so a full block could often be split by compacting.
test "putting a variant back moves no other file, and leaves none of its old contents" (seed: u64) {
  set_time_limit(120s)
  var rng = random.new(seed), master = Volume.new(1 << 17), stored = List<Stored>()
  for number in 0..60 {
    contents: Text? = match rng.below(6) {
      0 => none
      1 => ""
      else => marked(number, 0, 10 + rng.below(900))
    }

    path = "{number}".pad_end(100 + rng.below(156), '.')
    add(edit master, path, contents)
    stored.push(Stored { path, contents })
  }

  anyone = Context.new([])
  var volume = master.trimmed([anyone])
  volume.resize(volume.capacity() + rng.below(2) * rng.below(2 * 4096))
  var image = volume.to_image()
  var places = stored.map(one => image.find_bytes(one.contents else ""))
  for version in 1..100 {
    number = rng.below(stored.size)
    Stored { path, contents } = copy stored[number]
    size = contents?.size else 0
    if size > 0 {
      stored[number].contents = marked(number, version, 10 + rng.below(size - 9))
    }

    volume.remove(path)
    add(edit volume, path, stored[number].contents)

    image = volume.to_image()
    expect size == 0 or not image.contains(contents else "")
    places[number] = image.find_bytes(stored[number].contents else "")
    for i, one in stored {
      expect image[try places[i]..].starts_with(one.contents else "")
    }
  }

  // Mounting checks that all the free space is zeros.
  mounted = Volume.mount(image)
  for one in stored {
    expect mounted.open(anyone, one.path).contents == (one.contents else "")
  }
}
