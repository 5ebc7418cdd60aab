import crc
import variantfs { Context, Error, Listed, Volume }
import ./samples { full_volume, terminal_volume, variants, volume_of }

test "a mounted image reads as its volume did, and can be changed" {
  original = terminal_volume()
  var volume = Volume.mount(original.to_image())
  expect volume.to_image() == original.to_image() and volume.free_bytes() == original.free_bytes()
  expect volume.read(Context.parse("fr"), "help/card") == "help;fr/card"
  volume.add_directory("help;de")
  expect variants(volume, "help;de") == []
  expect variants(Volume.mount(Volume.new(4096).to_image()), "/") == []
}

// Images outlive the code that made them, and a round trip can't see a change to both directions.
test "the format of an image, worked by hand" {
  var image = List.filled(2 * 4096 + 8, u8(0))
  header = concat(["variant1", [0, 0, 0, 0], [0, 0, 0, 1]])
  offsets: List<u8> = [0, 2, 0, 8, 0, 37, 0, 85]
  help = concat([[0, 0, 0, 0, 4], "help"])
  filipino = concat(["fil", "d", [0, 0, 0, 0], [0, 0, 0, 0], [0, 0, 0, 1, 0, 0, 0, 0]])
  pin = concat([[0, 0, 0, 1, 3], "pin"])
  neutral = concat([[0, 0, 0], "f", [0, 0, 0, 0], [0, 0, 0, 0], [0, 0, 0, 3, 0, 0, 0, 3]])
  serbian = concat(["sr\0", "f", "latn", [1, 64, 0, 240], [0, 0, 0, 7, 0, 0, 0, 4]])
  block = concat([offsets, help, filipino, pin, neutral, serbian])
  image[..header.size].copy_from(header)
  image[4096..4096 + block.size].copy_from(block)
  image = forged(image, image.size - 7, "UnosPIN")

  var volume = Volume.new(image.size)
  volume.add_directory("help;fil")
  volume.add_file("help;fil/pin", "PIN")
  volume.add_file("help;fil/pin;sr-Latn@320x240", "Unos")
  expect volume.to_image() == image

  mounted = Volume.mount(image)
  expect mounted.read(Context.parse("fil"), "help/pin") == "PIN"
  expect mounted.read(Context.parse("sr-Latn@320x240, fil"), "help/pin") == "Unos"
}

test "mounting puts a crowded name's blocks back in order" {
  var volume = Volume.new(1 << 16)
  for name in ["z", "logo"] {
    for width in 1..=420 { volume.add_file("{name};*@{width}x64", "{width}") }
  }

  // This moves the last blocks of the disk into the places of earlier ones.
  for width in 1..=420 { volume.remove("z;*@{width}x64") }
  expect variants(Volume.mount(volume.to_image()), "/") == variants(volume, "/")
}

test "an image has no trace of what was removed, replaced or trimmed" {
  var volume = terminal_volume()
  expect not volume.trimmed([Context.parse("fr")]).to_image().contains("refunds")
  volume.remove("help;en/refunds")
  volume.replace_file("pin;fr", "Code ?")
  expect not volume.to_image().contains(each("refunds", "pin;fr"))
}

test "an image that's cut short, extended or has a flipped bit is refused" {
  image = volume_of(["pin"]).trimmed([Context.new([])]).to_image()
  expect Volume.mount(image).free_bytes() == 0
  expect Volume.mount([]) fails :not_an_image
  expect Volume.mount(image[1..]) fails :not_an_image
  expect Volume.mount(image[..image.size - 1]) fails :bad_checksum
  expect Volume.mount(image + [0]) fails :bad_checksum
  for at in [8, 15, 100, 4096, image.size - 1] {
    var damaged = image
    damaged[at] ^= 1
    expect Volume.mount(damaged) fails :bad_checksum
  }
}

test "a refused image prints what's wrong with it" {
  var image = full_volume().to_image()
  image[image.size - 1] ^= 1
  expect Volume.mount(image) fails damaged and "{damaged}" == "the image doesn't match its checksum"
  expect Volume.mount([]) fails empty and "{empty}" == "this isn't the image of a volume"
}

// Overwrites part of an image, and makes its checksum match.
fn forged(take image: List<u8>, at: Int, bytes: [u8]) -> List<u8> {
  image[at..at + bytes.size].copy_from(bytes)
  image.store_be32(8, crc.crc32c(0, image[12..]))
  image
}

fn small_image() -> List<u8> {
  var volume =
    volume_of(["a;de/", "a;de/b;en/", "a;de/b;en/c;fr", "a;de/b;en/c;it", "d;sr-Latn@1x1"])
  volume.resize(2 * 4096 + 50)
  volume.to_image()
}

// Overwrites part of the record that starts with this language and kind.
fn with_forged_record(start: Str, offset: Int, bytes: [u8]) -> List<u8> {
  image = small_image()
  forged(image, (image.find_bytes(start) else panic("the record exists")) + offset, bytes)
}

test "a forged image can't bring in a tie, a loop, an orphan or an overlap" {
  expect Volume.mount(with_forged_record("it\0f", 0, "fr")) fails :bad_blocks
  expect Volume.mount(with_forged_record("fr\0f", 0, "IT")) fails :bad_blocks
  for id in [0, 1, 9] {
    expect Volume.mount(with_forged_record("en\0d", 15, [u8(id)])) fails :bad_tree
  }

  expect Volume.mount(with_forged_record("it\0f", 15, [27])) fails :bad_files
  expect Volume.mount(with_forged_record("sr\0f", 15, [51])) fails :bad_files
  expect Volume.mount(with_forged_record("sr\0f", 15, [50])) fails :bad_files
}

test "a forged image can't bring in a language or a script that isn't letters" {
  expect Volume.mount(with_forged_record("sr\0f", each(2, 7), "_")) fails :bad_blocks
}

test "a forged script is refused unless it's four letters in lower case" {
  offset = each(4..8)
  for byte in 0..256 {
    image = with_forged_record("sr\0f", offset, [u8(byte)])
    if u8(byte) is 'a'..='z' {
      expect Volume.mount(image).to_image() == image
    } else {
      expect Volume.mount(image) fails :bad_blocks
    }
  }
}

test "a forged image can't bring in a region that no label could have" {
  var volume = Volume.new(2 * 4096)
  volume.add_file("pin;{each("fr", "fr-Latn")}-CA", "")
  image = volume.to_image()
  at = try image.find_bytes("fr\0F") + 6
  for number in 0..1 << 12 {
    changed = forged(image, at, ((image.load_be16(at) & 0xf000) | u16(number)).be_bytes())
    if 1 <= number <= 1676 {
      expect Volume.mount(changed).to_image() == changed
    } else {
      expect Volume.mount(changed) fails :bad_blocks
    }
  }
}

test "a forged image can't bring in a script that isn't letters beside a region" {
  image = volume_of(["pin;sr-Latn-RS"]).to_image()
  at = try image.find_bytes("sr\0F") + 4
  (shift, number) = (each(12, 17, 22, 27), u32(each(0, 27, 31)))
  word = (image.load_be32(at) & ~(u32(31) << shift)) | (number << shift)
  expect Volume.mount(forged(image, at, word.be_bytes())) fails :bad_blocks
}

test "an image with bytes in its padding is refused" {
  image = volume_of(["pin"]).to_image()
  expect Volume.mount(forged(image, 100, "4111111111111111")) fails :not_an_image
  expect Volume.mount(forged(image, 8000, "4111111111111111")) fails :bad_blocks
}

test "an image whose block ends before its last variant is refused" {
  image = volume_of(["help;en/", "help;fr/"]).to_image()
  end = image.load_be16(4096 + 4)
  expect Volume.mount(forged(image, 4096 + 4, (end - 20).be_bytes())) fails :bad_blocks
}

test "directory ids don't wrap around to the root's" {
  image = volume_of(["a;de/"]).to_image()
  var volume = Volume.mount(forged(image, try image.find_bytes("de\0d") + 12, [255, 255, 255, 255]))
  expect volume.add_directory("b") fails Error { reason: :out_of_ids, .. }
}

// With `fill_first`, each file first grows to take all of the free space.
fn remove_all(edit volume: Volume, directory: Str, fill_first: Bool = false) {
  for listed in volume.list_variants(directory) {
    path = "{directory}/{listed.name};{listed.label}"
    if listed.kind is :directory {
      remove_all(edit volume, path, fill_first)
    } else if fill_first {
      volume.replace_file(path, "x".repeat(listed.size + volume.free_bytes()))
    }

    volume.remove(path)
  }
}

test "an image with any byte of its directory forged is refused, or is a sound volume" {
  image = small_image()
  at = if each(true, false) { each(12..16) } else { 4096 + each(0..140) }
  for byte in [0, 255, '/', 'd', image[at] +% 1, image[at] -% 1, image[at] +% 20] {
    var volume = Volume.mount(forged(image, at, [byte])) catch problem {
      expect problem is :bad_blocks | :bad_tree | :bad_files
      continue
    }

    remove_all(edit volume, "", fill_first: true)
    expect volume.to_image() == Volume.new(image.size).to_image()
  }
}

// Five blocks, with a name that fills one and runs into the next, long names and nested
// directories.
fn large_image() -> List<u8> {
  var volume = volume_of(["d;de/", "d;de/e;en/", "d;de/e;en/f;fr", "z"])
  volume.resize(1 << 16)
  for width in 1..=206 { volume.add_file("m;*@{width}x1", "{width % 10}") }
  for number in 10..34 {
    volume.add_file("d;de/{number}".pad_end(250, '.'), "{number}")
  }

  volume.resize(volume.capacity() - volume.free_bytes() + 50)
  volume.to_image()
}

// Whatever is mounted has to keep the rules: it lists just what opens, trims to a volume that reads
// the same, and gives back all of its room when it's emptied.
fn expect_refused_or_sound(take image: List<u8>) {
  capacity = image.size
  var volume = Volume.mount(image) catch problem {
    expect problem is :bad_blocks | :bad_tree | :bad_files
    return
  }

  reader = Context.parse("de@205x1, en, fr")
  expect view(volume.trimmed([reader]), reader, "") == view(volume, reader, "")
  remove_all(edit volume, "")
  expect volume.to_image() == Volume.new(capacity).to_image()
}

// Opens everything that's listed, and returns the paths and contents.
fn view(volume: Volume, reader: Context, directory: Str) -> List<(Text, List<u8>)> {
  var seen = List<(Text, List<u8>)>()
  for listed in volume.list(reader, directory) {
    path = "{directory}/{listed.name}"
    opened = volume.open(reader, path)
    expect opened.label == listed.label and opened.contents.size == listed.size
    seen.push((path, copy opened.contents))
    if listed.kind is :directory { seen.append(view(volume, reader, path)) }
  }

  seen
}

test "an image of several blocks with the edges of any block forged is refused, or is sound" {
  set_time_limit(120s)
  image = large_image()
  expect image.load_be32(12) == 5
  start = 4096 * each(1..=5)
  count = Int(image.load_be16(start))
  (first, last) = (image.load_be16(start + 2), image.load_be16(start + 2 * count))
  end = image.load_be16(start + 2 * count + 2)

  // The count and the offsets, the first and last keys, and the last record.
  for (from, size) in [(0, Int(first)), (first, 7), (last, 7), (end - 20, 20)] {
    for at in start + from..start + from + size {
      for byte in [image[at] +% 1, image[at] -% 1] {
        expect_refused_or_sound(forged(image, at, [byte]))
      }
    }
  }
}

data Forgery { block: u8, at: u16, byte: u8 }

test "an image of several blocks with any bytes forged is refused, or is sound" (
  forgeries: [Forgery; 3],
) {
  set_time_limit(120s)
  var image = large_image()
  for forgery in forgeries {
    image = forged(image, 4096 * (1 + Int(forgery.block) % 5) + forgery.at % 4096, [forgery.byte])
    expect_refused_or_sound(image)
  }
}

test "an image's blocks may be in any order, but none may be repeated" {
  image = large_image()
  (from, to) = (4096 * each(1..=5), 4096 * each(1..=5))
  if from == to { return }
  repeated = forged(image, to, image[from..from + 4096])
  expect Volume.mount(repeated) fails :bad_blocks

  swapped = Volume.mount(forged(repeated, from, image[to..to + 4096]))
  reader = Context.parse("de@205x1, en, fr")
  expect view(swapped, reader, "") == view(Volume.mount(image), reader, "")
}

// All that the calls show of a volume with nothing but files, in its root.
fn files_in(volume: Volume) -> List<(Listed, List<u8>)> {
  volume.list_variants("/").map(listed => {
    (listed, copy volume.read(Context.new([listed.label]), listed.name))
  })
}

// It has a header, two blocks, a gap, two files and a hole between them.
fn volume_with_every_part() -> Volume {
  var volume = Volume.new(3 * 4096 + 50)
  for name in ["a;fr", "hole", "b;sr-Latn@2x2"] { volume.add_file(name, name) }
  for number in 10..26 { volume.add_file("{number}".pad_end(250, '.'), "") }
  volume.remove("hole")
  volume
}

test "no byte of an image can change without being refused or showing in the volume" {
  set_time_limit(120s)
  volume = volume_with_every_part()
  (image, files) = (volume.to_image(), files_in(volume))
  expect image.load_be32(12) == 2
  for at in 12..image.size {
    mounted = Volume.mount(forged(image, at, [image[at] ^ 1])) catch _ { continue }
    expect files_in(mounted) != files
  }
}

test "a crowded name can't repeat a label in its second block, or leave room in its first" {
  image = large_image()
  second = try image.find_bytes([0, 205, 0, 1, 0, 0])
  expect Volume.mount(forged(image, second, [0, 204])) fails :bad_blocks

  // This block has one entry, which ends at 4092.
  first = try image.find_bytes([0, 1, 0, 6, 15, 252])
  expect Volume.mount(forged(image, first + 4, u16(4072).be_bytes())) fails :bad_blocks
}

test "a flipped bit anywhere in an image is noticed" (at: u16, bit: u8) {
  var image = terminal_volume().to_image()
  position = Int(at) % image.size
  image[position] ^= 1 << (bit % 8)
  expect Volume.mount(image) fails :not_an_image | :bad_checksum
}

test "an image has no trace of removed names as blocks split, merge and move" {
  var volume = Volume.new(1 << 16)
  names = List.filled_by(60, number => "<{number * 7 % 60}>".pad_end(200, '.'))
  for name in names { volume.add_file(name, name) }
  for name in names {
    volume.remove(name)
    expect not volume.to_image().contains(name.trim_chars("."))
  }
}
