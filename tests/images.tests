import crc
import variantfs { Context, Error, Volume }
import ./samples { terminal_volume, variants, volume_of }

test "a mounted image reads as its volume did, and can be changed" {
  original = terminal_volume()
  var volume = Volume.mount(original.to_image())
  expect volume.to_image() == original.to_image() and volume.free_bytes() == original.free_bytes()
  expect volume.read(Context.parse("fr"), "help/card") == "help;fr/card"
  volume.add_directory("help;de")
  expect variants(volume, "help;de") == []
  expect variants(Volume.mount(Volume.new(4096).to_image()), "/") == []
}

test "mounting puts a crowded name's blocks back in order" {
  var volume = Volume.new(1 << 16)
  for name in ["z", "logo"] {
    for width in 1..=420 { volume.add_file("{name};*@{width}x64", "{width}") }
  }

  // This moves the last blocks of the disk into the places of earlier ones.
  for width in 1..=420 { volume.remove("z;*@{width}x64") }
  expect variants(Volume.mount(volume.to_image()), "/") == variants(volume, "/")
}

test "an image has no trace of what was removed, replaced or trimmed" {
  var volume = terminal_volume()
  expect not volume.trimmed([Context.parse("fr")]).to_image().contains("refunds")
  volume.remove("help;en/refunds")
  volume.replace_file("pin;fr", "Code ?")
  expect not volume.to_image().contains(each("refunds", "pin;fr"))
}

test "an image that's cut short, extended or has a flipped bit is refused" {
  image = volume_of(["pin"]).trimmed([Context.new([])]).to_image()
  expect Volume.mount(image).free_bytes() == 0
  expect Volume.mount([]) fails :not_an_image
  expect Volume.mount(image[1..]) fails :not_an_image
  expect Volume.mount(image[..image.size - 1]) fails :bad_checksum
  expect Volume.mount(image + [0]) fails :bad_checksum
  for at in [8, 15, 100, 4096, image.size - 1] {
    var damaged = image
    damaged[at] ^= 1
    expect Volume.mount(damaged) fails :bad_checksum
  }
}

// Overwrites part of an image, and makes its checksum match.
fn forged(take image: List<u8>, at: Int, bytes: [u8]) -> List<u8> {
  image[at..at + bytes.size].copy_from(bytes)
  image.store_be32(8, crc.crc32c(0, image[12..]))
  image
}

fn small_image() -> List<u8> {
  var volume =
    volume_of(["a;de/", "a;de/b;en/", "a;de/b;en/c;fr", "a;de/b;en/c;it", "d;sr-Latn@1x1"])
  volume.resize(2 * 4096 + 50)
  volume.to_image()
}

// Overwrites part of the record that starts with this language and kind.
fn with_forged_record(start: Str, offset: Int, bytes: [u8]) -> List<u8> {
  image = small_image()
  forged(image, (image.find_bytes(start) else panic("the record exists")) + offset, bytes)
}

test "a forged image can't bring in a tie, a loop, an orphan or an overlap" {
  expect Volume.mount(with_forged_record("it\0f", 0, "fr")) fails :bad_blocks
  expect Volume.mount(with_forged_record("fr\0f", 0, "IT")) fails :bad_blocks
  for id in [0, 1, 9] {
    expect Volume.mount(with_forged_record("en\0d", 15, [u8(id)])) fails :bad_tree
  }

  expect Volume.mount(with_forged_record("it\0f", 15, [27])) fails :bad_files
  expect Volume.mount(with_forged_record("sr\0f", 15, [51])) fails :bad_files
  expect Volume.mount(with_forged_record("sr\0f", 15, [50])) fails :bad_files
}

test "directory ids don't wrap around to the root's" {
  image = volume_of(["a;de/"]).to_image()
  var volume = Volume.mount(forged(image, try image.find_bytes("de\0d") + 12, [255, 255, 255, 255]))
  expect volume.add_directory("b") fails Error { reason: :out_of_ids, .. }
}

fn rewrite_and_remove_all(edit volume: Volume, directory: Str) {
  for listed in volume.list_variants(directory) {
    path = "{directory}/{listed.name};{listed.label}"
    match listed.kind {
      :directory => rewrite_and_remove_all(edit volume, path)
      :file => volume.replace_file(path, "x".repeat(listed.size + volume.free_bytes()))
    }

    volume.remove(path)
  }
}

test "an image with any byte of its directory forged is refused, or is a sound volume" {
  image = small_image()
  at = if each(true, false) { each(12..16) } else { 4096 + each(0..140) }
  for byte in [0, 255, '/', 'd', image[at] +% 1, image[at] -% 1, image[at] +% 20] {
    var volume = Volume.mount(forged(image, at, [byte])) catch problem {
      expect problem is :bad_blocks | :bad_tree | :bad_files
      continue
    }

    rewrite_and_remove_all(edit volume, "")
    expect volume.to_image() == Volume.new(image.size).to_image()
  }
}
