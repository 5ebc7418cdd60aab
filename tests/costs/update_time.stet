// Removing a file and adding it back mustn't take time for the whole volume, however full that is.

import variantfs { Context, Volume }
import ./helpers { check, check_time, time_of }

const file_count = 320_000

fn name(number: Int) -> Text { "t{number.zero_pad(6)}" }

fn old_contents(number: Int) -> Text { number.zero_pad(200) }

fn new_contents(number: Int, size: Size) -> Text { "{number}".pad_end(size, '!') }

// Gives new contents of this size to 2,000 files that are `stride` apart.
fn updated(take volume: Volume, stride: Int, size: Size) -> Volume {
  title = "one in {stride}, to {size} bytes, with {volume.free_bytes()} free"
  time = time_of(() => {
    for number in 0..2000 * stride by stride {
      volume.remove(name(number))
      volume.add_file(name(number), new_contents(number, size))
    }
  })

  check_time(title, time, 500ms)
  french = Context.parse("fr")
  for checked in [volume, Volume.mount(volume.to_image())] {
    for number in 0..file_count {
      is_new = number % stride == 0 and number < 2000 * stride
      expected = if is_new { new_contents(number, size) } else { old_contents(number) }
      check(checked.read(french, name(number)) == expected, "each file to read back")
    }
  }

  volume
}

fn main() {
  var master = Volume.new(100 << 20)
  for number in 0..file_count { master.add_file(name(number), old_contents(number)) }
  full = master.trimmed([Context.parse("fr")])
  check(updated(full, 1, 200).free_bytes() == 0, "no free space")

  var roomy = copy full
  roomy.resize(full.capacity() + (1 << 20))
  for size in [200, 100] {
    _ = updated(copy roomy, 160, size)
    _ = updated(copy full, 160, size)
  }
}
