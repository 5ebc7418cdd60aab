// Leaving out copies mustn't take time for each byte and context.

import random
import variantfs { Context, Volume }
import ./helpers { check, check_time, paired_fleet, time_of, variants }

fn one_large_name(last_byte_for_screen: u8, expected: [Text]) {
  var volume = Volume.new(61 << 20), contents = List.filled(20 << 20, u8(1))
  for path in ["v;fr", "v;fr-BE"] { volume.add_file(path, contents) }
  contents[contents.size - 1] = last_byte_for_screen
  volume.add_file("v;fr@320x240", contents)

  fleet = List.filled(5000, Context.parse("fr-BE@320x240")) + [Context.parse("fr@320x240")]
  time = time_of(() => {
    check(variants(volume.trimmed(fleet, leave_out_copies: true), "/") == expected, "{expected}")
  })

  check_time("keeping {expected}", time, 1s)
}

fn pictures(count: Size) {
  var volume = Volume.new(count * 3 * 1_536_000 + (1 << 20))
  for number in 0..count {
    picture = List.filled(1_536_000, u8.wrap(number))
    for label in ["*", "*-CH", "*@480x800"] { volume.add_file("{number};{label}", picture) }
  }

  fleet = paired_fleet()
  plain = time_of(() => { _ = volume.trimmed(fleet) })
  time = time_of(() => {
    kept = volume.trimmed(fleet, leave_out_copies: true).list_variants("/")
    check(kept.size == 2 * count and kept.all(one => "{one.label}" != "*-CH"), "no copies")
  })

  check_time("{count} pictures", time, plain * 3 + 500ms)
}

const regions: List<Text> = ["", "-BE", "-CA", "-CH", "-LU"]
const screens: List<Text> = ["", "@1x1", "@2x2", "@3x3"]

// One name, most of whose files are equal. The rest differ in their last byte, which is the slowest
// to find out. A seed gives the same variants whatever their size.
fn drawn_name(seed: u64, size: Size) -> Volume {
  var rng = random.new(seed), volume = Volume.new(40 * size + (1 << 13))
  var contents = List.filled(size, u8(0))
  for language in ["*", "fr"] {
    for region in regions {
      for screen in screens {
        contents[size - 1] = if rng.below(6) == 0 { 1 } else { 0 }
        if rng.below(4) > 0 { volume.add_file("v;{language}{region}{screen}", contents) }
      }
    }
  }

  volume
}

// Each context is a run of regions, so that other variants come between a copy and its original.
fn drawn_fleet(edit rng: random.Rng) -> List<Context> {
  kinds = List.filled_by(2 + rng.below(20), _ => {
    (language, screen) = (["en", "fr"][rng.below(2)], screens[rng.below(screens.size)])
    run = List.filled_by(
      1 + rng.below(3),
      _ => language + regions[rng.below(regions.size)] + screen,
    )
    Context.parse(run.join(","))
  })

  List.filled_by(20_000, i => kinds[i % kinds.size])
}

// The time for large files and the time for a large fleet may add up, but not multiply.
fn costs_add_up(seed: u64) {
  var rng = random.new(seed)
  fleet = drawn_fleet(edit rng)
  (small, large) = (drawn_name(seed, 1), drawn_name(seed, 1 << 20))
  for leave_out_copies in [false, true] {
    for_fleet = time_of(() => { _ = small.trimmed(fleet, leave_out_copies) })
    for_files = time_of(() => { _ = large.trimmed(fleet[..22], leave_out_copies) })
    for_both = time_of(() => { _ = large.trimmed(fleet, leave_out_copies) })
    check_time("seed {seed}", for_both, (for_fleet + for_files) * 3 + 100ms)
  }
}

fn main() {
  for seed in 0..30 { costs_add_up(u64(seed)) }
  one_large_name(1, ["v;fr", "v;fr@320x240"])
  one_large_name(2, ["v;fr@320x240", "v;fr-BE"])
  pictures(50)
}
