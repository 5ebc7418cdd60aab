// Leaving out copies mustn't take time for each byte and context.

import variantfs { Context, Volume }
import ./support/costs { check, check_time, paired_fleet, time_of, variants }

fn one_large_name(last_byte_for_screen: u8, expected: [Text]) {
  var volume = Volume.new(61 << 20), contents = List.filled(20 << 20, u8(1))
  for path in ["v;fr", "v;fr-BE"] { volume.add_file(path, contents) }
  contents[contents.size - 1] = last_byte_for_screen
  volume.add_file("v;fr@320x240", contents)

  fleet = List.filled(5000, Context.parse("fr-BE@320x240")) + [Context.parse("fr@320x240")]
  time = time_of(() => {
    check(variants(volume.trimmed(fleet, leave_out_copies: true), "/") == expected, "{expected}")
  })

  check_time("keeping {expected}", time, 1s)
}

fn pictures(count: Size) {
  var volume = Volume.new(count * 3 * 1_536_000 + (1 << 20))
  for number in 0..count {
    picture = List.filled(1_536_000, u8.wrap(number))
    for label in ["*", "*-CH", "*@480x800"] { volume.add_file("{number};{label}", picture) }
  }

  fleet = paired_fleet()
  plain = time_of(() => { _ = volume.trimmed(fleet) })
  time = time_of(() => {
    kept = volume.trimmed(fleet, leave_out_copies: true).list_variants("/")
    check(kept.size == 2 * count and kept.all(one => "{one.label}" != "*-CH"), "no copies")
  })

  check_time("{count} pictures", time, plain * 3 + 500ms)
}

fn main() {
  one_large_name(1, ["v;fr", "v;fr@320x240"])
  one_large_name(2, ["v;fr@320x240", "v;fr-BE"])
  pictures(50)
}
