// A trim mustn't take memory for each directory and context.

import variantfs { Context, Volume }
import ./support/costs { check, check_memory, paired_fleet, variants }

fn merchants() {
  var volume = Volume.new(8 << 20)
  for number in 0..50_000 {
    volume.add_directory("{number}")
    volume.add_file("{number}/name", number.zero_pad(30))
  }

  fleet = paired_fleet()
  for leave_out_copies in [false, true] {
    trimmed = volume.trimmed(fleet, leave_out_copies)
    check(trimmed.read(fleet[0], "49999/name") == 49_999.zero_pad(30), "the last merchant's name")
    check_memory("50,000 merchants", 100)
  }
}

fn regional_directories() {
  var volume = Volume.new(8 << 20)
  for number in 0..20_000 {
    for label in ["*", "*-CH"] {
      volume.add_directory("{number};{label}")
      volume.add_file("{number};{label}/logo", label)
    }
  }

  fleet = paired_fleet()
  for leave_out_copies in [false, true] {
    trimmed = volume.trimmed(fleet, leave_out_copies)
    check(variants(trimmed, "/").size == 40_000, "every directory")
    for number in 0..20_000 {
      check(trimmed.read(fleet[0], "{number}/logo") == "*-CH", "the Swiss logo in CH")
      check(trimmed.read(fleet[1], "{number}/logo") == "*", "the plain logo in DE")
    }

    check_memory("40,000 regional directories", 100)
  }
}

fn main() {
  regional_directories()
  merchants()
}
