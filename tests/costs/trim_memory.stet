// A trim mustn't take memory for each directory and context.

import random
import variantfs { Context, Volume }
import ./helpers { check, check_memory, language, paired_fleet, variants }

fn merchants() {
  var volume = Volume.new(8 << 20)
  for number in 0..50_000 {
    volume.add_directory("{number}")
    volume.add_file("{number}/name", number.zero_pad(30))
  }

  fleet = paired_fleet()
  for leave_out_copies in [false, true] {
    trimmed = volume.trimmed(fleet, leave_out_copies)
    check(trimmed.read(fleet[0], "49999/name") == 49_999.zero_pad(30), "the last merchant's name")
    check_memory("50,000 merchants", 100)
  }
}

fn regional_directories() {
  var volume = Volume.new(8 << 20)
  for number in 0..20_000 {
    for label in ["*", "*-CH"] {
      volume.add_directory("{number};{label}")
      volume.add_file("{number};{label}/logo", label)
    }
  }

  fleet = paired_fleet()
  for leave_out_copies in [false, true] {
    trimmed = volume.trimmed(fleet, leave_out_copies)
    check(variants(trimmed, "/").size == 40_000, "every directory")
    for number in 0..20_000 {
      check(trimmed.read(fleet[0], "{number}/logo") == "*-CH", "the Swiss logo in CH")
      check(trimmed.read(fleet[1], "{number}/logo") == "*", "the plain logo in DE")
    }

    check_memory("40,000 regional directories", 100)
  }
}

fn drawn_label(edit rng: random.Rng) -> Text {
  tongue: Text = if rng.below(3) == 0 { "*" } else { language(rng.below(40)) }
  tongue + ["", "-CH", "-DE"][rng.below(3)] + ["", "@320x240"][rng.below(2)]
}

// The names are spread over the root and a few of its descendants. Each has its own labels, so that
// few of them divide the fleet in the same way.
fn drawn_tree(seed: u64) {
  var rng = random.new(seed), volume = Volume.new(8 << 20)
  var parents: List<Text> = [""]
  (most_parents, most_variants) = (1 + rng.below(4), 1 + rng.below(4))
  for number in 0..8000 {
    name = "{parents[rng.below(parents.size)]}/{number}"
    volume.add_directory(name)
    if parents.size < most_parents { parents.push(name) }
    for label in Set.of(List.filled_by(rng.below(most_variants), _ => drawn_label(edit rng))) {
      if label == "*" { continue }
      path = "{name};{label}"
      if rng.below(4) == 0 { volume.add_file(path, "x") } else { volume.add_directory(path) }
    }
  }

  _ = volume.trimmed(paired_fleet(), leave_out_copies: seed % 2 == 0)
  check_memory("seed {seed}", 50)
}

// Only another directory beside a path makes its depth cost memory.
fn deep_path_beside_files() {
  var volume = Volume.new(1 << 20), path = ""
  for _ in 0..3000 {
    for name in ["a", "z"] { volume.add_file("{path}/{name}", "x") }
    path.add("/m")
    volume.add_directory(path)
  }

  _ = volume.trimmed(paired_fleet())
  check_memory("a path of 3,000 steps", 50)
}

fn main() {
  deep_path_beside_files()
  for seed in 0..8 { drawn_tree(u64(seed)) }
  regional_directories()
  merchants()
}
