// What this folder's programs have in common. They're tests, which test/costs.sh builds and runs.

import unix { Process }
import variantfs { Context, Volume }

pub fn check(is_true: Bool, what: Str) {
  if not is_true { panic("expected {what}") }
}

// This is the processor's time, so that other work on the machine doesn't count.
pub fn time_of<E>(work: fn() fails E) -> Duration fails E {
  start = time_used()
  work()
  time_used() - start
}

fn time_used() -> Duration {
  :ok(user, system, _) = Process.resource_usage() else panic("can't measure this process")
  Duration.from_ms((user + system) / 1000)
}

pub fn check_time(title: Str, time: Duration, limit: Duration) {
  Console.print("{title}: {time}")
  check(time <= limit, "{title} to take at most {limit}")
}

pub fn variants(volume: Volume, path: Str) -> List<Text> {
  volume.list_variants(path).map(listed => "{listed.name};{listed.label}")
}

// Returns "aa" for 0, "ab" for 1, and so on.
pub fn language(number: Int) -> Text {
  "{Char(u8('a' + number / 26))}{Char(u8('a' + number % 26))}"
}

// Each ordered pair of 40 languages, in CH and then in DE, which makes 3,120 contexts.
pub fn paired_fleet() -> List<Context> {
  var fleet = List<Context>()
  for first in 0..40 {
    for second in 0..40 {
      if first == second { continue }
      card = Context.parse("{language(first)}, {language(second)}").on_screen(480, 800)
      for region in ["CH", "DE"] { fleet.push(card.in_region(region)) }
    }
  }

  fleet
}

// The peak is that of the whole script so far.
pub fn check_memory(title: Str, most_mib: Int) {
  :ok(_, _, peak) = Process.resource_usage() else panic("can't measure this process")
  Console.print("{title}: {peak >> 20} MiB")
  check(peak < most_mib << 20, "{title} to take less than {most_mib} MiB")
}
