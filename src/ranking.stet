// The rules under "Which variant opens" in README.md, as claims use them. They share no code with
// src/context.stet, so that a slip there can't change both.

import ./context { Context }
import ./label { Label, Region }

// A part that the variant leaves out always fits, and one that the preference leaves out offers
// nothing.
pub spec fn suits(label: Label, preference: Label) -> Bool {
  if label.language != 0 and label.language != preference.language { return false }
  if label.script != 0 and label.script != preference.script { return false }
  if label.region != 0 and label.region != preference.region { return false }
  label.width <= preference.width and label.height <= preference.height
}

pub spec fn accepts(context: Context, label: Label) -> Bool {
  any preference in context.preferences { suits(label, preference) }
}

spec fn first_suited(context: Context, label: Label) -> Int {
  context.preferences.find_where(wish => suits(label, wish)) else context.preferences.size
}

spec fn are_alike(a: Label, b: Label) -> Bool {
  a.language == b.language and a.script == b.script and a.width == b.width and a.height == b.height
}

// A run is known by where it starts, which is after the last earlier preference that's unlike it.
pub spec fn run_of(context: Context, position: Int) -> Int {
  wish = context.preferences.get(position) else return context.preferences.size
  1 + (context.preferences[..position].find_last_where(other => not are_alike(other, wish)) else -1)
}

pub spec fn first_run(context: Context, label: Label) -> Int {
  opaque

  run_of(context, first_suited(context, label))
}

spec fn wishes_in(context: Context, run: Int) -> [Label] {
  first = context.preferences.get(run) else return []
  rest = context.preferences[run..]
  rest[..rest.find_where(wish => not are_alike(wish, first)) else rest.size]
}

// Where a run first has this region, or else last. That goes for having no region too.
pub spec fn turn_in(context: Context, run: Int, region: Region) -> Int {
  opaque

  wishes = wishes_in(context, run)
  wishes.find_where(wish => wish.region == region) else wishes.size
}

pub spec fn region_turn(context: Context, label: Label) -> Int {
  turn_in(context, first_run(context, label), label.region)
}

// A variant with no language comes where the caller lists `*`, or else last.
pub spec fn turn(context: Context, label: Label) -> Int {
  opaque

  if label.language != 0 { return first_run(context, label) }
  run_of(
    context,
    context.preferences.find_where(wish => wish.language == 0) else context.preferences.size,
  )
}

spec fn pixels(label: Label) -> Int { Int(label.width) * label.height }

pub spec fn beats(context: Context, label: Label, rival: Label) -> Bool {
  if not accepts(context, label) { return false }
  if not accepts(context, rival) { return true }
  if turn(context, label) != turn(context, rival) {
    turn(context, label) < turn(context, rival)
  } else if first_run(context, label) != first_run(context, rival) {
    first_run(context, label) < first_run(context, rival)
  } else if (label.script == 0) != (rival.script == 0) {
    rival.script == 0
  } else if region_turn(context, label) != region_turn(context, rival) {
    region_turn(context, label) < region_turn(context, rival)
  } else if pixels(label) != pixels(rival) {
    pixels(label) > pixels(rival)
  } else {
    // The height only decides between labels of no width, which no text parses to.
    (label.width, label.height) > (rival.width, rival.height)
  }
}

// This is why refusing a repeated label is all that it takes to prevent ties.
pub proof fn only_equal_labels_tie(context: Context, a: Label, b: Label) {
  require accepts(context, a)

  claim (a == b) == (not beats(context, a, b) and not beats(context, b, a))
}
