// The rules under "Which variant opens" in README.md, as claims use them. They share no code with
// src/context.stet, so that a slip there can't change both.

import ./context { Context }
import ./label { Label }

// A part that the variant leaves out always fits, and one that the preference leaves out offers
// nothing.
pub spec fn suits(label: Label, preference: Label) -> Bool {
  if label.language != 0 and label.language != preference.language { return false }
  if label.script != 0 and label.script != preference.script { return false }
  if label.region != 0 and label.region != preference.region { return false }
  label.width <= preference.width and label.height <= preference.height
}

pub spec fn accepts(context: Context, label: Label) -> Bool {
  any preference in context.preferences { suits(label, preference) }
}

spec fn first_suited(context: Context, label: Label) -> Int {
  context.preferences.find_where(wish => suits(label, wish)) else context.preferences.size
}

// A variant with no language comes where the caller lists `*`, or else last.
spec fn turn(context: Context, label: Label) -> Int {
  if label.language != 0 { return first_suited(context, label) }
  context.preferences.find_where(wish => wish.language == 0) else context.preferences.size
}

spec fn pixels(label: Label) -> Int { Int(label.width) * label.height }

pub spec fn beats(context: Context, label: Label, rival: Label) -> Bool {
  if not accepts(context, label) { return false }
  if not accepts(context, rival) { return true }
  if turn(context, label) != turn(context, rival) {
    turn(context, label) < turn(context, rival)
  } else if first_suited(context, label) != first_suited(context, rival) {
    first_suited(context, label) < first_suited(context, rival)
  } else if (label.script == 0) != (rival.script == 0) {
    rival.script == 0
  } else if (label.region == 0) != (rival.region == 0) {
    rival.region == 0
  } else if pixels(label) != pixels(rival) {
    pixels(label) > pixels(rival)
  } else {
    // The height only decides between labels of no width, which no text parses to.
    (label.width, label.height) > (rival.width, rival.height)
  }
}

// This is why refusing a repeated label is all that it takes to prevent ties.
pub proof fn only_equal_labels_tie(context: Context, a: Label, b: Label) {
  require accepts(context, a)

  claim (a == b) == (not beats(context, a, b) and not beats(context, b, a))
}
