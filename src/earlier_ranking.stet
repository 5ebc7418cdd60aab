// The ranking as it was before there were regions. src/proved.stet shows that it still decides
// among variants that have none, so don't change it along with src/ranking.stet.

import ./context { Context }
import ./label { Label }

// A part that the variant leaves out always fits, and one that the preference leaves out offers
// nothing.
pub spec fn suits(label: Label, preference: Label) -> Bool {
  if label.language != 0 and label.language != preference.language { return false }
  if label.script != 0 and label.script != preference.script { return false }
  label.width <= preference.width and label.height <= preference.height
}

pub spec fn accepts(context: Context, label: Label) -> Bool {
  any preference in context.preferences { suits(label, preference) }
}

pub spec fn first_suited(context: Context, label: Label) -> Int {
  context.preferences.find_where(wish => suits(label, wish)) else context.preferences.size
}

// A variant with no language comes where the caller lists `*`, or else last.
pub spec fn turn(context: Context, label: Label) -> Int {
  if label.language != 0 { return first_suited(context, label) }
  context.preferences.find_where(wish => wish.language == 0) else context.preferences.size
}

spec fn pixels(label: Label) -> Int { Int(label.width) * label.height }

pub spec fn beats(context: Context, label: Label, rival: Label) -> Bool {
  if not accepts(context, label) { return false }
  if not accepts(context, rival) { return true }
  if turn(context, label) != turn(context, rival) {
    turn(context, label) < turn(context, rival)
  } else if first_suited(context, label) != first_suited(context, rival) {
    first_suited(context, label) < first_suited(context, rival)
  } else if (label.script == 0) != (rival.script == 0) {
    rival.script == 0
  } else if pixels(label) != pixels(rival) {
    pixels(label) > pixels(rival)
  } else {
    // The height only decides between labels of no width, which no text parses to.
    (label.width, label.height) > (rival.width, rival.height)
  }
}
