// Decides which of a name's variants a caller gets. Opening, listing and trimming all ask `choose`.

must only panic explicitly

import ./label { BadLabel, Label, Pixels, Region, is_region, region_named }
import ./ranking { accepts, beats, first_run, region_turn, run_of, turn, turn_in }

// A caller's preferences, with the most wanted first.
pub type Context { pub readonly preferences: List<Label> } where preferences.size > 0

// A caller with no preferences is treated as asking for `*`.
pub fn Context.new(preferences: [Label]) -> Context {
  claim result.preferences == if preferences.is_empty() { [Label.neutral()] } else { preferences }

  Context { preferences: if preferences.is_empty() { [Label.neutral()] } else { copy preferences } }
}

// Reads labels with commas between them, as in "sr-Latn, en".
pub fn Context.parse(text: Str) -> Context fails BadLabel {
  spec parts = text.parts(',')
  claim succeeds == every part in parts { label_in(part) is not none }
  claim if succeeds {
    result.preferences.size == parts.size
      and every i, preference in result.preferences { preference == label_in(parts[i]) }
  }

  var preferences = List<Label>()
  for preference in text.split(',') {
    invariant preferences.size <= parts.size, _rest.remaining() == parts[preferences.size..]
    invariant every i, earlier in preferences { earlier == label_in(parts[i]) }

    preferences.push(Label.parse(preference.trim()))
  }

  Context.new(preferences)
}

// The label in one of those parts, which may have white space around it.
spec fn label_in(part: [u8]) -> Label? {
  text = part.trim()
  if text.size > Size.max_items() or not is_utf8(text) { return none }
  if Label.parse(text) returns parsed { parsed } else { none }
}

// States the caller's real screen. A preference with no screen gets it, and any other is capped.
pub fn Context.on_screen(self, width: Pixels, height: Pixels) -> Context {
  claim result.preferences.size == @preferences.size
  claim every i, wish in @preferences {
    given = result.preferences[i]
    (given.language, given.script, given.region) == (wish.language, wish.script, wish.region)
      and if wish.width == 0 {
        given.width == width and given.height == height
      } else {
        given.width == min(Int(wish.width), width) and given.height == min(Int(wish.height), height)
      }
  }

  Context.new(@preferences.map(preference => {
    if preference.width == 0 {
      return Label { ..preference, width: u16(width), height: u16(height) }
    }

    Label {
      ..preference,
      width: min(preference.width, u16(width)),
      height: min(preference.height, u16(height)),
    }
  }))
}

// States the caller's own region, such as "CH" or "419". Each preference that doesn't have it gets
// a copy that does, just before it.
pub fn Context.in_region(self, text: Str) -> Context fails BadLabel {
  claim never panics
  claim succeeds == is_region(text.lower_ascii())
  claim if succeeds and region_named(text) returns region {
    result.preferences == @preferences.flat_map(wish => {
      if wish.region == region { [wish] } else { [Label { ..wish, region }, wish] }
    })
  }

  region = region_named(text)
  var preferences = List<Label>()
  for preference in @preferences {
    if preference.region != region { preferences.push(Label { ..preference, region }) }
    preferences.push(preference)
  }

  Context { preferences }
}

// Whether a preference offers everything that a variant's label names.
pub fn fits(label: Label, preference: Label) -> Bool {
  (label.language == 0 or label.language == preference.language)
    and (label.script == 0 or label.script == preference.script)
    and (label.region == 0 or label.region == preference.region)
    and label.width <= preference.width
    and label.height <= preference.height
}

// Neighbors that are equal apart from their regions form a run.
fn share_a_run(first: Label, second: Label) -> Bool {
  Label { ..first, region: second.region } == second
}

// Returns the position at which a preference's run starts.
fn start_of_run(context: Context, position: Int) -> Size {
  require 0 <= position < context.preferences.size
  claim result == run_of(context, position), result <= position

  preferences = context.preferences
  var start = position
  while start > 0 and share_a_run(preferences[start - 1], preferences[position]) { start -= 1 }
  start
}

// Returns how far into a run it first has this region, or else the run's length.
fn place_in_run(context: Context, start: Int, region: Region) -> Size {
  require 0 <= start < context.preferences.size
  claim result == turn_in(context, start, region)

  preferences = context.preferences
  var place = start
  while place < preferences.size
      and preferences[place].region != region
      and share_a_run(preferences[place], preferences[start]) {
    place += 1
  }

  place - start
}

// The greater rank wins, and each field only counts when those above it are equal.
pub data Rank {
  // For a label with a language, this is its priority. The others come where the caller first lists
  // the language `*`, or else last, so that they don't hide the caller's second language.
  language_priority: Int,
  // Minus the position at which the first run that the label fits starts.
  priority: Int,
  has_script: Bool,
  // Minus the place of the label's region in that run.
  region_priority: Int,
  area: Int,
  width: u16,
  height: u16,
}

pub Rank is Ordered

// Returns none for a label that fits no preference.
pub fn rank(context: Context, label: Label) -> Rank? {
  claim (result is not none) == accepts(context, label)
  claim if result is some(own) {
    own.language_priority == -turn(context, label)
      and own.priority == -first_run(context, label)
      and own.region_priority == -region_turn(context, label)
  }

  preferences = context.preferences
  position = try preferences.find_where(preference => fits(label, preference))
  start = start_of_run(context, position)
  language_position = if label.language != 0 {
    start
  } else {
    preferences.find_where(preference => preference.language == 0) else preferences.size
  }

  Rank {
    language_priority: -language_position,
    priority: -start,
    has_script: label.script != 0,
    region_priority: -place_in_run(context, start, label.region),
    area: Int(label.width) * label.height,
    width: label.width,
    height: label.height,
  }
}

// Comparing ranks gives the order that README.md describes.
pub proof fn ranks_follow_the_rules(context: Context, label: Label, rival: Label) {
  claim if rank(context, label) is some(own) and rank(context, rival) is some(other) {
    beats(context, label, rival) == (own > other)
  }
}

fn has_language(context: Context, language: u32) -> Bool {
  language == 0 or context.preferences.any(preference => preference.language == language)
}

// Returns the position of the best of `count` labels. They come from a function so that a lookup
// can read them where they lie in a block.
pub fn choose(context: Context, count: Size, label_at: pure fn(Int) -> Label) -> Int? {
  claim (result is none) == every i in 0..count { not accepts(context, label_at(i)) }
  claim if result is some(chosen) {
    0 <= chosen < count
      and accepts(context, label_at(chosen))
      and every i in 0..count { not beats(context, label_at(i), label_at(chosen)) }
  }

  var best: (Int, Rank)? = none
  for position in 0..count {
    invariant if best is some((leader, leading_rank)) {
      0 <= leader < position
        and rank(context, label_at(leader)) == leading_rank
        and every i in 0..position { not beats(context, label_at(i), label_at(leader)) }
    } else {
      every i in 0..position { not accepts(context, label_at(i)) }
    }

    // Most variants are in other languages, and skipping them here saves unpacking their labels.
    if not has_language(context, label_at(position).language) { continue }
    candidate = rank(context, label_at(position)) else continue
    if best is some((_, best_rank)) and candidate <= best_rank { continue }
    best = (position, candidate)
  }

  best?.0
}
