// Paths start at the root, with or without a leading slash. A reader's path has plain names, as in
// "help/card.png". An exact path gives each name's label too, as in "help;fr/card.png;*@128x64".

must only panic explicitly

import ./block { EntryKey, max_name_size }
import ./error { Error }
import ./label { Label }

// Where an exact path ends, whether or not there's a variant there.
pub data Place { key: EntryKey, label: Label } where key.name.size <= max_name_size

// Yields what's between a path's slashes. The root has no steps.
pub type Steps { rest: Str? }

pub spec fn steps_of(path: [u8]) -> [[u8]] {
  relative = if path.size > 0 and path[0] == '/' { path[1..] } else { path }
  if relative.size == 0 { [] } else { relative.parts('/') }
}

pub spec fn Steps.remaining(self) -> [[u8]] {
  if @rest is some(text) { text.parts('/') } else { [] }
}

pub fn Steps.new(path: Str) -> Steps {
  claim result.remaining() == steps_of(path)

  relative = path.trim_prefix("/")
  Steps { rest: if relative.is_empty() { none } else { relative } }
}

pub Steps is Iterator {
  fn next(edit self) -> Str? {
    claim if result is some(step) {
      (old self).remaining() == [step.bytes] + @remaining()
    } else {
      (old self).remaining().size == 0 and @remaining().size == 0
    }

    (step, rest) = (try @rest).cut('/')
    @rest = rest
    step
  }
}

pub spec fn is_allowed_name(name: [u8]) -> Bool {
  opaque

  claim if result { 1 <= name.size <= max_name_size }

  1 <= name.size <= 255 and name != "." and name != ".." and not name.has('/') and not name.has(';')
}

// An empty name, . and .. are refused, since a caller would expect them to mean some other place.
pub fn is_name(name: Str) -> Bool {
  claim result == is_allowed_name(name)

  1 <= name.size <= max_name_size
    and name != "."
    and name != ".."
    and not name.has('/')
    and not name.has(';')
}

// Returns the label in one step of an exact path. A name by itself has the label `*`.
pub fn label_in(step: Str) -> Label? {
  Label.parse(step.cut(';').1 else "*") catch _ { return none }
}

pub fn parse_exact_step(step: Str, path: Str) -> (Str, Label) fails Error {
  claim succeeds == (is_allowed_name(step.cut(';').0) and label_in(step) is not none)
  claim if succeeds { result.0 == step.cut(';').0 and result.1 == label_in(step) }

  (name, _) = step.cut(';')
  if not is_name(name) { fail Error { reason: :bad_name, path } }
  (name, label_in(step) else fail Error { reason: :bad_label, path })
}
