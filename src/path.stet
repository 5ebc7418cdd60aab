// Paths start at the root, with or without a leading slash. A reader's path has plain names, as in
// "help/card.png". An exact path gives each name's label too, as in "help;fr/card.png;*@128x64".

import ./block { max_name_size }
import ./error { Error }
import ./label { Label }

// Yields what's between a path's slashes. The root has no steps.
pub type Steps { rest: Str? }

pub fn Steps.new(path: Str) -> Steps {
  relative = path.trim_prefix("/")
  Steps { rest: if relative.is_empty() { none } else { relative } }
}

pub Steps is Iterator {
  fn next(edit self) -> Str? {
    (step, rest) = (try @rest).cut('/')
    @rest = rest
    step
  }
}

// An empty name, . and .. are refused, since a caller would expect them to mean some other place.
pub fn is_name(name: Str) -> Bool {
  1 <= name.size <= max_name_size
    and name != "."
    and name != ".."
    and not name.has('/')
    and not name.has(';')
}

// Reads one step of an exact path. A name by itself has the label `*`.
pub fn parse_exact_step(step: Str, path: Str) -> (Str, Label) fails Error {
  (name, label_text) = step.cut(';')
  if not is_name(name) { fail Error { reason: :bad_name, path } }
  label = Label.parse(label_text else "*") catch _ { fail Error { reason: :bad_label, path } }
  (name, label)
}
