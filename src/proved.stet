// Laws about the choice among one name's variants. This file is only here for its proofs.

import ./context { Context, choose }
import ./label { Label }
import ./ranking { accepts, beats, suits }

pub fn selected(context: Context, labels: [Label]) -> Label? {
  claim (result is none) == every label in labels { not accepts(context, label) }
  claim if result is some(chosen) {
    labels.has(chosen)
      and accepts(context, chosen)
      and every label in labels { not beats(context, label, chosen) }
  }

  labels[try choose(context, labels.size, i => labels[i])]
}

// `Volume.open` only returns a label that's accepted. So nobody is shown a language or a script
// that they didn't ask for, or a picture that's too large.
pub proof fn nothing_unwanted_is_accepted(context: Context, label: Label) {
  require accepts(context, label)

  claim label.language == 0 or any wish in context.preferences { wish.language == label.language }
  claim label.script == 0 or any wish in context.preferences { wish.script == label.script }
  claim any wish in context.preferences {
    label.width <= wish.width and label.height <= wish.height
  }
}

// No script or larger picture costs a caller their first language.
pub proof fn first_language_is_never_passed_over(
  context: Context,
  labels: [Label],
  offered: Label,
) {
  require labels.has(offered), offered.language != 0, suits(offered, context.preferences[0])

  claim selected(context, labels) is some(chosen) and chosen.language == offered.language
}

pub proof fn order_is_ignored(context: Context, labels: [Label], shuffled: [Label]) {
  require is_permutation(labels, shuffled)

  claim selected(context, labels) == selected(context, shuffled)
}

// Dropping any variants but a context's own doesn't change what it selects.
pub proof fn losers_can_be_dropped(context: Context, labels: [Label], kept: [Label]) {
  require every label in kept { labels.has(label) }
  require if selected(context, labels) is some(chosen) { kept.has(chosen) }

  claim selected(context, kept) == selected(context, labels)
}

// No variant is hidden by the others: a caller whose first preference is its label gets it.
pub proof fn first_preference_wins(context: Context, labels: [Label]) {
  require labels.has(context.preferences[0])

  claim selected(context, labels) == context.preferences[0]
}

pub proof fn neutral_variant_serves_everyone(context: Context, labels: [Label]) {
  require labels.has(Label.neutral())

  claim selected(context, labels) is not none
}
