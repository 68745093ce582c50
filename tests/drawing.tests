// Draws random text for the tests of rules.

import random

pub fn pick(edit rng: random.Rng, options: [Str]) -> Text { options[rng.below(options.size)] }

// Fills in the blanks of a random template, so that most results can be parsed.
pub fn random_formula(edit rng: random.Rng, values: [Str], templates: [Str], levels: Int) -> Text {
  if levels == 0 or rng.below(6) == 0 { return pick(edit rng, values) }

  var formula = ""
  for c in pick(edit rng, templates).chars {
    formula += if c == '_' {
      random_formula(edit rng, values, templates, levels - 1)
    } else {
      "{c}"
    }
  }

  formula
}
