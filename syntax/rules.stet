// Defines the terms that the claims use. None of this is built.

import ./tokens as scanning { Kind, Token }

spec fn kind_at(tokens: [Token], at: Int) -> Kind? { tokens.get(at)?.kind }

// No number comes straight after another, unless they're a function's power and its argument, as in
// sin^2 3x.
pub spec fn keeps_numbers_apart(tokens: [Token]) -> Bool {
  every at in 0..tokens.size { not joins_numbers(tokens, at) }
}

pub spec fn joins_numbers(tokens: [Token], at: Int) -> Bool {
  kind_at(tokens, at) is some(:number(_))
    and kind_at(tokens, at - 1) is some(:number(_) | :superscript(_))
    and not is_function_power(tokens, at - 1)
}

spec fn is_function_power(tokens: [Token], at: Int) -> Bool {
  caret = if kind_at(tokens, at - 1) is some(:operator(:add | :subtract)) { at - 2 } else { at - 1 }
  kind_at(tokens, caret) is some(:operator(:power))
    and kind_at(tokens, caret - 1) is some(:function(_))
}

// There's one `:end`, and it comes last.
pub spec fn is_terminated(tokens: [Token]) -> Bool {
  tokens.size > 0 and every at, token in tokens { (token.kind is :end) == (at == tokens.size - 1) }
}
