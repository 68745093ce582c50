fn message(problem: Problem) -> Text { "{Refusal { problem, span: Span { start: 0, end: 1 } }}" }

test message {
  :unexpected_character('=')      => `"=" can't be used in a formula`
  :unexpected_character('\u{1b}') => "U+001B can't be used in a formula"
  :unknown_name("tan")            => `"tan" isn't a known name, or a product of known names`
  :malformed_number               => "a number can have one decimal point, with digits after it"
  :adjacent_numbers               => "two numbers need an operator between them"
  :missing_value                  => "a value is missing"
  :misplaced_symbol               => "this symbol can't be used here"
  :unmatched_bracket              => "this bracket has no partner"
  :unpaired_bar                   => "the bars can't be paired with a value inside each pair"
  :no_inverse("ln")               => "ln has no known inverse, and its reciprocal is written 1/ln(…)"
  :too_deep                       => "the formula chains or nests more than 200 levels of operations"
  :too_ambiguous(100)             => "the formula has more ambiguities than the limit of 100"
}

test "a wrong count of arguments is told the right one" {
  expect message(:wrong_argument_count("atan", :exactly(1))) == "atan takes 1 argument"
  expect message(:wrong_argument_count("atan2", :exactly(2))) == "atan2 takes 2 arguments"
  expect message(:wrong_argument_count("max", :at_least(2))) == "max takes at least 2 arguments"
}

test "an argument that starts badly is told what to type instead" {
  expect message(:sign_starts_argument)
    == "this sign can't start a function's argument, so add the argument, "
      + "or brackets as in sin^2(-x) or sin^(n-1) x"
  expect message(:power_touches_argument)
    == "this power runs into the function's argument, so put a space after the power, "
      + "or brackets around the argument"
}

test "a faulty statement is told what to type instead" {
  expect message(:adjacent_signs)
    == "two signs can't be in a row, so type just one of =, <, >, <=, >= and !="
  expect message(:bad_chain)
    == "a chain can't point both ways or have != twice, so type two comparisons, "
      + "as in a < b and b > c"
  expect message(:joined_formula)
    == `"and" and "or" can only join comparisons, so type each one in full, as in x = 2 or x = 3`
  expect message(:joiner_in_word)
    == `these letters could be a joiner, so put spaces around "and" or "or", `
      + "or type * for a product"
}
