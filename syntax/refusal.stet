// Why a formula can't be read, in words for the person who typed it.

import unicode
import ./expr { max_height }
import ./names { Arity }

// Byte offsets into the formula, so that `formula[span.start..span.end]` is the text.
pub data Span { start: Size, end: Size }

internal fn Span.through(self, last: Span) -> Span { Span { start: @start, end: last.end } }

internal fn Span.shifted(self, offset: Size) -> Span {
  Span { start: shifted(@start, offset), end: shifted(@end, offset) }
}

fn shifted(at: Size, offset: Size) -> Size {
  Size.of(at + offset) else panic("a span is inside its text")
}

pub type Problem =
  | unexpected_character(Char)
  | unknown_name(Text)
  | malformed_number
  | adjacent_numbers
  | missing_value
  | misplaced_symbol
  | unmatched_bracket
  | unpaired_bar
  | wrong_argument_count(Text, Arity)
  | no_inverse(Text)
  | sign_starts_argument
  | power_touches_argument
  | adjacent_signs
  | bad_chain
  | joined_formula
  | joiner_in_word
  | too_deep
  | too_ambiguous(Size)

pub data Refusal { problem: Problem, span: Span }

pub Refusal is Shown {
  fn text(self) -> Text {
    match @problem {
      :unexpected_character(c) => "{describe(c)} can't be used in a formula"
      :unknown_name(word) => "\"{word}\" isn't a known name, or a product of known names"
      :malformed_number => "a number can have one decimal point, with digits after it"
      :adjacent_numbers => "two numbers need an operator between them"
      :missing_value => "a value is missing"
      :misplaced_symbol => "this symbol can't be used here"
      :unmatched_bracket => "this bracket has no partner"
      :unpaired_bar => "the bars can't be paired with a value inside each pair"
      :wrong_argument_count(name, :exactly(count)) => "{name} takes {arguments(count)}"
      :wrong_argument_count(name, :at_least(count)) => "{name} takes at least {arguments(count)}"
      :no_inverse(name) => "{name} has no known inverse, and its reciprocal is written 1/{name}(…)"
      :sign_starts_argument => "this sign can't start a function's argument, so add the argument, "
        + "or brackets as in sin^2(-x) or sin^(n-1) x"
      :power_touches_argument => "this power runs into the function's argument, so put a space "
        + "after the power, or brackets around the argument"
      :adjacent_signs => "two signs can't be in a row, so type just one of =, <, >, <=, >= and !="
      :bad_chain => "a chain can't point both ways or have != twice, so type two comparisons, "
        + "as in a < b and b > c"
      :joined_formula => `"and" and "or" can only join comparisons, so type each one in full, `
        + "as in x = 2 or x = 3"
      :joiner_in_word => `these letters could be a joiner, so put spaces around "and" or "or", `
        + "or type * for a product"
      :too_deep => "the formula chains or nests more than {max_height} levels of operations"
      :too_ambiguous(limit) => "the formula has more ambiguities than the limit of {limit}"
    }
  }
}

fn describe(c: Char) -> Text {
  if unicode.is_printable(c) { "\"{c}\"" } else { "U+{Int(c).hex(4).upper_ascii()}" }
}

fn arguments(count: Int) -> Text { count.with_noun("argument", "arguments") }
