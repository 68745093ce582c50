// Why a formula can't be read, in words for the person who typed it.

import unicode

// Byte offsets into the formula, so that `formula[span.start..span.end]` is the text.
pub data Span { start: Size, end: Size }

pub type Problem = unexpected_character(Char) | unknown_name(Text) | malformed_number

pub data Refusal { problem: Problem, span: Span }

pub Refusal is Shown {
  fn text(self) -> Text {
    match @problem {
      :unexpected_character(c) => "{describe(c)} can't be used in a formula"
      :unknown_name(word) => "\"{word}\" isn't a known name, or a product of known names"
      :malformed_number => "a number can have one decimal point, with digits after it"
    }
  }
}

fn describe(c: Char) -> Text {
  if unicode.is_printable(c) { "\"{c}\"" } else { "U+{Int(c).hex(4).upper_ascii()}" }
}
