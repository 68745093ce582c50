// The tokens that a formula is cut into.

import ./expr { Expr, Operator }
import ./names { Function }
import ./refusal { Span }

pub type Bracket = round | square | curly

pub type Kind =
  | number(Text)
  | fraction(Text, Text)  // These are the numerator and the denominator of a character such as ¾.
  | superscript(Expr)     // This always follows a power operator that has the same span.
  | variable(Text)
  | constant(Text)
  | function(Function)
  | operator(Operator)
  | open(Bracket)
  | close(Bracket)
  | times_ten_to  // This is the e of 2e-3.
  | comma
  | bar
  | open_bar
  | close_bar
  | end

pub fn Kind.is_number(self) -> Bool { self is :number(_) | :fraction(_, _) }

pub fn Kind.starts_value(self) -> Bool {
  @is_number() or self is :variable(_) | :constant(_) | :function(_) | :open(_) | :open_bar
}

pub fn Kind.ends_value(self) -> Bool {
  @is_number() or self is :variable(_) | :constant(_) | :close(_) | :close_bar | :superscript(_)
}

pub data Token { kind: Kind, span: Span }

// The zero that's put in front of .5 wasn't typed, so it doesn't count.
pub fn Token.has_several_digits(self) -> Bool {
  :number(digits) = @kind else return false
  if digits.has('.') { @span.end - @span.start > 2 } else { digits.size > 1 }
}
