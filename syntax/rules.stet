// Defines the terms that the claims use. None of this is built.

import ./expr { Expr, Operator }
import ./names as naming { Names, char_at }
import ./tokens { Kind, Token }

// The tree comes from the formula, by way of tokens that keep the rules below.
pub spec fn is_reading_of(tree: Expr, formula: Str, names: Names) -> Bool {
  opaque

  any tokens: List<Token> { accounts_for(tokens, tree, formula, names) }
}

pub spec fn accounts_for(tokens: [Token], tree: Expr, formula: Str, names: Names) -> Bool {
  spells(tokens, formula, formula.size, names)
    and is_terminated(tokens)
    and keeps_names_whole(tokens, formula, names)
    and keeps_numbers_apart(tokens)
    and has_no_stray_sign(tokens)
    and sets_off_long_powers(tokens)
    and keeps_order(tree, tokens)
    and keeps_fractions_whole(tree, tokens)
}

// The tokens are the text up to `end`, in order, with only spaces left out. A superscript shares
// its place with the power sign before it.
pub spec fn spells(tokens: [Token], formula: Str, end: Int, names: Names) -> Bool {
  opaque

  is_blank(formula, end_before(tokens, tokens.size), end) and every at, token in tokens {
    is_spelled(token, formula, names)
      and has_its_partner(tokens, at, formula)
      and if token.kind is :superscript(_) {
        at > 0 and tokens[at - 1].span == token.span and tokens[at - 1].kind is :operator(:power)
      } else {
        is_blank(formula, end_before(tokens, at), token.span.start)
      }
  }
}

// A power sign that wasn't typed comes with its superscript, and the e of 2e-3 follows a number.
spec fn has_its_partner(tokens: [Token], at: Int, formula: Str) -> Bool {
  token = tokens.get(at) else return true
  match token.kind {
    :operator(:power) => formula.get(token.span.start) is some('^' | '*')
      or kind_at(tokens, at + 1) is some(:superscript(_))
    :times_ten_to => kind_at(tokens, at - 1) is some(:number(_))
    else => true
  }
}

spec fn end_before(tokens: [Token], at: Int) -> Int { tokens.get(at - 1)?.span.end else 0 }

pub spec fn is_blank(text: [u8], start: Int, end: Int) -> Bool {
  start <= end and every at in start..end {
    if char_at(text, at) is some(c) { c.is_space() }
  }
}

pub spec fn is_spelled(token: Token, formula: Str, names: Names) -> Bool {
  formula.slice(token.span.start, token.span.end) is some(text) and means(text, token.kind, names)
}

pub spec fn means(text: Str, kind: Kind, names: Names) -> Bool {
  opaque

  if text.is_empty() { return kind is :end }

  match kind {
    :number(digits) =>
      text.bytes.all(byte => byte is '0'..='9' | '.') and (digits == text or digits == "0" + text)
    :fraction(top, bottom) => fraction_terms(text) == (top, bottom)
    :variable(name) => name == text and names.meaning(text) is some(:variable)
    :constant(name) => name == text and names.meaning(text) is some(:constant)
    :function(function) => function.name == text and names.meaning(text) == :function(function)
    :superscript(power) =>
      is_raised(text, 0, text.size) and power is :number(_) | :negate(:number(_))
    :operator(:add) => text == "+"
    :operator(:subtract) => text is "-" | "−" | "–"
    :operator(:multiply) => text is "*" | "×" | "·" | "⋅"
    :operator(:divide) => text is "/" | "÷"
    :operator(:power) => text is "^" | "**" or is_raised(text, 0, text.size)
    :open(_) => text is "(" | "[" | `{`
    :close(_) => text is ")" | "]" | `}`
    :times_ten_to => text is "e" | "E"
    :comma => text == ","
    :bar | :open_bar | :close_bar => text == "|"
    :end => false
  }
}

spec fn fraction_terms(text: Str) -> (Text, Text)? {
  match text {
    "½" => ("1", "2")
    "⅓" => ("1", "3")
    "⅔" => ("2", "3")
    "¼" => ("1", "4")
    "¾" => ("3", "4")
    "⅕" => ("1", "5")
    "⅖" => ("2", "5")
    "⅗" => ("3", "5")
    "⅘" => ("4", "5")
    "⅙" => ("1", "6")
    "⅚" => ("5", "6")
    "⅐" => ("1", "7")
    "⅛" => ("1", "8")
    "⅜" => ("3", "8")
    "⅝" => ("5", "8")
    "⅞" => ("7", "8")
    "⅑" => ("1", "9")
    "⅒" => ("1", "10")
    else => none
  }
}

pub spec fn is_raised(text: [u8], start: Int, end: Int) -> Bool {
  every at in start..end {
    if char_at(text, at) is some(c) { c is '⁻' | '⁰' | '¹' | '²' | '³' | '⁴'..='⁹' }
  }
}

// A declared name lies here in the text, and neither of its ends is inside a number.
pub spec fn is_name_at(text: Str, names: Names, start: Int, end: Int) -> Bool {
  names.has_at(text, start, end)
    and not is_numeric_at(text, start)
    and not (is_numeric_at(text, end - 1) and is_numeric_at(text, end))
}

// A declared name lies over all of the text from `start` to `end`.
pub spec fn is_held_by_name(text: Str, names: Names, start: Int, end: Int) -> Bool {
  any from in 0..=start {
    any to in end..=text.size { is_name_at(text, names, from, to) }
  }
}

spec fn is_numeric_at(text: Str, at: Int) -> Bool {
  0 <= at < text.size and text[at] is '0'..='9' | '.'
}

// No two or more tokens in a row spell a declared name.
pub spec fn keeps_names_whole(tokens: [Token], formula: Str, names: Names) -> Bool {
  every i in 0..tokens.size {
    every j in i + 1..tokens.size {
      tokens[j].kind is :end
        or not is_name_at(formula, names, tokens[i].span.start, tokens[j].span.end)
    }
  }
}

spec fn kind_at(tokens: [Token], at: Int) -> Kind? { tokens.get(at)?.kind }

// No number comes straight after another, unless they're a function's power and its argument, as in
// sin^2 3x.
pub spec fn keeps_numbers_apart(tokens: [Token]) -> Bool {
  every at in 0..tokens.size { not joins_numbers(tokens, at) }
}

pub spec fn joins_numbers(tokens: [Token], at: Int) -> Bool {
  kind_at(tokens, at) is some(:number(_) | :fraction(_, _))
    and kind_at(tokens, at - 1) is some(:number(_) | :fraction(_, _) | :superscript(_))
    and not is_function_power(tokens, at - 1)
}

spec fn is_function_power(tokens: [Token], at: Int) -> Bool {
  caret = if kind_at(tokens, at - 1) is some(:operator(:add | :subtract)) { at - 2 } else { at - 1 }
  kind_at(tokens, caret) is some(:operator(:power))
    and kind_at(tokens, caret - 1) is some(:function(_))
}

// No plus sign follows a function's name, and no sign follows its power, apart from the minus in
// sin^-1 -x. This says nothing of a power that has brackets.
pub spec fn has_no_stray_sign(tokens: [Token]) -> Bool {
  every at in 0..tokens.size { not is_before_stray_sign(tokens, at) }
}

pub spec fn is_before_stray_sign(tokens: [Token], name: Int) -> Bool {
  if kind_at(tokens, name) is not some(:function(_)) { return false }
  if not is_operator_at(tokens, name + 1, :power) { return is_operator_at(tokens, name + 1, :add) }

  is_negated = is_operator_at(tokens, name + 2, :subtract)
  power = if is_negated or is_operator_at(tokens, name + 2, :add) { name + 3 } else { name + 2 }
  is_inverse = match kind_at(tokens, power) {
    some(:open(_)) => return false
    some(:number("1") | :superscript(:number("1"))) => is_negated
    some(:superscript(:negate(:number("1")))) => not is_negated
    else => false
  }

  is_operator_at(tokens, power + 1, :add)
    or (is_operator_at(tokens, power + 1, :subtract) and not is_inverse)
}

// If the power on a function's name is a typed number of several digits, then no value touches it
// but one in brackets.
pub spec fn sets_off_long_powers(tokens: [Token]) -> Bool {
  every at in 0..tokens.size { not is_before_run_on_power(tokens, at) }
}

pub spec fn is_before_run_on_power(tokens: [Token], name: Int) -> Bool {
  is_signed = is_operator_at(tokens, name + 2, :add) or is_operator_at(tokens, name + 2, :subtract)
  at = if is_signed { name + 3 } else { name + 2 }
  kind_at(tokens, name) is some(:function(_))
    and is_operator_at(tokens, name + 1, :power)
    and tokens.get(at) is some(power)
    and is_long_number(power)
    and tokens.get(at + 1) is some(next)
    and next.span.start == power.span.end
    and next.kind is :number(_)
      | :fraction(_, _)
      | :variable(_)
      | :constant(_)
      | :function(_)
      | :open_bar
}

// Every number has several digits, unless it's typed as 2 or .5 is.
spec fn is_long_number(token: Token) -> Bool {
  size = token.span.end - token.span.start
  token.kind is :number(digits) and digits.size > 1 and (size > 2 or not digits.has('.'))
}

spec fn is_operator_at(tokens: [Token], at: Int, operator: Operator) -> Bool {
  kind_at(tokens, at) == :operator(operator)
}

// There's one `:end`, and it comes last.
pub spec fn is_terminated(tokens: [Token]) -> Bool {
  tokens.size > 0 and every at, token in tokens { (token.kind is :end) == (at == tokens.size - 1) }
}

// What a tree has to keep of a formula. Brackets and the signs + * ^ may come and go.
pub spec type Mark =
  | number(Text)
  | variable(Text)
  | constant(Text)
  | function(Text)
  | minus
  | slash
  | bar

// The tree has the tokens' marks, in their order, and no others.
pub spec fn keeps_order(tree: Expr, tokens: [Token]) -> Bool {
  marks_agree(tokens, tree_marks(tree), typed_marks(tokens, 0, tokens.size))
}

// A power on a function's name moves behind the argument, and cos^-1 becomes another function. So
// if the tokens have such a power, this only counts the marks that it can't replace.
pub spec fn marks_agree(tokens: [Token], found: [Mark], typed: [Mark]) -> Bool {
  if not raises_function(tokens) { return found == typed }
  every mark: Mark {
    mark is :function(_) | :minus | :number("1") or found.count_of(mark) == typed.count_of(mark)
  }
}

pub spec fn raises_function(tokens: [Token]) -> Bool {
  any at in 1..tokens.size {
    tokens[at - 1].kind is :function(_) and tokens[at].kind is :operator(:power)
  }
}

pub spec fn tree_marks(tree: Expr) -> [Mark] {
  match tree {
    :number(digits) => [:number(digits)]
    :variable(name) => [:variable(name)]
    :constant(name) => [:constant(name)]
    :negate(operand) => [Mark.minus] + tree_marks(operand)
    :absolute(operand) => [Mark.bar] + tree_marks(operand) + [Mark.bar]
    :binary(operator, left, right) =>
      tree_marks(left) + operator_marks(operator) + tree_marks(right)
    :call(name, arguments) =>
      [Mark.function(name)] + arguments.flat_map(argument => tree_marks(argument))
  }
}

pub spec fn typed_marks(tokens: [Token], from: Int, to: Int) -> [Mark] {
  if 0 <= from <= to <= tokens.size {
    tokens[from..to].flat_map(token => token_marks(token.kind))
  } else {
    []
  }
}

pub spec fn token_marks(kind: Kind) -> [Mark] {
  match kind {
    :number(digits) => [:number(digits)]
    :fraction(top, bottom) => [:number(top), :slash, :number(bottom)]
    :superscript(power) => tree_marks(power)
    :variable(name) => [:variable(name)]
    :constant(name) => [:constant(name)]
    :function(function) => [:function(function.name)]
    :operator(operator) => operator_marks(operator)
    :times_ten_to => [:number("10")]
    :bar | :open_bar | :close_bar => [:bar]
    :open(_) | :close(_) | :comma | :end => []
  }
}

spec fn operator_marks(operator: Operator) -> [Mark] {
  match operator {
    :subtract => [:minus]
    :divide => [:slash]
    :add | :multiply | :power => []
  }
}

// The tree has a whole copy of each fraction character, for each time that it was typed. It may
// have more, since a fraction can also be typed out.
pub spec fn keeps_fractions_whole(tree: Expr, tokens: [Token]) -> Bool {
  every fraction: Fraction {
    fraction.count_in(tree) >= fraction.count_before(tokens, tokens.size)
  }
}

pub spec data Fraction { top: Text, bottom: Text }

// How many subtrees divide just this numerator by just this denominator.
pub spec fn Fraction.count_in(self, tree: Expr) -> Int {
  claim result >= 0

  match tree {
    :number(_) | :variable(_) | :constant(_) => 0
    :negate(operand) | :absolute(operand) => @count_in(operand)
    :binary(_, left, right) => {
      is_copy = tree is :binary(:divide, :number(top), :number(bottom))
        and self == Fraction { top, bottom }
      @count_in(left) + @count_in(right) + if is_copy { 1 } else { 0 }
    }
    :call(_, arguments) => arguments.sum(argument => @count_in(argument))
  }
}

pub spec fn Fraction.count_before(self, tokens: [Token], end: Int) -> Int {
  decreases end

  if end <= 0 { return 0 }

  is_copy = kind_at(tokens, end - 1) is some(:fraction(top, bottom))
    and self == Fraction { top, bottom }
  @count_before(tokens, end - 1) + if is_copy { 1 } else { 0 }
}

// This says one harm without mentioning tokens: digits and spaces alone, as in 2 3, are never read
// as more than one value.
pub proof fn digits_are_one_value(tree: Expr, formula: Str, names: Names) {
  require is_reading_of(tree, formula, names), formula.bytes.all(byte => byte is '0'..='9' | ' ')

  claim tree_marks(tree).size <= 1

  prove every tokens: List<Token> {
    if accounts_for(tokens, tree, formula, names) { tree_marks(tree).size <= 1 }
  } by {
    prove every at in 0..tokens.size { tokens[at].kind is :number(_) | :end } by {
      digits_mean_a_number(
        formula[tokens[at].span.start..tokens[at].span.end],
        tokens[at].kind,
        names,
      )
    }

    prove not joins_numbers(tokens, 1) and tokens.size <= 2
  }
}

proof fn digits_mean_a_number(text: Str, kind: Kind, names: Names) {
  require means(text, kind, names), text.bytes.all(byte => byte is '0'..='9' | ' ')

  claim kind is :number(_) | :end
}
