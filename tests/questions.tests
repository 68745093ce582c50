// Puts each row of README.md's table of conventions to the parser, with every kind of value on
// either side. The readings are built here, so these notice if a question stops being asked.

import handmath { Expr, Question, Span }
import ./choices { convention_count, conventions, is_set }
import ./helpers { school_names }

const names = school_names()

const x: Expr = :variable("x")
const y: Expr = :variable("y")
const n: Expr = :variable("n")
const two: Expr = :number("2")

fn times(left: Expr, right: Expr) -> Expr { :binary(:multiply, left, right) }
fn over(left: Expr, right: Expr) -> Expr { :binary(:divide, left, right) }
fn raised(base: Expr, power: Expr) -> Expr { :binary(:power, base, power) }
fn ln(argument: Expr) -> Expr { :call("ln", [argument]) }

data Value { typed: Text, tree: Expr }

fn Value.new(typed: Str, tree: Expr) -> Value { Value { typed, tree } }

const decimals: List<Value> = [Value("2", two), Value(".5", :number("0.5"))]
const numbers = decimals + [Value("⅔", over(two, :number("3")))]

const letters: List<Value> = [
  Value("x", x),
  Value("pi", :constant("pi")),
  Value("°", :constant("°")),
]

const bracketed: List<Value> = [Value("(x)", x), Value("[2]", two), Value(`{-x}`, :negate(x))]
const barred: List<Value> = [Value("|x|", :absolute(x))]
const squares: List<Value> = [Value("x²", raised(x, two))]
const negatives: List<Value> = [Value("-x", :negate(x))]

const calls: List<Value> = [
  Value("ln(y)", ln(y)),
  Value("ln y", ln(y)),
  Value("ln²y", raised(ln(y), two)),
  Value("max(x, y)", :call("max", [x, y])),
]

// A number may follow any of these.
const non_numbers = letters + bracketed + barred

// Two values that make a product when they're side by side, where the second isn't a call.
const products: List<(Value, Value)> = pairs(
  numbers + non_numbers + squares + negatives,
  non_numbers + squares,
) + pairs(non_numbers, numbers)

fn pairs(firsts: [Value], seconds: [Value]) -> List<(Value, Value)> {
  firsts.flat_map(first => seconds.map(second => (first, second)))
}

type Setting = alone | in_sum | in_brackets | in_call

fn Setting.around(self, formula: Str) -> Text {
  match self {
    :alone => formula
    :in_sum => "n + {formula} - y"
    :in_brackets => "|({formula})|"
    :in_call => "max(n, {formula})"
  }
}

fn Setting.holding(self, tree: Expr) -> Expr {
  match self {
    :alone => tree
    :in_sum => :binary(:subtract, :binary(:add, n, tree), y)
    :in_brackets => :absolute(tree)
    :in_call => :call("max", [n, tree])
  }
}

// The formula has one warning, at the part between « and », and only this question's convention
// says which of the two trees is the reading.
fn check_asked(question: Question, marked: Str, if_unset: Expr, if_set: Expr) {
  bit = 1 << Int(question)
  for setting in Setting.all {
    (before, rest) = setting.around(marked).cut_text("«")
    (part, after) = (rest else panic("no «")).cut_text("»")
    formula = before + part + (after else panic("no »"))
    span = Span { start: before.size, end: before.size + part.size }
    for choice in [0, bit, convention_count - 1 - bit, convention_count - 1] {
      (chosen, other) = if is_set(choice, question) {
        (if_set, if_unset)
      } else {
        (if_unset, if_set)
      }

      reading = handmath.parse(formula, names, conventions(choice))
      warned = reading.warnings.map(warning => (warning.question, warning.span, warning.other_tree))
      expect (formula, reading.tree) == (formula, setting.holding(chosen))
      expect (formula, warned) == (formula, [(question, span, setting.holding(other))])
    }
  }
}

fn check_settled(formula: Str, tree: Expr) {
  for choice in [0, convention_count - 1] {
    reading = handmath.parse(formula, names, conventions(choice))
    expect (formula, reading.tree, reading.warnings.size) == (formula, tree, 0)
  }
}

test "any product after a division sign asks where the divisor ends" {
  sign = each("/", "÷")
  for (a, b) in products + pairs(numbers + non_numbers, calls) {
    marked = "n{sign}{a.typed} {first_token_marked(b.typed)}"
    check_asked(:divisor, marked, times(over(n, a.tree), b.tree), over(n, times(a.tree, b.tree)))
  }
}

test "any product after a caret asks where the exponent ends, unless brackets have said" {
  sign = each("^", "**")
  for (a, b) in products {
    short = times(raised(n, a.tree), b.tree)
    if bracketed.has(a) {
      check_settled("n{sign}{a.typed} {b.typed}", short)
    } else {
      marked = "n{sign}{a.typed} {first_token_marked(b.typed)}"
      check_asked(:exponent, marked, short, raised(n, times(a.tree, b.tree)))
    }
  }
}

test "an exponent never takes in a function, and a raised one takes in nothing" {
  for call in calls {
    check_settled("n^x {call.typed}", times(raised(n, x), call.tree))
  }

  for value in non_numbers + calls {
    check_settled("n²{value.typed}", times(raised(n, two), value.tree))
  }
}

test "any product after a function asks where the argument ends, unless brackets have said" {
  for (a, b) in products {
    short = times(ln(a.tree), b.tree)
    if bracketed.has(a) {
      check_settled("ln {a.typed} {b.typed}", short)
    } else {
      marked = "ln {a.typed} {first_token_marked(b.typed)}"
      check_asked(:argument, marked, short, ln(times(a.tree, b.tree)))
    }
  }
}

test "any sign of multiplication or division asks whether a bare argument goes on" {
  sign = each("*", "×", "·", "⋅", "/", "÷")
  operator: handmath.Operator = if sign is "/" | "÷" { :divide } else { :multiply }
  for (a, b) in pairs(
    numbers + letters + barred + squares,
    numbers + non_numbers + negatives + calls,
  ) {
    check_asked(
      if calls.has(b) { :argument_at_function } else { :argument_at_operator },
      "ln {a.typed}«{sign}»{b.typed}",
      :binary(operator, ln(a.tree), b.tree),
      ln(:binary(operator, a.tree, b.tree)),
    )
  }
}

test "any call after a bare argument asks whether it's part of that" {
  for (a, b) in pairs(numbers + letters + barred + squares + negatives, calls) {
    marked = "ln {a.typed} {first_token_marked(b.typed)}"
    check_asked(:argument_at_function, marked, times(ln(a.tree), b.tree), ln(times(a.tree, b.tree)))
  }
}

test "any power after a call's brackets asks what's raised" {
  powers = [
    Value("«^»2", two),
    Value(" «**» -n", :negate(n)),
    Value("«²»", two),
    Value("«^»(n)", n),
  ]
  for (a, power) in pairs(bracketed, powers) {
    marked = "ln{a.typed}{power.typed}"
    check_asked(:call_power, marked, raised(ln(a.tree), power.tree), ln(raised(a.tree, power.tree)))
  }
}

test "a number that touches any other value asks whether it's an exponent" {
  for (a, number) in pairs(non_numbers + [Value("ln(y)", ln(y))], numbers) {
    product = times(a.tree, number.tree)
    check_asked(:trailing_number, "{a.typed}«{number.typed}»", product, raised(a.tree, number.tree))
    check_settled("{a.typed} {number.typed}", product)
  }
}

test "an e between a number and a signed whole number is a power of ten, or asks if it's declared" {
  sign = each("+", "-", "−", "–")
  for number in decimals {
    scaled = times(number.tree, raised(:number("10"), if sign == "+" { two } else { :negate(two) }))
    sum: Expr =
      :binary(if sign == "+" { :add } else { :subtract }, times(number.tree, :constant("e")), two)
    check_asked(:e_notation, "({number.typed}«e»{sign}2)", sum, scaled)
    check_settled("{number.typed}E{sign}2", scaled)
  }
}

fn first_token_marked(typed: Str) -> Text {
  token =
    ["pi", "°", ".5", "⅔", "ln", "max"].first_where(long => typed.starts_with(long)) else typed[..1]
  "«{token}»{typed[token.size..]}"
}
