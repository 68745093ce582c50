// Shows how each formula or statement on the command line is read, or some samples if there are
// none.

import handmath { Expr, Function, Names, Relation, Span, Statement }
import math
import unicode

const samples: List<Text> = [
  "2xy + sin 3x", "|a|b|c|", "6÷2(1+2)", "sin²x + cos⁻¹0", "½ab", "2 1/2",
  "y=ax+b", "0 ≤ 1/2x < 1", "x>0 and x<1 or y=2", "x = 2 or 3",
]

// Every variable has this value when a formula is worked out.
const variable_value = 2.0

fn main() {
  names = Names(variables: ["a", "b", "c", "x", "y"], constants: ["pi", "π"], functions: [
    Function("sin"),
    Function("cos", inverse: "arccos"),
    Function("arccos"),
    Function("ln"),
  ])

  typed = Env.args().map(argument => argument.utf8_lossy())
  for formula in if typed.is_empty() { samples } else { typed } { explain(formula, names) }
}

fn explain(formula: Str, names: Names) {
  Console.print(formula)
  reading = handmath.parse_statement(formula, names) catch refusal {
    return Console.print("{underline(formula, refusal.span)} {refusal}\n")
  }

  for warning in reading.warnings {
    Console.print("{underline(formula, warning.span)} {warning}")
  }

  Console.print("Read as {reading.echo}")
  outcome = if reading.tree is :formula(tree) {
    "{evaluate(tree)}"
  } else {
    "{holds(reading.tree)}"
  }

  Console.print("That's {outcome} if every variable is {variable_value}.\n")
}

fn underline(formula: Str, span: Span) -> Text {
  width = unicode.display_width(formula[span.start..span.end])
  " ".repeat(unicode.display_width(formula[..span.start])) + "^".repeat(max(width, 1))
}

fn holds(tree: Statement) -> Bool {
  match tree {
    :formula(_) => panic("a lone formula is never joined")
    :chain(first, links) => {
      var left = evaluate(first)
      for link in links {
        right = evaluate(link.side)
        if not compare(left, link.relation, right) { return false }
        left = right
      }

      true
    }
    :joined(:both, left, right) => holds(left) and holds(right)
    :joined(:either, left, right) => holds(left) or holds(right)
  }
}

fn compare(left: F64, relation: Relation, right: F64) -> Bool {
  match relation {
    :equal => left == right
    :not_equal => left != right
    :less => left < right
    :at_most => left <= right
    :greater => left > right
    :at_least => left >= right
  }
}

fn evaluate(tree: Expr) -> F64 {
  match tree {
    :number(digits) => evaluate_number(digits)
    :variable(_) => variable_value
    :constant(_) => math.pi
    :negate(operand) => -evaluate(operand)
    :absolute(operand) => evaluate(operand).abs()
    :binary(:add, left, right) => evaluate(left) + evaluate(right)
    :binary(:subtract, left, right) => evaluate(left) - evaluate(right)
    :binary(:multiply, left, right) => evaluate(left) * evaluate(right)
    :binary(:divide, left, right) => evaluate(left) / evaluate(right)
    :binary(:power, left, right) => evaluate(left).pow(evaluate(right))
    :call("sin", [argument]) => evaluate(argument).sin()
    :call("cos", [argument]) => evaluate(argument).cos()
    :call("arccos", [argument]) => evaluate(argument).acos()
    :call("ln", [argument]) => evaluate(argument).ln()
    :call(_, _) => panic("only the declared functions are parsed")
  }
}

// A number may have any count of digits, so it can be too large for a float.
fn evaluate_number(digits: Str) -> F64 {
  digits.parse_float() catch error {
    match error {
      :too_large => F64.infinity()
      :malformed => panic("a number is written in decimal")
    }
  }
}
