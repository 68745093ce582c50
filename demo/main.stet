// Shows how each formula on the command line is read, or some samples if there are none.

import handmath { Expr, Function, Names, Span }
import math
import unicode

const samples: List<Text> = ["2xy + sin 3x", "|a|b|c|", "6÷2(1+2)", "sin²x + cos⁻¹0", "2 1/2"]

// Every variable has this value when a formula is worked out.
const variable_value = 2.0

fn main() {
  names = Names(variables: ["a", "b", "c", "x", "y"], constants: ["pi", "π"], functions: [
    Function("sin"),
    Function("cos", inverse: "arccos"),
    Function("arccos"),
    Function("ln"),
  ])

  typed = Env.args().map(argument => argument.utf8_lossy())
  for formula in if typed.is_empty() { samples } else { typed } { explain(formula, names) }
}

fn explain(formula: Str, names: Names) {
  Console.print(formula)
  reading = handmath.parse(formula, names) catch refusal {
    return Console.print("{underline(formula, refusal.span)} {refusal}\n")
  }

  for warning in reading.warnings {
    Console.print("{underline(formula, warning.span)} {warning}")
  }

  Console.print("Read as {reading.echo}")
  Console.print("That's {evaluate(reading.tree)} if every variable is {variable_value}.\n")
}

fn underline(formula: Str, span: Span) -> Text {
  width = unicode.display_width(formula[span.start..span.end])
  " ".repeat(unicode.display_width(formula[..span.start])) + "^".repeat(max(width, 1))
}

fn evaluate(tree: Expr) -> F64 {
  match tree {
    :number(digits) => digits.to_float() else panic("a number is written in decimal")
    :variable(_) => variable_value
    :constant(_) => math.pi
    :negate(operand) => -evaluate(operand)
    :absolute(operand) => evaluate(operand).abs()
    :binary(:add, left, right) => evaluate(left) + evaluate(right)
    :binary(:subtract, left, right) => evaluate(left) - evaluate(right)
    :binary(:multiply, left, right) => evaluate(left) * evaluate(right)
    :binary(:divide, left, right) => evaluate(left) / evaluate(right)
    :binary(:power, left, right) => evaluate(left).pow(evaluate(right))
    :call("sin", [argument]) => evaluate(argument).sin()
    :call("cos", [argument]) => evaluate(argument).cos()
    :call("arccos", [argument]) => evaluate(argument).acos()
    :call("ln", [argument]) => evaluate(argument).ln()
    :call(_, _) => panic("only the declared functions are parsed")
  }
}
