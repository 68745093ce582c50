fn x() -> Expr { :variable("x") }
fn twice(take operand: Expr) -> Expr { :binary(:multiply, :number("2"), operand) }

test "each operation gets one pair of parentheses" {
  expect x().echo() == "x"
  expect twice(:negate(x())).echo() == "(2 * (-x))"
  expect Expr.absolute(twice(x())).echo() == "|(2 * x)|"
  expect Expr.call("max", [twice(twice(x())), x()]).echo() == "max(2 * (2 * x), x)"
}

test "a call is enclosed before it's raised to a power" {
  sine = Expr.call("sin", [x()])
  expect Expr.binary(:power, sine, sine).echo() == "((sin(x)) ^ sin(x))"
}
