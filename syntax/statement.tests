fn x() -> Expr { :variable("x") }
fn minus_one() -> Expr { :negate(:number("1")) }

fn chain(relations: [Relation]) -> Statement {
  :chain(x(), relations.map(relation => Link { relation, side: minus_one() }))
}

test "a lone formula has its own echo" {
  expect Statement.formula(x()).echo() == "x"
  expect Statement.formula(minus_one()).echo() == "(-1)"
}

test "a chain gets one pair of parentheses, however long it is" {
  expect chain([:equal]).echo() == "(x = (-1))"
  expect chain([:less, :at_most, :not_equal]).echo() == "(x < (-1) <= (-1) != (-1))"
}

test "each joiner gets a pair" {
  both = Statement.joined(:both, chain([:greater]), chain([:at_least]))
  expect Statement.joined(:either, chain([:equal]), both).echo()
    == "((x = (-1)) or ((x > (-1)) and (x >= (-1))))"
}
