import handmath { Function, Link, Names, Refusal, Statement }
import ./helpers { letter_names, stated }

test stated {
  "x<-2 or x>8"          => ["((x < (-2)) or (x > 8))"]
  "x<1or x>2"            => ["((x < 1) or (x > 2))"]
  "(x<1)or(x>2)"         => ["((x < 1) or (x > 2))"]
  "y<x²and|x|<1"         => ["((y < (x ^ 2)) and (|x| < 1))"]
  "x=1 or x=2 or x=3"    => ["(((x = 1) or (x = 2)) or (x = 3))"]
  "x=1 or (x=2 or x=3)"  => ["((x = 1) or ((x = 2) or (x = 3)))"]
  "y = a and x = b"      => ["((y = a) and (x = b))"]
  "a < b and b > x"      => ["((a < b) and (b > x))"]
  "x>0 and [x<1 or y=2]" => ["((x > 0) and ((x < 1) or (y = 2)))"]
  "y = xor"              => ["(y = ((x * o) * r))"]
  "y = o r"              => ["(y = (o * r))"]
  "y = ord"              => ["(y = ((o * r) * d))"]
  "x<1 OR x>2"           => ["x<1 «OR» x>2: unknown_name(\"OR\")"]
  "x = 2 or 3"           => ["x = 2 or «3»: joined_formula"]
  " (x) + 1  and y<2"    => [" «(x) + 1»  and y<2: joined_formula"]
  "x<1 or ( y and y<2)"  => ["x<1 or ( «y» and y<2): joined_formula"]
  "x<1 or [y]"           => ["x<1 or «[y]»: joined_formula"]
  "x<1 or"               => ["x<1 or«»: missing_value"]
  "or x<1"               => ["«or» x<1: missing_value"]
  "x< or y>1"            => ["x< «or» y>1: missing_value"]
  "x<1+ and y>1"         => ["x<1+ «and» y>1: missing_value"]
  "x<1 or and y>1"       => ["x<1 or «and» y>1: missing_value"]
  "x<1 or >2"            => ["x<1 or «>»2: missing_value"]
  "(x<1 or)"             => ["(x<1 or«)»: missing_value"]
  "x = (a or b)"         => ["x = (a «or» b): misplaced_symbol"]
}

test "a joiner is a whole word" {
  text = each("y = x1or", "y = or2", "y = 1E3or", "y = or.5")
  expect handmath.parse_statement(text, letter_names()).tree is :chain(_, [_])
}

test "a declared name beats a joiner, whatever kind of name it is" {
  expect stated("x = 2 or y", Names(["x", "y", "or"])) == ["(x = ((2 * or) * y))"]
  expect stated("x = 2 and y", Names(["x", "y"], ["and"])) == ["(x = ((2 * and) * y))"]
  expect stated("x = or y and y = 1", Names(["x", "y"], [], [Function("or")]))
    == ["((x = or(y)) and (y = 1))"]
}

test "parse still reads a joiner as letters" {
  expect handmath.parse("x or y", letter_names()).echo == "(((x * o) * r) * y)"
}

test "the tree says which joiner was typed" {
  chain = Statement.chain(:variable("x"), [Link { relation: :equal, side: :number("1") }])
  expect handmath.parse_statement("x=1 and x=1", letter_names()).tree
    == :joined(:both, chain, chain)
  expect handmath.parse_statement("x=1 or x=1", letter_names()).tree
    == :joined(:either, chain, chain)
}

test "the tallest statement's echo can be read, and a taller one is refused" {
  names = letter_names()
  first = each("x", "x" + "+x".repeat(199), "-".repeat(199) + "x") + "=1"
  (before, after) = each(("", " or x=1"), ("x=1 and (", ")"))
  tallest = handmath.parse_statement(before.repeat(199) + first + after.repeat(199), names)
  expect handmath.parse_statement(tallest.echo, names) == tallest

  joiners = each(200, 20_000)
  expect handmath.parse_statement(
    before.repeat(joiners) + first + after.repeat(joiners),
    names,
  ) fails Refusal { problem: :too_deep, .. }
}
