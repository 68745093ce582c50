import handmath { Refusal }
import ./helpers { echo, refusal, school_names }

test echo {
  "a + b * c ^ d"         => "(a + (b * (c ^ d)))"
  "a - b - c"             => "((a - b) - c)"
  "a / b / c * d"         => "(((a / b) / c) * d)"
  "a ^ b ** c"            => "(a ^ (b ^ c))"
  "-x^2"                  => "(-(x ^ 2))"
  "2^-x * +3"             => "((2 ^ (-x)) * 3)"
  `{[a − b] × c} ÷ (d)`   => "(((a - b) * c) / d)"
  "max(a, b + 1, sin(c))" => "max(a, b + 1, sin(c))"
}

test refusal {
  ""          => "«»: missing_value"
  "a + * b"   => "a + «*» b: missing_value"
  "sin()"     => "sin(«)»: missing_value"
  "(a + (b)"  => "«(»a + (b): unmatched_bracket"
  "a)"        => "a«)»: unmatched_bracket"
  "(a]"       => "(a«]»: unmatched_bracket"
  `[a}`       => `[a«}»: unmatched_bracket`
  "1,5"       => "1«,»5: misplaced_symbol"
  "y = 2"     => "y «=» 2: unexpected_character('=')"
  "y\u{1b}"   => "y«\u{1b}»: unexpected_character('\\x1b')"
  "1.2.3"     => "«1.2.3»: malformed_number"
  "tan(x)"    => `«tan»(x): unknown_name("tan")`
  "sin(a, b)" => `«sin»(a, b): wrong_argument_count("sin", exactly(1))`
  "max(a)"    => `«max»(a): wrong_argument_count("max", at_least(2))`
}

test "the tree tells variables from constants" {
  tree = handmath.parse("pi * x", school_names()).tree
  expect tree == :binary(:multiply, :constant("pi"), :variable("x"))
}

test "the tallest tree's echo can be read, and a taller tree is refused" {
  (before, after) = each(
    ("-", ""),
    ("x^", ""),
    ("", "+x"),
    ("sin(", ")"),
    ("x*(", ")"),
    ("|(", ")|"),
    ("max(", ",1)"),
    ("max(1,", ")"),
    ("max(1,2,", ",3)"),
  )
  tallest = echo(before.repeat(199) + "x" + after.repeat(199))
  expect echo(tallest) == tallest

  levels = each(200, 100_000)
  expect echo(before.repeat(levels) + "x" + after.repeat(levels)) fails Refusal {
    problem: :too_deep,
    ..,
  }
}

test "a long sum is too tall in any of a call's arguments" {
  formula = each("max(_, 1)", "max(1, _)", "max(1, 2, _, 3)").replace("_", "x" + "+x".repeat(300))
  expect echo(formula) fails Refusal { problem: :too_deep, .. }
}

test "deep nesting of any kind is refused before the stack runs out" {
  conventions = handmath.Conventions { exponent: :whole_product, argument_at_operator: :continues }
  (before, after) =
    each(("(", ")"), ("|", "|"), ("sin x/2(", ")"), ("ln(x)^2sin^(1/2max(x,", "))x"))
  formula = before.repeat(5000) + "x" + after.repeat(5000)
  expect handmath.parse(formula, school_names(), conventions) fails Refusal {
    problem: :too_deep,
    ..,
  }
}

test "a warning isn't dropped because its reading is too tall" {
  expect echo("2e-3" + "+x".repeat(196)) succeeds
  expect echo("2e-3" + "+x".repeat(197)) fails Refusal { problem: :too_deep, .. }
  expect echo("e²x²" + "+x".repeat(197)) succeeds
  expect refusal("e^2x²" + "+x".repeat(197)).ends_with(": too_deep")
}
