import handmath { Conventions, Refusal }
import ./helpers { marked, readings, refusal, school_names }

test readings {
  "2xy"         => ["((2 * x) * y)"]
  "2pix^2"      => ["((2 * pi) * (x ^ 2))"]
  "x(a+b)(c-d)" => ["((x * (a + b)) * (c - d))"]
  "2(3)"        => ["(2 * 3)"]
  "x -2"        => ["(x - 2)"]
  "2x/3*y"      => ["(((2 * x) / 3) * y)"]
  "1/2x"        => ["(1 / (2 * x))", "((1 / 2) * x)"]
  "1/-2xy"      => ["(1 / (((-2) * x) * y))", "(((1 / (-2)) * x) * y)"]
  "6÷2(1+2)"    => ["(6 / (2 * (1 + 2)))", "((6 / 2) * (1 + 2))"]
  "1/x ln(x)"   => ["(1 / (x * ln(x)))", "((1 / x) * ln(x))"]
  "e^2x"        => ["((e ^ 2) * x)", "(e ^ (2 * x))"]
  "x^(n-1)y"    => ["((x ^ (n - 1)) * y)"]
  "x^2 sin(x)"  => ["((x ^ 2) * sin(x))"]
  "e^2x ln y"   => ["(((e ^ 2) * x) * ln(y))", "((e ^ (2 * x)) * ln(y))"]
  "x^2/3"       => ["((x ^ 2) / 3)"]
}

test refusal {
  "2 1/2"  => "«2 1»/2: adjacent_numbers"
  "1 000"  => "«1 000»: adjacent_numbers"
  "1/2 3"  => "1/«2 3»: adjacent_numbers"
  "x^2 .5" => "x^«2 .5»: adjacent_numbers"
}

test "the other convention swaps the two readings" {
  expect readings("1/2x", Conventions { divisor: :first_factor }) == readings("1/2x").reversed()
  expect readings("e^2x", Conventions { exponent: :whole_product }) == readings("e^2x").reversed()
}

test "each grouping gets its own warning, which changes just that one" {
  formula = "1/2x + 1/3y"
  warnings = handmath.parse(formula, school_names()).warnings
  expect warnings.map(warning => marked(formula, warning.span))
    == ["1/2«x» + 1/3y", "1/2x + 1/3«y»"]
  expect warnings[0].other_echo == "(((1 / 2) * x) + (1 / (3 * y)))"
  expect "{warnings[1]}"
    == "readers differ on where the divisor ends, so this could be ((1 / (2 * x)) + ((1 / 3) * y))"
}

test "too many ambiguities are refused, and the caller can change the limit" {
  names = school_names()
  expect handmath.parse("+1/2x".repeat(100), names).warnings.size == 100
  expect handmath.parse("+1/2x".repeat(101), names) fails Refusal {
    problem: :too_ambiguous(100),
    ..,
  }

  expect handmath.parse("+1/2x".repeat(101), names, max_ambiguities: 101).warnings.size == 101
  expect handmath.parse("1/2x", names, max_ambiguities: 0) fails Refusal {
    problem: :too_ambiguous(0),
    ..,
  }
}
