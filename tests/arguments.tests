import handmath { Conventions }
import ./helpers { readings, refusal }

test readings {
  "sinx + 1"     => ["(sin(x) + 1)"]
  "sin -x^2"     => ["sin(-(x ^ 2))"]
  "ln ln x"      => ["ln(ln(x))"]
  "sin(3)x/2"    => ["((sin(3) * x) / 2)"]
  "2xy + sin 3x" => ["(((2 * x) * y) + sin(3 * x))", "(((2 * x) * y) + (sin(3) * x))"]
  "sin 2pi(x+1)" => ["sin((2 * pi) * (x + 1))", "((sin(2) * pi) * (x + 1))"]
  "√2x"          => ["√(2 * x)", "(√(2) * x)"]
  "sin x/2"      => ["(sin(x) / 2)", "sin(x / 2)"]
  "sin 2*x"      => ["(sin(2) * x)", "sin(2 * x)"]
  "sinxcosx"     => ["(sin(x) * cos(x))", "sin(x * cos(x))"]
  "ln x/ln 2"    => ["(ln(x) / ln(2))", "ln(x / ln(2))"]
  "ln sin 2x"    => ["ln(sin(2 * x))", "ln(sin(2) * x)"]
  "ln(x+1)^2"    => ["((ln(x + 1)) ^ 2)", "ln((x + 1) ^ 2)"]
  "max(a, b)^2"  => ["((max(a, b)) ^ 2)"]
}

test refusal {
  "2 sin"   => "2 sin«»: missing_value"
  "sin 2 3" => "sin «2 3»: adjacent_numbers"
  "atan2 y" => `«atan2» y: wrong_argument_count("atan2", exactly(2))`
}

test "the other convention swaps the two readings" {
  (formula, conventions) = each(
    ("sin 3x", Conventions { argument: :first_factor }),
    ("sin x/2", Conventions { argument_at_operator: :continues }),
    ("ln x sin y", Conventions { argument_at_function: :continues }),
    ("ln(x)^2", Conventions { call_power: :of_argument }),
  )
  expect readings(formula, conventions) == readings(formula).reversed()
}

test "an argument that takes in fractions still stops at the next function" {
  fractions = Conventions { argument_at_operator: :continues }
  expect readings("sin x/2 cos x/2", fractions)[0] == "(sin(x / 2) * cos(x / 2))"
  expect readings("sin x/cos x", fractions)[0] == "(sin(x) / cos(x))"
}

test "and it stops there even if that function has a sign" {
  fractions = Conventions { argument_at_operator: :continues }
  expect readings("sin x * -cos x", fractions) == ["(sin(x) * (-cos(x)))", "sin(x * (-cos(x)))"]
  expect readings("sin x/2 * -cos x", fractions)[0] == "(sin(x / 2) * (-cos(x)))"
}
