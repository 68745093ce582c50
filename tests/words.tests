import handmath { Conventions }
import ./helpers { readings, refusal }

test readings {
  "acosh-1"  => ["(acos(h) - 1)", "(a * cosh(-1))"]
  "acosh"    => ["acos(h)"]
  "a cosh x" => ["(a * cosh(x))"]
  "coshx"    => ["cosh(x)"]
  "3x2y"     => ["(((3 * x) * 2) * y)", "((3 * (x ^ 2)) * y)"]
  "(x+1)2"   => ["((x + 1) * 2)", "((x + 1) ^ 2)"]
  "x 2"      => ["(x * 2)"]
  "x1"       => ["x1"]
  "2e-3"     => ["((2 * e) - 3)", "(2 * (10 ^ (-3)))"]
  "ln2e−3"   => ["(ln(2 * e) - 3)", "ln(2 * (10 ^ (-3)))", "((ln(2) * e) - 3)"]
  "2e - 3"   => ["((2 * e) - 3)"]
  "2e-3.5"   => ["((2 * e) - 3.5)"]
  "x/1.5E+3" => ["(x / (1.5 * (10 ^ 3)))"]
}

test "two words that can only split the other way together each get a warning" {
  expect readings("acosh^acosh2")[..3]
    == ["acos(h ^ acos(h * 2))", "(a * ((cosh(cosh(2))) ^ a))", "(acos(h ^ a) * cosh(2))"]
}

test refusal {
  "x1E3"  => `x1«E»3: "E" isn't a known name, or a product of known names`
  "1E2E3" => "1E2«E»3: this symbol can't be used here"
}

test "the other convention swaps the two readings" {
  (formula, conventions) = each(
    ("acosh-1", Conventions { overlapping_names: :longest_last }),
    ("2acosh+x", Conventions { overlapping_names: :longest_last }),
    ("x2", Conventions { trailing_number: :exponent }),
    ("2e-3", Conventions { e_notation: :power_of_ten }),
  )
  expect readings(formula, conventions) == readings(formula).reversed()
}
