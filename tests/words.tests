import handmath { Conventions }
import ./helpers { readings }

test readings {
  "acosh-1"  => ["(acos(h) - 1)", "(a * cosh(-1))"]
  "acosh"    => ["acos(h)"]
  "a cosh x" => ["(a * cosh(x))"]
  "coshx"    => ["cosh(x)"]
}

test "the other convention swaps the two readings" {
  (formula, conventions) = each(
    ("acosh-1", Conventions { overlapping_names: :longest_last }),
    ("2acosh+x", Conventions { overlapping_names: :longest_last }),
  )
  expect readings(formula, conventions) == readings(formula).reversed()
}
