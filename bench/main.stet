// Parses one text, so that test/costs.py can measure what that takes. It prints the number of
// warnings, or the problem.
//
// Usage: bench formula|statement defaults|of_argument|opposite TEXT

import handmath { Conventions, Function, Names }

const opposite = Conventions {
  divisor: :first_factor,
  exponent: :whole_product,
  argument: :first_factor,
  argument_at_operator: :continues,
  argument_at_function: :continues,
  call_power: :of_argument,
  bars: :nested,
  overlapping_names: :longest_last,
  trailing_number: :exponent,
  e_notation: :power_of_ten,
  joiners: :or_tighter,
}

fn main() {
  arguments = Env.args().map(argument => argument.utf8_lossy())
  [kind, choice, text] = arguments else panic("there are three arguments")
  conventions = match choice {
    "defaults" => Conventions {}
    "of_argument" => Conventions { call_power: :of_argument }
    "opposite" => opposite
    else => panic("the conventions are one of those three")
  }

  names = Names(
    ["a", "h", "x", "y"],
    ["e"],
    [
      Function("f"),
      Function("sin"),
      Function("cos", inverse: "acos"),
      Function("acos"),
      Function("cosh"),
      Function("max", :at_least(2)),
    ],
  )

  count = count_warnings(kind, text, names, conventions) catch refusal {
    return Console.print("{refusal.problem}")
  }

  Console.print("{count} warnings")
}

fn count_warnings(kind: Str, text: Str, names: Names, conventions: Conventions) -> Size {
  if kind == "statement" {
    handmath.parse_statement(text, names, conventions).warnings.size
  } else {
    handmath.parse(text, names, conventions).warnings.size
  }
}
