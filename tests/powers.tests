import handmath { Conventions }
import ./choices { Choice, conventions }
import ./helpers { alphabet_names, answer, readings, refusal, school_names }

test readings {
  "3x²y⁻¹⁰"           => ["((3 * (x ^ 2)) * (y ^ (-10)))"]
  "x⁹⁸⁷⁶⁵⁴³²¹⁰"       => ["(x ^ 9876543210)"]
  "e^x²"              => ["(e ^ (x ^ 2))"]
  "|x²|³"             => ["(|(x ^ 2)| ^ 3)"]
  "sin²3 + cos⁻¹x"    => ["(((sin(3)) ^ 2) + acos(x))"]
  "ln(x)²"            => ["((ln(x)) ^ 2)", "ln(x ^ 2)"]
  "sin^2x + cos^2(x)" => ["(((sin(x)) ^ 2) + ((cos(x)) ^ 2))"]
  "sin^2 3x"          => ["((sin(3 * x)) ^ 2)", "(((sin(3)) ^ 2) * x)"]
  "sin^(n+1)x"        => ["((sin(x)) ^ (n + 1))"]
  "cos^-1 x"          => ["acos(x)"]
  "cos^(-1)(x)"       => ["acos(x)"]
  "cos^-2 x"          => ["((cos(x)) ^ (-2))"]
  "|sin^2|x|-y|"      => ["|(((sin(|x|)) ^ 2) - y)|"]
  "|sin^-(n)|x|-y|"   => ["|(((sin(|x|)) ^ (-n)) - y)|"]
}

test refusal {
  "2²3"      => "2«²3»: adjacent_numbers"
  "x²^3"     => "x²«^»3: misplaced_symbol"
  "x⁻"       => "x«⁻»: misplaced_symbol"
  "ln^-1 x"  => `«ln^-1» x: no_inverse("ln")`
  "sin^2"    => "sin^2«»: missing_value"
  "sin^|n|x" => "sin^«|»n|x: misplaced_symbol"
}

test "a wrong count of arguments is blamed on the name, which takes in the power of an inverse" {
  (typed, expected) = each(
    ("tan^-1(x,y)", `«tan^-1»(x,y): wrong_argument_count("atan", exactly(1))`),
    ("tan⁻¹(x,y)", `«tan⁻¹»(x,y): wrong_argument_count("atan", exactly(1))`),
    ("tan^2(x,y)", `«tan»^2(x,y): wrong_argument_count("tan", exactly(1))`),
  )
  expect answer(typed, alphabet_names()) == [expected]
}

test "the power on a name is one value, and the only warning is about the argument" {
  expect answer("sin^2n x", alphabet_names())
    == ["((sin(n * x)) ^ 2)", "sin^2n «x»: argument: (((sin(n)) ^ 2) * x)"]
}

test "a power after a call's brackets applies after the one on its name" {
  expect readings("sin²(x)^0.5") == ["(((sin(x)) ^ 2) ^ 0.5)", "((sin(x ^ 0.5)) ^ 2)"]
  expect readings("sin^2(x)3") == ["(((sin(x)) ^ 2) * 3)", "(((sin(x)) ^ 2) ^ 3)"]
}

// The echo and the other readings, apart from those that move a power into or out of a call.
fn readings_of_call(formula: Str, chosen: Conventions) -> List<Text> {
  reading = handmath.parse(formula, school_names(), chosen)
  others = reading.warnings.filter(warning => warning.question != :call_power)
  [reading.echo] + others.map(warning => warning.other_echo)
}

test "whatever follows a call's brackets treats the whole call as one value" (choice: Choice) {
  of_result = Conventions { ..conventions(choice), call_power: :of_result }
  for template in ["cos_(x)", "cos_[x+1]", "max_(x, y)"] {
    for power in ["", "²", "^2", "^-2", "**n", "^(n+1)"] {
      call = template.replace("_", power)
      for rest in ["^0.5", "³", "^-y", "^(1/3)", "^3y", "^3^4", "3", "3y", " 3", "y", "/3", "+1"] {
        expect (call + rest, readings_of_call(call + rest, of_result))
          == (call + rest, readings_of_call("({call}){rest}", of_result))
      }
    }
  }
}
