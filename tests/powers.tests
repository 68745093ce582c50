import ./helpers { readings, refusal }

test readings {
  "3x²y⁻¹⁰"           => ["((3 * (x ^ 2)) * (y ^ (-10)))"]
  "x⁹⁸⁷⁶⁵⁴³²¹⁰"       => ["(x ^ 9876543210)"]
  "e^x²"              => ["(e ^ (x ^ 2))"]
  "|x²|³"             => ["(|(x ^ 2)| ^ 3)"]
  "sin²3 + cos⁻¹x"    => ["(((sin(3)) ^ 2) + acos(x))"]
  "ln(x)²"            => ["((ln(x)) ^ 2)", "ln(x ^ 2)"]
  "sin^2x + cos^2(x)" => ["(((sin(x)) ^ 2) + ((cos(x)) ^ 2))"]
  "sin^2 3x"          => ["((sin(3 * x)) ^ 2)", "(((sin(3)) ^ 2) * x)"]
  "sin^(n+1)x"        => ["((sin(x)) ^ (n + 1))"]
  "cos^-1 x"          => ["acos(x)"]
  "cos^(-1)(x)"       => ["acos(x)"]
  "cos^-2 x"          => ["((cos(x)) ^ (-2))"]
  "|sin^2|x|-y|"      => ["|(((sin(|x|)) ^ 2) - y)|"]
  "|sin^-(n)|x|-y|"   => ["|(((sin(|x|)) ^ (-n)) - y)|"]
}

test refusal {
  "2²3"      => "2«²3»: two numbers need an operator between them"
  "x²^3"     => "x²«^»3: this symbol can't be used here"
  "x⁻"       => "x«⁻»: this symbol can't be used here"
  "ln^-1 x"  => "«ln^-1» x: ln has no known inverse, and its reciprocal is written 1/ln(…)"
  "sin^2"    => "sin^2«»: a value is missing"
  "sin^|n|x" => "sin^«|»n|x: this symbol can't be used here"
}

test "a power after a call's brackets applies after the one on its name" {
  expect readings("sin²(x)^0.5") == ["(((sin(x)) ^ 2) ^ 0.5)", "((sin(x ^ 0.5)) ^ 2)"]
  expect readings("sin^2(x)3") == ["(((sin(x)) ^ 2) * 3)", "(((sin(x)) ^ 2) ^ 3)"]
}
