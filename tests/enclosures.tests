import handmath { Refusal }
import ./helpers { letter_names, stated }

test stated {
  "((x<1))"          => ["(x < 1)"]
  `{ [(x)<(1)] }`    => ["(x < 1)"]
  "((x+1)(x-1) > 0)" => ["(((x + 1) * (x - 1)) > 0)"]
  "[y=1/2x]"         => ["(y = (1 / (2 * x)))", "[y=1/2«x»]: divisor: (y = ((1 / 2) * x))"]
  "(x<)"             => ["(x<«)»: missing_value"]
  "(x<1+ )"          => ["(x<1+ «)»: missing_value"]
  "(=1)"             => ["(«=»1): missing_value"]
  "x<()"             => ["x<(«)»: missing_value"]
  "(x<1)+2"          => ["(x<1)«+2»: misplaced_symbol"]
  "(x<1)<2"          => ["(x<1)«<»2: misplaced_symbol"]
  "(x<1)(y<2)"       => ["(x<1)«(»y<2): misplaced_symbol"]
  "(x=2), (y=3)"     => ["(x=2)«,» (y=3): misplaced_symbol"]
  "sin(x<1)"         => ["sin(x«<»1): misplaced_symbol"]
  "y = ((x<1))"      => ["y = ((x«<»1)): misplaced_symbol"]
  "-(x<1)"           => ["-(x«<»1): misplaced_symbol"]
  "|(x<1)|"          => ["|(x«<»1)|: misplaced_symbol"]
  "2(x+1 = 3"        => ["2«(»x+1 = 3: unmatched_bracket"]
  "y = 2(x"          => ["y = 2«(»x: unmatched_bracket"]
  "x<1)"             => ["x<1«)»: unmatched_bracket"]
  "(x<1]"            => ["(x<1«]»: unmatched_bracket"]
  "(x] = 1"          => ["(x«]» = 1: unmatched_bracket"]
  "tan(x"            => [`«tan»(x: unknown_name("tan")`]
}

test "brackets around a statement leave a side all its own levels" {
  side = "-".repeat(199) + "x"
  echo = handmath.parse(side, letter_names()).echo
  expect stated("(".repeat(399) + "{echo} = y" + ")".repeat(399)) == ["({echo} = y)"]
}

test "one more pair is refused, with the whole text as the span" {
  text = "(".repeat(400) + "x<1" + ")".repeat(400)
  expect stated(text) == ["«{text}»: too_deep"]
}

test "deep brackets around a statement are refused before the stack runs out" {
  text = "(".repeat(100_000) + "x<1" + ")".repeat(100_000)
  expect handmath.parse_statement(text, letter_names()) fails Refusal { problem: :too_deep, .. }
}
