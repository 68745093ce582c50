import handmath { Function, Link, Names, Refusal, Relation, Span }
import ./helpers { alphabet_names, letter_names, refusal, school_names, stated }

test stated {
  "y=mx+b"            => ["(y = ((m * x) + b))"]
  "|x-3|≥|y|"         => ["(|(x - 3)| >= |y|)"]
  "(x+1)(x-1) > 0"    => ["(((x + 1) * (x - 1)) > 0)"]
  "2xy"               => ["((2 * x) * y)"]
  "-1 ≤ x<4"          => ["((-1) <= x < 4)"]
  "a = b ≠ 0"         => ["(a = b != 0)"]
  "a<=b!=x<y"         => ["(a <= b != x < y)"]
  "\u{a0}x\t>=\n-2 "  => ["(x >= (-2))"]
  "1 < x >= 3"        => ["1 < x «>=» 3: bad_chain"]
  "a != b != 0"       => ["a != b «!=» 0: bad_chain"]
  "a < b = x ≥ y > 0" => ["a < b = x «≥» y > 0: bad_chain"]
  "a ≠ b = x != y"    => ["a ≠ b = x «!=» y: bad_chain"]
  "x => 2"            => ["x «=>» 2: adjacent_signs"]
  "x < = 2"           => ["x «< =» 2: adjacent_signs"]
  "x === 2"           => ["x «==»= 2: adjacent_signs"]
  "1 < x ≥= 2"        => ["1 < x «≥=» 2: adjacent_signs"]
  "x + = 2"           => ["x + «=» 2: missing_value"]
  "sin ≤ 2"           => ["sin «≤» 2: missing_value"]
  "y ="               => ["y =«»: missing_value"]
  "y = 2/ "           => ["y = 2/ «»: missing_value"]
  "y = (2/)"          => ["y = (2/«)»: missing_value"]
  ">= 2"              => ["«>=» 2: missing_value"]
  " "                 => [" «»: missing_value"]
  "y = 2 3"           => ["y = «2 3»: adjacent_numbers"]
  "y = sin + x"       => ["y = sin «+» x: sign_starts_argument"]
  "|x<2|"             => ["«|»x<2|: unpaired_bar"]
  "x=2, y=3"          => ["x=2«,» y=3: misplaced_symbol"]
  "x! = 2"            => ["x«!» = 2: unexpected_character('!')"]
}

test "parse still refuses an equation" {
  expect refusal("y=mx+b") == `y«=»mx+b: unexpected_character('=')`
}

test "a statement with two faults is refused for the kind that ranks first" {
  names = alphabet_names()
  expect stated("x=2 3 or y==1", names) == ["x=2 3 or y«==»1: adjacent_signs"]
  expect stated("x=2 3 or (y=1", names) == ["x=2 3 or «(»y=1: unmatched_bracket"]
  expect stated("1<x>2 3", names) == ["1<x>«2 3»: adjacent_numbers"]
  expect stated("1<x>2 or y=2orx=3", names) == ["1<x>2 or y=2«or»x=3: joiner_in_word"]
}

test "f(x) on the left is a product unless f is a function, with no warning either way" {
  expect stated("f(x)=x^2", alphabet_names()) == ["((f * x) = (x ^ 2))"]
  expect stated("f(x)=x^2", Names(["x"], [], [Function("f")])) == ["(f(x) = (x ^ 2))"]
}

test "a chain is flat, and a lone formula is no chain" {
  expect handmath.parse_statement("1 ≤ x<4", letter_names()).tree == :chain(:number("1"), [
    Link { relation: :at_most, side: :variable("x") },
    Link { relation: :less, side: :number("4") },
  ])
  expect handmath.parse_statement("(x)", letter_names()).tree == :formula(:variable("x"))
}

test "a chain is refused at the first relation that makes it point both ways or have != twice" {
  relations = List.filled_by(4, _ => each(Relation.all).symbol)
  var typed: Text = "x", up = false, down = false, unequal = 0
  for relation in relations {
    up = up or relation.has('<')
    down = down or relation.has('>')
    if relation == "!=" { unequal += 1 }
    if (up and down) or unequal == 2 {
      span = Span { start: typed.size + 1, end: typed.size + 1 + relation.size }
      text = "x {relations.join(" x ")} x"
      expect handmath.parse_statement(text, letter_names()) fails Refusal {
        problem: :bad_chain,
        span,
      }

      return
    }

    typed += " {relation} x"
  }

  expect stated(typed) == ["({typed})"]
}

test "each warning has its place in the whole text, and shows the whole statement" {
  text = "y ≤ 1/2x < sin 3x"
  expect stated(text) == [
    "(y <= (1 / (2 * x)) < sin(3 * x))",
    "y ≤ 1/2«x» < sin 3x: divisor: (y <= ((1 / 2) * x) < sin(3 * x))",
    "y ≤ 1/2x < sin 3«x»: argument: (y <= (1 / (2 * x)) < (sin(3) * x))",
  ]

  warnings = handmath.parse_statement(text, letter_names()).warnings
  expect warnings.map(warning => warning.question) == [:divisor, :argument]
  expect "{warnings[0]}"
    == "readers differ on where the divisor ends, so this could be (y <= ((1 / 2) * x) < sin(3 * x))"
}

test "the limit on ambiguities is for the whole statement" {
  text = "y ≤ 1/2x < sin 3x"
  expect handmath.parse_statement(text, letter_names(), max_ambiguities: 2) succeeds
  expect handmath.parse_statement(text, letter_names(), max_ambiguities: 1) fails Refusal {
    problem: :too_ambiguous(1),
    span: Span { start: 18, end: 19 },
  }
}

test "and so is the limit on further parses" {
  // This side has under 50 ambiguities, but its words take 105 further parses.
  side = "acosh^".repeat(14) + "acosh(x)"
  expect handmath.parse_statement("{side} = {side}", school_names(), max_ambiguities: 210) succeeds
  expect handmath.parse_statement(
    "{side} = {side}",
    school_names(),
    max_ambiguities: 209,
  ) fails Refusal { problem: :too_ambiguous(209), .. }
}

test "a side is refused if it's too tall, or its other reading is" {
  (start, terms) = each(("x", 199), ("2e-3", 196))
  tallest = start + "+x".repeat(terms)
  expect handmath.parse_statement("y = {tallest} < 1", school_names()) succeeds
  expect stated("y = {tallest}+x < 1", school_names()) == ["y = «{tallest}+x» < 1: too_deep"]
}
