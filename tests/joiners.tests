import handmath { Conventions, Function, Link, Names, Refusal, Span, Statement }
import ./helpers { letter_names, stated }

test stated {
  "x<-2 or x>8"         => ["((x < (-2)) or (x > 8))"]
  "x<1or x>2"           => ["((x < 1) or (x > 2))"]
  "(x<1)or(x>2)"        => ["((x < 1) or (x > 2))"]
  "y<x²and|x|<1"        => ["((y < (x ^ 2)) and (|x| < 1))"]
  "x=1 or x=2 or x=3"   => ["(((x = 1) or (x = 2)) or (x = 3))"]
  "x=1 or (x=2 or x=3)" => ["((x = 1) or ((x = 2) or (x = 3)))"]
  "y = a and x = b"     => ["((y = a) and (x = b))"]
  "a < b and b > x"     => ["((a < b) and (b > x))"]
  "y = xor"             => ["(y = ((x * o) * r))"]
  "y = o r"             => ["(y = (o * r))"]
  "y = ord"             => ["(y = ((o * r) * d))"]
  "x<1 OR x>2"          => ["x<1 «OR» x>2: unknown_name(\"OR\")"]
  "x = 2 or 3"          => ["x = 2 or «3»: joined_formula"]
  " (x) + 1  and y<2"   => [" «(x) + 1»  and y<2: joined_formula"]
  "x<1 or ( y and y<2)" => ["x<1 or ( «y» and y<2): joined_formula"]
  "x<1 or [y]"          => ["x<1 or «[y]»: joined_formula"]
  "x<1 or"              => ["x<1 or«»: missing_value"]
  "or x<1"              => ["«or» x<1: missing_value"]
  "x< or y>1"           => ["x< «or» y>1: missing_value"]
  "x<1+ and y>1"        => ["x<1+ «and» y>1: missing_value"]
  "x<1 or and y>1"      => ["x<1 or «and» y>1: missing_value"]
  "x<1 or >2"           => ["x<1 or «>»2: missing_value"]
  "(x<1 or)"            => ["(x<1 or«)»: missing_value"]
  "x = (a or b)"        => ["x = (a «or» b): misplaced_symbol"]
}

test "a joiner is a whole word" {
  text = each("y = x1or", "y = or2", "y = 1E3or", "y = or.5")
  expect handmath.parse_statement(text, letter_names()).tree is :chain(_, [_])
}

test "a declared name beats a joiner, whatever kind of name it is" {
  expect stated("x = 2 or y", Names(["x", "y", "or"])) == ["(x = ((2 * or) * y))"]
  expect stated("x = 2 and y", Names(["x", "y"], ["and"])) == ["(x = ((2 * and) * y))"]
  expect stated("x = or y and y = 1", Names(["x", "y"], [], [Function("or")]))
    == ["((x = or(y)) and (y = 1))"]
}

test "parse still reads a joiner as letters" {
  expect handmath.parse("x or y", letter_names()).echo == "(((x * o) * r) * y)"
}

test "the tree says which joiner was typed" {
  chain = Statement.chain(:variable("x"), [Link { relation: :equal, side: :number("1") }])
  expect handmath.parse_statement("x=1 and x=1", letter_names()).tree
    == :joined(:both, chain, chain)
  expect handmath.parse_statement("x=1 or x=1", letter_names()).tree
    == :joined(:either, chain, chain)
}

test "the tallest statement's echo can be read, and a taller one is refused" {
  names = letter_names()
  first = each("x", "x" + "+x".repeat(199), "-".repeat(199) + "x") + "=1"
  (before, after) = each(("", " or x=1"), ("x=1 and (", ")"))
  tallest = handmath.parse_statement(before.repeat(199) + first + after.repeat(199), names)
  expect handmath.parse_statement(tallest.echo, names) == tallest

  joiners = each(200, 20_000)
  expect handmath.parse_statement(
    before.repeat(joiners) + first + after.repeat(joiners),
    names,
  ) fails Refusal { problem: :too_deep, .. }
}

test "too many joiners are refused, with the whole text as the span" {
  text = "x=1" + " or x=1".repeat(200)
  expect stated(text) == ["«{text}»: too_deep"]
}

const or_tighter = Conventions { joiners: :or_tighter }

test "a convention says which joiner binds tighter, and a warning shows the other" {
  text = "x>0 and x<1 or y=2"
  and_first = "(((x > 0) and (x < 1)) or (y = 2))"
  or_first = "((x > 0) and ((x < 1) or (y = 2)))"
  expect stated(text) == [and_first, "x>0 and x<1 «or» y=2: joiners: {or_first}"]
  expect stated(text, conventions: or_tighter)
    == [or_first, "x>0 and x<1 «or» y=2: joiners: {and_first}"]
  expect "{handmath.parse_statement(text, letter_names()).warnings[0]}"
    == `readers differ on whether "and" or "or" binds tighter, so this could be ` + or_first

  expect stated("x>0 and [x<1 or y=2]", conventions: each(Conventions {}, or_tighter)) == [or_first]
}

// Each capital letter stands for a chain.
fn grouped(outline: Str) -> List<Text> {
  letters = ["A", "B", "C", "D", "E"]
  var text: Text = outline
  for letter in letters { text = text.replace(letter, "{letter}=0") }
  stated(text, Names(letters)).map(line => {
    var short = line.replace("=0", "")
    for letter in letters { short = short.replace("({letter} = 0)", letter) }
    short
  })
}

test grouped {
  "A or B or C and D or E"    => [
    "(((A or B) or (C and D)) or E)",
    "A or B or C «and» D or E: joiners: (((A or B) or C) and (D or E))",
  ]
  "A and B or C and D and E"  => [
    "((A and B) or ((C and D) and E))",
    "A and B «or» C and D and E: joiners: (((A and (B or C)) and D) and E)",
  ]
  "A or (B and C or D) and E" => [
    "(A or (((B and C) or D) and E))",
    "A or (B and C «or» D) and E: joiners: (A or ((B and (C or D)) and E))",
    "A or (B and C or D) «and» E: joiners: ((A or ((B and C) or D)) and E)",
  ]
  "A or (B and C) or D"       => ["((A or (B and C)) or D)"]
}

test "a warning about joiners takes its place among the sides', and counts toward the limit" {
  text = "y=1/2x or x<0 and y=sin 3x"
  warnings = handmath.parse_statement(text, letter_names(), max_ambiguities: 3).warnings
  expect warnings.map(warning => warning.question) == [:divisor, :joiners, :argument]
  expect handmath.parse_statement(text, letter_names(), max_ambiguities: 2) fails Refusal {
    problem: :too_ambiguous(2),
    span: Span { start: 14, end: 17 },
  }
}

test "a warning about joiners isn't dropped because its reading is too tall" {
  // The last two chains share a level, unless `or` binds tighter.
  expect handmath.parse_statement("x=1 or ".repeat(198) + "x=1 and x=1", letter_names()) succeeds
  expect handmath.parse_statement(
    "x=1 or ".repeat(199) + "x=1 and x=1",
    letter_names(),
  ) fails Refusal { problem: :too_deep, .. }
}
