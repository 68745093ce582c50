import handmath { Conventions, Function, Names, Refusal }
import ./helpers { answer, marked, readings, refusal, school_names }

test readings {
  "acosh-1"  => ["(acos(h) - 1)", "(a * cosh(-1))"]
  "acosh"    => ["acos(h)"]
  "a cosh x" => ["(a * cosh(x))"]
  "coshx"    => ["cosh(x)"]
  "3x2y"     => ["(((3 * x) * 2) * y)", "((3 * (x ^ 2)) * y)"]
  "(x+1)2"   => ["((x + 1) * 2)", "((x + 1) ^ 2)"]
  "x 2"      => ["(x * 2)"]
  "x1"       => ["x1"]
  "2e-3"     => ["((2 * e) - 3)", "(2 * (10 ^ (-3)))"]
  "ln2e−3"   => ["(ln(2 * e) - 3)", "ln(2 * (10 ^ (-3)))", "((ln(2) * e) - 3)"]
  "2e - 3"   => ["((2 * e) - 3)"]
  "2e-3.5"   => ["((2 * e) - 3.5)"]
  "x/1.5E+3" => ["(x / (1.5 * (10 ^ 3)))"]
}

test "a long name beats its parts, whatever kind of name it is" {
  conventions = Conventions { overlapping_names: each(handmath.Overlap.all) }
  (names, echo) = each(
    (Names(["wave", "wavelength", "length", "x"]), "((x * wavelength) * x)"),
    (Names(["wave", "length", "x"], ["wavelength"]), "((x * wavelength) * x)"),
    (Names(["wave", "length", "x"], [], [Function("wavelength")]), "(x * wavelength(x))"),
  )
  reading = handmath.parse(each("xwavelengthx", "x wavelength x"), names, conventions)
  expect reading.echo == echo and reading.warnings == []
}

test "a name never cuts a number, and no warning says that it could" {
  names = Names([], [], [Function("log"), Function("log2")])
  (formula, echo) = each(("log28", "log(28)"), ("log2 8", "log2(8)"), ("log2(8)", "log2(8)"))
  reading = handmath.parse(formula, names)
  expect reading.echo == echo and reading.warnings == []
}

test "a split that neither convention gives gets no warning" {
  names = Names(["a", "h", "x", "hx"], [], [Function("acos"), Function("cosh")])
  conventions = Conventions { overlapping_names: each(handmath.Overlap.all) }
  expect answer("acoshx", names, conventions) == ["acos(hx)"]
}

test "a declared name beats a power of ten" {
  conventions = Conventions { e_notation: each(handmath.ENotation.all) }
  reading = handmath.parse("3e2", Names(["e", "e2"]), conventions)
  expect reading.echo == "(3 * e2)" and reading.warnings == []
}

test "two words that can only split the other way together each get a warning" {
  expect readings("acosh^acosh2")[..3]
    == ["acos(h ^ acos(h * 2))", "(a * ((cosh(cosh(2))) ^ a))", "(acos(h ^ a) * cosh(2))"]
}

test "they still do when a third word can't change with them" {
  expect readings("acosh^acosh2 + acosh")
    == readings("acosh^acosh2").map(echo => "({echo} + acos(h))")
}

test "an overlap keeps its warning when another in the same word can't change" {
  expect readings("acoshxacosh").has("((a * cosh(x)) * acos(h))")
}

test "each overlap in a word has its own warning, which marks just its letters" {
  formula = "yacoshxacoshy"
  warnings = handmath.parse(formula, school_names()).warnings
  overlaps = warnings.filter(warning => warning.question == :overlapping_names)
  expect overlaps.map(warning => marked(formula, warning.span))
    == ["y«acosh»xacoshy", "yacoshx«acosh»y"]
}

test "a word gets a warning if its other split needs an e to be read the other way" {
  expect readings("acosh^2e-3", Conventions { e_notation: :power_of_ten })
    == ["acos(h ^ (2 * (10 ^ (-3))))", "((a * ((cosh(e)) ^ 2)) - 3)", "(acos((h ^ 2) * e) - 3)"]
}

test "an e that can't be a power of ten gets no warning that it could" {
  names = Names(["e3m", "mn", "n"], ["e"], [Function("sin")])
  reading = handmath.parse("sin^2e3mn", names, Conventions { overlapping_names: :longest_last })
  expect reading.warnings.all(warning => warning.question != :e_notation)
}

// From the left, "pqr" ends in a value and "uvw" in a function. From the right, they swap.
fn opposed_names() -> Names {
  Names(["p", "r", "uv", "vw", "x"], [], ["pq", "qr", "u", "w"].map(name => Function(name)))
}

test "no combination of words is tried twice" {
  // The first word can't change, and there are 31 ways to change some of the others with it.
  formula = "(|pqr|)" + "+uvw|x|".repeat(5)
  expect handmath.parse(formula, opposed_names(), max_ambiguities: 31).warnings.size == 5
}

test "a word gets a warning if the bars only pair when a distant word changes with it" {
  names = opposed_names()
  formula = "|pqr|x + uvw|x|"
  warnings = handmath.parse(formula, names).warnings
  expect warnings.map(warning => marked(formula, warning.span))
    == ["|«pqr»|x + uvw|x|", "|pqr|x + «uvw»|x|"]
  expect warnings[0].other_echo == "|(p * qr(|(x + u(vw))| * x))|"
}

test "many words that can't change set off no long search" {
  term = each("*acosh", "+|acosh|", "*acosh^2", "+(acosh)")
  warnings = handmath.parse("x" + term.repeat(50), school_names()).warnings
  expect warnings.all(warning => warning.question == :argument_at_function)
}

test "a search that's too long is refused, and the caller can change the limit" {
  formula = "acosh^".repeat(14) + "acosh(x)"
  expect handmath.parse(formula, school_names(), max_ambiguities: 104) fails Refusal {
    problem: :too_ambiguous(104),
    ..,
  }

  expect refusal(formula).ends_with(": too_ambiguous(100)")

  warnings = handmath.parse(formula, school_names(), max_ambiguities: 105).warnings
  expect warnings.count(warning => warning.question == :overlapping_names) == 15
}

test refusal {
  "x1E3"  => `x1«E»3: unknown_name("E")`
  "1E2E3" => "1E2«E»3: misplaced_symbol"
}

test "the other convention swaps the two readings" {
  (formula, conventions) = each(
    ("acosh-1", Conventions { overlapping_names: :longest_last }),
    ("2acosh-x", Conventions { overlapping_names: :longest_last }),
    ("x2", Conventions { trailing_number: :exponent }),
    ("2e-3", Conventions { e_notation: :power_of_ten }),
  )
  expect readings(formula, conventions) == readings(formula).reversed()
}
