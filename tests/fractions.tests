// Fraction characters, as in ½bh.

import handmath { Conventions, Function, Names }
import random
import unicode
import ./choices { Choice, convention_count, conventions }
import ./drawing { random_formula }
import ./helpers { answer, stated }

const names = Names(["b", "h", "m", "v", "x", "y"], ["e"], [Function("sin")])
const fractions = "½⅓⅔¼¾⅕⅖⅗⅘⅙⅚⅐⅛⅜⅝⅞⅑⅒".char_list()

// An answer that has no warning, and is the same under every convention.
fn settled(formula: Str) -> Text {
  first = answer(formula, names)[0]
  for choice in 0..convention_count {
    expect answer(formula, names, conventions(choice)) == [first]
  }

  first
}

test "each fraction has the value that Unicode gives it, and the reading of that in brackets" {
  for fraction in fractions {
    typed_out = unicode.nfkd("({fraction})").replace("\u{2044}", "/")
    expect handmath.parse("{fraction}", names) == handmath.parse(typed_out, names)
  }
}

test settled {
  "½bh"       => "(((1 / 2) * b) * h)"
  "½mv²"      => "(((1 / 2) * m) * (v ^ 2))"
  "-¾(x+1)"   => "((-(3 / 4)) * (x + 1))"
  "⅓+⅒"       => "((1 / 3) + (1 / 10))"
  "x/⅔"       => "(x / (2 / 3))"
  "½^x"       => "((1 / 2) ^ x)"
  "½²"        => "((1 / 2) ^ 2)"
  "½|x|"      => "((1 / 2) * |x|)"
  "|½|"       => "|(1 / 2)|"
  "x ½"       => "(x * (1 / 2))"
  "sin ½"     => "sin(1 / 2)"
  "sin^½ x"   => "((sin(x)) ^ (1 / 2))"
  "sin^-½|x|" => "((sin(|x|)) ^ (-(1 / 2)))"
  "sin^½-x"   => "sin^½«-»x: sign_starts_argument"
  "½+"        => "½+«»: missing_value"
}

test answer {
  "sin ½x", names => ["sin((1 / 2) * x)", "sin ½«x»: argument: (sin(1 / 2) * x)"]
  "e^½x", names   => ["((e ^ (1 / 2)) * x)", "e^½«x»: exponent: (e ^ ((1 / 2) * x))"]
  "y/⅓x", names   => ["(y / ((1 / 3) * x))", "y/⅓«x»: divisor: ((y / (1 / 3)) * x)"]
}

test "a fraction that touches a value follows the convention for x2" {
  expect answer("x½", names) == ["(x * (1 / 2))", "x«½»: trailing_number: (x ^ (1 / 2))"]
  expect answer("x½", names, Conventions { trailing_number: :exponent })
    == ["(x ^ (1 / 2))", "x«½»: trailing_number: (x * (1 / 2))"]
  expect answer("2e½", names, Conventions { e_notation: :power_of_ten })
    == ["((2 * e) * (1 / 2))", "2e«½»: trailing_number: (2 * (e ^ (1 / 2)))"]
}

test "the characters that only look like fractions stay refused" {
  c: Char = each('⅟', '↉', '\u{2044}')
  expect handmath.parse("{c}x", names) fails handmath.Refusal {
    problem: :unexpected_character(c),
    span: handmath.Span { start: 0, end: 3 },
  }
}

test "a fraction is never multiplied by a number beside it" {
  expect settled("2½") == "«2½»: adjacent_numbers"
  expect settled("2 ½") == "«2 ½»: adjacent_numbers"
  expect settled("½2") == "«½2»: adjacent_numbers"
  expect settled("½.5") == "«½.5»: adjacent_numbers"
  expect settled("½⅓") == "«½⅓»: adjacent_numbers"
  expect settled("x²½") == "x«²½»: adjacent_numbers"
  expect settled("2e-3½") == "2e-«3½»: adjacent_numbers"
}

test "brackets may part a fraction from a number, and a function's power needs none" {
  expect settled("2(½)") == "(2 * (1 / 2))"
  expect settled("½(2)") == "((1 / 2) * 2)"
  expect settled(each("sin²½", "sin^2½")) == "((sin(1 / 2)) ^ 2)"
  expect settled("sin^½ 2") == "((sin(2)) ^ (1 / 2))"
}

test "a fraction is no part of a power of ten" {
  expect settled("½e-3") == "(((1 / 2) * e) - 3)"
  expect settled("2e-½") == "((2 * e) - (1 / 2))"
  expect handmath.parse(each("½E-3", "2E-½"), names) fails handmath.Refusal {
    problem: :unknown_name("E"),
    ..,
  }
}

test "a fraction is no part of a name" {
  for fraction in fractions {
    for name in ["{fraction}", "x{fraction}"] {
      expect Names([name]) fails handmath.NameError.unwritable(name)
    }
  }
}

test "a name that ends in a digit stays whole before a fraction" {
  numbered = Names(["x", "x1"], [], [Function("log"), Function("log2")])
  expect stated("log2½", numbered) == ["log2(1 / 2)"]
  expect stated("x1½", numbered) == ["(x1 * (1 / 2))", "x1«½»: trailing_number: (x1 ^ (1 / 2))"]
}

test "a statement may have fractions, even against a joiner" {
  expect stated("y=¾x+3", names) == ["(y = (((3 / 4) * x) + 3))"]
  expect stated("x<½or x=⅞", names) == ["((x < (1 / 2)) or (x = (7 / 8)))"]
  expect stated("x<½or½<x", names) == ["((x < (1 / 2)) or ((1 / 2) < x))"]
  expect stated("⅓<2½", names) == ["⅓<«2½»: adjacent_numbers"]
  expect stated("⅓<sin ½x", names)
    == ["((1 / 3) < sin((1 / 2) * x))", "⅓<sin ½«x»: argument: ((1 / 3) < (sin(1 / 2) * x))"]
}

test "a fraction is two levels tall" {
  tallest = handmath.parse("-".repeat(198) + "½", names)
  expect handmath.parse(tallest.echo, names) == tallest
  expect handmath.parse("-".repeat(199) + "½", names) fails handmath.Refusal {
    problem: :too_deep,
    ..,
  }
}

// Nothing can pull 7 apart, and it's one character, as ⅔ is.
test "a fraction gets the readings and the refusals that a whole number gets" (
  seed: Int,
  choice: Choice,
) {
  var rng = random.new(seed)
  templates = [
    "__", "__", "_ _", "_+_", "_-_", "_*_", "_/_", "_^_", "-_", "_²", "(_)", "|_|", "|_|_|_|",
    "sin_", "sin(_)", "sin^__", "sin^-_ _",
  ]
  for _ in 0..50 {
    drawn = random_formula(edit rng, ["⅔", "⅔", "x", "y", " 2 "], templates, 3)

    // Two whole numbers would run together. It takes two passes to part three or more.
    formula = drawn.replace("⅔⅔", "⅔ ⅔").replace("⅔⅔", "⅔ ⅔")
    whole = answer(formula.replace("⅔", "7"), names, conventions(choice))
    expect (formula, answer(formula, names, conventions(choice)))
      == (formula, whole.map(with_two_thirds))
  }
}

// Puts ⅔ for each 7 in a line of an answer, as it's typed before the colon and echoed elsewhere.
fn with_two_thirds(line: Str) -> Text {
  typed_size = line.find(':') else 0
  line[..typed_size].replace("7", "⅔")
    + line[typed_size..].replace("sin(7)", "sin(2 / 3)").replace("7", "(2 / 3)")
}
