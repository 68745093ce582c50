// In cos^22x, the text can't say where the power ends and the argument starts.

import handmath { Conventions, Question, Refusal }
import random
import ./choices { Choice, convention_count, conventions }
import ./drawing { pick, random_formula }
import ./helpers { alphabet_names, marked, readings }

const names = alphabet_names()

const advice = "this power runs into the function's argument, so put a space after the power, "
  + "or brackets around the argument"

fn shown(text: Str, refusal: Refusal) -> Text { "{marked(text, refusal.span)}: {refusal}" }

fn answer(formula: Str, chosen: Conventions) -> Text {
  handmath.parse(formula, names, chosen).echo catch refusal { shown(formula, refusal) }
}

fn unmarked(text: Str) -> Text { text.replace("«", "").replace("»", "") }

test "a power of several digits that touches a bare argument is refused under every convention" {
  formula = each("cos^«22»x", "tan^-«12»x", "tan^-«10.5»x", "sin**«10»x", "sin^«10»|x|")
  for choice in 0..convention_count {
    expect answer(unmarked(formula), conventions(choice)) == "{formula}: {advice}"
  }
}

test "so is a statement that has one" {
  text = "y=cos^22x"
  for choice in 0..convention_count {
    answered = handmath.parse_statement(text, names, conventions(choice)).echo catch refusal {
      shown(text, refusal)
    }

    expect answered == "y=cos^«22»x: {advice}"
  }
}

fn echo_and_warnings(formula: Str) -> (Text, List<(Question, Text)>) {
  reading = handmath.parse(formula, names)
  (reading.echo, reading.warnings.map(warning => (warning.question, warning.other_echo)))
}

test echo_and_warnings {
  "cos^22 x"  => ("((cos(x)) ^ 22)", [])
  "cos^22(x)" => ("((cos(x)) ^ 22)", [])
  "cos^(22)x" => ("((cos(x)) ^ 22)", [])
  "cos²²x"    => ("((cos(x)) ^ 22)", [])
  "cos^2x"    => ("((cos(x)) ^ 2)", [])
  "cos^.5x"   => ("((cos(x)) ^ 0.5)", [])
  "tan^-1x"   => ("atan(x)", [])
  "cos^2 2x"  => ("((cos(2 * x)) ^ 2)", [(:argument, "(((cos(2)) ^ 2) * x)")])
  "x^22y"     => ("((x ^ 22) * y)", [(:exponent, "(x ^ (22 * y))")])
}

test "no warning shows a split that would put such a power on a function's name" {
  expect readings("acosh^2x").has("(a * ((cosh(x)) ^ 2))")
  expect readings("acosh^22x") == ["acos((h ^ 22) * x)", "acos(h ^ (22 * x))", "(acos(h ^ 22) * x)"]
}

test "a power is read as if it were bracketed, unless its digits could be the argument's" (
  seed: Int,
  choice: Choice,
) {
  var rng = random.new(seed)
  chosen = conventions(choice)
  templates = ["_ _", "_+_", "_*_", "_/_", "_^_", "-_", "(_)", "(|_|)", "sin _", "max(_,_)"]
  for _ in 0..50 {
    around = random_formula(edit rng, ["2x", "y", "(3)", "#"], templates, 2)
    (before, rest) = around.cut('#')
    after = (rest else continue).replace("#", "y")
    head = before + pick(edit rng, ["tan^", "tan ** ", "tan^-", "tan^ − ", "tan^+"])
    power = pick(edit rng, ["1", "2", ".5", "01", "10", "22", "0.5", ".25", "1.0", "10.5", "123"])
    gap = pick(edit rng, ["", "", " ", "\u{a0}"])
    argument = pick(edit rng, ["x", "π", "½x", "|x|", "cos x", "floor(x)", "(x)", "[2x]", `{x}`])

    tail = gap + argument + after
    is_bare = argument[0] is not '(' | '[' | '{'
    expected = if power.bytes.count(byte => byte.is_digit()) > 1 and gap == "" and is_bare {
      "{head}«{power}»{tail}: {advice}"
    } else {
      handmath.parse("{head}({power}){tail}", names, chosen).echo
    }

    expect (head + power + tail, answer(head + power + tail, chosen))
      == (head + power + tail, expected)
  }
}
