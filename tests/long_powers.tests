// In cos^22x, the text can't say where the power ends and the argument starts.

import handmath
import random
import ./choices { Choice, convention_count, conventions }
import ./drawing { pick, random_formula }
import ./helpers { alphabet_names, answer, readings, stated, unmarked }

const names = alphabet_names()

test "a power of several digits that touches a bare argument is refused under every convention" {
  formula = each("cos^«22»x", "tan^-«12»x", "tan^-«10.5»x", "sin**«10»x", "sin^«10»|x|")
  for choice in 0..convention_count {
    expect answer(unmarked(formula), names, conventions(choice))
      == ["{formula}: power_touches_argument"]
  }
}

test "so is a statement that has one" {
  for choice in 0..convention_count {
    expect stated("y=cos^22x", names, conventions(choice))
      == ["y=cos^«22»x: power_touches_argument"]
  }
}

test answer {
  "cos^22 x", names  => ["((cos(x)) ^ 22)"]
  "cos^22(x)", names => ["((cos(x)) ^ 22)"]
  "cos^(22)x", names => ["((cos(x)) ^ 22)"]
  "cos²²x", names    => ["((cos(x)) ^ 22)"]
  "cos^2x", names    => ["((cos(x)) ^ 2)"]
  "cos^.5x", names   => ["((cos(x)) ^ 0.5)"]
  "tan^-1x", names   => ["atan(x)"]
  "cos^2 2x", names  => ["((cos(2 * x)) ^ 2)", "cos^2 2«x»: argument: (((cos(2)) ^ 2) * x)"]
  "x^22y", names     => ["((x ^ 22) * y)", "x^22«y»: exponent: (x ^ (22 * y))"]
}

test "no warning shows a split that would put such a power on a function's name" {
  expect readings("acosh^2x").has("(a * ((cosh(x)) ^ 2))")
  expect readings("acosh^22x") == ["acos((h ^ 22) * x)", "acos(h ^ (22 * x))", "(acos(h ^ 22) * x)"]
}

test "a power is read as if it were bracketed, unless its digits could be the argument's" (
  seed: Int,
  choice: Choice,
) {
  var rng = random.new(seed)
  chosen = conventions(choice)
  templates = ["_ _", "_+_", "_*_", "_/_", "_^_", "-_", "(_)", "(|_|)", "sin _", "max(_,_)"]
  for _ in 0..50 {
    around = random_formula(edit rng, ["2x", "y", "(3)", "#"], templates, 2)
    (before, rest) = around.cut('#')
    after = (rest else continue).replace("#", "y")
    head = before + pick(edit rng, ["tan^", "tan ** ", "tan^-", "tan^ − ", "tan^+"])
    power = pick(edit rng, ["1", "2", ".5", "01", "10", "22", "0.5", ".25", "1.0", "10.5", "123"])
    gap = pick(edit rng, ["", "", " ", "\u{a0}"])
    argument = pick(edit rng, ["x", "π", "½x", "|x|", "cos x", "floor(x)", "(x)", "[2x]", `{x}`])

    tail = gap + argument + after
    is_bare = argument[0] is not '(' | '[' | '{'
    expected = if power.bytes.count(byte => byte.is_digit()) > 1 and gap == "" and is_bare {
      "{head}«{power}»{tail}: power_touches_argument"
    } else {
      handmath.parse("{head}({power}){tail}", names, chosen).echo
    }

    expect (head + power + tail, answer(head + power + tail, names, chosen)[0])
      == (head + power + tail, expected)
  }
}
