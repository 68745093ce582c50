// Which signs may start a function's argument.

import handmath { Conventions, Function, Names }
import ./choices { convention_count, conventions }

const names = Names(variables: ["a", "h", "n", "x"], functions: [
  Function("sin", inverse: "asin"),
  Function("cos", inverse: "acos"),
  Function("asin"),
  Function("acos"),
  Function("cosh"),
  Function("log"),
  Function("log2"),
])

// The echo and each warning's other reading, or else the refusal's span and message.
fn answer(formula: Str, chosen: Conventions = Conventions {}) -> List<Text> {
  reading = handmath.parse(formula, names, chosen) catch e {
    return ["{e.span.start}..{e.span.end}: {e}"]
  }

  [reading.echo] + reading.warnings.map(warning => warning.other_echo)
}

fn refused_at(start: Int, end: Int) -> List<Text> {
  advice = "add the argument, or brackets as in sin^2(-x) or sin^(n-1) x"
  ["{start}..{end}: this sign can't start a function's argument, so {advice}"]
}

test "a term isn't taken for an argument that was left out, under any convention" {
  for choice in 0..convention_count {
    expect answer("sin^2 + cos^2 x", conventions(choice)) == refused_at(6, 7)
    expect answer("sin + x", conventions(choice)) == refused_at(4, 5)
  }
}

test answer {
  "sin^n-1 x"   => refused_at(5, 6)
  "sin^n+1 x"   => refused_at(5, 6)
  "sin²−x"      => refused_at(5, 8)
  "sin^(n)-x"   => refused_at(7, 8)
  "sin^-2-x"    => refused_at(6, 7)
  "sin^-1 +0.5" => refused_at(7, 8)
  "sin^(n-1) x" => ["((sin(x)) ^ (n - 1))"]
  "sin^-1 -0.5" => ["asin(-0.5)"]
  "sin⁻¹-x"     => ["asin(-x)"]
  "sin -x"      => ["sin(-x)"]
  "sin -+x"     => ["sin(-x)"]
  "sin(+x)"     => ["sin(x)"]
  "sin|+x|"     => ["sin(|x|)"]
  "sin^2(-x)"   => ["((sin(-x)) ^ 2)"]
  "sin^2|-x|"   => ["((sin(|(-x)|)) ^ 2)"]
  "sin^+2 x"    => ["((sin(x)) ^ 2)"]
  "sin^-2 x"    => ["((sin(x)) ^ (-2))"]
  "sin²cos -x"  => ["((sin(cos(-x))) ^ 2)"]
  "log^-1 +x"   => ["0..6: log has no known inverse, and its reciprocal is written 1/log(…)"]
}

test "a split that leaves such a sign is refused if it's chosen, and isn't shown if it's not" {
  expect answer("acosh+x") == ["(acos(h) + x)"]
  expect answer("acosh+x", Conventions { overlapping_names: :longest_last }) == refused_at(5, 6)
  expect answer("acosh^2-x") == ["(acos(h ^ 2) - x)"]
  expect answer("acosh-x") == ["(acos(h) - x)", "(a * cosh(-x))"]
}

test "a split that leaves such a sign after e is shown with that e as a power of ten" {
  with_e = Names(["a", "ab", "b1e"], [], [Function("e")])
  reading = handmath.parse("ab1e+3", with_e, Conventions { overlapping_names: :longest_last })
  expect reading.echo == "((a * b1e) + 3)"
  expect reading.warnings.map(warning => warning.other_echo) == ["(ab * (1 * (10 ^ 3)))"]
}
