// Which signs may start a function's argument.

import handmath { Conventions, Function, Names }
import ./choices { convention_count, conventions }
import ./helpers { answer }

const names = Names(variables: ["a", "h", "n", "x"], functions: [
  Function("sin", inverse: "asin"),
  Function("cos", inverse: "acos"),
  Function("asin"),
  Function("acos"),
  Function("cosh"),
  Function("log"),
  Function("log2"),
])

test "a term isn't taken for an argument that was left out, under any convention" {
  for choice in 0..convention_count {
    expect answer("sin^2 + cos^2 x", names, conventions(choice))
      == ["sin^2 «+» cos^2 x: sign_starts_argument"]
    expect answer("sin + x", names, conventions(choice)) == ["sin «+» x: sign_starts_argument"]
  }
}

test answer {
  "sin^n-1 x", names   => ["sin^n«-»1 x: sign_starts_argument"]
  "sin^n+1 x", names   => ["sin^n«+»1 x: sign_starts_argument"]
  "sin²−x", names      => ["sin²«−»x: sign_starts_argument"]
  "sin^(n)-x", names   => ["sin^(n)«-»x: sign_starts_argument"]
  "sin^-2-x", names    => ["sin^-2«-»x: sign_starts_argument"]
  "sin^-1 +0.5", names => ["sin^-1 «+»0.5: sign_starts_argument"]
  "sin^(n-1) x", names => ["((sin(x)) ^ (n - 1))"]
  "sin^-1 -0.5", names => ["asin(-0.5)"]
  "sin⁻¹-x", names     => ["asin(-x)"]
  "sin -x", names      => ["sin(-x)"]
  "sin -+x", names     => ["sin(-x)"]
  "sin(+x)", names     => ["sin(x)"]
  "sin|+x|", names     => ["sin(|x|)"]
  "sin^2(-x)", names   => ["((sin(-x)) ^ 2)"]
  "sin^2|-x|", names   => ["((sin(|(-x)|)) ^ 2)"]
  "sin^+2 x", names    => ["((sin(x)) ^ 2)"]
  "sin^-2 x", names    => ["((sin(x)) ^ (-2))"]
  "sin²cos -x", names  => ["((sin(cos(-x))) ^ 2)"]
  "log^-1 +x", names   => [`«log^-1» +x: no_inverse("log")`]
}

test "a split that leaves such a sign is refused if it's chosen, and isn't shown if it's not" {
  expect answer("acosh+x", names) == ["(acos(h) + x)"]
  expect answer("acosh+x", names, Conventions { overlapping_names: :longest_last })
    == ["acosh«+»x: sign_starts_argument"]
  expect answer("acosh^2-x", names) == ["(acos(h ^ 2) - x)"]
  expect answer("acosh-x", names)
    == ["(acos(h) - x)", "«acosh»-x: overlapping_names: (a * cosh(-x))"]
}

test "a split that leaves such a sign after e is shown with that e as a power of ten" {
  with_e = Names(["a", "ab", "b1e"], [], [Function("e")])
  reading = handmath.parse("ab1e+3", with_e, Conventions { overlapping_names: :longest_last })
  expect reading.echo == "((a * b1e) + 3)"
  expect reading.warnings.map(warning => warning.other_echo) == ["(ab * (1 * (10 ^ 3)))"]
}
