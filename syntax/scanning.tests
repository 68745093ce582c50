import ./conventions { Conventions }
import ./names { Function }

fn scanned(formula: Str) -> List<Token> {
  var referee = Referee(Conventions {})
  functions = ["sin", "sinh", "log", "log10"].map(name => Function(name))
  scan(
    formula,
    Names(["x", "y", "x1", "h", "i", "n", "p", "s", "θ"], ["pi"], functions),
    edit referee,
  )
}

fn spaced(formula: Str) -> Text {
  scanned(formula).map(token => formula[token.span.start..token.span.end]).join(" ").trim()
}

test spaced {
  "2xy+sin3x"   => "2 x y + sin 3 x"
  "sinhx"       => "sinh x"
  "spin"        => "s pi n"
  "2.5θx**2"    => "2.5 θ x ** 2"
  "x\u{a0}×\ty" => "x × y"
  "x1y"         => "x1 y"
  "x12"         => "x 12"
  "x1.5"        => "x 1.5"
  "log10x"      => "log10 x"
  "log100"      => "log 100"
}

test "a number keeps its digits" {
  expect scanned("12345678901234567890.10")[0].kind == :number("12345678901234567890.10")
  expect scanned(".5")[0].kind == :number("0.5")
}

test "a stray decimal point is refused" {
  expect scanned(each("2.", ".", "1.2.3", "1..2", "x.y")) fails Refusal {
    problem: :malformed_number,
    ..,
  }
}

test "a refusal points at the whole word or character" {
  expect scanned("2xqy+1") fails Refusal {
    problem: :unknown_name("xqy"),
    span: Span { start: 1, end: 4 },
  }

  expect scanned("θ≤1") fails Refusal {
    problem: :unexpected_character('≤'),
    span: Span { start: 2, end: 5 },
  }
}
