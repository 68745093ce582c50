// A long text may have fewer ambiguities. test/costs.py measures the memory that this saves.

import handmath { Function, Names, Refusal, Span }
import ./helpers { school_names }

// Spaces make up the size, since they're quick to read.
fn padded(size: Int, ambiguities: Int) -> Text {
  ("max(x,x" + ",1/2x".repeat(ambiguities) + ")").pad_end(size)
}

test "ambiguities times bytes may be three million, or more if the caller raises the limit" {
  set_time_limit(120s)
  names = school_names()
  (size, max_ambiguities, allowed) = each(
    (30_000, 100, 100),
    (30_001, 100, 99),
    (100_000, 100, 30),
    (100_000, 120, 36),
    (100_000, 50, 30),
    (100_000, 5, 5),
    (100_000, 0, 0),
  )

  fullest = padded(size, allowed)
  expect handmath.parse(fullest, names, max_ambiguities: max_ambiguities).warnings.size == allowed
  expect handmath.parse_statement(fullest, names, max_ambiguities: max_ambiguities).warnings.size
    == allowed

  excess = padded(size, allowed + 1)
  end = excess.find(')') else panic("the call is closed")
  refusal = Refusal { problem: :too_ambiguous(allowed), span: Span { start: end - 1, end } }
  expect handmath.parse(excess, names, max_ambiguities: max_ambiguities) fails refusal
  expect handmath.parse_statement(excess, names, max_ambiguities: max_ambiguities) fails refusal
}

test "a statement's size is that of all its sides" {
  side = padded(20_000, 40)
  expect handmath.parse_statement("{side}={side}", school_names()) fails Refusal {
    problem: :too_ambiguous(74),
    ..,
  }
}

test "a long text may take as many further parses as a short one" {
  set_time_limit(120s)
  names = Names(["a", "h", "x"], [], [Function("acos"), Function("cosh")])
  short = "acosh^".repeat(10) + "acosh(x)"
  long = short.pad_end(100_000)

  // It needs more of them than the 30 ambiguities that the long text may have.
  expect handmath.parse(short, names, max_ambiguities: 30) fails Refusal {
    problem: :too_ambiguous(30),
    ..,
  }

  reading = handmath.parse(long, names)
  expect reading == handmath.parse(short, names)
  questions = reading.warnings.map(warning => warning.question)
  expect questions.size == 12 and questions.has(:argument)
  expect questions.count(question => question == :overlapping_names) == 11

  statement = handmath.parse_statement(long, names)
  expect statement == handmath.parse_statement(short, names)
  expect statement.warnings.map(warning => warning.question) == questions
}

test "the largest limit that a caller can pass works on a long text" {
  reading = handmath.parse(padded(40_000, 2), school_names(), max_ambiguities: Size.largest())
  expect reading.warnings.size == 2
}
