import handmath { Conventions, Function, Names }

pub fn school_names() -> Names {
  Names(
    variables: ["a", "b", "c", "d", "h", "n", "x", "y", "x1"],
    constants: ["pi", "e", "°"],
    functions: [
      Function("sin"),
      Function("cos", inverse: "acos"),
      Function("acos"),
      Function("cosh"),
      Function("ln"),
      Function("√"),
      Function("atan2", :exactly(2)),
      Function("max", :at_least(2)),
    ],
  )
}

pub fn echo(formula: Str) -> Text { handmath.parse(formula, school_names()).echo }

// The echo, and then the other reading that each warning shows.
pub fn readings(formula: Str, conventions: Conventions = Conventions {}) -> List<Text> {
  reading = handmath.parse(formula, school_names(), conventions)
  [reading.echo] + reading.warnings.map(warning => warning.other_echo)
}

// The formula with the refused part marked, and then the message.
pub fn refusal(formula: Str) -> Text {
  names = school_names()
  reading = handmath.parse(formula, names) catch e { return "{marked(formula, e.span)}: {e}" }
  "accepted as {reading.echo}"
}

pub fn marked(formula: Str, span: handmath.Span) -> Text {
  "{formula[..span.start]}«{formula[span.start..span.end]}»{formula[span.end..]}"
}

// With these, "and" and "or" could be products.
pub fn letter_names() -> Names {
  Names(["a", "b", "d", "m", "n", "o", "r", "x", "y"], functions: [Function("sin")])
}

// Every lower-case letter is declared, as a graphing tool would have it.
pub fn alphabet_names(more_variables: [Str] = []) -> Names {
  letters = "a b c d f g h i j k l m n o p q r s t u v w x y z".words().list()
  Names(
    letters + more_variables,
    ["e", "π", "°"],
    [
      Function("sin"),
      Function("cos"),
      Function("floor"),
      Function("atan"),
      Function("tan", inverse: "atan"),
      Function("max", :at_least(2)),
    ],
  )
}

// A statement's echo and then each warning's place and reading, or else its refused part and
// problem.
pub fn stated(
  text: Str,
  names: Names = letter_names(),
  conventions: Conventions = Conventions {},
) -> List<Text> {
  reading = handmath.parse_statement(text, names, conventions) catch e {
    return ["{marked(text, e.span)}: {e.problem}"]
  }

  [reading.echo]
    + reading.warnings.map(warning => "{marked(text, warning.span)}: {warning.other_echo}")
}
