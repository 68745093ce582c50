// The names that the tests declare, and the one way in which they write an answer. A span is marked
// in its text, between « and ». syntax/refusal.tests has the message of each problem.

import handmath { Conventions, Function, Names, Question, Refusal, Span }

pub fn school_names() -> Names {
  Names(
    variables: ["a", "b", "c", "d", "h", "n", "x", "y", "x1"],
    constants: ["pi", "e", "°"],
    functions: [
      Function("sin"),
      Function("cos", inverse: "acos"),
      Function("acos"),
      Function("cosh"),
      Function("ln"),
      Function("√"),
      Function("atan2", :exactly(2)),
      Function("max", :at_least(2)),
    ],
  )
}

// With these, "and" and "or" could be products.
pub fn letter_names() -> Names {
  Names(["a", "b", "d", "m", "n", "o", "r", "x", "y"], functions: [Function("sin")])
}

// Every lower-case letter is declared, as a graphing tool would have it.
pub fn alphabet_names(more_variables: [Str] = []) -> Names {
  letters = "a b c d f g h i j k l m n o p q r s t u v w x y z".words().list()
  Names(
    letters + more_variables,
    ["e", "π", "°"],
    [
      Function("sin"),
      Function("cos"),
      Function("floor"),
      Function("atan"),
      Function("tan", inverse: "atan"),
      Function("max", :at_least(2)),
    ],
  )
}

pub fn echo(formula: Str) -> Text { handmath.parse(formula, school_names()).echo }

// The echo, and then the other reading that each warning shows.
pub fn readings(formula: Str, conventions: Conventions = Conventions {}) -> List<Text> {
  reading = handmath.parse(formula, school_names(), conventions)
  [reading.echo] + reading.warnings.map(warning => warning.other_echo)
}

pub fn refusal(formula: Str) -> Text { answer(formula)[0] }

// A formula's echo and then each of its warnings, or else its refusal.
pub fn answer(
  formula: Str,
  names: Names = school_names(),
  conventions: Conventions = Conventions {},
) -> List<Text> {
  reading = handmath.parse(formula, names, conventions) catch e {
    return [refusal_line(formula, e)]
  }

  [reading.echo] + reading.warnings.map(warning => {
    warning_line(formula, warning.span, warning.question, warning.other_echo)
  })
}

// The same, for a statement.
pub fn stated(
  text: Str,
  names: Names = letter_names(),
  conventions: Conventions = Conventions {},
) -> List<Text> {
  reading = handmath.parse_statement(text, names, conventions) catch e {
    return [refusal_line(text, e)]
  }

  [reading.echo] + reading.warnings.map(warning => {
    warning_line(text, warning.span, warning.question, warning.other_echo)
  })
}

fn refusal_line(text: Str, refused: Refusal) -> Text {
  "{marked(text, refused.span)}: {refused.problem}"
}

fn warning_line(text: Str, span: Span, question: Question, other_echo: Str) -> Text {
  "{marked(text, span)}: {question}: {other_echo}"
}

pub fn marked(text: Str, span: Span) -> Text {
  "{text[..span.start]}«{text[span.start..span.end]}»{text[span.end..]}"
}

pub fn unmarked(text: Str) -> Text { text.replace("«", "").replace("»", "") }

// Leaves out the round brackets, spaces and products that an echo adds.
pub fn without_grouping(text: Str) -> Text { text.split_in(ascii_set("()* ")).join("") }
