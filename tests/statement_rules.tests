// Tries the rules in NOTES.md on many statements, knowing nothing of how they're parsed.

import handmath { Conventions, Question, Span, StatementReading }
import random
import ./choices { Choice, convention_count, conventions, is_set }
import ./drawing { pick, random_formula }
import ./helpers { letter_names, school_names, without_grouping }

// A text, and how README.md says it's read. It's built up from what `parse` makes of each side.
data Model { text: Text, echo: Text, others: List<Other> }
data Other { question: Question, span: Span, echo: Text }

fn random_side(edit rng: random.Rng, choice: Choice) -> Model {
  values = ["2", "1", ".5", "½", "⅒", "x", "a", "h", "e", "pi", "2e-3", "1E2", "acosh"]
  templates = [
    "__", "_ _", "_+_", "_-_", "_*_", "_/_", "_^_", "-_", "_²", "(_)", "[_]_", "|_|", "|_|_|_|",
    "sin_", "ln(_)", "cos^-1 _", "acosh_", "max(_,_)",
  ]
  loop {
    text = random_formula(edit rng, values, templates, 2)
    alone = handmath.parse(text, school_names(), conventions(choice)) catch _ { continue }
    others = alone.warnings.map(warning => {
      Other { question: warning.question, span: warning.span, echo: warning.other_echo }
    })

    return Model { text, echo: alone.echo, others }
  }
}

// Types the parts in a row, each after its gap. `echo_of` makes their echoes into one.
fn combined(parts: [Model], gaps: [Text], echo_of: fn([Text]) -> Text) -> Model {
  echoes = parts.map(part => part.echo)
  var whole = Model { text: "", echo: echo_of(echoes), others: [] }
  for at, part in parts {
    whole.text += gaps[at]
    for other in part.others {
      span = Span {
        start: whole.text.size + other.span.start,
        end: whole.text.size + other.span.end,
      }

      var changed = copy echoes
      changed[at] = other.echo
      whole.others.push(Other { ..other, span, echo: echo_of(changed) })
    }

    whole.text += part.text
  }

  whole
}

fn random_chain(edit rng: random.Rng, choice: Choice) -> Model {
  usable = pick(edit rng, ["= < <= ≤", "= > >= ≥"]).words().list()
  var relations = List.filled_by(1 + rng.below(3), _ => pick(edit rng, usable))
  if rng.below(3) == 0 {
    relations[rng.below(relations.size)] = pick(edit rng, ["!=", "≠"])
  }

  sides = List.filled_by(relations.size + 1, _ => random_side(edit rng, choice))
  gaps = [""] + relations.map(
    relation => pick(edit rng, ["", " "]) + relation + pick(edit rng, ["", "\u{a0}"])
  )
  combined(sides, gaps, echoes => {
    var echo = echoes[0]
    for at, relation in relations {
      symbol = relation.replace("≤", "<=").replace("≥", ">=").replace("≠", "!=")
      echo += " {symbol} {echoes[at + 1]}"
    }

    "({echo})"
  })
}

// The root is the last of the looser joiners, or the last joiner if they're all the same.
fn joined(echoes: [Text], joiners: [Text], looser: Str) -> Text {
  if joiners.is_empty() { return echoes[0] }

  root = joiners.find_last_where(joiner => joiner == looser) else joiners.size - 1
  left = joined(echoes[..root + 1], joiners[..root], looser)
  "({left} {joiners[root]} {joined(echoes[root + 1..], joiners[root + 1..], looser)})"
}

fn random_statement(edit rng: random.Rng, choice: Choice, levels: Int) -> Model {
  joiners = List.filled_by(rng.below(4), _ => pick(edit rng, ["and", "or"]))
  parts = List.filled_by(joiners.size + 1, _ => random_clause(edit rng, choice, levels))
  (looser, tighter) = if is_set(choice, :joiners) { ("and", "or") } else { ("or", "and") }
  gaps = [""] + joiners.map(joiner => " {joiner} ")
  var whole = combined(parts, gaps, echoes => joined(echoes, joiners, looser))

  change = joiners.find_where(joiner => joiner != joiners[0]) else return whole
  start =
    (parts[..change + 1].sum(part => part.text.size) + gaps[..change + 1].sum(gap => gap.size)) + 1
  whole.others.push(Other {
    question: :joiners,
    span: Span { start, end: start + joiners[change].size },
    echo: joined(parts.map(part => part.echo), joiners, tighter),
  })

  whole.others.sort_by(other => other.span.start)
  whole
}

fn random_clause(edit rng: random.Rng, choice: Choice, levels: Int) -> Model {
  if levels == 0 or rng.below(3) > 0 { return random_chain(edit rng, choice) }

  brackets = pick(edit rng, ["()", "[]", `{}`])
  inner = random_statement(edit rng, choice, levels - 1)
  var whole = combined([inner], [brackets[..1]], echoes => echoes[0])
  whole.text += brackets[1..]
  whole
}

fn check_echoes(reading: StatementReading, names: handmath.Names, rival: Conventions) {
  others = reading.warnings.map(warning => (warning.other_tree, warning.other_echo))
  for (tree, echo) in [(reading.tree, reading.echo)] + others {
    expect handmath.parse_statement(echo, names, rival)
      == StatementReading { tree, echo, warnings: [] }
  }
}

test "each side is read as it is alone, and the rest as the model says" (
  seed: Int,
  choice: Choice,
) {
  set_time_limit(120s)
  var rng = random.new(seed)
  names = school_names()
  model = random_statement(edit rng, choice, 2)
  reading = handmath.parse_statement(model.text, names, conventions(choice), max_ambiguities: 1000)
  others = reading.warnings.map(warning => {
    Other { question: warning.question, span: warning.span, echo: warning.other_echo }
  })

  expect Model { text: model.text, echo: reading.echo, others } == model
  check_echoes(reading, names, conventions(rng.below(convention_count)))
}

test "a statement's echo parses to the same tree under every convention" {
  set_time_limit(120s)
  names = school_names()
  text = "-1/2x ≤ |a|b|c| ≠ sin 3x/2 or ln(x)^2 = e^2x and [acosh x ln y > x2 or y ≥ 2e-3]"
  reading = handmath.parse_statement(text, names)
  expect Question.all.all(question => reading.warnings.any(warning => warning.question == question))
  for choice in 0..convention_count {
    check_echoes(StatementReading { ..reading, warnings: [] }, names, conventions(choice))
  }
}

// The pieces hold no plus sign or power, so the echo only adds brackets, spaces and products.
fn check_any_text(text: Str, names: handmath.Names) {
  reading = handmath.parse_statement(text, names) catch refusal {
    expect text.slice(refusal.span.start, refusal.span.end) is some(part)
      and (not part.is_empty() or refusal.span.start == text.size)
    return
  }

  respelled = text.replace("[", "(").replace("]", ")").replace("≥", ">=")
  expect without_grouping(reading.echo) == without_grouping(respelled)
  check_echoes(reading, names, Conventions { joiners: :or_tighter })
}

test "every string of up to five pieces is refused, or read with nothing dropped or moved" {
  set_time_limit(120s)
  names = letter_names()
  var texts: List<Text> = [""]
  for _ in 0..5 {
    texts = texts.flat_map(
      text => ["x<1", "2", "=", "≥", "!", "or", " and ", "-", "|", "(", ")", "]"].map(
        piece => text + piece
      )
    )
    for text in texts { check_any_text(text, names) }
  }
}

test "and so is a longer statement with a slip in it" (seed: Int) {
  var rng = random.new(seed)
  names = letter_names()
  templates = [
    "_ or _", "_ and _", "_or_", "(_)", "[_]", "(_)and(_)", "_<_", "_ _", "|_|", "sin_", "(_", "_]",
  ]
  for _ in 0..50 {
    check_any_text(random_formula(edit rng, ["x<1", "y=2x", "1≥(a)", "x", ""], templates, 3), names)
  }
}

test "a text with no relation or joiner gets just the answer that parse gives" (
  seed: Int,
  choice: Choice,
) {
  var rng = random.new(seed)
  names = school_names()
  values = ["2", "x", "e", "2e-3", "acosh", "!", "é", ".", ",", " ", ""]
  templates = ["__", "_ _", "_-_", "_/_", "_^_", "(_)", "[_)", "(_", "_)", "|_|", "sin_"]
  for _ in 0..50 {
    text = random_formula(edit rng, values, templates, 3)
    alone = handmath.parse(text, names, conventions(choice)) catch refusal {
      expect handmath.parse_statement(text, names, conventions(choice)) fails refusal
      continue
    }

    warnings = alone.warnings.map(warning => handmath.StatementWarning {
      question: warning.question,
      span: warning.span,
      other_tree: :formula(warning.other_tree),
      other_echo: warning.other_echo,
    })

    expect handmath.parse_statement(text, names, conventions(choice))
      == StatementReading { tree: :formula(alone.tree), echo: alone.echo, warnings }
  }
}
