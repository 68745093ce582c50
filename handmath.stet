// Parses formulas as people type them, such as 2xy + sin 3x and |a|b|c|, and statements such as
// y = mx + b.

pub module

must only panic explicitly

import ./syntax/conventions as settling { Ambiguity }
import ./syntax/expr
import ./syntax/names as naming
import ./syntax/readings { Budget, Input, Parsed }
import ./syntax/refusal
import ./syntax/sides
import ./syntax/statement
import ./syntax/statement_rules { hides_no_joiner, is_reading_of }

pub type Joiner = statement.Joiner

pub type Names = naming.Names
pub type Function = naming.Function
pub type Arity = naming.Arity
pub type ArgumentCount = naming.ArgumentCount
pub type NameError = naming.NameError

pub type Conventions = settling.Conventions
pub type Question = settling.Question
pub type Reach = settling.Reach
pub type Boundary = settling.Boundary
pub type CallPower = settling.CallPower
pub type Bars = settling.Bars
pub type Overlap = settling.Overlap
pub type TrailingNumber = settling.TrailingNumber
pub type ENotation = settling.ENotation
pub type Joiners = settling.Joiners

pub type Expr = expr.Expr
pub type Operator = expr.Operator

pub type Statement = statement.Statement
pub type Link = statement.Link
pub type Relation = statement.Relation

pub type Refusal = refusal.Refusal
pub type Problem = refusal.Problem
pub type Span = refusal.Span

pub data Reading { tree: Expr, echo: Text, warnings: List<Warning> }

// A grouping that a convention settled. `span` is where the two readings part, and the other
// reading is of the whole formula, with just this grouping settled the other way, along with any
// words that have to change with it.
pub data Warning { question: Question, span: Span, other_tree: Expr, other_echo: Text }

pub Warning is Shown {
  fn text(self) -> Text { warning_text(@question, @other_echo) }
}

pub data StatementReading { tree: Statement, echo: Text, warnings: List<StatementWarning> }

// This is like a Warning, but its other reading is of the whole statement.
pub data StatementWarning {
  question: Question,
  span: Span,
  other_tree: Statement,
  other_echo: Text,
}

pub StatementWarning is Shown {
  fn text(self) -> Text { warning_text(@question, @other_echo) }
}

fn warning_text(question: Question, other_echo: Str) -> Text {
  "readers differ on {question.topic}, so this could be {other_echo}"
}

const default_max_ambiguities = 100

// A text of up to this many bytes may have all of `max_ambiguities`.
const full_allowance_size = 30_000

// Each warning's tree and echo can take 125 bytes for each byte of the text, so a longer text may
// have fewer ambiguities, in proportion. A caller's lower limit only applies where it's stricter.
fn ambiguity_limit(text: Str, max_ambiguities: Size) -> Size {
  claim result <= max_ambiguities
  claim result * text.size <= full_allowance_size * max(max_ambiguities, default_max_ambiguities)

  if text.size <= full_allowance_size { return max_ambiguities }

  allowance = i128(max(max_ambiguities, default_max_ambiguities)) * full_allowance_size
  Size(min(allowance / text.size, i128(max_ambiguities)))
}

// Refuses a text at the first ambiguity that's one too many. Otherwise, this returns the budget for
// finding their other readings.
fn admit_ambiguities<Found>(
  text: Str,
  found: [Found],
  span_of: fn(Found) -> Span,
  max_ambiguities: Size,
) -> Budget {
  limit = ambiguity_limit(text, max_ambiguities)
  if found.get(limit) is some(excess) {
    fail Refusal { problem: :too_ambiguous(limit), span: span_of(excess) }
  }

  // A long text's limit is lower to save memory. Further parses keep no more trees, so it may have
  // as many of those as a short one.
  Budget { max_parses: max_ambiguities }
}

// Each ambiguity costs another parse and another copy of the formula. `max_ambiguities` keeps that
// from growing with the square of a hostile formula's size, and one of over 30,000 bytes may have
// fewer. It also limits the further parses that are tried when one word's other reading needs other
// words to change.
pub fn parse(
  formula: Str,
  names: Names,
  conventions: Conventions = Conventions {},
  max_ambiguities: Size = default_max_ambiguities,
) -> Reading fails Refusal {
  spec given = Input { formula, names, conventions }

  claim terminates

  // Every reading keeps the rules, and comes with its own echo.
  claim if succeeds {
    given.allows(result.tree) and result.echo == result.tree.echo()
  }

  claim if succeeds {
    every warning in result.warnings { warning.is_sound(given) }
  }

  // The warnings hold only so many bytes' worth of other readings.
  claim if succeeds {
    result.warnings.size * formula.size <= 30_000 * max(max_ambiguities, 100)
  }

  // Each question that the parser asks gets a warning, which shows what the other answer gives.
  claim if succeeds {
    given.parse(:nothing) returns first
      and result.tree == first.tree
      and every index, ambiguity in first.asked {
        if given.parse(ambiguity.alone(index)) returns other {
          result.warnings.any(warning => warning.shows(ambiguity, other.tree))
        }
      }
  }

  // Only a question about a word can go without one.
  claim if succeeds and given.parse(:nothing) returns first {
    every ambiguity in first.asked {
      ambiguity.is_about_word() or result.warnings.any(warning => warning.is_about(ambiguity))
    }
  }

  input = Input { formula, names, conventions }
  Parsed { tree, asked } = input.parse(:nothing)
  var budget = admit_ambiguities(formula, asked, ambiguity => ambiguity.span, max_ambiguities)
  var warnings = List<Warning>()
  for index, ambiguity in asked {
    invariant every at in 0..index {
      if input.parse(asked[at].alone(at)) returns other {
        warnings.any(warning => warning.shows(asked[at], other.tree))
      }
    }

    other_tree = input.reread(ambiguity, index, edit budget) else continue
    warnings.push(Warning {
      question: ambiguity.question,
      span: ambiguity.span,
      other_echo: other_tree.echo(),
      other_tree,
    })
  }

  warnings.sort_by(warning => warning.span.start)
  Reading { echo: tree.echo(), tree, warnings }
}

// Parses equations and inequalities, which `and` and `or` may join, or a lone formula. Each side is
// read as `parse` would read it alone, but `max_ambiguities` is for the whole statement.
pub fn parse_statement(
  text: Str,
  names: Names,
  conventions: Conventions = Conventions {},
  max_ambiguities: Size = default_max_ambiguities,
) -> StatementReading fails Refusal {
  spec given = Input { formula: text, names, conventions }

  claim terminates

  // Every reading keeps the rules, and comes with its own echo.
  claim if succeeds {
    is_reading_of(result.tree, given) and result.echo == result.tree.echo()
  }

  claim if succeeds {
    every warning in result.warnings { warning.is_sound(given) }
  }

  // The warnings hold only so many bytes' worth of other readings.
  claim if succeeds {
    result.warnings.size * text.size <= 30_000 * max(max_ambiguities, 100)
  }

  // No "and" or "or" between two comparisons is read as a product, unless it's part of a name.
  claim if succeeds {
    sides.parse(given) returns first
      and result.tree == first.tree
      and hides_no_joiner(first.segments, given)
  }

  // Each doubt gets a warning, which shows the statement with its side or its joiners read the
  // other way.
  claim if succeeds and sides.parse(given) returns first {
    every doubt in first.doubts {
      if doubt.subject is :side(at)
          and given.part(first.segments[at].span)
            .parse(doubt.alone(first.segments[at].span)) returns other {
        sides.with_side(first.segments, conventions, at, other.tree) returns whole
          and result.warnings.any(warning => warning.shows(doubt.ambiguity, whole))
      }
    }
  }

  claim if succeeds and sides.parse(given) returns first {
    every doubt in first.doubts {
      if doubt.subject is :joiners {
        sides.regroup(first.segments, conventions, :position(doubt.index)) returns whole
          and result.warnings.any(warning => warning.shows(doubt.ambiguity, whole))
      }
    }
  }

  // Only a doubt about a word can go without one.
  claim if succeeds and sides.parse(given) returns first {
    every doubt in first.doubts {
      doubt.ambiguity.is_about_word()
        or result.warnings.any(warning => warning.is_about(doubt.ambiguity))
    }
  }

  input = Input { formula: text, names, conventions }
  first = sides.parse(input)
  var budget = admit_ambiguities(text, first.doubts, doubt => doubt.ambiguity.span, max_ambiguities)
  var warnings = List<StatementWarning>()
  for index, doubt in first.doubts {
    invariant every done in first.doubts[..index] {
      if done.subject is :side(at)
          and input.part(first.segments[at].span)
            .parse(done.alone(first.segments[at].span)) returns other {
        sides.with_side(first.segments, conventions, at, other.tree) returns whole
          and warnings.any(warning => warning.shows(done.ambiguity, whole))
      }
    }

    other_tree = sides.reread(input, first.segments, doubt, edit budget) else continue
    warnings.push(StatementWarning {
      question: doubt.ambiguity.question,
      span: doubt.ambiguity.span,
      other_echo: other_tree.echo(),
      other_tree,
    })
  }

  warnings.sort_by(warning => warning.span.start)
  StatementReading { echo: first.tree.echo(), tree: first.tree, warnings }
}

spec fn Warning.is_sound(self, input: Input) -> Bool {
  input.allows(@other_tree) and @other_echo == @other_tree.echo()
}

spec fn Warning.is_about(self, ambiguity: Ambiguity) -> Bool {
  @question == ambiguity.question and @span == ambiguity.span
}

spec fn Warning.shows(self, ambiguity: Ambiguity, tree: Expr) -> Bool {
  @is_about(ambiguity) and @other_tree == tree
}

spec fn StatementWarning.is_sound(self, input: Input) -> Bool {
  is_reading_of(@other_tree, input) and @other_echo == @other_tree.echo()
}

spec fn StatementWarning.is_about(self, ambiguity: Ambiguity) -> Bool {
  @question == ambiguity.question and @span == ambiguity.span
}

spec fn StatementWarning.shows(self, ambiguity: Ambiguity, tree: Statement) -> Bool {
  @is_about(ambiguity) and @other_tree == tree
}
