// Parses formulas as people type them, such as 2xy + sin 3x and |a|b|c|.

pub module

import ./syntax/conventions as settling
import ./syntax/expr
import ./syntax/names as naming
import ./syntax/readings { Budget, Input, Parsed }
import ./syntax/refusal

pub type Names = naming.Names
pub type Function = naming.Function
pub type Arity = naming.Arity
pub type ArgumentCount = naming.ArgumentCount
pub type NameError = naming.NameError

pub type Conventions = settling.Conventions
pub type Question = settling.Question
pub type Reach = settling.Reach
pub type Boundary = settling.Boundary
pub type CallPower = settling.CallPower
pub type Bars = settling.Bars
pub type Overlap = settling.Overlap
pub type TrailingNumber = settling.TrailingNumber
pub type ENotation = settling.ENotation

pub type Expr = expr.Expr
pub type Operator = expr.Operator

pub type Refusal = refusal.Refusal
pub type Problem = refusal.Problem
pub type Span = refusal.Span

pub data Reading { tree: Expr, echo: Text, warnings: List<Warning> }

// A grouping that a convention settled. `span` is where the two readings part, and the other
// reading is of the whole formula, with just this grouping settled the other way, along with any
// words that have to change with it.
pub data Warning { question: Question, span: Span, other_tree: Expr, other_echo: Text }

pub Warning is Shown {
  fn text(self) -> Text {
    "readers differ on {@question.topic}, so this could be {@other_echo}"
  }
}

// Each ambiguity costs another parse and another copy of the formula. `max_ambiguities` keeps that
// from growing with the square of a hostile formula's size. It also limits the further parses that
// are tried when one word's other reading needs other words to change.
pub fn parse(
  formula: Str,
  names: Names,
  conventions: Conventions = Conventions {},
  max_ambiguities: Size = 100,
) -> Reading fails Refusal {
  // No tree that's returned is more than 200 levels tall.
  claim if succeeds {
    result.tree.fits(200) and every warning in result.warnings { warning.other_tree.fits(200) }
  }

  input = Input { formula, names, conventions }
  Parsed { tree, asked } = input.parse(:nothing)
  if asked.get(max_ambiguities) is some(excess) {
    fail Refusal { problem: :too_ambiguous(max_ambiguities), span: excess.span }
  }

  var warnings = List<Warning>(), budget = Budget { limit: max_ambiguities }
  for index, ambiguity in asked {
    other_tree = if ambiguity.is_about_word() {
      input.reread_word(ambiguity, edit budget) else continue
    } else {
      input.parse(:position(index)).tree
    }

    warnings.push(Warning {
      question: ambiguity.question,
      span: ambiguity.span,
      other_echo: other_tree.echo(),
      other_tree,
    })
  }

  warnings.sort_by(warning => warning.span.start)
  Reading { echo: tree.echo(), tree, warnings }
}
