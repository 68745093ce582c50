// Parses formulas as people type them, such as 2xy + sin 3x and |a|b|c|.

pub module

import ./syntax/conventions as settling { Referee }
import ./syntax/expr
import ./syntax/grammar
import ./syntax/names as naming
import ./syntax/pairing
import ./syntax/refusal
import ./syntax/tokens { scan }

pub type Names = naming.Names
pub type Function = naming.Function
pub type Arity = naming.Arity
pub type ArgumentCount = naming.ArgumentCount
pub type NameError = naming.NameError

pub type Conventions = settling.Conventions
pub type Question = settling.Question
pub type Reach = settling.Reach
pub type Boundary = settling.Boundary
pub type CallPower = settling.CallPower
pub type Bars = settling.Bars
pub type Overlap = settling.Overlap
pub type TrailingNumber = settling.TrailingNumber
pub type ENotation = settling.ENotation

pub type Expr = expr.Expr
pub type Operator = expr.Operator

pub type Refusal = refusal.Refusal
pub type Problem = refusal.Problem
pub type Span = refusal.Span

pub data Reading { tree: Expr, echo: Text, warnings: List<Warning> }

// A grouping that a convention settled. `span` is where the two readings part, and the other
// reading is of the whole formula, with just this grouping settled the other way.
pub data Warning { question: Question, span: Span, other_tree: Expr, other_echo: Text }

pub Warning is Shown {
  fn text(self) -> Text {
    "readers differ on {@question.topic}, so this could be {@other_echo}"
  }
}

// Each ambiguity costs another parse and another copy of the formula. `max_ambiguities` keeps that
// from growing with the square of a hostile formula's size.
pub fn parse(
  formula: Str,
  names: Names,
  conventions: Conventions = Conventions {},
  max_ambiguities: Size = 100,
) -> Reading fails Refusal {
  // No tree that's returned is more than 200 levels tall.
  claim if succeeds {
    result.tree.fits(200) and every warning in result.warnings { warning.other_tree.fits(200) }
  }

  var referee = Referee(conventions)
  tree = read_tree(formula, names, edit referee)
  if referee.asked.get(max_ambiguities) is some(excess) {
    fail Refusal { problem: :too_ambiguous(max_ambiguities), span: excess.span }
  }

  var warnings = List<Warning>()
  for index, ambiguity in referee.asked {
    // One word's other split may only make sense along with another's, as in acosh^acosh2.
    other_tree = other_reading(formula, names, Referee(conventions, :position(index)))
      else other_reading(formula, names, Referee(conventions, :kind(ambiguity.question)))
      else continue
    warnings.push(Warning {
      question: ambiguity.question,
      span: ambiguity.span,
      other_echo: other_tree.echo(),
      other_tree,
    })
  }

  warnings.sort_by(warning => warning.span.start)
  Reading { echo: tree.echo(), tree, warnings }
}

// This is none if the other answer leaves no formula, as when "acosh" would end in a function.
fn other_reading(formula: Str, names: Names, take referee: Referee) -> Expr? {
  read_tree(formula, names, edit referee) catch e {
    // A reading that's only too tall does exist, and dropping its warning would hide that.
    if e.problem is :too_deep { fail e }
    return none
  }
}

fn read_tree(formula: Str, names: Names, edit referee: Referee) -> Expr {
  var tokens = scan(formula, names, edit referee)
  pairing.pair(edit tokens, edit referee)
  grammar.group(tokens, names, edit referee)
}
