// Parses formulas as people type them, such as 2xy + sin 3x and |a|b|c|.

pub module

import ./syntax/expr
import ./syntax/grammar
import ./syntax/names as naming
import ./syntax/refusal
import ./syntax/tokens

pub type ArgumentCount = naming.ArgumentCount

pub type Names = naming.Names
pub type Function = naming.Function
pub type Arity = naming.Arity
pub type NameError = naming.NameError

pub type Expr = expr.Expr
pub type Operator = expr.Operator

pub type Refusal = refusal.Refusal
pub type Problem = refusal.Problem
pub type Span = refusal.Span

pub data Reading { tree: Expr, echo: Text }

pub fn parse(formula: Str, names: Names) -> Reading fails Refusal {
  tree = grammar.group(tokens.scan(formula, names))
  Reading { echo: tree.echo(), tree }
}
