// The tree of an equation or an inequality, and its fully parenthesized echo.

import ./expr { Expr }
import ./statement_rules

pub table Relation | symbol: Str {
  equal            | "="
  not_equal        | "!="
  less             | "<"
  at_most          | "<="
  greater          | ">"
  at_least         | ">="
}

pub table Joiner | word: Str {
  both           | "and"
  either         | "or"
}

// A relation of a chain, and the side that follows it.
pub data Link { relation: Relation, side: Expr }

// A chain is its first side and one or more links. A `formula` is only ever the whole tree.
pub type Statement = formula(Expr) | chain(Expr, List<Link>) | joined(Joiner, Statement, Statement)

// This recurses no deeper than `levels`, however tall the tree is.
internal fn Statement.is_within(self, levels: Size) -> Bool {
  decreases levels

  claim result == statement_rules.fits(self, levels)

  if levels == 0 { return false }

  :joined(_, left, right) = self else return true
  left.is_within(levels - 1) and right.is_within(levels - 1)
}

pub fn Statement.echo(self) -> Text {
  var out = ""
  @write(edit out)
  out
}

fn Statement.write(self, edit out: Text) {
  match self {
    :formula(tree) => out.add(tree.echo())
    :chain(first, links) => {
      out.add("({first.echo()}")
      for link in links { out.add(" {link.relation.symbol} {link.side.echo()}") }
      out.add(")")
    }
    :joined(joiner, left, right) => {
      out.add("(")
      left.write(edit out)
      out.add(" {joiner.word} ")
      right.write(edit out)
      out.add(")")
    }
  }
}
