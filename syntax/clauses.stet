// Groups a statement's pieces into a tree, once its sides have been read.

import ./expr { Expr }
import ./outline { Piece, PieceKind }
import ./refusal { Refusal, Span }
import ./statement { Link, Relation, Statement }

pub fn group(pieces: [Piece]) -> Statement fails Refusal {
  if pieces is [only, _] and only.kind is :side(tree) { return :formula(tree) }

  var grouper = Grouper { pieces, at: 0 }
  grouper.chain()
}

type Grouper { pieces: [Piece], at: Size }

fn Grouper.next(self) -> read PieceKind { @pieces[@at].kind }

fn Grouper.span(self) -> Span { @pieces[@at].span }

fn Grouper.chain(edit self) -> Statement {
  first = @side()
  var links = List<Link>(), used = List<Relation>()
  while @next() is :relation(relation) {
    decreases @pieces.size - @at

    if used.any(earlier => clash(earlier, relation)) {
      fail Refusal { problem: :bad_chain, span: @span() }
    }

    used.push_unique(relation)
    @at += 1
    links.push(Link { relation, side: @side() })
  }

  :chain(first, links)
}

// Readers don't agree on what 1 < x > 3 or a ≠ b ≠ c says about its two ends.
table clash(earlier: Relation, later: Relation) -> Bool {
  :less or :at_most     | :greater or :at_least => true
  :greater or :at_least | :less or :at_most     => true
  :not_equal            | :not_equal            => true
  _                     | _                     => false
}

fn Grouper.side(edit self) -> Expr {
  :side(tree) = @next() else fail Refusal { problem: :missing_value, span: @span() }
  @at += 1
  tree
}
