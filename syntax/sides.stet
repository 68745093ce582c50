// Reads a statement, and finds the other reading of an ambiguity in it. Each side is parsed from
// its own slice of the text, so nothing outside it can change how it's read.

import ./clauses
import ./conventions as settling { Ambiguity, Conventions, Overruled, Referee }
import ./expr { Expr }
import ./outline { Piece }
import ./readings { Budget, Input, Parsed }
import ./refusal as refusing { Refusal, Span }
import ./statement { Statement }

pub data ParsedStatement { pieces: List<Piece>, tree: Statement, doubts: List<Doubt> }

// A question that was at `index` among those asked of the side at `side` in the pieces, or else of
// the joiners. Its own span counts from the start of that side, and `span` from the start of the
// text.
pub data Doubt { ambiguity: Ambiguity, index: Size, side: Size?, span: Span }

pub fn parse(input: Input) -> ParsedStatement fails Refusal {
  var pieces = outline.cut(input), doubts = List<Doubt>()
  for at in 0..pieces.size {
    if pieces[at].kind is not :unread { continue }

    place = pieces[at].span
    Parsed { tree, asked } = input.part(place).parse(:nothing) catch refusal {
      fail placed(refusal, pieces, at)
    }

    pieces[at].kind = :side(tree)
    for index, ambiguity in asked {
      doubts.push(Doubt { ambiguity, index, side: at, span: ambiguity.span.shifted(place.start) })
    }
  }

  var referee = Referee(input.conventions)
  tree = clauses.group(pieces, edit referee)
  for index, ambiguity in referee.asked {
    doubts.push(Doubt { ambiguity, index, side: none, span: ambiguity.span })
  }

  ParsedStatement { pieces, tree, doubts }
}

// The whole statement, with just this doubt settled the other way. This is none if that leaves its
// side with no formula.
pub fn reread(input: Input, pieces: [Piece], doubt: Doubt, edit budget: Budget) -> Statement?
    fails Refusal {
  at = doubt.side else return regroup(pieces, input.conventions, :position(doubt.index))
  side = input.part(pieces[at].span)
  other = side.reread(doubt.ambiguity, doubt.index, edit budget) catch refusal {
    fail placed(refusal, pieces, at)
  }

  regroup(with_side(pieces, at, try other), input.conventions, :nothing)
}

fn regroup(pieces: [Piece], conventions: Conventions, overruled: Overruled) -> Statement {
  var referee = Referee(conventions, overruled)
  clauses.group(pieces, edit referee)
}

fn with_side(pieces: [Piece], at: Size, take tree: Expr) -> List<Piece> {
  var changed = copy pieces
  changed[at].kind = :side(tree)
  changed
}

// Moves a side's refusal to its place in the whole text. One that's at the very end of the side is
// for a missing value, so it points at the piece that stands there instead.
fn placed(refusal: Refusal, pieces: [Piece], side: Size) -> Refusal {
  place = pieces[side].span
  span = refusal.span.shifted(place.start)
  Refusal { ..refusal, span: if span.start == place.end { pieces[side + 1].span } else { span } }
}
