// Reads a statement, and finds the other reading of an ambiguity in it. Each side is parsed from
// its own slice of the text, so nothing outside it can change how it's read.

import ./clauses
import ./conventions { Ambiguity }
import ./outline { Piece }
import ./readings { Budget, Input, Parsed }
import ./refusal as refusing { Refusal, Span }
import ./statement { Statement }

pub data ParsedStatement { pieces: List<Piece>, tree: Statement, doubts: List<Doubt> }

// A question that was at `index` among those asked of the side at `side` in the pieces. Its own
// span counts from the start of that side, and `span` from the start of the whole text.
pub data Doubt { ambiguity: Ambiguity, index: Size, side: Size, span: Span }

pub fn parse(input: Input) -> ParsedStatement fails Refusal {
  var pieces = outline.cut(input.formula, input.names), doubts = List<Doubt>()
  for at in 0..pieces.size {
    if pieces[at].kind is not :unread { continue }

    place = pieces[at].span
    Parsed { tree, asked } = input.part(place).parse(:nothing) catch refusal {
      fail placed(refusal, pieces, at)
    }

    pieces[at].kind = :side(tree)
    for index, ambiguity in asked {
      doubts.push(Doubt { ambiguity, index, side: at, span: ambiguity.span.shifted(place.start) })
    }
  }

  ParsedStatement { tree: clauses.group(pieces), pieces, doubts }
}

// The whole statement, with just this doubt settled the other way. This is none if that leaves its
// side with no formula.
pub fn reread(input: Input, pieces: [Piece], doubt: Doubt, edit budget: Budget) -> Statement?
    fails Refusal {
  side = input.part(pieces[doubt.side].span)
  other = side.reread(doubt.ambiguity, doubt.index, edit budget) catch refusal {
    fail placed(refusal, pieces, doubt.side)
  }

  tree = try other
  var changed = copy pieces
  changed[doubt.side].kind = :side(tree)
  clauses.group(changed)
}

// Moves a side's refusal to its place in the whole text. One that's at the very end of the side is
// for a missing value, so it points at the piece that stands there instead.
fn placed(refusal: Refusal, pieces: [Piece], side: Size) -> Refusal {
  place = pieces[side].span
  span = refusal.span.shifted(place.start)
  Refusal { ..refusal, span: if span.start == place.end { pieces[side + 1].span } else { span } }
}
