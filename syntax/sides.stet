// Reads a statement, and finds the other reading of an ambiguity in it. Each side is parsed from
// its own slice of the text, so nothing outside it can change how it's read.

import ./clauses
import ./conventions as settling { Ambiguity, Conventions, Overruled, Referee }
import ./expr { Expr }
import ./outline { Piece }
import ./readings { Budget, Input, Parsed }
import ./refusal as refusing { Refusal, Span }
import ./statement { Statement }
import ./statement_rules {
  Part, hides_no_joiner, is_grouping_of, is_reading_of, is_terminated, spells, tree_parts,
  typed_parts,
}

pub data ParsedStatement { pieces: List<Piece>, tree: Statement, doubts: List<Doubt> }

// A question that was at `index` among those asked of the side at `side` in the pieces, or else of
// the joiners. Its own span counts from the start of that side, and `span` from the start of the
// text.
pub data Doubt { ambiguity: Ambiguity, index: Size, side: Size?, span: Span }

pub fn parse(input: Input) -> ParsedStatement fails Refusal {
  claim if succeeds {
    spells(result.pieces, input) and is_grouping_of(result.tree, result.pieces)
  }

  claim if succeeds { is_reading_of(result.tree, input) }
  claim if succeeds { hides_no_joiner(result.pieces, input) }
  claim if succeeds {
    every doubt in result.doubts { doubt.is_among(result.pieces) }
  }

  // Each side has the tree that it has alone, and each question that it raises alone is a doubt.
  claim if succeeds {
    every at, piece in result.pieces {
      if piece.kind is :side(tree) {
        input.part(piece.span).parse(:nothing) returns alone
          and tree == alone.tree
          and has_doubts(result.doubts, at, piece.span, alone.asked)
      }
    }
  }

  // A convention is only consulted by asking a referee, and no question goes unrecorded.
  claim never uses Conventions.says_yes except [Referee.ask]
  claim if succeeds { result.doubts.size == Referee.ask.calls.size }

  var pieces = outline.cut(input), doubts = List<Doubt>()
  for at in 0..pieces.size {
    invariant spells(pieces, input) and doubts.size == Referee.ask.calls.size
    invariant every doubt in doubts { doubt.is_among(pieces) }
    invariant every i, piece in pieces {
      if piece.kind is :side(tree) {
        input.part(piece.span).parse(:nothing) returns alone
          and tree == alone.tree
          and has_doubts(doubts, i, piece.span, alone.asked)
      }
    }

    if pieces[at].kind is not :unread { continue }

    place = pieces[at].span
    Parsed { tree, asked } = input.part(place).parse(:nothing) catch refusal {
      fail placed(refusal, pieces, at)
    }

    pieces[at].kind = :side(tree)
    doubts.append(as_doubts(asked, at, place.start))
  }

  // This comes after the sides are read, so that an undeclared "floor" is called an unknown name,
  // and before they're grouped, so that x>0andx<1 isn't called a bad chain.
  outline.check_middle_sides(pieces, input)

  var referee = Referee(input.conventions)
  tree = clauses.group(pieces, edit referee)
  doubts.append(as_doubts(referee.asked, none, 0))
  ParsedStatement { pieces, tree, doubts }
}

fn as_doubts(asked: [Ambiguity], side: Size?, offset: Size) -> List<Doubt> {
  List.filled_by(asked.size, index => Doubt {
    ambiguity: asked[index],
    index,
    side,
    span: asked[index].span.shifted(offset),
  })
}

pub spec fn has_doubts(doubts: [Doubt], side: Int, place: Span, asked: [Ambiguity]) -> Bool {
  every index, ambiguity in asked {
    any doubt in doubts {
      doubt.ambiguity == ambiguity
        and doubt.index == index
        and doubt.side is some(at)
        and at == side
        and doubt.span.start == place.start + ambiguity.span.start
        and doubt.span.end == place.start + ambiguity.span.end
    }
  }
}

pub spec fn Doubt.is_among(self, pieces: [Piece]) -> Bool {
  if @side is some(at) { pieces.get(at)?.kind is some(:side(_)) }
}

// The whole statement, with just this doubt settled the other way. This is none if that leaves its
// side with no formula.
pub fn reread(input: Input, pieces: [Piece], doubt: Doubt, edit budget: Budget) -> Statement?
    fails Refusal {
  proved require spells(pieces, input) and doubt.is_among(pieces)

  claim if succeeds and result is some(tree) { is_reading_of(tree, input) }
  claim if succeeds and result is none { doubt.ambiguity.is_about_word() }
  claim if succeeds and doubt.side is none {
    regroup(pieces, input.conventions, :position(doubt.index)) returns whole and result == whole
  }

  claim if succeeds
      and doubt.side is some(at)
      and input.part(pieces[at].span).parse(doubt.ambiguity.alone(doubt.index)) returns other {
    with_side(pieces, input.conventions, at, other.tree) returns whole and result == whole
  }

  at = doubt.side else return regroup(pieces, input.conventions, :position(doubt.index))
  side = input.part(pieces[at].span)
  other = side.reread(doubt.ambiguity, doubt.index, edit budget) catch refusal {
    fail placed(refusal, pieces, at)
  }

  with_side(pieces, input.conventions, at, try other)
}

pub fn regroup(pieces: [Piece], conventions: Conventions, overruled: Overruled) -> Statement {
  proved require is_terminated(pieces)

  claim if succeeds { is_grouping_of(result, pieces) }

  var referee = Referee(conventions, overruled)
  clauses.group(pieces, edit referee)
}

// The statement, with another tree for the side at `at`.
pub fn with_side(
  pieces: [Piece],
  conventions: Conventions,
  at: Size,
  take tree: Expr,
) -> Statement {
  proved require is_terminated(pieces) and pieces.get(at)?.kind is some(:side(_))

  claim if succeeds {
    tree_parts(result)
      == typed_parts(pieces, 0, at)
        + [Part.side(old tree)]
        + typed_parts(pieces, at + 1, pieces.size)
  }

  var changed = copy pieces
  changed[at].kind = :side(tree)
  regroup(changed, conventions, :nothing)
}

// Moves a side's refusal to its place in the whole text. One that's at the very end of the side is
// for a missing value, so it points at the piece that stands there instead.
fn placed(refusal: Refusal, pieces: [Piece], side: Size) -> Refusal {
  proved require side + 1 < pieces.size

  place = pieces[side].span
  span = refusal.span.shifted(place.start)
  Refusal { ..refusal, span: if span.start == place.end { pieces[side + 1].span } else { span } }
}
