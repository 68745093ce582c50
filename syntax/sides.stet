// Reads a statement, and finds the other reading of an ambiguity in it. Each side is parsed from
// its own slice of the text, so nothing outside it can change how it's read.

import ./clauses
import ./conventions as settling { Ambiguity, Conventions, Overruled, Referee }
import ./expr { Expr }
import ./lost_joiners
import ./outline { Segment }
import ./readings { Budget, Input, Parsed }
import ./refusal as refusing { Refusal, Span }
import ./statement { Statement }
import ./statement_rules {
  Part, hides_no_joiner, is_grouping_of, is_reading_of, is_terminated, spells, tree_parts,
  typed_parts,
}

pub data ParsedStatement { segments: List<Segment>, tree: Statement, doubts: List<Doubt> }

// A question about a statement, which was at `index` among those asked about its subject. Its span
// counts from the start of the whole text.
pub data Doubt { subject: Subject, index: Size, ambiguity: Ambiguity }

// A side is given by its position in the segments.
pub type Subject = side(Size) | joiners

// The question as it was asked of the side at `place`, which was parsed alone.
pub fn Doubt.as_asked(self, place: Span) -> Ambiguity {
  proved require not @is_before(place)

  claim result.question == @ambiguity.question
  claim place.start + result.span.start == @ambiguity.span.start
  claim place.start + result.span.end == @ambiguity.span.end

  Span { start, end } = @ambiguity.span
  Ambiguity { ..@ambiguity, span: Span { start: start - place.start, end: end - place.start } }
}

// Overrules just this question, when the side at `place` is parsed alone.
pub spec fn Doubt.alone(self, place: Span) -> Overruled {
  require not @is_before(place)

  @as_asked(place).alone(@index)
}

pub spec fn Doubt.is_before(self, place: Span) -> Bool {
  min(@ambiguity.span.start, @ambiguity.span.end) < place.start
}

pub fn parse(input: Input) -> ParsedStatement fails Refusal {
  claim if succeeds {
    spells(result.segments, input) and is_grouping_of(result.tree, result.segments)
  }

  claim if succeeds { is_reading_of(result.tree, input) }
  claim if succeeds { hides_no_joiner(result.segments, input) }
  claim if succeeds {
    every doubt in result.doubts { doubt.is_among(result.segments) }
  }

  // Each side has the tree that it has alone, and each question that it raises alone is a doubt.
  claim if succeeds {
    every at, segment in result.segments {
      if segment.kind is :side(tree) {
        input.part(segment.span).parse(:nothing) returns alone
          and tree == alone.tree
          and has_doubts(result.doubts, at, segment.span, alone.asked)
      }
    }
  }

  // A convention is only consulted by asking a referee, and no question goes unrecorded.
  claim never uses Conventions.says_yes except [Referee.ask]
  claim if succeeds { result.doubts.size == Referee.ask.calls.size }

  var segments = outline.cut(input), doubts = List<Doubt>()
  for at in 0..segments.size {
    invariant spells(segments, input) and doubts.size == Referee.ask.calls.size
    invariant every doubt in doubts { doubt.is_among(segments) }
    invariant every i, segment in segments {
      if segment.kind is :side(tree) {
        input.part(segment.span).parse(:nothing) returns alone
          and tree == alone.tree
          and has_doubts(doubts, i, segment.span, alone.asked)
      }
    }

    if segments[at].kind is not :unread { continue }

    place = segments[at].span
    Parsed { tree, asked } = input.part(place).parse(:nothing) catch refusal {
      fail placed(refusal, segments, at)
    }

    segments[at].kind = :side(tree)
    doubts.append(as_doubts(asked, :side(at), place.start))
  }

  // This comes after the sides are read, so that an undeclared "floor" is called an unknown name,
  // and before they're grouped, so that x>0andx<1 isn't called a bad chain.
  lost_joiners.check_middle_sides(segments, input)

  var referee = Referee(input.conventions)
  tree = clauses.group(segments, edit referee)
  doubts.append(as_doubts(referee.asked, :joiners, 0))
  ParsedStatement { segments, tree, doubts }
}

fn as_doubts(asked: [Ambiguity], subject: Subject, offset: Size) -> List<Doubt> {
  List.filled_by(asked.size, index => Doubt {
    subject,
    index,
    ambiguity: Ambiguity { ..asked[index], span: asked[index].span.shifted(offset) },
  })
}

pub spec fn has_doubts(doubts: [Doubt], side: Int, place: Span, asked: [Ambiguity]) -> Bool {
  every index, ambiguity in asked {
    any doubt in doubts {
      doubt.ambiguity.question == ambiguity.question
        and doubt.index == index
        and doubt.subject is :side(at)
        and at == side
        and doubt.ambiguity.span.start == place.start + ambiguity.span.start
        and doubt.ambiguity.span.end == place.start + ambiguity.span.end
    }
  }
}

pub spec fn Doubt.is_among(self, segments: [Segment]) -> Bool {
  if @subject is :side(at) {
    segments.get(at) is some(segment) and segment.kind is :side(_) and not @is_before(segment.span)
  }
}

// The whole statement, with just this doubt settled the other way. This is none if that leaves its
// side with no formula.
pub fn reread(input: Input, segments: [Segment], doubt: Doubt, edit budget: Budget) -> Statement?
    fails Refusal {
  proved require spells(segments, input) and doubt.is_among(segments)

  claim if succeeds and result is some(tree) { is_reading_of(tree, input) }
  claim if succeeds and result is none { doubt.ambiguity.is_about_word() }
  claim if succeeds and doubt.subject is :joiners {
    regroup(segments, input.conventions, :position(doubt.index)) returns whole and result == whole
  }

  claim if succeeds
      and doubt.subject is :side(at)
      and input.part(segments[at].span).parse(doubt.alone(segments[at].span)) returns other {
    with_side(segments, input.conventions, at, other.tree) returns whole and result == whole
  }

  :side(at) = doubt.subject else return regroup(segments, input.conventions, :position(doubt.index))
  place = segments[at].span
  other = input.part(place).reread(doubt.as_asked(place), doubt.index, edit budget) catch refusal {
    fail placed(refusal, segments, at)
  }

  with_side(segments, input.conventions, at, try other)
}

pub fn regroup(segments: [Segment], conventions: Conventions, overruled: Overruled) -> Statement {
  proved require is_terminated(segments)

  claim if succeeds { is_grouping_of(result, segments) }

  var referee = Referee(conventions, overruled)
  clauses.group(segments, edit referee)
}

// The statement, with another tree for the side at `at`.
pub fn with_side(
  segments: [Segment],
  conventions: Conventions,
  at: Size,
  take tree: Expr,
) -> Statement {
  proved require is_terminated(segments) and segments.get(at)?.kind is some(:side(_))

  claim if succeeds {
    tree_parts(result)
      == typed_parts(segments, 0, at)
        + [Part.side(old tree)]
        + typed_parts(segments, at + 1, segments.size)
  }

  var changed = copy segments
  changed[at].kind = :side(tree)
  regroup(changed, conventions, :nothing)
}

// Moves a side's refusal to its place in the whole text. One that's at the very end of the side is
// for a missing value, so it points at the segment that stands there instead.
fn placed(refusal: Refusal, segments: [Segment], side: Size) -> Refusal {
  proved require side + 1 < segments.size

  place = segments[side].span
  span = refusal.span.shifted(place.start)
  Refusal { ..refusal, span: if span.start == place.end { segments[side + 1].span } else { span } }
}
