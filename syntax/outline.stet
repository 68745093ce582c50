// Cuts a statement into segments, which are its sides and the relations, joiners and brackets
// around them, without reading any side.

import ./expr { Expr }
import ./names as naming { Names, char_at }
import ./readings { Input }
import ./refusal { Refusal, Span }
import ./rules { is_blank }
import ./scanning
import ./statement { Joiner, Relation }
import ./statement_rules { end_before, is_spelled, is_terminated, means, spells }
import ./tokens { Bracket }

pub type SegmentKind =
  | unread  // This becomes a `:side` once its text has been parsed.
  | side(Expr)
  | relation(Relation)
  | joiner(Joiner)
  | open(Bracket)
  | close(Bracket)
  | end

pub data Segment { kind: SegmentKind, span: Span }

table relation_for(spelling: Str) -> Relation? {
  "="         => :equal
  "!=" or "≠" => :not_equal
  "<"         => :less
  "<=" or "≤" => :at_most
  ">"         => :greater
  ">=" or "≥" => :at_least
  else        => none
}

pub fn cut(input: Input) -> List<Segment> fails Refusal {
  claim if succeeds {
    spells(result, input) and every segment in result { segment.kind is not :side(_) }
  }

  dividers = find_dividers(input)
  var segments = List<Segment>(), at = 0
  for index, divider in dividers {
    invariant at == end_before(dividers, index) and at == end_before(segments, segments.size)

    invariant every i, segment in segments {
      segment.kind is not :side(_)
        and (segment.kind is :end) == (index == dividers.size and i == segments.size - 1)
    }

    invariant segments.size >= index

    side = trimmed(input.formula, Span { start: at, end: divider.span.start })
    if side.start < side.end { segments.push(Segment { kind: :unread, span: side }) }
    segments.push(divider)
    at = divider.span.end
  }

  check_brackets(segments)
  check_neighbors(segments)
  segments
}

// Finds every segment that isn't a side. A pair of brackets with no divider in it is part of a
// side.
fn find_dividers(input: Input) -> List<Segment> {
  claim is_terminated(result) and are_dividers(result, input)
  claim result[result.size - 1].span.end == input.formula.size

  text = input.formula
  var dividers = List<Segment>(), at = 0
  while at < text.size {
    decreases text.size - at
    invariant every divider in dividers { divider.kind is not :end and divider.span.end <= at }

    (kind, size) = leading_divider(text[at..], input)
    if kind is some(:close(bracket)) and dividers.last()?.kind == :open(bracket) {
      _ = dividers.pop()
    } else if kind is some(found) {
      dividers.push(Segment { kind: found, span: Span { start: at, end: at + size } })
    }

    at += size
  }

  // A lone formula keeps even its stray brackets, so that it's refused just as `parse` refuses it.
  if not dividers.any(is_connective) { dividers.clear() }
  dividers.push(Segment { kind: :end, span: Span { start: text.size, end: text.size } })
  dividers
}

spec fn are_dividers(segments: [Segment], input: Input) -> Bool {
  every at, segment in segments {
    segment.kind is not :side(_)
      and is_spelled(segment, input)
      and end_before(segments, at) <= segment.span.start
  }
}

// The divider that the text starts with, if any, and how many bytes to move on by.
fn leading_divider(text: Str, input: Input) -> (SegmentKind?, Int) {
  proved require not text.is_empty()

  claim result.1 > 0 and text.is_boundary(result.1)
  claim if result.0 is some(kind) {
    kind is not :side(_) | :end and means(text[..result.1], kind, input)
  }

  first = first_char(text)
  if naming.starts_name(first) {
    word = scanning.leading_word(text)
    return (joiner(word, input.names), word.size)
  }

  takes_equals = first is '<' | '>' | '!' and text.get(1) is some('=')
  size = if takes_equals { 2 } else { first.utf8_size() }
  if relation_for(text[..size]) is some(relation) { return (:relation(relation), size) }

  match scanning.symbol(first) {
    some(:open(bracket)) => (:open(bracket), size)
    some(:close(bracket)) => (:close(bracket), size)
    else => (none, size)
  }
}

fn joiner(word: Str, names: Names) -> SegmentKind? {
  spelled = try Joiner.all.first_where(candidate => candidate.word == word)
  if names.meaning(word) is none { :joiner(spelled) } else { none }
}

fn is_connective(segment: Segment) -> Bool { segment.kind is :relation(_) | :joiner(_) }

fn trimmed(text: Str, span: Span) -> Span {
  proved require text.slice(span.start, span.end) is not none

  claim text.slice(result.start, result.end) is not none
  claim is_blank(text, span.start, result.start) and is_blank(text, result.end, span.end)

  var start = span.start, end = span.start, at = span.start
  while at < span.end {
    decreases span.end - at
    invariant is_blank(text, span.start, start) and is_blank(text, end, at)

    c = first_char(text[at..])
    at += c.utf8_size()
    if not c.is_space() {
      end = at
    } else if start == end {
      start = at
      end = at
    }
  }

  Span { start, end }
}

fn first_char(text: Str) -> Char {
  proved require not text.is_empty()

  var rest = text
  rest.next_char() else panic("the text isn't empty")
}

fn check_brackets(segments: [Segment]) {
  var unclosed = List<Segment>()
  for segment in segments {
    if segment.kind is :open(_) { unclosed.push(segment) }
    if segment.kind is :close(bracket) and unclosed.pop()?.kind != :open(bracket) {
      fail Refusal { problem: :unmatched_bracket, span: segment.span }
    }
  }

  if unclosed.last() is some(opening) {
    fail Refusal { problem: :unmatched_bracket, span: opening.span }
  }
}

// This comes before the sides are read, or sin(x<1) would be told that its argument is missing.
fn check_neighbors(segments: [Segment]) {
  for at in 1..segments.size {
    before = segments[at - 1]
    after = segments[at]
    match (before.kind, after.kind) {
      (:relation(_), :relation(_)) => fail Refusal {
        problem: :adjacent_signs,
        span: before.span.through(after.span),
      }

      // A statement in brackets is never a value.
      (:unread | :relation(_), :open(_)) => {
        inner =
          segments[at..].first_where(is_connective) else panic("these brackets hold a statement")
        fail Refusal { problem: :misplaced_symbol, span: inner.span }
      }
      (:close(_), :unread | :relation(_) | :open(_)) => fail Refusal {
        problem: :misplaced_symbol,
        span: after.span,
      }
      else => {}
    }
  }
}
