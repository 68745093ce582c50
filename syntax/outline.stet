// Cuts a statement into its sides and the signs, joiners and brackets around them, without reading
// any side.

import unicode
import ./expr { Expr }
import ./names as naming { Names }
import ./refusal { Refusal, Span }
import ./statement { Joiner, Relation }
import ./tokens { Bracket }

pub type PieceKind =
  | unread  // This becomes a `:side` once its text has been parsed.
  | side(Expr)
  | relation(Relation)
  | joiner(Joiner)
  | open(Bracket)
  | close(Bracket)
  | end

pub data Piece { kind: PieceKind, span: Span }

table sign(spelling: Str) -> Relation? {
  "="         => :equal
  "!=" or "≠" => :not_equal
  "<"         => :less
  "<=" or "≤" => :at_most
  ">"         => :greater
  ">=" or "≥" => :at_least
  else        => none
}

pub fn cut(text: Str, names: Names) -> List<Piece> fails Refusal {
  var pieces = List<Piece>(), at = 0
  for divider in find_dividers(text, names) {
    side = trimmed(text, Span { start: at, end: divider.span.start })
    if side.start < side.end { pieces.push(Piece { kind: :unread, span: side }) }
    pieces.push(divider)
    at = divider.span.end
  }

  check_brackets(pieces)
  check_neighbors(pieces)
  pieces
}

// Finds every piece that isn't a side. A pair of brackets with no divider in it is part of a side.
fn find_dividers(text: Str, names: Names) -> List<Piece> {
  var dividers = List<Piece>(), at = 0
  while at < text.size {
    decreases text.size - at

    (kind, size) = leading_divider(text[at..], names)
    if kind is some(:close(bracket)) and dividers.last()?.kind == :open(bracket) {
      _ = dividers.pop()
    } else if kind is some(found) {
      dividers.push(Piece { kind: found, span: Span { start: at, end: at + size } })
    }

    at += size
  }

  // A lone formula keeps even its stray brackets, so that it's refused just as `parse` refuses it.
  if not dividers.any(is_connective) { dividers.clear() }
  dividers.push(Piece { kind: :end, span: Span { start: text.size, end: text.size } })
  dividers
}

// The divider that the text starts with, if any, and how many bytes to move on by.
fn leading_divider(text: Str, names: Names) -> (PieceKind?, Int) {
  var rest = text
  first = rest.next_char() else panic("the text isn't empty")
  if naming.starts_name(first) {
    word = tokens.leading_word(text)
    return (joiner(word, names), word.size)
  }

  takes_equals = first is '<' | '>' | '!' and rest.starts_with("=")
  size = if takes_equals { 2 } else { first.utf8_size() }
  if sign(text[..size]) is some(relation) { return (:relation(relation), size) }

  match tokens.symbol(first) {
    some(:open(bracket)) => (:open(bracket), size)
    some(:close(bracket)) => (:close(bracket), size)
    else => (none, size)
  }
}

fn joiner(word: Str, names: Names) -> PieceKind? {
  spelled = try Joiner.all.first_where(candidate => candidate.word == word)
  if names.meaning(word) is none { :joiner(spelled) } else { none }
}

fn is_connective(piece: Piece) -> Bool { piece.kind is :relation(_) | :joiner(_) }

fn trimmed(text: Str, span: Span) -> Span {
  (spaces, rest) = unicode.split_prefix_where(text[span.start..span.end], c => c.is_space())
  start = span.start + spaces.size
  Span { start, end: start + unicode.split_suffix_where(rest, c => c.is_space()).0.size }
}

fn check_brackets(pieces: [Piece]) {
  var unclosed = List<Piece>()
  for piece in pieces {
    if piece.kind is :open(_) { unclosed.push(piece) }
    if piece.kind is :close(bracket) and unclosed.pop()?.kind != :open(bracket) {
      fail Refusal { problem: :unmatched_bracket, span: piece.span }
    }
  }

  if unclosed.last() is some(opening) {
    fail Refusal { problem: :unmatched_bracket, span: opening.span }
  }
}

// This comes before the sides are read, or sin(x<1) would be told that its argument is missing.
fn check_neighbors(pieces: [Piece]) {
  for at in 1..pieces.size {
    before = pieces[at - 1]
    after = pieces[at]
    match (before.kind, after.kind) {
      (:relation(_), :relation(_)) => fail Refusal {
        problem: :adjacent_signs,
        span: before.span.through(after.span),
      }

      // A statement in brackets is never a value.
      (:unread | :relation(_), :open(_)) => {
        inner =
          pieces[at..].first_where(is_connective) else panic("these brackets hold a statement")
        fail Refusal { problem: :misplaced_symbol, span: inner.span }
      }
      (:close(_), :unread | :relation(_) | :open(_)) => fail Refusal {
        problem: :misplaced_symbol,
        span: after.span,
      }
      else => {}
    }
  }
}
