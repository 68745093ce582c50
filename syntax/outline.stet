// Cuts a statement into its sides and the signs between them, without reading any side.

import unicode
import ./expr { Expr }
import ./refusal { Refusal, Span }
import ./statement { Relation }

pub type PieceKind =
  | unread  // This becomes a `:side` once its text has been parsed.
  | side(Expr)
  | relation(Relation)
  | end

pub data Piece { kind: PieceKind, span: Span }

table sign(spelling: Str) -> Relation? {
  "="         => :equal
  "!=" or "≠" => :not_equal
  "<"         => :less
  "<=" or "≤" => :at_most
  ">"         => :greater
  ">=" or "≥" => :at_least
  else        => none
}

pub fn cut(text: Str) -> List<Piece> fails Refusal {
  var pieces = List<Piece>(), at = 0
  for divider in find_dividers(text) {
    side = trimmed(text, Span { start: at, end: divider.span.start })
    if side.start < side.end { pieces.push(Piece { kind: :unread, span: side }) }
    pieces.push(divider)
    at = divider.span.end
  }

  check_neighbors(pieces)
  pieces
}

// Finds every piece that isn't a side.
fn find_dividers(text: Str) -> List<Piece> {
  var dividers = List<Piece>(), at = 0
  while at < text.size {
    decreases text.size - at

    (kind, size) = leading_divider(text[at..])
    if kind is some(found) {
      dividers.push(Piece { kind: found, span: Span { start: at, end: at + size } })
    }

    at += size
  }

  dividers.push(Piece { kind: :end, span: Span { start: text.size, end: text.size } })
  dividers
}

// The divider that the text starts with, if any, and how many bytes to move on by.
fn leading_divider(text: Str) -> (PieceKind?, Int) {
  var rest = text
  first = rest.next_char() else panic("the text isn't empty")
  takes_equals = first is '<' | '>' | '!' and rest.starts_with("=")
  size = if takes_equals { 2 } else { first.utf8_size() }
  relation = sign(text[..size]) else return (none, size)
  (:relation(relation), size)
}

fn trimmed(text: Str, span: Span) -> Span {
  (spaces, rest) = unicode.split_prefix_where(text[span.start..span.end], c => c.is_space())
  start = span.start + spaces.size
  Span { start, end: start + unicode.split_suffix_where(rest, c => c.is_space()).0.size }
}

fn check_neighbors(pieces: [Piece]) {
  for at in 1..pieces.size {
    before = pieces[at - 1]
    after = pieces[at]
    if before.kind is :relation(_) and after.kind is :relation(_) {
      fail Refusal { problem: :adjacent_signs, span: before.span.through(after.span) }
    }
  }
}
