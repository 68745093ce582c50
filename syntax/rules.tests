// The claims of `parse` only say that some tokens spell the formula and keep the rules. These try
// to forge such tokens, since the claims would mean little if that could be done.

import ./refusal { Span }

const declared = Names(["x"], ["e"])

const x: Kind = :variable("x")
const caret: Kind = :operator(:power)

// Each token is given as its kind, its start and its end.
fn tokens_at(placed: [(Kind, Size, Size)]) -> List<Token> {
  placed.map(((kind, start, end)) => Token { kind, span: Span { start, end } })
}

test "honest tokens spell their formula" {
  square = tokens_at([(x, 0, 1), (caret, 1, 3), (:superscript(:number("2")), 1, 3)])
  claim spells(square, "x²", 3, declared)

  scaled = tokens_at([(:number("0.5"), 0, 2), (:times_ten_to, 2, 3), (:number("3"), 3, 4)])
  claim spells(scaled, ".5e3", 4, declared)
}

test "a token with no text can't part two numbers" {
  tokens = tokens_at([(:number("2"), 0, 1), (caret, 1, 1), (:number("3"), 2, 3)])
  claim not spells(tokens, "2 3", 3, declared)
}

test "a token with no text can't add a value" {
  tokens = tokens_at([(x, 0, 1), (:number("0"), 1, 1)])
  claim not spells(tokens, "x", 1, declared)
}

test "a superscript can't be dropped" {
  tokens = tokens_at([(:number("2"), 0, 1), (caret, 1, 3), (:number("3"), 3, 4)])
  claim not spells(tokens, "2²3", 4, declared)
}

test "a superscript can only be a number" {
  tokens = tokens_at([(x, 0, 1), (caret, 1, 3), (:superscript(:variable("x")), 1, 3)])
  claim not spells(tokens, "x²", 3, declared)
}

test "an e can only become a ten after a number" {
  tokens = tokens_at([(x, 0, 1), (:times_ten_to, 1, 2)])
  claim not spells(tokens, "xe", 2, declared)
}

const half: Kind = :fraction("1", "2")

test "a fraction can't be rounded or given other numbers" {
  claim means("½", half, declared)
  claim not means("½", :number("0.5"), declared)
  claim not means("⅓", half, declared)
}

test "a fraction that's pulled apart doesn't count, even with its numbers in order" {
  tokens = tokens_at([(half, 0, 2), (x, 2, 3)])
  whole: Expr = :binary(:multiply, :binary(:divide, :number("1"), :number("2")), :variable("x"))
  apart: Expr = :binary(:divide, :number("1"), :binary(:multiply, :number("2"), :variable("x")))
  claim Fraction { top: "1", bottom: "2" }.count_before(tokens, tokens.size) == 1
  claim Fraction { top: "1", bottom: "2" }.count_in(whole) == 1
  claim Fraction { top: "1", bottom: "2" }.count_in(apart) == 0
}
