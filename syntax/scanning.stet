// Cuts a formula into numbers, declared names and symbols.

import unicode
import ./conventions { Referee }
import ./expr { Expr }
import ./names as naming { Names, char_at }
import ./refusal { Refusal, Span }
import ./rules { is_name_at, keeps_names_whole }
import ./splits { numeric }
import ./tokens { Kind, Token }

const superscript_digits = "⁰¹²³⁴⁵⁶⁷⁸⁹".char_list()

pub table symbol(c: Char) -> Kind? {
  '+'                      => :operator(:add)
  '-' or '−' or '–'        => :operator(:subtract)
  '*' or '×' or '·' or '⋅' => :operator(:multiply)
  '/' or '÷'               => :operator(:divide)
  '^'                      => :operator(:power)
  '('                      => :open(:round)
  ')'                      => :close(:round)
  '['                      => :open(:square)
  ']'                      => :close(:square)
  '{'                      => :open(:curly)
  '}'                      => :close(:curly)
  ','                      => :comma
  '|'                      => :bar
  else                     => none
}

table fraction_kind(c: Char) -> Kind? {
  '½'  => :fraction("1", "2")
  '⅓'  => :fraction("1", "3")
  '⅔'  => :fraction("2", "3")
  '¼'  => :fraction("1", "4")
  '¾'  => :fraction("3", "4")
  '⅕'  => :fraction("1", "5")
  '⅖'  => :fraction("2", "5")
  '⅗'  => :fraction("3", "5")
  '⅘'  => :fraction("4", "5")
  '⅙'  => :fraction("1", "6")
  '⅚'  => :fraction("5", "6")
  '⅐'  => :fraction("1", "7")
  '⅛'  => :fraction("1", "8")
  '⅜'  => :fraction("3", "8")
  '⅝'  => :fraction("5", "8")
  '⅞'  => :fraction("7", "8")
  '⅑'  => :fraction("1", "9")
  '⅒'  => :fraction("1", "10")
  else => none
}

pub fn scan(formula: Str, names: Names, edit referee: Referee) -> List<Token> {
  claim referee.has_noted_all(old referee)
  claim if succeeds { rules.is_terminated(result) }
  claim if succeeds { keeps_names_whole(result, formula, names) }
  claim if succeeds { rules.spells(result, formula, formula.size, names) }

  var scanner = Scanner { formula, names, at: 0, tokens: [] }
  while scanner.next_char() is some(c) {
    decreases formula.size - scanner.at
    invariant scanner.has_cut_no_name() and scanner.is_faithful()

    scanner.read_from(c, edit referee)
  }

  end = Token { kind: :end, span: scanner.span(0) }
  var tokens = take scanner.tokens
  tokens.push(end)
  tokens
}

type Scanner { formula: Str, names: read Names, at: Size, tokens: List<Token> }
  claim @formula.is_boundary(@at)
  claim every token in @tokens { token.kind is not :end }
  claim every method except [emit] {
    if succeeds and (old self).is_faithful() { @is_faithful() }
  }

// No name is spelled by several tokens, or starts at a token and runs on past what's been read.
spec fn Scanner.has_cut_no_name(self) -> Bool {
  keeps_names_whole(@tokens, @formula, @names) and every token in @tokens {
    every end in @at + 1..=@formula.size { not is_name_at(@formula, @names, token.span.start, end) }
  }
}

spec fn Scanner.is_faithful(self) -> Bool { rules.spells(@tokens, @formula, @at, @names) }

fn Scanner.rest(self) -> Str { @formula[@at..] }

fn Scanner.next_char(self) -> Char? {
  claim result == char_at(@formula, @at)
  claim (result is none) == (@at == @formula.size)

  var rest = @rest()
  rest.next_char()
}

fn Scanner.span(self, size: Int) -> Span {
  proved require size >= 0 and @formula.is_boundary(@at + size)

  Span { start: @at, end: @at + size }
}

fn Scanner.emit(edit self, take kind: Kind, size: Int) {
  proved require kind is not :end
  proved require @formula.slice(@at, @at + size) is some(text) and rules.means(text, kind, @names)
  proved require if kind is :operator(:power) { @formula.get(@at) is some('^' | '*') }
  proved require if kind is :times_ten_to { @tokens.last()?.kind is some(:number(_)) }

  claim if kind is not :superscript(_) and (old self).is_faithful() { @is_faithful() }

  @tokens.push(Token { kind, span: @span(size) })
  @at += size
}

fn Scanner.read_from(edit self, first: Char, edit referee: Referee) {
  proved require char_at(@formula, @at) == first and @has_cut_no_name()

  claim referee.has_noted_all(old referee)
  claim if succeeds { @at > old @at and @has_cut_no_name() }

  proof char_ends_at_boundary(@formula, @at, first)
  prove every end: Int {
    if is_name_at(@formula, @names, @at, end) {
      naming.starts_name(first) and first is not '0'..='9' | '.'
    }
  }

  if first.is_space() {
    @at += first.utf8_size()
  } else if first is '0'..='9' | '.' {
    @read_number(@rest().skip(0, numeric))
  } else if naming.starts_name(first) {
    @read_word(edit referee)
  } else if first == '⁻' or superscript_digit(first) is not none {
    @read_superscript()
  } else if @rest().starts_with("**") {
    @emit(:operator(:power), 2)
  } else if symbol(first) is some(kind) {
    proof symbol_is_spelled(@formula, @names, @at, first, kind)
    @emit(kind, first.utf8_size())
  } else if fraction_kind(first) is some(kind) {
    @emit(kind, first.utf8_size())
  } else {
    fail Refusal { problem: :unexpected_character(first), span: @span(first.utf8_size()) }
  }
}

fn Scanner.read_number(edit self, size: Int) {
  proved require 0 < size <= @formula.size - @at
    and @formula.bytes[@at..@at + size].all(byte => numeric.has(byte))

  (whole, after_point) = @rest()[..size].cut('.')
  if after_point is some(places) and (places.is_empty() or places.has('.')) {
    fail Refusal { problem: :malformed_number, span: @span(size) }
  }

  leading_zero = if whole.is_empty() { "0" } else { "" }
  @emit(:number(leading_zero + @rest()[..size]), size)
}

fn Scanner.read_superscript(edit self) {
  claim @at >= old @at and (old @tokens).is_prefix_of(@tokens)
  claim every i in old @tokens.size..@tokens.size {
    @tokens[i].span.start == old @at and @tokens[i].span.end > old @at
  }

  is_negative = @rest().starts_with("⁻")
  prove if is_negative { @formula.is_boundary(@at + "⁻".size) } by {
    char_ends_at_boundary(@formula, @at, '⁻')
  }

  var size = if is_negative { "⁻".size } else { 0 }, rest = @rest()[size..], digits = ""
  while rest.next_char() is some(c) and superscript_digit(c) is some(digit) {
    invariant size >= digits.size
      and @formula.is_boundary(@at + size)
      and rules.is_raised(@formula, @at, @at + size)
    invariant rest == @formula.bytes[@at + size..]

    digits.add_int(digit)
    size = @rest().size - rest.size
  }

  if digits.is_empty() {
    fail Refusal { problem: :misplaced_symbol, span: @span(size) }
  }

  power: Expr = if is_negative { :negate(:number(digits)) } else { :number(digits) }
  @emit_superscript(power, size)
}

fn Scanner.emit_superscript(edit self, take power: Expr, size: Int) {
  proved require @formula.slice(@at, @at + size) is some(text)
    and rules.means(text, :superscript(power), @names)

  @tokens.push(Token { kind: :operator(:power), span: @span(size) })
  @emit(:superscript(power), size)
}

fn superscript_digit(c: Char) -> Int? {
  claim (result is not none) == (c is '⁰' | '¹' | '²' | '³' | '⁴'..='⁹')

  superscript_digits.find(c)
}

// A word is a run of names and numbers with nothing between them, such as "xsin2y".
fn Scanner.read_word(edit self, edit referee: Referee) {
  proved require char_at(@formula, @at) is some(c) and naming.starts_name(c)
  proved require @has_cut_no_name()

  claim referee.has_noted_all(old referee)
  claim if succeeds { @at > old @at and @has_cut_no_name() }

  spec origin = @at
  spec first = @tokens.size
  word = leading_word(@formula[@at..])
  prove ends_word(@formula, origin + word.size)
  prove every start in origin..origin + word.size {
    every end: Int {
      if is_name_at(@formula, @names, start, end) {
        is_name_at(word, @names, start - origin, end - origin)
      }
    }
  } by {
    name_stays_in_word(@formula, @names, origin, word, start, end)
  }

  var ends = splits.piece_ends(word, @names)
  for start in 0..word.size {
    invariant splits.lists_pieces(ends, word, @names)

    if is_e_notation(@formula, @at + start) {
      prove word[start] < 128 and word.is_boundary(start + 1)
      ends[start].push(start + 1)
    }
  }

  cuts = splits.split_word(ends, @span(word.size), edit referee)
    else fail Refusal { problem: :unknown_name(word), span: @span(word.size) }
  prove every i in 0..cuts.size {
    every j in i + 2..cuts.size { not is_name_at(word, @names, cuts[i], cuts[j]) }
  }

  for index in 1..cuts.size {
    invariant if (old self).is_faithful() { @is_faithful() }
    invariant (old @tokens).is_prefix_of(@tokens)
    invariant @tokens.size == first + index - 1 and @at == origin + cuts[index - 1]
    invariant every i in first..@tokens.size {
      @tokens[i].span.start == origin + cuts[i - first]
        and @tokens[i].span.end == origin + cuts[i - first + 1]
    }

    @read_piece(word[cuts[index - 1]..cuts[index]], edit referee)
  }

  prove every i in first..@tokens.size {
    origin <= @tokens[i].span.start < @tokens[i].span.end <= @at
  }

  prove every i in 0..first { @tokens[i] == (old @tokens)[i] }
  prove every i in first..@tokens.size {
    every j in i + 1..@tokens.size {
      not is_name_at(word, @names, cuts[i - first], cuts[j - first + 1])
    }
  }
}

fn Scanner.read_piece(edit self, piece: Str, edit referee: Referee) {
  proved require @formula.slice(@at, @at + piece.size) == piece and not piece.is_empty()
  proved require if numeric.has(piece[0]) { piece.bytes.all(byte => numeric.has(byte)) }

  claim referee.has_noted_all(old referee)
  claim @formula == old @formula and identical(@names, old @names)
  claim if succeeds { @at == old @at + piece.size }
  claim if succeeds {
    @tokens.last() is some(token)
      and @tokens == old @tokens + [token]
      and token.span.start == old @at
      and token.span.end == @at
  }

  if numeric.has(piece[0]) { return @read_number(piece.size) }

  span = @span(piece.size)
  declared = name_kind(piece, @names)
  may_scale =
    piece.size == 1 and is_e_notation(@formula, @at) and @tokens.last()?.kind is some(:number(_))
  if may_scale and (declared is none or referee.ask(:e_notation, span)) {
    return @emit(:times_ten_to, piece.size)
  }

  kind = declared else fail Refusal { problem: :unknown_name(piece), span }
  @emit(kind, piece.size)
}

// Says whether there's an e at this position, between a digit and a whole number.
fn is_e_notation(formula: Str, at: Int) -> Bool {
  proved require at < formula.size

  if not (at > 0 and formula[at - 1].is_digit() and formula[at] is 'e' | 'E') { return false }

  var past_first = formula[at + 1..]
  has_sign = past_first.next_char() is some(c) and symbol(c) is some(:operator(:add | :subtract))
  unsigned = if has_sign { past_first } else { formula[at + 1..] }
  power = unsigned[..unsigned.skip(0, numeric)]
  not power.is_empty() and not power.has('.')
}

pub fn leading_word(text: Str) -> Str {
  claim text.starts_with(result)
  claim ends_word(text, result.size)

  unicode.split_prefix_where(text, c => naming.continues_name(c) or c == '.').0
}

fn name_kind(name: Str, names: Names) -> Kind? {
  match try names.meaning(name) {
    :variable => :variable(name)
    :constant => :constant(name)
    :function(function) => :function(function)
  }
}

// A name that starts in a word ends there too, so it's enough to look at one word at a time.
proof fn name_stays_in_word(
  formula: Str,
  names: Names,
  origin: Size,
  word: Str,
  start: Int,
  end: Int,
) {
  require origin + word.size <= formula.size, word == formula.bytes[origin..origin + word.size]
  require ends_word(formula, origin + word.size)
  require origin <= start < origin + word.size, is_name_at(formula, names, start, end)

  claim is_name_at(word, names, start - origin, end - origin)

  // Each of a name's characters continues a word, and the one after the word doesn't.
  naming.declared_looks_like_name(names, formula, start, end)
}

spec fn ends_word(text: [u8], at: Int) -> Bool {
  at == text.size or (char_at(text, at) is some(c) and not naming.continues_name(c) and c != '.')
}

proof fn symbol_is_spelled(formula: Str, names: Names, at: Size, c: Char, kind: Kind) {
  require char_at(formula, at) == c, symbol(c) == kind

  claim formula.slice(at, at + c.utf8_size()) is some(text) and rules.means(text, kind, names)

  char_ends_at_boundary(formula, at, c)
}

proof fn char_ends_at_boundary(formula: Str, at: Size, c: Char) {
  require char_at(formula, at) == c

  claim formula.is_boundary(at + c.utf8_size())

  prove c.utf8_size() == utf8_width(formula[at])

  utf8_chars_cut(formula, at)
  utf8_rest(formula.bytes[at..])
}
