// Groups tokens into a tree, by recursive descent.

import ./conventions { Question, Referee }
import ./expr { Expr, Operator, max_height }
import ./names as naming { Arity, Function, Names }
import ./refusal { Refusal, Span }
import ./rules {
  Fraction, Mark, is_terminated, joins_numbers, keeps_numbers_apart, token_marks, tree_marks,
}
import ./tokens { Kind, Token }

// The brackets and bars have to be paired already.
pub fn group(tokens: [Token], names: Names, edit referee: Referee) -> Expr fails Refusal {
  proved require is_terminated(tokens)

  claim terminates
  claim if succeeds { referee.has_noted_all(old referee) }
  claim if succeeds { result.fits(max_height) }
  claim if succeeds { keeps_numbers_apart(tokens) }
  claim if succeeds { rules.has_no_stray_sign(tokens) }
  claim if succeeds { rules.sets_off_long_powers(tokens) }
  claim if succeeds { rules.keeps_order(result, tokens) }
  claim if succeeds { rules.keeps_fractions_whole(result, tokens) }

  too_deep = Refusal {
    problem: :too_deep,
    span: Span { start: 0, end: tokens[tokens.size - 1].span.end },
  }

  var parser = Parser { tokens, names, at: 0, referee }
  tree = parser.sum() catch TooDeep(_) { fail too_deep }
  if parser.next() is not :end {
    fail Refusal { problem: :misplaced_symbol, span: parser.span() }
  }

  if not tree.is_within(max_height) { fail too_deep }

  referee = take parser.referee
  tree
}

type Parser { tokens: [Token], names: read Names, at: Size, referee: Referee }
  claim is_terminated(@tokens) and @at < @tokens.size
  claim every method { identical(@tokens, old @tokens) and @at >= old @at }
  claim every method { @referee.has_noted_all(old @referee) }
  // Whoever calls a method answers for the first token that it reads.
  claim every method {
    if succeeds {
      every at in old @at + 1..@at { not joins_numbers(@tokens, at) }
    }
  }
  claim every method {
    if succeeds {
      every at in old @at..@at { not rules.is_before_stray_sign(@tokens, at) }
    }
  }
  claim every method {
    if succeeds {
      every at in old @at..@at { not rules.is_before_run_on_power(@tokens, at) }
    }
  }

spec fn Parser.kept_numbers_apart(self, from: Int) -> Bool {
  @at == from or not joins_numbers(@tokens, from)
}

// The marks have grown by just those of the tokens that were read since `from`.
spec fn Parser.has_added(self, before: [Mark], after: [Mark], from: Int) -> Bool {
  rules.marks_agree(@tokens, after, before + rules.typed_marks(@tokens, from, @at))
}

spec fn Parser.count_since(self, fraction: Fraction, from: Int) -> Int {
  fraction.count_before(@tokens, @at) - fraction.count_before(@tokens, from)
}

spec fn Parser.has_read(self, tree: Expr, from: Int) -> Bool {
  @at > from
    and @has_added([], tree_marks(tree), from)
    and every fraction: Fraction { fraction.count_in(tree) >= @count_since(fraction, from) }
}

spec fn Parser.has_extended(self, left: Expr, tree: Expr, from: Int) -> Bool {
  @has_added(tree_marks(left), tree_marks(tree), from) and every fraction: Fraction {
    fraction.count_in(tree) >= fraction.count_in(left) + @count_since(fraction, from)
  }
}

spec fn Parser.has_kept_fractions(self, trees: [Expr], from: Int) -> Bool {
  every fraction: Fraction {
    trees.sum(tree => fraction.count_in(tree)) >= @count_since(fraction, from)
  }
}

fn Parser.next(self) -> read Kind { @tokens[@at].kind }

fn Parser.span(self) -> Span { @tokens[@at].span }

fn Parser.ask(edit self, question: Question) -> Bool { @referee.ask(question, @span()) }

fn Parser.eat(edit self, kind: Kind) -> Bool {
  proved require kind is not :end | :function(_)

  if @next() != kind { return false }
  @at += 1
  true
}

fn Parser.eat_sign(edit self) -> Operator? {
  if @eat(:operator(:add)) { :add } else if @eat(:operator(:subtract)) { :subtract } else { none }
}

fn Parser.close(edit self, closing: Kind) {
  proved require closing is not :end | :function(_)

  if not @eat(closing) { fail Refusal { problem: :misplaced_symbol, span: @span() } }
}

// allow(deep-input): `factor` limits the depth, and a test takes the longest chains to that limit.
fn Parser.sum(edit self) -> Expr {
  claim if succeeds { @has_read(result, old @at) }

  var tree = @term()
  while @eat_sign() is some(operator) {
    decreases @tokens.size - @at
    invariant @has_read(tree, old @at)

    tree = :binary(operator, tree, @term())
  }

  tree
}

fn Parser.term(edit self) -> Expr {
  claim if succeeds { @has_read(result, old @at) }

  var tree = @factor()
  while @continues_term() {
    decreases @tokens.size - @at

    tree = @extend(tree, divisor_takes_calls: true)
  }

  tree
}

fn Parser.continues_term(self) -> Bool {
  @next() is :operator(:multiply | :divide) or @next().starts_value()
}

// Multiplies or divides by whatever comes next in a term. Inside a bare argument, a divisor leaves
// the next function alone, since another convention says whether the argument includes that.
fn Parser.extend(edit self, take left: Expr, divisor_takes_calls: Bool) -> Expr {
  proved require @at > 0

  claim if succeeds { @at > old @at and @has_extended(left, result, old @at) }
  claim if succeeds { @kept_numbers_apart(old @at) }

  if @eat(:operator(:multiply)) { return :binary(:multiply, left, @factor()) }
  if @eat(:operator(:divide)) {
    return :binary(:divide, left, @operand(:divisor, divisor_takes_calls))
  }

  @implied_product(left)
}

// Every multiplication that isn't written is inserted here.
fn Parser.implied_product(edit self, take left: Expr) -> Expr {
  proved require @at > 0

  claim if succeeds { @at > old @at and @has_extended(left, result, old @at) }
  claim if succeeds { @kept_numbers_apart(old @at) }

  previous = @tokens[@at - 1]
  if (previous.kind.is_number() or previous.kind is :superscript(_)) and @next().is_number() {
    fail Refusal { problem: :adjacent_numbers, span: previous.span.through(@span()) }
  }

  :binary(:multiply, left, @factor())
}

// Reads a factor, and the implied product that it starts if the convention reaches that far.
fn Parser.operand(edit self, question: Question, takes_calls: Bool) -> Expr {
  claim if succeeds { @has_read(result, old @at) }

  var tree = @factor()
  if @has_implied_factor(takes_calls) and @ask(question) {
    while @has_implied_factor(takes_calls) {
      decreases @tokens.size - @at

      tree = @implied_product(tree)
    }
  }

  tree
}

fn Parser.has_implied_factor(self, takes_calls: Bool) -> Bool {
  if @next() is :function(_) { takes_calls } else { @next().starts_value() }
}

// A factor is a value with its signs and its exponent, such as -x^2.
fn Parser.factor(edit self) -> Expr {
  claim if succeeds { @has_read(result, old @at) }

  // Every recursion passes through here. An echo does so at most twice for each level of its tree,
  // as in (-(-x)), so the echo of any tree that's accepted is within this limit.
  max_depth 2 * max_height

  if @eat(:operator(:add)) { return @factor() }
  if @eat(:operator(:subtract)) { return :negate(@factor()) }
  if @next() is :function(function) { return @call(function) }

  base = @scale(@atom())
  @raise(base)
}

// Applies the power of ten that comes next, if there is one, as in 2e-3. This and `raise` are
// inline, since every factor passes through them and they seldom have anything to do.
inline fn Parser.scale(edit self, take number: Expr) -> Expr {
  claim if succeeds { @has_extended(number, result, old @at) }
  claim if succeeds { @kept_numbers_apart(old @at) }

  if not @eat(:times_ten_to) { return number }
  :binary(:multiply, number, :binary(:power, :number("10"), @signed_atom()))
}

// Applies the exponent that comes next, if there is one.
inline fn Parser.raise(edit self, take base: Expr) -> Expr {
  proved require @at > 0

  claim if succeeds { @has_extended(base, result, old @at) }
  claim if succeeds { @kept_numbers_apart(old @at) }

  if @eat(:operator(:power)) { return :binary(:power, base, @exponent()) }
  if @has_trailing_number() and @ask(:trailing_number) { return :binary(:power, base, @factor()) }
  base
}

// x2 and (x+1)2 are often what's left of a square after it's been pasted, and x½ of a root.
fn Parser.has_trailing_number(self) -> Bool {
  proved require @at > 0

  previous = @tokens[@at - 1]
  @next().is_number()
    and previous.span.end == @span().start
    and previous.kind is :variable(_) | :constant(_) | :close(_) | :close_bar
}

fn Parser.signed_atom(edit self) -> Expr {
  claim if succeeds { @has_read(result, old @at) }

  if @eat_sign() == :subtract { :negate(@atom()) } else { @atom() }
}

// Brackets say where an exponent ends, as in x^(n-1)y, and so does a function, as in x^2 sin x.
fn Parser.exponent(edit self) -> Expr {
  claim if succeeds { @has_read(result, old @at) }

  match @next() {
    :superscript(_) => @atom()
    :open(_) => @factor()
    else => @operand(:exponent, takes_calls: false)
  }
}

fn Parser.atom(edit self) -> Expr {
  claim if succeeds { @has_read(result, old @at) }

  leaf: Expr = match @next() {
    :open(bracket) => return @enclosed(:close(bracket))
    :open_bar => return :absolute(@enclosed(:close_bar))
    :number(digits) => :number(digits)
    :fraction(top, bottom) => :binary(:divide, :number(top), :number(bottom))
    :superscript(power) => power
    :variable(name) => :variable(name)
    :constant(name) => :constant(name)
    else => fail Refusal { problem: :missing_value, span: @span() }
  }

  @at += 1
  leaf
}

fn Parser.enclosed(edit self, closing: Kind) -> Expr {
  proved require @next() is :open(_) | :open_bar and closing is :close(_) | :close_bar

  claim if succeeds {
    @at > old @at and @has_added([], tree_marks(result) + token_marks(closing), old @at + 1)
  }

  claim if succeeds {
    every fraction: Fraction { fraction.count_in(result) >= @count_since(fraction, old @at) }
  }

  @at += 1
  tree = @sum()
  @close(closing)
  tree
}

fn Parser.enclosed_list(edit self, closing: Kind) -> List<Expr> {
  proved require @next() is :open(_) and closing is :close(_)

  claim if succeeds {
    @at > old @at and @has_added([], result.flat_map(tree => tree_marks(tree)), old @at)
  }

  claim if succeeds { @has_kept_fractions(result, old @at) }

  @at += 1
  var trees: List<Expr> = [@sum()]
  while @eat(:comma) {
    decreases @tokens.size - @at
    invariant @has_added([], trees.flat_map(tree => tree_marks(tree)), old @at)
    invariant @has_kept_fractions(trees, old @at)
    invariant old @at < @at
    invariant every at in old @at + 1..@at { not joins_numbers(@tokens, at) }

    prove @has_added([], trees.flat_map(tree => tree_marks(tree)), old @at)
    spec start = @at
    next = @sum()
    prove rules.typed_marks(@tokens, old @at, @at)
      == rules.typed_marks(@tokens, old @at, start) + rules.typed_marks(@tokens, start, @at)
    trees.push(next)
  }

  @close(closing)
  trees
}

// The power on the name is part of the call, so sin²(x)^0.5 is the root of a square.
fn Parser.call(edit self, function: Function) -> Expr {
  proved require @next() == :function(function)

  claim if succeeds { @has_read(result, old @at) }

  head = @head(function)
  Arguments { trees, can_raise_call } = @arguments()
  tree = head.apply(trees)
  if can_raise_call { @raise(tree) } else { tree }
}

// All of a call that comes before its arguments. `function_span` is the text that stands for the
// function, which is just the name in sin^2, but all of sin^-1, whose function is the inverse.
type Head { name: Text, arity: Arity, function_span: Span, power: Expr? = none }

fn Head.new(function: Function, function_span: Span) -> Head {
  Head { name: function.name, arity: function.arity, function_span }
}

spec fn Head.marks(self) -> [Mark] {
  [Mark.function(@name)] + if @power is some(power) { tree_marks(power) } else { [] }
}

spec fn Head.count(self, fraction: Fraction) -> Int {
  if @power is some(power) { fraction.count_in(power) } else { 0 }
}

fn Head.apply(take self, take arguments: List<Expr>) -> Expr {
  Head { name, arity, function_span, power } = take self
  if not arity.allows(arguments.size) {
    fail Refusal { problem: :wrong_argument_count(name, arity), span: function_span }
  }

  call = Expr.call(name, arguments)
  exponent = power else return call
  :binary(:power, call, exponent)
}

fn Parser.head(edit self, function: Function) -> Head {
  proved require @next() == :function(function)

  claim if succeeds { @at > old @at and not joins_numbers(@tokens, @at) }
  claim if succeeds { result.power is none or rules.raises_function(@tokens) }
  claim if succeeds { @has_added([], result.marks(), old @at) }
  claim if succeeds {
    every fraction: Fraction { result.count(fraction) >= @count_since(fraction, old @at) }
  }

  var head = Head(function, @span())
  @at += 1
  if @eat(:operator(:power)) {
    power = @power_on_name()
    if power is :negate(:number("1")) {
      head = @inverse_head(function, head.function_span)
    } else {
      head.power = power
    }
  }

  // The sign may follow an argument that was left out, as in sin + x, or be meant for the power, as
  // in sin^n-1 x. An inverse has no power, so sin^-1 -x is read as sin -x is.
  if @next() is :operator(:add) or (@next() is :operator(:subtract) and head.power is not none) {
    fail Refusal { problem: :sign_starts_argument, span: @span() }
  }

  head
}

// The power in sin^2x is one value, since what follows it is the argument.
fn Parser.power_on_name(edit self) -> Expr {
  proved require @tokens.get(@at - 2)?.kind is some(:function(_))
    and @tokens[@at - 1].kind is :operator(:power)

  claim if succeeds {
    @has_read(result, old @at) and not joins_numbers(@tokens, @at)
  }

  claim if succeeds { not rules.is_before_run_on_power(@tokens, old @at - 2) }
  claim if succeeds and rules.is_before_stray_sign(@tokens, old @at - 2) {
    @next() is :operator(:add)
      or (@next() is :operator(:subtract) and result is not :negate(:number("1")))
  }

  // In sin^|n|x, the bars were paired without knowing that an argument has to follow them.
  past_sign = if @next() is :operator(:add | :subtract) { @at + 1 } else { @at }
  if @tokens[past_sign].kind is :open_bar {
    fail Refusal { problem: :misplaced_symbol, span: @tokens[past_sign].span }
  }

  power = @signed_atom()

  // People type cos^22x for cos²2x, so the text can't say which digits belong to the power.
  last = @tokens[@at - 1]
  is_argument_bare = @next().starts_value() and @next() is not :open(_)
  if last.has_several_digits() and last.span.end == @span().start and is_argument_bare {
    fail Refusal { problem: :power_touches_argument, span: last.span }
  }

  power
}

// The head that a function makes with the power of -1 that has just been read. Few people mean
// 1/sin x by sin^-1 x, so that's no fallback for a missing inverse.
fn Parser.inverse_head(self, function: Function, name_span: Span) -> Head {
  proved require @at > 0

  span = name_span.through(@tokens[@at - 1].span)
  inverse = function.inverse else fail Refusal { problem: :no_inverse(function.name), span }
  Head(@names.function(inverse) else panic("Names.new checks each inverse"), span)
}

// A power that comes next can only be the call's if the arguments end at their closing bracket.
type Arguments { trees: List<Expr>, can_raise_call: Bool = false }

fn Parser.arguments(edit self) -> Arguments {
  claim if succeeds {
    @has_added([], result.trees.flat_map(tree => tree_marks(tree)), old @at)
  }

  claim if succeeds { @has_kept_fractions(result.trees, old @at) }

  :open(bracket) = @next() else return Arguments { trees: [@bare_argument()] }

  var trees = @enclosed_list(:close(bracket))
  if trees.size == 1 and @next() is :operator(:power) and @ask(:call_power) {
    // A pattern would copy the argument, and do so again at each level of sin(sin(x)^2)^2.
    return Arguments { trees: [@raise(trees.remove(0))] }
  }

  Arguments { trees, can_raise_call: true }
}

fn Parser.bare_argument(edit self) -> Expr {
  claim if succeeds { @has_read(result, old @at) }

  var tree = @factor(), granted = List<Question>()
  while @continues_term() {
    decreases @tokens.size - @at
    invariant @has_read(tree, old @at)

    // A question is asked once for each argument, so that sin 2xy has one warning.
    question = @argument_question()
    if not (granted.has(question) or @ask(question)) { break }

    granted.push_unique(question)
    tree = @extend(tree, divisor_takes_calls: false)
  }

  tree
}

// What has to be allowed for a bare argument to take in the next factor, whatever its signs.
fn Parser.argument_question(self) -> Question {
  value_start: read Token? = @tokens[@at..].first_where(token => token.kind is not :operator(_))
  if value_start?.kind is some(:function(_)) {
    :argument_at_function
  } else if @next() is :operator(_) {
    :argument_at_operator
  } else {
    :argument
  }
}
