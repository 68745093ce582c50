// Groups a statement's segments into a tree, once its sides have been read.

import ./conventions { Referee }
import ./expr { Expr, max_height }
import ./outline { Segment, SegmentKind }
import ./refusal { Problem, Refusal, Span }
import ./statement { Joiner, Link, Relation, Statement }
import ./statement_rules {
  is_grouping_of, is_sound_chain, is_terminated, joins_sound_chains, tree_parts, typed_parts,
}

pub fn group(segments: [Segment], edit referee: Referee) -> Statement fails Refusal {
  proved require is_terminated(segments)

  claim terminates
  claim if succeeds { referee.has_noted_all(old referee) }
  claim if succeeds { is_grouping_of(result, segments) }

  if segments is [only, _] and only.kind is :side(tree) { return :formula(tree) }

  too_deep = Refusal {
    problem: :too_deep,
    span: Span { start: 0, end: segments[segments.size - 1].span.end },
  }

  var grouper = Grouper { segments, at: 0, referee }
  tree = grouper.statement() catch TooDeep(_) { fail too_deep }
  if grouper.next() is not :end { fail grouper.refusal(:misplaced_symbol) }
  if not tree.is_within(max_height) { fail too_deep }

  referee = take grouper.referee
  tree
}

type Grouper { segments: [Segment], at: Size, referee: Referee }
  claim is_terminated(@segments) and @at < @segments.size
  claim every method { identical(@segments, old @segments) and @at >= old @at }
  claim every method { @referee.has_noted_all(old @referee) }

// The tree has just the parts of the segments that were read since `from`.
spec fn Grouper.has_read(self, tree: Statement, from: Int) -> Bool {
  @at > from and tree_parts(tree) == typed_parts(@segments, from, @at) and joins_sound_chains(tree)
}

fn Grouper.next(self) -> read SegmentKind { @segments[@at].kind }

fn Grouper.refusal(self, take problem: Problem) -> Refusal {
  Refusal { problem, span: @segments[@at].span }
}

// Reads all that's directly inside one pair of brackets, or outside them all.
fn Grouper.statement(edit self) -> Statement {
  claim if succeeds { @has_read(result, old @at) }

  var tree = @clause(), tighter: Joiner? = none
  while @next() is :joiner(joiner) {
    decreases @segments.size - @at
    invariant @has_read(tree, old @at)

    @at += 1
    spec start = @at
    var right = @clause()
    while @next() is :joiner(following) and following != joiner {
      decreases @segments.size - @at
      invariant @has_read(right, start)

      // The question is asked once here, so that A and B or C and D has one warning.
      if tighter is none { tighter = @ask_which_is_tighter() }
      if tighter != following { break }

      @at += 1
      right = :joined(following, right, @clause())
    }

    tree = :joined(joiner, tree, right)
  }

  tree
}

fn Grouper.ask_which_is_tighter(edit self) -> Joiner {
  if @referee.ask(:joiners, @segments[@at].span) { :either } else { :both }
}

// A clause is a chain, or a statement in brackets.
fn Grouper.clause(edit self) -> Statement {
  claim if succeeds { @has_read(result, old @at) }

  // This leaves room for more brackets than an echo has, as the grammar of a formula does.
  max_depth 2 * max_height

  if @next() is not :open(_) { return @chain() }

  @at += 1
  tree = @statement()
  if @next() is not :close(_) { fail @refusal(:misplaced_symbol) }
  @at += 1
  tree
}

fn Grouper.chain(edit self) -> Statement {
  claim if succeeds { @has_read(result, old @at) }

  start = @at
  first = @side()
  if @next() is not :relation(_) {
    fail Refusal { problem: :joined_formula, span: @segments[start].span }
  }

  var links = List<Link>(), used = List<Relation>()
  while @next() is :relation(relation) {
    decreases @segments.size - @at
    invariant is_sound_chain(links) and every link in links { used.has(link.relation) }

    if used.any(earlier => clash(earlier, relation)) { fail @refusal(:bad_chain) }

    used.push_unique(relation)
    @at += 1
    links.push(Link { relation, side: @side() })
  }

  :chain(first, links)
}

// Readers don't agree on what 1 < x > 3 or a ≠ b ≠ c says about its two ends.
table clash(earlier: Relation, later: Relation) -> Bool {
  :less or :at_most     | :greater or :at_least => true
  :greater or :at_least | :less or :at_most     => true
  :not_equal            | :not_equal            => true
  _                     | _                     => false
}

fn Grouper.side(edit self) -> Expr {
  :side(tree) = @segments[@at].kind else fail @refusal(:missing_value)
  @at += 1
  tree
}
