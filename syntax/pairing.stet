// Matches brackets, and decides whether each vertical bar opens or closes.

import ./bar_depths { Depths, Run, most_bars }
import ./conventions { Referee }
import ./refusal { Refusal, Span }
import ./tokens { Kind, Token }

// The bars that are directly inside one pair of brackets, which can only pair with each other.
type Group { opening: Size?, runs: List<PlacedRun> = [] }

// `first` is the position of the run's first token.
type PlacedRun { run: Run, first: Size, span: Span, is_before_plus: Bool }

// Replaces every `:bar` with `:open_bar` or `:close_bar`.
pub fn pair(edit tokens: List<Token>, edit referee: Referee) {
  claim referee.has_noted_all(old referee)
  claim only_bars_differ(old tokens, tokens)

  var group = Group { opening: none }, enclosing = List<Group>(), is_after_value = false
  var run_end = 0
  for at in 0..tokens.size {
    invariant only_bars_differ(old tokens, tokens)
    invariant are_bars(old tokens, group.runs)
      and every outer in enclosing { are_bars(old tokens, outer.runs) }
    invariant 0 <= run_end <= tokens.size
    invariant group.is_within(run_end, tokens)
      and every outer in enclosing { outer.is_within(run_end, tokens) }

    token = tokens[at]
    unmatched = Refusal { problem: :unmatched_bracket, span: token.span }
    var value_start = at
    match token.kind {
      :bar => if at >= run_end {
        placed = run_at(tokens, at, is_after_value)
        run_end = at + placed.run.size
        group.runs.push(placed)
      }
      :open(_) => enclosing.push(replace(edit group, Group { opening: at }))
      :close(bracket) => {
        opening = group.opening else fail unmatched
        if tokens[opening].kind != :open(bracket) { fail unmatched }

        pair_bars(edit tokens, group.runs, edit referee)
        group = enclosing.pop() else panic("a group that was opened is inside another")
        value_start = opening
      }
      :comma => pair_bars(edit tokens, replace(edit group.runs, []), edit referee)
      else => {}
    }

    is_after_value = token.kind.ends_value() and not awaits_function_power(tokens[..value_start])
  }

  if group.opening is some(opening) {
    fail Refusal { problem: :unmatched_bracket, span: tokens[opening].span }
  }

  pair_bars(edit tokens, group.runs, edit referee)
}

// No bar can close after the 2 of sin^2 or sin^-2, since the argument is still to come.
fn awaits_function_power(before: [Token]) -> Bool {
  has_sign = before.last()?.kind is some(:operator(:add | :subtract))
  unsigned = if has_sign { before[..before.size - 1] } else { before }
  unsigned.last_items(2) is [name, caret]
    and name.kind is :function(_)
    and caret.kind is :operator(:power)
}

fn run_at(tokens: [Token], first: Size, is_after_value: Bool) -> PlacedRun {
  proved require first < tokens.size and tokens[first].kind is :bar

  size =
    tokens[first..].find_where(token => token.kind is not :bar) else panic("the last token is :end")
  next = tokens[first + size].kind
  can_open = next.starts_value() or next is :operator(:add | :subtract)
  PlacedRun {
    run: Run { size, can_close: is_after_value, can_open },
    first,
    span: tokens[first].span.through(tokens[first + size - 1].span),
    is_before_plus: next is :operator(:add),
  }
}

fn pair_bars(edit tokens: List<Token>, typed_runs: [PlacedRun], edit referee: Referee) {
  proved require are_bars(tokens, typed_runs) and bar_count(typed_runs) <= tokens.size

  // Bars that can be paired are paired.
  claim if can_pair(typed_runs, 0, 0) { succeeds }
  claim never panics
  claim only_bars_differ(old tokens, tokens)

  runs = prefer_sums(typed_runs)
  depths = workable_depths(runs)
  var depth = 0
  for index, placed in runs {
    invariant 0 <= depth <= tokens.size and can_pair(runs, index, depth)
    invariant only_bars_differ(old tokens, tokens)

    proof one_run_on(runs, index, depths[index], depth)
    (fewest, most) = placed.run.closings(depths[index], depth)
      else panic("every depth that's reached was found to be workable")
    closes = if fewest < most and referee.ask(:bars, placed.span) { fewest } else { most }
    for bar in 0..placed.run.size {
      invariant only_bars_differ(old tokens, tokens)

      tokens[placed.first + bar].kind = if bar < closes { :close_bar } else { :open_bar }
    }

    depth += placed.run.size - 2 * closes
  }
}

// Nobody finds |+2| in the middle of |x|+2|y|. So bars between a value and a plus sign all close,
// unless that leaves no way to pair them, as in 2|+3|.
fn prefer_sums(runs: [PlacedRun]) -> List<PlacedRun> {
  proved require bar_count(runs) <= most_bars

  claim if can_pair(runs, 0, 0) { can_pair(result, 0, 0) }
  claim result.size == runs.size and bar_count(result) == bar_count(runs)
  claim every at, placed in result {
    placed.first == runs[at].first and placed.run.size == runs[at].run.size
  }

  var preferred = copy runs
  for edit placed in preferred {
    if placed.run.can_close and placed.is_before_plus { placed.run.can_open = false }
  }

  _ = workable_depths(preferred) catch Refusal(_) { return copy runs }
  preferred
}

// For each run, finds the depths just after it from which all the later bars can be paired.
fn workable_depths(runs: [PlacedRun]) -> List<Depths> {
  proved require bar_count(runs) <= most_bars

  claim if succeeds {
    result.size == runs.size and every after in result { after.high <= bar_count(runs) }
  }

  claim succeeds == can_pair(runs, 0, 0)
  claim if succeeds {
    every at, after in result { are_workable(after, runs, at + 1) }
  }

  var depths = List<Depths>(), workable = Depths { low: 0, high: 0 }
  for at, placed in reverse runs {
    invariant depths.size == runs.size - at and workable.high <= bar_count(runs[at..])

    invariant every back, later in depths { are_workable(later, runs, runs.size - back) }

    proof one_run_back(runs, at, workable)
    depths.push(workable)
    workable = placed.run.depths_before(workable)
      else fail Refusal { problem: :unpaired_bar, span: placed.span }
  }

  if workable.low > 0 {
    fail Refusal { problem: :unpaired_bar, span: runs[runs.size - 1].span }
  }

  depths.reversed()
}

spec fn is_bar(token: Token) -> Bool { token.kind is :bar | :open_bar | :close_bar }

spec fn only_bars_differ(before: [Token], after: [Token]) -> Bool {
  after.size == before.size and every at, token in after {
    token.span == before[at].span
      and (token.kind == before[at].kind or (is_bar(token) and is_bar(before[at])))
  }
}

spec fn are_bars(tokens: [Token], runs: [PlacedRun]) -> Bool {
  every placed in runs {
    every at in placed.first..placed.first + placed.run.size {
      at < tokens.size and is_bar(tokens[at])
    }
  }
}

// This bounds every depth, so that none overflows.
spec fn bar_count(runs: [PlacedRun]) -> Int { runs.sum(placed => placed.run.size) }

spec fn Group.is_within(self, bars_seen: Int, tokens: [Token]) -> Bool {
  bar_count(@runs) <= bars_seen and if @opening is some(at) { at < tokens.size }
}

// There's a way to open and close the runs from `at` on that leaves no bar open.
spec fn can_pair(runs: [PlacedRun], at: Int, depth: Int) -> Bool {
  decreases runs.size - at

  run = runs.get(at)?.run else return depth == 0
  any closes in 0..=run.size {
    run.allows(depth, closes) and can_pair(runs, at + 1, depth + run.size - 2 * closes)
  }
}

// Unlike an Int in a claim, this has no limit.
spec data AnyDepth { count: Int }

spec fn are_workable(depths: Depths, runs: [PlacedRun], at: Int) -> Bool {
  every depth: AnyDepth { depths.has(depth.count) == can_pair(runs, at, depth.count) }
}

proof fn one_run_on(runs: [PlacedRun], at: Size, after: Depths, depth: Size) {
  require at < runs.size, are_workable(after, runs, at + 1)

  claim can_pair(runs, at, depth) == (runs[at].run.closings(after, depth) is not none)

  if runs[at].run.closings(after, depth) is some((closes, _)) {
    prove runs[at].run.allows(depth, closes) and after.has(depth + runs[at].run.size - 2 * closes)
  }
}

proof fn one_run_back(runs: [PlacedRun], at: Size, after: Depths) {
  require at < runs.size,
    are_workable(after, runs, at + 1),
    after.high + runs[at].run.size <= most_bars

  claim if runs[at].run.depths_before(after) is some(before) {
    are_workable(before, runs, at)
  } else {
    not can_pair(runs, 0, 0)
  }

  found = runs[at].run.depths_before(after)
  prove every depth: AnyDepth {
    can_pair(runs, at, depth.count) == (found is some(before) and before.has(depth.count))
  } by {
    if 0 <= depth.count <= most_bars { one_run_on(runs, at, after, depth.count) }
  }

  if found is none { dead_end(runs, at) }
}

proof fn dead_end(runs: [PlacedRun], at: Size) {
  require at <= runs.size, every depth: AnyDepth { not can_pair(runs, at, depth.count) }

  claim not can_pair(runs, 0, 0)

  if at > 0 { dead_end(runs, at - 1) }
}
