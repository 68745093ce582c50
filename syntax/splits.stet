// Cuts a word into pieces, each of which is a name or a number. `ends[start]` lists the end of
// every piece that may begin at `start`, so the word's size is `ends.size`. A split is the list of
// its cuts, from 0 to that size.

import ./conventions { Referee }
import ./names { Names }
import ./refusal { Span }
import ./rules { is_name_at }

pub const numeric = ascii_set("0123456789.")

// For each position in a word, lists the ends of the names and numbers that begin there. None ends
// inside a number, or "log100" could be read as the log10 of 0.
pub fn piece_ends(word: Str, names: Names) -> List<List<Int>> {
  claim lists_pieces(result, word, names)

  var ends = List.filled(word.size, List<Int>())
  for start in 0..word.size {
    invariant every from in 0..start { lists_ends(ends[from], word, names, from) }
    invariant every from in start..word.size { ends[from].is_empty() }

    if not can_cut(word, start) { continue }

    ends[start] = if numeric.has(word[start]) {
      [word.skip(start, numeric)]
    } else {
      name_ends(word, names, start)
    }
  }

  ends
}

pub fn name_ends(word: Str, names: Names, start: Size) -> List<Int> {
  proved require word.is_boundary(start)

  claim every end: Int {
    result.has(end) == (names.has_at(word, start, end) and can_cut(word, end))
  }

  sizes = names.prefix_sizes(word[start..])
  prove every end in start..=word.size { sizes.has(end - start) == names.has_at(word, start, end) }
  sizes.map(size => start + size).filter(end => can_cut(word, end))
}

fn can_cut(word: Str, at: Int) -> Bool {
  is_inside_number = 0 < at < word.size and numeric.has(word[at - 1]) and numeric.has(word[at])
  word.is_boundary(at) and not is_inside_number
}

pub spec fn lists_pieces(ends: [List<Int>], word: Str, names: Names) -> Bool {
  ends.size == word.size and every start, listed in ends { lists_ends(listed, word, names, start) }
}

// Every name that starts here is listed, and a number takes in all its digits and nothing else.
spec fn lists_ends(listed: [Int], word: Str, names: Names, start: Int) -> Bool {
  (every end: Int {
    if is_name_at(word, names, start, end) { listed.has(end) }
  })
    and listed.all(end => start < end and word.is_boundary(end))
    and if word.get(start) is some(byte) and numeric.has(byte) {
      every end in listed { end == word.skip(start, numeric) }
    }
}

// Each stretch of overlapping names is a question of its own, so acoshxacosh has two.
pub fn split_word(ends: [List<Int>], word: Span, edit referee: Referee) -> List<Int>? {
  proved require points_forward(ends) and word.end == word.start + ends.size

  claim referee.has_noted_all(old referee)
  claim if result is some(cuts) { splits_up_to(ends, cuts, ends.size) }

  var cuts: List<Int> = [0], at = 0
  while at < ends.size {
    decreases ends.size - at
    invariant 0 <= at <= ends.size and splits_up_to(ends, cuts, at)

    stretch = stretch_at(ends, at)
    span = Span { start: word.start + at, end: word.start + at + stretch.size }
    chosen = try choose_split(stretch, span, edit referee)
    cuts.append(chosen[1..].map(cut => at + cut))
    at += stretch.size
  }

  cuts
}

fn choose_split(ends: [List<Int>], span: Span, edit referee: Referee) -> List<Int>? {
  proved require points_forward(ends)

  from_left = try longest_first(ends)
  from_right = longest_last(ends) else panic("a word that splits does so from either end")
  if from_left != from_right and referee.ask(:overlapping_names, span) {
    from_right
  } else {
    from_left
  }
}

// Takes the longest piece that leaves a rest that can be split too, and so on from left to right.
fn longest_first(ends: [List<Int>]) -> List<Int>? {
  proved require points_forward(ends)

  claim (result is not none) == can_split(ends, 0)
  claim if result is some(cuts) { is_split(ends, cuts) and keeps_pieces_whole(ends, cuts) }

  best = best_ends(ends)
  var cuts: List<Int> = [0], at = 0
  while at < ends.size {
    decreases ends.size - at
    invariant 0 <= at <= ends.size and cuts.first() == 0 and cuts.last() == at
    invariant every i in 1..cuts.size { is_best_piece(ends, cuts[i - 1], cuts[i]) }
    invariant every i in 0..cuts.size {
      every j in i + 1..cuts.size { cuts[i] < cuts[j] }
    }

    at = try best[at]
    cuts.push(at)
  }

  cuts
}

// For each position, finds the end of the longest piece that leaves a rest that can be split.
fn best_ends(ends: [List<Int>]) -> List<Int?> {
  proved require points_forward(ends)

  claim result.size == ends.size
  claim every at in 0..ends.size { is_best_end(ends, at, result[at]) }

  var best = List<Int?>.filled(ends.size, none)
  for start in reverse 0..ends.size {
    invariant every at in start..ends.size { is_best_end(ends, at, best[at]) }

    usable = ends[start].filter(end => end == ends.size or best[end] is not none)
    best[start] = usable.max()
  }

  best
}

// Does the same from right to left.
fn longest_last(ends: [List<Int>]) -> List<Int>? {
  proved require points_forward(ends)

  claim if result is some(cuts) { is_split(ends, cuts) and keeps_pieces_whole(ends, cuts) }

  mirrored_cuts = try longest_first(mirrored(ends))
  last = mirrored_cuts.size - 1
  List.filled_by(last + 1, index => ends.size - mirrored_cuts[last - index])
}

fn mirrored(ends: [List<Int>]) -> List<List<Int>> {
  proved require points_forward(ends)

  claim result.size == ends.size
  claim every from: Int, to: Int {
    is_piece(result, from, to) == is_piece(ends, ends.size - to, ends.size - from)
  }

  size = ends.size
  var mirror = List.filled(size, List<Int>())
  for start, choices in ends {
    invariant every from: Int, to: Int {
      is_piece(mirror, from, to) == (size - to < start and is_piece(ends, size - to, size - from))
    }

    spec before = mirror
    for index, end in choices {
      invariant every from: Int, to: Int {
        is_piece(mirror, from, to)
          == (is_piece(before, from, to)
            or (size - to == start and choices[..index].has(size - from)))
      }

      mirror[size - end].push(size - start)
    }
  }

  mirror
}

// A stretch ends at the first position that no piece crosses, so it can be split by itself. This
// returns the pieces of the one that begins at `start`, as if it were a word.
fn stretch_at(ends: [List<Int>], start: Size) -> List<List<Int>> {
  proved require points_forward(ends) and start < ends.size

  claim points_forward(result) and is_stretch(result, ends, start)

  var stretch = List<List<Int>>(), size = 1
  while stretch.size < size {
    decreases ends.size - stretch.size
    invariant every at, choices in stretch { choices.all(end => at < end <= size) }
    invariant every at, choices in stretch {
      every end: Int { choices.has(end) == is_piece(ends, start + at, start + end) }
    }

    choices = ends[start + stretch.size].map(end => end - start)
    size = max(size, choices.max() else size)
    stretch.push(choices)
  }

  stretch
}

spec fn is_stretch(stretch: [List<Int>], ends: [List<Int>], start: Int) -> Bool {
  1 <= stretch.size <= ends.size - start and every from in start..start + stretch.size {
    every to: Int {
      is_piece(ends, from, to) == is_piece(stretch, from - start, to - start)
    }
  }
}

// The cuts split the word as far as `end`, which no piece crosses, and keep its pieces whole.
spec fn splits_up_to(ends: [List<Int>], cuts: [Int], end: Int) -> Bool {
  cuts.first() == 0
    and cuts.last() == end
    and (every cut in cuts { 0 <= cut <= end })
    and (every i in 0..cuts.size - 1 { cuts[i] < end })
    and (every i in 1..cuts.size { is_piece(ends, cuts[i - 1], cuts[i]) })
    and keeps_pieces_whole(ends, cuts)
    and every from in 0..end {
      every to: Int {
        if is_piece(ends, from, to) { to <= end }
      }
    }
}

spec fn points_forward(ends: [List<Int>]) -> Bool {
  every start, choices in ends { choices.all(end => start < end <= ends.size) }
}

spec fn is_piece(ends: [List<Int>], start: Int, end: Int) -> Bool {
  0 <= start < end <= ends.size and ends[start].has(end)
}

spec fn can_split(ends: [List<Int>], from: Int) -> Bool {
  decreases ends.size - from

  if not (0 <= from < ends.size) { return from == ends.size }
  any end in from + 1..=ends.size { ends[from].has(end) and can_split(ends, end) }
}

spec fn is_best_piece(ends: [List<Int>], start: Int, end: Int) -> Bool {
  is_piece(ends, start, end)
    and can_split(ends, end)
    and every other in ends[start] { other <= end or not can_split(ends, other) }
}

spec fn is_best_end(ends: [List<Int>], start: Int, best: Int?) -> Bool {
  if best is some(end) {
    can_split(ends, start) and is_best_piece(ends, start, end)
  } else {
    not can_split(ends, start)
  }
}

spec fn is_split(ends: [List<Int>], cuts: [Int]) -> Bool {
  cuts.first() == 0
    and cuts.last() == ends.size
    and every i in 1..cuts.size { is_piece(ends, cuts[i - 1], cuts[i]) }
}

// No two or more pieces in a row could have been one piece.
spec fn keeps_pieces_whole(ends: [List<Int>], cuts: [Int]) -> Bool {
  every i in 0..cuts.size {
    every j in i + 2..cuts.size { not is_piece(ends, cuts[i], cuts[j]) }
  }
}
