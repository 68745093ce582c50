// Refuses a joiner that's spelled inside a word between two relations, once the sides have been
// read. In x=2orx=3, the text can't say whether a joiner or a product was meant.

import ./names { Names }
import ./outline { Segment }
import ./readings { Input }
import ./refusal { Refusal, Span }
import ./rules
import ./splits
import ./statement { Joiner }
import ./statement_rules { spells }

pub fn check_middle_sides(segments: [Segment], input: Input) fails Refusal {
  proved require spells(segments, input)

  claim if succeeds { statement_rules.hides_no_joiner(segments, input) }

  for at in 1..segments.size - 1 {
    if segments[at - 1].kind is :relation(_)
        and segments[at].kind is :side(_)
        and segments[at + 1].kind is :relation(_)
        and find_loose_joiner(input, segments[at].span) is some(span) {
      fail Refusal { problem: :joiner_in_word, span }
    }
  }
}

// The first "and" or "or" in a side that isn't part of a declared name, as it is in "floor".
fn find_loose_joiner(input: Input, side: Span) -> Span? {
  proved require side.end <= input.formula.size

  claim if result is none {
    every start in side.start..side.end {
      not statement_rules.has_loose_joiner(input, start, side.end)
    }
  }

  for start in side.start..side.end {
    rest = input.formula.bytes[start..side.end]
    spelled = Joiner.all.first_where(candidate => rest.starts_with(candidate.word)) else continue
    span = Span { start, end: start + spelled.word.size }
    if not is_inside_name(input.formula, input.names, span) { return span }
  }

  none
}

// Says whether some declared name that's typed here takes in all of the span.
fn is_inside_name(text: Str, names: Names, span: Span) -> Bool {
  claim if result { rules.is_held_by_name(text, names, span.start, span.end) }

  for start in reverse max(0, span.end - names.longest_size)..span.start + 1 {
    if text.is_boundary(start)
        and splits.name_ends(text, names, start).any(end => end >= span.end) {
      return true
    }
  }

  false
}
