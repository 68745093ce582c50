// Defines the terms that the claims about statements use. None of this is built.

import ./expr { Expr }
import ./outline { Segment, SegmentKind }
import ./readings { Input }
import ./rules { is_blank, is_held_by_name }
import ./statement { Joiner, Link, Relation, Statement }

// The tree comes from the text, by way of segments that keep the rules below.
pub spec fn is_reading_of(tree: Statement, input: Input) -> Bool {
  opaque

  any segments: List<Segment> { spells(segments, input) and is_grouping_of(tree, segments) }
}

// The segments are the whole text, in order, with only spaces left out.
pub spec fn spells(segments: [Segment], input: Input) -> Bool {
  is_terminated(segments)
    and segments[segments.size - 1].span.end == input.formula.size
    and every at, segment in segments {
      is_blank(input.formula, end_before(segments, at), segment.span.start)
        and is_spelled(segment, input)
    }
}

pub spec fn end_before(segments: [Segment], at: Int) -> Int {
  segments.get(at - 1)?.span.end else 0
}

// There's one `:end`, and it comes last.
pub spec fn is_terminated(segments: [Segment]) -> Bool {
  segments.size > 0
    and every at, segment in segments { (segment.kind is :end) == (at == segments.size - 1) }
}

pub spec fn is_spelled(segment: Segment, input: Input) -> Bool {
  input.formula.slice(segment.span.start, segment.span.end) is some(text)
    and means(text, segment.kind, input)
}

// A side keeps every rule that a formula does, and a declared name is never a joiner.
pub spec fn means(text: Str, kind: SegmentKind, input: Input) -> Bool {
  match kind {
    :unread => true
    :side(tree) => Input { ..input, formula: text }.allows(tree)
    :relation(:equal) => text == "="
    :relation(:not_equal) => text is "!=" | "≠"
    :relation(:less) => text == "<"
    :relation(:at_most) => text is "<=" | "≤"
    :relation(:greater) => text == ">"
    :relation(:at_least) => text is ">=" | "≥"
    :joiner(:both) => text == "and" and input.names.meaning(text) is none
    :joiner(:either) => text == "or" and input.names.meaning(text) is none
    :open(_) => text is "(" | "[" | `{`
    :close(_) => text is ")" | "]" | `}`
    :end => text.is_empty()
  }
}

// Wherever a side between two relations spells a joiner, one declared name holds all of those
// letters.
pub spec fn hides_no_joiner(segments: [Segment], input: Input) -> Bool {
  every at in 1..segments.size - 1 {
    if segments[at - 1].kind is :relation(_)
        and segments[at].kind is :side(_)
        and segments[at + 1].kind is :relation(_) {
      every start in segments[at].span.start..segments[at].span.end {
        not has_loose_joiner(input, start, segments[at].span.end)
      }
    }
  }
}

// A joiner is spelled from `start`, and ends by `limit`, but no name holds it.
pub spec fn has_loose_joiner(input: Input, start: Int, limit: Int) -> Bool {
  any end in start..=limit {
    input.formula.slice(start, end) is some("and" | "or")
      and not is_held_by_name(input.formula, input.names, start, end)
  }
}

// The tree has the segments' sides, relations and joiners, in their order, and no others. It's also
// short enough to recurse over.
pub spec fn is_grouping_of(tree: Statement, segments: [Segment]) -> Bool {
  tree_parts(tree) == typed_parts(segments, 0, segments.size)
    and (tree is :formula(_) or joins_sound_chains(tree))
    and fits(tree, 200)
}

// No tree has an `unread` part, so a side that was never read can't be left out.
pub spec type Part = side(Expr) | relation(Relation) | joiner(Joiner) | unread

pub spec fn tree_parts(tree: Statement) -> [Part] {
  match tree {
    :formula(side) => [:side(side)]
    :chain(first, links) => [Part.side(first)] + link_parts(links)
    :joined(joiner, left, right) => tree_parts(left) + [Part.joiner(joiner)] + tree_parts(right)
  }
}

pub spec fn link_parts(links: [Link]) -> [Part] {
  links.flat_map(link => [Part.relation(link.relation), Part.side(link.side)])
}

pub spec fn typed_parts(segments: [Segment], from: Int, to: Int) -> [Part] {
  if 0 <= from <= to <= segments.size {
    segments[from..to].flat_map(segment => segment_parts(segment.kind))
  } else {
    []
  }
}

spec fn segment_parts(kind: SegmentKind) -> [Part] {
  match kind {
    :unread => [:unread]
    :side(tree) => [:side(tree)]
    :relation(relation) => [:relation(relation)]
    :joiner(joiner) => [:joiner(joiner)]
    :open(_) | :close(_) | :end => []
  }
}

pub spec fn joins_sound_chains(tree: Statement) -> Bool {
  match tree {
    :formula(_) => false
    :chain(_, links) => links.size > 0 and is_sound_chain(links)
    :joined(_, left, right) => joins_sound_chains(left) and joins_sound_chains(right)
  }
}

// The chain doesn't point both ways, or have ≠ twice.
pub spec fn is_sound_chain(links: [Link]) -> Bool {
  every i, one in links {
    every j, other in links {
      not (one.relation is :less | :at_most and other.relation is :greater | :at_least)
        and not (i != j and one.relation is :not_equal and other.relation is :not_equal)
    }
  }
}

// No path from the root to a chain has more than `levels` nodes.
pub spec fn fits(tree: Statement, levels: Int) -> Bool {
  levels > 0
    and if tree is :joined(_, left, right) { fits(left, levels - 1) and fits(right, levels - 1) }
}
