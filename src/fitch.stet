// Fitch's method, written plainly, and why no placement of a setting has fewer overrides. None of
// this runs.
import ./fleet { absent, own }
import ./runs { Run, value_at }
import ./shape { Shape, Span }

// The setting takes this value at the node, and keeps it below until another change.
pub data Change { node: u32, value: u32 }

// The values with which a subtree needs the fewest changes. An own value takes one override at its
// leaf, whatever the leaf inherits, so such a leaf has no best value.
pub spec fn best(shape: Shape, span: Span, runs: [Run]) -> [u32] {
  decreases span.to - span.from

  if not shape.is_fork(span) { return leaf_best(value_at(runs, span.from)) }
  (left, right) = (best(shape, shape.left(span), runs), best(shape, shape.right(span), runs))
  if common(left, right).is_empty() { left + right } else { common(left, right) }
}

pub spec fn leaf_best(value: u32) -> [u32] {
  if value == own { [] } else { [value] }
}

pub spec fn common(left: [u32], right: [u32]) -> [u32] {
  opaque

  claim every value: u32 { result.has(value) == (left.has(value) and right.has(value)) }
  claim result.is_empty() == every value in left { not right.has(value) }

  left.filter(value => right.has(value))
}

pub spec fn least(values: [u32]) -> u32? {
  claim (result is none) == values.is_empty()
  claim if result is some(first) {
    values.has(first) and every value in values { first <= value }
  }

  last = values.last() else return none
  min(last, least(values[..values.size - 1]) else last)
}

// The value that's set at a node, if any. A group changes the value only if that saves a change.
pub spec fn change_at(shape: Shape, span: Span, runs: [Run], inherited: u32) -> u32? {
  if not shape.is_fork(span) { return leaf_change(value_at(runs, span.from), inherited) }
  (left, right) = (best(shape, shape.left(span), runs), best(shape, shape.right(span), runs))
  if left.has(inherited) or right.has(inherited) { none } else { least(common(left, right)) }
}

pub spec fn leaf_change(value: u32, inherited: u32) -> u32? {
  if value == own or value == inherited { none } else { value }
}

pub spec fn listed(span: Span, change: u32?) -> [Change] {
  value = change else return []
  [Change { node: u32.wrap(span.node), value }]
}

// The changes at a node and below it, in preorder.
pub spec fn changes(shape: Shape, span: Span, runs: [Run], inherited: u32) -> [Change] {
  decreases span.to - span.from

  change = change_at(shape, span, runs, inherited)
  if not shape.is_fork(span) { return listed(span, change) }
  listed(span, change)
    + changes(shape, shape.left(span), runs, change else inherited)
    + changes(shape, shape.right(span), runs, change else inherited)
}

// Whether all the leaves below a node have this value.
pub spec fn is_uniform(span: Span, runs: [Run], value: u32) -> Bool {
  span.from < span.to and every position in span.from..span.to { value_at(runs, position) == value }
}

// Such a node acts like a leaf, so the solvers needn't look below it.
pub proof fn uniform_is_leaf(shape: Shape, span: Span, runs: [Run], value: u32) {
  require is_uniform(span, runs, value)
  decreases span.to - span.from
  claim best(shape, span, runs) == leaf_best(value)
  claim every inherited: u32 {
    changes(shape, span, runs, inherited) == listed(span, leaf_change(value, inherited))
  }

  if shape.is_fork(span) {
    uniform_is_leaf(shape, shape.left(span), runs, value)
    uniform_is_leaf(shape, shape.right(span), runs, value)
  }
}

// A subtree that has only own values needs no changes.
pub proof fn no_best_no_changes(shape: Shape, span: Span, runs: [Run], inherited: u32) {
  require best(shape, span, runs).is_empty()
  decreases span.to - span.from
  claim changes(shape, span, runs, inherited).is_empty()

  if shape.is_fork(span) {
    no_best_no_changes(shape, shape.left(span), runs, inherited)
    no_best_no_changes(shape, shape.right(span), runs, inherited)
  }
}

// The fewest changes below a node, if it inherits one of its best values.
spec fn score(shape: Shape, span: Span, runs: [Run]) -> Int {
  decreases span.to - span.from

  if not shape.is_fork(span) { return 0 }
  (left, right) = (best(shape, shape.left(span), runs), best(shape, shape.right(span), runs))
  score(shape, shape.left(span), runs)
    + score(shape, shape.right(span), runs)
    + Int(not left.is_empty() and not right.is_empty() and common(left, right).is_empty())
}

// Any other value costs one more.
spec fn penalty(values: [u32], inherited: Int) -> Int {
  Int(not values.is_empty() and every value in values { value != inherited })
}

proof fn changes_meet_score(shape: Shape, span: Span, runs: [Run], inherited: u32) {
  decreases span.to - span.from
  claim changes(shape, span, runs, inherited).size
    == score(shape, span, runs) + penalty(best(shape, span, runs), inherited)

  if shape.is_fork(span) {
    value = change_at(shape, span, runs, inherited) else inherited
    changes_meet_score(shape, shape.left(span), runs, value)
    changes_meet_score(shape, shape.right(span), runs, value)
  }
}

// `rival` is any other way to place the setting. It has each node's value, by the node's number.
spec fn rival_value(rival: [Int], span: Span, inherited: Int) -> Int {
  rival.get(span.node) else inherited
}

// A leaf's value, where each own value has a number that no other value has.
spec fn wanted(runs: [Run], position: Int) -> Int {
  if value_at(runs, position) == own { -1 - position } else { value_at(runs, position) }
}

// Whether a rival gives each leaf its value.
pub spec fn is_right(rival: [Int], shape: Shape, span: Span, runs: [Run], inherited: Int) -> Bool {
  decreases span.to - span.from

  value = rival_value(rival, span, inherited)
  if not shape.is_fork(span) { return value == wanted(runs, span.from) }
  is_right(rival, shape, shape.left(span), runs, value)
    and is_right(rival, shape, shape.right(span), runs, value)
}

// A rival needs an override wherever a node's value isn't the one that it inherits.
pub spec fn cost(rival: [Int], shape: Shape, span: Span, inherited: Int) -> Int {
  decreases span.to - span.from

  value = rival_value(rival, span, inherited)
  if not shape.is_fork(span) { return Int(value != inherited) }
  Int(value != inherited)
    + cost(rival, shape, shape.left(span), value)
    + cost(rival, shape, shape.right(span), value)
}

// How many leaves have an own value.
pub spec fn own_count(shape: Shape, span: Span, runs: [Run]) -> Int {
  decreases span.to - span.from

  if not shape.is_fork(span) { return Int(value_at(runs, span.from) == own) }
  own_count(shape, shape.left(span), runs) + own_count(shape, shape.right(span), runs)
}

// Inheriting one leaf's own value saves that leaf's override, but is best for no other leaf.
proof fn rival_is_no_better(rival: [Int], shape: Shape, span: Span, runs: [Run], inherited: Int) {
  require 0 <= span.from < span.to, is_right(rival, shape, span, runs, inherited)
  decreases span.to - span.from
  claim cost(rival, shape, span, inherited) + Int(span.from <= -1 - inherited < span.to)
    >= score(shape, span, runs)
      + penalty(best(shape, span, runs), inherited)
      + own_count(shape, span, runs)

  if shape.is_fork(span) {
    value = rival_value(rival, span, inherited)
    rival_is_no_better(rival, shape, shape.left(span), runs, value)
    rival_is_no_better(rival, shape, shape.right(span), runs, value)
  }
}

// Whether no way to give every leaf its value takes fewer overrides than these and the own values.
pub spec fn is_fewest(count: Int, shape: Shape, runs: [Run]) -> Bool {
  every rival: List<Int> {
    if is_right(rival, shape, shape.root(), runs, absent) {
      count + own_count(shape, shape.root(), runs) <= cost(rival, shape, shape.root(), absent)
    }
  }
}

pub proof fn changes_are_fewest(shape: Shape, runs: [Run]) {
  claim is_fewest(changes(shape, shape.root(), runs, absent).size, shape, runs)

  changes_meet_score(shape, shape.root(), runs, absent)
  prove every rival: List<Int> {
    if is_right(rival, shape, shape.root(), runs, absent) {
      changes(shape, shape.root(), runs, absent).size + own_count(shape, shape.root(), runs)
        <= cost(rival, shape, shape.root(), absent)
    }
  } by {
    rival_is_no_better(rival, shape, shape.root(), runs, absent)
  }
}
