// Why sets that are kept in words give the same changes.
part of parsimony

spec fn are_small(runs: [Run]) -> Bool {
  every run in runs { run.value < 64 or run.value == own }
}

proof fn value_is_small(runs: [Run], position: Int) {
  require are_small(runs)
  claim value_at(runs, position) < 64 or value_at(runs, position) == own
}

spec fn bit_of(value: u32) -> u64 {
  if value < 64 { u64(1) <<% value } else { 0 }
}

// Whether a word has just these values.
spec fn is_word(word: u64, values: [u32]) -> Bool {
  (every value in values { value < 64 })
    and every value in 0..64 { has_bit(word, value) == values.has(u32(value)) }
}

spec fn best_bits(shape: Shape, span: Span, runs: [Run]) -> u64 {
  decreases span.to - span.from

  if is_in_one_run(runs, span) or not shape.is_fork(span) {
    return bit_of(value_at(runs, span.from))
  }

  (left, right) =
    (best_bits(shape, shape.left(span), runs), best_bits(shape, shape.right(span), runs))
  if left & right != 0 { left & right } else { left | right }
}

spec fn visit_of(shape: Shape, span: Span, runs: [Run], depth: Int) -> Visit {
  (node, level) = (u32.wrap(span.node), u32.of(depth) else 0)
  if is_in_one_run(runs, span) or not shape.is_fork(span) {
    return Visit {
      node,
      depth: level,
      shared: best_bits(shape, span, runs),
      either: best_bits(shape, span, runs),
    }
  }

  (left, right) =
    (best_bits(shape, shape.left(span), runs), best_bits(shape, shape.right(span), runs))
  Visit { node, depth: level, shared: left & right, either: left | right }
}

spec fn visits_of(shape: Shape, span: Span, runs: [Run], depth: Int) -> [Visit] {
  decreases span.to - span.from

  if is_in_one_run(runs, span) or not shape.is_fork(span) {
    return [visit_of(shape, span, runs, depth)]
  }

  [visit_of(shape, span, runs, depth)]
    + visits_of(shape, shape.left(span), runs, depth + 1)
    + visits_of(shape, shape.right(span), runs, depth + 1)
}

spec fn is_change(visited: Visit, inherited: u64) -> Bool {
  visited.shared != 0 and visited.either & inherited == 0
}

spec fn lowest(word: u64) -> u64 { word & (0 -% word) }

spec fn passed_down(visited: Visit, inherited: u64) -> u64 {
  if is_change(visited, inherited) { lowest(visited.shared) } else { inherited }
}

// What each level passes down, after the pass from the root down has made these visits.
spec fn values_after(visits: [Visit], first: [u64]) -> [u64] {
  claim result.size == first.size

  last = visits.last() else return first
  values = values_after(visits[..visits.size - 1], first)
  if not (0 < last.depth < values.size) { return values }
  values.with_item_at(last.depth, passed_down(last, values[last.depth - 1]))
}

spec fn changes_after(visits: [Visit], first: [u64]) -> [Change] {
  last = visits.last() else return []
  inherited = values_after(visits[..visits.size - 1], first).get(last.depth - 1) else 0
  changes_after(visits[..visits.size - 1], first)
    + if is_change(last, inherited) {
      [Change { node: last.node, value: u32(lowest(last.shared).trailing_zeros()) }]
    } else {
      []
    }
}

proof fn visits_join(earlier: [Visit], later: [Visit], first: [u64]) {
  decreases later.size
  claim values_after(earlier + later, first) == values_after(later, values_after(earlier, first))
  claim changes_after(earlier + later, first)
    == changes_after(earlier, first) + changes_after(later, values_after(earlier, first))

  if not later.is_empty() { visits_join(earlier, later[..later.size - 1], first) }
}

proof fn lowest_is_least(word: u64, values: [u32]) {
  require is_word(word, values)
  claim (word == 0) == values.is_empty()
  claim if fitch.least(values) is some(value) {
    value < 64 and lowest(word) == bit_of(value) and lowest(word).trailing_zeros() == value
  }

  prove word == 0
    or (lowest(word) == u64(1) <<% word.trailing_zeros()
      and lowest(word).trailing_zeros() == word.trailing_zeros()) by bits
}

proof fn bits_are_best(shape: Shape, span: Span, runs: [Run]) {
  require are_small(runs), span.from < span.to
  decreases span.to - span.from
  claim is_word(best_bits(shape, span, runs), fitch.best(shape, span, runs))

  if is_in_one_run(runs, span) or not shape.is_fork(span) {
    value_is_small(runs, span.from)
    if is_in_one_run(runs, span) { one_run_is_leaf(shape, span, runs) }
  } else {
    (left, right) = (shape.left(span), shape.right(span))
    bits_are_best(shape, left, runs)
    bits_are_best(shape, right, runs)
    lowest_is_least(
      best_bits(shape, left, runs) & best_bits(shape, right, runs),
      fitch.common(fitch.best(shape, left, runs), fitch.best(shape, right, runs)),
    )
  }
}

proof fn one_run_is_leaf(shape: Shape, span: Span, runs: [Run]) {
  require is_in_one_run(runs, span), span.from < span.to

  spec value = value_at(runs, span.from)
  claim fitch.best(shape, span, runs) == fitch.leaf_best(value)
  claim every inherited: u32 {
    fitch.changes(shape, span, runs, inherited)
      == fitch.listed(span, fitch.leaf_change(value, inherited))
  }

  prove every position in span.from..span.to { value_at(runs, position) == value }
}

// One visit decides as the sets in its words would.
proof fn visit_decides(
  visited: Visit,
  shared: [u32],
  either: [u32],
  values: [u64],
  inherited: u32,
) {
  require is_word(visited.shared, shared), is_word(visited.either, either), inherited < 64
  require 0 < visited.depth < values.size, values[visited.depth - 1] == bit_of(inherited)

  spec change = if either.has(inherited) { none } else { fitch.least(shared) }
  claim (change else inherited) < 64
  claim values_after([visited], values)
    == values.with_item_at(visited.depth, bit_of(change else inherited))
  claim changes_after([visited], values)
    == if change is some(value) { [Change { node: visited.node, value }] } else { [] }

  lowest_is_least(visited.shared, shared)
  prove (visited.either & bit_of(inherited) != 0) == has_bit(visited.either, inherited) by bits
}

proof fn visits_give_changes(
  shape: Shape,
  span: Span,
  runs: [Run],
  depth: Int,
  values: [u64],
  inherited: u32,
) {
  require are_small(runs), span.from < span.to, inherited < 64
  require 0 < depth < values.size <= u32.max_value(),
    shape.is_within(span, values.size - 1 - depth),
    values[depth - 1] == bit_of(inherited)
  decreases span.to - span.from

  spec visits = visits_of(shape, span, runs, depth)
  claim changes_after(visits, values) == fitch.changes(shape, span, runs, inherited)
  claim every level in 0..depth { values_after(visits, values)[level] == values[level] }

  top = visit_of(shape, span, runs, depth)
  bits_are_best(shape, span, runs)
  if is_in_one_run(runs, span) or not shape.is_fork(span) {
    if is_in_one_run(runs, span) { one_run_is_leaf(shape, span, runs) }
    best = fitch.leaf_best(value_at(runs, span.from))
    visit_decides(top, best, best, values, inherited)
  } else {
    (left, right) = (shape.left(span), shape.right(span))
    (left_best, right_best) = (fitch.best(shape, left, runs), fitch.best(shape, right, runs))
    bits_are_best(shape, left, runs)
    bits_are_best(shape, right, runs)
    visit_decides(
      top,
      fitch.common(left_best, right_best),
      left_best + right_best,
      values,
      inherited,
    )

    value = fitch.change_at(shape, span, runs, inherited) else inherited
    (on_left, on_right) =
      (visits_of(shape, left, runs, depth + 1), visits_of(shape, right, runs, depth + 1))
    prove values_after([top], values) == values.with_item_at(depth, bit_of(value)) and value < 64
    visits_give_changes(shape, left, runs, depth + 1, values_after([top], values), value)
    visits_join([top], on_left, values)
    visits_give_changes(shape, right, runs, depth + 1, values_after([top] + on_left, values), value)
    visits_join([top] + on_left, on_right, values)
    prove visits == [top] + on_left + on_right
  }
}
