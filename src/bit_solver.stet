// Places a setting whose values are below 64, by keeping each set of them in a word.
part of parsimony

// A node that the pass from the leaves up has visited. A change there could set any of `shared`,
// and only pays if the inherited value isn't one of `either`. `depth` is 1 at the root.
data Visit { node: u32, depth: u32, shared: u64, either: u64 }

fn fits_in_words(runs: [Run]) -> Bool { runs.all(run => run.value < 64 or run.value == own) }

// The same as `fewest_changes`, but quicker.
simd fn fewest_changes_by_bits(shape: Shape, runs: [Run]) -> List<Change> {
  proved require are_runs(runs), are_small(runs)
  claim result == fitch.changes(shape, shape.root(), runs, absent)

  if runs.is_empty() {
    proof fitch.uniform_is_leaf(shape, shape.root(), runs, absent)
    return []
  }

  var visits = List<Visit>(), cursor = Cursor.new(runs)
  visits.reserve(3 * runs.size)
  _ = visit(shape, shape.root(), 1, edit cursor, edit visits)

  // The visits are in preorder, so each inherits from the last one that was a level higher.
  var changes = List.filled(visits.size, Change { node: 0, value: 0 }), count = 0
  var values = List.filled(shape.height + 2, u64(1) << absent)
  spec first_values = values
  proof visits_give_changes(shape, shape.root(), runs, 1, values, absent)
  for done, each_visit in visits {
    invariant values == values_after(visits[..done], first_values)
    invariant changes[..count] == changes_after(visits[..done], first_values)

    inherited = values[each_visit.depth - 1]
    is_change = (each_visit.shared != 0) & (each_visit.either & inherited == 0)
    least = each_visit.shared & (0 -% each_visit.shared)
    values[each_visit.depth] = inherited ^ ((inherited ^ least) & (0 -% u64(Int(is_change))))
    prove values[each_visit.depth] == passed_down(each_visit, inherited)
    changes[count] = Change { node: each_visit.node, value: u32(least.trailing_zeros()) }
    count += Int(is_change)
  }

  copy changes[..count]
}

// The pass from the leaves up. Returns the span's best values.
fn visit(
  shape: Shape,
  span: Span,
  depth: u32,
  edit cursor: Cursor,
  edit visits: List<Visit>,
) -> u64 {
  proved require cursor.is_at(span.from), span.from < span.to
  claim cursor.runs == old cursor.runs and cursor.is_at(span.to)
  claim result == best_bits(shape, span, cursor.runs)
  claim visits == old visits + visits_of(shape, span, cursor.runs, depth)

  if cursor.covers(span) { return visit_run(span, depth, edit cursor, edit visits) }

  at = visits.size
  visits.push(Visit { node: u32(span.node), depth, shared: 0, either: 0 })
  (left_span, right_span) = shape.children(span)
  left = visit(shape, left_span, depth + 1, edit cursor, edit visits)
  right = visit(shape, right_span, depth + 1, edit cursor, edit visits)
  (visits[at].shared, visits[at].either) = (left & right, left | right)
  if left & right != 0 { left & right } else { left | right }
}

inline fn visit_run(span: Span, depth: u32, edit cursor: Cursor, edit visits: List<Visit>) -> u64 {
  value = cursor.pass(span)
  best = if value == own { u64(0) } else { u64(1) << value }
  visits.push(Visit { node: u32(span.node), depth, shared: best, either: best })
  best
}
