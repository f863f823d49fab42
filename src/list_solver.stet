// Places a setting that has any number of values, by keeping each set of them as a sorted list.
part of parsimony

// Returns the fewest changes that give each leaf its value, if the root inherits `absent`.
fn fewest_changes(shape: Shape, runs: [Run]) -> List<Change> {
  proved require are_runs(runs)
  claim result == fitch.changes(shape, shape.root(), runs, absent)

  if runs.is_empty() {
    proof fitch.uniform_is_leaf(shape, shape.root(), runs, absent)
    return []
  }

  var solver = Solver { shape, runs: proof_only(runs) }
  var cursor = Cursor.new(runs)
  var changes = List<Change>()
  root = solver.summarize(shape.root(), edit cursor)
  solver.assign(root, absent, edit changes)
  changes
}

// A node's best values are the ones with which its subtree needs the fewest changes. They're
// `values[from..to]` in the Solver, sorted.
data Summary { node: u32, from: Int, to: Int, below: Below, span: ProofOnly<Span> }

type Below =
  | uniform                             // all the leaves have the one best value
  | agreeing(left: u32, right: u32)     // the best values are those that the children share
  | disagreeing(left: u32, right: u32)  // the children share none, so all of theirs are best

type Solver {
  shape: read Shape,
  runs: ProofOnly<List<Run>>,
  summaries: List<Summary> = [],
  values: List<u32> = [],
}

spec fn Solver.is_sound(self) -> Bool {
  every summary in @summaries {
    summary.has_best(@values, @shape, @runs) and summary.has_children(@summaries, @shape, @runs)
  }
}

spec fn Summary.has_best(self, values: [u32], shape: Shape, runs: [Run]) -> Bool {
  0 <= @from <= @to <= values.size and is_set(values[@from..@to], fitch.best(shape, @span, runs))
}

// Whether a list has just these values, in order.
spec fn is_set(list: [u32], values: [u32]) -> Bool {
  opaque
  is_increasing(list) and every value: u32 { list.has(value) == values.has(value) }
}

proof fn first_is_least(list: [u32], values: [u32]) {
  require is_set(list, values), not list.is_empty()
  claim fitch.least(values) == list[0]
}

spec fn is_increasing(list: [u32]) -> Bool {
  every later in 0..list.size {
    every earlier in 0..later { list[earlier] < list[later] }
  }
}

spec fn Summary.has_children(self, summaries: [Summary], shape: Shape, runs: [Run]) -> Bool {
  @node == @span.node and match @below {
    :uniform => fitch.is_uniform(@span, runs, value_at(runs, @span.from))
    :agreeing(left, right) | :disagreeing(left, right) => shape.is_fork(@span)
      and left < summaries.size
      and summaries[left].span == shape.left(@span)
      and right < summaries.size
      and summaries[right].span == shape.right(@span)
      and (@below is :disagreeing(_, _))
        == fitch.common(
          fitch.best(shape, shape.left(@span), runs),
          fitch.best(shape, shape.right(@span), runs),
        ).is_empty()
  }
}

// The pass from the leaves up. Returns the position of the span's summary.
fn Solver.summarize(edit self, span: Span, edit cursor: Cursor) -> u32 {
  proved require @is_sound(), cursor.runs == @runs, cursor.is_at(span.from), span.from < span.to
  claim identical(@shape, old @shape) and @runs == old @runs and @is_sound()
  claim cursor.runs == @runs and cursor.is_at(span.to)
  claim @summaries.size > old @summaries.size
    and every at, summary in old @summaries { @summaries[at].span == summary.span }
  claim result < @summaries.size and @summaries[result].span == span

  if cursor.covers(span) {
    value = cursor.pass(span)
    proof fitch.uniform_is_leaf(@shape, span, @runs, value)
    from = @values.size
    if value != own { @values.push(value) }
    return @add_summary(span, from, :uniform)
  }

  (left_span, right_span) = @shape.children(span)
  left = @summarize(left_span, edit cursor)
  right = @summarize(right_span, edit cursor)

  // The new values are written in place, after all the earlier ones.
  (a, b) = (@summaries[left], @summaries[right])
  from = @values.size
  spec before = self
  spec (left_best, right_best) =
    (fitch.best(@shape, left_span, @runs), fitch.best(@shape, right_span, @runs))
  @values.grow_by(a.to - a.from + b.to - b.from, 0)
  room = @values.size - from
  prove @values[..from][a.from..a.to] == before.values[a.from..a.to]
    and @values[..from][b.from..b.to] == before.values[b.from..b.to]
  prove is_set(before.values[a.from..a.to], left_best)
    and is_set(before.values[b.from..b.to], right_best)
  count =
    best_values(@values[..from][a.from..a.to], @values[..from][b.from..b.to], edit @values[from..])
  spec found = @values[from..][..count]
  prove (count == room) == fitch.common(left_best, right_best).is_empty()
  prove is_set(found, fitch.best(@shape, span, @runs))
  @values.truncate(from + count)
  below: Below = if count < room { :agreeing(left, right) } else { :disagreeing(left, right) }
  @add_summary(span, from, below)
}

inline fn Solver.add_summary(edit self, span: Span, from: Int, below: Below) -> u32 {
  @summaries.push(Summary {
    node: u32(span.node),
    from,
    to: @values.size,
    below,
    span: proof_only(span),
  })

  u32(@summaries.size - 1)
}

// Writes the values that two sorted lists share, or all their values if they share none. Returns
// how many it wrote.
fn best_values(left: [u32], right: [u32], edit out: [u32]) -> Int {
  require out.size == left.size + right.size
  proved require is_increasing(left), is_increasing(right)
  claim 0 <= result <= out.size and is_increasing(out[..result])
  claim (result == out.size) == every value in left { not right.has(value) }
  claim every value: u32 {
    out[..result].has(value)
      == if result == out.size {
        left.has(value) or right.has(value)
      } else {
        left.has(value) and right.has(value)
      }
  }

  var i = 0, j = 0, shared = 0
  while i < left.size and j < right.size {
    invariant 0 <= shared <= i <= left.size and shared <= j <= right.size
    invariant precede(left[..i], right[j..]) and precede(right[..j], left[i..])
    invariant every value: u32 {
      out[..shared].has(value) == (left[..i].has(value) and right[..j].has(value))
    }

    invariant shared > 0 or is_increasing(out[..i + j])
    invariant every value: u32 {
      shared > 0 or out[..i + j].has(value) == (left[..i].has(value) or right[..j].has(value))
    }

    (a, b) = (left[i], right[j])
    if a == b {
      out[shared] = a
      shared += 1
    } else if shared == 0 {
      out[i + j] = min(a, b)
    }

    i += Int(a <= b)
    j += Int(b <= a)
  }

  if shared > 0 { return shared }
  rest = if i < left.size { left[i..] } else { right[j..] }
  spec merged = out[..i + j]
  prove precede(merged, rest) and is_increasing(rest)
  out[i + j..].copy_from(rest)
  prove out == merged + rest
  out.size
}

spec fn precede(first: [u32], second: [u32]) -> Bool {
  every a in first {
    every b in second { a < b }
  }
}

// The pass from the root down. A group changes the value only if that saves a change, and not on a
// tie. That leaves more groups empty, and keeps a value such as a host name out of the defaults.
fn Solver.assign(self, at: u32, inherited: u32, edit changes: List<Change>) {
  proved require @is_sound(), at < @summaries.size
  claim changes == old changes + fitch.changes(@shape, @summaries[at].span, @runs, inherited)

  summary = @summaries[at]
  if summary.from == summary.to {
    proof fitch.no_best_no_changes(@shape, summary.span, @runs, inherited)
    return
  }

  best = @values[summary.from]
  proof first_is_least(@values[summary.from..summary.to], fitch.best(@shape, summary.span, @runs))
  match summary.below {
    :uniform => {
      proof fitch.uniform_is_leaf(@shape, summary.span, @runs, value_at(@runs, summary.span.from))
      if best != inherited { changes.push(Change { node: summary.node, value: best }) }
    }
    :agreeing(left, right) if not @is_best(left, inherited) and not @is_best(right, inherited) => {
      changes.push(Change { node: summary.node, value: best })
      @assign(left, best, edit changes)
      @assign(right, best, edit changes)
    }
    :agreeing(left, right) | :disagreeing(left, right) => {
      @assign(left, inherited, edit changes)
      @assign(right, inherited, edit changes)
    }
  }
}

fn Solver.is_best(self, at: u32, value: u32) -> Bool {
  proved require @is_sound(), at < @summaries.size
  claim result == fitch.best(@shape, @summaries[at].span, @runs).has(value)

  best = @values[@summaries[at].from..@summaries[at].to]
  best.get(best.partition_point(other => other < value)) == value
}
