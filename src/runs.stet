// Finds where each setting's value changes, going through a tree's leaves from left to right.
import parallel
import ./fields { TrustedReader, put_number }
import ./fleet { Fleet, absent, each_line }
import ./shape { Span }

const most_stretches = 16

// The leaves from `start` until the next run have this value.
pub data Run { start: u32, value: u32 }

// The value of the leaf at a position.
pub spec fn value_at(runs: [Run], position: Int) -> u32 {
  last = runs.last() else return absent
  if last.start <= position { last.value } else { value_at(runs[..runs.size - 1], position) }
}

// Whether the runs start at the first leaf, and are in order.
pub spec fn are_runs(runs: [Run]) -> Bool {
  (runs.is_empty() or runs[0].start == 0) and are_in_order(runs)
}

spec fn are_in_order(runs: [Run]) -> Bool {
  every later in 0..runs.size {
    every earlier in 0..later { runs[earlier].start < runs[later].start }
  }
}

// Whether no run starts inside a span.
pub spec fn is_in_one_run(runs: [Run], span: Span) -> Bool {
  every run in runs { run.start <= span.from or run.start >= span.to }
}

// Goes through the leaves from left to right. The next one is in the run at position `at`.
pub type Cursor { pub readonly runs: [Run], at: Size }
  claim are_runs(@runs) and @at < @runs.size

pub inline fn Cursor.new(runs: [Run]) -> Cursor {
  proved require are_runs(runs), not runs.is_empty()
  claim result.runs == runs and result.is_at(0)

  Cursor { runs, at: 0 }
}

pub spec fn Cursor.is_at(self, position: Int) -> Bool {
  @runs[@at].start <= position and (@at + 1 == @runs.size or position < @runs[@at + 1].start)
}

// Whether the run goes on to the end of a span.
pub inline fn Cursor.covers(self, span: Span) -> Bool {
  claim if @is_at(span.from) { result == is_in_one_run(@runs, span) }

  @at + 1 >= @runs.size or span.to <= @runs[@at + 1].start
}

// Moves past a span that the run covers, and returns its value.
pub inline fn Cursor.pass(edit self, span: Span) -> u32 {
  proved require @is_at(span.from), @covers(span), span.from < span.to
  claim @runs == old @runs and @is_at(span.to)
  claim every position in span.from..span.to { value_at(@runs, position) == result }

  value = @runs[@at].value
  @at += Int(@at + 1 < @runs.size and span.to == @runs[@at + 1].start)
  value
}

// For each stretch of leaves and each setting, two numbers for each run that starts there: how far
// it is from the last one in the stretch, or else from leaf -1, and its value plus 1, wrapped.
pub type Runs { stretches: List<List<List<u8>>> }

// `leaves` has the machines, from left to right.
pub fn Runs.of(fleet: Fleet, leaves: [u32]) -> Runs {
  // A stretch has a list for every setting, so there are fewer if the settings are very many.
  work = fleet.machines.sum(machine => machine.bundles.size)
  count = min(1 + work / (8 * fleet.dictionary.size + 8), most_stretches)
  stretches = parallel.filled_by(count, at => {
    stretch_runs(fleet, leaves, leaves.size * at / count, leaves.size * (at + 1) / count)
  })

  Runs { stretches }
}

// Returns no runs if no machine shares a value of the setting.
pub fn Runs.of_setting(self, setting: Size) -> List<Run> {
  claim are_runs(result)

  var runs = List<Run>(), least = 0
  runs.reserve(@stretches.sum(stretch => stretch[setting].size) / 2 + 1)
  for stretch in @stretches {
    var input = TrustedReader { rest: stretch[setting] }, start = -1
    while not input.rest.is_empty() {
      invariant are_in_order(runs) and every run in runs { run.start < least }

      start += input.number()
      if start < least { panic("runs are written in order") }
      least = start + 1
      runs.push(Run { start: u32(start), value: u32(input.number()) -% 1 })
    }
  }

  if runs.first() is some(first) and first.start > 0 {
    runs.insert(0, Run { start: 0, value: absent })
  }

  runs
}

// Compares each leaf with the one before it.
simd fn stretch_runs(fleet: Fleet, leaves: [u32], from: Size, to: Size) -> List<List<u8>> {
  var columns = List.filled(fleet.dictionary.size, List<u8>())
  var last_starts = List.filled(fleet.dictionary.size, -1)
  var before = fleet.empty_set(), after = fleet.empty_set()
  var earlier: [u32] = if from == 0 { [] } else { fleet.machines[leaves[from - 1]].bundles }
  add_lines(fleet, earlier, edit before)

  for position in from..to {
    fleet.prefetch(leaves, position)
    bundles = fleet.machines[leaves[position]].bundles[..]
    add_lines(fleet, bundles, edit after)
    each_line_outside(fleet, bundles, before, line => {
      entry = fleet.lines[line]
      add_run(edit columns[entry.setting], edit last_starts[entry.setting], position, entry.value)
    })

    each_line_outside(fleet, earlier, after, line => {
      setting = fleet.lines[line].setting
      if last_starts[setting] != position {
        add_run(edit columns[setting], edit last_starts[setting], position, absent)
      }
    })

    for number in earlier { before[fleet.bundles[number].word] = 0 }
    swap(edit before, edit after)
    earlier = bundles
  }

  columns
}

inline fn add_lines(fleet: Fleet, bundles: [u32], edit set: [u64]) {
  for number in bundles {
    set[fleet.bundles[number].word] |= fleet.bundles[number].bits
  }
}

inline fn each_line_outside(fleet: Fleet, bundles: [u32], set: [u64], visit: fn(Size)) {
  for number in bundles {
    bundle = fleet.bundles[number]
    each_line(bundle.word, bundle.bits & ~set[bundle.word], visit)
  }
}

inline fn add_run(edit column: List<u8>, edit last_start: Int, start: Size, value: u32) {
  put_number(edit column, start - replace(edit last_start, start))
  put_number(edit column, value +% 1)
}
