// Finds where each setting's value changes, going through a tree's leaves from left to right.
import parallel
import ./fields { TrustedReader, put_number }
import ./fleet { Fleet, absent, each_line }

const most_stretches = 16

// The leaves from `start` until the next run have this value.
pub data Run { start: u32, value: u32 }

// The value of the leaf at a position.
pub spec fn value_at(runs: [Run], position: Int) -> u32 {
  last = runs.last() else return absent
  if last.start <= position { last.value } else { value_at(runs[..runs.size - 1], position) }
}

// For each stretch of leaves and each setting, two numbers for each run that starts there: how far
// it is from the last one in the stretch, or else from leaf -1, and its value plus 1, wrapped.
pub type Runs { stretches: List<List<List<u8>>> }

// `leaves` has the machines, from left to right.
pub fn Runs.of(fleet: Fleet, leaves: [u32]) -> Runs {
  // A stretch has a list for every setting, so there are fewer if the settings are very many.
  work = fleet.machines.sum(machine => machine.bundles.size)
  count = min(1 + work / (8 * fleet.dictionary.size + 8), most_stretches)
  stretches = parallel.filled_by(count, at => {
    stretch_runs(fleet, leaves, leaves.size * at / count, leaves.size * (at + 1) / count)
  })

  Runs { stretches }
}

// Returns no runs if no machine shares a value of the setting.
pub fn Runs.of_setting(self, setting: Size) -> List<Run> {
  var runs = List<Run>()
  runs.reserve(@stretches.sum(stretch => stretch[setting].size) / 2 + 1)
  for stretch in @stretches {
    var input = TrustedReader { rest: stretch[setting] }, start = -1
    while not input.rest.is_empty() {
      start += input.number()
      runs.push(Run { start: u32(start), value: u32(input.number()) -% 1 })
    }
  }

  if runs.first() is some(first) and first.start > 0 {
    runs.insert(0, Run { start: 0, value: absent })
  }

  runs
}

// Compares each leaf with the one before it.
simd fn stretch_runs(fleet: Fleet, leaves: [u32], from: Size, to: Size) -> List<List<u8>> {
  var columns = List.filled(fleet.dictionary.size, List<u8>())
  var last_starts = List.filled(fleet.dictionary.size, -1)
  var before = fleet.empty_set(), after = fleet.empty_set()
  var earlier: [u32] = if from == 0 { [] } else { fleet.machines[leaves[from - 1]].bundles }
  add_lines(fleet, earlier, edit before)

  for position in from..to {
    fleet.prefetch(leaves, position)
    bundles = fleet.machines[leaves[position]].bundles[..]
    add_lines(fleet, bundles, edit after)
    each_line_outside(fleet, bundles, before, line => {
      entry = fleet.lines[line]
      add_run(edit columns[entry.setting], edit last_starts[entry.setting], position, entry.value)
    })

    each_line_outside(fleet, earlier, after, line => {
      setting = fleet.lines[line].setting
      if last_starts[setting] != position {
        add_run(edit columns[setting], edit last_starts[setting], position, absent)
      }
    })

    for number in earlier { before[fleet.bundles[number].word] = 0 }
    swap(edit before, edit after)
    earlier = bundles
  }

  columns
}

inline fn add_lines(fleet: Fleet, bundles: [u32], edit set: [u64]) {
  for number in bundles {
    set[fleet.bundles[number].word] |= fleet.bundles[number].bits
  }
}

inline fn each_line_outside(fleet: Fleet, bundles: [u32], set: [u64], visit: fn(Size)) {
  for number in bundles {
    bundle = fleet.bundles[number]
    each_line(bundle.word, bundle.bits & ~set[bundle.word], visit)
  }
}

inline fn add_run(edit column: List<u8>, edit last_start: Int, start: Size, value: u32) {
  put_number(edit column, start - replace(edit last_start, start))
  put_number(edit column, value +% 1)
}
