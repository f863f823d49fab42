// Checks that an archive restores a fleet.
//
// The machines are visited in the tree's order, so that only the overrides between one and the next
// have to be applied.
import parallel
import ./archive { Archive }
import ./family { Node }
import ./fleet { Entry, Fleet, Machine, absent, own }
import ./own_values

const job_count = 16

// Whether the archive has just this fleet's machines, and gives each of them its own settings.
pub fn restores_exactly(bytes: [u8], fleet: Fleet) -> Bool {
  archive = Archive.open(bytes) catch _ { return false }
  if archive.machine_count() != fleet.machines.size { return false }
  lines = FleetLines.of(archive, fleet) else return false
  leaves = matching_leaves(archive, fleet) catch _ { return false }

  var order = List.filled_by(leaves.size, machine => u32(machine))
  order.sort_by_int(machine => Int(leaves[machine].parent else 0))
  matches = parallel.map(order.chunks(order.size / job_count + 1).list(), machines => {
    var walk = Walk.new(archive.groups, lines, fleet)
    for at, machine in machines {
      fleet.prefetch(machines, at)
      if not walk.restores(leaves[machine], fleet.machines[machine], fleet) { return false }
    }

    true
  })

  not matches.has(false)
}

type Mismatch {}

// Returns the archive's leaves, and fails unless their names and own values are the fleet's. Each
// gets one more override for any own value that could hide a shared one.
fn matching_leaves(archive: Archive, fleet: Fleet) -> List<Node> {
  var nodes = List.filled(fleet.machines.size, Node { parent: none, overrides: [] })
  nodes.parallel_chunks(archive.batch_size(), (first, edit batch) => {
    for at, leaf in take archive.batch(first / archive.batch_size()) {
      machine = fleet.machines[first + at]
      if leaf.name != machine.name or leaf.own != machine.own { fail Mismatch {} }
      batch[at] = take leaf.node
      for value in own_values.values(machine.own) {
        if fleet.dictionary[value.setting].values.is_empty() { continue }
        batch[at].overrides.push(Entry { setting: value.setting, value: own })
      }
    }
  })

  nodes
}

// The fleet's line for each of the archive's entries. A setting has one for a removal, which is
// `missing`, then one for each of its values, and then one for an own value.
type FleetLines { lines: List<u32>, starts: List<Int>, missing: u32 }

// Returns none unless the archive has the fleet's settings, and only values that the fleet has.
fn FleetLines.of(archive: Archive, fleet: Fleet) -> FleetLines? {
  if archive.dictionary.size != fleet.dictionary.size { return none }

  missing = u32(fleet.lines.size)
  var starts: List<Int> = [0]
  for at, setting in archive.dictionary {
    if setting.name != fleet.dictionary[at].name { return none }
    if setting.values.size != fleet.dictionary[at].values.size { return none }
    starts.push(starts[at] + setting.values.size + 2)
  }

  var by_fleet = FleetLines {
    lines: List.filled(starts[starts.size - 1], missing),
    starts,
    missing,
  }

  for line, entry in fleet.lines {
    if entry.value != absent { by_fleet.lines[by_fleet.position(entry)] = u32(line) }
  }

  var lines = copy by_fleet.lines
  for at, setting in archive.dictionary {
    for index, value in setting.values {
      number = try fleet.dictionary[at].number_of(value)
      lines[by_fleet.starts[at] + 1 + index] = by_fleet.lines[by_fleet.starts[at] + number]
    }
  }

  FleetLines { lines, starts: take by_fleet.starts, missing }
}

inline fn FleetLines.position(self, entry: Entry) -> Int {
  min(@starts[entry.setting] + entry.value, @starts[Int(entry.setting) + 1] - 1)
}

// A setting's line before an override replaced it.
data Replaced { setting: u32, line: u32 }

// The settings at one place in the tree.
type Walk {
  groups: [Node],
  lines: read FleetLines,
  current: List<u32>,  // each setting's line
  held: List<u64>,     // the same lines as a set, whose bit for `missing` means nothing
  held_count: Int = 0,
  replaced: List<Replaced> = [],
  path: List<(u32, Size)> = [],  // each group from the root down, and `replaced.size` before it
  is_on_path: List<Bool>,
  pending: List<u32> = [],
}

fn Walk.new(groups: [Node], lines: FleetLines, fleet: Fleet) -> Walk {
  Walk {
    groups,
    lines,
    current: List.filled(fleet.dictionary.size, lines.missing),
    held: fleet.empty_set(),
    is_on_path: List.filled(groups.size, false),
  }
}

simd fn Walk.restores(edit self, leaf: Node, machine: Machine, fleet: Fleet) -> Bool {
  @go_to(leaf.parent)
  inherited = @replaced.size
  @apply(leaf.overrides)

  var lacking = u64(0), count = 0
  for number in machine.bundles {
    bundle = fleet.bundles[number]
    lacking |= bundle.bits & ~@held[bundle.word]
    count += bundle.bits.count_ones()
  }

  is_exact = lacking == 0 and count == @held_count
  @undo_to(inherited)
  is_exact
}

fn Walk.go_to(edit self, group: u32?) {
  var above = group
  while above is some(at) and not @is_on_path[at] {
    @pending.push(at)
    above = @groups[at].parent
  }

  while @path.last() is some((last, before)) and above != last {
    @undo_to(before)
    @is_on_path[last] = false
    @path.pop()
  }

  while @pending.pop() is some(at) {
    @path.push((at, @replaced.size))
    @is_on_path[at] = true
    @apply(@groups[at].overrides)
  }
}

fn Walk.apply(edit self, overrides: [Entry]) {
  for entry in overrides {
    line = @set(entry.setting, @lines.lines[@lines.position(entry)])
    @replaced.push(Replaced { setting: entry.setting, line })
  }
}

fn Walk.undo_to(edit self, size: Size) {
  for at in reverse size..@replaced.size { _ = @set(@replaced[at].setting, @replaced[at].line) }
  @replaced.truncate(size)
}

// Returns the line that the setting had.
inline fn Walk.set(edit self, setting: u32, line: u32) -> u32 {
  earlier = replace(edit @current[setting], line)
  @held[earlier / 64] ^= u64(1) << (earlier % 64)
  @held[line / 64] ^= u64(1) << (line % 64)
  @held_count += Int(earlier == @lines.missing) - Int(line == @lines.missing)
  earlier
}
