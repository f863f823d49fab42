// Checks that an archive restores a fleet.
//
// The machines are visited in the tree's order, so that only the overrides between one and the next
// have to be applied.
import parallel
import ./archive { Archive }
import ./family { Node }
import ./fleet { Entry, Fleet, absent, own }
import ./held_lines { HeldLines }
import ./own_values

const job_count = 16

// Whether the archive has just this fleet's machines, and gives each of them its own settings.
pub fn restores_exactly(bytes: [u8], fleet: Fleet) -> Bool {
  check(bytes, fleet) catch _ { return false }
  true
}

type Mismatch {}

// A machine and its node.
data Leaf { machine: u32, node: Node }

fn check(bytes: [u8], fleet: Fleet) {
  archive = Archive.open(bytes)
  if archive.machine_count() != fleet.machines.size { fail Mismatch {} }
  lines = FleetLines.of(archive, fleet) else fail Mismatch {}

  var leaves = parallel
    .filled_by(archive.batch_count(), number => checked_leaves(archive, number, fleet))
    .flatten()
  leaves.sort_by_int(leaf => Int(leaf.node.parent else 0))
  _ = parallel.map(leaves.chunks(leaves.size / job_count + 1).list(), part => {
    var walk = Walk.new(archive, lines, fleet)
    order = part.map(leaf => leaf.machine)
    for at, leaf in part {
      fleet.prefetch(order, at)
      if part.get(at + 4) is some(later) {
        later.node.overrides.prefetch(0)
        for offset in 0..320 by 64 { fleet.machines[later.machine].own.prefetch(offset) }
      }

      if not walk.restores(leaf, fleet) { fail Mismatch {} }
    }
  })
}

// Returns a batch's leaves, and fails unless their names and own values are the fleet's.
fn checked_leaves(archive: Archive, number: Size, fleet: Fleet) -> List<Leaf> {
  first = number * archive.batch_size()
  var leaves = List<Leaf>()
  for at, leaf in take archive.batch(number) {
    machine = fleet.machines[first + at]
    if leaf.name != machine.name or leaf.own != own_values.copies(machine.own) { fail Mismatch {} }
    leaves.push(Leaf { machine: u32(first + at), node: take leaf.node })
  }

  leaves
}

// The fleet's line for each of the archive's entries. A setting has one for a removal, which is
// `missing`, then one for each of its values, and then one for an own value.
type FleetLines { lines: List<u32>, starts: List<Int>, missing: u32 }

// Returns none unless the archive has the fleet's settings, and only values that the fleet has.
fn FleetLines.of(archive: Archive, fleet: Fleet) -> FleetLines? {
  if archive.dictionary.size != fleet.dictionary.size { return none }

  missing = u32(fleet.lines.size)
  var starts: List<Int> = [0]
  for at, setting in archive.dictionary {
    if setting.name != fleet.dictionary[at].name { return none }
    if setting.values.size != fleet.dictionary[at].values.size { return none }
    starts.push(starts[at] + setting.values.size + 2)
  }

  var by_fleet = FleetLines {
    lines: List.filled(starts[starts.size - 1], missing),
    starts,
    missing,
  }

  for line, entry in fleet.lines {
    if entry.value != absent { by_fleet.lines[by_fleet.position(entry)] = u32(line) }
  }

  var lines = copy by_fleet.lines
  for at, setting in archive.dictionary {
    var number = absent
    for index, value in setting.values {
      // The values are mostly in the same order.
      is_next = fleet.dictionary[at].values.get(number) == value
      number = if is_next { number + 1 } else { try fleet.dictionary[at].number_of(value) }
      lines[by_fleet.starts[at] + 1 + index] = by_fleet.lines[by_fleet.starts[at] + number]
    }
  }

  FleetLines { lines, starts: take by_fleet.starts, missing }
}

inline fn FleetLines.position(self, entry: Entry) -> Int {
  min(@starts[entry.setting] + entry.value, @starts[Int(entry.setting) + 1] - 1)
}

// A group on the way down from the root, and how many changes it took to reach its settings.
data Step { group: u32, change_count: Size }

// The settings at one place in the tree.
type Walk { archive: read Archive, lines: read FleetLines, held: HeldLines, path: List<Step> = [] }

fn Walk.new(archive: Archive, lines: FleetLines, fleet: Fleet) -> Walk {
  Walk { archive, lines, held: HeldLines.new(fleet) }
}

fn Walk.restores(edit self, leaf: Leaf, fleet: Fleet) -> Bool {
  @go_to(leaf.node.parent)
  for entry in leaf.node.overrides { @apply(entry) }
  machine = fleet.machines[leaf.machine]
  for value in own_values.values(machine.own) {
    @apply(Entry { setting: value.setting, value: own })
  }

  @held.are_just(machine.bundles)
}

fn Walk.go_to(edit self, target: u32?) {
  group = target else {
    @path.clear()
    @held.undo_to(0)
    return
  }

  // A group comes after those above it.
  while @path.last() is some(step) and step.group > group { @path.pop() }
  if @path.last() is some(step) and step.group == group {
    @held.undo_to(step.change_count)
    return
  }

  archive = @archive
  @go_to(archive.groups[group].parent)
  for entry in archive.groups[group].overrides { @apply(entry) }
  @path.push(Step { group, change_count: @held.change_count() })
}

inline fn Walk.apply(edit self, entry: Entry) {
  @held.change(entry.setting, @lines.lines[@lines.position(entry)])
}
