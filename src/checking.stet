// Checks that an archive restores a fleet.
//
// The machines are visited in the tree's order, so that only the overrides between one and the next
// have to be applied.
import parallel
import ./archive { Archive }
import ./family { Node }
import ./fleet { Entry, Fleet, absent, own }
import ./fleet_lines { FleetLines }
import ./held_lines { HeldLines }
import ./own_values

const job_count = 16

// Whether the archive has just this fleet's machines, and gives each of them its own settings.
pub fn restores_exactly(bytes: [u8], fleet: Fleet) -> Bool {
  check(bytes, fleet) catch _ { return false }
  true
}

type Mismatch {}

// A machine and its node.
data Leaf { machine: u32, node: Node }

fn check(bytes: [u8], fleet: Fleet) {
  archive = Archive.open(bytes)
  if archive.machine_count() != fleet.machines.size { fail Mismatch {} }
  lines = FleetLines.of(archive, fleet) else fail Mismatch {}

  var leaves = parallel
    .filled_by(archive.batch_count(), number => checked_leaves(archive, number, fleet))
    .flatten()
  leaves.sort_by_int(leaf => Int(leaf.node.parent else 0))
  _ = parallel.map(leaves.chunks(leaves.size / job_count + 1).list(), part => {
    var walk = Walk.new(archive, lines, fleet)
    order = part.map(leaf => leaf.machine)
    for at, leaf in part {
      fleet.prefetch(order, at)
      if part.get(at + 4) is some(later) {
        later.node.overrides.prefetch(0)
        for offset in 0..320 by 64 { fleet.machines[later.machine].own.prefetch(offset) }
      }

      if not walk.restores(leaf, fleet) { fail Mismatch {} }
    }
  })
}

// Returns a batch's leaves, and fails unless their names and own values are the fleet's.
fn checked_leaves(archive: Archive, number: Size, fleet: Fleet) -> List<Leaf> {
  first = number * archive.batch_size()
  var leaves = List<Leaf>()
  for at, leaf in take archive.batch(number) {
    machine = fleet.machines[first + at]
    if leaf.name != machine.name or leaf.own != own_values.copies(machine.own) { fail Mismatch {} }
    leaves.push(Leaf { machine: u32(first + at), node: take leaf.node })
  }

  leaves
}

// A group on the way down from the root, and how many changes it took to reach its settings.
data Step { group: u32, change_count: Size }

// The settings at one place in the tree.
type Walk { archive: read Archive, lines: read FleetLines, held: HeldLines, path: List<Step> = [] }

fn Walk.new(archive: Archive, lines: FleetLines, fleet: Fleet) -> Walk {
  Walk { archive, lines, held: HeldLines.new(fleet) }
}

fn Walk.restores(edit self, leaf: Leaf, fleet: Fleet) -> Bool {
  @go_to(leaf.node.parent)
  for entry in leaf.node.overrides { @apply(entry) }
  machine = fleet.machines[leaf.machine]
  for value in own_values.values(machine.own) {
    @held.change(value.setting, @lines.own_line(value.setting))
  }

  @held.are_just(machine.bundles)
}

fn Walk.go_to(edit self, target: u32?) {
  group = target else {
    @path.clear()
    @held.undo_to(0)
    return
  }

  // A group comes after those above it.
  while @path.last() is some(step) and step.group > group { @path.pop() }
  if @path.last() is some(step) and step.group == group {
    @held.undo_to(step.change_count)
    return
  }

  archive = @archive
  @go_to(archive.groups[group].parent)
  for entry in archive.groups[group].overrides { @apply(entry) }
  @path.push(Step { group, change_count: @held.change_count() })
}

inline fn Walk.apply(edit self, entry: Entry) { @held.change(entry.setting, @lines.line(entry)) }
