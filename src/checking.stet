// Checks that an archive restores a fleet.
//
// The machines are visited in the tree's order, so that only the overrides between one and the next
// have to be applied.
import parallel
import ./archive { Archive, is_node }
import ./family { Node, in_order }
import ./fleet { Entry, Fleet, Machine }
import ./fleet_lines { FleetLines, shared_value, stands_for }
import ./format
import ./held_lines { HeldLines }
import ./meaning { inherited, override_of }
import ./own_values

const job_count = 16

// Whether the archive has just this fleet's machines, and gives each of them its own settings.
pub fn restores_exactly(bytes: [u8], fleet: Fleet) -> Bool {
  claim if result { meaning.restores(bytes, fleet) }

  check(bytes, fleet) catch _ { return false }
  true
}

type Mismatch {}

fn check(bytes: [u8], fleet: Fleet) {
  claim if succeeds { meaning.restores(bytes, fleet) }

  archive = Archive.open(bytes)
  if archive.machine_count() != fleet.machines.size { fail Mismatch {} }
  check_order(archive, fleet.machines)
  lines = FleetLines.of(archive, fleet) else fail Mismatch {}
  leaves = checked_leaves(archive, fleet)

  var order = List.filled_by(leaves.size, machine => u32(machine))
  order.sort_by_int(machine => Int(leaves[machine].node.parent else 0))

  check_in_parts(order, leaves, lines)
}

fn check_in_parts(order: [u32], leaves: [Leaf], lines: FleetLines) {
  proved require are_leaves(leaves, 0, lines.archive, lines.fleet)
  claim if succeeds { are_restored(order, lines) }

  bounds = List.filled_by(job_count + 1, job => order.size * job / job_count)
  _ = parallel.filled_by(
    job_count,
    job => check_machines(order[bounds[job]..bounds[job + 1]], leaves, lines),
  )

  // The parts leave no machine out.
  prove every job in 0..=job_count { are_restored(order[..bounds[job]], lines) }
}

spec fn are_restored(machines: [u32], lines: FleetLines) -> Bool {
  every machine in machines {
    meaning.restores_machine(lines.archive.file(), machine, lines.fleet)
  }
}

// `get` finds a machine by searching, so the names have to be in order.
fn check_order(archive: Archive, machines: [Machine]) {
  require machines.size == archive.machine_count()
  claim if succeeds and every at, machine in machines {
    format.machine_name(archive.file(), at) == machine.name
  } {
    meaning.is_searchable(archive.file())
  }

  for at in 1..machines.size {
    invariant every later in 0..min(at, machines.size) {
      every earlier in 0..later { machines[earlier].name.less(machines[later].name) }
    }

    if not machines[at - 1].name.less(machines[at].name) { fail Mismatch {} }
  }

  for batch, name in archive.first_names {
    if name != machines[batch * archive.batch_size()].name { fail Mismatch {} }
  }
}

// A machine's node, and the settings for which it has an own value in place of a shared one.
data Leaf { node: Node, own_settings: List<u32> }

// Whether this is a machine's leaf in the archive, where its name and own values are the fleet's.
spec fn Leaf.is_of(self, machine: Int, archive: Archive, fleet: Fleet) -> Bool {
  file = archive.file()
  0 <= machine < fleet.machines.size
    and format.machine_name(file, machine) == fleet.machines[machine].name
    and is_node(@node, file, format.leaf(file, machine))
    and in_order(@node.overrides)
    and every setting: u32 {
      @own_settings.has(setting)
          == (format.own_value(file, machine, setting) is not none and is_shared(fleet, setting))
        and every bytes: List<u8> {
          own_values.has_value(fleet.machines[machine].own, setting, bytes)
            == (format.own_value(file, machine, setting) == bytes)
        }
    }
}

// Whether any machines share a value of the setting. If not, it never has a line to take away.
inline fn is_shared(fleet: Fleet, setting: u32) -> Bool {
  fleet.dictionary.get(setting) is some(known) and not known.values.is_empty()
}

spec fn are_leaves(leaves: [Leaf], first: Int, archive: Archive, fleet: Fleet) -> Bool {
  every at, leaf in leaves { leaf.is_of(first + at, archive, fleet) }
}

fn checked_leaves(archive: Archive, fleet: Fleet) -> List<Leaf> {
  spec size = archive.batch_size()
  claim if succeeds {
    result.size == archive.machine_count() and are_leaves(result, 0, archive, fleet)
  }

  batches =
    parallel.filled_by(archive.batch_count(), number => checked_batch(archive, number, fleet))
  prove every number, batch in batches {
    batch.size == min(size, archive.machine_count() - number * size)
      and are_leaves(batch, number * size, archive, fleet)
  }

  var leaves = List<Leaf>()
  leaves.reserve_exact(archive.machine_count())
  for number, batch in take batches {
    invariant leaves.size == min(number * size, archive.machine_count())

    leaves.append(batch)
  }

  leaves
}

fn checked_batch(archive: Archive, number: Size, fleet: Fleet) -> List<Leaf> {
  claim if succeeds {
    result.size
        == min(archive.batch_size(), archive.machine_count() - number * archive.batch_size())
      and are_leaves(result, number * archive.batch_size(), archive, fleet)
  }

  first = number * archive.batch_size()
  var leaves = List<Leaf>()
  for at, leaf in take archive.batch(number) {
    leaves.push(checked_leaf(leaf, first + at, archive, fleet))
  }

  leaves
}

inline fn checked_leaf(
  take leaf: family.Leaf,
  machine: Size,
  archive: Archive,
  fleet: Fleet,
) -> Leaf {
  proved require archive.is_leaf(leaf, machine)
  claim if succeeds { result.is_of(machine, archive, fleet) }

  expected = fleet.machines[machine]
  if leaf.name != expected.name or not own_values.are_listed(leaf.own, expected.own) {
    fail Mismatch {}
  }

  var own_settings = List<u32>()
  for done, value in leaf.own {
    invariant every setting: u32 {
      own_settings.has(setting)
        == (is_shared(fleet, setting)
          and any earlier in leaf.own[..done] { earlier.setting == setting })
    }

    if is_shared(fleet, value.setting) { own_settings.push(value.setting) }
  }

  Leaf { own_settings, node: take leaf.node }
}

fn check_machines(machines: [u32], leaves: [Leaf], lines: FleetLines) {
  proved require are_leaves(leaves, 0, lines.archive, lines.fleet)
  claim if succeeds { are_restored(machines, lines) }

  fleet = lines.fleet
  var walk = Walk.new(lines)
  for at, machine in machines {
    // The walk can always go back to a group on its path, whatever the last leaf changed.
    invariant walk.follows(lines) and are_restored(machines[..at], lines)

    fleet.prefetch(machines, at)
    if machines.get(at + 8) is some(later) { leaves.prefetch(later) }
    if machines.get(at + 4) is some(later) {
      leaves[later].node.overrides.prefetch(0)
      leaves[later].own_settings.prefetch(0)
    }

    if not walk.restores(leaves[machine], machine, lines) { fail Mismatch {} }
  }
}

// A group on the way down from the root, and how many changes it took to reach its settings.
data Step { group: u32, change_count: Size }

// The settings at one place in the tree.
type Walk { held: HeldLines, path: List<Step> = [] }

// Whether undoing changes would lead back to each group on the path, and then to above the root.
spec fn Walk.follows(self, lines: FleetLines) -> Bool {
  identical(@held.fleet, lines.fleet)
    and inherits(@held, 0, none, lines)
    and every at, step in @path {
      step.change_count <= @held.change_count()
        and inherits(@held, step.change_count, step.group, lines)
        and every earlier in 0..at { @path[earlier].change_count <= step.change_count }
    }
}

// Whether the first `count` changes lead to the settings that a group passes down.
spec fn inherits(held: HeldLines, count: Int, group: u32?, lines: FleetLines) -> Bool {
  file = lines.archive.file()
  every setting: u32 {
    if setting < lines.fleet.dictionary.size {
      stands_for(
        held.line_after(count, setting),
        setting,
        shared_value(file, setting, inherited(file, group, setting)),
        lines.fleet,
      )
    }
  }
}

fn Walk.new(lines: FleetLines) -> Walk {
  claim result.follows(lines)

  Walk { held: HeldLines.new(lines.fleet) }
}

fn Walk.restores(edit self, leaf: Leaf, machine: u32, lines: FleetLines) -> Bool {
  proved require @follows(lines), leaf.is_of(machine, lines.archive, lines.fleet)
  claim @follows(lines)
  claim if result {
    meaning.restores_machine(lines.archive.file(), machine, lines.fleet)
  }

  spec file = lines.archive.file()
  @go_to(leaf.node.parent, lines)
  apply(edit @held, leaf.node.overrides, lines)
  prove every setting: u32 {
    if setting < lines.fleet.dictionary.size {
      stands_for(
        @held.line(setting),
        setting,
        shared_value(file, setting, meaning.nearest(file, format.leaf(file, machine), setting)),
        lines.fleet,
      )
    }
  }

  spec shared = @held
  for done, setting in leaf.own_settings {
    invariant every other: u32 {
      if leaf.own_settings[..done].has(other) {
        stands_for(@held.line(other), other, none, lines.fleet)
      } else {
        @held.line(other) == shared.line(other)
      }
    }

    @held.change(setting, lines.own_line(setting))
  }

  spec last = @held
  bundles = lines.fleet.machines[machine].bundles[..]
  is_exact = @held.are_just(bundles)
  prove every setting: u32 {
    if is_exact and setting < lines.fleet.dictionary.size {
      every bytes: List<u8> {
        lines.fleet.shares(bundles, setting, bytes)
          == (lines.fleet.shared_value(last.line(setting)) == bytes)
      }
    }
  }

  is_exact
}

fn Walk.go_to(edit self, target: u32?, lines: FleetLines) {
  proved require @follows(lines)
  claim @follows(lines) and inherits(@held, @held.change_count(), target, lines)

  group = target else {
    @path.clear()
    @held.undo_to(0)
    return
  }

  // A group comes after those above it.
  while @path.last() is some(step) and step.group > group { @path.pop() }

  if @path.last() is some(step) and step.group == group {
    @held.undo_to(step.change_count)
    return
  }

  node = lines.archive.groups[group]
  @go_to(node.parent, lines)
  apply(edit @held, node.overrides, lines)
  prove inherits(@held, @held.change_count(), target, lines)
  @path.push(Step { group, change_count: @held.change_count() })
}

inline fn apply(edit held: HeldLines, overrides: [Entry], lines: FleetLines) {
  proved require identical(held.fleet, lines.fleet), in_order(overrides)
  claim held.keeps(old held, (old held).change_count())
    and has_applied(held, old held, overrides, lines)

  for entry in overrides { held.change(entry.setting, lines.line(entry)) }
}

spec fn has_applied(
  held: HeldLines,
  before: HeldLines,
  overrides: [Entry],
  lines: FleetLines,
) -> Bool {
  every setting: u32 {
    if override_of(overrides, setting) is some(number) {
      stands_for(
        held.line(setting),
        setting,
        shared_value(lines.archive.file(), setting, number),
        lines.fleet,
      )
    } else {
      held.line(setting) == before.line(setting)
    }
  }
}
