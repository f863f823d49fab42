// Prints every machine in an archive.
//
// Machines share most of their paths. So the settings of a large group are worked out once, as its
// base, and each machine is printed as the nearest base with a few overrides merged in.
import parallel
import ./archive { Archive }
import ./family { Leaf, in_order, overlay_into, override_wins }
import ./fleet { Entry, absent, own }
import ./format
import ./lines { Lines, Run, line_of, text_of }
import ./meaning { inherited, override_of }
import ./own_values { OwnValue }
import ./snapshot

part proofs/unpacking

// A group gets a base if this many machines would use it.
const machines_per_base = 32

pub type Printer {
  lines: Lines,
  bases: List<List<Run>?>,  // for each group
}
  claim @bases.size == @lines.archive.groups.size and @lines.has_all(@lines.archive.dictionary.size)
  claim every group, base in @bases {
    if base is some(runs) {
      group <= u32.max_value() and is_base(runs, u32(group), @lines)
    }
  }

pub spec fn Printer.file(self) -> [u8] { @lines.archive.file() }

// Whether the runs have just the settings that a group passes down.
spec fn is_base(runs: [Run], group: u32?, lines: Lines) -> Bool {
  lines.are_runs(runs) and are_inherited(lines.listed(runs), group, lines.archive.file())
}

spec fn are_inherited(entries: [Entry], group: u32?, file: [u8]) -> Bool {
  in_order(entries)
    and (every entry in entries {
      absent < entry.value < own and entry.setting < format.layout(file).settings
    })
    and every setting: u32 {
      (override_of(entries, setting) else absent) == inherited(file, group, setting)
    }
}

// Checks all the batches, so that nothing is printed from a damaged archive.
pub fn Printer.of(archive: Archive, least_users: u32 = machines_per_base) -> Printer {
  claim never panics
  claim if succeeds { identical(result.lines.archive, archive) }

  parents = parallel.filled_by(archive.batch_count(), number => archive.batch_parents(number))
  prove every batch in parents {
    every group in batch { group < archive.groups.size }
  }

  // All that matters of a count is whether it's enough, so it may saturate.
  var users = List.filled(archive.groups.size, u32(0))
  for batch in parents {
    for group in batch { users[group] = users[group].saturating_add(1) }
  }

  // The machines of a group that's too small for a base will use one further up.
  var is_above_base = List.filled(users.size, false)
  for group, node in reverse archive.groups {
    if users[group] >= least_users { is_above_base[group] = true }
    parent = node.parent else continue
    if users[group] < least_users { users[parent] = users[parent].saturating_add(users[group]) }
    if is_above_base[group] { is_above_base[parent] = true }
  }

  lines = place_lines(archive, is_above_base)
  bases = parallel.filled_by(users.size, group => {
    if users[group] < least_users { return none }
    some(lines.runs(group_settings(archive, u32(group))))
  })

  Printer { lines, bases }
}

// Puts the lines in the order that the bases need them, so that a base is a few long runs.
fn place_lines(archive: Archive, is_above_base: [Bool]) -> Lines {
  require is_above_base.size == archive.groups.size
  claim if succeeds {
    identical(result.archive, archive) and result.has_all(archive.dictionary.size)
  }

  // The groups are in preorder, so this puts a group's lines after those that it inherits.
  var lines = Lines.new(archive)
  for group, node in archive.groups {
    if not is_above_base[group] { continue }
    for entry in node.overrides {
      if entry.value != absent { lines.place(entry) }
    }
  }

  for at, setting in archive.dictionary {
    invariant identical(lines.archive, archive) and lines.has_all(at)

    for index in 0..setting.values.size {
      invariant identical(lines.archive, archive) and lines.has_all(at)
      invariant every earlier in 0..index { lines.has(at, earlier + 1) }

      lines.place(Entry { setting: u32(at), value: u32(index + 1) })
    }
  }

  lines
}

// Returns the settings that a group passes down.
fn group_settings(archive: Archive, group: u32) -> List<Entry> {
  claim are_inherited(result, group, archive.file()) and are_overrides(result, archive)

  // Starting at the group keeps the list short until the root's many defaults are reached.
  var entries = List<Entry>(), scratch = List<Entry>(), above: u32? = group
  while above is some(at) {
    decreases if above is some(next) { next + 1 } else { 0 }
    invariant are_overrides(entries, archive) and every entry in entries { entry.value != own }
    invariant every setting: u32 {
      (override_of(entries, setting) else inherited(archive.file(), above, setting))
        == inherited(archive.file(), group, setting)
    }

    above = climb(archive, at, edit entries, edit scratch)
  }

  spec all = entries
  entries.retain(entry => entry.value != absent)
  prove every setting: u32 {
    (override_of(entries, setting) else absent) == (override_of(all, setting) else absent)
  }

  entries
}

spec fn are_overrides(entries: [Entry], archive: Archive) -> Bool {
  in_order(entries) and every entry in entries {
    entry.setting < archive.dictionary.size
      and (entry.value == own or entry.value <= archive.dictionary[entry.setting].values.size)
  }
}

// Adds a group's overrides of the settings that no lower node overrides, and returns its parent.
inline fn climb(
  archive: Archive,
  group: u32,
  edit overrides: List<Entry>,
  edit scratch: List<Entry>,
) -> u32? {
  proved require are_overrides(overrides, archive)
  claim are_overrides(overrides, archive) and if result is some(parent) { parent < group }
  claim every entry in overrides { entry.value != own or (old overrides).has(entry) }
  claim every setting: u32 {
    (override_of(overrides, setting) else inherited(archive.file(), result, setting))
      == (override_of(old overrides, setting) else inherited(archive.file(), group, setting))
  }

  claim every setting: u32 {
    (override_of(overrides, setting) == own) == (override_of(old overrides, setting) == own)
  }

  node = archive.groups[group]
  overlay_into(node.overrides, overrides, edit scratch)
  proof override_wins(scratch, node.overrides, overrides)
  swap(edit overrides, edit scratch)
  node.parent
}

pub fn Printer.batch_count(self) -> Size {
  // The batches have all the machines, and none is empty.
  claim result == Int(format.layout(@file()).machines).ceil_div(@lines.archive.batch_size())

  @lines.archive.batch_count()
}

// Returns a batch of machines as a snapshot.
pub fn Printer.batch_text(self, number: Size) -> List<u8> {
  spec first = number * @lines.archive.batch_size()
  spec end = min(first + @lines.archive.batch_size(), format.layout(@file()).machines)
  require number < @batch_count()
  claim never panics
  claim if succeeds { result == meaning.snapshot_text(@file(), first, end) }

  var out = List<u8>(), overrides = List<Entry>(), scratch = List<Entry>()
  leaves = @lines.archive.batch(number)
  @prefetch_paths(leaves)
  for at, leaf in leaves {
    invariant out == meaning.snapshot_text(@file(), first, first + at)

    @write_machine(leaf, proof_only(first + at), edit overrides, edit scratch, edit out)

    // The others are likely to be about as long as the first.
    if at == 0 { out.reserve(min(out.size, 1 << 20) * (leaves.size + 2)) }
  }

  out
}

// Returns each of these machines as a snapshot of its own. It's quickest if they're in order.
pub fn Printer.machine_texts(self, machines: [u32]) -> List<List<u8>> {
  claim if succeeds {
    result.size == machines.size
      and every at, text in result { text == meaning.machine_text(@file(), machines[at]) }
  }

  archive = @lines.archive
  var texts = List<List<u8>>(), overrides = List<Entry>(), scratch = List<Entry>()
  var leaves = List<Leaf>(), first = 0
  for machine in machines {
    invariant every at, leaf in leaves { archive.is_leaf(leaf, first + at) }

    if not (first <= machine < first + leaves.size) {
      number = Int(machine) / archive.batch_size()
      (leaves, first) = (archive.batch(number), number * archive.batch_size())
    }

    // It's likely to be about as long as the one before.
    var out = List<u8>()
    if texts.last() is some(last) { out.reserve(min(last.size + last.size / 8, 1 << 20)) }
    leaf = leaves[machine - first]
    @write_machine(leaf, proof_only(Int(machine)), edit overrides, edit scratch, edit out)
    texts.push(out)
  }

  texts
}

inline fn Printer.write_machine(
  self,
  leaf: Leaf,
  machine: ProofOnly<Int>,
  edit overrides: List<Entry>,
  edit scratch: List<Entry>,
  edit out: List<u8>,
) {
  proved require @lines.archive.is_leaf(leaf, machine)
  claim out == old out + meaning.machine_text(@file(), machine)

  snapshot.write_header(leaf.name, edit out)
  base = @overrides_on_base(leaf, machine, edit overrides, edit scratch)
  @write_merged(base, overrides, leaf.own, edit out)
  proof merges_to_lines(@file(), machine, leaf.own, @lines.listed(base), overrides, 0)
}

// Climbs all the paths in step, so that their waits for memory overlap.
fn Printer.prefetch_paths(self, leaves: [Leaf]) {
  proved require every leaf in leaves {
    if leaf.node.parent is some(group) { group < @bases.size }
  }

  archive = @lines.archive
  var groups = leaves.filter_map(leaf => leaf.node.parent)
  while not groups.is_empty() {
    invariant every group in groups { group < archive.groups.size }

    for group in groups {
      @bases.prefetch(group)
      archive.groups.prefetch(group)
    }

    groups.retain(group => @bases[group] is none)
    for group in groups {
      for at in 0..32 by 8 { archive.groups[group].overrides.prefetch(at) }
    }

    groups = groups.filter_map(group => archive.groups[group].parent)
  }
}

// Returns the nearest base above a leaf, and gathers the overrides between the two.
fn Printer.overrides_on_base(
  self,
  leaf: Leaf,
  machine: ProofOnly<Int>,
  edit overrides: List<Entry>,
  edit scratch: List<Entry>,
) -> [Run] {
  from self
  proved require @lines.archive.is_leaf(leaf, machine)
  claim are_overrides(overrides, @lines.archive)
  claim @lines.are_runs(result) and has_own(overrides, leaf.own)
  claim give_lines(@file(), machine, leaf.own, @lines.listed(result), overrides, 0)

  scratch.clear()
  for done, value in leaf.own {
    invariant scratch.size == done
    invariant every at in 0..done {
      scratch[at] == Entry { setting: leaf.own[at].setting, value: own }
    }

    scratch.push(Entry { setting: value.setting, value: own })
  }

  prove has_own(scratch, leaf.own)
  overlay_into(leaf.node.overrides, scratch, edit overrides)
  proof override_wins(overrides, leaf.node.overrides, scratch)
  var above = leaf.node.parent, base: [Run] = []
  while above is some(group) {
    // The overrides so far, and then what's inherited from here, give the nearest values.
    invariant base.is_empty() and lead_to(@file(), machine, overrides, above)

    if @bases[group] is some(runs) {
      base = runs
      break
    }

    above = climb(@lines.archive, group, edit overrides, edit scratch)
  }

  proof nearest_gives_lines(@file(), machine, leaf.own, @lines.listed(base), overrides, above)
  base
}

simd fn Printer.write_merged(
  self,
  base: [Run],
  overrides: [Entry],
  own_list: [OwnValue],
  edit out: List<u8>,
) {
  proved require @lines.are_runs(base), in_order(overrides), has_own(overrides, own_list)
  proved require own_values.are_sorted(own_list, @lines.archive.dictionary.size)
  claim out == old out + merged(@file(), own_list, @lines.listed(base), overrides)

  lines = @lines
  for at in 0..base.size by 5 { base.prefetch(at) }

  prove every value in own_list { override_of(overrides, value.setting) == own }
  prove every value in own_list {
    any at in 0..overrides.size { overrides[at].setting == value.setting }
  }

  spec whole = out + merged(@file(), own_list, lines.listed(base), overrides)
  var rest = Rest.of(base, lines), own_done = 0
  for done, entry in overrides {
    invariant rest.fits(lines)
    invariant out + merged(@file(), own_list, rest.entries(lines), overrides[done..]) == whole
    invariant done == overrides.size or rest.can_reach(overrides[done].setting)
    invariant done == overrides.size
      or own_values.is_split(own_list, own_done, overrides[done].setting)

    spec left = rest.entries(lines)
    rest.write_before(entry.setting, lines, edit out)
    proof merge_step(@file(), own_list, left, overrides[done..])
    prove overrides[done..][1..] == overrides[done + 1..]
    write_override(entry, own_list, edit own_done, lines, edit out)
    prove done + 1 == overrides.size or every value in own_list {
      not (entry.setting < value.setting < overrides[done + 1].setting)
    }
  }

  rest.write_all(lines, edit out)
}

// `own_done` is how many of the machine's own values have been written.
inline fn write_override(
  entry: Entry,
  own_list: [OwnValue],
  edit own_done: Int,
  lines: Lines,
  edit out: List<u8>,
) {
  proved require own_values.are_sorted(own_list, lines.archive.dictionary.size)
  proved require own_values.is_split(own_list, own_done, entry.setting)
  proved require (entry.value == own) == (own_values.find(own_list, entry.setting) is not none)
  claim out == old out + override_line(lines.archive.file(), own_list, entry)
  claim own_values.is_split(own_list, own_done, entry.setting + 1)

  if entry.value == own {
    proof own_values.next_is_found(own_list, lines.archive.dictionary.size, own_done, entry.setting)
    name = lines.archive.dictionary[entry.setting].name[..]
    snapshot.write_setting(name, own_list[own_done].bytes, edit out)
    own_done += 1
  } else if entry.value != absent {
    position = lines.position(entry)
    prove lines.between(position, position + 1) == [entry]
    lines.write(position, position + 1, edit out)
  }
}

// The part of a base that hasn't been written. It starts at position `next`, in the first run.
data Rest { runs: [Run], next: u32 }

spec fn Rest.fits(self, lines: Lines) -> Bool {
  lines.are_runs(@runs) and if @runs.first() is some(run) { run.from <= @next <= run.to }
}

// Whether the first run has a line left, or else ends before this setting.
spec fn Rest.can_reach(self, setting: Int) -> Bool {
  if @runs.first() is some(run) { @next < run.to or run.last_setting < setting }
}

spec fn Rest.entries(self, lines: Lines) -> [Entry] {
  run = @runs.first() else return []
  lines.between(@next, run.to) + lines.listed(@runs[1..])
}

inline fn Rest.of(runs: [Run], lines: Lines) -> Rest {
  from runs
  proved require lines.are_runs(runs)
  claim result.runs == runs and result.fits(lines) and result.can_reach(0)
  claim result.entries(lines) == lines.listed(runs)

  prove runs.is_empty() or runs == [runs[0]] + runs[1..]
  Rest { runs, next: runs.first()?.from else 0 }
}

// Writes the lines that come before a setting, and skips its own line if it has one.
inline fn Rest.write_before(edit self, setting: u32, lines: Lines, edit out: List<u8>) {
  spec left = (old self).entries(lines)
  spec count = count_before(left, setting)
  proved require @fits(lines), @can_reach(setting)
  claim out == old out + text_of(lines.archive.file(), left[..count])
  claim @fits(lines)
    and @can_reach(setting + 1)
    and @entries(lines) == without(left[count..], setting)

  spec var written: List<Entry> = []
  while @runs.first() is some(run) and run.last_setting < setting {
    invariant @fits(lines) and @can_reach(setting) and written + @entries(lines) == left
    invariant out == old out + text_of(lines.archive.file(), written)

    lines.write(@next, run.to, edit out)
    spec written += lines.between(@next, run.to)
    self = Rest.of(@runs[1..], lines)
  }

  spec var later = @entries(lines)
  if @runs.first() is some(run) and lines.settings[@next] <= setting {
    end = lines.first_from(setting, @next, run.to)
    if @next < end { lines.write(@next, end, edit out) }
    prove lines.between(@next, run.to) == lines.between(@next, end) + lines.between(end, run.to)
    spec written += lines.between(@next, end)
    spec later = lines.between(end, run.to) + lines.listed(@runs[1..])
    @next = end + u32(Int(lines.settings[end] == setting))
  }

  prove out == old out + text_of(lines.archive.file(), written)
  prove @entries(lines) == without(later, setting)
  prove left == written + later and every entry in written { entry.setting < setting }
  prove later.is_empty() or later[0].setting >= setting
  prove count == written.size
}

inline fn Rest.write_all(take self, lines: Lines, edit out: List<u8>) {
  proved require @fits(lines)
  claim out == old out + text_of(lines.archive.file(), (old self).entries(lines))

  spec whole = out + text_of(lines.archive.file(), @entries(lines))
  var rest = self
  while rest.runs.first() is some(run) {
    invariant rest.fits(lines) and out + text_of(lines.archive.file(), rest.entries(lines)) == whole

    lines.write(rest.next, run.to, edit out)
    rest = Rest.of(rest.runs[1..], lines)
  }
}
