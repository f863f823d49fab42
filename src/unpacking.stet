// Prints every machine in an archive.
//
// Machines share most of their paths. So the settings of a large group are worked out once, as its
// base, and each machine is printed as the nearest base with a few overrides merged in.
import parallel
import ./archive { Archive }
import ./family { Leaf, overlay_into, restore }
import ./fleet { Entry, Setting, absent, own }
import ./own_values { OwnValue }
import ./snapshot

// A group gets a base if this many machines would use it.
const machines_per_base = 32

// A few lines are copied as a piece of this size, which is quicker than copying just their bytes.
const piece_size = 64

// The lines at these positions, whose settings are in order and end with `last_setting`.
data Run { from: u32, to: u32, last_setting: u32 }

// The dictionary's `name=value` lines. They're put in the order that the bases need them, so that a
// base is a few long runs of them.
type Lines {
  text: List<u8> = [],          // with room at the end for a whole piece
  starts: List<Size> = [0],     // where each line starts, and then where the last one ends
  settings: List<u32> = [],     // each line's setting
  positions: List<List<u32?>>,  // by setting and value
}

fn Lines.of(archive: Archive, is_above_base: [Bool]) -> Lines {
  dictionary = archive.dictionary[..]
  var lines = Lines {
    positions: dictionary.map(setting => List<u32?>.filled(setting.values.size, none)),
  }

  // The groups are in preorder, so this puts a group's lines after those that it inherits.
  for group, node in archive.groups {
    if not is_above_base[group] { continue }
    for entry in node.overrides {
      if entry.value != absent { lines.place(entry, dictionary) }
    }
  }

  for at, setting in dictionary {
    for value in 1..=setting.values.size {
      lines.place(Entry { setting: u32(at), value: u32(value) }, dictionary)
    }
  }

  lines.text.grow_by(piece_size, 0)
  lines
}

// Adds an entry's line, if it's new.
inline fn Lines.place(edit self, entry: Entry, dictionary: [Setting]) {
  if @positions[entry.setting][entry.value - 1] is not none { return }

  setting = dictionary[entry.setting]
  snapshot.write_setting(setting.name, setting.values[entry.value - 1], edit @text)
  @starts.push(@text.size)
  @settings.push(entry.setting)
  @positions[entry.setting][entry.value - 1] = u32(@settings.size - 1)
}

inline fn Lines.position(self, entry: Entry) -> u32 {
  @positions[entry.setting][entry.value - 1] else panic("every line has been placed")
}

fn Lines.runs(self, entries: [Entry]) -> List<Run> {
  var runs = List<Run>()
  for entry in entries {
    position = @position(entry)
    if runs.last()?.to != position { runs.push(Run { from: position, to: 0, last_setting: 0 }) }
    edit run = runs[runs.size - 1]
    (run.to, run.last_setting) = (position + 1, entry.setting)
  }

  runs.shrink_to_fit()
  runs
}

// Returns the first position in a run whose setting isn't before this one. Overrides often come
// together, so it's usually the run's first.
inline fn Lines.first_from(self, setting: u32, from: u32, to: u32) -> u32 {
  if @settings[from] >= setting { return from }
  from + u32(@settings[from..to].partition_point(other => other < setting))
}

inline fn Lines.write(self, from: u32, to: u32, edit out: List<u8>) {
  (start, end) = (@starts[from], @starts[to])
  if end - start > piece_size {
    out.extend(@text[start..end])
  } else {
    size = out.size + end - start
    out.extend(@text[start..start + piece_size])
    out.truncate(size)
  }
}

pub type Printer {
  archive: read Archive,
  lines: Lines,
  bases: List<List<Run>?>,  // for each group
}

// Checks all the batches, so that nothing is printed from a damaged archive.
pub fn Printer.of(archive: Archive, least_users: Int = machines_per_base) -> Printer {
  parents = parallel.filled_by(archive.batch_count(), number => archive.batch_parents(number))

  var users = List.filled(archive.groups.size, 0)
  for batch in parents {
    for group in batch { users[group] += 1 }
  }

  // The machines of a group that's too small for a base will use one further up.
  var is_above_base = List.filled(users.size, false)
  for group, node in reverse archive.groups {
    if users[group] >= least_users { is_above_base[group] = true }
    parent = node.parent else continue
    if users[group] < least_users { users[parent] += users[group] }
    if is_above_base[group] { is_above_base[parent] = true }
  }

  lines = Lines.of(archive, is_above_base)
  bases = parallel.filled_by(users.size, group => {
    if users[group] < least_users { return none }
    some(lines.runs(restore(archive.groups, archive.groups[group])))
  })

  Printer { archive, lines, bases }
}

// Returns a batch of machines as a snapshot.
pub fn Printer.batch_text(self, number: Size) -> List<u8> {
  var out = List<u8>(), overrides = List<Entry>(), scratch = List<Entry>()
  leaves = @archive.batch(number)
  @prefetch_paths(leaves)
  for at, leaf in leaves {
    snapshot.write_header(leaf.name, edit out)
    base = @overrides_on_base(leaf, edit overrides, edit scratch)
    @write_merged(base, overrides, leaf.own, edit out)

    // The others are likely to be about as long as the first.
    if at == 0 { out.reserve(min(out.size, 1 << 20) * (leaves.size + 2)) }
  }

  out
}

// Climbs all the paths in step, so that their waits for memory overlap.
fn Printer.prefetch_paths(self, leaves: [Leaf]) {
  var groups = leaves.filter_map(leaf => leaf.node.parent)
  while not groups.is_empty() {
    for group in groups {
      @bases.prefetch(group)
      @archive.groups.prefetch(group)
    }

    groups.retain(group => @bases[group] is none)
    for group in groups {
      for at in 0..32 by 8 { @archive.groups[group].overrides.prefetch(at) }
    }

    groups = groups.filter_map(group => @archive.groups[group].parent)
  }
}

// Returns the nearest base above a leaf, and gathers the overrides between the two.
fn Printer.overrides_on_base(
  self,
  leaf: Leaf,
  edit overrides: List<Entry>,
  edit scratch: List<Entry>,
) -> [Run] {
  from self

  scratch.clear()
  for value in leaf.own { scratch.push(Entry { setting: value.setting, value: own }) }

  overlay_into(leaf.node.overrides, scratch, edit overrides)
  var above = leaf.node.parent
  while above is some(group) {
    if @bases[group] is some(base) { return base }
    overlay_into(@archive.groups[group].overrides, overrides, edit scratch)
    swap(edit overrides, edit scratch)
    above = @archive.groups[group].parent
  }

  []
}

simd fn Printer.write_merged(
  self,
  base: [Run],
  overrides: [Entry],
  own_list: [OwnValue],
  edit out: List<u8>,
) {
  lines = @lines
  for at in 0..base.size by 5 { base.prefetch(at) }

  // The base's lines are written up to position `next`, which is in the first of `rest`.
  var rest = base, next = (base.first()?.from else 0), own_done = 0
  for entry in overrides {
    while rest.first() is some(run) and run.last_setting < entry.setting {
      lines.write(next, run.to, edit out)
      rest = rest[1..]
      next = rest.first()?.from else 0
    }

    if rest.first() is some(run) and lines.settings[next] <= entry.setting {
      end = lines.first_from(entry.setting, next, run.to)
      if next < end { lines.write(next, end, edit out) }
      next = end + u32(Int(lines.settings[end] == entry.setting))
    }

    if entry.value == own {
      name = @archive.dictionary[entry.setting].name[..]
      snapshot.write_setting(name, own_list[own_done].bytes, edit out)
      own_done += 1
    } else if entry.value != absent {
      position = lines.position(entry)
      lines.write(position, position + 1, edit out)
    }
  }

  for at, run in rest {
    lines.write(if at == 0 { next } else { run.from }, run.to, edit out)
  }
}
