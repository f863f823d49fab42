// Prints every machine in an archive.
//
// Machines share most of their paths. So the settings of a large group are worked out once, as its
// base, and each machine is printed as the nearest base with a few overrides merged in.
import parallel
import ./archive { Archive }
import ./family { Leaf, overlay_into, restore }
import ./fleet { Entry, absent, own }
import ./own_values
import ./snapshot

// A group gets a base if this many machines would use it.
const machines_per_base = 64

// Lines are copied in pieces of this size, which is quicker than copying just their own bytes.
const piece_size = 48

// Every `name=value` line in the dictionary. They're numbered in order of their settings.
type Lines {
  text: List<u8>,     // with room at the end for a whole piece
  starts: List<Int>,  // where each line starts, and then where the last one ends
  firsts: List<Int>,  // each setting's first line, and then the number of lines
}

fn Lines.of(archive: Archive) -> Lines {
  var text = List<u8>(), starts: List<Int> = [0], firsts: List<Int> = [0]
  for setting in archive.dictionary {
    for value in setting.values {
      snapshot.write_setting(setting.name, value, edit text)
      starts.push(text.size)
    }

    firsts.push(starts.size - 1)
  }

  text.grow_by(piece_size, 0)
  Lines { text, starts, firsts }
}

inline fn Lines.number(self, entry: Entry) -> u32 { u32(@firsts[entry.setting] + entry.value - 1) }

inline fn Lines.write(self, line: u32, edit out: List<u8>) {
  (start, end) = (@starts[line], @starts[Int(line) + 1])
  if end - start > piece_size {
    out.extend(@text[start..end])
  } else {
    size = out.size + end - start
    out.extend(@text[start..start + piece_size])
    out.truncate(size)
  }
}

pub type Printer {
  archive: read Archive,
  lines: Lines,
  bases: List<List<u32>?>,  // for each group that has a base, the numbers of its lines
}

// Checks all the batches, so that nothing is printed from a damaged archive.
pub fn Printer.of(archive: Archive, least_users: Int = machines_per_base) -> Printer {
  parents = parallel.filled_by(archive.batch_count(), number => {
    archive.batch(number).filter_map(leaf => leaf.node.parent)
  })

  var users = List.filled(archive.groups.size, 0)
  for batch in parents {
    for group in batch { users[group] += 1 }
  }

  // The machines of a group that's too small for a base will use one further up.
  for group, node in reverse archive.groups {
    if users[group] < least_users and node.parent is some(parent) { users[parent] += users[group] }
  }

  lines = Lines.of(archive)
  bases = parallel.filled_by(users.size, group => {
    if users[group] < least_users { return none }
    some(restore(archive.groups, archive.groups[group]).map(entry => lines.number(entry)))
  })

  Printer { archive, lines, bases }
}

// Returns a batch of machines as a snapshot.
pub fn Printer.batch_text(self, number: Size) -> List<u8> {
  var out = List<u8>(), overrides = List<Entry>(), scratch = List<Entry>()
  leaves = @archive.batch(number)
  for at, leaf in leaves {
    snapshot.write_header(leaf.name, edit out)
    base = @overrides_on_base(leaf, edit overrides, edit scratch)
    @write_merged(base, overrides, leaf.own, edit out)

    // The others are likely to be about as long as the first.
    if at == 0 { out.reserve(min(out.size, 1 << 20) * (leaves.size + 2)) }
  }

  out
}

// Returns the nearest base above a leaf, and gathers the overrides between the two.
fn Printer.overrides_on_base(
  self,
  leaf: Leaf,
  edit overrides: List<Entry>,
  edit scratch: List<Entry>,
) -> [u32] {
  from self

  scratch.clear()
  for value in own_values.values(leaf.own) {
    scratch.push(Entry { setting: value.setting, value: own })
  }

  overlay_into(leaf.node.overrides, scratch, edit overrides)
  var above = leaf.node.parent
  while above is some(group) {
    if @bases[group] is some(base) { return base }
    overlay_into(@archive.groups[group].overrides, overrides, edit scratch)
    swap(edit overrides, edit scratch)
    above = @archive.groups[group].parent
  }

  []
}

simd fn Printer.write_merged(
  self,
  base: [u32],
  overrides: [Entry],
  own_list: [u8],
  edit out: List<u8>,
) {
  lines = @lines
  var at = 0, own_left = own_values.values(own_list)
  for entry in overrides {
    first = lines.firsts[entry.setting]
    while at < base.size and base[at] < first {
      lines.write(base[at], edit out)
      at += 1
    }

    if at < base.size and base[at] < lines.firsts[Int(entry.setting) + 1] { at += 1 }
    if entry.value == own {
      value = own_left.next() else panic("the entry stands for a value")
      snapshot.write_setting(@archive.dictionary[entry.setting].name, value.bytes, edit out)
    } else if entry.value != absent {
      lines.write(lines.number(entry), edit out)
    }
  }

  for line in base[at..] { lines.write(line, edit out) }
}
