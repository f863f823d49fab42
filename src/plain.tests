// Plain versions of the fast code, for tests to compare it with.
import ./snapshot { Invalid, Problem }

// Each machine's values by name.
pub type Machines = Map<List<u8>, Map<List<u8>, List<u8>>>

pub fn read(text: [u8]) -> Machines {
  var machines: Machines = Map()
  var lines = text.split('\n').list()
  unfinished = lines.remove(lines.size - 1)
  for at, line in lines {
    add_line(edit machines, line) catch problem { fail Invalid { line_number: at + 1, problem } }
  }

  if not unfinished.is_empty() {
    fail Invalid { line_number: lines.size + 1, problem: :cut_short }
  }

  machines
}

// Reads a snapshot as if no machine had settings with these names.
pub fn read_without(text: [u8], names: [Text]) -> Machines {
  var machines = read(text)
  for machine in machines.keys() {
    for name in names { _ = machines[machine].swap_remove(name.bytes) }
  }

  machines
}

fn add_line(edit machines: Machines, line: [u8]) {
  if line.is_empty() { return }
  if line[0] == '[' {
    if line.size <= 2 or not line.ends_with("]") or line.has('=') { fail Problem.bad_header }
    name = copy line[1..line.size - 1]
    if machines.has(name) { fail Problem.repeated_machine }
    machines[name] = Map()
    return
  }

  (name, some(value)) = line.cut('=') else fail Problem.bad_setting
  if name.is_empty() { fail Problem.bad_setting }
  if machines.is_empty() { fail Problem.no_machine }
  edit settings = machines.value_at(machines.size - 1)
  if settings.has(name) { fail Problem.repeated_setting }
  settings[copy name] = copy value
}

pub fn sorted_text(machines: Machines) -> List<u8> {
  var text = List<u8>()
  for machine in machines.keys().sorted() {
    text.extend(concat(["[", machine, "]\n"]))
    for name in machines[machine].keys().sorted() {
      text.extend(concat([name, "=", machines[machine][name], "\n"]))
    }
  }

  text
}

// Returns how many machines have each value of each setting.
pub fn holders(machines: Machines) -> Map<List<u8>, Map<List<u8>, Int>> {
  var counts = Map<List<u8>, Map<List<u8>, Int>>()
  for _, settings in machines {
    for name, value in settings { counts.get_or_insert(name, Map()).increment(value) }
  }

  counts
}

// What `diff` prints, as README.md describes it.
pub fn diff(earlier: Machines, later: Machines) -> List<u8> {
  var text = List<u8>()
  for (word, from, other) in [("removed", earlier, later), ("added", later, earlier)] {
    only = from.keys().filter(machine => not other.has(machine)).sorted()
    if not only.is_empty() { text.extend(concat(["{word} {only.size}\n", headers(only)])) }
  }

  both = earlier.keys().filter(machine => later.has(machine)).sorted()
  var names = both.flat_map(machine => earlier[machine].keys() + later[machine].keys()).sorted()
  names.dedup()

  // The lines of each block's changes, by its machines.
  var blocks = Map<List<List<u8>>, List<u8>>()
  for name in names {
    changes = both.group_by(machine => change_lines(name, earlier[machine], later[machine]))
    for lines, machines in changes {
      if not lines.is_empty() { blocks.get_or_insert(machines, []).extend(lines) }
    }
  }

  var order = blocks.keys()
  order.sort_with((a, b) => a.size > b.size or (a.size == b.size and a < b))
  for machines in order {
    text.extend(concat(["changed {machines.size}\n", blocks[machines], headers(machines)]))
  }

  text
}

fn change_lines(
  name: [u8],
  earlier: Map<List<u8>, List<u8>>,
  later: Map<List<u8>, List<u8>>,
) -> List<u8> {
  var text = List<u8>()
  if earlier.get(name) == later.get(name) { return text }
  if earlier.get(name) is some(value) { text.extend(concat(["- ", name, "=", value, "\n"])) }
  if later.get(name) is some(value) { text.extend(concat(["+ ", name, "=", value, "\n"])) }
  text
}

fn headers(machines: [List<u8>]) -> List<u8> {
  machines.flat_map(machine => concat(["[", machine, "]\n"]))
}
