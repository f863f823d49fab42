// Plain versions of the fast code, for tests to compare it with.
import ./snapshot { Invalid, Problem }

// Each machine's values by name.
pub type Listing = Map<List<u8>, Map<List<u8>, List<u8>>>

pub fn read(text: [u8]) -> Listing {
  var machines: Listing = Map()
  var lines = text.split('\n').list()
  unfinished = lines.remove(lines.size - 1)
  for at, line in lines {
    add_line(edit machines, line) catch problem { fail Invalid { line_number: at + 1, problem } }
  }

  if not unfinished.is_empty() {
    fail Invalid { line_number: lines.size + 1, problem: :cut_short }
  }

  machines
}

fn add_line(edit machines: Listing, line: [u8]) {
  if line.is_empty() { return }
  if line[0] == '[' {
    if line.size <= 2 or not line.ends_with("]") or line.has('=') { fail Problem.bad_header }
    name = copy line[1..line.size - 1]
    if machines.has(name) { fail Problem.repeated_machine }
    machines[name] = Map()
    return
  }

  (name, some(value)) = line.cut('=') else fail Problem.bad_setting
  if name.is_empty() { fail Problem.bad_setting }
  if machines.is_empty() { fail Problem.no_machine }
  edit settings = machines.value_at(machines.size - 1)
  if settings.has(name) { fail Problem.repeated_setting }
  settings[copy name] = copy value
}

pub fn sorted_text(machines: Listing) -> List<u8> {
  var text = List<u8>()
  for machine in machines.keys().sorted() {
    text.extend(concat(["[", machine, "]\n"]))
    for name in machines[machine].keys().sorted() {
      text.extend(concat([name, "=", machines[machine][name], "\n"]))
    }
  }

  text
}

// Returns how many machines have each value of each setting.
pub fn holders(machines: Listing) -> Map<List<u8>, Map<List<u8>, Int>> {
  var counts = Map<List<u8>, Map<List<u8>, Int>>()
  for _, settings in machines {
    for name, value in settings { counts.get_or_insert(name, Map()).increment(value) }
  }

  counts
}
