// Reads and writes snapshots, in which a `[machine]` line is followed by that machine's
// `name=value` lines. Names and values are taken byte for byte, and empty lines are skipped.
//
// Most of a snapshot's lines are repeats. So each piece of it is first boiled down to its distinct
// lines, which any core can do, and only those are parsed and looked up in the dictionary.
import parallel
import ./fleet { Bundle, Entry, Fleet, Machine, Setting, absent, own }
import ./own_values

// Leaves room in a u32 for the numbers of groups, and of absent values.
const max_numbered = 1 << 30

pub table Problem  | message: Str {
  bad_header       | "expected [MACHINE], with no = in the name and nothing after the ]"
  bad_setting      | "expected NAME=VALUE or [MACHINE]"
  no_machine       | "a setting comes before the first [MACHINE]"
  repeated_machine | "there's already a machine with this name"
  repeated_setting | "this machine already has a setting with this name"
  too_many         | "there are more than 2^30 machines or different settings"
}

pub data Invalid { line_number: Int, problem: Problem }

// Some whole lines of a snapshot. Each of `lines` is a position in `distinct`.
pub type Piece { distinct: List<List<u8>>, lines: List<u32> }

pub fn Piece.of(text: [u8]) -> Piece {
  var distinct = List<List<u8>>(), lines = List<u32>()
  var positions = Map<[u8], u32>()

  // For each distinct line, the one that followed it last time. Trying that first saves most of
  // the hashing, since machines tend to list the same lines in the same order.
  var followers = List<u32>(), previous = 0
  var rest = text
  while not rest.is_empty() {
    end = rest.find_or_end('\n')
    line = rest[..end]
    rest = rest[min(end + 1, rest.size)..]
    if followers.get(previous) is some(guess) and distinct[guess] == line {
      lines.push(guess)
      previous = guess
      continue
    }

    position = positions.get_or_insert(line, u32(distinct.size))
    if position == distinct.size {
      distinct.push(copy line)
      followers.push(position)
    }

    followers[previous] = position
    lines.push(position)
    previous = position
  }

  Piece { distinct, lines }
}

// What a distinct line turned out to be.
type Line = blank | header | setting(Entry) | invalid(Problem)

// A setting as it's being read. Its values are numbered from 0, in the order they first appear.
type Column { values: Map<List<u8>, u32> = Map(), last_machine: Int = -1 }

// Collects the pieces of a snapshot, in order.
pub type Parser {
  columns: Map<List<u8>, Column> = Map(),
  machines: Map<List<u8>, List<Entry>> = Map(),
  value_count: Int = 0,
  line_number: Int = 0,
}

pub fn Parser.new() -> Parser { Parser {} }

pub fn Parser.add(edit self, piece: Piece) {
  var meanings = List<Line>()
  for text in piece.distinct { meanings.push(@parse_line(text)) }

  for position in piece.lines {
    @line_number += 1
    match meanings[position] {
      :blank => {}
      :header => @start_machine(piece.distinct[position])
      :setting(entry) => @add_entry(entry)
      :invalid(problem) => fail @invalid(problem)
    }
  }
}

fn Parser.invalid(self, problem: Problem) -> Invalid {
  Invalid { line_number: @line_number, problem }
}

fn Parser.parse_line(edit self, text: [u8]) -> Line {
  if text.is_empty() { return :blank }

  // A line such as [a]=[b] could be either kind, and a wrong guess would move settings from one
  // machine to another.
  if text[0] == '[' {
    is_header = text.size > 2 and text.ends_with("]") and not text.has('=')
    return if is_header { :header } else { :invalid(:bad_header) }
  }

  (name, some(value)) = text.cut('=') else return :invalid(:bad_setting)
  if name.is_empty() { return :invalid(:bad_setting) }

  setting = @columns.position_or_insert(name, Column {})
  edit values = @columns.value_at(setting).values
  known = values.size
  number = values.get_or_insert(value, u32(known))
  if number == known {
    @value_count += 1
    if @value_count > max_numbered { return :invalid(:too_many) }
  }

  :setting(Entry { setting: u32(setting), value: number })
}

fn Parser.start_machine(edit self, header: [u8]) {
  name = header[1..header.size - 1]
  if @machines.has(name) { fail @invalid(:repeated_machine) }
  if @machines.size == max_numbered { fail @invalid(:too_many) }

  // A machine usually has about as many settings as the one before it.
  var entries = List<Entry>()
  if not @machines.is_empty() { entries.reserve(@machines.value_at(@machines.size - 1).size) }
  @machines[copy name] = entries
}

inline fn Parser.add_entry(edit self, entry: Entry) {
  machine = @machines.size - 1
  if machine < 0 { fail @invalid(:no_machine) }

  earlier = replace(edit @columns.value_at(entry.setting).last_machine, machine)
  if earlier == machine { fail @invalid(:repeated_setting) }
  @machines.value_at(machine).push(entry)
}

// A machine with an entry for each of its lines.
data Listed { name: List<u8>, entries: List<Entry> }

// Sorts the machines, settings and values, and numbers them in that order.
pub fn Parser.finish(take self) -> Fleet {
  (names, setting_numbers) = sort_and_number(@columns.keys())
  var dictionary = names.map(name => Setting { name, values: [] })
  var value_numbers = List<List<u32>>()
  sorted_columns =
    parallel.filled_by(@columns.size, at => sort_and_number(@columns.value_at(at).values.keys()))

  for at, (values, numbers) in take sorted_columns {
    dictionary[setting_numbers[at]].values = values
    value_numbers.push(numbers)
  }

  var machines = List<Listed>()
  for (name, entries) in (take @machines).into_list() { machines.push(Listed { name, entries }) }

  machines.sort_by(machine => machine.name[..])
  machines.parallel_each((_, edit machine) => {
    for edit entry in machine.entries {
      value = value_numbers[entry.setting][entry.value] + 1
      entry = Entry { setting: setting_numbers[entry.setting], value }
    }

    machine.entries.sort_by_int(entry => Int(entry.setting))
  })

  without_own_values(dictionary, machines)
}

// Takes the values that only one machine has out of the dictionary, and gives them to that machine.
fn without_own_values(take all: List<Setting>, listed: [Listed]) -> Fleet {
  counts = count_holders(all, listed)
  var dictionary = List<Setting>(), numbers = List<List<u32>>()
  for at, setting in all {
    var values = List<List<u8>>(), row: List<u32> = [absent]
    for index, value in setting.values {
      is_shared = counts[at][index + 1] > 1
      if is_shared { values.push(value) }
      row.push(if is_shared { u32(values.size) } else { own })
    }

    dictionary.push(Setting { name: setting.name, values })
    numbers.push(row)
  }

  var lines = Map<Entry, Bool>(), bundles = Map<Bundle, Bool>(), machines = List<Machine>()
  for machine in listed {
    var own_list = List<u8>(), words = Map<u32, u64>()
    for entry in machine.entries {
      value = numbers[entry.setting][entry.value]
      if value == own {
        own_values.put(edit own_list, entry.setting, all[entry.setting].values[entry.value - 1])
      }

      if dictionary[entry.setting].values.is_empty() { continue }
      line =
        Bundle.of_line(u32(lines.position_or_insert(Entry { setting: entry.setting, value }, true)))
      words.get_or_insert(line.word, 0) |= line.bits
    }

    numbered =
      words.map((word, bits) => u32(bundles.position_or_insert(Bundle { word, bits }, true)))
    machines.push(Machine { name: machine.name, own: own_list, bundles: numbered })
  }

  holders = counts.map(row => row[..1] + row[1..].filter(count => count > 1))
  Fleet {
    dictionary,
    machines,
    holders,
    lines: lines.keys(),
    bundles: bundles.keys(),
    own_count: numbers.sum(row => row.count(number => number == own)),
  }
}

fn count_holders(dictionary: [Setting], machines: [Listed]) -> List<List<Int>> {
  var counts = dictionary.map(setting => List.filled(setting.values.size + 1, 0))
  for machine in machines {
    for entry in machine.entries { counts[entry.setting][entry.value] += 1 }
  }

  for edit row in counts { row[absent] = machines.size - row.sum() }
  counts
}

// Returns the texts in order, and the position that each one moved to.
fn sort_and_number(texts: [List<u8>]) -> (List<List<u8>>, List<u32>) {
  var order = List.filled_by(texts.size, at => at)
  order.sort_by(at => texts[at][..])

  var positions = List.filled(texts.size, u32(0))
  for position, at in order { positions[at] = u32(position) }
  (order.map(at => copy texts[at]), positions)
}

pub fn write_header(machine: [u8], edit out: List<u8>) {
  out.push('[')
  out.extend(machine)
  out.extend("]\n")
}

pub inline fn write_setting(name: [u8], value: [u8], edit out: List<u8>) {
  out.extend(name)
  out.push('=')
  out.extend(value)
  out.push('\n')
}
