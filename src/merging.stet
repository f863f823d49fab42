// Puts what the scanners read together as a fleet, whose settings, values and machines are sorted.
//
// Most loose lines are a machine's own. Their hashes rule most of those out, and only the others
// are compared.
import parallel
import ./fleet { Bundle, Entry, Fleet, Machine, Setting, absent, each_line, own }
import ./known_lines { Hasher, slack }
import ./own_values { Value }
import ./scanner { Piece, Tables }
import ./snapshot { Invalid, max_numbered }

pub data Scanned {
  pieces: List<Piece>,       // in the snapshot's order, at least as far as its first problem
  tables: List<Tables>,      // for each scanner
  numbered: List<List<u8>>,  // the lines that the scanners numbered
  hasher: Hasher,
}

pub fn merge(take scanned: Scanned) -> Fleet {
  Scanned { pieces: listed, tables, numbered, hasher } = take scanned
  var pieces = listed
  (ranks, may_repeat) = parallel.both_complete(
    () => rank_machines(pieces),
    () => find_repeats(pieces, numbered, hasher),
  )

  for edit piece in pieces { piece.hashes = [] }

  settings = Settings.of(tables)
  shared = Shared.of(pieces, tables, numbered, settings, may_repeat)
  if shared.own_count + shared.lines.count(entry => absent < entry.value < own) > max_numbered {
    fail Invalid { line_number: pieces.sum(piece => piece.line_count), problem: :too_many }
  }

  // There's a bundle for each line by itself, and then those of each scanner.
  var bundles = List.filled_by(shared.lines.size, line => Bundle.of_line(u32(line)))
  var first_bundles = List<u32>()
  for scanner in tables {
    first_bundles.push(u32(bundles.size))
    bundles.extend(scanner.bundles)
  }

  pieces.parallel_each((at, edit piece) => {
    renumber(
      edit piece,
      settings.numbers[piece.scanner],
      first_bundles[piece.scanner],
      shared,
      may_repeat[at],
    )
  })

  var machines = List.filled(ranks.size, Machine { name: [], own: [], bundles: [] }), at = 0
  for piece in take pieces {
    for machine in take piece.machines {
      machines[ranks[at]] = machine
      at += 1
    }
  }

  Shared { dictionary, holders, own_count, lines, .. } = take shared
  Fleet { dictionary, holders, own_count, machines, lines, bundles }
}

data Header { name: [u8], line_number: Int, position: u32 }

// Returns each machine's position in order of name, or fails with the snapshot's first problem.
fn rank_machines(pieces: [Piece]) -> List<u32> {
  var headers = List<Header>(), lines_before = 0, problems = List<Invalid>()
  for piece in pieces {
    for at, machine in piece.machines {
      line_number = lines_before + piece.header_lines[at]
      if headers.size == max_numbered { fail Invalid { line_number, problem: :too_many } }
      headers.push(Header { name: machine.name, line_number, position: u32(headers.size) })
    }

    lines_before += piece.line_count
    if piece.problem is some(problem) {
      problems.push(Invalid { line_number: lines_before, problem })
      break
    }
  }

  parallel.sort_owned(edit headers, (a, b) => a.name.less(b.name))
  var ranks = List.filled(headers.size, u32(0))
  for rank, header in headers {
    ranks[header.position] = u32(rank)
    if rank > 0 and headers[rank - 1].name == header.name {
      problems.push(Invalid { line_number: header.line_number, problem: :repeated_machine })
    }
  }

  if problems.min_by(invalid => invalid.line_number) is some(first) { fail copy first }
  ranks
}

// For each of many cells, whether one loose line's hash falls there, and whether two do.
type Repeats { words: List<u64> }

// Returns, for each piece's loose lines, whether another machine may have the same line.
fn find_repeats(pieces: [Piece], numbered: [List<u8>], hasher: Hasher) -> List<List<Bool>> {
  count = pieces.sum(piece => piece.hashes.size)
  var repeats = Repeats { words: List.filled(1 << (count / 4).bit_width(), u64(0)) }
  for piece in pieces {
    for hash in piece.hashes { repeats.add(hash) }
  }

  // A machine may have a numbered line as a bit, where its hash wasn't kept.
  var padded = List<u8>()
  for line in numbered {
    padded.clear()
    padded.extend(line)
    padded.grow_by(slack, 0)
    repeats.add(hasher.hash(padded, line.size))
  }

  parallel.map(pieces, piece => piece.hashes.map(hash => repeats.may_repeat(hash)))
}

inline fn Repeats.add(edit self, hash: u32) {
  edit word = @words[Int(hash / 32) & (@words.size - 1)]
  once = u64(1) << (hash % 32)
  word |= once | ((word & once) << 32)
}

inline fn Repeats.may_repeat(self, hash: u32) -> Bool {
  (@words[Int(hash / 32) & (@words.size - 1)] >> (32 + hash % 32)) & 1 == 1
}

// The settings' names in order, and for each scanner, the position there of each of its settings.
data Settings { names: List<[u8]>, numbers: List<List<u32>> }

fn Settings.of(tables: [Tables]) -> Settings {
  var all = List<([u8], u32, u32)>()
  for scanner, its in tables {
    for at in 0..its.settings.size { all.push((its.settings.key_at(at), u32(scanner), u32(at))) }
  }

  parallel.sort_owned(edit all, (a, b) => a.0.less(b.0))
  var names = List<[u8]>(), numbers = tables.map(its => List.filled(its.settings.size, u32(0)))
  for (name, scanner, at) in all {
    if names.last() != name { names.push(name) }
    numbers[scanner][at] = u32(names.size - 1)
  }

  Settings { names, numbers }
}

// A value that this many machines have. If the scanners numbered its line, that's `line`.
data Held { value: [u8], holders: u32, line: u32? }

// The values that machines share. `line_numbers` has the line for each of a setting's values, after
// the one that stands for an own value.
data Shared {
  dictionary: List<Setting> = [],
  holders: List<List<Int>> = [],
  own_count: Int = 0,
  lines: List<Entry>,
  line_numbers: List<List<u32>> = [],
}

fn Shared.of(
  pieces: [Piece],
  tables: [Tables],
  numbered: [List<u8>],
  settings: Settings,
  may_repeat: [List<Bool>],
) -> Shared {
  var totals = List.filled(settings.names.size, 0), uses = List.filled(numbered.size, 0)
  for scanner, its in tables {
    for at, setting in settings.numbers[scanner] { totals[setting] += its.settings.value_at(at) }
    for at, bundle in its.bundles {
      each_line(bundle.word, bundle.bits, line => { uses[line] += its.uses[at] })
    }
  }

  var columns = List.filled(settings.names.size, List<Held>())
  for line, text in numbered {
    (name, some(value)) = text[..text.size - 1].cut('=') else panic("only settings are numbered")
    setting = settings.names.partition_point(other => other.less(name))
    totals[setting] += uses[line]
    columns[setting].push(Held { value, holders: u32(uses[line]), line: u32(line) })
  }

  found = parallel.filled_by(
    pieces.size,
    at => suspects(pieces[at], settings.numbers[pieces[at].scanner], may_repeat[at]),
  )
  for values in take found {
    for value in values {
      columns[value.setting].push(Held { value: value.bytes, holders: 1, line: none })
    }
  }

  columns.parallel_each((_, edit column) => keep_shared(edit column))

  machine_count = pieces.sum(piece => piece.machines.size)
  var shared = Shared { lines: List.filled(numbered.size, Entry { setting: 0, value: absent }) }
  for setting, column in columns {
    shared.add_setting(settings.names[setting], column, machine_count - totals[setting])
    shared.own_count += totals[setting] - column.sum(held => Int(held.holders))
  }

  shared
}

// Returns the loose lines that another machine may have too.
fn suspects(piece: Piece, setting_numbers: [u32], may_repeat: [Bool]) -> List<Value> {
  from piece

  var found = List<Value>(), at = 0
  for machine in piece.machines {
    for value in own_values.values(machine.own) {
      if may_repeat[at] {
        found.push(Value { setting: setting_numbers[value.setting], bytes: value.bytes })
      }

      at += 1
    }
  }

  found
}

// Leaves one item for each value that several machines have, in order.
fn keep_shared(edit column: List<Held>) {
  column.sort_by(held => held.value)
  var kept = List<Held>(), at = 0
  while at < column.size {
    var total = column[at]
    at += 1
    while at < column.size and column[at].value == total.value {
      total.holders += column[at].holders
      total.line = total.line else column[at].line
      at += 1
    }

    if total.holders > 1 { kept.push(total) }
  }

  column = kept
}

fn Shared.add_setting(edit self, name: [u8], column: [Held], absences: Int) {
  setting = u32(@dictionary.size)
  @dictionary.push(Setting { name: copy name, values: column.map(held => copy held.value) })
  @holders.push([absences] + column.map(held => Int(held.holders)))

  var numbers = List<u32>()
  if not column.is_empty() { numbers.push(@add_line(Entry { setting, value: own }, none)) }
  for index, held in column {
    numbers.push(@add_line(Entry { setting, value: u32(index + 1) }, held.line))
  }

  @line_numbers.push(numbers)
}

// Says what a line means, and returns its number.
fn Shared.add_line(edit self, entry: Entry, number: u32?) -> u32 {
  line = number else u32(@lines.size)
  if number is none { @lines.push(entry) } else { @lines[line] = entry }
  line
}

// Gives the piece's machines the fleet's numbers, and leaves just their own values loose.
fn renumber(
  edit piece: Piece,
  setting_numbers: [u32],
  first_bundle: u32,
  shared: Shared,
  may_repeat: [Bool],
) {
  var at = 0, lines = List<u32>(), list = List<u8>()
  for edit machine in piece.machines {
    var kept = List<Value>()
    kept.reserve(16)
    lines.clear()
    for value in own_values.values(machine.own) {
      setting = setting_numbers[value.setting]
      number = if may_repeat[at] { shared.dictionary[setting].number_of(value.bytes) } else { none }

      if number is none { kept.push(Value { setting, bytes: value.bytes }) }
      if shared.line_numbers[setting].get(number else 0) is some(line) { lines.push(line) }
      at += 1
    }

    kept.sort_by(value => value.setting)
    list.clear()
    for value in kept { own_values.put(edit list, value.setting, value.bytes) }
    machine.own.clear()
    machine.own.reserve_exact(list.size)
    machine.own.extend(list)
    if lines.size > 8 { machine.own.shrink_to_fit() }

    for edit bundle in machine.bundles { bundle += first_bundle }
    machine.bundles.reserve_exact(lines.size)
    machine.bundles.extend(lines)
  }
}
