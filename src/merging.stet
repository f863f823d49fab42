// Puts what the scanners read together as a fleet, whose settings, values and machines are sorted.
//
// Most loose lines are a machine's own. Their hashes rule most of those out, and only the others
// are compared.
import parallel
import ./fleet { Bundle, Entry, Fleet, Machine, Setting, absent, each_line, own }
import ./known_lines { Hasher, slack }
import ./own_values { Value }
import ./scanner { Piece, Tables }
import ./snapshot { Invalid, max_numbered }

pub data Scanned {
  pieces: List<Piece>,       // in the snapshot's order, at least as far as its first problem
  tables: List<Tables>,      // for each scanner
  numbered: List<List<u8>>,  // the lines that the scanners numbered
  hasher: Hasher,
}

pub fn merge(take scanned: Scanned) -> Fleet {
  Scanned { pieces: listed, tables, numbered, hasher } = take scanned
  var pieces = listed
  (ranks, may_repeat) = parallel.both_complete(
    () => rank_machines(pieces),
    () => find_repeats(pieces, numbered, hasher),
  )

  for edit piece in pieces { piece.hashes = [] }

  settings = Settings.of(tables)
  shared = Shared.of(pieces, tables, numbered, settings, may_repeat)
  if shared.own_count + shared.lines.count(entry => absent < entry.value < own) > max_numbered {
    fail Invalid { line_number: pieces.sum(piece => piece.line_count), problem: :too_many }
  }

  // There's a bundle for each line by itself, and then those of each scanner.
  var bundles = List.filled_by(shared.lines.size, line => Bundle.of_line(u32(line)))
  var first_bundles = List<u32>()
  for scanner in tables {
    first_bundles.push(u32(bundles.size))
    bundles.extend(scanner.bundles)
  }

  pieces.parallel_each((at, edit piece) => {
    renumber(
      edit piece,
      settings.numbers[piece.scanner],
      first_bundles[piece.scanner],
      shared,
      may_repeat[at],
      shared.first_sources[at],
    )
  })

  var machines = List.filled(ranks.size, Machine { name: [], own: [], bundles: [] }), at = 0
  for piece in take pieces {
    for machine in take piece.machines {
      machines[ranks[at]] = machine
      at += 1
    }
  }

  Shared { dictionary, holders, own_count, lines, .. } = take shared
  Fleet { dictionary, holders, own_count, machines, lines, bundles }
}

data Header { name: [u8], line_number: Int, position: u32 }

// Returns each machine's position in order of name, or fails with the snapshot's first problem.
fn rank_machines(pieces: [Piece]) -> List<u32> {
  var headers = List<Header>(), lines_before = 0, problems = List<Invalid>()
  for piece in pieces {
    for at, machine in piece.machines {
      line_number = lines_before + piece.header_lines[at]
      if headers.size == max_numbered { fail Invalid { line_number, problem: :too_many } }
      headers.push(Header { name: machine.name, line_number, position: u32(headers.size) })
    }

    lines_before += piece.line_count
    if piece.problem is some(problem) {
      problems.push(Invalid { line_number: lines_before, problem })
      break
    }
  }

  parallel.sort_owned(edit headers, (a, b) => a.name.less(b.name))
  var ranks = List.filled(headers.size, u32(0))
  for rank, header in headers {
    ranks[header.position] = u32(rank)
    if rank > 0 and headers[rank - 1].name == header.name {
      problems.push(Invalid { line_number: header.line_number, problem: :repeated_machine })
    }
  }

  if problems.min_by(invalid => invalid.line_number) is some(first) { fail copy first }
  ranks
}

// For each of many cells, whether one loose line's hash falls there, and whether two do.
type Repeats { words: List<u64> }

// Returns, for each piece's loose lines, whether another machine may have the same line.
fn find_repeats(pieces: [Piece], numbered: [List<u8>], hasher: Hasher) -> List<List<Bool>> {
  count = pieces.sum(piece => piece.hashes.size)
  var repeats = Repeats { words: List.filled(1 << (count / 4).bit_width(), u64(0)) }
  for piece in pieces {
    for hash in piece.hashes { repeats.add(hash) }
  }

  // A machine may have a numbered line as a bit, where its hash wasn't kept.
  var padded = List<u8>()
  for line in numbered {
    padded.clear()
    padded.extend(line)
    padded.grow_by(slack, 0)
    repeats.add(hasher.hash(padded, line.size))
  }

  parallel.map(pieces, piece => piece.hashes.map(hash => repeats.may_repeat(hash)))
}

inline fn Repeats.add(edit self, hash: u32) {
  edit word = @words[Int(hash / 32) & (@words.size - 1)]
  once = u64(1) << (hash % 32)
  word |= once | ((word & once) << 32)
}

inline fn Repeats.may_repeat(self, hash: u32) -> Bool {
  (@words[Int(hash / 32) & (@words.size - 1)] >> (32 + hash % 32)) & 1 == 1
}

// The settings' names in order, and for each scanner, the position there of each of its settings.
data Settings { names: List<[u8]>, numbers: List<List<u32>> }

fn Settings.of(tables: [Tables]) -> Settings {
  var all = List<([u8], u32, u32)>()
  for scanner, its in tables {
    for at in 0..its.settings.size { all.push((its.settings.key_at(at), u32(scanner), u32(at))) }
  }

  parallel.sort_owned(edit all, (a, b) => a.0.less(b.0))
  var names = List<[u8]>(), numbers = tables.map(its => List.filled(its.settings.size, u32(0)))
  for (name, scanner, at) in all {
    if names.last() != name { names.push(name) }
    numbers[scanner][at] = u32(names.size - 1)
  }

  Settings { names, numbers }
}

// Takes a line that a scanner numbered.
fn Settings.parse(self, line: [u8]) -> Value {
  from line

  (name, some(bytes)) = line[..line.size - 1].cut('=') else panic("only settings are numbered")
  Value { setting: u32(@names.partition_point(other => other.less(name))), bytes }
}

// A value that may be shared. The numbered lines are the first sources, and the suspects of each
// piece follow.
data Candidate { value: [u8], source: Size, is_repeat: Bool = false }

// The values that machines share.
data Shared {
  dictionary: List<Setting> = [],
  holders: List<List<Int>> = [],
  own_count: Int = 0,
  lines: List<Entry>,
  own_lines: List<u32?> = [],  // for each setting, the line that stands for an own value
  source_lines: List<u32?>,    // each source's line, if it's shared
  first_sources: List<Size>,   // for each piece
}

fn Shared.of(
  pieces: [Piece],
  tables: [Tables],
  numbered: [List<u8>],
  settings: Settings,
  may_repeat: [List<Bool>],
) -> Shared {
  var totals = List.filled(settings.names.size, 0), uses = List.filled(numbered.size, 0)
  for scanner, its in tables {
    for at, setting in settings.numbers[scanner] { totals[setting] += its.settings.value_at(at) }
    for at, bundle in its.bundles {
      each_line(bundle.word, bundle.bits, line => { uses[line] += its.uses[at] })
    }
  }

  var sources = parallel.filled_by(
    pieces.size,
    at => suspects(pieces[at], settings.numbers[pieces[at].scanner], may_repeat[at]),
  )
  sources.insert(0, parallel.map(numbered, text => settings.parse(text)))
  for line, value in sources[0] { totals[value.setting] += uses[line] }

  var first_sources = List<Size>(), source_count = 0
  for values in sources {
    source_count += values.size
    first_sources.push(source_count)
  }

  (candidates, bounds) = sorted_candidates(sources, settings.names.size)
  var shared = Shared {
    lines: List.filled(numbered.size, Entry { setting: 0, value: absent }),
    source_lines: List<u32?>.filled(source_count, none),
    first_sources,
  }

  machine_count = pieces.sum(piece => piece.machines.size)
  for setting, name in settings.names {
    shared.add_setting(name, candidates[bounds[setting]..bounds[setting + 1]], uses)
    shared.own_count += totals[setting] - shared.holders[setting].sum()
    shared.holders[setting][absent] = machine_count - totals[setting]
  }

  shared
}

// Returns the suspects, which are the loose lines that another machine may have too.
fn suspects(piece: Piece, setting_numbers: [u32], may_repeat: [Bool]) -> List<Value> {
  from piece

  var found = List<Value>(), at = 0
  for machine in piece.machines {
    for value in own_values.values(machine.own) {
      if may_repeat[at] {
        found.push(Value { setting: setting_numbers[value.setting], bytes: value.bytes })
      }

      at += 1
    }
  }

  found
}

// Returns the sources in order of setting and then of value, and where each setting's start.
fn sorted_candidates(
  take sources: List<List<Value>>,
  setting_count: Size,
) -> (List<Candidate>, List<Int>) {
  var bounds = List.filled(setting_count + 1, 0)
  for values in sources {
    for value in values { bounds[Int(value.setting) + 1] += 1 }
  }

  for setting in 0..setting_count { bounds[setting + 1] += bounds[setting] }

  var candidates = List.filled(bounds[setting_count], Candidate { value: [], source: 0 })
  var places = copy bounds, source = 0
  for values in take sources {
    for value in values {
      candidates[places[value.setting]] = Candidate { value: value.bytes, source }
      places[value.setting] += 1
      source += 1
    }
  }

  parallel.parts(edit candidates, bounds, (_, edit column) => {
    column.sort_by(candidate => candidate.value)
    for at in 1..column.size {
      column[at].is_repeat = column[at].value == column[at - 1].value
    }
  })

  (candidates, bounds)
}

// `uses` has how many machines have each numbered line as a bit.
fn Shared.add_setting(edit self, name: [u8], candidates: [Candidate], uses: [Int]) {
  setting = u32(@dictionary.size)
  var values = List<List<u8>>(), holders: List<Int> = [0], rest = candidates
  while not rest.is_empty() {
    equal = rest[..1 + (rest[1..].find_where(other => not other.is_repeat) else rest.size - 1)]
    rest = rest[equal.size..]

    // The sort was stable, so a numbered line is first.
    is_numbered = equal[0].source < uses.size
    count = if is_numbered { uses[equal[0].source] + equal.size - 1 } else { equal.size }
    if count < 2 { continue }

    values.push(copy equal[0].value)
    holders.push(count)
    line = if is_numbered { u32(equal[0].source) } else { @new_line() }
    @lines[line] = Entry { setting, value: u32(values.size) }
    for candidate in equal { @source_lines[candidate.source] = line }
  }

  own_line = if values.is_empty() { none } else { some(@new_line()) }
  if own_line is some(line) { @lines[line] = Entry { setting, value: own } }
  @own_lines.push(own_line)
  values.shrink_to_fit()
  @dictionary.push(Setting { name: copy name, values })
  @holders.push(holders)
}

fn Shared.new_line(edit self) -> u32 {
  @lines.push(Entry { setting: 0, value: absent })
  u32(@lines.size - 1)
}

// Gives the piece's machines the fleet's numbers, and leaves just their own values loose.
fn renumber(
  edit piece: Piece,
  setting_numbers: [u32],
  first_bundle: u32,
  shared: Shared,
  may_repeat: [Bool],
  first_source: Size,
) {
  var at = 0, source = first_source, lines = List<u32>(), list = List<u8>()
  for edit machine in piece.machines {
    var kept = List<Value>()
    kept.reserve(16)
    lines.clear()
    for value in own_values.values(machine.own) {
      setting = setting_numbers[value.setting]
      shared_line = if may_repeat[at] { shared.source_lines[source] } else { none }
      if shared_line is none { kept.push(Value { setting, bytes: value.bytes }) }
      if (shared_line else shared.own_lines[setting]) is some(line) { lines.push(line) }
      source += Int(may_repeat[at])
      at += 1
    }

    kept.sort_by(value => value.setting)
    list.clear()
    for value in kept { own_values.put(edit list, value.setting, value.bytes) }
    loose_size = machine.own.size
    machine.own.clear()
    machine.own.reserve_exact(list.size)
    machine.own.extend(list)
    if 2 * list.size < loose_size { machine.own.shrink_to_fit() }

    for edit bundle in machine.bundles { bundle += first_bundle }
    machine.bundles.reserve_exact(lines.size)
    machine.bundles.extend(lines)
  }
}
