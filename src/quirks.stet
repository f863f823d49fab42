// What sets each machine apart from the fleet's defaults, as a set of lines.
//
// A default is a value that over three quarters of the machines have. Its line is a quirk of those
// that lack the setting altogether. Any other shared value's line is a quirk of those that have it.
import ./fleet { Bundle, Entry, Fleet, absent, add_line, each_line, own }

// `values` has the lines of the other shared values. `rivals` has the lines that a machine can have
// in place of a default, which may stand for own values.
pub type Quirks {
  fleet: read Fleet,
  default_lines: List<u32?>,  // for each setting
  defaults: List<u64>,
  default_words: List<u32> = [],
  values: List<u64>,
  rivals: List<u64>,
}

fn is_shared(entry: Entry) -> Bool { absent < entry.value < own }

fn is_default(entry: Entry, fleet: Fleet) -> Bool {
  is_shared(entry) and 4 * fleet.holders[entry.setting][entry.value] > 3 * fleet.machines.size
}

pub fn Quirks.of(fleet: Fleet) -> Quirks {
  var quirks = Quirks {
    fleet,
    default_lines: List.filled(fleet.dictionary.size, none),
    defaults: fleet.empty_set(),
    values: fleet.empty_set(),
    rivals: fleet.empty_set(),
  }

  for line, entry in fleet.lines {
    if not is_default(entry, fleet) { continue }
    quirks.default_lines[entry.setting] = u32(line)
    if quirks.defaults[line / 64] == 0 { quirks.default_words.push(u32(line / 64)) }
    add_line(edit quirks.defaults, line)
  }

  for line, entry in fleet.lines {
    if entry.value == absent or is_default(entry, fleet) { continue }
    if is_shared(entry) { add_line(edit quirks.values, line) }
    if quirks.default_lines[entry.setting] is not none { add_line(edit quirks.rivals, line) }
  }

  quirks
}

// Returns how many machines have a line as a quirk.
pub fn Quirks.holders(self, line: Size) -> Int {
  entry = @fleet.lines[line]
  if not is_shared(entry) { return 0 }
  @fleet.holders[entry.setting][if is_default(entry, @fleet) { absent } else { entry.value }]
}

// Visits a machine's quirks, in bundles that may be empty. `covered` is an empty set to work in,
// and is left empty.
pub inline fn Quirks.each(self, machine: Size, edit covered: [u64], visit: fn(Bundle)) {
  for number in @fleet.machines[machine].bundles {
    Bundle { word, bits } = @fleet.bundles[number]
    visit(Bundle { word, bits: bits & @values[word] })
    covered[word] |= bits & @defaults[word]
    each_line(word, bits & @rivals[word], line => {
      usual = @default_lines[@fleet.lines[line].setting] else panic("a rival has a default")
      add_line(edit covered, usual)
    })
  }

  for word in @default_words {
    visit(Bundle { word, bits: @defaults[word] & ~replace(edit covered[word], 0) })
  }
}
