// Matches the values in an archive's dictionary with a fleet's lines.
import ./archive { Archive }
import ./fleet { Entry, Fleet, Setting, absent, own }
import ./format

pub type FleetLines {
  pub readonly archive: read Archive,
  pub readonly fleet: read Fleet,
  rows: List<Row>,  // for each setting
}
  claim @rows.size == @archive.dictionary.size == @fleet.dictionary.size
  claim every setting, row in @rows { is_row(row, setting, @archive, @fleet) }

// A setting's line for each value number, starting with `absent`, and its line for an own value.
data Row { lines: List<u32>, own_line: u32 }

spec fn is_row(row: Row, setting: Int, archive: Archive, fleet: Fleet) -> Bool {
  setting < archive.dictionary.size
    and row.lines.size == archive.dictionary[setting].values.size + 1
    and stands_for(row.own_line, setting, none, fleet)
    and every number, line in row.lines {
      stands_for(line, setting, shared_value(archive.file(), setting, number), fleet)
    }
}

// What a value number means in an archive.
pub spec fn shared_value(file: [u8], setting: Int, number: Int) -> List<u8>? {
  if number == absent { none } else { format.value(file, format.column(file, setting), number) }
}

// Whether a line gives a setting this shared value, or else gives it none.
pub spec fn stands_for(line: u32, setting: Int, value: List<u8>?, fleet: Fleet) -> Bool {
  fleet.is_line_of(line, setting) and fleet.shared_value(line) == value
}

// Returns none unless the archive has the fleet's settings, and only values that the fleet has.
pub fn FleetLines.of(archive: Archive, fleet: Fleet) -> FleetLines? {
  claim if result is some(lines) {
    identical(lines.archive, archive)
      and identical(lines.fleet, fleet)
      and every at, setting in fleet.dictionary {
        format.setting_name(archive.file(), at) == setting.name
      }
  }

  if archive.dictionary.size != fleet.dictionary.size { return none }

  var by_fleet = rows_by_fleet(fleet), rows = List<Row>()
  rows.reserve_exact(by_fleet.size)
  for at, setting in archive.dictionary {
    if setting.name != fleet.dictionary[at].name { return none }
    rows.push(try renumbered(by_fleet[at], u32(at), archive, fleet))
  }

  FleetLines { archive, fleet, rows }
}

// Returns the rows as the fleet numbers its values. This isn't trusted.
fn rows_by_fleet(fleet: Fleet) -> List<Row> {
  var rows = fleet.dictionary.map(setting => Row {
    lines: List.filled(setting.values.size + 1, fleet.no_line()),
    own_line: fleet.no_line(),
  })

  for line, entry in fleet.lines {
    if entry.value == own {
      rows[entry.setting].own_line = u32(line)
    } else if entry.value != absent {
      rows[entry.setting].lines[entry.value] = u32(line)
    }
  }

  rows
}

// Returns a setting's row as the archive numbers its values.
fn renumbered(row: Row, setting: u32, archive: Archive, fleet: Fleet) -> Row? {
  claim if result is some(found) { is_row(found, setting, archive, fleet) }

  (values, known) = (archive.dictionary[setting].values[..], fleet.dictionary[setting])
  if values.size != known.values.size { return none }
  if fleet.lines.get(row.own_line) is some(entry) and entry != (Entry { setting, value: own }) {
    return none
  }

  var lines = List<u32>(), number = absent
  lines.reserve_exact(values.size + 1)
  lines.push(fleet.no_line())
  for done, value in values {
    invariant lines.size == done + 1 and every at, line in lines {
      stands_for(line, setting, shared_value(archive.file(), setting, at), fleet)
    }

    // The values are mostly in the same order.
    is_next = known.values.get(number) == value
    number = if is_next { number + 1 } else { try known.number_of(value) }
    line = row.lines[number]
    if number == own or fleet.lines.get(line) != (Entry { setting, value: number }) { return none }
    lines.push(line)
  }

  Row { lines, own_line: row.own_line }
}

// Returns the line for one of the archive's overrides.
pub inline fn FleetLines.line(self, entry: Entry) -> u32 {
  claim stands_for(
    result,
    entry.setting,
    shared_value(@archive.file(), entry.setting, entry.value),
    @fleet,
  )

  @rows[entry.setting].lines[entry.value]
}

pub inline fn FleetLines.own_line(self, setting: u32) -> u32 {
  claim stands_for(result, setting, none, @fleet)

  @rows[setting].own_line
}
