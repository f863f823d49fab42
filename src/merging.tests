import sim
import ./plain
import ./samples { Row, all_entries, parse, parse_in_turns, snapshot_text, written }

test "names and shared values are numbered in sorted order, and an empty value has a number" {
  fleet = parse("[d]\ny=2\nx=\n\n[a]\ny=1\n[e]\n[b]\ny=2\nz=1\n[f]\nx=\ny=3\n[c]\ny=1")
  expect fleet.dictionary == [
    Setting { name: ['x'], values: [[]] },
    Setting { name: ['y'], values: [['1'], ['2']] },
    Setting { name: ['z'], values: [] },
  ]

  expect List.filled_by(6, at => all_entries(fleet, at)) == [
    [Entry { setting: 1, value: 1 }],
    [Entry { setting: 1, value: 2 }, Entry { setting: 2, value: own }],
    [Entry { setting: 1, value: 1 }],
    [Entry { setting: 0, value: 1 }, Entry { setting: 1, value: 2 }],
    [],
    [Entry { setting: 0, value: 1 }, Entry { setting: 1, value: own }],
  ]

  expect fleet.holders[..2] == [[4, 2], [1, 2, 2]] and fleet.own_count == 2
}

test "a sorted snapshot is written back as it was" (rows: List<Row>) {
  text = snapshot_text(rows)
  expect written(parse(text)) == text.bytes
}

test "bytes that aren't text are kept" {
  text = concat(["[", [0xff], "]\n", [0, 0xfe], "=", [0xc0, 0, '\r'], "\n"])
  expect written(parse(text)) == text
}

// Expects the same settings and counts as the plain reader finds, or the same mistake.
fn expect_plain_result(text: [u8], scanner_count: Int, lines_per_scan: Int, lines_per_turn: Int) {
  machines = plain.read(text) catch invalid {
    expect parse_in_turns(text, scanner_count, lines_per_scan, lines_per_turn) fails invalid
    return
  }

  fleet = parse_in_turns(text, scanner_count, lines_per_scan, lines_per_turn)
  expect written(fleet) == plain.sorted_text(machines)
  expect fleet.line_count() == machines.values().sum(settings => settings.size)

  counts = plain.holders(machines)
  expect fleet.dictionary.map(setting => setting.name) == counts.keys().sorted()
  for at, setting in fleet.dictionary {
    values = counts[setting.name]
    expect setting.values == values.filter((_, count) => count > 1).keys().sorted()
    expect fleet.holders[at]
      == [machines.size - values.values().sum()] + setting.values.map(value => values[value])
  }
}

test "it doesn't matter where the pieces end" (rows: List<Row>, scanners: u8, scan: u8, turn: u8) {
  expect_plain_result(snapshot_text(rows), Int(scanners) % 3 + 1, Int(scan) % 7 + 1, Int(turn) % 20)
}

test "any lines are read as the plain reader reads them" (size: u8, scanners: u8, turn: u8) {
  var text: Text = sim.one_of(["[first]\n", "[first]\n", "\n", ""])
  for machine in 0..Int(size) % 12 {
    for name in [
      "a", "b", "c", "a.rather.long.name.that.takes.more.than.one.step.to.hash.or.compare",
    ] {
      if Sim.below(4) > 0 {
        text.add("{name}={sim.one_of(["", "1", "1", "=", "{machine}"])}\n")
      }

      if Sim.below(60) == 0 {
        text.add(sim.one_of(["\n", "a=1\n", "b=9\n", "x\n", "[\n", "[0]\n"]))
      }
    }

    text.add("[{machine}]\n")
  }

  trace(text)
  expect_plain_result(text, Int(scanners) % 3 + 1, Sim.below(9) + 1, Int(turn) % 9)
}

test "a mistake is refused, with its line" {
  expect parse("x=1") fails Invalid { line_number: 1, problem: :no_machine }
  expect parse("[a]\n\nx") fails Invalid { line_number: 3, problem: :bad_setting }
  expect parse("[a]\n=1") fails Invalid { line_number: 2, problem: :bad_setting }
  expect parse("[a]\nx=1\nx=1") fails Invalid { line_number: 3, problem: :repeated_setting }
  expect parse("[a]\nx=1\ny=\nx=2") fails Invalid { line_number: 4, problem: :repeated_setting }
  expect parse("[a]\n[b]\n[a]") fails Invalid { line_number: 3, problem: :repeated_machine }
  expect parse(each("[", "[]", "[a", "[a]\r\n", "[a]=[b]")) fails Invalid {
    line_number: 1,
    problem: :bad_header,
  }
}

test "stretches that repeat are read as the plain reader reads them" (scanners: u8, scan: u8) {
  var text = ""
  for machine in 0..30 {
    text.add("[{machine}]\n")
    (system, is_mistaken) = (Sim.below(2), Sim.below(50) == 0)
    for line in 0..70 {
      if Sim.below(200) > 0 {
        text.add("option{line}={if line % 20 == 0 { system } else { 0 }}\n")
      }

      if Sim.below(200) == 0 { text.add(sim.one_of(["\n", "extra{line}=\n"])) }
    }

    // A mistake that's inside a phrase.
    if is_mistaken {
      for line in Sim.below(70)..70 { text.add("option{line}=0\n") }
    }
  }

  trace(text)
  expect_plain_result(text, Int(scanners) % 2 + 1, Int(scan) + 1, 200)
}
