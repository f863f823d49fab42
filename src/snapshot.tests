import ./samples { Row, all_entries, lines_of, parse, snapshot_text }

fn written(fleet: Fleet) -> List<u8> {
  var out = List<u8>()
  for at, machine in fleet.machines {
    write_header(machine.name, edit out)
    out.extend(lines_of(all_entries(fleet, at), machine.own, fleet.dictionary))
  }

  out
}

test "names and shared values are numbered in sorted order, and an empty value has a number" {
  fleet = parse("[d]\ny=2\nx=\n\n[a]\ny=1\n[e]\n[b]\ny=2\nz=1\n[f]\nx=\ny=3\n[c]\ny=1")
  expect fleet.dictionary == [
    Setting { name: ['x'], values: [[]] },
    Setting { name: ['y'], values: [['1'], ['2']] },
    Setting { name: ['z'], values: [] },
  ]

  expect List.filled_by(6, at => all_entries(fleet, at)) == [
    [Entry { setting: 1, value: 1 }],
    [Entry { setting: 1, value: 2 }, Entry { setting: 2, value: own }],
    [Entry { setting: 1, value: 1 }],
    [Entry { setting: 0, value: 1 }, Entry { setting: 1, value: 2 }],
    [],
    [Entry { setting: 0, value: 1 }, Entry { setting: 1, value: own }],
  ]

  expect fleet.holders[..2] == [[4, 2], [1, 2, 2]] and fleet.own_count == 2
}

test "a sorted snapshot is written back as it was" (rows: List<Row>) {
  text = snapshot_text(rows)
  expect written(parse(text)) == text.bytes
}

test "bytes that aren't text are kept" {
  text = concat(["[", [0xff], "]\n", [0, 0xfe], "=", [0xc0, 0, '\r'], "\n"])
  expect written(parse(text)) == text
}

test "it doesn't matter where the pieces end" (rows: List<Row>, lines_in_piece: u8) {
  text = snapshot_text(rows)
  var parser = Parser.new()
  for lines in text.bytes.split_inclusive('\n').chunks(Int(lines_in_piece) % 7 + 1) {
    parser.add(Piece.of(concat(lines)))
  }

  expect parser.finish() == parse(text)
}

test "a mistake is refused, with its line" {
  expect parse("x=1") fails Invalid { line_number: 1, problem: :no_machine }
  expect parse("[a]\n\nx") fails Invalid { line_number: 3, problem: :bad_setting }
  expect parse("[a]\n=1") fails Invalid { line_number: 2, problem: :bad_setting }
  expect parse("[a]\nx=1\nx=1") fails Invalid { line_number: 3, problem: :repeated_setting }
  expect parse("[a]\nx=1\ny=\nx=2") fails Invalid { line_number: 4, problem: :repeated_setting }
  expect parse("[a]\n[b]\n[a]") fails Invalid { line_number: 3, problem: :repeated_machine }
  expect parse(each("[", "[]", "[a", "[a]\r\n", "[a]=[b]")) fails Invalid {
    line_number: 1,
    problem: :bad_header,
  }
}
