import ./samples { Row, parse, snapshot_text }

fn of_text(text: [u8], piece_size: Int = Int.max_value()) -> u64 {
  var tally = Tally.new()
  for piece in text.chunks(piece_size) { tally.add(piece) }
  tally.total()
}

test "a snapshot tallies with its fleet, however it's cut up" (rows: List<Row>, piece_size: u8) {
  text = snapshot_text(rows)
  expect of_text(text, Int(piece_size) + 1) == of_fleet(parse(text))
}

test "order, empty lines and the last line feed don't count" {
  expect of_text("\n\n[b]\ny=[\n\nx=1\n[a]\nx=1") == of_text("[a]\nx=1\n[b]\nx=1\ny=[\n")
}

test "a header may be anywhere in a block, and so may a bracket in a value" {
  for size in block_size - 20..2 * block_size + 20 {
    text = "[a]\nx={"v".repeat(size)}\n[b]\nx={"w".repeat(size)}[{"w".repeat(size)}\n[c]\n"
    expect of_text(text) == of_fleet(parse(text))
  }
}

test "a fleet that was misread doesn't tally" {
  misread = each(
    "[a]\nx=1\n[b]\nx=1\nz=2\n",          // a line is lost
    "[a]\nx=1\ny=\n[b]\nx=1\ny=\nz=2\n",  // an absent setting is empty
    "[a]\nx=1\n[b]\nx=1\ny=\nz=2\n",      // a line has gone to another machine
    "[a]\nx=1\ny=\n[b]\nx=2\nz=2\n",      // a line is taken for another
    "[a]\nx=1\ny=\n[c]\nx=1\nz=2\n",      // a machine has another name
    "[a]\nx=1\ny=\n",                     // a machine is lost
  )

  expect of_fleet(parse(misread)) != of_text("[a]\nx=1\ny=\n[b]\nx=1\nz=2\n")
}
