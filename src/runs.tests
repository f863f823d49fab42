import random
import ./samples { Row, all_entries, parse, parse_in_turns, snapshot_text }

// Expects the runs to give each leaf its machine's value, where the setting has shared values.
fn expect_plain_values(fleet: Fleet, leaves: [u32]) {
  all_runs = Runs.of(fleet, leaves)
  entries = leaves.map(machine => all_entries(fleet, machine))
  for setting, known in fleet.dictionary {
    runs = all_runs.of_setting(setting)
    if known.values.is_empty() {
      expect runs.is_empty()
      continue
    }

    for position, its in entries {
      expected = its.first_where(entry => entry.setting == setting)?.value else absent
      expect runs.last_where(run => run.start <= position)?.value == expected
    }
  }
}

test "the runs give each leaf its value, in any order" (rows: List<Row>, seed: u32) {
  var leaves = List.filled_by(rows.size, at => u32(at)), rng = random.new(seed)
  rng.shuffle(edit leaves)
  expect_plain_values(parse(snapshot_text(rows)), leaves)
}

test "runs go on across stretches, with own values and with numbers of two bytes" (seed: u32) {
  var rng = random.new(seed), text = ""
  for at in 0..400 {
    text.add("[{at.zero_pad(3)}]\nhost={at}\npair={at / 2}\n")
    if at > 150 { text.add("late={at / 200}\n") }
    if rng.below(3) > 0 {
      text.add("mixed={if rng.below(4) == 0 { 9 + at } else { rng.below(3) }}\n")
    }
  }

  fleet = parse_in_turns(text, 2, 9, 100)
  leaves = List.filled_by(400, at => u32(at))
  expect Runs.of(fleet, leaves).stretches.size > 2
  expect_plain_values(fleet, leaves)
}
