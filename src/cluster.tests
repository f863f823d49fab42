import random
import ./family { Family }
import ./samples { Row, machine_name, parse, snapshot_text }
import ./shape { Shape }

fn family_of(text: Str) -> Family {
  fleet = parse(text)
  Family.of(fleet, Shape.of(choose_merges(fleet)))
}

fn height(merges: [Merge]) -> Int {
  var heights = List.filled(merges.size + 1, 0)
  for merge in merges {
    heights.push(max(heights[merge.left], heights[merge.right]) + 1)
  }

  heights[heights.size - 1]
}

test "every machine is in the tree once" (first: Row, rows: List<Row>) {
  merges = choose_merges(parse(snapshot_text([first] + rows)))
  expect Shape.of(merges).leaves.sorted() == List.filled_by(rows.size + 1, at => u32(at))
}

test "a hierarchy is found, whatever the machines are called" (seed: u32) {
  // There are 3 roles, each with 4 racks of 5 machines.
  var numbers = List.filled_by(60, at => at), rng = random.new(seed), text = ""
  rng.shuffle(edit numbers)
  for at, number in numbers {
    (role, rack) = (at / 20, at / 5)
    text.add("[{machine_name(number)}]\nos=linux\nrole={role}\nport{role}=80\n")
    text.add("rack={rack}\ngateway={rack}\nhost={at}\n")
  }

  family = family_of(text)

  // That leaves each machine with just its own value.
  expect family.override_count() == 1 + 3 * 2 + 12 * 2
  expect family.leaves.all(leaf => leaf.overrides.is_empty())
}

test "when two things vary independently, the one with more settings goes higher" {
  var text = ""
  for at in 0..24 {
    text.add("[{machine_name(at)}]\nsite={at % 3}\n")
    for option in 0..5 { text.add("role.{option}={at % 4}\n") }
  }

  // Each role is stored once. One site is the default, and each role has the other two below it.
  expect family_of(text).override_count() == 4 * 5 + 1 + 4 * 2
}

test "the tree stays shallow, even if each machine is the one before with a setting added" {
  var text = "", settings = ""
  for at in 0..300 {
    settings.add("option{at}=on\n")
    text.add("[{machine_name(at)}]\n{settings}")
  }

  // Taking away a sixth each time, 300 clusters become one in 24 rounds.
  expect height(choose_merges(parse(text))) <= 24
}

test "machines that are all alike make a balanced tree" {
  var text = ""
  for at in 0..256 { text.add("[{machine_name(at)}]\nos=linux\n") }
  expect height(choose_merges(parse(text))) == 8
  expect family_of(text).groups.size == 1
}
