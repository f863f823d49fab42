import ./compress { pack }
import ./samples { Row, family_from, parse, snapshot_text }

test "the check refuses an archive of any other fleet" {
  fleet = parse("[a]\nx=1\ny=\n[b]\nx=1\n")
  expect restores_exactly(pack(fleet).bytes, fleet)
  expect not restores_exactly("junk", fleet)

  other = each(
    "[a]\nx=1\ny=\n[b]\nx=1\ny=\n",
    "[a]\nx=1\n[b]\nx=1\ny=\n",
    "[a]\nx=2\ny=\n[b]\nx=2\n",
    "[a]\nx=1\ny=1\n[b]\nx=1\n",
    "[a]\nx=1\ny=\n[c]\nx=1\n",
    "[a]\nx=1\ny=\n",
    "[a]\nx=1\ny=\n[b]\nx=1\n[c]\n",
  )

  expect not restores_exactly(pack(parse(other)).bytes, fleet)
}

test "the check refuses a tree in which one override is another" (
  rows: List<Row>,
  picks: [u8],
  at: u8,
  value: u8,
) {
  fleet = parse(snapshot_text(rows))
  var family = family_from(fleet, picks)
  expect restores_exactly(compress.encode(fleet, family), fleet)
  if rows.is_empty() { return }

  // Every override is needed by some machine, or there would be fewer.
  place = Int(at) % (family.groups.size + family.leaves.size)
  edit node = if place < rows.size {
    family.leaves[place]
  } else {
    family.groups[place - rows.size]
  }

  edit entry = node.overrides.first() else return
  choices = fleet.dictionary[entry.setting].values.size + 1
  entry.value = u32((entry.value + 1 + Int(value) % (choices - 1)) % choices)
  expect not restores_exactly(compress.encode(fleet, family), fleet)
}

test "the check refuses an archive that lacks one of a machine's own values" {
  fleet = parse("[a]\nx=1\ny=1\n[b]\ny=2\n")
  expect not restores_exactly(pack(parse("[a]\nx=1\n[b]\ny=2\n")).bytes, fleet)
}

test "the check refuses an extra setting, even if the machine's count of lines is the same" {
  var fleet = parse("[a]\nx=1\ny=1\n[b]\nx=1\ny=1\n")
  bytes = pack(fleet).bytes

  // The first bundles are single lines. This gives machine a its first line twice, and no other.
  fleet.machines[0].bundles = [0, 0]
  expect not restores_exactly(bytes, fleet)
}

test "the check refuses machines that a search would miss, because they're out of order" {
  var fleet = parse("[a]\nx=1\n[b]\nx=1\n")
  fleet.machines[0].name = each(['b'], ['c'])
  expect not restores_exactly(compress.encode(fleet, family_from(fleet, [])), fleet)
}
