import ./archive { Archive }
import ./cluster
import ./fleet { Fleet }
import ./own_values
import ./samples { Row, as_deltas, family_from, machine_name, parse, restore, snapshot_text }
import ./shape { Shape }

// The first release's writer.
fn encode(family: Contents) -> List<u8> {
  layout = Layout {
    settings: u32(family.dictionary.size),
    values: u32(family.dictionary.sum(setting => setting.values.size)),
    groups: u32(family.groups.size),
    machines: u32(family.leaves.size),
  }

  var all: List<List<u8>> = [
    varints([layout.settings, layout.values, layout.groups, layout.machines]),
  ]
  for setting in family.dictionary { all.push(setting.name) }

  var first = u32(0)
  for setting in family.dictionary {
    all.push(varints([first, u32(setting.values.size)]))
    first += u32(setting.values.size)
  }

  for setting in family.dictionary { all.extend(setting.values) }
  for leaf in family.leaves { all.push(leaf.name) }
  for group in family.groups { all.push(pack_node(group, layout, family.dictionary)) }
  for leaf in family.leaves { all.push(pack_node(leaf.node, layout, family.dictionary)) }
  encode_records(all)
}

fn encode_records(records: [List<u8>]) -> List<u8> {
  var file = blockfile.Writer.new(records.size.ceil_div(records_per_block))
  for block in records.chunks(records_per_block) { file.add(as_deltas(block)) }
  file.finish(version, records.size)
}

fn varints(numbers: [u32]) -> List<u8> {
  var out = List<u8>()
  for number in numbers { leb128.put(edit out, u64(number)) }
  out
}

fn pack_node(node: Node, layout: Layout, dictionary: [Setting]) -> List<u8> {
  var out = List<u8>()
  nodes.pack(
    node,
    nodes.Counts { settings: layout.settings, groups: layout.groups },
    edit out,
    entry => {
      (entry.value, nodes.width(u32(dictionary[entry.setting].values.size)))
    },
  )

  out
}

// In this format, a machine's own values are in the dictionary with the rest.
fn contents_of(fleet: Fleet, family: Family) -> Contents {
  var dictionary = copy fleet.dictionary, leaves = List<Leaf>()
  for at, machine in fleet.machines {
    var node = copy family.leaves[at]
    for value in own_values.values(machine.own) {
      dictionary[value.setting].values.push(copy value.bytes)
      node.overrides.push(Entry {
        setting: value.setting,
        value: u32(dictionary[value.setting].values.size),
      })
    }

    node.overrides.sort_by(entry => entry.setting)
    leaves.push(Leaf { name: machine.name, node, own: [] })
  }

  Contents { dictionary, groups: family.groups, leaves }
}

test "records are read back as they were written" (all: List<List<u8>>) {
  expect decode_records(encode_records(all)) == all
}

test "the last block may be full, or nearly empty" {
  all = List.filled_by(each(0, 1, 63, 64, 65, 128, 129), at => copy "host-{at}".bytes)
  expect decode_records(encode_records(all)) == all
}

test "a wrong count of records is refused, even with the right checksum" {
  var file = blockfile.Writer.new(1)
  file.add(as_deltas([['a'], ['b'], ['c']]))
  expect decode_records(file.finish(version, each(2, 4, 65, 1 << 40))) fails :corrupt
}

test "an upgrade keeps the tree" (rows: List<Row>, picks: [u8]) {
  fleet = parse(snapshot_text(rows))
  contents = contents_of(fleet, family_from(fleet, picks))
  bytes = upgrade(encode(contents))
  archive = Archive.open(bytes)
  expect Contents {
    dictionary: archive.dictionary,
    groups: archive.groups,
    leaves: archive.leaves(),
  } == contents
}

// The records of a fleet in which a has x=1, and b has that and an empty y.
fn small_archive() -> List<List<u8>> {
  counts: List<List<u8>> = [[2, 2, 1, 2]]
  dictionary: List<List<u8>> = [['x'], ['y'], [0, 1], [1, 1], ['1'], []]
  counts + dictionary + [['a'], ['b'], [0b1_0_1_0], [0b1], [0b1_1_1_1]]
}

fn with_record(at: Int, record: [u8]) -> List<u8> {
  var all = small_archive()
  all[at] = copy record
  encode_records(all)
}

test "the format, worked by hand" {
  family = decode(encode_records(small_archive()))
  expect family.dictionary
    == [Setting { name: ['x'], values: [['1']] }, Setting { name: ['y'], values: [[]] }]
  expect family.groups == [Node { parent: none, overrides: [Entry { setting: 0, value: 1 }] }]
  expect family.leaves == [
    Leaf { own: [], name: ['a'], node: Node { parent: 0, overrides: [] } },
    Leaf {
      own: [],
      name: ['b'],
      node: Node { parent: 0, overrides: [Entry { setting: 1, value: 1 }] },
    },
  ]

  expect decode_records(encode(family)) == small_archive()
}

test "decoding undoes encoding" (rows: List<Row>, picks: [u8]) {
  fleet = parse(snapshot_text(rows))
  family = contents_of(fleet, family_from(fleet, picks))
  expect decode(encode(family)) == family
}

test "the largest number of each kind fits, on either side of a power of two" {
  count = each(1, 2, 3, 4, 5, 127, 128, 129, 255, 256, 257)
  names = List.filled_by(count, at => copy "{at.zero_pad(3)}".bytes)
  overrides: List<Entry> = [Entry { setting: u32(count - 1), value: u32(count) }]
  family = Contents {
    dictionary: names.map(name => Setting { name, values: names }),
    groups: List.filled(count, Node { parent: none, overrides }),
    leaves: [Leaf { own: [], name: ['a'], node: Node { parent: u32(count - 1), overrides } }],
  }

  expect decode(encode(family)) == family
}

test "records that make no sense are refused, even with the right checksums" {
  expect decode(encode_records([])) fails :corrupt
  expect decode(with_record(0, [2, 2, 1, 3])) fails :corrupt        // more machines than records
  expect decode(with_record(4, [1, 2])) fails :corrupt              // more values than there are
  expect decode(with_record(4, [0, 1])) fails :corrupt              // another setting's values
  expect decode(with_record(9, [0b1_0_1_1])) fails :corrupt         // a group that's its own parent
  expect decode(with_record(11, [0b1_0_1_1_1_1_1])) fails :corrupt  // overrides out of order
  expect decode(with_record(11, [])) fails :corrupt                 // no parent
}

test "whatever a record holds, an archive that's accepted can be restored" (at: u8, record: [u8]) {
  family = decode(with_record(Int(at) % small_archive().size, record)) catch _ { return }
  for leaf in family.leaves {
    for entry in restore(family.groups, leaf.node) {
      expect 1 <= entry.value <= family.dictionary[entry.setting].values.size
    }
  }
}

test "whatever a record holds, an upgrade keeps it or refuses it" (at: u8, record: [u8]) {
  saved = with_record(Int(at) % small_archive().size, record)
  contents = decode(saved) catch damage {
    expect upgrade(saved) fails damage
    return
  }

  bytes = upgrade(saved)
  archive = Archive.open(bytes)
  expect Contents {
    dictionary: archive.dictionary,
    groups: archive.groups,
    leaves: archive.leaves(),
  } == contents
}

test "whatever a record holds, a lookup finds what a whole read does" (at: u8, record: [u8]) {
  bytes = with_record(Int(at) % small_archive().size, record)
  all = decode_records(bytes)
  found = look_up_records("b", all.size, position => copy all[position]) catch _ {
    expect decode(bytes) fails :corrupt
    return
  }

  family = decode(bytes) catch _ { return }
  if found is some(settings) {
    expect settings == restore(family.groups, family.leaves[1].node).flat_map(entry => {
      setting = family.dictionary[entry.setting]
      concat([setting.name, "=", setting.values[entry.value - 1], "\n"])
    })
  }
}

test "a lookup reads only a few of the records" {
  var text = ""
  for at in 0..1000 {
    text.add("[{machine_name(at)}]\nos=linux\nrack={at / 10}\nhost={at}\n")
  }

  fleet = parse(text)
  all = decode_records(
    encode(contents_of(fleet, Family.of(fleet, Shape.of(cluster.choose_merges(fleet)))))
  )
  for at in 0..1000 {
    var fetched = Set<Int>()
    found = look_up_records(machine_name(at), all.size, position => {
      fetched.add(position)
      copy all[position]
    })

    expect found?.utf8_lossy() == "host={at}\nos=linux\nrack={at / 10}\n"

    // The counts, 10 names to search, 3 nodes, and 3 records for each of 3 settings.
    expect fetched.size <= 1 + 10 + 3 + 9
  }
}

test "a number that fits its bits, but isn't in the dictionary, is refused" {
  // There are three settings of two values each, so both kinds of number take two bits.
  layout = Layout { settings: 3, values: 6, groups: 0, machines: 1 }
  expect unpack_node([0b10_10_1], layout, 0, _ => 2).overrides == [Entry { setting: 2, value: 2 }]
  expect unpack_node([0b10_11_1], layout, 0, _ => 2) fails :corrupt
  expect unpack_node([0b11_10_1], layout, 0, _ => 2) fails :corrupt
}
