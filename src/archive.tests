import ./compress
import ./samples { Row, family_from, machine_name, parse }

// The records of a fleet in which a has x=1, and b has that and an empty y.
fn small_archive() -> List<List<u8>> {
  counts: List<List<u8>> = [[2, 2, 1, 2]]
  dictionary: List<List<u8>> = [['x'], ['y'], [0, 1], [1, 1], ['1'], []]
  counts + dictionary + [['a'], ['b'], [0b1_0_1_0], [0b1], [0b1_1_1_1]]
}

fn with_record(at: Int, record: [u8]) -> List<u8> {
  var all = small_archive()
  all[at] = copy record
  records.encode(all)
}

test "the format, worked by hand" {
  family = decode(records.encode(small_archive()))
  expect family.dictionary
    == [Setting { name: ['x'], values: [['1']] }, Setting { name: ['y'], values: [[]] }]
  expect family.groups == [Node { parent: none, overrides: [Entry { setting: 0, value: 1 }] }]
  expect family.leaves == [
    Leaf { name: ['a'], node: Node { parent: 0, overrides: [] } },
    Leaf { name: ['b'], node: Node { parent: 0, overrides: [Entry { setting: 1, value: 1 }] } },
  ]

  expect records.decode(encode(family)) == small_archive()
}

test "decoding undoes encoding" (rows: List<Row>, picks: [u8]) {
  family = family_from(rows, picks)
  expect decode(encode(family)) == family
}

test "the largest number of each kind fits, on either side of a power of two" {
  count = each(1, 2, 3, 4, 5, 127, 128, 129, 255, 256, 257)
  names = List.filled_by(count, at => copy "{at.zero_pad(3)}".bytes)
  overrides: List<Entry> = [Entry { setting: u32(count - 1), value: u32(count) }]
  family = Family {
    dictionary: names.map(name => Setting { name, values: names }),
    groups: List.filled(count, Node { parent: none, overrides }),
    leaves: [Leaf { name: ['a'], node: Node { parent: u32(count - 1), overrides } }],
  }

  expect decode(encode(family)) == family
}

test "records that make no sense are refused, even with the right checksums" {
  expect decode(records.encode([])) fails :corrupt
  expect decode(with_record(0, [2, 2, 1, 3])) fails :corrupt        // more machines than records
  expect decode(with_record(4, [1, 2])) fails :corrupt              // more values than there are
  expect decode(with_record(4, [0, 1])) fails :corrupt              // another setting's values
  expect decode(with_record(9, [0b1_0_1_1])) fails :corrupt         // a group that's its own parent
  expect decode(with_record(11, [0b1_0_1_1_1_1_1])) fails :corrupt  // overrides out of order
  expect decode(with_record(11, [])) fails :corrupt                 // no parent
}

test "whatever a record holds, an archive that's accepted can be restored" (at: u8, record: [u8]) {
  family = decode(with_record(Int(at) % small_archive().size, record)) catch _ { return }
  for leaf in family.leaves {
    for entry in family.restore(leaf) {
      expect 1 <= entry.value <= family.dictionary[entry.setting].values.size
    }
  }
}

test "whatever a record holds, a lookup finds what a whole read does" (at: u8, record: [u8]) {
  bytes = with_record(Int(at) % small_archive().size, record)
  all = records.decode(bytes)
  found = look_up("b", all.size, position => copy all[position]) catch _ {
    expect decode(bytes) fails :corrupt
    return
  }

  family = decode(bytes) catch _ { return }
  if found is some(settings) {
    expect settings == family.restore(family.leaves[1]).map(entry => {
      setting = family.dictionary[entry.setting]
      NamedValue { name: setting.name, value: setting.values[entry.value - 1] }
    })
  }
}

test "a lookup reads only a few of the records" {
  var text = ""
  for at in 0..1000 {
    text.add("[{machine_name(at)}]\nos=linux\nrack={at / 10}\nhost={at}\n")
  }

  all = records.decode(compress.pack(parse(text)).bytes)
  for at in 0..1000 {
    var fetched = Set<Int>()
    found = look_up(machine_name(at), all.size, position => {
      fetched.add(position)
      copy all[position]
    })

    expect found?.map(setting => setting.value.utf8_lossy()) == ["{at}", "linux", "{at / 10}"]

    // The counts, 10 names to search, 3 nodes, and 3 records for each of 3 settings.
    expect fetched.size <= 1 + 10 + 3 + 9
  }
}

test "a number that fits its bits, but isn't in the dictionary, is refused" {
  // There are three settings of two values each, so both kinds of number take two bits.
  layout = Layout { settings: 3, values: 6, groups: 0, machines: 1 }
  expect unpack_node([0b10_10_1], layout, 0, _ => 2).overrides == [Entry { setting: 2, value: 2 }]
  expect unpack_node([0b10_11_1], layout, 0, _ => 2) fails :corrupt
  expect unpack_node([0b11_10_1], layout, 0, _ => 2) fails :corrupt
}
