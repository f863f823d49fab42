import io
import system { FakeDisk }
import ./compress
import ./encoding
import ./family { Family }
import ./fleet { Entry, Machine }
import ./lookup { look_up }
import ./outline
import ./own_values { OwnValue }
import ./samples {
  Row, blocks_of, family_from, file_of, lines_of, machine_name, parse, restore, snapshot_text,
}
import ./unpacking { Printer }

with Fs, Disk, FileInfo, FileControl = FakeDisk.new()

// The blocks of a fleet in which a group has x=1, a has its own x=2, and b has an empty y, which is
// a rare value.
fn small_archive() -> List<List<u8>> {
  [
    [2, 1, 1, 2],
    [1, 1],
    [1, 1, 'x', 3, 2, 1, '1', 0, 'y', 3, 1, 1, 0],
    [0],
    [1, 1, 'a'],
    [1, 0b1_0_1_0],
    [1, 1, 'a', 1, 0b1, 0, 'b', 1, 0b1_1_1_1, 1, 0, 1, 1, '2'],
  ]
}

fn with_block(at: Int, block: [u8]) -> List<List<u8>> {
  var all = small_archive()
  all[at] = copy block
  all
}

// Returns each machine's name, and its settings as a plain walk restores them.
fn restored(blocks: [List<u8>]) -> List<(List<u8>, List<u8>)> {
  file = file_of(blocks)
  archive = Archive.open(file)
  for number in 0..archive.batch_count() { expect_same_refusal(archive, number) }
  archive.leaves().map(leaf => {
    entries =
      restore(archive.groups, Node { parent: leaf.node.parent, overrides: leaf.overrides() })
    (copy leaf.name, lines_of(entries, leaf.own, archive.dictionary))
  })
}

// unpack checks every batch by `batch_parents` before it prints anything.
fn expect_same_refusal(archive: Archive, number: Size) {
  leaves = archive.batch(number) catch damage {
    expect archive.batch_parents(number) fails damage
    return
  }

  expect archive.batch_parents(number) == leaves.filter_map(leaf => leaf.node.parent)
}

fn opened(file: [u8]) -> blockfile.Reader {
  io.save("archive", file, durable: false)
  blockfile.Reader.open("archive")
}

fn found(name: [u8], blocks: [List<u8>]) -> List<u8>? { look_up(name, opened(file_of(blocks))) }

test "the format, worked by hand" {
  file = file_of(small_archive())
  archive = Archive.open(file)
  expect archive.dictionary
    == [Setting { name: ['x'], values: [['1']] }, Setting { name: ['y'], values: [[]] }]
  expect archive.groups == [Node { parent: none, overrides: [Entry { setting: 0, value: 1 }] }]
  leaves = archive.leaves()
  expect leaves == [
    Leaf {
      own: [OwnValue { setting: 0, bytes: ['2'] }],
      name: ['a'],
      node: Node { parent: 0, overrides: [] },
    },
    Leaf {
      own: [],
      name: ['b'],
      node: Node { parent: 0, overrides: [Entry { setting: 1, value: 1 }] },
    },
  ]

  machines = [
    Machine { name: ['a'], own: [0, 1, '2'], bundles: [] },
    Machine { name: ['b'], own: [], bundles: [] },
  ]

  family = Family { groups: archive.groups, leaves: leaves.map(leaf => leaf.node) }
  expect encoding.encode(archive.dictionary, machines, family, entry => entry.setting == 0) == file
}

test "whichever values are common, each machine is restored and found" (
  rows: List<Row>,
  picks: [u8],
  common: u16,
) {
  fleet = parse(snapshot_text(rows))
  blocks = blocks_of(
    encoding.encode(fleet.dictionary, fleet.machines, family_from(fleet, picks), entry => {
      (common >> (4 * entry.setting + entry.value)) & 1 == 1
    })
  )

  machines = restored(blocks)
  expect machines.flat_map(((name, text)) => concat(["[", name, "]\n", text]))
    == snapshot_text(rows).bytes
  for (name, text) in machines {
    expect found(name, blocks) == text and found(name + ['x'], blocks) is none
  }
}

test "the largest number of each kind fits, on either side of a power of two" {
  count = each(1, 2, 3, 4, 5, 31, 32, 33, 63, 64, 65, 127, 128, 129, 255, 256, 257)
  is_common = each(true, false)
  names = List.filled_by(count, at => copy "{at.zero_pad(3)}".bytes)
  overrides: List<Entry> = [Entry { setting: u32(count - 1), value: u32(count) }]
  family = Family {
    groups: List.filled(count, Node { parent: none, overrides }),
    leaves: List.filled(count, Node { parent: u32(count - 1), overrides }),
  }

  dictionary = names.map(name => Setting { name, values: names })
  machines = names.map(name => Machine { name, own: [], bundles: [] })
  file = encoding.encode(dictionary, machines, family, _ => is_common)
  archive = Archive.open(file)
  expect archive.dictionary == dictionary and archive.groups == family.groups
  expect archive.leaves() == names.map(name => Leaf { name, own: [], node: family.leaves[0] })

  last = names[count - 1]
  expect found(last, blocks_of(file)) == concat([last, "=", last, "\n"])
}

test "blocks that make no sense are refused, even with the right checksums" {
  expect restored([]) fails :corrupt
  for (at, block) in [
    (0, copy [u8(2), 1, 1, 3][..]),                        // more machines than the batch has
    (0, [2, 1, 1, 33]),                                    // more batches than there are blocks
    (1, [1, 2]),                                           // a wrong width
    (2, [1, 1, 'x', 3, 2, 1, '1', 0, 'y', 3, 1, 2, 0]),    // more rare values than there are
    (2, [1, 1, 'x', 3, 1, 1, 0, 0, 'y', 3, 1, 1, 0]),      // another setting's rare values
    (4, [1, 1, 'b']),                                      // an index that would mislead a lookup
    (5, [1, 0b1_0_1_1]),                                   // a group that's its own parent
    (6, [1, 1, 'a', 1, 0b1, 0, 'b', 1, 0b1_0_1_1_1_1_1]),  // overrides out of order
    (6, [1, 1, 'a', 1, 0b1, 0, 'b', 0]),                   // no parent
  ] {
    expect restored(with_block(at, block)) fails :corrupt
  }
}

test "a number that fits its bits, but isn't in the dictionary, is refused" {
  // There are three settings of two values each, so both kinds of number take two bits.
  names = ["a", "b", "c"].map(name => copy name.bytes)
  dictionary = names.map(name => Setting { name, values: names[..2] })
  file = encoding.encode(dictionary, [], Family { groups: [], leaves: [] }, _ => true)
  blocks = Archive.open(file).blocks
  expect blocks.node([0b10_10_1], 0, [2, 2, 2]).overrides == [Entry { setting: 2, value: 2 }]
  expect blocks.node([0b10_11_1], 0, [2, 2, 2]) fails :corrupt
  expect blocks.node([0b11_10_1], 0, [2, 2, 2]) fails :corrupt
}

fn expect_lookup_agrees(blocks: [List<u8>]) {
  text = found("b", blocks) catch _ {
    expect restored(blocks) fails :corrupt
    return
  }

  machines = restored(blocks) catch _ { return }
  if text is some(settings) { expect machines.has((copy "b".bytes, settings)) }
}

test "whatever a block holds, a lookup finds what a whole read does" (at: u8, block: [u8]) {
  expect_lookup_agrees(with_block(Int(at) % small_archive().size, block))
}

test "whatever one byte is, a lookup finds what a whole read does" {
  for at, block in small_archive() {
    for position in 0..block.size {
      var changed = copy block
      for byte in 0..256 {
        changed[position] = u8(byte)
        expect_lookup_agrees(with_block(at, changed))
      }
    }
  }
}

test "whatever one byte is, an archive that's accepted can be unpacked and outlined" {
  for at, block in small_archive() {
    for position in 0..block.size {
      var changed = copy block
      for byte in 0..256 {
        changed[position] = u8(byte)
        expect_printed(with_block(at, changed))
      }
    }
  }
}

fn expect_printed(blocks: [List<u8>]) {
  machines = restored(blocks) catch _ { return }
  file = file_of(blocks)
  archive = Archive.open(file)
  expect Printer.of(archive, 1).batch_text(0)
    == machines.flat_map(((name, text)) => concat(["[", name, "]\n", text]))

  var node_count = 0
  outline.write(archive, archive.leaves(), _ => { node_count += 1 })
  expect node_count == archive.groups.size + machines.size
}

test "a lookup reads only a few of the blocks" {
  set_time_limit(120s)
  var text = ""
  for at in 0..5000 {
    text.add("[{machine_name(at)}]\nos=linux\nrack={at / 10}\nhost={at}\nport{at / 2}=open\n")
  }

  file = opened(compress.pack(parse(text)).bytes)
  for at in 0..5000 by 7 {
    reads_before = Disk.read_at_yielding.calls.size
    settings = look_up(machine_name(at), file)
    expect settings?.utf8_lossy() == "host={at}\nos=linux\nport{at / 2}=open\nrack={at / 10}\n"

    // The counts, 2 blocks of the index, a batch, the widths, 3 groups, 3 blocks of columns and 2
    // rare values. Each takes one read for its place, and one for its bytes.
    expect 0 < Disk.read_at_yielding.calls.size - reads_before <= 2 * (1 + 2 + 1 + 1 + 3 + 3 + 2)
  }
}
