// Reads the archives of version 1, which nothing writes any more.
//
// They hold numbered records, in blocks of 64 deltas (see blockfile.stet and deltas.stet), and the
// file's count is the number of records. In order, they are:
//
//   one                the numbers of settings, values, groups and machines, as varints
//   for each setting   its name
//   for each setting   where its values start among all the values, and how many it has, as varints
//   for each value     its bytes
//   for each machine   its name
//   for each group     its node
//   for each machine   its node
import leb128
import ./blockfile { Damage, Header }
import ./deltas
import ./encoding
import ./family { Family, Leaf, Node, in_order, resolve }
import ./fleet { Entry, Machine, Setting }
import ./nodes
import ./snapshot

pub const version = 1
const records_per_block = 64

// Which records are which.
data Layout { settings: u32, values: u32, groups: u32, machines: u32 }

fn Layout.setting_name(self, setting: u32) -> Int { 1 + Int(setting) }
fn Layout.value_range(self, setting: u32) -> Int { @setting_name(@settings) + setting }
fn Layout.value(self, value: u32) -> Int { @value_range(@settings) + value }
fn Layout.machine_name(self, machine: u32) -> Int { @value(@values) + machine }
fn Layout.group(self, group: u32) -> Int { @machine_name(@machines) + group }
fn Layout.leaf(self, machine: u32) -> Int { @group(@groups) + machine }
fn Layout.record_count(self) -> Int { @leaf(@machines) }

// One setting's part of all the values.
data ValueRange { first: u32, count: u32 }

data Contents { dictionary: List<Setting>, groups: List<Node>, leaves: List<Leaf> }

// Returns the same archive in today's format.
pub fn upgrade(bytes: [u8]) -> List<u8> {
  Contents { dictionary, groups, leaves } = decode(bytes)
  machines = leaves.map(leaf => Machine { name: leaf.name, own: [], bundles: [] })
  family = Family { groups, leaves: leaves.map(leaf => leaf.node) }
  encoding.encode(dictionary, machines, family, _ => true)
}

fn decode_block(content: [u8], number: Size, record_count: Size) -> List<List<u8>> {
  first = number * records_per_block
  if first >= record_count { fail Damage.corrupt }
  deltas.decode(content, min(record_count - first, records_per_block))
}

fn decode_records(bytes: [u8]) -> List<List<u8>> {
  header = Header.parse(bytes, bytes.size)
  var records = List<List<u8>>()
  for number in 0..header.count.ceil_div(records_per_block) {
    records.append(decode_block(header.block(bytes, number), number, header.count))
  }

  records
}

// Reads and checks a whole archive.
fn decode(bytes: [u8]) -> Contents {
  claim never panics

  all = decode_records(bytes)
  layout = parse_layout(all.first() else fail Damage.corrupt, all.size)

  var dictionary = List<Setting>(), value_counts = List<u32>(), values_read = 0
  for setting in 0..layout.settings {
    range = parse_range(all[layout.value_range(setting)], layout)
    if range.first != values_read { fail Damage.corrupt }
    values_read += range.count
    value_counts.push(range.count)
    start = layout.value(range.first)
    values = copy all[start..start + range.count]
    dictionary.push(Setting { name: all[layout.setting_name(setting)], values })
  }

  var groups = List<Node>(), leaves = List<Leaf>()
  for group in 0..layout.groups {
    record = all[layout.group(group)]
    groups.push(unpack_node(record, layout, group, at => value_counts[at]))
  }

  for machine in 0..layout.machines {
    record = all[layout.leaf(machine)]
    node = unpack_node(record, layout, layout.groups, at => value_counts[at])
    leaves.push(Leaf { name: all[layout.machine_name(machine)], node, own: [] })
  }

  Contents { dictionary, groups, leaves }
}

// Returns one machine's settings as text, or none if there's no such machine.
pub fn look_up(name: [u8], file: blockfile.Reader) -> List<u8>? {
  claim never panics

  var blocks = Map<Size, List<List<u8>>>(), content = List<u8>()
  look_up_records(name, file.header.count, position => {
    number = position / records_per_block
    if not blocks.has(number) {
      file.read(number, edit content)
      blocks[number] = decode_block(content, number, file.header.count)
    }

    copy blocks[number].get(position % records_per_block) else fail Damage.corrupt
  })
}

// `fetch` gets a record by its position, and is only asked for the machine's path and what that
// names, after a search for it.
fn look_up_records<E>(
  name: [u8],
  record_count: Size,
  fetch: fn(Size) -> List<u8> fails E,
) -> List<u8>? {
  claim never panics

  layout = parse_layout(fetch(0), record_count)
  machine = try find_machine(name, layout, fetch)

  var path = List<List<Entry>>(), position = layout.leaf(machine), earlier_groups = layout.groups
  loop {
    invariant every overrides in path { in_order(overrides) }

    node = unpack_node(fetch(position), layout, earlier_groups, setting => {
      parse_range(fetch(layout.value_range(setting)), layout).count
    })

    path.push(node.overrides)
    earlier_groups = node.parent else break
    position = layout.group(earlier_groups)
  }

  var text = List<u8>()
  for entry in resolve(path.map(overrides => overrides[..])) {
    range = parse_range(fetch(layout.value_range(entry.setting)), layout)
    if not (1 <= entry.value <= range.count) { fail Damage.corrupt }
    value = fetch(layout.value(range.first + entry.value - 1))
    snapshot.write_setting(fetch(layout.setting_name(entry.setting)), value, edit text)
  }

  text
}

fn find_machine<E>(name: [u8], layout: Layout, fetch: fn(Size) -> List<u8> fails E) -> u32? {
  var low = u32(0), high = layout.machines
  while low < high {
    middle = low + (high - low) / 2
    found = fetch(layout.machine_name(middle))
    if found == name { return middle }
    if found.less(name) { low = middle + 1 } else { high = middle }
  }

  none
}

fn parse_varints(record: [u8]) -> List<u32> {
  var numbers = List<u32>(), at = 0
  while at < record.size {
    number = leb128.read(record, edit at) else fail Damage.corrupt
    numbers.push(u32.of(number) else fail Damage.corrupt)
  }

  numbers
}

fn parse_layout(record: [u8], record_count: Size) -> Layout {
  [settings, values, groups, machines] = parse_varints(record) else fail Damage.corrupt
  layout = Layout { settings, values, groups, machines }
  if layout.record_count() != record_count { fail Damage.corrupt }
  layout
}

fn parse_range(record: [u8], layout: Layout) -> ValueRange {
  [first, count] = parse_varints(record) else fail Damage.corrupt
  if Int(first) + count > layout.values { fail Damage.corrupt }
  ValueRange { first, count }
}

inline fn unpack_node<E>(
  record: [u8],
  layout: Layout,
  earlier_groups: u32,
  value_count: fn(u32) -> u32 fails E,
) -> Node {
  claim if succeeds { in_order(result.overrides) }

  counts = nodes.Counts { settings: layout.settings, groups: layout.groups }
  var input = nodes.Reader { record, counts }, overrides = List<Entry>()
  parent = input.parent(earlier_groups)
  while input.setting() is some(setting) {
    invariant in_order(overrides)
      and every entry in overrides { entry.setting < input.least_setting }

    count = value_count(setting)
    value = input.value(nodes.width(count))
    if value > count { fail Damage.corrupt }
    overrides.push(Entry { setting, value })
  }

  Node { parent, overrides }
}
