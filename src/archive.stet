// How a family tree is laid out as records (see records.stet). In order, they are:
//
//   one                the numbers of settings, values, groups and machines, as varints
//   for each setting   its name
//   for each setting   where its values start among all the values, and how many it has, as varints
//   for each value     its bytes
//   for each machine   its name
//   for each group     its node
//   for each machine   its node
//
// A node is packed bits, lowest first, and padded with zeros. It starts with its parent's number,
// counting from 1, or 0 if it has none. Each override is then a 1 bit, the setting's number, and
// the value's number or 0 to remove the setting. Each number takes just the bits that its largest
// possible value needs, so a setting with one value spends one bit on it.
import leb128
import cursor/low_bits
import ./blockfile { Damage }
import ./family { Family, Leaf, Node, resolve }
import ./fleet { Entry, Setting }
import ./records

// Which records are which.
data Layout { settings: u32, values: u32, groups: u32, machines: u32 }

fn Layout.setting_name(self, setting: u32) -> Int { 1 + Int(setting) }
fn Layout.value_range(self, setting: u32) -> Int { @setting_name(@settings) + setting }
fn Layout.value(self, value: u32) -> Int { @value_range(@settings) + value }
fn Layout.machine_name(self, machine: u32) -> Int { @value(@values) + machine }
fn Layout.group(self, group: u32) -> Int { @machine_name(@machines) + group }
fn Layout.leaf(self, machine: u32) -> Int { @group(@groups) + machine }
fn Layout.record_count(self) -> Int { @leaf(@machines) }

// One setting's part of all the values.
data ValueRange { first: u32, count: u32 }

pub fn encode(family: Family) -> List<u8> {
  layout = Layout {
    settings: u32(family.dictionary.size),
    values: u32(family.dictionary.sum(setting => setting.values.size)),
    groups: u32(family.groups.size),
    machines: u32(family.leaves.size),
  }

  var all: List<List<u8>> = [
    varints([layout.settings, layout.values, layout.groups, layout.machines]),
  ]
  for setting in family.dictionary { all.push(setting.name) }

  var first = u32(0)
  for setting in family.dictionary {
    all.push(varints([first, u32(setting.values.size)]))
    first += u32(setting.values.size)
  }

  for setting in family.dictionary { all.extend(setting.values) }
  for leaf in family.leaves { all.push(leaf.name) }
  for group in family.groups { all.push(pack_node(group, layout, family.dictionary)) }
  for leaf in family.leaves { all.push(pack_node(leaf.node, layout, family.dictionary)) }
  records.encode(all)
}

// Reads and checks a whole archive.
pub fn decode(bytes: [u8]) -> Family {
  claim never panics

  all = records.decode(bytes)
  layout = parse_layout(all.first() else fail Damage.corrupt, all.size)

  var dictionary = List<Setting>(), value_counts = List<u32>(), values_read = 0
  for setting in 0..layout.settings {
    range = parse_range(all[layout.value_range(setting)], layout)
    if range.first != values_read { fail Damage.corrupt }
    values_read += range.count
    value_counts.push(range.count)
    start = layout.value(range.first)
    values = copy all[start..start + range.count]
    dictionary.push(Setting { name: all[layout.setting_name(setting)], values })
  }

  var groups = List<Node>(), leaves = List<Leaf>()
  for group in 0..layout.groups {
    record = all[layout.group(group)]
    groups.push(unpack_node(record, layout, group, at => value_counts[at]))
  }

  for machine in 0..layout.machines {
    record = all[layout.leaf(machine)]
    node = unpack_node(record, layout, layout.groups, at => value_counts[at])
    leaves.push(Leaf { name: all[layout.machine_name(machine)], node })
  }

  Family { dictionary, groups, leaves }
}

pub data NamedValue { name: List<u8>, value: List<u8> }

// Returns one machine's settings, or none if there's no such machine. `fetch` gets a record by its
// position, and is only asked for the machine's path and what that names, after a search for it.
pub fn look_up<E>(
  name: [u8],
  record_count: Size,
  fetch: fn(Size) -> List<u8> fails E,
) -> List<NamedValue>? {
  claim never panics

  layout = parse_layout(fetch(0), record_count)
  machine = try find_machine(name, layout, fetch)

  var path = List<List<Entry>>(), position = layout.leaf(machine), earlier_groups = layout.groups
  loop {
    node = unpack_node(fetch(position), layout, earlier_groups, setting => {
      parse_range(fetch(layout.value_range(setting)), layout).count
    })

    path.push(node.overrides)
    earlier_groups = node.parent else break
    position = layout.group(earlier_groups)
  }

  var settings = List<NamedValue>()
  for entry in resolve(path.map(overrides => overrides[..])) {
    range = parse_range(fetch(layout.value_range(entry.setting)), layout)
    if not (1 <= entry.value <= range.count) { fail Damage.corrupt }
    value = fetch(layout.value(range.first + entry.value - 1))
    settings.push(NamedValue { name: fetch(layout.setting_name(entry.setting)), value })
  }

  settings
}

fn find_machine<E>(name: [u8], layout: Layout, fetch: fn(Size) -> List<u8> fails E) -> u32? {
  var low = u32(0), high = layout.machines
  while low < high {
    middle = low + (high - low) / 2
    found = fetch(layout.machine_name(middle))
    if found == name { return middle }
    if found.less(name) { low = middle + 1 } else { high = middle }
  }

  none
}

fn varints(numbers: [u32]) -> List<u8> {
  var out = List<u8>()
  for number in numbers { leb128.put(edit out, u64(number)) }
  out
}

fn parse_varints(record: [u8]) -> List<u32> {
  var numbers = List<u32>(), at = 0
  while at < record.size {
    number = leb128.read(record, edit at) else fail Damage.corrupt
    numbers.push(u32.of(number) else fail Damage.corrupt)
  }

  numbers
}

fn parse_layout(record: [u8], record_count: Size) -> Layout {
  [settings, values, groups, machines] = parse_varints(record) else fail Damage.corrupt
  layout = Layout { settings, values, groups, machines }
  if layout.record_count() != record_count { fail Damage.corrupt }
  layout
}

fn parse_range(record: [u8], layout: Layout) -> ValueRange {
  [first, count] = parse_varints(record) else fail Damage.corrupt
  if Int(first) + count > layout.values { fail Damage.corrupt }
  ValueRange { first, count }
}

// Returns the bits needed for the numbers from 0 to `largest`.
fn width(largest: u32) -> Int { largest.bit_width() }

fn Layout.setting_width(self) -> Int { width(@settings.saturating_sub(1)) }

fn pack_node(node: Node, layout: Layout, dictionary: [Setting]) -> List<u8> {
  var bits = low_bits.Writer.new()
  bits.put(if node.parent is some(group) { Int(group) + 1 } else { 0 }, width(layout.groups))
  for entry in node.overrides {
    bits.put(1, 1)
    bits.put(entry.setting, layout.setting_width())
    bits.put(entry.value, width(u32(dictionary[entry.setting].values.size)))
  }

  bits.finish()
}

// The parent has to be one of the first `earlier_groups`, so that no path can go in a circle.
inline fn unpack_node<E>(
  record: [u8],
  layout: Layout,
  earlier_groups: u32,
  value_count: fn(u32) -> u32 fails E,
) -> Node {
  var bits = low_bits.reader(record), overrides = List<Entry>()
  parent = read_number(edit bits, width(layout.groups))
  if parent > earlier_groups { fail Damage.corrupt }

  while bits.remaining() > 0 and read_number(edit bits, 1) == 1 {
    setting = read_number(edit bits, layout.setting_width())
    if setting >= layout.settings { fail Damage.corrupt }
    if overrides.last() is some(last) and last.setting >= setting { fail Damage.corrupt }

    count = value_count(setting)
    value = read_number(edit bits, width(count))
    if value > count { fail Damage.corrupt }
    overrides.push(Entry { setting, value })
  }

  Node { parent: if parent == 0 { none } else { parent - 1 }, overrides }
}

fn read_number(edit bits: low_bits.Reader, bit_count: Int) -> u32 {
  require 0 <= bit_count <= 32

  u32(bits.unsigned(bit_count) catch _ { fail Damage.corrupt })
}
