// Decodes a whole archive (see layout.stet). Its machines are decoded a batch at a time, when
// they're asked for.
import parallel
import ./blockfile { Damage, Header }
import ./deltas
import ./family { Leaf, Node, in_order }
import ./fields
import ./fleet { Entry, Setting }
import ./format
import ./layout { Column, Layout, Section, version }
import ./nodes
import ./own_values
import ./snapshot { max_numbered }

type Blocks { file: [u8], header: Header, layout: Layout }
  claim @layout == format.layout(@file)

// A setting's values are in the order of their numbers in the archive, which isn't sorted.
pub type Archive {
  pub readonly dictionary: List<Setting>,
  pub readonly groups: List<Node>,
  value_counts: List<u32>,
  pub readonly first_names: List<List<u8>>,
  blocks: Blocks,
}
  claim @value_counts.size == @dictionary.size == @blocks.layout.settings
  claim every at, setting in @dictionary { @value_counts[at] == setting.values.size }
  claim is_dictionary(@dictionary, @blocks.file)
  claim @first_names.size == @blocks.layout.block_count(:batches)
  claim @blocks.are_strings(@first_names, :index, 0)
  claim @blocks.has_widths(@value_counts, @value_counts.size)
  claim @groups.size == @blocks.layout.groups and @blocks.are_groups(@groups, 0, @value_counts)

// Reads and checks everything but the batches.
pub fn Archive.open(file: [u8]) -> Archive {
  claim never panics
  claim if succeeds { result.file() == file and format.version(file) == version }

  header = Header.parse(file, file.size)
  if header.version != version { fail Damage.other_version }
  blocks = Blocks { file, header, layout: Layout.parse(header.block(file, 0), header.count) }
  dictionary = blocks.dictionary()
  value_counts = dictionary.map(setting => u32.of(setting.values.size) else fail Damage.corrupt)
  blocks.check_widths(value_counts)
  groups = blocks.all_groups(value_counts)
  Archive { dictionary, groups, value_counts, first_names: blocks.strings(:index), blocks }
}

pub fn Archive.machine_count(self) -> Size { @blocks.layout.machines }

// Returns how many machines are in each batch but the last.
pub fn Archive.batch_size(self) -> Size { Section.batches.per_block }

pub fn Archive.batch_count(self) -> Size { @first_names.size }

// Reads and checks one batch of machines.
pub fn Archive.batch(self, number: Size) -> List<Leaf> {
  require number < @batch_count()
  claim never panics
  claim if succeeds {
    result.size == min(@batch_size(), @machine_count() - number * @batch_size())
      and every at, leaf in result { @is_leaf(leaf, number * @batch_size() + at) }
  }

  spec first = number * @batch_size()
  (members, rest) = @members(number)
  var lists = own_values.read_batch(rest, members.size, @blocks.layout.settings, 0, members.size)
  prove every at in 0..members.size {
    every setting: u32 {
      own_values.find(lists[at], setting) == format.own_value(@file(), first + at, setting)
    }
  }

  var leaves = List<Leaf>()
  leaves.reserve_exact(members.size)
  for at, member in take members {
    invariant leaves.size == at and every i, leaf in leaves { @is_leaf(leaf, first + i) }

    prove member.name == format.machine_name(@file(), first + at)
    prove member.body == format.leaf(@file(), first + at)
    node = @blocks.node(member.body, @blocks.layout.groups, @value_counts)
    leaves.push(Leaf { name: take member.name, node, own: replace(edit lists[at], []) })
  }

  leaves
}

// Refuses the same batches as `batch`, but returns only the parents that the machines have.
pub fn Archive.batch_parents(self, number: Size) -> List<u32> {
  require number < @batch_count()
  claim never panics
  claim if succeeds {
    every parent in result { parent < @groups.size }
  }

  (members, rest) = @members(number)
  _ = own_values.read_batch(rest, members.size, @blocks.layout.settings, 0, 0)
  var parents = List<u32>(), overrides = List<Entry>()
  for member in members {
    parent = @blocks.read_node(member.body, @blocks.layout.groups, @value_counts, edit overrides)
    if parent is some(group) { parents.push(group) }
  }

  parents
}

// Returns the names and packed nodes in a batch, and the bytes of its own values.
fn Archive.members(self, number: Size) -> (List<deltas.Named>, [u8]) {
  from self
  require number < @batch_count()
  spec block = format.block(@file(), :batches, number)
  claim if succeeds {
    result.0.size == min(@batch_size(), @machine_count() - number * @batch_size())
      and deltas.are_named(result.0, block)
      and result.1 == format.named(block, result.0.size).rest
  }

  (first, end) = @blocks.layout.items(:batches, u32(number))
  var input = @blocks.reader(:batches, u32(number))
  members = deltas.read_named(edit input, end - first)
  if members[0].name != @first_names[number] { fail Damage.corrupt }
  (members, input.rest)
}

pub spec fn Archive.file(self) -> [u8] { @blocks.file }

// Whether a leaf is sound, and is what the file says of this machine.
pub spec fn Archive.is_leaf(self, leaf: Leaf, machine: Int) -> Bool {
  leaf.name == format.machine_name(@file(), machine)
    and is_node(leaf.node, @file(), format.leaf(@file(), machine))
    and is_sound(leaf.node, @groups.size, @value_counts)
    and own_values.are_sorted(leaf.own, @dictionary.size)
    and every setting: u32 {
      own_values.find(leaf.own, setting) == format.own_value(@file(), machine, setting)
    }
}

// Reads and checks all the batches.
pub fn Archive.leaves(self) -> List<Leaf> {
  var leaves = List<Leaf>()
  for batch in take parallel.filled_by(@batch_count(), number => @batch(number)) {
    leaves.append(batch)
  }

  leaves
}

fn Blocks.reader(self, section: Section, number: u32) -> fields.Reader {
  claim if succeeds { result.rest == format.block(@file, section, number) }

  fields.Reader { rest: @header.block(@file, @layout.position(section, number)) }
}

// Returns all that's in a section of strings.
fn Blocks.strings(self, section: Section) -> List<List<u8>> {
  claim if succeeds {
    result.size == @layout.item_count(section) and @are_strings(result, section, 0)
  }

  var strings = List<List<u8>>()
  for number in 0..@layout.block_count(section) {
    invariant strings.size == min(number * section.per_block, @layout.item_count(section))

    (first, end) = @layout.items(section, number)
    strings.append(deltas.decode(@reader(section, number).rest, end - first))
  }

  strings
}

// Whether these are the section's strings, at least from `first` onward.
spec fn Blocks.are_strings(self, strings: [List<u8>], section: Section, first: Size) -> Bool {
  every at in first..strings.size { strings[at] == format.string(@file, section, at) }
}

// The rare values. The first `taken` of them have been moved into the dictionary.
data RareValues { values: List<List<u8>>, taken: Size = 0 }

spec fn Blocks.are_rare(self, rare: RareValues) -> Bool {
  rare.taken <= rare.values.size == @layout.rare_values
    and @are_strings(rare.values, :rare_values, rare.taken)
}

fn Blocks.dictionary(self) -> List<Setting> {
  claim if succeeds {
    result.size == @layout.settings and is_dictionary(result, @file)
  }

  var rare = RareValues { values: @strings(:rare_values) }, dictionary = List<Setting>()
  for number in 0..@layout.block_count(:columns) {
    invariant dictionary.size == min(number * Section.columns.per_block, @layout.settings)
    invariant is_dictionary(dictionary, @file) and @are_rare(rare)

    (first, end) = @layout.items(:columns, number)
    var input = @reader(:columns, number)
    columns = deltas.read_named(edit input, end - first)
    input.expect_end()
    for at, column in take columns {
      invariant dictionary.size == first + at
        and is_dictionary(dictionary, @file)
        and @are_rare(rare)

      prove column.name == format.setting_name(@file, first + at)
      values = @column_values(column.body, edit rare)
      dictionary.push(Setting { name: take column.name, values })
    }
  }

  dictionary
}

fn Blocks.column_values(self, body: [u8], edit rare: RareValues) -> List<List<u8>> {
  proved require @are_rare(rare)
  claim if succeeds { are_values(result, @file, body) and @are_rare(rare) }

  var input = fields.Reader { rest: body }, values = List<List<u8>>()
  column = Column.parse(edit input, @layout)
  for done in 0..column.common_count {
    invariant input.rest == format.after_fields(format.common_values(body), done)
    invariant values.size == done and are_values(values, @file, body)

    values.push(copy input.sized())
  }

  input.expect_end()
  if column.rare_count > 0 and column.first_rare != rare.taken { fail Damage.corrupt }
  for done in 0..column.rare_count {
    invariant rare.taken == column.first_rare + done or column.rare_count == 0
    invariant @are_rare(rare)
    invariant values.size == column.common_count + done and are_values(values, @file, body)

    values.push(replace(edit rare.values[rare.taken], []))
    rare.taken += 1
  }

  values
}

spec fn are_values(values: [List<u8>], file: [u8], column: [u8]) -> Bool {
  every at, value in values { value == format.value(file, column, at + 1) }
}

pub spec fn is_dictionary(dictionary: [Setting], file: [u8]) -> Bool {
  every at, setting in dictionary {
    setting.name == format.setting_name(file, at)
      and are_values(setting.values, file, format.column(file, at))
  }
}

// Only a lookup needs the widths, since it doesn't read every setting's count of values.
fn Blocks.check_widths(self, value_counts: [u32]) {
  require value_counts.size == @layout.settings
  claim if succeeds { @has_widths(value_counts, value_counts.size) }

  for number in 0..@layout.block_count(:widths) {
    invariant @has_widths(value_counts, min(number * Section.widths.per_block, value_counts.size))

    (first, end) = @layout.items(:widths, number)
    widths = value_counts[first..end].map(count => u8(nodes.width(count)))
    if @reader(:widths, number).rest != widths { fail Damage.corrupt }
  }
}

spec fn Blocks.has_widths(self, value_counts: [u32], count: Int) -> Bool {
  count <= value_counts.size and every setting in 0..count {
    format.width(@file, setting) == nodes.width(value_counts[setting])
  }
}

fn Blocks.all_groups(self, value_counts: [u32]) -> List<Node> {
  proved require @has_widths(value_counts, @layout.settings)
  claim if succeeds {
    result.size == @layout.groups and @are_groups(result, 0, value_counts)
  }

  parts =
    parallel.filled_by(@layout.block_count(:groups), number => @groups(u32(number), value_counts))
  prove every number, part in parts {
    part.size == min(Section.groups.per_block, @layout.groups - number * Section.groups.per_block)
      and @are_groups(part, number * Section.groups.per_block, value_counts)
  }

  var groups = List<Node>()
  groups.reserve_exact(@layout.groups)
  for number, part in take parts {
    invariant groups.size == min(number * Section.groups.per_block, @layout.groups)

    groups.append(part)
  }

  groups
}

fn Blocks.groups(self, number: u32, value_counts: [u32]) -> List<Node> {
  require number < @layout.block_count(:groups)
  proved require @has_widths(value_counts, @layout.settings)
  spec start = Int(number) * Section.groups.per_block
  claim if succeeds {
    result.size == min(Section.groups.per_block, @layout.groups - start)
      and @are_groups(result, start, value_counts)
  }

  (first, end) = @layout.items(:groups, number)
  var input = @reader(:groups, number), groups = List<Node>()
  for group in first..end {
    invariant input.rest == format.after_fields(format.block(@file, :groups, number), group - first)
    invariant groups.size == group - first and @are_groups(groups, first, value_counts)

    record = input.sized()
    groups.push(@node(record, u32(group), value_counts))
  }

  input.expect_end()
  groups
}

// Whether these are the file's groups from `first` onward.
spec fn Blocks.are_groups(self, groups: [Node], first: Int, value_counts: [u32]) -> Bool {
  every at, group in groups {
    is_node(group, @file, format.group(@file, first + at))
      and is_sound(group, first + at, value_counts)
  }
}

fn Blocks.node(self, record: [u8], earlier_groups: u32, value_counts: [u32]) -> Node {
  proved require @has_widths(value_counts, @layout.settings)
  claim if succeeds {
    is_node(result, @file, record) and is_sound(result, earlier_groups, value_counts)
  }

  var overrides = List<Entry>()
  overrides.reserve_exact(@layout.node_counts().expected_overrides(record))
  parent = @read_node(record, earlier_groups, value_counts, edit overrides)
  Node { parent, overrides }
}

// Checks a node, replaces `overrides` with its own, and returns its parent.
inline fn Blocks.read_node(
  self,
  record: [u8],
  earlier_groups: u32,
  value_counts: [u32],
  edit overrides: List<Entry>,
) -> u32? {
  proved require @has_widths(value_counts, @layout.settings)
  claim if succeeds {
    result == format.parent(@file, record) and overrides == format.overrides(@file, record)
  }

  claim if succeeds {
    is_sound(Node { parent: result, overrides }, earlier_groups, value_counts)
  }

  counts = @layout.node_counts()
  var input = nodes.Reader { record, counts }
  parent = input.parent(earlier_groups)
  overrides.clear()
  while input.setting() is some(setting) {
    invariant overrides + format.overrides_from(@file, record, input.position)
      == format.overrides(@file, record)
    invariant in_order(overrides) and every entry in overrides {
      entry.setting < input.least_setting and is_known(entry, value_counts)
    }

    value = input.value(nodes.width(value_counts[setting]))
    if value > value_counts[setting] { fail Damage.corrupt }
    overrides.push(Entry { setting, value })
  }

  parent
}

// Whether a node is what these bytes of the file say.
pub spec fn is_node(node: Node, file: [u8], record: [u8]) -> Bool {
  node.parent == format.parent(file, record) and node.overrides == format.overrides(file, record)
}

// Whether a node's parent comes before it, and its overrides are sorted and in the dictionary.
pub spec fn is_sound(node: Node, earlier_groups: Int, value_counts: [u32]) -> Bool {
  (if node.parent is some(parent) { parent < earlier_groups })
    and in_order(node.overrides)
    and every entry in node.overrides { is_known(entry, value_counts) }
}

pub spec fn is_known(entry: Entry, value_counts: [u32]) -> Bool {
  entry.setting < value_counts.size
    and entry.value <= min(value_counts[entry.setting], max_numbered)
}
