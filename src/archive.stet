// Decodes a whole archive (see layout.stet). Its machines are decoded a batch at a time, when
// they're asked for.
import parallel
import ./blockfile { Damage, Header }
import ./deltas
import ./family { Leaf, Node }
import ./fields
import ./fleet { Entry, Setting }
import ./layout { Column, Layout, Section, version }
import ./nodes
import ./own_values

const expected_own_bytes = 320

data Blocks { file: [u8], header: Header, layout: Layout }

// A setting's values are in the order of their numbers in the archive, which isn't sorted.
pub type Archive {
  pub readonly dictionary: List<Setting>,
  pub readonly groups: List<Node>,
  value_counts: List<u32>,
  first_names: List<List<u8>>,
  blocks: Blocks,
}
  claim @value_counts.size == @blocks.layout.settings
  claim @first_names.size == @blocks.layout.block_count(:batches)

// Reads and checks everything but the batches.
pub fn Archive.open(file: [u8]) -> Archive {
  claim never panics

  header = Header.parse(file, file.size)
  if header.version != version { fail Damage.other_version }
  blocks = Blocks { file, header, layout: Layout.parse(header.block(file, 0), header.count) }
  dictionary = blocks.dictionary()
  value_counts = dictionary.map(setting => u32.of(setting.values.size) else fail Damage.corrupt)
  blocks.check_widths(value_counts)

  group_blocks = parallel.filled_by(blocks.layout.block_count(:groups), number => {
    blocks.groups(u32(number), value_counts)
  })

  var groups = List<Node>()
  groups.reserve_exact(group_blocks.size * Section.groups.per_block)
  for block in take group_blocks { groups.append(block) }
  Archive { dictionary, groups, value_counts, first_names: blocks.strings(:index), blocks }
}

pub fn Archive.machine_count(self) -> Size { @blocks.layout.machines }

// Returns how many machines are in each batch but the last.
pub fn Archive.batch_size(self) -> Size { Section.batches.per_block }

pub fn Archive.batch_count(self) -> Size { @first_names.size }

// Reads and checks one batch, apart from its nodes, which it returns still packed. `name` and `own`
// get each machine's position in the batch, with its name or one of its own values.
pub inline fn Archive.packed_batch<E>(
  self,
  number: Size,
  name: fn(Size, [u8]) fails E,
  own: fn(Size, own_values.Value) fails E,
) -> List<[u8]> {
  from self
  require number < @batch_count()

  (first, end) = @blocks.layout.items(:batches, u32(number))
  var input = @blocks.reader(:batches, u32(number)), names = deltas.Decoder.new()
  var records = List<[u8]>()
  records.reserve_exact(end - first)
  for at in 0..end - first {
    names.advance(edit input)
    if at == 0 and names.record() != @first_names[number] { fail Damage.corrupt }
    name(at, names.record())
    records.push(input.sized())
  }

  own_values.read_batch(edit input, records.size, @blocks.layout.settings, own)
  records
}

// Checks a machine's packed node, visits its overrides, and returns its parent.
pub inline fn Archive.read_leaf(self, record: [u8], visit: fn(Entry)) -> u32? {
  read_node(record, @blocks.layout, @blocks.layout.groups, @value_counts, visit)
}

pub fn Archive.parent_of(self, record: [u8]) -> u32? {
  nodes.parent(record, @blocks.layout.node_counts(), @blocks.layout.groups)
}

// Reads and checks one batch of machines.
pub fn Archive.batch(self, number: Size) -> List<Leaf> {
  require number < @batch_count()
  claim never panics

  var names = List<List<u8>>(), lists = List.filled(@batch_size(), List<u8>())
  records = @packed_batch(
    number,
    (_, name) => names.push(copy name),
    (at, value) => {
      if lists[at].is_empty() { lists[at].reserve(expected_own_bytes) }
      own_values.put(edit lists[at], value.setting, value.bytes)
    },
  )

  List.filled_by(records.size, at => {
    node = checked_node(records[at], @blocks.layout, @blocks.layout.groups, @value_counts)
    Leaf { name: names[at].take(), node, own: lists[at].take() }
  })
}

// Reads and checks all the batches.
pub fn Archive.leaves(self) -> List<Leaf> {
  var leaves = List<Leaf>()
  for batch in take parallel.filled_by(@batch_count(), number => @batch(number)) {
    leaves.append(batch)
  }

  leaves
}

fn Blocks.reader(self, section: Section, number: u32) -> fields.Reader {
  fields.Reader { rest: @header.block(@file, @layout.position(section, number)) }
}

// Returns all that's in a section of strings.
fn Blocks.strings(self, section: Section) -> List<List<u8>> {
  claim if succeeds { result.size == @layout.item_count(section) }

  var strings = List<List<u8>>()
  for number in 0..@layout.block_count(section) {
    invariant strings.size == min(number * section.per_block, @layout.item_count(section))

    (first, end) = @layout.items(section, number)
    strings.append(deltas.decode(@reader(section, number).rest, end - first))
  }

  strings
}

fn Blocks.dictionary(self) -> List<Setting> {
  claim if succeeds { result.size == @layout.settings }

  var rare_values = @strings(:rare_values), rare_taken = 0, dictionary = List<Setting>()
  for number in 0..@layout.block_count(:columns) {
    invariant dictionary.size == min(number * Section.columns.per_block, @layout.settings)
    invariant 0 <= rare_taken <= rare_values.size == @layout.rare_values

    (first, end) = @layout.items(:columns, number)
    var input = @reader(:columns, number), names = deltas.Decoder.new()
    for setting in first..end {
      invariant dictionary.size == setting
      invariant 0 <= rare_taken <= rare_values.size == @layout.rare_values

      names.advance(edit input)
      var body = fields.Reader { rest: input.sized() }
      column = Column.parse(edit body, @layout)
      var values = List<List<u8>>()
      for _ in 0..column.common_count { values.push(copy body.sized()) }
      body.expect_end()
      if column.rare_count > 0 and column.first_rare != rare_taken { fail Damage.corrupt }
      for edit value in rare_values[rare_taken..rare_taken + column.rare_count] {
        values.push(value.take())
      }

      rare_taken += column.rare_count
      dictionary.push(Setting { name: copy names.record(), values })
    }

    input.expect_end()
  }

  dictionary
}

// Only a lookup needs the widths, since it doesn't read every setting's count of values.
fn Blocks.check_widths(self, value_counts: [u32]) {
  for number in 0..@layout.block_count(:widths) {
    (first, end) = @layout.items(:widths, number)
    widths = value_counts[first..end].map(count => u8(nodes.width(count)))
    if @reader(:widths, number).rest != widths { fail Damage.corrupt }
  }
}

fn Blocks.groups(self, number: u32, value_counts: [u32]) -> List<Node> {
  (first, end) = @layout.items(:groups, number)
  var input = @reader(:groups, number), groups = List<Node>()
  for group in first..end {
    groups.push(checked_node(input.sized(), @layout, u32(group), value_counts))
  }

  input.expect_end()
  groups
}

fn checked_node(record: [u8], layout: Layout, earlier_groups: u32, value_counts: [u32]) -> Node {
  var overrides = List<Entry>()
  overrides.reserve_exact(layout.node_counts().expected_overrides(record))
  parent = read_node(record, layout, earlier_groups, value_counts, entry => overrides.push(entry))
  Node { parent, overrides }
}

inline fn read_node(
  record: [u8],
  layout: Layout,
  earlier_groups: u32,
  value_counts: [u32],
  visit: fn(Entry),
) -> u32? {
  nodes.read(
    record,
    layout.node_counts(),
    earlier_groups,
    setting => nodes.width(value_counts[setting]),
    entry => {
      if entry.value > value_counts[entry.setting] { fail Damage.corrupt }
      visit(entry)
    },
  )
}
