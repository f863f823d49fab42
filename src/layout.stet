// How a family tree is laid out as blocks (see blockfile.stet), so that restoring one machine reads
// few of them. The file's count is the number of blocks. In order, they hold:
//
//   counts       the numbers of settings, rare values, groups and machines
//   widths       a byte for each setting, with the number of bits that its values take in a node
//   columns      for each setting, its name, and then its Column after that column's size
//   rare values  those that aren't in their setting's column
//   index        the name of each batch's first machine
//   groups       for each group, its node's size and its node (see nodes.stet)
//   batches      for each machine, its name, its node's size and its node, and then all their own
//                values (see own_values.stet)
//
// Numbers are varints. The names in a block are one list of deltas (see deltas.stet), and so are
// the rare values in one.
import ./blockfile { Damage }
import ./fields { put_number }
import ./format
import ./nodes

pub const version = 2

pub table Section | per_block: Size {
  widths          | 4096
  columns         | 128
  rare_values     | 64
  index           | 64
  groups          | 32
  batches         | 32
}

pub data Layout { settings: u32, rare_values: u32, groups: u32, machines: u32 }

pub fn Layout.node_counts(self) -> nodes.Counts {
  nodes.Counts { settings: @settings, groups: @groups }
}

pub fn Layout.item_count(self, section: Section) -> u32 {
  match section {
    :widths | :columns => @settings
    :rare_values => @rare_values
    :index => u32(Int(@machines).ceil_div(Section.batches.per_block))
    :groups => @groups
    :batches => @machines
  }
}

pub fn Layout.block_count(self, section: Section) -> u32 {
  u32(Int(@item_count(section)).ceil_div(section.per_block))
}

// Returns the positions of the items in one of a section's blocks, from the first to past the last.
pub fn Layout.items(self, section: Section, block: u32) -> (Size, Size) {
  first = Int(block) * section.per_block
  (first, min(first + section.per_block, Int(@item_count(section))))
}

// Returns the number in the file of one of a section's blocks.
pub fn Layout.position(self, section: Section, block: u32) -> Size {
  1 + Int(block) + Section.all[..Int(section)].sum(earlier => Int(@block_count(earlier)))
}

pub fn Layout.total_blocks(self) -> Size { @position(:batches, @block_count(:batches)) }

pub fn Layout.put(self, edit out: List<u8>) {
  for count in [@settings, @rare_values, @groups, @machines] { put_number(edit out, count) }
}

pub fn Layout.parse(block: [u8], total_blocks: Size) -> Layout {
  claim if succeeds { result == format.counts(block) }

  var input = fields.Reader { rest: block }
  layout = Layout {
    settings: input.u32(),
    rare_values: input.u32(),
    groups: input.u32(),
    machines: input.u32(),
  }

  input.expect_end()
  if layout.total_blocks() != total_blocks { fail Damage.corrupt }
  layout
}

// A setting's values are numbered from 1. The common ones come first, and follow this in the
// column, each after its size. The others are `rare_count` of the rare values, starting at
// `first_rare`.
pub data Column { common_count: u32, rare_count: u32, first_rare: u32 }

pub fn Column.put(self, edit out: List<u8>) {
  put_number(edit out, 2 * Int(@common_count) + Int(@rare_count > 0))
  if @rare_count > 0 {
    put_number(edit out, @rare_count)
    put_number(edit out, @first_rare)
  }
}

pub inline fn Column.parse(edit input: fields.Reader, layout: Layout) -> Column {
  claim if succeeds {
    result.common_count == format.common_count(old input.rest)
      and input.rest == format.common_values(old input.rest)
      and (result.rare_count == 0 or result.first_rare == format.first_rare(old input.rest))
      and result.first_rare + result.rare_count <= layout.rare_values
  }

  head = input.u32()
  if head & 1 == 0 {
    return Column { common_count: head / 2, rare_count: 0, first_rare: 0 }
  }

  column = Column { common_count: head / 2, rare_count: input.u32(), first_rare: input.u32() }
  if Int(column.first_rare) + column.rare_count > layout.rare_values { fail Damage.corrupt }
  column
}
