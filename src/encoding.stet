// Writes a family tree as an archive (see layout.stet).
import parallel
import ./blockfile
import ./deltas
import ./family { Family, Node }
import ./fields { put_sized }
import ./fleet { Entry, Machine, Setting }
import ./layout { Column, Layout, Section, version }
import ./nodes { Width }
import ./own_values

// Blocks are made on all cores, this many at a time, while the last ones are added to the file.
const blocks_per_round = 128

// How one setting's values are stored. `numbers` has the archive's number for each of the fleet's.
data Numbering { column: Column, width: Width, numbers: List<u32> }

type Encoder {
  layout: Layout,
  dictionary: [Setting],
  numberings: List<Numbering>,
  rare_values: List<[u8]>,
  machines: [Machine],
  family: read Family,
}

// `is_common` picks the values to keep beside their setting's name, where every lookup reads them.
pub fn encode(
  dictionary: [Setting],
  machines: [Machine],
  family: Family,
  is_common: fn(Entry) -> Bool,
) -> List<u8> {
  var numberings = List<Numbering>(), rare_values = List<[u8]>()
  for at, setting in dictionary {
    common = List.filled_by(setting.values.size, index => {
      is_common(Entry { setting: u32(at), value: u32(index + 1) })
    })

    numberings.push(Numbering.of(common, u32(rare_values.size)))
    for index, value in setting.values {
      if not common[index] { rare_values.push(value) }
    }
  }

  layout = Layout {
    settings: u32(dictionary.size),
    rare_values: u32(rare_values.size),
    groups: u32(family.groups.size),
    machines: u32(machines.size),
  }

  Encoder { layout, dictionary, numberings, rare_values, machines, family }.file()
}

fn Numbering.of(is_common: [Bool], first_rare: u32) -> Numbering {
  common_count = u32(is_common.count(common => common))
  var numbers: List<u32> = [0], last_common = u32(0), last_rare = common_count
  for common in is_common {
    edit last = if common { last_common } else { last_rare }
    last += 1
    numbers.push(last)
  }

  column = Column { common_count, rare_count: last_rare - common_count, first_rare }
  Numbering { column, width: nodes.width(last_rare), numbers }
}

fn Encoder.file(self) -> List<u8> {
  var file = blockfile.Writer.new(@layout.total_blocks()), made: List<List<u8>> = [[]]
  @layout.put(edit made[0])
  for section in Section.all {
    block_count = Int(@layout.block_count(section))
    for first in 0..block_count by blocks_per_round {
      size = min(blocks_per_round, block_count - first)
      (next, _) = parallel.both_complete(
        () => parallel.filled_by(size, at => @block(section, u32(first + at))),
        () => for block in made { file.add(block) },
      )

      made = next
    }
  }

  for block in made { file.add(block) }
  file.finish(version, @layout.total_blocks())
}

fn Encoder.block(self, section: Section, number: u32) -> List<u8> {
  (first, end) = @layout.items(section, number)
  var out = List<u8>(), scratch = List<u8>(), strings = deltas.Encoder {}
  for at in first..end {
    match section {
      :widths => out.push(u8(@numberings[at].width))
      :columns => {
        strings = strings.put(@dictionary[at].name, edit out)
        @put_column(at, edit scratch, edit out)
      }
      :rare_values => strings = strings.put(@rare_values[at], edit out)
      :index => strings = strings.put(@machines[at * Section.batches.per_block].name, edit out)
      :groups => @put_node(@family.groups[at], edit scratch, edit out)
      :batches => {
        strings = strings.put(@machines[at].name, edit out)
        @put_node(@family.leaves[at], edit scratch, edit out)
      }
    }
  }

  if section == :batches { own_values.put_batch(@machines[first..end], edit out) }
  out
}

fn Encoder.put_column(self, setting: Size, edit scratch: List<u8>, edit out: List<u8>) {
  numbering = @numberings[setting]
  scratch.clear()
  numbering.column.put(edit scratch)
  for index, value in @dictionary[setting].values {
    is_common = numbering.numbers[index + 1] <= numbering.column.common_count
    if is_common { put_sized(edit scratch, value) }
  }

  put_sized(edit out, scratch)
}

fn Encoder.put_node(self, node: Node, edit scratch: List<u8>, edit out: List<u8>) {
  scratch.clear()
  nodes.pack(node, @layout.node_counts(), edit scratch, entry => {
    numbering = @numberings[entry.setting]
    (numbering.numbers[entry.value], numbering.width)
  })

  put_sized(edit out, scratch)
}
