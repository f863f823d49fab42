// Restores one machine from just the blocks that it needs (see layout.stet).
//
// Each function here takes `fetch`, which puts a block's checked contents in a buffer. A lookup is
// so short that touching new memory is much of its cost, so the buffers are used again.
import ./blockfile { Damage }
import ./deltas
import ./family { resolve }
import ./fields
import ./fleet { Entry, own }
import ./layout { Column, Layout, Section }
import ./nodes { Width }
import ./own_values
import ./snapshot

// The block that was fetched last.
type Buffer { layout: Layout, position: Size = 0, content: List<u8> = [] }

inline fn Buffer.load<E>(
  edit self,
  section: Section,
  number: u32,
  fetch: fn(Size, edit List<u8>) fails E,
) {
  position = @layout.position(section, number)
  if position != @position { fetch(position, edit @content) }
  @position = position
}

fn Buffer.reader(self) -> fields.Reader { fields.Reader { rest: @content } }

// Returns the number of an item's block in its section, and how many items are before it there.
fn place(section: Section, item: u32) -> (u32, Size) {
  (u32(item / section.per_block), item % section.per_block)
}

// Returns one machine's settings as text, or none if there's no such machine.
pub fn look_up<E>(
  name: [u8],
  block_count: Size,
  fetch: fn(Size, edit List<u8>) fails E,
) -> List<u8>? {
  tested claim never panics

  var counts = List<u8>()
  fetch(0, edit counts)
  var buffer = Buffer { layout: Layout.parse(counts, block_count) }
  batch = try find_batch(name, edit buffer, fetch)
  (leaf, own_list) = try find_leaf(name, batch, edit buffer, fetch)
  var path = read_path(leaf, edit buffer, fetch)
  path.insert(0, own_values.entries(own_list))
  settings_text(resolve(path.map(overrides => overrides[..])), own_list, edit buffer, fetch)
}

// Returns the last batch whose first machine doesn't come after this one.
fn find_batch<E>(name: [u8], edit buffer: Buffer, fetch: fn(Size, edit List<u8>) fails E) -> u32? {
  var low = u32(0), high = buffer.layout.block_count(:index), names = deltas.Decoder.new()
  var found: u32? = none
  while low < high {
    middle = low + (high - low) / 2
    buffer.load(:index, middle, fetch)
    (first, end) = buffer.layout.items(:index, middle)
    var input = buffer.reader(), batch = first
    names.restart()
    while batch < end {
      names.advance(edit input)
      if name.less(names.record()) { break }
      found = u32(batch)
      batch += 1
    }

    if batch == first { high = middle } else if batch == end { low = middle + 1 } else { break }
  }

  found
}

// Returns the machine's packed node and its own values, if it's in this batch.
fn find_leaf<E>(
  name: [u8],
  batch: u32,
  edit buffer: Buffer,
  fetch: fn(Size, edit List<u8>) fails E,
) -> (List<u8>, List<u8>)? {
  buffer.load(:batches, batch, fetch)
  (first, end) = buffer.layout.items(:batches, batch)
  var input = buffer.reader(), names = deltas.Decoder.new()
  var found: (Size, [u8])? = none
  for at in 0..end - first {
    names.advance(edit input)
    record = input.sized()
    if names.record() == name { found = (at, record) }
  }

  (machine, leaf) = try found
  var own_list = List<u8>()
  own_values.read_batch(edit input, end - first, buffer.layout.settings, (at, value) => {
    if at == machine { own_values.put(edit own_list, value.setting, value.bytes) }
  })

  (copy leaf, own_list)
}

// Returns the overrides of each node from a leaf up to its root.
fn read_path<E>(
  leaf: [u8],
  edit buffer: Buffer,
  fetch: fn(Size, edit List<u8>) fails E,
) -> List<List<Entry>> {
  layout = buffer.layout
  var widths = List.filled(layout.block_count(:widths), List<u8>())
  var path = List<List<Entry>>(), record = copy leaf, earlier_groups = layout.groups
  loop {
    node = nodes.unpack(record, layout.node_counts(), earlier_groups, setting => {
      (number, skipped) = place(:widths, setting)
      if widths[number].is_empty() { fetch(layout.position(:widths, number), edit widths[number]) }
      Width.of(widths[number].get(skipped) else fail Damage.corrupt) else fail Damage.corrupt
    })

    path.push(node.overrides)
    earlier_groups = node.parent else return path
    (number, skipped) = place(:groups, earlier_groups)
    buffer.load(:groups, number, fetch)
    var input = buffer.reader()
    for _ in 0..skipped { _ = input.sized() }
    record.clear()
    record.extend(input.sized())
  }
}

// The entries are sorted, so each block of columns is read once, from its start.
fn settings_text<E>(
  entries: [Entry],
  own_list: [u8],
  edit buffer: Buffer,
  fetch: fn(Size, edit List<u8>) fails E,
) -> List<u8> {
  layout = buffer.layout
  var text = List<u8>(), names = deltas.Decoder.new(), values = deltas.Decoder.new()
  var rare_buffer = Buffer { layout }, own_left = own_values.values(own_list)
  text.reserve(entries.size * 64)
  for wanted in entries.chunks_by(entry => place(:columns, entry.setting).0) {
    number = place(:columns, wanted[0].setting).0
    buffer.load(:columns, number, fetch)
    var input = buffer.reader(), next = layout.items(:columns, number).0, column: [u8] = []
    names.restart()
    for entry in wanted {
      while next <= entry.setting {
        names.advance(edit input)
        column = input.sized()
        next += 1
      }

      if entry.value == own {
        value = own_left.next() else fail Damage.corrupt
        snapshot.write_setting(names.record(), value.bytes, edit text)
      } else {
        read_value(column, entry.value, edit values, edit rare_buffer, fetch)
        snapshot.write_setting(names.record(), values.record(), edit text)
      }
    }
  }

  text
}

// Leaves one of a column's values in the decoder.
inline fn read_value<E>(
  bytes: [u8],
  value: u32,
  edit values: deltas.Decoder,
  edit buffer: Buffer,
  fetch: fn(Size, edit List<u8>) fails E,
) {
  var input = fields.Reader { rest: bytes }
  column = Column.parse(edit input, buffer.layout)
  values.restart()
  if value <= column.common_count {
    for _ in 0..value { values.advance(edit input) }
    return
  }

  rare = value - column.common_count - 1
  if rare >= column.rare_count { fail Damage.corrupt }
  (number, skipped) = place(:rare_values, column.first_rare + rare)
  buffer.load(:rare_values, number, fetch)
  var rare_input = buffer.reader()
  for _ in 0..=skipped { values.advance(edit rare_input) }
}
