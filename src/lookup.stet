// Restores one machine from just the blocks that it needs (see layout.stet).
//
// Each function here takes `fetch`, which puts a block's checked contents in a buffer. A lookup is
// so short that touching new memory is much of its cost, so the buffers are used again.
import ./blockfile { Damage }
import ./deltas
import ./fields { put_first }
import ./fleet { Entry, absent, own }
import ./layout { Column, Layout, Section }
import ./nodes { Width }
import ./own_values { OwnValue }

// Room is made at once for this much. Memory that's never touched costs nothing.
const expected_text = 128 << 10
const expected_block = 32 << 10

// The block that was fetched last.
type Buffer { layout: Layout, position: Size = 0, content: List<u8> = [] }

inline fn Buffer.load<E>(
  edit self,
  section: Section,
  number: u32,
  fetch: fn(Size, edit List<u8>) fails E,
) {
  position = @layout.position(section, number)
  if position != @position { fetch(position, edit @content) }
  @position = position
}

fn Buffer.reader(self) -> fields.Reader { fields.Reader { rest: @content } }

// Returns the number of an item's block in its section, and how many items are before it there.
fn place(section: Section, item: u32) -> (u32, Size) {
  (u32(item / section.per_block), item % section.per_block)
}

// Returns one machine's settings as text, or none if there's no such machine.
pub fn look_up<E>(
  name: [u8],
  block_count: Size,
  fetch: fn(Size, edit List<u8>) fails E,
) -> List<u8>? {
  tested claim never panics

  var content = List<u8>()
  content.reserve(expected_block)
  fetch(0, edit content)
  var buffer = Buffer { layout: Layout.parse(content, block_count), content }
  batch = try find_batch(name, edit buffer, fetch)
  (leaf, own_list) = try find_leaf(name, batch, edit buffer, fetch)
  var choices = Choices { blocks: List.filled(buffer.layout.block_count(:columns), List<u32>()) }
  for value in own_list { choices.offer(Entry { setting: value.setting, value: own }) }

  walk_path(leaf, edit choices, edit buffer, fetch)
  settings_text(choices, own_list, edit buffer, fetch)
}

// The value number that's been chosen for each setting so far, by blocks of columns. A block has no
// list until it's needed.
type Choices { blocks: List<List<u32>> }

// No setting has enough values for this to be one of them.
const unchosen: u32 = own - 1

// Overrides are offered from the leaf upward, so the first for a setting is the one that counts.
inline fn Choices.offer(edit self, entry: Entry) {
  (number, skipped) = place(:columns, entry.setting)
  edit block = @blocks[number]
  if block.is_empty() { block = List.filled(Section.columns.per_block, unchosen) }
  block[skipped] = if block[skipped] == unchosen { entry.value } else { block[skipped] }
}

// Returns the last batch whose first machine doesn't come after this one.
fn find_batch<E>(name: [u8], edit buffer: Buffer, fetch: fn(Size, edit List<u8>) fails E) -> u32? {
  var low = u32(0), high = buffer.layout.block_count(:index), names = deltas.Decoder.new()
  var found: u32? = none
  while low < high {
    middle = low + (high - low) / 2
    buffer.load(:index, middle, fetch)
    (first, end) = buffer.layout.items(:index, middle)
    var input = buffer.reader(), batch = first
    names.restart()
    while batch < end {
      names.advance(edit input)
      if name.less(names.record()) { break }
      found = u32(batch)
      batch += 1
    }

    if batch == first { high = middle } else if batch == end { low = middle + 1 } else { break }
  }

  found
}

// Returns the machine's packed node and its own values, if it's in this batch.
fn find_leaf<E>(
  name: [u8],
  batch: u32,
  edit buffer: Buffer,
  fetch: fn(Size, edit List<u8>) fails E,
) -> (List<u8>, List<OwnValue>)? {
  buffer.load(:batches, batch, fetch)
  (first, end) = buffer.layout.items(:batches, batch)
  var input = buffer.reader()
  members = deltas.read_named(edit input, end - first)
  at = try members.find_where(member => member.name == name)
  var lists = own_values.read_batch(input.rest, members.size, buffer.layout.settings, at, at + 1)
  (copy members[at].body, lists[at].take())
}

// Offers the overrides of each node from a leaf up to its root.
fn walk_path<E>(
  leaf: [u8],
  edit choices: Choices,
  edit buffer: Buffer,
  fetch: fn(Size, edit List<u8>) fails E,
) {
  layout = buffer.layout
  var widths = List.filled(layout.block_count(:widths), List<u8>())
  var above = read_node(leaf, layout.groups, layout, edit widths, edit choices, fetch)
  while above is some(group) {
    (number, skipped) = place(:groups, group)
    buffer.load(:groups, number, fetch)
    var input = buffer.reader()
    for _ in 0..skipped { _ = input.sized() }
    above = read_node(input.sized(), group, layout, edit widths, edit choices, fetch)
  }
}

// Offers a node's overrides, and returns its parent. `widths` has the blocks of them read so far.
fn read_node<E>(
  record: [u8],
  earlier_groups: u32,
  layout: Layout,
  edit widths: [List<u8>],
  edit choices: Choices,
  fetch: fn(Size, edit List<u8>) fails E,
) -> u32? {
  var input = nodes.Reader { record, counts: layout.node_counts() }
  parent = input.parent(earlier_groups)
  while input.setting() is some(setting) {
    (number, skipped) = place(:widths, setting)
    if widths[number].is_empty() { fetch(layout.position(:widths, number), edit widths[number]) }
    width = Width.of(widths[number].get(skipped) else fail Damage.corrupt) else fail Damage.corrupt
    choices.offer(Entry { setting, value: input.value(width) })
  }

  parent
}

fn settings_text<E>(
  choices: Choices,
  own_list: [OwnValue],
  edit buffer: Buffer,
  fetch: fn(Size, edit List<u8>) fails E,
) -> List<u8> {
  layout = buffer.layout
  var text = List<u8>(), names = deltas.Decoder.new(), rare_buffer = Buffer { layout }
  var own_done = 0
  text.reserve(expected_text)
  for number, values in choices.blocks {
    last = values.find_last_where(value => value != absent and value != unchosen) else continue
    buffer.load(:columns, u32(number), fetch)
    var input = buffer.reader()
    names.restart()
    for value in values[..last + 1] {
      names.advance(edit input)
      size = input.number()
      var column = copy input
      _ = input.bytes(size)
      if value == absent or value == unchosen { continue }

      names.put_record(edit text)
      text.push('=')
      if value == own {
        text.extend(own_list[own_done].bytes)
        own_done += 1
      } else {
        put_value(edit column, size, value, edit text, edit rare_buffer, fetch)
      }

      text.push('\n')
    }
  }

  text
}

// Appends one of the values of the column that's the next `size` bytes of the input.
inline fn put_value<E>(
  edit input: fields.Reader,
  size: Size,
  value: u32,
  edit text: List<u8>,
  edit buffer: Buffer,
  fetch: fn(Size, edit List<u8>) fails E,
) {
  after = input.rest.size - size
  column = Column.parse(edit input, buffer.layout)
  if value > column.common_count {
    put_rare_value(column, value - column.common_count - 1, edit text, edit buffer, fetch)
    return
  }

  for _ in 1..value { _ = input.sized() }
  value_size = input.number()
  if value_size > input.rest.size or input.rest.size - value_size < after { fail Damage.corrupt }
  put_first(edit text, input.rest, value_size)
}

fn put_rare_value<E>(
  column: Column,
  index: u32,
  edit text: List<u8>,
  edit buffer: Buffer,
  fetch: fn(Size, edit List<u8>) fails E,
) {
  if index >= column.rare_count { fail Damage.corrupt }
  (number, skipped) = place(:rare_values, column.first_rare + index)
  buffer.load(:rare_values, number, fetch)
  var input = buffer.reader(), values = deltas.Decoder.new()
  for _ in 0..=skipped { values.advance(edit input) }
  text.extend(values.record())
}
