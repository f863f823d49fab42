// Restores one machine from just the blocks that it needs (see layout.stet).
//
// A lookup is so short that touching new memory is much of its cost, so its buffers are used again.
//
// The claims are about any `file` that agrees with all that was read.
import ./blockfile { Damage, Reader }
import ./deltas
import ./fields
import ./fleet { Entry, absent, own }
import ./format
import ./layout { Column, Layout, Section }
import ./meaning { inherited, override_of }
import ./nodes { Width }
import ./own_values { OwnValue }

// Room is made at once for this much. Memory that's never touched costs nothing.
const expected_text = 128 << 10
const expected_block = 32 << 10

// Returns one machine's settings as text, or none if there's no such machine.
pub fn look_up(name: [u8], source: Reader) -> List<u8>? {
  claim never panics

  // It only ever returns the settings of a machine with this name.
  claim every file: List<u8> {
    if succeeds and source.holds(file) and result is some(text) {
      any machine in 0..format.layout(file).machines {
        format.machine_name(file, machine) == name and text == meaning.settings_text(file, machine)
      }
    }
  }

  // It doesn't overlook a machine.
  claim every file: List<u8> {
    if succeeds and source.holds(file) and result is none and meaning.is_searchable(file) {
      every machine in 0..format.layout(file).machines {
        format.machine_name(file, machine) != name
      }
    }
  }

  var content = List<u8>()
  content.reserve(expected_block)
  source.read(0, edit content)
  var buffer = Buffer { layout: Layout.parse(content, source.header.count), content }
  prove every file: List<u8> {
    if meaning.is_searchable(file) {
      every machine in 0..format.layout(file).machines {
        belongs_in(format.machine_name(file, machine), machine / Section.batches.per_block, file)
      }
    }
  }

  batch = try find_batch(name, edit buffer, source)
  leaf = try find_leaf(name, batch, edit buffer, source)
  choices = choose_values(leaf, edit buffer, source)
  settings_text(leaf, choices, edit buffer, source)
}

// The section's block that was read last. None of those has position 0.
type Buffer { layout: Layout, position: Size = 0, content: List<u8> = [] }

spec fn Buffer.is_from(self, file: [u8]) -> Bool {
  @layout == format.layout(file)
    and (@position == 0 or @content == format.file_block(file, @position))
}

inline fn Buffer.load(edit self, section: Section, number: u32, source: Reader) {
  claim @layout == old @layout
  claim every file: List<u8> {
    if succeeds and source.holds(file) and (old self).is_from(file) {
      @is_from(file) and @content == format.block(file, section, number)
    }
  }

  position = @layout.position(section, number)
  if position != @position { source.read(position, edit @content) }
  @position = position
}

fn Buffer.reader(self) -> fields.Reader { fields.Reader { rest: @content } }

// Returns the number of an item's block in its section, and how many items are before it there.
inline fn place(section: Section, item: u32) -> (u32, Size) {
  (u32(item / section.per_block), item % section.per_block)
}

// Returns the last batch whose first machine doesn't come after this one.
fn find_batch(name: [u8], edit buffer: Buffer, source: Reader) -> u32? {
  claim buffer.layout == old buffer.layout
  claim if succeeds and result is some(batch) { batch < buffer.layout.block_count(:batches) }
  claim every file: List<u8> {
    if succeeds and source.holds(file) and (old buffer).is_from(file) {
      buffer.is_from(file) and every batch: u32 {
        if belongs_in(name, batch, file) { result == batch }
      }
    }
  }

  spec per_block = Section.index.per_block
  var low = u32(0), high = buffer.layout.block_count(:index), names = deltas.Decoder.new()
  var found: u32? = none
  while low < high {
    invariant every file: List<u8> {
      if source.holds(file) and (old buffer).is_from(file) {
        buffer.is_from(file) and every wanted: u32 {
          if belongs_in(name, wanted, file) {
            wanted < high * per_block and (found == wanted or wanted >= low * per_block)
          }
        }
      }
    }

    middle = low + (high - low) / 2
    buffer.load(:index, middle, source)
    (first, end) = buffer.layout.items(:index, middle)
    passed = count_not_after(name, buffer.content, end - first, edit names)
    prove every file: List<u8> {
      if source.holds(file) and (old buffer).is_from(file) {
        (passed == 0 or not name.less(format.string(file, :index, first + passed - 1)))
          and (first + passed == end or name.less(format.string(file, :index, first + passed)))
      }
    }

    if passed > 0 { found = u32(first + passed - 1) }
    if passed == 0 {
      high = middle
    } else if first + passed == end {
      low = middle + 1
    } else {
      break
    }
  }

  found
}

// Whether the batches that the index puts after this name are just those after this one.
spec fn belongs_in(name: [u8], batch: Int, file: [u8]) -> Bool {
  batch < format.layout(file).block_count(:batches)
    and every other in 0..format.layout(file).block_count(:batches) {
      name.less(format.string(file, :index, other)) == (other > batch)
    }
}

// Returns how many of a block's names are passed before one that comes after this name.
inline fn count_not_after(
  name: [u8],
  block: [u8],
  count: Size,
  edit names: deltas.Decoder,
) -> Size {
  claim if succeeds {
    result <= count
      and (result == 0 or not name.less(format.delta(block, result).record))
      and (result == count or name.less(format.delta(block, result + 1).record))
  }

  var input = fields.Reader { rest: block }
  names.restart()
  for passed in 0..count {
    invariant names.state(input.rest) == format.delta(block, passed)

    names.advance(edit input)
    if name.less(names.record()) { return passed }
  }

  count
}

// A machine's number, its packed node and its own values.
data Leaf { machine: Size, record: List<u8>, own: List<OwnValue> }

spec fn Leaf.is_from(self, file: [u8]) -> Bool {
  @record == format.leaf(file, @machine) and every setting: u32 {
    own_values.find(@own, setting) == format.own_value(file, @machine, setting)
  }
}

// Returns the machine, if it's in this batch.
fn find_leaf(name: [u8], batch: u32, edit buffer: Buffer, source: Reader) -> Leaf? {
  require batch < buffer.layout.block_count(:batches)
  claim buffer.layout == old buffer.layout
  claim if succeeds and result is some(leaf) {
    leaf.machine < buffer.layout.machines
      and own_values.are_sorted(leaf.own, buffer.layout.settings)
  }

  claim every file: List<u8> {
    if succeeds and source.holds(file) and (old buffer).is_from(file) {
      buffer.is_from(file)
        and if result is some(leaf) {
          leaf.is_from(file) and format.machine_name(file, leaf.machine) == name
        } else {
          every machine in 0..buffer.layout.machines {
            machine / Section.batches.per_block != batch
              or format.machine_name(file, machine) != name
          }
        }
    }
  }

  buffer.load(:batches, batch, source)
  (first, end) = buffer.layout.items(:batches, batch)
  var input = buffer.reader()
  members = deltas.read_named(edit input, end - first)

  at = try members.find_where(member => member.name == name)
  var lists = own_values.read_batch(input.rest, members.size, buffer.layout.settings, at, at + 1)
  Leaf { machine: first + at, record: copy members[at].body, own: replace(edit lists[at], []) }
}

// The value number that's been chosen for each setting so far, by blocks of columns. A block has no
// list until it's needed.
type Choices { blocks: List<List<u32>> }

// No setting has enough values for this to be one of them.
const unchosen: u32 = own - 1

spec fn Choices.fits(self, layout: Layout) -> Bool {
  @blocks.size == layout.block_count(:columns)
    and every block in @blocks { block.is_empty() or block.size == Section.columns.per_block }
}

spec fn Choices.of(self, setting: Int) -> u32? {
  block = @blocks.get(setting / Section.columns.per_block) else return none
  value = block.get(setting % Section.columns.per_block) else return none
  if value == unchosen { none } else { value }
}

// Overrides are offered from the leaf upward, so the first for a setting is the one that counts.
inline fn Choices.offer(edit self, entry: Entry, layout: Layout) {
  proved require @fits(layout), entry.setting < layout.settings, entry.value != unchosen
  claim @fits(layout) and every setting: u32 {
    @of(setting)
      == if setting == entry.setting {
        some((old self).of(setting) else entry.value)
      } else {
        (old self).of(setting)
      }
  }

  (number, skipped) = place(:columns, entry.setting)
  edit block = @blocks[number]
  if block.is_empty() { block = List.filled(Section.columns.per_block, unchosen) }
  block[skipped] = if block[skipped] == unchosen { entry.value } else { block[skipped] }
}

// Whether `own` is chosen for just the settings that have an own value, and nothing is chosen for
// a setting that the archive lacks.
spec fn Choices.has_own(self, list: [OwnValue], layout: Layout) -> Bool {
  @fits(layout) and every setting: u32 {
    (@of(setting) == own) == (own_values.find(list, setting) is not none)
      and (setting < layout.settings or @of(setting) is none)
  }
}

// Whether the choices, and then what's inherited from this group, give the leaf's nearest values.
spec fn Choices.leads_to(self, above: u32?, leaf: Leaf, file: [u8]) -> Bool {
  every setting: u32 {
    @of(setting) == own
      or (@of(setting) else inherited(file, above, setting))
        == meaning.nearest(file, leaf.record, setting)
  }
}

// Offers a machine's own values, and then the overrides of each node from its leaf up to its root.
fn choose_values(leaf: Leaf, edit buffer: Buffer, source: Reader) -> Choices {
  proved require own_values.are_sorted(leaf.own, buffer.layout.settings)
  claim buffer.layout == old buffer.layout
  claim if succeeds { result.has_own(leaf.own, buffer.layout) }
  claim every file: List<u8> {
    if succeeds and source.holds(file) and (old buffer).is_from(file) {
      buffer.is_from(file) and result.leads_to(none, leaf, file)
    }
  }

  layout = buffer.layout
  var choices = Choices { blocks: List.filled(layout.block_count(:columns), List<u32>()) }
  for done, value in leaf.own {
    invariant choices.has_own(leaf.own[..done], layout)
    invariant every setting: u32 { choices.of(setting) is none or choices.of(setting) == own }

    choices.offer(Entry { setting: value.setting, value: own }, layout)
  }

  var widths = Widths { layout, blocks: List.filled(layout.block_count(:widths), List<u8>()) }
  var above = read_node(leaf.record, layout.groups, edit widths, edit choices, source)
  while above is some(group) {
    invariant choices.has_own(leaf.own, layout)
    invariant every file: List<u8> {
      if source.holds(file) and (old buffer).is_from(file) {
        buffer.is_from(file) and widths.is_from(file) and choices.leads_to(above, leaf, file)
      }
    }

    (number, skipped) = place(:groups, group)
    buffer.load(:groups, number, source)
    record = fields.sized_at(buffer.content, skipped)
    prove every file: List<u8> {
      if source.holds(file) and (old buffer).is_from(file) { record == format.group(file, group) }
    }

    above = read_node(record, group, edit widths, edit choices, source)
  }

  choices
}

// The blocks of widths. One is empty until it's needed.
type Widths { layout: Layout, blocks: List<List<u8>> }

spec fn Widths.fits(self) -> Bool { @blocks.size == @layout.block_count(:widths) }

spec fn Widths.is_from(self, file: [u8]) -> Bool {
  @layout == format.layout(file)
    and every at, block in @blocks { block.is_empty() or block == format.block(file, :widths, at) }
}

inline fn Widths.of(edit self, setting: u32, source: Reader) -> Width {
  proved require @fits(), setting < @layout.settings
  claim @fits() and @layout == old @layout
  claim every file: List<u8> {
    if succeeds and source.holds(file) and (old self).is_from(file) {
      @is_from(file) and result == format.width(file, setting)
    }
  }

  (number, skipped) = place(:widths, setting)
  if @blocks[number].is_empty() {
    source.read(@layout.position(:widths, number), edit @blocks[number])
  }

  Width.of(@blocks[number].get(skipped) else fail Damage.corrupt) else fail Damage.corrupt
}

// Offers a node's overrides, and returns its parent.
fn read_node(
  record: [u8],
  earlier_groups: u32,
  edit widths: Widths,
  edit choices: Choices,
  source: Reader,
) -> u32? {
  spec counts = (old widths).layout
  proved require widths.fits(), choices.fits(widths.layout)
  claim if succeeds {
    widths.fits()
      and widths.layout == counts
      and choices.adds_to(old choices, counts)
      and (if result is some(parent) { parent < earlier_groups })
  }

  claim every file: List<u8> {
    if succeeds and source.holds(file) and (old widths).is_from(file) {
      widths.is_from(file) and result == format.parent(file, record) and every setting: u32 {
        choices.of(setting)
          == ((old choices).of(setting) else override_of(format.overrides(file, record), setting))
      }
    }
  }

  layout = widths.layout
  var input = nodes.Reader { record, counts: layout.node_counts() }
  parent = input.parent(earlier_groups)
  spec var offered: List<Entry> = []
  while input.setting() is some(setting) {
    invariant every other: u32 {
      choices.of(other) == ((old choices).of(other) else override_of(offered, other))
    }

    invariant every file: List<u8> {
      if source.holds(file) and (old widths).is_from(file) {
        widths.is_from(file)
          and offered + format.overrides_from(file, record, input.position)
            == format.overrides(file, record)
      }
    }

    entry = Entry { setting, value: input.value(widths.of(setting, source)) }
    choices.offer(entry, layout)
    spec offered += [entry]
  }

  parent
}

// Whether any new choice is of a value in the dictionary, and not an own one.
spec fn Choices.adds_to(self, earlier: Choices, layout: Layout) -> Bool {
  @fits(layout) and every setting: u32 {
    @of(setting) == earlier.of(setting)
      or (earlier.of(setting) is none and @of(setting) != own and setting < layout.settings)
  }
}

fn settings_text(leaf: Leaf, choices: Choices, edit buffer: Buffer, source: Reader) -> List<u8> {
  proved require own_values.are_sorted(leaf.own, buffer.layout.settings)
  proved require choices.has_own(leaf.own, buffer.layout)
  claim every file: List<u8> {
    if succeeds
        and source.holds(file)
        and (old buffer).is_from(file)
        and is_chosen(choices, leaf, file) {
      result == meaning.settings_text(file, leaf.machine)
    }
  }

  spec per_block = Section.columns.per_block
  var text = List<u8>(), names = deltas.Decoder.new(), own_done = 0
  var rare_buffer = Buffer { layout: buffer.layout }
  text.reserve(expected_text)
  for number, values in choices.blocks {
    invariant buffer.layout == old buffer.layout and rare_buffer.layout == buffer.layout
    invariant own_values.is_split(leaf.own, own_done, number * per_block)
    invariant every file: List<u8> {
      if source.holds(file) and (old buffer).is_from(file) and is_chosen(choices, leaf, file) {
        buffer.is_from(file)
          and rare_buffer.is_from(file)
          and text == meaning.lines(file, leaf.machine, number * per_block)
      }
    }

    spec first = number * per_block
    count = count_needed(values)
    if count > 0 { buffer.load(:columns, u32(number), source) }
    var input = buffer.reader()
    names.restart()
    for at in 0..count {
      invariant rare_buffer.layout == buffer.layout
      invariant own_values.is_split(leaf.own, own_done, first + at)
      invariant names.state(input.rest) == format.named(buffer.content, at)
      invariant every file: List<u8> {
        if source.holds(file) and (old buffer).is_from(file) and is_chosen(choices, leaf, file) {
          rare_buffer.is_from(file) and text == meaning.lines(file, leaf.machine, first + at)
        }
      }

      value = values[at]
      prove (first + at) / per_block == number and (first + at) % per_block == at
      prove (choices.of(first + at) else unchosen) == value
      names.advance(edit input)
      column = input.sized()
      prove every file: List<u8> {
        if source.holds(file) and (old buffer).is_from(file) and is_chosen(choices, leaf, file) {
          names.record() == format.setting_name(file, first + at)
            and column == format.column(file, first + at)
        }
      }

      if value == absent or value == unchosen { continue }

      names.put_record(edit text)
      text.push('=')
      if value == own {
        proof own_values.next_is_found(leaf.own, buffer.layout.settings, own_done, first + at)
        text.extend(leaf.own[own_done].bytes)
        own_done += 1
      } else {
        put_value(column, value, edit text, edit rare_buffer, source)
      }

      text.push('\n')
    }

    prove every setting in first + count..first + per_block {
      (choices.of(setting) else absent) == absent
    }

    prove every file: List<u8> {
      if is_chosen(choices, leaf, file) {
        meaning.lines(file, leaf.machine, first + per_block)
          == meaning.lines(file, leaf.machine, first + count)
      }
    } by {
      meaning.skip_absent(file, leaf.machine, first + count, first + per_block)
    }
  }

  prove every file: List<u8> {
    if is_chosen(choices, leaf, file) {
      meaning.lines(file, leaf.machine, choices.blocks.size * per_block)
        == meaning.lines(file, leaf.machine, buffer.layout.settings)
    }
  } by {
    meaning.skip_absent(file, leaf.machine, buffer.layout.settings, choices.blocks.size * per_block)
  }

  text
}

// Whether the choices give each setting the value that the file gives it.
spec fn is_chosen(choices: Choices, leaf: Leaf, file: [u8]) -> Bool {
  leaf.is_from(file) and choices.leads_to(none, leaf, file)
}

// Returns how far a block of columns has to be read, to reach the last setting that has a value.
inline fn count_needed(values: [u32]) -> Size {
  claim result <= values.size
  claim every value in values[result..] { value == absent or value == unchosen }

  last = values.find_last_where(value => value != absent and value != unchosen) else return 0
  last + 1
}

// Appends one of a column's values.
inline fn put_value(
  body: [u8],
  value: u32,
  edit text: List<u8>,
  edit buffer: Buffer,
  source: Reader,
) {
  require value != absent
  claim buffer.layout == old buffer.layout
  claim every file: List<u8> {
    if succeeds and source.holds(file) and (old buffer).is_from(file) {
      buffer.is_from(file) and text == old text + format.value(file, body, value)
    }
  }

  var input = fields.Reader { rest: body }
  column = Column.parse(edit input, buffer.layout)
  if value <= column.common_count {
    text.extend(fields.sized_at(input.rest, value - 1))
    return
  }

  index = value - column.common_count - 1
  if index >= column.rare_count { fail Damage.corrupt }
  (number, skipped) = place(:rare_values, column.first_rare + index)
  buffer.load(:rare_values, number, source)
  text.extend(deltas.record_at(buffer.content, skipped))
}
