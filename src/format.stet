// What an archive's bytes say, for claims to use. None of this runs.
//
// These functions suppose that the bytes are sound, and give some answer anyway if they aren't. The
// real readers refuse damage, and claim to agree with these whenever they succeed. So a change here
// is a change to the format.
import leb128
import cursor/low_bits
import ./fleet { Entry }
import ./layout { Layout, Section }
import ./nodes

// The bytes in a range, or none at all if the range doesn't fit.
spec fn between(bytes: [u8], from: Int, to: Int) -> [u8] {
  if 0 <= from <= to <= bytes.size { bytes[from..to] } else { [] }
}

// The varint that the bytes start with (see fields.stet).
pub spec fn number(bytes: [u8]) -> u64 {
  opaque
  leb128.first(bytes)
}

pub spec fn after_number(bytes: [u8]) -> [u8] {
  opaque

  claim result.size <= bytes.size

  bytes[leb128.end(bytes, 0)..]
}

// The bytes that follow their size.
pub spec fn sized(bytes: [u8]) -> [u8] {
  opaque
  between(after_number(bytes), 0, number(bytes))
}

pub spec fn after_sized(bytes: [u8]) -> [u8] {
  opaque

  claim result.size <= after_number(bytes).size

  between(after_number(bytes), number(bytes), after_number(bytes).size)
}

// What follows the first `count` sized fields.
pub spec fn after_fields(bytes: [u8], count: Int) -> [u8] {
  if count <= 0 { bytes } else { after_sized(after_fields(bytes, count - 1)) }
}

// A record in a list of deltas (see deltas.stet), and the bytes that follow it.
pub spec data Delta { record: List<u8>, suffix: Int, rest: List<u8> }

pub spec fn before_deltas(bytes: [u8]) -> Delta { Delta { record: [], suffix: 0, rest: bytes } }

pub spec fn next_delta(previous: Delta) -> Delta {
  opaque

  claim result.rest.size <= previous.rest.size

  head = Int(number(previous.rest))
  (has_size, has_suffix, prefix) = (head % 2 == 1, head / 2 % 2 == 1, head / 4)
  at_size = after_number(previous.rest)
  size = if has_size { Int(number(at_size)) } else { previous.record.size }
  at_suffix = if has_size { after_number(at_size) } else { at_size }
  suffix = if has_suffix { Int(number(at_suffix)) } else { previous.suffix }
  at_middle = if has_suffix { after_number(at_suffix) } else { at_suffix }
  Delta {
    record: between(previous.record, 0, prefix)
      + between(at_middle, 0, size - prefix - suffix)
      + between(previous.record, previous.record.size - suffix, previous.record.size),
    suffix,
    rest: between(at_middle, size - prefix - suffix, at_middle.size),
  }
}

// The last of the first `count` records in a list of deltas.
pub spec fn delta(bytes: [u8], count: Int) -> Delta {
  if count <= 0 { before_deltas(bytes) } else { next_delta(delta(bytes, count - 1)) }
}

// The same, for a list in which each record is a name, and is followed by a sized body.
pub spec fn named(bytes: [u8], count: Int) -> Delta {
  if count <= 0 { return before_deltas(bytes) }
  last = next_delta(named(bytes, count - 1))
  Delta { ..last, rest: after_sized(last.rest) }
}

pub spec fn name(bytes: [u8], at: Int) -> [u8] { next_delta(named(bytes, at)).record }

pub spec fn body(bytes: [u8], at: Int) -> [u8] { sized(next_delta(named(bytes, at)).rest) }

pub spec fn version(file: [u8]) -> Int { little_endian(between(file, 8, 12)) }

// What a block of the file holds, without its checksum (see blockfile.stet).
pub spec fn file_block(file: [u8], position: Int) -> [u8] {
  opaque
  start = between(file, 36 + 8 * position, 44 + 8 * position)
  end = between(file, 44 + 8 * position, 52 + 8 * position)
  between(file, little_endian(start), little_endian(end) - 4)
}

spec fn count(bytes: [u8]) -> u32 { u32.of(number(bytes)) else 0 }

// The counts in the first block (see layout.stet).
pub spec fn counts(block: [u8]) -> Layout {
  opaque
  Layout {
    settings: count(block),
    rare_values: count(after_number(block)),
    groups: count(after_number(after_number(block))),
    machines: count(after_number(after_number(after_number(block)))),
  }
}

pub spec fn layout(file: [u8]) -> Layout { counts(file_block(file, 0)) }

// What one of a section's blocks holds.
pub spec fn block(file: [u8], section: Section, at: Int) -> [u8] {
  opaque
  file_block(file, layout(file).position(section, 0) + at)
}

// The block that holds one of a section's items.
pub spec fn block_with(file: [u8], section: Section, item: Int) -> [u8] {
  block(file, section, item / section.per_block)
}

// The number in some of a node's bits (see nodes.stet).
pub spec fn bits(node: [u8], position: Int, width: Int) -> u32 {
  opaque
  u32.of(low_bits.number_at(node, position, width)) else 0
}

// How many bits a setting's values take in a node.
pub spec fn width(file: [u8], setting: Int) -> u8 {
  opaque
  block_with(file, :widths, setting).get(setting % Section.widths.per_block) else 0
}

pub spec fn parent(file: [u8], node: [u8]) -> u32? {
  opaque
  above = bits(node, 0, nodes.width(layout(file).groups))
  if above == 0 { none } else { u32(above - 1) }
}

// A node's overrides from this bit onward.
pub spec fn overrides_from(file: [u8], node: [u8], position: Int) -> [Entry] {
  decreases 8 * node.size - position

  if position >= 8 * node.size or bits(node, position, 1) == 0 { return [] }
  setting_width = layout(file).node_counts().setting_width()
  setting = bits(node, position + 1, setting_width)
  at_value = position + 1 + setting_width
  [Entry { setting, value: bits(node, at_value, width(file, setting)) }]
    + overrides_from(file, node, at_value + width(file, setting))
}

pub spec fn overrides(file: [u8], node: [u8]) -> [Entry] {
  opaque
  overrides_from(file, node, nodes.width(layout(file).groups))
}

// A group's node.
pub spec fn group(file: [u8], at: Int) -> [u8] {
  opaque
  sized(after_fields(block_with(file, :groups, at), at % Section.groups.per_block))
}

// A machine's node.
pub spec fn leaf(file: [u8], machine: Int) -> [u8] {
  opaque
  body(block_with(file, :batches, machine), machine % Section.batches.per_block)
}

// One of the strings in a section that has only those.
pub spec fn string(file: [u8], section: Section, at: Int) -> [u8] {
  opaque
  delta(block_with(file, section, at), at % section.per_block + 1).record
}

pub spec fn setting_name(file: [u8], setting: Int) -> [u8] {
  opaque
  name(block_with(file, :columns, setting), setting % Section.columns.per_block)
}

pub spec fn column(file: [u8], setting: Int) -> [u8] {
  opaque
  body(block_with(file, :columns, setting), setting % Section.columns.per_block)
}

pub spec fn common_count(column: [u8]) -> Int { number(column) / 2 }

pub spec fn first_rare(column: [u8]) -> Int { number(after_number(after_number(column))) }

pub spec fn common_values(column: [u8]) -> [u8] {
  rest = after_number(column)
  if number(column) % 2 == 0 { rest } else { after_number(after_number(rest)) }
}

// The bytes of the value with this number, which counts from 1.
pub spec fn value(file: [u8], column: [u8], numbered: Int) -> [u8] {
  opaque

  index = numbered - 1
  if index < common_count(column) { return sized(after_fields(common_values(column), index)) }
  string(file, :rare_values, first_rare(column) + index - common_count(column))
}

pub spec fn machine_name(file: [u8], machine: Int) -> [u8] {
  opaque
  name(block_with(file, :batches, machine), machine % Section.batches.per_block)
}

// Searches the rest of a batch's own values (see own_values.stet) for one setting of the machine at
// position `at`. `holders` has the machines whose values of setting `current` are still to come.
pub spec fn own_value_from(
  last: Delta,
  holders: u64,
  current: Int,
  at: Int,
  setting: Int,
) -> List<u8>? {
  decreases (last.rest.size, holders)

  if holders != 0 {
    next = next_delta(last)
    if holders.trailing_zeros() == at and current == setting { return next.record }
    return own_value_from(next, holders & u64(holders - 1), current, at, setting)
  }

  (head, rest) = (number(last.rest), after_number(last.rest))
  if rest.size == last.rest.size { return none }
  held = if head % 2 == 1 { u64(1 << (number(rest) % 32)) } else { number(rest) }
  own_value_from(before_deltas(after_number(rest)), held, current + 1 + head / 2, at, setting)
}

pub spec fn own_value_in(bytes: [u8], at: Int, setting: Int) -> List<u8>? {
  own_value_from(before_deltas(bytes), 0, -1, at, setting)
}

// A machine's own value of a setting, if it has one.
pub spec fn own_value(file: [u8], machine: Int, setting: Int) -> List<u8>? {
  opaque

  at = machine % Section.batches.per_block
  size = min(layout(file).machines - (machine - at), Section.batches.per_block)
  own_value_in(named(block_with(file, :batches, machine), size).rest, at, setting)
}
