// How a group or a leaf is written with packed dictionary numbers.
//
// A node is packed bits, lowest first, and padded with zeros. It starts with its parent's number,
// counting from 1, or 0 if it has none. Each override is then a 1 bit, the setting's number, and
// the value's number or 0 to remove the setting. Each number takes just the bits that its largest
// possible value needs, so a setting with one value spends one bit on it.
import cursor/low_bits
import ./blockfile { Damage }
import ./family { Node }
import ./fleet { Entry }
import ./format
import ./snapshot { max_numbered }

pub type Width = Int where 0 <= it <= 32

// Returns the bits needed for the numbers from 0 to `largest`.
pub fn width(largest: u32) -> Width { largest.bit_width() }

// How many settings and groups an archive has.
pub data Counts { settings: u32, groups: u32 }

pub fn Counts.setting_width(self) -> Width { width(@settings.saturating_sub(1)) }

// Returns about how many overrides a node of this size has.
pub fn Counts.expected_overrides(self, record: [u8]) -> Size {
  8 * record.size / (@setting_width() + 4)
}

// `value_bits` returns an override's value as the archive numbers it, and the width of that.
pub inline fn pack(
  node: Node,
  counts: Counts,
  edit out: List<u8>,
  value_bits: fn(Entry) -> (u32, Width),
) {
  var bits = low_bits.Writer.append_to(out.take())
  bits.put(if node.parent is some(group) { Int(group) + 1 } else { 0 }, width(counts.groups))
  setting_width = counts.setting_width()
  for entry in node.overrides {
    (value, value_width) = value_bits(entry)
    bits.put(1, 1)
    bits.put(entry.setting, setting_width)
    bits.put(value, value_width)
  }

  out = bits.finish()
}

// Reads a node: first its parent, and then each override's setting and value in turn.
pub data Reader { record: [u8], counts: Counts, position: Size = 0, least_setting: Size = 0 }

// The parent has to be one of the first `earlier_groups`, so that no path can go in a circle.
pub inline fn Reader.parent(edit self, earlier_groups: u32) -> u32? {
  number = @number(width(@counts.groups))
  if number > earlier_groups { fail Damage.corrupt }
  if number == 0 { none } else { number - 1 }
}

// Returns none at the node's end. The settings have to be in order.
pub inline fn Reader.setting(edit self) -> u32? {
  if @position >= 8 * @record.size or @number(1) == 0 { return none }
  setting = @number(@counts.setting_width())
  if not (@least_setting <= setting < @counts.settings) { fail Damage.corrupt }
  @least_setting = Int(setting) + 1
  setting
}

// It's for the caller to check that the value is in the dictionary.
pub inline fn Reader.value(edit self, value_width: Width) -> u32 {
  value = @number(value_width)
  if value > max_numbered { fail Damage.corrupt }
  value
}

inline fn Reader.number(edit self, bit_count: Width) -> u32 {
  claim if succeeds { result == format.bits(@record, old @position, bit_count) }

  var bits = low_bits.reader(@record)
  number = {
    bits.skip(@position)
    bits.unsigned(bit_count)
  } catch _ {
    fail Damage.corrupt
  }

  @position = bits.position
  u32(number)
}
