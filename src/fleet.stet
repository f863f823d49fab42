// A fleet's machines and their settings, with every name and shared value replaced by a number.
import ./own_values

// The value number of a setting that isn't there. An empty value has a number like any other.
pub const absent: u32 = 0

// The value number that stands for any value that only one machine has (see own_values.stet).
pub const own: u32 = u32.max_value()

// A setting's name, and the values of it that machines share, sorted. Value number n is
// `values[n - 1]`.
pub data Setting { name: List<u8>, values: List<List<u8>> }

// Returns the number of a value, if it's a shared one.
pub fn Setting.number_of(self, value: [u8]) -> u32? {
  claim if result is some(number) { @values.get(number - 1) == value }

  index = @values.partition_point(other => other.less(value))
  if @values.get(index) is some(found) and found == value { u32(index + 1) } else { none }
}

// A setting's position in the dictionary, and the number of one of its values.
pub data Entry { setting: u32, value: u32 }

// One word of a set of lines. Bit n stands for line `64 * word + n`.
pub data Bundle { word: u32, bits: u64 }

pub fn Bundle.of_line(line: u32) -> Bundle {
  Bundle { word: line / 64, bits: u64(1) << (line % 64) }
}

// Returns a bundle for each word that these lines are in, in order.
pub fn bundles_of(take lines: List<u32>) -> List<Bundle> {
  lines.sort()
  var bundles = List<Bundle>()
  for line in lines {
    bit = Bundle.of_line(line)
    if edit bundles.last() is some(bundle) and bundle.word == bit.word {
      bundle.bits |= bit.bits
    } else {
      bundles.push(bit)
    }
  }

  bundles
}

pub spec fn Bundle.has(self, line: Size) -> Bool {
  line / 64 == @word and has_bit(@bits, line % 64)
}

pub inline fn add_line(edit set: [u64], line: Size) { set[line / 64] |= u64(1) << (line % 64) }

// Visits the lines of one word of a set.
pub inline fn each_line(word: u32, bits: u64, visit: fn(Size)) {
  var left = bits
  while left != 0 {
    visit(64 * Int(word) + left.trailing_zeros())
    left &= left - 1
  }
}

// `bundles` has the numbers of bundles that don't overlap, and that together hold a line for each
// of the machine's shared values. An own value has a line too, if its setting has shared values.
pub data Machine { name: List<u8>, own: List<u8>, bundles: List<u32> }

// The first four fields don't depend on the order of the snapshot, apart from each machine's
// bundles. Lines and bundles are numbered as they're read, so that lines which are listed together
// share a word. No choice may depend on those numbers.
pub data Fleet {
  dictionary: List<Setting>,  // sorted by name
  holders: List<List<Int>>,   // how many machines have each value, starting with `absent`
  own_count: Int,
  machines: List<Machine>,  // sorted by name
  lines: List<Entry>,       // one whose value is `absent` is on no machine
  bundles: List<Bundle>,
}

// Returns the number of `name=value` lines in the snapshot.
pub fn Fleet.line_count(self) -> Int { @own_count + @holders.sum(counts => counts[1..].sum()) }

// Whether one of these bundles has a line.
pub spec fn Fleet.has_line(self, bundles: [u32], line: Size) -> Bool {
  any number in bundles { number < @bundles.size and @bundles[number].has(line) }
}

// A number that no line has.
pub inline fn Fleet.no_line(self) -> u32 { u32(@lines.size) }

// Whether a number is one of a setting's lines, or else is no line.
pub spec fn Fleet.is_line_of(self, line: u32, setting: Int) -> Bool {
  line >= @lines.size or @lines[line].setting == setting
}

// The shared value that a line has, if it's a line for one.
pub spec fn Fleet.shared_value(self, line: Int) -> List<u8>? {
  entry = try @lines.get(line)
  if entry.value == own { return none }
  (try @dictionary.get(entry.setting)).values.get(entry.value - 1)
}

// Whether these bundles have a line that gives a setting this shared value.
pub spec fn Fleet.shares(self, bundles: [u32], setting: Int, value: [u8]) -> Bool {
  any line, entry in @lines {
    entry.setting == setting and @shared_value(line) == value and @has_line(bundles, line)
  }
}

// Whether a machine has a setting with this value, which may be empty.
pub spec fn Fleet.has_value(self, machine: Machine, setting: Int, value: [u8]) -> Bool {
  own_values.has_value(machine.own, setting, value) or @shares(machine.bundles, setting, value)
}

// Returns a set that has room for every line, and one more.
pub fn Fleet.empty_set(self) -> List<u64> { List.filled(@lines.size / 64 + 1, u64(0)) }

// Asks for the bundles of machines that will soon be needed, if they're visited in this order.
pub inline fn Fleet.prefetch(self, order: [u32], at: Size) {
  if order.get(at + 8) is some(machine) { @machines.prefetch(machine) }
  if order.get(at + 4) is some(machine) {
    for item in 0..64 by 16 { @machines[machine].bundles.prefetch(item) }
  }
}
