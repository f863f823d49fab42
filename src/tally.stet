// A checksum of a snapshot, which can be worked out both from its bytes and from the fleet that was
// read. It shares no code with the scanner, so it notices if that loses a line, takes one for
// another or gives one to the wrong machine.
//
// A machine's weight is the sum of the bytes of its lines, in any order, and the tally adds up a
// hash of each. A weight has just 8 bits, to be quick, so a slip that only touches one machine has
// a small chance of passing.
import masks
import parallel
import ./fleet { Fleet, Machine, absent, each_line, own }
import ./own_values

// Bytes are weighed this many at a time, while the next header is looked for.
const block_size = 512
const job_count = 16

// An odd number that spreads a weight over all 64 bits. It's the same as `hashing.golden_step`, but
// the scanner uses that module, so the tally mustn't.
const spreading_factor: u64 = 0x9e37_79b9_7f4a_7c15

// A line feed weighs nothing, since empty lines don't count.
inline fn weight(bytes: [u8]) -> u8 {
  var total = u8(0)
  for byte in bytes { total +%= byte ^ '\n' }
  total
}

// Returns the weight and the size of the whole blocks that come before the next header.
inline fn weigh_blocks(bytes: [u8]) -> (u8, Size) {
  var totals = [u8(0); 64], at = 0
  while bytes.size - at > block_size {
    block = bytes[at..at + block_size + 1]
    var sums = totals, nearest = [u8.max_value(); 64]
    for row in 0..block_size by 64 {
      for k in 0..64 {
        nearest[k] = min(nearest[k], (block[row + k] ^ '\n') | (block[row + k + 1] ^ '['))
      }

      for k in 0..64 { sums[k] +%= block[row + k] ^ '\n' }
    }

    if masks.bitmask_x64(k => nearest[k] == 0) != 0 { break }
    totals = sums
    at += block_size
  }

  var total = u8(0)
  for part in totals { total +%= part }
  (total, at)
}

// The hash of 0 is 0, so whatever empty lines come before the first machine add nothing.
fn hash(machine_weight: u8) -> u64 {
  spread = u64(machine_weight) *% spreading_factor
  (spread ^ (spread >> 32)) *% 0xd6e8_feb8_6659_fd93
}

// Tallies whole machines, as their bytes are read.
pub type Tally { ended: u64 = 0, current: u8 = 0, is_at_line_start: Bool = true }

pub fn Tally.new() -> Tally { Tally {} }

pub simd fn Tally.add(edit self, bytes: [u8]) {
  var rest = bytes
  while not rest.is_empty() {
    if @is_at_line_start and rest[0] == '[' { @ended +%= hash(replace(edit @current, 0)) }
    (skipped_weight, skipped) = weigh_blocks(rest)
    end = if rest[skipped..].find_bytes("\n[") is some(at) { skipped + at + 1 } else { rest.size }
    @current +%= skipped_weight +% weight(rest[skipped..end])
    @is_at_line_start = rest[end - 1] == '\n'
    rest = rest[end..]
  }
}

// The totals of a snapshot's parts add up to its own, with wrapping.
pub fn Tally.total(self) -> u64 { @ended +% hash(@current) }

// Returns the total of any snapshot that lists this fleet.
pub fn of_fleet(fleet: Fleet) -> u64 {
  names = fleet.dictionary.map(setting => weight(setting.name) +% weight("="))
  lines = parallel.map(fleet.lines, entry => {
    if entry.value == absent or entry.value == own { return u8(0) }
    names[entry.setting] +% weight(fleet.dictionary[entry.setting].values[entry.value - 1])
  })

  bundles = parallel.map(fleet.bundles, bundle => {
    var total = u8(0)
    each_line(bundle.word, bundle.bits, line => { total +%= lines[line] })
    total
  })

  totals = parallel.map(
    fleet.machines.chunks(fleet.machines.size / job_count + 1).list(),
    machines => of_machines(machines, names, bundles),
  )
  var total = u64(0)
  for part in totals { total +%= part }
  total
}

// Takes the weights of the settings' names and of the bundles.
simd fn of_machines(machines: [Machine], names: [u8], bundles: [u8]) -> u64 {
  var sum = u64(0)
  for at, machine in machines {
    if machines.get(at + 4) is some(later) {
      later.name.prefetch(0)
      for item in 0..64 by 16 { later.bundles.prefetch(item) }
      for offset in 0..384 by 64 { later.own.prefetch(offset) }
    }

    var total = weight(machine.name) +% weight("[]")
    for number in machine.bundles { total +%= bundles[number] }
    for value in own_values.values(machine.own) {
      total +%= names[value.setting] +% weight(value.bytes)
    }

    sum +%= hash(total)
  }

  sum
}
