// Describes the machines of a large fleet by far fewer traits than they have lines.
//
// Lines come in packs, such as a role's or a hardware model's, that nearly the same machines have.
// Each pack is found, and becomes one trait, a factor, that weighs as much as its lines. This only
// guides the clustering, so a mistake here costs space and nothing else.
import parallel
import sorted/numbers
import ./fleet { Entry, Fleet, absent, each_line, own }
import ./known_lines { mix }
import ./traits { Profile, Traits }

// The machines are dealt into bands, and two lines are taken to go together if the same machines
// are the first to have them in any band. A machine that has drifted only spoils one band.
const band_count = 4
const holders_sampled = 24

// Fewer holders than this could be the same by chance, unless they're the same in every band.
const least_holders_sampled = 6

// A machine has a factor if it has most of a few of its lines.
const most_voters = 3

// About how many widespread factors a profile may have.
const most_marks = 40

// A factor is widespread if one machine in this many has it.
const widespread_odds = 256

// A hash of a line's first few holders in one band.
data Sample { hash: u32 = 0, count: u32 = 0 }

data Factor { holders: Int, weight: Int = 0, voters: List<u32> = [] }

fn Factor.is_widespread(self, machine_count: Int) -> Bool {
  @holders * widespread_odds >= machine_count
}

// Returns none if the fleet's lines seldom come in packs.
pub fn traits_of(fleet: Fleet) -> Traits? {
  var factors = find_factors(fleet)
  lines = factors.sum(factor => factor.holders * factor.weight)
  if 4 * lines < 5 * factors.sum(factor => factor.holders) { return none }

  factors.retain(factor => not is_default(fleet.lines[factor.voters[0]], fleet))

  // Clusters are sorted by their profiles. Putting the heaviest factors first keeps the machines
  // that share them together, which pays as long as there are many of those machines.
  count = fleet.machines.size
  factors.sort_by(
    factor => (if factor.is_widespread(count) { -factor.weight } else { 0 }, -factor.holders)
  )
  thin_out(edit factors, count)
  Traits { profiles: profiles(fleet, factors), weights: factors.map(factor => u32(factor.weight)) }
}

// Whether most machines have this value, and the rest can be told by their other values.
fn is_default(entry: Entry, fleet: Fleet) -> Bool {
  holders = fleet.holders[entry.setting]
  4 * holders[entry.value] > 3 * fleet.machines.size
    and holders[absent] * widespread_odds < fleet.machines.size
}

// If the profiles would still be long, lets one light factor stand for several.
fn thin_out(edit factors: List<Factor>, machine_count: Int) {
  marks =
    factors.sum(factor => if factor.is_widespread(machine_count) { factor.holders } else { 0 })
  least_weight = marks.ceil_div(machine_count * most_marks)
  var unspoken = 0
  for edit factor in factors {
    if factor.weight >= least_weight or not factor.is_widespread(machine_count) { continue }
    unspoken += factor.weight
    factor.weight = if unspoken >= least_weight { replace(edit unspoken, 0) } else { 0 }
  }

  factors.retain(factor => factor.weight > 0)
}

fn find_factors(fleet: Fleet) -> List<Factor> {
  bands = parallel.filled_by(band_count, band => samples(fleet, band))
  var factors = List<Factor>(), by_sample = Map<u64, u32>(), keys = List<u64>()
  for line in lines_by_holders(fleet) {
    keys.clear()
    var all_bands = u64(0)
    for band, its_samples in bands {
      key = (u64(band) << 32) | u64(its_samples[line].hash)
      if its_samples[line].count >= least_holders_sampled { keys.push(key) }
      all_bands = mix(all_bands ^ key, 0x9e37_79b9_7f4a_7c15)
    }

    if keys.is_empty() { keys.push(all_bands) }
    holders = fleet.holders[fleet.lines[line].setting][fleet.lines[line].value]
    var number = u32(factors.size)
    for key in keys {
      found = by_sample.get(key) else continue
      if could_be_drift(factors[found].holders, holders) { number = min(number, found) }
    }

    if number == factors.size { factors.push(Factor { holders }) }
    factors[number].weight += 1
    if factors[number].voters.size < most_voters { factors[number].voters.push(line) }
    for key in keys { by_sample[key] = number }
  }

  factors
}

// Whether a few machines' drift could explain the gap between two counts of holders.
fn could_be_drift(more: Int, fewer: Int) -> Bool { more - fewer <= more / 256 + more.isqrt() / 2 }

// Returns the lines of shared values from the commonest to the rarest, and then in sorted order.
fn lines_by_holders(fleet: Fleet) -> List<u32> {
  var lines = List<u32>()
  for line, entry in fleet.lines {
    if absent < entry.value < own { lines.push(u32(line)) }
  }

  lines.sort_by_int(line => (Int(fleet.lines[line].setting) << 31) + fleet.lines[line].value)
  lines.sort_by_int(line => -fleet.holders[fleet.lines[line].setting][fleet.lines[line].value])
  lines
}

// Returns each line's sample in one band.
simd fn samples(fleet: Fleet, band: Int) -> List<Sample> {
  // Machines with similar names are often alike, so they're taken in long strides.
  count = fleet.machines.size
  var stride = count * 618 / 1000
  while stride.gcd(count) != 1 { stride += 1 }
  (from, to) = (count * band / band_count, count * (band + 1) / band_count)
  order = List.filled_by(to - from, at => u32((from + at) * stride % count))

  var found = List.filled(fleet.lines.size, Sample {}), finished = fleet.empty_set()
  for at, machine in order {
    fleet.prefetch(order, at)
    for number in fleet.machines[machine].bundles {
      bundle = fleet.bundles[number]
      each_line(bundle.word, bundle.bits & ~finished[bundle.word], line => {
        edit sample = found[line]
        sample.hash = u32.wrap(mix((u64(sample.hash) << 32) | u64(at + 1), 0x9e37_79b9_7f4a_7c15))
        sample.count += 1
        finished[bundle.word] |= u64(Int(sample.count == holders_sampled)) << (line % 64)
      })
    }
  }

  found
}

fn profiles(fleet: Fleet, factors: [Factor]) -> List<Profile> {
  var factor_of = List.filled(fleet.lines.size, u32(0)), voters = fleet.empty_set()
  for number, factor in factors {
    for line in factor.voters {
      factor_of[line] = u32(number)
      voters[line / 64] |= u64(1) << (line % 64)
    }
  }

  majorities = factors.map(factor => u8(factor.voters.size.ceil_div(2)))
  var found = List<Profile>.filled(fleet.machines.size, [])
  found.parallel_chunks(found.size / 16 + 1, (first, edit part) => {
    var votes = List.filled(factors.size, u8(0)), voted = List<u32>(), marks = List<u32>()
    order = List.filled_by(part.size, at => u32(first + at))
    for at, machine in order {
      fleet.prefetch(order, at)
      voted.clear()
      for number in fleet.machines[machine].bundles {
        bundle = fleet.bundles[number]
        each_line(
          bundle.word,
          bundle.bits & voters[bundle.word],
          line => voted.push(factor_of[line]),
        )
      }

      marks.grow_to(voted.size, 0)
      var count = 0
      for factor in voted {
        votes[factor] += 1
        marks[count] = 2 * factor
        count += Int(votes[factor] == majorities[factor])
      }

      for factor in voted { votes[factor] = 0 }
      numbers.sort_u32s(edit marks[..count])
      part[at] = copy marks[..count]
    }
  })

  found
}
