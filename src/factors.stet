// Describes the machines of a large fleet by far fewer traits than they have lines.
//
// Quirks (see quirks.stet) come in packs, such as a role's or a hardware model's, that nearly the
// same machines have. Each pack is found, and becomes one trait, a factor, that weighs as much as
// its lines. The lines on which a machine differs from its factors are its strays, and those make
// factors too, so no difference that machines share is lost. This only guides the clustering, so a
// mistake here costs space and nothing else.
import parallel
import sorted/numbers
import ./fleet { Fleet, add_line, bundles_of, each_line }
import ./hashing { scramble }
import ./marks { Marks }
import ./quirks { Quirks }
import ./traits { Profile, Traits }

// The machines are dealt into bands, and two lines are taken to go together if the same machines
// are the first to have them in any band. A machine that has drifted only spoils one band.
const band_count = 4
const holders_sampled = 24

// Fewer holders than this could be the same by chance, unless they're the same in every band.
const least_holders_sampled = 6

// A machine has a factor if it has most of a few of its lines.
const most_voters = 3

// A hash of some machines, such as a line's first few holders in one band.
data Sample { hash: u32 = 0, count: u32 = 0 }

inline fn Sample.add(edit self, machine: Int) {
  @hash = u32.wrap(scramble((u64(@hash) << 32) | u64(machine + 1)))
  @count += 1
}

data Factor { holders: Int, lines: List<u32> = [] }

fn Factor.voters(self) -> [u32] { @lines.first_items(most_voters) }

// The numbers of one machine's factors, and its strays.
data Description { factors: List<u32> = [], strays: List<u32> = [] }

// Returns none if the profiles would be nearly as long as the machines' lists of shared lines.
pub fn traits_of(fleet: Fleet) -> Traits? {
  claim if result is some(found) { found.profiles.size == fleet.machines.size }

  quirks = Quirks.of(fleet)
  lines = lines_by_holders(fleet, quirks)
  var factors = find_factors(fleet, quirks, lines)
  shared_count = fleet.line_count() - fleet.own_count
  if 4 * shared_count < 5 * factors.sum(factor => factor.holders) { return none }

  var described = describe(fleet, quirks, factors)
  add_strays(edit factors, edit described, lines, fleet.lines.size)
  ranked(factors, described)
}

// Clusters are sorted by their profiles. Putting the heaviest factors first keeps the machines that
// share them together, however few those are.
fn ranked(factors: [Factor], take described: List<Description>) -> Traits {
  var order = List.filled_by(factors.size, number => number)
  order.sort_by(number => (-factors[number].lines.size, -factors[number].holders))
  var marks = List.filled(factors.size, u32(0))
  for rank, number in order { marks[number] = u32(2 * rank) }

  var profiles = List<Profile>()
  for description in take described { profiles.push(take description.factors) }
  profiles.parallel_each((_, edit profile) => {
    for edit item in profile { item = marks[item] }
    numbers.sort_u32s(edit profile)
  })

  Traits { profiles, weights: order.map(number => u32(factors[number].lines.size)) }
}

// Makes a factor of each set of lines that are strays of just the same machines.
fn add_strays(
  edit factors: List<Factor>,
  edit described: [Description],
  lines: [u32],
  line_count: Size,
) {
  var holders = List.filled(line_count, Sample {})
  for machine, description in described {
    for line in description.strays { holders[line].add(machine) }
  }

  var by_holders = Map<Sample, Size>(), led_by = List<u32?>.filled(line_count, none)
  for line in lines {
    if holders[line].count < 2 { continue }
    number = by_holders.get_or_insert(holders[line], factors.size)
    if number == factors.size {
      factors.push(Factor { holders: holders[line].count })
      led_by[line] = u32(number)
    }

    factors[number].lines.push(line)
  }

  described.parallel_each((_, edit description) => {
    for line in description.strays.take() {
      if led_by[line] is some(number) { description.factors.push(number) }
    }
  })
}

fn find_factors(fleet: Fleet, quirks: Quirks, lines: [u32]) -> List<Factor> {
  bands = parallel.filled_by(band_count, band => samples(fleet, quirks, band))
  var factors = List<Factor>(), by_sample = Map<u64, u32>(), keys = List<u64>()
  for line in lines {
    keys.clear()
    var all_bands = u64(0)
    for band, its_samples in bands {
      key = (u64(band) << 32) | u64(its_samples[line].hash)
      if its_samples[line].count >= least_holders_sampled { keys.push(key) }
      all_bands = scramble(all_bands ^ key)
    }

    if keys.is_empty() { keys.push(all_bands) }
    holders = quirks.holders(line)
    var number = u32(factors.size)
    for key in keys {
      found = by_sample.get(key) else continue
      if could_be_drift(factors[found].holders, holders) { number = min(number, found) }
    }

    if number == factors.size { factors.push(Factor { holders }) }
    factors[number].lines.push(line)
    for key in keys { by_sample[key] = number }
  }

  factors
}

// Whether a few machines' drift could explain the gap between two counts of holders.
fn could_be_drift(more: Int, fewer: Int) -> Bool { more - fewer <= more / 256 + more.isqrt() / 2 }

// Returns the quirks that machines share, from the commonest to the rarest, and then sorted.
fn lines_by_holders(fleet: Fleet, quirks: Quirks) -> List<u32> {
  var lines = List<u32>()
  for line in 0..fleet.lines.size {
    if quirks.holders(line) >= 2 { lines.push(u32(line)) }
  }

  lines.sort_by_int(line => (Int(fleet.lines[line].setting) << 31) + fleet.lines[line].value)
  lines.sort_by_int(line => -quirks.holders(line))
  lines
}

// Returns each line's sample in one band.
simd fn samples(fleet: Fleet, quirks: Quirks, band: Int) -> List<Sample> {
  // Machines with similar names are often alike, so they're taken in long strides.
  count = fleet.machines.size
  var stride = count * 618 / 1000
  while stride.gcd(count) != 1 { stride += 1 }
  (from, to) = (count * band / band_count, count * (band + 1) / band_count)
  order = List.filled_by(to - from, at => u32((from + at) * stride % count))

  var found = List.filled(fleet.lines.size, Sample {}), finished = fleet.empty_set()
  var covered = fleet.empty_set()
  for at, machine in order {
    fleet.prefetch(order, at)
    quirks.each(machine, edit covered, bundle => {
      each_line(bundle.word, bundle.bits & ~finished[bundle.word], line => {
        edit sample = found[line]
        sample.add(at)
        if sample.count == holders_sampled { add_line(edit finished, line) }
      })
    })
  }

  found
}

fn describe(fleet: Fleet, quirks: Quirks, factors: [Factor]) -> List<Description> {
  var factor_of = List.filled(fleet.lines.size, u32(0)), voters = fleet.empty_set()
  for number, factor in factors {
    for line in factor.voters() {
      factor_of[line] = u32(number)
      add_line(edit voters, line)
    }
  }

  majorities = factors.map(factor => u8(factor.voters().size.ceil_div(2)))
  bundles = parallel.map(factors, factor => bundles_of(factor.lines))
  var found = List.filled(fleet.machines.size, Description {})
  found.parallel_chunks(found.size / 16 + 1, (first, edit part) => {
    var votes = List.filled(factors.size, u8(0)), voted = List<u32>(), chosen = List<u32>()
    var covered = fleet.empty_set(), unexplained = Marks.new()
    unexplained.make_room(fleet.no_line())
    order = List.filled_by(part.size, at => u32(first + at))
    for at, machine in order {
      fleet.prefetch(order, at)
      voted.clear()
      quirks.each(machine, edit covered, bundle => {
        if bundle.bits != 0 { unexplained.add(bundle) }
        each_line(
          bundle.word,
          bundle.bits & voters[bundle.word],
          line => voted.push(factor_of[line]),
        )
      })

      chosen.grow_to(voted.size, 0)
      var count = 0
      for factor in voted {
        votes[factor] += 1
        chosen[count] = factor
        count += Int(votes[factor] == majorities[factor])
      }

      for factor in voted { votes[factor] = 0 }
      var strays = List<u32>()
      for factor in chosen[..count] {
        for bundle in bundles[factor] {
          each_line(bundle.word, unexplained.remove(bundle), line => strays.push(u32(line)))
        }
      }

      unexplained.drain(
        bundle => each_line(bundle.word, bundle.bits, line => strays.push(u32(line)))
      )
      part[at].factors.reserve_exact(count + strays.size)
      part[at].factors.extend(chosen[..count])
      part[at].strays = strays
    }
  })

  found
}
