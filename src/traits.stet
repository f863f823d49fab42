// Describes machines, and clusters of them, by just what can tell them apart.
//
// A trait is a value, or the absence of one, that's not its setting's commonest and that at least
// two machines have. Traits are numbered from the commonest to the rarest.
import parallel
import ./fleet { Entry, Fleet, absent, each_line, own }

// A sorted list of marks. A mark is twice a trait's number, plus 1 if it's in doubt, which means
// that only one half of the cluster has the trait.
pub type Profile = List<u32>

pub fn trait_of(mark: u32) -> u32 { mark >> 1 }

// Whether a profile has a trait, even in doubt.
pub inline fn has(profile: [u32], wanted: u32) -> Bool {
  at = profile.partition_point(mark => trait_of(mark) < wanted)
  at < profile.size and trait_of(profile[at]) == wanted
}

// Each machine's profile, and how many settings each trait stands for.
pub data Traits { profiles: List<Profile>, weights: List<u32> }

pub fn traits_of(fleet: Fleet) -> Traits {
  claim result.profiles.size == fleet.machines.size

  traits_of_some(fleet, List.filled_by(fleet.machines.size, machine => u32(machine)))
}

// The traits are still those of the whole fleet.
pub fn traits_of_some(fleet: Fleet, machines: [u32]) -> Traits {
  claim result.profiles.size == machines.size

  ranked = rank_traits(fleet.holders)
  var marks = fleet.dictionary.map(setting => List<u32?>.filled(setting.values.size + 1, none))
  for number, entry in ranked { marks[entry.setting][entry.value] = u32(2 * number) }

  // An absence is only a trait if some value is commoner, so there can't be too many to look for.
  expected = ranked.filter(entry => entry.value == absent).map(entry => entry.setting)
  var places = List<u32?>.filled(fleet.dictionary.size, none)
  for at, setting in expected { places[setting] = u32(at) }

  found = parallel.map(machines, machine => {
    var profile = List<u32>(), is_present = List.filled(expected.size, false)
    for number in fleet.machines[machine].bundles {
      each_line(fleet.bundles[number].word, fleet.bundles[number].bits, line => {
        entry = fleet.lines[line]
        if entry.value != own and marks[entry.setting][entry.value] is some(mark) {
          profile.push(mark)
        }

        if places[entry.setting] is some(at) { is_present[at] = true }
      })
    }

    for at, setting in expected {
      if not is_present[at] and marks[setting][absent] is some(mark) { profile.push(mark) }
    }

    profile.sort()
    profile
  })

  Traits { profiles: found, weights: List.filled(ranked.size, u32(1)) }
}

// Returns the total size of the profiles.
pub fn mark_count(fleet: Fleet) -> Int {
  fleet.holders.sum(row => {
    commonest = row.max() else panic("every setting has a count of absences")
    if commonest < 2 {
      0
    } else {
      row.sum(count => if count >= 2 { count } else { 0 }) - commonest
    }
  })
}

fn rank_traits(counts: [List<Int>]) -> List<Entry> {
  var ranked = List<Entry>()
  for setting, row in counts {
    commonest = row.find_max_by(count => count)
    for value, count in row {
      if count >= 2 and value != commonest {
        ranked.push(Entry { setting: u32(setting), value: u32(value) })
      }
    }
  }

  ranked.sort_by_int(entry => -counts[entry.setting][entry.value])
  ranked
}

// Returns the profile of two clusters together. This is Fitch's rule for a trait that's either
// there or not: one that only one side has is in doubt, and is dropped if it was in doubt already.
// So one machine's oddity, whether it's an extra trait or a missing one, is soon outvoted.
pub fn combine(left: [u32], right: [u32]) -> Profile {
  var marks = List<u32>(), i = 0, j = 0
  marks.reserve(max(left.size, right.size))
  while i < left.size or j < right.size {
    (a, b) = (left.get(i) else u32.max_value(), right.get(j) else u32.max_value())
    if trait_of(a) == trait_of(b) {
      marks.push(min(a, b))
      i += 1
      j += 1
    } else {
      if min(a, b) & 1 == 0 { marks.push(min(a, b) | 1) }
      if a < b { i += 1 } else { j += 1 }
    }
  }

  marks
}
