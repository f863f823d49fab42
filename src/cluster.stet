// Chooses the tree, by repeatedly merging the clusters that have the most in common.
//
// Comparing all pairs would be too slow, so each round compares a cluster with just a few others
// that have its rarest traits. This is a heuristic: a poor choice costs space, and nothing else.
//
// There are three routes, which all end in those plain rounds:
// - A large fleet of few kinds is first made small, by merging identical machines (see twins.stet).
// - Any other large fleet is described by factors, if it has them (see factors.stet). It's cut into
//   slabs of similar machines, which have a few rounds each on all cores, until few are left.
// - The rest start with each machine apart.
import parallel
import ./factors
import ./fleet { Entry, Fleet, each_line }
import ./hashing { mix, scramble }
import ./shape { Merge, cluster_height }
import ./traits { Profile, Traits }

part rounds, slabs, twins, proofs/cluster

// A fleet whose profiles add up to no more than this is quick enough without factors.
const most_plain_marks = 2 << 20

// This many clusters are few enough to take together.
const slab_size = 1024
const rounds_per_slab = 6
const job_count = 16

// How many earlier clusters each one is compared with in a round.
const candidate_limit = 8
const slab_candidate_limit = 3

// A profile that's over this many times as long as its partner's is searched, and not read through.
const searched_ratio = 16

// Each round removes at least one in this many clusters, even if they'd rather wait for a better
// partner. A round adds at most one level, so this is what keeps the tree shallow.
const least_progress = 6

data Cluster { number: u32, profile: Profile }

// Two clusters that might merge, by their positions in this round.
data Pair { first: u32, second: u32, score: Int = 0 } where first < second

// The most levels that a tree of this many machines can have. It's how many times a sixth can be
// taken away before one is left.
pub spec fn most_depth(count: Int) -> Int {
  decreases count
  claim result >= 0

  if count <= 1 { 0 } else { 1 + most_depth(5 * count / 6) }
}

pub proof fn a_data_center_is_shallow(count: Int) {
  require count <= 100_000
  claim most_depth(count) <= 56

  fewer_are_no_deeper(count, 100_000)
}

// How far one of the three routes has got: its merges, and the clusters that those leave.
data Start { merges: List<Merge> = [], clusters: List<Cluster>, weights: List<u32> }

// Returns merges that end with all the machines in one cluster.
pub fn choose_merges(
  fleet: Fleet,
  most_together: Size = slab_size,
  most_marks: Int = most_plain_marks,
) -> List<Merge> {
  spec count = fleet.machines.size
  claim count == 0 or result.size == count - 1
  claim if most_together >= 2 * least_busy_slab {
    every cluster: u32 { cluster_height(result, count, cluster) <= most_depth(count) }
  }

  marks = traits.mark_count(fleet)
  is_large = fleet.machines.size > most_together and marks > most_marks
  shortcut = if is_large {
    // Plain rounds can afford this many clusters, if each has an average machine's marks.
    affordable_clusters = most_marks * fleet.machines.size / marks
    start_by_twins(fleet, affordable_clusters) else start_by_factors(fleet, most_together)
  } else {
    none
  }

  finish(shortcut else start_apart(traits.traits_of(fleet)), fleet.machines.size)
}

// Makes each machine a cluster of its own.
fn start_apart(take described: Traits) -> Start {
  spec count = (old described).profiles.size
  claim result.is_sound(count) and result.is_shallow(count) and result.merges.is_empty()

  Traits { profiles, weights } = take described
  var clusters = List<Cluster>()
  clusters.reserve_exact(profiles.size)
  for machine, profile in take profiles { clusters.push(Cluster { number: u32(machine), profile }) }

  Start { clusters, weights }
}

// Merges in slabs until this many clusters are left. Returns none if the fleet has no factors.
fn start_by_factors(fleet: Fleet, most_together: Size) -> Start? {
  spec count = fleet.machines.size
  spec is_busy = most_together >= 2 * least_busy_slab
  claim if result is some(start) {
    start.is_sound(count) and if is_busy { start.is_shallow(count) }
  }

  var start = start_apart(try factors.traits_of(fleet))
  while start.clusters.size > most_together {
    // Each pass adds some levels, and leaves few enough clusters to need that many less.
    invariant start.is_sound(count) and if is_busy { start.is_shallow(count) }

    first_number = fleet.machines.size + start.merges.size
    spec before = most_depth(start.clusters.size)
    added = merge_in_slabs(edit start.clusters, start.weights, first_number, most_together)
    spec left = most_depth(start.clusters.size)
    prove if is_busy {
      is_shallow(start.merges + added, count, most_depth(count) - left)
    } by {
      levels_add_up(start.merges, added, count, most_depth(count) - before, before - left)
    }

    start.merges.append(added)
  }

  start
}

// Gives plain rounds to what a route has left of this many machines, and returns all the merges.
fn finish(take start: Start, count: Size) -> List<Merge> {
  proved require start.is_sound(count)
  claim result.size == max(count - 1, 0)
  claim if (old start).is_shallow(count) { is_shallow(result, count, most_depth(count)) }

  spec was_shallow = start.is_shallow(count)
  Start { merges, clusters, weights } = take start
  spec left = most_depth(clusters.size)
  last = merge_all(clusters, weights, count + merges.size)
  prove if was_shallow { is_shallow(merges + last, count, most_depth(count)) } by {
    levels_add_up(merges, last, count, most_depth(count) - left, left)
  }

  merges + last
}

// Runs rounds until one cluster is left. New clusters are numbered from `first_number`.
fn merge_all(take given: List<Cluster>, weights: [u32], first_number: Int) -> List<Merge> {
  spec count = (old given).size
  proved require are_below(given, first_number)
  claim result.size == max(count - 1, 0) and is_shallow(result, first_number, most_depth(count))

  var clusters = given, merger = Merger.new(weights, candidate_limit), merges = List<Merge>()
  spec var rounds = 0
  while clusters.size > 1 {
    invariant clusters.size + merges.size == count and (count == 0 or clusters.size > 0)
    invariant is_shallow(merges, first_number, rounds)
      and rounds + most_depth(clusters.size) <= most_depth(count)

    spec before = clusters.size
    added = merger.run_round(edit clusters, first_number + merges.size)
    proof levels_add_up(merges, added, first_number, rounds, 1)
    proof fewer_are_no_deeper(clusters.size, 5 * before / 6)
    merges.append(added)
    spec rounds += 1
  }

  merges
}
