// Chooses the tree, by repeatedly merging the clusters that have the most in common.
//
// Comparing all pairs would be too slow, so each round compares a cluster with just a few others
// that have its rarest traits. This is a heuristic: a poor choice costs space, and nothing else.
//
// A large fleet is described by factors, if it has them (see factors.stet). It's then cut into
// slabs of similar machines, which have a few rounds each on all cores, until what's left is small.
import parallel
import ./factors
import ./fleet { Fleet }
import ./shape { Merge }
import ./traits { Profile, Traits }

// A fleet whose profiles add up to no more than this is quick enough without factors.
const most_plain_marks = 2 << 20

// This many clusters are few enough to take together.
const slab_size = 1024
const rounds_per_slab = 6
const job_count = 16

// How many earlier clusters each one is compared with in a round.
const candidate_limit = 8
const slab_candidate_limit = 3

// Each round removes at least one in this many clusters, even if they'd rather wait for a better
// partner. A round adds at most one level, so this is what keeps the tree shallow.
const least_progress = 6

data Cluster { number: u32, profile: Profile }

// Two clusters that might merge, by their positions in this round.
data Pair { first: u32, second: u32, score: Int = 0 }

// Returns merges that end with all the machines in one cluster.
pub fn choose_merges(
  fleet: Fleet,
  most_together: Int = slab_size,
  most_marks: Int = most_plain_marks,
) -> List<Merge> {
  is_large = fleet.machines.size > most_together and traits.mark_count(fleet) > most_marks
  packs = if is_large { factors.traits_of(fleet) } else { none }
  has_packs = packs is not none
  Traits { profiles, weights } = (packs else traits.traits_of(fleet))
  var clusters = List<Cluster>(), merges = List<Merge>()
  clusters.reserve_exact(profiles.size)
  for machine, profile in take profiles { clusters.push(Cluster { number: u32(machine), profile }) }

  while has_packs and clusters.size > most_together {
    merges.append(
      merge_in_slabs(edit clusters, weights, fleet.machines.size + merges.size, most_together)
    )
  }

  var merger = Merger.new(weights, fleet.machines.size + merges.size, candidate_limit)
  while clusters.size > 1 { merger.run_round(edit clusters) }
  merges + merger.merges
}

// Gives each slab its rounds, and returns the merges. New clusters are numbered from
// `first_number`.
fn merge_in_slabs(
  edit clusters: List<Cluster>,
  weights: [u32],
  first_number: Int,
  size: Int,
) -> List<Merge> {
  parallel.sort_owned(edit clusters, (a, b) => a.profile < b.profile)
  var slabs = cut_into_slabs(clusters.take(), size)
  bounds = List.filled_by(job_count + 1, job => slabs.size * job / job_count)
  merged = parallel.map_parts(edit slabs, bounds, (_, edit its_slabs) => {
    var merger = Merger.new(weights, first_number, slab_candidate_limit)
    for edit slab in its_slabs {
      for _ in 0..rounds_per_slab { merger.run_round(edit slab) }
    }

    take merger.merges
  })

  // Every job numbered its new clusters from the same start.
  var merges = List<Merge>()
  for job, its_merges in merged {
    skipped = u32(merges.size)
    for merge in its_merges {
      left = renumbered(merge.left, first_number, skipped)
      merges.push(Merge { left, right: renumbered(merge.right, first_number, skipped) })
    }

    for edit slab in slabs[bounds[job]..bounds[job + 1]] {
      for edit cluster in slab {
        cluster.number = renumbered(cluster.number, first_number, skipped)
      }

      clusters.append(slab.take())
    }
  }

  merges
}

fn renumbered(cluster: u32, first_new: Int, skipped: u32) -> u32 {
  if cluster >= first_new { cluster + skipped } else { cluster }
}

// Cuts sorted clusters into slabs of at least half this size, each time where the two neighbors
// differ soonest, so that similar ones stay together.
fn cut_into_slabs(take sorted: List<Cluster>, size: Int) -> List<List<Cluster>> {
  var clusters = sorted
  agreements = parallel.filled_by(clusters.size - 1, at => {
    clusters[at].profile.common_prefix(clusters[at + 1].profile).size
  })

  var slabs = List<List<Cluster>>(), least = size.ceil_div(2)
  while clusters.size >= 3 * least {
    first = clusters.size - 2 * least
    cut = first + (agreements[first - 1..first + least].find_min_by(agreement => agreement) else 0)
    slabs.push(clusters.split_off(cut))
  }

  clusters.shrink_to_fit()
  slabs.push(clusters)
  slabs
}

// What a round knows of a trait. `holder` is the last cluster that had it, counting the clusters of
// all this merger's rounds from 1, so that nothing has to be cleared between them.
data Held { weight: u32, holder: Int = 0 }

type Merger {
  held: List<Held>,
  first_number: Int,
  candidate_limit: Int,
  clusters_seen: Int = 0,
  merges: List<Merge> = [],
}

fn Merger.new(weights: [u32], first_number: Int, limit: Int) -> Merger {
  Merger { held: weights.map(weight => Held { weight }), first_number, candidate_limit: limit }
}

// Replaces some pairs of clusters with one cluster each.
fn Merger.run_round(edit self, edit clusters: List<Cluster>) {
  clusters.sort_with((a, b) => a.profile < b.profile)
  var next = List<Cluster>(), is_merged = List.filled(clusters.size, false)
  next.reserve_exact(clusters.size)
  for pair in choose_pairs(@scored_pairs(clusters), clusters.size) {
    (first, second) = (clusters[pair.first], clusters[pair.second])
    number = u32(@first_number + @merges.size)
    next.push(Cluster { number, profile: traits.combine(first.profile, second.profile) })
    @merges.push(Merge { left: first.number, right: second.number })
    is_merged[pair.first] = true
    is_merged[pair.second] = true
  }

  for at, cluster in take clusters.take() {
    if not is_merged[at] { next.push(cluster) }
  }

  clusters = next
}

// Pairs each cluster with the one before it, and with the nearest earlier ones that have its last
// traits, which are the rarest. The clusters are sorted, so the nearest tend to have its first
// traits too. A pair scores by how much it shares, and then by how little it doesn't.
fn Merger.scored_pairs(edit self, clusters: [Cluster]) -> List<Pair> {
  var pairs = List<Pair>(), paired_with = List.filled(clusters.size, -1), totals = List<Int>()
  pairs.reserve_exact(clusters.size * @candidate_limit)
  first_holder = @clusters_seen + 1
  @clusters_seen += clusters.size
  for at, cluster in clusters {
    start = pairs.size
    if at > 0 {
      pairs.push(Pair { first: u32(at - 1), second: u32(at) })
      paired_with[at - 1] = at
    }

    var total = 0
    for mark in reverse cluster.profile {
      edit held = @held[traits.trait_of(mark)]
      total += held.weight
      other = replace(edit held.holder, first_holder + at) - first_holder
      if pairs.size < start + @candidate_limit and other >= 0 and paired_with[other] != at {
        pairs.push(Pair { first: u32(other), second: u32(at) })
        paired_with[other] = at
      }
    }

    totals.push(total)
    for edit pair in pairs[start..] {
      shared = clusters[pair.first].profile.sum(mark => {
        held = @held[traits.trait_of(mark)]
        Int(held.weight) * Int(held.holder == first_holder + at)
      })

      pair.score = (shared << 32) - (totals[pair.first] + total - 2 * shared)
    }
  }

  pairs
}

// Picks pairs that don't overlap, best first. A pair is taken if neither cluster has a better one,
// and others are added only as far as the round needs them. There are always enough, since each
// cluster is paired with its neighbors, and so no two neighbors can both be left over.
fn choose_pairs(take pairs: List<Pair>, cluster_count: Int) -> List<Pair> {
  pairs.sort_by_int(pair => -pair.score)
  var best_scores = List.filled(cluster_count, Int.min_value())
  for pair in reverse pairs {
    best_scores[pair.first] = pair.score
    best_scores[pair.second] = pair.score
  }

  var chosen = List<Pair>(), is_taken = List.filled(cluster_count, false)
  needed = cluster_count.ceil_div(least_progress)
  for only_best in [true, false] {
    for pair in pairs {
      if is_taken[pair.first] or is_taken[pair.second] { continue }
      is_best = pair.score == best_scores[pair.first] and pair.score == best_scores[pair.second]
      if (if only_best { is_best } else { chosen.size < needed }) {
        chosen.push(pair)
        is_taken[pair.first] = true
        is_taken[pair.second] = true
      }
    }
  }

  chosen
}
