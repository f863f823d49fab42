// Chooses the tree, by repeatedly merging the clusters that have the most in common.
//
// Comparing all pairs would be too slow, so each round compares a cluster with just a few others
// that have its rarest traits. This is a heuristic: a poor choice costs space, and nothing else.
import parallel
import ./fleet { Fleet }
import ./shape { Merge }
import ./traits { Profile }

// How many earlier clusters each one is compared with in a round.
const candidate_limit = 8

// Each round removes at least one in this many clusters, even if they'd rather wait for a better
// partner. A round adds at most one level, so this is what keeps the tree shallow.
const least_progress = 6

// Comparisons are divided into this many jobs for the cores.
const batch_count = 16

data Cluster { number: u32, profile: Profile }

// Two clusters that might merge, by their positions in this round.
data Pair { first: u32, second: u32, score: Int = 0 }

// Returns merges that end with all the machines in one cluster.
pub fn choose_merges(fleet: Fleet) -> List<Merge> {
  (profiles, trait_count) = traits.profiles(fleet)
  var clusters = List<Cluster>(), merges = List<Merge>()
  for machine, profile in take profiles { clusters.push(Cluster { number: u32(machine), profile }) }

  while clusters.size > 1 {
    parallel.sort_owned(edit clusters, (a, b) => a.profile < b.profile)
    var pairs = candidates(clusters, trait_count)
    score_pairs(edit pairs, clusters, trait_count)
    chosen = choose_pairs(pairs, clusters.size)
    first_number = fleet.machines.size + merges.size
    for pair in chosen {
      merges.push(Merge { left: clusters[pair.first].number, right: clusters[pair.second].number })
    }

    clusters = after_merging(clusters, chosen, first_number)
  }

  merges
}

// Replaces each pair with one cluster. The new ones are numbered from `first_number`.
fn after_merging(take clusters: List<Cluster>, pairs: [Pair], first_number: Int) -> List<Cluster> {
  var next = parallel.filled_by(pairs.size, at => {
    profile = traits.combine(clusters[pairs[at].first].profile, clusters[pairs[at].second].profile)
    Cluster { number: u32(first_number + at), profile }
  })

  var is_merged = List.filled(clusters.size, false)
  for pair in pairs {
    is_merged[pair.first] = true
    is_merged[pair.second] = true
  }

  for at, cluster in take clusters {
    if not is_merged[at] { next.push(cluster) }
  }

  next
}

// Pairs each cluster with the one before it, and with the nearest earlier ones that have its rarest
// traits. The clusters are sorted, so the nearest tend to have its common traits too.
fn candidates(clusters: [Cluster], trait_count: Int) -> List<Pair> {
  var pairs = List<Pair>(), last_holders = List.filled(trait_count, i32(-1))
  var paired_with = List.filled(clusters.size, i32(-1))
  for at, cluster in clusters {
    limit = pairs.size + candidate_limit
    if at > 0 {
      pairs.push(Pair { first: u32(at - 1), second: u32(at) })
      paired_with[at - 1] = i32(at)
    }

    for mark in reverse cluster.profile {
      holder = replace(edit last_holders[traits.trait_of(mark)], i32(at))
      if pairs.size < limit and holder >= 0 and paired_with[holder] != at {
        pairs.push(Pair { first: u32(holder), second: u32(at) })
        paired_with[holder] = i32(at)
      }
    }
  }

  pairs
}

// A pair scores by how many traits it shares, and then by how few it doesn't.
fn score_pairs(edit pairs: [Pair], clusters: [Cluster], trait_count: Int) {
  pairs.parallel_chunks(pairs.size / batch_count + 1, (_, edit batch) => {
    // For each trait, the latest second cluster that had it. No pair's second is cluster 0.
    var holders = List.filled(trait_count, u32(0)), latest = u32(0)
    for edit pair in batch {
      (first, second) = (clusters[pair.first].profile, clusters[pair.second].profile)
      if pair.second != latest {
        latest = pair.second
        for mark in second { holders[traits.trait_of(mark)] = latest }
      }

      shared = first.count(mark => holders[traits.trait_of(mark)] == latest)
      pair.score = (shared << 32) - (first.size + second.size - 2 * shared)
    }
  })
}

// Picks pairs that don't overlap, best first. A pair is taken if neither cluster has a better one,
// and others are added only as far as the round needs them. There are always enough, since each
// cluster is paired with its neighbors, and so no two neighbors can both be left over.
fn choose_pairs(take pairs: List<Pair>, cluster_count: Int) -> List<Pair> {
  pairs.sort_by_int(pair => -pair.score)
  var best_scores = List.filled(cluster_count, Int.min_value())
  for pair in reverse pairs {
    best_scores[pair.first] = pair.score
    best_scores[pair.second] = pair.score
  }

  var chosen = List<Pair>(), is_taken = List.filled(cluster_count, false)
  needed = cluster_count.ceil_div(least_progress)
  for only_best in [true, false] {
    for pair in pairs {
      if is_taken[pair.first] or is_taken[pair.second] { continue }
      is_best = pair.score == best_scores[pair.first] and pair.score == best_scores[pair.second]
      if (if only_best { is_best } else { chosen.size < needed }) {
        chosen.push(pair)
        is_taken[pair.first] = true
        is_taken[pair.second] = true
      }
    }
  }

  chosen
}
