// One round of merges, which adds a level to the tree.
part of cluster

// What a round knows of a trait. `holder` is the last cluster that had it, counting the clusters of
// all this merger's rounds from 1, so that nothing has to be cleared between them.
data Held { weight: u32, holder: Int = 0 }

type Merger { held: List<Held>, candidate_limit: Int, clusters_seen: Int = 0 }

fn Merger.new(weights: [u32], limit: Int) -> Merger {
  Merger { held: weights.map(weight => Held { weight }), candidate_limit: limit }
}

// Replaces some pairs of clusters with one cluster each, and returns those merges. New clusters are
// numbered from `first_number`.
fn Merger.run_round(edit self, edit clusters: List<Cluster>, first_number: Int) -> List<Merge> {
  spec count = (old clusters).size
  proved require are_below(clusters, first_number)
  claim clusters.size + result.size == count
    and (count == 0 or 0 < clusters.size <= max(5 * count / 6, 1))
  claim are_below(clusters, first_number + result.size) and is_shallow(result, first_number, 1)

  clusters.sort_with((a, b) => a.profile < b.profile)
  chosen = choose_pairs(@scored_pairs(clusters), clusters.size)
  var next = List<Cluster>(), merges = List<Merge>(), is_merged = List.filled(clusters.size, false)
  next.reserve_exact(clusters.size)
  merges.reserve_exact(chosen.size)
  for done, pair in chosen {
    invariant next.size == done and merges.size == done and is_merged.size == count
    invariant marks_ends(is_merged, chosen[..done])

    (first, second) = (clusters[pair.first], clusters[pair.second])
    number = u32(first_number + done)
    next.push(Cluster { number, profile: traits.combine(first.profile, second.profile) })
    merges.push(Merge { left: first.number, right: second.number })
    is_merged[pair.first] = true
    is_merged[pair.second] = true
  }

  for at, cluster in take clusters.take() {
    invariant next.size == merges.size + at - is_merged[..at].count(taken => taken)

    if not is_merged[at] { next.push(cluster) }
  }

  clusters = next
  merges
}

// Pairs each cluster with the one before it, and with the nearest earlier ones that have its last
// traits, which are the rarest. The clusters are sorted, so the nearest tend to have its first
// traits too. A pair scores by how much it shares, and then by how little it doesn't.
fn Merger.scored_pairs(edit self, clusters: [Cluster]) -> List<Pair> {
  claim has_neighbors(result, clusters.size)

  var pairs = List<Pair>(), paired_with = List.filled(clusters.size, -1), totals = List<Int>()
  pairs.reserve_exact(clusters.size * @candidate_limit)
  first_holder = @clusters_seen + 1
  @clusters_seen += clusters.size
  for at, cluster in clusters {
    start = pairs.size
    if at > 0 {
      pairs.push(Pair { first: u32(at - 1), second: u32(at) })
      paired_with[at - 1] = at
    }

    var total = 0
    for mark in reverse cluster.profile {
      edit held = @held[traits.trait_of(mark)]
      total += held.weight
      other = replace(edit held.holder, first_holder + at) - first_holder
      if pairs.size < start + @candidate_limit and other >= 0 and paired_with[other] != at {
        pairs.push(Pair { first: u32(other), second: u32(at) })
        paired_with[other] = at
      }
    }

    totals.push(total)
    for edit pair in pairs[start..] {
      shared = @shared_weight(clusters[pair.first].profile, cluster.profile, first_holder + at)
      pair.score = (shared << 32) - (totals[pair.first] + total - 2 * shared)
    }
  }

  pairs
}

// Returns the weight of the traits that an earlier cluster shares with the latest, which is their
// `holder`. Any number of clusters may be paired with the same earlier one, so the time this takes
// mustn't grow in proportion to that one's size.
inline fn Merger.shared_weight(self, earlier: [u32], latest: [u32], holder: Int) -> Int {
  if earlier.size > searched_ratio * latest.size {
    return latest.sum(mark => {
      wanted = traits.trait_of(mark)
      Int(@held[wanted].weight) * Int(traits.has(earlier, wanted))
    })
  }

  earlier.sum(mark => {
    held = @held[traits.trait_of(mark)]
    Int(held.weight) * Int(held.holder == holder)
  })
}

// Picks pairs that don't overlap, best first. A pair is taken if neither cluster has a better one,
// and others are added only as far as the round needs them. There are always enough, since each
// cluster is paired with its neighbors, and so no two neighbors can both be left over.
fn choose_pairs(take pairs: List<Pair>, cluster_count: Int) -> List<Pair> {
  proved require has_neighbors(pairs, cluster_count)
  claim are_apart(result) and (cluster_count < 2 or 6 * result.size >= cluster_count)

  pairs.sort_by_int(pair => -pair.score)
  var best_scores = List.filled(cluster_count, Int.min_value())
  for pair in reverse pairs {
    best_scores[pair.first] = pair.score
    best_scores[pair.second] = pair.score
  }

  var chosen = List<Pair>(), is_taken = List.filled(cluster_count, false)
  for pair in pairs {
    is_best = pair.score == best_scores[pair.first] and pair.score == best_scores[pair.second]
    if is_best { take_if_free(pair, edit chosen, edit is_taken) }
  }

  needed = cluster_count.ceil_div(least_progress)
  for done, pair in pairs {
    invariant every earlier in pairs[..done] { is_blocked(earlier, is_taken) }

    if chosen.size >= needed { return chosen }
    take_if_free(pair, edit chosen, edit is_taken)
  }

  proof half_are_taken(is_taken)
  chosen
}

inline fn take_if_free(pair: Pair, edit chosen: List<Pair>, edit is_taken: [Bool]) {
  proved require are_apart(chosen), marks_ends(is_taken, chosen)
  claim are_apart(chosen) and marks_ends(is_taken, chosen) and is_blocked(pair, is_taken)
  claim every at, taken in old is_taken { is_taken[at] or not taken }

  if is_taken[pair.first] or is_taken[pair.second] { return }
  chosen.push(pair)
  is_taken[pair.first] = true
  is_taken[pair.second] = true
}
