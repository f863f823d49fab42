// Why the rounds keep the tree shallow.
part of cluster

// The most clusters that can be left after some rounds, as long as that's at least one.
spec fn left_after(count: Int, rounds: Int) -> Int {
  decreases rounds
  claim result >= 0

  if rounds <= 0 { max(count, 0) } else { 5 * left_after(count, rounds - 1) / 6 }
}

// Slabs that have their rounds apart leave no more than they would together.
proof fn left_after_adds_up(a: Int, b: Int, rounds: Int) {
  require a >= 0, b >= 0
  decreases rounds
  claim left_after(a, rounds) + left_after(b, rounds) <= left_after(a + b, rounds)

  if rounds > 0 { left_after_adds_up(a, b, rounds - 1) }
}

proof fn fewer_are_no_deeper(fewer: Int, more: Int) {
  require fewer <= more
  decreases more
  claim most_depth(fewer) <= most_depth(more)

  if fewer > 1 { fewer_are_no_deeper(5 * fewer / 6, 5 * more / 6) }
}

// A slab of this size has work for all its rounds.
const least_busy_slab = 8

proof fn busy_slab_lasts(count: Int, rounds: Int) {
  require count >= least_busy_slab, 0 <= rounds <= rounds_per_slab
  decreases rounds
  claim left_after(count, rounds) >= 1 + rounds_per_slab - rounds + Int(rounds == 0)
  claim most_depth(left_after(count, rounds)) + rounds == most_depth(count)

  if rounds > 0 { busy_slab_lasts(count, rounds - 1) }
}

// Whether the clusters all have numbers below a limit.
spec fn are_below(clusters: [Cluster], limit: Int) -> Bool {
  every cluster in clusters { cluster.number < limit }
}

// Whether this many machines could have come to these clusters, by these merges.
spec fn Start.is_sound(self, count: Int) -> Bool {
  @clusters.size + @merges.size == count
    and (count == 0 or @clusters.size > 0)
    and are_below(@clusters, count + @merges.size)
}

// Whether it has left enough levels for the clusters that are still to be merged.
spec fn Start.is_shallow(self, count: Int) -> Bool {
  is_shallow(@merges, count, most_depth(count) - most_depth(@clusters.size))
}

// How many clusters there were before the merges.
spec fn Merged.given(self) -> Int { @clusters.size + @merges.size }

spec fn Merged.is_sound(self, first_number: Int) -> Bool {
  (@given() == 0 or @clusters.size > 0)
    and are_below(@clusters, first_number + @merges.size)
    and is_shallow(@merges, first_number, rounds_per_slab)
}

spec fn Merged.has_shrunk(self) -> Bool { @clusters.size <= left_after(@given(), rounds_per_slab) }

// Whether these slabs could have become this.
spec fn Merged.is_from(self, slabs: [List<Cluster>], first_number: Int) -> Bool {
  @is_sound(first_number)
    and @given() == slabs.sum(slab => slab.size)
    and if every slab in slabs { slab.size >= least_busy_slab } { @has_shrunk() }
}

spec fn Pair.has(self, cluster: Int) -> Bool { @first == cluster or @second == cluster }

// Whether no cluster is in two pairs.
spec fn are_apart(pairs: [Pair]) -> Bool {
  every later, pair in pairs {
    every earlier in 0..later {
      not pairs[earlier].has(pair.first) and not pairs[earlier].has(pair.second)
    }
  }
}

// Whether just the clusters in these pairs are marked.
spec fn marks_ends(is_taken: [Bool], pairs: [Pair]) -> Bool {
  is_taken.count(taken => taken) == 2 * pairs.size and every at, taken in is_taken {
    taken == any pair in pairs { pair.has(at) }
  }
}

// Whether each of the first `count` clusters is paired with the one before it.
spec fn has_neighbors(pairs: [Pair], count: Int) -> Bool {
  every at in 1..count {
    any pair in pairs { pair.first == at - 1 and pair.second == at }
  }
}

spec fn is_blocked(pair: Pair, is_taken: [Bool]) -> Bool {
  is_taken.get(pair.first) == true or is_taken.get(pair.second) == true
}

// If no two neighbors are both left over, at least half are taken.
proof fn half_are_taken(is_taken: [Bool]) {
  require every at in 1..is_taken.size { is_taken[at - 1] or is_taken[at] }
  decreases is_taken.size
  claim 2 * is_taken.count(taken => taken) + 1 >= is_taken.size

  if is_taken.size >= 2 { half_are_taken(is_taken[2..]) }
}

// Whether none of the clusters that these merges make is more than `levels` high.
spec fn is_shallow(merges: [Merge], first: Int, levels: Int) -> Bool {
  levels >= 0 and every cluster: u32 { cluster_height(merges, first, cluster) <= levels }
}

// Merges that come after others add their levels to those.
proof fn levels_add_up(lower: [Merge], upper: [Merge], first: Int, below: Int, added: Int) {
  require is_shallow(lower, first, below), is_shallow(upper, first + lower.size, added)
  claim is_shallow(lower + upper, first, below + added)

  prove every cluster: u32 {
    cluster_height(lower + upper, first, cluster) <= below + added
  } by {
    height_adds_up(lower, upper, first, below, cluster)
  }
}

proof fn height_adds_up(lower: [Merge], upper: [Merge], first: Int, below: Int, cluster: u32) {
  require is_shallow(lower, first, below)
  decreases cluster
  claim cluster_height(lower + upper, first, cluster)
    <= below + cluster_height(upper, first + lower.size, cluster)

  if upper.get(cluster - first - lower.size) is some(merge)
      and max(merge.left, merge.right) < cluster {
    height_adds_up(lower, upper, first, below, merge.left)
    height_adds_up(lower, upper, first, below, merge.right)
  }
}

spec fn moved(cluster: Int, first: Int, skipped: Int) -> Int {
  if cluster >= first { cluster + skipped } else { cluster }
}

// Whether `all` has the earlier merges, and then the added ones with their new clusters renumbered.
spec fn are_side_by_side(all: [Merge], earlier: [Merge], added: [Merge], first: Int) -> Bool {
  all.size == earlier.size + added.size and earlier.is_prefix_of(all) and every at, merge in added {
    all[earlier.size + at].left == moved(merge.left, first, earlier.size)
      and all[earlier.size + at].right == moved(merge.right, first, earlier.size)
  }
}

// Merges that are made side by side add no levels to each other.
proof fn levels_are_shared(
  all: [Merge],
  earlier: [Merge],
  added: [Merge],
  first: Int,
  levels: Int,
) {
  require are_side_by_side(all, earlier, added, first), first >= 0
  require is_shallow(earlier, first, levels), is_shallow(added, first, levels)
  claim is_shallow(all, first, levels)

  prove every cluster: u32 { cluster_height(all, first, cluster) <= levels } by {
    if cluster >= first + earlier.size {
      height_moves(all, earlier, added, first, u32(cluster - earlier.size), cluster)
    }
  }
}

proof fn height_moves(
  all: [Merge],
  earlier: [Merge],
  added: [Merge],
  first: Int,
  from: u32,
  to: u32,
) {
  require are_side_by_side(all, earlier, added, first), to == moved(from, first, earlier.size)
  decreases from
  claim cluster_height(all, first, to) == cluster_height(added, first, from)

  if added.get(from - first) is some(merge) {
    renamed = all[earlier.size + (from - first)]
    if max(merge.left, merge.right) < from {
      height_moves(all, earlier, added, first, merge.left, renamed.left)
      height_moves(all, earlier, added, first, merge.right, renamed.right)
    }
  }
}
