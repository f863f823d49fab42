// Gives slabs of similar clusters a few rounds each, on all cores.
part of cluster

// Some clusters after their slabs' rounds, and the merges that made the new ones.
data Merged { clusters: List<Cluster> = [], merges: List<Merge> = [] }

// Adds what another job or slab made. Each numbered its new clusters from the same start.
fn Merged.add(edit self, take other: Merged, first_number: Int) {
  proved require first_number >= 0, @is_sound(first_number), other.is_sound(first_number)
  claim @is_sound(first_number) and @given() == (old self).given() + (old other).given()
  claim if (old self).has_shrunk() and (old other).has_shrunk() { @has_shrunk() }

  spec (earlier, added) = (self, other)
  skipped = u32(@merges.size)
  for done, merge in other.merges {
    // No added merge is of a cluster that an earlier one made, so their levels don't add up.
    invariant are_side_by_side(@merges, earlier.merges, other.merges[..done], first_number)

    left = renumbered(merge.left, first_number, skipped)
    @merges.push(Merge { left, right: renumbered(merge.right, first_number, skipped) })
  }

  proof levels_are_shared(@merges, earlier.merges, added.merges, first_number, rounds_per_slab)
  for done, cluster in take other.clusters {
    invariant @clusters.size == earlier.clusters.size + done
      and are_below(@clusters, first_number + @merges.size)

    @clusters.push(Cluster {
      number: renumbered(cluster.number, first_number, skipped),
      profile: take cluster.profile,
    })
  }

  proof left_after_adds_up(earlier.given(), added.given(), rounds_per_slab)
}

// Gives each slab its rounds, and returns the merges. New clusters are numbered from
// `first_number`.
fn merge_in_slabs(
  edit clusters: List<Cluster>,
  weights: [u32],
  first_number: Int,
  size: Size,
) -> List<Merge> {
  spec count = (old clusters).size
  proved require first_number >= 0, are_below(clusters, first_number), clusters.size > size
  claim clusters.size + result.size == count and clusters.size > 0
  claim are_below(clusters, first_number + result.size)
  claim if size >= 2 * least_busy_slab {
    is_shallow(result, first_number, most_depth(count) - most_depth(clusters.size))
  }

  parallel.sort_owned(edit clusters, (a, b) => a.profile < b.profile)
  var slabs = cut_into_slabs(clusters.take(), size, proof_only(first_number))
  spec given = slabs
  bounds = List.filled_by(job_count + 1, job => slabs.size * job / job_count)
  jobs = parallel.map_parts(
    edit slabs,
    bounds,
    (_, edit its_slabs) => merge_slabs(edit its_slabs, weights, first_number),
  )
  prove every job, merged in jobs {
    merged.is_from(given[bounds[job]..bounds[job + 1]], first_number)
  }

  var all = Merged {}
  for job, merged in take jobs {
    invariant all.is_from(given[..bounds[job]], first_number)

    all.add(merged, first_number)
    prove given[..bounds[job + 1]] == given[..bounds[job]] + given[bounds[job]..bounds[job + 1]]
  }

  prove if size >= 2 * least_busy_slab {
    rounds_per_slab <= most_depth(count) - most_depth(all.clusters.size)
  } by {
    busy_slab_lasts(count, rounds_per_slab)
    fewer_are_no_deeper(all.clusters.size, left_after(count, rounds_per_slab))
  }

  clusters = take all.clusters
  take all.merges
}

// One job's work. It empties the slabs.
fn merge_slabs(edit slabs: [List<Cluster>], weights: [u32], first_number: Int) -> Merged {
  proved require first_number >= 0, every slab in slabs { are_below(slab, first_number) }
  claim result.is_from(old slabs, first_number)

  var merger = Merger.new(weights, slab_candidate_limit), all = Merged {}
  for at in 0..slabs.size {
    merged = merger.merge_slab(slabs[at].take(), first_number)
    all.add(merged, first_number)
  }

  all
}

fn Merger.merge_slab(edit self, take slab: List<Cluster>, first_number: Int) -> Merged {
  spec count = (old slab).size
  proved require are_below(slab, first_number)
  claim result.is_from([old slab], first_number)

  var clusters = slab, merges = List<Merge>()
  for round in 0..rounds_per_slab {
    invariant count < least_busy_slab or clusters.size <= left_after(count, round)

    added = @run_round(edit clusters, first_number + merges.size)
    proof levels_add_up(merges, added, first_number, round, 1)

    merges.append(added)
  }

  Merged { clusters, merges }
}

fn renumbered(cluster: u32, first_new: Int, skipped: u32) -> u32 {
  if cluster >= first_new { cluster + skipped } else { cluster }
}

// Cuts sorted clusters into slabs of at least half this size, each time where the two neighbors
// differ soonest, so that similar ones stay together.
fn cut_into_slabs(
  take sorted: List<Cluster>,
  size: Int,
  limit: ProofOnly<Int>,
) -> List<List<Cluster>> {
  proved require sorted.size > size, are_below(sorted, limit)
  claim result.sum(slab => slab.size) == old sorted.size
  claim every slab in result { 2 * slab.size >= size and are_below(slab, limit) }

  var clusters = sorted
  agreements = parallel.filled_by(clusters.size - 1, at => {
    clusters[at].profile.common_prefix(clusters[at + 1].profile).size
  })

  var slabs = List<List<Cluster>>(), least = size.ceil_div(2)
  while clusters.size >= 3 * least {
    invariant clusters.size + slabs.sum(slab => slab.size) == old sorted.size
    invariant 2 * clusters.size >= size and are_below(clusters, limit)

    first = clusters.size - 2 * least
    weakest = agreements[first - 1..first + least].find_min_by(agreement => agreement)
    slabs.push(clusters.split_off(first + (weakest else panic("there's somewhere to cut"))))
  }

  clusters.shrink_to_fit()
  slabs.push(clusters)
  slabs
}
