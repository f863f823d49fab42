// Merges machines that have the same shared lines, so that a large fleet of few kinds is no more
// work than a small one.
part of cluster

// A cluster of machines that are all like the one whose number is `kind`.
data Twin { number: u32, kind: u32 }

// Returns each machine's kind, which is the number of the first machine that has its lines. They're
// compared by a hash, since a mistake only costs space.
fn kinds_of(fleet: Fleet) -> List<u32> {
  claim result.size == fleet.machines.size

  bundle_hashes = parallel.map(fleet.bundles, bundle => {
    var hash = u64(0)
    each_line(bundle.word, bundle.bits, line => { hash +%= hash_of(fleet.lines[line]) })
    hash
  })

  hashes = parallel.map(fleet.machines, machine => {
    var hash = u64(0)
    for number in machine.bundles { hash +%= bundle_hashes[number] }
    hash
  })

  var firsts = Map<u64, u32>()
  List.filled_by(hashes.size, machine => firsts.get_or_insert(hashes[machine], u32(machine)))
}

// It's mixed twice, or different sets of lines would often have the same sum.
inline fn hash_of(entry: Entry) -> u64 {
  once = scramble((u64(entry.setting) << 32) | u64(entry.value))
  mix(once, 0xbf58_476d_1ce4_e5b9)
}

// Pairs off twins until this many clusters are left. Returns none if there aren't enough twins.
//
// It mustn't go on until the twins are used up. Every round has to make progress, and theirs lets
// the rarer kinds wait for the right partners.
fn start_by_twins(fleet: Fleet, most_left: Int) -> Start? {
  spec count = fleet.machines.size
  claim if result is some(start) { start.is_sound(count) and start.is_shallow(count) }

  kinds = kinds_of(fleet)
  var twins =
    List.filled_by(kinds.size, machine => Twin { number: u32(machine), kind: kinds[machine] })
  twins.sort_by_int(twin => twin.kind)
  var merges = List<Merge>()
  while twins.size > most_left {
    invariant twins.size + merges.size == count and (count == 0 or twins.size > 0)

    // Each round adds a level, and leaves few enough clusters to need one less.
    invariant is_shallow(merges, count, most_depth(count) - most_depth(twins.size))

    (next, added) = pair_off(twins, kinds.size + merges.size)
    if least_progress * added.size < twins.size { return none }
    proof fewer_are_no_deeper(next.size, 5 * twins.size / 6)
    merges.append(added)
    twins = next
  }

  Traits { profiles, weights } = traits.traits_of_some(fleet, twins.map(twin => twin.kind))
  var clusters = List<Cluster>()
  for at, profile in take profiles { clusters.push(Cluster { number: twins[at].number, profile }) }

  Start { merges, clusters, weights }
}

// Merges neighbors of the same kind. Returns the clusters that are left, and the merges. New
// clusters are numbered from `first_number`.
fn pair_off(twins: [Twin], first_number: Int) -> (List<Twin>, List<Merge>) {
  proved require every twin in twins { twin.number < first_number }
  claim result.0.size + result.1.size == twins.size and result.1.size <= result.0.size
  claim every twin in result.0 { twin.number < first_number + result.1.size }
  claim is_shallow(result.1, first_number, 1)

  var next = List<Twin>(), merges = List<Merge>(), at = 0
  while at < twins.size {
    twin = twins[at]
    if twins.get(at + 1) is some(other) and other.kind == twin.kind {
      next.push(Twin { number: u32(first_number + merges.size), kind: twin.kind })
      merges.push(Merge { left: twin.number, right: other.number })
      at += 2
    } else {
      next.push(twin)
      at += 1
    }
  }

  (next, merges)
}
