import random
import ./family { Family }
import ./samples {
  Row, machine_name, parse, parse_in_turns, snapshot_text, named_machines, varied_settings,
}
import ./shape { Shape }

// Tries a fleet as it is, as if it were large, and as if it were large but of few kinds.
fn merges_of(fleet: Fleet) -> List<Merge> {
  match each(0, 1, 2) {
    0 => choose_merges(fleet)
    1 => choose_merges(fleet, 30, 0)
    else => {
      start = start_by_twins(fleet, 3 * fleet.machines.size / 4) else return choose_merges(fleet)
      finish(start, fleet.machines.size)
    }
  }
}

fn family_of(text: Str) -> Family {
  fleet = parse(text)
  Family.of(fleet, Shape.of(merges_of(fleet)))
}

// The plain version of the rounds, for traits that all weigh the same.
fn plain_merges(profiles: [Profile]) -> List<Merge> {
  var clusters =
    List.filled_by(profiles.size, at => Cluster { number: u32(at), profile: profiles[at] })
  var merges = List<Merge>()
  while clusters.size > 1 {
    clusters.sort_by(cluster => cluster.profile[..])
    chosen = choose_pairs(plain_pairs(clusters), clusters.size)
    var next = List<Cluster>()
    for pair in chosen {
      (first, second) = (clusters[pair.first], clusters[pair.second])
      next.push(Cluster {
        number: u32(profiles.size + merges.size),
        profile: traits.combine(first.profile, second.profile),
      })

      merges.push(Merge { left: first.number, right: second.number })
    }

    for at, cluster in clusters {
      if not chosen.any(pair => pair.first == at or pair.second == at) { next.push(cluster) }
    }

    clusters = next
  }

  merges
}

fn plain_pairs(clusters: [Cluster]) -> List<Pair> {
  held = clusters.map(cluster => cluster.profile.map(traits.trait_of))
  var pairs = List<Pair>()
  for at in 1..clusters.size {
    var others: List<Int> = [at - 1]
    for one in reverse held[at] {
      if held[..at].find_last_where(earlier => earlier.has(one)) is some(other) {
        others.push_unique(other)
      }
    }

    for other in others.first_items(candidate_limit) {
      shared = held[other].count(one => held[at].has(one))
      score = (shared << 32) - (held[other].size + held[at].size - 2 * shared)
      pairs.push(Pair { first: u32(other), second: u32(at), score })
    }
  }

  pairs
}

test "a small fleet gets the plain version's tree" (seed: u32, size: u8) {
  var rng = random.new(seed), text = ""
  for at in 0..=size % 50 {
    text.add("[{machine_name(at)}]\n")
    for option in 0..20 {
      if rng.below(5) > 0 { text.add("option{option}={rng.below(option + 1)}\n") }
    }
  }

  fleet = parse(text)
  expect choose_merges(fleet) == plain_merges(traits.traits_of(fleet).profiles)
}

test "so does one in which a few machines are far larger than the rest" (seed: u32, size: u8) {
  var rng = random.new(seed), text = ""
  for at in 0..=size % 30 {
    text.add("[{machine_name(at)}]\n")
    odds = if rng.below(6) == 0 { 2 } else { 100 }
    for option in 0..200 {
      if rng.below(odds) == 0 { text.add("option{option}=on\n") }
    }
  }

  fleet = parse(text)
  expect choose_merges(fleet) == plain_merges(traits.traits_of(fleet).profiles)
}

// Returns machines whose settings follow a system, a role and a site, with a little drift.
fn layered_machines(seed: u32, count: Int) -> List<Text> {
  var rng = random.new(seed)
  List.filled_by(count, at => {
    var text = "[{machine_name(at)}]\n"
    for (layer, size, choices) in [("system", 8, 3), ("role", 5, 7), ("site", 2, 4)] {
      choice = rng.below(choices)
      for option in 0..size {
        text.add("{layer}{option}={if rng.below(200) == 0 { 9 } else { choice }}\n")
      }
    }

    text
  })
}

test "slabs make one tree, whatever order the fleet was read in" (seed: u32, size: u8, slab: u8) {
  var machines = layered_machines(seed, Int(size) + 1), rng = random.new(seed)
  most_together = Int(slab) % 30 + 3
  merges = choose_merges(parse(machines.join("")), most_together, 0)
  expect Shape.of(merges).leaves.sorted() == List.filled_by(machines.size, at => u32(at))

  rng.shuffle(edit machines)
  expect choose_merges(parse_in_turns(machines.join(""), 3, 5, 40), most_together, 0) == merges
}

test "machines are of one kind just if they have the same lines, however they were read" (
  seed: u32,
  size: u8,
) {
  settings = varied_settings(seed, Int(size) + 1).repeat(2)
  var machines = named_machines(settings), rng = random.new(seed)
  rng.shuffle(edit machines)
  kinds = kinds_of(parse_in_turns(machines.join(""), 3, 5, 40))
  expect kinds == settings.map(text => u32(settings.find(text) else panic("it's one of them")))
}

test "a machine's own values don't set it apart, but lacking a shared setting does" {
  expect kinds_of(parse("[a]\nid=1\nx=1\n[b]\nid=2\nx=1\n[c]\nx=2\n[d]\nx=3\n[e]\n"))
    == [0, 0, 2, 2, 4]
}

test "factors and slabs need no more overrides than plain rounds" {
  fleet = parse(layered_machines(1, 1500).join(""))
  in_slabs = Family.of(fleet, Shape.of(choose_merges(fleet, 500, 0)))
  expect in_slabs.override_count()
    <= Family.of(fleet, Shape.of(choose_merges(fleet))).override_count()
}

fn override_count(fleet: Fleet, merges: [Merge]) -> Int {
  Family.of(fleet, Shape.of(merges)).override_count()
}

// The clustering is a heuristic, so the seeds are fixed. Slabs can put two ways of differing in the
// costlier order, so one fleet has more leeway than all of them together.
test "however machines differ, a large fleet's tree is about as good as plain rounds make it" {
  set_time_limit(120s)
  share = each(0, 25, 99)  // what percent of its marks a small fleet could have
  var total = 0, plain_total = 0
  for seed in 0..30 {
    fleet = parse(named_machines(varied_settings(seed, 1500)).join(""))
    most_marks = traits.mark_count(fleet) * share / 100
    found = override_count(fleet, choose_merges(fleet, 500, most_marks))
    plain = override_count(fleet, choose_merges(fleet))
    expect 4 * found <= 5 * plain
    total += found
    plain_total += plain
  }

  expect 20 * total <= 21 * plain_total
}

fn height(merges: [Merge]) -> Int {
  var heights = List.filled(merges.size + 1, 0)
  for merge in merges {
    heights.push(max(heights[merge.left], heights[merge.right]) + 1)
  }

  heights[heights.size - 1]
}

test "every machine is in the tree once" (first: Row, rows: List<Row>) {
  merges = merges_of(parse(snapshot_text([first] + rows)))
  expect Shape.of(merges).leaves.sorted() == List.filled_by(rows.size + 1, at => u32(at))
}

test "a hierarchy is found, whatever the machines are called" (seed: u32) {
  // There are 3 roles, each with 4 racks of 5 machines.
  var numbers = List.filled_by(60, at => at), rng = random.new(seed), text = ""
  rng.shuffle(edit numbers)
  for at, number in numbers {
    (role, rack) = (at / 20, at / 5)
    text.add("[{machine_name(number)}]\nos=linux\nrole={role}\nport{role}=80\n")
    text.add("rack={rack}\ngateway={rack}\nhost={at}\n")
  }

  family = family_of(text)

  // That leaves each machine with just its own value.
  expect family.override_count() == 1 + 3 * 2 + 12 * 2
  expect family.leaves.all(leaf => leaf.overrides.is_empty())
}

test "when two things vary independently, the one with more settings goes higher" {
  var text = ""
  for at in 0..24 {
    text.add("[{machine_name(at)}]\nsite={at % 3}\n")
    for option in 0..5 { text.add("role.{option}={at % 4}\n") }
  }

  // Each role is stored once. One site is the default, and each role has the other two below it.
  expect family_of(text).override_count() == 4 * 5 + 1 + 4 * 2
}

test "the tree stays shallow, even if each machine is the one before with a setting added" {
  var text = "", settings = ""
  for at in 0..300 {
    settings.add("option{at}=on\n")
    text.add("[{machine_name(at)}]\n{settings}")
  }

  // Taking away a sixth each time, 300 clusters become one in 24 rounds.
  expect height(merges_of(parse(text))) <= 24
}

test "machines that are all alike make a balanced tree" {
  var text = ""
  for at in 0..256 { text.add("[{machine_name(at)}]\nos=linux\n") }
  expect height(choose_merges(parse(text))) == 8
  expect family_of(text).groups.size == 1
}
