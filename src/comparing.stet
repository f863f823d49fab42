// Finds how two archives differ. Only a few machines' settings are spelled out at a time.
import parallel
import ./changes { lines_of }
import ./diff_text { name_in, write_block, write_change }
import ./listing { Listing, are_sorted }

const machines_per_part = 64

// The parts are compared on all cores, this many at a time.
const parts_per_round = 128

// A machine that both archives have, by its number in each.
data Pair { earlier: u32, later: u32 }

data Matching { removed: List<u32> = [], added: List<u32> = [], pairs: List<Pair> = [] }

// For the text of each change, the later archive's numbers for its machines, in order.
type Holders = Map<List<u8>, List<u32>>

// What `diff` prints, and the later archive's numbers for the machines that only it has.
pub data Comparison { text: List<u8>, added: List<u32> }

pub fn compare(earlier: Listing, later: Listing) -> Comparison {
  matching = match_names(earlier.names, later.names)
  var text = List<u8>()
  write_block(:removed, [], matching.removed, earlier.names, edit text)
  write_block(:added, [], matching.added, later.names, edit text)
  write_changed(find_changes(matching.pairs, earlier, later), later.names, edit text)
  Comparison { text, added: matching.added }
}

fn match_names(earlier: [List<u8>], later: [List<u8>]) -> Matching {
  proved require are_sorted(earlier), are_sorted(later)
  claim result.covers(earlier, earlier.size, later, later.size)

  var matching = Matching {}, i = 0, j = 0
  while i < earlier.size or j < later.size {
    invariant 0 <= i <= earlier.size
      and 0 <= j <= later.size
      and matching.covers(earlier, i, later, j)

    // A name that has been passed on one side can't be among those left on the other.
    invariant every a in earlier[..i] {
      every b in later[j..] { a.less(b) }
    }

    invariant every b in later[..j] {
      every a in earlier[i..] { b.less(a) }
    }

    if i < earlier.size and j < later.size and earlier[i] == later[j] {
      matching.pairs.push(Pair { earlier: u32(i), later: u32(j) })
      i += 1
      j += 1
    } else if j == later.size or (i < earlier.size and earlier[i].less(later[j])) {
      matching.removed.push(u32(i))
      i += 1
    } else {
      matching.added.push(u32(j))
      j += 1
    }
  }

  matching
}

// Whether it has the first `i` earlier machines and the first `j` later ones, each once and in the
// right list.
spec fn Matching.covers(self, earlier: [List<u8>], i: Int, later: [List<u8>], j: Int) -> Bool {
  are_missing(@removed, earlier, i, later)
    and are_missing(@added, later, j, earlier)
    and (every pair in @pairs {
      pair.earlier < min(i, earlier.size)
        and pair.later < min(j, later.size)
        and earlier[pair.earlier] == later[pair.later]
    })
    and (every b in 0..@pairs.size {
      every a in 0..b { @pairs[a].later < @pairs[b].later }
    })
    and every machine in 0..min(j, later.size) {
      if earlier.has(later[machine]) {
        any pair in @pairs { pair.later == machine }
      }
    }
}

// Whether these are, in order, just those of the first `count` names that the others lack.
spec fn are_missing(machines: [u32], names: [List<u8>], count: Int, others: [List<u8>]) -> Bool {
  (every b in 0..machines.size {
    every a in 0..b { machines[a] < machines[b] }
  })
    and (every machine in machines {
      machine < min(count, names.size) and not others.has(names[machine])
    })
    and every at in 0..min(count, names.size) {
      others.has(names[at]) or any machine in machines { machine == at }
    }
}

fn find_changes(pairs: [Pair], earlier: Listing, later: Listing) -> Holders {
  var all: Holders = Map()
  for round in pairs.chunks(machines_per_part * parts_per_round) {
    parts = round.chunks(machines_per_part).list()
    for found in parallel.map(parts, part => changes_in(part, earlier, later)) {
      for change, machines in found { all.get_or_insert(change, []).extend(machines) }
    }
  }

  all
}

fn changes_in(pairs: [Pair], earlier: Listing, later: Listing) -> Holders {
  before = earlier.texts(pairs.map(pair => pair.earlier))
  after = later.texts(pairs.map(pair => pair.later))
  var found: Holders = Map(), text = List<u8>()
  for at, pair in pairs {
    if before[at] == after[at] { continue }
    for change in changes.between(lines_of(before[at]), lines_of(after[at])) {
      text.clear()
      write_change(change, edit text)
      found.get_or_insert(text, []).push(pair.later)
    }
  }

  found
}

// Changes that happened on the same machines share a block.
fn write_changed(holders: Holders, names: [List<u8>], edit out: List<u8>) {
  var order = List.filled_by(holders.size, at => at)
  order.sort_by(at => {
    machines = holders.value_at(at)[..]
    (-machines.size, machines, name_in(holders.key_at(at)))
  })

  for block in order.chunks_by(at => holders.value_at(at)[..]) {
    texts = block.map(at => holders.key_at(at)[..])
    write_block(:changed, texts, holders.value_at(block[0]), names, edit out)
  }
}
