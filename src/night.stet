// The machines of one night, which are spelled out a part at a time. Each is kept as its place in
// an archive, and the changes that it has had since.
import parallel
import sha256
import ./changes { Change, lines_of }
import ./diff_text { Block }
import ./listing { Listing }
import ./snapshot

const machines_per_part = 32

// Stands for some machines and their settings. It's the sum of the SHA-256 of each machine's text,
// as four words that wrap. Change files hold these, so the way that it's worked out can't change.
pub type Fingerprint = [u64; 4]

// Which of the night's archives a machine is in, its number there, and the blocks of changes that
// it has been in since, oldest first.
data Origin { source: Size, machine: u32, blocks: List<Size> = [] }

// The machines are kept in the order of their origins, since that's the quickest to read them in.
pub type Night {
  sources: List<read Listing>,
  machines: Map<[u8], Origin>,
  blocks: List<List<Change>> = [],
}

pub fn Night.of(listing: Listing) -> Night {
  Night.of_some(listing, List.filled_by(listing.names.size, machine => u32(machine)))
}

pub fn Night.of_some(listing: Listing, machines: [u32]) -> Night {
  from listing

  var night = Night { sources: [listing], machines: Map() }
  for machine in machines {
    night.machines[listing.names[machine]] = Origin { source: 0, machine }
  }

  night
}

// Moves on to the next night, given its diff and its added machines. Returns false if the diff
// changes a machine that isn't there.
pub fn Night.advance(edit self, take blocks: List<Block>, added: read Listing) -> Bool {
  from added

  for block in take blocks {
    match block.heading {
      :removed => {
        removed = Set.of(block.machines)
        @machines.retain((name, _) => not removed.has(name))
      }
      :added => {
        for machine, name in added.names {
          @machines[name] = Origin { source: @sources.size, machine: u32(machine) }
        }

        @sources.push(added)
      }
      :changed => {
        for name in block.machines {
          edit origin = @machines.get(name) else return false
          origin.blocks.push(@blocks.size)
        }

        @blocks.push(take block.changes)
      }
    }
  }

  true
}

pub fn Night.part_count(self) -> Size { @machines.size.ceil_div(machines_per_part) }

// Returns the `[machine]` line and the sorted settings of each machine in a part.
pub fn Night.part(self, number: Size) -> List<List<u8>> {
  first = number * machines_per_part
  count = min(machines_per_part, @machines.size - first)
  origins = List.filled_by(count, at => @machines.value_at(first + at))
  var texts = List<List<u8>>()
  for run in origins.chunks_by(origin => origin.source) {
    texts.append(@sources[run[0].source].texts(run.map(origin => origin.machine)))
  }

  for at, origin in origins {
    if not origin.blocks.is_empty() {
      texts[at] = changed_text(@machines.key_at(first + at), texts[at], @latest_changes(origin))
    }
  }

  texts
}

// Returns the last change to each of a machine's settings, in order of name.
fn Night.latest_changes(self, origin: Origin) -> List<Change> {
  var latest = origin.blocks.reversed().flat_map(block => @blocks[block])
  latest.sort_by(change => change.name)
  latest.dedup_by(change => change.name)
  latest
}

fn changed_text(machine: [u8], text: [u8], latest: [Change]) -> List<u8> {
  var out = List<u8>()
  out.reserve(text.size + text.size / 8)
  snapshot.write_header(machine, edit out)
  for line in changes.applied(lines_of(text), latest) {
    snapshot.write_setting(line.name, line.value, edit out)
  }

  out
}

pub fn Night.fingerprint(self) -> Fingerprint {
  parts =
    parallel.filled_by(@part_count(), number => @part(number).map(text => sha256.sha256(text)))

  var total = [u64(0); 4]
  for digest in parts.flatten() {
    for word in 0..4 { total[word] +%= digest.load_le64(8 * word) }
  }

  total
}
