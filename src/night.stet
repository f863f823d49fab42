// The machines of one night, which are spelled out a part at a time.
import parallel
import sha256
import ./listing { Listing }

const machines_per_part = 32

// Stands for some machines and their settings. It's the sum of the SHA-256 of each machine's text,
// as four words that wrap. Change files hold these, so the way that it's worked out can't change.
pub type Fingerprint = [u64; 4]

// Which of the night's archives a machine is in, and its number there.
data Origin { source: Size, machine: u32 }

// The machines are kept in the order of their origins, since that's the quickest to read them in.
pub type Night { sources: List<read Listing>, machines: Map<[u8], Origin> }

pub fn Night.of(listing: Listing) -> Night {
  Night.of_some(listing, List.filled_by(listing.names.size, machine => u32(machine)))
}

pub fn Night.of_some(listing: Listing, machines: [u32]) -> Night {
  from listing

  var night = Night { sources: [listing], machines: Map() }
  for machine in machines {
    night.machines[listing.names[machine]] = Origin { source: 0, machine }
  }

  night
}

pub fn Night.part_count(self) -> Size { @machines.size.ceil_div(machines_per_part) }

// Returns the `[machine]` line and the sorted settings of each machine in a part.
pub fn Night.part(self, number: Size) -> List<List<u8>> {
  first = number * machines_per_part
  count = min(machines_per_part, @machines.size - first)
  origins = List.filled_by(count, at => @machines.value_at(first + at))
  var texts = List<List<u8>>()
  for run in origins.chunks_by(origin => origin.source) {
    texts.append(@sources[run[0].source].texts(run.map(origin => origin.machine)))
  }

  texts
}

pub fn Night.fingerprint(self) -> Fingerprint {
  parts =
    parallel.filled_by(@part_count(), number => { @part(number).map(text => sha256.sha256(text)) })

  var total = [u64(0); 4]
  for digest in parts.flatten() {
    for word in 0..4 { total[word] +%= digest.load_le64(8 * word) }
  }

  total
}
