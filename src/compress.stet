// Turns a fleet into an archive, and checks the archive before anyone relies on it.
import parallel
import ./archive
import ./cluster
import ./family { Family }
import ./fleet { Fleet }
import ./shape { Shape }

pub data Packed { bytes: List<u8>, family: Family }

pub fn pack(fleet: Fleet) -> Packed {
  claim restores_exactly(result.bytes, fleet)

  family = infer_family(fleet)
  bytes = archive.encode(family)
  if not restores_exactly(bytes, fleet) { panic("the archive would restore the wrong settings") }
  Packed { bytes, family }
}

fn infer_family(fleet: Fleet) -> Family {
  if fleet.machines.is_empty() { return Family { dictionary: [], groups: [], leaves: [] } }
  Family.of(fleet, Shape.of(cluster.choose_merges(fleet)))
}

// Whether the archive has just this fleet's machines, and gives each of them its own settings.
pub fn restores_exactly(bytes: [u8], fleet: Fleet) -> Bool {
  family = archive.decode(bytes) catch _ { return false }
  if family.dictionary != fleet.dictionary { return false }
  if family.leaves.size != fleet.machines.size { return false }

  matches = parallel.filled_by(fleet.machines.size, at => {
    (leaf, machine) = (family.leaves[at], fleet.machines[at])
    leaf.name == machine.name and family.restore(leaf) == machine.entries
  })

  not matches.has(false)
}
