// Turns a fleet into an archive, and checks the archive before anyone relies on it.
import parallel
import ./archive { Archive }
import ./cluster
import ./encoding
import ./family { Family, Node, restore }
import ./fleet { Entry, Fleet, absent, own }
import ./shape { Shape }

// A value is common if one machine in this many has it.
const common_odds = 256

pub data Packed { bytes: List<u8>, family: Family }

pub fn pack(fleet: Fleet) -> Packed {
  claim restores_exactly(result.bytes, fleet)

  family = infer_family(fleet)
  bytes = encode(fleet, family)
  if not restores_exactly(bytes, fleet) { panic("the archive would restore the wrong settings") }
  Packed { bytes, family }
}

fn infer_family(fleet: Fleet) -> Family {
  if fleet.machines.is_empty() { return Family { groups: [], leaves: [] } }
  Family.of(fleet, Shape.of(cluster.choose_merges(fleet)))
}

pub fn encode(fleet: Fleet, family: Family) -> List<u8> {
  encoding.encode(fleet.dictionary, fleet.machines, family, entry => {
    fleet.holders[entry.setting][entry.value] * common_odds >= fleet.machines.size
  })
}

// Whether the archive has just this fleet's machines, and gives each of them its own settings.
pub fn restores_exactly(bytes: [u8], fleet: Fleet) -> Bool {
  archive = Archive.open(bytes) catch _ { return false }
  leaves = archive.leaves() catch _ { return false }
  numbers = fleet_numbers(archive, fleet) else return false
  if leaves.size != fleet.machines.size { return false }

  matches = parallel.filled_by(fleet.machines.size, at => {
    (leaf, machine) = (leaves[at], fleet.machines[at])
    node = Node { parent: leaf.node.parent, overrides: leaf.overrides() }
    entries = restore(archive.groups, node).filter_map(entry => {
      row = numbers[entry.setting]
      if row.size == 1 { return none }
      some(Entry {
        setting: entry.setting,
        value: if entry.value == own { own } else { row[entry.value] },
      })
    })

    leaf.name == machine.name and leaf.own == machine.own and entries == machine.entries
  })

  not matches.has(false)
}

// Returns the fleet's number for each of the archive's values, or none if one isn't the fleet's.
fn fleet_numbers(archive: Archive, fleet: Fleet) -> List<List<u32>>? {
  if archive.dictionary.size != fleet.dictionary.size { return none }

  var numbers = List<List<u32>>()
  for at, setting in fleet.dictionary {
    if archive.dictionary[at].name != setting.name { return none }
    var row: List<u32> = [absent]
    for value in archive.dictionary[at].values {
      position = setting.values.partition_point(other => other < value)
      if setting.values.get(position) != value { return none }
      row.push(u32(position + 1))
    }

    numbers.push(row)
  }

  numbers
}
