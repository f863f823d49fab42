// Turns a fleet into an archive, and checks the archive before anyone relies on it.
import ./checking { restores_exactly }
import ./cluster
import ./encoding
import ./family { Family, groups_above }
import ./fleet { Fleet }
import ./meaning
import ./shape { Shape }

// A value is common if one machine in this many has it.
const common_odds = 256

pub data Packed { bytes: List<u8>, group_count: Int, depth: Int, override_count: Int }

pub fn pack(fleet: Fleet) -> Packed {
  claim meaning.restores(result.bytes, fleet)

  packed = pack_unchecked(fleet)
  if not restores_exactly(packed.bytes, fleet) {
    panic("the archive would restore the wrong settings")
  }

  packed
}

fn pack_unchecked(fleet: Fleet) -> Packed {
  family = infer_family(fleet)
  Packed {
    bytes: encode(fleet, family),
    group_count: family.groups.size,
    depth: family.depth(),
    override_count: family.override_count() + fleet.own_count,
  }
}

fn infer_family(fleet: Fleet) -> Family {
  claim result.leaves.size == fleet.machines.size

  // No machine has more groups above it than the fleet's size allows, by either route.
  claim every leaf in result.leaves {
    groups_above(result.groups, leaf.parent) <= cluster.most_depth(fleet.machines.size)
  }

  if fleet.machines.is_empty() { return Family { groups: [], leaves: [] } }
  Family.of(fleet, Shape.of(cluster.choose_merges(fleet)))
}

pub fn encode(fleet: Fleet, family: Family) -> List<u8> {
  encoding.encode(fleet.dictionary, fleet.machines, family, entry => {
    fleet.holders[entry.setting][entry.value] * common_odds >= fleet.machines.size
  })
}
