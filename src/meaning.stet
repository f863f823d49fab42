// What settings an archive gives each machine. None of this runs: the claims on `get`, `unpack` and
// `pack` are all stated in these terms, and format.stet says where each part is in the file.
import ./fleet { Entry, Fleet, absent }
import ./format
import ./layout { Section, version }

// The value number that a node's overrides give a setting, if they mention it.
pub spec fn override_of(overrides: [Entry], setting: Int) -> u32? {
  claim (result is none) == every entry in overrides { entry.setting != setting }
  claim if result is some(value) {
    any entry in overrides { entry.setting == setting and entry.value == value }
  }

  last = overrides.last() else return none
  if override_of(overrides[..overrides.size - 1], setting) is some(value) { return value }
  if last.setting == setting { last.value } else { none }
}

// The value number that a node inherits from its parent. The nearest override decides it, and above
// the root every setting is absent.
pub spec fn inherited(file: [u8], parent: u32?, setting: Int) -> u32 {
  decreases if parent is some(group) { group + 1 } else { 0 }

  group = parent else return absent
  node = format.group(file, group)
  if override_of(format.overrides(file, node), setting) is some(value) { return value }
  above = format.parent(file, node)
  if above is some(next) and next < group { inherited(file, above, setting) } else { absent }
}

// The value number that's nearest a leaf, apart from its machine's own values.
pub spec fn nearest(file: [u8], leaf: [u8], setting: Int) -> u32 {
  override_of(format.overrides(file, leaf), setting)
    else inherited(file, format.parent(file, leaf), setting)
}

// A machine's value of a setting, which may be empty. It's none if the setting is absent.
pub spec fn value(file: [u8], machine: Int, setting: Int) -> List<u8>? {
  if format.own_value(file, machine, setting) is some(bytes) { return bytes }
  number = nearest(file, format.leaf(file, machine), setting)
  if number == absent { none } else { format.value(file, format.column(file, setting), number) }
}

// An empty value has a line, and an absent one has none.
pub spec fn line(file: [u8], machine: Int, setting: Int) -> [u8] {
  bytes = value(file, machine, setting) else return []
  format.setting_name(file, setting) + ['='] + bytes + ['\n']
}

// A machine's lines for the first `count` settings.
pub spec fn lines(file: [u8], machine: Int, count: Int) -> [u8] {
  if count <= 0 {
    []
  } else {
    lines(file, machine, count - 1) + line(file, machine, count - 1)
  }
}

pub spec fn settings_text(file: [u8], machine: Int) -> [u8] {
  lines(file, machine, format.layout(file).settings)
}

// Whether the machines are in order of name, and the index has the first of each batch.
pub spec fn is_searchable(file: [u8]) -> Bool {
  (every later in 0..format.layout(file).machines {
    every earlier in 0..later {
      format.machine_name(file, earlier).less(format.machine_name(file, later))
    }
  })
    and every batch in 0..format.layout(file).block_count(:batches) {
      format.string(file, :index, batch)
        == format.machine_name(file, batch * Section.batches.per_block)
    }
}

// Whether an archive has just a fleet's machines, where `get` can find them, and gives each just
// the settings that it has in the fleet.
pub spec fn restores(file: [u8], fleet: Fleet) -> Bool {
  format.version(file) == version
    and format.layout(file).machines == fleet.machines.size
    and format.layout(file).settings == fleet.dictionary.size
    and is_searchable(file)
    and (every at, setting in fleet.dictionary { format.setting_name(file, at) == setting.name })
    and every at, machine in fleet.machines {
      format.machine_name(file, at) == machine.name and restores_machine(file, at, fleet)
    }
}

// So a setting that the machine lacks is absent, and one that's empty isn't.
pub spec fn restores_machine(file: [u8], machine: Int, fleet: Fleet) -> Bool {
  opaque

  0 <= machine < fleet.machines.size and every setting: u32 {
    if setting < fleet.dictionary.size {
      every bytes: List<u8> {
        (value(file, machine, setting) == bytes)
          == fleet.has_value(fleet.machines[machine], setting, bytes)
      }
    }
  }
}

// Settings that are absent add nothing to a machine's text.
pub proof fn skip_absent(file: [u8], machine: Int, from: Int, to: Int) {
  require 0 <= from <= to, every setting in from..to { value(file, machine, setting) is none }
  claim lines(file, machine, to) == lines(file, machine, from)
}

// A machine as `unpack` prints it.
pub spec fn machine_text(file: [u8], machine: Int) -> [u8] {
  opaque

  ['['] + format.machine_name(file, machine) + [']', '\n'] + settings_text(file, machine)
}

// The machines from `first` up to `end`.
pub spec fn snapshot_text(file: [u8], first: Int, end: Int) -> [u8] {
  decreases end - first

  if end <= first {
    []
  } else {
    snapshot_text(file, first, end - 1) + machine_text(file, end - 1)
  }
}
