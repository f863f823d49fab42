// Why merging a base with a leaf's overrides gives its machine's lines.
part of unpacking

// Whether `own` stands for just the settings that have an own value.
spec fn has_own(overrides: [Entry], own_list: [OwnValue]) -> Bool {
  every setting: u32 {
    (override_of(overrides, setting) == own) == (own_values.find(own_list, setting) is not none)
  }
}

// Whether the overrides, and then what's inherited from this group, give the nearest values.
spec fn lead_to(file: [u8], machine: Int, overrides: [Entry], above: u32?) -> Bool {
  every setting: u32 {
    override_of(overrides, setting) == own
      or (override_of(overrides, setting) else inherited(file, above, setting))
        == meaning.nearest(file, format.leaf(file, machine), setting)
  }
}

spec fn override_line(file: [u8], own_list: [OwnValue], entry: Entry) -> [u8] {
  if entry.value == absent { return [] }
  if entry.value != own { return line_of(file, entry) }
  format.setting_name(file, entry.setting)
    + ['=']
    + (own_values.find(own_list, entry.setting) else [])
    + ['\n']
}

spec fn count_before(entries: [Entry], setting: Int) -> Int {
  claim 0 <= result <= entries.size and every at in 0..result { entries[at].setting < setting }
  claim result == entries.size or entries[result].setting >= setting

  entries.find_where(entry => entry.setting >= setting) else entries.size
}

// Drops the first entry, if it's for this setting.
spec fn without(entries: [Entry], setting: Int) -> [Entry] {
  if not entries.is_empty() and entries[0].setting == setting { entries[1..] } else { entries }
}

// The lines of two sorted lists. Where both have a setting, the override wins.
spec fn merged(file: [u8], own_list: [OwnValue], base: [Entry], overrides: [Entry]) -> [u8] {
  decreases base.size + overrides.size

  entry = overrides.first() else return text_of(file, base)
  if not base.is_empty() and base[0].setting < entry.setting {
    return line_of(file, base[0]) + merged(file, own_list, base[1..], overrides)
  }

  override_line(file, own_list, entry)
    + merged(file, own_list, without(base, entry.setting), overrides[1..])
}

// All the lines before an override can be written at once.
proof fn merge_step(file: [u8], own_list: [OwnValue], base: [Entry], overrides: [Entry]) {
  require not overrides.is_empty()
  decreases base.size

  spec count = count_before(base, overrides[0].setting)
  claim merged(file, own_list, base, overrides)
    == text_of(file, base[..count])
      + override_line(file, own_list, overrides[0])
      + merged(file, own_list, without(base[count..], overrides[0].setting), overrides[1..])

  if count > 0 { merge_step(file, own_list, base[1..], overrides) }
}

spec fn is_within(entries: [Entry], from: Int, to: Int) -> Bool {
  in_order(entries) and every entry in entries { from <= entry.setting < to }
}

// The line that the two lists give a setting.
spec fn merged_line(
  file: [u8],
  own_list: [OwnValue],
  base: [Entry],
  overrides: [Entry],
  setting: u32,
) -> [u8] {
  if override_of(overrides, setting) is some(value) {
    return override_line(file, own_list, Entry { setting, value })
  }

  if override_of(base, setting) is some(value) {
    line_of(file, Entry { setting, value })
  } else {
    []
  }
}

// Whether the two lists have the machine's lines, for the settings from this one onward.
spec fn give_lines(
  file: [u8],
  machine: Int,
  own_list: [OwnValue],
  base: [Entry],
  overrides: [Entry],
  from: u32,
) -> Bool {
  count = format.layout(file).settings
  from <= count
    and is_within(base, from, count)
    and is_within(overrides, from, count)
    and every setting: u32 {
      if from <= setting < count {
        meaning.line(file, machine, setting)
          == merged_line(file, own_list, base, overrides, setting)
      }
    }
}

proof fn nearest_gives_lines(
  file: [u8],
  machine: Int,
  own_list: [OwnValue],
  base: [Entry],
  overrides: [Entry],
  above: u32?,
) {
  require is_within(overrides, 0, format.layout(file).settings), are_inherited(base, above, file)
  require has_own(overrides, own_list), lead_to(file, machine, overrides, above)
  require every setting: u32 {
    own_values.find(own_list, setting) == format.own_value(file, machine, setting)
  }

  claim give_lines(file, machine, own_list, base, overrides, 0)
}

proof fn merges_to_lines(
  file: [u8],
  machine: Int,
  own_list: [OwnValue],
  base: [Entry],
  overrides: [Entry],
  from: u32,
) {
  require give_lines(file, machine, own_list, base, overrides, from)
  decreases format.layout(file).settings - from
  claim meaning.lines(file, machine, from) + merged(file, own_list, base, overrides)
    == meaning.settings_text(file, machine)

  if from < format.layout(file).settings {
    (later_base, later_overrides) = (without(base, from), without(overrides, from))
    drop_first(base, from, format.layout(file).settings)
    prove base.is_empty() or base == [base[0]] + base[1..]

    merges_to_lines(file, machine, own_list, later_base, later_overrides, u32(from + 1))
  }
}

proof fn drop_first(entries: [Entry], from: u32, to: Int) {
  require is_within(entries, from, to)
  claim is_within(without(entries, from), from + 1, to)
  claim override_of(entries, from)
    == if without(entries, from).size < entries.size { some(entries[0].value) } else { none }
  claim every setting: u32 {
    setting == from or override_of(without(entries, from), setting) == override_of(entries, setting)
  }
}
