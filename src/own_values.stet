// The values that only one machine has. A dictionary number would only add to them, so they're kept
// with their machine.
//
// In a fleet, a machine has a list of bytes, with a setting's number and a sized value for each. In
// an archive, a batch has them by setting, so that each value follows one that's like it:
//
//   varint  twice the number of settings skipped, plus 1 if only one machine has a value
//   varint  that machine's position in the batch, or else a bit for each machine that has one
//   deltas  the values
import masks
import ./blockfile { Damage }
import ./deltas
import ./fields { TrustedReader, put_number, put_sized }
import ./fleet { Entry, Machine, own }
import ./format

pub data Value { setting: u32, bytes: [u8] }

pub inline fn put(edit list: List<u8>, setting: u32, bytes: [u8]) {
  put_number(edit list, setting)
  put_sized(edit list, bytes)
}

// Goes through a list that `put` made.
pub type Values { input: TrustedReader }

pub Values is Iterator {
  inline fn next(edit self) -> Value? {
    if @input.rest.is_empty() { return none }
    Value { setting: u32(@input.number()), bytes: @input.sized() }
  }
}

pub fn values(list: [u8]) -> Values { Values { input: TrustedReader { rest: list } } }

pub fn put_batch(machines: [Machine], edit out: List<u8>) {
  require machines.size <= 32

  var lists = machines.map(machine => values(machine.own)), least_setting = 0
  var heads = List<[u8]>.filled(machines.size, []), settings = [u32.max_value(); 32]
  for at in 0..machines.size { (settings[at], heads[at]) = next_or_last(edit lists[at]) }

  loop {
    var setting = u32.max_value()
    for other in settings { setting = min(setting, other) }
    if setting == u32.max_value() { return }

    var holders = u64(masks.bitmask_x32(at => settings[at] == setting)), strings = deltas.Encoder {}
    is_single = holders.is_power_of_two()
    put_number(edit out, 2 * (setting - least_setting) + Int(is_single))
    put_number(edit out, if is_single { holders.trailing_zeros() } else { Int(holders) })
    least_setting = Int(setting) + 1
    while holders != 0 {
      at = holders.trailing_zeros()
      holders &= holders - 1
      strings = strings.put(heads[at], edit out)
      (settings[at], heads[at]) = next_or_last(edit lists[at])
    }
  }
}

// After the list's end, the setting is one that comes after all others.
inline fn next_or_last(edit list: Values) -> (u32, [u8]) {
  value = list.next() else return (u32.max_value(), [])
  (value.setting, value.bytes)
}

// A value that has been read from an archive.
pub data OwnValue { setting: u32, bytes: List<u8> }

// Whether a list that `put` made gives a setting this value.
pub spec fn has_value(list: [u8], setting: Int, value: [u8]) -> Bool {
  decreases list.size

  rest = format.after_number(list)
  rest.size < list.size
    and ((format.number(list) == setting and format.sized(rest) == value)
      or has_value(format.after_sized(rest), setting, value))
}

// Whether a list that `put` made has just these values.
pub fn are_listed(expected: [OwnValue], list: [u8]) -> Bool {
  claim every setting: u32 {
    every bytes: List<u8> {
      if succeeds and result {
        has_value(list, setting, bytes) == expected.has(OwnValue { setting, bytes })
      }
    }
  }

  var input = fields.Reader { rest: list }
  for done, value in expected {
    invariant every setting: u32 {
      every bytes: List<u8> {
        has_value(list, setting, bytes)
          == (expected[..done].has(OwnValue { setting, bytes })
            or has_value(input.rest, setting, bytes))
      }
    }

    if input.number() != value.setting or input.sized() != value.bytes { return false }
  }

  input.is_at_end()
}

// Returns the values in a list that `put` made.
pub fn copies(list: [u8]) -> List<OwnValue> {
  values(list).map(value => OwnValue { setting: value.setting, bytes: copy value.bytes })
}

// Returns overrides that stand for the values.
pub fn entries(list: [OwnValue]) -> List<Entry> {
  list.map(value => Entry { setting: value.setting, value: own })
}

// Reads and checks the rest of a batch, and returns a list for each machine. Only those from `from`
// up to `to` are filled in.
pub fn read_batch(
  bytes: [u8],
  machine_count: Size,
  setting_count: u32,
  from: Size,
  to: Size,
) -> List<List<OwnValue>> {
  require from <= to <= machine_count
  claim if succeeds {
    result.size == machine_count and every at in from..to {
      are_sorted(result[at], setting_count) and every setting: u32 {
        find(result[at], setting) == format.own_value_in(bytes, at, setting)
      }
    }
  }

  var lists = List.filled(machine_count, List<OwnValue>())
  var input = fields.Reader { rest: bytes }, strings = deltas.Decoder.new(), current = -1
  while not input.is_at_end() {
    invariant -1 <= current < setting_count and lists.size == machine_count
    invariant every at in from..to { are_sorted(lists[at], current + 1) }
    invariant has_read(lists, from, to, bytes, strings.state(input.rest), 0, current)

    (head, where_held) = (input.number(), input.u32())
    current += 1 + head / 2
    if current >= setting_count or (head % 2 == 1 and where_held >= 32) { fail Damage.corrupt }
    var holders = if head % 2 == 1 { u64(1) << where_held } else { u64(where_held) }
    strings.restart()
    while holders != 0 {
      invariant lists.size == machine_count
      invariant every at in from..to {
        are_sorted(lists[at], current + Int(at < holders.trailing_zeros() or holders == 0))
      }

      invariant has_read(lists, from, to, bytes, strings.state(input.rest), holders, current)

      at = holders.trailing_zeros()
      prove holders & (holders - 1) == 0 or (holders & (holders - 1)).trailing_zeros() > at by bits
      holders &= holders - 1
      if at >= machine_count { fail Damage.corrupt }
      strings.advance(edit input)
      if from <= at < to {
        lists[at].push(OwnValue { setting: u32(current), bytes: copy strings.record() })
      }
    }
  }

  lists
}

// Whether the settings are in order, and all below a limit.
pub spec fn are_sorted(list: [OwnValue], limit: Int) -> Bool {
  every j in 0..list.size {
    list[j].setting < limit and every i in 0..j { list[i].setting < list[j].setting }
  }
}

pub spec fn find(list: [OwnValue], setting: Int) -> List<u8>? {
  claim (result is none) == every value in list { value.setting != setting }
  claim if result is some(bytes) {
    any value in list { value.setting == setting and value.bytes == bytes }
  }

  last = list.last() else return none
  if find(list[..list.size - 1], setting) is some(bytes) { return bytes }
  if last.setting == setting { last.bytes } else { none }
}

// Whether just the first `count` values are for settings before this one.
pub spec fn is_split(list: [OwnValue], count: Int, setting: Int) -> Bool {
  0 <= count <= list.size and every at, value in list { (at < count) == (value.setting < setting) }
}

// Going through the settings in order, a setting's own value is always the next in the list.
pub proof fn next_is_found(list: [OwnValue], limit: Int, count: Int, setting: Int) {
  require are_sorted(list, limit), is_split(list, count, setting), find(list, setting) is not none
  claim count < list.size and find(list, setting) == list[count].bytes
  claim is_split(list, count + 1, setting + 1)
}

// Whether each of a batch's values is in its machine's list by now, or else is still to come.
spec fn has_read(
  lists: [List<OwnValue>],
  from: Size,
  to: Size,
  bytes: [u8],
  last: format.Delta,
  holders: u64,
  current: Int,
) -> Bool {
  to <= lists.size and every at in from..to {
    every setting: u32 {
      format.own_value_in(bytes, at, setting)
        == (find(lists[at], setting)
          else format.own_value_from(last, holders, current, at, setting))
    }
  }
}
