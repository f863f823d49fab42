// The values that only one machine has. A dictionary number would only add to them, so they're kept
// with their machine.
//
// In memory, a machine has a list of bytes, with a setting's number and a sized value for each. In
// an archive, a batch has them by setting, so that each value follows one that's like it:
//
//   varint  twice the number of settings skipped, plus 1 if only one machine has a value
//   varint  that machine's position in the batch, or else a bit for each machine that has one
//   deltas  the values
import masks
import ./blockfile { Damage }
import ./deltas
import ./fields { TrustedReader, put_number, put_sized }
import ./fleet { Entry, Machine, Setting, own }

pub data Value { setting: u32, bytes: [u8] }

pub inline fn put(edit list: List<u8>, setting: u32, bytes: [u8]) {
  put_number(edit list, setting)
  put_sized(edit list, bytes)
}

// Goes through a list that `put` made.
pub type Values { input: TrustedReader }

pub Values is Iterator {
  inline fn next(edit self) -> Value? {
    if @input.rest.is_empty() { return none }
    Value { setting: u32(@input.number()), bytes: @input.sized() }
  }
}

// Returns the bytes of an entry's value. If it stands for an own value, that's the next one.
pub fn Values.value_of(edit self, entry: Entry, setting: Setting) -> [u8] {
  if entry.value != own { return setting.values[entry.value - 1] }
  (@next() else panic("the entry stands for a value")).bytes
}

pub fn values(list: [u8]) -> Values { Values { input: TrustedReader { rest: list } } }

// Returns overrides that stand for the values.
pub fn entries(list: [u8]) -> List<Entry> {
  values(list).map(value => Entry { setting: value.setting, value: own })
}

pub fn put_batch(machines: [Machine], edit out: List<u8>) {
  require machines.size <= 32

  var lists = machines.map(machine => values(machine.own)), least_setting = 0
  var heads = List<[u8]>.filled(machines.size, []), settings = [u32.max_value(); 32]
  for at in 0..machines.size { (settings[at], heads[at]) = next_or_last(edit lists[at]) }

  loop {
    var setting = u32.max_value()
    for other in settings { setting = min(setting, other) }
    if setting == u32.max_value() { return }

    var holders = u64(masks.bitmask_x32(at => settings[at] == setting)), strings = deltas.Encoder {}
    is_single = holders.is_power_of_two()
    put_number(edit out, 2 * (setting - least_setting) + Int(is_single))
    put_number(edit out, if is_single { holders.trailing_zeros() } else { Int(holders) })
    least_setting = Int(setting) + 1
    while holders != 0 {
      at = holders.trailing_zeros()
      holders &= holders - 1
      strings = strings.put(heads[at], edit out)
      (settings[at], heads[at]) = next_or_last(edit lists[at])
    }
  }
}

// After the list's end, the setting is one that comes after all others.
inline fn next_or_last(edit list: Values) -> (u32, [u8]) {
  value = list.next() else return (u32.max_value(), [])
  (value.setting, value.bytes)
}

// Reads the rest of a batch, and passes each value to `visit` with its machine's position.
pub inline fn read_batch<E>(
  edit input: fields.Reader,
  machine_count: Size,
  setting_count: u32,
  visit: fn(Size, Value) fails E,
) {
  require machine_count <= 32

  var least_setting = 0, strings = deltas.Decoder.new()
  while not input.is_at_end() {
    (head, where_held) = (input.number(), input.u32())
    setting = least_setting + head / 2
    if setting >= setting_count { fail Damage.corrupt }
    least_setting = setting + 1

    if head & 1 == 1 and where_held >= 32 { fail Damage.corrupt }
    var holders = if head & 1 == 1 { u64(1) << where_held } else { u64(where_held) }
    strings.restart()
    while holders != 0 {
      at = holders.trailing_zeros()
      holders &= holders - 1
      if at >= machine_count { fail Damage.corrupt }
      strings.advance(edit input)
      visit(at, Value { setting: u32(setting), bytes: strings.record() })
    }
  }
}
