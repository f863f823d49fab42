// The lines of a snapshot, in which a `[machine]` line is followed by that machine's `name=value`
// lines. Names and values are taken byte for byte, and empty lines are skipped.

// Leaves room in a u32 for the numbers of groups, and of absent values.
pub const max_numbered = 1 << 30

pub table Problem  | message: Str {
  bad_header       | "expected [MACHINE], with no = in the name and nothing after the ]"
  bad_setting      | "expected NAME=VALUE or [MACHINE]"
  no_machine       | "a setting comes before the first [MACHINE]"
  repeated_machine | "there's already a machine with this name"
  repeated_setting | "this machine already has a setting with this name"
  cut_short        | "the snapshot is cut short: its last line has no line feed"
  too_many         | "there are more than 2^30 machines or different settings"
}

pub data Invalid { line_number: Int, problem: Problem }

pub type Line = blank | header([u8]) | setting(name: [u8], value: [u8])

// Takes a line without its line feed.
pub inline fn parse_line(text: [u8]) -> Line {
  if text.is_empty() { return :blank }

  // A line such as [a]=[b] could be either kind, and a wrong guess would move settings from one
  // machine to another.
  if text[0] == '[' {
    if text.size <= 2 or not text.ends_with("]") or text.has('=') { fail Problem.bad_header }
    return :header(text[1..text.size - 1])
  }

  (name, some(value)) = text.cut('=') else fail Problem.bad_setting
  if name.is_empty() { fail Problem.bad_setting }
  :setting(name, value)
}

// These say what a snapshot's lines can hold.
pub fn is_value(value: [u8]) -> Bool { not value.has('\n') }

pub fn is_machine_name(name: [u8]) -> Bool {
  not name.is_empty() and not name.has('=') and is_value(name)
}

pub fn is_setting_name(name: [u8]) -> Bool { is_machine_name(name) and not name.starts_with("[") }

pub fn write_header(machine: [u8], edit out: List<u8>) {
  out.push('[')
  out.extend(machine)
  out.extend("]\n")
}

pub inline fn write_setting(name: [u8], value: [u8], edit out: List<u8>) {
  out.extend(name)
  out.push('=')
  out.extend(value)
  out.push('\n')
}
