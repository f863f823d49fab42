// The text that `diff` prints. Each block is a heading, any changes, and then its machines.
import ./changes { Change }
import ./snapshot

pub type Heading = removed | added | changed

pub data Block { heading: Heading, changes: List<Change> = [], machines: List<[u8]> = [] }

pub fn write_change(change: Change, edit out: List<u8>) {
  for (sign, side) in [("- ", change.before), ("+ ", change.after)] {
    value = side else continue
    out.extend(sign)
    snapshot.write_setting(change.name, value, edit out)
  }
}

// Returns the name of the setting in what `write_change` wrote.
pub fn name_in(change: [u8]) -> [u8] { change[2..change.find_or_end('=')] }

// Takes changes as `write_change` wrote them, and the machines' positions in `names`. A block with
// no machines is left out.
pub fn write_block(
  heading: Heading,
  changes: [[u8]],
  machines: [u32],
  names: [List<u8>],
  edit out: List<u8>,
) {
  if machines.is_empty() { return }
  write_heading(heading, machines.size, edit out)
  for change in changes { out.extend(change) }
  for machine in machines { snapshot.write_header(names[machine], edit out) }
}

// Writes a block that `parse` has read.
pub fn Block.write(self, edit out: List<u8>) {
  write_heading(@heading, @machines.size, edit out)
  for change in @changes { write_change(change, edit out) }
  for machine in @machines { snapshot.write_header(machine, edit out) }
}

fn write_heading(heading: Heading, machine_count: Size, edit out: List<u8>) {
  out.extend("{heading.name} {machine_count}\n")
}

// Returns none if a line is of no known kind. The headings' counts are only for people to read.
pub fn parse(text: [u8]) -> List<Block>? {
  claim never panics

  var blocks = List<Block>(), rest = text
  while not rest.is_empty() {
    (line, some(later)) = rest.cut('\n') else return none
    rest = later
    if Heading.all.first_where(heading => line.starts_with(heading.name)) is some(heading) {
      blocks.push(Block { heading })
      continue
    }

    edit block = try blocks.last()
    sign = if line.starts_with("- ") or line.starts_with("+ ") { line.first() } else { none }
    parsed = snapshot.parse_line(if sign is none { line } else { line[2..] }) catch _ {
      return none
    }

    match (sign, parsed) {
      (none, :header(name)) => block.machines.push(name)
      (some('-'), :setting(name, value)) =>
        block.changes.push(Change { name, before: value, after: none })
      (some('+'), :setting(name, value)) => block.add_after(name, value)
      else => return none
    }
  }

  blocks
}

// A block has one change for each setting, so a `+` line completes a `-` line of the same name.
fn Block.add_after(edit self, name: [u8], value: [u8]) {
  from name, value

  if edit @changes.last() is some(last) and last.name == name {
    last.after = value
  } else {
    @changes.push(Change { name, before: none, after: value })
  }
}
