// The text that `diff` prints. Each block is a heading, any changes, and then its machines.
import ./changes { Change }
import ./snapshot

pub type Heading = removed | added | changed

pub fn write_change(change: Change, edit out: List<u8>) {
  for (sign, side) in [("- ", change.before), ("+ ", change.after)] {
    value = side else continue
    out.extend(sign)
    snapshot.write_setting(change.name, value, edit out)
  }
}

// Returns the name of the setting in what `write_change` wrote.
pub fn name_in(change: [u8]) -> [u8] { change[2..change.find_or_end('=')] }

// Takes changes as `write_change` wrote them, and the machines' positions in `names`. A block with
// no machines is left out.
pub fn write_block(
  heading: Heading,
  changes: [[u8]],
  machines: [u32],
  names: [List<u8>],
  edit out: List<u8>,
) {
  if machines.is_empty() { return }
  out.extend("{heading.name} {machines.size}\n")
  for change in changes { out.extend(change) }
  for machine in machines { snapshot.write_header(names[machine], edit out) }
}
