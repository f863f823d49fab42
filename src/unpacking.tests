import ./compress
import ./lines { piece_size }
import ./samples { Row, family_from, machine_name, parse, snapshot_text }

fn unpacked(text: Str, picks: [u8], least_users: u32) -> List<u8> {
  fleet = parse(text)
  file = compress.encode(fleet, family_from(fleet, picks))
  archive = Archive.open(file)
  printer = Printer.of(archive, least_users)
  List.filled_by(archive.batch_count(), number => printer.batch_text(number)).flatten()
}

test "any tree is printed exactly, wherever its bases are" (rows: List<Row>, picks: [u8]) {
  text = snapshot_text(rows)
  expect unpacked(text, picks, each(1, 2, 5, machines_per_base)) == text.bytes
}

test "lines may be shorter or longer than a piece" {
  var text = ""
  for at in 0..70 {
    text.add("[{machine_name(at)}]\n")
    for size in 0..2 * piece_size { text.add("{size.zero_pad(3)}={"x".repeat(size + at % 2)}\n") }
  }

  expect unpacked(text, [], 8) == text.bytes
}
