// Reads a snapshot from a file or standard input.
import io
import ./fleet { Fleet }
import ./known_lines { Hasher, slack }
import ./merging { Scanned }
import ./scanner { LineNumbers, Piece, Scanner }

// Merging works on a piece at a time on each core, so the input is cut about this often.
const piece_bytes = 8 << 20

// Reads standard input if there's no path.
pub fn read_snapshot(path: Path?) -> Fleet {
  hasher = Hasher.new(u64(Random.below(Int.max_value())))
  merging.merge(scan_stream(io.reader_or_stdin(path), hasher))
}

fn scan_stream(take reader: io.Reader, hasher: Hasher) -> Scanned {
  var input = reader, scanner = Scanner.new(0, hasher), numbers = LineNumbers.new()
  var pieces = List<Piece>(), text = List<u8>(), unsaved = 0
  while not scanner.has_problem() {
    chunk = input.next()
    if chunk is none and text.is_empty() { break }

    // The last line needn't end with a line feed.
    bytes = chunk else ['\n']
    text.extend(bytes)
    size = text.size - bytes.size + 1 + (bytes.find_last('\n') else continue)
    filled = text.size
    text.grow_by(slack, 0)
    scanner.scan(text, size)
    scanner.learn(lines => numbers.number(lines))
    text.truncate(filled)
    text.remove_range(0, size)

    unsaved += size
    if unsaved >= piece_bytes and not scanner.has_problem() {
      pieces.push(scanner.take_piece())
      unsaved = 0
    }

    if chunk is none { break }
  }

  scanner.end_machine()
  pieces.push(scanner.take_piece())
  Scanned { pieces, tables: [scanner.into_tables()], numbered: numbers.all(), hasher }
}
