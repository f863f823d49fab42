// Reads a snapshot from a file, standard input or a night's parts. A large file is read in parts
// too, on all cores.
import cores
import io
import ./fleet { Fleet }
import ./known_lines { Hasher, slack }
import ./merging { Scanned }
import ./night { Night }
import ./scanner { LineNumbers, Piece, Scanner, Tables }
import ./tally { Tally }

// The size of a file's parts, and about how often a stream is cut into pieces for merging.
const part_bytes = 8 << 20

// What's read at once should still be in the core's cache when it's scanned.
const read_bytes = 64 << 10
const search_bytes = 16 << 10

// What the scanners made of a snapshot, and the tally of the bytes that they were given.
data Scan { scanned: Scanned, total: u64 }

// Reads standard input if there's no path. A file is read in parts if it's larger than one.
pub fn read_snapshot(path: Path?, part_size: Size = part_bytes) -> Fleet {
  require part_size > 0

  checked_fleet(scan_input(path, part_size, random_hasher()))
}

// Returns the fleet that a snapshot of these machines would give.
pub fn read_night(night: Night) -> Fleet { checked_fleet(scan_night(night, random_hasher())) }

fn random_hasher() -> Hasher { Hasher.new(u64(Random.below(Int.max_value()))) }

fn checked_fleet(take scan: Scan) -> Fleet {
  claim if succeeds and tally.of_fleet(result) returns total { total == old scan.total }

  fleet = merging.merge(take scan.scanned)
  if tally.of_fleet(fleet) != scan.total { panic("the snapshot was misread") }
  fleet
}

fn scan_input(path: Path?, part_size: Size, hasher: Hasher) -> Scan {
  if path is some(name) {
    reader = io.reader(name)
    if reader.size() is none { return scan_stream(reader, hasher) }
    return scan_unchanged(io.open(name), part_size, hasher)
  }

  file = io.open_stdin() else return scan_stream(io.stdin(), hasher)
  scan_unchanged(file, part_size, hasher)
}

// A file that's written as it's read could give settings that no machine ever had, so it's refused.
fn scan_unchanged(file: io.File, part_size: Size, hasher: Hasher) -> Scan {
  file.fail_if_changed(() => {
    if file.size() > part_size {
      scan_file(file, part_size, hasher)
    } else {
      scan_stream(file.reader(), hasher)
    }
  })
}

fn scan_stream(take reader: io.Reader, hasher: Hasher) -> Scan {
  var input = reader, scanner = Scanner.new(0, hasher), numbers = LineNumbers.new()
  var buffer = List<u8>(), bytes_read = Tally.new()
  pieces = scan_all(
    edit scanner,
    edit buffer,
    lines => numbers.number(lines),
    (edit room) => {
      size = min(input.fill(1), room.size)
      room[..size].copy_from(input.buffered()[..size])
      bytes_read.add(room[..size])
      input.skip(size)
      size
    },
  )

  scanned = Scanned { pieces, tables: [scanner.into_tables()], numbered: numbers.all(), hasher }
  Scan { scanned, total: bytes_read.total() }
}

// What the cores share as they read a file.
type Progress { next_part: Size = 0, part_count: Size, numbers: LineNumbers = LineNumbers.new() }

fn Progress.take_part(edit self) -> Size? {
  if @next_part >= @part_count { return none }
  @next_part += 1
  @next_part - 1
}

// Parts are taken in order, so all those before a problem have already been taken.
fn Progress.stop(edit self) { @part_count = 0 }

fn Progress.number(edit self, lines: [List<u8>]) -> List<u32> { @numbers.number(lines) }

fn Progress.numbered(self) -> List<List<u8>> { @numbers.all() }

locked port Reading = Progress { take_part, stop, number, numbered }

// What one core read, with the part that each piece came from, and the size and tally of it all.
data Share { pieces: List<(Size, Piece)>, tables: Tables, size: Int, total: u64 }

fn scan_file(file: io.File, part_size: Size, hasher: Hasher) -> Scan {
  require part_size > 0

  size = file.size()
  part_count = size.ceil_div(part_size)
  with Reading = Progress { part_count } {
    scanners = List.filled_by(min(cores.count(), part_count), number => number)
    shares =
      cores.map(scanners, number => scan_share(Source { file, size }, part_size, number, hasher))

    size_read = shares.sum(share => share.size)
    scan = gather(shares, Reading.numbered(), hasher)

    // The parts miss each other or overlap if the file changes as their headers are found.
    has_reached_end = scan.scanned.pieces.all(piece => piece.problem is none | some(:cut_short))
    if has_reached_end and size_read != size { fail file.error(:busy) }
    scan
  }
}

fn gather(take shares: List<Share>, take numbered: List<List<u8>>, hasher: Hasher) -> Scan {
  var all = List<(Size, Piece)>(), tables = List<Tables>(), pieces = List<Piece>(), total = u64(0)
  for share in take shares {
    total +%= share.total
    all.append(take share.pieces)
    tables.push(take share.tables)
  }

  all.sort_by_int(((part, _)) => part)
  for (_, piece) in take all { pieces.push(piece) }
  Scan { scanned: Scanned { pieces, tables, numbered, hasher }, total }
}

fn scan_night(night: Night, hasher: Hasher) -> Scan {
  with Reading = Progress { part_count: night.part_count() } {
    scanners = List.filled_by(min(cores.count(), night.part_count()), number => number)
    shares = cores.map(scanners, number => scan_night_share(night, number, hasher))
    gather(shares, Reading.numbered(), hasher)
  }
}

fn scan_night_share(night: Night, number: Size, hasher: Hasher) -> Share {
  var scanner = Scanner.new(number, hasher), buffer = List<u8>(), pieces = List<(Size, Piece)>()
  var size_read = 0, bytes_read = Tally.new()
  while Reading.take_part() is some(part) {
    texts = night.part(part)
    var chunks = texts.flat_map(text => text.chunks(read_bytes).list()).reversed()
    scanned = scan_all(
      edit scanner,
      edit buffer,
      lines => Reading.number(lines),
      (edit room) => {
        chunk = chunks.pop() else return 0
        room[..chunk.size].copy_from(chunk)
        bytes_read.add(chunk)
        size_read += chunk.size
        chunk.size
      },
    )

    for piece in take scanned {
      if piece.problem is not none { Reading.stop() }
      pieces.push((part, piece))
    }
  }

  Share { pieces, tables: scanner.into_tables(), size: size_read, total: bytes_read.total() }
}

// A part has the machines whose headers start in it.
fn scan_share(source: Source, part_size: Size, number: Size, hasher: Hasher) -> Share {
  var scanner = Scanner.new(number, hasher), buffer = List<u8>(), pieces = List<(Size, Piece)>()
  var size_read = 0, total = u64(0)
  while Reading.take_part() is some(part) {
    (from, to) = (part * part_size, min((part + 1) * part_size, source.size))
    var at = if part == 0 { 0 } else { source.find_header(from, to) else continue }
    end = source.find_header(to, source.size) else source.size
    var bytes_read = Tally.new()
    scanned = scan_all(
      edit scanner,
      edit buffer,
      lines => Reading.number(lines),
      (edit room) => {
        size = min(room.size, end - at)
        source.read(at, edit room[..size])
        bytes_read.add(room[..size])
        size_read += size
        at += size
        size
      },
    )

    total +%= bytes_read.total()
    for piece in take scanned {
      // There was a line feed before the header at which the part ends.
      if piece.problem == :cut_short and end < source.size { fail source.file.error(:busy) }
      if piece.problem is not none { Reading.stop() }
      pieces.push((part, piece))
    }
  }

  Share { pieces, tables: scanner.into_tables(), size: size_read, total }
}

// A file, as far as the size that it had at first.
data Source { file: read io.File, size: Size }

fn Source.read(self, at: Size, edit into: [u8]) {
  if into.size > 0 and @file.read_at(at, edit into) < into.size { fail @file.error(:busy) }
}

// Returns the start of the first line that begins with [, if that's in this range.
fn Source.find_header(self, from: Size, to: Size) -> Size? {
  require from > 0

  var buffer = [u8(0); search_bytes + 1]
  for start in from..to by search_bytes {
    edit window = buffer[..min(search_bytes, to - start) + 1]
    @read(start - 1, edit window)
    if window.find_bytes("\n[") is some(at) { return start + at }
  }

  none
}

// Scans whole machines, until there's a problem or `fill` returns 0. `fill` puts more bytes at the
// start of some room, and returns how many. `number` numbers lines for the scanner.
inline fn scan_all<E>(
  edit scanner: Scanner,
  edit buffer: List<u8>,
  number: fn([List<u8>]) -> List<u32>,
  fill: fn(edit [u8]) -> Size fails E,
) -> List<Piece> {
  var pieces = List<Piece>(), kept = 0, piece_size = 0
  while not scanner.has_problem() {
    if piece_size > 2 * part_bytes {
      pieces.push(scanner.take_piece())
      piece_size = 0
    }

    buffer.grow_to(kept + read_bytes + slack, 0)
    added = fill(edit buffer[kept..kept + read_bytes])
    if added == 0 {
      if kept > 0 { scanner.refuse_cut_line() }
      break
    }

    size = if buffer[kept..kept + added].find_last('\n') is some(at) { kept + at + 1 } else { 0 }
    scanner.scan(buffer, size)
    scanner.learn(number)
    kept += added - size
    if size > 0 { buffer.copy_items(size, 0, kept) }
    piece_size += size
  }

  scanner.end_machine()
  pieces.push(scanner.take_piece())
  pieces
}
