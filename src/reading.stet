// Reads a snapshot from a file, standard input or a night's parts. A large file is read in parts
// too, on all cores.
//
// The three sources differ only in where their bytes come from, and in that a file can change as
// it's read. Each hands its bytes to `Worker.scan`.
import cores
import io
import ./fleet { Fleet }
import ./known_lines { Hasher, slack }
import ./merging { Scanned }
import ./night { Night }
import ./scanner { LineNumbers, Piece, Scanner, Tables }
import ./tally { Tally }

// The size of a file's parts, and about how often a stream is cut into pieces for merging.
const part_bytes = 8 << 20

// What's read at once should still be in the core's cache when it's scanned.
const read_bytes = 64 << 10
const search_bytes = 16 << 10

// What the scanners made of a snapshot, and the tally of the bytes that they were given.
data Scan { scanned: Scanned, total: u64 }

// Reads standard input if there's no path. A file is read in parts if it's larger than one.
pub fn read_snapshot(path: Path?, part_size: Size = part_bytes) -> Fleet {
  require part_size > 0

  checked_fleet(scan_input(path, part_size, random_hasher()))
}

// Returns the fleet that a snapshot of these machines would give.
pub fn read_night(night: Night) -> Fleet { checked_fleet(scan_night(night, random_hasher())) }

fn random_hasher() -> Hasher { Hasher.new(u64(Random.below(Int.max_value()))) }

fn checked_fleet(take scan: Scan) -> Fleet {
  claim if succeeds and tally.of_fleet(result) returns total { total == old scan.total }

  fleet = merging.merge(take scan.scanned)
  if tally.of_fleet(fleet) != scan.total { panic("the snapshot was misread") }
  fleet
}

fn scan_input(path: Path?, part_size: Size, hasher: Hasher) -> Scan {
  if path is some(name) {
    reader = io.reader(name)
    if reader.size() is none { return scan_stream(reader, hasher) }
    return scan_unchanged(io.open(name), part_size, hasher)
  }

  file = io.open_stdin() else return scan_stream(io.stdin(), hasher)
  scan_unchanged(file, part_size, hasher)
}

// A file that's written as it's read could give settings that no machine ever had, so it's refused.
fn scan_unchanged(file: io.File, part_size: Size, hasher: Hasher) -> Scan {
  file.fail_if_changed(() => {
    if file.size() > part_size {
      scan_file(file, part_size, hasher)
    } else {
      scan_stream(file.reader(), hasher)
    }
  })
}

// A stream can only be read in order, so it's all one part, for one core.
fn scan_stream(take reader: io.Reader, hasher: Hasher) -> Scan {
  var input = reader, worker = Worker.new(0, hasher), numbers = LineNumbers.new()
  pieces = worker.scan(
    lines => numbers.number(lines),
    (edit room) => {
      size = min(input.fill(1), room.size)
      room[..size].copy_from(input.buffered()[..size])
      input.skip(size)
      size
    },
  )

  worker.keep(0, pieces)
  gather([worker.into_share()], numbers.all(), hasher)
}

fn scan_night(night: Night, hasher: Hasher) -> Scan {
  with Reading = Progress { part_count: night.part_count() } {
    scan_parts(hasher, (edit worker, part) => {
      texts = night.part(part)
      var chunks = texts.flat_map(text => text.chunks(read_bytes).list()).reversed()
      worker.scan(
        lines => Reading.number(lines),
        (edit room) => {
          chunk = chunks.pop() else return 0
          room[..chunk.size].copy_from(chunk)
          chunk.size
        },
      )
    })
  }
}

// How many of a file's bytes its parts have had between them.
type ByteCount { total: Int = 0 }

fn ByteCount.add(edit self, size: Int) { @total += size }

fn ByteCount.sum(self) -> Int { @total }

locked port Covered = ByteCount { add, sum }

fn scan_file(file: io.File, part_size: Size, hasher: Hasher) -> Scan {
  require part_size > 0

  source = Source { file, size: file.size(), part_size }
  with Reading = Progress { part_count: source.size.ceil_div(part_size) }, Covered = ByteCount {} {
    scan = scan_parts(hasher, (edit worker, part) => source.scan_part(edit worker, part))

    // The parts miss each other or overlap if the file changes as their headers are found.
    has_reached_end = scan.scanned.pieces.all(piece => piece.problem is none | some(:cut_short))
    if has_reached_end and Covered.sum() != source.size { fail file.error(:busy) }
    scan
  }
}

// A file, as far as the size that it had at first.
data Source { file: read io.File, size: Size, part_size: Size }

// A part has the machines whose headers start in it.
fn Source.scan_part(self, edit worker: Worker, part: Size) -> List<Piece> {
  (from, to) = (part * @part_size, min((part + 1) * @part_size, @size))
  start = if part == 0 { 0 } else { @find_header(from, to) else return [] }
  end = @find_header(to, @size) else @size
  var at = start
  pieces = worker.scan(
    lines => Reading.number(lines),
    (edit room) => {
      size = min(room.size, end - at)
      @read(at, edit room[..size])
      at += size
      size
    },
  )

  // There was a line feed before the header at which the part ends.
  if end < @size and pieces.any(piece => piece.problem == :cut_short) { fail @file.error(:busy) }
  Covered.add(at - start)
  pieces
}

fn Source.read(self, at: Size, edit into: [u8]) {
  if into.size > 0 and @file.read_at(at, edit into) < into.size { fail @file.error(:busy) }
}

// Returns the start of the first line that begins with [, if that's in this range.
fn Source.find_header(self, from: Size, to: Size) -> Size? {
  require from > 0

  var buffer = [u8(0); search_bytes + 1]
  for start in from..to by search_bytes {
    edit window = buffer[..min(search_bytes, to - start) + 1]
    @read(start - 1, edit window)
    if window.find_bytes("\n[") is some(at) { return start + at }
  }

  none
}

// What the cores share as they read parts.
type Progress { next_part: Size = 0, part_count: Size, numbers: LineNumbers = LineNumbers.new() }

fn Progress.worker_count(self) -> Size { min(cores.count(), @part_count) }

fn Progress.take_part(edit self) -> Size? {
  if @next_part >= @part_count { return none }
  @next_part += 1
  @next_part - 1
}

// Parts are taken in order, so all those before a problem have already been taken.
fn Progress.stop(edit self) { @part_count = 0 }

fn Progress.number(edit self, lines: [List<u8>]) -> List<u32> { @numbers.number(lines) }

fn Progress.numbered(self) -> List<List<u8>> { @numbers.all() }

locked port Reading = Progress { worker_count, take_part, stop, number, numbered }

// Shares the parts of `Reading` among the cores, until they're all scanned or one has a problem.
fn scan_parts<E: Copy>(
  hasher: Hasher,
  scan_part: concurrent fn(edit Worker, Size) -> List<Piece> fails E,
) -> Scan {
  shares = cores.map(List.filled_by(Reading.worker_count(), number => number), number => {
    var worker = Worker.new(number, hasher)
    while Reading.take_part() is some(part) {
      pieces = scan_part(edit worker, part)
      if pieces.any(piece => piece.problem is not none) { Reading.stop() }
      worker.keep(part, pieces)
    }

    worker.into_share()
  })

  gather(shares, Reading.numbered(), hasher)
}

// What one core read, with the part that each piece came from, and the tally of it all.
data Share { pieces: List<(Size, Piece)>, tables: Tables, total: u64 }

fn gather(take shares: List<Share>, take numbered: List<List<u8>>, hasher: Hasher) -> Scan {
  var all = List<(Size, Piece)>(), tables = List<Tables>(), pieces = List<Piece>(), total = u64(0)
  for share in take shares {
    total +%= share.total
    all.append(take share.pieces)
    tables.push(take share.tables)
  }

  all.sort_by_int(((part, _)) => part)
  for (_, piece) in take all { pieces.push(piece) }
  Scan { scanned: Scanned { pieces, tables, numbered, hasher }, total }
}

// One core's scanner and buffer, and its share so far.
type Worker {
  scanner: Scanner,
  buffer: List<u8> = [],
  pieces: List<(Size, Piece)> = [],
  total: u64 = 0,
}

fn Worker.new(number: Size, hasher: Hasher) -> Worker {
  Worker { scanner: Scanner.new(number, hasher) }
}

// Scans one part, as `scan_all` does. The tally checks that too, so it's taken outside it.
inline fn Worker.scan<E>(
  edit self,
  number: fn([List<u8>]) -> List<u32>,
  fill: fn(edit [u8]) -> Size fails E,
) -> List<Piece> {
  var bytes_read = Tally.new()
  pieces = scan_all(edit @scanner, edit @buffer, number, (edit room) => {
    size = fill(edit room)
    bytes_read.add(room[..size])
    size
  })

  @total +%= bytes_read.total()
  pieces
}

fn Worker.keep(edit self, part: Size, take pieces: List<Piece>) {
  for piece in take pieces { @pieces.push((part, piece)) }
}

fn Worker.into_share(take self) -> Share {
  Worker { scanner, pieces, total, .. } = take self
  Share { pieces, tables: scanner.into_tables(), total }
}

// Scans whole machines, until there's a problem or `fill` returns 0. `fill` puts more bytes at the
// start of some room, and returns how many. `number` numbers lines for the scanner.
inline fn scan_all<E>(
  edit scanner: Scanner,
  edit buffer: List<u8>,
  number: fn([List<u8>]) -> List<u32>,
  fill: fn(edit [u8]) -> Size fails E,
) -> List<Piece> {
  var pieces = List<Piece>(), kept = 0, piece_size = 0
  while not scanner.has_problem() {
    if piece_size > 2 * part_bytes {
      pieces.push(scanner.take_piece())
      piece_size = 0
    }

    buffer.grow_to(kept + read_bytes + slack, 0)
    added = fill(edit buffer[kept..kept + read_bytes])
    if added == 0 {
      if kept > 0 { scanner.refuse_cut_line() }
      break
    }

    size = if buffer[kept..kept + added].find_last('\n') is some(at) { kept + at + 1 } else { 0 }
    scanner.scan(buffer, size)
    scanner.learn(number)
    kept += added - size
    if size > 0 { buffer.copy_items(size, 0, kept) }
    piece_size += size
  }

  scanner.end_machine()
  pieces.push(scanner.take_piece())
  pieces
}
