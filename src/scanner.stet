// Reads a snapshot's lines into machines. Each core has its own scanner, and merging.stet puts
// their results together.
//
// Most lines are repeats. So a line that a scanner sees twice is given a number, and after that is
// just a bit in its machine's set. Any other line is loose: it's kept as it is, until merging finds
// out whether another machine has it.
import ./bundle_numbers { BundleNumbers }
import ./fleet { Bundle, Machine }
import ./hashing { scramble }
import ./known_lines { Hasher, Known, KnownLines, Sightings, line_size, slack }
import ./marks { Marks }
import ./own_values
import ./phrases { Phrases, each_bundle, no_phrase }
import ./snapshot { Problem }

// A stretch of lines ends with one whose hash is below this, which is one in 16.
const stretch_end_hashes = 1 << 28
const longest_stretch = 32

// Some whole machines. Each has its loose lines in `own`, in the order they were listed, and the
// scanner's own numbers for settings and bundles.
pub data Piece {
  scanner: Size,
  machines: List<Machine> = [],
  header_lines: List<Int> = [],  // counted from the piece's start, so the first may be before it
  hashes: List<u32> = [],        // of all the loose lines
  line_count: Int = 0,
  problem: Problem? = none,  // what's wrong with the last line
}

// What a scanner's numbers mean. Each number is a position in one of these.
pub data Tables {
  settings: Map<List<u8>, Int>,  // with how many loose lines each has
  bundles: List<Bundle>,
  uses: List<u32>,  // how many machines have each bundle
}

// Numbers lines for all the scanners, so that a bit means the same line to each.
pub type LineNumbers { lines: Map<List<u8>, Bool> = Map() }

pub fn LineNumbers.new() -> LineNumbers { LineNumbers {} }

pub fn LineNumbers.number(edit self, lines: [List<u8>]) -> List<u32> {
  lines.map(line => u32(@lines.position_or_insert(line, true)))
}

// Returns the lines in the order of their numbers.
pub fn LineNumbers.all(self) -> List<List<u8>> { @lines.keys() }

data Repeated { hash: u32, setting: u32 }

// The machine that's being read.
type Draft {
  name: List<u8>? = none,
  header_line: Int = 0,
  lines: Marks = Marks.new(),
  settings: Marks = Marks.new(),
  bundles: List<Bundle> = [],
  loose: List<u8> = [],
  hashes: List<u32> = [],
}

pub type Scanner {
  hasher: Hasher,
  known: KnownLines = KnownLines.new(),
  sightings: Sightings = Sightings.new(),
  repeated: Map<List<u8>, Repeated> = Map(),
  phrases: Phrases = Phrases.new(),
  stretch: List<Known> = [],
  settings: Map<List<u8>, Int> = Map(),
  bundles: BundleNumbers,
  draft: Draft = Draft {},
  piece: Piece,
}

// All the scanners need the same hasher.
pub fn Scanner.new(number: Size, hasher: Hasher) -> Scanner {
  Scanner { hasher, bundles: BundleNumbers.new(hasher.keys[0]), piece: Piece { scanner: number } }
}

pub fn Scanner.has_problem(self) -> Bool { @piece.problem is not none }

// Reads the first `size` bytes of the text, which are whole lines. It stops at a line that has a
// problem.
pub fn Scanner.scan(edit self, text: [u8], size: Size) {
  require size + slack <= text.size, size == 0 or text[size - 1] == '\n', not @has_problem()

  @scan_lines(text[..size + slack]) catch problem { @piece.problem = problem }
}

simd fn Scanner.scan_lines(edit self, text: [u8]) {
  var rest = text, sizes = [Size(0); longest_stretch], hashes = [u32(0); longest_stretch]
  while rest.size > slack {
    guess = @phrases.first_guess()
    @phrases.prefetch_after(guess)
    if @add_phrase(guess, rest) is some(size) {
      @phrases.advance(guess)
      rest = rest[size..]
      continue
    }

    other_guess = @phrases.second_guess()
    if other_guess != guess and @add_phrase(other_guess, rest) is some(size) {
      @phrases.correct(other_guess)
      rest = rest[size..]
      continue
    }

    // The lines' own hashes say where a stretch ends, so machines are cut in the same places.
    var count = 0, ahead = rest, stretch_hash = u64(0)
    loop {
      size = line_size(ahead)
      hash = @hasher.hash(ahead, size)
      @known.prefetch(hash)
      (sizes[count], hashes[count]) = (size, hash)
      count += 1
      stretch_hash = scramble(stretch_hash ^ u64(hash))
      ahead = ahead[size..]
      is_end = hash < stretch_end_hashes or count == longest_stretch
      if is_end or ahead.size <= slack or ahead[0] == '[' or rest[0] == '[' { break }
    }

    phrase = @phrases.with_hash(stretch_hash)
    if @add_phrase(phrase, rest) is not none {
      @phrases.correct(phrase)
    } else {
      @add_stretch(rest, sizes[..count], hashes[..count], stretch_hash)
    }

    rest = ahead
  }
}

// Adds a phrase's lines and returns their size, if the text starts with them. If one of them is a
// mistake, that's left to be found a line at a time.
inline fn Scanner.add_phrase(edit self, number: u32, text: [u8]) -> Size? {
  phrase = try @phrases.matching(number, text)
  var repeats = u64(0)
  each_bundle(phrase.settings, bundle => { repeats |= @draft.settings.overlap(bundle) })
  if repeats != 0 or @draft.name is none { return none }

  each_bundle(phrase.settings, bundle => { @draft.settings.add(bundle) })
  each_bundle(phrase.lines, bundle => { @draft.lines.add(bundle) })
  @piece.line_count += phrase.line_count
  phrase.size
}

// Adds lines one at a time.
simd fn Scanner.add_stretch(
  edit self,
  text: [u8],
  sizes: [Size],
  hashes: [u32],
  stretch_hash: u64,
) {
  require sizes.size == hashes.size

  for hash in hashes {
    if not @known.prefetch_text(hash) { @sightings.prefetch(hash) }
  }

  var rest = text
  @stretch.clear()
  for at, size in sizes {
    @piece.line_count += 1
    if @known.find(rest, size, hashes[at]) is some(known) and @draft.name is not none {
      @add_setting(known.setting)
      @draft.lines.add(Bundle.of_line(known.line))
      @stretch.push(known)
    } else {
      @add_unknown(rest[..size], hashes[at])
    }

    rest = rest[size..]
  }

  // A stretch that the text ends in may have been cut short.
  is_phrase = @stretch.size == sizes.size and rest.size > slack
  phrase = if is_phrase {
    @phrases.offer(stretch_hash, text[..text.size - rest.size], @stretch)
  } else {
    no_phrase
  }

  if phrase != no_phrase {
    @phrases.correct(phrase)
  } else if text[0] == '[' {
    @phrases.start_machine()
  } else {
    // It's probably the usual stretch with a line changed, so the next is the usual one too.
    @phrases.advance(@phrases.first_guess())
  }
}

inline fn Scanner.add_setting(edit self, setting: u32) {
  if @draft.settings.add(Bundle.of_line(setting)) != 0 { fail Problem.repeated_setting }
}

fn Scanner.add_unknown(edit self, line: [u8], hash: u32) {
  match snapshot.parse_line(line[..line.size - 1]) {
    :blank => {}
    :header(name) => {
      @end_machine()
      @draft.name = copy name
      @draft.header_line = @piece.line_count
    }
    :setting(name, value) => {
      if @draft.name is none { fail Problem.no_machine }
      setting = u32(@settings.position_or_insert(name, 0))
      @draft.settings.make_room(setting)
      @add_setting(setting)
      @settings.value_at(setting) += 1
      own_values.put(edit @draft.loose, setting, value)
      @draft.hashes.push(hash)
      if @sightings.note(hash) and @known.has_room() {
        _ = @repeated.position_or_insert(line, Repeated { hash, setting })
      }
    }
  }
}

// Asks `number` about the lines that have been repeated since the last call, if there are any.
pub fn Scanner.learn<E>(edit self, number: fn([List<u8>]) -> List<u32> fails E) {
  if @repeated.is_empty() { return }
  for at, line in number(@repeated.keys()) {
    if not @known.has_room() { break }
    repeated = @repeated.value_at(at)
    @known.add(@repeated.key_at(at), repeated.hash, line, repeated.setting)
    @draft.lines.make_room(line)
  }

  @repeated.clear()
}

// Says that the text ended inside the next line. What there is of that line isn't read.
pub fn Scanner.refuse_cut_line(edit self) {
  require not @has_problem()

  @piece.line_count += 1
  @piece.problem = :cut_short
}

// Says that the machine being read has no more lines.
pub fn Scanner.end_machine(edit self) {
  name = @draft.name.take() else return
  @draft.bundles.clear()
  @draft.lines.drain(bundle => @draft.bundles.push(bundle))
  bundles = @bundles.number(@draft.bundles)
  @draft.settings.drain(_ => {})
  @piece.machines.push(Machine { name, own: copy @draft.loose, bundles })
  @piece.header_lines.push(@draft.header_line)
  @piece.hashes.extend(@draft.hashes)
  @draft.loose.clear()
  @draft.hashes.clear()
}

// Returns the machines that have ended since the last call.
pub fn Scanner.take_piece(edit self) -> Piece {
  @draft.header_line -= @piece.line_count
  @piece.machines.shrink_to_fit()
  @piece.hashes.shrink_to_fit()
  replace(edit @piece, Piece { scanner: @piece.scanner })
}

pub fn Scanner.into_tables(take self) -> Tables {
  Tables { bundles: @bundles.all(), uses: @bundles.uses, settings: take @settings }
}
