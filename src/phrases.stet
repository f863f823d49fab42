// Remembers stretches of lines that many machines list in the same order, so that a scanner can
// compare a whole stretch at once, and add its lines a word at a time.
//
// This is only a cache. A phrase is never used unless the snapshot has exactly its text.
import masks
import ./fleet { Bundle, bundles_of }
import ./hashing { golden_step }
import ./known_lines { Known, slack }

// It starts again when it has this many bytes or phrases.
const most_bytes = 8 << 20
const most_phrases = 1 << 13

// A stretch that isn't seen again before about this many others is forgotten.
const recent_count = 1024

const guess_bits = 14

// A phrase's parts are kept together, so that one prefetch brings them all. It has the size of its
// text in 4 bytes, then a byte each for its numbers of lines, of their bundles and of their
// settings' bundles. Those bundles follow, and then the text.
const head_size = 7
const bundle_size = 12

pub data Phrase { size: Size, line_count: Size, lines: [u8], settings: [u8] }

pub inline fn each_bundle(bytes: [u8], visit: fn(Bundle)) {
  var rest = bytes
  while rest.size >= bundle_size {
    visit(Bundle { word: rest.load_le32(0), bits: rest.load_le64(4) })
    rest = rest[bundle_size..]
  }
}

// A phrase is named by where it starts, which is never 0.
pub const no_phrase: u32 = 0

data Slot { tag: u32, phrase: u32 }

pub type Phrases {
  bytes: List<u8> = List.filled(1 + slack, u8(0)),
  count: Size = 0,
  slots: List<Slot> = List.filled(2 * most_phrases, Slot { tag: 0, phrase: no_phrase }),
  recent: List<u32> = List.filled(recent_count, u32(0)),
  guesses: List<u32> = List.filled(1 << guess_bits, no_phrase),
  history: u64 = 0,  // 16 bits from each of the last four phrases
}

pub fn Phrases.new() -> Phrases { Phrases {} }

// Returns the phrase, if the text starts with it. The text's last `slack` bytes don't count.
pub inline fn Phrases.matching(self, phrase: u32, text: [u8]) -> Phrase? {
  from self

  if phrase == no_phrase { return none }
  record = @bytes[phrase..]
  size = Int(record.load_le32(0))
  if size > text.size - slack { return none }

  middle = head_size + bundle_size * Int(record[5])
  end = middle + bundle_size * Int(record[6])
  if not starts_alike(record[end..end + size + slack], text[..size + slack], size) { return none }
  Phrase {
    size,
    line_count: record[4],
    lines: record[head_size..middle],
    settings: record[middle..end],
  }
}

inline fn starts_alike(a: [u8], b: [u8], size: Size) -> Bool {
  require a.size == size + slack, b.size == size + slack

  var at = 0
  while at < size {
    (left, right) = (a[at..at + slack], b[at..at + slack])
    different = ~masks.bitmask_x64(k => left[k] == right[k])
    if different != 0 { return at + different.trailing_zeros() >= size }
    at += slack
  }

  true
}

// Returns the slot for the hash of a stretch's lines, or the free one where it would go.
inline fn Phrases.slot(self, hash: u64) -> Size {
  var at = Int(hash % (2 * most_phrases))
  while @slots[at].phrase != no_phrase and @slots[at].tag != u32(hash >> 32) {
    at = (at + 1) % (2 * most_phrases)
  }

  at
}

pub inline fn Phrases.with_hash(self, hash: u64) -> u32 { @slots[@slot(hash)].phrase }

// Offers a stretch of lines with different settings. Returns its phrase, if it's kept.
pub fn Phrases.offer(edit self, hash: u64, text: [u8], lines: [Known]) -> u32 {
  require 0 < lines.size < 256

  tag = u32(hash >> 32)
  is_repeat = replace(edit @recent[Int(hash % recent_count)], tag) == tag
  if not is_repeat or text.size > most_bytes { return no_phrase }
  if @bytes.size > most_bytes or @count == most_phrases { self = Phrases.new() }

  line_bundles = bundles_of(lines.map(known => known.line))
  setting_bundles = bundles_of(lines.map(known => known.setting))
  @bytes.truncate(@bytes.size - slack)
  phrase = u32(@bytes.size)
  @bytes.put_le32(u32(text.size))
  @bytes.extend([u8(lines.size), u8(line_bundles.size), u8(setting_bundles.size)])
  for bundle in line_bundles + setting_bundles {
    @bytes.put_le32(bundle.word)
    @bytes.put_le64(bundle.bits)
  }

  @bytes.extend(text)
  @bytes.grow_by(slack, 0)
  at = @slot(hash)
  @slots[at] = Slot { tag, phrase }
  @count += 1
  phrase
}

// The next phrase is guessed first from the last four, and then from just the last.
pub inline fn Phrases.first_guess(self) -> u32 { @guesses[guess_slot(@history)] }

pub inline fn Phrases.second_guess(self) -> u32 { @guesses[guess_slot(@history & 0xffff)] }

inline fn guess_slot(context: u64) -> Size { Int((context *% golden_step) >> (64 - guess_bits)) }

inline fn extended(history: u64, phrase: u32) -> u64 { (history <<% 16) | u64(u16.wrap(phrase)) }

// Asks for the phrase that's likely to come after this one.
pub inline fn Phrases.prefetch_after(self, phrase: u32) {
  next = Int(@guesses[guess_slot(extended(@history, phrase))])
  for at in 0..512 by 64 { @bytes.prefetch(next + at) }
}

// Moves past a phrase that was the first guess.
pub inline fn Phrases.advance(edit self, phrase: u32) { @history = extended(@history, phrase) }

// Moves past a phrase that wasn't.
pub inline fn Phrases.correct(edit self, phrase: u32) {
  @guesses[guess_slot(@history)] = phrase
  @guesses[guess_slot(@history & 0xffff)] = phrase
  @advance(phrase)
}

pub fn Phrases.start_machine(edit self) { @history = 0 }
