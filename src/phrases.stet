// Remembers stretches of lines that many machines list in the same order, so that a scanner can
// compare a whole stretch at once, and add its lines a word at a time.
//
// This is only a cache. A phrase is never used unless the snapshot has exactly its text.
import masks
import ./fleet { Bundle }
import ./known_lines { Known, slack }

// It starts again when its text reaches this size.
const most_text = 8 << 20

// A stretch that isn't seen again before about this many others is forgotten.
const recent_count = 8192

// The phrase's lines are `bundles[first..middle]`, and their settings are `bundles[middle..end]`.
pub data Phrase { start: u32, size: u32, line_count: u32, first: u32, middle: u32, end: u32 }

// Phrases are numbered from 1.
pub const no_phrase: u32 = 0

pub type Phrases {
  phrases: List<Phrase>,
  text: List<u8>,
  bundles: List<Bundle> = [],
  numbers: Map<u64, u32> = Map(),  // by the hash of a phrase's lines
  recent: List<u32>,
}

pub fn Phrases.new() -> Phrases {
  Phrases {
    phrases: [Phrase { start: 0, size: 0, line_count: 0, first: 0, middle: 0, end: 0 }],
    text: List.filled(slack, u8(0)),
    recent: List.filled(recent_count, u32(0)),
  }
}

// Returns the phrase, if the text starts with it. The text ends with `slack` bytes that don't
// count.
pub inline fn Phrases.matching(self, number: u32, text: [u8]) -> Phrase? {
  phrase = try @phrases.get(number)
  if number == no_phrase or phrase.size > text.size - slack { return none }

  (ours, theirs) =
    (@text[phrase.start..][..Int(phrase.size) + slack], text[..Int(phrase.size) + slack])
  var at = 0
  while at < phrase.size {
    (left, right) = (ours[at..at + slack], theirs[at..at + slack])
    different = ~masks.bitmask_x64(k => left[k] == right[k])
    if different != 0 {
      return if at + different.trailing_zeros() < phrase.size { none } else { phrase }
    }

    at += slack
  }

  phrase
}

pub inline fn Phrases.lines(self, phrase: Phrase) -> [Bundle] {
  @bundles[phrase.first..phrase.middle]
}

pub inline fn Phrases.settings(self, phrase: Phrase) -> [Bundle] {
  @bundles[phrase.middle..phrase.end]
}

pub fn Phrases.with_hash(self, hash: u64) -> u32 { @numbers.get(hash) else no_phrase }

// Offers a stretch of lines with different settings. Returns its number, if it's kept.
pub fn Phrases.offer(edit self, hash: u64, text: [u8], lines: [Known]) -> u32 {
  tag = u32(hash >> 32)
  is_repeat = replace(edit @recent[Int(hash % recent_count)], tag) == tag
  if not is_repeat or text.size > most_text { return no_phrase }
  if @text.size > most_text { self = Phrases.new() }

  first = @bundles.size
  for known in lines { @add_bit(first, known.line) }
  middle = @bundles.size
  for known in lines { @add_bit(middle, known.setting) }

  @text.truncate(@text.size - slack)
  @phrases.push(Phrase {
    start: u32(@text.size),
    size: u32(text.size),
    line_count: u32(lines.size),
    first: u32(first),
    middle: u32(middle),
    end: u32(@bundles.size),
  })

  @text.extend(text)
  @text.grow_by(slack, 0)
  @numbers[hash] = u32(@phrases.size - 1)
  u32(@phrases.size - 1)
}

// Adds a number to the set that starts at `bundles[first]`.
fn Phrases.add_bit(edit self, first: Size, number: u32) {
  bit = Bundle.of_line(number)
  if edit @bundles[first..].first_where(bundle => bundle.word == bit.word) is some(bundle) {
    bundle.bits |= bit.bits
  } else {
    @bundles.push(bit)
  }
}

const guess_bits = 16

// Guesses the next phrase from those before it: first from the last four, and then from the last.
pub type Guesser { guesses: List<u32>, history: u64 = 0 }

pub fn Guesser.new() -> Guesser { Guesser { guesses: List.filled(1 << guess_bits, no_phrase) } }

inline fn slot(context: u64) -> Int { Int((context *% 0x9e37_79b9_7f4a_7c15) >> (64 - guess_bits)) }

pub inline fn Guesser.first_guess(self) -> u32 { @guesses[slot(@history)] }

pub inline fn Guesser.second_guess(self) -> u32 { @guesses[slot(@history & 0xffff)] }

// Moves past a phrase that was the first guess.
pub inline fn Guesser.advance(edit self, phrase: u32) {
  @history = (@history <<% 16) | u64(u16.wrap(phrase))
}

// Moves past a phrase that wasn't.
pub inline fn Guesser.correct(edit self, phrase: u32) {
  @guesses[slot(@history)] = phrase
  @guesses[slot(@history & 0xffff)] = phrase
  @advance(phrase)
}

pub fn Guesser.restart(edit self) { @history = 0 }
