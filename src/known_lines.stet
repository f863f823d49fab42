// Finds, hashes and recognizes lines. Here a line includes its line feed.
//
// The functions read a fixed number of bytes, so that they needn't branch on a line's size. So
// their text has to go on for `slack` bytes after the line's end.
import masks
import ./hashing { golden_step, mix, scramble }

pub const slack = 64

const hash_step = 48

// A mask for the first n bytes of a step starts at `hash_step - n`.
const byte_masks: List<u8> = List.filled(hash_step, u8(255)) + List.filled(hash_step, u8(0))

// Returns the size of the line that the text starts with.
pub inline fn line_size(text: [u8]) -> Size {
  first = text[..slack]
  ends = masks.bitmask_x64(at => first[at] == '\n')
  if ends != 0 { ends.trailing_zeros() + 1 } else { text.find_or_end('\n') + 1 }
}

// The keys are random, so that nobody can write a snapshot whose lines all hash alike.
pub data Hasher { keys: [u64; 6] }

pub fn Hasher.new(seed: u64) -> Hasher {
  var keys = [u64(0); 6], state = seed
  for edit key in keys {
    state +%= golden_step
    key = mix(state, state ^ 0xe703_7ed1_a0b4_28db)
  }

  Hasher { keys }
}

// Returns the hash of the text's first `size` bytes.
pub inline fn Hasher.hash(self, text: [u8], size: Size) -> u32 {
  var state = u64(0), at = 0
  while size - at > hash_step {
    state = @step(state, text[at..at + hash_step], hash_step)
    at += hash_step
  }

  u32(@step(state, text[at..at + hash_step], size - at) >> 32)
}

inline fn Hasher.step(self, state: u64, bytes: [u8], size: Size) -> u64 {
  require bytes.size == hash_step, size <= hash_step

  mask = byte_masks[hash_step - size..2 * hash_step - size]
  var sum = state
  for pair in 0..3 {
    first = bytes.load_le64(16 * pair) & mask.load_le64(16 * pair)
    second = bytes.load_le64(16 * pair + 8) & mask.load_le64(16 * pair + 8)
    sum +%= mix(first ^ @keys[2 * pair], second ^ @keys[2 * pair + 1])
  }

  scramble(sum)
}

// A line that has a number. Its text is at `start`, which is 0 in a slot that's free.
pub data Known { hash: u32, start: u32, line: u32, setting: u32 }

const free_slot = Known { hash: 0, start: 0, line: 0, setting: 0 }

// A hash table, which is at most half full.
pub type KnownLines { slots: List<Known>, count: Int = 0, text: List<u8> }

pub fn KnownLines.new() -> KnownLines {
  KnownLines { slots: List.filled(64, free_slot), text: List.filled(1 + slack, u8(0)) }
}

// Asks for what `find` will read first.
pub inline fn KnownLines.prefetch(self, hash: u32) {
  @slots.prefetch(Int(hash) & (@slots.size - 1))
}

// Asks for what `find` will read next, and returns whether it's likely to find the line.
pub inline fn KnownLines.prefetch_text(self, hash: u32) -> Bool {
  known = @slots[Int(hash) & (@slots.size - 1)]
  @text.prefetch(known.start)
  @text.prefetch(Int(known.start) + slack - 1)
  known.hash == hash
}

// Looks for the line that the text starts with.
pub inline fn KnownLines.find(self, text: [u8], size: Size, hash: u32) -> Known? {
  var at = Int(hash) & (@slots.size - 1)
  loop {
    known = @slots[at]
    if known.start == 0 { return none }
    if known.hash == hash and starts_alike(text, @text[known.start..], size) { return known }
    at = (at + 1) & (@slots.size - 1)
  }
}

inline fn starts_alike(a: [u8], b: [u8], size: Size) -> Bool {
  if size > slack { return b.starts_with(a[..size]) }
  (left, right) = (a[..slack], b[..slack])
  (~masks.bitmask_x64(at => left[at] == right[at])).trailing_zeros() >= size
}

// Whether another line can be added. One that isn't is still read, but more slowly.
pub fn KnownLines.has_room(self) -> Bool { @text.size <= u32.max_value() }

pub fn KnownLines.add(edit self, text: [u8], hash: u32, line: u32, setting: u32) {
  require @has_room()

  @count += 1
  if 2 * @count > @slots.size {
    for known in replace(edit @slots, List.filled(2 * @slots.size, free_slot)) {
      if known.start != 0 { @place(known) }
    }
  }

  @text.truncate(@text.size - slack)
  @place(Known { hash, start: u32(@text.size), line, setting })
  @text.extend(text)
  @text.grow_by(slack, 0)
}

fn KnownLines.place(edit self, known: Known) {
  var at = Int(known.hash) & (@slots.size - 1)
  while @slots[at].start != 0 { at = (at + 1) & (@slots.size - 1) }
  @slots[at] = known
}

// Remembers roughly which hashes have been seen.
pub type Sightings { tags: List<u16> = List.filled(1024, u16(0)), count: Int = 0 }

pub fn Sightings.new() -> Sightings { Sightings {} }

pub inline fn Sightings.prefetch(self, hash: u32) { @tags.prefetch(Int(hash) & (@tags.size - 1)) }

// Notes a hash, and returns whether it was probably seen before.
pub inline fn Sightings.note(edit self, hash: u32) -> Bool {
  // The table grows with what it has seen, so that even a very long machine's lines are remembered
  // until they come again. Growing keeps the tags, since either copy may be the one that's needed.
  @count += 1
  if @count > 2 * @tags.size { @tags = @tags.repeat(2) }

  tag = u16((hash *% 0x9e37_79b1) >> 16)
  replace(edit @tags[Int(hash) & (@tags.size - 1)], tag) == tag
}

test "lines of any size are told apart, even if they hash alike" {
  lines = List.filled_by(140, size => "{"a".repeat(size)}b\n")
  var known = KnownLines.new()
  for at in 0..lines.size by 2 { known.add(lines[at], 7, u32(at), 0) }
  for at, line in lines {
    text = concat([line, "x".repeat(slack)])
    expect line_size(text) == line.size
    expect known.find(text, line.size, 7)?.line == if at % 2 == 0 { u32(at) } else { none }
  }
}

test "a hash depends on each byte of the line, and on none after it" {
  hasher = Hasher.new(1)
  for size in 1..110 {
    var text = List.filled(size + slack, u8('a'))
    hash = hasher.hash(text, size)
    for at in 0..text.size {
      text[at] = 'b'
      expect (hasher.hash(text, size) == hash) == (at >= size)
      text[at] = 'a'
    }
  }
}
