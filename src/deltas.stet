// Codes a short list of byte strings, each by how it differs from the one before.
//
// A record keeps a prefix and a suffix of the previous one, and has new bytes between them:
//
//   varint  4 times the prefix's size, plus 1 if the next field is there, and 2 if the third is
//   varint  the record's size, unless it's the same as the previous record's
//   varint  the suffix's size, unless it's the same as the previous record's
//   bytes   the middle
//
// The first record is compared with an empty one.
import ./blockfile { Damage }
import ./fields { piece_size, put_first, put_number }
import ./format { Delta }

const size_follows = 1
const suffix_follows = 2

// A shorter suffix would save no more than it costs to mention.
const shortest_suffix = 3

pub data Encoder { previous: [u8] = [], suffix: Size = 0 }

// Writes the record, and returns the encoder for the next one.
pub inline fn Encoder.put(self, record: [u8], edit out: List<u8>) -> Encoder {
  from record

  prefix = record.common_prefix(@previous).size
  common = record[prefix..].common_suffix(@previous[prefix..]).size
  suffix = if common < shortest_suffix { 0 } else { common }

  var head = 4 * prefix
  if record.size != @previous.size { head += size_follows }
  if suffix != @suffix { head += suffix_follows }
  put_number(edit out, head)
  if record.size != @previous.size { put_number(edit out, record.size) }
  if suffix != @suffix { put_number(edit out, suffix) }
  out.extend(record[prefix..record.size - suffix])
  Encoder { previous: record, suffix }
}

// Turns each record into the next in place.
pub type Decoder { buffer: List<u8> = [], size: Size = 0, suffix: Size = 0 }
  where size <= buffer.size

pub fn Decoder.new() -> Decoder { Decoder {} }

// How far the decoder has got, if these bytes are left.
pub spec fn Decoder.state(self, rest: [u8]) -> Delta {
  Delta { record: @buffer[..@size], suffix: @suffix, rest }
}

// Gets ready for another list.
pub fn Decoder.restart(edit self) {
  @size = 0
  @suffix = 0
}

// Returns the record that was read last.
pub inline fn Decoder.record(self) -> [u8] { @buffer[..@size] }

pub inline fn Decoder.put_record(self, edit out: List<u8>) { put_first(edit out, @buffer, @size) }

pub inline fn Decoder.advance(edit self, edit input: fields.Reader) {
  claim if succeeds {
    @state(input.rest) == format.next_delta((old self).state(old input.rest))
  }

  head = input.number()
  size = if head & size_follows != 0 { input.number() } else { @size }
  if head & suffix_follows != 0 { @suffix = input.number() }

  // The two ends can't overlap, so a record is never longer than the block that it's in.
  prefix = head / 4
  if prefix + @suffix > min(size, @size) { fail Damage.corrupt }
  onward = input.rest
  middle = input.bytes(size - prefix - @suffix)
  if size + piece_size > @buffer.size { @buffer.grow_to(2 * size + piece_size, 0) }
  if @suffix == 0 and middle.size <= piece_size <= onward.size {
    @buffer[prefix..prefix + piece_size].copy_from(onward[..piece_size])
  } else {
    if size != @size { @buffer.copy_items(@size - @suffix, size - @suffix, @suffix) }
    @buffer[prefix..prefix + middle.size].copy_from(middle)
  }

  @size = size
}

// Fails unless the bytes are exactly `count` records.
pub fn decode(bytes: [u8], count: Size) -> List<List<u8>> {
  claim if succeeds {
    result.size == count
      and every at in 0..count { result[at] == format.delta(bytes, at + 1).record }
  }

  var input = fields.Reader { rest: bytes }, decoder = Decoder.new(), records = List<List<u8>>()
  for done in 0..count {
    invariant decoder.state(input.rest) == format.delta(bytes, done)

    decoder.advance(edit input)
    records.push(copy decoder.record())
  }

  input.expect_end()
  records
}

// Returns the record that comes after some others.
pub fn record_at(bytes: [u8], skipped: Size) -> List<u8> {
  claim if succeeds { result == format.delta(bytes, skipped + 1).record }

  var input = fields.Reader { rest: bytes }, decoder = Decoder.new()
  for done in 0..skipped + 1 {
    invariant decoder.state(input.rest) == format.delta(bytes, done)

    decoder.advance(edit input)
  }

  copy decoder.record()
}

pub data Named { name: List<u8>, body: [u8] }

// Reads `count` records that are each a name, and are followed by a sized body.
pub fn read_named(edit input: fields.Reader, count: Size) -> List<Named> {
  spec bytes = (old input).rest
  claim if succeeds {
    result.size == count
      and are_named(result, bytes)
      and input.rest == format.named(bytes, count).rest
  }

  var decoder = Decoder.new(), items = List<Named>()
  for done in 0..count {
    invariant decoder.state(input.rest) == format.named(bytes, done)
    invariant items.size == done and are_named(items, bytes)

    decoder.advance(edit input)
    items.push(Named { name: copy decoder.record(), body: input.sized() })
  }

  items
}

pub spec fn are_named(items: [Named], bytes: [u8]) -> Bool {
  every at, item in items {
    item.name == format.name(bytes, at) and item.body == format.body(bytes, at)
  }
}
