// Codes a short list of byte strings, each by how it differs from the one before.
//
// A record keeps a prefix and a suffix of the previous one, and has new bytes between them:
//
//   varint  4 times the prefix's size, plus 1 if the next field is there, and 2 if the third is
//   varint  the record's size, unless it's the same as the previous record's
//   varint  the suffix's size, unless it's the same as the previous record's
//   bytes   the middle
//
// The first record is compared with an empty one.
import cursor
import leb128

const size_follows = 1
const suffix_follows = 2

// A shorter suffix would save no more than it costs to mention.
const shortest_suffix = 3

pub fn encode(records: [List<u8>]) -> List<u8> {
  var out = List<u8>(), previous: [u8] = [], previous_suffix = 0
  for record in records {
    prefix = record.common_prefix(previous).size
    common = common_suffix_size(record[prefix..], previous[prefix..])
    suffix = if common < shortest_suffix { 0 } else { common }

    var head = 4 * prefix
    if record.size != previous.size { head += size_follows }
    if suffix != previous_suffix { head += suffix_follows }
    leb128.put(edit out, u64(head))
    if record.size != previous.size { leb128.put(edit out, u64(record.size)) }
    if suffix != previous_suffix { leb128.put(edit out, u64(suffix)) }
    out.extend(record[prefix..record.size - suffix])
    previous = record
    previous_suffix = suffix
  }

  out
}

fn common_suffix_size(a: [u8], b: [u8]) -> Size {
  var size = 0
  while size < min(a.size, b.size) and a[a.size - 1 - size] == b[b.size - 1 - size] { size += 1 }
  size
}

// Returns none unless the bytes are exactly `count` records.
pub fn decode(bytes: [u8], count: Size) -> List<List<u8>>? {
  var input = cursor.new(bytes), records = List<List<u8>>()
  var previous = List<u8>(), suffix: Size = 0
  for _ in 0..count {
    head = input.varint_size() catch _ { return none }
    var size = previous.size
    if head & size_follows != 0 {
      size = input.varint_size() catch _ { return none }
    }

    if head & suffix_follows != 0 {
      suffix = input.varint_size() catch _ { return none }
    }

    // The two ends can't overlap, so a record is never longer than the block that it's in.
    prefix = head / 4
    if prefix + suffix > min(size, previous.size) { return none }
    middle = input.bytes(size - prefix - suffix) catch _ { return none }
    previous = concat([previous[..prefix], middle, previous[previous.size - suffix..]])
    records.push(previous)
  }

  if input.is_at_end() { records } else { none }
}
