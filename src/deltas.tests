import ./samples { as_deltas }

test "the format, worked by hand" {
  records = ["web1.net", "web2.net", "web3.net", ""].map(text => copy text.bytes)
  expect as_deltas(records) == concat([[1, 8], "web1.net", [14, 4], "2", [12], "3", [3, 0, 0]])
}

// With just two letters, records often share their ends.
test "decoding undoes encoding" (patterns: List<List<Bool>>) {
  records = patterns.map(pattern => pattern.map(is_set => u8(Int(is_set))))
  expect decode(as_deltas(records), records.size) == records
}

test "a block with too few or too many bytes is refused" {
  bytes = as_deltas([copy "abcdef".bytes, copy "aXcdef".bytes])
  for size in 0..bytes.size { expect decode(bytes[..size], 2) fails :corrupt }
  expect decode(bytes + [0], 2) fails :corrupt
}

test "a record can't keep more than the one before it has" {
  expect decode([1, 1, 'a', 4], 2) == [['a'], ['a']]
  expect decode([1, 1, 'a', 9, 2], 2) fails :corrupt
  expect decode([1, 1, 'a', 7, 2, 1], 2) fails :corrupt
}
