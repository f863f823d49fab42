import ./records { decode, encode }

fn sample(count: Int) -> List<List<u8>> { List.filled_by(count, at => copy "host-{at}".bytes) }

test "decoding undoes encoding" (all: List<List<u8>>) { expect decode(encode(all)) == all }

test "the last block may be full, or nearly empty" {
  all = sample(each(0, 1, 63, 64, 65, 128, 129))
  expect decode(encode(all)) == all
}

test "a flipped bit is reported, wherever it is" {
  var bytes = encode(sample(70))
  for bit in 0..8 * bytes.size {
    bytes[bit / 8] ^= u8(1) << (bit % 8)
    expected: Damage = match bit / 8 {
      0..=7 => :not_archive
      8..=11 => :other_version
      else => :corrupt
    }

    expect decode(bytes) fails expected
    bytes[bit / 8] ^= u8(1) << (bit % 8)
  }
}

test "a file of the wrong size is reported" {
  bytes = encode(sample(70))
  for size in 0..magic.size { expect decode(bytes[..size]) fails :not_archive }
  for size in magic.size..bytes.size { expect decode(bytes[..size]) fails :wrong_size }
  expect decode(bytes + [0]) fails :wrong_size
}

test "a block from another archive is reported" {
  ours = encode([['a']])
  theirs = encode([['b']])
  expect decode(ours[..header_size] + theirs[header_size..]) fails :corrupt
}

test "a wrong count of records is refused, even with the right checksum" {
  var bytes = encode(sample(3))
  bytes.store_le64(16, each(2, 4, 65, 1 << 40))
  bytes.store_le32(32, crc.crc32c(0, bytes[..32]))
  expect decode(bytes) fails :corrupt
}
