import ./samples { blocks_of, file_of }

fn sample(count: Int) -> List<List<u8>> { List.filled_by(count, at => copy "host-{at}".bytes) }

test "decoding undoes encoding" (all: List<List<u8>>) { expect blocks_of(file_of(all)) == all }

test "a flipped bit is reported, wherever it is" {
  var bytes = file_of(sample(12))
  for bit in 0..8 * bytes.size {
    bytes[bit / 8] ^= u8(1) << (bit % 8)
    expected: Damage = match bit / 8 {
      0..=7 => :not_archive
      8..=11 => :other_version
      else => :corrupt
    }

    expect blocks_of(bytes) fails expected
    bytes[bit / 8] ^= u8(1) << (bit % 8)
  }
}

test "a file of the wrong size is reported" {
  bytes = file_of(sample(12))
  for size in 0..magic.size { expect blocks_of(bytes[..size]) fails :not_archive }
  for size in magic.size..bytes.size { expect blocks_of(bytes[..size]) fails :wrong_size }
  expect blocks_of(bytes + [0]) fails :wrong_size
}

test "a block from another archive is reported" {
  ours = file_of([['a']])
  theirs = file_of([['b']])
  expect blocks_of(ours[..header_size] + theirs[header_size..]) fails :corrupt
}
