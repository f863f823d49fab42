test "bundles have just the lines that they were made of, and no word twice" (numbers: [u8]) {
  lines = numbers.map(number => u32(number))
  bundles = bundles_of(lines)
  var found = List<u32>()
  for bundle in bundles {
    each_line(bundle.word, bundle.bits, line => found.push(u32(line)))
  }

  expect found == Set.of(lines).keys().sorted()
  expect bundles.size == Set.of(lines.map(line => line / 64)).size
}
