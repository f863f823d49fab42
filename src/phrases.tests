fn padded(text: Str) -> List<u8> { concat([text, "\n".repeat(slack)]) }

const lines: List<Known> = [
  Known { hash: 0, start: 1, line: 1, setting: 64 },
  Known { hash: 0, start: 1, line: 65, setting: 0 },
  Known { hash: 0, start: 1, line: 2, setting: 1 },
]

test "a stretch is kept the second time, and matches only its own text" {
  text = "a=1\nb={"x".repeat(each(0, 52, 53, 54, 117, 200))}\nc=1\n"
  var phrases = Phrases.new()
  expect phrases.offer(7 << 32, text, lines) == no_phrase
  number = phrases.offer(7 << 32, text, lines)
  expect phrases.with_hash(7 << 32) == number and phrases.with_hash(8 << 32) == no_phrase

  phrase = try phrases.matching(number, padded("{text}d=1\n"))
  expect phrases.lines(phrase) == [Bundle { word: 0, bits: 0b110 }, Bundle { word: 1, bits: 0b10 }]
  expect phrases.settings(phrase) == [Bundle { word: 1, bits: 1 }, Bundle { word: 0, bits: 0b11 }]

  // The padding has the line feed that's missing here.
  expect phrases.matching(number, padded(text[..text.size - 1])) is none
  for at in 0..text.size {
    var changed = padded(text)
    changed[at] ^= 1
    expect phrases.matching(number, changed) is none
  }
}

test "once it has started again, an old number matches nothing" {
  var phrases = Phrases.new()
  for hash, text in ["a".repeat(most_text), "b=1\n"] {
    for _ in 0..2 { _ = phrases.offer(u64(hash + 1) << 32, text, lines) }
  }

  expect phrases.with_hash(1 << 32) == no_phrase and phrases.with_hash(2 << 32) == 1
  expect phrases.matching(2, padded("b=1\n")) is none
}
