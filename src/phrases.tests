fn padded(text: Str) -> List<u8> { concat([text, "\n".repeat(slack)]) }

fn listed(bytes: [u8]) -> List<Bundle> {
  var bundles = List<Bundle>()
  each_bundle(bytes, bundle => bundles.push(bundle))
  bundles
}

const lines: List<Known> = [
  Known { hash: 0, start: 1, line: 1, setting: 64 },
  Known { hash: 0, start: 1, line: 65, setting: 0 },
  Known { hash: 0, start: 1, line: 2, setting: 1 },
]

test "a stretch is kept the second time, and matches only its own text" {
  text = "a=1\nb={"x".repeat(each(0, 52, 53, 54, 117, 200))}\nc=1\n"
  var phrases = Phrases.new()
  expect phrases.offer(7 << 32, text, lines) == no_phrase
  number = phrases.offer(7 << 32, text, lines)
  expect phrases.with_hash(7 << 32) == number and phrases.with_hash(8 << 32) == no_phrase

  phrase = try phrases.matching(number, padded("{text}d=1\n"))
  expect listed(phrase.lines) == [Bundle { word: 0, bits: 0b110 }, Bundle { word: 1, bits: 0b10 }]
  expect listed(phrase.settings) == [Bundle { word: 0, bits: 0b11 }, Bundle { word: 1, bits: 1 }]

  // The padding has the line feed that's missing here.
  expect phrases.matching(number, padded(text[..text.size - 1])) is none
  for at in 0..text.size {
    var changed = padded(text)
    changed[at] ^= 1
    expect phrases.matching(number, changed) is none
  }
}

test "when it's full, it starts again with no guesses" {
  (count, text) = each((1, "a".repeat(most_bytes)), (most_phrases, "a=1\n"))
  var phrases = Phrases.new()
  for at in 1..=count {
    hash = (u64(at) << 32) | u64(at)
    _ = phrases.offer(hash, text, lines)
    phrases.correct(phrases.offer(hash, text, lines))
  }

  expect phrases.guesses.any(guess => guess != no_phrase) and phrases.with_hash((1 << 32) | 1) == 1
  for _ in 0..2 { _ = phrases.offer(1 << 60, "b=1\n", lines) }
  expect phrases.with_hash((1 << 32) | 1) == no_phrase and phrases.with_hash(1 << 60) == 1
  expect phrases.guesses.all(guess => guess == no_phrase)
}
