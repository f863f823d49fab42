// Makes names and values safe to show on a terminal.

// Whether a terminal would do nothing with this but print it, and move on for a tab or a line feed.
// U+0080 to U+009F are control characters too, and their UTF-8 is 0xc2 and then a byte below 0xa0.
pub spec fn is_harmless(text: [u8]) -> Bool {
  is_utf8(text) and every at, byte in text {
    (byte >= 0x20 or byte == '\t' or byte == '\n')
      and byte != 0x7f
      and (byte != 0xc2 or (at + 1 < text.size and text[at + 1] >= 0xa0))
  }
}

// Spells out each byte of a control character, and each that isn't part of valid UTF-8, as \xhh.
// Tabs stay, and so do line feeds, which no name or value has.
pub fn escaped(text: [u8]) -> List<u8> {
  claim is_harmless(result)
  claim if is_harmless(text) { result == text }

  var out = List<u8>(), at = 0
  out.reserve(text.size)
  while at < text.size {
    // Only whole characters are added, so the text is harmless at every step.
    invariant is_harmless(out)
    invariant if is_harmless(text) { out == text[..at] and is_utf8(text[at..]) }

    if text.decode_char(at) is some((_, size)) and not is_control(text[at..at + size]) {
      out.extend(text[at..at + size])
      at += size
    } else {
      // The second byte of a control character isn't valid by itself, so it comes here too.
      out.extend(['\\', 'x', hex_digit(text[at] / 16), hex_digit(text[at] % 16)])
      at += 1
    }
  }

  out
}

fn is_control(character: [u8]) -> Bool {
  match character {
    ['\t' | '\n'] => false
    [0..=0x1f | 0x7f] | [0xc2, 0x80..=0x9f] => true
    else => false
  }
}

fn hex_digit(digit: u8) -> u8 {
  require digit < 16

  if digit < 10 { '0' + digit } else { 'a' + digit - 10 }
}
