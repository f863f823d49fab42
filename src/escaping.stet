// Makes names and values safe to show on a terminal.

// Whether a terminal would do nothing with this but print it, and move on for a tab or a line feed.
// U+0080 to U+009F are control characters too, and their UTF-8 is 0xc2 and then a byte below 0xa0.
pub spec fn is_harmless(text: [u8]) -> Bool {
  is_utf8(text) and every at, byte in text {
    (byte >= 0x20 or byte == '\t' or byte == '\n')
      and byte != 0x7f
      and (byte != 0xc2 or (at + 1 < text.size and text[at + 1] >= 0xa0))
  }
}
