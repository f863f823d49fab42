fn shown(text: [u8]) -> Text { escaped(text).utf8_lossy() }

expect shown("a\té\\x1b\u{a0}~\n") == "a\té\\x1b\u{a0}~\n"
expect shown("\u{0}\r\u{1f}\u{7f}\u{80}\u{9f}") == `\x00\x0d\x1f\x7f\xc2\x80\xc2\x9f`
expect shown([0xff, 0x9b, 0xe2, 0x82, 'a', 0xc2]) == `\xff\x9b\xe2\x82a\xc2`
