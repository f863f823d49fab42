test "each kind of line is read" {
  expect parse("removed 1\n[a]\nchanged 2\n- x=1\n+ x=\n- y=\n+ z==\n[b]\n[c]\n") == [
    Block { heading: :removed, machines: ["a".bytes] },
    Block {
      heading: :changed,
      changes: [
        Change { name: "x", before: "1".bytes, after: "".bytes },
        Change { name: "y", before: "".bytes, after: none },
        Change { name: "z", before: none, after: "=".bytes },
      ],
      machines: ["b".bytes, "c".bytes],
    },
  ]
}

test "a line that diff couldn't have written is refused" {
  expect parse("[a]\n") is none and parse("changed 1\n[a]") is none
  line = each("", "-", "- ", "x=1", "* x=1", "+ x", "+ =1", "+ [a]", "+ [x=1", "[a=b]")
  expect parse("changed 1\n{line}\n") is none
}
