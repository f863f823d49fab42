test "a line is split at its first =" {
  expect lines_of("[m]\n").is_empty()
  expect lines_of("[m]\nx=\ny==1=\n")
    == [Line { name: "x", value: "" }, Line { name: "y", value: "=1=" }]
}
