import ./plain
import ./samples { Row, Turn, chosen_names, two_nights }

fn diff(earlier: Str, later: Str, names: [Text]) -> Text? {
  ignored = Ignored { names: Set.of(names.map(name => copy name.bytes)) }
  ignored.hide_in(plain.diff(plain.read(earlier), plain.read(later)))?.utf8_lossy()
}

test "it's as if no machine had had those settings" (
  machines: List<(Row, Turn)>,
  is_ignored: [Bool; 4],
) {
  (earlier, later) = two_nights(machines)

  // The last two are a machine's name and a value.
  names = chosen_names(is_ignored) + ["m0", "1"]
  expect diff(earlier, later, names)
    == plain.diff(plain.read_without(earlier, names), plain.read_without(later, names)).utf8_lossy()
}

test "a block keeps its other changes, and goes if it has none" {
  expect diff("[a]\nx=1\ny=1\n[b]\ny=\n[c]\n", "[a]\nx=2\ny=2\nz=\n[b]\n[c]\ny=\n", ["y"])
    == "changed 1\n- x=1\n+ x=2\n+ z=\n[a]\n"
  expect diff("[a]\ny=1\n", "[a]\ny=2\n", ["y"]) == ""
}

test "removed and added machines are listed, even if all their settings are ignored" {
  expect diff("[a]\na=1\n", "[b]\nb=1\n", ["a", "b", "[a]"]) == "removed 1\n[a]\nadded 1\n[b]\n"
}

test "names may look like a diff's own lines" {
  (earlier, later) = ("[m]\n+ x=1\nchanged 1=\nx=1\n", "[m]\n+ x=2\n- x=\nx=2\n")
  expect diff(earlier, later, ["+ x", "changed 1"]) == "changed 1\n+ - x=\n- x=1\n+ x=2\n[m]\n"
  expect diff(earlier, later, ["x", "- x"]) == "changed 1\n- + x=1\n+ + x=2\n- changed 1=\n[m]\n"
}
