import ./plain
import ./samples { Row, Turn, two_nights, with_listing }

fn diff(earlier: Str, later: Str, picks: [u8] = []) -> Text {
  with_listing(earlier, picks, from => {
    with_listing(later, picks.reversed(), to => compare(from, to).text.utf8_lossy())
  })
}

test "any two nights differ as the plain model says" (machines: List<(Row, Turn)>, picks: [u8]) {
  (earlier, later) = two_nights(machines.repeat(each(1, 9)))
  expect diff(earlier, later, picks).bytes == plain.diff(plain.read(earlier), plain.read(later))
}

test "different trees are no difference" (rows: List<Row>, picks: [u8]) {
  text = samples.snapshot_text(rows)
  expect diff(text, text, picks) == ""
}

test "empty isn't absent" {
  expect diff("[a]\n", "[a]\nx=\n") == "changed 1\n+ x=\n[a]\n"
  expect diff("[a]\nx=\n", "[a]\n") == "changed 1\n- x=\n[a]\n"
  expect diff("[a]\nx=1\n[b]\nx=1\n", "[a]\nx=\n[b]\n")
    == "changed 1\n- x=1\n+ x=\n[a]\nchanged 1\n- x=1\n[b]\n"
}

test "settings and machines are sorted by their names, and not by their lines" {
  expect diff("[m]\na.b=1\n[m-1]\na.b=1\n", "[m]\na=1\n[m-1]\na=1\n")
    == "changed 2\n+ a=1\n- a.b=1\n[m]\n[m-1]\n"
}

test "a tie goes to the earlier name where the machines first differ" {
  expect diff("[a]\n[b]\n[c]\n", "[a]\ny=\nz=\n[b]\nx=\nz=\n[c]\nx=\ny=\n")
    == "changed 2\n+ z=\n[a]\n[b]\nchanged 2\n+ y=\n[a]\n[c]\nchanged 2\n+ x=\n[b]\n[c]\n"
}
