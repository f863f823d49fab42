import ./encoding
import ./family { Family, Node }
import ./fleet { Machine, Setting }
import ./samples { Row, machine_name, settings_text, snapshot_text, with_listing, with_listings }

test "any machines are listed, in any order, whatever the tree" (
  rows: List<Row>,
  picks: [u8],
  wanted: [u8],
) {
  // There are enough to fill several batches.
  all = rows.repeat(4)
  machines = wanted.filter(at => at < all.size).map(at => u32(at))
  with_listing(snapshot_text(all), picks, listing => {
    expect listing.names == List.filled_by(all.size, at => copy machine_name(at).bytes)
    expect listing.texts(machines)
      == machines.map(at => concat(["[{machine_name(at)}]\n", settings_text(all[at])]))
  })
}

// Lists an archive in which each setting has a shared value, and each machine one of its own.
fn list(machines: [Text], settings: [Text], shared: Str = "1", own: Str = "2") {
  file = encoding.encode(
    settings.map(name => Setting { name: name.bytes, values: [shared.bytes] }),
    machines.map(name => Machine { name: name.bytes, own: concat([[0, 1], own]), bundles: [] }),
    Family { groups: [], leaves: machines.map(_ => Node { parent: none, overrides: [] }) },
    _ => true,
  )

  with_listings([file], _ => {})
}

test "an archive that no snapshot could make is refused, even with the right checksums" {
  list(["[a", "b]"], ["x", "x[", "y"], shared: "=", own: "[")
  for listed in ["b a", "a a", " a", "a b=c", "a b\nc"] {
    names = listed.split(' ').map(name => copy name)
    expect list(names, ["x"]) fails :corrupt
    expect list(["a"], names) fails :corrupt
  }

  expect list(["a"], ["[x"]) fails :corrupt
  expect list(["a"], ["x"], shared: "\n") fails :corrupt
  expect list(["a"], ["x"], own: "\n") fails :corrupt
}
