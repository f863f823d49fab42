import sim
import system { FakeDisk }
import ./plain
import ./samples { Row, snapshot_text, written }

with Fs, Disk, FileInfo, FileControl = FakeDisk.new()

fn expect_plain_result(text: [u8], part_size: Size) {
  io.save("snapshot", text)
  scanned = scan_file(io.open("snapshot"), part_size, Hasher.new(1))
  machines = plain.read(text) catch invalid {
    expect checked_fleet(scanned) fails invalid
    return
  }

  expect written(checked_fleet(scanned)) == plain.sorted_text(machines)
}

test "a part may end anywhere, and so may the snapshot" {
  text = each(
    "\n[b]\nx=[\ny=1\n\n[a]\n[c]\ny=1\nx=2\n",
    "\n\n\n\nx=1\n[a]\n",
    "[a]\nx=1\n[b]\nx=1\n[c]\nx=1\nx=1\n[d\n[a]\n",
    "[a]\nx=1\n[b]\nx=1\n[a]\nx=1\n[d]\nx\n",
    "[a]\n[\n",
  )

  for size in 1..=text.size {
    for part_size in 1..=size { expect_plain_result(text[..size], part_size) }
  }
}

test "cores that read at the same time agree on every line" (rows: List<Row>, part_size: u8) {
  text = snapshot_text(rows)
  io.save("snapshot", text)
  file = io.open("snapshot")
  simulate(() => {
    scanned = scan_file(file, Int(part_size) + 1, Hasher.new(1)) catch _ { return }
    expect written(checked_fleet(scanned)) == text.bytes
  })
}

test "a line may be longer than what's read at once" {
  long = "x".repeat(read_bytes + each(-7, -6, 0, read_bytes))
  text = "[a]\nx={long}\n[b]\nx={long}\n[c]\nx={long}{each("\n", "")}"
  expect_plain_result(text, each(50_000, part_bytes))
}

test "a file that gets shorter as it's read is refused" {
  io.save("snapshot", "[a]\nx=1\n")
  file = io.open("snapshot")
  source = Source { file, size: 9, part_size: 9 }
  var worker = Worker.new(0, Hasher.new(1))
  with Reading = Progress { part_count: 1 }, Covered = ByteCount {} {
    expect source.scan_part(edit worker, 0) fails io.Error { reason: :busy, .. }
  }
}
