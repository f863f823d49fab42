import ./plain
import ./samples { Row, Turn, archive_of, changes_of, two_nights, with_listing, written }

fn restored(earlier: Str, files: [ChangeFile], most_bytes: Int = most_batch_bytes) -> List<u8> {
  with_listing(earlier, listing => {
    var chain = Chain.of(listing, most_bytes)
    for changes in files {
      chain.add(changes)
      expect chain.batch.size == 1
        or chain.batch.sum(kept => replay.bytes_needed(kept)) <= most_bytes
    }

    written(chain.restore())
  })
}

test "a forged file is refused, even with the right checksum" {
  nights = [
    "[a]\n", "[a]\nx=1\n[b]\n", "[a]\nx=1\ny=1\n[b]\n[c]\n", "[a]\nx=1\ny=1\n[b]\nz=\n[c]\n",
  ]
  files = List.filled_by(3, at => changes_of(nights[at], nights[at + 1]))
  expect restored(nights[0], files) == nights[3].bytes

  for forged in [
    ChangeFile { ..files[1], text: "?\n".bytes },
    ChangeFile { ..files[1], text: "added 1\n[c]\nchanged 1\n+ y=1\n[d]\n".bytes },
    ChangeFile { ..files[1], text: "added 1\n[c]\nchanged 1\n+ y=2\n[a]\n".bytes },
    ChangeFile { ..files[1], added: [] },
    ChangeFile { ..files[1], added: archive_of("[c]\nx=\n", []) },
  ] {
    expect restored(nights[0], [files[0], forged]) fails :unsound(1)
    expect restored(nights[0], [files[0], forged, files[2]]) fails :unsound(1)
  }
}

test "whatever one byte of its text is, a file gives the right settings or is refused" {
  (earlier, later) = ("[a]\nx=1\n[b]\n", "[a]\nx=2\n[c]\n")
  sound = changes_of(earlier, later)
  for at in 0..sound.text.size {
    for byte in "\n []=+-ax1".bytes {
      var forged = copy sound
      forged.text[at] = byte
      text = restored(earlier, [forged]) catch Refused(:unsound(0)) { continue }
      expect text == later.bytes
    }
  }
}

test "any run of nights is restored exactly, however it's cut into batches" (
  pairs: [List<(Row, Turn)>; 3],
  most_bytes: u16,
) {
  var nights = List<Text>()
  for machines in pairs {
    (earlier, later) = two_nights(machines)
    nights.extend([earlier, later])
  }

  files = List.filled_by(5, at => changes_of(nights[at], nights[at + 1]))
  expect restored(nights[0], files, most_bytes) == plain.sorted_text(plain.read(nights[5]))
}

type Tampering =
  | untouched
  | unparsable
  | no_archive
  | lasting_value
  | overwritten_value
  | no_machine

fn Tampering.of(self, file: ChangeFile) -> ChangeFile {
  match self {
    :untouched => file
    :unparsable => ChangeFile { ..file, text: "?\n".bytes }
    :no_archive => ChangeFile { ..file, added: [] }
    :lasting_value => ChangeFile { ..file, text: concat([file.text, "changed 1\n+ y=\n[a]\n"]) }
    :overwritten_value => ChangeFile { ..file, text: "changed 1\n+ x=\n[a]\n".bytes }
    :no_machine => ChangeFile { ..file, text: "removed 1\n[a]\n".bytes }
  }
}

fn outcome(files: [ChangeFile], most_bytes: Int) -> Text {
  restored("[a]\nx=0\n", files, most_bytes).utf8_lossy() catch Refused(refused) { "{refused}" }
}

test "batches don't change which file is refused" {
  var files = List.filled_by(5, at => changes_of("[a]\nx={at}\n", "[a]\nx={at + 1}\n"))
  size = replay.bytes_needed(files[0])
  forged = each(0..5)
  files[forged] = each(Tampering.all).of(files[forged])
  if each(none, some(0), some(3)) is some(skipped) { _ = files.remove(skipped) }
  for count in 0..5 {
    expect outcome(files, count * size) == outcome(files, most_batch_bytes)
  }
}
