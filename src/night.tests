import ./comparing
import ./compress
import ./plain
import ./reading
import ./samples {
  Row, Turn, archive_of, parse, snapshot_text, two_nights, with_listing, with_listings, written,
}

fn fingerprint_of(text: Str, picks: [u8] = []) -> Fingerprint {
  with_listing(text, picks, listing => Night.of(listing).fingerprint())
}

// Returns the sorted snapshot that the first night becomes, by way of the diff to each of the rest.
fn replayed(nights: [Text]) -> List<u8> {
  with_listings(nights.map(text => archive_of(text, [])), listings => {
    diffs = List.filled_by(nights.size - 1, at => comparing.compare(listings[at], listings[at + 1]))
    added_files = List.filled_by(diffs.size, at => {
      archive_of(listings[at + 1].texts(diffs[at].added).flatten().utf8_lossy(), [])
    })

    with_listings(added_files, added => {
      var night = Night.of(listings[0])
      for at, diff in diffs {
        expect night.advance(diff_text.parse(diff.text) else panic("diff wrote it"), added[at])
        expect night.fingerprint() == Night.of(listings[at + 1]).fingerprint()
      }

      written(reading.read_night(night))
    })
  })
}

test "a fingerprint is what saved change files expect" {
  expect fingerprint_of("[b]\n[a]\ny=\nx=1\n")
    == [0x2698800db6ff6b2e, 0x21da4ca16181a62c, 0xc9e8d61cb33bd43c, 0x77727f1a9fb2e16d]
}

test "fingerprints are equal just when the settings are, whatever the trees" (
  machines: List<(Row, Turn)>,
  picks: [u8],
) {
  (earlier, later) = two_nights(machines)
  expect (fingerprint_of(earlier) == fingerprint_of(later, picks))
    == (plain.read(earlier) == plain.read(later))
}

test "a fingerprint notices small changes" {
  texts = [
    "",
    "[a]\n",
    "[b]\n",
    "[a]\n[b]\n",
    "[a]\nx=\n[b]\n",
    "[a]\n[b]\nx=\n",
    "[a]\nx=1\n[b]\nx=2\n",
    "[a]\nx=2\n[b]\nx=1\n",
    "[a]\nx=1\ny=2\n",
    "[a]\nx=2\ny=1\n",
  ]

  expect Set.of(texts.map(text => fingerprint_of(text))).size == texts.size
}

test "some of an archive's machines pack as their snapshot does" (rows: List<Row>, step: u8) {
  all = rows.repeat(6)
  machines = List.filled_by(all.size, at => u32(at)).filter(at => at % (step % 3 + 1) == 0)
  with_listing(snapshot_text(all), listing => {
    expect compress.pack(reading.read_night(Night.of_some(listing, machines)))
      == compress.pack(parse(listing.texts(machines).flatten()))
  })
}

test "a machine may be longer than what's scanned at once" {
  text = "[a]\nx={"1".repeat(200_000)}\ny=\n[b]\ny=\n"
  expect with_listing(text, listing => written(reading.read_night(Night.of(listing)))) == text.bytes
}

test "any run of nights is replayed exactly" (pairs: List<List<(Row, Turn)>>) {
  var nights: List<Text> = [""]
  for machines in pairs.first_items(3) {
    (earlier, later) = two_nights(machines.repeat(3))
    nights.extend([earlier, later])
  }

  expect replayed(nights) == plain.sorted_text(plain.read(nights[nights.size - 1]))
}

test "a machine that comes back has nothing from its earlier life" {
  expect replayed(["[a]\nx=1\n", "[a]\nx=2\nz=\n", "", "[a]\ny=1\n"]) == "[a]\ny=1\n".bytes
}

test "names and values may look like a diff's own lines" {
  last = "[ added 1]\n+ x=- x=\n- =[a]\nchanged 1=\r\n"
  expect replayed(["[ added 1]\n+ x=\n- x=+ \nchanged 1=\n", last]) == last.bytes
}
