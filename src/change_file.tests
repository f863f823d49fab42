import ./compress
import ./samples { changes_of, parse }

fn sample() -> ChangeFile {
  changes_of("[a]\nx=1\n[b]\n", "[a]\nx=2\n[c]\ny=\n[d]\ny=\n")
}

fn ignoring_x() -> Ignored { Ignored { names: Set.of([copy "x".bytes]) } }

test "decoding undoes encoding" (changes: ChangeFile, ignored: Ignored) {
  expect ChangeFile.decode(changes.encode()) == (changes, Ignored {})
  expect ChangeFile.decode(changes.encode(ignored)) == (changes, ignored)
}

test "it holds little but the text, and the archive that the added machines would have" {
  changes = sample()
  expect changes.text.utf8_lossy()
    == "removed 1\n[b]\nadded 2\n[c]\n[d]\nchanged 1\n- x=1\n+ x=2\n[a]\n"
  expect changes.added == compress.pack(parse("[c]\ny=\n[d]\ny=\n")).bytes
  expect changes.encode().size < changes.text.size + changes.added.size + 128
}

test "a flipped bit is reported, wherever it is" {
  var file = sample().encode(each(Ignored {}, ignoring_x()))
  for bit in 0..8 * file.size {
    file[bit / 8] ^= u8(1) << (bit % 8)
    expected: Fault = if bit / 8 < magic.size { :wrong_kind } else { :damaged }
    expect ChangeFile.decode(file) fails expected
    file[bit / 8] ^= u8(1) << (bit % 8)
  }
}

test "a file of the wrong size is reported" {
  file = sample().encode(each(Ignored {}, ignoring_x()))
  for size in 0..magic.size { expect ChangeFile.decode(file[..size]) fails :wrong_kind }
  for size in magic.size..file.size { expect ChangeFile.decode(file[..size]) fails :damaged }
  expect ChangeFile.decode(file + [0]) fails :damaged
  expect ChangeFile.decode(file + file) fails :damaged
}

test "only names to ignore may follow the changes, even with the right checksum" {
  file = sample().encode(each(Ignored {}, ignoring_x()))
  var forged = file[..file.size - checksum_size] + [0]
  forged.put_le64(crc.crc64(0, forged))
  expect ChangeFile.decode(forged) fails :damaged
}
