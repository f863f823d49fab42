// One night's changes, as `diff -o` saves them. The file has the bytes of `magic`, then a
// ChangeFile in Stet's binary format, then an Ignored in the same format if `diff` was given any
// names to ignore, and then the little-endian CRC-64 of all that.
//
// The ChangeFile has every change, ignored or not, or the night couldn't be restored from it.
import bytes { Bytes }
import crc
import ./archive { Archive }
import ./comparing
import ./compress
import ./diff_text
import ./fleet { Fleet }
import ./ignoring { Ignored }
import ./listing { Listing }
import ./night { Fingerprint, Night }
import ./reading

const magic = "fleetdif"
const checksum_size = 8

pub table Fault | message: Str {
  wrong_kind    | "it isn't a change file"
  damaged       | "the change file is damaged or cut short"
}

pub data ChangeFile {
  before: Fingerprint,
  after: Fingerprint,
  text: List<u8>,   // what `diff` prints, if it ignores nothing
  added: List<u8>,  // an archive of the added machines, even if there are none
}

pub ChangeFile is Bytes { is_saved = true }

// The later archive may be thrown away, so the changes are tried out before anyone relies on them.
pub fn ChangeFile.between(earlier: Listing, later: Listing) -> ChangeFile {
  claim result.before == Night.of(earlier).fingerprint()
    and result.after == Night.of(later).fingerprint()
  claim any are_sound(_, files) returned is_sound { is_sound and files == [result] }

  var files: List<ChangeFile> = [ChangeFile.unchecked(earlier, later)]
  if not are_sound(earlier, files) { panic("the changes would restore the wrong settings") }
  files.remove(0)
}

fn ChangeFile.unchecked(earlier: Listing, later: Listing) -> ChangeFile {
  comparing.Comparison { text, added } = comparing.compare(earlier, later)
  fleet = reading.read_night(Night.of_some(later, added)) catch _ {
    panic("these machines were in one snapshot before")
  }

  ChangeFile {
    before: Night.of(earlier).fingerprint(),
    after: Night.of(later).fingerprint(),
    text,
    added: compress.pack(fleet).bytes,
  }
}

pub fn ChangeFile.encode(self, ignored: Ignored = Ignored {}) -> List<u8> {
  var file = copy magic.bytes
  bytes.encode_to(self, edit file)
  if not ignored.names.is_empty() { bytes.encode_to(ignored, edit file) }
  file.put_le64(crc.crc64(0, file))
  file
}

pub fn ChangeFile.decode(file: [u8]) -> (ChangeFile, Ignored) {
  claim never panics
  claim if succeeds { has_checksum(file) }

  if not file.starts_with(magic) { fail Fault.wrong_kind }
  end = file.size - checksum_size
  content = file.slice(magic.size, end) else fail Fault.damaged
  if file.le64(end) != crc.crc64(0, file[..end]) { fail Fault.damaged }

  var at = 0
  changes = bytes.try_decode_at<ChangeFile>(content, edit at) else fail Fault.damaged
  if at == content.size { return (changes, Ignored {}) }
  (changes, bytes.try_decode<Ignored>(content[at..]) else fail Fault.damaged)
}

spec fn has_checksum(file: [u8]) -> Bool {
  end = file.size - checksum_size
  end >= 0 and file.le64(end) == crc.crc64(0, file[..end])
}

pub proof fn reads_back(changes: ChangeFile, ignored: Ignored) {
  claim ChangeFile.decode(changes.encode(ignored)) == (changes, ignored)
}

// Why some change files can't be applied, with the position of the first that's at fault.
pub type Refused = made_from_others(Size) | unsound(Size)

// Returns the fleet that an archive becomes, when these are applied to it in order.
pub fn restore(earlier: Listing, files: [ChangeFile]) -> Fleet {
  require not files.is_empty()

  claim if succeeds { are_chained(Night.of(earlier).fingerprint(), files) }

  // The fleet is read from machines that have the settings which the last file was made for.
  claim if succeeds {
    any reading.read_night(night) returned fleet {
      identical(fleet, result) and night.fingerprint() == files[files.size - 1].after
    }
  }

  check_chain(Night.of(earlier).fingerprint(), files)
  with_result(earlier, files, night => {
    if night.fingerprint() != files[files.size - 1].after {
      fail Refused.unsound(first_unsound(earlier, files))
    }

    reading.read_night(night)
  })
}

// Whether each file was made from the settings that come before it.
spec fn are_chained(start: Fingerprint, files: [ChangeFile]) -> Bool {
  every at, file in files {
    file.before == if at == 0 { start } else { files[at - 1].after }
  }
}

fn check_chain(start: Fingerprint, files: [ChangeFile]) {
  claim succeeds == are_chained(start, files)
  claim if fails Refused.made_from_others(at) {
    at < files.size and are_chained(start, files[..at]) and not are_chained(start, files[..at + 1])
  }

  var settings = start
  for at, file in files {
    if file.before != settings { fail Refused.made_from_others(at) }
    settings = file.after
  }
}

fn with_result<T: Owned, E>(
  earlier: Listing,
  files: [ChangeFile],
  use: fn(Night) -> T fails E,
) -> T {
  archives = List.filled_by(files.size, at => Archive.open(files[at].added) catch _ {
    fail Refused.unsound(at)
  })

  added =
    List.filled_by(files.size, at => Listing.of(archives[at]) catch _ { fail Refused.unsound(at) })
  var night = Night.of(earlier)
  for at, file in files {
    blocks = diff_text.parse(file.text) else fail Refused.unsound(at)
    if not night.advance(blocks, added[at]) { fail Refused.unsound(at) }
  }

  use(night)
}

// Whether the files lead to the settings that the last was made for.
fn are_sound(earlier: Listing, files: [ChangeFile]) -> Bool {
  with_result(earlier, files, night => night.fingerprint() == files[files.size - 1].after) catch _ {
    false
  }
}

// Takes files that aren't sound together. This is slow, but with the right checksums that only
// happens if one was forged.
fn first_unsound(earlier: Listing, files: [ChangeFile]) -> Size {
  var at = 0
  while are_sound(earlier, files[..at + 1]) { at += 1 }
  at
}
