// One night's changes, as `diff -o` saves them. The file has the bytes of `magic`, then a
// ChangeFile in Stet's binary format, and then the little-endian CRC-64 of both.
import bytes { Bytes }
import crc
import ./comparing
import ./compress
import ./listing { Listing }
import ./night { Fingerprint, Night }
import ./reading

const magic = "fleetdif"
const checksum_size = 8

pub table Fault | message: Str {
  wrong_kind    | "it isn't a change file"
  damaged       | "the change file is damaged or cut short"
}

pub data ChangeFile {
  before: Fingerprint,
  after: Fingerprint,
  text: List<u8>,   // what `diff` prints
  added: List<u8>,  // an archive of the added machines, even if there are none
}

pub ChangeFile is Bytes { is_saved = true }

pub fn ChangeFile.between(earlier: Listing, later: Listing) -> ChangeFile {
  comparing.Comparison { text, added } = comparing.compare(earlier, later)
  fleet = reading.read_night(Night.of_some(later, added)) catch _ {
    panic("these machines were in one snapshot before")
  }

  ChangeFile {
    before: Night.of(earlier).fingerprint(),
    after: Night.of(later).fingerprint(),
    text,
    added: compress.pack(fleet).bytes,
  }
}

pub fn ChangeFile.encode(self) -> List<u8> {
  var file = copy magic.bytes
  bytes.encode_to(self, edit file)
  file.put_le64(crc.crc64(0, file))
  file
}

pub fn ChangeFile.decode(file: [u8]) -> ChangeFile {
  claim never panics

  if not file.starts_with(magic) { fail Fault.wrong_kind }
  end = file.size - checksum_size
  content = file.slice(magic.size, end) else fail Fault.damaged
  if file.le64(end) != crc.crc64(0, file[..end]) { fail Fault.damaged }
  bytes.try_decode<ChangeFile>(content) else fail Fault.damaged
}
