// One night's changes, as `diff -o` saves them. The file has the bytes of `magic`, then a
// ChangeFile in Stet's binary format, then an Ignored in the same format if `diff` was given any
// names to ignore, and then the little-endian CRC-64 of all that.
//
// The ChangeFile has every change, ignored or not, or the night couldn't be restored from it.
import bytes { Bytes }
import crc
import ./ignoring { Ignored }
import ./night { Fingerprint }

pub const magic = "fleetdif"
const checksum_size = 8

pub table Fault | message: Str {
  wrong_kind    | "it isn't a change file"
  damaged       | "the change file is damaged or cut short"
}

pub data ChangeFile {
  before: Fingerprint,
  after: Fingerprint,
  text: List<u8>,   // what `diff` prints, if it ignores nothing
  added: List<u8>,  // an archive of the added machines, even if there are none
}

pub ChangeFile is Bytes { is_saved = true }

pub fn ChangeFile.encode(self, ignored: Ignored = Ignored {}) -> List<u8> {
  var file = copy magic.bytes
  bytes.encode_to(self, edit file)
  if not ignored.names.is_empty() { bytes.encode_to(ignored, edit file) }
  file.put_le64(crc.crc64(0, file))
  file
}

pub fn ChangeFile.decode(file: [u8]) -> (ChangeFile, Ignored) {
  claim never panics
  claim if succeeds { has_checksum(file) }

  if not file.starts_with(magic) { fail Fault.wrong_kind }
  end = file.size - checksum_size
  content = file.slice(magic.size, end) else fail Fault.damaged
  if file.le64(end) != crc.crc64(0, file[..end]) { fail Fault.damaged }

  var at = 0
  changes = bytes.try_decode_at<ChangeFile>(content, edit at) else fail Fault.damaged
  if at == content.size { return (changes, Ignored {}) }
  (changes, bytes.try_decode<Ignored>(content[at..]) else fail Fault.damaged)
}

spec fn has_checksum(file: [u8]) -> Bool {
  end = file.size - checksum_size
  end >= 0 and file.le64(end) == crc.crc64(0, file[..end])
}

pub proof fn reads_back(changes: ChangeFile, ignored: Ignored) {
  claim ChangeFile.decode(changes.encode(ignored)) == (changes, ignored)
}
