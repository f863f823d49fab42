// A file of numbered blocks, any one of which can be read and checked without the rest.
//
//   8 bytes    "fleetree"
//   4 bytes    the format's version
//   4 bytes    a stamp, which is the CRC-32C of the contents of all the blocks
//   8 bytes    a count, whose meaning depends on the version
//   8 bytes    the size of the file
//   4 bytes    the CRC-32C of all the above
//   8 bytes    for each block, where it starts, and then where the last one ends
//   the rest   the blocks, each followed by its CRC-32C
//
// Numbers are little-endian. A block's CRC starts from the stamp and the block's number, so a sound
// block from another place or another archive is refused too.
import crc
import io
import ./format

pub const magic = "fleetree"
const latest_version = 2
const checksum_size = 4
const offset_size = 8
const header_size = 36

pub table Damage | message: Str {
  not_archive    | "it isn't an archive"
  other_version  | "the archive is in a format that this version doesn't know"
  wrong_size     | "the archive has been cut short or added to"
  corrupt        | "the archive is damaged"
}

fn offset_position(block: Size) -> Int { header_size + block * offset_size }

fn block_checksum(stamp: u32, number: Int, content: [u8]) -> u32 {
  crc.crc32c(stamp ^ u32.wrap(number), content)
}

// Builds a file in place, a block at a time.
pub type Writer { bytes: List<u8>, block_count: Size, added: Size = 0, stamp: u32 = 0 }

pub fn Writer.new(block_count: Size) -> Writer {
  Writer { bytes: List.filled(offset_position(block_count + 1), u8(0)), block_count }
}

pub fn Writer.add(edit self, content: [u8]) {
  require @added < @block_count

  @bytes.store_le64(offset_position(@added), u64(@bytes.size))
  @bytes.extend(content)
  @bytes.put_le32(0)
  @stamp = crc.crc32c(@stamp, content)
  @added += 1
}

pub fn Writer.finish(take self, version: u32, count: Size) -> List<u8> {
  require @added == @block_count

  var bytes = take @bytes
  bytes.store_le64(offset_position(@block_count), u64(bytes.size))
  for number in 0..@block_count {
    start = Int(bytes.load_le64(offset_position(number)))
    end = Int(bytes.load_le64(offset_position(number + 1))) - checksum_size
    bytes.store_le32(end, block_checksum(@stamp, number, bytes[start..end]))
  }

  var header = copy magic.bytes
  header.put_le32(version)
  header.put_le32(@stamp)
  header.put_le64(u64(count))
  header.put_le64(u64(bytes.size))
  header.put_le32(crc.crc32c(0, header))
  bytes[..header_size].copy_from(header)
  bytes
}

pub type Header { pub readonly version: u32, pub readonly count: Size, stamp: u32, file_size: Size }

// Takes the start of a file, or all of it.
pub fn Header.parse(bytes: [u8], file_size: Size) -> Header {
  claim if succeeds {
    bytes.size >= header_size and result.version == format.version(bytes)
  }

  if not bytes.starts_with(magic) { fail Damage.not_archive }
  if bytes.size < header_size { fail Damage.wrong_size }
  version = bytes.load_le32(8)
  if not (1 <= version <= latest_version) { fail Damage.other_version }
  if bytes.load_le32(32) != crc.crc32c(0, bytes[..32]) { fail Damage.corrupt }
  if bytes.load_le64(24) != u64(file_size) { fail Damage.wrong_size }

  // Whatever is counted takes at least a byte.
  count = bytes.load_le64(16)
  if count > u64(file_size) { fail Damage.corrupt }
  Header { version, count: Int(count), stamp: bytes.load_le32(12), file_size }
}

// Returns a block's offset and size, with its checksum, given the offsets from its own onward.
fn Header.extent(self, offsets: [u8]) -> (Size, Size) {
  start = Size.of(offsets.le64(0) else fail Damage.corrupt) else fail Damage.corrupt
  end = Size.of(offsets.le64(offset_size) else fail Damage.corrupt) else fail Damage.corrupt
  if start > end or end > @file_size { fail Damage.corrupt }
  (start, end - start)
}

fn Header.checked_content(self, number: Size, block: [u8]) -> [u8] {
  from block

  content = block.slice(0, block.size - checksum_size) else fail Damage.corrupt
  if block.le32(content.size) != block_checksum(@stamp, number, content) { fail Damage.corrupt }
  content
}

// Returns what a block holds, if it passes its check. `file` is the whole file.
pub fn Header.block(self, file: [u8], number: Size) -> [u8] {
  from file
  claim if succeeds { result == format.file_block(file, number) }

  offsets = file.slice(offset_position(number), file.size) else fail Damage.corrupt
  (start, size) = @extent(offsets)
  @checked_content(number, file.slice(start, start + size) else fail Damage.corrupt)
}

// Reads a file's blocks as they're asked for.
pub type Reader { file: io.File, pub readonly header: Header }

pub spec fn Reader.is_at(self, path: Path) -> Bool { @file.name == path.display() }

// Whether all that has been read agrees with these being the file's bytes.
pub spec fn Reader.holds(self, file: [u8]) -> Bool { io.holds(@file.name, file) }

pub fn Reader.open(path: Path) -> Reader {
  claim never panics
  claim if succeeds { result.is_at(path) }
  claim every contents: List<u8> {
    if succeeds and result.holds(contents) { result.header.version == format.version(contents) }
  }

  file = io.open(path)
  size = file.size()
  start = file.read_exact(0, min(size, header_size)) else fail Damage.wrong_size
  Reader { file, header: Header.parse(start, size) }
}

// Replaces `content` with what a block holds, if it passes its check.
pub fn Reader.read(self, number: Size, edit content: List<u8>) {
  claim never panics
  claim every file: List<u8> {
    if succeeds and @holds(file) { content == format.file_block(file, number) }
  }

  var offsets = [u8(0); 2 * offset_size]
  if @file.read_at(offset_position(number), edit offsets) < offsets.size { fail Damage.corrupt }

  (start, size) = @header.extent(offsets)
  prove start == little_endian(offsets[..8]) and start + size == little_endian(offsets[8..])
  content.grow_to(size, 0)
  content.truncate(size)
  if @file.read_at(start, edit content) < size { fail Damage.corrupt }

  prove every file: List<u8> {
    if @holds(file) {
      file[offset_position(number)..offset_position(number + 1)] == offsets[..8]
        and file[offset_position(number + 1)..offset_position(number + 2)] == offsets[8..]
    }
  }

  content.truncate(@header.checked_content(number, content).size)
}
