// A file of numbered byte strings, any one of which can be read and checked without the rest.
//
//   8 bytes    "fleetree"
//   4 bytes    the format's version
//   4 bytes    a stamp, which is the CRC-32C of the contents of all the blocks
//   8 bytes    the number of records
//   8 bytes    the size of the file
//   4 bytes    the CRC-32C of all the above
//   8 bytes    for each block, where it starts, and then where the last one ends
//   the rest   blocks of 64 records (see blocks.stet), each followed by its CRC-32C
//
// Numbers are little-endian. A block's CRC starts from the stamp and the block's number, so a sound
// block from another place or another archive is refused too.
import crc
import io
import ./blocks

const magic = "fleetree"
const version = 1
const records_per_block = 64
const checksum_size = 4
const offset_size = 8
const header_size = 36

pub table Damage | message: Str {
  not_archive    | "it isn't an archive"
  other_version  | "the archive is in a format that this version doesn't know"
  wrong_size     | "the archive has been cut short or added to"
  corrupt        | "the archive is damaged"
}

pub fn encode(records: [List<u8>]) -> List<u8> {
  contents = records.chunks(records_per_block).map(block => blocks.encode(block))
  var stamp = u32(0)
  for content in contents { stamp = crc.crc32c(stamp, content) }

  var offsets = List<u8>(), body = List<u8>()
  body_start = header_size + (contents.size + 1) * offset_size
  for number, content in contents {
    offsets.put_le64(u64(body_start + body.size))
    body.extend(content)
    body.put_le32(block_checksum(stamp, number, content))
  }

  file_size = u64(body_start + body.size)
  offsets.put_le64(file_size)

  var header = copy magic.bytes
  header.put_le32(version)
  header.put_le32(stamp)
  header.put_le64(u64(records.size))
  header.put_le64(file_size)
  header.put_le32(crc.crc32c(0, header))
  concat([header, offsets, body])
}

fn block_checksum(stamp: u32, number: Int, content: [u8]) -> u32 {
  crc.crc32c(stamp ^ u32.wrap(number), content)
}

type Header { stamp: u32, record_count: Size, file_size: Size }

// Takes the start of a file, or all of it.
fn Header.parse(bytes: [u8], file_size: Size) -> Header {
  if not bytes.starts_with(magic) { fail Damage.not_archive }
  if bytes.size < header_size { fail Damage.wrong_size }
  if bytes.load_le32(8) != version { fail Damage.other_version }
  if bytes.load_le32(32) != crc.crc32c(0, bytes[..32]) { fail Damage.corrupt }
  if bytes.load_le64(24) != u64(file_size) { fail Damage.wrong_size }

  // Each record takes at least a byte.
  record_count = bytes.load_le64(16)
  if record_count > u64(file_size) { fail Damage.corrupt }
  Header { stamp: bytes.load_le32(12), record_count: Int(record_count), file_size }
}

// Returns the records in one block. `read` takes an offset and a size, and returns none if the file
// ends too soon.
fn Header.read_block<E>(
  self,
  number: Size,
  read: fn(Size, Size) -> List<u8>? fails E,
) -> List<List<u8>> {
  first = number * records_per_block
  if first >= @record_count { fail Damage.corrupt }

  offsets = read(header_size + number * offset_size, 2 * offset_size) else fail Damage.corrupt
  start = Size.of(offsets.le64(0) else fail Damage.corrupt) else fail Damage.corrupt
  end = Size.of(offsets.le64(offset_size) else fail Damage.corrupt) else fail Damage.corrupt
  if start + checksum_size > end or end > @file_size { fail Damage.corrupt }

  block = read(start, end - start) else fail Damage.corrupt
  content = block.slice(0, block.size - checksum_size) else fail Damage.corrupt
  if block.le32(content.size) != block_checksum(@stamp, number, content) { fail Damage.corrupt }
  blocks.decode(content, min(@record_count - first, records_per_block)) else fail Damage.corrupt
}

// Reads and checks the whole file.
pub fn decode(bytes: [u8]) -> List<List<u8>> {
  header = Header.parse(bytes, bytes.size)
  var records = List<List<u8>>()
  for number in 0..header.record_count.ceil_div(records_per_block) {
    records.append(header.read_block(number, (at, size) => copy try bytes.slice(at, at + size)))
  }

  records
}

// Reads a file's records as they're asked for, and each block only once.
pub type Reader { file: io.File, header: Header, blocks: Map<Size, List<List<u8>>> = Map() }

pub fn Reader.open(path: Path) -> Reader {
  claim never panics

  file = io.open(path)
  size = file.size()
  start = file.read_exact(0, min(size, header_size)) else fail Damage.wrong_size
  Reader { file, header: Header.parse(start, size) }
}

pub fn Reader.record_count(self) -> Size { @header.record_count }

pub fn Reader.get(edit self, position: Size) -> List<u8> {
  claim never panics

  number = position / records_per_block
  if not @blocks.has(number) {
    @blocks[number] = @header.read_block(number, (at, size) => @file.read_exact(at, size))
  }

  copy @blocks[number].get(position % records_per_block) else fail Damage.corrupt
}
