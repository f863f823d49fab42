// Numbered byte strings, in blocks of 64 (see blockfile.stet and deltas.stet). The file's count is
// the number of records.
import ./blockfile { Damage, Header }
import ./deltas

const records_per_block = 64

pub fn encode(records: [List<u8>]) -> List<u8> {
  var file = blockfile.Writer.new(records.size.ceil_div(records_per_block))
  for block in records.chunks(records_per_block) { file.add(deltas.encode(block)) }
  file.finish(1, records.size)
}

fn decode_block(content: [u8], number: Size, record_count: Size) -> List<List<u8>> {
  first = number * records_per_block
  if first >= record_count { fail Damage.corrupt }
  deltas.decode(content, min(record_count - first, records_per_block))
}

// Reads and checks the whole file.
pub fn decode(bytes: [u8]) -> List<List<u8>> {
  header = Header.parse(bytes, bytes.size)
  var records = List<List<u8>>()
  for number in 0..header.count.ceil_div(records_per_block) {
    records.append(decode_block(header.block(bytes, number), number, header.count))
  }

  records
}

// Reads a file's records as they're asked for, and each block only once.
pub type Reader { file: blockfile.Reader, blocks: Map<Size, List<List<u8>>> = Map() }

pub fn Reader.new(take file: blockfile.Reader) -> Reader { Reader { file } }

pub fn Reader.record_count(self) -> Size { @file.header.count }

pub fn Reader.get(edit self, position: Size) -> List<u8> {
  claim never panics

  number = position / records_per_block
  if not @blocks.has(number) {
    var content = List<u8>()
    @file.read(number, edit content)
    @blocks[number] = decode_block(content, number, @record_count())
  }

  copy @blocks[number].get(position % records_per_block) else fail Damage.corrupt
}
