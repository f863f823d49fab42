// Reads and writes the fields that an archive's blocks are made of. Numbers are varints.
import leb128
import ./blockfile { Damage }
import ./format

pub const piece_size = 32

pub inline fn put_number(edit out: List<u8>, number: Int) {
  if 0 <= number < 128 { out.push(u8(number)) } else { leb128.put(edit out, u64(number)) }
}

// Writes some bytes, after their size.
pub inline fn put_sized(edit out: List<u8>, bytes: [u8]) {
  put_number(edit out, bytes.size)
  out.extend(bytes)
}

// Appends the first `size` bytes of `source`. It's quicker to copy a fixed number of bytes and drop
// the extra ones than to copy just a few, so pass whatever follows them too.
pub inline fn put_first(edit out: List<u8>, source: [u8], size: Size) {
  require size <= source.size
  claim out == old out + source[..size]

  if size <= piece_size <= source.size {
    end = out.size + size
    out.extend(source[..piece_size])
    out.truncate(end)
  } else {
    out.extend(source[..size])
  }
}

// A field that isn't all there, or is out of range, is reported as damage.
pub data Reader { rest: [u8] }

pub inline fn Reader.is_at_end(self) -> Bool { @rest.is_empty() }

pub fn Reader.expect_end(self) {
  if not @is_at_end() { fail Damage.corrupt }
}

pub inline fn Reader.number(edit self) -> Size {
  claim if succeeds {
    result == format.number(old @rest)
      and @rest == format.after_number(old @rest)
      and @rest.size < old @rest.size
  }

  if @rest.first() is some(byte) and byte < 128 {
    @rest = @rest[1..]
    return Int(byte)
  }

  var at = 0
  number = leb128.read(@rest, edit at) else fail Damage.corrupt
  @rest = @rest[at..]
  Size.of(number) else fail Damage.corrupt
}

pub inline fn Reader.u32(edit self) -> u32 { u32.of(@number()) else fail Damage.corrupt }

pub inline fn Reader.bytes(edit self, size: Size) -> [u8] {
  if size > @rest.size { fail Damage.corrupt }
  bytes = @rest[..size]
  @rest = @rest[size..]
  bytes
}

pub inline fn Reader.sized(edit self) -> [u8] {
  claim if succeeds {
    result == format.sized(old @rest) and @rest == format.after_sized(old @rest)
  }

  @bytes(@number())
}

// Returns the sized field that comes after some others.
pub inline fn sized_at(bytes: [u8], skipped: Size) -> [u8] {
  claim if succeeds { result == format.sized(format.after_fields(bytes, skipped)) }

  var input = Reader { rest: bytes }
  for done in 0..skipped {
    invariant input.rest == format.after_fields(bytes, done)

    _ = input.sized()
  }

  input.sized()
}

// Reads what this run of the program wrote, so a mistake is a bug and not damage.
pub data TrustedReader { rest: [u8] }

pub inline fn TrustedReader.number(edit self) -> Size {
  (first, second) = (Int(@rest[0]), Int(@rest.get(1) else 0))
  if first & second < 128 {
    is_long = first >> 7
    @rest = @rest[1 + is_long..]
    return (first & 127) + is_long * (second << 7)
  }

  var at = 0
  number = leb128.read(@rest, edit at) else panic("a number was written here")
  @rest = @rest[at..]
  Int(number)
}

pub inline fn TrustedReader.sized(edit self) -> [u8] {
  size = @number()
  bytes = @rest[..size]
  @rest = @rest[size..]
  bytes
}

test "what was written is read back" (number: Size, bytes: [u8]) {
  var out = List<u8>()
  put_number(edit out, number)
  put_sized(edit out, bytes)

  var input = Reader { rest: out }
  expect input.number() == number and input.sized() == bytes and input.is_at_end()
  expect input.number() fails :corrupt

  var trusted = TrustedReader { rest: out }
  expect trusted.number() == number and trusted.sized() == bytes and trusted.rest.is_empty()
}
