// One night's changes, as `diff -o` saves them. The file has the bytes of `magic`, then a
// ChangeFile in Stet's binary format, then an Ignored in the same format if `diff` was given any
// names to ignore, and then the little-endian CRC-64 of all that.
//
// The ChangeFile has every change, ignored or not, or the night couldn't be restored from it.
import bytes { Bytes }
import crc
import ./archive { Archive }
import ./comparing
import ./compress
import ./diff_text
import ./fleet { Fleet }
import ./ignoring { Ignored }
import ./listing { Listing }
import ./night { Fingerprint, Night }
import ./reading

pub const magic = "fleetdif"
const checksum_size = 8

pub table Fault | message: Str {
  wrong_kind    | "it isn't a change file"
  damaged       | "the change file is damaged or cut short"
}

pub data ChangeFile {
  before: Fingerprint,
  after: Fingerprint,
  text: List<u8>,   // what `diff` prints, if it ignores nothing
  added: List<u8>,  // an archive of the added machines, even if there are none
}

pub ChangeFile is Bytes { is_saved = true }

// The later archive may be thrown away, so the changes are tried out before anyone relies on them.
pub fn ChangeFile.between(earlier: Listing, later: Listing) -> ChangeFile {
  claim result.before == Night.of(earlier).fingerprint()
    and result.after == Night.of(later).fingerprint()
  claim any are_sound(_, files) returned is_sound { is_sound and files == [result] }

  var files: List<ChangeFile> = [ChangeFile.unchecked(earlier, later)]
  if not are_sound(earlier, files) { panic("the changes would restore the wrong settings") }
  files.remove(0)
}

fn ChangeFile.unchecked(earlier: Listing, later: Listing) -> ChangeFile {
  comparing.Comparison { text, added } = comparing.compare(earlier, later)
  fleet = reading.read_night(Night.of_some(later, added)) catch _ {
    panic("these machines were in one snapshot before")
  }

  ChangeFile {
    before: Night.of(earlier).fingerprint(),
    after: Night.of(later).fingerprint(),
    text,
    added: compress.pack(fleet).bytes,
  }
}

pub fn ChangeFile.encode(self, ignored: Ignored = Ignored {}) -> List<u8> {
  var file = copy magic.bytes
  bytes.encode_to(self, edit file)
  if not ignored.names.is_empty() { bytes.encode_to(ignored, edit file) }
  file.put_le64(crc.crc64(0, file))
  file
}

pub fn ChangeFile.decode(file: [u8]) -> (ChangeFile, Ignored) {
  claim never panics
  claim if succeeds { has_checksum(file) }

  if not file.starts_with(magic) { fail Fault.wrong_kind }
  end = file.size - checksum_size
  content = file.slice(magic.size, end) else fail Fault.damaged
  if file.le64(end) != crc.crc64(0, file[..end]) { fail Fault.damaged }

  var at = 0
  changes = bytes.try_decode_at<ChangeFile>(content, edit at) else fail Fault.damaged
  if at == content.size { return (changes, Ignored {}) }
  (changes, bytes.try_decode<Ignored>(content[at..]) else fail Fault.damaged)
}

spec fn has_checksum(file: [u8]) -> Bool {
  end = file.size - checksum_size
  end >= 0 and file.le64(end) == crc.crc64(0, file[..end])
}

pub proof fn reads_back(changes: ChangeFile, ignored: Ignored) {
  claim ChangeFile.decode(changes.encode(ignored)) == (changes, ignored)
}

// Why some change files can't be applied, with the position of the first that's at fault.
pub type Refused = made_from_others(Size) | unsound(Size)

// About how much memory the files that are replayed together may take.
const most_batch_bytes = 512 << 20

// What replaying a file takes, for each line of its text and each byte of its added machines.
const bytes_per_line = 32
const bytes_per_added_byte = 8

fn ChangeFile.replay_bytes(self) -> Int {
  line_count = @text.count(byte => byte == '\n')
  @text.size + bytes_per_line * line_count + bytes_per_added_byte * @added.size
}

// A change file's fingerprints.
pub data Link { before: Fingerprint, after: Fingerprint }

// An archive, and change files to apply to it in order. Each file is given once, since it may come
// from a pipe. Only the latest batch of them is kept. The rest have been replayed, and the night
// that they led to is held as an archive, so more nights need no more memory.
pub type Chain {
  earlier: read Listing,
  most_bytes: Int,
  pub readonly links: List<Link> = [],  // one for every file
  base: List<u8>? = none,               // the night before the batch, unless that's `earlier`
  batch: List<ChangeFile> = [],
  batch_bytes: Int = 0,
  broken: Size? = none,   // a file of an earlier batch that couldn't be replayed
  suspect: Size? = none,  // one that gave the wrong settings, which later ones may overwrite
}

pub fn Chain.of(earlier: Listing, most_bytes: Int = most_batch_bytes) -> Chain {
  Chain { earlier, most_bytes }
}

// No file is refused yet, since a later one that can't be read has to be reported first.
pub fn Chain.add(edit self, take file: ChangeFile) {
  claim if succeeds {
    @links == old @links + [Link { before: (old file).before, after: (old file).after }]
  }

  size = file.replay_bytes()
  if not @batch.is_empty() and @batch_bytes + size > @most_bytes { @end_batch() }
  @links.push(Link { before: file.before, after: file.after })
  @batch.push(file)
  @batch_bytes += size
}

fn Chain.end_batch(edit self) {
  {
    (fleet, suspect) =
      @replay(@links[0].before, night => (reading.read_night(night), @fault_in(night)))

    @batch = []
    @base = compress.pack(fleet).bytes
    @suspect = suspect
  } catch Refused(refused) {
    // `restore` finds a file that doesn't fit by itself.
    if refused is :unsound(at) { @broken = at }
    @batch = []
  }

  @batch_bytes = 0
}

// Returns the fleet that the archive becomes.
pub fn Chain.restore(self) -> Fleet {
  require not @links.is_empty()

  claim if succeeds { are_chained(Night.of(@earlier).fingerprint(), @links) }

  // The fleet is read from machines that have the settings which the last file was made for.
  claim if succeeds {
    any reading.read_night(night) returned fleet {
      identical(fleet, result) and night.fingerprint() == @links[@links.size - 1].after
    }
  }

  @replay(Night.of(@earlier).fingerprint(), night => {
    if @fault_in(night) is some(at) { fail Refused.unsound(at) }
    reading.read_night(night)
  })
}

// Passes on the night that all the files lead to, if they follow on from `start`.
fn Chain.replay<T: Owned, E>(self, start: Fingerprint, use: fn(Night) -> T fails E) -> T {
  check_chain(start, @links)
  if @broken is some(at) { fail Refused.unsound(at) }
  @with_base(base => with_result(base, @batch, @links.size - @batch.size, use))
}

// Returns the file that's to blame, unless this night has the settings that the last was made for.
fn Chain.fault_in(self, night: Night) -> Size? {
  if night.fingerprint() == @links[@links.size - 1].after { return none }
  @suspect else @links.size - @batch.size + @with_base(base => first_unsound(base, @batch))
}

fn Chain.with_base<T: Owned, E>(self, use: fn(Listing) -> T fails E) -> T {
  file = @base else return use(@earlier)
  archive = Archive.open(file) catch _ { panic("it has just been packed") }
  use(Listing.of(archive) catch _ { panic("it has just been packed") })
}

// Whether each file was made from the settings that come before it.
spec fn are_chained(start: Fingerprint, files: [Link]) -> Bool {
  every at, file in files {
    file.before == if at == 0 { start } else { files[at - 1].after }
  }
}

fn check_chain(start: Fingerprint, files: [Link]) {
  claim succeeds == are_chained(start, files)
  claim if fails Refused.made_from_others(at) {
    at < files.size and are_chained(start, files[..at]) and not are_chained(start, files[..at + 1])
  }

  var settings = start
  for at, file in files {
    if file.before != settings { fail Refused.made_from_others(at) }
    settings = file.after
  }
}

// A file that can't be replayed is refused by its position, counting from `first`.
fn with_result<T: Owned, E>(
  earlier: Listing,
  files: [ChangeFile],
  first: Size,
  use: fn(Night) -> T fails E,
) -> T {
  archives = List.filled_by(files.size, at => Archive.open(files[at].added) catch _ {
    fail Refused.unsound(first + at)
  })

  added = List.filled_by(files.size, at => Listing.of(archives[at]) catch _ {
    fail Refused.unsound(first + at)
  })

  var night = Night.of(earlier)
  for at, file in files {
    blocks = diff_text.parse(file.text) else fail Refused.unsound(first + at)
    if not night.advance(blocks, added[at]) { fail Refused.unsound(first + at) }
  }

  use(night)
}

// Whether the files lead to the settings that the last was made for.
fn are_sound(earlier: Listing, files: [ChangeFile]) -> Bool {
  wanted = files[files.size - 1].after
  with_result(earlier, files, 0, night => night.fingerprint() == wanted) catch _ { false }
}

// Takes files that aren't sound together. This is slow, but with the right checksums that only
// happens if one was forged.
fn first_unsound(earlier: Listing, files: [ChangeFile]) -> Size {
  var at = 0
  while are_sound(earlier, files[..at + 1]) { at += 1 }
  at
}
