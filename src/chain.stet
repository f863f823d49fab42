// Applies any number of change files to an archive, a batch at a time, or says which is at fault.
import ./archive { Archive }
import ./change_file { ChangeFile }
import ./compress
import ./fleet { Fleet }
import ./listing { Listing }
import ./night { Fingerprint, Night }
import ./reading
import ./replay

// About how much memory the files that are replayed together may take.
const most_batch_bytes = 512 << 20

// Why some change files can't be applied, with the position of the one that's at fault.
pub type Refused = made_from_others(Size) | unsound(Size)

// What replaying has found wrong, with the file's position in the whole chain. A file that has the
// right checksum can only be to blame if it was forged.
type Blame =
  | wrong_settings(Size)  // It's forgotten if later files overwrite those settings.
  | unplayable(Size)      // There's no night to go on from.

// A change file's fingerprints.
pub data Link { before: Fingerprint, after: Fingerprint }

// An archive, and change files to apply to it in order. Each file is given once, since it may come
// from a pipe. Only the latest batch of them is kept. The rest have been replayed, and the night
// that they led to is held as an archive, so more nights need no more memory.
pub type Chain {
  earlier: read Listing,
  most_bytes: Int,
  pub readonly links: List<Link> = [],  // one for every file
  has_gap: Bool = false,                // whether a link doesn't follow on from the one before it
  base: List<u8>? = none,               // the night before the batch, unless that's `earlier`
  blame: Blame? = none,                 // from the files before the batch
  batch: List<ChangeFile> = [],
  batch_bytes: Int = 0,
}

pub fn Chain.of(earlier: Listing, most_bytes: Int = most_batch_bytes) -> Chain {
  Chain { earlier, most_bytes }
}

// No file is refused yet, since a later one that can't be read has to be reported first.
pub fn Chain.add(edit self, take file: ChangeFile) {
  claim if succeeds {
    @links == old @links + [Link { before: (old file).before, after: (old file).after }]
  }

  size = replay.bytes_needed(file)
  if not @batch.is_empty() and @batch_bytes + size > @most_bytes {
    // `restore` refuses a gap whatever the files hold, so replaying them would be wasted.
    if not @has_gap { @advance_base() }
    @batch = []
    @batch_bytes = 0
  }

  if @links.last() is some(last) and last.after != file.before { @has_gap = true }
  @links.push(Link { before: file.before, after: file.after })
  @batch.push(file)
  @batch_bytes += size
}

// Makes the night that the batch leads to the base, and keeps any blame for `restore`.
fn Chain.advance_base(edit self) {
  (fleet, found) = @replay_batch(
    (night, blame) => (reading.read_night(night), blame)
  ) catch Blame(blame) {
    @blame = blame
    return
  }

  @batch = []  // Packing needs its memory.
  @base = compress.pack(fleet).bytes
  @blame = found
}

// Returns the fleet that the archive becomes. The first file that doesn't fit is refused ahead of
// any that replaying blames.
pub fn Chain.restore(self) -> Fleet {
  require not @links.is_empty()

  claim if succeeds { are_chained(Night.of(@earlier).fingerprint(), @links) }

  // The fleet is read from machines that have the settings which the last file was made for.
  claim if succeeds {
    any reading.read_night(night) returned fleet {
      identical(fleet, result) and night.fingerprint() == @links[@links.size - 1].after
    }
  }

  check_chain(Night.of(@earlier).fingerprint(), @links)
  @replay_batch((night, blame) => {
    if blame is some(found) { fail found }
    reading.read_night(night)
  }) catch Blame(:wrong_settings(at) | :unplayable(at)) {
    fail Refused.unsound(at)
  }
}

// Passes on the night that the batch leads to, with the blame if its settings are wrong. Fails with
// the blame if there's no such night. Only this decides which file is blamed.
fn Chain.replay_batch<T: Owned, E>(self, use: fn(Night, Blame?) -> T fails E | Blame) -> T {
  if @blame is some(:unplayable(at)) { fail Blame.unplayable(at) }

  first = @links.size - @batch.size
  @with_base(base => replay.with_night(base, @batch, night => {
    if night.fingerprint() == @links[@links.size - 1].after { return use(night, none) }
    if @blame is some(earlier) { return use(night, earlier) }

    // The settings were right before this batch. The search is slow, but only a forgery needs it.
    var at = 0
    while replay.are_sound(base, @batch[..at + 1]) { at += 1 }
    use(night, :wrong_settings(first + at))
  })) catch replay.Unplayable { at } {
    fail Blame.unplayable(first + at)
  }
}

fn Chain.with_base<T: Owned, E>(self, use: fn(Listing) -> T fails E) -> T {
  file = @base else return use(@earlier)
  archive = Archive.open(file) catch _ { panic("it has just been packed") }
  use(Listing.of(archive) catch _ { panic("it has just been packed") })
}

// Whether each file was made from the settings that come before it.
spec fn are_chained(start: Fingerprint, links: [Link]) -> Bool {
  every at, link in links {
    link.before == if at == 0 { start } else { links[at - 1].after }
  }
}

fn check_chain(start: Fingerprint, links: [Link]) {
  claim succeeds == are_chained(start, links)
  claim if fails Refused.made_from_others(at) {
    at < links.size and are_chained(start, links[..at]) and not are_chained(start, links[..at + 1])
  }

  var settings = start
  for at, link in links {
    if link.before != settings { fail Refused.made_from_others(at) }
    settings = link.after
  }
}
