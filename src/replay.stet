// Replays change files onto an archive, and makes change files that are known to replay.
import ./archive { Archive }
import ./change_file { ChangeFile }
import ./comparing
import ./compress
import ./diff_text
import ./listing { Listing }
import ./night { Night }
import ./reading

// The later archive may be thrown away, so the changes are tried out before anyone relies on them.
pub fn changes_between(earlier: Listing, later: Listing) -> ChangeFile {
  claim result.before == Night.of(earlier).fingerprint()
    and result.after == Night.of(later).fingerprint()
  claim any are_sound(_, files) returned is_sound { is_sound and files == [result] }

  var files: List<ChangeFile> = [unchecked_changes(earlier, later)]
  if not are_sound(earlier, files) { panic("the changes would restore the wrong settings") }
  files.remove(0)
}

fn unchecked_changes(earlier: Listing, later: Listing) -> ChangeFile {
  comparing.Comparison { text, added } = comparing.compare(earlier, later)
  fleet = reading.read_night(Night.of_some(later, added)) catch _ {
    panic("these machines were in one snapshot before")
  }

  ChangeFile {
    before: Night.of(earlier).fingerprint(),
    after: Night.of(later).fingerprint(),
    text,
    added: compress.pack(fleet).bytes,
  }
}

// What replaying a file takes, for each line of its text and each byte of its added machines.
const bytes_per_line = 32
const bytes_per_added_byte = 8

// About how much memory it takes to replay a file.
pub fn bytes_needed(file: ChangeFile) -> Int {
  line_count = file.text.count(byte => byte == '\n')
  file.text.size + bytes_per_line * line_count + bytes_per_added_byte * file.added.size
}

// The position of a file whose text or added machines can't be read, or that changes a machine
// which isn't there.
pub data Unplayable { at: Size }

// Passes on the night that the files lead to. It doesn't look at their fingerprints.
pub fn with_night<T: Owned, E>(
  earlier: Listing,
  files: [ChangeFile],
  use: fn(Night) -> T fails E,
) -> T {
  archives = List.filled_by(files.size, at => Archive.open(files[at].added) catch _ {
    fail Unplayable { at }
  })

  added =
    List.filled_by(files.size, at => Listing.of(archives[at]) catch _ { fail Unplayable { at } })

  var night = Night.of(earlier)
  for at, file in files {
    blocks = diff_text.parse(file.text) else fail Unplayable { at }
    if not night.advance(blocks, added[at]) { fail Unplayable { at } }
  }

  use(night)
}

// Whether the files lead to the settings that the last was made for.
pub fn are_sound(earlier: Listing, files: [ChangeFile]) -> Bool {
  wanted = files[files.size - 1].after
  with_night(earlier, files, night => night.fingerprint() == wanted) catch _ { false }
}
