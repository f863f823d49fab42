// Opens the archives and change files that a command is given, and keeps it from saving over them.
import cli
import io
import ./archive { Archive }
import ./blockfile { Damage }
import ./change_file { ChangeFile, Fault }
import ./ignoring { Ignored }
import ./listing { Listing }
import ./old_archive

// A file that a command reads, and what a message calls it.
pub data Input { path: Path, name: Text }

// It's called what was typed, which a Path doesn't keep.
pub fn Input.of(file: cli.File) -> Input { Input { path: file.path(), name: file.text() } }

// A file that's damaged or of the wrong kind.
pub data BadFile { name: Text, problem: Text }

// What messages call an output, and the input that it would be saved over.
pub data WouldReplace { output: Text, input: Text }

pub fn refuse_to_replace(inputs: [Input], out: Path, called: Str = "the output") {
  for input in inputs {
    if io.is_same_file(input.path, out) { fail WouldReplace { output: called, input: input.name } }
  }
}

// Returns an archive's bytes, in today's format.
pub fn read_archive(path: Path) -> List<u8> {
  bytes = read_if_marked(path, blockfile.magic) else fail Damage.not_archive
  is_old = blockfile.Header.parse(bytes, bytes.size).version == old_archive.version
  if is_old { old_archive.upgrade(bytes) } else { bytes }
}

pub fn Input.with_listing<T: Owned, E>(self, use: fn(Listing) -> T fails E) -> T {
  {
    bytes = read_archive(@path)
    archive = Archive.open(bytes)
    use(Listing.of(archive))
  } catch Damage(damage) {
    fail BadFile { name: @name, problem: damage.message }
  }
}

pub fn Input.read_changes(self) -> (ChangeFile, Ignored) {
  bytes = read_if_marked(@path, change_file.magic) else fail @bad_changes(:wrong_kind)
  ChangeFile.decode(bytes) catch fault { fail @bad_changes(fault) }
}

pub fn Input.bad_changes(self, fault: Fault) -> BadFile {
  BadFile { name: @name, problem: fault.message }
}

// Returns a whole file or pipe, if it starts with `magic`. Any other may be huge or never end, so
// the rest of it isn't read.
fn read_if_marked(path: Path, magic: [u8]) -> List<u8>? {
  file = io.open(path)
  var reader = file.reader()
  _ = reader.fill(magic.size)
  if not reader.buffered().starts_with(magic) { return none }

  // Only `File.read_all` starts again if a file changes as it's read.
  if reader.size() is none { reader.read_all() } else { file.read_all() }
}
