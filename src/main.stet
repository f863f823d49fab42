// The command line, each failure's exit code, and the claims that cover every command.
import cli
import cores
import io
import system
import tasks
import ./archive { Archive }
import ./blockfile
import ./chain { Chain, Refused }
import ./change_file { ChangeFile }
import ./comparing
import ./compress
import ./escaping
import ./fleet { Fleet }
import ./format
import ./ignoring { Ignored }
import ./inputs { BadFile, Input, WouldReplace, read_archive, refuse_to_replace }
import ./lookup
import ./meaning
import ./old_archive
import ./outline
import ./printing { has_printed, print, print_buffered }
import ./reading
import ./replay
import ./snapshot
import ./unpacking

part commands/pack, commands/restore, commands/diff, commands/apply

// Files are only ever changed by one atomic save. That's of a change file, or of an archive that
// restores what was read from a snapshot or from change files.
claim before io.save(_, bytes, _) {
  (any reading.read_snapshot(_) returned fleet { meaning.restores(bytes, fleet) })
    or (any Chain.restore(_) returned fleet { meaning.restores(bytes, fleet) })
    or any ChangeFile.encode(_, _) returned file { bytes == file }
}

// A fleet with no machines is never saved.
claim before io.save(_, _, _) {
  every reading.read_snapshot(_) returned fleet { not fleet.machines.is_empty() }
}

claim before io.save(_, _, _) {
  every Chain.restore(_) returned fleet { not fleet.machines.is_empty() }
}

// Nothing that's printed to a terminal can move its cursor back, or erase anything.
claim before io.write_stdout(text) {
  escaping.is_harmless(text) or Terminal.is_terminal(:output) returned false
}

claim before Stdout.write(text) {
  escaping.is_harmless(text) or Terminal.is_terminal(:output) returned false
}

claim never uses Stdout except [io.write_stdout, Stdout.write, Stdout.flush, cli.read, cli.report]

claim never uses files except [
  io.save,
  io.is_same_file,
  io.reader,
  io.stdin,
  io.open_stdin,
  io.Reader.fill,
  io.Reader.read_all,
  io.open,
  io.File.fail_if_changed,
  io.File.reader,
  io.File.size,
  io.File.read_all,
  io.File.read_at,
  io.File.read_exact,
]

// Stores the settings of many machines as a tree of shared defaults.
type Command =
  // compress a snapshot, or standard input for -
  | pack(snapshot: cli.FileOrDash, PackOptions)
  // print one machine's settings
  | get(archive: cli.File, machine: Text)
  // print every machine's settings
  | unpack(archive: cli.File)
  // print the groups and their overrides
  | tree(archive: cli.File)
  // print how two archives' settings differ
  | diff(earlier: cli.File, later: cli.File, DiffOptions)
  // print a change file as diff would have
  | show(changes: cli.File)
  // apply change files to an archive, in order
  | apply(archive: cli.File, changes: Files, PackOptions)

type Files = List<cli.File> where it.size > 0

data PackOptions {
  out: cli.File,  // where to save the archive
}

data DiffOptions {
  out: cli.File?,  // save a change file, and print nothing
  ignore: Names,   // don't show this setting's changes
}

// A setting's name may start with a dash.
type Names = List<cli.AnyText>
  where it.all(name => not name.text().is_empty() and not name.text().has('=')),
    "a name can't be empty or contain ="

fn DiffOptions.ignored(self) -> Ignored {
  Ignored { names: Set.of(@ignore.map(name => system.raw_name_bytes(name.text()))) }
}

Command is cli.Cli
PackOptions is cli.Cli { out as "-o --out ARCHIVE" }
DiffOptions is cli.Cli { out as "-o --out CHANGES", ignore as "--ignore NAME" }

type Refusal = misfit(Text) | no_machines | unknown_machine(Text)

fn run() {
  // A get is so quick that reading its command line in full would be a good part of it.
  if Env.args() is [command, file, machine]
      and command == "get"
      and is_operand(file)
      and is_operand(machine) {
    get("{file}", machine)
    return
  }

  match cli.read<Command>("fleettree") {
    :pack(from, options) => pack(from.path(), options.out.path())
    :get(file, machine) => get(file.path(), machine)
    :unpack(file) => unpack(file.path())
    :tree(file) => print_tree(file.path())
    :diff(from, to, options) => match options.out {
      none => print_diff(Input.of(from), Input.of(to), options.ignored())
      some(out) => save_diff(Input.of(from), Input.of(to), options.ignored(), out.path())
    }
    :show(file) => show(Input.of(file))
    :apply(file, changes, options) =>
      apply(Input.of(file), changes.map(Input.of), options.out.path())
  }
}

fn is_operand(argument: Str) -> Bool { not argument.is_empty() and not argument.starts_with("-") }

fn report(exit_code: u8, message: Str) -> u8 {
  io.report(exit_code, "fleettree: {system.unquoted_line(message)}")
}

fn main() -> u8 {
  // Settings hold passwords and keys. A file that's replaced still keeps its own permissions.
  system.private_file_modes()

  run() catch e {
    return match e {
      cli.Error(error) => cli.report(error)
      snapshot.Invalid(invalid) =>
        report(1, "line {invalid.line_number}: {invalid.problem.message}")
      blockfile.Damage(damage) => report(1, damage.message)
      BadFile(file) => report(1, "{file.name}: {file.problem}")
      WouldReplace(clash) => report(2, "{clash.output} would replace {clash.input}")
      Refusal(:misfit(name)) => report(1, "{name} was made from different settings")
      Refusal(:no_machines) => report(1, "the snapshot has no machines")
      Refusal(:unknown_machine(name)) => report(3, "there's no machine named {name}")
      io.Error(error) => report(2, "{error}")
    }
  }

  0
}
