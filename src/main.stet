// The command line, and all of the program's reading and writing.
import cli
import cores
import io
import streams
import system
import ./fleet { Fleet }
import ./snapshot

// Prints a snapshot in sorted order.
data Options { snapshot: cli.FileOrDash }

Options is cli.Cli { snapshot as "SNAPSHOT" }

type Input { reader: io.Reader, lines: streams.LineReader }

// Returns a few megabytes of whole lines, or none at the end of the input.
fn Input.next(edit self) -> List<u8>? {
  if @lines.next(() => @reader.next()) { @lines.take_line_with_ending() } else { none }
}

// Reads standard input if there's no path.
fn read_snapshot(path: Path?) -> Fleet {
  lines = streams.LineReader.new_batching(system.no_limit, batch_bytes: 4 << 20)
  (parser, _) = cores.fold_stream(
    Input { reader: io.reader_or_stdin(path), lines },
    Input.next,
    :in_order,
    snapshot.Parser.new(),
    text => snapshot.Piece.of(text),
    (edit parser, take piece) => parser.add(piece),
  )

  parser.finish()
}

fn run(options: Options) {
  fleet = read_snapshot(options.snapshot.path())
  var out = List<u8>()
  for machine in fleet.machines {
    snapshot.write_machine(machine.name, machine.entries, fleet.dictionary, edit out)
  }

  io.write_stdout(out)
}

fn report(exit_code: u8, message: Str) -> u8 {
  io.report(exit_code, "fleettree: {system.unquoted_line(message)}")
}

fn main() -> u8 {
  options = cli.read<Options>("fleettree") catch e { return cli.report(e) }
  run(options) catch e {
    return match e {
      snapshot.Invalid(invalid) =>
        report(1, "line {invalid.line_number}: {invalid.problem.message}")
      streams.LineTooLong(_) => panic("lines have no limit")
      io.Error(error) => report(2, "{error}")
    }
  }

  0
}
