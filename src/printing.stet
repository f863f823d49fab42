// Prints text on standard output. It takes whole lines, so that no character is cut in two.
import io
import ./escaping

// Where standard output leads. Finding that out takes a system call, so the answer is kept.
type Destination { is_terminal: Bool }

fn Destination.find() -> Destination { Destination { is_terminal: Terminal.is_terminal(:output) } }

// A terminal gets the text escaped, and a pipe or a file gets the exact bytes.
inline fn Destination.send(self, text: [u8], write: fn([u8]) fails io.Error) {
  if @is_terminal { write(escaping.escaped(text)) } else { write(text) }
}

pub fn print(text: [u8]) {
  Destination.find().send(text, shown => io.write_stdout(shown))
}

// Prints the many small pieces that `fill` passes to its argument.
pub fn print_buffered(fill: fn(fn([u8]) fails io.Error) fails io.Error) {
  destination = Destination.find()
  io.with_stdout(add => fill(text => destination.send(text, add)))
}

// Whether just this text has been printed, which is escaped only on a terminal.
pub spec fn has_printed(text: [u8]) -> Bool {
  (Terminal.is_terminal(:output) returned false and io.printed() == text)
    or (Terminal.is_terminal(:output) returned true
      and any escaping.escaped(given) returned shown { given == text and io.printed() == shown })
}
