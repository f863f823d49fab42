// The commands `diff` and `show`.
part of main

fn print_diff(from: Input, to: Input, ignored: Ignored) {
  comparison =
    from.with_listing(earlier => to.with_listing(later => comparing.compare(earlier, later)))
  print(ignored.hide_in(comparison.text) else panic("a diff's own text can be parsed"))
}

fn save_diff(from: Input, to: Input, ignored: Ignored, out: Path) {
  claim before io.save(_, bytes, _) {
    any replay.changes_between(_, _) returned changes { bytes == changes.encode(ignored) }
  }

  claim if fails { io.save never returned _ } else { io.save(out) returned _ }

  refuse_to_replace([from, to], out)
  changes =
    from.with_listing(earlier => to.with_listing(later => replay.changes_between(earlier, later)))
  io.save(out, changes.encode(ignored))
}

fn show(file: Input) {
  (changes, ignored) = file.read_changes()
  print(ignored.hide_in(changes.text) else fail file.bad_changes(:damaged))
}
