// The commands that print what one archive holds: `get`, `unpack` and `tree`.
part of main

fn get(path: Path, machine: Str) {
  // It prints just the settings that an archive of today's format gives a machine of this name.
  claim every contents: List<u8> {
    if succeeds
        and io.holds(path.display(), contents)
        and format.version(contents) != old_archive.version {
      any at in 0..format.layout(contents).machines {
        format.machine_name(contents, at) == system.raw_name_bytes(machine)
          and has_printed(meaning.settings_text(contents, at))
      }
    }
  }

  file = blockfile.Reader.open(path)
  name = system.raw_name_bytes(machine)
  found = if file.header.version == old_archive.version {
    old_archive.look_up(name, file)
  } else {
    lookup.look_up(name, file)
  }

  print(found else fail Refusal.unknown_machine(machine))
}

fn unpack(path: Path) {
  bytes = read_archive(path)
  archive = Archive.open(bytes)
  printer = unpacking.Printer.of(archive)
  _ = cores.fold(
    List.filled_by(printer.batch_count(), number => number),
    :in_order,
    0,
    number => printer.batch_text(number),
    (edit _, take text) => print(text),
  )
}

fn print_tree(path: Path) {
  bytes = read_archive(path)
  archive = Archive.open(bytes)
  leaves = archive.leaves()
  print_buffered(add => outline.write(archive, leaves, add))
}
