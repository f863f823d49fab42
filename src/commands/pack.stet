// The command `pack`, whose saving `apply` ends with too.
part of main

fn pack(from: Path?, to: Path) {
  claim before io.save(_, bytes, _) {
    any reading.read_snapshot(_) returned fleet { meaning.restores(bytes, fleet) }
  }

  // It quits with 0 just when the archive is saved. Buffered output that's lost would change that.
  claim if fails { io.save never returned _ } else { io.save(to) returned _ }
  claim before tasks.Exit.quit(code) { code == 0 and io.save(to) returned _ }
  claim never uses Stdout except [io.write_stdout]

  input = Input { path: from else "/dev/stdin", name: "the snapshot" }
  refuse_to_replace([input], to, called: "the archive")
  pack_and_quit(reading.read_snapshot(from), to)
}

fn pack_and_quit(fleet: Fleet, to: Path) {
  if fleet.machines.is_empty() { fail Refusal.no_machines }

  packed = compress.pack(fleet)

  // If the archive goes to standard output, anything more there would spoil it.
  summary = if io.is_same_file(to, "/dev/stdout") { none } else { some(summarize(fleet, packed)) }
  io.save(to, packed.bytes)
  if summary is some(text) {
    print(text) catch error {
      io.print_error("fleettree: the archive was saved, but its summary was lost: {error}")
    }
  }

  // Freeing every machine would take a few percent of the time.
  tasks.quit(0)
}

fn summarize(fleet: Fleet, packed: compress.Packed) -> Text {
  """
    machines   {fleet.machines.size}
    settings   {fleet.line_count()}
    groups     {packed.group_count}
    depth      {packed.depth}
    overrides  {packed.override_count}
    bytes      {packed.bytes.size}

    """
}
