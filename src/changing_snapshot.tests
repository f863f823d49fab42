// Reads a snapshot file, on a simulated machine, while another program changes it.
import io
import sim
import system
import tasks
import server/scenarios { CommandResult, main_host, run_command, write_file }
import ./reading
import ./samples { written }

// A program that prints what it read of a snapshot, in parts of the size that it's given.
fn print_snapshot() -> u8 {
  part_size = Env.args().first()?.to_int() else return 4
  if not (1 <= part_size <= 1000) { return 4 }
  fleet = reading.read_snapshot("snapshot", part_size) catch e {
    return if e is io.Error(_) { 2 } else { 1 }
  }

  io.write_stdout(written(fleet)) catch _ { return 3 }
  0
}

// What another program makes of a snapshot that had `unedited` in it.
table Edit    | text: Str {
  same_size   | "[a]\nx=new\n[b]\nx=new\n"
  lines_moved | "[a]\nx=newer\n[b]\nx=n\n"
  finished    | "[a]\nx=old\n[b]\nx=old\ny=\n[c]\n"
  longer      | "[a]\nx=newest\n[b]\nx=newest\n"
  shorter     | "[a]\nx=\n[b]\nx=\n"
}

const unedited = "[a]\nx=old\n[b]\nx=old\n"

// Changes that keep a file's size, and move the headers that its parts of 8 bytes start at.
table QuietEdit     | before: Str                  | after: Str                         | usual_exit_code: Int {
  part_ends_in_line | "[a]\nx=1\n[b]\n"            | "[a]\nx=12[b]\n"                   | 0
  part_is_missed    | "[a]\nx=1\n[b]\nx=1\n[c]\ny" | "[a]\nx=1\n\n\n\n\n\n\n\n\n[c]\ny" | 1
}

fn write_without_time(text: Str) {
  main_host().edit_disk(disk => { disk.files["snapshot"] = copy text.bytes })
}

test "whenever a file changes, what's read is what it has at the end, or is refused"
    with scenarios {
  (change, part_size) = (each(Edit.all), each("12", "1000"))
  scenarios.run(print_snapshot, autostart: false, () => {
    for operation in 1..100 {
      write_file("snapshot", unedited)
      _ = tasks.sleep(1s)
      (result, edited) = sim.pause_at_file_operation(
        operation,
        1m,
        () => run_command(part_size),
        _ => write_file("snapshot", change.text),
      )

      if edited is none {
        expect result == CommandResult { stdout: unedited }
        return
      }

      expect result == CommandResult { exit_code: 2 }
        or result == CommandResult { stdout: change.text }
    }

    panic("there are more file operations to try")
  })
}

test "a change that only its parts show isn't taken for a file that's cut short" with scenarios {
  change = each(QuietEdit.all)

  // One core reads the parts in order, so the change can come between any two of them.
  scenarios.run(print_snapshot, autostart: false, settings: ["STET_CORES=1"], () => {
    var exit_codes = Set<Int>()
    for operation in 1..30 {
      write_without_time(change.before)
      (result, _) = sim.pause_at_file_operation(
        operation,
        1m,
        () => run_command("8"),
        _ => write_without_time(change.after),
      )

      exit_codes.add(result.exit_code)
    }

    expect exit_codes == Set.of([change.usual_exit_code, 2])
  })
}
