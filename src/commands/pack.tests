import file_details
import random
import sim
import tasks
import server/scenarios {
  CommandResult, check_all_or_nothing, main_host, read_file, read_file_bytes, run_command,
  set_disk_fault, write_file,
}
import /src/samples { Row, machine_name, settings_text, snapshot_text }

fn cut_short(line_number: Int) -> CommandResult {
  refused(1, "line {line_number}: the snapshot is cut short: its last line has no line feed")
}

// Returns the name and the mode of each file in a folder.
fn modes_in(folder: Path) -> List<(Text, Int?)> {
  io.list_names(folder)
    .map(name => (copy name, file_details.metadata("{folder}/{name}", true)?.mode))
}

// What it makes

test "pack says what it made" with scenarios {
  snapshot = each(Snapshot.all)
  with_archives([], () => {
    result = run_command("pack - -o a", input: snapshot.text)
    expect result == summary_of(snapshot)
    expect result.stdout.ends_with(" {read_file_bytes("a")?.size else 0}\n")
  })
}

test "every machine gets back exactly its own settings" (first: Row, rest: List<Row>)
    with scenarios {
  rows = [first] + rest
  with_archives([:fleet], () => {
    expect run_command("pack - -o a", input: snapshot_text(rows)).exit_code == 0
    expect run_command("unpack a") == CommandResult { stdout: snapshot_text(rows) }
    for at, row in rows {
      expect run_command("get a {machine_name(at)}") == CommandResult { stdout: settings_text(row) }
    }
  })
}

test "the snapshot's order doesn't change the archive" (first: Row, rest: List<Row>, seed: u32)
    with scenarios {
  rows = [first] + rest
  var rng = random.new(seed), machines = List<Text>()
  for at, row in rows {
    var lines = settings_text(row).split('\n').map(line => "{line}\n")
    rng.shuffle(edit lines)
    machines.push("[{machine_name(at)}]\n{lines.join("")}")
  }

  rng.shuffle(edit machines)
  with_archives([:fleet], () => {
    expect run_command("pack - -o a", input: snapshot_text(rows)).exit_code == 0
    expect run_command("pack - -o b", input: machines.join("")).exit_code == 0
    expect read_file_bytes("a") == read_file_bytes("b")
  })
}

// What it refuses

test "a pack that's refused changes nothing" with scenarios {
  with_archives([:fleet], () => {
    before = read_file_bytes("fleet.tree")
    expect run_command("pack - -o fleet.tree", input: "[a]\nx\n")
      == refused(1, "line 2: expected NAME=VALUE or [MACHINE]")
    expect run_command("pack x -o fleet.tree") == refused(2, "\"x\": no such file or folder")
    expect run_command("pack fleet.txt -o ./fleet.txt")
      == refused(2, "the archive would replace the snapshot")
    expect read_file_bytes("fleet.tree") == before and read_file("fleet.txt") == sample
  })
}

test "a dead collector's snapshot doesn't replace the archive" with scenarios {
  with_archives([:fleet, :spare], () => {
    expect run_command("pack spare.txt -o fleet.tree") == summary_of(:spare)
    expect run_command("pack - -o fleet.tree", input: "[db-1]\nport=54") == cut_short(2)
    expect run_command("unpack fleet.tree")
      == CommandResult { stdout: "[db-1]\nport=5432\n[db-2]\nport=5432\n[spare]\n" }
  })
}

test "being cut short outranks a mistake on the last line, but not an earlier one" with scenarios {
  with_archives([:fleet], () => {
    for (text, expected) in [
      ("[a]\nmotd=hello\n\n[b]", cut_short(4)),
      ("[web-1]\nos=linux\nos=bsd", cut_short(3)),
      ("[a]\n[a]", cut_short(2)),
      ("[a]\nx", cut_short(2)),
      ("\n\n[a", cut_short(3)),
      ("x=1", cut_short(1)),
      ("[a]\nx=1\r", cut_short(2)),
      ("[a]\n[a]\nx=1", refused(1, "line 2: there's already a machine with this name")),
      ("[a]\nx\ny=1", refused(1, "line 2: expected NAME=VALUE or [MACHINE]")),
    ] {
      write_file("s.txt", text)
      expect run_command("pack s.txt -o s.tree") == expected
      expect run_command("pack - -o s.tree", input: text) == expected
      expect read_file_bytes("s.tree") is none
    }
  })
}

test "wherever a snapshot is cut, it's saved only if all its lines are whole" (
  first: Row,
  rows: List<Row>,
  cut: u16,
) with scenarios {
  whole = snapshot_text([first] + rows)
  arrived = whole[..Int(cut) % whole.size + 1]
  from = each("-", "arrived.txt")
  with_archives([:fleet], () => {
    write_file("arrived.txt", arrived)
    before = read_file_bytes("fleet.tree")
    result = run_command("pack {from} -o fleet.tree", input: arrived)
    if arrived.ends_with("\n") {
      expect result.exit_code == 0 and run_command("unpack fleet.tree").stdout == arrived
    } else {
      expect result == cut_short(arrived.count("\n") + 1)
      expect read_file_bytes("fleet.tree") == before
    }
  })
}

test "a snapshot with no machines doesn't create or replace an archive" with scenarios {
  (text, from) = (each("", "\n", "\n\n"), each("-", "s.txt"))
  with_archives([:fleet], () => {
    write_file("s.txt", text)
    before = read_file_bytes("fleet.tree")
    for archive in ["fleet.tree", "s.tree"] {
      expect run_command("pack {from} -o {archive}", input: text)
        == refused(1, "the snapshot has no machines")
    }

    expect read_file_bytes("fleet.tree") == before and read_file_bytes("s.tree") is none
  })
}

test "a snapshot that's rewritten as it's read isn't saved half old and half new" with scenarios {
  padding = "\n".repeat(100_000)
  operation = each(1..=12)
  with_archives([:fleet], () => {
    write_file("busy.txt", "[a]\nuser=old\n{padding}password=old\n")
    _ = tasks.sleep(1s)
    (result, _) = sim.pause_at_file_operation(
      operation,
      1m,
      () => run_command("pack busy.txt -o fleet.tree"),
      _ => write_file("busy.txt", "[a]\nuser=new\n{padding}password=new\n"),
    )

    if result.exit_code == 0 {
      expect run_command("get fleet.tree a").stdout is "password=old\nuser=old\n"
        | "password=new\nuser=new\n"
    }
  })
}

// How it saves

test "nobody else can read a new archive, even as it's written" with scenarios {
  from = each("-", "fleet.txt")
  with_archives([:fleet], () => {
    main_host().edit_disk(disk => { disk.default_umask = 0 })
    io.make_folders("out")
    var has_seen_unfinished = false
    for operation in 1..200 {
      (result, paused) = sim.pause_at_file_operation(
        operation,
        1m,
        () => run_command("pack {from} -o out/new.tree", input: sample),
        _ => modes_in("out"),
      )

      expect result.exit_code == 0
      modes = paused else {
        expect has_seen_unfinished and modes_in("out") == [("new.tree", some(0o600))]
        return
      }

      for (name, mode) in modes {
        expect mode == 0o600
        if name != "new.tree" { has_seen_unfinished = true }
      }

      io.remove("out/new.tree")
    }

    panic("there are more file operations to try")
  })
}

test "whatever fails, the archive is the old one or the new one" with scenarios {
  with_archives([:fleet], () => {
    check_all_or_nothing("pack - -o fleet.tree", input: "[a]\nx=1\n", reads: ["unpack fleet.tree"])
  })
}

test "a pack that fails leaves the new archive only if the last sync failed" with scenarios {
  // A save syncs the new file, renames it, and then syncs the folder.
  good_syncs = each(0, 1)
  with_archives([:fleet], () => {
    before = run_command("unpack fleet.tree").stdout
    set_disk_fault(:error_after(good_syncs))
    result = run_command("pack - -o fleet.tree", input: "[a]\nx=1\n")
    set_disk_fault(:ok)
    expect result.exit_code == 2 and result.stdout == ""
    after = run_command("unpack fleet.tree").stdout
    expect after == before or (good_syncs == 1 and after == "[a]\nx=1\n")
  })
}
