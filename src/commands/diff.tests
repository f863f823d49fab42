import server/scenarios {
  CommandResult, check_all_or_nothing, read_file, read_file_bytes, run_command, write_file,
}
import /src/plain
import /src/samples { Row, Turn, two_nights }

// Checks what diff prints, and that show prints the same from the change file, which is left in c.
fn expect_diff(arguments: Str, text: Str) {
  expect run_command("diff {arguments}") == CommandResult { stdout: text }
  expect run_command("diff -o c {arguments}") == CommandResult {}
  expect run_command("show c") == CommandResult { stdout: text }
}

fn weekend_diff(motd: Str, path: Str) -> CommandResult {
  CommandResult {
    stdout: "removed 1\n[c]\nadded 1\n[d]\nchanged 1\n- admin=alice\n+ admin=mallory\n"
      + "- motd=hi\n+ motd={motd}\n- uptime=1\n+ uptime=11\n[a]\n"
      + "changed 1\n- path=C:\\x1b\n+ path={path}\n- uptime=2\n+ uptime=\n[b]\n",
  }
}

// What they print

test "diff prints what changed, in either direction" with scenarios {
  backward = "removed 2\n[spare]\n[web-3]\nadded 1\n[old-1]\n"
    + "changed 3\n- ssl=1.1\n+ ssl=1.0\n- tls=on\n[db-1]\n[db-2]\n[web-1]\n"
    + "changed 2\n+ tz=UTC\n[web-1]\n[web-2]\nchanged 1\n- motd=\n[db-2]\n"
    + "changed 1\n- motd=\n+ motd=hello\n[web-1]\n"
    + "changed 1\n+ motd=\n- ssl=1.1\n+ ssl=0.9\n[web-2]\n"
  with_archives([:mon, :tue], () => {
    expect run_command("diff mon.tree tue.tree") == CommandResult { stdout: monday_to_tuesday }
    expect run_command("diff tue.tree mon.tree") == CommandResult { stdout: backward }
    expect run_command("diff mon.tree mon.tree") == CommandResult {}
  })
}

test "show prints what diff would have, without either archive" with scenarios {
  with_archives([:mon, :tue], () => {
    expect run_command("diff mon.tree tue.tree -o tue.changes") == CommandResult {}
    expect run_command("diff tue.tree tue.tree -o quiet.changes") == CommandResult {}
    io.remove("mon.tree")
    io.remove("tue.tree")
    expect run_command("show tue.changes") == CommandResult { stdout: monday_to_tuesday }
    expect run_command("show quiet.changes") == CommandResult {}
  })
}

test "a machine can't wipe its changes from a terminal, and a pipe gets its bytes" with scenarios {
  command = each("diff sat.tree sun.tree", "show on.changes")
  with_archives([:sat, :sun], () => {
    expect run_command("diff sat.tree sun.tree -o on.changes") == CommandResult {}
    expect run_command(command) == weekend_diff("\u{1b}[3A\u{1b}[G\u{1b}[J", "café\u{8}\u{9b}2J")
    expect run_command(command, has_terminal: true)
      == weekend_diff(`\x1b[3A\x1b[G\x1b[J`, `café\x08\xc2\x9b2J`)
  })
}

// Ignoring settings

test "diff and show leave out the settings that are ignored" with scenarios {
  machines = "removed 1\n[old-1]\nadded 1\n[new-1]\n"
  uptime = "changed 3\n- uptime=9\n+ uptime=1\n[db-1]\n[db-2]\n[web-2]\n"
  drift = "changed 2\n- ssl=1.0\n+ ssl=1.1\n[db-1]\n[web-1]\n"
    + "changed 1\n- boot_time.source=rtc\n+ boot_time.source=ntp\n[web-1]\n"
    + "changed 1\n- motd=\n+ motd=boot_time\n[web-2]\n"
  with_archives([:wed, :thu, :fri], () => {
    expect_diff("wed.tree thu.tree --ignore boot_time", machines + uptime + drift)
    expect_diff(
      "--ignore uptime wed.tree thu.tree --ignore boot_time --ignore uptime",
      machines + drift,
    )
    expect_diff("thu.tree fri.tree --ignore boot_time --ignore uptime", "")
    expect_diff(
      "thu.tree fri.tree --ignore uptime --ignore boot --ignore 'boot*' --ignore db-1",
      "changed 1\n- boot_time=900\n+ boot_time=990\n[db-1]\n"
        + "changed 1\n+ boot_time=991\n[db-2]\nchanged 1\n- boot_time=950\n[new-1]\n",
    )
  })
}

test "a name to ignore may start with a dash, or be one that no snapshot has" with scenarios {
  with_archives([:fleet], () => {
    expect run_command("pack - -o a", input: "[m]\n").exit_code == 0
    expect run_command("pack - -o b", input: "[m]\n x=\n-o=\nX=\nx=\nx,X=\n").exit_code == 0
    expect_diff(
      "a b --ignore -o --ignore ' x' --ignore=x,X --ignore '[m]' --ignore 'x\nX'",
      "changed 1\n+ X=\n+ x=\n[m]\n",
    )
  })
}

test "only diff has --ignore, and its help says so" with scenarios {
  with_archives([:wed, :thu, :fri], () => {
    expect run_command("diff --help").stdout.contains("--ignore NAME")
    succeed(["diff wed.tree thu.tree -o c"])
    expect run_command("show c --ignore ssl").exit_code == 2
    expect run_command("apply wed.tree c -o new --ignore ssl").exit_code == 2
  })
}

test "whatever is ignored, diff and show leave out just that, and apply loses nothing" (
  machines: List<(Row, Turn)>,
  is_ignored: [Bool; 4],
) with scenarios {
  (earlier, later) = two_nights(machines)
  names = samples.chosen_names(is_ignored)
  expected = plain.diff(plain.read_without(earlier, names), plain.read_without(later, names))
  with_archives([:fleet], () => {
    expect run_command("pack - -o a", input: "{earlier}[spare]\n").exit_code == 0
    expect run_command("pack - -o b", input: "{later}[spare]\n").exit_code == 0
    expect_diff("a b" + names.map(name => " --ignore {name}").join(""), expected.utf8_lossy())
    succeed(["apply a c -o again"])
    expect read_file_bytes("again") == read_file_bytes("b")
  })
}

test "show leaves out what a change file ignores, and refuses a forged text" with scenarios {
  (changes, _) = ChangeFile.decode(saved_changes)
  ignored = Ignored { names: Set.of(["motd", "ssl", "tz"].map(name => copy name.bytes)) }
  with_archives([:fleet], () => {
    write_file("c", changes.encode(ignored))
    expect run_command("show c").stdout
      == "removed 1\n[old-1]\nadded 2\n[spare]\n[web-3]\n"
        + "changed 3\n+ tls=on\n[db-1]\n[db-2]\n[web-1]\n"

    write_file("c", ChangeFile { ..changes, text: "+ ssl=1.1\n".bytes }.encode(ignored))
    expect run_command("show c") == refused(1, "c: the change file is damaged or cut short")
  })
}

// What they refuse

test "diff names an archive that's damaged, of the wrong kind or missing" with scenarios {
  with_archives([:mon, :tue], () => {
    var bytes = read_file_bytes("tue.tree") else []
    write_file("short", bytes[..bytes.size - 1])
    bytes[bytes.size - 9] ^= 1
    write_file("flipped", bytes)
    for (file, expected) in [
      ("./mon.txt", refused(1, "./mon.txt: it isn't an archive")),
      ("short", refused(1, "short: the archive has been cut short or added to")),
      ("flipped", refused(1, "flipped: the archive is damaged")),
      ("x", refused(2, "\"x\": no such file or folder")),
    ] {
      expect run_command("diff {file} mon.tree") == expected
      expect run_command("diff mon.tree {file}") == expected
      expect run_command("diff mon.tree {file} -o changes") == expected
    }

    expect read_file_bytes("changes") is none
  })
}

test "diff doesn't save over either archive" with scenarios {
  archive = each("mon.tree", "tue.tree")
  with_archives([:mon, :tue], () => {
    before = read_file_bytes(archive)
    expect run_command("diff mon.tree tue.tree -o ./{archive}")
      == refused(2, "the output would replace {archive}")
    expect read_file_bytes(archive) == before
  })
}

test "a name that's empty or has = is a wrong command line" with scenarios {
  wrong = each("--ignore ssl=1.0", "--ignore ''", "--ignore=", "--ignore x --ignore =")
  with_archives([:wed, :thu, :fri], () => {
    write_file("kept", "as it was")
    for out in ["", "-o new", "-o kept"] {
      expect run_command("diff wed.tree thu.tree {wrong} {out}")
        == refused(2, "--ignore: a name can't be empty or contain = (see --help)")
    }

    expect read_file("new") is none and read_file("kept") == "as it was"
  })
}

// How diff saves

test "whatever fails, the change file is the old one or the new one" with scenarios {
  with_archives([:mon, :tue], () => {
    expect run_command("diff tue.tree mon.tree -o c").exit_code == 0
    check_all_or_nothing("diff mon.tree tue.tree -o c", reads: ["show c"])
  })
}

test "if nothing is ignored, a change file has the bytes that it always had" with scenarios {
  with_archives([:mon, :tue], () => {
    succeed(["diff mon.tree tue.tree -o c"])
    expect read_file_bytes("c") == saved_changes
  })
}
