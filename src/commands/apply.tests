import codec
import server/scenarios {
  CommandResult, check_all_or_nothing, check_concurrent, read_file_bytes, run_command, write_file,
}
import /src/samples { Row, Turn, two_nights }

fn misfit(name: Str) -> CommandResult { refused(1, "{name} was made from different settings") }

// What it restores

test "apply restores a night, and won't apply it twice" with scenarios {
  with_archives([:mon, :tue], () => {
    succeed(["diff mon.tree tue.tree -o tue.changes"])
    expect run_command("apply mon.tree tue.changes -o again.tree") == summary_of(:tue)
    expect run_command("apply mon.tree tue.changes tue.changes -o again.tree")
      == misfit("tue.changes")
    expect read_file_bytes("again.tree") == read_file_bytes("tue.tree")
    expect run_command("unpack again.tree").stdout
      == "[db-1]\nos=linux\nport=5432\nssl=1.1\ntls=on\n"
        + "[db-2]\nmotd=\nos=linux\nport=5432\nssl=1.1\ntls=on\n[spare]\n"
        + "[web-1]\nmotd=\nos=linux\nssl=1.1\ntls=on\n[web-2]\nos=linux\nssl=1.1\n"
        + "[web-3]\nos=linux\nssl=1.1\n[web-9]\nos=linux\n"
  })
}

test "apply saves and prints just what pack does, after each of any nights" (
  first: List<(Row, Turn)>,
  second: List<(Row, Turn)>,
) with scenarios {
  ((a, b), (c, d)) = (two_nights(first), two_nights(second))
  with_archives([:fleet], () => {
    var chain = ""
    for at, night in [a, b, c, d] {
      packed = run_command("pack - -o {at}.tree", input: "{night}[spare]\n")
      if at == 0 { continue }
      succeed(["diff {at - 1}.tree {at}.tree -o {at}.changes"])
      chain.add(" {at}.changes")
      expect run_command("apply 0.tree{chain} -o again") == packed and packed.exit_code == 0
      expect read_file_bytes("again") == read_file_bytes("{at}.tree")
    }
  })
}

test "apply restores the ignored settings too, and they still have to fit" with scenarios {
  with_archives([:wed, :thu, :fri], () => {
    succeed([
      "diff wed.tree thu.tree --ignore boot_time -o thu",
      "diff thu.tree fri.tree --ignore boot_time --ignore uptime -o fri",
      "apply wed.tree thu -o thu.again",
      "apply wed.tree thu fri -o fri.again",
    ])

    expect read_file_bytes("thu.again") == read_file_bytes("thu.tree")
    expect read_file_bytes("fri.again") == read_file_bytes("fri.tree")
    expect run_command("apply wed.tree thu fri fri -o new") == misfit("fri")
  })
}

test "a change file fits the same settings in another release's archive" with scenarios {
  with_archives([:mon, :tue], () => {
    write_file("first", saved_format_1)
    expect run_command("pack - -o today", input: run_command("unpack first").stdout).exit_code == 0
    expect run_command("diff first today") == CommandResult {}
    succeed(["diff first tue.tree -o c1", "diff today tue.tree -o c2"])
    for files in ["today c1", "first c2"] {
      expect run_command("apply {files} -o new") == summary_of(:tue)
    }
  })
}

// What it refuses

test "the first change file that doesn't fit is named, even if its own machines do" with scenarios {
  with_archives([:fleet], () => {
    for at, night in ["[a]\n[b]\n[c]\n", "[a]\nx=\n[b]\n[c]\n", "[a]\nx=\n[b]\nx=\n[c]\n"] {
      expect run_command("pack - -o t{at}", input: night).exit_code == 0
    }

    succeed(["diff t0 t1 -o c1", "diff t1 t2 -o c2", "diff t1 t1 -o quiet"])
    before = read_file_bytes("fleet.tree")
    for (files, name) in [
      ("t0 c2", "c2"),
      ("t0 ./c2 c1", "./c2"),
      ("t0 ././c2", "././c2"),
      ("t0 quiet", "quiet"),
      ("t0 c1 c2 quiet c1", "quiet"),
      ("t2 c2", "c2"),
    ] {
      expect run_command("apply {files} -o fleet.tree") == misfit(name)
      expect run_command("apply {files} -o new") == misfit(name)
    }

    expect read_file_bytes("fleet.tree") == before and read_file_bytes("new") is none
    succeed(["apply t0 c1 quiet quiet c2 -o new"])
    expect read_file_bytes("new") == read_file_bytes("t2")
  })
}

test "a change file that's cut short or damaged at any byte is named" with scenarios {
  with_archives([:mon, :tue], () => {
    succeed(["diff mon.tree mon.tree -o quiet", "diff mon.tree tue.tree -o good"])
    good = read_file_bytes("good") else []
    for at in 0..good.size {
      problem = if at < 8 {
        "it isn't a change file"
      } else {
        "the change file is damaged or cut short"
      }

      for bad in [copy good[..at], concat([good[..at], [~good[at]], good[at + 1..]])] {
        write_file("bad", bad)
        expect run_command("show bad") == refused(1, "bad: {problem}")
        expect run_command("apply mon.tree quiet bad -o new") == refused(1, "bad: {problem}")
      }
    }

    expect read_file_bytes("new") is none
  })
}

test "a forged change file is named, even with the right checksum" with scenarios {
  (changes, _) = ChangeFile.decode(saved_changes)
  text = each("?\n", "")  // It can't be replayed, or it gives the wrong settings.
  with_archives([:mon], () => {
    succeed(["diff mon.tree mon.tree -o quiet"])
    write_file("forged", ChangeFile { ..changes, text: text.bytes }.encode())
    expect run_command("apply mon.tree quiet forged -o new")
      == refused(1, "forged: the change file is damaged or cut short")
    expect read_file_bytes("new") is none
  })
}

test "apply takes an archive and then change files, and saves over none of them" with scenarios {
  with_archives([:mon, :tue], () => {
    succeed(["diff mon.tree mon.tree -o quiet", "diff mon.tree tue.tree -o c"])
    for (arguments, expected) in [
      ("c c -o new", refused(1, "c: it isn't an archive")),
      ("mon.tree tue.tree -o new", refused(1, "tue.tree: it isn't a change file")),
      ("mon.tree c x -o new", refused(2, "\"x\": no such file or folder")),
      ("mon.tree c -o ./mon.tree", refused(2, "the output would replace mon.tree")),
      ("mon.tree quiet c -o c", refused(2, "the output would replace c")),
    ] {
      expect run_command("apply {arguments}") == expected
    }

    expect run_command("apply mon.tree -o new").exit_code == 2
    expect run_command("apply mon.tree c").exit_code == 2
    expect read_file_bytes("new") is none
    succeed(["apply mon.tree quiet c -o new"])
  })
}

test "apply refuses to end with no machines, but may start or pass there" with scenarios {
  saved = each(empty_archives)
  with_archives([:mon, :tue], () => {
    write_file("empty", codec.from_hex(saved) else [])
    succeed(["diff mon.tree empty -o gone", "diff empty tue.tree -o back"])
    expect run_command("apply mon.tree gone -o new") == refused(1, "the snapshot has no machines")
    expect read_file_bytes("new") is none
    for files in ["empty back", "mon.tree gone back"] {
      expect run_command("apply {files} -o new") == summary_of(:tue)
    }
  })
}

test "apply goes back and forth, and reports a wrong file ahead of an earlier misfit"
    with scenarios {
  with_archives([:sat, :sun], () => {
    expect run_command("diff sat.tree sun.tree -o on.changes") == CommandResult {}
    expect run_command("diff sun.tree sat.tree --ignore uptime -o back.changes") == CommandResult {}
    expect run_command("apply sat.tree on.changes back.changes on.changes back.changes -o again")
      == summary_of(:sat)
    expect run_command("apply sat.tree on.changes on.changes sun.txt -o again")
      == refused(1, "sun.txt: it isn't a change file")
    expect run_command("diff sat.tree sun.txt") == refused(1, "sun.txt: it isn't an archive")
    expect read_file_bytes("again") == read_file_bytes("sat.tree")
  })
}

// How it saves

test "whatever fails, apply leaves the old archive or the new one" with scenarios {
  with_archives([:mon, :tue], () => {
    succeed(["diff mon.tree tue.tree -o c", "pack mon.txt -o new"])
    check_all_or_nothing("apply mon.tree c -o new", reads: ["unpack new"])
  })
}

test "a change file may be replaced as it's applied" with scenarios {
  with_archives([:mon, :tue], () => {
    succeed(["diff mon.tree tue.tree -o c"])
    check_concurrent("apply mon.tree c -o new", "diff mon.tree mon.tree -o c")
  })
}
