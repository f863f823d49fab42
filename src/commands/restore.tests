import codec
import server/scenarios { CommandResult, read_file_bytes, run_command, write_file }
import /src/samples { machine_name }

// The settings of a machine in the saved archives. The first machine has some extra ones.
fn saved_settings(at: Int, extra_count: Int) -> Text {
  var text = ""
  if at % 9 == 0 { text.add("host=host-{at}.example\n") }
  if at == 0 {
    for extra in 0..extra_count { text.add("k{extra.zero_pad(4)}=\n") }
  }

  if at % 40 < 20 { text.add("motd=\n") }
  if at % 50 != 7 { text.add("os=linux\n") }
  text + "zone={at / 8}\n"
}

fn expect_saved_fleet(saved: [u8], machine_count: Int, extra_count: Int) {
  machines =
    List.filled_by(machine_count, at => "[{machine_name(at)}]\n{saved_settings(at, extra_count)}")
  with_archives([:fleet], () => {
    write_file("saved", saved)
    expect run_command("unpack saved") == CommandResult { stdout: machines.join("") }
    for at in [0, 7, 81, machine_count - 1] {
      expect run_command("get saved {machine_name(at)}")
        == CommandResult { stdout: saved_settings(at, extra_count) }
    }
  })
}

// What they print

test "an empty setting is printed, and an absent one isn't" with scenarios {
  with_archives([:fleet], () => {
    expect run_command("get fleet.tree web-1").stdout == "motd=\nos=linux\nrole=web\n"
    expect run_command("get fleet.tree web-2").stdout == "os=linux\nrole=web\n"
  })
}

test "tree shows where each setting is set or removed" with scenarios {
  with_archives([:fleet], () => {
    snapshot = "{sample}[db-3]\nos=linux\nrole=db\nport=5432\n[db-4]\nrole=db\nport=5432\n"
    expect run_command("pack - -o a", input: snapshot).exit_code == 0
    expect run_command("tree a").stdout == """
      group 1
        + os=linux
        group 2
          + port=5432
          + role=db
          [db-1]
          [db-2]
          [db-3]
          [db-4]
            - os
        group 3
          + role=web
          [web-1]
            + motd=
          [web-2]

      """
  })
}

test "get takes options and unusual operands like any other command" with scenarios {
  with_archives([:fleet], () => {
    expect run_command("pack - -o a", input: "[-b]\nx=1\n").exit_code == 0
    expect run_command("get a -- -b") == CommandResult { stdout: "x=1\n" }
    expect run_command("get a -b").exit_code == 2
    expect run_command("get a --help").stdout.contains("usage")
  })
}

// What they refuse

test "a machine that isn't there exits with 3" with scenarios {
  name = each("a", "db-", "db-11", "web-3")
  with_archives([:fleet], () => {
    expect run_command("get fleet.tree {name}") == refused(3, "there's no machine named {name}")
  })
}

test "a damaged archive prints no settings" with scenarios {
  with_archives([:fleet], () => {
    var bytes = read_file_bytes("fleet.tree") else []
    write_file("short", bytes[..bytes.size - 1])
    bytes[bytes.size - 9] ^= 1
    write_file("flipped", bytes)
    for (file, message) in [
      ("fleet.txt", "it isn't an archive"),
      ("short", "the archive has been cut short or added to"),
      ("flipped", "the archive is damaged"),
    ] {
      expect run_command("unpack {file}") == refused(1, message)
      expect run_command("tree {file}") == refused(1, message)
      expect run_command("get {file} web-1") == refused(1, message)
    }
  })
}

// Earlier releases' archives

test "an archive from the first release still opens" with scenarios {
  saved = "666c65657472656501000000282f27a019000000000000009900000000000000a922621834000000"
    + "000000009900000000000000010404050304006d6f746401026f730104706f727400726f6c650102"
    + "0001000101000201000302010001056c696e7578010435343332010264620103776562010464622d"
    + "310c3201057765622d31103201012c0102f50301015d00020400270003207272e5"
  with_archives([:fleet], () => {
    write_file("old.tree", codec.from_hex(saved) else [])
    for (command, rest) in [("unpack", ""), ("tree", ""), ("get", " web-1"), ("get", " db-2")] {
      result = run_command("{command} old.tree{rest}")
      expect result.exit_code == 0 and result == run_command("{command} fleet.tree{rest}")
    }
  })
}

test "an archive with no machines, which earlier releases could save, still opens" with scenarios {
  saved = each(empty_archives)
  with_archives([:fleet], () => {
    write_file("empty.tree", codec.from_hex(saved) else [])
    expect run_command("unpack empty.tree") == CommandResult {}
    expect run_command("tree empty.tree") == CommandResult {}
    expect run_command("get empty.tree a") == refused(3, "there's no machine named a")
  })
}

test "a saved archive of format 1, with many blocks, still opens" with scenarios {
  expect_saved_fleet(saved_format_1, 150, 100)
}

test "a saved archive of format 2, with many blocks, still opens" with scenarios {
  set_time_limit(120s)
  expect_saved_fleet(saved_format_2, 2100, 4100)
}
