// Runs the real main on a simulated machine. This file has what the tests in commands/ share, and
// the tests that span several commands.
import server/scenarios {
  CommandResult, check_concurrent, read_file, read_file_bytes, run_command, write_file,
}

// Its groups are the whole fleet, the web servers and the databases.
const sample = """
  [web-1]
  os=linux
  role=web
  motd=
  [web-2]
  os=linux
  role=web
  [db-1]
  os=linux
  role=db
  port=5432
  [db-2]
  os=linux
  role=db
  port=5432

  """

const monday = "[db-1]\nos=linux\nport=5432\nssl=1.0\n"
  + "[db-2]\nos=linux\nport=5432\nssl=1.0\n[old-1]\nos=bsd\n"
  + "[web-1]\nmotd=hello\nos=linux\nssl=1.0\ntz=UTC\n"
  + "[web-2]\nmotd=\nos=linux\nssl=0.9\ntz=UTC\n[web-9]\nos=linux\n"

const tuesday = "[web-9]\nos=linux\n[web-3]\nos=linux\nssl=1.1\n"
  + "[web-2]\nssl=1.1\nos=linux\n[web-1]\ntls=on\nmotd=\nos=linux\nssl=1.1\n"
  + "[spare]\n[db-2]\nmotd=\nos=linux\nport=5432\nssl=1.1\ntls=on\n"
  + "[db-1]\nos=linux\nport=5432\nssl=1.1\ntls=on\n"

const monday_to_tuesday = "removed 1\n[old-1]\nadded 2\n[spare]\n[web-3]\n"
  + "changed 3\n- ssl=1.0\n+ ssl=1.1\n+ tls=on\n[db-1]\n[db-2]\n[web-1]\n"
  + "changed 2\n- tz=UTC\n[web-1]\n[web-2]\nchanged 1\n+ motd=\n[db-2]\n"
  + "changed 1\n- motd=hello\n+ motd=\n[web-1]\n"
  + "changed 1\n- motd=\n- ssl=0.9\n+ ssl=1.1\n[web-2]\n"

const wednesday = "[db-1]\nboot_time=100\nssl=1.0\nuptime=9\n"
  + "[db-2]\nboot_time=200\nssl=1.0\nuptime=9\n[old-1]\nboot_time=50\n"
  + "[web-1]\nboot_time=300\nboot_time.source=rtc\nssl=1.0\n[web-2]\nmotd=\nssl=1.0\nuptime=9\n"

const thursday = "[db-1]\nboot_time=900\nssl=1.1\nuptime=1\n"
  + "[db-2]\nssl=1.0\nuptime=1\n[new-1]\nboot_time=950\n"
  + "[web-1]\nboot_time=300\nboot_time.source=ntp\nssl=1.1\n"
  + "[web-2]\nboot_time=\nmotd=boot_time\nssl=1.0\nuptime=1\n"

const friday = "[db-1]\nboot_time=990\nssl=1.1\nuptime=2\n"
  + "[db-2]\nboot_time=991\nssl=1.0\nuptime=2\n[new-1]\n"
  + "[web-1]\nboot_time=300\nboot_time.source=ntp\nssl=1.1\n"
  + "[web-2]\nboot_time=\nmotd=boot_time\nssl=1.0\n"

const saturday = "[a]\nadmin=alice\nmotd=hi\nuptime=1\n[b]\npath=C:\\x1b\nuptime=2\n[c]\nuptime=3\n"

const sunday = "[a]\nadmin=mallory\nmotd=\u{1b}[3A\u{1b}[G\u{1b}[J\nuptime=11\n"
  + "[b]\npath=café\u{8}\u{9b}2J\nuptime=\n[d]\nuptime=4\n"

const with_spare = "[db-1]\nport=5432\n\n[db-2]\nport=5432\n[spare]\n"

const unsorted = "[web-2]\nrole=web\nopts.x=\nos=linux\nopts=a=1\n"
  + "[web-1]\nos=linux\nrole=web\nopts=a=1\n\n[db-1]\nos=linux\nrole=db\nport=5432\n"
  + "[db-2]\nos=linux\nrole=db\nport=5432\n[db-3]\nos=linux\nrole=db\nport=5432\n"
  + "[-db]\nrole=db\nport=5432\n"

// Those snapshots, with the counts in `pack`'s summary of each: its machines, settings, groups,
// depth, overrides and bytes.
table Snapshot | text: Str  | counts: [Int; 6] {
  fleet        | sample     | [4, 11, 3, 2, 5, 212]
  spare        | with_spare | [3, 2, 1, 1, 1, 163]
  mixed        | unsorted   | [6, 18, 3, 2, 7, 233]
  mon          | monday     | [6, 16, 3, 2, 9, 254]
  tue          | tuesday    | [7, 18, 3, 3, 7, 233]
  wed          | wednesday  | [5, 13, 1, 1, 9, 252]
  thu          | thursday   | [5, 13, 2, 1, 10, 264]
  fri          | friday     | [5, 12, 1, 1, 11, 261]
  sat          | saturday   | [3, 6, 0, 0, 6, 193]
  sun          | sunday     | [3, 6, 0, 0, 6, 209]
}

fn summary_of(snapshot: Snapshot) -> CommandResult {
  [machines, settings, groups, depth, overrides, bytes] = snapshot.counts
  CommandResult {
    stdout: "machines   {machines}\nsettings   {settings}\ngroups     {groups}\n"
      + "depth      {depth}\noverrides  {overrides}\nbytes      {bytes}\n",
  }
}

// Runs a test's commands on a machine that has these snapshots and their archives, as in mon.txt
// and mon.tree.
fn with_archives(snapshots: [Snapshot], scene: fn()) {
  scenarios.run(main, autostart: false, () => {
    for snapshot in snapshots {
      write_file("./{snapshot.name}.txt", snapshot.text)
      expect run_command("pack {snapshot.name}.txt -o {snapshot.name}.tree") == summary_of(snapshot)
    }

    scene()
  })
}

fn succeed(commands: [Text]) {
  for command in commands { expect run_command(command).exit_code == 0 }
}

fn refused(exit_code: Int, message: Str) -> CommandResult {
  CommandResult { exit_code, stderr: "fleettree: {message}\n" }
}

const empty_archives: List<Text> = [
  "666c6565747265650100000023a95f5801000000000000003e00000000000000cc64120c34000000"
    + "000000003e0000000000000001040000000022867b43",
  "666c65657472656502000000c74b674801000000000000003c00000000000000e230469434000000"
    + "000000003c00000000000000000000008ab2288c",
]

// The archives in saved/ were written by earlier releases, so never make them again. Each has more
// than one block of each section, since the other tests' writers share the sizes of blocks with the
// reader.
const saved_format_1: [u8] = embed "saved/format-1.tree"
const saved_format_2: [u8] = embed "saved/format-2.tree"

// The first release that had change files wrote this, so never make it again.
const saved_changes: [u8] = embed "saved/tuesday.changes"

// The first release that could ignore settings wrote this, so never make it again.
const saved_ignoring: [u8] = embed "saved/friday.changes"

table Concurrent | arguments: Str {
  pack           | "pack small.txt -o fleet.tree"
  pack_again     | "pack fleet.txt -o fleet.tree"
  unpack         | "unpack fleet.tree"
  get            | "get fleet.tree web-1"
}

test "a fleet is packed, outlasts three refusals, and is read back" with scenarios {
  with_archives([:mixed], () => {
    archive = read_file_bytes("mixed.tree")
    expect run_command("pack mixed.txt -o ./mixed.txt")
      == refused(2, "the archive would replace the snapshot")
    expect run_command("pack - -o mixed.tree", input: "[a]\nx=1\n[b]\nx=1\n\nx=1\n[b]\n")
      == refused(1, "line 6: this machine already has a setting with this name")
    expect run_command("diff mixed.tree mixed.tree -o ./mixed.tree")
      == refused(2, "the output would replace mixed.tree")
    expect read_file("mixed.txt") == unsorted and read_file_bytes("mixed.tree") == archive

    outline = """
      group 1
        + os=linux
        group 2
          + port=5432
          + role=db
          [-db]
            - os
          [db-1]
          [db-2]
          [db-3]
        group 3
          + opts=a=1
          + role=web
          [web-1]
          [web-2]
            + opts.x=

      """
    expect run_command("tree mixed.tree") == CommandResult { stdout: outline }
    expect run_command("get mixed.tree web-2")
      == CommandResult { stdout: "opts=a=1\nopts.x=\nos=linux\nrole=web\n" }
    expect run_command("get mixed.tree -- -db") == CommandResult { stdout: "port=5432\nrole=db\n" }
    expect run_command("get mixed.tree web") == refused(3, "there's no machine named web")
  })
}

test "two commands at once act as if one ran after the other" with scenarios {
  (first, second) = (each(Concurrent.all), each(Concurrent.all))
  with_archives([:fleet], () => {
    write_file("small.txt", "[web-1]\nos=bsd\n")
    check_concurrent(first.arguments, second.arguments)
  })
}

test "archives and change files aren't taken for each other" with scenarios {
  with_archives([:mon, :tue], () => {
    expect run_command("diff mon.tree tue.tree -o c").exit_code == 0
    expect run_command("show mon.tree") == refused(1, "mon.tree: it isn't a change file")
    expect run_command("diff mon.tree c") == refused(1, "c: it isn't an archive")
    expect run_command("unpack c") == refused(1, "it isn't an archive")
  })
}

test "a saved change file still shows and applies" with scenarios {
  with_archives([:mon, :tue], () => {
    write_file("saved", saved_changes)
    expect run_command("show saved") == CommandResult { stdout: monday_to_tuesday }
    succeed(["apply mon.tree saved -o new"])
    expect read_file_bytes("new") == read_file_bytes("tue.tree")
  })
}

test "a saved change file still ignores its settings, and applies" with scenarios {
  with_archives([:wed, :thu, :fri], () => {
    write_file("saved", saved_ignoring)
    expect run_command("show saved") == CommandResult {
      stdout: "changed 2\n- uptime=1\n+ uptime=2\n[db-1]\n[db-2]\nchanged 1\n- uptime=1\n[web-2]\n",
    }

    succeed(["apply thu.tree saved -o new"])
    expect read_file_bytes("new") == read_file_bytes("fri.tree")
  })
}
