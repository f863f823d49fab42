// These tests run the real main on a simulated machine.
import server/scenarios { CommandResult, run_command }

const sample = "[web-2]\nrole=web\nmotd=\n\n[web-1]\nrole=web\n"

fn with_tool(scene: fn()) {
  scenarios.run(main, autostart: false, files: [("fleet.txt", sample)], scene)
}

test "a snapshot is printed in sorted order" with scenarios {
  with_tool(() => {
    sorted = CommandResult { stdout: "[web-1]\nrole=web\n[web-2]\nmotd=\nrole=web\n" }
    expect run_command("fleet.txt") == sorted
    expect run_command("-", input: sample) == sorted
  })
}

test "a mistake in a snapshot exits with 1, and a missing file with 2" with scenarios {
  with_tool(() => {
    expect run_command("-", input: "[a]\nx\n") == CommandResult {
      exit_code: 1,
      stderr: "fleettree: line 2: expected NAME=VALUE or [MACHINE]\n",
    }

    expect run_command("x")
      == CommandResult { exit_code: 2, stderr: "fleettree: \"x\": no such file or folder\n" }
  })
}
