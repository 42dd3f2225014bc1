// These tests run the real main on a simulated machine.
import server/scenarios { CommandResult, run_command, write_file }

fn with_loom(scene: fn()) {
  scenarios.run(main, autostart: false, files: [("scarf.draft", "[rose: 1 2 3+4] x10")], scene)
}

test "it counts the picks" with scenarios {
  with_loom(() => {
    expect run_command("scarf.draft") == CommandResult { stdout: "30 picks\n" }
  })
}

test "a draft that can't be read is refused" with scenarios {
  with_loom(() => {
    write_file("bad.draft", "1 2\n[3 4")
    expect run_command("bad.draft") == CommandResult {
      exit_code: 1,
      stderr: "loom: bad.draft, line 2, column 1: this [ has no ] after it\n",
    }

    expect run_command("lost.draft") == CommandResult {
      exit_code: 1,
      stderr: "loom: can't read the draft: \"lost.draft\": no such file or folder\n",
    }
  })
}
