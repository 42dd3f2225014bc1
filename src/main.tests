// These tests run the real main on a simulated machine, and read its terminal.
import extra/tui
import server/scenarios {
  CommandResult, HostProcess, becomes_true, read_file, read_file_bytes, run_command, start_command,
  write_file,
}

const arguments = "scarf.draft scarf.bookmark"
const scarf = "[rose: 1 2 3+4 \"red\"] x10"

fn with_loom(scene: fn()) {
  scenarios.run(main, autostart: false, files: [("scarf.draft", scarf)], scene)
}

fn screen(loom: HostProcess) -> Text {
  var pane = tui.Pane.new(80, 24, 0)
  _ = pane.push(loom.terminal_output().bytes)
  pane.frame(0).text()
}

// Types the keys, and waits for the screen to show the text.
fn press(loom: HostProcess, keys: Str, expected: Str) {
  loom.type_text(keys)
  _ = becomes_true(1s, () => screen(loom).contains(expected))
  expect screen(loom).contains(expected)
}

fn start_showing(expected: Str) -> HostProcess {
  loom = start_command(arguments, has_terminal: true)
  press(loom, "", expected)
  loom
}

fn start_at(pick: Int) -> HostProcess {
  loom = start_showing("Nothing is saved")
  press(loom, "{pick}\r", "Pick {pick} of 30")
  loom
}

fn quit(loom: HostProcess, keys: Str = "q") {
  loom.type_text(keys)
  expect loom.wait_for_exit(1s) == 0
}

fn expect_refusal(words: Str, message: Str) {
  outcome = run_command(words, has_terminal: true)
  expect outcome.exit_code == 1 and (outcome.stdout + outcome.stderr).trim() == "loom: {message}"
}

test "weave, unweave, quit and resume" with scenarios {
  with_loom(() => {
    loom = start_at(1)
    press(loom, "     ", "Pick 6 of 30")
    press(loom, "", "3+4  red")
    press(loom, "\x7f", "rose: round 2 of 10, pick 2 of 3")
    quit(loom, each("q", "\x03", "q  "))
    expect not screen(start_showing("Pick 5 of 30")).contains("Check the cloth")
  })
}

test "the end of the draft can be unwoven" with scenarios {
  with_loom(() => {
    loom = start_at(30)
    press(loom, "  ", "Finished")
    quit(loom)
    press(start_showing("Finished"), "\x1b[D", "Pick 30 of 30")
  })
}

test "a changed draft is asked about, and stray keys don't answer" with scenarios {
  with_loom(() => {
    quit(start_at(12))
    saved = read_file_bytes("scarf.bookmark")
    write_file("scarf.draft", "5 {scarf}")

    loom = start_showing("The draft has changed. In the old one, pick 12 came next.")
    press(loom, " \r 32\r", "no such pick")
    quit(loom)
    expect read_file_bytes("scarf.bookmark") == saved

    again = start_showing("The draft has changed")
    press(again, "14\x7f3", "That pick is 3+4  red")
    press(again, "\r", "Pick 13 of 31")
  })
}

test "it refuses what it can't use, and writes nothing" with scenarios {
  with_loom(() => {
    write_file("bad.draft", "1 2\n[3 4")
    write_file("odd.bookmark", scarf)
    expect_refusal(
      "bad.draft scarf.bookmark",
      "bad.draft, line 2, column 1: this [ has no ] after it",
    )
    expect_refusal("lost scarf.bookmark", "can't read the draft: \"lost\": no such file or folder")
    expect_refusal("scarf.draft bad.draft", "the bookmark's name has to end in .bookmark")
    expect_refusal("odd.bookmark ./odd.bookmark", "the bookmark and the draft are the same file")
    expect run_command(arguments)
      == CommandResult { exit_code: 1, stderr: "loom: this needs a terminal\n" }
    expect read_file("scarf.bookmark") is none
  })
}
