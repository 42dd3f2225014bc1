// Stepping through a draft, and resuming there.
import server/scenarios
import ./helpers { Draft, scarf, with_loom }

const sample: Str = embed "../../scarf.draft"

test "the first run in README.md" with scenarios {
  with_loom(() => {
    draft = Draft { text: sample, picks: 184 }
    loom = draft.start_at(1)
    loom.expect_lines("", ["Press 1+3", "hem: round 1 of 6, pick 1 of 2"])
    loom.press(" ", "Pick 2 of 184")
    expect loom.has_line("Press 2+4")
    loom.quit("  \x7fq")
    expect draft.resume_at(3).has_line("Press 1+3")
  })
}

test "weave, unweave, quit and resume" with scenarios {
  with_loom(() => {
    loom = scarf.start_at(1)
    loom.press("     ", "Pick 6 of 30")
    loom.press("", "3+4  red")
    loom.press("\x7f", "rose: round 2 of 10, pick 2 of 3")
    loom.quit(each("q", "\x03", "q  "))
    expect not scarf.resume_at(5).is_warning()
  })
}

test "the end of the draft can be unwoven" with scenarios {
  with_loom(() => {
    loom = scarf.start_at(30)
    loom.press("  ", "Finished")
    loom.quit()
    scarf.start_showing("Finished").press("\x1b[D", "Pick 30 of 30")
  })
}

test "a tabby pick can be the answer, takes one step, and is resumed after a kill" with scenarios {
  with_loom(() => {
    overshot = Draft { text: "[3 4 5] x2 tabby(1 2)", picks: 12 }
    loom = overshot.start_showing("Nothing is saved")
    for (keys, pick, treadles) in [("7\r", 7, "2  tabby"), (" ", 8, "3"), ("\x7f", 7, "2  tabby")] {
      loom.press(keys, overshot.heading(pick))
      expect loom.has_line("Press {treadles}")
      expect loom.screen().contains("repeat: round 2 of 2, pick 1 of 3")
    }

    loom.kill()
    resumed = overshot.resume_at(7)
    expect resumed.has_line("Press 2  tabby") and resumed.is_warning()
  })
}
