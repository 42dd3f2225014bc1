// Going to a pick with g.
import server/scenarios
import ./helpers { runner, with_loom }

test "g goes to the pick that's typed, and the weaver weaves on from there" with scenarios {
  with_loom(() => {
    loom = runner.start_at(3)
    question = "Which pick will you weave next, from 1 to 18?"
    loom.expect_lines("g", ["You're at pick 3.", question, "> _"])
    loom.expect_lines("11", ["That pick is 2  tabby"])
    loom.press("\r", "Pick 11 of 18")
    loom.expect_lines("", ["Press 2  tabby", "rose: round 2 of 2, pick 1 of 3"])
    loom.press(" ", "Pick 12 of 18")
    loom.expect_lines("", ["Press 3"])
  })
}

test "a jump can go ahead or behind, and the next run resumes there" with scenarios {
  with_loom(() => {
    loom = runner.start_at(3)
    loom.go_to(16)
    loom.go_to(2)
    loom.press("\x7f", "Pick 1 of 18")
    loom.expect_lines("", ["Press 1"])
    loom.go_to(10)
    loom.quit()

    resumed = runner.resume_at(10)
    resumed.expect_lines("", ["Press 5"])
    expect not resumed.is_warning()
  })
}

test "the question stays until it's answered with a pick of the draft" with scenarios {
  with_loom(() => {
    loom = runner.start_at(3)
    loom.expect_lines("g\r", ["You're at pick 3.", "> _"])
    loom.expect_lines("19\r", ["You're at pick 3.", "> 19_", "The draft has no such pick."])
    loom.expect_lines("\x7f\x7f\x7f \x1b[C\x1b[A\x1b[6~g", ["You're at pick 3.", "> _"])
    loom.press("6\r", "Pick 6 of 18")
    loom.expect_lines("", ["Press 3"])
  })
}

test "a pick's number may be typed with zeros before it" with scenarios {
  with_loom(() => {
    loom = runner.start_at(3)
    loom.expect_lines("g007", ["> 007_", "That pick is 2  tabby"])
    loom.press("\r", "Pick 7 of 18")
  })
}

test "g works at the end of the draft" with scenarios {
  with_loom(() => {
    loom = runner.start_at(3)
    loom.go_to(18)
    loom.press(" ", "Finished")
    loom.expect_lines("g", ["You're at the end of the draft."])
    loom.press("\x1b", "Finished")
    loom.go_to(1)
    loom.expect_lines("", ["hem: round 1 of 2, pick 1 of 2"])
  })
}

test "a jump gives the same screen as stepping there" with scenarios {
  with_loom(() => {
    loom = runner.start_at(3)
    loom.go_to(1)
    var stepped = List<Text>()
    for pick in 1..=18 {
      stepped.push(loom.screen())
      loom.press(" ", runner.heading(pick + 1))
    }

    // This order visits every pick, from ahead and from behind.
    for turn in 0..18 {
      woven = turn * 7 % 18
      loom.go_to(woven + 1)
      expect loom.screen() == stepped[woven]
    }
  })
}

test "Esc leaves the question at the same pick, and forgets what was typed" with scenarios {
  with_loom(() => {
    loom = runner.start_at(3)
    loom.expect_lines("g14", ["> 14_"])
    loom.press("\x1b", "Pick 3 of 18")
    loom.expect_lines("g", ["You're at pick 3.", "> _"])
    loom.press("3\r", "Pick 3 of 18")
  })
}

test "a quit from the question is at the pick that the weaver was on" with scenarios {
  with_loom(() => {
    runner.start_at(3).quit("g12" + each("q", "\x03"))
    expect not runner.resume_at(3).is_warning()
  })
}

test "g and Esc leave the first question as it is" with scenarios {
  with_loom(() => {
    loom = runner.start_showing("Nothing is saved")
    loom.expect_lines("g\x1b", [
      "Nothing is saved in this bookmark yet.",
      "Enter: start there   q: quit",
    ])
  })
}
