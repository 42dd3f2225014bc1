// What the weaver is told after damage or a run that was cut short, and what clears a warning.
import server/scenarios { power_loss, set_disk_fault, wait }
import ./helpers { Draft, bookmark_bytes, damage, runner, scarf, with_loom }

test "a damaged slot costs one pick, and the weaver is told until they press Enter" with scenarios {
  with_loom(() => {
    scarf.start_at(12).press(" ", "Pick 13 of 30")
    power_loss()
    damage(:newest)

    loom = scarf.start_showing("Check the cloth. A save was damaged")
    expect loom.is_showing(12)
    loom.press(" ", "Pick 13 of 30")
    expect loom.is_warning()
    wait(1s)
    loom.quit("\rq")
    expect not scarf.resume_at(13).is_warning()
  })
}

test "with both slots damaged, it asks" with scenarios {
  with_loom(() => {
    scarf.start_at(12).quit()
    damage(:newest)
    damage(:older)
    scarf.start_showing("Both slots of the bookmark are damaged").press("7\r", "Pick 7 of 30")
  })
}

test "the warning after a kill in a jump allows for the whole gap" with scenarios {
  with_loom(() => {
    long = Draft { text: "[1 2 3 4] x100", picks: 400 }
    loom = long.start_at(3)
    set_disk_fault(:slow(600ms))
    for key in "g300\r".chars { loom.tap("{key}") }
    loom.kill()

    set_disk_fault(:ok)
    words = long.resume_at(300).screen().words().list().join(" ")
    expect words.contains(
      "Check the cloth. An earlier run was cut short, so the bookmark may be a pick or two off, "
        + "or more after a jump or a slow save."
    )
  })
}

test "a warning that isn't cleared before a quit comes back" with scenarios {
  with_loom(() => {
    _ = scarf.start_at(12)
    power_loss()
    scarf.start_showing("Check the cloth").quit(" q")
    expect scarf.resume_at(13).is_warning()
  })
}

test "a quit under a warning leaves a sound bookmark as it is" with scenarios {
  with_loom(() => {
    loom = runner.start_warned_at(3)
    loom.press("   ", "Pick 6 of 18")
    saved = bookmark_bytes()
    loom.quit()
    expect bookmark_bytes() == saved
    expect runner.resume_at(6).is_warning()
  })
}

test "the Enter that started the program doesn't clear a warning" with scenarios {
  with_loom(() => {
    _ = scarf.start_at(12)
    power_loss()
    loom = scarf.launch()
    loom.type_keys("\r")
    wait(1s)
    loom.press(" ", "Pick 13 of 30")
    expect loom.is_warning()
  })
}

test "an Enter that bounces doesn't clear a warning, and a later one does" with scenarios {
  with_loom(() => {
    loom = runner.start_warned_at(3)
    wait(100ms)
    loom.type_keys("\r")
    wait(2s)
    expect loom.is_warning()
    loom.quit()

    again = runner.resume_at(3)
    expect again.is_warning()
    wait(1500ms)
    again.quit("\rq")
    expect not runner.resume_at(3).is_warning()
  })
}

test "Enter clears a warning just if it's pressed after the first second" with scenarios {
  with_loom(() => {
    // A step on a slow disk keeps the Enter waiting, which mustn't change what it means.
    loom = runner.start_warned_at(3, flush: each(1ms, 2500ms))
    steps = each(0, 1)
    loom.type_keys(" ".repeat(steps))
    delay = each(10ms, 500ms, 950ms, 1050ms, 1500ms, 3s)
    wait(delay)
    loom.type_keys("\r ")
    wait(10s)
    expect loom.is_warning() == (delay < 1s)
    expect loom.is_showing(4 + steps)
  })
}

test "steps, a jump and a quit work in a warning's first second" with scenarios {
  with_loom(() => {
    loom = runner.start_warned_at(3)
    for (keys, pick) in [(" ", 4), ("\x7f", 3), ("g9\r", 9)] {
      loom.type_keys(keys)
      wait(100ms)
      expect loom.is_showing(pick) and loom.is_warning()
    }

    loom.type_keys("q")
    expect loom.process.wait_for_exit(100ms) == 0
  })
}
