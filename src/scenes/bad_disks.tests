// Saves on a disk that fails, that's slow, or that loses its power.
import server/scenarios { becomes_true, main_host, power_loss, set_disk_fault, wait }
import ./helpers { Loom, damage, edited_scarf, scarf, with_loom }

// Waits for the screen to show the pick. Returns false if the run ends or stalls first.
fn reaches(loom: Loom, pick: Int) -> Bool {
  _ = becomes_true(30s, () => loom.is_showing(pick) or loom.process.exit_code() is not none)
  loom.is_showing(pick)
}

fn terminate(loom: Loom) {
  loom.process.signal(:term)
  expect loom.process.wait_for_exit(10s) == 128 + 15
}

test "a step that can't be saved isn't shown, and ends the run" with scenarios {
  with_loom(() => {
    loom = scarf.start_at(12)
    set_disk_fault(:error)
    loom.expect_stop_at("  ", "pick 12")
    expect loom.screen().contains("can't save the bookmark")

    set_disk_fault(:ok)
    expect scarf.resume_at(12).is_warning()
  })
}

test "a jump that can't be saved isn't shown, and names where the next run resumes" with scenarios {
  with_loom(() => {
    loom = scarf.start_at(3)
    (good_flushes, saved, named) =
      each((0, 3, "pick 3"), (1, 25, "pick 25, and the last one shown was pick 3"))

    main_host().edit_disk((edit disk) => { disk.syncs_before_failure = good_flushes })
    loom.expect_stop_at("g25\r  ", named)

    main_host().edit_disk((edit disk) => { disk.syncs_before_failure = none })
    if each(false, true) { power_loss() }
    expect scarf.resume_at(saved).is_warning()
  })
}

test "a save that fails at the end of the draft names the end" with scenarios {
  with_loom(() => {
    loom = scarf.start_at(30)
    loom.press(" ", "Finished")
    set_disk_fault(:error)
    loom.expect_stop_at("\x7f", "the end of the draft")
  })
}

test "a save that fails names the place that was on the screen, wherever that is" with scenarios {
  with_loom(() => {
    loom = scarf.start_at(each(1..=30))
    loom.type_keys(" ")
    wait(1s)
    (heading, _) = loom.screen().trim().cut_text(" of 30")
    place = if heading.starts_with("Finished") {
      "the end of the draft"
    } else {
      heading.lower_ascii()
    }

    set_disk_fault(:error)
    loom.expect_stop_at("\x7f", place)
  })
}

test "a step isn't shown until a slow disk has it, and a signal lets it finish" with scenarios {
  with_loom(() => {
    loom = scarf.start_at(12)
    set_disk_fault(:slow(1s))
    loom.type_keys(" ")
    wait(500ms)
    expect loom.is_showing(12)
    terminate(loom)

    set_disk_fault(:ok)
    power_loss()
    expect scarf.resume_at(13).screen().contains("An earlier run was cut short")
  })
}

test "a jump waits for a slow disk, and a signal lets both of its saves finish" with scenarios {
  with_loom(() => {
    loom = scarf.start_at(3)
    set_disk_fault(:slow(500ms))
    loom.type_keys("g25\r")
    wait(100ms)
    expect not loom.is_showing(25)
    terminate(loom)

    set_disk_fault(:ok)
    power_loss()
    damage(each(:older, :newest))
    _ = scarf.resume_at(25)
  })
}

test "whatever fails, it resumes within a pick, and warns if one was lost" with scenarios {
  with_loom(() => {
    scarf.start_at(12).quit()

    // `shown` is the last pick that the weaver saw, and `wanted` the one that they last asked for.
    var shown = 12, wanted = 12
    simulate(() => {
      loom = scarf.launch()
      for (key, pick) in [
        ("", 12),
        (" ", 13),
        (" ", 14),
        ("\x7f", 13),
        ("\x7f", 12),
        ("\x7f", 11),
      ] {
        loom.type_keys(key)
        wanted = pick
        if not reaches(loom, pick) { break }
        shown = pick
      }

      loom.type_keys("q")
      _ = loom.process.wait_for_exit(30s)
    })

    power_loss()
    resumed = scarf.start_showing(" of 30")
    expect resumed.is_showing(shown) or resumed.is_showing(wanted)
    expect resumed.is_showing(wanted) or resumed.is_warning()
  })
}

test "whatever fails in an answer, it asks again or resumes at the answer" with scenarios {
  with_loom(() => {
    is_changed = each(false, true)
    if is_changed { scarf.start_at(12).quit() }
    draft = if is_changed { edited_scarf } else { scarf }
    draft.write()

    was_shown = simulate(() => {
      loom = draft.launch()
      loom.type_keys("20\r")
      reaches(loom, 20)
    })

    power_loss()
    resumed = draft.start_showing("q: quit")
    expect resumed.is_showing(20) or (resumed.screen().contains("Which pick") and not was_shown)
  })
}

test "whatever fails in a jump, it resumes at one end of it, with a warning" with scenarios {
  with_loom(() => {
    loom = scarf.start_at(3)
    was_shown = simulate(() => {
      loom.type_keys("g25\r")
      reaches(loom, 25)
    })

    power_loss()
    resumed = scarf.start_showing(" of 30")
    expect resumed.is_showing(25) or (resumed.is_showing(3) and not was_shown)
    expect resumed.is_warning()
  })
}
