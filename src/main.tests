// These tests run the real main on a simulated machine, and read its terminal.
import extra/tui
import server/scenarios {
  CommandResult, HostProcess, becomes_true, read_file, read_file_bytes, run_command, start_command,
  write_file, power_loss, remove_file, set_disk_fault, wait, main_host,
}

const arguments = "scarf.draft scarf.bookmark"
const scarf = "[rose: 1 2 3+4 \"red\"] x10"

fn with_loom(scene: fn()) {
  scenarios.run(main, autostart: false, files: [("scarf.draft", scarf)], scene)
}

fn screen(loom: HostProcess) -> Text {
  var pane = tui.Pane.new(80, 24, 0)
  _ = pane.push(loom.terminal_output().bytes)
  pane.frame(0).text()
}

// Types the keys, and waits for the screen to show the text.
fn press(loom: HostProcess, keys: Str, expected: Str) {
  loom.type_text(keys)
  _ = becomes_true(1s, () => screen(loom).contains(expected))
  expect screen(loom).contains(expected)
}

fn start_showing(expected: Str) -> HostProcess {
  loom = start_command(arguments, has_terminal: true)
  press(loom, "", expected)
  loom
}

fn start_at(pick: Int) -> HostProcess {
  loom = start_showing("Nothing is saved")
  press(loom, "{pick}\r", "Pick {pick} of 30")
  loom
}

fn quit(loom: HostProcess, keys: Str = "q") {
  loom.type_text(keys)
  expect loom.wait_for_exit(1s) == 0
}

fn expect_refusal(words: Str, message: Str) {
  outcome = run_command(words, has_terminal: true)
  expect outcome.exit_code == 1 and (outcome.stdout + outcome.stderr).trim() == "loom: {message}"
}

test "a save that fails at the end of the draft names the end" with scenarios {
  with_loom(() => {
    loom = start_at(30)
    press(loom, " ", "Finished")
    set_disk_fault(:error)
    loom.type_text("\x7f")
    expect loom.wait_for_exit(1s) == 1
    expect loom.terminal_output().contains("The last place saved was the end of the draft.")
  })
}

test "a save that fails names the place that was on the screen, wherever that is" with scenarios {
  with_loom(() => {
    loom = start_at(each(1..=30))
    loom.type_text(" ")
    wait(1s)
    (heading, _) = screen(loom).trim().cut_text(" of 30")
    place = if heading.starts_with("Finished") {
      "the end of the draft"
    } else {
      heading.lower_ascii()
    }

    set_disk_fault(:error)
    loom.type_text("\x7f")
    expect loom.wait_for_exit(1s) == 1
    expect loom.terminal_output().contains("The last place saved was {place}.")
  })
}

fn damage(offset: Size) {
  var bytes = read_file_bytes("scarf.bookmark") else panic("there's no bookmark")
  bytes[offset] ^= 1
  write_file("scarf.bookmark", bytes)
}

test "a step that can't be saved isn't shown, and ends the run" with scenarios {
  with_loom(() => {
    loom = start_at(12)
    set_disk_fault(:error)
    loom.type_text("  ")
    expect loom.wait_for_exit(1s) == 1
    expect screen(loom).contains("can't save the bookmark")
    expect loom.terminal_output().contains("The last place saved was pick 12.")

    set_disk_fault(:ok)
    press(start_showing("Pick 12 of 30"), "", "Check the cloth")
  })
}

test "a jump that can't be saved isn't shown, and names where the next run resumes" with scenarios {
  with_loom(() => {
    loom = start_at(3)
    (good_flushes, saved, message) = each(
      (0, 3, "The last place saved was pick 3."),
      (1, 25, "The last place saved was pick 25, and the last one shown was pick 3."),
    )

    main_host().edit_disk((edit disk) => { disk.syncs_before_failure = good_flushes })
    loom.type_text("g25\r  ")
    expect loom.wait_for_exit(1s) == 1
    expect loom.terminal_output().contains(message)

    main_host().edit_disk((edit disk) => { disk.syncs_before_failure = none })
    if each(false, true) { power_loss() }
    press(start_showing("Pick {saved} of 30"), "", "Check the cloth")
  })
}

fn is_showing(loom: HostProcess, pick: Int) -> Bool { screen(loom).contains("Pick {pick} of 30") }

test "whatever fails, it resumes within a pick, and warns if one was lost" with scenarios {
  with_loom(() => {
    quit(start_at(12))

    // `shown` is the last pick that the weaver saw, and `wanted` the one that they last asked for.
    var shown = 12, wanted = 12
    simulate(() => {
      loom = start_command(arguments, has_terminal: true)
      for (key, pick) in [
        ("", 12),
        (" ", 13),
        (" ", 14),
        ("\x7f", 13),
        ("\x7f", 12),
        ("\x7f", 11),
      ] {
        loom.type_text(key)
        wanted = pick
        _ = becomes_true(30s, () => is_showing(loom, pick) or loom.exit_code() is not none)
        if not is_showing(loom, pick) { break }
        shown = pick
      }

      loom.type_text("q")
      _ = loom.wait_for_exit(30s)
    })

    power_loss()
    resumed = start_showing(" of 30")
    expect is_showing(resumed, shown) or is_showing(resumed, wanted)
    expect is_showing(resumed, wanted) or screen(resumed).contains("Check the cloth")
  })
}

test "whatever fails in an answer, it asks again or resumes at the answer" with scenarios {
  with_loom(() => {
    if each(false, true) {
      quit(start_at(12))
      write_file("scarf.draft", "{scarf} # edited")
    }

    was_shown = simulate(() => {
      loom = start_command(arguments, has_terminal: true)
      loom.type_text("20\r")
      _ = becomes_true(30s, () => is_showing(loom, 20) or loom.exit_code() is not none)
      is_showing(loom, 20)
    })

    power_loss()
    resumed = start_showing("q: quit")
    expect is_showing(resumed, 20) or (screen(resumed).contains("Which pick") and not was_shown)
  })
}

test "whatever fails in a jump, it resumes at one end of it, with a warning" with scenarios {
  with_loom(() => {
    loom = start_at(3)
    was_shown = simulate(() => {
      loom.type_text("g25\r")
      _ = becomes_true(30s, () => is_showing(loom, 25) or loom.exit_code() is not none)
      is_showing(loom, 25)
    })

    power_loss()
    resumed = start_showing(" of 30")
    expect is_showing(resumed, 25) or (is_showing(resumed, 3) and not was_shown)
    expect screen(resumed).contains("Check the cloth")
  })
}

test "a jump waits for a slow disk, and a signal lets both of its saves finish" with scenarios {
  with_loom(() => {
    loom = start_at(3)
    set_disk_fault(:slow(500ms))
    loom.type_text("g25\r")
    wait(100ms)
    expect not is_showing(loom, 25)
    loom.signal(:term)
    expect loom.wait_for_exit(10s) == 128 + 15

    set_disk_fault(:ok)
    power_loss()
    damage(each(24, 4096 + 24))
    _ = start_showing("Pick 25 of 30")
  })
}

test "a step isn't shown until a slow disk has it, and a signal lets it finish" with scenarios {
  with_loom(() => {
    loom = start_at(12)
    set_disk_fault(:slow(1s))
    loom.type_text(" ")
    wait(500ms)
    expect is_showing(loom, 12)
    loom.signal(:term)
    expect loom.wait_for_exit(10s) == 128 + 15

    set_disk_fault(:ok)
    power_loss()
    press(start_showing("Pick 13 of 30"), "", "An earlier run was cut short")
  })
}

type Ending = quit | kill | hang_up | interrupt | power_cut
type Mishap = nothing | newest_damaged | older_damaged | both_damaged | draft_edited

type Action =
  | forward
  | back
  | enter
  | go_to(PickNumber)
  | stay(typed: PickNumber)
  | second_copy
  | restart(Ending, Mishap, is_choosing: Bool)

type Actions = List<Action> where it.size <= 12
type PickNumber = Int where 1 <= it <= 30

// What the rules in NOTES.md say of a weaver's day. `before` is the pick in the save before the
// last, and pick 31 is the end.
data Model { pick: Int, before: Int, is_warned: Bool = false }

fn Model.save(edit self, pick: Int) {
  @before = @pick
  @pick = pick
}

fn expect_screen(loom: HostProcess, model: Model) {
  wait(1s)
  shown = screen(loom)
  expect shown.contains(if model.pick == 31 { "Finished" } else { "Pick {model.pick} of 30" })
  expect shown.contains("Check the cloth") == model.is_warned
  if model.pick < 31 {
    expect shown.contains("Press {["1", "2", "3+4  red"][(model.pick - 1) % 3]}")
  }
}

fn end_run(loom: HostProcess, ending: Ending) {
  match ending {
    :quit => quit(loom)
    :kill => loom.signal(:kill)
    :hang_up => loom.signal(:hup)
    :interrupt => loom.signal(:int)
    :power_cut => power_loss()
  }

  expect loom.wait_for_exit(10s) is not none
}

fn cause(mishap: Mishap) {
  saved = read_file_bytes("scarf.bookmark") else panic("there's no bookmark")
  is_first_newest = (saved.le64(8) else 0) > (saved.le64(4096 + 8) else 0)
  (newest, older) = if is_first_newest { (0, 4096) } else { (4096, 0) }
  if mishap is :newest_damaged | :both_damaged { damage(newest + 24) }
  if mishap is :older_damaged | :both_damaged { damage(older + 24) }
  if mishap is :draft_edited {
    write_file("scarf.draft", "{read_file("scarf.draft") else panic("there's no draft")} ")
  }
}

test "a day at the loom agrees with a plain model" (first: PickNumber, actions: Actions)
    with scenarios {
  with_loom(() => {
    var loom = start_at(first), model = Model { pick: first, before: first }
    for action in actions {
      match action {
        :forward => {
          loom.type_text(" ")
          if model.pick < 31 { model.save(model.pick + 1) }
        }
        :back => {
          loom.type_text("\x7f")
          if model.pick > 1 { model.save(model.pick - 1) }
        }
        :enter => {
          loom.type_text("\r")
          model.is_warned = false
        }
        :go_to(pick) => {
          loom.type_text("g{pick}\r")
          model = Model { ..model, pick, before: pick }
        }
        :stay(typed) => loom.type_text("g0\r\x7f{typed} \x1b")
        :second_copy => expect_refusal(arguments, "another copy is using scarf.bookmark")
        :restart(ending, mishap, is_choosing) => {
          if is_choosing { press(loom, "g{first}", "That pick is") }
          end_run(loom, ending)
          is_clean = ending is :quit and not model.is_warned
          if is_clean { model.save(model.pick) }
          cause(mishap)

          if mishap is :both_damaged | :draft_edited {
            saved = read_file_bytes("scarf.bookmark")
            loom = start_showing("Which pick")
            press(loom, " \x7f\r{first}", "That pick is")
            expect read_file_bytes("scarf.bookmark") == saved
            loom.type_text("\r")
            model = Model { pick: first, before: first }
          } else {
            loom = start_showing("q: quit")
            pick = if mishap is :newest_damaged { model.before } else { model.pick }
            model = Model { pick, before: pick, is_warned: not (is_clean and mishap is :nothing) }
          }
        }
      }

      expect_screen(loom, model)
    }
  })
}
