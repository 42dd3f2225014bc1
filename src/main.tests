// These tests run the real main on a simulated machine, and read its terminal.
import extra/tui
import server/scenarios {
  CommandResult, HostProcess, becomes_true, read_file, read_file_bytes, run_command, start_command,
  write_file, power_loss, remove_file, set_disk_fault, wait, main_host,
}

const arguments = "scarf.draft scarf.bookmark"
const scarf = "[rose: 1 2 3+4 \"red\"] x10"

fn with_loom(scene: fn()) {
  scenarios.run(main, autostart: false, files: [("scarf.draft", scarf)], scene)
}

fn screen(loom: HostProcess) -> Text {
  var pane = tui.Pane.new(80, 24, 0)
  _ = pane.push(loom.terminal_output().bytes)
  pane.frame(0).text()
}

// Types the keys, and waits for the screen to show the text.
fn press(loom: HostProcess, keys: Str, expected: Str) {
  loom.type_text(keys)
  _ = becomes_true(1s, () => screen(loom).contains(expected))
  expect screen(loom).contains(expected)
}

fn start_showing(expected: Str) -> HostProcess {
  loom = start_command(arguments, has_terminal: true)
  press(loom, "", expected)
  loom
}

fn start_at(pick: Int) -> HostProcess {
  loom = start_showing("Nothing is saved")
  press(loom, "{pick}\r", "Pick {pick} of 30")
  loom
}

fn quit(loom: HostProcess, keys: Str = "q") {
  loom.type_text(keys)
  expect loom.wait_for_exit(1s) == 0
}

fn expect_refusal(words: Str, message: Str) {
  outcome = run_command(words, has_terminal: true)
  expect outcome.exit_code == 1 and (outcome.stdout + outcome.stderr).trim() == "loom: {message}"
}

fn damage(offset: Size) {
  var bytes = read_file_bytes("scarf.bookmark") else panic("there's no bookmark")
  bytes[offset] ^= 1
  write_file("scarf.bookmark", bytes)
}

type Ending = quit | kill | hang_up | interrupt | power_cut
type Mishap = nothing | newest_damaged | older_damaged | both_damaged | draft_edited

type Action =
  | forward
  | back
  | enter
  | go_to(PickNumber)
  | stay(typed: PickNumber)
  | second_copy
  | restart(Ending, Mishap, is_choosing: Bool)

type Actions = List<Action> where it.size <= 12
type PickNumber = Int where 1 <= it <= 30

// What the rules in NOTES.md say of a weaver's day. `before` is the pick in the save before the
// last, and pick 31 is the end.
data Model { pick: Int, before: Int, is_warned: Bool = false }

fn Model.save(edit self, pick: Int) {
  @before = @pick
  @pick = pick
}

fn expect_screen(loom: HostProcess, model: Model) {
  wait(1s)
  shown = screen(loom)
  expect shown.contains(if model.pick == 31 { "Finished" } else { "Pick {model.pick} of 30" })
  expect shown.contains("Check the cloth") == model.is_warned
  if model.pick < 31 {
    expect shown.contains("Press {["1", "2", "3+4  red"][(model.pick - 1) % 3]}")
  }
}

fn end_run(loom: HostProcess, ending: Ending) {
  match ending {
    :quit => quit(loom)
    :kill => loom.signal(:kill)
    :hang_up => loom.signal(:hup)
    :interrupt => loom.signal(:int)
    :power_cut => power_loss()
  }

  expect loom.wait_for_exit(10s) is not none
}

fn cause(mishap: Mishap) {
  saved = read_file_bytes("scarf.bookmark") else panic("there's no bookmark")
  is_first_newest = (saved.le64(8) else 0) > (saved.le64(4096 + 8) else 0)
  (newest, older) = if is_first_newest { (0, 4096) } else { (4096, 0) }
  if mishap is :newest_damaged | :both_damaged { damage(newest + 24) }
  if mishap is :older_damaged | :both_damaged { damage(older + 24) }
  if mishap is :draft_edited {
    write_file("scarf.draft", "{read_file("scarf.draft") else panic("there's no draft")} ")
  }
}

test "a day at the loom agrees with a plain model" (first: PickNumber, actions: Actions)
    with scenarios {
  with_loom(() => {
    var loom = start_at(first), model = Model { pick: first, before: first }
    for action in actions {
      match action {
        :forward => {
          loom.type_text(" ")
          if model.pick < 31 { model.save(model.pick + 1) }
        }
        :back => {
          loom.type_text("\x7f")
          if model.pick > 1 { model.save(model.pick - 1) }
        }
        :enter => {
          loom.type_text("\r")
          model.is_warned = false
        }
        :go_to(pick) => {
          loom.type_text("g{pick}\r")
          model = Model { ..model, pick, before: pick }
        }
        :stay(typed) => loom.type_text("g0\r\x7f{typed} \x1b")
        :second_copy => expect_refusal(arguments, "another copy is using scarf.bookmark")
        :restart(ending, mishap, is_choosing) => {
          if is_choosing { press(loom, "g{first}", "That pick is") }
          end_run(loom, ending)
          is_clean = ending is :quit and not model.is_warned
          if is_clean { model.save(model.pick) }
          cause(mishap)

          if mishap is :both_damaged | :draft_edited {
            saved = read_file_bytes("scarf.bookmark")
            loom = start_showing("Which pick")
            press(loom, " \x7f\r{first}", "That pick is")
            expect read_file_bytes("scarf.bookmark") == saved
            loom.type_text("\r")
            model = Model { pick: first, before: first }
          } else {
            loom = start_showing("q: quit")
            pick = if mishap is :newest_damaged { model.before } else { model.pick }
            model = Model { pick, before: pick, is_warned: not (is_clean and mishap is :nothing) }
          }
        }
      }

      expect_screen(loom, model)
    }
  })
}
