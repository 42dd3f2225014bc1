// Generated days of steps, jumps, restarts and mishaps, compared with a plain model.
import server/scenarios { power_loss, wait }
import ./helpers { Draft, Loom, bookmark_bytes, damage, expect_locked_out, scarf, with_loom }

type Ending = quit | kill | hang_up | interrupt | power_cut
type Mishap = nothing | newest_damaged | older_damaged | both_damaged | draft_edited

type Action =
  | forward
  | back
  | enter
  | go_to(PickNumber)
  | stay(typed: PickNumber)
  | second_copy
  | restart(Ending, Mishap, is_choosing: Bool)

type Actions = List<Action> where it.size <= 12
type PickNumber = Int where 1 <= it <= 30

// What README.md and NOTES.md say of a weaver's day. `before` is the pick in the save before the
// last, and pick 31 is the end.
data Model { pick: Int, before: Int, is_warned: Bool = false }

fn Model.save(edit self, pick: Int) {
  @before = @pick
  @pick = pick
}

fn expect_screen(loom: Loom, model: Model) {
  wait(1s)
  expect loom.is_showing(model.pick)
  expect loom.is_warning() == model.is_warned
  if model.pick < 31 {
    expect loom.has_line("Press {["1", "2", "3+4  red"][(model.pick - 1) % 3]}")
  }
}

fn end_run(loom: Loom, ending: Ending) {
  match ending {
    :quit => loom.quit()
    :kill => loom.kill()
    :hang_up => loom.process.signal(:hup)
    :interrupt => loom.process.signal(:int)
    :power_cut => power_loss()
  }

  expect loom.process.wait_for_exit(10s) is not none
}

fn cause(mishap: Mishap, edit draft: Draft) {
  if mishap is :newest_damaged | :both_damaged { damage(:newest) }
  if mishap is :older_damaged | :both_damaged { damage(:older) }
  if mishap is :draft_edited { draft.text += " " }
}

test "a day at the loom agrees with a plain model" (first: PickNumber, actions: Actions)
    with scenarios {
  with_loom(() => {
    var draft = scarf, loom = scarf.start_at(first), model = Model { pick: first, before: first }
    for action in actions {
      match action {
        :forward => {
          loom.type_keys(" ")
          if model.pick < 31 { model.save(model.pick + 1) }
        }
        :back => {
          loom.type_keys("\x7f")
          if model.pick > 1 { model.save(model.pick - 1) }
        }
        :enter => {
          loom.type_keys("\r")
          model.is_warned = false
        }
        :go_to(pick) => {
          loom.type_keys("g{pick}\r")
          model = Model { ..model, pick, before: pick }
        }
        :stay(typed) => loom.type_keys("g0\r\x7f{typed} \x1b")
        :second_copy => expect_locked_out()
        :restart(ending, mishap, is_choosing) => {
          if is_choosing { loom.press("g{first}", "That pick is") }
          end_run(loom, ending)
          is_clean = ending is :quit and not model.is_warned
          if is_clean { model.save(model.pick) }
          cause(mishap, edit draft)

          if mishap is :both_damaged | :draft_edited {
            saved = bookmark_bytes()
            loom = draft.start_showing("Which pick")
            loom.press(" \x7f\r{first}", "That pick is")
            expect bookmark_bytes() == saved
            loom.type_keys("\r")
            model = Model { pick: first, before: first }
          } else {
            loom = draft.start_showing("q: quit")
            pick = if mishap is :newest_damaged { model.before } else { model.pick }
            model = Model { pick, before: pick, is_warned: not (is_clean and mishap is :nothing) }
          }
        }
      }

      expect_screen(loom, model)
    }
  })
}
