// Keys that have to wait, because the program is still starting or is saving to a slow disk.
import server/scenarios { set_disk_fault, wait }
import ./helpers { Loom, runner, scarf, with_loom }

// Quits the runner at this pick, and returns the next run while a slow disk holds up its start.
fn start_slowly_at(pick: Int) -> Loom {
  runner.start_at(3).quit("g{pick}\rq")
  set_disk_fault(:slow(300ms))
  loom = runner.launch()
  wait(400ms)
  expect not loom.screen().contains("Pick")
  loom
}

test "a stepping key that's pressed before the first screen counts" with scenarios {
  with_loom(() => {
    scarf.start_at(12).quit()
    scarf.launch().press(" ", "Pick 13 of 30")
  })
}

test "Backspace counts while the program starts, as do steps after a stray Enter" with scenarios {
  with_loom(() => {
    loom = start_slowly_at(10)
    (keys, pick) = each(("\x7f\x7f\x7f", 7), ("\x7f ", 10), ("\r  ", 12))
    loom.type_keys(keys)
    wait(10s)
    expect loom.is_showing(pick)
  })
}

test "a step and Ctrl-C that are typed ahead are a step and a quit" with scenarios {
  with_loom(() => {
    loom = start_slowly_at(3)
    loom.type_keys(" \x03")
    expect loom.process.wait_for_exit(10s) == 0

    set_disk_fault(:ok)
    expect not runner.resume_at(4).is_warning()
  })
}

test "Esc and the key after it both count while a save is slow" with scenarios {
  with_loom(() => {
    loom = runner.start_at(3)
    set_disk_fault(:slow(2500ms))
    (keys, pick) = each((" g1\x1bg2\r", 2), (" g14\x1b  ", 6))
    for key in keys.chars { loom.tap("{key}") }
    wait(20s)
    expect loom.is_showing(pick)
  })
}

table Tap   | bytes: Str | step: Int {
  space     | " "        | 1
  right     | "\x1b[C"   | 1
  page_down | "\x1b[6~"  | 1
  backspace | "\x7f"     | -1
  ctrl_h    | "\x08"     | -1
  up        | "\x1bOA"   | -1
  g         | "g"        | 0
  one       | "1"        | 0
  two       | "2"        | 0
  escape    | "\x1b"     | 0
  enter     | "\r"       | 0
}

// Keys that are drawn one by one seldom get through a question, so each turn has a whole one.
data Turn { before: Tap, answer: (Tap, Tap), is_entered: Bool, after: Tap }
type Turns = List<Turn> where 1 <= it.size <= 3

fn keys_of(turns: [Turn]) -> List<Tap> {
  var taps = List<Tap>()
  for turn in turns {
    ending = if turn.is_entered { Tap.enter } else { Tap.escape }
    taps.extend([turn.before, :g, :two, turn.answer.0, turn.answer.1, ending, turn.after])
  }

  taps
}

// Where the keys lead from pick 20 of the scarf, by README.md's table. Pick 31 is the end.
fn heading_after(taps: [Tap]) -> Text {
  var pick = 20, typed = "", is_choosing = false
  for key in taps {
    if not is_choosing {
      pick = (pick + key.step).clamp(1, 31)
      (typed, is_choosing) = ("", key is :g)
      continue
    }

    match key {
      :one | :two => typed += key.bytes
      :backspace | :ctrl_h => _ = typed.pop()
      :escape => is_choosing = false
      :enter => if typed.to_int() is some(number) and number <= 30 {
        (pick, is_choosing) = (number, false)
      }
      else => {}
    }
  }

  if is_choosing { return "> {typed}_" }
  scarf.heading(pick)
}

test "each key counts once and in order, however slow the disk is" (turns: Turns) with scenarios {
  with_loom(() => {
    loom = scarf.start_at(20)
    set_disk_fault(:slow(each(1ms, 700ms, 2500ms)))
    taps = [Tap.space] + keys_of(turns)
    for key in taps { loom.tap(key.bytes) }
    wait(1m)
    expect loom.screen().contains(heading_after(taps))
  })
}
