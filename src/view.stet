// The screen and its keys. It changes nothing in the session, and returns the command to perform.
import extra/term_ui as ui
import extra/tui { Frame, Key, Style }
import ./drawing
import ./draft { Place, Progress, Sequence }
import ./opening { Doubt, Position, Question }
import ./session { Command, State }

// A foot pedal that turns pages sends the arrows or the page keys.
const forward_keys: List<Key> = [:char(' '), :right, :down, :page_down]
const back_keys: List<Key> = [:left, :up, :page_up]

const strong = Style { bold: true }
const faint = Style { dim: true }
const alarm = Style { color: :yellow, bold: true }

// `typed` holds the digits of an answer that hasn't been entered yet.
pub fn show(title: Str, picks: Sequence, state: State, edit typed: Text) -> Command? {
  ui.column(padding: (1, 0), () => match state {
    :asking(question) => draw_asking(title, picks, question, typed)
    :weaving(position) => draw_weaving(title, picks, position)
    :choosing(position) => draw_choosing(title, picks, position, typed)
  })

  if ui.is_pressed(:char('q')) or ui.is_pressed(:char('c'), mods: :ctrl) { return :quit }

  match state {
    :asking(_) => read_answer(picks, edit typed)
    :weaving(_) => {
      typed.clear()  // The next question opens with nothing typed.
      read_step()
    }
    :choosing(_) => if ui.is_pressed(:escape) { :stay } else { read_answer(picks, edit typed) }
  }
}

// Some terminals send Ctrl-H for Backspace.
fn is_backspace_pressed() -> Bool {
  ui.is_pressed(:backspace) or ui.is_pressed(:char('h'), mods: :ctrl)
}

fn read_step() -> Command? {
  if forward_keys.any(key => ui.is_pressed(key)) { return :forward }
  if is_backspace_pressed() or back_keys.any(key => ui.is_pressed(key)) { return :back }
  if ui.is_pressed(:enter) { return :clear_warning }
  if ui.is_pressed(:char('g')) { return :ask_where }

  none
}

// There's no default answer, so a key that's tapped out of habit can't choose a place.
fn read_answer(picks: Sequence, edit typed: Text) -> Command? {
  claim if result is some(command) {
    command is :choose(woven) and woven < picks.size and typed.to_int() == woven + 1
  }

  for digit in "0123456789".chars {
    if ui.is_pressed(:char(digit)) { typed.push_char(digit) }
  }

  if is_backspace_pressed() { _ = typed.pop() }
  if not ui.is_pressed(:enter) { return none }

  :choose(try woven_before(typed, picks))
}

// Turns a pick's number, as the weaver counts it, into the number of picks before it.
fn woven_before(typed: Str, picks: Sequence) -> Size? {
  // Every pick of the draft can be chosen by its own number, and nothing else can.
  claim (result is not none) == (typed.to_int() is some(pick) and 1 <= pick <= picks.size)
  claim if result is some(woven) { typed.to_int() == woven + 1 }

  number = try typed.to_int()
  if 1 <= number <= picks.size { number - 1 } else { none }
}

fn draw_asking(title: Str, picks: Sequence, question: Question, typed: Str) {
  ui.label(title, style: faint)
  match question {
    :no_bookmark => {
      ui.text("Nothing is saved in this bookmark yet.", style: strong)
      ui.label("")
    }
    :both_damaged => draw_alert("Both slots of the bookmark are damaged, so your place is lost.")
    :draft_changed(position) => draw_alert(describe_change(picks, position.woven), position.doubt)
  }

  draw_question(picks, typed)
  ui.spacer()
  ui.label("Enter: start there   q: quit", style: faint)
}

fn draw_choosing(title: Str, picks: Sequence, position: Position, typed: Str) {
  // A preview with many repeats is cut short, so that it can't hide the way out.
  ui.column(height: :fill, () => {
    ui.label(title, style: faint)
    ui.text("You're at {describe_place(picks, position.woven)}.", style: strong)
    draw_alert(doubt: position.doubt)
    draw_question(picks, typed)
  })

  ui.label("Enter: go there   Esc: stay   q: quit", style: faint)
}

fn draw_question(picks: Sequence, typed: Str) {
  ui.text("Which pick will you weave next, from 1 to {picks.size}?")
  ui.label("> {typed}_", style: strong)
  ui.label("")

  // The preview lets the weaver match a number to the cloth before it's saved.
  if woven_before(typed, picks) is some(woven) {
    place = picks.locate(woven)
    draw_pick("That pick is", place, Style {})
    for repeat in place.repeats { ui.label(describe_progress(repeat)) }
  } else if not typed.is_empty() {
    ui.text("The draft has no such pick.", style: alarm)
  }
}

pub fn describe_place(picks: Sequence, woven: Size) -> Text {
  if woven == picks.size { "the end of the draft" } else { "pick {woven + 1}" }
}

fn describe_change(picks: Sequence, woven: Size) -> Text {
  place = if woven < picks.size {
    "pick {woven + 1} came next"
  } else {
    "you had woven {woven.with_noun("pick", "picks")}"
  }

  "The draft has changed. In the old one, {place}."
}

// Draws what's wrong as one paragraph: any `problem`, and if there's doubt, its warning and then
// `advice`. A warning has no blank row under it, so that it fits on a small screen.
fn draw_alert(problem: Str = "", doubt: Doubt? = none, advice: Str = "") {
  if doubt is some(cause) {
    ui.text("{problem} {warning(cause)} {advice}".trim(), style: alarm)
  } else {
    if not problem.is_empty() { ui.text(problem, style: alarm) }
    ui.label("")
  }
}

fn warning(doubt: Doubt) -> Text {
  cause = match doubt {
    :damaged_slot => "A save was damaged"
    :cut_short => "An earlier run was cut short"
  }

  how_far = "a pick or two off, or more after a jump or a slow save"
  "Check the cloth. {cause}, so the bookmark may be {how_far}."
}

fn draw_weaving(title: Str, picks: Sequence, position: Position) {
  is_finished = position.woven == picks.size
  ui.row(gap: 2, () => {
    count = if is_finished { "Finished" } else { "Pick {position.woven + 1} of {picks.size}" }
    ui.label(count, style: strong)
    ui.label(title, style: faint, align: :right, width: :fill)
  })

  ui.progress_bar(position.woven, picks.size)
  draw_alert(
    doubt: position.doubt,
    advice: "Step until the screen matches the cloth, and then press Enter.",
  )

  if is_finished {
    ui.text("The whole draft is woven: {picks.size.with_noun("pick", "picks")}.", style: strong)
  } else {
    draw_pick("Press", picks.locate(position.woven), strong)
  }

  ui.canvas((edit frame) => draw_details(edit frame, picks, position.woven))
  ui.label("Space: next pick   Backspace: unweave   g: go to   q: quit", style: faint)
}

// These get whatever room is left, so they never crowd out the treadles or a warning.
fn draw_details(edit frame: Frame, picks: Sequence, woven: Size) {
  var row = 1
  if woven < picks.size {
    place = picks.locate(woven)
    if drawing.large_text(edit frame, row, place.pick.treadling()) {
      row += drawing.large_height + 1
    }

    for repeat in place.repeats {
      frame.put(0, row, tui.truncate(describe_progress(repeat), frame.columns), Style {})
      row += 1
    }

    if not place.repeats.is_empty() { row += 1 }
  }

  drawing.chart(edit frame, row, picks, woven)
}

// Treadles that need several lines are broken after a plus, since half of 16 would read as 1.
fn draw_pick(lead: Str, place: Place, style: Style) {
  treadles = place.pick.treadles
  note = place.note()
  ui.with_size(height: :fit, (columns, _) => {
    var lines = "", line = "{lead} "
    for index, treadle in treadles {
      piece = if index + 1 < treadles.size { "{treadle}+" } else { "{treadle}" }
      if line.size + piece.size > columns { lines += replace(edit line, "") + "\n" }
      line += piece
    }

    if not note.is_empty() { line += "  {note}" }
    ui.text(lines + line, style: style)
  })
}

fn describe_progress(repeat: Progress) -> Text {
  var parts = List<Text>()
  if repeat.rounds > 1 { parts.push("round {repeat.round} of {repeat.rounds}") }
  if repeat.picks_per_round > 1 or parts.is_empty() {
    parts.push("pick {repeat.pick} of {repeat.picks_per_round}")
  }

  name = if repeat.name.is_empty() { "repeat" } else { repeat.name }
  "{name}{if repeat.is_reversed { " (reversed)" } else { "" }}: {parts.join(", ")}"
}
