import extra/term_ui as ui
import ./notation

const scarf = `[hem: 1+3 2+4] x2 [rose: 1 [2 "red" 3] x2] x2`

fn render(text: Str, state: State, size: (Int, Int), keys: Str = "") -> Frame {
  picks = notation.parse(text)
  var session = ui.Session.new(size), typed = ""
  session.send_keys(keys, uses_alt: false)
  session.render((edit provider) => with ui.View = edit provider {
    _ = show("scarf.draft", picks, state, edit typed)
  })
}

fn screen(text: Str, state: State, size: (Int, Int), keys: Str = "") -> List<Text> {
  render(text, state, size, keys).text().lines().map(line => copy line.trim_end())
}

test "the whole screen" {
  expect screen(scarf, :weaving(Position { woven: 7 }), (52, 22)) == [
    " Pick 8 of 14                           scarf.draft",
    " █████████████████████████░░░░░░░░░░░░░░░░░░░░░░░░░",
    "",
    " Press 2  red",
    "",
    " ██████",
    "     ██",
    " ██████",
    " ██",
    " ██████",
    "",
    " rose: round 1 of 2, pick 4 of 5",
    " repeat: round 2 of 2, pick 1 of 2",
    "",
    "        1  2  3  4",
    "    6   ·  ■  ·  ·  red",
    "    7   ·  ·  ■  ·",
    " >  8   ·  ■  ·  ·  red",
    "    9   ·  ·  ■  ·",
    "   10   ■  ·  ·  ·",
    "",
    " Space: next pick   Backspace: unweave   g: go to …",
  ]
}

test "the bottom line names the keys, even at the end of the draft" {
  expect screen(scarf, :weaving(Position { woven: each(7, 14) }), (80, 24))[23]
    == " Space: next pick   Backspace: unweave   g: go to   q: quit"
}

test "the whole screen while choosing a pick to go to" {
  expect screen(scarf, :choosing(Position { woven: 2 }), (52, 11), "13") == [
    " scarf.draft",
    " You're at pick 3.",
    "",
    " Which pick will you weave next, from 1 to 14?",
    " > 13_",
    "",
    " That pick is 2  red",
    " rose: round 2 of 2, pick 4 of 5",
    " repeat: round 2 of 2, pick 1 of 2",
    "",
    " Enter: go there   Esc: stay   q: quit",
  ]
}

test "a preview with many repeats leaves the question of where to go its bottom line" {
  text = "[".repeat(100) + "1 2" + "]".repeat(100)
  lines = screen(text, :choosing(Position { woven: 0 }), (80, 24), "2")
  expect lines[4..8] == [" > 2_", "", " That pick is 2", " repeat: pick 2 of 2"]
  expect lines[23] == " Enter: go there   Esc: stay   q: quit"
}

test "a small screen keeps the treadles and the warning" {
  text = screen(scarf, :weaving(Position { woven: 1, doubt: :damaged_slot }), (40, 10)).join(" ")
  expect text.contains("Press 2+4") and text.contains("Check the cloth") and not text.contains(">")
}

// The screen's words, however its lines were wrapped.
fn words(state: State, size: (Int, Int) = (80, 24)) -> Text {
  screen(scarf, state, size).join(" ").words().list().join(" ")
}

// A warning that isn't cleared comes back as `cut_short`, so each has to allow for the worst case.
fn any_warning() -> (Doubt, Text) {
  (doubt, cause) = each(
    (Doubt.damaged_slot, "A save was damaged"),
    (Doubt.cut_short, "An earlier run was cut short"),
  )

  gap = "a pick or two off, or more after a jump or a slow save"
  (doubt, "Check the cloth. {cause}, so the bookmark may be {gap}.")
}

test "a warning is shown at every place, even the end, and only when there's doubt" {
  (doubt, sentence) = any_warning()
  size = each((80, 24), (40, 10))
  for woven in 0..=14 {
    expect words(:weaving(Position { woven, doubt }), size)
      .contains("{sentence} Step until the screen matches the cloth, and then press Enter.")
    expect not words(:weaving(Position { woven }), size).contains("cloth")
  }
}

test "the question about a changed draft carries the warning" {
  (doubt, sentence) = any_warning()
  expect words(:asking(:draft_changed(Position { woven: 11, doubt })), each((80, 24), (40, 10)))
    .contains("In the old one, pick 12 came next. {sentence} Which pick will you weave next")
}

test "the question of where to go names the place, and carries the warning" {
  (doubt, sentence) = any_warning()
  (woven, place) = each((0, "pick 1"), (13, "pick 14"), (14, "the end of the draft"))
  size = each((80, 24), (40, 11))
  prompt = "Which pick will you weave next, from 1 to 14? > _ Enter: go there Esc: stay q: quit"
  expect words(:choosing(Position { woven }), size) == "scarf.draft You're at {place}. {prompt}"
  expect words(:choosing(Position { woven, doubt }), size)
    == "scarf.draft You're at {place}. {sentence} {prompt}"
  expect words(:choosing(Position { woven, doubt }), (40, 10))
    .contains("You're at {place}. {sentence} Which pick will you weave next")
}

test "the question about a changed draft names a pick only if that can be the answer" {
  woven = each(0..20)
  asking = State.asking(:draft_changed(Position { woven }))
  can_answer = screen(scarf, asking, (80, 24), "{woven + 1}").join(" ").contains("That pick is")
  expect words(asking).contains("pick {woven + 1} came next") == can_answer
  expect words(asking).contains("you had woven {woven} picks") != can_answer
}

test "each question says why it's asked, and offers no answer" {
  (question, why) = each(
    (Question.no_bookmark, "Nothing is saved in this bookmark yet."),
    (Question.both_damaged, "Both slots of the bookmark are damaged, so your place is lost."),
    (
      Question.draft_changed(Position { woven: 11 }),
      "The draft has changed. In the old one, pick 12 came next.",
    ),
  )

  prompt = "Which pick will you weave next, from 1 to 14? > _ Enter: start there q: quit"
  expect words(:asking(question)) == "scarf.draft {why} {prompt}"
}

test "a warning stands out" {
  position = Position { woven: 1, doubt: :cut_short }
  state = each(State.weaving(position), :choosing(position), :asking(:draft_changed(position)))
  runs = render(scarf, state, (80, 24)).runs().flat_map(row => row)
  expect runs.first_where(run => run.text.contains("Check the cloth"))?.style
    == Style { color: :yellow, bold: true }
}

test "an answer is shown with its pick, before it's entered" {
  expect screen(scarf, :asking(:no_bookmark), (80, 24), "13")[4..10] == [
    " > 13_",
    "",
    " That pick is 2  red",
    " rose: round 2 of 2, pick 4 of 5",
    " repeat: round 2 of 2, pick 1 of 2",
    "",
  ]
}

test "the repeat lines count in weaving order, and mark the repeat that's reversed" {
  text = "[border: 1 2 x2 [3 4] x2] x2 5 [@border] reversed"
  lines = screen(text, :weaving(Position { woven: 16 }), (80, 24))
  expect lines[0].starts_with(" Pick 17 of 22 ") and lines[3] == " Press 3"
  expect lines[11..14]
    == [" border (reversed): pick 2 of 7", " repeat: round 1 of 2, pick 2 of 2", ""]

  twice = screen("[[rose: 1 2 3 4 5 6] reversed x2] reversed", :asking(:no_bookmark), (80, 24), "1")
  expect twice[6..9] == [
    " That pick is 1",
    " repeat (reversed): pick 1 of 12",
    " rose (reversed): round 1 of 2, pick 1 of 6",
  ]
}

const overshot = `[3] tabby(1 2) [4 5] tabby(7 "blue" 8 "blue") 6 [3] tabby(1 2)`

test "the whole screen at a tabby pick" {
  expect screen(overshot, :weaving(Position { woven: 2 }), (52, 23)) == [
    " Pick 3 of 9                            scarf.draft",
    " ███████████░░░░░░░░░░░░░░░░░░░░░░░░░░░░░░░░░░░░░░░",
    "",
    " Press 8  tabby blue",
    "",
    " ██████",
    " ██  ██",
    " ██████",
    " ██  ██",
    " ██████",
    "",
    " repeat: pick 1 of 2",
    "",
    "       1  2  3  4  5  6  7  8",
    "   1   ■  ·  ·  ·  ·  ·  ·  ·  tabby",
    "   2   ·  ·  ■  ·  ·  ·  ·  ·",
    " > 3   ·  ·  ·  ·  ·  ·  ·  ■  tabby blue",
    "   4   ·  ·  ·  ■  ·  ·  ·  ·",
    "   5   ·  ·  ·  ·  ·  ·  ■  ·  tabby blue",
    "   6   ·  ·  ·  ·  ■  ·  ·  ·",
    "   7   ·  ·  ·  ·  ·  ■  ·  ·",
    "",
    " Space: next pick   Backspace: unweave   g: go to …",
  ]
}

test "an answer that's a tabby pick is shown as one" {
  (keys, preview) = each(("1", "1  tabby"), ("5", "7  tabby blue"), ("6", "5"))
  expect screen(overshot, :asking(:no_bookmark), (80, 24), keys)[6] == " That pick is {preview}"
}

test "the end of the draft shows no treadles to press" {
  shown = words(:weaving(Position { woven: 14 }))
  expect shown.starts_with("Finished") and shown.contains("The whole draft is woven: 14 picks.")
  expect not shown.contains("Press") and not shown.contains(">")
}

test "treadles that don't fit on one line go on to the next" {
  text = screen("1+2+3+4+5+6+7+8+9+10+11+12", :weaving(Position { woven: 0 }), (20, 10))
  expect text.join("").replace(" ", "").contains("Press1+2+3+4+5+6+7+8+9+10+11+12")
}

test "a treadle's number isn't split between two lines" {
  lines = screen("1+12+13+14+15+16+17+18+19+20", :weaving(Position { woven: 0 }), (23, 10))
  expect lines[3..5] == [" Press 1+12+13+14+15+", " 16+17+18+19+20"]
}

test "a repeat's line that's too long doesn't end in a wrong number" {
  lines = screen("[rosepath border: 1 x25] x30", :weaving(Position { woven: 288 }), (41, 24))
  expect lines[11] == " rosepath border: round 12 of 30, pick …"
}

// The numbers on a screen, apart from any that an ellipsis shows to be cut short.
fn numbers(lines: [Text]) -> Set<Text> {
  var found = Set<Text>(), digits = ""
  for char in (lines.join("\n") + "\n").chars {
    if char.is_digit() {
      digits.push_char(char)
    } else {
      if not digits.is_empty() and char != '…' { found.add(digits) }
      digits = ""
    }
  }

  found
}

test "at any width, a number is shown whole or is marked as cut" {
  text = each(
    "[border: 101+102+103+104+105+106+107+108+109+110 \"weft 3456\" x250] x300",
    "[border: 1+2 \"the weft is number 3456\" x250] x300",
  )

  position = Position { woven: 54_321 }
  (state, keys) = each(
    (State.weaving(position), ""),
    (State.asking(:no_bookmark), "54322"),
    (State.choosing(position), "54322"),
  )

  whole = numbers(screen(text, state, (200, 60), keys))
  for columns in 10..100 {
    expect numbers(screen(text, state, (columns, 40), keys)).difference(whole).is_empty()
  }
}

test "treadles that are too wide to draw are still named" {
  text = screen("1+12+23+34+9000000000", :weaving(Position { woven: 0 }), (80, 24)).join("\n")
  expect text.contains("Press 1+12+23+34+9000000000")
  expect not text.contains("██") and not text.contains("■")
}

type Woven = Size where it <= 14

test "every place can be drawn at any size" (woven: Woven, columns: u8, rows: u8) {
  size = (Int(columns) % 100 + 1, Int(rows) % 40 + 1)
  expect screen(scarf, :weaving(Position { woven }), size).size <= size.1
}

// Returns the commands that the keys give, as a terminal sends them.
fn commands(state: State, keys: Str) -> List<Command> {
  picks = notation.parse("1 x2000000000")
  var session = ui.Session.new((80, 24)), typed = "", given = List<Command>()
  session.send_keys(keys, uses_alt: false)
  _ = session.render((edit provider) => with ui.View = edit provider {
    if show("scarf.draft", picks, state, edit typed) is some(command) { given.push(command) }
  })

  given
}

// The table of keys in README.md. Terminals differ in what they send for Backspace and the arrows.
table KeyPress    | bytes: Str | command: Command {
  space           | " "        | :forward
  right           | "\x1b[C"   | :forward
  other_right     | "\x1bOC"   | :forward
  down            | "\x1b[B"   | :forward
  other_down      | "\x1bOB"   | :forward
  page_down       | "\x1b[6~"  | :forward
  backspace       | "\x7f"     | :back
  other_backspace | "\x08"     | :back
  left            | "\x1b[D"   | :back
  other_left      | "\x1bOD"   | :back
  up              | "\x1b[A"   | :back
  other_up        | "\x1bOA"   | :back
  page_up         | "\x1b[5~"  | :back
  enter           | "\r"       | :clear_warning
  g               | "g"        | :ask_where
  q               | "q"        | :quit
  ctrl_c          | "\x03"     | :quit
}

fn any_doubt() -> Doubt? { each(none, Doubt.damaged_slot, Doubt.cut_short) }

fn any_question() -> Question {
  each(Question.no_bookmark, :both_damaged, :draft_changed(Position { woven: 11 }))
}

test "each key gives its own command, once for each time that it's sent" {
  key = each(KeyPress.all)
  state = State.weaving(Position { woven: 7, doubt: any_doubt() })
  expect commands(state, key.bytes) == [key.command]
  expect commands(state, key.bytes.repeat(3)) == List.filled(3, key.command)
}

test "no other key does anything at the loom" {
  state = State.weaving(Position { woven: 7, doubt: :cut_short })
  for byte in u8('!')..=u8('~') {
    if byte is not 'q' | 'g' { expect commands(state, "{Char(byte)}").is_empty() }
  }

  // Tab, Escape, Home, End, Insert, Delete and F1.
  for keys in ["\t", "\x1b", "\x1b[H", "\x1b[F", "\x1b[2~", "\x1b[3~", "\x1bOP"] {
    expect commands(state, keys).is_empty()
  }

  // A paste that holds a space and an Enter.
  expect commands(state, "\x1b[200~ \r\x1b[201~").is_empty()
}

test "the stepping keys can't answer a question, even with Enter" {
  key = each(KeyPress.all)
  given = commands(:asking(any_question()), "{key.bytes}\r")
  expect given == if key.command is :quit { [Command.quit] } else { [] }
}

test "only Esc, q and Ctrl-C leave the question of where to go without an answer" {
  state = State.choosing(Position { woven: 7, doubt: any_doubt() })
  expect commands(state, "12\x1b") == [:stay]
  for key in KeyPress.all {
    expect commands(state, key.bytes) == if key.command is :quit { [Command.quit] } else { [] }
  }
}

test "no other key changes what's typed in the question of where to go" {
  state = State.choosing(Position { woven: 7 })
  for byte in u8(' ')..=u8('~') {
    if byte != 'q' and not byte.is_digit() {
      expect commands(state, "1{Char(byte)}2\r") == [:choose(11)]
    }
  }

  // The arrows, the page keys, Home, End, Insert, Delete, F1 and a paste.
  for escaped in "[A [B [C [D [5~ [6~ [H [F [2~ [3~ OP [200~5\x1b[201~".words() {
    expect commands(state, "1\x1b{escaped}2\r") == [:choose(11)]
  }
}

test "Alt with a key is Esc and then that key" {
  expect commands(:choosing(Position { woven: 7 }), "\x1bq") == [:stay, :quit]
  expect commands(:weaving(Position { woven: 7 }), "\x1b ") == [:forward]
}

test "g and Esc do nothing in the question that starts a run" {
  expect commands(:asking(any_question()), each("g", "\x1b")).is_empty()
}

test "an answer is the number that was typed, and takes Enter" {
  asking = if each(false, true) {
    State.choosing(Position { woven: 7 })
  } else {
    State.asking(any_question())
  }

  expect commands(asking, "1234567890\r") == [:choose(1_234_567_889)]
  expect commands(asking, "1\r") == [:choose(0)]
  expect commands(asking, "2000000000\r") == [:choose(1_999_999_999)]
  expect commands(asking, "\x7f129\x7f\x087\r") == [:choose(16)]
  for keys in [
    "12", "12 ", "12\x1b[6~", "0\r", "2000000001\r", "99999999999999999999\r", "1\x7f\r",
  ] {
    expect commands(asking, keys).is_empty()
  }
}

type Pedal = Int where 1 <= it <= 12
type Few = Int where 1 <= it <= 3

table Gap | text: Str {
  space   | " "
  tab     | "\t"
  line    | "\r\n"
  comment | " # [7: 8] x9 \"\n"
}

table Note | text: Str {
  plain    | ""
  weft     | "red"
  notation | "5+6 x2] #7: ["
}

type Piece = pick(Pedal, Pedal, Note, Few) | open(is_named: Bool) | close(Few)
type Pieces = List<(Gap, Piece)> where it.size <= 9

// A pick as it has to be shown, with a line for each repeat around it.
data Row { treadles: List<Int>, note: Text, progress: List<Text> = [] }

fn repeat_rows(name: Str, body: [Row], times: Int) -> List<Row> {
  var rows = List<Row>()
  for round in 1..=times {
    for index, row in body {
      (rounds, picks) = ("round {round} of {times}", "pick {index + 1} of {body.size}")
      how_far = if times == 1 {
        picks
      } else if body.size == 1 {
        rounds
      } else {
        "{rounds}, {picks}"
      }

      rows.push(Row { ..row, progress: ["{name}: {how_far}"] + row.progress })
    }
  }

  rows
}

// Returns a draft's text, and its picks written out by hand.
fn generate(pieces: Pieces) -> (Text, List<Row>) {
  var text = "12", rows: List<Row> = [Row { treadles: [12], note: "" }]
  var unclosed = List<(Size, Text)>()
  for (gap, piece) in pieces + List.filled(pieces.size, (Gap.space, Piece.close(1))) {
    text += gap.text
    match piece {
      :pick(left, right, note, times) => {
        row = Row { treadles: if left == right { [left] } else { [left, right] }, note: note.text }
        text += if left == right { "{left}" } else { "{left}+{right}" }
        if note is not :plain { text += "{gap.text}\"{note.text}\"" }
        if times > 1 { text += "{gap.text}x{times}" }
        rows.extend(if times > 1 { repeat_rows("repeat", [row], times) } else { [row] })
      }
      :open(is_named) => {
        text += if is_named { "[2/2 twill: 10" } else { "[10" }
        unclosed.push((rows.size, if is_named { "2/2 twill" } else { "repeat" }))
        rows.push(Row { treadles: [10], note: "" })
      }
      :close(times) => if unclosed.pop() is some((start, name)) {
        text += if times > 1 { "]{gap.text}x{times}" } else { "]" }
        body = rows.split_off(start)
        rows.extend(repeat_rows(name, body, times))
      }
    }
  }

  (text, rows)
}

fn in_large_digits(treadling: Str) -> List<Text> {
  var frame = Frame.new((70, 5))
  expect drawing.large_text(edit frame, 0, treadling)
  frame.text().lines().map(line => copy " {line}".trim_end())
}

test "from a draft's text to the screen, each part shows the pick that's next" (pieces: Pieces) {
  (text, rows) = generate(pieces)
  for woven, row in rows {
    lines = screen(text, :weaving(Position { woven }), (70, 30))
    treadling = row.treadles.map(treadle => "{treadle}").join("+")
    expect lines[0].starts_with(" Pick {woven + 1} of {rows.size} ")
    expect lines[3] == " Press {treadling}  {row.note}".trim_end()
    expect lines[5..10] == in_large_digits(treadling)
    expect lines[11..11 + row.progress.size] == row.progress.map(line => " {line}")
    expect not lines[11 + row.progress.size].contains(":")

    number = "{woven + 1}".pad_start("{rows.size}".size)
    marks = List.filled_by(12, index => if row.treadles.has(index + 1) { "■" } else { "·" })
    expect lines.filter(line => line.starts_with(" >"))
      == [copy " > {number}   {marks.join("  ")}  {row.note}".trim_end()]
  }
}
