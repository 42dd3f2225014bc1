import extra/term_ui as ui
import ./notation

const scarf = `[hem: 1+3 2+4] x2 [rose: 1 [2 "red" 3] x2] x2`

fn screen(text: Str, state: State, size: (Int, Int)) -> List<Text> {
  picks = notation.parse(text)
  var session = ui.Session.new(size), typed = ""
  frame = session.render((edit provider) => with ui.View = edit provider {
    _ = show("scarf.draft", picks, state, edit typed)
  })

  frame.text().lines().map(line => copy line.trim_end())
}

test "the whole screen" {
  expect screen(scarf, :weaving(Position { woven: 7 }), (52, 22)) == [
    " Pick 8 of 14                           scarf.draft",
    " █████████████████████████░░░░░░░░░░░░░░░░░░░░░░░░░",
    "",
    " Press 2  red",
    "",
    " ██████",
    "     ██",
    " ██████",
    " ██",
    " ██████",
    "",
    " rose: round 1 of 2, pick 4 of 5",
    " repeat: round 2 of 2, pick 1 of 2",
    "",
    "        1  2  3  4",
    "    6   ·  ■  ·  ·  red",
    "    7   ·  ·  ■  ·",
    " >  8   ·  ■  ·  ·  red",
    "    9   ·  ·  ■  ·",
    "   10   ■  ·  ·  ·",
    "",
    " Space: next pick   Backspace: unweave   q: quit",
  ]
}

test "a small screen keeps the treadles and the warning" {
  text = screen(scarf, :weaving(Position { woven: 1, doubt: :damaged_slot }), (40, 10)).join(" ")
  expect text.contains("Press 2+4") and text.contains("Check the cloth") and not text.contains(">")
}

test "treadles that are too wide to draw are still named" {
  text = screen("1+12+23+34+9000000000", :weaving(Position { woven: 0 }), (80, 24)).join("\n")
  expect text.contains("Press 1+12+23+34+9000000000")
  expect not text.contains("██") and not text.contains("■")
}

type Woven = Size where it <= 14

test "every place can be drawn at any size" (woven: Woven, columns: u8, rows: u8) {
  size = (Int(columns) % 100 + 1, Int(rows) % 40 + 1)
  expect screen(scarf, :weaving(Position { woven }), size).size <= size.1
}
