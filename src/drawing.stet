// Pictures of the treadling: numbers that can be read from the loom's bench, and a chart like the
// one on a paper draft.
import extra/tui { Frame, Style }
import ./draft { Place, Sequence, Treadle }

pub const large_height = 5
const glyph_width = 8

const treadle_width = 3
const picks_behind = 2

table glyph(char: Char) -> [Str; 5] {
  '0'  => ["██████", "██  ██", "██  ██", "██  ██", "██████"]
  '1'  => ["████  ", "  ██  ", "  ██  ", "  ██  ", "██████"]
  '2'  => ["██████", "    ██", "██████", "██    ", "██████"]
  '3'  => ["██████", "    ██", " █████", "    ██", "██████"]
  '4'  => ["██  ██", "██  ██", "██████", "    ██", "    ██"]
  '5'  => ["██████", "██    ", "██████", "    ██", "██████"]
  '6'  => ["██████", "██    ", "██████", "██  ██", "██████"]
  '7'  => ["██████", "    ██", "    ██", "    ██", "    ██"]
  '8'  => ["██████", "██  ██", "██████", "██  ██", "██████"]
  '9'  => ["██████", "██  ██", "██████", "    ██", "██████"]
  else => ["      ", "  ██  ", "██████", "  ██  ", "      "]
}

// Draws digits and plus signs, and returns true. If they don't all fit it draws nothing, since a
// part would read as other treadles.
pub fn large_text(edit frame: Frame, top: Int, text: Str) -> Bool {
  if text.size * glyph_width > frame.columns or top + large_height > frame.rows { return false }

  for index, char in text.char_list() {
    style = if char == '+' { Style { dim: true } } else { Style { color: :cyan } }
    for row, line in glyph(char) { frame.put(index * glyph_width, top + row, line, style) }
  }

  true
}

// Draws the picks around the next one, a row for each and a column for each treadle. It draws
// nothing unless the frame is wide enough for every treadle, and tall enough for the next pick.
pub fn chart(edit frame: Frame, top: Int, picks: Sequence, woven: Size) {
  number_width = "{picks.size}".size
  margin = number_width + 3
  room = frame.rows - top - 2  // One row is the heading, and one is left blank below.
  if picks.highest_treadle > (frame.columns - margin) / treadle_width or room < 1 { return }

  treadles = List.filled_by(picks.highest_treadle, index => Treadle(index + 1))
  heading = treadles.map(treadle => "{treadle}".pad_start(treadle_width)).join("")
  frame.put(margin, top, heading, Style { dim: true })

  note_width = max(frame.columns - margin - treadles.size * treadle_width - 2, 0)
  first = max(woven - min(picks_behind, room / 2), 0)
  for index in first..min(first + room, picks.size) {
    pointer = if index == woven { ">" } else { " " }
    number = "{index + 1}".pad_start(number_width)
    line = "{pointer} {number} {chart_row(picks.locate(index), treadles, note_width)}"
    frame.put(0, top + 1 + index - first, line, Style {
      dim: index < woven,
      reverse: index == woven,
    })
  }
}

fn chart_row(place: Place, treadles: [Treadle], note_width: Size) -> Text {
  marks =
    treadles.map(treadle => if place.pick.treadles.has(treadle) { "  ■" } else { "  ·" }).join("")
  "{marks}  {tui.truncate(place.note(), note_width)}"
}
