import extra/term_ui as ui
import ./notation

fn rows(frame: Frame) -> List<Text> { frame.text().lines().map(line => copy line.trim_end()) }

test "the large digits" {
  var frame = Frame.new((48, 11))
  expect large_text(edit frame, 0, "01234+") and large_text(edit frame, 6, "56789")
  expect rows(frame) == [
    "██████  ████    ██████  ██████  ██  ██",
    "██  ██    ██        ██      ██  ██  ██    ██",
    "██  ██    ██    ██████   █████  ██████  ██████",
    "██  ██    ██    ██          ██      ██    ██",
    "██████  ██████  ██████  ██████      ██",
    "",
    "██████  ██████  ██████  ██████  ██████",
    "██      ██          ██  ██  ██  ██  ██",
    "██████  ██████      ██  ██████  ██████",
    "    ██  ██  ██      ██  ██  ██      ██",
    "██████  ██████      ██  ██████  ██████",
  ]
}

// This would still catch a slip that was copied into the picture above.
test "no two large characters look alike" {
  expect Set.of("0123456789+".char_list().map(char => glyph(char).join("\n"))).size == 11
}

test "large digits are drawn whole or not at all" {
  var whole = Frame.new((32, 6))
  expect large_text(edit whole, 1, "8+12")
  for columns in 1..40 {
    for height in 1..9 {
      var frame = Frame.new((columns, height))
      is_drawn = large_text(edit frame, 1, "8+12")
      expect is_drawn == (columns >= 32 and height >= 6)
      expect frame.text().count("█") == if is_drawn { whole.text().count("█") } else { 0 }
    }
  }
}

fn charted(text: Str, woven: Size, size: (Int, Int)) -> Frame {
  var frame = Frame.new(size)
  chart(edit frame, 0, notation.parse(text), woven)
  frame
}

test "the chart has a column for the highest treadle, wherever that is in the draft" {
  expect rows(charted("1 [[12+2] 10] x2 3", 1, (44, 6))).join("\n").trim_end().lines()
    == [
      "      1  2  3  4  5  6  7  8  9 10 11 12",
      "  1   ■  ·  ·  ·  ·  ·  ·  ·  ·  ·  ·  ·",
      "> 2   ·  ■  ·  ·  ·  ·  ·  ·  ·  ·  ·  ■",
      "  3   ·  ·  ·  ·  ·  ·  ·  ·  ·  ■  ·  ·",
      "  4   ·  ■  ·  ·  ·  ·  ·  ·  ·  ·  ·  ■",
    ].map(line => line[..])
}

test "at any size, the chart points at the whole of the next pick, or isn't drawn" {
  expected = [
    "> 1   ■  ·  ·  ■",
    "> 2   ·  ■  ·  ·",
    "> 3   ·  ·  ■  ■",
    "> 4   ·  ■  ·  ·",
    "> 5   ·  ·  ■  ■",
  ]

  for woven, line in expected {
    for columns in 1..20 {
      for height in 1..10 {
        frame = charted("1+4 [2 3+4] x2", woven, (columns, height))
        if columns >= 16 and height >= 3 {
          expect rows(frame).filter(row => row.starts_with(">")).join("\n") == line
          expect ui.highlighted_text(frame).trim() == line
        } else {
          expect frame.text().is_blank()
        }
      }
    }
  }
}
