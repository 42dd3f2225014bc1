// Reads the text of a draft, as README.md describes it.
//
//     draft  = item+
//     item   = (pick | "[" (name ":")? item+ "]") ("x" number)?
//     pick   = number ("+" number)* note?
import scan { Scanner }
import ./draft { Item, Pick, Repeat, Sequence, Times, Treadle }

const digits = ascii_set("0123456789")
const name_endings = ascii_set(":[]\"#\n")
const note_endings = ascii_set("\"\n")

// Fails with the line and column of the first mistake.
pub fn parse(text: Str) -> Sequence fails scan.ParseError {
  claim if succeeds { result.size > 0 }

  // Some editors begin a file with a byte-order mark, and some end its lines with CR LF or CR.
  plain = text.trim_prefix("\u{feff}").replace("\r\n", "\n").replace("\r", "\n")
  var input = scan.new(plain, scan.Comments { line: "#" })
  picks = parse_sequence(edit input) catch e {
    fail match e {
      scan.ParseError(mistake) => mistake
      draft.TooManyPicks(_) => input.error("this makes more picks than can be counted")
      TooDeep(_) => input.error("repeats can be nested 100 deep at most")
    }
  }

  if not input.is_at_end() { fail input.error("this ] has no [ before it") }
  if picks.size == 0 { fail input.error("the draft has no picks") }

  picks
}

// Reads items up to a closing bracket or the end of the text.
fn parse_sequence(edit input: Scanner) -> Sequence {
  max_depth 101  // The draft itself is one level.

  var picks = Sequence.new()
  while input.skip_to_token() is some(next) and next != ']' {
    picks.add(if next == '[' { parse_repeat(edit input) } else { parse_pick(edit input) })
  }

  picks
}

fn parse_repeat(edit input: Scanner) -> Item {
  start = input.offset()
  input.expect_token("[")
  name = parse_name(edit input)
  body = parse_sequence(edit input)
  if not input.eat_token("]") { fail input.error_at(start, "this [ has no ] after it") }
  if body.size == 0 { fail input.error_at(start, "this repeat has no picks") }

  :repeat(Repeat.new(name, body, parse_times(edit input) else 1))
}

// Returns "" and consumes nothing if the repeat has no name.
fn parse_name(edit input: Scanner) -> Text {
  var ahead = input
  _ = ahead.skip_to_token()
  name = ahead.eat_until_one_of(name_endings)
  if not ahead.eat(":") { return "" }

  input = ahead
  name.trim()
}

fn parse_pick(edit input: Scanner) -> Item {
  pick = Item.pick(Pick { treadles: parse_treadles(edit input), note: parse_note(edit input) })
  times = parse_times(edit input) else return pick
  var body = Sequence.new()
  body.add(pick)
  :repeat(Repeat.new("", body, times))
}

fn parse_treadles(edit input: Scanner) -> List<Treadle> {
  var treadles = Set<Treadle>()
  loop {
    _ = input.skip_to_token()
    start = input.offset()
    treadle = parse_number(edit input, "a treadle's number")
    if treadles.has(treadle) {
      fail input.error_at(start, "this pick has treadle {treadle} twice")
    }

    treadles.add(treadle)
    if not input.eat_token("+") { return treadles.keys() }
  }
}

fn parse_note(edit input: Scanner) -> Text {
  if input.skip_to_token() != '"' { return "" }

  start = input.offset()
  input.expect_token("\"")
  note = input.eat_until_one_of(note_endings)
  if not input.eat("\"") {
    fail input.error_at(start, "this note isn't closed on its line")
  }

  note
}

fn parse_times(edit input: Scanner) -> Times? {
  if not input.eat_token("x") { return none }

  // The number has to touch the x, or a forgotten one would swallow the next pick.
  parse_number(edit input, "a number straight after the x")
}

fn parse_number(edit input: Scanner, meaning: Str) -> Int {
  claim if succeeds { result >= 1 }

  start = input.offset()
  written = input.eat_while(digits)
  if written.is_empty() { fail input.error("expected {meaning}") }
  number = written.to_int() else fail input.error_at(start, "this number is too large")
  if number < 1 { fail input.error_at(start, "numbers start at 1") }

  number
}
