// Reads the text of a draft, as README.md describes it.
//
//     draft  = item+
//     item   = pick count? | repeat (count | "reversed" | "tabby" "(" pick pick ")")*
//     repeat = "[" (name ":")? item+ "]" | "[@" name "]"
//     pick   = number ("+" number)* note?
//     count  = "x" number
import scan { Scanner }
import ./draft { Item, Manner, Pick, Repeat, Sequence, Tabby, Times, Treadle }

const digits = ascii_set("0123456789")
const word_bytes = ascii_set_where(byte => byte.is_letter() or byte.is_digit())
const brackets = ascii_set("[]")
const name_endings = ascii_set(":[]\"#\n")
const note_endings = ascii_set("\"\n")

const deepest = 100
const too_deep = "repeats can be nested {deepest} deep at most"

// What's inside a pair of brackets. `depth` is how deep brackets nest in it, with every reuse
// written out. A pick's own count, as in `7 x2`, has no brackets and so adds nothing.
data Body { picks: Frozen<Sequence>, depth: Int }

// For each name, the body of the latest repeat of that name to have closed.
type Named = Map<Text, Body>

// Fails with the line and column of the first mistake.
pub fn parse(text: Str) -> Sequence fails scan.ParseError {
  claim if succeeds { result.size > 0 }

  // Some editors begin a file with a byte-order mark, and some end its lines with CR LF or CR.
  plain = text.trim_prefix("\u{feff}").replace("\r\n", "\n").replace("\r", "\n")
  var input = scan.new(plain, scan.Comments { line: "#" }), named = Map<Text, Body>()
  (picks, _) = parse_sequence(edit input, edit named, 0) catch e {
    fail match e {
      scan.ParseError(mistake) => mistake
      draft.TooManyPicks(_) => input.error("this makes more picks than can be counted")
      TooDeep(_) => input.error(too_deep)
    }
  }

  if not input.is_at_end() { fail input.error("this ] has no [ before it") }
  if picks.size == 0 { fail input.error("the draft has no picks") }

  picks
}

// Reads items up to a closing bracket or the end of the text, and returns them with their depth.
// `level` is the number of brackets that are open around them.
fn parse_sequence(edit input: Scanner, edit named: Named, level: Int) -> (Sequence, Int) {
  max_depth 101  // The draft itself is one level.

  var picks = Sequence.new(), depth = 0
  while input.skip_to_token() is some(next) and next != ']' {
    if next == '[' {
      (repeat, inner_depth) = parse_repeat(edit input, edit named, level + 1)
      picks.add(:repeat(repeat))
      depth = max(depth, inner_depth + 1)
    } else {
      picks.add(parse_counted_pick(edit input))
    }
  }

  (picks, depth)
}

// Returns the repeat, and the depth of its body. `level` counts its own brackets too.
fn parse_repeat(edit input: Scanner, edit named: Named, level: Int) -> (Repeat, Int) {
  start = input.offset()
  input.expect_token("[")
  (name, body) = match parse_name(edit input) {
    none if input.eat_token("@") => parse_reuse(edit input, named, start)
    given => {
      (picks, depth) = parse_sequence(edit input, edit named, level)
      close_repeat(edit input, start)
      if picks.size == 0 { fail input.error_at(start, "this repeat has no picks") }

      (given else "", Body { picks: Frozen.of(picks), depth })
    }
  }

  if level + body.depth > deepest { fail input.error_at(start, too_deep) }
  if not name.is_empty() { named[name] = body }

  (Repeat.new(name, body.picks, parse_manner(edit input)), body.depth)
}

// Reads what follows the @ of a reuse that begins at `start`.
fn parse_reuse(edit input: Scanner, named: Named, start: Size) -> (Text, Body) {
  name = input.eat_until_one_of(brackets).trim()
  close_repeat(edit input, start)
  body = named.get(name)
    else fail input.error_at(start, "no repeat named \"{name}\" has closed before this")

  (name, body)
}

fn close_repeat(edit input: Scanner, start: Size) {
  if not input.eat_token("]") { fail input.error_at(start, "this [ has no ] after it") }
}

// Consumes nothing if there's no name.
fn parse_name(edit input: Scanner) -> Text? {
  var ahead = input
  _ = ahead.skip_to_token()
  start = ahead.offset()
  name = ahead.eat_until_one_of(name_endings)
  if not ahead.eat(":") { return none }

  if name.words().list() is [first, second, ..] and is_treadling(first) and is_treadling(second) {
    fail input.error_at(start, "a name can't begin with two picks. Is a [ missing?")
  }

  input = ahead
  name.trim()
}

fn is_treadling(word: Str) -> Bool {
  word.split('+').all(group => not group.is_empty() and group.bytes.all(byte => byte.is_digit()))
}

// Reads what follows a repeat's closing bracket. It stops at the end of the last word, so that a
// repeat with too many picks is reported on its own line.
fn parse_manner(edit input: Scanner) -> Manner {
  var times: Times? = none, is_reversed = false, tabby: Frozen<Tabby>? = none
  loop {
    var ahead = input
    _ = ahead.skip_to_token()
    start = ahead.offset()
    if parse_times(edit ahead) is some(count) {
      if times is not none { fail input.error_at(start, "this repeat has a count twice") }
      times = count
    } else if ahead.eat_keyword("reversed", word_bytes) {
      if is_reversed { fail input.error_at(start, "this repeat has reversed twice") }
      is_reversed = true
    } else if ahead.eat_keyword("tabby", word_bytes) {
      if tabby is not none { fail input.error_at(start, "this repeat has tabby twice") }
      tabby = Frozen.of(parse_tabby(edit ahead, start))
    } else {
      return Manner { times: times else 1, is_reversed, tabby }
    }

    input = ahead
  }
}

// Reads the parentheses of a tabby that begins at `start`.
fn parse_tabby(edit input: Scanner, start: Size) -> Tabby {
  claim if succeeds {
    Set.of(result.first.treadles) != Set.of(result.second.treadles)
  }

  if not input.eat_token("(") { fail input.error_at(start, "this tabby has no ( after it") }

  var picks = List<Pick>()
  while input.skip_to_token() is some(next) and next.is_digit() {
    picks.push(parse_pick(edit input))
  }

  if not input.eat_token(")") { fail input.error("expected a tabby's pick, or its )") }

  [first, second] =
    picks else fail input.error_at(start, "a tabby takes two picks, and this has {picks.size}")

  if Set.of(first.treadles) == Set.of(second.treadles) {
    fail input.error_at(start, "this tabby's two picks press the same treadles")
  }

  Tabby { first, second }
}

fn parse_counted_pick(edit input: Scanner) -> Item {
  start = input.offset()
  for word in ["reversed", "tabby"] {
    if input.eat_keyword(word, word_bytes) {
      fail input.error_at(start, "{word} can only follow a repeat's ]")
    }
  }

  pick = Item.pick(parse_pick(edit input))
  times = parse_times(edit input) else return pick
  var body = Sequence.new()
  body.add(pick)
  :repeat(Repeat.new("", Frozen.of(body), Manner { times }))
}

fn parse_pick(edit input: Scanner) -> Pick {
  Pick { treadles: parse_treadles(edit input), note: parse_note(edit input) }
}

fn parse_treadles(edit input: Scanner) -> List<Treadle> {
  var treadles = Set<Treadle>()
  loop {
    _ = input.skip_to_token()
    start = input.offset()
    treadle = parse_number(edit input, "a treadle's number")
    if treadles.has(treadle) {
      fail input.error_at(start, "this pick has treadle {treadle} twice")
    }

    treadles.add(treadle)
    if not input.eat_token("+") { return treadles.keys() }
  }
}

fn parse_note(edit input: Scanner) -> Text {
  if input.skip_to_token() != '"' { return "" }

  start = input.offset()
  input.expect_token("\"")
  note = input.eat_until_one_of(note_endings)
  if not input.eat("\"") {
    fail input.error_at(start, "this note isn't closed on its line")
  }

  note
}

fn parse_times(edit input: Scanner) -> Times? {
  if not input.eat_token("x") { return none }

  // The number has to touch the x, or a forgotten one would swallow the next pick.
  parse_number(edit input, "a number straight after the x")
}

fn parse_number(edit input: Scanner, meaning: Str) -> Int {
  claim if succeeds { result >= 1 }

  start = input.offset()
  written = input.eat_while(digits)
  if written.is_empty() { fail input.error("expected {meaning}") }
  number = written.to_int() else fail input.error_at(start, "this number is too large")
  if number < 1 { fail input.error_at(start, "numbers start at 1") }

  number
}
