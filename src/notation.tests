// Returns every pick of a draft in order, as in "1+3 t2 4", where a t marks a tabby pick.
fn woven(text: Str) -> Text {
  picks = parse(text)
  List.filled_by(picks.size, index => spelled(picks.locate(index))).join(" ")
}

fn spelled(place: draft.Place) -> Text {
  treadles = place.pick.treadles.map(n => "{n}").join("+")
  if place.turn is none { treadles } else { "t{treadles}" }
}

fn mistake(text: Str) -> Text {
  _ = parse(text) catch e { return "{e.line}:{e.column} {e.message}" }
  "no mistake"
}

test "picks, repeats and comments" {
  expect woven("1 2+4 12") == "1 2+4 12"
  expect woven("1 + 3 x2 2x2") == "1+3 1+3 2 2"
  expect woven("[1 [2 3] x2] x2 [4]") == "1 2 3 2 3 1 2 3 2 3 4"
  expect woven("\u{feff}# hem: [5] x9\r\n1 # 2\r\n[ # a: b\r\n3]x2\r\n") == "1 3 3"
}

test "a comment ends at a carriage return, as an old Mac's lines do" {
  expect woven("1 2 # hem\r3 4\r5 6\r") == "1 2 3 4 5 6"
}

test "names and notes" {
  place = parse(`[ 2/2 twill : [bård: 1+2 "red, #4 [thick]" x3]] 3`).locate(1)
  expect place.pick == Pick { treadles: [1, 2], note: "red, #4 [thick]" }
  expect place.repeats.map(repeat => repeat.name) == ["2/2 twill", "bård", ""]
  expect woven(`[1 "weft: red" 2] x2`) == "1 2 1 2"
}

test "a colon further on doesn't turn picks into a name" {
  expect woven("[1 2 [rose: 3]] x2") == "1 2 3 1 2 3"
  expect woven("[1 2 # next: the hem\n3]") == "1 2 3"
  expect mistake("[1 2] rose: 3]") == "1:7 expected a treadle's number"
  expect mistake("[1 2\nrose: 3]") == "2:1 expected a treadle's number"
}

test "a name may have numbers in it" {
  for name in ["4 shaft twill", "2/2 twill", "7", "block 1 2"] {
    expect woven("[{name}: 1 2]") == "1 2"
  }
}

table Word   | text: Str              | is_pick: Bool {
  nothing    | ""                     | false
  digit      | "1"                    | true
  zeros      | "00"                   | true
  huge       | "99999999999999999999" | true
  pair       | "1+3"                  | true
  triple     | "12+3+12"              | true
  plus       | "+"                    | false
  plus_first | "+1"                   | false
  plus_last  | "1+"                   | false
  two_pluses | "1++3"                 | false
  negative   | "-1"                   | false
  fraction   | "2/2"                  | false
  counted    | "2x2"                  | false
  letters    | "rose"                 | false
  not_ascii  | "٣"                    | false
}

test "a name is refused, where it begins, just if its first two words are picks" {
  (first, second) = (each(Word.all), each(Word.all))
  name = first.text + each(" ", "\t", "  ") + second.text + each("", " ", " rose 5 6")
  (lead, place) = each(("[", "1:2"), ("[ # hem\n  ", "2:3"))
  expect reading("{lead}{name}: 7 8]")
    == if first.is_pick and second.is_pick {
      "{place} a name can't begin with two picks. Is a [ missing?"
    } else {
      "7 8"
    }
}

test "a mistake is reported where it is" {
  expect mistake("# nothing") == "1:10 the draft has no picks"
  expect mistake("1\n [2 [3]") == "2:2 this [ has no ] after it"
  expect mistake("1 ] 2") == "1:3 this ] has no [ before it"
  expect mistake("1 [hem:] x2") == "1:3 this repeat has no picks"
  expect mistake("1, 2") == "1:2 expected a treadle's number"
  expect mistake("1+") == "1:3 expected a treadle's number"
  expect mistake("1 x2 x3") == "1:6 expected a treadle's number"
  expect mistake("1+2+1") == "1:5 this pick has treadle 1 twice"
  expect mistake("0") == "1:1 numbers start at 1"
  expect mistake("1 x0") == "1:4 numbers start at 1"
  expect mistake("[1 2] x\n3") == "1:8 expected a number straight after the x"
  expect mistake("1 \"red\n2 \"blue\"") == "1:3 this note isn't closed on its line"
  expect mistake("1 x99999999999999999999") == "1:4 this number is too large"
  expect mistake("[1 x9999999999] x9999999999") == "1:28 this makes more picks than can be counted"
}

test "repeats nest 100 deep" {
  expect woven("[".repeat(100) + "7" + "]".repeat(100)) == "7"
  expect mistake("[".repeat(101) + "7" + "]".repeat(101))
    == "1:102 repeats can be nested 100 deep at most"
}

test "a reuse holds what's inside the brackets, and takes a count of its own" {
  expect woven(`[rose: 1 2 x2] x3 4 [@rose] 5 [@rose] x2`)
    == "1 2 2 1 2 2 1 2 2 4 1 2 2 5 1 2 2 1 2 2"

  place = parse(`[rose: [bud: 1 "red"] 2] [@rose]`).locate(2)
  expect place.pick == Pick { treadles: [1], note: "red" }
  expect place.repeats.map(repeat => repeat.name) == ["rose", "bud"]
}

test "a reuse takes the latest repeat of its name to have closed" {
  expect woven("[block A: 1] x3 [block A: [@block A] 2] [@ block A ] x2") == "1 1 1 1 2 1 2 1 2"
  expect woven("[a: [a: 1] 2] [@a]") == "1 2 1 2"
  expect woven("[a: [b: 1] 2] [@b] [b: 3]") == "1 2 1 3"
  expect woven("[a: [b: 1]] [b: 2] [@a] [@b]") == "1 2 1 2"
  expect woven("[a: 1] [ # again\n @a\n]") == "1 1"
}

test "a name may begin with an @, or be one of the notation's words" {
  text = "[@a: 1 2] [tabby: 3] [reversed: 4]"
  expect woven(text) == "1 2 3 4"
  expect List.filled_by(4, index => parse(text).locate(index).repeats[0].name)
    == ["@a", "@a", "tabby", "reversed"]
  expect woven("[a: 1] [@a: 2] [@@a] [@a]") == "1 2 2 1"
}

test "a reuse is refused unless a repeat of just that name has closed" {
  expect mistake("[a: 1 [@a]]") == `1:7 no repeat named "a" has closed before this`
  expect mistake("[a: 1]\n[@A]") == `2:1 no repeat named "A" has closed before this`
  expect mistake("[@a] [a: 1]") == `1:1 no repeat named "a" has closed before this`
  expect mistake("[a: 1] [@a 2]") == `1:8 no repeat named "a 2" has closed before this`
  expect mistake("[1] [: 2] [@]") == `1:11 no repeat named "" has closed before this`
  expect mistake("[a: 1] [@a") == "1:8 this [ has no ] after it"
  expect mistake("[a: 1] [@a\n2 [3]") == "1:8 this [ has no ] after it"
  expect mistake("[a: 1] [: @a]") == "1:11 expected a treadle's number"
}

fn nested(depth: Size, inside: Str) -> Text { "[".repeat(depth) + inside + "]".repeat(depth) }

test "a reuse counts toward the depth, and a pick's own count doesn't" {
  expect woven(nested(100, "7 x2")) == "7 7"

  deep = "[deep: 1 {nested(59, "7 x2")} [2]]\n"
  expect woven(deep + nested(40, "[@deep]")) == "1 7 7 2 1 7 7 2"
  expect mistake(deep + nested(41, "[@deep]")) == "2:42 repeats can be nested 100 deep at most"

  chain = "[a: 1]" + "\n[a: [@a]]".repeat(99)
  expect parse(chain).locate(99).repeats.size == 100
  expect mistake(chain + "\n[a: [@a]]") == "101:5 repeats can be nested 100 deep at most"
}

test "a reuse isn't copied, and counts toward the picks" {
  doubling = "[a: 1 2]" + "\n[a: [@a] [@a]]".repeat(54)
  picks = parse(doubling)
  expect picks.size == Size.largest() - 2
  expect picks.locate(picks.size - 1).pick.treadles == [2]
  expect mistake(doubling + "\n[@a]") == "56:5 this makes more picks than can be counted"
}

test "a reversed repeat is woven from its end, inner repeats and all" {
  expect woven("[border: 1 2 x2 [3 4] x2] x2 5 [@border] reversed")
    == "1 2 2 3 4 3 4 1 2 2 3 4 3 4 5 4 3 4 3 2 2 1"
  expect woven("[1 [2 3] reversed 4] reversed") == "4 2 3 1"
  expect woven("[a: 1 2] reversed [@a]") == "2 1 1 2"
  expect woven(each("[1 2] x2 reversed 3", "[1 2]reversed # a comment\n x2 3")) == "2 1 2 1 3"
  expect parse(`[1+3 "red" 2] reversed`).locate(1).pick == Pick { treadles: [1, 3], note: "red" }
}

test "a count or a reversal is refused if it's given twice, or is out of place" {
  expect mistake("[3 4] reversed x2 reversed") == "1:19 this repeat has reversed twice"
  expect mistake("[3 4] x1 reversed\n x1") == "2:2 this repeat has a count twice"
  expect mistake("3 reversed") == "1:3 reversed can only follow a repeat's ]"
  expect mistake("[3 x2 reversed]") == "1:7 reversed can only follow a repeat's ]"
  expect mistake("[3 4] reversed2") == "1:7 expected a treadle's number"
}

test "a repeat that makes too many picks is reported on its own line" {
  expect mistake("[a: 1 x{Size.largest()}]\n[@a]\n\n2")
    == "2:5 this makes more picks than can be counted"
}

test "tabby takes turns through rounds and from repeat to repeat, until a bare pick" {
  expect woven("[3 4 5] x2 tabby(1 2)") == "t1 3 t2 4 t1 5 t2 3 t1 4 t2 5"
  expect woven(`[3] tabby(1 2) [4 5] tabby(7 "blue" 8 "blue") 6 [3] tabby(1 2)`)
    == "t1 3 t8 4 t7 5 6 t1 3"
  expect woven("[[3] tabby(1 2) 4 [5] tabby(1 2)] x2") == "t1 3 4 t1 5 t2 3 4 t1 5"
  expect woven("[3] tabby(1 2) [4] tabby(2 1)") == "t1 3 t1 4"
}

test "tabby goes in after all reversing, from the innermost repeat that has it" {
  expect woven("[a: 3 [4 5] tabby(1 2)] [@a] reversed") == "3 t1 4 t2 5 t1 5 t2 4 3"
  expect woven("[3 [4 5] reversed tabby(7 8) 6] tabby(1 2) reversed") == "t1 6 t8 4 t7 5 t2 3"
  expect woven("[a: 3 4] tabby(1 2) [@a]") == "t1 3 t2 4 3 4"
}

test "a count, reversed and tabby may come in any order" {
  words = ["x2", "reversed", "tabby ( 1+3 \"a)\" # first\n 1 )"]
  (a, b, c) = each((0, 1, 2), (0, 2, 1), (1, 0, 2), (1, 2, 0), (2, 0, 1), (2, 1, 0))
  expect woven("[5 6] {words[a]} {words[b]} {words[c]} 7") == "t1+3 6 t1 5 t1+3 6 t1 5 7"
}

test "a tabby is refused unless it follows a repeat, once, with two different picks" {
  expect mistake("[3] tabby()") == "1:5 a tabby takes two picks, and this has 0"
  expect mistake("[3] tabby(1)") == "1:5 a tabby takes two picks, and this has 1"
  expect mistake("[3] tabby(1 2 4)") == "1:5 a tabby takes two picks, and this has 3"
  expect mistake("[3] tabby(1+2 2+1)") == "1:5 this tabby's two picks press the same treadles"
  expect mistake(`[3] tabby(1 "a" 1 "b")`) == "1:5 this tabby's two picks press the same treadles"
  expect mistake("[3] tabby 1 2") == "1:5 this tabby has no ( after it"
  expect mistake("[3] tabby(1 2") == "1:14 expected a tabby's pick, or its )"
  expect mistake("[3] tabby(1 x2)") == "1:13 expected a tabby's pick, or its )"
  expect mistake("[3] tabby([1 2])") == "1:11 expected a tabby's pick, or its )"
  expect mistake("[3] tabby(1 2) x2 tabby(1 2)") == "1:19 this repeat has tabby twice"
  expect mistake("3 x2 tabby(1 2)") == "1:6 tabby can only follow a repeat's ]"
  expect mistake("[3 x{Size.largest()}] tabby(1 2)\n4")
    == "1:34 this makes more picks than can be counted"
}

test "the overshot example in README.md" {
  picks = parse("""
    [hem: 1 2] x4

    [
      [border: 3 "blue" x2 4 "blue" x2 5 "blue" x3]
      [rose: 6 "red" x3 5 "red" x3 6 "red" x3] x4
      [@border] reversed
    ] tabby(1 "white" 2 "white")

    [@hem] x4
    """)
  expect picks.size == 116
  expect spelled(picks.locate(8)) == "t1" and picks.locate(8).note() == "tabby white"
  expect spelled(picks.locate(106)) == "t2" and picks.locate(106).note() == "tabby white"
  expect spelled(picks.locate(107)) == "3" and picks.locate(107).note() == "blue"
  expect spelled(picks.locate(108)) == "1"
  expect picks.locate(108).repeats
    is [draft.Progress { name: "hem", round: 1, rounds: 4, pick: 1, picks_per_round: 2, .. }]

  // The ground cloth has no flaw, since treadles 1 and 2 take turns from hem to hem.
  treadles = List.filled_by(picks.size, index => picks.locate(index).pick.treadling())
  expect treadles.filter(pressed => pressed is "1" | "2").join("") == "12".repeat(33)
}

test "tabby adds no depth" {
  expect woven("[".repeat(100) + "7 x2" + "] tabby(1 2)".repeat(100)) == "t1 7 t2 7"
}

test "a draft of 41 lines makes trillions of picks" {
  var text = "[n0: 3 4 5]"
  for line in 1..=40 {
    text += "\n[n{line}: [@n{line - 1}] [@n{line - 1}] reversed]"
  }

  picks = parse("{text} tabby(1 2)")
  expect picks.size == 9_895_604_649_981
  expect [3_298_534_883_326, picks.size - 1, picks.size].map(
    pick => spelled(picks.locate(pick - 1))
  ) == ["t1", "t2", "3"]
}

type Small = Int where 1 <= it <= 3
type Piece = pick(Small, Small) | open | close(Small)
type Pieces = List<Piece> where it.size <= 14

// The model writes each repeat out as soon as it's closed.
test "a generated draft matches its picks written out by hand" (pieces: Pieces) {
  var text = "9", picks: List<Text> = ["9"], starts = List<Size>()
  for piece in pieces {
    match piece {
      :pick(left, right) => {
        text += " {left}+{right + 3}"
        picks.push("{left}+{right + 3}")
      }
      :open => {
        text += " [name: 8"
        starts.push(picks.size)
        picks.push("8")
      }
      :close(times) => if starts.pop() is some(start) {
        text += "] x{times}"
        round = copy picks[start..]
        for _ in 1..times { picks.extend(round) }
      }
    }
  }

  expect woven(text + "]".repeat(starts.size)) == picks.join(" ")
}

// A slow model of README.md's notation. It copies each reuse, and walks the draft in weaving order.
type Label = unnamed | a | b
data Ending { times: Small, is_reversed: Bool, tabby: Small? }
type Node = leaf(Pick) | group(name: Text, body: List<Node>, Ending)
data Row { pick: Pick, tabby: Small?, repeats: List<draft.Progress> = [] }

fn walk(nodes: [Node], is_backward: Bool, tabby: Small?) -> List<Row> {
  var rows = List<Row>()
  for index in 0..nodes.size {
    match nodes[if is_backward { nodes.size - 1 - index } else { index }] {
      :leaf(pick) => rows.push(Row { pick, tabby })
      :group(name, body, ending) => {
        inner = walk(body, is_backward != ending.is_reversed, ending.tabby else tabby)
        for round in 1..=ending.times {
          for before, row in inner {
            progress = draft.Progress {
              name,
              is_reversed: ending.is_reversed,
              round,
              rounds: ending.times,
              pick: before + 1,
              picks_per_round: inner.size,
            }

            rows.push(Row { ..row, repeats: [progress] + row.repeats })
          }
        }
      }
    }
  }

  rows
}

fn places_by_hand(nodes: [Node]) -> List<draft.Place> {
  var places = List<draft.Place>(), is_first = true
  for row in walk(nodes, false, none) {
    if row.tabby is some(kind) {
      (pick, turn) = if is_first {
        (Pick { treadles: [kind], note: "white" }, draft.Turn.first)
      } else {
        (Pick { treadles: [kind, 99] }, draft.Turn.second)
      }

      places.push(draft.Place { pick, turn, repeats: row.repeats })
    }

    is_first = row.tabby is none or not is_first
    places.push(draft.Place { pick: row.pick, repeats: row.repeats })
  }

  places
}

fn Ending.written(self) -> Text {
  var text = "] x{@times}"
  if @is_reversed { text += " reversed" }
  if @tabby is some(kind) { text += " tabby({kind} \"white\" {kind}+99)" }
  text
}

// Each step opens a repeat or closes one, or adds a reuse or a pick. Every pick has its own
// treadle.
type Step = pick | open(Label) | close(Ending) | reuse(Label, Ending)
type Steps = List<Step> where it.size <= 14

fn drafted(steps: Steps) -> (Text, List<Node>) {
  var text = "", nodes = List<Node>(), unclosed = List<(Size, Text)>()
  var named = Map<Text, List<Node>>()
  last_close = Step.close(Ending { times: 1, is_reversed: false, tabby: none })
  for index, step in steps + List.filled(steps.size, last_close) + [Step.pick] {
    pick = Node.leaf(Pick { treadles: [index + 4], note: "weft" })
    match step {
      :pick => {
        text += " {index + 4} \"weft\""
        nodes.push(pick)
      }
      :open(label) => {
        text += if label is :unnamed { " [" } else { " [{label.name}:" }
        unclosed.push((nodes.size, if label is :unnamed { "" } else { label.name }))
      }
      :close(ending) => if unclosed.pop() is some((start, name)) {
        if nodes.size == start {
          text += " {index + 4} \"weft\""
          nodes.push(pick)
        }

        text += ending.written()
        body = nodes.split_off(start)
        named[name] = body
        nodes.push(:group(name, body, ending))
      }
      :reuse(label, ending) => if named.get(label.name) is some(body) {
        text += " [@{label.name}{ending.written()}"
        nodes.push(:group(label.name, body, ending))
      }
    }
  }

  (text, nodes)
}

fn expect_as_by_hand(steps: Steps) {
  (text, nodes) = drafted(steps)
  picks = parse(text)
  places = places_by_hand(nodes)
  expect picks.size == places.size
  for index, place in places { expect picks.locate(index) == place }
}

test "a generated draft with reuse, reversal and tabby matches the slow model" (steps: Steps) {
  expect_as_by_hand(steps)
}

fn any_ending(tabby: Small) -> Ending {
  Ending { times: each(1, 2), is_reversed: each(false, true), tabby: each(none, tabby) }
}

// Generated steps seldom reuse a repeat that has others inside it.
test "so does every mix of endings on a repeat, its reuse and the repeat around them" {
  expect_as_by_hand([
    :open(:b),
    :open(:a),
    :pick,
    :open(:unnamed),
    :pick,
    :pick,
    :pick,
    :close(any_ending(1)),
    :close(Ending { times: 1, is_reversed: false, tabby: each(none, 3) }),
    :reuse(:a, any_ending(2)),
    :close(any_ending(3)),
  ])
}

test "a damaged draft is read or refused" (position: u8, replacement: Char) {
  text =
    each("[hem: 1+3 \"red\" x2 [4 5] x3] x2 # end\n6", `[a: 3] [@a] reversed x2 tabby(1 "a" 2+4)`)
  at = Int(position) % text.size
  _ = mistake("{text[..at]}{replacement}{text[at + 1..]}")
}

// Scraps that can begin or end a comment, a name or a note, whether or not they make a sound draft.
table Scrap | text: Str {
  pick      | "1"
  comment   | "2 # hem"
  open      | "[3"
  name      | "rose: 4]"
  close     | "5] x2"
  quote     | "6 \"red"
  end_quote | "7\""
}

fn reading(text: Str) -> Text {
  found = mistake(text)
  if found == "no mistake" { woven(text) } else { found }
}

test "a draft means the same, and has its mistakes in the same place, however its lines end" {
  lines = List.filled_by(3, _ => each(Scrap.all).text)
  expect reading(lines.join(each("\r\n", "\r"))) == reading(lines.join("\n"))
}
