// A draft's picks and repeats, and how to find one pick among them. Repeats are never written out,
// and a reuse shares its body, so memory grows with a draft's text and not with its cloth.
//
// A printed pick is one that isn't a tabby pick, as in a printed draft. It's bare if no tabby pick
// goes before it.
part written_out, proofs/draft

pub type Treadle = Int where it >= 1
pub type Times = Int where it >= 1

// One row of weaving: the treadles to press together, and a note such as the weft's color.
pub data Pick { treadles: List<Treadle>, note: Text = "" }

// The treadles as a draft writes them, as in "1+3".
pub fn Pick.treadling(self) -> Text { @treadles.map(treadle => "{treadle}").join("+") }

pub type Turn = first | second

// The two picks that take turns going before the printed ones.
pub data Tabby { first: Pick, second: Pick }

pub type Item = pick(Pick) | repeat(Repeat)

// Items to weave in order. `size` is the number of picks that they make, and `printed_size` leaves
// the tabby picks out.
pub type Sequence {
  items: List<Item> = [],
  pub readonly size: Size = 0,
  printed_size: Size = 0,
  pub readonly highest_treadle: Treadle = 1,
}
  claim @size == @items.sum(item => item.size())
  claim @printed_size == @items.sum(item => item.printed_size())
  claim @printed_size <= @size <= 2 * @printed_size
  claim every item in @items { item.highest_treadle() <= @highest_treadle }

// How a repeat's body is woven, which is what follows its closing bracket.
pub data Manner { times: Times = 1, is_reversed: Bool = false, tabby: Frozen<Tabby>? = none }

pub type Repeat {
  name: Text,
  body: Frozen<Sequence>,
  manner: Manner,
  size: Size,
  printed_size: Size,
}
  claim @size == @manner.times * round_size(@body, @manner)
  claim @printed_size == @manner.times * @body.printed_size
  claim @printed_size <= @size <= 2 * @printed_size

// How far a pick is through one of the repeats around it. Both numbers count from 1, in the order
// of weaving, and leave tabby picks out. `is_reversed` says that this repeat itself is marked so.
pub data Progress {
  name: Text,
  is_reversed: Bool = false,
  round: Int,
  rounds: Int,
  pick: Int,
  picks_per_round: Int,
}

// A pick, and the repeats around it from the outermost in. Only a tabby pick has a turn, and its
// repeats are those of the pick after it.
pub data Place { pick: Pick, turn: Turn? = none, repeats: List<Progress> = [] }

// What's shown beside the treadles, as in "tabby white".
pub fn Place.note(self) -> Text {
  if @turn is none { return @pick.note }
  if @pick.note.is_empty() { "tabby" } else { "tabby {@pick.note}" }
}

// The number of picks doesn't fit in a Size.
pub data TooManyPicks {}

// A printed pick, and the innermost tabby around it.
pub data Printed { pick: Pick, tabby: Frozen<Tabby>? = none }

// Ways to measure along a draft. They differ in how wide a printed pick is.
type Ruler =
  | woven        // A bare pick is 1 wide, and one with tabby is 2.
  | under_tabby  // Every pick is 2 wide, since a repeat further out gives it tabby.
  | bare         // A bare pick is 1 wide, and one with tabby is 0.

// A printed pick that has `index` others before it, and begins at `start` on the ruler.
data Found { printed: Printed, index: Int = 0, start: Int = 0, repeats: List<Progress> = [] }

spec fn is_in_range(progress: Progress) -> Bool {
  1 <= progress.round <= progress.rounds and 1 <= progress.pick <= progress.picks_per_round
}

spec fn is_found(found: Found, picks: [Printed], at: Int, ruler: Ruler) -> Bool {
  covers(picks, found.index, found.start, at, ruler) and found.printed == picks[found.index]
}

spec fn covers(picks: [Printed], index: Int, start: Int, at: Int, ruler: Ruler) -> Bool {
  0 <= index < picks.size
    and start == width_of(picks[..index], ruler)
    and start <= at < start + width_of([picks[index]], ruler)
}

spec fn width_of(picks: [Printed], ruler: Ruler) -> Int {
  match ruler {
    :woven => picks.size + tabby_count(picks)
    :under_tabby => 2 * picks.size
    :bare => picks.size - tabby_count(picks)
  }
}

spec fn tabby_count(picks: [Printed]) -> Int { picks.count(printed => printed.tabby is not none) }

spec fn fits_chart(printed: Printed, highest: Int) -> Bool {
  (every treadle in printed.pick.treadles { treadle <= highest })
    and if printed.tabby is some(tabby) {
      (every treadle in tabby.first.treadles { treadle <= highest })
        and every treadle in tabby.second.treadles { treadle <= highest }
    }
}

fn Item.size(self) -> Size {
  match self {
    :pick(_) => 1
    :repeat(repeat) => repeat.size
  }
}

fn Item.printed_size(self) -> Size {
  match self {
    :pick(_) => 1
    :repeat(repeat) => repeat.printed_size
  }
}

fn Pick.highest_treadle(self) -> Treadle { @treadles.max() else 1 }

fn Item.highest_treadle(self) -> Treadle {
  match self {
    :pick(pick) => pick.highest_treadle()
    :repeat(repeat) => repeat.highest_treadle()
  }
}

fn Repeat.highest_treadle(self) -> Treadle {
  tabby = @manner.tabby else return @body.highest_treadle
  max(@body.highest_treadle, max(tabby.first.highest_treadle(), tabby.second.highest_treadle()))
}

// The width of some printed picks that make `size` picks with their tabby.
fn Ruler.width(self, printed_size: Size, size: Size) -> Int {
  match self {
    :woven => size
    :under_tabby => 2 * printed_size
    :bare => 2 * printed_size - size
  }
}

// Under a repeat's tabby each pick gets one tabby pick, whether or not it had one already.
fn round_size(body: Sequence, manner: Manner) -> Int {
  if manner.tabby is none { body.size } else { 2 * body.printed_size }
}

pub fn Repeat.new(name: Str, take body: Frozen<Sequence>, manner: Manner) -> Repeat {
  claim fails == (manner.times * round_size(old body, manner) > Size.largest())
  claim if succeeds {
    printed_of(:repeat(result))
        == repeated(round_of(all_printed(old body.items), manner), manner.times)
      and result.name == name
  }

  product = manner.times.checked_mul(round_size(body, manner)) else fail TooManyPicks {}
  size = Size.of(product) else fail TooManyPicks {}
  printed_size = manner.times * body.printed_size
  Repeat { name, body, manner, size, printed_size }
}

pub fn Sequence.new() -> Sequence {
  claim all_printed(result.items).is_empty()

  Sequence {}
}

pub fn Sequence.add(edit self, take item: Item) {
  claim fails == (old @size + (old item).size() > Size.largest())
  claim if succeeds {
    all_printed(@items) == all_printed(old @items) + printed_of(old item)
  }

  @size = Size.of(@size + item.size()) else fail TooManyPicks {}
  @printed_size += item.printed_size()
  @highest_treadle = max(@highest_treadle, item.highest_treadle())
  @items.push(item)
}

// Finds the pick that comes after `woven` others.
pub fn Sequence.locate(self, woven: Size) -> Place {
  require woven < @size
  claim result.pick == written_out(@items)[woven].pick
  claim result.turn == written_out(@items)[woven].turn

  // The chart has a column for each treadle up to the highest, so it leaves none out.
  claim every treadle in result.pick.treadles { treadle <= @highest_treadle }
  claim every progress in result.repeats { is_in_range(progress) }

  Found { printed, index, start, repeats } = @find(woven, :woven)
  proof shots_at(all_printed(@items), index)
  if printed.tabby is some(tabby) and woven == start {
    turn = @turn_at(index, start)
    return Place { pick: if turn is :first { tabby.first } else { tabby.second }, turn, repeats }
  }

  Place { pick: printed.pick, repeats }
}

// Whose turn it is after `printed` printed picks, which make `woven` with their tabby.
fn Sequence.turn_at(self, printed: Size, woven: Size) -> Turn {
  proved require printed <= all_printed(@items).size
  proved require woven == width_of(all_printed(@items)[..printed], :woven)
  claim result == turn_after(all_printed(@items)[..printed])

  proof sequence_counts(self)

  // The stretch of tabby goes back to the last bare pick, or to the start of the draft.
  bare_picks = Ruler.bare.width(printed, woven)
  stretch_start = if bare_picks == 0 { 0 } else { @find(bare_picks - 1, :bare).index + 1 }

  proof turn_in_stretch(all_printed(@items), stretch_start, printed)
  if (printed - stretch_start) % 2 == 0 { :first } else { :second }
}

// Finds the printed pick that covers the point `at` on the ruler.
fn Sequence.find(self, at: Int, ruler: Ruler) -> Found {
  require 0 <= at < ruler.width(@printed_size, @size)
  claim is_found(result, all_printed(@items), at, ruler)
  claim fits_chart(result.printed, @highest_treadle)
  claim every progress in result.repeats { is_in_range(progress) }

  proof sequence_counts(self)
  pick_width = ruler.width(1, 1)
  var index = 0, start = 0
  for position, item in @items {
    invariant index == all_printed(@items[..position]).size
    invariant start == width_of(all_printed(@items[..position]), ruler)
    invariant start <= at

    proof item_counts(item)
    proof item_in_context(@items, position)
    match item {
      :pick(pick) => {
        if at < start + pick_width { return Found { printed: Printed { pick }, index, start } }

        index += 1
        start += pick_width
      }
      :repeat(repeat) => {
        width = ruler.width(repeat.printed_size, repeat.size)
        if at < start + width {
          found = repeat.find(at - start, ruler)
          proof covers_in_context(
            all_printed(@items[..position]),
            printed_of(item),
            all_printed(@items[position + 1..]),
            found.index,
            found.start,
            at - start,
            ruler,
          )
          return Found { ..found, index: index + found.index, start: start + found.start }
        }

        index += repeat.printed_size
        start += width
      }
    }
  }

  never
}

fn Repeat.find(self, at: Int, ruler: Ruler) -> Found {
  require 0 <= at < ruler.width(@printed_size, @size)
  claim is_found(result, printed_of(:repeat(self)), at, ruler)
  claim fits_chart(result.printed, @highest_treadle())
  claim every progress in result.repeats { is_in_range(progress) }

  // The finished rounds and the finished picks of this one add up to the printed picks before it.
  claim result.repeats.first() is some(outer)
    and (outer.round - 1) * outer.picks_per_round + (outer.pick - 1) == result.index
    and outer.picks_per_round == @body.printed_size
    and outer.rounds == @manner.times
    and outer.is_reversed == @manner.is_reversed
    and outer.name == @name

  // A repeat with tabby has no width on the bare ruler, so that one never gets here.
  inner_ruler: Ruler = if @manner.tabby is none { ruler } else { :under_tabby }
  round_width = inner_ruler.width(@body.printed_size, @body.size)
  rounds_done = at / round_width
  prove ruler.width(@printed_size, @size) == @manner.times * round_width
  var found = if @manner.is_reversed {
    @body.find_backward(at % round_width, inner_ruler)
  } else {
    @body.find(at % round_width, inner_ruler)
  }

  spec body = all_printed(@body.items)
  spec round = round_of(body, @manner)
  proof sequence_counts(@body)
  proof round_counts(body, @manner)
  proof covers_in_round(body, @manner, found.index, found.start, at % round_width, ruler)
  proof covers_in_repeated(
    round,
    @manner.times,
    rounds_done,
    found.index,
    found.start,
    at % round_width,
    ruler,
  )

  found.repeats.insert(0, Progress {
    name: @name,
    is_reversed: @manner.is_reversed,
    round: rounds_done + 1,
    rounds: @manner.times,
    pick: found.index + 1,
    picks_per_round: @body.printed_size,
  })

  if found.printed.tabby is none { found.printed.tabby = @manner.tabby }
  found.index += rounds_done * @body.printed_size
  found.start += rounds_done * round_width
  found
}

// The same as `find`, if the picks were in the opposite order.
fn Sequence.find_backward(self, at: Int, ruler: Ruler) -> Found {
  require 0 <= at < ruler.width(@printed_size, @size)
  claim is_found(result, all_printed(@items).reversed(), at, ruler)
  claim fits_chart(result.printed, @highest_treadle)
  claim every progress in result.repeats { is_in_range(progress) }

  width = ruler.width(@printed_size, @size)
  found = @find(width - 1 - at, ruler)
  proof sequence_counts(self)
  proof covers_backward(all_printed(@items), found.index, found.start, width - 1 - at, ruler)
  end = found.start + ruler.width(1, if found.printed.tabby is none { 1 } else { 2 })
  Found {
    printed: found.printed,
    index: @printed_size - 1 - found.index,
    start: width - end,
    repeats: found.repeats.map(inner => inner.from_the_end()),
  }
}

// The same pick, counted as it's met when a repeat around this one is reversed.
fn Progress.from_the_end(self) -> Progress {
  Progress { ..self, round: @rounds - @round + 1, pick: @picks_per_round - @pick + 1 }
}
