// A draft's picks and repeats, and how to find one pick among them. Repeats are never written out,
// and a reuse shares its body, so memory grows with a draft's text and not with its cloth.
part proofs/draft

pub type Treadle = Int where it >= 1
pub type Times = Int where it >= 1

// One row of weaving: the treadles to press together, and a note such as the weft's color.
pub data Pick { treadles: List<Treadle>, note: Text = "" }

// The treadles as a draft writes them, as in "1+3".
pub fn Pick.treadling(self) -> Text { @treadles.map(treadle => "{treadle}").join("+") }

pub type Item = pick(Pick) | repeat(Repeat)

// Items to weave in order. `size` is the number of picks that they make.
pub type Sequence {
  items: List<Item> = [],
  pub readonly size: Size = 0,
  pub readonly highest_treadle: Treadle = 1,
}
  claim @size == @items.sum(item => item.size())
  claim every item in @items { item.highest_treadle() <= @highest_treadle }

// How a repeat's body is woven, which is what follows its closing bracket.
pub data Manner { times: Times = 1, is_reversed: Bool = false }

pub type Repeat { name: Text, body: Frozen<Sequence>, manner: Manner, size: Size }
  claim @size == @manner.times * @body.size

// How far a pick is through one of the repeats around it. Both numbers count from 1, in the order
// of weaving. `is_reversed` says that this repeat itself is marked so.
pub data Progress {
  name: Text,
  is_reversed: Bool = false,
  round: Int,
  rounds: Int,
  pick: Int,
  picks_per_round: Int,
}

// A pick, and the repeats around it from the outermost in.
pub data Place { pick: Pick, repeats: List<Progress> = [] }

// The number of picks doesn't fit in a Size.
pub data TooManyPicks {}

// The picks in the order that they're woven, with every repeat written out in full.
pub spec fn written_out(items: [Item]) -> [Pick] { items.flat_map(item => picks_of(item)) }

pub spec fn picks_of(item: Item) -> [Pick] {
  match item {
    :pick(pick) => [pick]
    :repeat(repeat) => repeated(
      round_of(repeat.body.items.flat_map(inner => picks_of(inner)), repeat.manner),
      repeat.manner.times,
    )
  }
}

pub spec fn round_of(body: [Pick], manner: Manner) -> [Pick] {
  if manner.is_reversed { body.reversed() } else { body }
}

pub spec fn repeated(picks: [Pick], times: Int) -> [Pick] {
  if times <= 0 { [] } else { picks + repeated(picks, times - 1) }
}

spec fn is_in_range(progress: Progress) -> Bool {
  1 <= progress.round <= progress.rounds and 1 <= progress.pick <= progress.picks_per_round
}

fn Item.size(self) -> Size {
  match self {
    :pick(_) => 1
    :repeat(repeat) => repeat.size
  }
}

fn Item.highest_treadle(self) -> Treadle {
  match self {
    :pick(pick) => pick.treadles.max() else 1
    :repeat(repeat) => repeat.body.highest_treadle
  }
}

pub fn Repeat.new(name: Str, take body: Frozen<Sequence>, manner: Manner) -> Repeat {
  claim fails == (manner.times * old body.size > Size.largest())
  claim if succeeds {
    picks_of(:repeat(result))
        == repeated(round_of(written_out(old body.items), manner), manner.times)
      and result.name == name
  }

  product = manner.times.checked_mul(body.size) else fail TooManyPicks {}
  size = Size.of(product) else fail TooManyPicks {}
  Repeat { name, body, manner, size }
}

pub fn Sequence.new() -> Sequence {
  claim written_out(result.items).is_empty()

  Sequence {}
}

pub fn Sequence.add(edit self, take item: Item) {
  claim fails == (old @size + (old item).size() > Size.largest())
  claim if succeeds {
    written_out(@items) == written_out(old @items) + picks_of(old item)
  }

  @size = Size.of(@size + item.size()) else fail TooManyPicks {}
  @highest_treadle = max(@highest_treadle, item.highest_treadle())
  @items.push(item)
}

// Finds the pick that comes after `woven` others.
pub fn Sequence.locate(self, woven: Size) -> Place {
  require woven < @size
  claim result.pick == written_out(@items)[woven]

  // The chart has a column for each treadle up to the highest, so it leaves none out.
  claim every treadle in result.pick.treadles { treadle <= @highest_treadle }
  claim every progress in result.repeats { is_in_range(progress) }

  var offset = woven
  for index, item in @items {
    // `offset` counts from the start of this item.
    invariant offset == woven - @items[..index].sum(done => done.size())

    proof item_in_context(@items, index, offset)
    if offset < item.size() {
      return match item {
        :pick(pick) => Place { pick }
        :repeat(repeat) => repeat.locate(offset)
      }
    }

    offset -= item.size()
  }

  never
}

fn Repeat.locate(self, woven: Size) -> Place {
  require woven < @size
  claim result.pick == picks_of(:repeat(self))[woven]
  claim every treadle in result.pick.treadles { treadle <= @body.highest_treadle }
  claim every progress in result.repeats { is_in_range(progress) }

  // The finished rounds and the finished picks of this one add up to what's woven.
  claim result.repeats.first() is some(outer)
    and (outer.round - 1) * outer.picks_per_round + (outer.pick - 1) == woven
    and outer.picks_per_round == @body.size
    and outer.rounds == @manner.times
    and outer.is_reversed == @manner.is_reversed
    and outer.name == @name

  proof size_is_right(@body)
  proof repeated_wraps(round_of(written_out(@body.items), @manner), @manner.times, woven)
  offset = woven % @body.size
  var place = @body.locate(if @manner.is_reversed { @body.size - 1 - offset } else { offset })
  if @manner.is_reversed {
    place.repeats = place.repeats.map(inner => inner.from_the_end())
  }

  place.repeats.insert(0, Progress {
    name: @name,
    is_reversed: @manner.is_reversed,
    round: woven / @body.size + 1,
    rounds: @manner.times,
    pick: offset + 1,
    picks_per_round: @body.size,
  })

  place
}

// The same pick, counted as it's met when a repeat around this one is reversed.
fn Progress.from_the_end(self) -> Progress {
  Progress { ..self, round: @rounds - @round + 1, pick: @picks_per_round - @pick + 1 }
}
