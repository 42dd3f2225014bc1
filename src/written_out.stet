// What a draft means: its picks written out in full. Only claims use this.
part of draft

// A pick as it's woven. Only a tabby pick has a turn.
pub spec data Shot { pick: Pick, turn: Turn? }

// The picks in the order that they're woven. Tabby goes in last, after all reversing.
pub spec fn written_out(items: [Item]) -> [Shot] { with_tabby(all_printed(items)) }

pub spec fn all_printed(items: [Item]) -> [Printed] { items.flat_map(item => printed_of(item)) }

pub spec fn printed_of(item: Item) -> [Printed] {
  match item {
    :pick(pick) => [Printed { pick }]
    :repeat(repeat) => repeated(
      round_of(repeat.body.items.flat_map(inner => printed_of(inner)), repeat.manner),
      repeat.manner.times,
    )
  }
}

pub spec fn round_of(body: [Printed], manner: Manner) -> [Printed] {
  given(if manner.is_reversed { body.reversed() } else { body }, manner.tabby)
}

// Gives picks a tabby. One that has tabby from a repeat further in keeps that.
pub spec fn given(picks: [Printed], tabby: Frozen<Tabby>?) -> [Printed] {
  picks.map(printed => Printed { pick: printed.pick, tabby: printed.tabby else tabby })
}

pub spec fn repeated(picks: [Printed], times: Int) -> [Printed] {
  if times <= 0 { [] } else { picks + repeated(picks, times - 1) }
}

pub spec fn with_tabby(picks: [Printed]) -> [Shot] {
  last = picks.last() else return []
  before = picks[..picks.size - 1]
  own = Shot { pick: last.pick, turn: none }
  tabby = last.tabby else return with_tabby(before) + [own]
  turn = turn_after(before)
  pick = if turn is :first { tabby.first } else { tabby.second }
  with_tabby(before) + [Shot { pick, turn }, own]
}

// Turns alternate, and start again after a pick that has no tabby.
pub spec fn turn_after(picks: [Printed]) -> Turn {
  last = picks.last() else return :first
  if last.tabby is not none and turn_after(picks[..picks.size - 1]) is :first {
    :second
  } else {
    :first
  }
}
