part of draft

// The number of picks that the weaver is told is the number in the written-out draft.
pub proof fn size_is_right(sequence: Sequence) {
  claim sequence.size == written_out(sequence.items).size

  sequence_counts(sequence)
  with_tabby_size(all_printed(sequence.items))
}

// A tabby pick is followed by a printed pick, and the pick after that never has the same turn.
pub proof fn turns_alternate(sequence: Sequence, woven: Size) {
  require woven < sequence.size
  claim if sequence.locate(woven).turn is some(turn) {
    woven + 1 < sequence.size
      and sequence.locate(woven + 1).turn is none
      and if woven + 2 < sequence.size { sequence.locate(woven + 2).turn != turn }
  }

  size_is_right(sequence)
  shots_alternate(all_printed(sequence.items), woven)
}

// A draft with no tabby is woven just as it's printed.
pub proof fn no_tabby_adds_nothing(sequence: Sequence, woven: Size) {
  require woven < sequence.size
  require every printed in all_printed(sequence.items) { printed.tabby is none }
  claim sequence.size == all_printed(sequence.items).size
  claim sequence.locate(woven).pick == all_printed(sequence.items)[woven].pick
  claim sequence.locate(woven).turn is none

  sequence_counts(sequence)
  counts_split(all_printed(sequence.items), woven)
  shots_at(all_printed(sequence.items), woven)
}

// Counting picks.

proof fn sequence_counts(sequence: Sequence) {
  claim all_printed(sequence.items).size == sequence.printed_size
  claim tabby_count(all_printed(sequence.items)) == sequence.size - sequence.printed_size

  prove every item in sequence.items { is_counted(item) } by { item_counts(item) }

  counts_of_parts(sequence.items)
}

spec fn is_counted(item: Item) -> Bool {
  printed_of(item).size == item.printed_size()
    and tabby_count(printed_of(item)) == item.size() - item.printed_size()
}

proof fn counts_of_parts(items: [Item]) {
  require every item in items { is_counted(item) }
  claim all_printed(items).size == items.sum(item => item.printed_size())
  claim tabby_count(all_printed(items))
    == items.sum(item => item.size()) - items.sum(item => item.printed_size())

  if items.size > 0 { counts_of_parts(items[..items.size - 1]) }
}

proof fn item_counts(item: Item) {
  claim is_counted(item)

  if item is :repeat(repeat) {
    prove every inner in repeat.body.items { is_counted(inner) } by { item_counts(inner) }

    counts_of_parts(repeat.body.items)
    round_counts(all_printed(repeat.body.items), repeat.manner)
    repeated_counts(round_of(all_printed(repeat.body.items), repeat.manner), repeat.manner.times)
  }
}

proof fn round_counts(body: [Printed], manner: Manner) {
  claim round_of(body, manner).size == body.size
  claim tabby_count(round_of(body, manner))
    == if manner.tabby is none { tabby_count(body) } else { body.size }

  given_count(if manner.is_reversed { body.reversed() } else { body }, manner.tabby)
}

proof fn given_count(picks: [Printed], tabby: Frozen<Tabby>?) {
  claim tabby_count(given(picks, tabby))
    == if tabby is none { tabby_count(picks) } else { picks.size }
}

proof fn repeated_counts(picks: [Printed], times: Int) {
  require times >= 0
  claim repeated(picks, times).size == times * picks.size
  claim tabby_count(repeated(picks, times)) == times * tabby_count(picks)
}

proof fn counts_split(picks: [Printed], index: Int) {
  require 0 <= index <= picks.size
  claim tabby_count(picks) == tabby_count(picks[..index]) + tabby_count(picks[index..])
}

// Finding a printed pick.

// An item's picks come straight after those of the items before it.
proof fn item_in_context(items: [Item], position: Int) {
  require 0 <= position < items.size
  claim all_printed(items[..position + 1])
    == all_printed(items[..position]) + printed_of(items[position])
  claim all_printed(items)
    == all_printed(items[..position])
      + printed_of(items[position])
      + all_printed(items[position + 1..])
}

proof fn covers_in_context(
  before: [Printed],
  picks: [Printed],
  after: [Printed],
  index: Int,
  start: Int,
  at: Int,
  ruler: Ruler,
) {
  require covers(picks, index, start, at, ruler)

  spec all = before + picks + after
  spec width = width_of(before, ruler)
  claim covers(all, before.size + index, width + start, width + at, ruler)
  claim all[before.size + index] == picks[index]
}

proof fn covers_backward(picks: [Printed], index: Int, start: Int, at: Int, ruler: Ruler) {
  require covers(picks, index, start, at, ruler)

  spec width = width_of(picks, ruler)
  spec end = start + width_of([picks[index]], ruler)
  claim covers(picks.reversed(), picks.size - 1 - index, width - end, width - 1 - at, ruler)
  claim picks.reversed()[picks.size - 1 - index] == picks[index]

  prove picks.reversed()[..picks.size - 1 - index] == picks[index + 1..].reversed()
}

proof fn covers_in_round(
  body: [Printed],
  manner: Manner,
  index: Int,
  start: Int,
  at: Int,
  ruler: Ruler,
) {
  spec ordered = if manner.is_reversed { body.reversed() } else { body }

  require manner.tabby is none or ruler is not :bare
  require covers(ordered, index, start, at, if manner.tabby is none { ruler } else { :under_tabby })

  claim covers(round_of(body, manner), index, start, at, ruler)
  claim round_of(body, manner)[index].pick == ordered[index].pick
  claim round_of(body, manner)[index].tabby == (ordered[index].tabby else manner.tabby)
}

proof fn covers_in_repeated(
  picks: [Printed],
  times: Int,
  done: Int,
  index: Int,
  start: Int,
  at: Int,
  ruler: Ruler,
) {
  require 0 <= done < times, covers(picks, index, start, at, ruler)

  spec width = done * width_of(picks, ruler)
  claim covers(repeated(picks, times), done * picks.size + index, width + start, width + at, ruler)
  claim repeated(picks, times)[done * picks.size + index] == picks[index]

  repeated_split(picks, done, times - done)
  repeated_counts(picks, done)
  covers_in_context(
    repeated(picks, done),
    picks,
    repeated(picks, times - done - 1),
    index,
    start,
    at,
    ruler,
  )
}

proof fn repeated_split(picks: [Printed], first: Int, rest: Int) {
  require first >= 0, rest >= 0
  claim repeated(picks, first + rest) == repeated(picks, first) + repeated(picks, rest)
}

// Putting the tabby in.

proof fn with_tabby_size(picks: [Printed]) {
  claim with_tabby(picks).size == width_of(picks, :woven)
}

// Where a printed pick and its tabby pick are among the woven ones.
proof fn shots_at(picks: [Printed], index: Int) {
  require 0 <= index < picks.size

  spec start = width_of(picks[..index], :woven)
  spec last = start + width_of([picks[index]], :woven) - 1
  spec shots = with_tabby(picks)
  claim last < shots.size
  claim shots[last].pick == picks[index].pick and shots[last].turn is none
  claim if picks[index].tabby is some(tabby) {
    shots[start].turn == turn_after(picks[..index])
      and shots[start].pick
        == if turn_after(picks[..index]) is :first { tabby.first } else { tabby.second }
  }

  with_tabby_size(picks[..index])
  if index < picks.size - 1 { shots_at(picks[..picks.size - 1], index) }
}

proof fn shots_alternate(picks: [Printed], at: Int) {
  spec shots = with_tabby(picks)

  require at >= 0

  claim if at < shots.size and shots[at].turn is some(turn) {
    at + 1 < shots.size
      and shots[at + 1].turn is none
      and if at + 2 < shots.size { shots[at + 2].turn != turn } else { turn_after(picks) != turn }
  }

  if picks.size > 0 { shots_alternate(picks[..picks.size - 1], at) }
}

// Along a stretch that has no bare pick, the turn depends only on the stretch's length.
proof fn turn_in_stretch(picks: [Printed], start: Int, end: Int) {
  require 0 <= start <= end <= picks.size
  require start == 0 or picks[start - 1].tabby is none
  require width_of(picks[..start], :bare) == width_of(picks[..end], :bare)
  claim (turn_after(picks[..end]) is :first) == ((end - start) % 2 == 0)
  decreases end

  if end > start { turn_in_stretch(picks, start, end - 1) }
}
