fn treadle(number: Treadle) -> Item { :pick(Pick { treadles: [number] }) }

fn sequence(items: [Item]) -> Sequence {
  var all = Sequence.new()
  for item in items { all.add(item) }
  all
}

fn repeat(name: Str, items: [Item], times: Times) -> Item {
  :repeat(Repeat.new(name, Frozen.of(sequence(items)), Manner { times }))
}

fn scarf() -> Sequence {
  roses = repeat("roses", [treadle(2), repeat("", [treadle(3), treadle(4)], 2)], 2)
  sequence([treadle(1), roses, treadle(5)])
}

test "nested repeats are woven in order" {
  draft = scarf()
  woven = List.filled_by(draft.size, index => draft.locate(index).pick.treadles[0])
  expect woven == [1, 2, 3, 4, 3, 4, 2, 3, 4, 3, 4, 5]
}

test "a place says how far it is through each repeat" {
  expect scarf().locate(0).repeats.is_empty()
  expect scarf().locate(8).repeats == [
    Progress { name: "roses", round: 2, rounds: 2, pick: 3, picks_per_round: 5 },
    Progress { name: "", round: 1, rounds: 2, pick: 2, picks_per_round: 2 },
  ]
}

test "a huge repeat isn't written out" {
  draft = sequence([repeat("", [treadle(1), treadle(2)], 1_000_000_000_000)])
  expect draft.locate(1_999_999_999_999).pick.treadles == [2]
}

test "more picks than can be counted are refused" {
  expect repeat("", [treadle(1), treadle(2)], Int.max_value()) fails TooManyPicks {}
  expect sequence([repeat("", [treadle(1)], Size.largest()), treadle(2)]) fails TooManyPicks {}
}

fn with_tabby_on(first: Treadle, second: Treadle, items: [Item], times: Times = 1) -> Item {
  tabby = Tabby { first: Pick { treadles: [first] }, second: Pick { treadles: [second] } }
  :repeat(Repeat.new("", Frozen.of(sequence(items)), Manner { times, tabby: Frozen.of(tabby) }))
}

test "tabby picks take turns through rounds, and start again after a bare pick" {
  draft =
    sequence([with_tabby_on(1, 2, [treadle(3)], 3), treadle(4), with_tabby_on(7, 8, [treadle(5)])])
  places = List.filled_by(draft.size, index => draft.locate(index))
  expect places.map(place => place.pick.treadles[0]) == [1, 3, 2, 3, 1, 3, 4, 7, 5]
  expect places.filter_map(place => place.turn) == [:first, :second, :first, :first]
  expect draft.highest_treadle == 8
}

test "a tabby pick is as far through each repeat as the pick after it" {
  draft =
    sequence([repeat("all", [treadle(6), with_tabby_on(1, 2, [treadle(3), treadle(4)], 2)], 1)])
  expect draft.locate(each(5, 6)).repeats == [
    Progress { name: "all", round: 1, rounds: 1, pick: 4, picks_per_round: 5 },
    Progress { name: "", round: 2, rounds: 2, pick: 1, picks_per_round: 2 },
  ]
}

test "tabby picks count toward the limit, once each" {
  half = Size.largest() / 2
  full = with_tabby_on(1, 2, [treadle(3)], half)
  expect sequence([with_tabby_on(7, 8, [full])]).size == Size.largest()
  expect with_tabby_on(1, 2, [treadle(3)], half + 1) fails TooManyPicks {}
}
