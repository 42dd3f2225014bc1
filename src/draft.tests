fn treadle(number: Treadle) -> Item { :pick(Pick { treadles: [number] }) }

fn sequence(items: [Item]) -> Sequence {
  var all = Sequence.new()
  for item in items { all.add(item) }
  all
}

fn repeat(name: Str, items: [Item], times: Times) -> Item {
  :repeat(Repeat.new(name, Frozen.of(sequence(items)), Manner { times }))
}

fn scarf() -> Sequence {
  roses = repeat("roses", [treadle(2), repeat("", [treadle(3), treadle(4)], 2)], 2)
  sequence([treadle(1), roses, treadle(5)])
}

test "nested repeats are woven in order" {
  draft = scarf()
  woven = List.filled_by(draft.size, index => draft.locate(index).pick.treadles[0])
  expect woven == [1, 2, 3, 4, 3, 4, 2, 3, 4, 3, 4, 5]
}

test "a place says how far it is through each repeat" {
  expect scarf().locate(0).repeats.is_empty()
  expect scarf().locate(8).repeats == [
    Progress { name: "roses", round: 2, rounds: 2, pick: 3, picks_per_round: 5 },
    Progress { name: "", round: 1, rounds: 2, pick: 2, picks_per_round: 2 },
  ]
}

test "a huge repeat isn't written out" {
  draft = sequence([repeat("", [treadle(1), treadle(2)], 1_000_000_000_000)])
  expect draft.locate(1_999_999_999_999).pick.treadles == [2]
}

test "more picks than can be counted are refused" {
  expect repeat("", [treadle(1), treadle(2)], Int.max_value()) fails TooManyPicks {}
  expect sequence([repeat("", [treadle(1)], Size.largest()), treadle(2)]) fails TooManyPicks {}
}
