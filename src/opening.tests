import ./slots { Mark, Save }

fn saved(counter: u64, woven: Size, has_quit: Bool = false, fingerprint: u64 = 7) -> Save {
  Save { counter, mark: Mark { fingerprint, woven, has_quit } }
}

fn opening(first: Save?, second: Save?) -> Opening {
  decide(Slots { first, second }, is_empty: false, fingerprint: 7, picks: 30)
}

test "after a quit it resumes quietly, even at the end of the draft" {
  expect opening(saved(8, 30), saved(9, 30, has_quit: true)) == :resume(Position { woven: 30 })
}

test "a run that was cut short resumes from its last step, with a warning" {
  expect opening(saved(8, 12), saved(9, 11)) == :resume(Position { woven: 11, doubt: :cut_short })
  expect opening(saved(8, 12, has_quit: true), saved(9, 12))
    == :resume(Position { woven: 12, doubt: :cut_short })
}

test "with one slot damaged it resumes from the other, with a warning" {
  sound = saved(8, 12, has_quit: each(false, true))
  expect opening(sound, none) == :resume(Position { woven: 12, doubt: :damaged_slot })
  expect opening(none, sound) == :resume(Position { woven: 12, doubt: :damaged_slot })
}

test "it asks if no slot is sound" {
  expect opening(none, none) == :ask(:both_damaged)
  expect decide(Slots {}, is_empty: true, fingerprint: 7, picks: 30) == :ask(:no_bookmark)
}

test "it asks if the newest save is for another draft, even if the older is for this one" {
  expect opening(saved(8, 12), saved(9, 20, has_quit: true, fingerprint: 6))
    == :ask(:draft_changed(Position { woven: 20 }))
}

test "it asks if the place is past the end" {
  expect opening(saved(8, 31), none)
    == :ask(:draft_changed(Position { woven: 31, doubt: :damaged_slot }))
}
