// The words that the session's claims use.
part of session

// The place that a command chooses, if it's an answer and the draft has that pick.
spec fn answer_in_draft(command: Command, picks: Size) -> Size? {
  if command is :choose(woven) and woven < picks { woven } else { none }
}

// Where a command that succeeds leaves the weaver.
spec fn state_after(state: State, command: Command, picks: Size) -> State {
  match (state, answer_in_draft(command, picks)) {
    // An answer lands on its pick as steps would have, with any warning that the weaver had.
    (:asking(_), some(woven)) => :weaving(Position { woven })
    (:choosing(was), some(woven)) => :weaving(Position { woven, doubt: was.doubt })

    // Nothing else moves them while there's a question.
    (:asking(_), none) => state
    (:choosing(was), none) => if command is :stay { :weaving(was) } else { state }

    // A step moves one pick unless the draft ends there, and only the weaver clears a warning.
    (:weaving(was), _) => match command {
      :forward => :weaving(Position { woven: min(was.woven + 1, picks), doubt: was.doubt })
      :back => :weaving(Position { woven: max(was.woven - 1, 0), doubt: was.doubt })
      :clear_warning => :weaving(Position { woven: was.woven, doubt: none })
      :ask_where => :choosing(was)
      :stay | :choose(_) | :quit => state
    }
  }
}

// While there's a question, only its answer may be saved, or a quit where the weaver was. Any other
// save is within a pick of the one before it, so losing one can't cost more.
spec fn may_save(state: State, command: Command, picks: Size, mark: Mark) -> Bool {
  is_the_answer = answer_in_draft(command, picks) == mark.woven
  match state {
    :asking(_) => is_the_answer
    :choosing(was) => is_the_answer or (command is :quit and mark.woven == was.woven)
    :weaving(was) => (mark.woven - was.woven).abs() <= 1
  }
}

spec fn is_clean_quit(state: State, command: Command) -> Bool {
  command is :quit and state.position() is some(position) and position.doubt is none
}

spec fn is_step_jump_or_quit(state: State, command: Command, picks: Size) -> Bool {
  match state {
    :asking(_) => false
    :weaving(_) => command is :forward | :back | :quit
    :choosing(_) => command is :quit or answer_in_draft(command, picks) is not none
  }
}

// What a power cut can do to a save that's under way.
type Cut = kept | dropped | torn

// How the next run begins, if the power is cut while `mark` is being saved.
spec fn after_cut(slots: Slots, mark: Mark, cut: Cut, fingerprint: u64, picks: Size) -> Opening {
  left = match cut {
    :kept => slots.holding(slots.older(), slots.next_save(mark))
    :dropped => slots
    :torn => slots.holding(slots.older(), none)
  }

  opening.decide(left, false, fingerprint, picks)
}

// However a power cut ends the save of `mark`, the next run resumes at that place, or else at the
// one that was shown, with a warning.
spec fn survives_any_cut(
  slots: Slots,
  mark: Mark,
  shown: Size,
  fingerprint: u64,
  picks: Size,
) -> Bool {
  every cut: Cut {
    after_cut(slots, mark, cut, fingerprint, picks) is :resume(found)
      and (found.woven == mark.woven or (found.woven == shown and found.doubt is not none))
  }
}

// Whether a slot is sound, and holds a place in this draft that's a pick from `woven` at most.
spec fn is_near(slot: Save?, fingerprint: u64, woven: Int, picks: Int) -> Bool {
  slot is some(save)
    and save.mark.fingerprint == fingerprint
    and save.mark.woven <= picks
    and woven - 1 <= save.mark.woven <= woven + 1
}

spec fn shows_quit(slots: Slots) -> Bool { slots.newest() is some(save) and save.mark.has_quit }

// A slot only changes by a save that's been flushed, so both of these are really on the disk.
spec fn is_rewritten(slots: Slots, found: Slots) -> Bool {
  slots.first != found.first and slots.second != found.second
}
