// The words that the session's claims use.
part of session

spec fn is_step_jump_or_quit(state: State, command: Command, picks: Int) -> Bool {
  match state {
    :asking(_) => false
    :weaving(_) => command is :forward | :back | :quit
    :choosing(_) => command is :quit or (command is :choose(woven) and woven < picks)
  }
}

// What a power cut can do to a save that's under way.
type Cut = kept | dropped | torn

// How the next run begins, if the power is cut while `mark` is being saved.
spec fn after_cut(slots: Slots, mark: Mark, cut: Cut, fingerprint: u64, picks: Size) -> Opening {
  left = match cut {
    :kept => slots.holding(slots.older(), slots.next_save(mark))
    :dropped => slots
    :torn => slots.holding(slots.older(), none)
  }

  opening.decide(left, false, fingerprint, picks)
}

// Whether a slot is sound, and holds a place in this draft that's a pick from `woven` at most.
spec fn is_near(slot: Save?, fingerprint: u64, woven: Int, picks: Int) -> Bool {
  slot is some(save)
    and save.mark.fingerprint == fingerprint
    and save.mark.woven <= picks
    and woven - 1 <= save.mark.woven <= woven + 1
}

spec fn shows_quit(slots: Slots) -> Bool { slots.newest() is some(save) and save.mark.has_quit }

// A slot only changes by a save that's been flushed, so both of these are really on the disk.
spec fn is_rewritten(slots: Slots, found: Slots) -> Bool {
  slots.first != found.first and slots.second != found.second
}
