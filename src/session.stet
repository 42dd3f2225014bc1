// One run at the loom: where the weaver is, and what each of their commands does and saves.
part proofs/session

import ./bookmark { Bookmark }
import ./draft { Sequence }
import ./opening { Opening, Position, Question }
import ./slots { Mark, Save, Slots }

pub type State =
  | asking(Question)  // The run began with no place that it could trust.
  | weaving(Position)
  | choosing(Position)  // The weaver is still here, and is choosing a pick to go to.

// Where the weaver is, if that's known.
pub fn State.position(self) -> Position? {
  match self {
    :asking(_) => none
    :weaving(position) | :choosing(position) => position
  }
}

pub type Command =
  | forward
  | back
  | clear_warning        // The weaver has checked the cloth.
  | ask_where            // Opens the question of which pick to go to.
  | stay                 // Closes it with no answer.
  | choose(woven: Size)  // The answer to either question.
  | quit

pub type Session {
  pub readonly picks: Sequence,
  pub readonly state: State,
  // Where a jump was going, if only its first save was made.
  pub readonly half_saved: Size? = none,
  fingerprint: u64,
  bookmark: Bookmark,
}
  // The place that the weaver sees is in the draft. It's the newest one saved, unless a jump
  // failed halfway.
  claim if @state.position() is some(position) {
    position.woven <= @picks.size
      and is_saved(@bookmark.slots(), @fingerprint, @half_saved else position.woven)
  }
  // If either slot were lost now, the other would resume within a pick of that place.
  claim if @state.position() is some(position) and @half_saved is none {
    is_near(@bookmark.slots().first, @fingerprint, position.woven, @picks.size)
      and is_near(@bookmark.slots().second, @fingerprint, position.woven, @picks.size)
  }

spec fn is_saved(slots: Slots, fingerprint: u64, woven: Int) -> Bool {
  slots.newest() is some(save) and save.mark.fingerprint == fingerprint and save.mark.woven == woven
}

pub fn Session.start(take picks: Sequence, fingerprint: u64, take bookmark: Bookmark) -> Session {
  spec begins =
    opening.decide(old bookmark.slots(), old bookmark.was_empty, fingerprint, old picks.size)
  claim if succeeds {
    match begins {
      :ask(question) => result.state == :asking(question)
      :resume(position) => result.state == :weaving(position)
    }
  }

  claim before Bookmark.save(_, mark) {
    begins is :resume(position) and mark.woven == position.woven
  }

  claim if succeeds {
    result.picks == old picks and result.fingerprint == fingerprint and result.half_saved is none
  }

  // A power cut in those saves costs nothing, and doesn't take a warning away.
  claim before Bookmark.save(saved, mark) {
    every cut: Cut {
      begins is :resume(position)
        and after_cut(saved.slots(), mark, cut, fingerprint, old picks.size) is :resume(found)
        and found.woven == position.woven
        and (found.doubt is not none or position.doubt is none)
    }
  }

  // What was read may only be in memory, so no place is shown while a slot is as it was found.
  claim if succeeds and result.state is :weaving(_) {
    is_rewritten(result.bookmark.slots(), old bookmark.slots())
  }

  // From here on, the bookmark shows that a run is under way.
  claim if succeeds and begins is :resume(_) {
    result.bookmark.slots().newest()?.mark.has_quit == false
  }

  state: State = match opening.decide(
    bookmark.slots(),
    bookmark.was_empty,
    fingerprint,
    picks.size,
  ) {
    :ask(question) => :asking(question)
    :resume(position) => {
      // The place goes in both slots, since a failed flush may have left the newest in memory only.
      bookmark.save(Mark { fingerprint, woven: position.woven })
      bookmark.save(Mark { fingerprint, woven: position.woven })
      :weaving(position)
    }
  }

  Session { picks, state, fingerprint, bookmark }
}

// A command that makes no sense in the current state does nothing. If a save fails or the bookmark
// has been changed, the state stays as it was, and the session has to end.
pub fn Session.perform(edit self, command: Command) {
  require @half_saved is none

  // proofs/session.stet defines the words in these claims.
  claim @picks == old @picks and @fingerprint == old @fingerprint
  claim @state == if succeeds { state_after(old @state, command, @picks.size) } else { old @state }

  // Only the bookmark can fail a command. A step, jump or quit always checks it.
  claim fails == (Bookmark.save failed _ or Bookmark.check_unchanged failed _)
  claim if command is :clear_warning | :ask_where | :stay { succeeds }
  claim if succeeds and is_step_jump_or_quit(old @state, command, @picks.size) {
    Bookmark.check_unchanged returned _
  }

  // An answer goes in both slots, and only one that fails can be left half saved.
  spec has_question = old @state is not :weaving(_)
  claim if @half_saved is some(woven) { fails and has_question and command == :choose(woven) }
  claim if succeeds and has_question and answer_in_draft(command, @picks.size) is not none {
    is_rewritten(@bookmark.slots(), old @bookmark.slots())
  }

  // Each save is one that the command calls for, and until a quit, a power cut in it is safe.
  spec had_quit = shows_quit(old @bookmark.slots())
  claim before Bookmark.save(_, mark) { may_save(old @state, command, old @picks.size, mark) }
  claim before Bookmark.save(saved, mark) {
    if (old @state).position() is some(was) and not had_quit {
      survives_any_cut(saved.slots(), mark, was.woven, old @fingerprint, old @picks.size)
    }
  }

  // A quit with no warning on the screen spares the next run a warning, and nothing else does.
  claim before Bookmark.save(_, mark) {
    if mark.has_quit { is_clean_quit(old @state, command) }
  }

  claim if succeeds and @state is not :asking(_) and (old @state is :asking(_) or not had_quit) {
    shows_quit(@bookmark.slots()) == is_clean_quit(@state, command)
  }

  match (@state, command) {
    (:asking(_), :choose(woven)) if woven < @picks.size => @jump_to(Position { woven })
    (:weaving(position), :forward) if position.woven < @picks.size =>
      @step_to(Position { ..position, woven: position.woven + 1 })
    (:weaving(position), :back) if position.woven > 0 =>
      @step_to(Position { ..position, woven: position.woven - 1 })
    (:weaving(position), :clear_warning) => @state = :weaving(Position { ..position, doubt: none })
    (:weaving(position), :ask_where) => @state = :choosing(position)
    (:choosing(position), :stay) => @state = :weaving(position)
    (:choosing(position), :choose(woven)) if woven < @picks.size =>
      @jump_to(Position { ..position, woven })
    (:weaving(position) | :choosing(position), :quit) if position.doubt is none =>
      @bookmark.save(Mark { fingerprint: @fingerprint, woven: position.woven, has_quit: true })
    // A step at the draft's edge and a quit under a warning have nothing to save.
    (:weaving(_), :forward | :back | :quit) | (:choosing(_), :quit) => @bookmark.check_unchanged()
    else => {}
  }
}

fn Session.jump_to(edit self, position: Position) {
  require position.woven < @picks.size

  // The place goes in both slots, so that neither is left damaged, in another draft or far away.
  mark = Mark { fingerprint: @fingerprint, woven: position.woven }
  @bookmark.save(mark)

  // If the second save fails, this stays set, since the next run will resume from the first.
  @half_saved = position.woven
  @bookmark.save(mark)
  @half_saved = none
  @state = :weaving(position)
}

fn Session.step_to(edit self, position: Position) {
  require position.woven <= @picks.size
  proved require @half_saved is none
  proved require is_near(@bookmark.slots().newest(), @fingerprint, position.woven, @picks.size)

  @bookmark.save(Mark { fingerprint: @fingerprint, woven: position.woven })
  @state = :weaving(position)
}
