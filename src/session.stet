// One run at the loom: where the weaver is, and what each of their commands does and saves.
part proofs/session

import ./bookmark { Bookmark }
import ./draft { Sequence }
import ./opening { Opening, Position, Question }
import ./slots { Mark, Save, Slots }

pub type State =
  | asking(Question)  // The run began with no place that it could trust.
  | weaving(Position)
  | choosing(Position)  // The weaver is still here, and is choosing a pick to go to.

// Where the weaver is, if that's known.
pub fn State.position(self) -> Position? {
  match self {
    :asking(_) => none
    :weaving(position) | :choosing(position) => position
  }
}

pub type Command =
  | forward
  | back
  | clear_warning        // The weaver has checked the cloth.
  | ask_where            // Opens the question of which pick to go to.
  | stay                 // Closes it with no answer.
  | choose(woven: Size)  // The answer to either question.
  | quit

pub type Session {
  pub readonly picks: Sequence,
  pub readonly state: State,
  // Where a jump was going, if only its first save was made.
  pub readonly half_saved: Size? = none,
  fingerprint: u64,
  bookmark: Bookmark,
}
  // The place that the weaver sees is in the draft. It's the newest one saved, unless a jump
  // failed halfway.
  claim if @state.position() is some(position) {
    position.woven <= @picks.size
      and is_saved(@bookmark.slots(), @fingerprint, @half_saved else position.woven)
  }
  // If either slot were lost now, the other would resume within a pick of that place.
  claim if @state.position() is some(position) and @half_saved is none {
    is_near(@bookmark.slots().first, @fingerprint, position.woven, @picks.size)
      and is_near(@bookmark.slots().second, @fingerprint, position.woven, @picks.size)
  }

spec fn is_saved(slots: Slots, fingerprint: u64, woven: Int) -> Bool {
  slots.newest() is some(save) and save.mark.fingerprint == fingerprint and save.mark.woven == woven
}

pub fn Session.start(take picks: Sequence, fingerprint: u64, take bookmark: Bookmark) -> Session {
  spec begins =
    opening.decide(old bookmark.slots(), old bookmark.was_empty, fingerprint, old picks.size)
  claim if succeeds {
    match begins {
      :ask(question) => result.state == :asking(question)
      :resume(position) => result.state == :weaving(position)
    }
  }

  claim before Bookmark.save(_, mark) {
    begins is :resume(position) and mark.woven == position.woven
  }

  claim if succeeds {
    result.picks == old picks and result.fingerprint == fingerprint and result.half_saved is none
  }

  // A power cut in those saves costs nothing, and doesn't take a warning away.
  claim before Bookmark.save(saved, mark) {
    every cut: Cut {
      begins is :resume(position)
        and after_cut(saved.slots(), mark, cut, fingerprint, old picks.size) is :resume(found)
        and found.woven == position.woven
        and (found.doubt is not none or position.doubt is none)
    }
  }

  // What was read may only be in memory, so no place is shown while a slot is as it was found.
  claim if succeeds and result.state is :weaving(_) {
    is_rewritten(result.bookmark.slots(), old bookmark.slots())
  }

  // From here on, the bookmark shows that a run is under way.
  claim if succeeds and begins is :resume(_) {
    result.bookmark.slots().newest()?.mark.has_quit == false
  }

  state: State = match opening.decide(
    bookmark.slots(),
    bookmark.was_empty,
    fingerprint,
    picks.size,
  ) {
    :ask(question) => :asking(question)
    :resume(position) => {
      // The place goes in both slots, since a failed flush may have left the newest in memory only.
      bookmark.save(Mark { fingerprint, woven: position.woven })
      bookmark.save(Mark { fingerprint, woven: position.woven })
      :weaving(position)
    }
  }

  Session { picks, state, fingerprint, bookmark }
}

// A command that makes no sense in the current state does nothing. If a save fails or the bookmark
// has been changed, the state stays as it was, and the session has to end.
pub fn Session.perform(edit self, command: Command) {
  require @half_saved is none

  claim fails == (Bookmark.save failed _ or Bookmark.check_unchanged failed _)
  claim if fails { @state == old @state }
  claim if @half_saved is some(woven) {
    fails and command == :choose(woven) and old @state is not :weaving(_)
  }

  claim @picks == old @picks and @fingerprint == old @fingerprint

  // No step, jump or quit goes through without a look at the bookmark, even if it saves nothing.
  claim if succeeds and is_step_jump_or_quit(old @state, command, @picks.size) {
    Bookmark.check_unchanged returned _
  }

  // While there's a question, only an answer that's in the draft saves anything or ends it.
  claim if old @state is :asking(_) and not (command is :choose(woven) and woven < @picks.size) {
    Bookmark.save never called and @state == old @state
  }

  claim if succeeds
      and old @state is :asking(_)
      and command is :choose(woven)
      and woven < @picks.size {
    @state == :weaving(Position { woven })
      and is_rewritten(@bookmark.slots(), old @bookmark.slots())
  }

  claim before Bookmark.save(_, mark) {
    if old @state is :asking(_) { command == :choose(mark.woven) }
  }

  // While the weaver is choosing where to go, only a pick of the draft moves them, and only that
  // or a quit saves anything.
  claim if old @state is :choosing(was)
      and not (command is :choose(woven) and woven < @picks.size) {
    @state == (if command is :stay { State.weaving(was) } else { State.choosing(was) })
      and (command is :quit or Bookmark.save never called)
  }

  claim before Bookmark.save(_, mark) {
    if old @state is :choosing(was) {
      command == :choose(mark.woven) or (command is :quit and mark.woven == was.woven)
    }
  }

  // They land on that pick as steps would have left them, with any warning that they had.
  claim if succeeds
      and old @state is :choosing(was)
      and command is :choose(woven)
      and woven < @picks.size {
    @state == :weaving(Position { woven, doubt: was.doubt })
      and is_rewritten(@bookmark.slots(), old @bookmark.slots())
  }

  // That question opens when it's asked for, and at no other time.
  claim if old @state is :weaving(_) { (@state is :choosing(_)) == (command is :ask_where) }

  // A step moves one pick unless the draft ends there, and only the weaver clears a warning.
  claim if succeeds and old @state is :weaving(was) {
    @state.position() is some(now)
      and now.woven == match command {
        :forward => min(was.woven + 1, @picks.size)
        :back => max(was.woven - 1, 0)
        :clear_warning | :ask_where | :stay | :choose(_) | :quit => was.woven
      }
      and (now.doubt == was.doubt or command is :clear_warning)
  }

  claim if command is :clear_warning and @state is :weaving(now) { now.doubt is none }

  // No step's save is over a pick away from the one before it, so losing one can't cost more.
  claim before Bookmark.save(_, mark) {
    if old @state is :weaving(was) { (mark.woven - was.woven).abs() <= 1 }
  }

  // However a power cut ends a save, the next run resumes at the place that was shown or the one
  // that was asked for, and warns unless it's the one that was asked for.
  claim before Bookmark.save(saved, mark) {
    every cut: Cut {
      if (old @state).position() is some(was) and not shows_quit(old @bookmark.slots()) {
        after_cut(saved.slots(), mark, cut, old @fingerprint, old @picks.size) is :resume(found)
          and (found.woven == mark.woven or (found.woven == was.woven and found.doubt is not none))
      }
    }
  }

  // That holds until the weaver quits, which spares the next run a warning if there's none now.
  claim if succeeds
      and @state.position() is some(now)
      and (old @state is :asking(_) or not shows_quit(old @bookmark.slots())) {
    shows_quit(@bookmark.slots()) == (command is :quit and now.doubt is none)
  }

  // Only a quit with no warning on the screen spares the next run a warning.
  claim before Bookmark.save(_, mark) {
    if mark.has_quit {
      command is :quit and (old @state).position() is some(was) and was.doubt is none
    }
  }

  match (@state, command) {
    (:asking(_), :choose(woven)) if woven < @picks.size => @jump_to(Position { woven })
    (:weaving(position), :forward) if position.woven < @picks.size =>
      @move_to(Position { ..position, woven: position.woven + 1 })
    (:weaving(position), :back) if position.woven > 0 =>
      @move_to(Position { ..position, woven: position.woven - 1 })
    (:weaving(position), :clear_warning) => @state = :weaving(Position { ..position, doubt: none })
    (:weaving(position), :ask_where) => @state = :choosing(position)
    (:choosing(position), :stay) => @state = :weaving(position)
    (:choosing(position), :choose(woven)) if woven < @picks.size =>
      @jump_to(Position { ..position, woven })
    (:weaving(position) | :choosing(position), :quit) if position.doubt is none =>
      @bookmark.save(Mark { fingerprint: @fingerprint, woven: position.woven, has_quit: true })
    // A step at the draft's edge and a quit under a warning have nothing to save.
    (:weaving(_), :forward | :back | :quit) | (:choosing(_), :quit) => @bookmark.check_unchanged()
    else => {}
  }
}

fn Session.jump_to(edit self, position: Position) {
  require position.woven < @picks.size

  // The place goes in both slots, so that neither is left damaged, in another draft or far away.
  @bookmark.save(Mark { fingerprint: @fingerprint, woven: position.woven })
  @half_saved = position.woven
  @move_to(position)
}

fn Session.move_to(edit self, position: Position) {
  require position.woven <= @picks.size
  proved require is_near(@bookmark.slots().newest(), @fingerprint, position.woven, @picks.size)

  @bookmark.save(Mark { fingerprint: @fingerprint, woven: position.woven })
  @state = :weaving(position)
  @half_saved = none
}
