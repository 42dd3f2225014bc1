// Decides how a run begins: by resuming, perhaps with a warning, or by asking for the place.
import ./slots { Slots }

// Why the saved place may not match the cloth.
pub type Doubt =
  | damaged_slot  // The latest save may be the one that was torn.
  | cut_short     // The weaver didn't quit, so a save may have been lost without a trace.

pub data Position { woven: Size, doubt: Doubt? = none }

// Why the weaver has to choose. A changed draft comes with the position in the old one.
pub type Question = no_bookmark | both_damaged | draft_changed(Position)

pub type Opening = resume(Position) | ask(Question)

// `fingerprint` and `picks` describe the draft as it is now.
pub fn decide(slots: Slots, is_empty: Bool, fingerprint: u64, picks: Size) -> Opening {
  // It resumes just when the newest sound save is a place in this draft, and from that place.
  claim (result is :resume(_))
    == (slots.newest() is some(save)
      and save.mark.fingerprint == fingerprint
      and save.mark.woven <= picks)
  claim if result is :resume(position) { position.woven == slots.newest()?.mark.woven }

  // There's a warning unless both slots are sound and the weaver quit.
  claim if result is :resume(position) | :ask(:draft_changed(position)) {
    (position.doubt is none)
      == (slots.first is not none
        and slots.second is not none
        and slots.newest()?.mark.has_quit == true)
  }

  save = slots.newest() else return :ask(if is_empty { :no_bookmark } else { :both_damaged })
  position = Position {
    woven: save.mark.woven,
    doubt: doubt(slots.has_damage(), save.mark.has_quit),
  }

  // A place past the end can only come from another draft, whatever its fingerprint.
  is_same_draft = save.mark.fingerprint == fingerprint and position.woven <= picks
  if is_same_draft { :resume(position) } else { :ask(:draft_changed(position)) }
}

table doubt(has_damage: Bool, has_quit: Bool) -> Doubt? {
  true  | _     => :damaged_slot
  false | false => :cut_short
  false | true  => none
}
