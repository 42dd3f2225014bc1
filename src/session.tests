import io
import system { FakeDisk }
import ./notation

with Fs, Disk, FileInfo, FileControl = FakeDisk.new()

// Runs a session on a draft of five picks, and returns the state that it ends in.
fn run(commands: [Command], fingerprint: u64 = 7) -> State {
  var session = Session.start(notation.parse("1 x5"), fingerprint, Bookmark.open("mark"))
  for command in commands { session.perform(command) }
  session.state
}

fn at(woven: Size, doubt: opening.Doubt? = none) -> State { :weaving(Position { woven, doubt }) }

test "a run resumes where the last one quit, even after a step backward" {
  expect run([:choose(2), :forward, :forward, :back, :quit]) == at(3)
  expect run([]) == at(3)
}

test "steps stop at each end of the draft" {
  expect run([:choose(0), :back]) == at(0)
  expect run(List.filled(9, Command.forward)) == at(5, :cut_short)
}

test "a run that takes no step and doesn't quit still leaves a warning" {
  _ = run([:choose(2), :quit])
  expect run([]) == at(2)
  expect run([]) == at(2, :cut_short)
}

test "a warning outlasts steps and a quit, until it's cleared" {
  _ = run([:choose(2), :forward])
  Fs.files["mark"][20] ^= 1
  expect run([:forward, :quit]) == at(3, :damaged_slot)
  expect run([:clear_warning, :quit]) == at(3)
  expect run([]) == at(3)
}

test "nothing is written until a question is answered" {
  _ = run([:choose(2), :quit])
  before = Fs.files["mark"]
  expect run([:forward, :back, :clear_warning, :choose(5), :quit], fingerprint: 8)
    == :asking(:draft_changed(Position { woven: 2 }))
  expect Fs.files["mark"] == before
}

test "an answer is kept in both slots" {
  _ = run([:choose(2), :quit])
  _ = run([:choose(4)], fingerprint: 8)
  damaged = each(0, 4096)
  Fs.files["mark"][damaged] ^= 1
  expect run([], fingerprint: 8) == at(4, :damaged_slot)
}

type Move = forward | back
type Moves = List<Move> where it.size <= 12

// `shown` is the last place that the weaver saw, and `wanted` the one that their last key asked
// for.
test "after power cuts at any moment, the place is the one shown or the one asked for" (
  rounds: [(Moves, u8, u8); 3],
) {
  _ = run([:choose(2), :quit])
  Disk.garbles_torn_writes = true
  var shown = 2, wanted = 2
  for (moves, changes_before_cut, seed) in rounds {
    Disk.power_loss_after = Int(changes_before_cut) % 30
    {
      var session = Session.start(notation.parse("1 x5"), 7, Bookmark.open("mark"))
      :weaving(resumed) = session.state else panic("it asked")
      (shown, wanted) = (resumed.woven, resumed.woven)
      for move in moves {
        wanted = (shown + if move is :forward { 1 } else { -1 }).clamp(0, 5)
        session.perform(if move is :forward { :forward } else { :back })
        shown = wanted
      }
    } catch io.Error(_) {}

    Disk.restart(seed)
    Disk.power_loss_after = -1
    :resume(found) = opening.decide(Bookmark.open("mark").slots, false, 7, 5) else panic("it asked")
    expect found.woven == shown or found.woven == wanted
    expect found.woven == wanted or found.doubt is not none
  }
}
