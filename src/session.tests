import io
import system { FakeDisk }
import ./notation

with Fs, Disk, FileInfo, FileControl = FakeDisk.new()

// Starts a session on a draft of five picks. It opens the bookmark unless it's given one.
fn start(fingerprint: u64 = 7, take bookmark: Bookmark? = none) -> Session {
  Session.start(notation.parse("1 x5"), fingerprint, bookmark else Bookmark.open("mark"))
}

// Runs a session, and returns the state that it ends in.
fn run(commands: [Command], fingerprint: u64 = 7) -> State {
  var session = start(fingerprint)
  for command in commands { session.perform(command) }
  session.state
}

fn at(woven: Size, doubt: opening.Doubt? = none) -> State { :weaving(Position { woven, doubt }) }

test "a run resumes where the last one quit, even after a step backward" {
  expect run([:choose(2), :forward, :forward, :back, :quit]) == at(3)
  expect run([]) == at(3)
}

test "steps stop at each end of the draft" {
  expect run([:choose(0), :back]) == at(0)
  expect run(List.filled(9, Command.forward)) == at(5, :cut_short)
}

test "a run that takes no step and doesn't quit still leaves a warning" {
  _ = run([:choose(2), :quit])
  expect run([]) == at(2)
  expect run([]) == at(2, :cut_short)
}

test "a warning outlasts steps and a quit, until it's cleared" {
  _ = run([:choose(2), :forward])
  Fs.files["mark"][20] ^= 1
  expect run([:forward, :quit]) == at(3, :damaged_slot)
  expect run([:clear_warning, :quit]) == at(3)
  expect run([]) == at(3)
}

test "nothing is written until a question is answered" {
  _ = run([:choose(2), :quit])
  before = Fs.files["mark"]
  expect run(
    [:forward, :back, :clear_warning, :ask_where, :stay, :choose(5), :quit],
    fingerprint: 8,
  ) == :asking(:draft_changed(Position { woven: 2 }))
  expect Fs.files["mark"] == before
}

test "an answer is kept in both slots" {
  _ = run([:choose(2), :quit])
  _ = run([:choose(4)], fingerprint: 8)
  damaged = each(0, 4096)
  Fs.files["mark"][damaged] ^= 1
  expect run([], fingerprint: 8) == at(4, :damaged_slot)
}

test "nothing moves or is written while the weaver is choosing where to go" {
  _ = run([:choose(2)])
  var session = start()
  before = Fs.files["mark"]
  for command in [Command.ask_where, :forward, :back, :clear_warning, :ask_where, :choose(5)] {
    session.perform(command)
    expect session.state == :choosing(Position { woven: 2, doubt: :cut_short })
  }

  session.perform(:stay)
  expect session.state == at(2, :cut_short) and Fs.files["mark"] == before
}

test "a quit while choosing is like any other, with a warning or without" {
  _ = run([:choose(2), :ask_where, :quit])
  expect run([]) == at(2)
  _ = run([:ask_where, :quit])
  expect run([]) == at(2, :cut_short)
}

test "a jump is kept in both slots, wherever it goes" {
  (from, to) = (each(0..5), each(0..5))
  expect run([:choose(from), :ask_where, :choose(to)]) == at(to)
  damaged = each(0, 4096)
  Fs.files["mark"][damaged] ^= 1
  expect run([]) == at(to, :damaged_slot)
}

test "a warning outlasts a jump, and the quit after it" {
  _ = run([:choose(0)])
  expect run([:ask_where, :choose(4), :quit]) == at(4, :cut_short)
  expect run([]) == at(4, :cut_short)
}

// Only about one seed in twenty garbles the sector that holds a slot's record.
const seeds = 100

// Starts a run, and cuts the power after that many of its changes. The seed says what's lost.
fn lose_power_at_startup(changes: Int, seed: Int) {
  Disk.garbles_torn_writes = true
  Disk.power_loss_after = changes
  _ = start() catch io.Error(_) {}
  Disk.restart(seed)
  Disk.power_loss_after = -1
}

// This is why a run can't begin by writing its newest slot again, in case that's only in memory.
test "a second power cut, as the next run starts, doesn't cost a second pick" {
  _ = run([:choose(1), :forward])
  var session = start()
  session.perform(:forward)
  Disk.power_loss_after = 1
  expect session.perform(:forward) fails io.Error { .. }
  Disk.restart(0)

  lose_power_at_startup(each(0..8), each(0..seeds))
  expect run([]) is :weaving(Position { woven: 3, doubt: some(_) })
}

type FailedFlush =
  | blanked         // The slot is blanked afterward, as it should be.
  | blanking_fails  // The disk refuses that too.
  | after_a_kill    // The run is killed before it flushes, and the next run's flush fails.

// Weaves from 1 to 3 in a new bookmark, and then fails to flush the step to 4.
fn fail_a_flush(how: FailedFlush) {
  io.remove("mark")
  _ = run([:choose(1), :forward])
  var session = start()
  session.perform(:forward)

  if how is :after_a_kill {
    saved = session.bookmark.slots()
    block = slots.encode(saved.next_save(Mark { fingerprint: 7, woven: 4 }))
    io.open_to_write("mark").write_at(saved.older().offset, block)
    Disk.kill_process()
    Disk.syncs_before_failure = 1  // The folder is flushed first.
    expect start() fails io.Error { reason: :other, .. }
    Disk.syncs_before_failure = none
  } else {
    Disk.failing_syncs = 1
    if how is :blanking_fails { Disk.open.answer_next(:failed(:read_only)) }
    expect session.perform(:forward) fails io.Error { reason: :other, .. }
  }
}

// Every place that a power cut can then leave, if it comes as the next run starts. Each has to come
// with a warning.
fn places_after(how: FailedFlush) -> List<Size> {
  var places = Set<Size>()
  for changes in 0..8 {
    for seed in 0..seeds {
      fail_a_flush(how)
      lose_power_at_startup(changes, seed)
      :weaving(resumed) = run([]) else panic("it asked")
      expect resumed.doubt is not none
      places.add(resumed.woven)
    }
  }

  places.keys().sorted()
}

test "a failed flush and then a power cut cost only the step that failed" {
  expect places_after(:blanked) == [3]
}

// This is the limit that README.md states for a disk that fails. The 2 is the place that it's
// about.
test "if the slot isn't blanked they can cost one more pick, but no more, and never in silence" {
  expect places_after(each(:blanking_fails, :after_a_kill)) == [2, 3, 4]
}

test "a second failed flush, as the next run starts, costs that pick too" {
  fail_a_flush(:blanking_fails)
  bookmark = Bookmark.open("mark")
  Disk.failing_syncs = 1
  expect start(bookmark: bookmark) fails io.Error { reason: :other, .. }
  Disk.restart(0)
  expect run([]) == at(2, :damaged_slot)
}

// What's on the disk itself, if each flush that failed saved nothing. FakeDisk is kinder: when a
// block's flush fails for a second time, it keeps what the first one lost.
fn really_saved() -> Slots {
  var saved = Slots {}
  for write in Disk.write_at.calls {
    flush = Disk.sync_yielding.calls.first_where(sync => sync.start_index > write.start_index)
    if flush?.result is some(:done) {
      slot = slots.Slot.all.first_where(slot => slot.offset == write.args.at) else panic("no slot")
      saved = saved.holding(slot, slots.decode(write.args.data))
    }
  }

  saved
}

test "a slot whose flush keeps failing doesn't fall further behind with each run" {
  _ = run([:choose(0), :forward])
  for woven in 1..=4 {
    var session = start()
    expect session.state == at(woven, :cut_short)
    Disk.failing_syncs = 1
    Disk.open.answer_next(:failed(:read_only))
    expect session.perform(:forward) fails io.Error { reason: :other, .. }
  }

  // The weaver last saw 4. A power cut tears the next run's first save.
  torn = Bookmark.open("mark").slots().older()
  expect really_saved().holding(torn, none).newest()?.mark.woven == 4
}

type Woven = Size where it < 5
type Move = forward | back | jump(Woven)
type Moves = List<Move> where it.size <= 12

fn expect_really_near(shown: Size) {
  saved = really_saved()
  for slot in [saved.first, saved.second] {
    if slot is some(save) { expect (save.mark.woven - shown).abs() <= 1 }
  }
}

test "however many flushes fail, no slot on the disk is over a pick from the last place shown" {
  set_time_limit(120s)
  _ = run([:choose(1), :forward])
  var shown: Size = 2
  for _ in 0..3 {
    // In each run, every flush fails after the first few, and the slot may not be blanked either.
    bookmark = Bookmark.open("mark")
    Disk.syncs_before_failure = each(0..4)
    if each(false, true) { Disk.open.answer_next(:failed(:read_only)) }
    step = each(Command.forward, :back)
    {
      var session = start(bookmark: bookmark)
      for _ in 0..4 {
        :weaving(position) = session.state else panic("it asked")
        shown = position.woven
        expect_really_near(shown)
        session.perform(step)
      }
    } catch io.Error(_) {}

    expect_really_near(shown)
    _ = io.open_to_write("mark", create: false) catch _ {}  // Uses up a refusal that's left over.
    Disk.syncs_before_failure = none
  }
}

// `shown` is the last place that the weaver saw, and `wanted` the one that their last key asked
// for.
test "after power cuts at any moment, the place is the one shown or the one asked for" (
  rounds: [(Moves, u8, u8); 3],
) {
  _ = run([:choose(2), :quit])
  Disk.garbles_torn_writes = true
  var shown = 2, wanted = 2
  for (moves, changes_before_cut, seed) in rounds {
    Disk.power_loss_after = Int(changes_before_cut) % 30
    {
      var session = start()
      :weaving(resumed) = session.state else panic("it asked")
      (shown, wanted) = (resumed.woven, resumed.woven)
      for move in moves {
        match move {
          :forward => {
            wanted = min(shown + 1, 5)
            session.perform(:forward)
          }
          :back => {
            wanted = max(shown - 1, 0)
            session.perform(:back)
          }
          :jump(woven) => {
            wanted = woven
            session.perform(:ask_where)
            session.perform(:choose(woven))
          }
        }

        shown = wanted
      }
    } catch io.Error(_) {}

    Disk.restart(seed)
    Disk.power_loss_after = -1
    :resume(found) =
      opening.decide(Bookmark.open("mark").slots(), false, 7, 5) else panic("it asked")
    expect found.woven == shown or found.woven == wanted
    expect found.woven == wanted or found.doubt is not none
  }
}

// What something else can do to a bookmark during a run.
type Offset = Size where it < 8192
type Meddling = remove | rename_over | flip(Offset) | cut_to(Offset) | append | restore_backup

fn meddle(meddling: Meddling, backup: [u8]) {
  match meddling {
    :remove => io.remove("mark")
    :rename_over => io.save("mark", io.read("mark"))
    :flip(offset) => Fs.files["mark"][offset] ^= 1
    :cut_to(size) => Fs.files["mark"].truncate(size)
    :append => Fs.files["mark"].push(0)
    :restore_backup => Fs.files["mark"] = backup
  }
}

fn contents() -> List<u8>? {
  if io.exists("mark") { io.read("mark") } else { none }
}

test "whatever was done to the bookmark, the next step, jump or quit fails and writes nothing" (
  meddling: Meddling,
  target: Woven,
) {
  // The weaver is at any place, even an end of the draft, with a warning or without.
  steps = List.filled(each(0..=5), Command.forward)
  _ = run([Command.choose(0)] + steps + List.filled(each(0, 1), Command.quit))
  backup = io.read("mark")
  var session = start()
  (is_choosing, command) = each(
    (false, Command.forward),
    (false, Command.back),
    (false, Command.quit),
    (true, Command.choose(target)),
    (true, Command.quit),
  )

  if is_choosing { session.perform(:ask_where) }

  meddle(meddling, backup)
  (state, left) = (session.state, contents())
  expect session.perform(command) fails io.Error { reason: :changed, .. }
  expect session.state == state and contents() == left
}
