import io
import system { FakeDisk }

with Fs, Disk, FileInfo, FileControl = FakeDisk.new()

fn save_all(places: [Size]) {
  var bookmark = Bookmark.open("mark")
  for woven in places { bookmark.save(Mark { fingerprint: 7, woven }) }
}

fn saved_place() -> Size? { Bookmark.open("mark").slots().newest()?.mark.woven }

test "a new bookmark is empty" {
  bookmark = Bookmark.open("mark")
  expect bookmark.was_empty and bookmark.slots() == Slots {}
}

test "each save goes to the older slot, and outlasts a power cut" {
  save_all([5, 6, 7, 6])
  Disk.restart(each(0..10))
  expect Fs.files["mark"].size == 8192
  expect decode(Fs.files["mark"][..4096])?.mark.woven == 7
  expect decode(Fs.files["mark"][4096..])?.mark.woven == 6
  expect saved_place() == 6
}

test "the lock keeps a second copy out until the first has gone" {
  first = Bookmark.open("mark")
  expect Bookmark.open("mark") fails InUse {}
  _ = take first
  expect Bookmark.open("mark").was_empty
}

test "a power cut in a save leaves that place or the one before" {
  save_all([5, 6])
  Disk.garbles_torn_writes = each(false, true)
  Disk.power_loss_after = each(0..6)
  is_saved = {
    save_all([7])
    true
  } catch _ {
    false
  }

  Disk.restart(each(0..20))
  expect saved_place() == 7 or (saved_place() == 6 and not is_saved)
}

// Few seeds tear the record itself, so this shows that each way for a write to end is really tried.
test "a power cut before a flush keeps the save, drops it or tears it, and does nothing else" {
  Disk.garbles_torn_writes = true
  var outcomes = Set<(Size?, Bool)>()
  for seed in 0..200 {
    io.remove("mark")
    save_all([5, 6])
    kill_before_flush(7)
    Disk.restart(seed)
    outcomes.add((saved_place(), Bookmark.open("mark").slots().has_damage()))
  }

  expect outcomes.size == 3
  expect outcomes.has((7, false)) and outcomes.has((6, false)) and outcomes.has((6, true))
}

// Leaves the file as a run does that's killed between a save's write and its flush.
fn kill_before_flush(woven: Size) {
  bookmark = Bookmark.open("mark")
  save = bookmark.slots().next_save(Mark { fingerprint: 7, woven })
  bookmark.file.write_at(bookmark.slots().older().offset, encode(save))
  Disk.kill_process()
}

test "a power cut doesn't take back a save that was found after a kill" {
  save_all([5, 6])
  kill_before_flush(7)
  expect saved_place() == 7

  // The next run's first save replaces the 6, so the 7 has to be on the disk by then.
  Disk.garbles_torn_writes = true
  var bookmark = Bookmark.open("mark")
  Disk.power_loss_after = each(0..3)
  bookmark.save(Mark { fingerprint: 7, woven: 7 }) catch io.Error(_) {}
  Disk.restart(each(0..100))
  expect saved_place() == 7
}

test "a bookmark that can't be flushed isn't opened" {
  save_all([5, 6])
  Disk.syncs_before_failure = 1  // The folder is flushed first.
  expect Bookmark.open("mark") fails io.Error { reason: :other, .. }
}

test "a slot that can't be read counts as damaged" {
  save_all([5, 6, 7])
  Disk.read_at.answer_next(:failed(:other))
  expect Bookmark.open("mark").slots().first is none
  expect saved_place() == 7
}

test "a read that's refused isn't taken for damage" {
  save_all([5, 6, 7])
  Disk.read_at.answer_next(:failed(:denied))
  expect Bookmark.open("mark") fails io.Error { reason: :denied, .. }
}

test "a file that's cut short keeps its first slot" {
  save_all([5, 6])
  Fs.files["mark"].truncate(5000)
  expect saved_place() == 5
  save_all([4])
  expect saved_place() == 4 and not Bookmark.open("mark").slots().has_damage()
}

test "the next run doesn't build on a save whose flush failed" {
  save_all([5, 6])
  var bookmark = Bookmark.open("mark")
  Disk.failing_syncs = each(1, 2)
  expect bookmark.save(Mark { fingerprint: 7, woven: 7 }) fails io.Error { reason: :other, .. }
  _ = take bookmark

  expect saved_place() == 6
  save_all([7])
  Disk.restart(each(0..10))
  expect saved_place() == 7 and not Bookmark.open("mark").slots().has_damage()
}

test "a first save whose flush failed can be made again" {
  var bookmark = Bookmark.open("mark")
  Disk.failing_syncs = 1
  expect bookmark.save(Mark { fingerprint: 7, woven: 0 }) fails io.Error { reason: :other, .. }
  _ = take bookmark

  save_all([0, 1])
  Disk.restart(each(0..10))
  expect saved_place() == 1 and not Bookmark.open("mark").slots().has_damage()
}

test "a save fails if the file was removed or replaced" {
  save_all([5, 6])
  var bookmark = Bookmark.open("mark")
  if each(false, true) { io.remove("mark") } else { io.save("mark", io.read("mark")) }
  expect bookmark.save(Mark { fingerprint: 7, woven: 7 }) fails io.Error { reason: :changed, .. }
}

test "a first save doesn't wipe a bookmark that was copied in meanwhile" {
  save_all([5, 6])
  other = io.read("mark")
  io.save("mark", List.filled(each(0, 100, 8192), u8(1)))
  var bookmark = Bookmark.open("mark")
  Fs.files["mark"] = other
  expect bookmark.save(Mark { fingerprint: 7, woven: 0 }) fails io.Error { reason: :changed, .. }
  expect Fs.files["mark"] == other
}

test "writing the same bytes over a bookmark doesn't change it, whatever its size" {
  save_all([5, 6])
  io.open_to_write("mark").resize(each(4096, 5000, 8192, 9000))
  var bookmark = Bookmark.open("mark")
  for woven in 7..10 {
    Fs.write_file("mark", io.read("mark"))
    expect bookmark.save(Mark { fingerprint: 7, woven }) succeeds
  }
}

test "a slot that can't be read, at the start or later, doesn't stop a save" {
  save_all([5, 6])
  if each(false, true) { Disk.read_at.answer_next(:failed(:other)) }
  var bookmark = Bookmark.open("mark")
  if each(false, true) { Disk.read_at.answer_next(:failed(:other)) }
  expect bookmark.save(Mark { fingerprint: 7, woven: 7 }) succeeds
}

test "blanking a slot spares a file that has taken the bookmark's place" {
  save_all([5, 6])
  bookmark = Bookmark.open("mark")
  io.remove("mark")
  save_all([20, 21])
  replacement = Fs.files["mark"]
  bookmark.retract(each(Slot.all))
  expect Fs.files["mark"] == replacement
}
