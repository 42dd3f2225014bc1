// The bookmark's file: locking it, reading its two slots, and writing and flushing one of them.
import io
import ./slots { Mark, Save, Slot, Slots, decode, encode, slot_size }

// The file is locked for as long as this lives. `was_empty` is true if it had no bytes when opened.
pub type Bookmark {
  path: Path,
  file: io.File,
  pub readonly slots: Slots,
  pub readonly was_empty: Bool,
}

// Another program holds the file's lock.
pub data InUse {}

// Creates an empty file if there's none.
pub fn Bookmark.open(path: Path) -> Bookmark {
  // The lock is one that no other copy can share, and it's taken before anything is read.
  claim if succeeds { io.File.lock returned _ }
  claim before io.File.lock(_, _, is_shared) { not is_shared }
  claim before io.File.read_exact(_, _, _) { io.File.lock returned _ }

  // The lock lasts as long as its handle, so the one handle that's opened is locked and kept.
  claim io.open_to_write.calls.size <= 1
  claim before io.open_to_write(opened, _, _) { opened == path }

  // The slots are flushed, under the lock, before they're trusted.
  claim before io.File.sync(_) { io.File.lock returned _ }
  claim before io.File.read_exact(_, _, _) { io.File.sync returned _ }

  // It changes no byte of the file, and keeps the lock.
  claim never uses files except [files.read, io.open_to_write, io.File.lock, io.File.sync]

  // Unless the disk fails to read a slot, each one is what its own block of the file holds.
  claim every contents: List<u8> {
    if succeeds and io.holds(result.file.name, contents) and io.File.read_exact never failed {
      result.slots == slots_in(contents) and result.was_empty == contents.is_empty()
    }
  }

  file = io.open_to_write(path)
  file.lock(wait: 0s) catch io.Error { reason: :busy, .. } { fail InUse {} }

  // A run that was killed may have left its last save in memory only. That has to reach the disk
  // before the save behind it is overwritten.
  file.sync()

  slots = Slots { first: read_slot(file, :first), second: read_slot(file, :second) }
  was_empty = file.size() == 0
  Bookmark { path, file, slots, was_empty }
}

spec fn slots_in(contents: [u8]) -> Slots {
  Slots {
    first: if contents.size >= 4096 { decode(contents[..4096]) } else { none },
    second: if contents.size >= 8192 { decode(contents[4096..8192]) } else { none },
  }
}

fn read_slot(file: io.File, slot: Slot) -> Save? {
  // A sector that was torn may fail to read at all, until it's written again.
  block = file.read_exact(slot.offset, slot_size) catch io.Error { reason: :other, .. } { none }
  decode(try block)
}

// Makes `mark` the newest save, on the disk itself. Don't save again after a failure.
pub fn Bookmark.save(edit self, mark: Mark) {
  claim if succeeds { @slots.newest() is some(save) and save.mark == mark }
  claim if fails { @slots == old @slots }
  claim if succeeds {
    @slots == (old @slots).holding((old @slots).older(), (old @slots).next_save(mark))
  }

  // The newest sound slot is never touched.
  claim before io.File.write_at(_, at, block) {
    at == (old @slots).older().offset and block.size == slot_size
  }

  claim if (old @slots).newest() is not none { lay_out never called }
  claim never uses files except [
    files.read,
    io.File.write_at,
    io.File.sync,
    io.open_to_write,
    lay_out,
  ]

  // The save has been written and then flushed by the time that this returns.
  claim if succeeds {
    any io.File.write_at(_, _, block) returned _ { decode(block) == @slots.newest() }
  }

  claim if succeeds {
    after io.File.write_at(_, _, _) returned _ { io.File.sync returned _ }
  }

  // If the file was removed or replaced, the next run wouldn't see this save, nor another copy
  // this lock.
  is_in_place = io.stat(@path) is some(named) and named.is_same_file(@file.stat())
  if not is_in_place { fail @file.error(:changed) }

  if @slots.newest() is none { lay_out(@file) }

  slot = @slots.older()
  save = @slots.next_save(mark)
  write_slot(@file, slot, encode(save)) catch e {
    @retract(slot) catch _ {}  // The first failure is the one to report.
    fail e
  }

  @slots = @slots.holding(slot, save)
}

fn write_slot(file: io.File, slot: Slot, block: [u8]) {
  file.write_at(slot.offset, block)
  file.sync()
}

// Gives both slots fresh blocks on the disk, so that a later save doesn't have to grow the file.
fn lay_out(file: io.File) {
  file.resize(0)
  file.add(List.filled(2 * slot_size, u8(0)))
  file.sync()
}

// After a failed flush, Linux goes on serving bytes that the disk never got. The next run would
// trust them, and overwrite the only good slot. So this blanks them, through a second handle
// because the first refuses all writes by then.
fn Bookmark.retract(self, slot: Slot) {
  again = io.open_to_write(@path, create: false)
  if again.stat().is_same_file(@file.stat()) {
    write_slot(again, slot, List.filled(slot_size, u8(0)))
  }
}
