// The bookmark's file: locking it, reading its two slots, and writing and flushing one of them.
import io
import ./slots { Mark, Save, Slot, Slots, decode, encode, slot_size }

// The file is locked for as long as this lives. `was_empty` is true if it had no bytes when opened.
pub type Bookmark {
  path: Path,
  file: io.File,
  contents: Contents,  // As this run found them or last left them.
  pub readonly was_empty: Bool,
}

// The file's size, and each slot's block. A block is none if the file ends too soon for it, or the
// disk can't read it.
data Contents { size: Size, first: List<u8>?, second: List<u8>? }

pub fn Bookmark.slots(self) -> Slots {
  Slots { first: save_in(@contents.first), second: save_in(@contents.second) }
}

fn save_in(block: List<u8>?) -> Save? { decode(try block) }

// Another program holds the file's lock.
pub data InUse {}

// Creates an empty file if there's none.
pub fn Bookmark.open(path: Path) -> Bookmark {
  // The lock is one that no other copy can share, and it's taken before anything is read.
  claim if succeeds { io.File.lock returned _ }
  claim before io.File.lock(_, _, is_shared) { not is_shared }
  claim before io.File.read_exact(_, _, _) { io.File.lock returned _ }

  // The lock lasts as long as its handle, so the one handle that's opened is locked and kept.
  claim io.open_to_write.calls.size <= 1
  claim before io.open_to_write(opened, _, _) { opened == path }

  // The slots are flushed, under the lock, before they're trusted.
  claim before io.File.sync(_) { io.File.lock returned _ }
  claim before io.File.read_exact(_, _, _) { io.File.sync returned _ }

  // A handle whose flush fails is closed. That ends the lock, so only a failure may do it.
  claim after io.File.sync(unflushed) failed _ { Disk.close(unflushed.handle) called }
  claim if succeeds {
    after io.File.lock(_, _, _) returned _ { Disk.close never called }
  }

  // It changes no byte of the file, and keeps the lock.
  claim never uses files except [files.read, io.open_to_write, io.File.lock, io.File.sync]

  // Unless the disk fails to read a slot, each one is what its own block of the file holds.
  claim every contents: List<u8> {
    if succeeds and io.holds(result.file.name, contents) and io.File.read_exact never failed {
      result.slots() == slots_in(contents) and result.was_empty == contents.is_empty()
    }
  }

  file = io.open_to_write(path)
  file.lock(wait: 0s) catch io.Error { reason: :busy, .. } { fail InUse {} }

  // A run that was killed may have left its last save in memory only. That has to reach the disk
  // before the save behind it is overwritten.
  file.sync() catch e {
    close_after_failure(file)
    fail e
  }

  contents = read_contents(file)
  Bookmark { path, file, contents, was_empty: contents.size == 0 }
}

spec fn slots_in(contents: [u8]) -> Slots {
  Slots {
    first: if contents.size >= 4096 { decode(contents[..4096]) } else { none },
    second: if contents.size >= 8192 { decode(contents[4096..8192]) } else { none },
  }
}

fn read_contents(file: io.File) -> Contents {
  Contents { size: file.size(), first: read_block(file, :first), second: read_block(file, :second) }
}

fn read_block(file: io.File, slot: Slot) -> List<u8>? {
  // A sector that was torn may fail to read at all, until it's written again.
  file.read_exact(slot.offset, slot_size) catch io.Error { reason: :other, .. } { none }
}

fn Contents.differs_from(self, known: Contents) -> Bool {
  @size != known.size
    or is_overwritten(@first, known.first)
    or is_overwritten(@second, known.second)
}

// A block that can't be read is damaged, which is no sign that something else wrote to it.
fn is_overwritten(block: List<u8>?, known: List<u8>?) -> Bool {
  block is some(now) and known is some(was) and now != was
}

fn Contents.put(edit self, slot: Slot, take block: List<u8>) {
  @size = max(@size, slot.offset + slot_size)
  match slot {
    :first => @first = block
    :second => @second = block
  }
}

// Fails if the file was removed, replaced or overwritten, since the next run wouldn't find this
// one's place in it. The lock only keeps out programs that ask for it.
pub fn Bookmark.check_unchanged(self) {
  is_in_place = io.stat(@path) is some(named) and named.is_same_file(@file.stat())
  if not is_in_place or read_contents(@file).differs_from(@contents) { fail @file.error(:changed) }
}

// Makes `mark` the newest save, on the disk itself. Don't save again after a failure.
pub fn Bookmark.save(edit self, mark: Mark) {
  claim if succeeds { @slots().newest() is some(save) and save.mark == mark }
  claim if fails { @slots() == old @slots() }
  claim if succeeds {
    @slots() == (old @slots()).holding((old @slots()).older(), (old @slots()).next_save(mark))
  }

  // Nothing is written to a file that something else has changed.
  claim before io.File.write_at(_, _, _) { Bookmark.check_unchanged returned _ }
  claim before lay_out(_) { Bookmark.check_unchanged returned _ }

  // The newest sound slot is never touched.
  claim before io.File.write_at(_, at, block) {
    at == (old @slots()).older().offset and block.size == slot_size
  }

  claim if (old @slots()).newest() is not none { lay_out never called }
  claim never uses files except [
    files.read,
    io.File.write_at,
    io.File.sync,
    io.open_to_write,
    lay_out,
  ]

  // The save has been written and then flushed by the time that this returns.
  claim if succeeds {
    any io.File.write_at(_, _, block) returned _ { decode(block) == @slots().newest() }
  }

  claim if succeeds {
    after io.File.write_at(_, _, _) returned _ { io.File.sync returned _ }
  }

  // A handle whose flush fails is closed. That ends the lock, so only a failure may do it.
  claim after io.File.sync(unflushed) failed _ { Disk.close(unflushed.handle) called }
  claim if succeeds { Disk.close never called }
  claim before io.File.write_at(_, _, _) { Disk.close never called }

  @check_unchanged()
  saved = @slots()
  if saved.newest() is none {
    @contents = lay_out(@file) catch e {
      close_after_failure(@file)
      fail e
    }
  }

  slot = saved.older()
  encoded = encode(saved.next_save(mark))
  write_slot(@file, slot, encoded) catch e {
    @retract(slot) catch _ {}   // The first failure is the one to report.
    close_after_failure(@file)  // This ends the lock, so it comes last.
    fail e
  }

  @contents.put(slot, encoded)
}

// If a file is just dropped after a failed flush, Stet prints advice that's meant for programmers.
fn close_after_failure(file: io.File) { _ = Disk.close(file.handle) }

fn write_slot(file: io.File, slot: Slot, block: [u8]) {
  file.write_at(slot.offset, block)
  file.sync()
}

fn blank_block() -> List<u8> { List.filled(slot_size, u8(0)) }

// Gives both slots fresh blocks on the disk, so that a later save doesn't have to grow the file.
fn lay_out(file: io.File) -> Contents {
  file.resize(0)
  file.add(blank_block() + blank_block())
  file.sync()
  Contents { size: 2 * slot_size, first: blank_block(), second: blank_block() }
}

// After a failed flush, Linux goes on serving bytes that the disk never got. The next run would
// trust them, and overwrite the only good slot. So this blanks them, through a second handle
// because the first refuses all writes by then.
fn Bookmark.retract(self, slot: Slot) {
  again = io.open_to_write(@path, create: false)
  if not again.stat().is_same_file(@file.stat()) { return }

  write_slot(again, slot, blank_block()) catch e {
    close_after_failure(again)
    fail e
  }
}
