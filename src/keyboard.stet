// Tells the keys that were pressed by the end of the screen's first second from later ones.
//
// The screen reads no keys during a save, so the time at which it handles one says nothing about
// when that was pressed. For the first second, a task of its own therefore collects them.
import screen_io { ScreenIo }
import tasks

const first_second = 1s

pub shared port EarlyKeys = Inbox { changed, stage, open, add, close, next }

pub type Stage =
  | unseen  // The screen hasn't been painted yet.
  | collecting
  | collected  // The second is over, but its keys may still be waiting.
  | handled

pub type Inbox { changed: tasks.Notify, stage: Stage = :unseen, bytes: List<u8> = [] }

pub fn Inbox.new() -> Inbox { Inbox { changed: tasks.Notify.new() } }

fn Inbox.changed(self) -> tasks.Notify { @changed }

fn Inbox.stage(self) -> Stage { @stage }

fn Inbox.open(edit self) {
  @stage = :collecting
  @changed.wake_all()
}

fn Inbox.add(edit self, bytes: [u8]) {
  @bytes.extend(bytes)
  @changed.wake_all()
}

fn Inbox.close(edit self) {
  @stage = :collected
  @changed.wake_all()
}

// The screen asks for keys only once it has handled all that it was given.
fn Inbox.next(edit self, max_bytes: Size) -> List<u8>? {
  if @bytes.is_empty() {
    if @stage is :collected { @stage = :handled }
    return none
  }

  rest = @bytes.split_off(min(max_bytes, @bytes.size))
  replace(edit @bytes, rest)
}

// Whether the key that the screen is handling was pressed before its first second was over.
pub fn is_early() -> Bool { EarlyKeys.stage() is not :handled }

// Run this beside the screen, which cancels it.
pub fn collect_early_keys() {
  _ = EarlyKeys.changed().wait_until(() => EarlyKeys.stage() is :collecting)
  end = Clock.monotonic() + first_second
  loop {
    // This task can be held up too, so it goes on until a read after the end has found nothing.
    left = end - Clock.monotonic()
    match tasks.limit_waits(max(left, 1ms), () => ScreenIo.read(4096)) {
      :bytes(bytes) => EarlyKeys.add(bytes)
      :timed_out if left > 0s => {}
      else => break
    }
  }

  EarlyKeys.close()
  _ = tasks.sleep(forever)
}

// Gives the screen the early keys, and then lets it read the terminal itself.
pub data Keyboard {}

pub Keyboard is ScreenIo {
  forward size, palette, is_full_screen, hold, release, write, wait_for_resize, suspend

  fn draw(self, text: Str) -> ScreenIo.draw {
    outcome = ScreenIo.draw(text)
    if EarlyKeys.stage() is :unseen { EarlyKeys.open() }
    outcome
  }

  fn read(self, max_bytes: Size) -> ScreenIo.read {
    loop {
      if EarlyKeys.next(max_bytes) is some(bytes) { return :bytes(bytes) }
      if not is_early() { return ScreenIo.read(max_bytes) }

      match EarlyKeys.changed().wait() {
        :woke => {}
        :timed_out => return :timed_out
        :canceled => return :canceled
        :malformed => return :malformed
      }
    }
  }
}
