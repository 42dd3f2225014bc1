// The keyboard: taking it over from the terminal, and passing its keys to the screen.
//
// The screen has to know whether a key was pressed by the end of its first second. It reads no keys
// during a save, so the time at which it handles one says nothing about that. So for the first
// second, a separate task reads the keys into a queue. After that, the screen reads the terminal.
import screen_io { ScreenIo }
import tasks
import unix
import extra/term_ui as ui

// While this lives, the terminal passes keys on unchanged. In its usual mode, Backspace rubs out
// the key before it, and neither reaches us.
pub unique type RawMode { usual: unix.InputMode } cleanup Terminal.set_input_mode(usual)

pub fn enter_raw_mode() -> RawMode {
  match Terminal.set_input_mode(:raw) {
    :done(usual) => RawMode { usual }
    :failed(cause) => fail cause
  }
}

// Runs `view` for each key and paints what it draws, until it quits. Its Bool is true if the key
// was pressed by the end of the screen's first second.
pub fn drive_screen(view: fn(edit ui.ViewProvider, Bool)) {
  // Keys that wait on a save arrive together, so Esc and the next one mustn't be read as Alt.
  options = ui.Options { uses_mouse: false, uses_alt: false }

  with FirstSecond = KeyQueue { changed: tasks.Notify.new() } {
    _ = tasks.cancel_when(
      () => with ScreenIo = QueueThenTerminal {} {
        ui.run_without_undo(options, (edit provider) => view(edit provider, is_queue_in_use()))
      },
      queue_first_second,
    )
  }
}

// The screen and the task that reads for it share one queue, through this port.
shared port FirstSecond = KeyQueue { changed, stage, advance_to, add, remove }

type KeyQueue { changed: tasks.Notify, stage: Stage = :unpainted, bytes: List<u8> = [] }

type Stage =
  | unpainted  // The first second starts when the screen is first painted.
  | filling
  | draining  // The second is over, but its keys may still be waiting.
  | finished  // The screen has handled them all.

fn KeyQueue.changed(self) -> tasks.Notify { @changed }

fn KeyQueue.stage(self) -> Stage { @stage }

fn KeyQueue.advance_to(edit self, stage: Stage) {
  @stage = stage
  @changed.wake_all()
}

fn KeyQueue.add(edit self, bytes: [u8]) {
  @bytes.extend(bytes)
  @changed.wake_all()
}

fn KeyQueue.remove(edit self, max_bytes: Size) -> List<u8>? {
  if @bytes.is_empty() { return none }

  rest = @bytes.split_off(min(max_bytes, @bytes.size))
  replace(edit @bytes, rest)
}

fn is_queue_in_use() -> Bool { FirstSecond.stage() is not :finished }

fn queue_first_second() {
  _ = FirstSecond.changed().wait_until(() => FirstSecond.stage() is :filling)
  end = Clock.monotonic() + 1s
  loop {
    // This task can be held up too, so it goes on until a read after the end has found nothing.
    left = end - Clock.monotonic()
    match tasks.limit_waits(max(left, 1ms), () => ScreenIo.read(4096)) {
      :bytes(bytes) => FirstSecond.add(bytes)
      :timed_out if left > 0s => {}
      else => break
    }
  }

  FirstSecond.advance_to(:draining)
  _ = tasks.sleep(forever)  // Returning would cancel the screen.
}

// The terminal as the screen sees it. Its keys come from the queue until that's finished.
data QueueThenTerminal {}

QueueThenTerminal is ScreenIo {
  forward size, palette, is_full_screen, hold, release, write, wait_for_resize, suspend

  fn draw(self, text: Str) -> ScreenIo.draw {
    outcome = ScreenIo.draw(text)
    if FirstSecond.stage() is :unpainted { FirstSecond.advance_to(:filling) }
    outcome
  }

  fn read(self, max_bytes: Size) -> ScreenIo.read {
    loop {
      if FirstSecond.remove(max_bytes) is some(bytes) { return :bytes(bytes) }

      // The screen asks for keys only once it has handled all that it was given.
      if FirstSecond.stage() is :draining { FirstSecond.advance_to(:finished) }
      if not is_queue_in_use() { return ScreenIo.read(max_bytes) }

      match FirstSecond.changed().wait() {
        :woke => {}
        :timed_out => return :timed_out
        :canceled => return :canceled
        :malformed => return :malformed
      }
    }
  }
}
