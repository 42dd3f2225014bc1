// loom DRAFT BOOKMARK
//
// Shows a handweaver the next pick of a draft, and keeps their place in a bookmark file.
import cli
import crc
import io
import screen_io { ScreenIo }
import system
import tasks
import terminal
import extra/term_ui as ui
import ./bookmark { Bookmark }
import ./draft { Sequence }
import ./keyboard
import ./notation
import ./session { Command, Session }
import ./view

// Keeps your place in a weaving draft.
data Options {
  draft: cli.File,     // the text file of treadlings
  bookmark: cli.File,  // where your place is saved: a name that ends in .bookmark
}

Options is cli.Cli { draft as "DRAFT", bookmark as "BOOKMARK" }

// How long a save that's under way has to finish after a signal.
const grace = 5s

// The session's claims cover every save, since there's no other way to change the bookmark.
claim never uses Bookmark.save except [Session.start, Session.perform]
claim never uses files except [files.read, Bookmark.open, Bookmark.save]

type Failure { message: Text }

// Returns the picks, and a fingerprint of the text that they came from.
fn read_draft(path: Path) -> (Sequence, u64) {
  // Both come from one reading of the file, and the fingerprint covers every byte of it.
  claim io.read_text.calls.size <= 1
  claim before io.read_text(from, _) { from == path }
  claim before notation.parse(text) {
    any io.read_text(_, _) returned whole { whole == text }
  }

  claim if succeeds {
    (any io.read_text(_, _) returned text { result.1 == crc.crc64(0, text) })
      and any notation.parse(_) returned picks { result.0 == picks }
  }

  text = io.read_text(path) catch e { fail Failure { message: "can't read the draft: {e}" } }

  picks = notation.parse(text) catch e {
    fail Failure { message: "{path.display()}, line {e.line}, column {e.column}: {e.message}" }
  }

  (picks, crc.crc64(0, text))
}

// Any other file would look like a damaged bookmark, and an answer would then overwrite it.
fn check_bookmark_name(options: Options) {
  if not options.bookmark.text().ends_with(".bookmark") {
    fail Failure { message: "the bookmark's name has to end in .bookmark" }
  }

  if io.is_same_file(options.draft.path(), options.bookmark.path()) {
    fail Failure { message: "the bookmark and the draft are the same file" }
  }
}

fn start(options: Options) -> Session {
  claim before Session.start(picks, fingerprint, _) {
    any read_draft(_) returned found { found.0 == picks and found.1 == fingerprint }
  }

  (picks, fingerprint) = read_draft(options.draft.path())
  {
    check_bookmark_name(options)
    Session.start(picks, fingerprint, Bookmark.open(options.bookmark.path()))
  } catch e {
    fail match e {
      Failure(failure) => failure
      bookmark.InUse(_) => Failure { message: "another copy is using {options.bookmark.text()}" }
      io.Error(cause) => Failure { message: "can't use the bookmark: {cause}" }
    }
  }
}

fn perform(edit current: Session, command: Command) {
  // A signal mustn't cancel a save halfway.
  tasks.uncanceled(forever, () => current.perform(command)) catch cause {
    var message = "can't save the bookmark: {cause}."
    if current.state.position() is some(position) {
      shown = view.describe_place(current.picks, position.woven)
      message += if current.half_saved is some(woven) {
        " The last place saved was pick {woven + 1}, and the last one shown was {shown}."
      } else {
        " The last place saved was {shown}."
      }
    }

    fail Failure { message }
  }
}

// The screen is painted after the view has run, so a step is on the disk before it's shown.
fn weave(title: Str, edit current: Session) -> Failure? {
  var typed = "", failure: Failure? = none
  keyboard.drive_screen((edit provider, is_from_first_second) => {
    with ui.View = edit provider {
      if view.show(title, current.picks, current.state, edit typed) is some(command) {
        // The Enter that started the program may bounce, and a warning has to be read first.
        if command is :clear_warning and is_from_first_second { return }

        perform(edit current, command) catch e { failure = e }
        if command is :quit or failure is not none { ui.quit() }
      }
    }
  })

  failure
}

fn terminal_failure(cause: Str) -> Failure {
  Failure { message: "can't use the terminal: {cause}" }
}

fn run(options: Options) {
  // The terminal passes keys on unchanged before anything is done that can be slow.
  claim before start(_) { Terminal.set_input_mode(:raw) returned :done(_) }
  claim never uses files except [start, weave]

  // This comes first, so that a run which can't show anything leaves the bookmark alone.
  if not (Terminal.is_terminal(:input) and Terminal.is_terminal(:output)) {
    fail Failure { message: "this needs a terminal" }
  }

  _raw_mode = keyboard.enter_raw_mode() catch e { fail terminal_failure("{e}") }
  var current = start(options), failure: Failure? = none
  (_, signal) = terminal.full_screen(grace, screen => with ScreenIo = screen.io() {
    failure = weave(options.draft.text(), edit current)
  }) catch e {
    fail terminal_failure("{e}")
  }

  if signal is some(received) { Signals.exit_with_signal(received) }
  if failure is some(unsaved) { fail unsaved }
}

fn main() -> u8 {
  options = cli.read<Options>("loom") catch e { return cli.report(e) }
  run(options) catch failure {
    return io.report(1, "loom: {system.unquoted_line(failure.message)}")
  }

  0
}
