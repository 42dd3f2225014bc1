// Helpers for the tests in this folder, which has a file for each subject. They run the real main
// on a simulated machine, and read its terminal.
import extra/tui
import server/scenarios {
  HostProcess, becomes_true, read_file, read_file_bytes, run_command, set_disk_fault, start_command,
  wait, write_file,
}
import ../main

pub const arguments = "scarf.draft scarf.bookmark"

// A draft's text, and its number of picks as counted by hand.
pub data Draft { text: Text, picks: Int }

pub const scarf = Draft { text: "[rose: 1 2 3+4 \"red\"] x10", picks: 30 }
pub const runner = Draft { text: "[hem: 1 2] x2 [rose: 3 4 5] x2 tabby(1 2) [@hem]", picks: 18 }

// The scarf has the same picks after this edit, but counts as another draft.
pub const edited_scarf = Draft { ..scarf, text: "{scarf.text} # edited" }

// One run of the program, and the draft that it was started with.
pub data Loom { process: HostProcess, draft: Draft }

pub fn with_loom(scene: fn()) {
  scenarios.run(main.main, autostart: false, files: [("scarf.draft", scarf.text)], scene)
}

// Starting a run

// Makes this the draft that `arguments` names, unless it already is.
pub fn Draft.write(self) {
  if read_file("scarf.draft") != @text { write_file("scarf.draft", @text) }
}

// Starts the program on this draft, and doesn't wait for its screen.
pub fn Draft.launch(self) -> Loom {
  @write()
  Loom { process: start_command(arguments, has_terminal: true), draft: self }
}

pub fn Draft.start_showing(self, expected: Str) -> Loom {
  loom = @launch()
  loom.press("", expected)
  loom
}

// Starts with no bookmark, and answers the question.
pub fn Draft.start_at(self, pick: Int) -> Loom {
  loom = @start_showing("Nothing is saved")
  loom.press("{pick}\r", @heading(pick))
  loom
}

// Starts with a bookmark, which has to lead to this pick.
pub fn Draft.resume_at(self, pick: Int) -> Loom { @start_showing(@heading(pick)) }

// Kills a run at this pick and starts another, whose warning has only just appeared.
pub fn Draft.start_warned_at(self, pick: Int, flush: Duration = 1ms) -> Loom {
  @start_at(pick).kill()
  set_disk_fault(:slow(flush))
  loom = @launch()
  while not loom.is_warning() and loom.process.exit_code() is none { wait(10ms) }
  loom
}

// Runs the program with these arguments. It has to print just the message, and exit with 1.
pub fn expect_refusal(words: Str, message: Str) {
  outcome = run_command(words, has_terminal: true)
  expect outcome.exit_code == 1 and (outcome.stdout + outcome.stderr).trim() == "loom: {message}"
}

pub fn expect_locked_out() {
  expect_refusal(arguments, "another copy is using scarf.bookmark")
}

// Reading the screen

// The pick after the last stands for the end of the draft.
pub fn Draft.heading(self, pick: Int) -> Text {
  if pick == @picks + 1 { "Finished" } else { "Pick {pick} of {@picks}" }
}

pub fn Loom.screen(self) -> Text {
  var pane = tui.Pane.new(80, 24, 0)
  _ = pane.push(@process.terminal_output().bytes)
  pane.frame(0).text()
}

pub fn Loom.has_line(self, text: Str) -> Bool { @screen().lines().any(line => line.trim() == text) }

pub fn Loom.is_showing(self, pick: Int) -> Bool { @screen().contains(@draft.heading(pick)) }

pub fn Loom.is_warning(self) -> Bool { @screen().contains("Check the cloth") }

// Pressing keys

pub fn Loom.type_keys(self, keys: Str) { @process.type_text(keys) }

// Presses one key and then pauses, as a person would.
pub fn Loom.tap(self, key: Str) {
  @type_keys(key)
  wait(300ms)
}

// Types the keys, and waits for the screen to show the text.
pub fn Loom.press(self, keys: Str, expected: Str) {
  @type_keys(keys)
  _ = becomes_true(1s, () => @screen().contains(expected))
  expect @screen().contains(expected)
}

// Types the keys, and then looks for whole lines on a screen that has had time to change.
pub fn Loom.expect_lines(self, keys: Str, expected: [Str]) {
  @type_keys(keys)
  wait(1s)
  for line in expected { expect @has_line(line) }
}

pub fn Loom.go_to(self, pick: Int) { @press("g{pick}\r", @draft.heading(pick)) }

// Ending a run

pub fn Loom.quit(self, keys: Str = "q") {
  @type_keys(keys)
  expect @process.wait_for_exit(1s) == 0
}

pub fn Loom.kill(self) {
  @process.signal(:kill)
  expect @process.wait_for_exit(1s) is not none
}

// Types keys whose save has to fail, and expects the run to end by naming the place.
pub fn Loom.expect_stop_at(self, keys: Str, place: Str) {
  @type_keys(keys)
  expect @process.wait_for_exit(1s) == 1
  expect @process.terminal_output().contains("The last place saved was {place}.")
}

// The bookmark's file

pub fn bookmark_bytes() -> List<u8> {
  read_file_bytes("scarf.bookmark") else panic("there's no bookmark")
}

// Where things are in the file and in a slot, as src/slots.stet lays them out.
const slot_starts = [0, 4096]
const counter_at = 8
const place_at = 24

pub type SlotAge = older | newest

// Flips a bit of the place that a slot holds.
pub fn damage(slot: SlotAge) {
  var bytes = bookmark_bytes()
  by_age = slot_starts.sorted_by(start => bytes.le64(start + counter_at) else panic("no such slot"))
  bytes[by_age[Int(slot)] + place_at] ^= 1
  write_file("scarf.bookmark", bytes)
}
