// A bookmark that's removed, replaced or overwritten during a run.
import server/scenarios { remove_file, write_file }
import ./helpers { bookmark_bytes, runner, scarf, with_loom }

// The bytes of a bookmark that was quit at pick 15 of the runner, and has had more saves than a new
// one.
fn other_bookmark() -> List<u8> {
  runner.start_at(15).quit()
  for _ in 0..2 { runner.resume_at(15).quit() }
  other = bookmark_bytes()
  remove_file("scarf.bookmark")
  other
}

test "once its bookmark is removed, a copy can't move the one that takes its place" with scenarios {
  with_loom(() => {
    first = scarf.start_at(12)
    remove_file("scarf.bookmark")
    second = scarf.start_at(20)
    first.expect_stop_at(" ", "pick 12")

    second.quit()
    expect not scarf.resume_at(20).is_warning()
  })
}

test "a bookmark that's copied over stops the next step, jump or quit" with scenarios {
  with_loom(() => {
    other = other_bookmark()
    runner.start_at(3).quit()
    loom = runner.resume_at(3)
    write_file("scarf.bookmark", other)
    loom.expect_stop_at(each(" ", "q", "g9\r"), "pick 3")
    expect bookmark_bytes() == other
  })
}

test "a step that the draft has no room for names the place if the bookmark is lost"
    with scenarios {
  with_loom(() => {
    (steps, key, place) = each((0, "\x7f", "pick 1"), (18, " ", "the end of the draft"))
    loom = runner.start_at(1)
    loom.press(" ".repeat(steps), runner.heading(1 + steps))
    remove_file("scarf.bookmark")
    loom.expect_stop_at(key, place)

    // This is all that's left once the program's screen has closed.
    cause = `can't save the bookmark: "scarf.bookmark": it has changed since it was read`
    (_, left) = loom.process.terminal_output().cut_text("\x1b[?1049l")
    expect left?.trim() == "loom: {cause}. The last place saved was {place}."
  })
}

test "a quit under a warning names the place if the bookmark is lost" with scenarios {
  with_loom(() => {
    other = other_bookmark()
    loom = runner.start_warned_at(3)
    loom.press("   ", "Pick 6 of 18")
    remove_file("scarf.bookmark")
    if each(false, true) { write_file("scarf.bookmark", other) }
    loom.expect_stop_at("q", "pick 6")
  })
}
