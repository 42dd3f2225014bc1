// The lock, which keeps a second copy of the program from moving the bookmark.
import server/scenarios { power_loss, wait }
import ./helpers { expect_locked_out, scarf, with_loom }

test "a second copy can't move the bookmark, until the first is stopped" with scenarios {
  with_loom(() => {
    first = scarf.start_at(12)
    second = scarf.launch()
    second.type_keys("   ")
    first.press("\x7f", "Pick 11 of 30")
    expect second.process.wait_for_exit(1s) == 1
    expect second.screen().contains("another copy is using scarf.bookmark")

    first.process.signal(each(:kill, :term, :hup))
    expect first.process.wait_for_exit(10s) is not none
    expect scarf.resume_at(11).is_warning()
  })
}

test "a second copy is kept out while the first is still asking" with scenarios {
  with_loom(() => {
    first = scarf.start_showing("Nothing is saved")
    expect_locked_out()
    first.press("12\r", "Pick 12 of 30")
    expect_locked_out()
  })
}

test "of three copies that start together, one gets the bookmark" with scenarios {
  with_loom(() => {
    scarf.start_at(12).quit()
    copies = simulate(only: [], () => {
      started = List.filled_by(3, _ => scarf.launch())
      for loom in started { loom.type_keys(" ") }
      wait(1m)
      started
    })

    expect copies.count(loom => loom.process.exit_code() == 1) == 2
    power_loss()
    _ = scarf.resume_at(13)
  })
}
