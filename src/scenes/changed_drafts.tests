// Telling whether a bookmark belongs to the draft, and asking if it doesn't.
import codec
import server/scenarios { power_loss, write_file }
import ./helpers { Draft, bookmark_bytes, damage, edited_scarf, scarf, with_loom }

test "a changed draft is asked about, and stray keys don't answer" with scenarios {
  with_loom(() => {
    scarf.start_at(12).quit()
    saved = bookmark_bytes()
    longer = Draft { text: "5 {scarf.text}", picks: 31 }

    loom = longer.start_showing("The draft has changed. In the old one, pick 12 came next.")
    loom.press(" \r 32\r", "no such pick")
    loom.quit()
    expect bookmark_bytes() == saved

    again = longer.start_showing("The draft has changed")
    again.press("14\x7f3", "That pick is 3+4  red")
    again.press("\r", "Pick 13 of 31")
  })
}

test "a finished draft that's edited isn't said to have had another pick" with scenarios {
  with_loom(() => {
    scarf.start_at(30).quit(" q")
    _ = edited_scarf.start_showing("The draft has changed. In the old one, you had woven 30 picks.")
  })
}

test "a draft that's changed after a power cut is asked about, with the warning" with scenarios {
  with_loom(() => {
    scarf.start_at(12).press(" ", "Pick 13 of 30")
    power_loss()
    is_torn = each(false, true)
    if is_torn { damage(:newest) }

    // Quitting without an answer doesn't use the warning up.
    for _ in 0..2 {
      pick = if is_torn { 12 } else { 13 }
      edited_scarf.start_showing("In the old one, pick {pick} came next. Check the cloth.").quit()
    }
  })
}

test "an edit that keeps the draft's length is asked about" with scenarios {
  with_loom(() => {
    original = Draft { text: "1 2 3+4 \"red\" x28 # warp\n", picks: 30 }
    original.start_at(12).quit()

    (from, to) = each(
      ("3+4", "3+1"),
      ("1 2", "2 1"),
      ("1 2", "5 2"),
      ("red", "Red"),
      ("warp", "wrap"),
      ("1 2", "1\n2"),
      ("\n", " "),
    )

    edited = Draft { ..original, text: original.text.replace(from, to) }
    edited.start_showing("The draft has changed").quit()

    // Only the bytes count, so undoing the edit brings the place back.
    expect not original.resume_at(12).is_warning()
  })
}

test "an edit during a run changes nothing until the next one" with scenarios {
  with_loom(() => {
    loom = scarf.start_at(2)
    edited = Draft { ..scarf, text: scarf.text.replace("3+4", "3+1") }
    edited.write()
    loom.press(" ", "Press 3+4  red")
    loom.quit()
    _ = edited.start_showing("The draft has changed. In the old one, pick 3 came next.")
  })
}

// Bookmarks outlive a release. The number is the standard check value of xz's CRC-64.
test "the fingerprint is the CRC-64 of the draft's bytes" with scenarios {
  with_loom(() => {
    _ = Draft { text: "123456789", picks: 1 }.start_at(1)
    expect bookmark_bytes().le64(16) == 0x995d_c9bb_df19_39fa
  })
}

// The program wrote these two slots before it had reuse, reversal or tabby.
test "an older bookmark resumes, in a draft that has the new words as names" with scenarios {
  with_loom(() => {
    var saved = List<u8>()
    for record in [
      "4c4f4f4d00000000020000000000000073b2621a4f6e35d40600000000000000ec402370",
      "4c4f4f4d01000000030000000000000073b2621a4f6e35d40600000000000000d6d8b3f0",
    ] {
      saved.extend(codec.from_hex(record) else panic("that isn't hex"))
      saved.grow_to(saved.size.round_up(4096), 0)
    }

    write_file("scarf.bookmark", saved)
    loom = Draft { text: `[@a: 1 2] x2 [tabby: 3] [reversed: 4 "tabby" x2]`, picks: 7 }.resume_at(7)
    expect loom.has_line("Press 4  tabby") and loom.has_line("reversed: pick 2 of 2")
    expect not loom.is_warning()
  })
}
