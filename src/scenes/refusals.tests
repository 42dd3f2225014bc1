// Command lines, drafts and terminals that a run can't start with.
import server/scenarios { CommandResult, read_file_bytes, run_command, start_command, write_file }
import ./helpers { arguments, expect_refusal, scarf, with_loom }

fn has_bookmark() -> Bool { read_file_bytes("scarf.bookmark") is not none }

fn expect_mistake(text: Str, column: Int, message: Str) {
  write_file("scarf.draft", text)
  expect_refusal(arguments, "scarf.draft, line 1, column {column}: {message}")
  expect not has_bookmark()
}

test "a wrong command line exits with 2" with scenarios {
  with_loom(() => {
    words = each("", "scarf.draft", "{arguments} more", "--fast {arguments}")
    expect run_command(words, has_terminal: true).exit_code == 2
    expect not has_bookmark()
  })
}

test "it needs a terminal for both the keys and the screen" with scenarios {
  with_loom(() => {
    process = if each(false, true) {
      start_command(arguments, piped_input: "12\r".bytes, has_terminal: true)
    } else {
      start_command(arguments, has_piped_output: true, has_terminal: true)
    }

    expect process.wait_for_exit(1s) == 1
    expect not has_bookmark()
  })
}

test "it refuses what it can't use, and writes nothing" with scenarios {
  with_loom(() => {
    write_file("bad.draft", "1 2\n[3 4")
    write_file("odd.bookmark", scarf.text)
    expect_refusal(
      "bad.draft scarf.bookmark",
      "bad.draft, line 2, column 1: this [ has no ] after it",
    )
    expect_refusal("lost scarf.bookmark", "can't read the draft: \"lost\": no such file or folder")
    expect_refusal("scarf.draft bad.draft", "the bookmark's name has to end in .bookmark")
    expect_refusal("scarf.draft a.bookmark.draft", "the bookmark's name has to end in .bookmark")
    expect_refusal("odd.bookmark ./odd.bookmark", "the bookmark and the draft are the same file")
    expect run_command(arguments)
      == CommandResult { exit_code: 1, stderr: "loom: this needs a terminal\n" }
    expect not has_bookmark()
  })
}

test "a mistake in a reuse, a reversal or a tabby makes no bookmark" with scenarios {
  with_loom(() => {
    expect_mistake("[a: 1 [@a]]", 7, `no repeat named "a" has closed before this`)
    expect_mistake("[a: 1] [@A]", 8, `no repeat named "A" has closed before this`)
    expect_mistake("[3] tabby(1)", 5, "a tabby takes two picks, and this has 1")
    expect_mistake("[3] tabby(1 2 4)", 5, "a tabby takes two picks, and this has 3")
    expect_mistake("[3] tabby(1+2 2+1)", 5, "this tabby's two picks press the same treadles")
    expect_mistake("[3 4] reversed x2 reversed", 19, "this repeat has reversed twice")
    expect_mistake("3 x2 tabby(1 2)", 6, "tabby can only follow a repeat's ]")
  })
}

test "picks that a forgotten bracket would turn into a name are refused" with scenarios {
  with_loom(() => {
    for text in ["[1 2 3 4 rose: 5 6] x2", "[1+3 2+4 x2 hem: 5]", "[1 2 3: 4]"] {
      expect_mistake(text, 2, "a name can't begin with two picks. Is a [ missing?")
    }
  })
}
