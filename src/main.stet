// loom DRAFT
//
// Reads a weaving draft, and says how many picks it has.
import cli
import io
import system
import ./draft { Sequence }
import ./notation

// Counts the picks in a weaving draft.
data Options { draft: cli.File }

Options is cli.Cli { draft as "DRAFT" }

type Failure { message: Text }

fn read_draft(file: cli.File) -> Sequence {
  text = io.read_text(file.path()) catch e { fail Failure { message: "can't read the draft: {e}" } }

  notation.parse(text) catch e {
    fail Failure { message: "{file.text()}, line {e.line}, column {e.column}: {e.message}" }
  }
}

fn main() -> u8 {
  options = cli.read<Options>("loom") catch e { return cli.report(e) }
  picks = read_draft(options.draft) catch failure {
    return io.report(1, "loom: {system.unquoted_line(failure.message)}")
  }

  Console.print(picks.size.with_noun("pick", "picks"))
  0
}
