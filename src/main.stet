// rankproof FILE
//
// Reads a ranking formula, and reports whether its score moves the right way with each signal.
import cli
import io
import ./analysis { Analysis }
import ./parser
import ./report { Detail, Source }
import ./stages

// Proves that a ranking formula rises or falls with each signal, or shows two pages that it ranks
// the wrong way.
data Options {
  file: cli.FileOrDash,   // the formula, or - for standard input
  full: Bool,             // list every part of each proof
  brief: Bool,            // print only the first line of each answer, and the summary
  decimals: Places?,      // round each counterexample to N decimal places, or more if it needs them
  effort: Effort = 1000,  // how much work to do before giving up
}

Options is cli.Cli { file as "FILE" }

fn Options.detail(self) -> Detail {
  if @brief { :brief } else if @full { :full } else { :usual }
}

type Places = Int where 0 <= it <= 20
type Effort = Int where it >= 1

table Status  | exit_code: u8 {
  all_proved  | 0
  refuted     | 1
  bad_input   | 2
  undecided   | 3
  lost_output | 4
}

fn status_of(found: Analysis) -> Status {
  spec is_clean = found.hazard is none
    and every each in found.outcomes { each.verdict is :proved(_) }
  spec is_refuted = found.hazard is some(:no_value(_, _))
    or any each in found.outcomes { each.verdict is :reversed(_) }

  // These are README.md's exit codes.
  claim (result.exit_code == 0) == is_clean
  claim (result.exit_code == 1) == is_refuted
  claim (result.exit_code == 3) == (not is_clean and not is_refuted)

  if found.hazard is some(:no_value(_, _))
      or found.outcomes.any(each => each.verdict is :reversed(_)) {
    return :refuted
  }

  if found.hazard is not none or found.outcomes.any(each => each.verdict is :undecided(_)) {
    return :undecided
  }

  :all_proved
}

// From here on, a file's lines end with LF, and it has no byte-order mark.
fn as_plain_text(saved: Str) -> Text {
  saved.trim_prefix("\u{feff}").replace("\r\n", "\n").replace("\r", "\n")
}

fn main() -> u8 {
  options = cli.read<Options>("rankproof") catch e { return cli.report(e) }
  bytes = io.reader_or_stdin(options.file.path()).read_all() catch e {
    return io.report(Status.bad_input.exit_code, "rankproof: {e}")
  }

  saved = bytes.utf8()
    else return io.report(Status.bad_input.exit_code, "rankproof: the formula isn't UTF-8")
  text = as_plain_text(saved)
  source = Source { name: options.file.text(), text }
  parsed = parser.parse(text) catch e {
    io.print_error("{source.locate(e.span)}: {e.message}\n  {source.quote(e.span).join("\n  ")}")
    return Status.bad_input.exit_code
  }

  run = stages.run(source, parsed, options.effort, options.detail(), options.decimals)
  io.with_stdout(add => add(run.report)) catch e {
    return io.report(Status.lost_output.exit_code, "rankproof: the report is incomplete: {e}")
  }

  status_of(run.analysis).exit_code
}
