// ballotcheck [--voters N] FILE
//
// Reads a draft ballot, and prints what could go wrong when an assembly votes on it.
import cli
import io
import system
import ./contradictions { MaxVoters }
import ./draft
import ./report
import ./review

// Checks a draft ballot for ways that consistent voters could adopt incompatible recommendations.
data Options {
  file: cli.FileOrDash,    // the draft ballot, or - for standard input
  voters: MaxVoters = 25,  // try electorates of up to N voters
}

Options is cli.Cli { file as "FILE", voters as "--voters N" }

table Exit  | code: u8 {
  passed    | 0
  problems  | 1
  trouble   | 2
  unchecked | 3
}

fn give_up(message: Str) -> u8 {
  io.report(Exit.trouble.code, "ballotcheck: {system.unquoted_line(message)}")
}

fn main() -> u8 {
  options = cli.read<Options>("ballotcheck") catch e { return cli.report(e) }
  bytes = io.reader_or_stdin(options.file.path()).read_all() catch e { return give_up("{e}") }
  text = bytes.utf8() else return give_up("the draft isn't plain text in UTF-8")
  whole = draft.read_ballot(text) catch e { return give_up("line {e.line}: {e.message}") }
  if whole.questions.is_empty() { return give_up("the draft has no questions") }

  reviews = review.review_ballot(whole, options.voters)
  io.write_stdout(report.report(reviews, options.voters)) catch e {
    return give_up("the report is incomplete: {e}")
  }

  if reviews.any(reviewed => reviewed.problem_count() > 0) { return Exit.problems.code }
  if reviews.any(reviewed => reviewed.is_unchecked()) { return Exit.unchecked.code }
  Exit.passed.code
}
