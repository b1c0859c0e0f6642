// ballotcheck [--voters N] [--full-size] FILE
//
// Reads a draft ballot, and prints what could go wrong when an assembly votes on it.
import cli
import io
import system
import ./contradictions { is_safe }
import ./draft
import ./report
import ./review
import ./search { MaxVoters }
import ./unmet { meets_requirements }

// Checks a draft ballot for ways that consistent voters could adopt incompatible recommendations.
data Options {
  file: cli.FileOrDash,     // the draft ballot, or - for standard input
  voters: MaxVoters = 200,  // try electorates of up to N voters
  full_size: Bool,          // enlarge the examples to that many voters, or as near as they allow
}

Options is cli.Cli {
  file as "FILE", voters as "--voters N", full_size as "--full-size"
}

table Exit  | code: u8 {
  passed    | 0
  problems  | 1
  trouble   | 2
  unchecked | 3
}

fn give_up(message: Str) -> u8 {
  io.report(Exit.trouble.code, "ballotcheck: {system.unquoted_line(message)}")
}

fn main() -> u8 {
  // What's reviewed is the draft that was read, for as many voters as were asked for.
  claim before review.review_ballot(reviewed, voters, _) {
    (any draft.read_ballot(_) returned drafted { drafted == reviewed })
      and any cli.read<Options>(_, _, _, _, _) returned asked { asked.voters == voters }
  }

  // Apart from --help, the command only succeeds on a ballot that those voters can't contradict,
  // and on which they can't leave a requirement unmet.
  claim if result == 0 and cli.report never called {
    any review.review_ballot(drafted, voters, _) returned found {
      is_safe(drafted, voters)
        and meets_requirements(drafted, voters)
        and every reviewed in found { reviewed.is_clean() }
    }
  }

  options = cli.read<Options>("ballotcheck") catch e { return cli.report(e) }
  bytes = io.reader_or_stdin(options.file.path()).read_all() catch e { return give_up("{e}") }
  text = bytes.utf8() else return give_up("the draft isn't plain text in UTF-8")
  whole = draft.read_ballot(text) catch e { return give_up("line {e.line}: {e.message}") }
  if whole.questions.is_empty() { return give_up("the draft has no questions") }

  var reviews = review.review_ballot(whole, options.voters)
  full_size: Size? = if options.full_size { options.voters } else { none }
  if full_size is some(size) { reviews = reviews.map(reviewed => reviewed.enlarged(size)) }

  printed = report.report(reviews, options.voters, whole.abstentions, full_size)
  io.write_stdout(printed) catch e { return give_up("the report is incomplete: {e}") }

  if reviews.any(reviewed => reviewed.problem_count() > 0) { return Exit.problems.code }
  if reviews.any(reviewed => reviewed.is_unchecked()) { return Exit.unchecked.code }
  Exit.passed.code
}
