// Where a search stops. These tests give the review fewer steps than main does.
import ./draft
import ./report
import ./review
import ./samples { chain, dilemma, motion_and_sites }
import ./search

fn report_within(steps: Size, text: Str, max_voters: search.MaxVoters) -> Text {
  whole = draft.read_ballot(text)
  reviews = review.review_ballot(whole, max_voters, steps)
  report.report(reviews, max_voters, whole.abstentions, full_size: none)
}

test "a group whose search runs out of steps is named as unchecked" {
  expect report_within(10, chain(3), 25) == """
    UNCHECKED: q1, q2, q3
      The search for contradictions grew too large at 3 voters, so some may have been missed.

    3 questions in 1 group: 0 problems, 1 group unchecked.
    The search was for electorates of up to 25 voters.

    """
}

test "a group whose search for unmet requirements runs out of steps is named as unchecked" {
  text = "question a:\nquestion b:\nask if: a\nstatement: b requires a\nstatement: a requires b is yes or b is no"
  expect report_within(10_000, text, 25) == """
    UNCHECKED: a, b
      The search for unmet requirements grew too large at 3 voters, so some may have been missed.

    2 questions in 1 group: 0 problems, 1 group unchecked.
    The search was for electorates of up to 25 voters.

    """
}

test "unmet requirements are reported even if the search for contradictions stops early" {
  text =
    chain(8) + "question last:\nask if: q1 is no\nstatement: q1 requires last is yes or last is no"
  printed = report_within(100_000, text, 1000)
  expect printed.starts_with("UNMET: 3 consistent voters")
    and printed.contains("The search for contradictions grew too large")
    and printed.contains("1 problem, 1 group unchecked.")
}

// The fewest steps with which a draft's searches both finish, for up to 25 voters.
fn steps_needed(text: Str) -> Size {
  whole = draft.read_ballot(text)
  var too_few: Size = 0, enough: Size = 1_000_000
  while enough - too_few > 1 {
    steps = (too_few + enough) / 2
    if review.review_ballot(whole, 25, steps).any(reviewed => reviewed.is_unchecked()) {
      too_few = steps
    } else {
      enough = steps
    }
  }

  enough
}

const tie = "question a:\nquestion b:\noptions: x, y, z\nthreshold: most votes\nstatement: a requires b is x or b is not x"
const abstaining = "abstentions: at most 1/3\n"

// If these numbers change, so does where a large search stops, and which groups are unchecked.
test steps_needed {
  dilemma                              => 2031
  abstaining + dilemma                 => 2262
  motion_and_sites(70, 4)              => 22_918
  abstaining + motion_and_sites(70, 4) => 13_270
  tie                                  => 35_188
  abstaining + tie                     => 40_592
}
