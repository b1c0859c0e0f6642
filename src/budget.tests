// Where a search stops. These tests give the review fewer steps than main does.
import ./draft
import ./report
import ./review
import ./samples { chain }

test "a group whose search runs out of steps is named as unchecked" {
  reviews = review.review_ballot(draft.read_ballot(chain(3)), 25, steps: 10)
  expect report.report(reviews, 25) == """
    UNCHECKED: q1, q2, q3
      The search for contradictions grew too large at 3 voters, so some may have been missed.

    3 questions in 1 group: 0 problems, 1 group unchecked.
    The search was for electorates of up to 25 voters.

    """
}

test "a group whose search for unmet requirements runs out of steps is named as unchecked" {
  text = "question a:\nquestion b:\nask if: a\nstatement: b requires a\nstatement: a requires b is yes or b is no"
  reviews = review.review_ballot(draft.read_ballot(text), 25, steps: 10_000)
  expect report.report(reviews, 25) == """
    UNCHECKED: a, b
      The search for unmet requirements grew too large at 3 voters, so some may have been missed.

    2 questions in 1 group: 0 problems, 1 group unchecked.
    The search was for electorates of up to 25 voters.

    """
}

test "unmet requirements are reported even if the search for contradictions stops early" {
  text =
    chain(8) + "question last:\nask if: q1 is no\nstatement: q1 requires last is yes or last is no"
  printed = report.report(review.review_ballot(draft.read_ballot(text), 1000, steps: 100_000), 1000)
  expect printed.starts_with("UNMET: 3 consistent voters")
    and printed.contains("The search for contradictions grew too large")
    and printed.contains("1 problem, 1 group unchecked.")
}
