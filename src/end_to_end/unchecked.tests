// Groups that are too large to examine. The searches that stop early are in budget.tests.
import server/scenarios
import /src/samples { chain, motion_and_sites }
import ./command { problems, run_on, unchecked }

test "a group that's too large is named, and doesn't pass" with scenarios {
  expected = """
    UNCHECKED: q1, q2, q3, q4, q5, q6, q7, q8, q9, q10, q11, q12, q13, q14, q15
      This group can be answered in more than 16,384 ways, so only the order of its votes was checked.

    16 questions in 2 groups: 0 problems, 1 group unchecked.
    The search was for electorates of up to 200 voters.

    """

  expect run_on(chain(15) + "question other:") == unchecked(expected)
}

test "later votes are reported even in a group that's too large" with scenarios {
  run = run_on("question first:\nask if: q100\n" + chain(100))
  expect run.exit_code == 1 and run.stdout.starts_with("LATER VOTE: asking first depends on q100")
  expect run.stdout.contains("UNCHECKED: first, q1, ") and run.stdout.contains(" q99, q100\n")
}

test "a problem in one group sets the exit code, though another is unchecked" with scenarios {
  text = chain(15) + "question levy:\nquestion trams:\n  ask if: levy or trams\n"
  expected = """
    LATER VOTE: asking trams depends on its own result
        line 32: ask trams if levy or trams
      There's no such result yet when it comes up, so that part counts as not met.

    UNCHECKED: q1, q2, q3, q4, q5, q6, q7, q8, q9, q10, q11, q12, q13, q14, q15
      This group can be answered in more than 16,384 ways, so only the order of its votes was checked.

    17 questions in 2 groups: 1 problem, 1 group unchecked.
    The search was for electorates of up to 200 voters.

    """

  expect run_on(text) == problems(expected)
}

test "--full-size leaves an unchecked group as it is" with scenarios {
  text = chain(15)
  expect run_on(text, "--full-size") == run_on(text)
}

test "two questions aren't too large to examine for a whole assembly" with scenarios {
  // The park's opponents are a fifth at most, so they can't outvote each of four other sites.
  expect run_on(motion_and_sites(80, 5), "--voters 100").exit_code == 0

  // Six opponents can beat 54 voters who are spread over eleven sites.
  run = run_on(motion_and_sites(90, 12), "--voters 100")
  expect run.exit_code == 1 and run.stdout.starts_with("CONTRADICTION: 60 consistent voters")
}
