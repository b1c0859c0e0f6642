// Reports of contradictions, where nobody abstains.
import server/scenarios
import ./command { problems, run_on }

test "a contradiction is shown with every vote" with scenarios {
  text = """
    question buses: Free buses?
    question trams: New trams?
    question levy:
    statement: buses and trams requires levy
    """

  expected = """
    CONTRADICTION: 3 consistent voters could adopt
        buses is yes  (Free buses?)
        trams is yes  (New trams?)
        levy is no
      although the draft says
        line 4: buses and trams requires levy

      Question  Voter 1  Voter 2  Voter 3  Tally        Threshold                  Result
      buses     yes      yes      no       yes 2, no 1  more than 1/2, or else no  yes
      trams     yes      no       yes      yes 2, no 1  more than 1/2, or else no  yes
      levy      yes      no       no       yes 1, no 2  more than 1/2, or else no  no

    3 questions in 1 group: 1 problem, 0 groups unchecked.
    The search was for electorates of up to 200 voters.

    """

  expect run_on(text) == problems(expected)
}

test "a contradiction can run through a question that has no result" with scenarios {
  text = """
    question a:
    question b:
      options: x, y
      threshold: at least 100%
    question c:
      ask if: b is x
    question d:
      threshold: at least 2/3
    statement: a requires b is x
    statement: b is x requires d
    """

  expected = """
    CONTRADICTION: 5 consistent voters could adopt
        a is yes
        d is no
      although the draft says
        line 9: a requires b is x
        line 10: b is x requires d
      There's no result for b, and none would fit.

      Question  Voters 1-3  Voters 4-5  Tally        Threshold                  Result
      a         yes         no          yes 3, no 2  more than 1/2, or else no  yes
      b         x           y           x 3, y 2     at least 100%              (undecided)
      c         yes         yes         -            -                          (skipped)
      d         yes         no          yes 3, no 2  at least 2/3, or else no   no

    4 questions in 1 group: 1 problem, 0 groups unchecked.
    The search was for electorates of up to 5 voters.

    """

  expect run_on(text, "--voters 5") == problems(expected)
  expect run_on(text, "--voters 2").exit_code == 2

  // Fewer voters can't contradict themselves, so nothing else quotes the unmet requirement.
  fewer = run_on(text, "--voters 4")
  expect fewer.exit_code == 1 and fewer.stdout.starts_with("UNMET: 3 consistent voters")
  expect fewer.stdout.contains("1 problem, 0 groups unchecked.")
}

test "by default, the search covers an assembly that can tell 66% from two thirds" with scenarios {
  text = """
    question trams: Should the city build two tram lines?
      threshold: at least 66%
    question bonds: Should it borrow to pay for them?
      threshold: at least 2/3
    statement: trams requires bonds
    """

  expected = """
    CONTRADICTION: 50 consistent voters could adopt
        trams is yes  (Should the city build two tram lines?)
        bonds is no  (Should it borrow to pay for them?)
      although the draft says
        line 5: trams requires bonds

      Question  Voters 1-33  Voters 34-50  Tally          Threshold                 Result
      trams     yes          no            yes 33, no 17  at least 66%, or else no  yes
      bonds     yes          no            yes 33, no 17  at least 2/3, or else no  no

    2 questions in 1 group: 1 problem, 0 groups unchecked.
    The search was for electorates of up to 200 voters.

    """

  expect run_on(text) == problems(expected)
}
