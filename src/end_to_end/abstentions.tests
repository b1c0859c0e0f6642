// Reports on drafts that allow abstentions.
import server/scenarios
import ./command { passed, problems, run_on }

test "one abstention breaks a link between two majorities of votes cast" with scenarios {
  text = """
    abstentions: at most 1/3
    default threshold: more than 1/2 of votes cast
    question trams: Should the city build two tram lines?
    question levy: Should employers pay a parking levy?
    statement: trams requires levy
    """

  expected = """
    CONTRADICTION: 3 consistent voters could adopt
        trams is yes  (Should the city build two tram lines?)
        levy is no  (Should employers pay a parking levy?)
      although the draft says
        line 5: trams requires levy

      Question  Voter 1  Voter 2     Voter 3  Tally                      Threshold                                Result
      trams     yes      yes         no       yes 2, no 1                more than 1/2 of votes cast, or else no  yes
      levy      yes      (abstains)  no       yes 1, no 1 (1 abstained)  more than 1/2 of votes cast, or else no  no

    2 questions in 1 group: 1 problem, 0 groups unchecked.
    The search was for electorates of up to 200 voters, with at most 1/3 abstaining on each question.

    """

  expect run_on(text) == problems(expected)
}

test "a 60% motion that requires a majority one is contradicted with an abstention on each"
    with scenarios {
  text = """
    abstentions: at most 10%
    question trams: Should the city build two tram lines?
      threshold: at least 60% of votes cast
    question levy: Should employers pay a parking levy?
      threshold: more than 1/2 of votes cast
    statement: trams requires levy
    """

  expected = """
    CONTRADICTION: 11 consistent voters could adopt
        trams is yes  (Should the city build two tram lines?)
        levy is no  (Should employers pay a parking levy?)
      although the draft says
        line 6: trams requires levy

      Question  Voters 1-5  Voter 6     Voters 7-10  Voter 11    Tally                      Threshold                                Result
      trams     yes         yes         no           (abstains)  yes 6, no 4 (1 abstained)  at least 60% of votes cast, or else no   yes
      levy      yes         (abstains)  no           no          yes 5, no 5 (1 abstained)  more than 1/2 of votes cast, or else no  no

    2 questions in 1 group: 1 problem, 0 groups unchecked.
    The search was for electorates of up to 200 voters, with at most 10% abstaining on each question.

    """

  expect run_on(text) == problems(expected)
}

test "a plain share is still of all voters" with scenarios {
  text = """
    abstentions: at most 20%
    question trams: Should the city build two tram lines?
    question levy: Should employers pay a parking levy?
    statement: trams requires levy
    """

  expected = """
    CONTRADICTION: 5 consistent voters could adopt
        trams is yes  (Should the city build two tram lines?)
        levy is no  (Should employers pay a parking levy?)
      although the draft says
        line 4: trams requires levy

      Question  Voters 1-2  Voter 3     Voters 4-5  Tally                      Threshold                  Result
      trams     yes         yes         no          yes 3, no 2                more than 1/2, or else no  yes
      levy      yes         (abstains)  no          yes 2, no 2 (1 abstained)  more than 1/2, or else no  no

    2 questions in 1 group: 1 problem, 0 groups unchecked.
    The search was for electorates of up to 99 voters, with at most 20% abstaining on each question.

    """

  expect run_on(text, "--voters 99") == problems(expected)
}

test "if everyone abstains, the fallback is adopted" with scenarios {
  text = """
    abstentions: at most 100%
    question trams: Should the city build two tram lines?
      threshold: at least 100%
    question levy: Should employers pay a parking levy?
      threshold: at least 2/3 of votes cast
    statement: trams requires levy
    """

  expected = """
    CONTRADICTION: 3 consistent voters could adopt
        trams is yes  (Should the city build two tram lines?)
        levy is no  (Should employers pay a parking levy?)
      although the draft says
        line 6: trams requires levy

      Question  Voters 1-3  Tally                      Threshold                               Result
      trams     yes         yes 3, no 0                at least 100%, or else no               yes
      levy      (abstains)  yes 0, no 0 (3 abstained)  at least 2/3 of votes cast, or else no  no

    2 questions in 1 group: 1 problem, 0 groups unchecked.
    The search was for electorates of up to 200 voters, with at most 100% abstaining on each question.

    """

  expect run_on(text) == problems(expected)
}

test "abstentions can give an option the most votes" with scenarios {
  text = """
    abstentions: at most 1/3
    question fares: What should a bus ride cost?
      options: unchanged, half, free
      threshold: most votes
    question levy: Should employers pay a parking levy?
      threshold: at least 2/3
    statement: levy excludes fares is unchanged
    """

  expected = """
    CONTRADICTION: 6 consistent voters could adopt
        fares is unchanged  (What should a bus ride cost?)
        levy is yes  (Should employers pay a parking levy?)
      although the draft says
        line 7: levy excludes fares is unchanged

      Question  Voters 1-2  Voter 3  Voter 4  Voters 5-6  Tally                                      Threshold                 Result
      fares     unchanged   half     free     (abstains)  unchanged 2, half 1, free 1 (2 abstained)  most votes                unchanged
      levy      no          yes      yes      yes         yes 4, no 2                                at least 2/3, or else no  yes

    2 questions in 1 group: 1 problem, 0 groups unchecked.
    The search was for electorates of up to 200 voters, with at most 1/3 abstaining on each question.

    """

  expect run_on(text) == problems(expected)
}

test "a missed quorum leaves a requirement unmet" with scenarios {
  text = """
    default quorum: at least 3/4
    abstentions: at most 1/3
    question trams: Should the city build two tram lines?
      threshold: at least 3/4
      quorum: more than 1/2
    question levy: Should employers pay a parking levy?
      threshold: more than 1/2 of votes cast
    statement: trams requires levy
    """

  expected = """
    UNMET: 3 consistent voters could adopt
        trams is yes  (Should the city build two tram lines?)
      although the draft says
        line 8: trams requires levy
      There's no result for levy, so that isn't met.

      Question  Voters 1-2  Voter 3     Tally                      Threshold                                                     Result
      trams     yes         yes         yes 3, no 0                at least 3/4, or else no; quorum more than 1/2                yes
      levy      yes         (abstains)  yes 2, no 0 (1 abstained)  more than 1/2 of votes cast, or else no; quorum at least 3/4  (no quorum)

    2 questions in 1 group: 1 problem, 0 groups unchecked.
    The search was for electorates of up to 200 voters, with at most 1/3 abstaining on each question.

    """

  expect run_on(text) == problems(expected)
}

test "a link that abstentions break is mended by 'ask if', or by a higher threshold"
    with scenarios {
  text = """
    abstentions: at most 1/4
    default threshold: more than 1/2 of votes cast
    question levy: Should employers pay a parking levy?
    question trams: Should the city build two tram lines?
      ask if: levy
    question free_buses: Should buses be free?
      threshold: at least 2/3
    question charge: Should there be a congestion charge?
      threshold: most votes
    statement: trams requires levy
    statement: free_buses requires charge
    """

  expected = """
    4 questions in 2 groups: 0 problems, 0 groups unchecked.
    The search was for electorates of up to 200 voters, with at most 1/4 abstaining on each question.

    """

  expect run_on(text) == passed(expected)
}
