// Examples that --full-size enlarges, and those that stop short.
import server/scenarios
import ./command { pair_passed, problems, run_on }

test "--full-size enlarges an example to --voters, or else to 200" with scenarios {
  text = """
    question free_buses: Should buses be free?
    question trams: Should the city build two tram lines?
    question levy: Should employers pay a parking levy?
    statement: free_buses and trams requires levy
    """

  of_99 = """
    CONTRADICTION: 99 consistent voters could adopt
        free_buses is yes  (Should buses be free?)
        trams is yes  (Should the city build two tram lines?)
        levy is no  (Should employers pay a parking levy?)
      although the draft says
        line 4: free_buses and trams requires levy

      Question    Voters 1-33  Voters 34-66  Voters 67-99  Tally          Threshold                  Result
      free_buses  yes          yes           no            yes 66, no 33  more than 1/2, or else no  yes
      trams       yes          no            yes           yes 66, no 33  more than 1/2, or else no  yes
      levy        yes          no            no            yes 33, no 66  more than 1/2, or else no  no

    3 questions in 1 group: 1 problem, 0 groups unchecked.
    The search was for electorates of up to 99 voters.

    """

  of_200 = """
    CONTRADICTION: 200 consistent voters could adopt
        free_buses is yes  (Should buses be free?)
        trams is yes  (Should the city build two tram lines?)
        levy is no  (Should employers pay a parking levy?)
      although the draft says
        line 4: free_buses and trams requires levy

      Question    Voters 1-67  Voters 68-134  Voters 135-200  Tally           Threshold                  Result
      free_buses  yes          yes            no              yes 134, no 66  more than 1/2, or else no  yes
      trams       yes          no             yes             yes 133, no 67  more than 1/2, or else no  yes
      levy        yes          no             no              yes 67, no 133  more than 1/2, or else no  no

    3 questions in 1 group: 1 problem, 0 groups unchecked.
    The search was for electorates of up to 200 voters.

    """

  expect run_on(text, "--voters 99 --full-size") == problems(of_99)
  expect run_on(text, "--full-size") == problems(of_200)
}

test "--full-size rounds uneven columns, and leaves a full example alone" with scenarios {
  text = """
    question trams: Should the city build two tram lines?
    question levy: Should employers pay a parking levy?
      threshold: at least 2/3
    statement: trams requires levy
    """

  of_99 = """
    CONTRADICTION: 99 consistent voters could adopt
        trams is yes  (Should the city build two tram lines?)
        levy is no  (Should employers pay a parking levy?)
      although the draft says
        line 4: trams requires levy

      Question  Voters 1-59  Voters 60-99  Tally          Threshold                  Result
      trams     yes          no            yes 59, no 40  more than 1/2, or else no  yes
      levy      yes          no            yes 59, no 40  at least 2/3, or else no   no

    2 questions in 1 group: 1 problem, 0 groups unchecked.
    The search was for electorates of up to 99 voters.

    """

  of_5 = """
    CONTRADICTION: 5 consistent voters could adopt
        trams is yes  (Should the city build two tram lines?)
        levy is no  (Should employers pay a parking levy?)
      although the draft says
        line 4: trams requires levy

      Question  Voters 1-3  Voters 4-5  Tally        Threshold                  Result
      trams     yes         no          yes 3, no 2  more than 1/2, or else no  yes
      levy      yes         no          yes 3, no 2  at least 2/3, or else no   no

    2 questions in 1 group: 1 problem, 0 groups unchecked.
    The search was for electorates of up to 5 voters.

    """

  expect run_on(text, "--voters 99 --full-size") == problems(of_99)
  expect run_on(text, "--voters 5 --full-size") == problems(of_5)
}

test "--full-size enlarges an unmet requirement" with scenarios {
  text = """
    question trams: Should the city build two tram lines?
    question bonds: Should the city issue bonds?
      options: for, against
      threshold: at least 2/3
    statement: trams requires bonds is for
    """

  expected = """
    UNMET: 1000 consistent voters could adopt
        trams is yes  (Should the city build two tram lines?)
      although the draft says
        line 5: trams requires bonds is for
      There's no result for bonds, so that isn't met.

      Question  Voters 1-600  Voters 601-1000  Tally                 Threshold                  Result
      trams     yes           no               yes 600, no 400       more than 1/2, or else no  yes
      bonds     for           against          for 600, against 400  at least 2/3               (undecided)

    2 questions in 1 group: 1 problem, 0 groups unchecked.
    The search was for electorates of up to 1000 voters.

    """

  expect run_on(text, "--voters 1000 --full-size") == problems(expected)
}

test "--full-size enlarges a column of abstentions" with scenarios {
  text = """
    abstentions: at most 1/3
    default threshold: more than 1/2 of votes cast
    question trams: Should the city build two tram lines?
    question levy: Should employers pay a parking levy?
    statement: trams requires levy
    """

  expected = """
    CONTRADICTION: 150 consistent voters could adopt
        trams is yes  (Should the city build two tram lines?)
        levy is no  (Should employers pay a parking levy?)
      although the draft says
        line 5: trams requires levy

      Question  Voters 1-50  Voters 51-100  Voters 101-150  Tally                         Threshold                                Result
      trams     yes          yes            no              yes 100, no 50                more than 1/2 of votes cast, or else no  yes
      levy      yes          (abstains)     no              yes 50, no 50 (50 abstained)  more than 1/2 of votes cast, or else no  no

    2 questions in 1 group: 1 problem, 0 groups unchecked.
    The search was for electorates of up to 150 voters, with at most 1/3 abstaining on each question.

    """

  expect run_on(text, "--voters 150 --full-size") == problems(expected)
}

test "--full-size changes nothing on a sound draft" with scenarios {
  text = """
    question levy: Should employers pay a parking levy?
    question trams: Should the city build two tram lines?
      ask if: levy
    statement: trams requires levy
    """

  expect run_on(text, "--full-size --voters 99") == pair_passed(99)
}

test "--full-size shows a tie with 98 voters, since 99 would break it" with scenarios {
  text = """
    question trams:
    question depot:
      options: north, south
      threshold: most votes
    statement: trams requires depot is north or depot is south
    """

  expected = """
    UNMET: 98 consistent voters could adopt
        trams is yes
      although the draft says
        line 5: trams requires depot is north or depot is south
      There's no result for depot, so that isn't met.
      Rounding spoils this example for 99 voters, so it has 98. That doesn't mean that 99 are safe.

      Question  Voters 1-49  Voters 50-98  Tally               Threshold                  Result
      trams     yes          yes           yes 98, no 0        more than 1/2, or else no  yes
      depot     north        south         north 49, south 49  most votes                 (undecided)

    2 questions in 1 group: 1 problem, 0 groups unchecked.
    The search was for electorates of up to 99 voters.

    """

  expect run_on(text, "--voters 99 --full-size") == problems(expected)
}

test "--full-size says why a contradiction stops short" with scenarios {
  text = """
    abstentions: at most 10%
    question trams: Build trams?
    question levy: Raise a levy?
    statement: trams requires levy
    """

  expected = """
    CONTRADICTION: 94 consistent voters could adopt
        trams is yes  (Build trams?)
        levy is no  (Raise a levy?)
      although the draft says
        line 4: trams requires levy
      Rounding spoils this example for 99 voters, so it has 94. That doesn't mean that 99 are safe.

      Question  Voters 1-47  Voters 48-56  Voters 57-94  Tally                        Threshold                  Result
      trams     yes          yes           no            yes 56, no 38                more than 1/2, or else no  yes
      levy      yes          (abstains)    no            yes 47, no 38 (9 abstained)  more than 1/2, or else no  no

    2 questions in 1 group: 1 problem, 0 groups unchecked.
    The search was for electorates of up to 99 voters, with at most 10% abstaining on each question.

    """

  expect run_on(text, "--voters 99 --full-size") == problems(expected)
}

test "--full-size says why an unmet requirement stops short" with scenarios {
  text = """
    question trams: Build trams?
      threshold: at least 1/2
    question depot: Where is the depot?
      options: north, south
      threshold: most votes
    statement: trams requires depot is north
    """

  expected = """
    UNMET: 98 consistent voters could adopt
        trams is yes  (Build trams?)
      although the draft says
        line 6: trams requires depot is north
      There's no result for depot, so that isn't met.
      Rounding spoils this example for 99 voters, so it has 98. That doesn't mean that 99 are safe.

      Question  Voters 1-49  Voters 50-98  Tally               Threshold                 Result
      trams     yes          no            yes 49, no 49       at least 1/2, or else no  yes
      depot     north        south         north 49, south 49  most votes                (undecided)

    2 questions in 1 group: 1 problem, 0 groups unchecked.
    The search was for electorates of up to 99 voters.

    """

  expect run_on(text, "--voters 99 --full-size") == problems(expected)
}
