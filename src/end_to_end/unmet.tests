// Reports of unmet requirements, where nobody abstains.
import server/scenarios
import ./command { pair_passed, problems, run_on }

test "a requirement is unmet if its question can be left undecided" with scenarios {
  text = """
    question trams: Should the city build two tram lines?
    question bonds: Should it borrow to pay for them?
      options: for, against
      threshold: at least 2/3
    statement: trams requires bonds is for
    """

  expected = """
    UNMET: 5 consistent voters could adopt
        trams is yes  (Should the city build two tram lines?)
      although the draft says
        line 5: trams requires bonds is for
      There's no result for bonds, so that isn't met.

      Question  Voters 1-3  Voters 4-5  Tally             Threshold                  Result
      trams     yes         no          yes 3, no 2       more than 1/2, or else no  yes
      bonds     for         against     for 3, against 2  at least 2/3               (undecided)

    2 questions in 1 group: 1 problem, 0 groups unchecked.
    The search was for electorates of up to 200 voters.

    """

  expect run_on(text) == problems(expected)
  expect run_on(text, "--voters 4") == pair_passed(4)
  expect run_on(text.replace("requires bonds is for", "excludes bonds is against"))
    == pair_passed(200)
}

test "each requirement on a question that can be skipped gets its own example" with scenarios {
  text = """
    default threshold: at least 100%
    question postpone: Should the funding be left until next year?
    question funding: Who should pay?
      options: drivers, employers
      ask if: postpone is no
    question free_buses: Should buses be free?
    question trams: Should the city build two tram lines?
    statement: trams requires funding is not employers
    statement: free_buses requires funding is employers
    """

  expected = """
    UNMET: 3 consistent voters could adopt
        trams is yes  (Should the city build two tram lines?)
      although the draft says
        line 8: trams requires funding is not employers
      There's no result for funding, so that isn't met.

      Question    Voters 1-3  Tally        Threshold                  Result
      postpone    yes         yes 3, no 0  at least 100%, or else no  yes
      funding     drivers     -            -                          (skipped)
      free_buses  no          yes 0, no 3  at least 100%, or else no  no
      trams       yes         yes 3, no 0  at least 100%, or else no  yes

    UNMET: 3 consistent voters could adopt
        free_buses is yes  (Should buses be free?)
      although the draft says
        line 9: free_buses requires funding is employers
      There's no result for funding, so that isn't met.

      Question    Voters 1-3  Tally        Threshold                  Result
      postpone    yes         yes 3, no 0  at least 100%, or else no  yes
      funding     employers   -            -                          (skipped)
      free_buses  yes         yes 3, no 0  at least 100%, or else no  yes
      trams       no          yes 0, no 3  at least 100%, or else no  no

    4 questions in 1 group: 2 problems, 0 groups unchecked.
    The search was for electorates of up to 200 voters.

    """

  expect run_on(text) == problems(expected)
}

test "a tie leaves a requirement unmet, even if any option would do" with scenarios {
  text = """
    question trams: Should the city build two tram lines?
    question depot: Where should the depot be?
      options: north, south
      threshold: most votes
    statement: trams requires depot is north or depot is south
    """

  expected = """
    UNMET: 2 consistent voters could adopt
        trams is yes  (Should the city build two tram lines?)
      although the draft says
        line 5: trams requires depot is north or depot is south
      There's no result for depot, so that isn't met.

      Question  Voter 1  Voter 2  Tally             Threshold                  Result
      trams     yes      yes      yes 2, no 0       more than 1/2, or else no  yes
      depot     north    south    north 1, south 1  most votes                 (undecided)

    2 questions in 1 group: 1 problem, 0 groups unchecked.
    The search was for electorates of up to 200 voters.

    """

  expect run_on(text) == problems(expected)
}

test "a statement that a contradiction quotes isn't reported as unmet too" with scenarios {
  text = """
    question tax: Should there be a fuel tax?
      threshold: at least 2/3
    question use: What should it pay for?
      options: buses, roads
      ask if: tax
    question free_buses: Should buses be free?
    statement: free_buses requires tax and use is buses
    statement: use is buses requires tax
    """

  expected = """
    CONTRADICTION: 5 consistent voters could adopt
        tax is no  (Should there be a fuel tax?)
        free_buses is yes  (Should buses be free?)
      although the draft says
        line 7: free_buses requires tax and use is buses
      There's no result for use, and none would fit.

      Question    Voters 1-3  Voters 4-5  Tally        Threshold                  Result
      tax         yes         no          yes 3, no 2  at least 2/3, or else no   no
      use         buses       roads       -            -                          (skipped)
      free_buses  yes         no          yes 3, no 2  more than 1/2, or else no  yes

    3 questions in 1 group: 1 problem, 0 groups unchecked.
    The search was for electorates of up to 200 voters.

    """

  expect run_on(text) == problems(expected)
}
