// Reports of impossible options, and of conditions that depend on later votes.
import server/scenarios
import ./command { problems, run_on }

test "each later vote that a condition depends on is reported once" with scenarios {
  expected = """
    LATER VOTE: asking b depends on c, which is voted on after it
        line 3: ask b if a or c or b is yes or c is no
      There's no such result yet when it comes up, so that part counts as not met.

    LATER VOTE: asking b depends on its own result
        line 3: ask b if a or c or b is yes or c is no
      There's no such result yet when it comes up, so that part counts as not met.

    3 questions in 1 group: 2 problems, 0 groups unchecked.
    The search was for electorates of up to 200 voters.

    """

  text = "question a:\nquestion b:\nask if: a or c or b is yes or c is no\nquestion c:"
  expect run_on(text) == problems(expected)
}

test "impossible options are reported with the lines behind them" with scenarios {
  text = """
    question a:
    question b:
      ask if: a
    question c:
      ask if: b
    question d:
    statement: b excludes a
    statement: d requires a is yes and a is no
    question e:
    statement: e is yes or e is no requires e is yes and e is no
    """

  expected = """
    IMPOSSIBLE: b is yes
      It contradicts any results that lead to its question being asked:
        line 3: ask b if a
        line 7: b excludes a

    IMPOSSIBLE: every option of c
      No results that fit together lead to this question being asked:
        line 3: ask b if a
        line 5: ask c if b
        line 7: b excludes a

    IMPOSSIBLE: d is yes
      No consistent position includes this option:
        line 8: d requires a is yes and a is no

    IMPOSSIBLE: every option of e
      Nobody can hold a position that keeps all of these:
        line 10: e is yes or e is no requires e is yes and e is no

    5 questions in 2 groups: 4 problems, 0 groups unchecked.
    The search was for electorates of up to 200 voters.

    """

  expect run_on(text) == problems(expected)
}

test "a question that waits for a later vote is never asked" with scenarios {
  text = """
    question hours: When should the charge apply?
      options: peak, always
      ask if: charge
    question charge: Should there be a congestion charge?
    """

  expected = """
    LATER VOTE: asking hours depends on charge, which is voted on after it
        line 3: ask hours if charge
      There's no such result yet when it comes up, so that part counts as not met.

    IMPOSSIBLE: every option of hours
      No results that fit together lead to this question being asked:
        line 3: ask hours if charge

    2 questions in 1 group: 2 problems, 0 groups unchecked.
    The search was for electorates of up to 200 voters.

    """

  expect run_on(text) == problems(expected)
}

test "each group's impossible options are reported, even if nobody can keep its statements"
    with scenarios {
  text = """
    question trams:
    question levy:
    question park:
    statement: trams requires levy
    statement: levy excludes trams
    statement: park requires park is no
    statement: park is no requires park
    """

  expected = """
    IMPOSSIBLE: trams is yes
      No consistent position includes this option:
        line 4: trams requires levy
        line 5: levy excludes trams

    IMPOSSIBLE: every option of park
      Nobody can hold a position that keeps all of these:
        line 6: park requires park is no
        line 7: park is no requires park

    3 questions in 2 groups: 2 problems, 0 groups unchecked.
    The search was for electorates of up to 200 voters.

    """

  expect run_on(text) == problems(expected)
}

test "an impossible fallback can still be adopted, which is a contradiction too" with scenarios {
  text = """
    question car_free: Close the square to cars?
    question parking: What about its car park?
      options: keep, shrink, close
      otherwise: keep
      ask if: car_free
    statement: car_free excludes parking is keep
    """

  expected = """
    IMPOSSIBLE: parking is keep
      It contradicts any results that lead to its question being asked:
        line 5: ask parking if car_free
        line 6: car_free excludes parking is keep

    CONTRADICTION: 3 consistent voters could adopt
        car_free is yes  (Close the square to cars?)
        parking is keep  (What about its car park?)
      although the draft says
        line 6: car_free excludes parking is keep

      Question  Voter 1  Voter 2  Voter 3  Tally                      Threshold                    Result
      car_free  yes      yes      no       yes 2, no 1                more than 1/2, or else no    yes
      parking   shrink   close    keep     keep 1, shrink 1, close 1  more than 1/2, or else keep  keep

    2 questions in 1 group: 2 problems, 0 groups unchecked.
    The search was for electorates of up to 200 voters.

    """

  expect run_on(text) == problems(expected)
}
