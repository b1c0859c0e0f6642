// Reports of impossible options, and of conditions that depend on later votes.
import server/scenarios
import ./command { problems, run_on }

test "each later vote that a condition depends on is reported once" with scenarios {
  expected = """
    LATER VOTE: asking b depends on c, which is voted on after it
        line 3: ask b if a or c or b is yes or c is no
      There's no such result yet when it comes up, so that part counts as not met.

    LATER VOTE: asking b depends on its own result
        line 3: ask b if a or c or b is yes or c is no
      There's no such result yet when it comes up, so that part counts as not met.

    3 questions in 1 group: 2 problems, 0 groups unchecked.
    The search was for electorates of up to 200 voters.

    """

  text = "question a:\nquestion b:\nask if: a or c or b is yes or c is no\nquestion c:"
  expect run_on(text) == problems(expected)
}

test "impossible options are reported with the lines behind them" with scenarios {
  text = """
    question a:
    question b:
      ask if: a
    question c:
      ask if: b
    question d:
    statement: b excludes a
    statement: d requires a is yes and a is no
    question e:
    statement: e is yes or e is no requires e is yes and e is no
    """

  expected = """
    IMPOSSIBLE: b is yes
      It contradicts any results that lead to its question being asked:
        line 3: ask b if a
        line 7: b excludes a

    IMPOSSIBLE: every option of c
      No results that fit together lead to this question being asked:
        line 3: ask b if a
        line 5: ask c if b
        line 7: b excludes a

    IMPOSSIBLE: d is yes
      No consistent position includes this option:
        line 8: d requires a is yes and a is no

    IMPOSSIBLE: every option of e
      Nobody can hold a position that keeps all of these:
        line 10: e is yes or e is no requires e is yes and e is no

    5 questions in 2 groups: 4 problems, 0 groups unchecked.
    The search was for electorates of up to 200 voters.

    """

  expect run_on(text) == problems(expected)
}
