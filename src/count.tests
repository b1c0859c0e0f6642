import ./formula { Choice }

// The result on one question when each option gets this many votes, and so many voters abstain.
fn result_of(question: Question, tally: [Size], abstaining: Size = 0) -> Size? {
  var voters: List<Answers> = List.filled(abstaining, [none])
  for option, votes in tally { voters.grow_by(votes, [option]) }
  count = count_votes([question], voters)
  expect count.tallies[0] == some(copy tally)
  count.results[0]
}

fn two_thirds(is_strict: Bool, base: Base = :all_voters) -> Threshold {
  :share(Share { numerator: 2, denominator: 3, is_strict }, base)
}

test "a motion fails on a tie" {
  motion = Question { name: "a" }
  expect result_of(motion, [3, 2]) == 0 and result_of(motion, [2, 2]) == 1
}

test "an exact share is enough for 'at least', but not for 'more than'" {
  at_least = Question { name: "a", threshold: two_thirds(false) }
  expect result_of(at_least, [66, 33]) == 0 and result_of(at_least, [66, 34]) == 1

  more_than = Question { name: "a", threshold: two_thirds(true) }
  expect result_of(more_than, [66, 33]) == 1 and result_of(more_than, [67, 33]) == 0
}

test "if no option passes, the fallback is adopted, even with no votes" {
  open = Question { name: "a", options: ["x", "y", "z"], fallback: none }
  expect result_of(open, [2, 1, 1]) is none and result_of(open, [1, 3, 1]) == 1
  expect result_of(Question { ..open, fallback: 2 }, [2, 2, 0]) == 2
}

test "the most votes win unless they're tied" {
  question = Question {
    name: "a",
    options: ["x", "y", "z"],
    threshold: :most_votes,
    fallback: none,
  }

  expect result_of(question, [1, 1, 2]) == 2 and result_of(question, [2, 1, 2]) is none
}

test "a skipped question has no result, not even its fallback, so what hangs on it is skipped too" {
  questions = [
    Question { name: "a" },
    Question { name: "b", condition: :chosen(Choice { question: 0, option: 0 }) },
    Question { name: "c", condition: :other_than(Choice { question: 1, option: 0 }) },
  ]

  expect count_votes(questions, [[1, 1, 0]])
    == Count { tallies: [some([0, 1]), none, none], results: [1, none, none] }
  expect count_votes(questions, [[0, 1, 0]]).results == [0, 1, 0]
}

test "a condition can't see its own vote or a later one" {
  first = Question { name: "a", condition: :chosen(Choice { question: each(0, 1), option: 0 }) }
  expect count_votes([first, Question { name: "b" }], [[0, 0]]).results == [none, 0]
}

test "an abstention counts against a share of all voters, but not one of votes cast" {
  of_all = Question { name: "a", threshold: two_thirds(false) }
  expect result_of(of_all, [4, 1], abstaining: 1) == 0
    and result_of(of_all, [4, 2], abstaining: 1) == 1

  of_cast = Question { name: "a", threshold: two_thirds(false, :votes_cast) }
  expect result_of(of_cast, [4, 2], abstaining: 9) == 0
    and result_of(of_cast, [3, 2], abstaining: 9) == 1
}

test "if no votes are cast, no option meets the threshold" {
  motion = Question { name: "a", threshold: two_thirds(each(false, true), each(Base.all)) }
  expect result_of(motion, [0, 0], abstaining: 3) == 1

  open = Question { ..motion, fallback: none }
  expect result_of(open, [0, 0], abstaining: 3) is none
  expect result_of(Question { ..open, threshold: :most_votes }, [0, 0], abstaining: 3) is none
}

fn with_quorum_of_three_quarters(is_strict: Bool) -> Question {
  share = Share { numerator: 3, denominator: 4, is_strict }
  Question { name: "a", quorum: ballot.Quorum { share, text: "" } }
}

test "a question that misses its quorum keeps its tally, but has no result, not even its fallback" {
  at_least = with_quorum_of_three_quarters(false)
  expect result_of(at_least, [3, 0], abstaining: 1) == 0
    and result_of(at_least, [1, 2], abstaining: 1) == 1
  expect result_of(at_least, [5, 0], abstaining: 2) is none
    and result_of(at_least, [0, 0], abstaining: 2) is none

  more_than = with_quorum_of_three_quarters(true)
  expect result_of(more_than, [3, 0], abstaining: 1) is none
    and result_of(more_than, [4, 0], abstaining: 1) == 0
}
