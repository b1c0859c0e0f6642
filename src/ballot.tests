import ./formula { Choice }

fn two_questions(relation: Relation) -> Ballot {
  statement = Statement {
    left: :chosen(Choice { question: 0, option: 0 }),
    relation,
    right: :chosen(Choice { question: 1, option: 2 }),
    source: Source { line: 1, text: "" },
  }

  Ballot {
    questions: [Question { name: "a" }, Question { name: "b", options: ["x", "y", "z"] }],
    statements: [statement],
  }
}

fn consistent_positions(ballot: Ballot) -> List<Answers> {
  ballot.all_positions().filter(position => ballot.is_consistent(position))
}

test "a statement rules out just the positions that break it" {
  expect consistent_positions(two_questions(:requires)) == [[0, 2], [1, 0], [1, 1], [1, 2]]
  expect consistent_positions(two_questions(:excludes)) == [[0, 0], [0, 1], [1, 0], [1, 1], [1, 2]]
}

test "a position needs a real option for every question" {
  ballot = two_questions(:requires)
  expect not ballot.is_consistent([1]) and not ballot.is_consistent([1, 0, 0])
  expect not ballot.is_consistent([1, none]) and not ballot.is_consistent([1, 3])
}

test "completions keep the answers that are given" {
  expect two_questions(:requires).completions([none, 1]) == [[0, 1], [1, 1]]
}

fn with_abstentions(numerator: Term, denominator: Term) -> Ballot {
  Ballot {
    ..two_questions(:requires),
    abstentions: Abstentions { numerator, denominator, text: "" },
  }
}

test "a voter may withhold a vote that their position calls for, but can't vote against it" {
  ballot = with_abstentions(1, 10)
  expect ballot.accepts([0, 2]) and ballot.accepts([0, none]) and ballot.accepts([none, none])
  expect not ballot.accepts([0, 1]) and not ballot.accepts([none, 3]) and not ballot.accepts([0])
  expect not two_questions(:requires).accepts([0, none])
}

test "the share who may abstain isn't rounded up" {
  expect with_abstentions(1, 10).lowest_turnout(19) == 18
    and with_abstentions(1, 10).lowest_turnout(20) == 18
  expect with_abstentions(1, 1).lowest_turnout(20) == 0
    and two_questions(:requires).lowest_turnout(20) == 20
}
