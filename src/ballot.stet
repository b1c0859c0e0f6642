// A ballot, and what it means for a position on it to be consistent.
import ./formula { Answers, Formula, is_true, names }

pub type Term = Int where 1 <= it <= 1_000_000

// A share such as "at least 2/3". A strict one is "more than". A unanimous vote passes every share.
pub data Share { numerator: Term, denominator: Term, is_strict: Bool }
  where numerator < denominator or (numerator == denominator and not is_strict)

// What a threshold is a share of.
pub type Base = all_voters | votes_cast

pub type Threshold = share(Share, Base) | most_votes

pub const over_half = Share { numerator: 1, denominator: 2, is_strict: true }
pub const majority: Threshold = :share(over_half, :all_voters)

// The share of all the voters who have to cast a vote on a question, and the draft's words for it.
pub data Quorum { share: Share, text: Text }

// Whether two options could both pass the threshold in one vote.
pub fn can_pass_twice(threshold: Threshold) -> Bool {
  :share(share, _) = threshold else return false
  twice = 2 * share.numerator
  twice < share.denominator or (twice == share.denominator and not share.is_strict)
}

pub data Question {
  name: Text,
  wording: Text = "",
  options: List<Text> = ["yes", "no"],
  threshold: Threshold = majority,
  threshold_text: Text = "more than 1/2",
  fallback: Size? = 1,  // This option is adopted if no other one passes the threshold.
  quorum: Quorum? = none,
  condition: Formula = formula.always_true,
  condition_source: Source? = none,
}
  where options.size >= 2
    and (not can_pass_twice(threshold) or (options.size == 2 and fallback is not none))
    and if fallback is some(option) { option < options.size and threshold is not :most_votes }

// A line of the ballot's file, for quoting in a report.
pub data Source { line: Size, text: Text }

pub type Relation = requires | excludes

pub data Statement { left: Formula, relation: Relation, right: Formula, source: Source }

// The largest share of the voters who may abstain on any one question, and the draft's words for
// it.
pub data Abstentions { numerator: Term, denominator: Term, text: Text }
  where numerator <= denominator

// The questions are in the order of voting.
pub data Ballot {
  questions: List<Question>,
  statements: List<Statement>,
  abstentions: Abstentions? = none,
}

pub spec fn keeps(position: [Size?], statement: Statement) -> Bool {
  match statement.relation {
    :requires => not is_true(statement.left, position) or is_true(statement.right, position)
    :excludes => not (is_true(statement.left, position) and is_true(statement.right, position))
  }
}

pub spec fn keeps_all(position: [Size?], statements: [Statement]) -> Bool {
  every statement in statements { keeps(position, statement) }
}

// Whether the results meet the right side of a requirement, if they meet its left side.
pub spec fn fulfill(results: [Size?], statement: Statement) -> Bool {
  if statement.relation is :requires and is_true(statement.left, results) {
    is_true(statement.right, results)
  }
}

// Whether the results call for a requirement that they don't meet, and have no result for one of
// the questions that it requires.
pub spec fn leave_unmet(results: [Size?], statement: Statement) -> Bool {
  statement.relation is :requires
    and is_true(statement.left, results)
    and not is_true(statement.right, results)
    and any at, answer in results { answer is none and names(statement.right, at) }
}

// A position has one of the options for each question.
pub spec fn is_position(position: [Size?], questions: [Question]) -> Bool {
  position.size == questions.size and every at, answer in position {
    answer is some(option) and option < questions[at].options.size
  }
}

pub spec fn is_consistent_on(ballot: Ballot, position: [Size?]) -> Bool {
  is_position(position, ballot.questions) and keeps_all(position, ballot.statements)
}

// Whether these positions include all of the consistent ones.
pub spec fn has_all_consistent(positions: [Answers], ballot: Ballot) -> Bool {
  every position: Answers {
    if is_consistent_on(ballot, position) { positions.has(position) }
  }
}

// Whether the position has each of the answers that are given.
pub spec fn agrees(position: [Size?], answers: [Size?]) -> Bool {
  every at, answer in answers {
    answer is none or (at < position.size and position[at] == answer)
  }
}

// Whether two lists have the same answers to the first so many questions.
pub spec fn begin_alike(one: [Size?], other: [Size?], count: Int) -> Bool {
  count <= one.size and count <= other.size and every at in 0..count { one[at] == other[at] }
}

// Results fit together if a consistent position has them all. Otherwise they're contradictory.
pub spec fn fit_together(results: [Size?], ballot: Ballot) -> Bool {
  any position: Answers {
    is_consistent_on(ballot, position) and agrees(position, results)
  }
}

// Whether a consistent voter could cast these votes, where no answer is an abstention.
pub spec fn can_be_cast(votes: [Size?], ballot: Ballot) -> Bool {
  if ballot.abstentions is none {
    is_consistent_on(ballot, votes)
  } else {
    votes.size == ballot.questions.size and fit_together(votes, ballot)
  }
}

// Whether so many of the voters may abstain on one question.
pub spec fn may_abstain(abstaining: Int, voters: Int, ballot: Ballot) -> Bool {
  limit = ballot.abstentions else return abstaining <= 0
  abstaining * limit.denominator <= voters * limit.numerator
}

// Whether each question has one of its options, or no answer.
pub spec fn are_answers(answers: [Size?], questions: [Question]) -> Bool {
  answers.size == questions.size and every at, answer in answers {
    if answer is some(option) { option < questions[at].options.size }
  }
}

// Whether each question that has an answer would be asked, given the answers before it.
pub spec fn are_results(answers: [Size?], questions: [Question]) -> Bool {
  are_answers(answers, questions) and every at, answer in answers {
    answer is none or is_true(questions[at].condition, answers[..at])
  }
}

pub fn Question.rivals_of(self, option: Size) -> List<Size> {
  claim every rival: Size {
    result.has(rival) == (rival < @options.size and rival != option)
  }

  List.filled_by(@options.size, rival => Size(rival)).filter(rival => rival != option)
}

pub fn Statement.allows(self, position: [Size?]) -> Bool {
  claim result == keeps(position, self)

  not @left.holds(position) or @right.holds(position) == (@relation is :requires)
}

pub fn Statement.is_unmet_by(self, results: [Size?]) -> Bool {
  claim result == leave_unmet(results, self)

  @relation is :requires
    and not @allows(results)
    and @right.questions().any(at => results.get(at) is some(none))
}

pub fn Ballot.is_consistent(self, position: [Size?]) -> Bool {
  claim result == is_consistent_on(self, position)

  if position.size != @questions.size { return false }
  for at, answer in position {
    if not (answer is some(option) and option < @questions[at].options.size) { return false }
  }

  @statements.all(statement => statement.allows(position))
}

pub fn includes(position: [Size?], answers: [Size?]) -> Bool {
  claim result == agrees(position, answers)

  for at, answer in answers {
    if answer is not none and position.get(at) != some(answer) { return false }
  }

  true
}

pub fn Ballot.accepts(self, votes: [Size?]) -> Bool {
  claim result == can_be_cast(votes, self)

  if @abstentions is none { return @is_consistent(votes) }
  votes.size == @questions.size
    and @completions(votes).any(position => @is_consistent(position) and includes(position, votes))
}

// The fewest of so many voters who cast a vote on any question.
pub fn Ballot.lowest_turnout(self, voters: Size) -> Size {
  claim result <= voters
  claim every cast: Int { may_abstain(voters - cast, voters, self) == (cast >= result) }

  limit = @abstentions else return voters
  voters - voters * limit.numerator / limit.denominator
}

// Every position that agrees with these answers, whether or not it's consistent.
pub fn Ballot.completions(self, answers: [Size?]) -> List<Answers> {
  require answers.size == @questions.size
  claim every position: Answers {
    if is_position(position, @questions) and agrees(position, answers) { result.has(position) }
  }

  claim if are_answers(answers, @questions) {
    every position in result {
      is_position(position, @questions) and agrees(position, answers)
    }
  }

  var beginnings: List<Answers> = [[]]
  for at, question in @questions {
    // Every wanted position's beginning is listed, so in the end every such position is.
    invariant every position: Answers {
      if is_position(position, @questions) and agrees(position, answers) {
        beginnings.has(position[..at])
      }
    }

    (first, end) = if answers[at] is some(option) {
      (option, option + 1)
    } else {
      (0, question.options.size)
    }

    longer = with_each_option(beginnings, first, end)
    prove every position: Answers {
      if is_position(position, @questions) and agrees(position, answers) {
        longer.has(position[..at + 1])
      }
    } by {
      spec option = position[at] else 0
      prove first <= option < end
    }

    beginnings = longer
  }

  beginnings
}

fn with_each_option(beginnings: [Answers], first: Size, end: Size) -> List<Answers> {
  claim every beginning in beginnings {
    every option in first..end { result.has(beginning + [some(option)]) }
  }

  claim every listed in result {
    listed.last() is some(some(option))
      and first <= option < end
      and beginnings.has(listed[..listed.size - 1])
  }

  var longer = List<Answers>()
  for beginning in beginnings {
    for option in first..end { longer.push(beginning + [some(option)]) }
  }

  longer
}

pub fn Ballot.no_answers(self) -> Answers { List.filled(@questions.size, none) }

pub fn Ballot.all_positions(self) -> List<Answers> { @completions(@no_answers()) }

pub fn Ballot.consistent_positions(self) -> List<Answers> {
  claim has_all_consistent(result, self)
  claim every position in result { is_consistent_on(self, position) }

  @all_positions().filter(position => @is_consistent(position))
}
