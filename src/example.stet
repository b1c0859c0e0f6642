// An invented electorate that contradicts itself, or leaves a requirement unmet. The searches only
// propose voters, and this module decides whether they're an example.
import ./ballot { Ballot, Statement, leave_unmet }
import ./blame { contradicted, contradicts }
import ./count { Count, Vote, count_votes, is_count, is_electorate, is_vote_on, votes_cast }
import ./formula { Answers }

pub data Example { voters: List<Answers>, count: Count, statements: List<Statement> }

// Whether these are consistent voters with their exact count, which contradicts what it quotes.
pub spec fn shows_contradiction(example: Example, group: Ballot) -> Bool {
  is_electorate(example.voters, group)
    // The tallies and the results are those of these voters.
    and is_count(example.count, group.questions, example.voters)
    // The results contradict statements that are on the ballot.
    and contradicts(example.count.results, example.statements, group.questions)
    and every statement in example.statements { group.statements.has(statement) }
}

fn could_vote(voters: [Answers], group: Ballot) -> Bool {
  claim result == is_electorate(voters, group)

  for at in 0..group.questions.size {
    if votes_cast(voters, at) < group.lowest_turnout(voters.size) { return false }
  }

  not voters.is_empty() and Set.of(voters).all(voter => group.accepts(voter))
}

// Returns none unless the voters are an electorate whose results contradict the suspects.
pub fn contradiction_example(group: Ballot, voters: [Answers], suspects: [Statement]) -> Example? {
  proved require every statement in suspects { group.statements.has(statement) }
  claim if result is some(example) {
    shows_contradiction(example, group) and example.voters == voters
  }

  if not could_vote(voters, group) { return none }
  count = count_votes(group.questions, voters)
  statements = try contradicted(group, suspects, count.results)
  Example { voters, count, statements }
}

// Whether these are consistent voters with their exact count, which leaves one statement of the
// ballot unmet.
pub spec fn shows_unmet(example: Example, group: Ballot) -> Bool {
  is_vote_on(group, Vote { voters: example.voters, count: example.count })
    and example.statements.size == 1
    and group.statements.has(example.statements[0])
    and leave_unmet(example.count.results, example.statements[0])
}

// Returns none unless the voters are an electorate whose results leave the statement unmet.
pub fn unmet_example(group: Ballot, voters: [Answers], statement: Statement) -> Example? {
  proved require group.statements.has(statement)
  claim if result is some(example) {
    shows_unmet(example, group) and example.statements == [statement]
  }

  if not could_vote(voters, group) { return none }
  count = count_votes(group.questions, voters)
  if not statement.is_unmet_by(count.results) { return none }
  Example { voters, count, statements: [statement] }
}
