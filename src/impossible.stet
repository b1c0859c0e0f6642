// Finds the options that can't be part of any result that fits together.
//
// Any such result lies within a consistent position, and an assembly that's unanimous for that
// position adopts at least as much. So only unanimous assemblies need to be tried.
part proofs/impossible

import ./ballot {
  Ballot, Question, Statement, agrees, are_results, is_consistent_on, is_position, keeps_all,
}
import ./blame { blame, contradicted }
import ./count { Vote, count_votes }
import ./formula { Answers, Choice, is_true }

pub type Obstacle =
  | no_position             // The statements contradict each other, so every option is impossible.
  | never_asked(Size)       // No consistent results meet this question's condition.
  | ruled_out(Choice)       // No consistent position has this option.
  | not_when_asked(Choice)  // One has, but none that also leads to the question being asked.

pub data Impossible { obstacle: Obstacle, statements: List<Statement> }

// Whether any results that this position includes would have the question asked.
spec fn leads_to(position: [Size?], at: Int, questions: [Question]) -> Bool {
  opaque

  0 <= at < questions.size and any results: Answers {
    are_results(results, questions)
      and agrees(position, results)
      and is_true(questions[at].condition, results[..at])
  }
}

spec fn has_option(position: [Size?], at: Int, option: Int) -> Bool {
  position.get(at) is some(some(held)) and held == option
}

// Whether a consistent position both has this option and leads to its question being asked.
pub spec fn is_possible(at: Int, option: Int, group: Ballot) -> Bool {
  any position: Answers {
    is_consistent_on(group, position)
      and has_option(position, at, option)
      and leads_to(position, at, group.questions)
  }
}

// So an option that's called impossible is in no results that fit together, whoever votes.
pub proof fn what_is_adopted_is_possible(group: Ballot, vote: Vote, at: Int, option: Int) {
  require count.is_vote_on(group, vote), ballot.fit_together(vote.count.results, group)
  require has_option(vote.count.results, at, option)
  claim is_possible(at, option, group)
}

// Whether anyone who held this position would show the finding to be wrong.
spec fn disproves(position: [Size?], found: Impossible, questions: [Question]) -> Bool {
  keeps_all(position, found.statements) and match found.obstacle {
    :no_position => true
    :never_asked(at) => leads_to(position, at, questions)
    :ruled_out(choice) => has_option(position, choice.question, choice.option)
    :not_when_asked(choice) => has_option(position, choice.question, choice.option)
      and leads_to(position, choice.question, questions)
  }
}

pub spec fn is_borne_out(found: Impossible, group: Ballot) -> Bool {
  (every statement in found.statements { group.statements.has(statement) })
    and every position: Answers {
      not (is_position(position, group.questions) and disproves(position, found, group.questions))
    }
}

spec fn is_called_impossible(at: Int, option: Int, findings: [Impossible]) -> Bool {
  any found in findings {
    match found.obstacle {
      :no_position => true
      :never_asked(question) => question == at
      :ruled_out(choice) | :not_when_asked(choice) =>
        choice.question == at and choice.option == option
    }
  }
}

pub spec fn name_just_the_impossible(findings: [Impossible], group: Ballot) -> Bool {
  every at, question in group.questions {
    every option in 0..question.options.size {
      is_called_impossible(at, option, findings) != is_possible(at, option, group)
    }
  }
}

pub fn impossible_options(group: Ballot) -> List<Impossible> {
  claim every finding in result { is_borne_out(finding, group) }
  claim name_just_the_impossible(result, group) by { borne_out_is_impossible(result, group) }
  claim if result.is_empty() {
    any position: Answers { is_consistent_on(group, position) }
  }

  positions = group.all_positions()
  if blame(group.statements, positions) is some(statements) {
    return [Impossible { obstacle: :no_position, statements }]
  }

  results = positions.map(position => unanimous_results(group.questions, position))
  var found = List<Impossible>()
  for at, question in group.questions {
    invariant every done in 0..at {
      every option in 0..group.questions[done].options.size {
        is_called_impossible(done, option, found) or is_possible(done, option, group)
      }
    }

    adopting = by_result(positions, results, at, question.options.size)
    found.append(findings_on(group, at, adopting))
  }

  found
}

fn unanimous_results(questions: [Question], position: Answers) -> Answers {
  claim if is_position(position, questions) { are_unanimous_results(result, position, questions) }

  counted = count_votes(questions, [position])
  prove if is_position(position, questions) {
    are_unanimous_results(counted.results, position, questions)
  } by {
    count.lone_voter_decides(counted, questions, [position])
    unanimity_goes_furthest(counted.results, position, questions)
  }

  counted.results
}

// The positions whose unanimous assembly adopts each option of one question.
fn by_result(
  positions: [Answers],
  results: [Answers],
  at: Size,
  options: Size,
) -> List<List<Answers>> {
  claim result.size == options
  claim every option, adopters in result { are_adopters(adopters, positions, results, at, option) }

  var adopting = List.filled(options, List<Answers>())
  for index, position in positions {
    if results[index][at] is some(option) { adopting[option].push(position) }
  }

  adopting
}

fn findings_on(group: Ballot, at: Size, adopting: [List<Answers>]) -> List<Impossible> {
  proved require at < group.questions.size and adopting.size == group.questions[at].options.size
  proved require every option, adopters in adopting {
    are_all_adopters(adopters, at, option, group.questions)
  }

  claim every finding in result { is_borne_out(finding, group) }
  claim every option in 0..adopting.size {
    is_called_impossible(at, option, result) or is_possible(at, option, group)
  }

  askers = adopting.flat_map(adopters => adopters)
  proof every_asker_adopts(adopting, at, group.questions)
  if blame(group.statements, askers) is some(statements) {
    return [Impossible { obstacle: :never_asked(at), statements }]
  }

  var found = List<Impossible>()
  for option, adopters in adopting {
    choice = Choice { question: at, option }
    if ruling_out(group, choice) is some(statements) {
      found.push(Impossible { obstacle: :ruled_out(choice), statements })
    } else if blame(group.statements, adopters) is some(statements) {
      found.push(Impossible { obstacle: :not_when_asked(choice), statements })
    }
  }

  found
}

fn ruling_out(group: Ballot, choice: Choice) -> List<Statement>? {
  require choice.question < group.questions.size
  claim if result is some(statements) {
    is_borne_out(Impossible { obstacle: :ruled_out(choice), statements }, group)
  }

  var answers = group.no_answers()
  answers[choice.question] = choice.option
  contradicted(group, group.statements, answers)
}
