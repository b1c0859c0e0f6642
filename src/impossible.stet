// Finds the options that can't be part of any result that fits together.
//
// Any such result lies within a consistent position, and an assembly that's unanimous for that
// position adopts at least as much. So only unanimous assemblies need to be tried.
import ./ballot { Ballot, Statement, is_position, keeps_all }
import ./blame { blame, contradicted }
import ./count { count_votes }
import ./formula { Answers, Choice }

pub type Obstacle =
  | no_position             // The statements contradict each other, so every option is impossible.
  | never_asked(Size)       // No consistent results meet this question's condition.
  | ruled_out(Choice)       // No consistent position has this option.
  | not_when_asked(Choice)  // One has, but none that also leads to the question being asked.

pub data Impossible { obstacle: Obstacle, statements: List<Statement> }

// Whether anyone who held this position would show the finding to be wrong. The two obstacles that
// are about conditions are left to the tests.
spec fn disproves(position: [Size?], found: Impossible) -> Bool {
  keeps_all(position, found.statements) and match found.obstacle {
    :no_position => true
    :ruled_out(choice) =>
      position.get(choice.question) is some(some(option)) and option == choice.option
    :never_asked(_) | :not_when_asked(_) => false
  }
}

pub spec fn is_borne_out(found: Impossible, group: Ballot) -> Bool {
  (every statement in found.statements { group.statements.has(statement) })
    and every position: Answers {
      not (is_position(position, group.questions) and disproves(position, found))
    }
}

pub fn impossible_options(group: Ballot) -> List<Impossible> {
  claim every finding in result { is_borne_out(finding, group) }

  positions = group.all_positions()
  if blame(group.statements, positions) is some(statements) {
    return [Impossible { obstacle: :no_position, statements }]
  }

  unanimous_results = positions.map(position => count_votes(group.questions, [position]).results)
  var found = List<Impossible>()
  for at, question in group.questions {
    // The positions whose unanimous assembly adopts each option.
    var adopting = List.filled(question.options.size, List<Answers>())
    for index, results in unanimous_results {
      if results[at] is some(option) { adopting[option].push(positions[index]) }
    }

    if blame(group.statements, adopting.flat_map(some_positions => some_positions))
        is some(statements) {
      found.push(Impossible { obstacle: :never_asked(at), statements })
      continue
    }

    for option, candidates in adopting {
      choice = Choice { question: at, option }
      if ruling_out(group, choice) is some(statements) {
        found.push(Impossible { obstacle: :ruled_out(choice), statements })
      } else if blame(group.statements, candidates) is some(statements) {
        found.push(Impossible { obstacle: :not_when_asked(choice), statements })
      }
    }
  }

  found
}

fn ruling_out(group: Ballot, choice: Choice) -> List<Statement>? {
  require choice.question < group.questions.size
  claim if result is some(statements) {
    is_borne_out(Impossible { obstacle: :ruled_out(choice), statements }, group)
  }

  var answers = group.no_answers()
  answers[choice.question] = choice.option
  contradicted(group, group.statements, answers)
}
