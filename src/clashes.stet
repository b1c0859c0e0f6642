// Lists the smallest sets of results that would be contradictory, whoever might vote for them.
//
// A clash is a set of answers that no consistent position has, and that meets the conditions of its
// own questions. Every contradictory result is one, so it contains a minimal one. An electorate
// therefore contradicts itself exactly when it adopts all of some minimal clash.
import ./ballot { Ballot }
import ./formula { Answers }
import ./tenable { Tenable }

// The minimal clashes, with the shortest first. `consistent` is all of the consistent positions.
pub fn minimal_clashes(group: Ballot, consistent: [Answers]) -> List<Answers> {
  proved require every position in consistent { ballot.is_consistent_on(group, position) }

  var answers = group.no_answers(), found = List<Answers>()
  extend(group, Tenable.new(group, consistent), edit answers, 0, edit found)
  found.sorted_by(clash => clash.count(answer => answer is not none))
}

// Tries each way to add answers from the question `first` on, until they stop being tenable.
fn extend(
  group: Ballot,
  tenable: Tenable,
  edit answers: Answers,
  first: Size,
  edit found: List<Answers>,
) {
  for at in first..group.questions.size {
    if not is_asked(group, answers, at) { continue }
    for option in 0..group.questions[at].options.size {
      answers[at] = option
      if tenable.has(answers) {
        extend(group, tenable, edit answers, at + 1, edit found)
      } else if is_minimal(group, tenable, answers) {
        found.push(answers)
      }
    }

    answers[at] = none
  }
}

fn is_asked(group: Ballot, answers: [Size?], at: Size) -> Bool {
  group.questions[at].condition.holds(answers[..at])
}

fn is_minimal(group: Ballot, tenable: Tenable, clash: [Size?]) -> Bool {
  var fewer = copy clash
  for at, answer in clash {
    if answer is none { continue }
    fewer[at] = none
    if not tenable.has(fewer) and meets_its_conditions(group, fewer) { return false }
    fewer[at] = answer
  }

  true
}

fn meets_its_conditions(group: Ballot, answers: [Size?]) -> Bool {
  for at, answer in answers {
    if answer is not none and not is_asked(group, answers, at) { return false }
  }

  true
}
