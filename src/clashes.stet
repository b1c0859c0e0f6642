// Lists the smallest sets of results that would be contradictory, whoever might vote for them.
//
// A clash is a set of answers that no consistent position has, and that meets the conditions of its
// own questions. Every contradictory result is one, so it contains a minimal one. An electorate
// therefore contradicts itself exactly when it adopts all of some minimal clash.
part proofs/clashes

import ./ballot {
  Ballot, agrees, are_answers, are_results, begin_alike, fit_together, has_all_consistent,
  is_consistent_on,
}
import ./formula { Answers, is_true }
import ./tenable { Tenable }

pub spec fn is_clash(answers: [Size?], group: Ballot) -> Bool {
  are_results(answers, group.questions) and not fit_together(answers, group)
}

pub spec fn is_minimal_clash(answers: [Size?], group: Ballot) -> Bool {
  opaque

  is_clash(answers, group) and every at, answer in answers {
    answer is none or not is_clash(answers.with_item_at(at, none), group)
  }
}

// The minimal clashes, with the shortest first. `consistent` is all of the consistent positions.
pub fn minimal_clashes(group: Ballot, consistent: [Answers]) -> List<Answers> {
  proved require consistent.size > 0 and has_all_consistent(consistent, group)
  proved require every position in consistent { is_consistent_on(group, position) }
  claim every clash: Answers {
    if is_minimal_clash(clash, group) { result.has(clash) }
  }

  var answers = group.no_answers(), found = List<Answers>()
  prove agrees(consistent[0], answers)
  extend(group, Tenable.new(group, consistent), edit answers, 0, edit found)
  found.sorted_by(clash => clash.count(answer => answer is not none))
}

// Tries each way to add answers from the question `first` on, until they stop being tenable.
fn extend(
  group: Ballot,
  tenable: Tenable,
  edit answers: Answers,
  first: Size,
  edit found: List<Answers>,
) {
  proved require is_table_of(tenable, group) and ends_by(answers, first)
  proved require are_answers(answers, group.questions) and fit_together(answers, group)
  claim answers == old answers
  claim every clash in old found { found.has(clash) }
  claim every clash: Answers {
    if is_minimal_clash(clash, group) and begin_alike(clash, answers, first) { found.has(clash) }
  }

  spec given = answers
  for at in first..group.questions.size {
    invariant answers == given
    invariant every clash: Answers {
      if is_minimal_clash(clash, group) and begin_alike(clash, given, first) {
        found.has(clash) or begin_alike(clash, given, at)
      }
    }

    // A minimal clash either leaves this question out, or has one of the options tried below.
    proof next_answer_is_tried(group, given, at)
    if not is_asked(group, answers, at) { continue }
    for option in 0..group.questions[at].options.size {
      invariant every clash: Answers {
        if is_minimal_clash(clash, group) and begin_alike(clash, given, at) {
          if clash.get(at) is some(some(tried)) and tried < option { found.has(clash) }
        }
      }

      answers[at] = option
      proof one_answer_further(group, given, at, option, answers)
      if tenable.has(answers) {
        extend(group, tenable, edit answers, at + 1, edit found)
      } else if is_minimal(group, tenable, answers) {
        found.push(answers)
      }
    }

    answers[at] = none
  }
}

fn is_asked(group: Ballot, answers: [Size?], at: Size) -> Bool {
  group.questions[at].condition.holds(answers[..at])
}

fn is_minimal(group: Ballot, tenable: Tenable, clash: [Size?]) -> Bool {
  proved require is_table_of(tenable, group) and are_answers(clash, group.questions)
  claim if is_minimal_clash(clash, group) { result }

  var fewer = copy clash
  for at, answer in clash {
    if answer is none { continue }
    fewer[at] = none
    if not tenable.has(fewer) and meets_its_conditions(group, fewer) { return false }
    fewer[at] = answer
  }

  true
}

fn meets_its_conditions(group: Ballot, answers: [Size?]) -> Bool {
  claim if are_answers(answers, group.questions) { result == are_results(answers, group.questions) }

  for at, answer in answers {
    if answer is not none and not is_asked(group, answers, at) { return false }
  }

  true
}
