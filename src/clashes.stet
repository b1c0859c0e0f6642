// Lists the smallest sets of results that would be contradictory, whoever might vote for them.
//
// A clash is a set of answers that no consistent position has, and that meets the conditions of its
// own questions. Every contradictory result is one, so it contains a minimal one. An electorate
// therefore contradicts itself exactly when it adopts all of some minimal clash.
import ./ballot { Ballot }
import ./formula { Answers }

// The minimal clashes, with the shortest first. `consistent` is all of the consistent positions.
pub fn minimal_clashes(group: Ballot, consistent: [Answers]) -> List<Answers> {
  var answers = group.no_answers(), found = List<Answers>()
  extend(group, Tenable.new(group, consistent), edit answers, 0, edit found)
  found.sorted_by(clash => clash.count(answer => answer is not none))
}

// Tries each way to add answers from the question `first` on, until they stop being tenable.
fn extend(
  group: Ballot,
  tenable: Tenable,
  edit answers: Answers,
  first: Size,
  edit found: List<Answers>,
) {
  for at in first..group.questions.size {
    if not is_asked(group, answers, at) { continue }
    for option in 0..group.questions[at].options.size {
      answers[at] = option
      if tenable.has(answers) {
        extend(group, tenable, edit answers, at + 1, edit found)
      } else if is_minimal(group, tenable, answers) {
        found.push(answers)
      }
    }

    answers[at] = none
  }
}

fn is_asked(group: Ballot, answers: [Size?], at: Size) -> Bool {
  group.questions[at].condition.holds(answers[..at])
}

fn is_minimal(group: Ballot, tenable: Tenable, clash: [Size?]) -> Bool {
  var fewer = copy clash
  for at, answer in clash {
    if answer is none { continue }
    fewer[at] = none
    if not tenable.has(fewer) and meets_its_conditions(group, fewer) { return false }
    fewer[at] = answer
  }

  true
}

fn meets_its_conditions(group: Ballot, answers: [Size?]) -> Bool {
  for at, answer in answers {
    if answer is not none and not is_asked(group, answers, at) { return false }
  }

  true
}

// The sets of answers that some consistent position has. Each set is numbered with one digit for
// each question, which is 0 for no answer, or else one more than the option.
type Tenable { place_values: List<Size>, is_tenable: List<Bool> }

fn Tenable.new(group: Ballot, consistent: [Answers]) -> Tenable {
  var place_values = List<Size>(), sets: Size = 1
  for question in group.questions {
    place_values.push(sets)
    sets *= question.options.size + 1
  }

  var tenable = Tenable { place_values, is_tenable: List.filled(sets, false) }
  for position in consistent {
    tenable.add_with_subsets(position, tenable.number_of(position))
  }

  tenable
}

// `number` stands for some of the position's answers. `kept` is how many questions keep theirs.
fn Tenable.add_with_subsets(edit self, position: [Size?], number: Size, kept: Size = 0) {
  @is_tenable[number] = true
  for at in kept..position.size {
    fewer = number - digit(position[at]) * @place_values[at]

    // If an earlier position added this set, it added the set's own subsets too.
    if not @is_tenable[fewer] { @add_with_subsets(position, fewer, at + 1) }
  }
}

fn Tenable.has(self, answers: [Size?]) -> Bool { @is_tenable[@number_of(answers)] }

fn Tenable.number_of(self, answers: [Size?]) -> Size {
  var number: Size = 0
  for at, answer in answers { number += digit(answer) * @place_values[at] }
  number
}

fn digit(answer: Size?) -> Size {
  if answer is some(option) { option + 1 } else { 0 }
}
