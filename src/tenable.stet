// A table of the sets of answers that some consistent position has. Each set is numbered with one
// digit for each question, which is 0 for no answer, or else one more than the option.
part proofs/tenable

import ./ballot { Ballot, Question, agrees, are_answers, is_position }
import ./formula { Answers }

pub type Tenable { place_values: List<Size>, is_tenable: List<Bool> }

// Whether the table has a place for each set of answers to these questions.
pub spec fn Tenable.is_for(self, questions: [Question]) -> Bool {
  @place_values.size == questions.size
    and every at, value in @place_values { value == place_value(questions, at) }
}

pub spec fn Tenable.lists(self, answers: [Size?], questions: [Question]) -> Bool {
  @is_tenable.get(numbered(answers, questions, questions.size)) else false
}

pub fn Tenable.new(group: Ballot, consistent: [Answers]) -> Tenable {
  proved require every position in consistent { is_position(position, group.questions) }
  claim result.is_for(group.questions)
  claim every answers: Answers {
    if are_answers(answers, group.questions) {
      result.lists(answers, group.questions)
        == any position in consistent { agrees(position, answers) }
    }
  }

  var place_values = List<Size>(), sets: Size = 1
  for at, question in group.questions {
    invariant sets == place_value(group.questions, at) and place_values.size == at

    place_values.push(sets)
    sets *= question.options.size + 1
  }

  var tenable = Tenable { place_values, is_tenable: List.filled(sets, false) }
  for position in consistent {
    invariant tenable.is_for(group.questions)

    spec whole = Branch { questions: group.questions, top: position }
    tenable.add_with_subsets(position, tenable.number_of(position), 0, proof_only(whole))
  }

  tenable
}

// `number` stands for some of the position's answers. `kept` is how many questions keep theirs.
fn Tenable.add_with_subsets(
  edit self,
  position: [Size?],
  number: Size,
  kept: Size,
  branch: ProofOnly<Branch>,
) {
  proved require @is_for(branch.questions) and branch.is_of(position, number, kept)
  proved require @has_subsets_in(branch, kept)
  claim @place_values == old @place_values
  claim every answers: Answers {
    if are_answers(answers, branch.questions) {
      @lists(answers, branch.questions)
        == ((old self).lists(answers, branch.questions) or branch.has(answers, kept))
    }
  }

  @is_tenable[number] = true
  prove every answers: Answers {
    if are_answers(answers, branch.questions) {
      @lists(answers, branch.questions)
        == ((old self).lists(answers, branch.questions) or branch.has(answers, position.size))
    }
  } by {
    numbers_differ(answers, branch.top, branch.questions, position.size)
  }

  for at in kept..position.size {
    invariant every answers: Answers {
      if are_answers(answers, branch.questions) {
        @lists(answers, branch.questions)
          == ((old self).lists(answers, branch.questions)
            or branch.has(answers, position.size)
            or (branch.has(answers, kept) and not branch.has(answers, at)))
      }
    }

    fewer = number - digit(position[at]) * @place_values[at]
    spec twig = branch.without(at)
    proof branch_divides(branch, position, number, kept, at)

    // If an earlier position added this set, it added the set's own subsets too.
    if not @is_tenable[fewer] { @add_with_subsets(position, fewer, at + 1, proof_only(twig)) }
  }
}

pub fn Tenable.has(self, answers: [Size?]) -> Bool {
  claim every questions: List<Question> {
    if @is_for(questions) and answers.size == questions.size {
      result == @lists(answers, questions)
    }
  }

  @is_tenable[@number_of(answers)]
}

fn Tenable.number_of(self, answers: [Size?]) -> Size {
  claim every questions: List<Question> {
    if @is_for(questions) { result == numbered(answers, questions, answers.size) }
  }

  var number: Size = 0
  for at, answer in answers { number += digit(answer) * @place_values[at] }

  number
}

fn digit(answer: Size?) -> Size {
  if answer is some(option) { option + 1 } else { 0 }
}
