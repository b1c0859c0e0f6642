// Formulas such as "fares is free and levy is no", which conditions and statements are made of.

// One option's position for each question, or none where there's no answer. It may stop short of
// the last question. It stands for a voter's position, the votes that they cast, and an assembly's
// results.
pub type Answers = List<Size?>

pub data Choice { question: Size, option: Size }

pub type Formula =
  | chosen(Choice)
  | other_than(Choice)
  | all_of(List<Formula>)
  | any_of(List<Formula>)

pub const always_true: Formula = :all_of([])

pub spec fn is_true(formula: Formula, answers: [Size?]) -> Bool {
  match formula {
    :chosen(choice) =>
      answers.get(choice.question) is some(some(option)) and option == choice.option
    :other_than(choice) =>
      answers.get(choice.question) is some(some(option)) and option != choice.option
    :all_of(parts) => every part in parts { is_true(part, answers) }
    :any_of(parts) => any part in parts { is_true(part, answers) }
  }
}

// A question with no answer meets neither `chosen` nor `other_than`. So further answers never make
// a true formula false, which the search for contradictions relies on.
pub fn Formula.holds(self, answers: [Size?]) -> Bool {
  claim result == is_true(self, answers)

  match self {
    :chosen(choice) =>
      answers.get(choice.question) is some(some(option)) and option == choice.option
    :other_than(choice) =>
      answers.get(choice.question) is some(some(option)) and option != choice.option
    :all_of(parts) => parts.all(part => part.holds(answers))
    :any_of(parts) => parts.any(part => part.holds(answers))
  }
}

pub proof fn stays_true(formula: Formula, fewer: [Size?], more: [Size?]) {
  require every at, answer in fewer { answer is none or (at < more.size and more[at] == answer) }
  claim if is_true(formula, fewer) { is_true(formula, more) }

  if formula is :all_of(parts) | :any_of(parts) {
    prove every part in parts {
      if is_true(part, fewer) { is_true(part, more) }
    } by {
      stays_true(part, fewer, more)
    }
  }
}

pub spec fn names(formula: Formula, question: Int) -> Bool {
  match formula {
    :chosen(choice) | :other_than(choice) => choice.question == question
    :all_of(parts) | :any_of(parts) => any part in parts { names(part, question) }
  }
}

pub proof fn only_named_answers_matter(formula: Formula, one: [Size?], other: [Size?]) {
  require one.size == other.size
  require every at, answer in one {
    if names(formula, at) { answer == other[at] }
  }

  claim is_true(formula, one) == is_true(formula, other)

  if formula is :all_of(parts) | :any_of(parts) {
    prove every part in parts { is_true(part, one) == is_true(part, other) } by {
      only_named_answers_matter(part, one, other)
    }
  }
}

// The questions that the formula names, in its own order and with repeats.
pub fn Formula.questions(self) -> List<Size> {
  claim every question: Size { result.has(question) == names(self, question) }

  match self {
    :chosen(choice) | :other_than(choice) => [choice.question]
    :all_of(parts) | :any_of(parts) => parts.flat_map(part => part.questions())
  }
}

// Whether two formulas are the same, once each question of the first is looked up in `places`.
pub spec fn is_copy(local: Formula, original: Formula, places: [Size]) -> Bool {
  match local {
    :chosen(choice) => original is :chosen(other) and is_same_choice(choice, other, places)
    :other_than(choice) => original is :other_than(other) and is_same_choice(choice, other, places)
    :all_of(parts) => original is :all_of(others)
      and others.size == parts.size
      and every at, part in parts { is_copy(part, others[at], places) }
    :any_of(parts) => original is :any_of(others)
      and others.size == parts.size
      and every at, part in parts { is_copy(part, others[at], places) }
  }
}

spec fn is_same_choice(local: Choice, original: Choice, places: [Size]) -> Bool {
  places.get(local.question) == some(original.question) and local.option == original.option
}

// Whether `places` undoes `numbers` for each question that the formula names.
pub spec fn lead_back(places: [Size], numbers: [Size], formula: Formula) -> Bool {
  every question, number in numbers {
    if names(formula, question) { number < places.size and places[number] == question }
  }
}

// The same formula, with each question replaced by its item in `numbers`.
pub fn Formula.renumbered(self, numbers: [Size]) -> Formula {
  claim every places: List<Size> {
    if lead_back(places, numbers, self) { is_copy(result, self, places) }
  }

  match self {
    :chosen(choice) => :chosen(Choice { ..choice, question: numbers[choice.question] })
    :other_than(choice) => :other_than(Choice { ..choice, question: numbers[choice.question] })
    :all_of(parts) => :all_of(parts.map(part => part.renumbered(numbers)))
    :any_of(parts) => :any_of(parts.map(part => part.renumbered(numbers)))
  }
}

test "a question with no answer meets no test" {
  choice = Choice { question: 1, option: 0 }
  expect Formula.chosen(choice).holds([none, 0]) and not Formula.chosen(choice).holds([0, 1])
  expect Formula.other_than(choice).holds([0, 1]) and not Formula.other_than(choice).holds([1, 0])

  formula = each(Formula.chosen(choice), Formula.other_than(choice))
  expect not formula.holds([0, none]) and not formula.holds([0])
}

test "further answers never make a true formula false" (
  formula: Formula,
  answers: Answers,
  new: Size,
) {
  if formula.holds(answers) {
    expect formula.holds(answers.map(answer => some(answer else new)) + [new])
  }
}
