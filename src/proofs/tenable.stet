// Why each set of answers has a number of its own, and why adding subsets reaches them all.
part of tenable

spec fn place_value(questions: [Question], at: Int) -> Int {
  claim result >= 1

  if 0 < at <= questions.size {
    place_value(questions, at - 1) * (questions[at - 1].options.size + 1)
  } else {
    1
  }
}

spec fn digit_at(answers: [Size?], at: Int) -> Int {
  if answers.get(at) is some(some(option)) { option + 1 } else { 0 }
}

// The number that the first so many digits make.
spec fn numbered(answers: [Size?], questions: [Question], digits: Int) -> Int {
  if digits <= 0 { return 0 }
  numbered(answers, questions, digits - 1)
    + digit_at(answers, digits - 1) * place_value(questions, digits - 1)
}

proof fn number_fits(answers: [Size?], questions: [Question], digits: Int) {
  require are_answers(answers, questions), 0 <= digits <= questions.size
  claim 0 <= numbered(answers, questions, digits) < place_value(questions, digits)

  if digits > 0 { number_fits(answers, questions, digits - 1) }
}

proof fn numbers_differ(one: [Size?], other: [Size?], questions: [Question], digits: Int) {
  require are_answers(one, questions), are_answers(other, questions), 0 <= digits <= questions.size
  claim (numbered(one, questions, digits) == numbered(other, questions, digits))
    == ballot.begin_alike(one, other, digits)

  if digits > 0 {
    numbers_differ(one, other, questions, digits - 1)
    number_fits(one, questions, digits - 1)
  }
}

proof fn number_without(answers: [Size?], questions: [Question], at: Int, digits: Int) {
  require 0 <= at < answers.size
  claim numbered(answers.with_item_at(at, none), questions, digits)
    == numbered(answers, questions, digits)
      - (if at < digits { digit_at(answers, at) * place_value(questions, at) } else { 0 })

  if digits > 0 { number_without(answers, questions, at, digits - 1) }
}

// A set of answers, from which one call of `add_with_subsets` drops some.
data Branch { questions: List<Question>, top: Answers }

spec fn Branch.is_of(self, position: [Size?], number: Int, kept: Int) -> Bool {
  is_position(position, @questions)
    and are_answers(@top, @questions)
    and number == numbered(@top, @questions, @questions.size)
    and 0 <= kept <= position.size
    and every at in kept..position.size { @top[at] == position[at] }
}

// Whether these are some of the top's answers, including all of those to the first so many
// questions.
spec fn Branch.has(self, answers: [Size?], kept: Int) -> Bool {
  opaque

  are_answers(answers, @questions)
    and agrees(@top, answers)
    and ballot.begin_alike(answers, @top, kept)
}

spec fn Branch.without(self, at: Int) -> Branch {
  if 0 <= at < @top.size { Branch { ..self, top: @top.with_item_at(at, none) } } else { self }
}

spec fn Tenable.has_subsets_in(self, branch: Branch, kept: Int) -> Bool {
  every more: Answers {
    every fewer: Answers {
      if branch.has(more, kept)
          and branch.has(fewer, kept)
          and agrees(more, fewer)
          and @lists(more, branch.questions) {
        @lists(fewer, branch.questions)
      }
    }
  }
}

// A set that keeps the answers before `at` either keeps that one too, or drops it.
proof fn branch_divides(branch: Branch, position: [Size?], number: Int, kept: Int, at: Int) {
  require branch.is_of(position, number, kept), kept <= at < position.size

  spec twig = branch.without(at)
  claim twig.questions == branch.questions
  claim twig.is_of(
    position,
    number - digit_at(position, at) * place_value(branch.questions, at),
    at + 1,
  )
  claim twig.has(twig.top, at + 1)
  claim every answers: Answers {
    twig.has(answers, at + 1) == (branch.has(answers, at) and not branch.has(answers, at + 1))
  }

  claim every answers: Answers {
    (if twig.has(answers, at + 1) { agrees(twig.top, answers) })
      and (if branch.has(answers, position.size) { branch.has(answers, at + 1) })
      and (if branch.has(answers, at + 1) { branch.has(answers, at) })
      and (if branch.has(answers, at) { branch.has(answers, kept) })
  }

  number_without(branch.top, branch.questions, at, position.size)
}
