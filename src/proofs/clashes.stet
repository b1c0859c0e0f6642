// Why adding one answer at a time reaches every minimal clash.
part of clashes

spec fn is_table_of(tenable: Tenable, group: Ballot) -> Bool {
  tenable.is_for(group.questions) and every answers: Answers {
    if are_answers(answers, group.questions) {
      tenable.lists(answers, group.questions) == fit_together(answers, group)
    }
  }
}

// Whether there are no answers from this question on.
spec fn ends_by(answers: [Size?], end: Int) -> Bool {
  0 <= end <= answers.size and every at in end..answers.size { answers[at] is none }
}

proof fn next_answer_is_tried(group: Ballot, given: [Size?], at: Int) {
  require ends_by(given, at), at < given.size, given.size == group.questions.size
  claim every clash: Answers {
    if is_minimal_clash(clash, group) and begin_alike(clash, given, at) {
      begin_alike(clash, given, at + 1)
        or (is_true(group.questions[at].condition, given[..at])
          and clash.get(at) is some(some(option))
          and option < group.questions[at].options.size)
    }
  }
}

proof fn one_answer_further(group: Ballot, given: [Size?], at: Int, option: Size, longer: [Size?]) {
  require are_answers(given, group.questions), ends_by(given, at), at < given.size
  require option < group.questions[at].options.size, longer == given.with_item_at(at, some(option))
  claim are_answers(longer, group.questions) and ends_by(longer, at + 1)
  claim every clash: Answers {
    if begin_alike(clash, given, at) and clash.get(at) is some(some(next)) and next == option {
      begin_alike(clash, longer, at + 1)
    }
  }

  claim every clash: Answers {
    if is_minimal_clash(clash, group) and begin_alike(clash, longer, at + 1) {
      clash == longer or fit_together(longer, group)
    }
  } by {
    beginning_fits(group, clash, longer, at + 1, clash.size)
  }
}

// A minimal clash fits together without its last answer, since no condition in it can need that.
proof fn beginning_fits(group: Ballot, clash: [Size?], beginning: [Size?], size: Int, end: Int) {
  require is_minimal_clash(clash, group), ends_by(clash, end), size <= end
  require beginning.size == group.questions.size,
    ends_by(beginning, size),
    begin_alike(clash, beginning, size)
  claim clash == beginning or fit_together(beginning, group)

  if end > size {
    if clash[end - 1] is none {
      beginning_fits(group, clash, beginning, size, end - 1)
    } else {
      // This is the last answer, and the beginning lies within the rest.
      prove fit_together(clash.with_item_at(end - 1, none), group)
    }
  }
}

// A minimal clash within this one.
pub spec fn minimized(clash: Answers, group: Ballot) -> Answers {
  decreases clash.count(answer => answer is not none)
  claim agrees(clash, result)
  claim if is_clash(clash, group) { is_minimal_clash(result, group) }

  spare = range_list(0, clash.size).first_where(
    at => clash.get(at) is some(some(_)) and is_clash(clash.with_item_at(at, none), group)
  )
  if spare is some(at) { minimized(clash.with_item_at(at, none), group) } else { clash }
}
