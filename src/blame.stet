// Finds the few statements that explain why something can't be.
import ./ballot { Ballot, Question, Statement, agrees, are_answers, is_position, keeps, keeps_all }
import ./formula { Answers }

// Whether every position with these answers breaks one of these statements.
pub spec fn contradicts(answers: [Size?], statements: [Statement], questions: [Question]) -> Bool {
  every position: Answers {
    if is_position(position, questions) and agrees(position, answers) {
      not keeps_all(position, statements)
    }
  }
}

spec fn keeps_all_but(position: [Size?], spared: Statement, statements: [Statement]) -> Bool {
  every statement in statements { statement == spared or keeps(position, statement) }
}

// Whether these answers would stop contradicting the statements if any one of them were dropped.
pub spec fn needs_each(answers: [Size?], statements: [Statement], questions: [Question]) -> Bool {
  every spared in statements {
    any position: Answers {
      is_position(position, questions)
        and agrees(position, answers)
        and keeps_all_but(position, spared, statements)
    }
  }
}

// Returns some of the suspects that can't be kept with these answers, however the questions that
// have no answer are settled. Returns none if all of the suspects can be kept.
pub fn contradicted(group: Ballot, suspects: [Statement], answers: [Size?]) -> List<Statement>? {
  require answers.size == group.questions.size
  claim if result is some(blamed) {
    contradicts(answers, blamed, group.questions)
      and every statement in blamed { suspects.has(statement) }
  }

  claim if are_answers(answers, group.questions) {
    if result is some(blamed) {
      needs_each(answers, blamed, group.questions)
    } else {
      not contradicts(answers, suspects, group.questions)
    }
  }

  blame(suspects, group.completions(answers))
}

// Returns statements that rule out all of the positions between them, with none to spare. Returns
// none if a position keeps every statement.
pub fn blame(statements: [Statement], positions: [Answers]) -> List<Statement>? {
  claim (result is none) == any position in positions { keeps_all(position, statements) }
  claim if result is some(blamed) {
    (every position in positions { not keeps_all(position, blamed) })
      and every statement in blamed { statements.has(statement) }
  }

  claim if result is some(blamed) {
    every spared in blamed {
      any position in positions { keeps_all_but(position, spared, blamed) }
    }
  }

  // Each position has a culprit, which is the index of a statement that it breaks.
  var culprits = List<Size>()
  for position in positions {
    culprits.push(try statements.find_where(statement => not statement.allows(position)))
  }

  if positions.is_empty() { return [] }
  for statement in statements {
    if positions.all(position => not statement.allows(position)) { return [statement] }
  }

  suspects = distinct(culprits)
  for at, spare in suspects {
    // Every position still has a culprit, and those that have been tried and kept are needed.
    invariant are_broken(culprits, statements, positions)
    invariant every culprit in culprits {
      suspects[at..].has(culprit) or is_needed(culprit, culprits, statements, positions)
    }

    if without(spare, culprits, statements, positions) is some(others) { culprits = others }
  }

  statements_at(culprits, statements)
}

fn statements_at(culprits: [Size], statements: [Statement]) -> List<Statement> {
  proved require every culprit in culprits { culprit < statements.size }
  claim every culprit in culprits { result.has(statements[culprit]) }
  claim every statement in result {
    any culprit in culprits { statement == statements[culprit] }
  }

  distinct(culprits).map(culprit => statements[culprit])
}

// Whether some position breaks none of the other culprits.
spec fn is_needed(
  culprit: Int,
  culprits: [Size],
  statements: [Statement],
  positions: [Answers],
) -> Bool {
  any position in positions {
    every other in culprits {
      other == culprit or (other < statements.size and keeps(position, statements[other]))
    }
  }
}

spec fn are_broken(culprits: [Size], statements: [Statement], positions: [Answers]) -> Bool {
  culprits.size == positions.size and every at, culprit in culprits {
    culprit < statements.size and not keeps(positions[at], statements[culprit])
  }
}

// Passes the spare culprit's positions to the other culprits, if they can take them all.
fn without(
  spare: Size,
  culprits: [Size],
  statements: [Statement],
  positions: [Answers],
) -> List<Size>? {
  proved require are_broken(culprits, statements, positions)
  claim if result is some(replaced) { are_broken(replaced, statements, positions) }
  claim if result is some(replaced) {
    every culprit in replaced { culprit != spare and culprits.has(culprit) }
  } else {
    is_needed(spare, culprits, statements, positions)
  }

  others = distinct(culprits).filter(culprit => culprit != spare)
  var replaced = copy culprits
  for at, position in positions {
    if culprits[at] == spare {
      replaced[at] = try others.first_where(other => not statements[other].allows(position))
    }
  }

  replaced
}

fn distinct(indexes: [Size]) -> List<Size> {
  claim every index: Size { result.has(index) == indexes.has(index) }

  Set.of(indexes).keys().sorted()
}
