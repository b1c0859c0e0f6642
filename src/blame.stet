// Finds the few statements that explain why something can't be.
import ./ballot { Ballot, Question, Statement, agrees, is_position, keeps, keeps_all }
import ./formula { Answers }

// Whether every position with these answers breaks one of these statements.
pub spec fn contradicts(answers: [Size?], statements: [Statement], questions: [Question]) -> Bool {
  every position: Answers {
    if is_position(position, questions) and agrees(position, answers) {
      not keeps_all(position, statements)
    }
  }
}

// Returns some of the suspects that can't be kept with these answers, however the questions that
// have no answer are settled. Returns none if all of the suspects can be kept.
pub fn contradicted(group: Ballot, suspects: [Statement], answers: [Size?]) -> List<Statement>? {
  require answers.size == group.questions.size
  claim if result is some(blamed) {
    contradicts(answers, blamed, group.questions)
      and every statement in blamed { suspects.has(statement) }
  }

  blame(suspects, group.completions(answers))
}

// Returns statements that rule out all of the positions between them, with none to spare. Returns
// none if a position keeps every statement.
pub fn blame(statements: [Statement], positions: [Answers]) -> List<Statement>? {
  claim (result is none) == any position in positions { keeps_all(position, statements) }
  claim if result is some(blamed) {
    (every position in positions { not keeps_all(position, blamed) })
      and every statement in blamed { statements.has(statement) }
  }

  // Each position has a culprit, which is the index of a statement that it breaks.
  var culprits = List<Size>()
  for at, position in positions {
    invariant are_broken(culprits, statements, positions[..at])

    culprits.push(try statements.find_where(statement => not statement.allows(position)))
  }

  if positions.is_empty() { return [] }
  for statement in statements {
    if positions.all(position => not statement.allows(position)) { return [statement] }
  }

  for spare in distinct(culprits) {
    invariant are_broken(culprits, statements, positions)

    if without(spare, culprits, statements, positions) is some(others) { culprits = others }
  }

  distinct(culprits).map(culprit => statements[culprit])
}

spec fn are_broken(culprits: [Size], statements: [Statement], positions: [Answers]) -> Bool {
  culprits.size == positions.size and every at, culprit in culprits {
    culprit < statements.size and not keeps(positions[at], statements[culprit])
  }
}

// Passes the spare culprit's positions to the other culprits, if they can take them all.
fn without(
  spare: Size,
  culprits: [Size],
  statements: [Statement],
  positions: [Answers],
) -> List<Size>? {
  proved require are_broken(culprits, statements, positions)
  claim if result is some(replaced) { are_broken(replaced, statements, positions) }

  others = distinct(culprits).filter(culprit => culprit != spare)
  var replaced = copy culprits
  for at, position in positions {
    if culprits[at] == spare {
      replaced[at] = try others.first_where(other => not statements[other].allows(position))
    }
  }

  replaced
}

fn distinct(indexes: [Size]) -> List<Size> {
  claim every index: Size { result.has(index) == indexes.has(index) }

  Set.of(indexes).keys().sorted()
}
