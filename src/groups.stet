// Splits a ballot into groups of linked questions, which can't affect each other.
import graph
import ./ballot { Ballot, Question, Statement }

// Each group is a ballot of its own, with its questions and statements in their original order. Two
// questions are linked if a statement names both, or if one's condition names the other.
pub fn split(whole: Ballot) -> List<Ballot> {
  var links = graph.UnionFind.new()
  for at, question in whole.questions {
    for other in question.condition.questions() { _ = links.union(at, other) }
  }

  for statement in whole.statements {
    first = first_question(statement)
    for other in statement.left.questions() + statement.right.questions() {
      _ = links.union(first, other)
    }
  }

  var sizes = Map<Size, Size>(), numbers = List<Size>()
  for at in 0..whole.questions.size {
    edit size = sizes.get_or_insert(links.find(at), 0)
    numbers.push(size)
    size += 1
  }

  var groups = Map<Size, Ballot>()
  for at, question in whole.questions {
    edit group = groups.get_or_insert(links.find(at), Ballot { questions: [], statements: [] })
    group.questions.push(Question { ..question, condition: question.condition.renumbered(numbers) })
  }

  for statement in whole.statements {
    edit group =
      groups.get(links.find(first_question(statement))) else panic("every question has a group")
    group.statements.push(Statement {
      ..statement,
      left: statement.left.renumbered(numbers),
      right: statement.right.renumbered(numbers),
    })
  }

  groups.values()
}

fn first_question(statement: Statement) -> Size {
  statement.left.questions().first() else panic("each side of a statement names a question")
}
