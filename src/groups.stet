// Splits a ballot into groups of linked questions, which can't affect each other.
part proofs/groups, proofs/independence

import graph
import ./ballot {
  Ballot, Question, Statement, agrees, can_be_cast, fit_together, fulfill, is_consistent_on,
  is_position, keeps,
}
import ./count { Count, Vote, is_count, is_counted, is_vote_on, turnout, votes_for }
import ./contradictions { is_safe }
import ./formula { Answers, Formula, is_copy, is_true, lead_back, names }
import ./unmet { meets_requirements }

// Where a group's questions and statements are in the whole ballot.
pub data Origin { questions: List<Size>, statements: List<Size> }

// Whether each question and statement is in just one of the groups, and they have nothing else.
pub spec fn is_split(groups: [Ballot], whole: Ballot, origins: [Origin]) -> Bool {
  groups.size == origins.size
    and share_out(origins, whole)
    and every at, group in groups { is_part(group, whole, origins[at]) }
}

spec fn share_out(origins: [Origin], whole: Ballot) -> Bool {
  (every at in 0..whole.questions.size {
    any origin in origins { origin.questions.has(at) }
  })
    and (every at in 0..whole.statements.size {
      any origin in origins { origin.statements.has(at) }
    })
    and every first, one in origins {
      every second, other in origins { first == second or are_apart(one, other) }
    }
}

spec fn are_apart(one: Origin, other: Origin) -> Bool {
  (every at in one.questions { not other.questions.has(at) })
    and every at in one.statements { not other.statements.has(at) }
}

// Whether the group has these questions and statements, in order, and changed only in numbering.
spec fn is_part(group: Ballot, whole: Ballot, origin: Origin) -> Bool {
  opaque

  places = origin.questions
  is_in_order(origin, whole)
    and group.abstentions == whole.abstentions
    and group.questions.size == places.size
    and group.statements.size == origin.statements.size
    and (every at, question in group.questions {
      is_same_question(question, whole.questions[places[at]], places)
    })
    and every at, statement in group.statements {
      is_same_statement(statement, whole.statements[origin.statements[at]], places)
    }
}

spec fn is_in_order(origin: Origin, whole: Ballot) -> Bool {
  rise_below(origin.questions, whole.questions.size)
    and rise_below(origin.statements, whole.statements.size)
}

spec fn rise_below(places: [Size], end: Int) -> Bool {
  every at, place in places {
    place < end and every earlier in 0..at { places[earlier] < place }
  }
}

spec fn is_same_question(local: Question, original: Question, places: [Size]) -> Bool {
  local == Question { ..original, condition: local.condition }
    and is_copy(local.condition, original.condition, places)
}

spec fn is_same_statement(local: Statement, original: Statement, places: [Size]) -> Bool {
  local == Statement { ..original, left: local.left, right: local.right }
    and is_copy(local.left, original.left, places)
    and is_copy(local.right, original.right, places)
}

// Each group is a ballot of its own, with its questions and statements in their original order. Two
// questions are linked if a statement names both, or if one's condition names the other.
pub fn split(whole: Ballot) -> List<Ballot> {
  claim any found: List<Origin> { is_split(result, whole, found) }

  origins = origins_of(whole, labels_of(whole))
  numbers = numbers_within(origins, whole)
  origins.map(origin => extract(whole, origin, numbers))
}

// A label for each question and statement. Those that are linked have the same one.
data Labels { questions: List<Size>, statements: List<Size> }

fn labels_of(whole: Ballot) -> Labels {
  claim follow_links(result, whole)

  var links = graph.UnionFind.new()
  for at, question in whole.questions {
    invariant every done in 0..at { is_linked(whole.questions[done].condition, done, links) }

    link(edit links, at, question.condition)
  }

  firsts = whole.statements.map(statement => first_question(statement))
  for at, statement in whole.statements {
    invariant every done, question in whole.questions { is_linked(question.condition, done, links) }
    invariant every done in 0..at {
      is_linked(whole.statements[done].left, firsts[done], links)
        and is_linked(whole.statements[done].right, firsts[done], links)
    }

    link(edit links, firsts[at], statement.left)
    link(edit links, firsts[at], statement.right)
  }

  questions = links.labels(whole.questions.size)
  Labels { questions, statements: firsts.map(first => questions[first]) }
}

fn link(edit links: graph.UnionFind, question: Size, formula: Formula) {
  claim is_linked(formula, question, links) and keep_links(links, old links)

  for other in formula.questions() { _ = links.union(question, other) }
}

fn first_question(statement: Statement) -> Size {
  statement.left.questions().first() else panic("each side of a statement names a question")
}

fn origins_of(whole: Ballot, labels: Labels) -> List<Origin> {
  proved require follow_links(labels, whole)
  claim share_out(result, whole)
  claim every origin in result { is_closed(origin, whole) }

  questions = places_by_label(labels.questions)
  statements = places_by_label(labels.statements)
  distinct = questions.keys()
  origins = distinct.map(label => Origin {
    questions: questions[label],
    statements: statements.get(label) else [],
  })

  prove every at, origin in origins {
    are_places_of(origin.questions, distinct[at], labels.questions)
      and are_places_of(origin.statements, distinct[at], labels.statements)
  }

  prove every label in labels.questions { distinct.has(label) }
  origins
}

fn places_by_label(labels: [Size]) -> Map<Size, List<Size>> {
  claim every label in labels { result.has(label) }
  claim every label, places in result { are_places_of(places, label, labels) }

  var by_label = Map<Size, List<Size>>()
  for at, label in labels {
    invariant every seen in labels[..at] { by_label.has(seen) }
    invariant every seen, places in by_label { are_places_of(places, seen, labels[..at]) }

    by_label.get_or_insert(label, []).push(at)
  }

  by_label
}

// Each question's number within its own group.
fn numbers_within(origins: [Origin], whole: Ballot) -> List<Size> {
  proved require share_out(origins, whole)
    and every origin in origins { is_in_order(origin, whole) }
  claim result.size == whole.questions.size
  claim every origin in origins { are_numbers_in(result, origin.questions) }

  var numbers = List.filled(whole.questions.size, Size(0))
  for index, origin in origins {
    for number, at in origin.questions {
      invariant every done in 0..index { are_numbers_in(numbers, origins[done].questions) }

      numbers[at] = number
    }
  }

  numbers
}

fn extract(whole: Ballot, origin: Origin, numbers: [Size]) -> Ballot {
  proved require is_closed(origin, whole)
  proved require numbers.size == whole.questions.size and are_numbers_in(numbers, origin.questions)
  claim is_part(result, whole, origin)

  // Renumbering a formula of this group can be undone, so it keeps its meaning.
  prove every named: Formula {
    if stays_in(named, origin, whole) { lead_back(origin.questions, numbers, named) }
  }

  var questions = List<Question>(), statements = List<Statement>()
  for at in origin.questions {
    question = whole.questions[at]
    questions.push(Question { ..question, condition: question.condition.renumbered(numbers) })
  }

  for at in origin.statements {
    statement = whole.statements[at]
    statements.push(Statement {
      ..statement,
      left: statement.left.renumbered(numbers),
      right: statement.right.renumbered(numbers),
    })
  }

  Ballot { questions, statements, abstentions: whole.abstentions }
}
