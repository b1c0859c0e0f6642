// What each stage of splitting a ballot hands to the next.
part of groups

spec fn names_only(formula: Formula, label: Int, labels: [Size]) -> Bool {
  every question, its_label in labels {
    if names(formula, question) { its_label == label }
  }
}

spec fn follow_links(labels: Labels, whole: Ballot) -> Bool {
  labels.questions.size == whole.questions.size
    and labels.statements.size == whole.statements.size
    and (every at, label in labels.questions {
      names_only(whole.questions[at].condition, label, labels.questions)
    })
    and every at, label in labels.statements {
      labels.questions.has(label)
        and names_only(whole.statements[at].left, label, labels.questions)
        and names_only(whole.statements[at].right, label, labels.questions)
    }
}

spec fn is_linked(formula: Formula, question: Int, links: graph.UnionFind) -> Bool {
  every other: Size {
    if names(formula, other) {
      links.smallest_in_set(other) == links.smallest_in_set(question)
    }
  }
}

spec fn keep_links(later: graph.UnionFind, earlier: graph.UnionFind) -> Bool {
  every one: Size {
    every other: Size {
      if earlier.smallest_in_set(one) == earlier.smallest_in_set(other) {
        later.smallest_in_set(one) == later.smallest_in_set(other)
      }
    }
  }
}

// Whether these conditions and statements name no question but these.
spec fn is_closed(origin: Origin, whole: Ballot) -> Bool {
  is_in_order(origin, whole)
    and (every at in origin.questions { stays_in(whole.questions[at].condition, origin, whole) })
    and every at in origin.statements {
      stays_in(whole.statements[at].left, origin, whole)
        and stays_in(whole.statements[at].right, origin, whole)
    }
}

spec fn stays_in(formula: Formula, origin: Origin, whole: Ballot) -> Bool {
  every at in 0..whole.questions.size {
    if names(formula, at) { origin.questions.has(at) }
  }
}

spec fn are_places_of(places: [Size], label: Int, labels: [Size]) -> Bool {
  rise_below(places, labels.size)
    and every at, its_label in labels { places.has(at) == (its_label == label) }
}

spec fn are_numbers_in(numbers: [Size], places: [Size]) -> Bool {
  every number, at in places { at < numbers.size and numbers[at] == number }
}
