// Why unanimous assemblies are the only ones that need to be tried.
part of impossible

spec fn are_unanimous_results(results: [Size?], position: [Size?], questions: [Question]) -> Bool {
  results.size == position.size and every at, answer in position {
    results[at] == if leads_to(position, at, questions) { answer } else { none }
  }
}

// Whether the position's answer is adopted on each question that these results lead to.
spec fn follow(results: [Size?], position: [Size?], questions: [Question]) -> Bool {
  is_position(position, questions)
    and results.size == questions.size
    and every at, question in questions {
      results[at] == if is_true(question.condition, results[..at]) { position[at] } else { none }
    }
}

proof fn adopts_as_much(
  unanimous: [Size?],
  other: [Size?],
  position: [Size?],
  questions: [Question],
  end: Int,
) {
  require follow(unanimous, position, questions),
    are_results(other, questions),
    agrees(position, other)
  require 0 <= end <= questions.size
  claim agrees(unanimous[..end], other[..end])

  if end > 0 {
    adopts_as_much(unanimous, other, position, questions, end - 1)
    formula.stays_true(questions[end - 1].condition, other[..end - 1], unanimous[..end - 1])
  }
}

proof fn unanimity_goes_furthest(unanimous: Answers, position: [Size?], questions: [Question]) {
  require follow(unanimous, position, questions)
  claim are_unanimous_results(unanimous, position, questions)

  // The unanimous results lead to their own questions, and no other results lead to more.
  prove are_results(unanimous, questions) and agrees(position, unanimous)
  prove every at, question in questions {
    leads_to(position, at, questions) == is_true(question.condition, unanimous[..at])
  } by {
    prove every other: Answers {
      if are_results(other, questions)
          and agrees(position, other)
          and is_true(question.condition, other[..at]) {
        is_true(question.condition, unanimous[..at])
      }
    } by {
      adopts_as_much(unanimous, other, position, questions, at)
      formula.stays_true(question.condition, other[..at], unanimous[..at])
    }
  }
}

// Whether these are the positions whose item in `results` has this option.
spec fn are_adopters(
  adopters: [Answers],
  positions: [Answers],
  results: [Answers],
  at: Int,
  option: Int,
) -> Bool {
  (every index, position in positions {
    if index < results.size and has_option(results[index], at, option) { adopters.has(position) }
  })
    and every adopter in adopters {
      any index, position in positions {
        position == adopter and index < results.size and has_option(results[index], at, option)
      }
    }
}

spec fn are_all_adopters(adopters: [Answers], at: Int, option: Int, questions: [Question]) -> Bool {
  every position: Answers {
    adopters.has(position)
      == (is_position(position, questions)
        and has_option(position, at, option)
        and leads_to(position, at, questions))
  }
}

proof fn every_asker_adopts(adopting: [List<Answers>], at: Int, questions: [Question]) {
  require 0 <= at < questions.size, adopting.size == questions[at].options.size
  require every option, adopters in adopting { are_all_adopters(adopters, at, option, questions) }
  claim every position: Answers {
    if is_position(position, questions) and leads_to(position, at, questions) {
      any adopters in adopting { adopters.has(position) }
    }
  } by {
    prove adopting[position[at] else 0].has(position)
  }
}

proof fn borne_out_is_impossible(findings: [Impossible], group: Ballot) {
  require every found in findings { is_borne_out(found, group) }
  claim every at, question in group.questions {
    every option in 0..question.options.size {
      not (is_called_impossible(at, option, findings) and is_possible(at, option, group))
    }
  }
}
