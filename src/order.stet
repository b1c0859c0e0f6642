// Finds the conditions that depend on a vote which hasn't been held when their question comes up.
import ./ballot { Question }
import ./formula { names }

pub data LaterVote { question: Size, awaited: Size }

// A condition that names its own question counts too.
pub fn later_votes(questions: [Question]) -> List<LaterVote> {
  claim every later in result {
    later.question < questions.size
      and later.awaited >= later.question
      and names(questions[later.question].condition, later.awaited)
  }

  claim every at, question in questions {
    every awaited in at..questions.size {
      if names(question.condition, awaited) { result.has(LaterVote { question: at, awaited }) }
    }
  }

  var found = List<LaterVote>()
  for at, question in questions {
    for awaited in Set.of(question.condition.questions()) {
      if awaited >= at { found.push(LaterVote { question: at, awaited }) }
    }
  }

  found
}
