// Finds the conditions that depend on a vote which hasn't been held when their question comes up.
import ./ballot { Question }
import ./formula { names }

pub data LaterVote { question: Size, awaited: Size }

pub spec fn are_the_later_votes(found: [LaterVote], questions: [Question]) -> Bool {
  (every later in found {
    later.question < questions.size
      and later.awaited >= later.question
      and names(questions[later.question].condition, later.awaited)
  })
    and every at, question in questions {
      every awaited in at..questions.size {
        if names(question.condition, awaited) {
          any later in found { later.question == at and later.awaited == awaited }
        }
      }
    }
}

// A condition that names its own question counts too.
pub fn later_votes(questions: [Question]) -> List<LaterVote> {
  claim are_the_later_votes(result, questions)

  var found = List<LaterVote>()
  for at, question in questions {
    for awaited in Set.of(question.condition.questions()) {
      if awaited >= at { found.push(LaterVote { question: at, awaited }) }
    }
  }

  found
}
