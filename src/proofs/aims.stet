// Why a vote with other results has to reach one of the aims.
part of aims

// Whether just the questions whose conditions were met have a tally, and only those have a result.
pub spec fn is_in_step(count: Count, questions: [Question]) -> Bool {
  count.tallies.size == questions.size
    and count.results.size == questions.size
    and every at, question in questions {
      (count.tallies[at] is not none) == is_true(question.condition, count.results[..at])
        and (count.tallies[at] is not none or count.results[at] is none)
        and if count.results[at] is some(option) { option < question.options.size }
    }
}

// Whether each of the plan's votes reaches one of the aims, if it differs from the count on the
// formula. The formula sees only the first so many results.
spec fn cover_changes(
  aims: [Aim],
  formula: Formula,
  seen: Int,
  plan: Plan,
  questions: [Question],
  count: Count,
) -> Bool {
  0 <= seen <= questions.size and count.results.size == questions.size and every vote: Vote {
    if plan.has(vote, questions)
        and is_true(formula, vote.count.results[..seen])
          != is_true(formula, count.results[..seen]) {
      reaches_any(vote, aims, questions)
    }
  }
}

spec fn are_switches(
  switches: [List<Aim>],
  plan: Plan,
  questions: [Question],
  count: Count,
) -> Bool {
  switches.size <= questions.size and every at, aims in switches {
    cover_changes(aims, questions[at].condition, at, plan, questions, count)
  }
}

proof fn how_an_option_loses(vote: Vote, questions: [Question], at: Size, loser: Size) {
  require vote.voters.size > 0, is_count(vote.count, questions, vote.voters), at < questions.size
  require loser < questions[at].options.size, has_its_quorum(vote, questions[at], at)
  require vote.count.tallies[at] is not none, vote.count.results[at] != some(loser)

  spec question = questions[at]
  claim if question.threshold is :most_votes {
    any rival: Size {
      rival < question.options.size
        and rival != loser
        and reaches(vote, :tops(Choice { question: at, option: rival }), questions)
    }
  } else if question.fallback == some(loser) {
    vote.count.results[at] is some(rival) and rival < question.options.size
  } else {
    reaches(vote, :misses(Choice { question: at, option: loser }), questions)
  }

  if vote.count.tallies[at] is some(tally) {
    if question.threshold is :most_votes {
      if vote.count.results[at] is some(winner) {
        // Another option won outright.
        prove reaches(vote, :tops(Choice { question: at, option: winner }), questions)
      } else if tally.find_max_by(votes => votes) is some(top) {
        // The most votes weren't enough, so another option has as many, and one of the two will do.
        prove not is_passed(
          question.threshold,
          tally,
          top,
          count.turnout(vote.voters, at),
          vote.voters.size,
        )
        prove every option: Size {
          if option < tally.size and tally[option] >= tally[top] {
            reaches(vote, :tops(Choice { question: at, option }), questions)
          }
        }
      }
    } else if question.fallback != some(loser) {
      // If it had got its share, it would have won.
      count.passing_is_enough(question, at, vote.voters, tally, vote.count.results[at], loser)
    }
  }
}
