// Takes the idle abstentions out of an example. One is idle if a consistent vote in its place would
// leave all of the results the same.
import ./ballot { Ballot, Question, includes }
import ./budget { Budget }
import ./charges
import ./count { count_votes, decide, tally_of, votes_cast }
import ./electorates { in_order }
import ./formula { Answers }

// Returns voters who get the same results. `consistent` is all of the consistent positions.
pub fn without_idle_abstentions(
  group: Ballot,
  consistent: [Answers],
  take voters: List<Answers>,
  edit budget: Budget,
) -> List<Answers> {
  if group.abstentions is none { return voters }

  // A further vote leaves other tallies alone and only narrows its voter's choices. So it can't
  // make an abstention idle on a question that's done, though it can on its own question.
  counted = count_votes(group.questions, voters)
  for at, question in group.questions {
    while votes_cast(voters, at) < voters.size {
      budget.spend(charges.to_recount(question.options.size, voters.size))
      is_harmless = if counted.tallies[at] is none {
        List.filled(question.options.size, true)
      } else {
        results_of_one_more(question, at, voters).map(adopted => adopted == counted.results[at])
      }

      (index, option) = possible_vote(voters, at, is_harmless, consistent, edit budget) else break
      voters[index][at] = option
    }
  }

  in_order(voters)
}

// For each option, the question's result if one of those who abstain voted for it.
fn results_of_one_more(question: Question, at: Size, voters: [Answers]) -> List<Size?> {
  cast = votes_cast(voters, at)
  var tally = tally_of(voters, at, question.options.size), results = List<Size?>()
  for option in 0..tally.size {
    tally[option] += 1
    results.push(decide(question, tally, cast + 1, voters.size))
    tally[option] -= 1
  }

  results
}

// The index of a voter who abstains on the question, and a harmless option that they could vote
// for. It needn't be the one that they were seated with.
fn possible_vote(
  voters: [Answers],
  at: Size,
  is_harmless: [Bool],
  consistent: [Answers],
  edit budget: Budget,
) -> (Size, Size)? {
  var tried = Set<Answers>()
  for index, voter in voters {
    if voter[at] is not none or not tried.add(voter) { continue }
    budget.spend(charges.to_match_positions(consistent.size, voter.size))
    for position in consistent {
      if position[at] is some(option) and is_harmless[option] and includes(position, voter) {
        return (index, option)
      }
    }
  }

  none
}
