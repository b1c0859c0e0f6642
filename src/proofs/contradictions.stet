// What the search keeps track of, and why a group with no examples is safe.
part of contradictions

spec fn have_their_pools(targets: [Target], group: Ballot) -> Bool {
  every target in targets {
    if target.pool is some(pool) { pool.is_for(target.clash, group) }
  }
}

spec fn is_target(clash: [Size?], targets: [Target]) -> Bool {
  any target in targets { target.clash == clash }
}

spec fn is_accounted_for(
  clash: [Size?],
  targets: [Target],
  examples: [Example],
  group: Ballot,
) -> Bool {
  not are_answers(clash, group.questions)
    or is_target(clash, targets)
    or is_shown(clash, examples, group)
}

pub proof fn safe_without_examples(examples: [Example], group: Ballot, max_voters: Int) {
  require examples.size == 0, max_voters >= 2, miss_no_contradiction(examples, group, max_voters)
  claim is_safe(group, max_voters)

  prove every vote: Vote {
    if is_vote_on(group, vote) and 2 <= vote.voters.size <= max_voters {
      fit_together(vote.count.results, group)
    }
  } by {
    if not fit_together(vote.count.results, group) {
      // The results would hold a minimal clash, which has no example and so is never adopted.
      count.only_asked_questions_have_results(vote.count, group.questions, vote.voters)
      clash = clashes.minimized(vote.count.results, group)
      prove is_never_adopted(clash, group, vote.voters.size)
    }
  }

  prove every vote: Vote {
    if is_vote_on(group, vote) and vote.voters.size == 1 { fit_together(vote.count.results, group) }
  } by {
    count.lone_voter_is_like_two(group, vote)
  }
}
