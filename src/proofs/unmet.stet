// What the search for unmet requirements keeps track of, and why a group with no examples meets its
// requirements.
part of unmet

// Whether the pool asks no more than the plan's votes give, and has a match for each of their
// voters.
spec fn is_pool_of(pool: Pool, plan: Plan, group: Ballot) -> Bool {
  opaque

  pool.is_drawn_from(group) and every vote: Vote {
    if plan.has(vote, group.questions) { are_met(pool.demands, vote.voters, group.questions) }
  }
}

spec fn have_their_pools(targets: [Target], group: Ballot) -> Bool {
  every target in targets {
    if target.pool is some(pool) { is_pool_of(pool, target.plan, group) }
  }
}

spec fn is_looked_for(vote: Vote, targets: [Target], questions: [Question]) -> Bool {
  any target in targets { target.plan.has(vote, questions) }
}

spec fn has_no_vote(plan: Plan, size: Int, group: Ballot) -> Bool {
  every vote: Vote {
    not (is_vote_on(group, vote) and vote.voters.size == size and plan.has(vote, group.questions))
  }
}

proof fn exhausted_has_no_vote(pool: Pool, plan: Plan, size: Int, group: Ballot) {
  require is_pool_of(pool, plan, group), pool.is_exhausted(group, size)
  claim has_no_vote(plan, size, group)

  prove every vote: Vote {
    if is_vote_on(group, vote) and vote.voters.size == size { not plan.has(vote, group.questions) }
  } by {
    electorates.exhausted_is_never_met(pool, group, vote)
  }
}

// Whether the search has its example, or is still looking for every vote that would make one.
spec fn Search.is_on_track(self, group: Ballot) -> Bool {
  if @found is some(found) {
    shows_unmet(found, group) and found.statements[0] == @statement
  } else {
    have_their_pools(@targets, group) and every vote: Vote {
      if is_vote_on(group, vote) and leave_unmet(vote.count.results, @statement) {
        is_looked_for(vote, @targets, group.questions)
      }
    }
  }
}

spec fn Search.is_done_with(self, size: Int, group: Ballot) -> Bool {
  @found is not none or is_never_unmet(@statement, group, size)
}

spec fn Search.has_tried(self, sizes: [Size], group: Ballot) -> Bool {
  every size in sizes { @is_done_with(size, group) }
}

spec fn are_searches_for(searches: [Search], statements: [Statement], group: Ballot) -> Bool {
  searches.size == statements.size and every at, search in searches {
    search.statement == statements[at] and search.is_on_track(group)
  }
}

proof fn one_voter_adds_nothing(statement: Statement, group: Ballot) {
  require is_never_unmet(statement, group, 2)
  claim is_never_unmet(statement, group, 1)

  prove every vote: Vote {
    if is_vote_on(group, vote) and vote.voters.size == 1 {
      not leave_unmet(vote.count.results, statement)
    }
  } by {
    count.lone_voter_is_like_two(group, vote)
  }
}

// If the right side's questions all have results, a position with those results keeps the statement
// only if they meet it.
proof fn broken_is_unmet(statement: Statement, results: [Size?], group: Ballot) {
  require group.statements.has(statement), statement.relation is :requires
  require results.size == group.questions.size, ballot.fit_together(results, group)
  require is_true(statement.left, results), not leave_unmet(results, statement)
  claim is_true(statement.right, results)

  prove every position: Answers {
    if ballot.is_consistent_on(group, position) and ballot.agrees(position, results) {
      is_true(statement.right, results)
    }
  } by {
    formula.stays_true(statement.left, results, position)
    if not is_true(statement.right, results) {
      formula.only_named_answers_matter(statement.right, results, position)
    }
  }
}

pub proof fn met_without_examples(
  examples: [Example],
  contradictions: [Example],
  group: Ballot,
  max_voters: Int,
) {
  require examples.size == 0, contradictions.size == 0, is_safe(group, max_voters)
  require miss_no_unmet(examples, contradictions, group, max_voters)
  claim meets_requirements(group, max_voters)

  prove every vote: Vote {
    if is_vote_on(group, vote) and vote.voters.size <= max_voters {
      every statement in group.statements { fulfill(vote.count.results, statement) }
    }
  } by {
    prove every statement in group.statements { fulfill(vote.count.results, statement) } by {
      prove is_never_unmet(statement, group, vote.voters.size)
      if not fulfill(vote.count.results, statement) {
        broken_is_unmet(statement, vote.count.results, group)
      }
    }
  }
}
