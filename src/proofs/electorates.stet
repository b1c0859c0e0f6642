// Why no electorate meets some demands, or adopts the answers that they come from, if no seating of
// their pool does.
part of electorates

spec fn vote_from(voter: [Size?], at: Int, option: Int) -> Int {
  if voter.get(at) is some(some(answer)) and answer == option { 1 } else { 0 }
}

spec fn turnout_from(voter: [Size?], at: Int) -> Int {
  if voter.get(at) is some(some(_)) { 1 } else { 0 }
}

spec fn points_from(voter: [Size?], demand: Demand) -> Int {
  match demand {
    :passes(choice, _, _) | :heads_poll(choice, _) =>
      vote_from(voter, choice.question, choice.option)
    :falls_short(choice, _, _) =>
      turnout_from(voter, choice.question) - vote_from(voter, choice.question, choice.option)
    :leads(choice, rival) | :keeps_up(choice, rival) => {
      if vote_from(voter, choice.question, choice.option) == 1 { return 2 }
      1 - vote_from(voter, choice.question, rival)
    }
    :has_quorum(at) => turnout_from(voter, at)
    :lacks_quorum(_) => 0
  }
}

// Whether the question at `at` can't adopt this option unless the demand is met.
pub spec fn is_demand_of(demand: Demand, question: Question, at: Int, option: Int) -> Bool {
  is_fallback = question.fallback is some(fallback) and fallback == option
  match demand {
    :passes(choice, share, base) => choice.question == at
      and choice.option == option
      and question.threshold == :share(share, base)
      and not is_fallback
    :falls_short(rival, share, base) => rival.question == at
      and rival.option != option
      and rival.option < question.options.size
      and question.threshold == :share(share, base)
      and is_fallback
    :leads(choice, rival) => choice.question == at
      and choice.option == option
      and rival != option
      and rival < question.options.size
      and question.threshold is :most_votes
    :heads_poll(choice, margin) => choice.question == at
      and choice.option == option
      and margin == 1
      and question.threshold is :most_votes
    :keeps_up(_, _) | :lacks_quorum(_) => false
    :has_quorum(question_at) => question_at == at
  }
}

spec fn is_wanted(demand: Demand, questions: [Question], wanted: [Size?]) -> Bool {
  at = demand.question()
  at < questions.size
    and wanted.get(at) is some(some(option))
    and is_demand_of(demand, questions[at], at, option)
}

spec fn are_demands_of(demands: [Demand], questions: [Question], wanted: [Size?]) -> Bool {
  every demand in demands { is_wanted(demand, questions, wanted) }
}

// Whether each of the first demands is among the second, or asks for a quorum that one of those
// needs.
pub spec fn follow_from(more: [Demand], demands: [Demand]) -> Bool {
  every added in more {
    any demand in demands {
      added == demand
        or (added == :has_quorum(demand.question()) and demand is not :lacks_quorum(_))
    }
  }
}

// Whether so many voters can't meet the demand with fewer points than these, if `cast` of them
// vote.
spec fn is_needed(points: Int, demand: Demand, options: Int, cast: Int, voters: Int) -> Bool {
  match demand {
    :passes(_, share, base) => not is_enough(points - 1, share, size_of(base, cast, voters))
    :falls_short(_, share, base) =>
      points <= 0 or is_enough(cast - points + 1, share, size_of(base, cast, voters))
    :leads(_, _) => points <= voters + 1
    :keeps_up(_, _) => points <= voters
    :heads_poll(_, margin) => (points - 1) * options < cast + margin * (options - 1)
    :has_quorum(_) => points <= cast
    :lacks_quorum(_) => points <= 0
  }
}

// The same, for any turnout that the ballot and the demand allow.
spec fn is_always_needed(points: Int, demand: Demand, group: Ballot, voters: Int) -> Bool {
  every cast in 0..=voters {
    if may_abstain(voters - cast, voters, group)
        and suits_turnout(demand, group.questions, cast, voters) {
      is_needed(points, demand, group.questions[demand.question()].options.size, cast, voters)
    }
  }
}

spec fn are_needed(needs: [Size], demands: [Demand], group: Ballot, voters: Int) -> Bool {
  needs.size == demands.size
    and every at, demand in demands { is_always_needed(needs[at], demand, group, voters) }
}

spec fn stands_for(kind: [u8], voter: [Size?], demands: [Demand]) -> Bool {
  every at, demand in demands { toward(kind, at) >= points_from(voter, demand) }
}

spec fn are_points_of(points: [u8], voter: [Size?], demands: [Demand]) -> Bool {
  points.size == demands.size
    and every at, demand in demands { points[at] == points_from(voter, demand) }
}

spec fn helps_as_much(one: [Size?], other: [Size?], demands: [Demand]) -> Bool {
  every demand in demands { points_from(one, demand) >= points_from(other, demand) }
}

// Whether a candidate is as much help as any consistent voter who votes on the pending questions.
spec fn cover_voters(
  candidates: [Answers],
  demands: [Demand],
  group: Ballot,
  pending: [Size],
) -> Bool {
  every voter: Answers {
    if can_be_cast(voter, group) and every at in pending { voter.get(at) is not some(none) } {
      any candidate in candidates { helps_as_much(candidate, voter, demands) }
    }
  }
}

// An abstention only gives points toward a lead, so otherwise a voter's position is as much help.
proof fn positions_cover_voters(
  consistent: [Answers],
  demands: [Demand],
  group: Ballot,
  contests: [Size],
) {
  require has_all_consistent(consistent, group)
  require every demand in demands {
    if demand.is_lead() { contests.has(demand.question()) }
  }

  claim cover_voters(consistent, demands, group, contests)
}

// Whoever stands in for a voter still does if they both abstain on the first pending question.
proof fn abstainers_cover_voters(
  candidates: [Answers],
  more: [Answers],
  demands: [Demand],
  group: Ballot,
  pending: [Size],
) {
  require group.abstentions is not none,
    pending.size > 0,
    cover_voters(candidates, demands, group, pending)

  spec at = pending[0]

  require every candidate in candidates {
    more.has(candidate) and at < candidate.size and more.has(candidate.with_item_at(at, none))
  }

  claim cover_voters(more, demands, group, pending[1..])

  prove every voter: Answers {
    every position: Answers {
      if voter.size == position.size
          and ballot.is_consistent_on(group, position)
          and agrees(position, voter)
          and voter.get(at) is some(none)
          and every later in pending[1..] { voter.get(later) is not some(none) } {
        any candidate in more { helps_as_much(candidate, voter, demands) }
      }
    }
  } by {
    voting = voter.with_item_at(at, position[at])
    prove every candidate in candidates {
      if helps_as_much(candidate, voting, demands) {
        helps_as_much(candidate.with_item_at(at, none), voter, demands)
      }
    }
  }
}

proof fn points_follow_the_tally(voters: [Answers], demand: Demand) {
  require not (demand is :leads(choice, rival) | :keeps_up(choice, rival)
    and rival == choice.option)
  claim voters.sum(voter => points_from(voter, demand)) == match demand {
    :passes(choice, _, _) | :heads_poll(choice, _) =>
      votes_for(voters, choice.question, choice.option)
    :falls_short(choice, _, _) =>
      turnout(voters, choice.question) - votes_for(voters, choice.question, choice.option)
    :leads(choice, rival) | :keeps_up(choice, rival) => voters.size
      + votes_for(voters, choice.question, choice.option)
      - votes_for(voters, choice.question, rival)
    :has_quorum(at) => turnout(voters, at)
    :lacks_quorum(_) => 0
  }

  if voters.size > 0 { points_follow_the_tally(voters[..voters.size - 1], demand) }
}

proof fn meeting_gives_points(demand: Demand, need: Int, voters: [Answers], group: Ballot) {
  require count.is_electorate(voters, group), is_met(demand, voters, group.questions)
  require is_always_needed(need, demand, group, voters.size)
  claim voters.sum(voter => points_from(voter, demand)) >= need

  points_follow_the_tally(voters, demand)
  at = demand.question()
  cast = turnout(voters, at)
  options = group.questions[at].options.size
  prove is_needed(need, demand, options, cast, voters.size)
  if demand is :heads_poll(choice, margin) {
    prove every voter in voters {
      if voter.get(at) is some(some(option)) { option < options }
    }

    leader_has_its_part(voters, choice, margin, options)
  }
}

// The votes for a question's first so many options.
spec fn votes_below(voters: [Answers], at: Int, end: Int) -> Int {
  voters.count(voter => voter.get(at) is some(some(option)) and option < end)
}

proof fn leader_has_its_part(voters: [Answers], leader: Choice, margin: Size, end: Int) {
  spec votes = votes_for(voters, leader.question, leader.option)

  require end >= 0,
    every rival in 0..end {
      rival == leader.option or votes_for(voters, leader.question, rival) + margin <= votes
    }

  claim votes_below(voters, leader.question, end)
    <= end * (votes - margin) + (if leader.option < end { margin } else { 0 })

  if end > 0 { leader_has_its_part(voters, leader, margin, end - 1) }
}

pub proof fn adopting_meets(
  demand: Demand,
  questions: [Question],
  at: Int,
  option: Size,
  vote: Vote,
) {
  require count.is_count(vote.count, questions, vote.voters), 0 <= at < questions.size
  require vote.count.results[at] == some(option), is_demand_of(demand, questions[at], at, option)
  claim is_met(demand, vote.voters, questions)
}

// Whether no seating of this size meets the pool's demands.
pub spec fn Pool.is_exhausted(self, group: Ballot, size: Int) -> Bool {
  opaque

  any needs: List<Size> {
    are_needed(needs, @demands, group, size) and is_out_of_reach(@kinds.kinds, needs, size)
  }
}

spec fn kind_of(voter: [Size?], pool: Pool) -> Points {
  pool.kinds.kinds.first_where(kind => stands_for(kind, voter, pool.demands)) else []
}

// If some voters met the demands, so would a seating of the kind of each.
proof fn voters_give_a_seating(pool: Pool, needs: [Size], group: Ballot, vote: Vote) {
  require pool.is_drawn_from(group), are_needed(needs, pool.demands, group, vote.voters.size)
  require is_vote_on(group, vote), are_met(pool.demands, vote.voters, group.questions)
  claim not is_out_of_reach(pool.kinds.kinds, needs, vote.voters.size)

  seated = vote.voters.map(voter => kind_of(voter, pool))
  prove every voter in vote.voters {
    pool.kinds.kinds.has(kind_of(voter, pool))
      and stands_for(kind_of(voter, pool), voter, pool.demands)
  }

  prove every at, need in needs { seated.sum(points => toward(points, at)) >= need } by {
    meeting_gives_points(pool.demands[at], need, vote.voters, group)
  }
}

pub proof fn exhausted_is_never_met(pool: Pool, group: Ballot, vote: Vote) {
  require pool.is_drawn_from(group),
    pool.is_exhausted(group, vote.voters.size),
    is_vote_on(group, vote)
  claim not are_met(pool.demands, vote.voters, group.questions)

  if are_met(pool.demands, vote.voters, group.questions) {
    prove every needs: List<Size> {
      if are_needed(needs, pool.demands, group, vote.voters.size) {
        not is_out_of_reach(pool.kinds.kinds, needs, vote.voters.size)
      }
    } by {
      voters_give_a_seating(pool, needs, group, vote)
    }
  }
}

pub proof fn exhausted_is_never_adopted(pool: Pool, wanted: [Size?], group: Ballot, size: Int) {
  require pool.is_for(wanted, group), pool.is_exhausted(group, size)
  claim is_never_adopted(wanted, group, size)

  prove every vote: Vote {
    if is_vote_on(group, vote) and vote.voters.size == size {
      not agrees(vote.count.results, wanted)
    }
  } by {
    exhausted_is_never_met(pool, group, vote)
    if agrees(vote.count.results, wanted) {
      // Voters who adopted the answers would have met every demand.
      prove every demand in pool.demands { is_met(demand, vote.voters, group.questions) } by {
        // Each demand comes from the wanted answer to its own question.
        at = demand.question()
        adopting_meets(demand, group.questions, at, wanted[at] else 0, vote)
      }
    }
  }
}
