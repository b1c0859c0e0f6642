// Why voters who adopt an option meet its demands, and why voters who meet a demand give it at
// least the points that it asks for.
part of demands

spec fn vote_from(voter: [Size?], at: Int, option: Int) -> Int {
  if voter.get(at) is some(some(answer)) and answer == option { 1 } else { 0 }
}

spec fn turnout_from(voter: [Size?], at: Int) -> Int {
  if voter.get(at) is some(some(_)) { 1 } else { 0 }
}

pub spec fn points_from(voter: [Size?], demand: Demand) -> Int {
  match demand {
    :passes(choice, _, _) | :heads_poll(choice, _) =>
      vote_from(voter, choice.question, choice.option)
    :falls_short(choice, _, _) =>
      turnout_from(voter, choice.question) - vote_from(voter, choice.question, choice.option)
    :leads(choice, rival) | :keeps_up(choice, rival) => {
      if vote_from(voter, choice.question, choice.option) == 1 { return 2 }
      1 - vote_from(voter, choice.question, rival)
    }
    :has_quorum(at) => turnout_from(voter, at)
    :lacks_quorum(_) => 0
  }
}

// Whether the question at `at` can't adopt this option unless the demand is met.
pub spec fn is_demand_of(demand: Demand, question: Question, at: Int, option: Int) -> Bool {
  is_fallback = question.fallback is some(fallback) and fallback == option
  match demand {
    :passes(choice, share, base) => choice.question == at
      and choice.option == option
      and question.threshold == :share(share, base)
      and not is_fallback
    :falls_short(rival, share, base) => rival.question == at
      and rival.option != option
      and rival.option < question.options.size
      and question.threshold == :share(share, base)
      and is_fallback
    :leads(choice, rival) => choice.question == at
      and choice.option == option
      and rival != option
      and rival < question.options.size
      and question.threshold is :most_votes
    :heads_poll(choice, margin) => choice.question == at
      and choice.option == option
      and margin == 1
      and question.threshold is :most_votes
    :keeps_up(_, _) | :lacks_quorum(_) => false
    :has_quorum(question_at) => question_at == at
  }
}

spec fn is_wanted(demand: Demand, questions: [Question], wanted: [Size?]) -> Bool {
  at = demand.question()
  at < questions.size
    and wanted.get(at) is some(some(option))
    and is_demand_of(demand, questions[at], at, option)
}

pub spec fn are_demands_of(demands: [Demand], questions: [Question], wanted: [Size?]) -> Bool {
  every demand in demands { is_wanted(demand, questions, wanted) }
}

// Whether so many voters can't meet the demand with fewer points than these, if `cast` of them
// vote.
spec fn is_needed(points: Int, demand: Demand, options: Int, cast: Int, voters: Int) -> Bool {
  match demand {
    :passes(_, share, base) => not is_enough(points - 1, share, size_of(base, cast, voters))
    :falls_short(_, share, base) =>
      points <= 0 or is_enough(cast - points + 1, share, size_of(base, cast, voters))
    :leads(_, _) => points <= voters + 1
    :keeps_up(_, _) => points <= voters
    :heads_poll(_, margin) => (points - 1) * options < cast + margin * (options - 1)
    :has_quorum(_) => points <= cast
    :lacks_quorum(_) => points <= 0
  }
}

// The same, for any turnout that the ballot and the demand allow.
pub spec fn is_always_needed(points: Int, demand: Demand, group: Ballot, voters: Int) -> Bool {
  every cast in 0..=voters {
    if may_abstain(voters - cast, voters, group)
        and suits_turnout(demand, group.questions, cast, voters) {
      is_needed(points, demand, group.questions[demand.question()].options.size, cast, voters)
    }
  }
}

proof fn points_follow_the_tally(voters: [Answers], demand: Demand) {
  require not (demand is :leads(choice, rival) | :keeps_up(choice, rival)
    and rival == choice.option)
  claim voters.sum(voter => points_from(voter, demand)) == match demand {
    :passes(choice, _, _) | :heads_poll(choice, _) =>
      votes_for(voters, choice.question, choice.option)
    :falls_short(choice, _, _) =>
      turnout(voters, choice.question) - votes_for(voters, choice.question, choice.option)
    :leads(choice, rival) | :keeps_up(choice, rival) => voters.size
      + votes_for(voters, choice.question, choice.option)
      - votes_for(voters, choice.question, rival)
    :has_quorum(at) => turnout(voters, at)
    :lacks_quorum(_) => 0
  }

  if voters.size > 0 { points_follow_the_tally(voters[..voters.size - 1], demand) }
}

pub proof fn meeting_gives_points(demand: Demand, need: Int, voters: [Answers], group: Ballot) {
  require count.is_electorate(voters, group), is_met(demand, voters, group.questions)
  require is_always_needed(need, demand, group, voters.size)
  claim voters.sum(voter => points_from(voter, demand)) >= need

  points_follow_the_tally(voters, demand)
  at = demand.question()
  cast = turnout(voters, at)
  options = group.questions[at].options.size
  prove is_needed(need, demand, options, cast, voters.size)
  if demand is :heads_poll(choice, margin) {
    prove every voter in voters {
      if voter.get(at) is some(some(option)) { option < options }
    }

    leader_has_its_part(voters, choice, margin, options)
  }
}

// The votes for a question's first so many options.
spec fn votes_below(voters: [Answers], at: Int, end: Int) -> Int {
  voters.count(voter => voter.get(at) is some(some(option)) and option < end)
}

proof fn leader_has_its_part(voters: [Answers], leader: Choice, margin: Size, end: Int) {
  spec votes = votes_for(voters, leader.question, leader.option)

  require end >= 0,
    every rival in 0..end {
      rival == leader.option or votes_for(voters, leader.question, rival) + margin <= votes
    }

  claim votes_below(voters, leader.question, end)
    <= end * (votes - margin) + (if leader.option < end { margin } else { 0 })

  if end > 0 { leader_has_its_part(voters, leader, margin, end - 1) }
}

pub proof fn adopting_meets(
  demand: Demand,
  questions: [Question],
  at: Int,
  option: Size,
  vote: Vote,
) {
  require count.is_count(vote.count, questions, vote.voters), 0 <= at < questions.size
  require vote.count.results[at] == some(option), is_demand_of(demand, questions[at], at, option)
  claim is_met(demand, vote.voters, questions)
}
