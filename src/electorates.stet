// Invents an electorate that adopts a given set of answers, or meets other demands on its tallies.
part proofs/electorates

import ./ballot { Ballot, Question, Share, agrees, has_all_consistent, is_consistent_on }
import ./budget { Budget }
import ./count { Vote, is_enough, is_vote_on, votes_for, votes_needed }
import ./formula { Answers, Choice }
import ./seating { Kinds, Points, are_among, is_out_of_reach, matches, meet, toward }

// Whether no electorate of this size adopts all of the wanted answers.
pub spec fn is_never_adopted(wanted: [Size?], group: Ballot, size: Int) -> Bool {
  every vote: Vote {
    not (is_vote_on(group, vote)
      and vote.voters.size == size
      and agrees(vote.count.results, wanted))
  }
}

// Something that the tallies have to show. An option is adopted exactly when its demands are met.
pub type Demand =
  | passes(Choice, Share)
  | falls_short(Choice, Share)
  | leads(Choice, rival: Size)
  | keeps_up(Choice, rival: Size)  // It leads the rival, or ties with it.

pub spec fn is_met(demand: Demand, voters: [Answers]) -> Bool {
  match demand {
    :passes(choice, share) =>
      is_enough(votes_for(voters, choice.question, choice.option), share, voters.size)
    :falls_short(choice, share) =>
      not is_enough(votes_for(voters, choice.question, choice.option), share, voters.size)
    :leads(choice, rival) =>
      votes_for(voters, choice.question, choice.option) > votes_for(voters, choice.question, rival)
    :keeps_up(choice, rival) => rival != choice.option
      and votes_for(voters, choice.question, choice.option)
        >= votes_for(voters, choice.question, rival)
  }
}

pub spec fn are_met(demands: [Demand], voters: [Answers]) -> Bool {
  every demand in demands { is_met(demand, voters) }
}

pub fn demands_for(question: Question, choice: Choice) -> List<Demand> {
  claim every demand in result {
    is_demand_of(demand, question, choice.question, choice.option)
  }

  rivals = question.rivals_of(choice.option)
  match question.threshold {
    :most_votes => rivals.map(rival => Demand.leads(choice, rival))
    :share(share, _) if question.fallback == some(choice.option) =>
      rivals.map(rival => Demand.falls_short(Choice { ..choice, option: rival }, share))
    :share(share, _) => [:passes(choice, share)]
  }
}

// For a lead, a vote for neither side gives one point, so a tie is one point for each voter.
fn Demand.points(self, voter: [Size?]) -> u8 {
  claim result == points_from(voter, self)

  match self {
    :passes(choice, _) => if voter[choice.question] == some(choice.option) { 1 } else { 0 }
    :falls_short(choice, _) => if voter[choice.question] == some(choice.option) { 0 } else { 1 }
    :leads(choice, rival) | :keeps_up(choice, rival) => {
      answer = voter[choice.question]
      if answer == some(choice.option) { 2 } else if answer == some(rival) { 0 } else { 1 }
    }
  }
}

fn Demand.points_needed(self, voters: Size) -> Size {
  claim is_needed(result, self, voters)

  match self {
    :passes(_, share) => votes_needed(share, voters)
    :falls_short(_, share) => voters - votes_needed(share, voters) + 1
    :leads(_, _) => voters + 1
    :keeps_up(_, _) => voters
  }
}

// The voters who could help to meet some demands. One position stands for all of those that give
// the same points.
pub type Pool { pub readonly demands: List<Demand>, kinds: Kinds, voters: Map<Points, Answers> }

// Whether the pool has someone who is as much help as any consistent voter.
pub spec fn Pool.is_drawn_from(self, group: Ballot) -> Bool {
  opaque

  every voter: Answers {
    if is_consistent_on(group, voter) {
      any kind in @kinds.kinds { stands_for(kind, voter, @demands) }
    }
  }
}

// The same, and whether it asks no more than it takes to adopt these answers.
pub spec fn Pool.is_for(self, wanted: [Size?], group: Ballot) -> Bool {
  opaque

  are_demands_of(@demands, group.questions, wanted) and @is_drawn_from(group)
}

fn all_demands(questions: [Question], wanted: [Size?]) -> List<Demand> {
  claim are_demands_of(result, questions, wanted)

  var demands = List<Demand>()
  for at, answer in wanted {
    if answer is some(option) {
      demands.append(demands_for(questions[at], Choice { question: at, option }))
    }
  }

  demands
}

// The index of the first position that gives each list of points.
fn first_with_points(positions: [Answers], demands: [Demand]) -> Map<Points, Size> {
  claim every position in positions {
    any given, _ in result { stands_for(given, position, demands) }
  }

  claim every given, _ in result { given.size == demands.size }

  var first_with = Map<Points, Size>(), points = List.filled(demands.size, u8(0))
  for index, position in positions {
    for at, demand in demands { points[at] = demand.points(position) }

    if not first_with.has(points) { first_with[points] = index }
  }

  first_with
}

pub fn Pool.new(
  group: Ballot,
  consistent: [Answers],
  wanted: [Size?],
  edit budget: Budget,
) -> Pool {
  claim if succeeds and has_all_consistent(consistent, group) { result.is_for(wanted, group) }

  Pool.meeting(all_demands(group.questions, wanted), consistent, edit budget)
}

pub fn Pool.meeting(
  take demands: List<Demand>,
  consistent: [Answers],
  edit budget: Budget,
) -> Pool {
  claim if succeeds { result.demands == old demands }
  claim every group: Ballot {
    if succeeds and has_all_consistent(consistent, group) { result.is_drawn_from(group) }
  }

  budget.spend(consistent.size * (demands.size + 8))
  first_with = first_with_points(consistent, demands)
  candidates = first_with.keys()
  kinds = Kinds.new(candidates, edit budget)
  prove every voter in consistent {
    any kind in kinds.kinds { stands_for(kind, voter, demands) }
  }

  voters = Map.of(kinds.kinds, kind => (kind, consistent[first_with[kind]]))
  Pool { demands, kinds, voters }
}

// Returns so many voters who meet all of the demands, if there are any.
pub fn Pool.electorate(self, size: Size, edit budget: Budget) -> List<Answers>? {
  claim if succeeds and result is none { @is_exhausted(size) }

  needs = @demands.map(demand => demand.points_needed(size))
  seated = try @kinds.seat(needs, size, edit budget)
  seated.map(kind => @voters[kind]).sorted_by(voter => voter.filter_map(answer => answer))
}
