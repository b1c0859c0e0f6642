// Invents an electorate that adopts a given set of answers, or meets other demands on its tallies.
//
// A voter may withhold any vote, so abstentions on one question don't affect another. Voters are
// therefore seated by their positions, as if as many as possible of those who are no help to a
// demand abstained. Then just enough of those do.
//
// That doesn't work for `most votes`, where the leads over several rivals have to share the
// abstentions. There an abstainer is seated like any other voter, and the turnout is a demand.
part proofs/electorates

import ./ballot {
  Ballot, Base, Question, Share, agrees, can_be_cast, has_all_consistent, may_abstain,
}
import ./budget { Budget }
import ./count {
  Vote, is_enough, is_quorate, is_vote_on, size_of, turnout, votes_cast, votes_for, votes_needed,
  votes_to_pass,
}
import ./formula { Answers, Choice }
import ./seating { Kinds, Points, are_among, is_out_of_reach, matches, meet, toward }

// Whether no electorate of this size adopts all of the wanted answers.
pub spec fn is_never_adopted(wanted: [Size?], group: Ballot, size: Int) -> Bool {
  every vote: Vote {
    not (is_vote_on(group, vote)
      and vote.voters.size == size
      and agrees(vote.count.results, wanted))
  }
}

// Something that the tallies have to show. An option is adopted exactly when its demands are met.
pub type Demand =
  | passes(Choice, Share, Base)
  | falls_short(Choice, Share, Base)
  | leads(Choice, rival: Size)
  | keeps_up(Choice, rival: Size)  // It leads the rival, or ties with it.
  // It's ahead of every rival by the margin. That repeats the demands above, but rounds its votes
  // up to a whole number, which saves trying every way to spread the rest among its rivals.
  | heads_poll(Choice, margin: Size)
  | has_quorum(question: Size)  // Like every demand, it also keeps to the limit on abstentions.
  | lacks_quorum(question: Size)

fn Demand.question(self) -> Size {
  match self {
    :passes(choice, _, _) | :falls_short(choice, _, _) | :leads(choice, _) | :keeps_up(choice, _) =>
      choice.question
    :heads_poll(choice, _) => choice.question
    :has_quorum(at) | :lacks_quorum(at) => at
  }
}

fn Demand.is_lead(self) -> Bool { self is :leads(_, _) | :keeps_up(_, _) }

// Every demand but the one for a missed quorum needs its question to have its quorum.
spec fn suits_turnout(demand: Demand, questions: [Question], cast: Int, voters: Int) -> Bool {
  demand.question() < questions.size
    and is_quorate(questions[demand.question()], cast, voters) != (demand is :lacks_quorum(_))
}

pub spec fn is_met(demand: Demand, voters: [Answers], questions: [Question]) -> Bool {
  at = demand.question()
  cast = turnout(voters, at)
  suits_turnout(demand, questions, cast, voters.size) and match demand {
    :passes(choice, share, base) =>
      is_enough(votes_for(voters, at, choice.option), share, size_of(base, cast, voters.size))
    :falls_short(choice, share, base) =>
      not is_enough(votes_for(voters, at, choice.option), share, size_of(base, cast, voters.size))
    :leads(choice, rival) => votes_for(voters, at, choice.option) > votes_for(voters, at, rival)
    :keeps_up(choice, rival) => rival != choice.option
      and votes_for(voters, at, choice.option) >= votes_for(voters, at, rival)
    :heads_poll(choice, margin) => every rival in 0..questions[at].options.size {
      rival == choice.option
        or votes_for(voters, at, rival) + margin <= votes_for(voters, at, choice.option)
    }
    :has_quorum(_) | :lacks_quorum(_) => true
  }
}

pub spec fn are_met(demands: [Demand], voters: [Answers], questions: [Question]) -> Bool {
  every demand in demands { is_met(demand, voters, questions) }
}

pub fn demands_for(question: Question, choice: Choice) -> List<Demand> {
  claim every demand in result {
    is_demand_of(demand, question, choice.question, choice.option)
  }

  rivals = question.rivals_of(choice.option)
  match question.threshold {
    :most_votes => rivals.map(rival => Demand.leads(choice, rival)) + [:heads_poll(choice, 1)]
    :share(share, base) if question.fallback == some(choice.option) =>
      rivals.map(rival => Demand.falls_short(Choice { ..choice, option: rival }, share, base))
    :share(share, base) => [:passes(choice, share, base)]
  }
}

// For a lead, a vote for neither side gives one point, so a tie is one point for each voter.
fn Demand.points(self, voter: [Size?]) -> u8 {
  claim result == points_from(voter, self)

  answer = voter[@question()]
  match self {
    :passes(choice, _, _) | :heads_poll(choice, _) => {
      if answer == some(choice.option) { 1 } else { 0 }
    }
    :falls_short(choice, _, _) => {
      if answer is none or answer == some(choice.option) { 0 } else { 1 }
    }
    :leads(choice, rival) | :keeps_up(choice, rival) => {
      if answer == some(choice.option) { 2 } else if answer == some(rival) { 0 } else { 1 }
    }
    :has_quorum(_) => if answer is none { 0 } else { 1 }
    :lacks_quorum(_) => 0
  }
}

// The points that meet the demand, if so many of the voters cast a vote. It never takes fewer if
// more of them do.
fn Demand.points_needed(self, group: Ballot, cast: Size, voters: Size) -> Size {
  claim every more in cast..=voters {
    if suits_turnout(self, group.questions, more, voters) {
      is_needed(result, self, group.questions[@question()].options.size, more, voters)
    }
  }

  match self {
    :passes(_, share, base) => votes_to_pass(share, base, cast, voters)
    :falls_short(_, share, base) => max(cast - votes_to_pass(share, base, cast, voters) + 1, 0)
    :leads(_, _) => voters + 1
    :keeps_up(_, _) => voters
    :heads_poll(choice, margin) => {
      options = group.questions[choice.question].options.size
      (cast + margin * (options - 1)).ceil_div(options)
    }
    :has_quorum(_) => cast
    // Nobody gives a point toward this, so only abstentions can meet it.
    :lacks_quorum(at) => if count.has_quorum(group.questions[at], cast, voters) { 1 } else { 0 }
  }
}

// The fewest points that meet the demand, however the voters abstain.
fn Demand.fewest_points(self, group: Ballot, voters: Size) -> Size {
  claim is_always_needed(result, self, group, voters)

  var cast = group.lowest_turnout(voters)
  if self is not :lacks_quorum(_) and group.questions[@question()].quorum is some(quorum) {
    cast = max(cast, votes_needed(quorum.share, voters))
  }

  @points_needed(group, cast, voters)
}

// Has voters who are no help to the demand abstain, until it's met.
fn Demand.withhold_votes(self, group: Ballot, edit voters: List<Answers>) {
  at = @question()
  size = voters.size
  points = voters.sum(voter => Int(@points(voter)))
  var cast = votes_cast(voters, at)
  for edit voter in voters {
    if points >= @points_needed(group, cast, size) { return }
    if voter[at] is not none and @points(voter) == 0 {
      voter[at] = none
      cast -= 1
    }
  }
}

// The voters who could help to meet some demands. One voter stands for all of those who give
// the same points.
pub type Pool { pub readonly demands: List<Demand>, kinds: Kinds, voters: Map<Points, Answers> }

// Whether the pool has someone who is as much help as any consistent voter.
pub spec fn Pool.is_drawn_from(self, group: Ballot) -> Bool {
  opaque

  every voter: Answers {
    if can_be_cast(voter, group) {
      any kind in @kinds.kinds { stands_for(kind, voter, @demands) }
    }
  }
}

// The same, and whether it asks no more than it takes to adopt these answers.
pub spec fn Pool.is_for(self, wanted: [Size?], group: Ballot) -> Bool {
  opaque

  are_demands_of(@demands, group.questions, wanted) and @is_drawn_from(group)
}

fn all_demands(questions: [Question], wanted: [Size?]) -> List<Demand> {
  claim are_demands_of(result, questions, wanted)

  var demands = List<Demand>()
  for at, answer in wanted {
    if answer is some(option) {
      demands.append(demands_for(questions[at], Choice { question: at, option }))
    }
  }

  demands
}

// The index of the first position that gives each list of points.
fn first_with_points(positions: [Answers], demands: [Demand]) -> Map<Points, Size> {
  claim every position in positions {
    any given, _ in result { stands_for(given, position, demands) }
  }

  claim every given, index in result {
    index < positions.size and are_points_of(given, positions[index], demands)
  }

  var first_with = Map<Points, Size>(), points = List.filled(demands.size, u8(0))
  for index, position in positions {
    for at, demand in demands { points[at] = demand.points(position) }

    if not first_with.has(points) { first_with[points] = index }
  }

  first_with
}

pub fn Pool.new(
  group: Ballot,
  consistent: [Answers],
  wanted: [Size?],
  edit budget: Budget,
) -> Pool {
  claim if succeeds and has_all_consistent(consistent, group) { result.is_for(wanted, group) }

  Pool.meeting(all_demands(group.questions, wanted), group, consistent, edit budget)
}

pub fn Pool.meeting(
  demands: [Demand],
  group: Ballot,
  consistent: [Answers],
  edit budget: Budget,
) -> Pool {
  claim if succeeds { follow_from(result.demands, demands) }
  claim if succeeds and has_all_consistent(consistent, group) { result.is_drawn_from(group) }

  if group.abstentions is none {
    // The leads say it all, and a further need could change which example is found.
    return Pool.of(
      demands.filter(demand => demand is not :heads_poll(_, _)),
      consistent,
      edit budget,
    )
  }

  contests = contested_questions(demands)
  with_turnouts = demands + contests.map(at => Demand.has_quorum(at))
  prove if has_all_consistent(consistent, group) {
    cover_voters(consistent, with_turnouts, group, contests)
  } by {
    positions_cover_voters(consistent, with_turnouts, group, contests)
  }

  // Taking one question at a time weeds out the useless ways to abstain before they multiply.
  var candidates = most_helpful(consistent, with_turnouts, edit budget)
  for done, at in contests {
    invariant if has_all_consistent(consistent, group) {
      cover_voters(candidates, with_turnouts, group, contests[done..])
    }

    spec before = candidates
    more = candidates + abstaining(candidates, at)
    prove if has_all_consistent(consistent, group) {
      cover_voters(more, with_turnouts, group, contests[done + 1..])
    } by {
      abstainers_cover_voters(before, more, with_turnouts, group, contests[done..])
    }

    candidates = most_helpful(more, with_turnouts, edit budget)
  }

  Pool.of(with_turnouts, candidates, edit budget)
}

// The questions on which an option is compared with its rivals.
fn contested_questions(demands: [Demand]) -> List<Size> {
  claim every at: Size {
    result.has(at) == any demand in demands { demand.is_lead() and demand.question() == at }
  }

  Set.of(demands.filter(demand => demand.is_lead()).map(demand => demand.question())).keys()
}

// The same voters, without their votes on one question.
fn abstaining(voters: [Answers], at: Size) -> List<Answers> {
  claim every voter in voters { at < voter.size and result.has(voter.with_item_at(at, none)) }

  var abstainers = copy voters
  for edit voter in abstainers { voter[at] = none }
  abstainers
}

// Leaves out each candidate who is no more help than another.
fn most_helpful(candidates: [Answers], demands: [Demand], edit budget: Budget) -> List<Answers> {
  claim if succeeds {
    every candidate in candidates {
      any kept in result { helps_as_much(kept, candidate, demands) }
    }
  }

  budget.spend(candidates.size * (demands.size + 8))
  first_with = first_with_points(candidates, demands)
  Kinds.new(first_with.keys(), edit budget).kinds.map(kind => candidates[first_with[kind]])
}

fn Pool.of(take demands: List<Demand>, candidates: [Answers], edit budget: Budget) -> Pool {
  claim if succeeds { result.demands == old demands }
  claim if succeeds {
    every voter in candidates {
      any kind in result.kinds.kinds { stands_for(kind, voter, result.demands) }
    }
  }

  budget.spend(candidates.size * (demands.size + 8))
  first_with = first_with_points(candidates, demands)
  kinds = Kinds.new(first_with.keys(), edit budget)
  prove every voter in candidates {
    any kind in kinds.kinds { stands_for(kind, voter, demands) }
  }

  voters = Map.of(kinds.kinds, kind => (kind, candidates[first_with[kind]]))
  Pool { demands, kinds, voters }
}

// Returns so many voters who meet all of the demands, if there are any.
pub fn Pool.electorate(self, group: Ballot, size: Size, edit budget: Budget) -> List<Answers>? {
  claim if succeeds and result is none { @is_exhausted(group, size) }

  needs = @demands.map(demand => demand.fewest_points(group, size))

  // Abstainers add needs that are easily left too late.
  seated = try @kinds.seat(needs, size, edit budget, reweighs: group.abstentions is not none)
  var voters = in_order(seated.map(kind => @voters[kind]))
  for demand in @demands { demand.withhold_votes(group, edit voters) }
  in_order(voters)
}

// Sorts voters by their votes. An abstention comes after its question's options.
pub fn in_order(voters: [Answers]) -> List<Answers> {
  voters.sorted_by(voter => voter.map(answer => answer else Int.max_value()))
}
