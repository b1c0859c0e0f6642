// What the tallies have to show for a vote to go a certain way, and how much each voter helps.
//
// Each voter gives a demand some points, and it's met if they add up to enough. That lets
// seating.stet look for voters without knowing anything of thresholds or quorums.
part proofs/demands

import ./ballot { Ballot, Base, Question, Share, may_abstain }
import ./count {
  Vote, is_enough, is_quorate, size_of, turnout, votes_cast, votes_for, votes_needed, votes_to_pass,
}
import ./formula { Answers, Choice }

// Something that the tallies have to show. An option is adopted exactly when its demands are met.
pub type Demand =
  | passes(Choice, Share, Base)
  | falls_short(Choice, Share, Base)
  | leads(Choice, rival: Size)
  | keeps_up(Choice, rival: Size)  // It leads the rival, or ties with it.
  | heads_poll(Choice, margin: Size)  // It's ahead of every rival by the margin.
  | has_quorum(question: Size)  // Like every demand, it also keeps to the limit on abstentions.
  | lacks_quorum(question: Size)

pub fn Demand.question(self) -> Size {
  match self {
    :passes(choice, _, _) | :falls_short(choice, _, _) | :leads(choice, _) | :keeps_up(choice, _) =>
      choice.question
    :heads_poll(choice, _) => choice.question
    :has_quorum(at) | :lacks_quorum(at) => at
  }
}

pub fn Demand.is_lead(self) -> Bool { self is :leads(_, _) | :keeps_up(_, _) }

// Every demand but the one for a missed quorum needs its question to have its quorum.
spec fn suits_turnout(demand: Demand, questions: [Question], cast: Int, voters: Int) -> Bool {
  demand.question() < questions.size
    and is_quorate(questions[demand.question()], cast, voters) != (demand is :lacks_quorum(_))
}

pub spec fn is_met(demand: Demand, voters: [Answers], questions: [Question]) -> Bool {
  at = demand.question()
  cast = turnout(voters, at)
  suits_turnout(demand, questions, cast, voters.size) and match demand {
    :passes(choice, share, base) =>
      is_enough(votes_for(voters, at, choice.option), share, size_of(base, cast, voters.size))
    :falls_short(choice, share, base) =>
      not is_enough(votes_for(voters, at, choice.option), share, size_of(base, cast, voters.size))
    :leads(choice, rival) => votes_for(voters, at, choice.option) > votes_for(voters, at, rival)
    :keeps_up(choice, rival) => rival != choice.option
      and votes_for(voters, at, choice.option) >= votes_for(voters, at, rival)
    :heads_poll(choice, margin) => every rival in 0..questions[at].options.size {
      rival == choice.option
        or votes_for(voters, at, rival) + margin <= votes_for(voters, at, choice.option)
    }
    :has_quorum(_) | :lacks_quorum(_) => true
  }
}

pub spec fn are_met(demands: [Demand], voters: [Answers], questions: [Question]) -> Bool {
  every demand in demands { is_met(demand, voters, questions) }
}

// What it takes to adopt one option.
pub fn demands_for(group: Ballot, choice: Choice) -> List<Demand> {
  claim every demand in result {
    is_demand_of(demand, group.questions[choice.question], choice.question, choice.option)
  }

  question = group.questions[choice.question]
  rivals = question.rivals_of(choice.option)
  match question.threshold {
    :most_votes =>
      rivals.map(rival => Demand.leads(choice, rival)) + poll_shortcut(group, choice, margin: 1)
    :share(share, base) if question.fallback == some(choice.option) =>
      rivals.map(rival => Demand.falls_short(Choice { ..choice, option: rival }, share, base))
    :share(share, base) => [:passes(choice, share, base)]
  }
}

// Goes with an option's demands over each of its rivals. It says nothing more than they do, but it
// rounds the option's votes up to a whole number, which saves trying every way to spread the rest
// among the rivals and the abstainers.
//
// So it never decides whether there's an electorate. But it can change which one is found, and how
// many steps that takes, so adding it where nobody abstains would change some reports.
pub fn poll_shortcut(group: Ballot, choice: Choice, margin: Size) -> List<Demand> {
  if group.abstentions is none { [] } else { [:heads_poll(choice, margin)] }
}

// What it takes to adopt all of these answers.
pub fn all_demands(group: Ballot, wanted: [Size?]) -> List<Demand> {
  claim are_demands_of(result, group.questions, wanted)

  var demands = List<Demand>()
  for at, answer in wanted {
    if answer is some(option) {
      demands.append(demands_for(group, Choice { question: at, option }))
    }
  }

  demands
}

// For a lead, a vote for neither side gives one point, so a tie is one point for each voter.
pub fn Demand.points(self, voter: [Size?]) -> u8 {
  claim result == points_from(voter, self)

  answer = voter[@question()]
  match self {
    :passes(choice, _, _) | :heads_poll(choice, _) => {
      if answer == some(choice.option) { 1 } else { 0 }
    }
    :falls_short(choice, _, _) => {
      if answer is none or answer == some(choice.option) { 0 } else { 1 }
    }
    :leads(choice, rival) | :keeps_up(choice, rival) => {
      if answer == some(choice.option) { 2 } else if answer == some(rival) { 0 } else { 1 }
    }
    :has_quorum(_) => if answer is none { 0 } else { 1 }
    :lacks_quorum(_) => 0
  }
}

// The points that meet the demand, if so many of the voters cast a vote. It never takes fewer if
// more of them do.
fn Demand.points_needed(self, group: Ballot, cast: Size, voters: Size) -> Size {
  claim every more in cast..=voters {
    if suits_turnout(self, group.questions, more, voters) {
      is_needed(result, self, group.questions[@question()].options.size, more, voters)
    }
  }

  match self {
    :passes(_, share, base) => votes_to_pass(share, base, cast, voters)
    :falls_short(_, share, base) => max(cast - votes_to_pass(share, base, cast, voters) + 1, 0)
    :leads(_, _) => voters + 1
    :keeps_up(_, _) => voters
    :heads_poll(choice, margin) => {
      options = group.questions[choice.question].options.size
      (cast + margin * (options - 1)).ceil_div(options)
    }
    :has_quorum(_) => cast
    // Nobody gives a point toward this, so only abstentions can meet it.
    :lacks_quorum(at) => if count.has_quorum(group.questions[at], cast, voters) { 1 } else { 0 }
  }
}

// The fewest points that meet the demand, however the voters abstain.
pub fn Demand.fewest_points(self, group: Ballot, voters: Size) -> Size {
  claim is_always_needed(result, self, group, voters)

  var cast = group.lowest_turnout(voters)
  if self is not :lacks_quorum(_) and group.questions[@question()].quorum is some(quorum) {
    cast = max(cast, votes_needed(quorum.share, voters))
  }

  @points_needed(group, cast, voters)
}

// Has voters who are no help to the demand abstain, until it's met.
pub fn Demand.withhold_votes(self, group: Ballot, edit voters: List<Answers>) {
  at = @question()
  size = voters.size
  points = voters.sum(voter => Int(@points(voter)))
  var cast = votes_cast(voters, at)
  for edit voter in voters {
    if points >= @points_needed(group, cast, size) { return }
    if voter[at] is not none and @points(voter) == 0 {
      voter[at] = none
      cast -= 1
    }
  }
}
