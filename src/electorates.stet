// Invents an electorate that adopts a given set of answers.
import ./ballot { Question, Share }
import ./budget { Budget }
import ./count { votes_needed }
import ./formula { Answers, Choice }
import ./seating { Kinds, Points }

// Something that the tallies have to show. An option is adopted exactly when its demands are met.
type Demand = passes(Choice, Share) | falls_short(Choice, Share) | leads(Choice, rival: Size)

fn demands_for(question: Question, choice: Choice) -> List<Demand> {
  rivals = List
    .filled_by(question.options.size, option => Size(option))
    .filter(option => option != choice.option)
  match question.threshold {
    :most_votes => rivals.map(rival => Demand.leads(choice, rival))
    :share(share) if question.fallback == some(choice.option) =>
      rivals.map(rival => Demand.falls_short(Choice { ..choice, option: rival }, share))
    :share(share) => [:passes(choice, share)]
  }
}

// For a lead, a vote for neither side gives one point, so a tie is one point for each voter.
fn Demand.points(self, voter: [Size?]) -> u8 {
  match self {
    :passes(choice, _) => if voter[choice.question] == some(choice.option) { 1 } else { 0 }
    :falls_short(choice, _) => if voter[choice.question] == some(choice.option) { 0 } else { 1 }
    :leads(choice, _) if voter[choice.question] == some(choice.option) => 2
    :leads(choice, rival) => if voter[choice.question] == some(rival) { 0 } else { 1 }
  }
}

fn Demand.points_needed(self, voters: Size) -> Size {
  match self {
    :passes(_, share) => votes_needed(share, voters)
    :falls_short(_, share) => voters - votes_needed(share, voters) + 1
    :leads(_, _) => voters + 1
  }
}

// The voters who could help to adopt some answers. One position stands for all of those that give
// the same points.
pub type Pool { demands: List<Demand>, kinds: Kinds, voters: Map<Points, Answers> }

pub fn Pool.new(
  questions: [Question],
  consistent: [Answers],
  wanted: [Size?],
  edit budget: Budget,
) -> Pool {
  var demands = List<Demand>()
  for at, answer in wanted {
    if answer is some(option) {
      demands.append(demands_for(questions[at], Choice { question: at, option }))
    }
  }

  budget.spend(consistent.size * (demands.size + 8))
  var first_with = Map<Points, Size>(), points = List.filled(demands.size, u8(0))
  for index, position in consistent {
    for at, demand in demands { points[at] = demand.points(position) }
    if not first_with.has(points) { first_with[points] = index }
  }

  kinds = Kinds.new(first_with.keys(), edit budget)
  voters = Map.of(kinds.kinds, kind => (kind, consistent[first_with[kind]]))
  Pool { demands, kinds, voters }
}

// Returns so many voters who adopt all of the wanted answers that are asked, if there are any.
pub fn Pool.electorate(self, size: Size, edit budget: Budget) -> List<Answers>? {
  needs = @demands.map(demand => demand.points_needed(size))
  seated = try @kinds.seat(needs, size, edit budget)
  seated.map(kind => @voters[kind]).sorted_by(voter => voter.filter_map(answer => answer))
}
