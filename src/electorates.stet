// Invents an electorate that adopts a given set of answers, or meets other demands on its tallies.
//
// A Pool has the voters who are worth trying, and seating.stet chooses how many of each to take.
// If voters may abstain, three things are done differently:
// - The pool has abstainers and more demands, as `Pool.with_abstainers` explains. Without that,
//   some electorates would be missed.
// - The demands include `poll_shortcut`'s. That can change which electorate is found, and how many
//   steps it takes, but not whether there is one.
// - The seating `reweighs`. That changes only the steps, and so where a search stops.
part proofs/electorates

import ./ballot { Ballot, agrees, can_be_cast, has_all_consistent }
import ./budget { Budget }
import ./charges
import ./count { Vote, is_vote_on }
import ./demands {
  Demand, adopting_meets, all_demands, are_demands_of, are_met, is_always_needed, is_met,
  meeting_gives_points, points_from,
}
import ./formula { Answers }
import ./seating { Kinds, Points, are_among, is_out_of_reach, matches, meet, toward }

// Whether no electorate of this size adopts all of the wanted answers.
pub spec fn is_never_adopted(wanted: [Size?], group: Ballot, size: Int) -> Bool {
  every vote: Vote {
    not (is_vote_on(group, vote)
      and vote.voters.size == size
      and agrees(vote.count.results, wanted))
  }
}

// The voters who could help to meet some demands. There's one for each kind, in the same order, who
// stands for all of those who give no more points.
pub type Pool {
  pub readonly demands: List<Demand>,
  kinds: Kinds,
  voters: List<Answers>,
  reweighs: Bool = false,
}

// Whether the pool has someone who is as much help as any consistent voter.
pub spec fn Pool.is_drawn_from(self, group: Ballot) -> Bool {
  opaque

  every voter: Answers {
    if can_be_cast(voter, group) {
      any kind in @kinds.kinds { stands_for(kind, voter, @demands) }
    }
  }
}

// The same, and whether it asks no more than it takes to adopt these answers.
pub spec fn Pool.is_for(self, wanted: [Size?], group: Ballot) -> Bool {
  opaque

  are_demands_of(@demands, group.questions, wanted) and @is_drawn_from(group)
}

// The pool for adopting all of the wanted answers.
pub fn Pool.for_answers(
  wanted: [Size?],
  group: Ballot,
  consistent: [Answers],
  edit budget: Budget,
) -> Pool {
  claim if succeeds and has_all_consistent(consistent, group) { result.is_for(wanted, group) }

  Pool.for_demands(all_demands(group, wanted), group, consistent, edit budget)
}

// The pool for meeting any demands. `consistent` is all of the consistent positions.
pub fn Pool.for_demands(
  demands: [Demand],
  group: Ballot,
  consistent: [Answers],
  edit budget: Budget,
) -> Pool {
  claim if succeeds { follow_from(result.demands, demands) }
  claim if succeeds and has_all_consistent(consistent, group) { result.is_drawn_from(group) }

  if group.abstentions is none { return Pool.most_helpful(consistent, demands, edit budget) }

  // Abstainers add needs that are easily left too late.
  Pool { ..Pool.with_abstainers(demands, group, consistent, edit budget), reweighs: true }
}

// A voter may withhold any vote, so abstentions on one question don't affect another. Voters are
// therefore seated by their positions, as if as many as possible of those who are no help to a
// demand abstained. Then just enough of those do.
//
// That doesn't work for `most votes`, where the leads over several rivals have to share the
// abstentions. There an abstainer is seated like any other voter, and the turnout is a demand.
fn Pool.with_abstainers(
  demands: [Demand],
  group: Ballot,
  consistent: [Answers],
  edit budget: Budget,
) -> Pool {
  proved require group.abstentions is not none
  claim if succeeds { follow_from(result.demands, demands) }
  claim if succeeds and has_all_consistent(consistent, group) { result.is_drawn_from(group) }

  contests = contested_questions(demands)
  with_turnouts = demands + contests.map(at => Demand.has_quorum(at))
  prove if has_all_consistent(consistent, group) {
    cover_voters(consistent, with_turnouts, group, contests)
  } by {
    positions_cover_voters(consistent, with_turnouts, group, contests)
  }

  // Taking one question at a time weeds out the useless ways to abstain before they multiply.
  var candidates = Pool.most_helpful(consistent, with_turnouts, edit budget).voters
  for done, at in contests {
    invariant if has_all_consistent(consistent, group) {
      cover_voters(candidates, with_turnouts, group, contests[done..])
    }

    spec before = candidates
    more = candidates + abstaining(candidates, at)
    prove if has_all_consistent(consistent, group) {
      cover_voters(more, with_turnouts, group, contests[done + 1..])
    } by {
      abstainers_cover_voters(before, more, with_turnouts, group, contests[done..])
    }

    candidates = Pool.most_helpful(more, with_turnouts, edit budget).voters
  }

  // This leaves out nobody more, but its steps count toward where a search stops.
  Pool.most_helpful(candidates, with_turnouts, edit budget)
}

// The pool of just these candidates, less each one who is no more help than another.
fn Pool.most_helpful(candidates: [Answers], demands: [Demand], edit budget: Budget) -> Pool {
  claim if succeeds { result.demands == demands }
  claim if succeeds {
    every candidate in candidates {
      any kept in result.voters { helps_as_much(kept, candidate, demands) }
    }
  }

  claim if succeeds {
    every candidate in candidates {
      any kind in result.kinds.kinds { stands_for(kind, candidate, demands) }
    }
  }

  budget.spend(charges.to_score(candidates.size, demands.size))
  first_with = first_with_points(candidates, demands)
  kinds = Kinds.new(first_with.keys(), edit budget)
  prove every candidate in candidates {
    any kind in kinds.kinds { stands_for(kind, candidate, demands) }
  }

  voters = kinds.kinds.map(kind => candidates[first_with[kind]])
  Pool { demands, kinds, voters }
}

// The index of the first position that gives each list of points.
fn first_with_points(positions: [Answers], demands: [Demand]) -> Map<Points, Size> {
  claim every position in positions {
    any given, _ in result { stands_for(given, position, demands) }
  }

  claim every given, index in result {
    index < positions.size and are_points_of(given, positions[index], demands)
  }

  var first_with = Map<Points, Size>(), points = List.filled(demands.size, u8(0))
  for index, position in positions {
    for at, demand in demands { points[at] = demand.points(position) }

    if not first_with.has(points) { first_with[points] = index }
  }

  first_with
}

// The questions on which an option is compared with its rivals.
fn contested_questions(demands: [Demand]) -> List<Size> {
  claim every at: Size {
    result.has(at) == any demand in demands { demand.is_lead() and demand.question() == at }
  }

  Set.of(demands.filter(demand => demand.is_lead()).map(demand => demand.question())).keys()
}

// The same voters, without their votes on one question.
fn abstaining(voters: [Answers], at: Size) -> List<Answers> {
  claim every voter in voters { at < voter.size and result.has(voter.with_item_at(at, none)) }

  var abstainers = copy voters
  for edit voter in abstainers { voter[at] = none }
  abstainers
}

// Returns so many voters who meet all of the demands, if there are any.
pub fn Pool.electorate(self, group: Ballot, size: Size, edit budget: Budget) -> List<Answers>? {
  claim if succeeds and result is none { @is_exhausted(group, size) }

  needs = @demands.map(demand => demand.fewest_points(group, size))
  seated = try @kinds.seat(needs, size, @reweighs, edit budget)
  var voters = in_order(seated.map(kind => @voter_of(kind)))
  for demand in @demands { demand.withhold_votes(group, edit voters) }
  in_order(voters)
}

fn Pool.voter_of(self, kind: Points) -> Answers {
  @voters[@kinds.kinds.find(kind) else panic("only the pool's kinds are seated")]
}

// Sorts voters by their votes. An abstention comes after its question's options.
pub fn in_order(voters: [Answers]) -> List<Answers> {
  voters.sorted_by(voter => voter.map(answer => answer else Int.max_value()))
}
