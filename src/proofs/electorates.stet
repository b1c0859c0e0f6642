// Why no electorate meets some demands, or adopts the answers that they come from, if no seating of
// their pool does.
part of electorates

// Whether each of the first demands is among the second, or asks for a quorum that one of those
// needs.
pub spec fn follow_from(more: [Demand], demands: [Demand]) -> Bool {
  every added in more {
    any demand in demands {
      added == demand
        or (added == :has_quorum(demand.question()) and demand is not :lacks_quorum(_))
    }
  }
}

spec fn are_needed(needs: [Size], demands: [Demand], group: Ballot, voters: Int) -> Bool {
  needs.size == demands.size
    and every at, demand in demands { is_always_needed(needs[at], demand, group, voters) }
}

spec fn stands_for(kind: [u8], voter: [Size?], demands: [Demand]) -> Bool {
  every at, demand in demands { toward(kind, at) >= points_from(voter, demand) }
}

spec fn are_points_of(points: [u8], voter: [Size?], demands: [Demand]) -> Bool {
  points.size == demands.size
    and every at, demand in demands { points[at] == points_from(voter, demand) }
}

spec fn helps_as_much(one: [Size?], other: [Size?], demands: [Demand]) -> Bool {
  every demand in demands { points_from(one, demand) >= points_from(other, demand) }
}

// Whether a candidate is as much help as any consistent voter who votes on the pending questions.
spec fn cover_voters(
  candidates: [Answers],
  demands: [Demand],
  group: Ballot,
  pending: [Size],
) -> Bool {
  every voter: Answers {
    if can_be_cast(voter, group) and every at in pending { voter.get(at) is not some(none) } {
      any candidate in candidates { helps_as_much(candidate, voter, demands) }
    }
  }
}

// An abstention only gives points toward a lead, so otherwise a voter's position is as much help.
proof fn positions_cover_voters(
  consistent: [Answers],
  demands: [Demand],
  group: Ballot,
  contests: [Size],
) {
  require has_all_consistent(consistent, group)
  require every demand in demands {
    if demand.is_lead() { contests.has(demand.question()) }
  }

  claim cover_voters(consistent, demands, group, contests)
}

// Whoever stands in for a voter still does if they both abstain on the first pending question.
proof fn abstainers_cover_voters(
  candidates: [Answers],
  more: [Answers],
  demands: [Demand],
  group: Ballot,
  pending: [Size],
) {
  require group.abstentions is not none,
    pending.size > 0,
    cover_voters(candidates, demands, group, pending)

  spec at = pending[0]

  require every candidate in candidates {
    more.has(candidate) and at < candidate.size and more.has(candidate.with_item_at(at, none))
  }

  claim cover_voters(more, demands, group, pending[1..])

  prove every voter: Answers {
    every position: Answers {
      if voter.size == position.size
          and ballot.is_consistent_on(group, position)
          and agrees(position, voter)
          and voter.get(at) is some(none)
          and every later in pending[1..] { voter.get(later) is not some(none) } {
        any candidate in more { helps_as_much(candidate, voter, demands) }
      }
    }
  } by {
    voting = voter.with_item_at(at, position[at])
    prove every candidate in candidates {
      if helps_as_much(candidate, voting, demands) {
        helps_as_much(candidate.with_item_at(at, none), voter, demands)
      }
    }
  }
}

// Whether no seating of this size meets the pool's demands.
pub spec fn Pool.is_exhausted(self, group: Ballot, size: Int) -> Bool {
  opaque

  any needs: List<Size> {
    are_needed(needs, @demands, group, size) and is_out_of_reach(@kinds.kinds, needs, size)
  }
}

spec fn kind_of(voter: [Size?], pool: Pool) -> Points {
  pool.kinds.kinds.first_where(kind => stands_for(kind, voter, pool.demands)) else []
}

// If some voters met the demands, so would a seating of the kind of each.
proof fn voters_give_a_seating(pool: Pool, needs: [Size], group: Ballot, vote: Vote) {
  require pool.is_drawn_from(group), are_needed(needs, pool.demands, group, vote.voters.size)
  require is_vote_on(group, vote), are_met(pool.demands, vote.voters, group.questions)
  claim not is_out_of_reach(pool.kinds.kinds, needs, vote.voters.size)

  seated = vote.voters.map(voter => kind_of(voter, pool))
  prove every voter in vote.voters {
    pool.kinds.kinds.has(kind_of(voter, pool))
      and stands_for(kind_of(voter, pool), voter, pool.demands)
  }

  prove every at, need in needs { seated.sum(points => toward(points, at)) >= need } by {
    meeting_gives_points(pool.demands[at], need, vote.voters, group)
  }
}

pub proof fn exhausted_is_never_met(pool: Pool, group: Ballot, vote: Vote) {
  require pool.is_drawn_from(group),
    pool.is_exhausted(group, vote.voters.size),
    is_vote_on(group, vote)
  claim not are_met(pool.demands, vote.voters, group.questions)

  if are_met(pool.demands, vote.voters, group.questions) {
    prove every needs: List<Size> {
      if are_needed(needs, pool.demands, group, vote.voters.size) {
        not is_out_of_reach(pool.kinds.kinds, needs, vote.voters.size)
      }
    } by {
      voters_give_a_seating(pool, needs, group, vote)
    }
  }
}

pub proof fn exhausted_is_never_adopted(pool: Pool, wanted: [Size?], group: Ballot, size: Int) {
  require pool.is_for(wanted, group), pool.is_exhausted(group, size)
  claim is_never_adopted(wanted, group, size)

  prove every vote: Vote {
    if is_vote_on(group, vote) and vote.voters.size == size {
      not agrees(vote.count.results, wanted)
    }
  } by {
    exhausted_is_never_met(pool, group, vote)
    if agrees(vote.count.results, wanted) {
      // Voters who adopted the answers would have met every demand.
      prove every demand in pool.demands { is_met(demand, vote.voters, group.questions) } by {
        at = demand.question()

        // Each demand comes from the wanted answer to its own question.
        adopting_meets(demand, group.questions, at, wanted[at] else 0, vote)
      }
    }
  }
}
