// Why a group means what it did within the whole ballot, and why a ballot is safe, and meets
// its requirements, if that's true of its groups.
part of groups

spec fn answer_to(answers: [Size?], at: Int) -> Size? {
  if 0 <= at < answers.size { answers[at] } else { none }
}

// The answers to one group's questions.
spec fn view(answers: [Size?], places: [Size]) -> [Size?] {
  opaque

  claim result.size == places.size
  claim every at, place in places { result[at] == answer_to(answers, place) }

  places.map(place => answer_to(answers, place))
}

proof fn copy_means_the_same(
  local: Formula,
  original: Formula,
  places: [Size],
  seen: [Size?],
  answers: [Size?],
) {
  require is_copy(local, original, places)
  require every at, place in places { answer_to(seen, at) == answer_to(answers, place) }
  claim is_true(local, seen) == is_true(original, answers)

  if local is :all_of(parts) | :any_of(parts) and original is :all_of(others) | :any_of(others) {
    prove every at, part in parts { is_true(part, seen) == is_true(others[at], answers) } by {
      copy_means_the_same(part, others[at], places, seen, answers)
    }
  }
}

proof fn statements_mean_the_same(group: Ballot, whole: Ballot, origin: Origin, position: [Size?]) {
  require is_part(group, whole, origin), is_position(position, whole.questions)
  claim is_consistent_on(group, view(position, origin.questions)) == every at in origin.statements {
    at < whole.statements.size and keeps(position, whole.statements[at])
  }

  seen = view(position, origin.questions)
  prove every at, local in group.statements {
    keeps(seen, local) == keeps(position, whole.statements[origin.statements[at]])
  } by {
    original = whole.statements[origin.statements[at]]
    copy_means_the_same(local.left, original.left, origin.questions, seen, position)
    copy_means_the_same(local.right, original.right, origin.questions, seen, position)
  }
}

proof fn condition_means_the_same(
  local: Formula,
  original: Formula,
  places: [Size],
  results: [Size?],
  at: Int,
) {
  require is_copy(local, original, places), rise_below(places, results.size), 0 <= at < places.size
  claim is_true(local, view(results, places)[..at]) == is_true(original, results[..places[at]])
}

// Whether the first vote is the second, with just one group's questions.
spec fn is_view(seen: Vote, vote: Vote, places: [Size]) -> Bool {
  are_views(seen.voters, vote.voters, places)
    and seen.count.results == view(vote.count.results, places)
    and seen.count.tallies.size == places.size
    and every at, place in places {
      place < vote.count.tallies.size and seen.count.tallies[at] == vote.count.tallies[place]
    }
}

spec fn are_views(seen: [Answers], voters: [Answers], places: [Size]) -> Bool {
  seen.size == voters.size and every at, voter in voters { seen[at] == view(voter, places) }
}

proof fn votes_are_the_same(
  seen: [Answers],
  voters: [Answers],
  places: [Size],
  at: Int,
  option: Int,
) {
  require are_views(seen, voters, places), 0 <= at < places.size
  claim votes_for(seen, at, option) == votes_for(voters, places[at], option)
  claim turnout(seen, at) == turnout(voters, places[at])

  if seen.size > 0 {
    votes_are_the_same(seen[..seen.size - 1], voters[..seen.size - 1], places, at, option)
  }
}

proof fn count_is_the_same(group: Ballot, whole: Ballot, origin: Origin, seen: Vote, vote: Vote) {
  require is_part(group, whole, origin), is_view(seen, vote, origin.questions)
  require is_count(vote.count, whole.questions, vote.voters)
  claim is_count(seen.count, group.questions, seen.voters)

  places = origin.questions
  prove every at, question in group.questions {
    is_counted(
      question,
      at,
      seen.voters,
      seen.count.results[..at],
      seen.count.tallies[at],
      seen.count.results[at],
    )
  } by {
    condition_means_the_same(
      question.condition,
      whole.questions[places[at]].condition,
      places,
      vote.count.results,
      at,
    )
    votes_are_the_same(seen.voters, vote.voters, places, at, 0)
    prove every option in 0..question.options.size {
      votes_for(seen.voters, at, option) == votes_for(vote.voters, places[at], option)
    } by {
      votes_are_the_same(seen.voters, vote.voters, places, at, option)
    }
  }
}

proof fn voter_is_the_same(group: Ballot, whole: Ballot, origin: Origin, voter: [Size?]) {
  require is_part(group, whole, origin), can_be_cast(voter, whole)
  claim can_be_cast(view(voter, origin.questions), group)

  if whole.abstentions is none {
    statements_mean_the_same(group, whole, origin, voter)
  } else {
    // The position that the votes belong to does for each group too.
    prove every position: Answers {
      if is_consistent_on(whole, position) and agrees(position, voter) {
        suits(view(position, origin.questions), group, view(voter, origin.questions))
      }
    } by {
      // A position that keeps the whole ballot's statements keeps the group's.
      statements_mean_the_same(group, whole, origin, position)
    }
  }
}

// A vote on the whole ballot holds a vote on each group.
proof fn group_has_a_vote(group: Ballot, whole: Ballot, origin: Origin, vote: Vote) {
  require is_part(group, whole, origin), is_vote_on(whole, vote)
  claim any local: Vote {
    is_vote_on(group, local)
      and local.voters.size == vote.voters.size
      and local.count.results == view(vote.count.results, origin.questions)
  }

  places = origin.questions
  seen = Vote {
    voters: vote.voters.map(voter => view(voter, places)),
    count: Count {
      tallies: places.map(place => vote.count.tallies.get(place) else none),
      results: view(vote.count.results, places),
    },
  }

  count_is_the_same(group, whole, origin, seen, vote)
  prove every voter in vote.voters { can_be_cast(view(voter, places), group) } by {
    voter_is_the_same(group, whole, origin, voter)
  }

  prove every at, place in places { turnout(seen.voters, at) == turnout(vote.voters, place) } by {
    votes_are_the_same(seen.voters, vote.voters, places, at, 0)
  }
}

// The position, with its answers to one group's questions replaced.
spec fn amended(position: [Size?], places: [Size], local: [Size?]) -> [Size?] {
  opaque

  claim result.size == position.size
  claim every at, answer in position {
    result[at] == if places.find(at) is some(number) { answer_to(local, number) } else { answer }
  }

  range_list(0, position.size).map(at => {
    if places.find(at) is some(number) { answer_to(local, number) } else { answer_to(position, at) }
  })
}

proof fn amending_a_part(
  group: Ballot,
  whole: Ballot,
  origin: Origin,
  position: [Size?],
  local: [Size?],
) {
  require is_part(group, whole, origin),
    is_position(position, whole.questions),
    is_position(local, group.questions)

  spec changed = amended(position, origin.questions, local)
  claim is_position(changed, whole.questions) and view(changed, origin.questions) == local
  claim every other: Origin {
    if are_apart(other, origin) {
      view(changed, other.questions) == view(position, other.questions)
    }
  }
}

proof fn consistent_if_its_parts_are(
  groups: [Ballot],
  whole: Ballot,
  origins: [Origin],
  position: [Size?],
) {
  require is_split(groups, whole, origins), is_position(position, whole.questions)
  require every at, group in groups {
    is_consistent_on(group, view(position, origins[at].questions))
  }

  claim is_consistent_on(whole, position)

  prove every at, origin in origins {
    every place in origin.statements {
      place < whole.statements.size and keeps(position, whole.statements[place])
    }
  } by {
    statements_mean_the_same(groups[at], whole, origin, position)
  }
}

spec fn suits(local: [Size?], group: Ballot, results: [Size?]) -> Bool {
  opaque

  is_consistent_on(group, local) and agrees(local, results)
}

// Amends a position one group at a time, until it's consistent and has all of the results.
proof fn parts_join(
  groups: [Ballot],
  whole: Ballot,
  origins: [Origin],
  results: [Size?],
  position: [Size?],
  done: Int,
) {
  require is_split(groups, whole, origins), is_position(position, whole.questions)
  require results.size == position.size, 0 <= done <= groups.size
  require every at, group in groups { fit_together(view(results, origins[at].questions), group) }
  require every at in 0..done {
    suits(view(position, origins[at].questions), groups[at], view(results, origins[at].questions))
  }

  decreases groups.size - done
  claim fit_together(results, whole)

  if done == groups.size {
    consistent_if_its_parts_are(groups, whole, origins, position)
  } else {
    places = origins[done].questions
    prove every local: Answers {
      if suits(local, groups[done], view(results, places)) { fit_together(results, whole) }
    } by {
      amending_a_part(groups[done], whole, origins[done], position, local)
      parts_join(groups, whole, origins, results, amended(position, places, local), done + 1)
    }
  }
}

pub proof fn safe_if_its_groups_are(
  groups: [Ballot],
  whole: Ballot,
  origins: [Origin],
  max_voters: Int,
) {
  require is_split(groups, whole, origins), every group in groups { is_safe(group, max_voters) }
  claim is_safe(whole, max_voters)

  prove every vote: Vote {
    if is_vote_on(whole, vote) and vote.voters.size <= max_voters {
      fit_together(vote.count.results, whole)
    }
  } by {
    prove every at, group in groups {
      fit_together(view(vote.count.results, origins[at].questions), group)
    } by {
      group_has_a_vote(group, whole, origins[at], vote)
    }

    // Any position will do to start from.
    parts_join(
      groups,
      whole,
      origins,
      vote.count.results,
      whole.questions.map(_ => some(Size(0))),
      0,
    )
  }
}

proof fn group_fulfills_its_statements(
  group: Ballot,
  whole: Ballot,
  origin: Origin,
  vote: Vote,
  max_voters: Int,
) {
  require is_part(group, whole, origin), meets_requirements(group, max_voters)
  require is_vote_on(whole, vote), vote.voters.size <= max_voters
  claim every at in origin.statements {
    at < whole.statements.size and fulfill(vote.count.results, whole.statements[at])
  }

  group_has_a_vote(group, whole, origin, vote)
  results = vote.count.results
  seen = view(results, origin.questions)
  prove every at, local in group.statements {
    fulfill(results, whole.statements[origin.statements[at]])
  } by {
    original = whole.statements[origin.statements[at]]
    copy_means_the_same(local.left, original.left, origin.questions, seen, results)
    copy_means_the_same(local.right, original.right, origin.questions, seen, results)
  }
}

pub proof fn meets_requirements_if_its_groups_do(
  groups: [Ballot],
  whole: Ballot,
  origins: [Origin],
  max_voters: Int,
) {
  require is_split(groups, whole, origins),
    every group in groups { meets_requirements(group, max_voters) }
  claim meets_requirements(whole, max_voters)

  prove every vote: Vote {
    if is_vote_on(whole, vote) and vote.voters.size <= max_voters {
      every statement in whole.statements { fulfill(vote.count.results, statement) }
    }
  } by {
    prove every at, origin in origins {
      every place in origin.statements {
        place < whole.statements.size and fulfill(vote.count.results, whole.statements[place])
      }
    } by {
      group_fulfills_its_statements(groups[at], whole, origin, vote, max_voters)
    }
  }
}
