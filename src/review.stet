// Runs every check on a ballot.
import ./ballot { Ballot, Question }
import ./charges { max_steps }
import ./contradictions { find_contradictions, is_safe, miss_no_contradiction }
import ./count { Vote }
import ./enlarge { enlarged_contradiction, enlarged_unmet }
import ./example { Example, shows_contradiction, shows_unmet }
import ./groups { Origin, is_split }
import ./impossible { Impossible, is_borne_out, name_just_the_impossible }
import ./order { LaterVote, are_the_later_votes }
import ./search { MaxVoters }
import ./unmet { find_unmet, meets_requirements, miss_no_unmet }

// The most ways to answer a group's questions that are examined, which is 14 yes-or-no questions.
pub const max_positions = 16_384

pub type Coverage =
  | complete
  | too_large
  // The search for contradictions ran out of steps at this many voters.
  // A search ran out of steps at this many voters. If both did, this is the one for contradictions.
  | stopped_on_contradictions(voters: Size)
  | stopped_on_unmet(voters: Size)

// What was found in one group of linked questions.
pub type Review {
  pub readonly group: Ballot,
  pub readonly coverage: Coverage,
  pub readonly later_votes: List<LaterVote>,
  pub readonly impossible: List<Impossible> = [],
  pub readonly contradictions: List<Example> = [],
  pub readonly unmet: List<Example> = [],
}
  claim are_the_later_votes(@later_votes, @group.questions)
  claim every found in @contradictions { shows_contradiction(found, @group) }
  claim every found in @unmet { shows_unmet(found, @group) }
  claim every found in @impossible { is_borne_out(found, @group) }
  claim @coverage is :too_large or name_just_the_impossible(@impossible, @group)
  // The limit is README.md's, so a slip in max_positions can't move it.
  claim (@coverage is :too_large)
    == (ways_to_answer(@group.questions, @group.questions.size) > 16_384)

// The ways to answer the first so many questions.
spec fn ways_to_answer(questions: [Question], count: Int) -> Int {
  claim result >= 1

  if 0 < count <= questions.size {
    ways_to_answer(questions, count - 1) * questions[count - 1].options.size
  } else {
    1
  }
}

proof fn ways_only_grow(questions: [Question], fewer: Int, more: Int) {
  require 0 <= fewer <= more <= questions.size
  claim ways_to_answer(questions, fewer) <= ways_to_answer(questions, more)

  if fewer < more { ways_only_grow(questions, fewer, more - 1) }
}

pub fn review_ballot(
  whole: Ballot,
  max_voters: MaxVoters,
  steps: Size = max_steps,
) -> List<Review> {
  claim any origins: List<Origin> {
    is_split(result.map(reviewed => reviewed.group), whole, origins)
  }

  claim every reviewed in result {
    if reviewed.coverage is :complete {
      miss_no_contradiction(reviewed.contradictions, reviewed.group, max_voters)
        and miss_no_unmet(reviewed.unmet, reviewed.contradictions, reviewed.group, max_voters)
    }
  }

  // An assembly that trusts a clean review never ends up with results that don't fit together.
  claim if every reviewed in result {
    reviewed.coverage is :complete and reviewed.contradictions.is_empty()
  } {
    is_safe(whole, max_voters)
  }

  // Nor does it publish a recommendation without something that it requires.
  claim if every reviewed in result { reviewed.is_clean() } {
    meets_requirements(whole, max_voters)
  }

  parts = groups.split(whole)
  reviews = parts.map(group => review_group(group, max_voters, steps))
  prove if every reviewed in reviews {
    reviewed.coverage is :complete and reviewed.contradictions.is_empty()
  } {
    is_safe(whole, max_voters)
  } by {
    prove every at, group in parts { is_safe(group, max_voters) } by {
      contradictions.safe_without_examples(reviews[at].contradictions, group, max_voters)
    }

    prove every origins: List<Origin> {
      if is_split(parts, whole, origins) { is_safe(whole, max_voters) }
    } by {
      groups.safe_if_its_groups_are(parts, whole, origins, max_voters)
    }
  }

  prove if every reviewed in reviews { reviewed.is_clean() } {
    meets_requirements(whole, max_voters)
  } by {
    prove every at, group in parts { meets_requirements(group, max_voters) } by {
      // Results that break a requirement either contradict it or leave it unmet.
      contradictions.safe_without_examples(reviews[at].contradictions, group, max_voters)
      unmet.met_without_examples(reviews[at].unmet, reviews[at].contradictions, group, max_voters)
    }

    prove every origins: List<Origin> {
      if is_split(parts, whole, origins) { meets_requirements(whole, max_voters) }
    } by {
      groups.meets_requirements_if_its_groups_do(parts, whole, origins, max_voters)
    }
  }

  reviews
}

fn review_group(group: Ballot, max_voters: MaxVoters, steps: Size) -> Review {
  claim result.group == group
  claim if result.coverage is :complete {
    miss_no_contradiction(result.contradictions, group, max_voters)
      and miss_no_unmet(result.unmet, result.contradictions, group, max_voters)
  }

  later_votes = order.later_votes(group.questions)
  if is_too_large(group) { return Review { group, coverage: :too_large, later_votes } }

  impossible_options = impossible.impossible_options(group)
  consistent = group.consistent_positions()
  if consistent.is_empty() {
    // Nobody can vote, so there's no electorate to search for.
    prove every vote: Vote {
      if vote.voters.size > 0 { not ballot.can_be_cast(vote.voters[0], group) }
    }

    return Review { group, coverage: :complete, later_votes, impossible: impossible_options }
  }

  contradicting = find_contradictions(group, consistent, max_voters, steps)
  left_unmet = find_unmet(group, consistent, contradicting.examples, max_voters, steps)
  Review {
    group,
    coverage: match (contradicting.stopped_at, left_unmet.stopped_at) {
      (some(voters), _) => :stopped_on_contradictions(voters)
      (none, some(voters)) => :stopped_on_unmet(voters)
      (none, none) => :complete
    },
    later_votes,
    impossible: impossible_options,
    contradictions: contradicting.examples,
    unmet: left_unmet.examples,
  }
}

fn is_too_large(group: Ballot) -> Bool {
  claim result == (ways_to_answer(group.questions, group.questions.size) > max_positions)

  var positions = 1
  for at, question in group.questions {
    positions *= question.options.size
    proof ways_only_grow(group.questions, at + 1, group.questions.size)
    if positions > max_positions { return true }
  }

  false
}

// The same findings, with examples of so many voters, or of as many as still show each fault.
pub fn Review.enlarged(self, full_size: Size) -> Review {
  claim result.group == @group and result.coverage == @coverage
  claim result.later_votes == @later_votes and result.impossible == @impossible
  claim quote_alike(result.contradictions, @contradictions) and quote_alike(result.unmet, @unmet)

  Review {
    ..self,
    contradictions: @contradictions.map(found => enlarged_contradiction(found, @group, full_size)),
    unmet: @unmet.map(found => enlarged_unmet(found, @group, full_size)),
  }
}

// Whether the examples quote the same statements, in the same order.
spec fn quote_alike(examples: [Example], others: [Example]) -> Bool {
  examples.size == others.size
    and every at, found in examples { found.statements == others[at].statements }
}

pub fn Review.problem_count(self) -> Int {
  @later_votes.size + @impossible.size + @contradictions.size + @unmet.size
}

pub fn Review.is_unchecked(self) -> Bool { @coverage is not :complete }

// Whether the group was examined in full, and nothing was found.
pub spec fn Review.is_clean(self) -> Bool {
  @coverage is :complete
    and @later_votes.size == 0
    and @impossible.size == 0
    and @contradictions.size == 0
    and @unmet.size == 0
}
