// Runs every check on a ballot.
import ./ballot { Ballot }
import ./groups
import ./impossible { Impossible }
import ./order { LaterVote }

// The most ways to answer a group's questions that are examined, which is 14 yes-or-no questions.
pub const max_positions = 16_384

pub type Coverage = complete | too_large

// What was found in one group of linked questions.
pub data Review {
  group: Ballot,
  coverage: Coverage,
  later_votes: List<LaterVote>,
  impossible: List<Impossible> = [],
}

pub fn review_ballot(whole: Ballot) -> List<Review> {
  groups.split(whole).map(group => review_group(group))
}

fn review_group(group: Ballot) -> Review {
  later_votes = order.later_votes(group.questions)
  if is_too_large(group) { return Review { group, coverage: :too_large, later_votes } }

  Review {
    group,
    coverage: :complete,
    later_votes,
    impossible: impossible.impossible_options(group),
  }
}

fn is_too_large(group: Ballot) -> Bool {
  var positions = 1
  for question in group.questions {
    positions *= question.options.size
    if positions > max_positions { return true }
  }

  false
}

pub fn Review.problem_count(self) -> Int { @later_votes.size + @impossible.size }

pub fn Review.is_unchecked(self) -> Bool { @coverage is not :complete }
