// Runs every check on a ballot.
import ./ballot { Ballot }
import ./groups
import ./order { LaterVote }

// What was found in one group of linked questions.
pub data Review { group: Ballot, later_votes: List<LaterVote> }

pub fn review_ballot(whole: Ballot) -> List<Review> {
  groups.split(whole).map(group => review_group(group))
}

fn review_group(group: Ballot) -> Review {
  Review { group, later_votes: order.later_votes(group.questions) }
}

pub fn Review.problem_count(self) -> Int { @later_votes.size }
