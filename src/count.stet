// Counts the votes of an electorate on a ballot, question by question.
import ./ballot { Ballot, Base, Question, Share, Threshold, can_be_cast, may_abstain }
import ./formula { Answers, is_true }

// The votes for each of a question's options.
pub type Tally = List<Size>

// Both lists have an item for each question. A skipped question has no tally. One that was asked
// has no result if it missed its quorum, or if nothing was adopted.
pub data Count { tallies: List<Tally?>, results: Answers }

// Here and below, `cast` is how many of the voters cast a vote on the question.
pub spec fn size_of(base: Base, cast: Int, voters: Int) -> Int {
  match base {
    :all_voters => voters
    :votes_cast => cast
  }
}

pub spec fn is_quorate(question: Question, cast: Int, voters: Int) -> Bool {
  if question.quorum is some(quorum) { is_enough(cast, quorum.share, voters) }
}

pub spec fn is_passed(
  threshold: Threshold,
  tally: [Size],
  option: Int,
  cast: Int,
  voters: Int,
) -> Bool {
  0 <= option < tally.size and match threshold {
    :share(share, base) => is_enough(tally[option], share, size_of(base, cast, voters))
    :most_votes => every rival, votes in tally { rival == option or votes < tally[option] }
  }
}

// An option is adopted by passing the threshold. If none does, the fallback is, if there is one.
// Without a quorum, not even that is.
pub spec fn is_result(
  question: Question,
  tally: [Size],
  cast: Int,
  voters: Int,
  adopted: Size?,
) -> Bool {
  if not is_quorate(question, cast, voters) {
    adopted is none
  } else if adopted != question.fallback {
    adopted is some(option) and is_passed(question.threshold, tally, option, cast, voters)
  } else {
    every option in 0..tally.size {
      question.fallback == some(option)
        or not is_passed(question.threshold, tally, option, cast, voters)
    }
  }
}

pub spec fn votes_for(voters: [Answers], at: Int, option: Int) -> Int {
  voters.count(voter => voter.get(at) is some(some(answer)) and answer == option)
}

// How many of the voters don't abstain on a question.
pub spec fn turnout(voters: [Answers], at: Int) -> Int {
  voters.count(voter => voter.get(at) is some(some(_)))
}

pub spec fn is_tally(tally: [Size], voters: [Answers], at: Int, options: Int) -> Bool {
  tally.size == options and every option, votes in tally { votes == votes_for(voters, at, option) }
}

// Whether the count is right for one question. Its condition sees only the earlier results.
pub spec fn is_counted(
  question: Question,
  at: Int,
  voters: [Answers],
  earlier: [Size?],
  tally: Tally?,
  adopted: Size?,
) -> Bool {
  if is_true(question.condition, earlier) {
    tally is some(votes)
      and is_tally(votes, voters, at, question.options.size)
      and is_result(question, votes, turnout(voters, at), voters.size, adopted)
  } else {
    tally is none and adopted is none
  }
}

pub spec fn is_count(count: Count, questions: [Question], voters: [Answers]) -> Bool {
  count.tallies.size == questions.size
    and count.results.size == questions.size
    and every at, question in questions {
      is_counted(question, at, voters, count.results[..at], count.tallies[at], count.results[at])
    }
}

// The votes that each voter cast, and how they were counted.
pub data Vote { voters: List<Answers>, count: Count }

// Whether there are voters, each is consistent, and no question has too many abstentions.
pub spec fn is_electorate(voters: [Answers], ballot: Ballot) -> Bool {
  voters.size > 0
    and (every voter in voters { can_be_cast(voter, ballot) })
    and every at in 0..ballot.questions.size {
      may_abstain(voters.size - turnout(voters, at), voters.size, ballot)
    }
}

// Whether the vote could take place.
pub spec fn is_vote_on(ballot: Ballot, vote: Vote) -> Bool {
  is_electorate(vote.voters, ballot) and is_count(vote.count, ballot.questions, vote.voters)
}

// `out_of` is either all of the voters or the votes cast. An option needs a vote, even to get a
// share of none.
pub spec fn is_enough(votes: Int, share: Share, out_of: Int) -> Bool {
  votes > 0
    and if share.is_strict {
      votes * share.denominator > out_of * share.numerator
    } else {
      votes * share.denominator >= out_of * share.numerator
    }
}

// The fewest votes that pass this share of so many voters, or of so many votes cast.
pub fn votes_needed(share: Share, out_of: Size) -> Int {
  claim is_enough(result, share, out_of) and not is_enough(result - 1, share, out_of)

  portion = out_of * share.numerator
  if share.is_strict {
    portion / share.denominator + 1
  } else {
    max(portion.ceil_div(share.denominator), 1)
  }
}

// The fewest votes that pass this share of its base.
pub fn votes_to_pass(share: Share, base: Base, cast: Size, voters: Size) -> Int {
  claim is_enough(result, share, size_of(base, cast, voters))
  claim not is_enough(result - 1, share, size_of(base, cast, voters))

  match base {
    :all_voters => votes_needed(share, voters)
    :votes_cast => votes_needed(share, cast)
  }
}

pub fn has_quorum(question: Question, cast: Size, voters: Size) -> Bool {
  claim result == is_quorate(question, cast, voters)

  quorum = question.quorum else return true
  cast >= votes_needed(quorum.share, voters)
}

fn passes(threshold: Threshold, tally: [Size], option: Size, cast: Size, voters: Size) -> Bool {
  require option < tally.size
  claim result == is_passed(threshold, tally, option, cast, voters)

  match threshold {
    :share(share, base) => tally[option] >= votes_to_pass(share, base, cast, voters)
    :most_votes => {
      for rival, votes in tally {
        if rival != option and votes >= tally[option] { return false }
      }

      true
    }
  }
}

pub fn decide(question: Question, tally: [Size], cast: Size, voters: Size) -> Size? {
  claim is_result(question, tally, cast, voters, result)

  if not has_quorum(question, cast, voters) { return none }
  for option in 0..tally.size {
    if question.fallback != some(option)
        and passes(question.threshold, tally, option, cast, voters) {
      return option
    }
  }

  question.fallback
}

pub fn tally_of(voters: [Answers], at: Size, options: Size) -> Tally {
  claim is_tally(result, voters, at, options)

  List.filled_by(
    options,
    option => voters.count(voter => voter.get(at) is some(some(answer)) and answer == option),
  )
}

pub fn votes_cast(voters: [Answers], at: Size) -> Size {
  claim result == turnout(voters, at)

  voters.count(voter => voter.get(at) is some(some(_)))
}

pub fn count_votes(questions: [Question], voters: [Answers]) -> Count {
  claim is_count(result, questions, voters)

  // Nobody is told of a result for a question that was never put to the vote.
  claim every at, tally in result.tallies { tally is not none or result.results[at] is none }

  // Nor of one for a question on which too few voted.
  claim every at, question in questions {
    is_quorate(question, turnout(voters, at), voters.size) or result.results[at] is none
  }

  var tallies = List<Tally?>(), results = Answers()
  for at, question in questions {
    if question.condition.holds(results) {
      tally = tally_of(voters, at, question.options.size)
      results.push(decide(question, tally, votes_cast(voters, at), voters.size))
      tallies.push(tally)
    } else {
      results.push(none)
      tallies.push(none)
    }
  }

  Count { tallies, results }
}

pub proof fn only_asked_questions_have_results(
  count: Count,
  questions: [Question],
  voters: [Answers],
) {
  require is_count(count, questions, voters)
  claim ballot.are_results(count.results, questions)
}

// A lone voter gets their way on every question that's asked, whatever its threshold.
pub proof fn lone_voter_decides(count: Count, questions: [Question], voters: [Answers]) {
  require voters.size == 1,
    ballot.is_position(voters[0], questions),
    is_count(count, questions, voters)
  claim every at, question in questions {
    count.results[at]
      == if is_true(question.condition, count.results[..at]) { voters[0][at] } else { none }
  } by {
    if count.tallies[at] is some(tally) and voters[0][at] is some(held) {
      prove is_passed(question.threshold, tally, held, 1, 1)
    }
  }
}

// An option that gets its question's share is adopted, since no rival can get it too.
pub proof fn passing_is_enough(
  question: Question,
  at: Int,
  voters: [Answers],
  tally: [Size],
  adopted: Size?,
  option: Size,
) {
  require voters.size > 0, is_tally(tally, voters, at, question.options.size)
  require is_result(question, tally, turnout(voters, at), voters.size, adopted)
  require is_quorate(question, turnout(voters, at), voters.size), question.fallback != some(option)
  claim if is_passed(question.threshold, tally, option, turnout(voters, at), voters.size) {
    adopted == some(option)
  }

  if adopted is some(rival) and rival != option {
    rivals_share_the_turnout(voters, at, option, rival)
  }
}

proof fn rivals_share_the_turnout(voters: [Answers], at: Int, option: Int, rival: Int) {
  require option != rival
  claim votes_for(voters, at, option) + votes_for(voters, at, rival) <= turnout(voters, at)

  if voters.size > 0 {
    rivals_share_the_turnout(voters[..voters.size - 1], at, option, rival)
  }
}

// Two voters who agree get the same results as one.
pub proof fn lone_voter_is_like_two(ballot: Ballot, vote: Vote) {
  require is_vote_on(ballot, vote), vote.voters.size == 1
  claim any pair: Vote {
    is_vote_on(ballot, pair) and pair.voters.size == 2 and pair.count.results == vote.count.results
  }

  voter = vote.voters[0]
  pair = Vote {
    voters: [voter, voter],
    count: Count {
      tallies: vote.count.tallies.map(tally => doubled(tally)),
      results: vote.count.results,
    },
  }

  prove every at, question in ballot.questions {
    is_counted(
      question,
      at,
      pair.voters,
      pair.count.results[..at],
      pair.count.tallies[at],
      pair.count.results[at],
    )
  } by {
    if vote.count.tallies[at] is some(single) and pair.count.tallies[at] is some(double) {
      prove every option, votes in single { votes <= 1 and double[option] == 2 * votes }
      prove is_tally(double, pair.voters, at, question.options.size)
    }
  }
}

// A lone voter's tally, if there were two of them.
spec fn doubled(tally: Tally?) -> Tally? {
  single = try tally
  some(single.map(votes => if votes == 0 { Size(0) } else { Size(2) }))
}
