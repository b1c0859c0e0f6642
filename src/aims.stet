// Works out what would have to change for a vote to leave a statement unmet.
//
// There can be millions of ways to get such results, so they aren't listed. Given one vote that
// doesn't get them, this names a few aims, and every vote that does get them reaches one of those.
part proofs/aims

import ./ballot { Ballot, Question, Statement, leave_unmet }
import ./count {
  Count, Vote, is_count, is_enough, is_passed, is_quorate, size_of, turnout, votes_for,
}
import ./demands { Demand, are_met, demands_for, is_met, poll_shortcut }
import ./formula { Choice, Formula, is_true, names }

// Something for a vote to do with one option, or one question. All but the last need the quorum.
pub type Aim =
  | wins(Choice)
  | misses(Choice)  // It falls short of its question's share.
  | tops(Choice)    // No rival has more votes, so it either wins or ties.
  | lacks_quorum(question: Size)

pub spec fn reaches(vote: Vote, aim: Aim, questions: [Question]) -> Bool {
  match aim {
    :wins(choice) => is_true(:chosen(choice), vote.count.results)
    :misses(choice) => not is_true(:chosen(choice), vote.count.results)
      and choice.question < questions.size
      and has_its_quorum(vote, questions[choice.question], choice.question)
      and questions[choice.question].threshold is :share(share, base)
      and not is_enough(
        votes_for(vote.voters, choice.question, choice.option),
        share,
        size_of(base, turnout(vote.voters, choice.question), vote.voters.size),
      )
    :tops(choice) => not is_true(:other_than(choice), vote.count.results)
      and choice.question < questions.size
      and has_its_quorum(vote, questions[choice.question], choice.question)
      and every rival in 0..questions[choice.question].options.size {
        votes_for(vote.voters, choice.question, rival)
          <= votes_for(vote.voters, choice.question, choice.option)
      }
    :lacks_quorum(at) => at < questions.size and not has_its_quorum(vote, questions[at], at)
  }
}

spec fn has_its_quorum(vote: Vote, question: Question, at: Int) -> Bool {
  is_quorate(question, turnout(vote.voters, at), vote.voters.size)
}

pub spec fn reaches_any(vote: Vote, aims: [Aim], questions: [Question]) -> Bool {
  any aim in aims { reaches(vote, aim, questions) }
}

// Stands for the votes that reach all of some aims, and none of some others.
pub data Plan { reached: List<Aim> = [], avoided: List<Aim> = [] }

pub spec fn Plan.has(self, vote: Vote, questions: [Question]) -> Bool {
  vote.voters.size > 0
    and is_count(vote.count, questions, vote.voters)
    and (every aim in @reached { reaches(vote, aim, questions) })
    and not reaches_any(vote, @avoided, questions)
}

// What the tallies of such a vote have to show.
pub fn Plan.demands(self, group: Ballot) -> List<Demand> {
  claim every vote: Vote {
    if @has(vote, group.questions) { are_met(result, vote.voters, group.questions) }
  }

  @reached.flat_map(aim => aim.demands(group))
}

fn Aim.demands(self, group: Ballot) -> List<Demand> {
  claim every vote: Vote {
    if is_count(vote.count, group.questions, vote.voters) and reaches(vote, self, group.questions) {
      are_met(result, vote.voters, group.questions)
    }
  }

  match self {
    :wins(choice) => demands_for(group, choice)
    :misses(choice) => {
      :share(share, base) =
        group.questions[choice.question].threshold else panic("only a share is missed")
      [:falls_short(choice, share, base)]
    }
    :tops(choice) => group.questions[choice.question].rivals_of(choice.option)
        .map(rival => Demand.keeps_up(choice, rival))
      + poll_shortcut(group, choice, margin: 0)
    :lacks_quorum(at) => [:lacks_quorum(at)]
  }
}

// A quick test that only ever says no when none of the plan's votes reaches the aim.
fn Plan.allows(self, aim: Aim) -> Bool {
  claim every questions: List<Question> {
    every vote: Vote {
      if @has(vote, questions) and reaches(vote, aim, questions) { result }
    }
  }

  not @avoided.has(aim)
    and not @reached.any(other => rules_out(aim, other) or rules_out(other, aim))
}

fn rules_out(aim: Aim, other: Aim) -> Bool {
  match (aim, other) {
    (:wins(winner), :wins(rival) | :tops(rival)) =>
      rival.question == winner.question and rival != winner
    (:wins(winner), :misses(choice)) => choice == winner
    (:lacks_quorum(at), :wins(choice) | :misses(choice) | :tops(choice)) => choice.question == at
    else => false
  }
}

// Each of the plan's votes that leaves the statement unmet reaches one of these aims. The count is
// that of a vote which doesn't leave it unmet, and which reaches none of them.
pub fn Plan.next_aims(
  self,
  statement: Statement,
  questions: [Question],
  count: Count,
) -> List<Aim> {
  proved require is_in_step(count, questions)
  claim every vote: Vote {
    if @has(vote, questions) and leave_unmet(vote.count.results, statement) {
      reaches_any(vote, result, questions)
    }
  }

  // For each question, the aims that could have it asked if it was skipped, or the reverse.
  var switches = List<List<Aim>>()
  for at, question in questions {
    invariant switches.size == at and are_switches(switches, self, questions, count)

    switches.push(@to_change(question.condition, questions, count, switches))
  }

  var lacking = List<List<Aim>>()
  if not statement.left.holds(count.results) {
    lacking.push(@to_change(statement.left, questions, count, switches))
  }

  if statement.right.holds(count.results) {
    lacking.push(@to_change(statement.right, questions, count, switches))
  }

  required = statement.right.questions()
  if required.all(at => count.results[at] is not none) {
    lacking.push(merged(required.map(at => @to_empty(at, questions, count, switches))))
  }

  shortest(lacking)
}

// The aims that could make a true formula false, or a false one true. It sees the results of only
// as many questions as have switches.
fn Plan.to_change(
  self,
  formula: Formula,
  questions: [Question],
  count: Count,
  switches: [List<Aim>],
) -> List<Aim> {
  proved require is_in_step(count, questions) and are_switches(switches, self, questions, count)
  claim cover_changes(result, formula, switches.size, self, questions, count)

  match formula {
    :chosen(choice) | :other_than(choice) =>
      @to_change_test(formula, choice, questions, count, switches)
    :all_of(parts) | :any_of(parts) => {
      seen = count.results[..switches.size]
      holds_now = formula.holds(seen)
      alike = parts.filter(part => part.holds(seen) == holds_now)
      changes = alike.map(part => @to_change(part, questions, count, switches))
      prove every at, part in alike {
        cover_changes(changes[at], part, switches.size, self, questions, count)
      }

      // Either it's enough for one of these parts to change, or they all have to.
      if holds_now == (formula is :all_of(_)) {
        aims = merged(changes)
        prove every part in alike {
          cover_changes(aims, part, switches.size, self, questions, count)
        }

        return aims
      }

      shortest(changes)
    }
  }
}

// The same for a formula that's a single test of this choice.
fn Plan.to_change_test(
  self,
  formula: Formula,
  choice: Choice,
  questions: [Question],
  count: Count,
  switches: [List<Aim>],
) -> List<Aim> {
  proved require is_in_step(count, questions) and are_switches(switches, self, questions, count)
  proved require formula == :chosen(choice) or formula == :other_than(choice)
  claim cover_changes(result, formula, switches.size, self, questions, count)

  at = choice.question
  if at >= switches.size { return [] }
  if count.tallies[at] is none { return switches[at] }
  if formula.holds(count.results) { return switches[at] + @to_unseat(at, questions, count) }

  options = if formula is :chosen(_) {
    [choice.option]
  } else {
    questions[at].rivals_of(choice.option)
  }

  aims = options.map(option => Aim.wins(Choice { question: at, option }))
  prove every vote: Vote {
    if @has(vote, questions) and is_true(formula, vote.count.results) {
      reaches_any(vote, aims, questions)
    }
  }

  aims.filter(aim => @allows(aim))
}

// The aims that could leave a question with no result, though it has one.
fn Plan.to_empty(
  self,
  at: Size,
  questions: [Question],
  count: Count,
  switches: [List<Aim>],
) -> List<Aim> {
  proved require is_in_step(count, questions) and are_switches(switches, self, questions, count)
  proved require at < switches.size and count.results[at] is not none
  claim every vote: Vote {
    if @has(vote, questions) and vote.count.results[at] is none {
      reaches_any(vote, result, questions)
    }
  }

  if questions[at].fallback is not none { return switches[at] + @to_lack_quorum(at, questions) }
  switches[at] + @to_unseat(at, questions, count)
}

// The aims that could stop a question's result from being adopted, while it's still asked.
fn Plan.to_unseat(self, at: Size, questions: [Question], count: Count) -> List<Aim> {
  proved require at < questions.size and is_in_step(count, questions)
  claim every vote: Vote {
    if @has(vote, questions)
        and vote.count.tallies[at] is not none
        and vote.count.results[at] != count.results[at] {
      reaches_any(vote, result, questions)
    }
  }

  question = questions[at]
  winner = count.results[at] else panic("the question has a result")
  rivals = question.rivals_of(winner).map(option => Choice { question: at, option })
  aims: List<Aim> = match question.threshold {
    :most_votes => rivals.map(rival => Aim.tops(rival))
    :share(_, _) if question.fallback == some(winner) => rivals.map(rival => Aim.wins(rival))
    :share(_, _) => [:misses(Choice { question: at, option: winner })]
  }

  prove every vote: Vote {
    if @has(vote, questions)
        and vote.count.tallies[at] is not none
        and has_its_quorum(vote, question, at)
        and vote.count.results[at] != some(winner) {
      reaches_any(vote, aims, questions)
    }
  } by {
    how_an_option_loses(vote, questions, at, winner)
  }

  aims.filter(aim => @allows(aim)) + @to_lack_quorum(at, questions)
}

// The aim of missing a question's quorum, if it has one.
fn Plan.to_lack_quorum(self, at: Size, questions: [Question]) -> List<Aim> {
  proved require at < questions.size
  claim every vote: Vote {
    if @has(vote, questions) and not has_its_quorum(vote, questions[at], at) {
      reaches_any(vote, result, questions)
    }
  }

  aim: Aim = :lacks_quorum(at)
  if questions[at].quorum is not none and @allows(aim) { [aim] } else { [] }
}

fn merged(lists: [List<Aim>]) -> List<Aim> {
  claim every aims in lists {
    every aim in aims { result.has(aim) }
  }

  Set.of(lists.flat_map(aims => aims)).keys()
}

fn shortest(lists: [List<Aim>]) -> List<Aim> {
  claim lists.has(result)

  lists.min_by(aims => aims.size) else panic("something has to change")
}
