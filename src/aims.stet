// Works out what would have to change for a vote to leave a statement unmet.
//
// There can be millions of ways to get such results, so they aren't listed. Given one vote that
// doesn't get them, this names a few aims, and every vote that does get them reaches one of those.
import ./ballot { Question, Statement }
import ./count { Count }
import ./electorates { Demand, demands_for }
import ./formula { Choice, Formula }

// Something for a vote to do with one option.
pub type Aim =
  | wins(Choice)
  | misses(Choice)  // It falls short of its question's share.
  | tops(Choice)    // No rival has more votes, so it either wins or ties.

// Stands for the votes that reach all of some aims, and none of some others.
pub data Plan { reached: List<Aim> = [], avoided: List<Aim> = [] }

// What the tallies of such a vote have to show.
pub fn Plan.demands(self, questions: [Question]) -> List<Demand> {
  @reached.flat_map(aim => aim.demands(questions))
}

fn Aim.demands(self, questions: [Question]) -> List<Demand> {
  match self {
    :wins(choice) => demands_for(questions[choice.question], choice)
    :misses(choice) => {
      :share(share) = questions[choice.question].threshold else panic("only a share is missed")
      [:falls_short(choice, share)]
    }
    :tops(choice) => questions[choice.question].rivals_of(choice.option)
      .map(rival => Demand.keeps_up(choice, rival))
  }
}

// A quick test that only ever says no when none of the plan's votes reaches the aim.
fn Plan.allows(self, aim: Aim) -> Bool {
  not @avoided.has(aim)
    and not @reached.any(other => rules_out(aim, other) or rules_out(other, aim))
}

fn rules_out(aim: Aim, other: Aim) -> Bool {
  :wins(winner) = aim else return false
  match other {
    :wins(rival) | :tops(rival) => rival.question == winner.question and rival != winner
    :misses(choice) => choice == winner
  }
}

// Each of the plan's votes that leaves the statement unmet reaches one of these aims. The count is
// that of a vote which doesn't leave it unmet, and which reaches none of them.
pub fn Plan.next_aims(
  self,
  statement: Statement,
  questions: [Question],
  count: Count,
) -> List<Aim> {
  // For each question, the aims that could have it asked if it was skipped, or the reverse.
  var switches = List<List<Aim>>()
  for question in questions {
    switches.push(@to_change(question.condition, questions, count, switches))
  }

  var lacking = List<List<Aim>>()
  if not statement.left.holds(count.results) {
    lacking.push(@to_change(statement.left, questions, count, switches))
  }

  if statement.right.holds(count.results) {
    lacking.push(@to_change(statement.right, questions, count, switches))
  }

  required = statement.right.questions()
  if required.all(at => count.results[at] is not none) {
    lacking.push(merged(required.map(at => @to_empty(at, questions, count, switches))))
  }

  shortest(lacking)
}

// The aims that could make a true formula false, or a false one true. It sees the results of only
// as many questions as have switches.
fn Plan.to_change(
  self,
  formula: Formula,
  questions: [Question],
  count: Count,
  switches: [List<Aim>],
) -> List<Aim> {
  seen = count.results[..switches.size]
  is_met = formula.holds(seen)
  match formula {
    :chosen(choice) | :other_than(choice) => {
      at = choice.question
      if at >= seen.size { return [] }
      if count.tallies[at] is none { return switches[at] }
      if is_met { return switches[at] + @to_unseat(at, questions, count) }

      options = if formula is :chosen(_) {
        [choice.option]
      } else {
        questions[at].rivals_of(choice.option)
      }

      options.map(option => Aim.wins(Choice { question: at, option })).filter(aim => @allows(aim))
    }
    :all_of(parts) | :any_of(parts) => {
      // Either one of these parts has to change, or they all do, and then any one can go first.
      alike = parts
        .filter(part => part.holds(seen) == is_met)
        .map(part => @to_change(part, questions, count, switches))
      if is_met == (formula is :all_of(_)) { merged(alike) } else { shortest(alike) }
    }
  }
}

// The aims that could leave a question with no result, though it has one.
fn Plan.to_empty(
  self,
  at: Size,
  questions: [Question],
  count: Count,
  switches: [List<Aim>],
) -> List<Aim> {
  if questions[at].fallback is not none { return switches[at] }
  switches[at] + @to_unseat(at, questions, count)
}

// The aims that could stop a question's result from being adopted, while it's still asked.
fn Plan.to_unseat(self, at: Size, questions: [Question], count: Count) -> List<Aim> {
  question = questions[at]
  winner = count.results[at] else panic("the question has a result")
  rivals = question.rivals_of(winner).map(option => Choice { question: at, option })
  aims: List<Aim> = match question.threshold {
    :most_votes => rivals.map(rival => Aim.tops(rival))
    :share(_) if question.fallback == some(winner) => rivals.map(rival => Aim.wins(rival))
    :share(_) => [:misses(Choice { question: at, option: winner })]
  }

  aims.filter(aim => @allows(aim))
}

fn merged(lists: [List<Aim>]) -> List<Aim> { Set.of(lists.flat_map(aims => aims)).keys() }

fn shortest(lists: [List<Aim>]) -> List<Aim> {
  lists.min_by(aims => aims.size) else panic("something has to change")
}
