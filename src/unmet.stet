// Searches one group for small electorates that leave a requirement unmet.
//
// Each statement starts with one plan, which stands for every vote. If the voters that are invented
// for a plan don't leave the statement unmet, it's split into plans that each have one more aim.
import ./aims { Plan }
import ./ballot { Ballot, Question, Statement }
import ./budget { Budget, OutOfSteps }
import ./contradictions { MaxVoters, sizes_to_try }
import ./count { count_votes }
import ./electorates { Pool }
import ./example { Example, unmet_example }
import ./formula { Answers }

// Keeping a plan and its pool costs this many steps beyond their size, which keeps the memory
// small.
const steps_to_keep = 10_000

// If the search ran out of steps, `stopped_at` is the size of the electorates that it was trying.
pub data Unmet { examples: List<Example> = [], stopped_at: Size? = none }

// A plan that no electorate has carried out so far. Its pool is made when it's first tried.
type Target { plan: Plan, pool: Pool? = none }

// The search for one statement's example.
type Search { statement: Statement, targets: List<Target>, found: Example? = none }

// Finds the smallest example for each statement that the contradictions don't quote, and lists them
// in the order of the statements. All of the statements are tried with one size before the next, so
// a hard one doesn't hide the small examples of those below it.
pub fn find_unmet(
  group: Ballot,
  contradictions: [Example],
  max_voters: MaxVoters,
  steps: Size,
) -> Unmet {
  at_risk = group.statements.filter(statement => {
    is_at_risk(statement, group.questions)
      and not contradictions.any(shown => shown.statements.has(statement))
  })

  if at_risk.is_empty() { return Unmet {} }
  consistent = group.consistent_positions()
  if consistent.is_empty() { return Unmet {} }

  var searches = at_risk.map(statement => Search { statement, targets: [Target { plan: Plan {} }] })
  var budget = Budget.new(steps)
  for size in sizes_to_try(max_voters) {
    for at in 0..searches.size {
      if searches[at].found is not none { continue }
      searches[at].try_size(group, consistent, size, edit budget) catch OutOfSteps(_) {
        return Unmet { examples: searches.filter_map(search => search.found), stopped_at: size }
      }
    }
  }

  Unmet { examples: searches.filter_map(search => search.found) }
}

// Whether the statement requires a question that could be skipped or undecided.
fn is_at_risk(statement: Statement, questions: [Question]) -> Bool {
  statement.relation is :requires and statement.right.questions().any(at => {
    questions[at].fallback is none or questions[at].condition != formula.always_true
  })
}

// Either finds an example with so many voters, or keeps targets that they can't carry out.
fn Search.try_size(
  edit self,
  group: Ballot,
  consistent: [Answers],
  size: Size,
  edit budget: Budget,
) {
  var waiting = replace(edit @targets, [])
  while waiting.pop() is some(target) {
    Target { plan, pool: made } = take target
    pool = made else Pool.meeting(plan.demands(group.questions), consistent, edit budget)
    voters = pool.electorate(size, edit budget) else {
      @targets.push(Target { plan, pool })
      continue
    }

    budget.spend(steps_to_split(plan, @statement, group.questions, size))
    count = count_votes(group.questions, voters)
    if @statement.is_unmet_by(count.results) {
      @found = unmet_example(group, voters, @statement) else panic("the voters are consistent")
      return
    }

    waiting.append(split(plan, plan.next_aims(@statement, group.questions, count), edit budget))
  }
}

// A target for each aim. Each avoids the aims before its own, so that no vote is looked for twice.
fn split(plan: Plan, next: [aims.Aim], edit budget: Budget) -> List<Target> {
  var targets = List<Target>()
  for at, aim in next {
    budget.spend(steps_to_keep + 100 * (plan.reached.size + plan.avoided.size + at))
    narrower = Plan { reached: plan.reached + [aim], avoided: plan.avoided + next[..at] }
    targets.push(Target { plan: narrower })
  }

  targets
}

// The most work that it takes to count so many voters, and to find a plan's next aims.
fn steps_to_split(plan: Plan, statement: Statement, questions: [Question], voters: Size) -> Size {
  formulas = questions.map(question => question.condition) + [statement.left, statement.right]
  tests = formulas.sum(each => each.questions().size)
  options = questions.sum(question => question.options.size)
  options * (8 * voters + tests * (32 + plan.reached.size + plan.avoided.size))
}
