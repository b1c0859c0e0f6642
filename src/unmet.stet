// Searches one group for small electorates that leave a requirement unmet.
//
// Each statement starts with one plan, which stands for every vote. If the voters that are invented
// for a plan don't leave the statement unmet, it's split into plans that each have one more aim.
part proofs/unmet

import ./aims { Aim, Plan, reaches, reaches_any }
import ./ballot { Ballot, Question, Statement, fulfill, has_all_consistent, leave_unmet }
import ./budget { Budget, OutOfSteps }
import ./charges
import ./contradictions { is_safe }
import ./count { Vote, count_votes, is_vote_on }
import ./demands { are_met }
import ./electorates { Pool }
import ./example { Example, shows_unmet, unmet_example }
import ./formula { Answers, is_true }
import ./idle { without_idle_abstentions }
import ./search { Findings, MaxVoters, sizes_to_try }

// A plan that no electorate has carried out so far. Its pool is made when it's first tried.
type Target { plan: Plan, pool: Pool? = none }

// The search for one statement's example.
type Search { statement: Statement, targets: List<Target>, found: Example? = none }

// Whether no electorate of this size leaves the statement unmet.
pub spec fn is_never_unmet(statement: Statement, group: Ballot, size: Int) -> Bool {
  every vote: Vote {
    not (is_vote_on(group, vote)
      and vote.voters.size == size
      and leave_unmet(vote.count.results, statement))
  }
}

spec fn is_quoted(statement: Statement, examples: [Example]) -> Bool {
  any shown in examples { shown.statements.has(statement) }
}

// Whether each statement that up to so many voters could leave unmet is quoted by an example of
// that, or by a contradiction.
pub spec fn miss_no_unmet(
  examples: [Example],
  contradictions: [Example],
  group: Ballot,
  max_voters: Int,
) -> Bool {
  every statement in group.statements {
    is_quoted(statement, examples)
      or is_quoted(statement, contradictions)
      or every size in 1..=max_voters { is_never_unmet(statement, group, size) }
  }
}

// Whether every electorate of up to so many consistent voters adopts all that its results require.
pub spec fn meets_requirements(group: Ballot, max_voters: Int) -> Bool {
  every vote: Vote {
    if is_vote_on(group, vote) and vote.voters.size <= max_voters {
      every statement in group.statements { fulfill(vote.count.results, statement) }
    }
  }
}

// Finds the smallest example for each statement that the contradictions don't quote, and lists them
// in the order of the statements. All of the statements are tried with one size before the next, so
// a hard one doesn't hide the small examples of those below it.
pub fn find_unmet(
  group: Ballot,
  consistent: [Answers],
  contradictions: [Example],
  max_voters: MaxVoters,
  steps: Size,
) -> Findings {
  proved require consistent.size > 0 and has_all_consistent(consistent, group)
  claim every found in result.examples { shows_unmet(found, group) }
  claim every found in result.examples { not is_quoted(found.statements[0], contradictions) }
  claim if result.stopped_at is none {
    miss_no_unmet(result.examples, contradictions, group, max_voters)
  }

  at_risk = group.statements.filter(statement => {
    is_at_risk(statement, group.questions)
      and not contradictions.any(shown => shown.statements.has(statement))
  })

  if at_risk.is_empty() { return Findings {} }

  var searches = at_risk.map(statement => Search { statement, targets: [Target { plan: Plan {} }] })
  var budget = Budget.new(steps)
  sizes = sizes_to_try(max_voters)
  for round, size in sizes {
    invariant are_searches_for(searches, at_risk, group)
    invariant every search in searches { search.has_tried(sizes[..round], group) }

    for at in 0..searches.size {
      // Each statement keeps its search, and those before this one are done with this size.
      invariant are_searches_for(searches, at_risk, group)
      invariant every done in 0..at { searches[done].is_done_with(size, group) }

      if searches[at].found is not none { continue }
      searches[at].try_size(group, consistent, size, edit budget) catch OutOfSteps(_) {
        return Findings { examples: searches.filter_map(search => search.found), stopped_at: size }
      }
    }
  }

  examples = searches.filter_map(search => search.found)
  prove every at, statement in at_risk {
    is_quoted(statement, examples)
      or every size in 1..=max_voters { is_never_unmet(statement, group, size) }
  } by {
    if searches[at].found is none {
      prove every size in 2..=max_voters { is_never_unmet(statement, group, size) }
      one_voter_adds_nothing(statement, group)
    }
  }

  Findings { examples }
}

// Whether the statement requires a question that could be skipped, undecided or short of its
// quorum.
fn is_at_risk(statement: Statement, questions: [Question]) -> Bool {
  claim every vote: Vote {
    if count.is_count(vote.count, questions, vote.voters)
        and leave_unmet(vote.count.results, statement) {
      result
    }
  }

  statement.relation is :requires and statement.right.questions().any(at => {
    questions[at].fallback is none
      or questions[at].quorum is not none
      or questions[at].condition != formula.always_true
  })
}

// Either finds an example with so many voters, or keeps targets that they can't carry out.
fn Search.try_size(
  edit self,
  group: Ballot,
  consistent: [Answers],
  size: Size,
  edit budget: Budget,
) {
  proved require has_all_consistent(consistent, group) and @found is none
  proved require group.statements.has(@statement) and @is_on_track(group)
  claim @statement == old @statement and if fails { @found is none }
  claim if succeeds { @is_on_track(group) and @is_done_with(size, group) }

  var waiting = replace(edit @targets, [])
  while waiting.pop() is some(target) {
    invariant have_their_pools(waiting, group) and have_their_pools(@targets, group)
    invariant every kept in @targets { has_no_vote(kept.plan, size, group) }
    invariant every vote: Vote {
      if is_vote_on(group, vote) and leave_unmet(vote.count.results, @statement) {
        is_looked_for(vote, waiting, group.questions)
          or is_looked_for(vote, @targets, group.questions)
      }
    }

    Target { plan, pool: made } = take target
    pool = made else Pool.for_demands(plan.demands(group), group, consistent, edit budget)
    voters = pool.electorate(group, size, edit budget) else {
      proof exhausted_has_no_vote(pool, plan, size, group)
      @targets.push(Target { plan, pool })
      continue
    }

    budget.spend(steps_to_split(plan, @statement, group.questions, size))
    count = count_votes(group.questions, voters)
    if @statement.is_unmet_by(count.results) {
      tidied = without_idle_abstentions(group, consistent, voters, edit budget)
      @found = unmet_example(group, tidied, @statement) else panic("the voters are consistent")
      return
    }

    waiting.append(split(plan, plan.next_aims(@statement, group.questions, count), edit budget))
  }
}

// A target for each aim. Each avoids the aims before its own, so that no vote is looked for twice.
fn split(plan: Plan, next: [Aim], edit budget: Budget) -> List<Target> {
  claim if succeeds {
    every target in result { target.pool is none }
  }

  claim if succeeds {
    every questions: List<Question> {
      every vote: Vote {
        if plan.has(vote, questions) and reaches_any(vote, next, questions) {
          is_looked_for(vote, result, questions)
        }
      }
    }
  }

  var targets = List<Target>()
  for at, aim in next {
    budget.spend(charges.to_keep_plan(plan.reached.size + plan.avoided.size + at))
    narrower = Plan { reached: plan.reached + [aim], avoided: plan.avoided + next[..at] }
    targets.push(Target { plan: narrower })
  }

  targets
}

// The most work that it takes to count so many voters, and to find a plan's next aims.
fn steps_to_split(plan: Plan, statement: Statement, questions: [Question], voters: Size) -> Size {
  formulas = questions.map(question => question.condition) + [statement.left, statement.right]
  tests = formulas.sum(each => each.questions().size)
  options = questions.sum(question => question.options.size)
  charges.to_find_aims(options, voters, tests, aims: plan.reached.size + plan.avoided.size)
}
