// Searches one group for small electorates that contradict themselves.
part proofs/contradictions

import ./ballot {
  Ballot, Statement, agrees, are_answers, fit_together, has_all_consistent, is_consistent_on,
}
import ./blame { contradicted, contradicts, needs_each }
import ./budget { Budget, OutOfSteps }
import ./charges
import ./clashes { is_minimal_clash, minimal_clashes }
import ./count { Vote, is_vote_on }
import ./electorates { Pool, is_never_adopted }
import ./example { Example, contradiction_example, shows_contradiction }
import ./formula { Answers }
import ./idle { without_idle_abstentions }
import ./search { Findings, MaxVoters, sizes_to_try }

// A clash that no electorate has adopted so far. Its pool is made when it's first tried.
type Target { clash: Answers, pool: Pool? = none }

spec fn is_shown(clash: [Size?], examples: [Example], group: Ballot) -> Bool {
  any shown in examples { shows(shown, clash, group) }
}

// Whether the example quotes nothing but statements that this clash rests on.
spec fn shows(shown: Example, clash: [Size?], group: Ballot) -> Bool {
  opaque

  any grounds: List<Statement> {
    contradicts(clash, grounds, group.questions)
      and needs_each(clash, grounds, group.questions)
      and (every statement in grounds { group.statements.has(statement) })
      and every statement in shown.statements { grounds.has(statement) }
  }
}

// Whether each separate contradiction that up to so many voters could adopt has an example.
pub spec fn miss_no_contradiction(examples: [Example], group: Ballot, max_voters: Int) -> Bool {
  every clash: Answers {
    if is_minimal_clash(clash, group) and not is_shown(clash, examples, group) {
      every size in 2..=max_voters { is_never_adopted(clash, group, size) }
    }
  }
}

// Whether every electorate of up to so many consistent voters gets results that fit together.
pub spec fn is_safe(group: Ballot, max_voters: Int) -> Bool {
  every vote: Vote {
    if is_vote_on(group, vote) and vote.voters.size <= max_voters {
      fit_together(vote.count.results, group)
    }
  }
}

// Tries the smallest electorates first. A clash gets no example of its own if it rests on all the
// statements of an earlier example, since it's then the same fault seen from further away.
pub fn find_contradictions(
  group: Ballot,
  consistent: [Answers],
  max_voters: MaxVoters,
  steps: Size,
) -> Findings {
  proved require consistent.size > 0 and has_all_consistent(consistent, group)
  proved require every position in consistent { is_consistent_on(group, position) }
  claim every found in result.examples { shows_contradiction(found, group) }
  claim if result.stopped_at is none { miss_no_contradiction(result.examples, group, max_voters) }

  all_clashes = minimal_clashes(group, consistent)
  var targets = all_clashes.map(clash => Target { clash })
  var examples = List<Example>(), budget = Budget.new(steps)
  sizes = sizes_to_try(max_voters)
  for round, size in sizes {
    invariant every target in targets {
      every tried in sizes[..round] { is_never_adopted(target.clash, group, tried) }
    }

    invariant every clash in all_clashes { is_accounted_for(clash, targets, examples, group) }

    targets = try_size(
      group,
      consistent,
      size,
      targets,
      edit examples,
      edit budget,
    ) catch OutOfSteps(_) {
      return Findings { examples, stopped_at: size }
    }
  }

  Findings { examples }
}

// Adds the examples that have so many voters, and returns the targets that they can't adopt.
fn try_size(
  group: Ballot,
  consistent: [Answers],
  size: Size,
  take targets: List<Target>,
  edit examples: List<Example>,
  edit budget: Budget,
) -> List<Target> {
  proved require has_all_consistent(consistent, group) and have_their_pools(targets, group)
  proved require every found in examples { shows_contradiction(found, group) }
  claim every found in examples { shows_contradiction(found, group) }
  claim if succeeds {
    have_their_pools(result, group)
      and (every found in old examples { examples.has(found) })
      and (every target in old targets { is_accounted_for(target.clash, result, examples, group) })
      and every left in result {
        is_target(left.clash, old targets) and is_never_adopted(left.clash, group, size)
      }
  }

  var remaining = List<Target>()
  for target in take targets {
    pool = target.pool else Pool.for_answers(target.clash, group, consistent, edit budget)
    if pool.electorate(group, size, edit budget) is some(voters) {
      if new_example(group, consistent, voters, target.clash, examples, edit budget)
          is some(found) {
        examples.push(found)
      }
    } else {
      proof electorates.exhausted_is_never_adopted(pool, target.clash, group, size)
      remaining.push(Target { clash: target.clash, pool })
    }
  }

  remaining
}

// Returns none if one of the earlier examples covers the clash.
fn new_example(
  group: Ballot,
  consistent: [Answers],
  voters: [Answers],
  clash: [Size?],
  earlier: [Example],
  edit budget: Budget,
) -> Example? {
  claim if succeeds and result is some(found) { shows_contradiction(found, group) }
  claim if succeeds and are_answers(clash, group.questions) {
    if result is some(found) { shows(found, clash, group) } else { is_shown(clash, earlier, group) }
  }

  budget.spend(charges.to_blame(completion_count(group, clash), group.statements.size))

  // Only the clash's own statements are suspected. The voters may happen to contradict others too,
  // and quoting those would hide this clash behind a different one.
  suspects = contradicted(group, group.statements, clash) else panic("a clash is contradictory")
  if earlier.any(shown => shown.statements.all(statement => suspects.has(statement))) {
    return none
  }

  tidied = without_idle_abstentions(group, consistent, voters, edit budget)
  some(contradiction_example(group, tidied, suspects) else panic("the electorate adopts its clash"))
}

fn completion_count(group: Ballot, answers: [Size?]) -> Size {
  var ways: Size = 1
  for at, answer in answers {
    if answer is none { ways *= group.questions[at].options.size }
  }

  ways
}
