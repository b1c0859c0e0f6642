// Searches one group for small electorates that contradict themselves.
import ./ballot { Ballot }
import ./blame { contradicted }
import ./budget { Budget, OutOfSteps }
import ./clashes { minimal_clashes }
import ./electorates { Pool }
import ./example { Example, example_of, is_sound }
import ./formula { Answers }

pub type MaxVoters = Int where 3 <= it <= 1000

// If the search ran out of steps, `stopped_at` is the size of the electorates that it was trying.
pub data Contradictions { examples: List<Example> = [], stopped_at: Size? = none }

// A clash that no electorate has adopted so far. Its pool is made when it's first tried.
type Target { clash: Answers, pool: Pool? = none }

// Tries the smallest electorates first. A clash gets no example of its own if it rests on all the
// statements of an earlier example, since it's then the same fault seen from further away.
pub fn find_contradictions(group: Ballot, max_voters: MaxVoters, steps: Size) -> Contradictions {
  claim every found in result.examples { is_sound(found, group) }

  consistent = group.consistent_positions()
  if consistent.is_empty() { return Contradictions {} }

  var targets = minimal_clashes(group, consistent).map(clash => Target { clash })
  var examples = List<Example>(), budget = Budget.new(steps)
  for size in sizes_to_try(max_voters) {
    for target in replace(edit targets, []) {
      {
        pool = target.pool else Pool.new(group, consistent, target.clash, edit budget)
        if pool.electorate(size, edit budget) is some(voters) {
          if new_example(group, voters, target.clash, examples, edit budget) is some(found) {
            examples.push(found)
          }
        } else {
          targets.push(Target { clash: target.clash, pool })
        }
      } catch OutOfSteps(_) {
        return Contradictions { examples, stopped_at: size }
      }
    }
  }

  Contradictions { examples }
}

// One voter can't contradict themselves. Two can only disagree by a tie, which makes a less telling
// example, so three come first.
fn sizes_to_try(max_voters: MaxVoters) -> List<Size> {
  var sizes: List<Size> = [3, 2]
  for size in 4..=max_voters { sizes.push(size) }
  sizes
}

// Returns none if one of the earlier examples covers the clash.
fn new_example(
  group: Ballot,
  voters: [Answers],
  clash: [Size?],
  earlier: [Example],
  edit budget: Budget,
) -> Example? {
  claim if succeeds and result is some(found) { is_sound(found, group) }

  budget.spend(completion_count(group, clash) * (64 + 4 * group.statements.size))

  // Only the clash's own statements are suspected. The voters may happen to contradict others too,
  // and quoting those would hide this clash behind a different one.
  suspects = contradicted(group, group.statements, clash) else panic("a clash is contradictory")
  if earlier.any(shown => shown.statements.all(statement => suspects.has(statement))) {
    return none
  }

  some(example_of(group, voters, suspects) else panic("the electorate adopts its clash"))
}

fn completion_count(group: Ballot, answers: [Size?]) -> Size {
  var ways: Size = 1
  for at, answer in answers {
    if answer is none { ways *= group.questions[at].options.size }
  }

  ways
}
