// Compares the whole review of a draft with a model that tries every electorate.
import ./draft { read_ballot }
import ./model { Model, numbers, random_model, realistic_model }

const most_voters = 5

// The options that the reviews call impossible, as "q0 o1".
fn called_impossible(reviews: [Review]) -> Set<Text> {
  var called = Set<Text>()
  for reviewed in reviews {
    for found in reviewed.impossible {
      for at, question in reviewed.group.questions {
        for option, name in question.options {
          is_meant = match found.obstacle {
            :no_position => true
            :never_asked(asked) => asked == at
            :ruled_out(choice) | :not_when_asked(choice) =>
              choice.question == at and choice.option == option
          }

          if is_meant { called.add("{question.name} {name}") }
        }
      }
    }
  }

  called
}

// Three voters are tried before two.
fn turn_of(size: Int) -> Int {
  if size == 3 { 1 } else { size }
}

// Each contradiction in these results of so many voters needs an example, from no later in the
// search, that quotes nothing but statements which the contradiction rests on.
fn expect_each_shown(modeled: Model, reviews: [Review], results: [Int], size: Int) {
  quoted = reviews
    .flat_map(
      reviewed => reviewed.examples.filter(found => turn_of(found.voters.size) <= turn_of(size))
    )
    .map(found => found.statements.map(statement => modeled.rule_on(statement.source.line)))
  for contradiction in modeled.contradictions_in(results) {
    expect modeled.explanations(contradiction)
      .any(needed => quoted.any(rules => rules.all(rule => needed.has(rule))))
  }
}

// Returns the sizes of the examples, in the order of the search.
fn compare_with_model(modeled: Model) -> List<Int> {
  reviews = review_ballot(read_ballot(modeled.draft()), most_voters)
  expect not reviews.any(reviewed => reviewed.is_unchecked())

  later_votes = reviews.flat_map(reviewed => reviewed.later_votes.map(later => {
    "{reviewed.group.questions[later.question].name} {reviewed.group.questions[later.awaited].name}"
  }))

  expect Set.of(later_votes) == modeled.later_votes()

  has_no_position =
    reviews.any(reviewed => reviewed.impossible.any(found => found.obstacle is :no_position))
  expect has_no_position == modeled.consistent_positions().is_empty()
  if has_no_position { return [] }

  var never_adopted = Set<Text>(), contradictory_sizes = List<Int>()
  for at, item in modeled.items {
    for option in 0..item.options { never_adopted.add("q{at} o{option}") }
  }

  for size in [1, 3, 2, 4, most_voters] {
    for results in modeled.all_results(size) {
      if modeled.fits_together(results) {
        for at, option in results { _ = never_adopted.swap_remove("q{at} o{option}") }
      } else {
        contradictory_sizes.push_unique(size)
        expect_each_shown(modeled, reviews, results, size)
      }
    }
  }

  expect called_impossible(reviews) == never_adopted

  sizes = reviews.flat_map(reviewed => reviewed.examples.map(found => Int(found.voters.size)))
  expect contradictory_sizes.is_empty() == sizes.is_empty()
  expect sizes.all(size => contradictory_sizes.has(size))
  if contradictory_sizes.first() is some(first) { expect sizes.has(first) }
  sizes.sorted_by(size => turn_of(size))
}

test "later votes, impossible options and contradictions match the model" (seed: Int) {
  _ = compare_with_model(random_model(seed))
  _ = compare_with_model(realistic_model(seed, [2, 2, 2, 2], 3))
}

test "the drawn ballots include safe ones, and ones that need each size of electorate" {
  set_time_limit(120s)
  var first_sizes = Set<Int?>()
  for seed in 0..500 {
    first_sizes.add(compare_with_model(random_model(seed)).first())
  }

  expect first_sizes == Set.of([none, some(2), some(3), some(4), some(5)])
}

test "ballots with several separate contradictions get an example of each" {
  set_time_limit(120s)
  drawn = numbers(200).map(seed => compare_with_model(realistic_model(seed, [2, 2, 2, 2], 3)))
  expect drawn.count(sizes => sizes.size == 2) >= 20 and drawn.count(sizes => sizes.size > 2) >= 5
}
