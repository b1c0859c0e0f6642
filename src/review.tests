// Compares the whole review of a draft with a model that tries every electorate.
import ./draft { read_ballot }
import ./model { Model, numbers, random_model, realistic_model }

// The options that the reviews call impossible, as "q0 o1".
fn called_impossible(reviews: [Review]) -> Set<Text> {
  var called = Set<Text>()
  for reviewed in reviews {
    for found in reviewed.impossible {
      for at, question in reviewed.group.questions {
        for option, name in question.options {
          is_meant = match found.obstacle {
            :no_position => true
            :never_asked(asked) => asked == at
            :ruled_out(choice) | :not_when_asked(choice) =>
              choice.question == at and choice.option == option
          }

          if is_meant { called.add("{question.name} {name}") }
        }
      }
    }
  }

  called
}

// Three voters are tried before two.
fn turn_of(size: Int) -> Int {
  if size == 3 { 1 } else { size }
}

// Each contradiction in these results of so many voters needs an example, from no later in the
// search, that quotes nothing but statements which the contradiction rests on.
fn expect_each_shown(modeled: Model, reviews: [Review], results: [Int], size: Int) {
  quoted = reviews
    .flat_map(
      reviewed => reviewed.examples.filter(found => turn_of(found.voters.size) <= turn_of(size))
    )
    .map(found => found.statements.map(statement => modeled.rule_on(statement.source.line)))
  for contradiction in modeled.contradictions_in(results) {
    expect modeled.explanations(contradiction)
      .any(needed => quoted.any(rules => rules.all(rule => needed.has(rule))))
  }
}

// Expects the review to find all that these electorates show, which include every one of size 1.
// Returns the sizes of the examples, in the order of the search.
fn expect_nothing_missed(
  modeled: Model,
  most_voters: MaxVoters,
  results_by_size: Map<Int, Set<List<Int>>>,
) -> List<Int> {
  reviews = review_ballot(read_ballot(modeled.draft()), most_voters)
  expect not reviews.any(reviewed => reviewed.is_unchecked())

  later_votes = reviews.flat_map(reviewed => reviewed.later_votes.map(later => {
    "{reviewed.group.questions[later.question].name} {reviewed.group.questions[later.awaited].name}"
  }))

  expect Set.of(later_votes) == modeled.later_votes()

  has_no_position =
    reviews.any(reviewed => reviewed.impossible.any(found => found.obstacle is :no_position))
  expect has_no_position == modeled.consistent_positions().is_empty()
  if has_no_position { return [] }

  var never_adopted = Set<Text>(), seen = Set<List<Int>>()
  for at, item in modeled.items {
    for option in 0..item.options { never_adopted.add("q{at} o{option}") }
  }

  for size in results_by_size.keys().sorted_by(size => turn_of(size)) {
    for results in results_by_size[size] {
      if not seen.add(results) { continue }
      if modeled.fits_together(results) {
        for at, option in results { _ = never_adopted.swap_remove("q{at} o{option}") }
      } else {
        expect_each_shown(modeled, reviews, results, size)
      }
    }
  }

  expect called_impossible(reviews) == never_adopted

  reviews
    .flat_map(reviewed => reviewed.examples.map(found => Int(found.voters.size)))
    .sorted_by(size => turn_of(size))
}

// The same with every electorate, which also shows that no example is made up.
fn compare_with_model(modeled: Model, most_voters: MaxVoters = 5) -> List<Int> {
  results_by_size = modeled.results_by_size(most_voters)
  sizes = expect_nothing_missed(modeled, most_voters, results_by_size)
  expect sizes.all(size => results_by_size[size].any(results => not modeled.fits_together(results)))
  sizes
}

test "later votes, impossible options and contradictions match the model" (seed: Int) {
  _ = compare_with_model(random_model(seed))
  _ = compare_with_model(realistic_model(seed, [2, 2, 2, 2], 3))
}

test "the drawn ballots include safe ones, and ones that need each size of electorate" {
  set_time_limit(120s)
  var first_sizes = Set<Int?>()
  for seed in 0..500 {
    first_sizes.add(compare_with_model(random_model(seed)).first())
  }

  expect first_sizes == Set.of([none, some(2), some(3), some(4), some(5)])
}

test "ballots with several separate contradictions get an example of each" {
  set_time_limit(120s)
  drawn = numbers(200).map(seed => compare_with_model(realistic_model(seed, [2, 2, 2, 2], 3)))
  expect drawn.count(sizes => sizes.size == 2) >= 20 and drawn.count(sizes => sizes.size > 2) >= 5
}

test "three questions match the model on every electorate of up to 25 voters" {
  set_time_limit(120s)
  drawn = numbers(40)
    .map(seed => compare_with_model(realistic_model(seed, [2, 2, 2], 2).with_close_bars(seed), 25))
  expect drawn.any(sizes => sizes.is_empty()) and drawn.any(sizes => sizes.any(size => size > 15))
}

test "two questions match the model on every electorate of up to 100 voters" {
  set_time_limit(120s)
  drawn = numbers(30)
    .map(seed => compare_with_model(realistic_model(seed, [2, 2], 1).with_close_bars(seed), 100))
  expect drawn.any(sizes => sizes.is_empty()) and drawn.any(sizes => sizes.any(size => size > 25))
}

test "a contradiction that takes nearly a whole assembly is found" {
  // The first majority that's short of 50.51% is 50 of 99.
  whole =
    read_ballot("question a:\nquestion b:\nthreshold: at least 50.51%\nstatement: a requires b")
  expect review_ballot(whole, 98)[0].examples.is_empty()
  expect review_ballot(whole, 100)[0].examples.map(found => found.count.tallies[0])
    == [some([50, 49])]
}

test "on a long ballot, no drawn electorate of up to 100 voters finds what the review missed" (
  seed: Int,
) {
  modeled = realistic_model(seed, [2, 3, 2, 2, 4, 2, 2, 2], 5)
  for variant in [modeled, modeled.with_close_bars(seed)] {
    _ = expect_nothing_missed(variant, 100, variant.drawn_results_by_size(100, seed))
  }
}

test "a short ballot with high thresholds and many options is examined in full" (seed: Int) {
  modeled = realistic_model(seed, [2, 6, 2, 4], 3).with_high_bars(seed)
  _ = expect_nothing_missed(modeled, 1000, modeled.drawn_results_by_size(100, seed))
}
