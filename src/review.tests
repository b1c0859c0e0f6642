// Compares the whole review of a draft with a model that tries every electorate.
import ./draft { read_ballot }
import ./model { Model, few_abstain, many_abstain, numbers, random_model, realistic_model }
import ./samples { motion_and_sites }

// The options that the reviews call impossible, as "q0 o1".
fn called_impossible(reviews: [Review]) -> Set<Text> {
  var called = Set<Text>()
  for reviewed in reviews {
    for found in reviewed.impossible {
      for at, question in reviewed.group.questions {
        for option, name in question.options {
          is_meant = match found.obstacle {
            :no_position => true
            :never_asked(asked) => asked == at
            :ruled_out(choice) | :not_when_asked(choice) =>
              choice.question == at and choice.option == option
          }

          if is_meant { called.add("{question.name} {name}") }
        }
      }
    }
  }

  called
}

// Three voters are tried before two.
fn turn_of(size: Int) -> Int {
  if size == 3 { 1 } else { size }
}

// Each contradiction in these results of so many voters needs an example, from no later in the
// search, that quotes nothing but statements which the contradiction rests on.
fn expect_each_shown(modeled: Model, reviews: [Review], results: [Int], size: Int) {
  quoted = reviews
    .flat_map(
      reviewed => reviewed.contradictions.filter(
        found => turn_of(found.voters.size) <= turn_of(size)
      )
    )
    .map(found => found.statements.map(statement => modeled.rule_on(statement.source.line)))
  for contradiction in modeled.contradictions_in(results) {
    expect modeled.explanations(contradiction)
      .any(needed => quoted.any(rules => rules.all(rule => needed.has(rule))))
  }
}

// The rules that some examples quote.
fn quoted_in(modeled: Model, examples: [Example]) -> List<Int> {
  examples.flat_map(
    found => found.statements.map(statement => modeled.rule_on(statement.source.line))
  )
}

// Each rule that these results of so many voters leave unmet needs an example from no later in the
// search, unless a contradiction quotes it.
fn expect_unmet_shown(modeled: Model, reviews: [Review], results: [Int], size: Int) {
  // However it comes about, a vote that breaks a requirement can't go without a finding.
  for rule in numbers(modeled.rules.size).filter(rule => modeled.breaks(rule, results)) {
    expect reviews.any(reviewed => reviewed.problem_count() > 0)
    if not modeled.leaves_unmet(rule, results) { continue }
    shown = reviews.flat_map(reviewed => {
      reviewed.contradictions
        + reviewed.unmet.filter(found => turn_of(found.voters.size) <= turn_of(size))
    })

    expect quoted_in(modeled, shown).has(rule)
  }
}

// A group's unmet rules are in order, with none that's quoted twice or by a contradiction.
fn expect_unmet_once(modeled: Model, reviewed: Review) {
  rules = quoted_in(modeled, reviewed.unmet)
  expect rules == Set.of(rules).keys().sorted() and rules.size == reviewed.unmet.size
  expect not quoted_in(modeled, reviewed.contradictions).any(rule => rules.has(rule))
  expect reviewed.unmet.all(found => found.voters.size >= 2)
}

// Expects the review to find all that these electorates show, which include every one of size 1.
// Returns the review of each group.
fn expect_nothing_missed(
  modeled: Model,
  most_voters: MaxVoters,
  results_by_size: Map<Int, Set<List<Int>>>,
) -> List<Review> {
  reviews = review_ballot(read_ballot(modeled.draft()), most_voters)
  expect not reviews.any(reviewed => reviewed.is_unchecked())
  for reviewed in reviews { expect_unmet_once(modeled, reviewed) }

  later_votes = reviews.flat_map(reviewed => reviewed.later_votes.map(later => {
    "{reviewed.group.questions[later.question].name} {reviewed.group.questions[later.awaited].name}"
  }))

  expect Set.of(later_votes) == modeled.later_votes()

  has_no_position =
    reviews.any(reviewed => reviewed.impossible.any(found => found.obstacle is :no_position))
  expect has_no_position == modeled.consistent_positions().is_empty()
  if has_no_position { return reviews }

  var never_adopted = Set<Text>(), seen = Set<List<Int>>()
  for at, item in modeled.items {
    for option in 0..item.options { never_adopted.add("q{at} o{option}") }
  }

  for size in results_by_size.keys().sorted_by(size => turn_of(size)) {
    for results in results_by_size[size] {
      if not seen.add(results) { continue }
      expect_unmet_shown(modeled, reviews, results, size)
      if modeled.fits_together(results) {
        for at, option in results { _ = never_adopted.swap_remove("q{at} o{option}") }
      } else {
        expect_each_shown(modeled, reviews, results, size)
      }
    }
  }

  expect called_impossible(reviews) == never_adopted
  reviews
}

// The number of voters in each example of either kind, in the order of the search.
data Sizes { contradictions: List<Int> = [], unmet: List<Int> = [] }

fn sizes_of(examples: [Example]) -> List<Int> {
  examples.map(found => Int(found.voters.size)).sorted_by(size => turn_of(size))
}

// Compares the review with every electorate, so that no example is missed and none is made up.
fn compare_with_model(modeled: Model, most_voters: MaxVoters = 5) -> Sizes {
  results_by_size = modeled.results_by_size(most_voters)
  reviews = expect_nothing_missed(modeled, most_voters, results_by_size)
  if modeled.consistent_positions().is_empty() { return Sizes {} }

  contradicting = reviews.flat_map(reviewed => reviewed.contradictions)
  for found in contradicting {
    expect results_by_size[found.voters.size].any(results => not modeled.fits_together(results))
  }

  left_unmet = reviews.flat_map(reviewed => reviewed.unmet)
  for found in left_unmet {
    rule = modeled.rule_on(found.statements[0].source.line)
    expect results_by_size[found.voters.size].any(results => modeled.leaves_unmet(rule, results))
  }

  Sizes { contradictions: sizes_of(contradicting), unmet: sizes_of(left_unmet) }
}

test "later votes, impossible options and contradictions match the model" (seed: Int) {
  _ = compare_with_model(random_model(seed))
  _ = compare_with_model(realistic_model(seed, [2, 2, 2, 2], 3))
}

test "the drawn ballots include safe ones, and ones that need each size of electorate" {
  set_time_limit(120s)
  var first_sizes = Set<Int?>()
  for seed in 0..500 {
    first_sizes.add(compare_with_model(random_model(seed)).contradictions.first())
  }

  expect first_sizes == Set.of([none, some(2), some(3), some(4), some(5)])
}

test "ballots with several separate contradictions get an example of each" {
  set_time_limit(120s)
  drawn = numbers(200)
    .map(seed => compare_with_model(realistic_model(seed, [2, 2, 2, 2], 3)).contradictions)
  expect drawn.count(sizes => sizes.size == 2) >= 20 and drawn.count(sizes => sizes.size > 2) >= 5
}

test "three questions match the model on every electorate of up to 25 voters" {
  set_time_limit(120s)
  drawn = numbers(40).map(seed => {
    modeled = realistic_model(seed, [2, 2, 2], 2).with_close_bars(seed)
    compare_with_model(modeled, 25).contradictions
  })

  expect drawn.any(sizes => sizes.is_empty()) and drawn.any(sizes => sizes.any(size => size > 15))
}

test "two questions match the model on every electorate of up to 100 voters" {
  set_time_limit(120s)
  drawn = numbers(30).map(seed => {
    modeled = realistic_model(seed, [2, 2], 1).with_close_bars(seed)
    compare_with_model(modeled, 100).contradictions
  })

  expect drawn.any(sizes => sizes.is_empty()) and drawn.any(sizes => sizes.any(size => size > 25))
}

test "a contradiction that takes nearly a whole assembly is found" {
  // The first majority that's short of 50.51% is 50 of 99.
  whole =
    read_ballot("question a:\nquestion b:\nthreshold: at least 50.51%\nstatement: a requires b")
  expect review_ballot(whole, 98)[0].contradictions.is_empty()
  expect review_ballot(whole, 100)[0].contradictions.map(found => found.count.tallies[0])
    == [some([50, 49])]
}

type Percent = Int where 51 <= it <= 100
type Sites = Int where 2 <= it <= 20

test "a motion and its sites get the verdict that arithmetic gives" (
  percent: Percent,
  sites: Sites,
) {
  // The first site can only win if the park's opponents outvote an even spread of its supporters.
  expected = List.filled_by(999, at => at + 2).filter(voters => {
    supporters = (voters * percent).ceil_div(100)
    voters - supporters > supporters.ceil_div(sites - 1)
  })

  reviews = review_ballot(read_ballot(motion_and_sites(percent, sites)), 1000)
  expect not reviews[0].is_unchecked()
  expect reviews[0].contradictions.map(found => Int(found.voters.size)) == expected.first_items(1)
}

test "on a long ballot, no drawn electorate of up to 100 voters finds what the review missed" (
  seed: Int,
) {
  modeled = realistic_model(seed, [2, 3, 2, 2, 4, 2, 2, 2], 5)
  for variant in [modeled, modeled.with_close_bars(seed)] {
    _ = expect_nothing_missed(variant, 100, variant.drawn_results_by_size(100, seed))
  }
}

test "a short ballot with high thresholds and many options is examined in full" (seed: Int) {
  modeled = realistic_model(seed, [2, 6, 2, 4], 3).with_high_bars(seed)
  _ = expect_nothing_missed(modeled, 1000, modeled.drawn_results_by_size(100, seed))
}

test "unmet requirements match the model" (seed: Int) {
  _ = compare_with_model(random_model(seed).with_open_questions())
  _ = compare_with_model(realistic_model(seed, [2, 3, 2], 2).with_open_questions())
}

test "the drawn ballots include unmet requirements that need each size of electorate" {
  set_time_limit(120s)
  drawn =
    numbers(300).map(seed => compare_with_model(random_model(seed).with_open_questions()).unmet)
  expect Set.of(drawn.flat_map(sizes => sizes)) == Set.of([2, 3, 4, 5])
  expect drawn.any(sizes => sizes.is_empty()) and drawn.any(sizes => sizes.size > 1)
}

test "unmet requirements on two questions match the model for up to 100 voters" {
  set_time_limit(120s)
  drawn = numbers(30).flat_map(seed => {
    modeled = realistic_model(seed, [2, 2], 1).with_close_bars(seed).with_open_questions()
    compare_with_model(modeled, 100).unmet
  })

  expect drawn.any(size => size > 25)
}

test "a longer ballot whose questions can be undecided is examined in full" (seed: Int) {
  modeled = realistic_model(seed, [2, 3, 2, 2, 5, 2], 4)
  for variant in [modeled, modeled.with_close_bars(seed), modeled.with_high_bars(seed)] {
    open = variant.with_open_questions()
    _ = expect_nothing_missed(open, 200, open.drawn_results_by_size(100, seed))
  }
}

test "both searches match the model, however the voters abstain" (seed: Int) {
  for modeled in [random_model(seed), realistic_model(seed, [2, 3, 2], 2).with_open_questions()] {
    _ = compare_with_model(modeled.with_abstentions(seed, many_abstain), 5)
  }
}

test "with abstentions, the drawn ballots include safe ones, and faults that need each size" {
  set_time_limit(120s)
  drawn = numbers(200).flat_map(seed => {
    modeled = random_model(seed).with_abstentions(seed, many_abstain)
    [modeled, modeled.with_open_questions()].map(variant => compare_with_model(variant, 5))
  })

  expect Set.of(drawn.flat_map(sizes => sizes.contradictions)) == Set.of([2, 3, 4, 5])
  expect Set.of(drawn.flat_map(sizes => sizes.unmet)) == Set.of([2, 3, 4, 5])
  expect drawn.has(Sizes {})
}

test "abstentions among several rivals match the model for up to 12 voters" {
  set_time_limit(120s)
  drawn = numbers(60).flat_map(seed => {
    modeled = realistic_model(seed, [4, 2], 2)
      .with_high_bars(seed)
      .with_abstentions(seed, [(1, 7), (1, 4), (1, 3)])
    [modeled, modeled.with_open_questions()].map(variant => compare_with_model(variant, 12))
  })

  expect drawn.any(sizes => sizes.contradictions.any(size => size > 6))
    and drawn.any(sizes => sizes.unmet.any(size => size > 6))
}

test "a few abstentions on two questions match the model for up to 60 voters" {
  set_time_limit(120s)
  drawn = numbers(30).flat_map(seed => {
    modeled =
      realistic_model(seed, [2, 2], 1).with_close_bars(seed).with_abstentions(seed, few_abstain)
    [modeled, modeled.with_open_questions()].map(variant => compare_with_model(variant, 60))
  })

  expect drawn.any(sizes => sizes.contradictions.any(size => size > 15))
    and drawn.any(sizes => sizes.unmet.any(size => size > 15))
}

test "a dozen motions are examined in full for 200 voters, with a tenth abstaining" (seed: Int) {
  modeled = realistic_model(seed, List.filled(12, 2), 14)
  variant = each(modeled, modeled.with_close_bars(seed), modeled.with_high_bars(seed))
  reviews = review_ballot(read_ballot(variant.with_abstentions(seed, [(1, 10)]).draft()), 200)
  expect not reviews.any(reviewed => reviewed.is_unchecked())
}

test "a contradiction that needs every one of a few abstentions is found within the limit of work" {
  // Of 200 voters, 40 can hold o2. That only leads if four abstain, and the rest split evenly.
  whole = read_ballot("""
    abstentions: at most 2%
    default threshold: at least 90%
    question a:
      options: o0, o1, o2, o3, o4
    question b:
      options: o0, o1, o2, o3, o4
      threshold: most votes
    question c:
    statement: c excludes (b is o2 and a is not o0)
    """)

  [reviewed] = review_ballot(whole, 200) else panic("one group")
  expect not reviewed.is_unchecked()
  expect reviewed.contradictions.map(found => found.count.tallies[1])
    == [some([39, 39, 40, 39, 39])]
}

test "abstentions don't make the search try every way to spread a few votes among many rivals" {
  whole = read_ballot("""
    abstentions: at most 20%
    default threshold: most votes
    question a:
      options: o0, o1, o2, o3, o4, o5
    question b:
      options: o0, o1, o2
    question c:
      options: o0, o1, o2, o3, o4, o5, o6, o7
    statement: b is not o0 and a is o1 requires c is o6
    statement: c is o3 requires b is o0 and a is not o1
    statement: a is o1 and b is o0 requires c is not o7
    statement: b is o0 requires a is o0 and c is o6
    """)

  expect review_ballot(whole, 200).map(reviewed => reviewed.coverage) == [:complete]
}
