// A slow and obvious model of a ballot, written from SPEC.md and README.md. It calls nothing of the
// program's. Questions are named q0, q1 and so on, and options o0, o1 and so on.
import random

data Test { question: Int, option: Int, is_negated: Bool }

// The tests are joined by "and", or else by "or".
data Clause { tests: List<Test>, is_and: Bool }

data Rule { left: Clause, is_exclusion: Bool, right: Clause }

type Bar = at_least(Int, Int) | more_than(Int, Int) | most_votes

pub data Item { options: Int, bar: Bar, otherwise: Int?, condition: Clause? }

pub data Model { items: List<Item>, rules: List<Rule> }

// A position or a result has an option for each question, or this where it has none.
pub const blank = -1

const bars: List<Bar> = [
  :more_than(1, 2),
  :more_than(1, 2),
  :more_than(1, 2),
  :at_least(3, 5),
  :at_least(2, 3),
  :more_than(2, 3),
  :at_least(1, 1),
  :most_votes,
  :most_votes,
  :at_least(1, 3),
  :at_least(1, 2),
]

// The options of each question. There are few enough positions to try every electorate.
const shapes: List<List<Int>> = [
  [2, 2, 2],
  [2, 2, 2, 2],
  [3, 2, 2],
  [2, 3, 2],
  [3, 3],
  [2, 4],
  [4, 3],
]

pub fn random_model(seed: Int) -> Model {
  var rng = random.new(seed), items = List<Item>()
  shape = shapes[rng.below(shapes.size)]
  for at, options in shape {
    bar = bars[rng.below(if options == 2 { bars.size } else { bars.size - 2 })]
    is_low = bar == :at_least(1, 3) or bar == :at_least(1, 2)
    has_otherwise = is_low or (rng.chance(0.6) and (options == 2 or bar != :most_votes))
    otherwise: Int? = if has_otherwise { rng.below(options) } else { none }

    // Now and then a condition names a later vote.
    visible = if rng.chance(0.1) { shape.size } else { at }
    condition: Clause? = if visible > 0 and rng.chance(0.35) {
      random_clause(edit rng, shape[..visible])
    } else {
      none
    }

    items.push(Item { options, bar, otherwise, condition })
  }

  var rules = List<Rule>()
  for _ in 0..=rng.below(3) {
    rules.push(Rule {
      left: random_clause(edit rng, shape),
      is_exclusion: rng.chance(0.5),
      right: random_clause(edit rng, shape),
    })
  }

  Model { items, rules }
}

fn random_clause(edit rng: random.Rng, shape: [Int]) -> Clause {
  var tests = List<Test>()
  for _ in 0..=rng.below(2) {
    question = rng.below(shape.size)
    tests.push(Test { question, option: rng.below(shape[question]), is_negated: rng.chance(0.25) })
  }

  Clause { tests, is_and: rng.chance(0.5) }
}

pub fn Model.draft(self) -> Text {
  var text = ""
  for at, item in @items {
    text.add(
      "question q{at}:\noptions: {List.filled_by(item.options, option => "o{option}").join(", ")}\n"
    )
    text.add(match item.bar {
      :at_least(above, below) => "threshold: at least {above}/{below}\n"
      :more_than(above, below) => "threshold: more than {above}/{below}\n"
      :most_votes => "threshold: most votes\n"
    })

    if item.otherwise is some(option) { text.add("otherwise: o{option}\n") }
    if item.condition is some(clause) { text.add("ask if: {clause.words()}\n") }
  }

  for rule in @rules {
    verb = if rule.is_exclusion { "excludes" } else { "requires" }
    text.add("statement: {rule.left.words()} {verb} ({rule.right.words()})\n")
  }

  text
}

fn Clause.words(self) -> Text {
  @tests
    .map(each => "q{each.question} is {if each.is_negated { "not " } else { "" }}o{each.option}")
    .join(if @is_and { " and " } else { " or " })
}

fn Clause.is_met(self, answers: [Int]) -> Bool {
  met = @tests.count(each => {
    answer = answers[each.question]
    answer != blank and (answer == each.option) != each.is_negated
  })

  if @is_and { met == @tests.size } else { met > 0 }
}

// Each question with one that its condition names and that isn't above it, as "q0 q1".
pub fn Model.later_votes(self) -> Set<Text> {
  var pairs = Set<Text>()
  for at, item in @items {
    clause = item.condition else continue
    for named in clause.tests {
      if named.question >= at { pairs.add("q{at} q{named.question}") }
    }
  }

  pairs
}

pub fn Model.consistent_positions(self) -> List<List<Int>> {
  var positions: List<List<Int>> = [[]]
  for item in @items {
    positions =
      positions.flat_map(start => List.filled_by(item.options, option => start + [Int(option)]))
  }

  positions.filter(position => not @rules.any(rule => {
    rule.left.is_met(position) and rule.right.is_met(position) == rule.is_exclusion
  }))
}

fn Model.result(self, voters: [List<Int>]) -> List<Int> {
  var results = List.filled(@items.size, blank)
  for at, item in @items {
    if item.condition is some(clause) and not clause.is_met(results) { continue }
    results[at] = item.otherwise else blank
    tally = List.filled_by(item.options, option => voters.count(voter => voter[at] == option))
    for option, votes in tally {
      passes = match item.bar {
        :at_least(above, below) => votes * below >= voters.size * above
        :more_than(above, below) => votes * below > voters.size * above
        :most_votes => tally.count(other => other >= votes) == 1
      }

      if passes and item.otherwise != some(option) { results[at] = option }
    }
  }

  results
}

// The results of every electorate of this many consistent voters.
pub fn Model.all_results(self, size: Int) -> Set<List<Int>> {
  var results = Set<List<Int>>(), voters = List<List<Int>>()
  @add_results(@consistent_positions(), size, edit voters, edit results)
  results
}

fn Model.add_results(
  self,
  positions: [List<Int>],
  size: Int,
  edit voters: List<List<Int>>,
  edit results: Set<List<Int>>,
) {
  if voters.size == size {
    results.add(@result(voters))
    return
  }

  for at, position in positions {
    voters.push(position)
    @add_results(positions[at..], size, edit voters, edit results)
    _ = voters.pop()
  }
}

pub fn Model.fits_together(self, results: [Int]) -> Bool {
  @consistent_positions().any(position => {
    List
      .filled_by(results.size, at => results[at] == blank or results[at] == position[at])
      .all(is_same => is_same)
  })
}
