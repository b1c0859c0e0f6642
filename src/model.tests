// A slow and obvious model of a ballot, written from SPEC.md and README.md. It calls nothing of the
// program's. Questions are named q0, q1 and so on, and options o0, o1 and so on.
import random

data Test { question: Int, option: Int, is_negated: Bool }

// The tests are joined by "and", or else by "or".
data Clause { tests: List<Test>, is_and: Bool }

data Rule { left: Clause, is_exclusion: Bool, right: Clause }

pub type Bar = at_least(Int, Int) | more_than(Int, Int) | most_votes

pub data Item {
  options: Int,
  bar: Bar,
  otherwise: Int?,
  condition: Clause?,
  is_of_votes_cast: Bool = false,
  quorum: Bar? = none,
}

// `abstentions` is the fraction who may abstain.
pub data Model { items: List<Item>, rules: List<Rule>, abstentions: (Int, Int)? = none }

// A position or a result has an option for each question, or this where it has none.
pub const blank = -1

const bars: List<Bar> = [
  :more_than(1, 2),
  :more_than(1, 2),
  :more_than(1, 2),
  :at_least(3, 5),
  :at_least(2, 3),
  :more_than(2, 3),
  :at_least(1, 1),
  :most_votes,
  :most_votes,
  :at_least(1, 3),
  :at_least(1, 2),
]

// The options of each question. There are few enough positions to try every electorate.
const shapes: List<List<Int>> = [
  [2, 2, 2],
  [2, 2, 2, 2],
  [3, 2, 2],
  [2, 3, 2],
  [3, 3],
  [2, 4],
  [4, 3],
]

pub fn random_model(seed: Int) -> Model {
  var rng = random.new(seed)
  shape = shapes[rng.below(shapes.size)]
  items = random_items(edit rng, shape, 0.35)
  var rules = List<Rule>()
  for _ in 0..=rng.below(3) {
    rules.push(Rule {
      left: random_clause(edit rng, shape),
      is_exclusion: rng.chance(0.5),
      right: random_clause(edit rng, shape),
    })
  }

  Model { items, rules }
}

// A ballot that's more like a real one, and often has several contradictions. Each of its rules
// ties together two or three different questions.
pub fn realistic_model(seed: Int, shape: [Int], rule_count: Int) -> Model {
  var rng = random.new(seed), rules = List<Rule>()
  items = random_items(edit rng, shape, 0.15)
  for _ in 0..rule_count {
    var tests = List<Test>()
    named = rng.between(2, min(shape.size, 3))
    for question in rng.sample(numbers(shape.size), named) {
      tests.push(random_test(edit rng, shape, question))
    }

    cut = rng.between(1, named - 1)
    rules.push(Rule {
      left: Clause { tests: tests[..cut], is_and: rng.chance(0.8) },
      is_exclusion: rng.chance(0.5),
      right: Clause { tests: tests[cut..], is_and: rng.chance(0.5) },
    })
  }

  Model { items, rules }
}

// The same ballot, with shares so close together that it takes many voters to tell them apart.
pub fn Model.with_close_bars(take self, seed: Int) -> Model {
  var rng = random.new(seed)
  lowest = [51, 59, 65, 66][rng.below(4)]
  for edit item in @items {
    percent = lowest + rng.below(3)
    item.bar = if rng.chance(0.5) { :at_least(percent, 100) } else { :more_than(percent, 100) }
  }

  self
}

// The same ballot, where a motion needs a large majority, and a longer list goes by most votes.
pub fn Model.with_high_bars(take self, seed: Int) -> Model {
  var rng = random.new(seed)
  for edit item in @items {
    item.bar = if item.options == 2 { :at_least(5 * rng.between(14, 19), 100) } else { :most_votes }
    if item.options > 2 { item.otherwise = none }
  }

  self
}

// The same ballot with only requirements, and with no `otherwise` unless the bar is too low for
// that.
pub fn Model.with_open_questions(take self) -> Model {
  for edit rule in @rules { rule.is_exclusion = false }
  for edit item in @items {
    if not item.bar.is_low() { item.otherwise = none }
  }

  self
}

// These shares let a few voters abstain, and these only matter among many.
pub const many_abstain: List<(Int, Int)> = [(1, 5), (1, 4), (1, 3), (2, 5), (1, 2), (3, 4), (1, 1)]
pub const few_abstain: List<(Int, Int)> = [(1, 20), (1, 10), (1, 8)]

const quorums: List<Bar> = [
  :more_than(1, 2),
  :at_least(2, 3),
  :more_than(3, 4),
  :at_least(9, 10),
  :at_least(19, 20),
  :at_least(1, 1),
]

// The same ballot, where one of these shares may abstain. Some of its questions have a quorum, and
// some count only the votes cast.
pub fn Model.with_abstentions(take self, seed: Int, shares: [(Int, Int)]) -> Model {
  var rng = random.new(seed ^ 1)
  @abstentions = shares[rng.below(shares.size)]
  for edit item in @items {
    item.is_of_votes_cast = item.bar != :most_votes and rng.chance(0.6)
    if rng.chance(0.3) { item.quorum = quorums[rng.below(quorums.size)] }
  }

  self
}

// Whether two options could both pass it.
fn Bar.is_low(self) -> Bool { self == :at_least(1, 3) or self == :at_least(1, 2) }

fn random_items(edit rng: random.Rng, shape: [Int], condition_chance: F64) -> List<Item> {
  var items = List<Item>()
  for at, options in shape {
    bar = bars[rng.below(if options == 2 { bars.size } else { bars.size - 2 })]
    has_otherwise = bar.is_low() or (rng.chance(0.6) and (options == 2 or bar != :most_votes))
    otherwise: Int? = if has_otherwise { rng.below(options) } else { none }

    // Now and then a condition names a later vote.
    visible = if rng.chance(0.1) { shape.size } else { at }
    condition: Clause? = if visible > 0 and rng.chance(condition_chance) {
      random_clause(edit rng, shape[..visible])
    } else {
      none
    }

    items.push(Item { options, bar, otherwise, condition })
  }

  items
}

fn random_test(edit rng: random.Rng, shape: [Int], question: Int) -> Test {
  Test { question, option: rng.below(shape[question]), is_negated: rng.chance(0.25) }
}

fn random_clause(edit rng: random.Rng, shape: [Int]) -> Clause {
  var tests = List<Test>()
  for _ in 0..=rng.below(2) {
    question = rng.below(shape.size)
    tests.push(random_test(edit rng, shape, question))
  }

  Clause { tests, is_and: rng.chance(0.5) }
}

pub fn Model.draft(self) -> Text {
  var text = ""
  if @abstentions is some((above, below)) { text.add("abstentions: at most {above}/{below}\n") }
  for at, item in @items {
    text.add(
      "question q{at}:\noptions: {List.filled_by(item.options, option => "o{option}").join(", ")}\n"
    )
    text.add("threshold: {item.threshold_words()}\n")
    if item.quorum is some(quorum) { text.add("quorum: {quorum.words()}\n") }
    if item.otherwise is some(option) { text.add("otherwise: o{option}\n") }
    if item.condition is some(clause) { text.add("ask if: {clause.words()}\n") }
  }

  for rule in @rules {
    verb = if rule.is_exclusion { "excludes" } else { "requires" }
    text.add("statement: {rule.left.words()} {verb} ({rule.right.words()})\n")
  }

  text
}

pub fn Item.threshold_words(self) -> Text {
  @bar.words() + if @is_of_votes_cast { " of votes cast" } else { "" }
}

pub fn Bar.words(self) -> Text {
  match self {
    :at_least(above, below) => "at least {above}/{below}"
    :more_than(above, below) => "more than {above}/{below}"
    :most_votes => "most votes"
  }
}

fn Clause.words(self) -> Text {
  @tests
    .map(each => "q{each.question} is {if each.is_negated { "not " } else { "" }}o{each.option}")
    .join(if @is_and { " and " } else { " or " })
}

fn Clause.is_met(self, answers: [Int]) -> Bool {
  met = @tests.count(each => {
    answer = answers[each.question]
    answer != blank and (answer == each.option) != each.is_negated
  })

  if @is_and { met == @tests.size } else { met > 0 }
}

// Each question with one that its condition names and that isn't above it, as "q0 q1".
pub fn Model.later_votes(self) -> Set<Text> {
  var pairs = Set<Text>()
  for at, item in @items {
    clause = item.condition else continue
    for named in clause.tests {
      if named.question >= at { pairs.add("q{at} q{named.question}") }
    }
  }

  pairs
}

fn Rule.is_kept(self, position: [Int]) -> Bool {
  not (@left.is_met(position) and @right.is_met(position) == @is_exclusion)
}

// Every position that has these answers.
fn Model.positions_with(self, answers: [Int]) -> List<List<Int>> {
  var positions: List<List<Int>> = [[]]
  for at, item in @items {
    options = numbers(item.options).filter(option => answers[at] == blank or answers[at] == option)
    positions = positions.flat_map(start => options.map(option => start + [option]))
  }

  positions
}

pub fn numbers(count: Int) -> List<Int> { List.filled_by(count, at => Int(at)) }

pub fn Model.consistent_positions(self) -> List<List<Int>> {
  @positions_with(List.filled(@items.size, blank))
    .filter(position => @rules.all(rule => rule.is_kept(position)))
}

// The votes for each option of each question.
pub type Tallies = List<List<Int>>

pub fn Model.no_votes(self) -> Tallies { @items.map(item => List.filled(item.options, 0)) }

pub fn with_votes(take tallies: Tallies, position: [Int], voters: Int) -> Tallies {
  for at, option in position {
    if option != blank { tallies[at][option] += voters }
  }

  tallies
}

fn Bar.is_reached(self, votes: Int, out_of: Int) -> Bool {
  match self {
    :at_least(above, below) => votes * below >= out_of * above
    :more_than(above, below) => votes * below > out_of * above
    :most_votes => panic("that isn't a share")
  }
}

pub fn Item.misses_quorum(self, tally: [Int], voters: Int) -> Bool {
  @quorum is some(quorum) and not quorum.is_reached(tally.sum(), voters)
}

// The result of these votes, if the question is asked.
pub fn Item.outcome(self, tally: [Int], voters: Int) -> Int {
  if @misses_quorum(tally, voters) { return blank }
  if tally.sum() == 0 { return @otherwise else blank }
  for option, votes in tally {
    passes = if @bar == :most_votes {
      tally.count(other => other >= votes) == 1
    } else {
      @bar.is_reached(votes, if @is_of_votes_cast { tally.sum() } else { voters })
    }

    if passes and @otherwise != some(option) { return option }
  }

  @otherwise else blank
}

// The outcomes of the questions that are asked.
pub fn Model.result(self, outcomes: [Int]) -> List<Int> {
  var results = List.filled(@items.size, blank)
  for at, outcome in outcomes {
    if @is_asked(at, results) { results[at] = outcome }
  }

  results
}

pub fn Model.most_abstentions(self, voters: Int) -> Int {
  (above, below) = @abstentions else return 0
  voters * above / below
}

// The outcomes of every way to withhold up to so many of the votes that are held.
fn Item.outcomes(self, held: [Int], most_withheld: Int) -> List<Int> {
  var ways: List<List<Int>> = [[]]
  for at, votes in held {
    ways = ways.flat_map(start => {
      spare = most_withheld - (held[..at].sum() - start.sum())
      numbers(min(votes, spare) + 1).map(withheld => start + [votes - withheld])
    })
  }

  Set.of(ways.map(tally => @outcome(tally, held.sum()))).keys().sorted()
}

// The results of electorates that hold these positions, however they abstain.
fn Model.results_of(self, electorates: [Tallies], voters: Int) -> Set<List<Int>> {
  var known = @items.map(_ => Map<List<Int>, List<Int>>()), choices = Set<List<List<Int>>>()
  for held in electorates {
    var outcomes = List<List<Int>>()
    for at, item in @items {
      outcomes.push(
        known[at].get_or_insert_by(
          held[at],
          () => item.outcomes(held[at], @most_abstentions(voters)),
        )
      )
    }

    choices.add(outcomes)
  }

  Set.of(choices.keys().flat_map(outcomes => combinations(outcomes)).map(picked => @result(picked)))
}

// Every way to pick one from each list.
fn combinations(lists: [List<Int>]) -> List<List<Int>> {
  var picks: List<List<Int>> = [[]]
  for list in lists {
    picks = picks.flat_map(start => list.map(item => start + [item]))
  }

  picks
}

// The results of every electorate of consistent voters, for each size up to this one. Electorates
// with the same tallies are tried once.
pub fn Model.results_by_size(self, most_voters: Int) -> Map<Int, Set<List<Int>>> {
  positions = @consistent_positions()
  var by_size = Map<Int, Set<List<Int>>>(), reached = Set.of([@no_votes()])
  for size in 1..=most_voters {
    for tallies in replace(edit reached, Set()) {
      for position in positions { reached.add(with_votes(tallies, position, 1)) }
    }

    by_size[size] = @results_of(reached.keys(), size)
  }

  by_size
}

// The results of some electorates of each size, for a ballot that's too large to try them all. Each
// has a few blocs, since voters who were drawn one by one would always split about evenly.
pub fn Model.drawn_results_by_size(self, most_voters: Int, seed: Int) -> Map<Int, Set<List<Int>>> {
  positions = @consistent_positions()
  var rng = random.new(seed), by_size = @results_by_size(1)
  if positions.is_empty() { return by_size }
  for size in 2..=most_voters {
    for _ in 0..10 {
      var tallies = @no_votes(), seats = size
      for blocs_left in reverse 1..=rng.between(2, 4) {
        voters = if blocs_left == 1 { seats } else { rng.between(0, 2 * seats / blocs_left) }
        tallies = with_votes(tallies, positions[rng.below(positions.size)], voters)
        seats -= voters
      }

      by_size.get_or_insert(size, Set()).add_all(@results_of([tallies], size))
    }
  }

  by_size
}

// Whether a position with these results can keep the rules that have these indexes.
pub fn Model.can_keep(self, rules: [Int], results: [Int]) -> Bool {
  @positions_with(results).any(position => rules.all(rule => @rules[rule].is_kept(position)))
}

pub fn Model.fits_together(self, results: [Int]) -> Bool {
  @can_keep(numbers(@rules.size), results)
}

// The index of the rule that's on this line of the draft.
pub fn Model.rule_on(self, line: Int) -> Int { line - 1 - (@draft().lines().size - @rules.size) }

// The separate contradictions in some results. Each is a part of them that doesn't fit together,
// in which every result is needed, either for that or to have another's question asked.
pub fn Model.contradictions_in(self, results: [Int]) -> List<List<Int>> {
  if @fits_together(results) { return [] }
  var found = List<List<Int>>(), seen = Set<List<Int>>(), waiting: List<List<Int>> = [copy results]
  while waiting.pop() is some(part) {
    if not seen.add(part) { continue }
    smaller = numbers(part.size)
      .map(dropped => List.filled_by(part.size, at => if at == dropped { blank } else { part[at] }))
      .filter(rest => rest != part and @asks_all(rest) and not @fits_together(rest))
    if smaller.is_empty() { found.push(part) }
    waiting.append(smaller)
  }

  found
}

pub fn Model.is_asked(self, at: Int, results: [Int]) -> Bool {
  clause = @items[at].condition else return true
  clause.is_met(results[..at] + List.filled(results.size - at, blank))
}

fn Model.asks_all(self, results: [Int]) -> Bool {
  numbers(results.size).all(at => results[at] == blank or @is_asked(at, results))
}

// Each set of rules that these results contradict, and that has none to spare.
pub fn Model.explanations(self, results: [Int]) -> List<List<Int>> {
  var sets: List<List<Int>> = [[]]
  for rule in numbers(@rules.size) { sets.append(sets.map(set => set + [rule])) }
  sets.filter(set => {
    not @can_keep(set, results)
      and set.all(spare => @can_keep(set.filter(rule => rule != spare), results))
  })
}

fn Rule.questions(self) -> List<Int> { (@left.tests + @right.tests).map(named => named.question) }

// Whether the results meet the left side of a requirement and not its right side.
pub fn Model.breaks(self, rule: Int, results: [Int]) -> Bool {
  not @rules[rule].is_exclusion and not @rules[rule].is_kept(results)
}

// The same, with no result for some question that the right side names.
pub fn Model.leaves_unmet(self, rule: Int, results: [Int]) -> Bool {
  @breaks(rule, results) and @rules[rule].right.tests.any(named => results[named.question] == blank)
}

// The indexes of the rules that name any of these questions.
pub fn Model.rules_on(self, questions: [Int]) -> List<Int> {
  numbers(@rules.size).filter(rule => @rules[rule].questions().any(at => questions.has(at)))
}

// The questions of each group.
pub fn Model.groups(self) -> List<List<Int>> {
  var links = @rules.map(rule => rule.questions())
  for at, item in @items {
    if item.condition is some(clause) {
      links.push(clause.tests.map(named => named.question) + [at])
    }
  }

  var labels = numbers(@items.size)
  for linked in links {
    joined = linked.map(at => labels[at])
    labels = labels.map(label => if joined.has(label) { joined[0] } else { label })
  }

  numbers(@items.size).group_by(at => labels[at]).values()
}

// The options that no unanimous assembly adopts while it keeps these rules, as "q0 o1".
pub fn Model.impossible_under(self, rules: [Int]) -> Set<Text> {
  adopted = Model {
    ..self,
    rules: rules.map(rule => @rules[rule]),
    abstentions: none,
  }.results_by_size(1)[1]

  var options = Set<Text>()
  for at, item in @items {
    for option in 0..item.options {
      if not adopted.any(results => results[at] == option) { options.add("q{at} o{option}") }
    }
  }

  options
}

// The options that are impossible under the rules of their own group.
pub fn Model.impossible_by_group(self) -> List<Text> {
  @groups().flat_map(group => {
    @impossible_under(@rules_on(group))
      .keys()
      .filter(option => group.any(at => option.starts_with("q{at} ")))
  })
}

// Columns of these sizes, enlarged to so many voters.
pub fn enlarged_columns(sizes: [Int], voters: Int) -> List<Int> {
  var grown = sizes.map(size => size * voters / sizes.sum())
  by_loss = numbers(sizes.size).sorted_by(at => (-(sizes[at] * voters % sizes.sum()), at))
  for at in by_loss[..voters - grown.sum()] { grown[at] += 1 }
  grown
}
