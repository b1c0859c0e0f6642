// Reads the report that the real command prints on drawn ballots, and checks it as a secretariat
// would by hand. It has only the draft, the printed text and the model to go on.
import server/scenarios { run_command }
import ./main
import ./model {
  Model, blank, few_abstain, many_abstain, numbers, random_model, realistic_model, with_votes,
}

fn number(text: Str) -> Int { text.to_int() else panic("'{text}' isn't a number") }

// The number in a name such as q2 or o1.
fn index_of(name: Str) -> Int { number(name[1..]) }

fn between(line: Str, start: Str, end: Str) -> Text {
  rest = line.cut_text(start).1 else panic("'{line}' has no '{start}'")
  rest.cut_text(end).0
}

fn cells(row: Str) -> List<Text> {
  row.split_text("  ").map(cell => copy cell.trim()).filter(cell => not cell.is_empty())
}

// The rules that a section quotes. Each quote has to be what the draft has on that line.
fn quoted_rules(modeled: Model, section: Str) -> List<Int> {
  draft = modeled.draft()
  var rules = List<Int>()
  for line in section.lines().filter(line => line.starts_with("    line ")) {
    line_number = number(between(line, "line ", ":"))
    quote = between(line, ": ", "\n")
    if quote.starts_with("ask ") {
      above = draft.lines()[..line_number].last_where(text => text.starts_with("question ")) else ""
      expect above == "question {between(quote, "ask ", " ")}:"
      expect draft.lines()[line_number - 1] == "ask if: {between(quote, " if ", "\n")}"
    } else {
      expect draft.lines()[line_number - 1] == "statement: {quote}"
      rules.push(modeled.rule_on(line_number))
    }
  }

  rules
}

// The number of voters in each column. The columns have to number them from 1, with no gaps.
fn bloc_sizes(headings: [Text]) -> List<Int> {
  var sizes = List<Int>()
  for heading in headings {
    first = sizes.sum() + 1
    last = if heading.cut('-').1 is some(digits) { number(digits) } else { first }
    expect heading == if last > first { "Voters {first}-{last}" } else { "Voter {first}" }
    sizes.push(last - first + 1)
  }

  sizes
}

// The votes in each column, which have to come in order, with an abstention after the options.
fn printed_votes(modeled: Model, rows: [List<Text>], columns: Int) -> List<List<Int>> {
  var blocs = List.filled(columns, List.filled(modeled.items.size, blank))
  for row in rows {
    for column, cell in row[1..=columns] {
      if cell != "(abstains)" { blocs[column][index_of(row[0])] = index_of(cell) }
    }
  }

  expect blocs == Set.of(blocs).keys().sorted_by(votes => votes.map(vote => (vote == blank, vote)))
  blocs
}

// The questions of a printed table, and the votes and the size of each of its columns.
data Columns { group: List<Int>, blocs: List<List<Int>>, sizes: List<Int> }

// `counts` has what each row says under Tally, Threshold and Result.
data Table { columns: Columns, counts: List<List<Text>> }

fn read_table(modeled: Model, printed: Str) -> Table {
  rows = printed.lines().map(row => cells(row))
  tally_column = rows[0].size - 3
  expect rows[0][0] == "Question" and rows[0][tally_column..] == ["Tally", "Threshold", "Result"]

  sizes = bloc_sizes(rows[0][1..tally_column])
  Table {
    columns: Columns {
      group: rows[1..].map(row => index_of(row[0])),
      blocs: printed_votes(modeled, rows[1..], sizes.size),
      sizes,
    },
    counts: rows[1..].map(row => copy row[tally_column..]),
  }
}

// Adds up the columns' votes. Returns none if a question has too many abstentions.
fn recounted(modeled: Model, shown: Columns) -> model.Tallies? {
  var tallies = modeled.no_votes()
  for column, votes in shown.blocs { tallies = with_votes(tallies, votes, shown.sizes[column]) }

  voters = shown.sizes.sum()
  if shown.group.any(at => voters - tallies[at].sum() > modeled.most_abstentions(voters)) {
    return none
  }

  tallies
}

// The results on one group's questions.
fn results_on(modeled: Model, group: [Int], tallies: model.Tallies, voters: Int) -> List<Int> {
  modeled.result(numbers(tallies.size).map(at => {
    if group.has(at) { modeled.items[at].outcome(tallies[at], voters) } else { blank }
  }))
}

// Any consistent vote in place of one of these abstentions has to change a result.
fn expect_none_idle(
  modeled: Model,
  group: [Int],
  votes: [Int],
  tallies: model.Tallies,
  voters: Int,
) {
  for at in group.filter(at => votes[at] == blank) {
    for option in 0..modeled.items[at].options {
      var more_votes = copy votes, more_tallies = copy tallies
      more_votes[at] = option
      more_tallies[at][option] += 1
      expect not modeled.can_keep(modeled.rules_on(group), more_votes)
        or results_on(modeled, group, more_tallies, voters)
          != results_on(modeled, group, tallies, voters)
    }
  }
}

// What a row should have under Tally, Threshold and Result.
fn expected_cells(
  modeled: Model,
  at: Int,
  tally: [Int],
  voters: Int,
  results: [Int],
) -> List<Text> {
  if not modeled.is_asked(at, results) { return ["-", "-", "(skipped)"] }
  item = modeled.items[at]
  abstained = if tally.sum() < voters { " ({voters - tally.sum()} abstained)" } else { "" }
  no_result = if item.misses_quorum(tally, voters) { "(no quorum)" } else { "(undecided)" }
  [
    numbers(item.options).map(option => "o{option} {tally[option]}").join(", ") + abstained,
    item.threshold_words()
      + (item.otherwise.map(option => ", or else o{option}") else "")
      + (item.quorum.map(quorum => "; quorum {quorum.words()}") else ""),
    if results[at] == blank { no_result } else { "o{results[at]}" },
  ]
}

// An enlarged example may have idle abstentions, and may quote more rules than its results need.
fn check_example(
  modeled: Model,
  finding: Str,
  votes: Str,
  most_voters: Int,
  is_enlarged: Bool = false,
) {
  shown = read_table(modeled, votes)
  Columns { group, blocs, sizes } = shown.columns
  voters = sizes.sum()
  expect 2 <= voters <= most_voters and modeled.groups().has(group)

  tallies = recounted(modeled, shown.columns) else panic("too many voters abstain")
  for bloc in blocs {
    expect modeled.can_keep(modeled.rules_on(group), bloc)
    if not is_enlarged { expect_none_idle(modeled, group, bloc, tallies, voters) }
  }

  results = results_on(modeled, group, tallies, voters)
  expect shown.counts == group.map(at => expected_cells(modeled, at, tallies[at], voters, results))

  rules = quoted_rules(modeled, finding)
  is_unmet = finding.starts_with("UNMET: ")
  if is_unmet {
    expect rules is [rule] and modeled.leaves_unmet(rule, results)
  } else if is_enlarged {
    expect not modeled.can_keep(rules, results)
  } else {
    expect modeled.explanations(results).any(needed => needed == rules.sorted())
  }

  named = numbers(results.size).filter(at => modeled.rules_on([at]).any(rule => rules.has(rule)))
  (heading, remark) = if is_unmet {
    ("UNMET", "so that isn't met")
  } else {
    ("CONTRADICTION", "and none would fit")
  }

  var expected: List<Text> = ["{heading}: {voters} consistent voters could adopt"]
  for at in named.filter(at => results[at] != blank) {
    expected.push("    q{at} is o{results[at]}")
  }

  expected.push("  although the draft says")
  open = named.filter(at => results[at] == blank).map(at => "q{at}").join(", ")
  if open != "" { expected.push("  There's no result for {open}, {remark}.") }
  if is_enlarged and voters != most_voters {
    warning = "  Rounding spoils this example for {most_voters} voters, so it has {voters}. That doesn't mean that {most_voters} are safe."
    expected.push(warning)
    expect finding.ends_with(warning)
  }

  expect finding.lines().filter(line => not line.starts_with("    line ")).join("\n")
    == expected.join("\n")
}

// The options that a section calls impossible, as "q0 o1". The rules that it quotes have to be
// enough to make them so.
fn check_impossible(modeled: Model, section: Str) -> List<Text> {
  subject = between(section, "IMPOSSIBLE: ", "\n")
  options: List<Text> = if subject.strip_prefix("every option of ") is some(names) {
    names.split_text(", ").list().flat_map(name => {
      numbers(modeled.items[index_of(name)].options).map(option => "{name} o{option}")
    })
  } else {
    [subject.replace(" is ", " ")]
  }

  expect modeled.impossible_under(quoted_rules(modeled, section)).has_all(Set.of(options))
  options
}

// Returns the report.
fn check_report(modeled: Model, most_voters: Int) -> Text {
  run = run_command("- --voters {most_voters}", input: modeled.draft())
  sections = run.stdout.split_text("\n\n").list()
  var later_votes = List<Text>(), impossible_options = List<Text>(), problems = 0, at = 0
  while at < sections.size - 1 {
    section = sections[at]
    if section.starts_with("CONTRADICTION: ") or section.starts_with("UNMET: ") {
      at += 1
      check_example(modeled, section, sections[at], most_voters)
    } else if section.starts_with("IMPOSSIBLE: ") {
      impossible_options.append(check_impossible(modeled, section))
    } else {
      name = between(section, "LATER VOTE: asking ", " ")
      awaited = between(section.replace("its own result", "{name},"), " depends on ", ",")
      later_votes.push("{name} {awaited}")
      expect section.contains(": ask {name} if ") and quoted_rules(modeled, section).is_empty()
    }

    problems += 1
    at += 1
  }

  expect later_votes.sorted() == modeled.later_votes().keys().sorted()
  expect impossible_options.sorted() == modeled.impossible_by_group().sorted()

  groups = modeled.groups().size.with_noun("group", "groups")
  found = problems.with_noun("problem", "problems")
  abstaining = modeled.abstentions.map(
    ((above, below)) => ", with at most {above}/{below} abstaining on each question"
  )
  expect sections[at].lines() == [
    "{modeled.items.size} questions in {groups}: {found}, 0 groups unchecked.",
    "The search was for electorates of up to {most_voters} voters{abstaining else ""}.",
  ]

  expect run.exit_code == (if problems == 0 { 0 } else { 1 }) and run.stderr == ""
  run.stdout
}

// Returns the four reports.
fn check_drawn_reports(seed: Int) -> Text {
  long = realistic_model(seed, [2, 3, 2, 2, 4, 2], 3)
  check_report(random_model(seed), 25)
    + check_report(long, 25)
    + check_report(long.with_open_questions(), 25)
    + check_report(long.with_close_bars(seed), 100)
}

test "a printed report stands up to a recount" (seed: Int) with scenarios {
  scenarios.run(main.main, autostart: false, () => { _ = check_drawn_reports(seed) })
}

test "the recounted reports have every kind of finding and of cell" with scenarios {
  set_time_limit(120s)
  scenarios.run(main.main, autostart: false, () => {
    reports = numbers(60).map(seed => check_drawn_reports(seed)).join("")
    for words in [
      "Voters 1-",
      "(skipped)",
      "(undecided)",
      "most votes",
      "none would fit",
      "so that isn't met",
      "its own result",
      "voted on after it",
      "Nobody can hold",
      "No results that fit",
      "No consistent position",
      "It contradicts any",
      " 0 problems",
      " 3 groups:",
    ] {
      expect reports.contains(words)
    }
  })
}

// Returns the four reports.
fn check_reports_with_abstentions(seed: Int) -> Text {
  long = realistic_model(seed, [2, 3, 2, 2, 4, 2], 3)
  check_report(random_model(seed).with_abstentions(seed, many_abstain), 25)
    + check_report(long.with_high_bars(seed).with_abstentions(seed, many_abstain), 25)
    + check_report(long.with_open_questions().with_abstentions(seed, many_abstain), 25)
    + check_report(long.with_close_bars(seed).with_abstentions(seed, few_abstain), 100)
}

test "a report with abstentions stands up to a recount, and has no idle one" (seed: Int)
    with scenarios {
  scenarios.run(main.main, autostart: false, () => { _ = check_reports_with_abstentions(seed) })
}

test "the recounted reports have every way that an abstention is shown" with scenarios {
  set_time_limit(120s)
  scenarios.run(main.main, autostart: false, () => {
    reports = numbers(60).map(seed => check_reports_with_abstentions(seed)).join("")
    for words in [
      "(abstains)", "(3 abstained)", "of votes cast", "; quorum", "(no quorum)", "(undecided)",
      "(skipped)",
    ] {
      expect reports.contains(words)
    }
  })
}

fn Columns.enlarged(self, voters: Int) -> Columns {
  Columns { ..self, sizes: model.enlarged_columns(@sizes, voters) }
}

// Whether these voters keep to the limit on abstentions, and their results bear out the finding.
fn bears_out(modeled: Model, shown: Columns, finding: Str) -> Bool {
  tallies = recounted(modeled, shown) else return false
  results = results_on(modeled, shown.group, tallies, shown.sizes.sum())
  rules = quoted_rules(modeled, finding)
  if finding.starts_with("UNMET: ") {
    modeled.leaves_unmet(rules[0], results)
  } else {
    not modeled.can_keep(rules, results)
  }
}

// Compares the reports with and without --full-size. Returns how many voters each example is short
// of the full size.
fn check_full_size(modeled: Model, full_size: Int) -> List<Int> {
  plain = run_command("- --voters {full_size}", input: modeled.draft())
  full = run_command("- --voters {full_size} --full-size", input: modeled.draft())
  expect full.exit_code == plain.exit_code and full.stderr == ""

  before = plain.stdout.split_text("\n\n").list()
  after = full.stdout.split_text("\n\n").list()
  expect after.size == before.size

  var shortfalls = List<Int>()
  for at, section in before {
    if section.starts_with("CONTRADICTION: ") or section.starts_with("UNMET: ") {
      expect after[at].cut(':').0 == section.cut(':').0
      expect quoted_rules(modeled, after[at]) == quoted_rules(modeled, section)
      check_example(modeled, after[at], after[at + 1], full_size, is_enlarged: true)
    } else if section.starts_with("  Question ") {
      small = read_table(modeled, section).columns
      var voters = full_size
      while not bears_out(modeled, small.enlarged(voters), before[at - 1]) { voters -= 1 }

      expect read_table(modeled, after[at]).columns == small.enlarged(voters)
        and 2 * voters > full_size
      shortfalls.push(full_size - voters)
    } else {
      expect after[at] == section
    }
  }

  shortfalls
}

type FullSize = Int where 3 <= it <= 100

fn check_drawn_full_sizes(seed: Int, full_size: Int) -> List<Int> {
  long = realistic_model(seed, [2, 3, 2, 2, 4, 2], 3)
  [
    random_model(seed),
    long.with_open_questions(),
    long.with_close_bars(seed),
    random_model(seed).with_abstentions(seed, many_abstain),
    long.with_close_bars(seed).with_abstentions(seed, few_abstain),
  ].flat_map(modeled => check_full_size(modeled, full_size))
}

test "--full-size keeps the findings, and enlarges each example as far as it holds" (
  seed: Int,
  full_size: FullSize,
) with scenarios {
  scenarios.run(main.main, autostart: false, () => { _ = check_drawn_full_sizes(seed, full_size) })
}

test "some of the drawn examples reach the full size, and some stop short" with scenarios {
  set_time_limit(120s)
  scenarios.run(main.main, autostart: false, () => {
    shortfalls = numbers(40).flat_map(seed => check_drawn_full_sizes(seed, 60 + seed))
    expect shortfalls.has(0) and shortfalls.has(1) and shortfalls.any(short => short > 1)
  })
}
