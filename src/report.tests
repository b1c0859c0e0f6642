// Reads the report that the real command prints on drawn ballots, and checks it as a secretariat
// would by hand. It has only the draft, the printed text and the model to go on.
import server/scenarios { run_command }
import ./main
import ./model { Model, blank, numbers, random_model, realistic_model, with_votes }

fn number(text: Str) -> Int { text.to_int() else panic("'{text}' isn't a number") }

// The number in a name such as q2 or o1.
fn index_of(name: Str) -> Int { number(name[1..]) }

fn between(line: Str, start: Str, end: Str) -> Text {
  rest = line.cut_text(start).1 else panic("'{line}' has no '{start}'")
  rest.cut_text(end).0
}

fn cells(row: Str) -> List<Text> {
  row.split_text("  ").map(cell => copy cell.trim()).filter(cell => not cell.is_empty())
}

// The rules that a section quotes. Each quote has to be what the draft has on that line.
fn quoted_rules(modeled: Model, section: Str) -> List<Int> {
  draft = modeled.draft()
  var rules = List<Int>()
  for line in section.lines().filter(line => line.starts_with("    line ")) {
    line_number = number(between(line, "line ", ":"))
    quote = between(line, ": ", "\n")
    if quote.starts_with("ask ") {
      above = draft.lines()[..line_number].last_where(text => text.starts_with("question ")) else ""
      expect above == "question {between(quote, "ask ", " ")}:"
      expect draft.lines()[line_number - 1] == "ask if: {between(quote, " if ", "\n")}"
    } else {
      expect draft.lines()[line_number - 1] == "statement: {quote}"
      rules.push(modeled.rule_on(line_number))
    }
  }

  rules
}

// The number of voters in each column. The columns have to number them from 1, with no gaps.
fn bloc_sizes(headings: [Text]) -> List<Int> {
  var sizes = List<Int>()
  for heading in headings {
    first = sizes.sum() + 1
    last = if heading.cut('-').1 is some(digits) { number(digits) } else { first }
    expect heading == if last > first { "Voters {first}-{last}" } else { "Voter {first}" }
    sizes.push(last - first + 1)
  }

  sizes
}

// Adds up the printed votes. Each column has to be a consistent position on a whole group.
fn recounted(modeled: Model, rows: [List<Text>], sizes: [Int]) -> model.Tallies {
  expect modeled.groups().has(rows.map(row => index_of(row[0])))
  var tallies = modeled.no_votes()
  for column, size in sizes {
    var position = List.filled(modeled.items.size, blank)
    for row in rows { position[index_of(row[0])] = index_of(row[column + 1]) }
    expect modeled.can_keep(modeled.rules_on(rows.map(row => index_of(row[0]))), position)
    tallies = with_votes(tallies, position, size)
  }

  tallies
}

// What a row should have under Tally, Threshold and Result.
fn expected_cells(modeled: Model, at: Int, tally: [Int], results: [Int]) -> List<Text> {
  if not modeled.is_asked(at, results) { return ["-", "-", "(skipped)"] }
  item = modeled.items[at]
  [
    numbers(item.options).map(option => "o{option} {tally[option]}").join(", "),
    item.bar.words() + (item.otherwise.map(option => ", or else o{option}") else ""),
    if results[at] == blank { "(undecided)" } else { "o{results[at]}" },
  ]
}

fn check_example(modeled: Model, finding: Str, votes: Str, most_voters: Int) {
  rows = votes.lines().map(row => cells(row))
  tally_column = rows[0].size - 3
  expect rows[0][0] == "Question" and rows[0][tally_column..] == ["Tally", "Threshold", "Result"]
  sizes = bloc_sizes(rows[0][1..tally_column])
  expect 2 <= sizes.sum() <= most_voters

  tallies = recounted(modeled, rows[1..], sizes)
  results = modeled.result(tallies)
  for row in rows[1..] {
    at = index_of(row[0])
    expect row[tally_column..] == expected_cells(modeled, at, tallies[at], results)
  }

  rules = quoted_rules(modeled, finding)
  is_unmet = finding.starts_with("UNMET: ")
  if is_unmet {
    expect rules is [rule] and modeled.leaves_unmet(rule, results)
  } else {
    expect modeled.explanations(results).any(needed => needed == rules.sorted())
  }

  named = numbers(results.size).filter(at => modeled.rules_on([at]).any(rule => rules.has(rule)))
  (heading, remark) = if is_unmet {
    ("UNMET", "so that isn't met")
  } else {
    ("CONTRADICTION", "and none would fit")
  }

  var expected: List<Text> = ["{heading}: {sizes.sum()} consistent voters could adopt"]
  for at in named.filter(at => results[at] != blank) {
    expected.push("    q{at} is o{results[at]}")
  }

  expected.push("  although the draft says")
  open = named.filter(at => results[at] == blank).map(at => "q{at}").join(", ")
  if open != "" { expected.push("  There's no result for {open}, {remark}.") }

  expect finding.lines().filter(line => not line.starts_with("    line ")).join("\n")
    == expected.join("\n")
}

// The options that a section calls impossible, as "q0 o1". The rules that it quotes have to be
// enough to make them so.
fn check_impossible(modeled: Model, section: Str) -> List<Text> {
  subject = between(section, "IMPOSSIBLE: ", "\n")
  options: List<Text> = if subject.strip_prefix("every option of ") is some(names) {
    names.split_text(", ").list().flat_map(name => {
      numbers(modeled.items[index_of(name)].options).map(option => "{name} o{option}")
    })
  } else {
    [subject.replace(" is ", " ")]
  }

  expect modeled.impossible_under(quoted_rules(modeled, section)).has_all(Set.of(options))
  options
}

// Returns the report.
fn check_report(modeled: Model, most_voters: Int) -> Text {
  run = run_command("- --voters {most_voters}", input: modeled.draft())
  sections = run.stdout.split_text("\n\n").list()
  var later_votes = List<Text>(), impossible_options = List<Text>(), problems = 0, at = 0
  while at < sections.size - 1 {
    section = sections[at]
    if section.starts_with("CONTRADICTION: ") or section.starts_with("UNMET: ") {
      at += 1
      check_example(modeled, section, sections[at], most_voters)
    } else if section.starts_with("IMPOSSIBLE: ") {
      impossible_options.append(check_impossible(modeled, section))
    } else {
      name = between(section, "LATER VOTE: asking ", " ")
      awaited = between(section.replace("its own result", "{name},"), " depends on ", ",")
      later_votes.push("{name} {awaited}")
      expect section.contains(": ask {name} if ") and quoted_rules(modeled, section).is_empty()
    }

    problems += 1
    at += 1
  }

  expect later_votes.sorted() == modeled.later_votes().keys().sorted()
  expect impossible_options.sorted() == modeled.impossible_by_group().sorted()

  groups = modeled.groups().size.with_noun("group", "groups")
  found = problems.with_noun("problem", "problems")
  expect sections[at].lines() == [
    "{modeled.items.size} questions in {groups}: {found}, 0 groups unchecked.",
    "The search was for electorates of up to {most_voters} voters.",
  ]

  expect run.exit_code == (if problems == 0 { 0 } else { 1 }) and run.stderr == ""
  run.stdout
}

// Returns the four reports.
fn check_drawn_reports(seed: Int) -> Text {
  long = realistic_model(seed, [2, 3, 2, 2, 4, 2], 3)
  check_report(random_model(seed), 25)
    + check_report(long, 25)
    + check_report(long.with_open_questions(), 25)
    + check_report(long.with_close_bars(seed), 100)
}

test "a printed report stands up to a recount" (seed: Int) with scenarios {
  scenarios.run(main.main, autostart: false, () => { _ = check_drawn_reports(seed) })
}

test "the recounted reports have every kind of finding and of cell" with scenarios {
  set_time_limit(120s)
  scenarios.run(main.main, autostart: false, () => {
    reports = numbers(60).map(seed => check_drawn_reports(seed)).join("")
    for words in [
      "Voters 1-",
      "(skipped)",
      "(undecided)",
      "most votes",
      "none would fit",
      "so that isn't met",
      "its own result",
      "voted on after it",
      "Nobody can hold",
      "No results that fit",
      "No consistent position",
      "It contradicts any",
      " 0 problems",
      " 3 groups:",
    ] {
      expect reports.contains(words)
    }
  })
}
