import ./draft { read_ballot }

fn findings(rest: Str, max_voters: MaxVoters = 9, steps: Size = 1_000_000) -> Findings {
  group = read_ballot("question a:\nquestion b:\nquestion c:\n{rest}")
  find_contradictions(group, group.consistent_positions(), max_voters, steps)
}

// Each example's number of voters, and the lines that it quotes.
fn outline(found: Findings) -> List<(Int, List<Size>)> {
  expect found.stopped_at is none
  found.examples.map(
    shown => (Int(shown.voters.size), shown.statements.map(statement => statement.source.line))
  )
}

test "plain requirements are safe under equal thresholds" {
  expect outline(findings("statement: a requires b\nstatement: b requires c")).is_empty()
}

test "three voters are preferred to a tie between two" {
  expect outline(findings("statement: a requires b or c")) == [(3, [4])]
}

test "a tie is shown when nothing else goes wrong" {
  expect outline(findings("statement: a is no requires b")) == [(2, [4])]
}

test "each statement at risk gets its own example, and only one" {
  found = findings("""
    threshold: at least 2/3
    statement: b requires c
    statement: a requires b
    question d:
    statement: d is no requires a
    """)

  // Adopting a without c also goes wrong, but only because of line 5.
  expect outline(found) == [(2, [8]), (5, [5])]
}

test "an electorate above the limit isn't tried" {
  text = "threshold: at least 2/3\nstatement: b requires c"
  expect outline(findings(text, max_voters: 4)).is_empty()
  expect outline(findings(text, max_voters: 5)) == [(5, [5])]
}

test "a search that runs out of steps says so" {
  expect findings("statement: a and b requires c", steps: 10) == Findings { stopped_at: 3 }
}
