import ./draft { read_ballot }

fn findings(text: Str, max_voters: MaxVoters = 200, steps: Size = 100_000_000) -> Findings {
  group = read_ballot(text)
  consistent = group.consistent_positions()
  contradicting = contradictions.find_contradictions(group, consistent, max_voters, 100_000_000)
  find_unmet(group, consistent, contradicting.examples, max_voters, steps)
}

// Each example's number of voters, and the statement that it quotes.
fn outline(found: Findings) -> List<Text> {
  expect found.stopped_at is none
  found.examples.map(shown => "{shown.voters.size}: {shown.statements[0].source.text}")
}

const bonds = "question a:\nquestion b:\noptions: for, against\nthreshold: at least 2/3\n"

test "a required question can be left undecided, by enough voters" {
  text = bonds + "statement: a requires b is for"
  expect outline(findings(text, max_voters: 4)).is_empty()
  expect outline(findings(text, max_voters: 5)) == ["5: a requires b is for"]
}

test "an exclusion is never unmet" {
  expect outline(findings(bonds + "statement: a excludes b is against")).is_empty()
}

test "a required question can be skipped, but not if what requires it has it asked" {
  text = "question a:\nquestion b:\nquestion c:\nask if: a\nstatement: a or b requires c is yes or c is no"
  expect outline(findings(text)) == ["3: a or b requires c is yes or c is no"]
  expect outline(findings(text.replace("a or b", "a and b"))).is_empty()
}

test "a condition on a later vote leaves its question skipped" {
  expect outline(
    findings("question a:\nask if: b\nquestion b:\nstatement: b requires a is yes or a is no")
  ) == ["3: b requires a is yes or a is no"]
}

test "three voters are preferred to a tie between two" {
  text = "question a:\nquestion b:\noptions: x, y\nthreshold: most votes\nstatement: a requires b is x or b is not x"
  expect outline(findings(text)) == ["2: a requires b is x or b is not x"]
  expect outline(findings(text.replace("x, y", "x, y, z")))
    == ["3: a requires b is x or b is not x"]
}

test "a statement that a contradiction quotes gets no second example" {
  text = bonds + "question c:\nthreshold: at least 2/3\nstatement: a requires b is for"
  expect outline(findings(text + " and c")).is_empty()
}

test "a required question can miss its quorum, if enough voters may abstain" {
  text = "abstentions: at most 10%\nquestion a:\nquestion b:\nstatement: a requires b is yes or b is no\n"
  expect outline(findings(text + "quorum: at least 90%")).is_empty()
  expect outline(findings(text + "quorum: more than 90%")) == ["10: a requires b is yes or b is no"]
}

test "a question is skipped if the one that it waits for misses its quorum" {
  text = """
    abstentions: at most 1/4
    question a:
      quorum: at least 100%
    question b:
      ask if: a is yes or a is no
    question c:
    statement: c requires b is yes or b is no
    """

  expect outline(findings(text)) == ["4: c requires b is yes or b is no"]
}

test "abstentions can leave a required question undecided" {
  text = "question a:\nquestion b:\noptions: x, y\nstatement: a requires b is x\n"
  expect outline(findings(text)).is_empty()

  rule = each("more than 1/2", "more than 1/2 of votes cast", "most votes")
  expect outline(findings("abstentions: at most 1/7\n{text}threshold: {rule}", max_voters: 7))
    == ["7: a requires b is x"]
}

const two_faults = """
  question a:
    threshold: at least 66%
  question b:
    options: for, against
    threshold: at least 2/3
  question c:
  statement: a requires b is for
  statement: c requires b is for
  """

test "examples are in the order of the statements, whatever their sizes" {
  expect outline(findings(two_faults)) == ["50: a requires b is for", "5: c requires b is for"]
}

test "a search that runs out of steps keeps what it had found" {
  // The first statement takes 500 voters.
  stopped = findings(two_faults.replace("66%", "66.6%"), max_voters: 1000, steps: 120_000)
  expect stopped.stopped_at is some(voters) and 5 < voters <= 500
  expect stopped.examples.map(shown => shown.statements[0].source.line) == [8]
}
