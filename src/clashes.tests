import ./draft { read_ballot }

// The clashes on the questions a, b and c. Yes is 0, and no is 1.
fn clashes_of(rest: Str) -> List<Answers> {
  group = read_ballot("question a:\nquestion b:\nquestion c:\n{rest}")
  minimal_clashes(group, group.consistent_positions())
}

test "there's no clash without a statement" { expect clashes_of("ask if: a and b").is_empty() }

test "a chain clashes at each link, and from end to end" {
  expect clashes_of("statement: a requires b\nstatement: b requires c")
    == [[0, 1, none], [0, none, 1], [none, 0, 1]]
}

test "a clash includes each way to get its questions asked" {
  expect clashes_of("ask if: a is yes or b is no\nstatement: c excludes c")
    == [[0, none, 0], [none, 1, 0]]
}

test "results that are never reached together are no clash" {
  expect clashes_of("ask if: a is no\nstatement: a excludes c").is_empty()
}
