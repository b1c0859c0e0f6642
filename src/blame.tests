import ./draft { read_ballot }

// The blamed statements' texts, for answers to the questions a, b and c. Yes is 0, and no is 1.
fn blamed(statements: [Str], answers: [Size?]) -> List<Text>? {
  lines = statements.map(text => "statement: {text}\n").join("")
  group = read_ballot("question a:\nquestion b:\nquestion c:\n{lines}")
  (try contradicted(group, group.statements, answers)).map(statement => statement.source.text)
}

test "a question with no answer can be settled either way" {
  expect blamed(["a requires b"], [0, none, none]) is none
  expect blamed(["a requires b"], [0, 1, none]) == some(["a requires b"])
}

test "answers can contradict each other through a question that has none" {
  expect blamed(["a requires b", "b excludes c"], [0, none, 0])
    == some(["a requires b", "b excludes c"])
}

test "no statement is blamed that could be spared" {
  expect blamed(["b excludes c", "a requires b", "a excludes b"], [0, none, none])
    == some(["a requires b", "a excludes b"])
}

test "one statement is preferred to several" {
  expect blamed(["a requires b", "b requires c", "a requires c"], [0, none, 1])
    == some(["a requires c"])
}
