import ./draft { read_ballot }

// Each obstacle with the lines that it blames, for the questions a, b and c on lines 1 to 3.
fn obstacles(rest: Str) -> List<(Obstacle, List<Size>)> {
  impossible_options(read_ballot("question a:\nquestion b:\nquestion c:\n{rest}"))
    .map(found => (found.obstacle, found.statements.map(statement => statement.source.line)))
}

fn yes(question: Size) -> Choice { Choice { question, option: 0 } }

test "an ordinary ballot has no impossible options" {
  expect obstacles("ask if: a\nstatement: a requires b\nstatement: c excludes b is no").is_empty()
}

test "an option is ruled out by a chain of statements" {
  expect obstacles("statement: a requires b\nstatement: b requires c\nstatement: c excludes a")
    == [(:ruled_out(yes(0)), [4, 5, 6])]
}

test "statements that nobody can keep are one finding" {
  expect obstacles(
    "statement: a is yes or a is no requires b\nstatement: a requires c\nstatement: b excludes b"
  ) == [(:no_position, [4, 6])]
}

test "a question whose condition can't be met is never asked" {
  expect obstacles("ask if: a and b\nstatement: a excludes b") == [(:never_asked(2), [5])]
  expect obstacles("ask if: a is yes and a is no") == [(:never_asked(2), [])]
  expect obstacles("ask if: d\nquestion d:") == [(:never_asked(2), [])]
}

test "a condition can fail because the questions that it names are never both asked" {
  expect obstacles("ask if: a\nquestion d:\nask if: a is no\nquestion e:\nask if: c and d")
    == [(:never_asked(4), [])]
}

test "an option can contradict the condition for asking its question" {
  expect obstacles("ask if: a\nstatement: c excludes a") == [(:not_when_asked(yes(2)), [5])]
}
